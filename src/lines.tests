// Everything that Unicode says ends a line (UAX #14's mandatory breaks).
table Ending          | text: Str {
  line_feed           | "\n"
  windows             | "\r\n"
  carriage_return     | "\r"
  vertical_tab        | "\u{b}"
  form_feed           | "\u{c}"
  next_line           | "\u{85}"
  line_separator      | "\u{2028}"
  paragraph_separator | "\u{2029}"
}

type Row = blank | comment | entry

test "each entry is read by itself, however the lines end" (rows: List<(Row, Ending)>) {
  var text = "", expected = List<Line>()
  for index, (row, ending) in rows {
    match row {
      :blank => text.add(" ")
      :comment => text.add("# key: left out")
      :entry => {
        text.add("key{index}: some words")
        expected.push(Line { number: index + 1, key: "key{index}", value: "some words" })
      }
    }

    text.add(ending.text)
  }

  expect split(text) == expected
}

test "blank lines, comments and extra spaces are left out" {
  expect split("\u{feff}# a comment\r\n\r\n  too \t low :  Ward #4: north \r\n")
    == [Line { number: 3, key: "too low", value: "Ward #4: north" }]
}

test "a line needs a colon" {
  expect split("a: 1\nvoted 12") fails Problem { line: some(2), .. }
}

test "control characters don't get through" {
  expect split("a: b\u{1b}[2J")[0].value == "b\u{fffd}[2J"
}
