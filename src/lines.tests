test "blank lines, comments and extra spaces are left out" {
  expect split("\u{feff}# a comment\r\n\r\n  too \t low :  Ward #4: north \r\n")
    == [Line { number: 3, key: "too low", value: "Ward #4: north" }]
}

test "a line needs a colon" {
  expect split("a: 1\nvoted 12") fails Problem { line: some(2), .. }
}

test "control characters don't get through" {
  expect split("a: b\u{1b}[2J")[0].value == "b\u{fffd}[2J"
}
