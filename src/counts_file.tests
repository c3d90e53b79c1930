import unicode
import ./rules_file

const office_text = """
  total given: Given
  pile voted: Voted
  incident fled: Left with a ballot
  incident jam: Jammed
  equation Supply: given = voted + fled
  """

const style_a = "style: A\ngiven: 5\nvoted: 4\n"

fn read(text: Str) -> Counts { parse(rules_file.parse(office_text), text) }

fn refusal(text: Str) -> Text {
  _ = read(text) catch problem { return "{problem.line else 0}: {problem.message}" }
  "accepted"
}

test "each style keeps its counts, in whatever order they come" (a: Count, b: Count, c: Count) {
  expect read("style: A\ngiven: {a}\nvoted: {b}\nStyle: B 2\nVOTED: {c}\ngiven: {a}").styles
    == [Style { name: "A", values: [a, b, 0, 0] }, Style { name: "B 2", values: [a, c, 0, 0] }]
}

test "a note counts toward the style that it names, wherever it stands" {
  found = read("""
    note: 2 fled in ward b: at 10:40
    {style_a}
    note: 3 jam
    style: Ward B
    given: 0
    voted: 0
    note: 1 fled in Ward B
    remark: rain
    place: School
    """)
  expect found == Counts {
    place: "School",
    styles: [
      Style { name: "A", values: [5, 4, 0, 0] },
      Style { name: "Ward B", values: [0, 0, 3, 0] },
    ],
    notes: [
      Note { incident: 2, ballots: 2, style: 1, text: "at 10:40" },
      Note { incident: 3, ballots: 3, style: none, text: "" },
      Note { incident: 2, ballots: 1, style: 1, text: "" },
    ],
    remarks: ["rain"],
  }
}

test "a count that's missing, mistyped or repeated is refused" {
  expect refusal("style: A\ngiven: 5") == "1: style A has no count for 'voted'"
  expect refusal("{style_a}style: B\nvoted: 5") == "4: style B has no count for 'given'"
  expect refusal("{style_a}voted: 4") == "4: 'voted' is entered twice for style A"
  expect refusal("{style_a}votes: 4") == "4: the rules have no pile or total named 'votes'"
  expect refusal("voted: 4") == "1: 'voted' needs a 'style:' line above it"
  value = each("", "-1", "+1", "1.0", "1O", "1 2", "1,200", "1000000000", "99999999999999999999")
  expect refusal("style: A\nvoted: {value}")
    == "2: 'voted' needs a count in digits alone, from 0 to 999999999"
}

test "a bad heading is refused" {
  expect refusal("place: School") == "0: there are no ballot styles"
  expect refusal("place: School\nplace: Hall") == "2: the place is entered twice"
  expect refusal("{style_a}style: a") == "4: style a is entered twice"
  expect refusal("style:") == "1: a style needs a name"
  expect refusal("style: A: north") == "1: a style's name can't contain a colon"
}

test "a bad note is refused" {
  note = each("", "jam", "one jam", "1 jam in", "1 jam at noon")
  expect refusal("{style_a}note: {note}")
    == "4: write a note as 'note: BALLOTS INCIDENT in STYLE: what happened'"
  expect refusal("{style_a}note: 1 voted")
    == "4: the rules have no incident named 'voted'; use 'remark:' for others"
  expect refusal("{style_a}note: 1 jam in B") == "4: there's no style named 'B'"
  expect refusal("{style_a}note: 1 fled")
    == "4: 'fled' is part of an equation, so write '1 fled in STYLE'"
  expect refusal("{style_a}fled: 1") == "4: 'fled' is an incident, so write 'note: 1 fled in STYLE'"
  expect refusal("{style_a}note: 999999999 jam in A\nnote: 1 jam in A")
    == "5: these notes add up to more than 999999999 ballots"
}

type Ward = north | south | east

test "the counts need just the listed styles, if any" (listed: List<Ward>, entered: List<Ward>) {
  (wanted, given) = (Set.of(listed).keys(), Set.of(entered).keys())
  listing = wanted.map(ward => "Style: WARD {ward.name.upper_ascii()}\n").join("")
  office = rules_file.parse(listing + office_text)
  text = given.map(ward => "style: Ward {ward.name}\ngiven: 5\nvoted: 5\n").join("")
  outcome = parse(office, text).styles.map(style => style.name).join(", ") catch problem {
    "{problem.line else 0}: {problem.message}"
  }

  if not wanted.is_empty() and given.find_where(ward => not wanted.has(ward)) is some(at) {
    expect outcome == "{3 * at + 1}: style Ward {given[at].name} isn't listed in the rules"
  } else if wanted.first_where(ward => not given.has(ward)) is some(missing) {
    name = missing.name.upper_ascii()
    expect outcome == "0: style WARD {name} is listed in the rules, but has no counts"
  } else if given.is_empty() {
    expect outcome == "0: there are no ballot styles"
  } else {
    expect outcome == given.map(ward => "Ward {ward.name}").join(", ")
  }
}

test "the first missing style is named, even if a note names another" {
  office = rules_file.parse("style: A\nstyle: B\nstyle: C\n{office_text}")
  expect parse(office, "note: 1 jam in C\n{style_a}") fails Problem {
    line: none,
    message: "style B is listed in the rules, but has no counts",
  }
}

test "recounts follow the first count, wherever they stand" (a: Count, b: Count, c: Count) {
  found = read("""
    RECOUNT Voted IN drop  in b: {b}
    style: Drop in B
    recount given in A: 6
    given: 7
    voted: {a}
    {style_a}
    recount voted in Drop in B : {c}
    """)
  expect found.styles.map(style => style.values) == [[7, c, 0, 0], [6, 4, 0, 0]]
  expect found.styles[0].earlier.keys() == [1] and found.styles[0].earlier[1] == [a, b]
  expect found.styles[1].earlier.keys() == [0] and found.styles[1].earlier[0] == [5]
}

test "a recounted figure still needs its first count, exactly once" {
  expect refusal("style: A\ngiven: 5\nrecount voted in A: 5")
    == "1: style A has no count for 'voted'"
  expect refusal("{style_a}recount voted in A: 5\nvoted: 5")
    == "5: 'voted' is entered twice for style A"
}

test "a bad recount is refused" {
  for words in ["voted", "voted in", "voted A", "voted at A", "in A", "voted given in A"] {
    expect refusal("{style_a}recount {words}: 4")
      == "4: write a recount as 'recount FIGURE in STYLE: COUNT'"
  }

  expect refusal("{style_a}recount: 4") == "4: the rules have no pile or total named 'recount'"
  expect refusal("{style_a}recount voted in B: 4") == "4: there's no style named 'B'"
  expect refusal("{style_a}recount votes in A: 4")
    == "4: the rules have no pile or total named 'votes'"
  expect refusal("{style_a}recount fled in A: 1")
    == "4: 'fled' is an incident, and only a pile or a total can be recounted"
  value = each("", "-1", "+1", "1.0", "1 2", "1,200", "4: by Ann", "1000000000")
  expect refusal("{style_a}recount voted in A: {value}\nrecount voted in A: 4")
    == "4: 'recount voted in A' needs a count in digits alone, from 0 to 999999999"
}

test "of a bad note and a bad recount, the first is reported" {
  (note, recount) = ("note: 1 jam in B\n", "recount voted in C: 4\n")
  expect refusal("{note}{recount}{style_a}") == "1: there's no style named 'B'"
  expect refusal("{recount}{note}{style_a}") == "1: there's no style named 'C'"
}

test "a figure can be named 'recount' or 'in'" {
  office = rules_file.parse("total in: Given\npile recount: Set aside\nequation A: in = recount")
  text = "style: in\nin: 1\nRecount : 2\nrecount in in in: 3\nrecount recount in in: 4"
  style = parse(office, text).styles[0]
  expect style.values == [3, 4] and style.earlier.values() == [[1], [2]]
}

// The characters that Unicode calls default ignorable, less those that are printed as U+FFFD.
fn invisible_chars() -> List<Char> {
  List
    .filled_by(0x110000, code => code)
    .filter_map(code => Char.of(u32(code)))
    .filter(c => unicode.is_default_ignorable(c) and not c.is_unsafe_to_print())
}

// What comes of each way to use a name, where the style is known by another spelling.
fn outcomes(known: Str, typed: Str) -> List<Text> {
  (first, again) = ("style: {known}\ngiven: 5\nvoted: 4\n", "style: {typed}\ngiven: 5\nvoted: 4\n")
  [
    outcome_of("style: {known}\nstyle: {typed}", first),
    outcome_of("style: {known}", again),
    outcome_of("", first + again),
    outcome_of("", "{first}note: 1 fled in {typed}"),
    outcome_of("", "{first}recount voted in {typed}: 5"),
  ]
}

// Each style's values, or else the problem.
fn outcome_of(listing: Str, text: Str) -> Text {
  found = parse(rules_file.parse("{listing}\n{office_text}"), text) catch problem {
    return "{problem.line else 0}: {problem.message}"
  }

  "{found.styles.map(style => style.values)}"
}

test "no invisible character makes one style into two, wherever it stands" {
  set_time_limit(120s)
  plain = "Caf\u{e9} 4"
  for invisible in invisible_chars() {
    // It's at each end, between spaces, and between a letter and its accent.
    pasted = "* *C*AFE*\u{301} * 4** *".replace("*", "{invisible}")
    for (known, typed) in [(plain, pasted), (pasted, plain)] {
      expect outcomes(known, typed) == [
        "2: style {typed} is listed twice",
        "[[5, 4, 0, 0]]",
        "4: style {typed} is entered twice",
        "[[5, 4, 1, 0]]",
        "[[5, 5, 0, 0]]",
      ]
    }
  }
}

test "a name with only invisible characters is refused as an empty one is" {
  expect outcomes("A", each("\u{200b}", "\u{ad} \u{feff}", "\u{3164}\u{e0100}"))
    == outcomes("A", "")
}

test "direction marks, Turkish case and spaces still tell styles apart" {
  (known, typed) =
    each(("101", "101\u{200e}"), ("I\u{15f}\u{131}k", "I\u{15e}IK"), ("1 01", "1\u{200b}01"))
  expect outcomes(known, typed).has("[[5, 4, 0, 0], [5, 4, 0, 0]]")
}

test "an invisible character still counts in a figure's name" {
  expect refusal("{style_a}recount voted\u{200b} in A: 4")
    == "4: the rules have no pile or total named 'voted\u{200b}'"
}
