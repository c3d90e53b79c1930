import ./helpers { example_counts, example_office, style_text }

fn planned(kind: Kind, parts: [Text]) -> Text {
  office = example_office()
  entered = example_counts(parts)
  plan(office, entered, findings.collect(office, entered, none), kind)
    .map(check => "{entered.styles[check.style].name} {office.figures[check.figure].name}")
    .join(", ")
}

test "a style that balances has nothing to check" {
  expect planned(each(Kind.pile, Kind.total), [style_text("A")]) == ""
}

test "a pile is listed once, and the smaller of two comes first" {
  parts = [style_text("A", voted: 61), style_text("B"), style_text("C", voted: 59)]
  expect planned(:pile, parts) == "C voted, A voted"
  expect planned(:total, parts) == ""
}

test "the likeliest explanation's piles come first" {
  short = style_text("A", checkins: 71, unused: 129)
  expect planned(:pile, [short]) == "A emergency, A unused, A provisional"
  expect planned(:pile, [short, style_text("B", unused: 131)])
    == "A emergency, A unused, B unused, A provisional"
}

test "a scanner's mistake names the pile that would show it, and the record" {
  expect planned(:pile, [style_text("A", scanned: 59)]) == "A voted"
  expect planned(:total, [style_text("A", scanned: 59)]) == "A scanned"
}

test "with no pile under suspicion, those in the open equations are listed" {
  expect planned(:pile, [style_text("A", checkins: 71)]) == "A provisional, A emergency"
  expect planned(:total, [style_text("A", checkins: 71)]) == "A checkins"
}

test "an unexplained style comes last, beginning with the pile in the most open equations" {
  parts = [style_text("A", voted: 600), style_text("B", unused: 131)]
  expect planned(:pile, parts)
    == "B unused, A voted, A spoiled, A provisional, A emergency, A unused"

  // B's extra ballot may also have come from the printer.
  expect planned(:total, parts) == "B received, A scanned, A received"
}
