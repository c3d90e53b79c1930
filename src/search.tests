import ./counts_file
import ./helpers { example_counts, example_office, guess, style_text }
import ./rules_file
import ./sample_rules { scanner_rules }

// Explains the first style.
fn explanations(parts: [Text]) -> List<List<Guess>> {
  office = example_office()
  entered = example_counts(parts)
  Search.new(office, entered).explain(0).map(found => found.guesses)
}

test "one mistake is offered without longer ways to the same gaps" {
  expect explanations([style_text("A", voted: 62), style_text("B")]) == [[guess("box was over", 2)]]
}

test "three mistakes are found together" {
  expect explanations([style_text("A", checkins: 72, voted: 55, unused: 80)])
    == [[guess("box was under", 5), guess("sealed pack", 50), guess("checked in twice", 2)]]
}

test "gaps that take four mistakes get no explanation" {
  expect explanations([style_text("A", checkins: 74, voted: 55, unused: 80)]).is_empty()
}

test "a mistake can be as large as a whole pile" {
  expect explanations([style_text("A", scanned: 67, voted: 67)]) == [[guess("scanned later", 7)]]
}

test "a mistake that settles two styles comes first, from either side" {
  (short, over) = (style_text("A", voted: 59), style_text("B", voted: 61))
  expect explanations([short, over])
    == [[guess("another style's pile", 1, 0, 1)], [guess("box was under", 1)]]
  expect explanations([over, short])
    == [[guess("another style's pile", 1, 1, 0)], [guess("box was over", 1)]]
}

test "part of another style's surplus isn't borrowed" {
  expect explanations([style_text("A", voted: 59), style_text("B", voted: 62)])
    == [[guess("box was under", 1)]]
}

test "a style that can't be explained doesn't hide another's explanation" {
  expect explanations([style_text("A", voted: 61), style_text("B", voted: 900)])
    == [[guess("box was over", 1)]]
}

test "an empty pile isn't said to be overcounted" {
  found = explanations([style_text("A", checkins: 201, scanned: 191, voted: 191, unused: 0)])
  expect found == [[guess("extra ballots", 1)]]
}

test "a note moves the mistake that it fits to the front" {
  short = style_text("A", checkins: 71, unused: 129)
  (left, overlooked) = ([guess("left with", 1)], [guess("emergency bin", 1)])
  provisional = [guess("provisional", 1)]
  expect explanations([short]) == [left, overlooked, provisional]
  expect explanations([short, "note: 1 jam"]) == [overlooked, left, provisional]
}

test "a longer explanation is offered first if the notes cover more of it" {
  // An undercounted box leaves the same gaps as a double scan and a ballot left in the bin.
  short = style_text("A", voted: 59)
  miscount = [guess("box was under", 1)]
  expect explanations([short, "note: 1 jam"]) == [miscount]
  expect explanations([short, "note: 2 jam"])
    == [[guess("scanned twice", 1), guess("emergency bin", 1)], miscount]
}

test "a ruled-out mistake doesn't hide longer explanations" {
  expect explanations([style_text("A", voted: 61), "recount voted in A: 61"])
    .has([guess("fell into", 1), guess("without being checked in", 1), guess("extra ballots", 1)])
}

test "a recount can miss a sealed pack again" {
  expect explanations([style_text("A", unused: 80), "recount unused in A: 80"])
    == [[guess("sealed pack", 50)]]
}

// Explains the first style, under rules of the test's own.
fn explanations_under(rules_text: Str, counts_text: Str) -> List<List<Guess>> {
  office = rules_file.parse(rules_text)
  entered = counts_file.parse(office, counts_text)
  Search.new(office, entered).explain(0).map(found => found.guesses)
}

test "a pile may have gained more ballots than were entered, if it was undercounted too" {
  office = """
    {scanner_rules}
    mistake: Misfiled
      too low: voted
      too high in other style: voted
      ballots: 3
    mistake: Undercounted
      too low: voted
    """
  entered = "style: A\nscanned: 0\nvoted: 2\nstyle: B\nscanned: 10\nvoted: 7"
  misfiled = Guess { mistake: 0, ballots: 3, style: 1, other_style: 0 }
  expect explanations_under(office, entered)
    == [[misfiled, Guess { mistake: 1, ballots: 1, style: 0 }]]
}

test "a mistake that changes no gap is added if another is impossible without it" {
  office = """
    total given: Ballots given
    pile voted: Ballot box
    pile spoiled: Spoiled ballots
    equation Supply: given = voted + spoiled
    mistake: Overcounted
      too high: spoiled
    mistake: Never recorded
      too low: given, spoiled
    """
  expect explanations_under(office, "style: A\ngiven: 4\nvoted: 5\nspoiled: 0")
    == [[Guess { mistake: 0, ballots: 1, style: 0 }, Guess { mistake: 1, ballots: 1, style: 0 }]]
}

test "all of an empty pile isn't offered as a mistake" {
  office = """
    total given: Ballots given
    pile voted: Ballot box
    pile spoiled: Spoiled ballots
    equation Supply: given = voted + spoiled
    mistake: Overcounted
      too high: spoiled
    mistake: Never recorded
      too low: given, spoiled
      ballots: 1, all spoiled
    """
  expect explanations_under(office, "style: A\ngiven: 4\nvoted: 5\nspoiled: 0")
    == [[Guess { mistake: 0, ballots: 1, style: 0 }, Guess { mistake: 1, ballots: 1, style: 0 }]]
}

test "a longer explanation may use up every noted ballot" {
  office = """
    {scanner_rules}
    incident jam: Scanner jammed
    incident outage: Power lost
    mistake: Overcounted
      too high: voted
      ballots: 3
    mistake: Jammed
      too low: scanned
      fits note: jam
    mistake: Not recorded
      too low: scanned
      ballots: 2
      fits note: outage
    """
  entered = "style: A\nscanned: 5\nvoted: 8\nnote: 1 jam\nnote: 2 outage"
  expect explanations_under(office, entered).map(guesses => guesses.map(one => Int(one.mistake)))
    == [[1, 2], [0]]
}
