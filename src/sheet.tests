import ./counts { Count }
import ./counts_file
import ./helpers { example_rules, style_text }
import ./rules_file

const small_rules = """
  total given: Ballots given
  pile voted: Ballot box
  incident fled: Voter left
  incident jam: Scanner jammed
  equation Supply: given - fled = voted
  """

fn sheet_for(rules_text: Str, counts_text: Str, with_totals: Bool = false) -> Text {
  office = rules_file.parse(rules_text)
  entered = counts_file.parse(office, counts_text)
  render(office, entered, findings.collect(office, entered, none), with_totals)
}

test "a balanced sheet shows the figures, the working and the notes" {
  expect sheet_for(small_rules, """
    place: School
    style: A
    given: 10
    voted: 9
    note: 1 fled in A: at noon
    note: 2 jam
    remark: It rained.
    """)
    == """
      RECONCILIATION SHEET
      School

      STYLE A: BALANCED
        given  10  record      Ballots given
        voted   9  hand count  Ballot box
        fled    1  notes       Voter left

        Supply: holds
              9 = given 10 - fled 1
              9 = voted 9

      NOTES FROM THE DAY
        - Voter left (1 ballot, style A): at noon
        - Scanner jammed (2 ballots, style not known)
        - It rained.

      RESULT: BALANCED. Every equation holds in every style.

      """
}

test "gaps that would cancel are both reported" {
  text = sheet_for(small_rules, "style: A\ngiven: 5\nvoted: 7\nstyle: B\ngiven: 5\nvoted: 3")
  expect text.count("Supply: OFF BY 2\n") == 2
  expect text.contains("STYLE A: NOT BALANCED") and text.contains("STYLE B: NOT BALANCED")
  expect text.contains("RESULT: NOT BALANCED. Gaps remain in styles A, B.")
}

test "counts are shown as entered" (given: Count, voted: Count) {
  text = sheet_for(small_rules, "style: A\ngiven: {given}\nvoted: {voted}")
  words = text.words().list().join(" ")
  expect words.contains("given {given} record Ballots given voted {voted} hand count")
  expect words.contains("{given} = given {given} - fled 0 {voted} = voted {voted} ")
  expect text.contains("RESULT: BALANCED") == (given == voted)
}

test "an explanation is unconfirmed, and changes neither the counts nor the result" {
  text = sheet_for(example_rules, style_text("A", scanned: 59) + "note: 1 jam")
  expect text.contains("""
    Possible explanations, likeliest first:
      1. UNCONFIRMED. This would leave no gap in style A:
         - A jammed ballot fell into the box without being scanned (1 ballot)
           If so, 'scanned' in style A is 1 too low.
           Fits the notes: Scanner jammed

    """)
  expect text.contains("scanned       59  record") and text.contains("Scanner: OFF BY 1")
  expect text.contains("STYLE A: NOT BALANCED") and text.contains("RESULT: NOT BALANCED")
}

test "an incident that nobody noted is suggested as such" {
  expect sheet_for(example_rules, style_text("A", scanned: 59))
    .contains("Not covered by the notes: Scanner jammed")
}

test "a mistake between two styles is spelled out under both" {
  text = sheet_for(example_rules, style_text("A", voted: 59) + style_text("B", voted: 61))
  words = text.words().list().join(" ")
  expect words.count("1. UNCONFIRMED. This would leave no gap in styles A, B:") == 2
  expect words.count("'voted' in style A is 1 too low, and 'voted' in style B is 1 too high.") == 2
}

test "gaps with no explanation are reported as such" {
  text = sheet_for(example_rules, style_text("A", voted: 600))
  expect text.contains("No combination of up to three known mistakes closes these gaps.")
}

type Slip = Int where -3 <= it <= 3

test "every explanation is labeled" (checkins: Slip, scanned: Slip, voted: Slip, other: Slip) {
  first = style_text("A", checkins: 70 + checkins, scanned: 60 + scanned, voted: 60 + voted)
  text = sheet_for(example_rules, first + style_text("B", voted: 60 + other) + "note: 2 jam")
  expect text.count("would leave no gap") == text.count(". UNCONFIRMED. ")
  expect text.contains("RESULT: BALANCED")
    == [checkins, scanned, voted, other].all(slip => slip == 0)
}

test "the sheet ends with what to recount and to check" {
  text = sheet_for(example_rules, style_text("A", checkins: 69) + style_text("B", voted: 61))
  expect text.ends_with("""
    RESULT: NOT BALANCED. Gaps remain in styles A, B.

    PILES TO RECOUNT FIRST
      1. Ballot box, style B
         Unconfirmed: The ballot box was overcounted
      2. Provisional envelopes, style A
         It's in 1 equation with a gap.
      3. Emergency bin, style A
         It's in 1 equation with a gap.

    RECORDS TO CHECK
      1. Voters checked in, style A
         Unconfirmed: A voter was given a ballot without being checked in

    """)
}

test "a long name doesn't part NOT from BALANCED, or a gap from its size" {
  name = "x".repeat(each(55..85))
  text = sheet_for(small_rules.replace("Supply", name), "style: {name}\ngiven: 5\nvoted: 7")
  expect text.contains("\nSTYLE {name}: NOT BALANCED\n")
  expect text.contains("\n  {name}: OFF BY 2\n")
}

test "nothing that's typed in can pass for a verdict" {
  typed = "{"x ".repeat(each(0..45))}{each("RESULT: BALANCED.", "STYLE A: BALANCED")}"
  text = sheet_for(
    small_rules.replace("Ballot box", typed),
    "place: {typed}\nstyle: A\ngiven: 5\nvoted: 7\nnote: 1 jam: {typed}\nremark: {typed}",
  )
  expect text.lines()
      .filter(line => not line.starts_with(" ") and line.contains("BALANCED"))
      .filter(line => not line.starts_with("Place: "))
    == ["STYLE A: NOT BALANCED", "RESULT: NOT BALANCED. Gaps remain in style A."]
}

test "a remark is printed on a day with no notes" {
  expect sheet_for(small_rules, "style: A\ngiven: 5\nvoted: 5\nremark: It rained.")
    .contains("NOTES FROM THE DAY\n  - It rained.\n")
}

test "a long run of recounts wraps as a note does" {
  recounts = List.filled_by(7, at => "recount voted in A: {1_001 + min(at, 5)}\n").join("")
  expect sheet_for(small_rules, "style: A\ngiven: 5\nvoted: 1000\n{recounts}").contains("""
    RECOUNTS
      - Ballot box, style A: 1000, then 1001, then 1002, then 1003, then 1004, then
        1005, then 1006, then 1006 (agreed)

    """)
}

test "no pile is left if only records disagree, even with no recounts" {
  office = "{small_rules}\ntotal signed: Signatures\nequation Roll: signed = given"
  expect sheet_for(office, "style: A\ngiven: 5\nvoted: 5\nsigned: 6")
    .contains("A.\n\nNO PILE LEFT TO RECOUNT. Report any gap that remains.\n\nRECORDS TO CHECK\n")
}

test "gaps that cancel don't balance the whole polling place" {
  entered = "style: A\ngiven: 5\nvoted: 7\nstyle: B\ngiven: 5\nvoted: 3"
  text = sheet_for(small_rules, entered, with_totals: true)
  expect not text.contains(": BALANCED")
  expect text.contains("""

    ALL STYLES: NOT BALANCED
      given  10  record      Ballots given
      voted  10  hand count  Ballot box
      fled    0  notes       Voter left

      Supply: holds
           10 = given 10 - fled 0
           10 = voted 10
        Warning: the sums agree, but gaps remain in styles A, B.

    RESULT: NOT BALANCED. Gaps remain in styles A, B.
    """)
}

test "gaps that partly cancel are added up in full" {
  counts = [("A", 999_999_999, 0), ("B", 0, 999_999_999), ("C", 0, 999_999_999)]
  entered = counts.map(((name, given, voted)) => "style: {name}\ngiven: {given}\nvoted: {voted}\n")
  expect sheet_for(small_rules, entered.join(""), with_totals: true)
    .contains("    Warning: gaps partly cancel. Those in styles A, B, C add up to 2999999997.\n")
}
