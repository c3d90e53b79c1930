import ./counts { Count }
import ./counts_file
import ./rules_file

const small_rules = """
  total given: Ballots given
  pile voted: Ballot box
  incident fled: Voter left
  incident jam: Scanner jammed
  equation Supply: given - fled = voted
  """

fn sheet_for(rules_text: Str, counts_text: Str) -> Text {
  office = rules_file.parse(rules_text)
  render(office, counts_file.parse(office, counts_text))
}

test "a balanced sheet shows the figures, the working and the notes" {
  expect sheet_for(small_rules, """
    place: School
    style: A
    given: 10
    voted: 9
    note: 1 fled in A: at noon
    note: 2 jam
    remark: It rained.
    """)
    == """
      RECONCILIATION SHEET
      School

      STYLE A: BALANCED
        given  10  record      Ballots given
        voted   9  hand count  Ballot box
        fled    1  notes       Voter left

        Supply: holds
              9 = given 10 - fled 1
              9 = voted 9

      NOTES FROM THE DAY
        - Voter left (1 ballot, style A): at noon
        - Scanner jammed (2 ballots, style not known)
        - It rained.

      RESULT: BALANCED. Every equation holds in every style.

      """
}

test "gaps that would cancel are both reported" {
  text = sheet_for(small_rules, "style: A\ngiven: 5\nvoted: 7\nstyle: B\ngiven: 5\nvoted: 3")
  expect text.count("Supply: OFF BY 2\n") == 2
  expect text.contains("STYLE A: NOT BALANCED") and text.contains("STYLE B: NOT BALANCED")
  expect text.contains("RESULT: NOT BALANCED. Gaps remain in styles A, B.")
}

test "counts are shown as entered" (given: Count, voted: Count) {
  text = sheet_for(small_rules, "style: A\ngiven: {given}\nvoted: {voted}")
  words = text.words().list().join(" ")
  expect words.contains("given {given} record Ballots given voted {voted} hand count")
  expect words.contains("{given} = given {given} - fled 0 {voted} = voted {voted} ")
  expect text.contains("RESULT: BALANCED") == (given == voted)
}
