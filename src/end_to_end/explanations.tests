// Which explanations the sheet shows, and in what order.
import server/scenarios { CommandResult, run_command, write_file }
import ../helpers { style_text }
import ../main { expect_run, with_tool }
import ../sample_rules { scanner_rules }

test "explanations past the fifth are counted, and --all lists them" with scenarios {
  with_tool(() => {
    surpluses = ["B", "C", "D", "E", "F", "G"].map(name => style_text(name, voted: 61))
    write_file("many", style_text("A", voted: 59) + surpluses.join(""))
    brief = run_command("rules many").stdout
    expect brief.contains("5. UNCONFIRMED") and not brief.contains("6. UNCONFIRMED")
    expect brief.contains("Use --all to see 2 more unconfirmed explanations.")
    full = run_command("rules many --all").stdout
    expect full.contains("7. UNCONFIRMED") and not full.contains("--all")
  })
}

const stuck_together_rules = """
  {scanner_rules}
  mistake: Two ballots stuck together, and neither was read
    too low: scanned
    too low in other style: scanned
  """

test "a mistake that does the same to both styles is shown once" with scenarios {
  entered = """
    style: B
    scanned: 20
    voted: 21
    style: A
    scanned: 10
    voted: 11
    """
  stdout = """
    RECONCILIATION SHEET

    STYLE B: NOT BALANCED
      scanned  20  record      Scanner total
      voted    21  hand count  Ballot box

      Scanner: OFF BY 1
           20 = scanned 20
           21 = voted 21

      Possible explanations, likeliest first:
      1. UNCONFIRMED. This would leave no gap in styles B, A:
         - Two ballots stuck together, and neither was read (1 ballot)
           If so, 'scanned' in style B is 1 too low, and 'scanned' in style A is 1
           too low.

    STYLE A: NOT BALANCED
      scanned  10  record      Scanner total
      voted    11  hand count  Ballot box

      Scanner: OFF BY 1
           10 = scanned 10
           11 = voted 11

      Possible explanations, likeliest first:
      1. UNCONFIRMED. This would leave no gap in styles B, A:
         - Two ballots stuck together, and neither was read (1 ballot)
           If so, 'scanned' in style B is 1 too low, and 'scanned' in style A is 1
           too low.

    RESULT: NOT BALANCED. Gaps remain in styles B, A.

    PILES TO RECOUNT FIRST
      1. Ballot box, style A
         Unconfirmed: An error here alone could explain the gaps
      2. Ballot box, style B
         Unconfirmed: An error here alone could explain the gaps

    RECORDS TO CHECK
      1. Scanner total, style A
         Unconfirmed: Two ballots stuck together, and neither was read
      2. Scanner total, style B
         Unconfirmed: Two ballots stuck together, and neither was read

    """
  expect_run(stuck_together_rules, entered, CommandResult { exit_code: 1, stdout })
}

test "such a mistake is shown once inside a longer explanation too" with scenarios {
  entered = """
    style: A
    scanned: 10
    voted: 11
    style: B
    scanned: 20
    voted: 22
    style: C
    scanned: 30
    voted: 31
    """
  stdout = """
    RECONCILIATION SHEET

    STYLE A: NOT BALANCED
      scanned  10  record      Scanner total
      voted    11  hand count  Ballot box

      Scanner: OFF BY 1
           10 = scanned 10
           11 = voted 11

      Possible explanations, likeliest first:
      1. UNCONFIRMED. This would leave no gap in styles A, C:
         - Two ballots stuck together, and neither was read (1 ballot)
           If so, 'scanned' in style A is 1 too low, and 'scanned' in style C is 1
           too low.

    STYLE B: NOT BALANCED
      scanned  20  record      Scanner total
      voted    22  hand count  Ballot box

      Scanner: OFF BY 2
           20 = scanned 20
           22 = voted 22

      Possible explanations, likeliest first:
      1. UNCONFIRMED. Together, these would leave no gap in styles A, B, C:
         - Two ballots stuck together, and neither was read (1 ballot)
           If so, 'scanned' in style A is 1 too low, and 'scanned' in style B is 1
           too low.
         - Two ballots stuck together, and neither was read (1 ballot)
           If so, 'scanned' in style B is 1 too low, and 'scanned' in style C is 1
           too low.

    STYLE C: NOT BALANCED
      scanned  30  record      Scanner total
      voted    31  hand count  Ballot box

      Scanner: OFF BY 1
           30 = scanned 30
           31 = voted 31

      Possible explanations, likeliest first:
      1. UNCONFIRMED. This would leave no gap in styles A, C:
         - Two ballots stuck together, and neither was read (1 ballot)
           If so, 'scanned' in style A is 1 too low, and 'scanned' in style C is 1
           too low.

    RESULT: NOT BALANCED. Gaps remain in styles A, B, C.

    PILES TO RECOUNT FIRST
      1. Ballot box, style A
         Unconfirmed: An error here alone could explain the gaps
      2. Ballot box, style B
         Unconfirmed: An error here alone could explain the gaps
      3. Ballot box, style C
         Unconfirmed: An error here alone could explain the gaps

    RECORDS TO CHECK
      1. Scanner total, style A
         Unconfirmed: Two ballots stuck together, and neither was read
      2. Scanner total, style B
         Unconfirmed: Two ballots stuck together, and neither was read
      3. Scanner total, style C
         Unconfirmed: Two ballots stuck together, and neither was read

    """
  expect_run(stuck_together_rules, entered, CommandResult { exit_code: 1, stdout })
}
