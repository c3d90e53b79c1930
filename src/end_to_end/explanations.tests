// Which explanations the sheet shows, and in what order.
import server/scenarios { CommandResult, run_command, write_file }
import ../helpers { style_text }
import ../main { expect_run, with_tool }
import ../sample_rules { jam_rules, scanner_rules, spoil_rules }

test "explanations past the fifth are counted, and --all lists them" with scenarios {
  with_tool(() => {
    surpluses = ["B", "C", "D", "E", "F", "G"].map(name => style_text(name, voted: 61))
    write_file("many", style_text("A", voted: 59) + surpluses.join(""))
    brief = run_command("rules many").stdout
    expect brief.contains("5. UNCONFIRMED") and not brief.contains("6. UNCONFIRMED")
    expect brief.contains("Use --all to see 2 more unconfirmed explanations.")
    full = run_command("rules many --all").stdout
    expect full.contains("7. UNCONFIRMED") and not full.contains("--all")
  })
}

test "seven pairs of slips come in the rules' order, and --all shows the last two" with scenarios {
  office = """
    {scanner_rules}
    mistake: The ballot box was overcounted
      too high: voted
      ballots: 1, 2, 3
    mistake: A ballot fell in without being scanned
      too low: scanned
      ballots: 1, 2, 3
    """
  entered = """
    style: A
    scanned: 10
    voted: 14
    """
  first_five = """
    RECONCILIATION SHEET

    STYLE A: NOT BALANCED
      scanned  10  record      Scanner total
      voted    14  hand count  Ballot box

      Scanner: OFF BY 4
           10 = scanned 10
           14 = voted 14

      Possible explanations, likeliest first:
      1. UNCONFIRMED. Together, these would leave no gap in style A:
         - The ballot box was overcounted (1 ballot)
           If so, 'voted' in style A is 1 too high.
         - The ballot box was overcounted (3 ballots)
           If so, 'voted' in style A is 3 too high.
      2. UNCONFIRMED. Together, these would leave no gap in style A:
         - The ballot box was overcounted (1 ballot)
           If so, 'voted' in style A is 1 too high.
         - A ballot fell in without being scanned (3 ballots)
           If so, 'scanned' in style A is 3 too low.
      3. UNCONFIRMED. Together, these would leave no gap in style A:
         - The ballot box was overcounted (2 ballots)
           If so, 'voted' in style A is 2 too high.
         - The ballot box was overcounted (2 ballots)
           If so, 'voted' in style A is 2 too high.
      4. UNCONFIRMED. Together, these would leave no gap in style A:
         - The ballot box was overcounted (2 ballots)
           If so, 'voted' in style A is 2 too high.
         - A ballot fell in without being scanned (2 ballots)
           If so, 'scanned' in style A is 2 too low.
      5. UNCONFIRMED. Together, these would leave no gap in style A:
         - The ballot box was overcounted (3 ballots)
           If so, 'voted' in style A is 3 too high.
         - A ballot fell in without being scanned (1 ballot)
           If so, 'scanned' in style A is 1 too low.

    """
  the_rest = """
      6. UNCONFIRMED. Together, these would leave no gap in style A:
         - A ballot fell in without being scanned (1 ballot)
           If so, 'scanned' in style A is 1 too low.
         - A ballot fell in without being scanned (3 ballots)
           If so, 'scanned' in style A is 3 too low.
      7. UNCONFIRMED. Together, these would leave no gap in style A:
         - A ballot fell in without being scanned (2 ballots)
           If so, 'scanned' in style A is 2 too low.
         - A ballot fell in without being scanned (2 ballots)
           If so, 'scanned' in style A is 2 too low.

    """
  their_number = "  Use --all to see 2 more unconfirmed explanations.\n"
  ending = """

    RESULT: NOT BALANCED. Gaps remain in style A.

    PILES TO RECOUNT FIRST
      1. Ballot box, style A
         Unconfirmed: The ballot box was overcounted

    RECORDS TO CHECK
      1. Scanner total, style A
         Unconfirmed: A ballot fell in without being scanned

    """
  (options, middle) = each(("", their_number), ("--all", the_rest))
  stdout = "{first_five}{middle}{ending}"
  expect_run(office, entered, CommandResult { exit_code: 1, stdout }, options)
}

test "each noted jam supports one mistake in its own style" with scenarios {
  office = """
    {jam_rules}
    mistake: The ballot box was undercounted
      too low: voted
      ballots: 3
    """
  entered = """
    style: A
    scanned: 13
    voted: 10
    style: B
    scanned: 22
    voted: 20
    note: 3 jam in A
    note: 1 jam in B
    """
  stdout = """
    RECONCILIATION SHEET

    STYLE A: NOT BALANCED
      scanned  13  record      Scanner total
      voted    10  hand count  Ballot box

      Scanner: OFF BY 3
           13 = scanned 13
           10 = voted 10

      Possible explanations, likeliest first:
      1. UNCONFIRMED. Together, these would leave no gap in style A:
         - A jammed ballot was scanned twice (1 ballot)
           If so, 'scanned' in style A is 1 too high.
           Fits the notes: Scanner jammed
         - A jammed ballot was scanned twice (1 ballot)
           If so, 'scanned' in style A is 1 too high.
           Fits the notes: Scanner jammed
         - A jammed ballot was scanned twice (1 ballot)
           If so, 'scanned' in style A is 1 too high.
           Fits the notes: Scanner jammed
      2. UNCONFIRMED. This would leave no gap in style A:
         - The ballot box was undercounted (3 ballots)
           If so, 'voted' in style A is 3 too low.

    STYLE B: NOT BALANCED
      scanned  22  record      Scanner total
      voted    20  hand count  Ballot box

      Scanner: OFF BY 2
           22 = scanned 22
           20 = voted 20

      Possible explanations, likeliest first:
      1. UNCONFIRMED. Together, these would leave no gap in style B:
         - A jammed ballot was scanned twice (1 ballot)
           If so, 'scanned' in style B is 1 too high.
           Fits the notes: Scanner jammed
         - A jammed ballot was scanned twice (1 ballot)
           If so, 'scanned' in style B is 1 too high.
           Not covered by the notes: Scanner jammed

    NOTES FROM THE DAY
      - Scanner jammed (3 ballots, style A)
      - Scanner jammed (1 ballot, style B)

    RESULT: NOT BALANCED. Gaps remain in styles A, B.

    PILES TO RECOUNT FIRST
      1. Ballot box, style A
         Unconfirmed: A jammed ballot was scanned twice
      2. Ballot box, style B
         Unconfirmed: A jammed ballot was scanned twice

    RECORDS TO CHECK
      1. Scanner total, style A
         Unconfirmed: A jammed ballot was scanned twice
      2. Scanner total, style B
         Unconfirmed: A jammed ballot was scanned twice

    """
  expect_run(office, entered, CommandResult { exit_code: 1, stdout })
}

test "a pile is said to be overcounted only where it isn't empty" with scenarios {
  office = """
    {spoil_rules}
    mistake: The spoiled ballots were overcounted
      too high: spoiled
    """
  entered = """
    style: A
    issued: 9
    voted: 10
    spoiled: 0
    style: B
    issued: 20
    voted: 20
    spoiled: 1
    """
  stdout = """
    RECONCILIATION SHEET

    STYLE A: NOT BALANCED
      issued    9  record      Ballots issued
      voted    10  hand count  Ballot box
      spoiled   0  hand count  Spoiled ballots

      Supply: OFF BY 1
            9 = issued 9
           10 = voted 10 + spoiled 0

      No combination of up to three known mistakes closes these gaps.

    STYLE B: NOT BALANCED
      issued   20  record      Ballots issued
      voted    20  hand count  Ballot box
      spoiled   1  hand count  Spoiled ballots

      Supply: OFF BY 1
           20 = issued 20
           21 = voted 20 + spoiled 1

      Possible explanations, likeliest first:
      1. UNCONFIRMED. This would leave no gap in style B:
         - The spoiled ballots were overcounted (1 ballot)
           If so, 'spoiled' in style B is 1 too high.

    RESULT: NOT BALANCED. Gaps remain in styles A, B.

    PILES TO RECOUNT FIRST
      1. Spoiled ballots, style B
         Unconfirmed: The spoiled ballots were overcounted
      2. Ballot box, style A
         Unconfirmed: An error here alone could explain the gaps
      3. Spoiled ballots, style A
         It's in 1 equation with a gap.

    RECORDS TO CHECK
      1. Ballots issued, style A
         Unconfirmed: An error here alone could explain the gaps

    """
  expect_run(office, entered, CommandResult { exit_code: 1, stdout })
}

const stuck_together_rules = """
  {scanner_rules}
  mistake: Two ballots stuck together, and neither was read
    too low: scanned
    too low in other style: scanned
  """

test "a mistake that does the same to both styles is shown once" with scenarios {
  entered = """
    style: B
    scanned: 20
    voted: 21
    style: A
    scanned: 10
    voted: 11
    """
  stdout = """
    RECONCILIATION SHEET

    STYLE B: NOT BALANCED
      scanned  20  record      Scanner total
      voted    21  hand count  Ballot box

      Scanner: OFF BY 1
           20 = scanned 20
           21 = voted 21

      Possible explanations, likeliest first:
      1. UNCONFIRMED. This would leave no gap in styles B, A:
         - Two ballots stuck together, and neither was read (1 ballot)
           If so, 'scanned' in style B is 1 too low, and 'scanned' in style A is 1
           too low.

    STYLE A: NOT BALANCED
      scanned  10  record      Scanner total
      voted    11  hand count  Ballot box

      Scanner: OFF BY 1
           10 = scanned 10
           11 = voted 11

      Possible explanations, likeliest first:
      1. UNCONFIRMED. This would leave no gap in styles B, A:
         - Two ballots stuck together, and neither was read (1 ballot)
           If so, 'scanned' in style B is 1 too low, and 'scanned' in style A is 1
           too low.

    RESULT: NOT BALANCED. Gaps remain in styles B, A.

    PILES TO RECOUNT FIRST
      1. Ballot box, style A
         Unconfirmed: An error here alone could explain the gaps
      2. Ballot box, style B
         Unconfirmed: An error here alone could explain the gaps

    RECORDS TO CHECK
      1. Scanner total, style A
         Unconfirmed: Two ballots stuck together, and neither was read
      2. Scanner total, style B
         Unconfirmed: Two ballots stuck together, and neither was read

    """
  expect_run(stuck_together_rules, entered, CommandResult { exit_code: 1, stdout })
}

test "such a mistake is shown once inside a longer explanation too" with scenarios {
  entered = """
    style: A
    scanned: 10
    voted: 11
    style: B
    scanned: 20
    voted: 22
    style: C
    scanned: 30
    voted: 31
    """
  stdout = """
    RECONCILIATION SHEET

    STYLE A: NOT BALANCED
      scanned  10  record      Scanner total
      voted    11  hand count  Ballot box

      Scanner: OFF BY 1
           10 = scanned 10
           11 = voted 11

      Possible explanations, likeliest first:
      1. UNCONFIRMED. This would leave no gap in styles A, C:
         - Two ballots stuck together, and neither was read (1 ballot)
           If so, 'scanned' in style A is 1 too low, and 'scanned' in style C is 1
           too low.

    STYLE B: NOT BALANCED
      scanned  20  record      Scanner total
      voted    22  hand count  Ballot box

      Scanner: OFF BY 2
           20 = scanned 20
           22 = voted 22

      Possible explanations, likeliest first:
      1. UNCONFIRMED. Together, these would leave no gap in styles A, B, C:
         - Two ballots stuck together, and neither was read (1 ballot)
           If so, 'scanned' in style A is 1 too low, and 'scanned' in style B is 1
           too low.
         - Two ballots stuck together, and neither was read (1 ballot)
           If so, 'scanned' in style B is 1 too low, and 'scanned' in style C is 1
           too low.

    STYLE C: NOT BALANCED
      scanned  30  record      Scanner total
      voted    31  hand count  Ballot box

      Scanner: OFF BY 1
           30 = scanned 30
           31 = voted 31

      Possible explanations, likeliest first:
      1. UNCONFIRMED. This would leave no gap in styles A, C:
         - Two ballots stuck together, and neither was read (1 ballot)
           If so, 'scanned' in style A is 1 too low, and 'scanned' in style C is 1
           too low.

    RESULT: NOT BALANCED. Gaps remain in styles A, B, C.

    PILES TO RECOUNT FIRST
      1. Ballot box, style A
         Unconfirmed: An error here alone could explain the gaps
      2. Ballot box, style B
         Unconfirmed: An error here alone could explain the gaps
      3. Ballot box, style C
         Unconfirmed: An error here alone could explain the gaps

    RECORDS TO CHECK
      1. Scanner total, style A
         Unconfirmed: Two ballots stuck together, and neither was read
      2. Scanner total, style B
         Unconfirmed: Two ballots stuck together, and neither was read
      3. Scanner total, style C
         Unconfirmed: Two ballots stuck together, and neither was read

    """
  expect_run(stuck_together_rules, entered, CommandResult { exit_code: 1, stdout })
}
