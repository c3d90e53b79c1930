// How recounts are entered and shown, and which mistakes they rule out.
import server/scenarios { CommandResult }
import ../helpers { example_rules, style_text }
import ../main { expect_run, refused }
import ../sample_rules { overcount_rules, scanner_rules }

test "a recount doesn't stand in for the first count" with scenarios {
  expect_run(
    scanner_rules,
    "style: A\nscanned: 10\nrecount voted in A: 10\n",
    refused("counts, line 1: style A has no count for 'voted'"),
  )
}

test "a recount has to name its style" with scenarios {
  expect_run(
    scanner_rules,
    "style: A\nscanned: 10\nvoted: 11\nrecount voted: 10\n",
    refused("counts, line 4: write a recount as 'recount FIGURE in STYLE: COUNT'"),
  )
}

test "every count and recount is on the sheet" with scenarios {
  entered = """
    recount voted in Ward 2: 20
    style: A
    scanned: 53
    voted: 36
    style: Ward 2
    scanned: 20
    Recount VOTED in a: 35
    voted: 200
    recount scanned in A: 35
    recount voted in A: 35
    remark: Both judges watched the recounts.
    """
  stdout = """
    RECONCILIATION SHEET

    STYLE A: BALANCED
      scanned  35  record      Scanner total (recounted)
      voted    35  hand count  Ballot box (recounted)

      Scanner: holds
           35 = scanned 35
           35 = voted 35

    STYLE Ward 2: BALANCED
      scanned  20  record      Scanner total
      voted    20  hand count  Ballot box (recounted)

      Scanner: holds
           20 = scanned 20
           20 = voted 20

    NOTES FROM THE DAY
      - Both judges watched the recounts.

    RECOUNTS
      - Scanner total, style A: 53, then 35
      - Ballot box, style A: 36, then 35, then 35 (agreed)
      - Ballot box, style Ward 2: 200, then 20

    RESULT: BALANCED. Every equation holds in every style.

    """
  expect_run(overcount_rules, entered, CommandResult { exit_code: 0, stdout })
}

test "the last count decides, even if an earlier one would balance" with scenarios {
  entered = """
    style: A
    scanned: 10
    voted: 10
    recount voted in A: 10
    recount voted in A: 11
    """
  stdout = """
    RECONCILIATION SHEET

    STYLE A: NOT BALANCED
      scanned  10  record      Scanner total
      voted    11  hand count  Ballot box (recounted)

      Scanner: OFF BY 1
           10 = scanned 10
           11 = voted 11

      Possible explanations, likeliest first:
      1. UNCONFIRMED. This would leave no gap in style A:
         - The ballot box was overcounted (1 ballot)
           If so, 'voted' in style A is 1 too high.

    RECOUNTS
      - Ballot box, style A: 10, then 10, then 11

    RESULT: NOT BALANCED. Gaps remain in style A.

    PILES TO RECOUNT FIRST
      1. Ballot box, style A
         Unconfirmed: The ballot box was overcounted

    """
  expect_run(overcount_rules, entered, CommandResult { exit_code: 1, stdout })
}

test "an agreed pile rules out a trade with another style" with scenarios {
  office = """
    {scanner_rules}
    mistake: A ballot was sorted into another style's pile
      too low: voted
      too high in other style: voted
    mistake: The ballot box was overcounted
      too high: voted
      ballots: 1, 2
    mistake: The ballot box was undercounted
      too low: voted
    """
  entered = """
    style: A
    scanned: 10
    voted: 9
    style: B
    scanned: 20
    voted: 21
    recount voted in B: 21
    """
  stdout = """
    RECONCILIATION SHEET

    STYLE A: NOT BALANCED
      scanned  10  record      Scanner total
      voted     9  hand count  Ballot box

      Scanner: OFF BY 1
           10 = scanned 10
            9 = voted 9

      Possible explanations, likeliest first:
      1. UNCONFIRMED. This would leave no gap in style A:
         - The ballot box was undercounted (1 ballot)
           If so, 'voted' in style A is 1 too low.

    STYLE B: NOT BALANCED
      scanned  20  record      Scanner total
      voted    21  hand count  Ballot box (recounted)

      Scanner: OFF BY 1
           20 = scanned 20
           21 = voted 21

      No combination of up to three known mistakes fits these gaps and the recounts.

    RECOUNTS
      - Ballot box, style B: 21, then 21 (agreed)

    RESULT: NOT BALANCED. Gaps remain in styles A, B.

    PILES TO RECOUNT FIRST
      1. Ballot box, style A
         Unconfirmed: The ballot box was undercounted

    RECORDS TO CHECK
      1. Scanner total, style B
         Unconfirmed: An error here alone could explain the gaps

    """
  expect_run(office, entered, CommandResult { exit_code: 1, stdout })
}

test "a missorted ballot is still suspected after its piles are recounted" with scenarios {
  entered = """
    {style_text("A", voted: 59)}
    {style_text("B", voted: 61)}
    {style_text("C")}
    note: 1 spoil in C
    recount voted in A: 59
    recount voted in B: 61
    recount spoiled in C: 0
    """
  stdout = """
    RECONCILIATION SHEET

    STYLE A: NOT BALANCED
      received     200  record      Ballots received
      checkins      70  record      Voters checked in
      scanned       60  record      Scanner total
      voted         59  hand count  Ballot box (recounted)
      emergency      7  hand count  Emergency bin
      provisional    3  hand count  Provisional envelopes
      spoiled        0  hand count  Spoiled ballots
      unused       130  hand count  Unused ballots
      spoil          0  notes       Ballot spoiled and replaced
      walkout        0  notes       Voter left with a ballot

      Supply: OFF BY 1
           70 = received 200 - unused 130
           69 = voted 59 + emergency 7 + provisional 3 + spoiled 0 + walkout 0
      Voters: holds
           70 = checkins 70
           70 = scanned 60 + emergency 7 + provisional 3 + walkout 0
      Scanner: OFF BY 1
           60 = scanned 60
           59 = voted 59
      Spoils: holds
            0 = spoiled 0
            0 = spoil 0

      Possible explanations, likeliest first:
      1. UNCONFIRMED. This would leave no gap in styles A, B:
         - Voted ballots were sorted into another style's pile (1 ballot)
           If so, 'voted' in style A is 1 too low, and 'voted' in style B is 1 too
           high.

    STYLE B: NOT BALANCED
      received     200  record      Ballots received
      checkins      70  record      Voters checked in
      scanned       60  record      Scanner total
      voted         61  hand count  Ballot box (recounted)
      emergency      7  hand count  Emergency bin
      provisional    3  hand count  Provisional envelopes
      spoiled        0  hand count  Spoiled ballots
      unused       130  hand count  Unused ballots
      spoil          0  notes       Ballot spoiled and replaced
      walkout        0  notes       Voter left with a ballot

      Supply: OFF BY 1
           70 = received 200 - unused 130
           71 = voted 61 + emergency 7 + provisional 3 + spoiled 0 + walkout 0
      Voters: holds
           70 = checkins 70
           70 = scanned 60 + emergency 7 + provisional 3 + walkout 0
      Scanner: OFF BY 1
           60 = scanned 60
           61 = voted 61
      Spoils: holds
            0 = spoiled 0
            0 = spoil 0

      Possible explanations, likeliest first:
      1. UNCONFIRMED. This would leave no gap in styles A, B:
         - Voted ballots were sorted into another style's pile (1 ballot)
           If so, 'voted' in style A is 1 too low, and 'voted' in style B is 1 too
           high.

    STYLE C: NOT BALANCED
      received     200  record      Ballots received
      checkins      70  record      Voters checked in
      scanned       60  record      Scanner total
      voted         60  hand count  Ballot box
      emergency      7  hand count  Emergency bin
      provisional    3  hand count  Provisional envelopes
      spoiled        0  hand count  Spoiled ballots (recounted)
      unused       130  hand count  Unused ballots
      spoil          1  notes       Ballot spoiled and replaced
      walkout        0  notes       Voter left with a ballot

      Supply: holds
           70 = received 200 - unused 130
           70 = voted 60 + emergency 7 + provisional 3 + spoiled 0 + walkout 0
      Voters: holds
           70 = checkins 70
           70 = scanned 60 + emergency 7 + provisional 3 + walkout 0
      Scanner: holds
           60 = scanned 60
           60 = voted 60
      Spoils: OFF BY 1
            0 = spoiled 0
            1 = spoil 1

      Possible explanations, likeliest first:
      1. UNCONFIRMED. This would leave no gap in style C:
         - A spoiled ballot was left among the unused ones (1 ballot)
           If so, 'spoiled' in style C is 1 too low, and 'unused' in style C is 1
           too high.
           Fits the notes: Ballot spoiled and replaced

    NOTES FROM THE DAY
      - Ballot spoiled and replaced (1 ballot, style C)

    RECOUNTS
      - Ballot box, style A: 59, then 59 (agreed)
      - Ballot box, style B: 61, then 61 (agreed)
      - Spoiled ballots, style C: 0, then 0 (agreed)

    RESULT: NOT BALANCED. Gaps remain in styles A, B, C.

    PILES TO RECOUNT FIRST
      1. Unused ballots, style C
         Unconfirmed: A spoiled ballot was left among the unused ones
      2. Spoiled ballots, style A
         It's in 1 equation with a gap.
      3. Spoiled ballots, style B
         It's in 1 equation with a gap.
      4. Provisional envelopes, style A
         It's in 1 equation with a gap.
      5. Provisional envelopes, style B
         It's in 1 equation with a gap.
      6. Emergency bin, style A
         It's in 1 equation with a gap.
      7. Emergency bin, style B
         It's in 1 equation with a gap.
      8. Unused ballots, style A
         It's in 1 equation with a gap.
      9. Unused ballots, style B
         It's in 1 equation with a gap.

    """
  expect_run(example_rules, entered, CommandResult { exit_code: 1, stdout })
}
