// The sums that --totals adds to the sheet.
import server/scenarios { CommandResult }
import ../main { expect_run, refused }
import ../sample_rules { overcount_rules }

const supply_rules = """
  total received: Ballots received
  total scanned: Scanner total
  pile voted: Ballot box
  pile spoiled: Spoiled ballots
  pile unused: Unused ballots
  incident walkout: Voter left with a ballot
  incident jam: Scanner jammed
  equation Supply: received - unused = voted + spoiled + walkout
  equation Scanner: scanned = voted
  mistake: A jammed ballot was scanned twice
    too high: scanned
    fits note: jam
    recount: voted
  """

test "--totals adds up piles, totals and incidents" with scenarios {
  entered = """
    place: Riverside School
    style: 101
    received: 500
    scanned: 306
    voted: 306
    spoiled: 3
    unused: 190
    style: 102
    received: 200
    scanned: 116
    voted: 116
    spoiled: 1
    unused: 81
    style: 103
    received: 100
    scanned: 37
    voted: 37
    spoiled: 0
    unused: 63
    note: 1 walkout in 101
    note: 2 walkout in 102
    note: 1 jam
    """
  stdout = """
    RECONCILIATION SHEET
    Riverside School

    STYLE 101: BALANCED
      received  500  record      Ballots received
      scanned   306  record      Scanner total
      voted     306  hand count  Ballot box
      spoiled     3  hand count  Spoiled ballots
      unused    190  hand count  Unused ballots
      walkout     1  notes       Voter left with a ballot

      Supply: holds
          310 = received 500 - unused 190
          310 = voted 306 + spoiled 3 + walkout 1
      Scanner: holds
          306 = scanned 306
          306 = voted 306

    STYLE 102: BALANCED
      received  200  record      Ballots received
      scanned   116  record      Scanner total
      voted     116  hand count  Ballot box
      spoiled     1  hand count  Spoiled ballots
      unused     81  hand count  Unused ballots
      walkout     2  notes       Voter left with a ballot

      Supply: holds
          119 = received 200 - unused 81
          119 = voted 116 + spoiled 1 + walkout 2
      Scanner: holds
          116 = scanned 116
          116 = voted 116

    STYLE 103: BALANCED
      received  100  record      Ballots received
      scanned    37  record      Scanner total
      voted      37  hand count  Ballot box
      spoiled     0  hand count  Spoiled ballots
      unused     63  hand count  Unused ballots
      walkout     0  notes       Voter left with a ballot

      Supply: holds
           37 = received 100 - unused 63
           37 = voted 37 + spoiled 0 + walkout 0
      Scanner: holds
           37 = scanned 37
           37 = voted 37

    ALL STYLES: BALANCED
      received  800  record      Ballots received
      scanned   459  record      Scanner total
      voted     459  hand count  Ballot box
      spoiled     4  hand count  Spoiled ballots
      unused    334  hand count  Unused ballots
      walkout     3  notes       Voter left with a ballot

      Supply: holds
          466 = received 800 - unused 334
          466 = voted 459 + spoiled 4 + walkout 3
      Scanner: holds
          459 = scanned 459
          459 = voted 459

    NOTES FROM THE DAY
      - Voter left with a ballot (1 ballot, style 101)
      - Voter left with a ballot (2 ballots, style 102)
      - Scanner jammed (1 ballot, style not known)

    RESULT: BALANCED. Every equation holds in every style.

    """
  expect_run(supply_rules, entered, CommandResult { exit_code: 0, stdout }, "--totals")
}

test "--totals uses last counts, and explains nothing" with scenarios {
  entered = """
    style: 101
    scanned: 305
    voted: 310
    style: 102
    scanned: 116
    voted: 118
    recount voted in 101: 306
    """
  stdout = """
    RECONCILIATION SHEET

    STYLE 101: NOT BALANCED
      scanned  305  record      Scanner total
      voted    306  hand count  Ballot box (recounted)

      Scanner: OFF BY 1
          305 = scanned 305
          306 = voted 306

      Possible explanations, likeliest first:
      1. UNCONFIRMED. This would leave no gap in style 101:
         - The ballot box was overcounted (1 ballot)
           If so, 'voted' in style 101 is 1 too high.

    STYLE 102: NOT BALANCED
      scanned  116  record      Scanner total
      voted    118  hand count  Ballot box

      Scanner: OFF BY 2
          116 = scanned 116
          118 = voted 118

      Possible explanations, likeliest first:
      1. UNCONFIRMED. This would leave no gap in style 102:
         - The ballot box was overcounted (2 ballots)
           If so, 'voted' in style 102 is 2 too high.

    ALL STYLES: NOT BALANCED
      scanned  421  record      Scanner total
      voted    424  hand count  Ballot box (recounted)

      Scanner: OFF BY 3
          421 = scanned 421
          424 = voted 424

    RECOUNTS
      - Ballot box, style 101: 310, then 306

    RESULT: NOT BALANCED. Gaps remain in styles 101, 102.

    PILES TO RECOUNT FIRST
      1. Ballot box, style 102
         Unconfirmed: The ballot box was overcounted
      2. Ballot box, style 101
         Unconfirmed: The ballot box was overcounted

    """
  expect_run(overcount_rules, entered, CommandResult { exit_code: 1, stdout }, "--totals")
}

test "--totals works together with --all" with scenarios {
  entered = """
    style: 101
    received: 500
    scanned: 306
    voted: 306
    spoiled: 3
    unused: 191
    style: 102
    received: 200
    scanned: 117
    voted: 116
    spoiled: 1
    unused: 83
    note: 1 jam in 102
    """
  stdout = """
    RECONCILIATION SHEET

    STYLE 101: BALANCED
      received  500  record      Ballots received
      scanned   306  record      Scanner total
      voted     306  hand count  Ballot box
      spoiled     3  hand count  Spoiled ballots
      unused    191  hand count  Unused ballots
      walkout     0  notes       Voter left with a ballot

      Supply: holds
          309 = received 500 - unused 191
          309 = voted 306 + spoiled 3 + walkout 0
      Scanner: holds
          306 = scanned 306
          306 = voted 306

    STYLE 102: NOT BALANCED
      received  200  record      Ballots received
      scanned   117  record      Scanner total
      voted     116  hand count  Ballot box
      spoiled     1  hand count  Spoiled ballots
      unused     83  hand count  Unused ballots
      walkout     0  notes       Voter left with a ballot

      Supply: holds
          117 = received 200 - unused 83
          117 = voted 116 + spoiled 1 + walkout 0
      Scanner: OFF BY 1
          117 = scanned 117
          116 = voted 116

      Possible explanations, likeliest first:
      1. UNCONFIRMED. This would leave no gap in style 102:
         - A jammed ballot was scanned twice (1 ballot)
           If so, 'scanned' in style 102 is 1 too high.
           Fits the notes: Scanner jammed

    ALL STYLES: NOT BALANCED
      received  700  record      Ballots received
      scanned   423  record      Scanner total
      voted     422  hand count  Ballot box
      spoiled     4  hand count  Spoiled ballots
      unused    274  hand count  Unused ballots
      walkout     0  notes       Voter left with a ballot

      Supply: holds
          426 = received 700 - unused 274
          426 = voted 422 + spoiled 4 + walkout 0
      Scanner: OFF BY 1
          423 = scanned 423
          422 = voted 422

    NOTES FROM THE DAY
      - Scanner jammed (1 ballot, style 102)

    RESULT: NOT BALANCED. Gaps remain in style 102.

    PILES TO RECOUNT FIRST
      1. Ballot box, style 102
         Unconfirmed: A jammed ballot was scanned twice

    RECORDS TO CHECK
      1. Scanner total, style 102
         Unconfirmed: A jammed ballot was scanned twice

    """
  expect_run(supply_rules, entered, CommandResult { exit_code: 1, stdout }, "--totals --all")
}

test "a sum is marked if its figure was recounted in any style" with scenarios {
  entered = """
    style: 101
    scanned: 350
    voted: 305
    style: 102
    scanned: 116
    voted: 117
    recount scanned in 101: 305
    recount voted in 102: 116
    recount voted in 102: 116
    """
  stdout = """
    RECONCILIATION SHEET

    STYLE 101: BALANCED
      scanned  305  record      Scanner total (recounted)
      voted    305  hand count  Ballot box

      Scanner: holds
          305 = scanned 305
          305 = voted 305

    STYLE 102: BALANCED
      scanned  116  record      Scanner total
      voted    116  hand count  Ballot box (recounted)

      Scanner: holds
          116 = scanned 116
          116 = voted 116

    ALL STYLES: BALANCED
      scanned  421  record      Scanner total (recounted)
      voted    421  hand count  Ballot box (recounted)

      Scanner: holds
          421 = scanned 421
          421 = voted 421

    RECOUNTS
      - Scanner total, style 101: 350, then 305
      - Ballot box, style 102: 117, then 116, then 116 (agreed)

    RESULT: BALANCED. Every equation holds in every style.

    """
  expect_run(overcount_rules, entered, CommandResult { exit_code: 0, stdout }, "--totals")
}

test "--totals adds its section even for one style" with scenarios {
  entered = """
    style: 101
    scanned: 305
    voted: 290
    """
  stdout = """
    RECONCILIATION SHEET

    STYLE 101: NOT BALANCED
      scanned  305  record      Scanner total
      voted    290  hand count  Ballot box

      Scanner: OFF BY 15
          305 = scanned 305
          290 = voted 290

      No combination of up to three known mistakes closes these gaps.

    ALL STYLES: NOT BALANCED
      scanned  305  record      Scanner total
      voted    290  hand count  Ballot box

      Scanner: OFF BY 15
          305 = scanned 305
          290 = voted 290

    RESULT: NOT BALANCED. Gaps remain in style 101.

    PILES TO RECOUNT FIRST
      1. Ballot box, style 101
         Unconfirmed: An error here alone could explain the gaps

    RECORDS TO CHECK
      1. Scanner total, style 101
         Unconfirmed: An error here alone could explain the gaps

    """
  expect_run(overcount_rules, entered, CommandResult { exit_code: 1, stdout }, "--totals")
}

test "a sum can be larger than any count" with scenarios {
  largest = "scanned: 999999999\nvoted: 999999999\n"
  entered = ["A", "B", "C", "D", "E"].map(name => "style: {name}\n{largest}").join("")
  stdout = """
    RECONCILIATION SHEET

    STYLE A: BALANCED
      scanned  999999999  record      Scanner total
      voted    999999999  hand count  Ballot box

      Scanner: holds
        999999999 = scanned 999999999
        999999999 = voted 999999999

    STYLE B: BALANCED
      scanned  999999999  record      Scanner total
      voted    999999999  hand count  Ballot box

      Scanner: holds
        999999999 = scanned 999999999
        999999999 = voted 999999999

    STYLE C: BALANCED
      scanned  999999999  record      Scanner total
      voted    999999999  hand count  Ballot box

      Scanner: holds
        999999999 = scanned 999999999
        999999999 = voted 999999999

    STYLE D: BALANCED
      scanned  999999999  record      Scanner total
      voted    999999999  hand count  Ballot box

      Scanner: holds
        999999999 = scanned 999999999
        999999999 = voted 999999999

    STYLE E: BALANCED
      scanned  999999999  record      Scanner total
      voted    999999999  hand count  Ballot box

      Scanner: holds
        999999999 = scanned 999999999
        999999999 = voted 999999999

    ALL STYLES: BALANCED
      scanned  4999999995  record      Scanner total
      voted    4999999995  hand count  Ballot box

      Scanner: holds
        4999999995 = scanned 4999999995
        4999999995 = voted 4999999995

    RESULT: BALANCED. Every equation holds in every style.

    """
  expect_run(overcount_rules, entered, CommandResult { exit_code: 0, stdout }, "--totals")
}

test "--totals doesn't take a missing count as zero" with scenarios {
  entered = """
    style: 101
    scanned: 305
    voted: 305
    style: 102
    scanned: 116
    """
  expect_run(
    overcount_rules,
    entered,
    refused("counts, line 4: style 102 has no count for 'voted'"),
    "--totals",
  )
}
