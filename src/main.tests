// These tests run the real main on a simulated machine.
import server/scenarios { CommandResult, run_command, start_command, write_file }
import ./helpers { example_rules, style_text }

const example_counts: Str = embed "../examples/counts.txt"

fn with_tool(scene: fn()) {
  scenarios.run(
    main,
    autostart: false,
    files: [("rules", example_rules), ("counts", example_counts)],
    scene,
  )
}

fn refused(message: Str) -> CommandResult {
  CommandResult { exit_code: 2, stderr: "closing: {message}\n" }
}

fn expect_run(office: Str, entered: Str, expected: CommandResult, options: Str = "") {
  with_tool(() => {
    write_file("rules", office)
    write_file("counts", entered)
    expect run_command("rules counts {options}") == expected
  })
}

const scanner_rules = """
  total scanned: Scanner total
  pile voted: Ballot box
  equation Scanner: scanned = voted

  """

test "a problem is reported with its file and line" with scenarios {
  with_tool(() => {
    expect run_command("absent counts") == refused("absent: no such file or folder")
    write_file("bad", "\npile voted")
    expect run_command("bad counts") == refused("bad, line 2: expected a name, a colon and a value")
    write_file("bad", "")
    expect run_command("bad counts") == refused("bad: there are no equations")
    expect run_command("rules bad") == refused("bad: there are no ballot styles")
  })
}

test "a wrong command line prints no sheet, and doesn't pass for balanced" with scenarios {
  with_tool(() => {
    ran = run_command(each("", "rules", "rules counts --every"))
    expect ran.exit_code == 2 and ran.stdout == ""
  })
}

test "the exit code says whether the sheet balances" with scenarios {
  with_tool(() => {
    expect run_command("rules counts").exit_code == 1
    write_file("even", style_text("A") + style_text("B"))
    expect run_command("rules even").exit_code == 0
    write_file("canceling", style_text("A", voted: 61) + style_text("B", voted: 59))
    expect run_command("rules canceling").exit_code == 1
    expect run_command("rules canceling --totals").exit_code == 1
  })
}

test "a sheet that couldn't be printed is reported" with scenarios {
  with_tool(() => {
    process = start_command("rules counts")
    process.close_output()
    expect process.wait_for_exit(1m) == 3
  })
}

test "explanations past the fifth are counted, and --all lists them" with scenarios {
  with_tool(() => {
    surpluses = ["B", "C", "D", "E", "F", "G"].map(name => style_text(name, voted: 61))
    write_file("many", style_text("A", voted: 59) + surpluses.join(""))
    brief = run_command("rules many").stdout
    expect brief.contains("5. UNCONFIRMED") and not brief.contains("6. UNCONFIRMED")
    expect brief.contains("Use --all to see 2 more unconfirmed explanations.")
    full = run_command("rules many --all").stdout
    expect full.contains("7. UNCONFIRMED") and not full.contains("--all")
  })
}

test "a note below a pasted remark still counts" with scenarios {
  with_tool(() => {
    write_file("pasted", style_text("A") + "remark: It rained.\u{2028}note: 1 walkout in A\n")
    ran = run_command("rules pasted")
    expect ran.exit_code == 1 and ran.stdout.contains("Voters: OFF BY 1")
  })
}

test "a style that's left out of the counts is missed" with scenarios {
  expect_run(
    "style: North\nstyle: South\nstyle: West\n{scanner_rules}",
    "style: North\nscanned: 10\nvoted: 10\n",
    refused("counts: style South is listed in the rules, but has no counts"),
  )
}

test "a style that the rules don't list is refused" with scenarios {
  expect_run(
    "style: North\n{scanner_rules}",
    "style: North\nscanned: 10\nvoted: 10\nstyle: East\nscanned: 5\nvoted: 5\n",
    refused("counts, line 4: style East isn't listed in the rules"),
  )
}

test "listed styles keep the counts' order and spelling" with scenarios {
  office = """
    style: Ward 4, Dem
    total scanned: Scanner total
    pile voted: Ballot box
    equation Scanner: scanned = voted
    mistake: The ballot box was overcounted
      too high: voted
      ballots: 1,2,10, 250
    style: Ward 4, Rep
    """
  entered = """
    style: ward 4, REP
    scanned: 20
    voted: 20
    style: Ward 4, Dem
    scanned: 30
    voted: 40
    """
  stdout = """
    RECONCILIATION SHEET

    STYLE ward 4, REP: BALANCED
      scanned  20  record      Scanner total
      voted    20  hand count  Ballot box

      Scanner: holds
           20 = scanned 20
           20 = voted 20

    STYLE Ward 4, Dem: NOT BALANCED
      scanned  30  record      Scanner total
      voted    40  hand count  Ballot box

      Scanner: OFF BY 10
           30 = scanned 30
           40 = voted 40

      Possible explanations, likeliest first:
      1. UNCONFIRMED. This would leave no gap in style Ward 4, Dem:
         - The ballot box was overcounted (10 ballots)
           If so, 'voted' in style Ward 4, Dem is 10 too high.

    RESULT: NOT BALANCED. Gaps remain in style Ward 4, Dem.

    PILES TO RECOUNT FIRST
      1. Ballot box, style Ward 4, Dem
         Unconfirmed: The ballot box was overcounted

    """
  expect_run(office, entered, CommandResult { exit_code: 1, stdout })
}

test "a pile that's in no equation gets no sheet" with scenarios {
  office = """
    total scanned: Scanner total
    pile voted: Ballot box
    pile emergency: Emergency bin
    equation Scanner: scanned = voted
    """
  expect_run(
    office,
    "style: A\nscanned: 10\nvoted: 10\nemergency: 40\n",
    refused("rules, line 3: 'emergency' is in no equation, so nothing would check it"),
  )
}

const stuck_together_rules = """
  total scanned: Scanner total
  pile voted: Ballot box
  equation Scanner: scanned = voted
  mistake: Two ballots stuck together, and neither was read
    too low: scanned
    too low in other style: scanned
  """

test "a mistake that does the same to both styles is shown once" with scenarios {
  entered = """
    style: B
    scanned: 20
    voted: 21
    style: A
    scanned: 10
    voted: 11
    """
  stdout = """
    RECONCILIATION SHEET

    STYLE B: NOT BALANCED
      scanned  20  record      Scanner total
      voted    21  hand count  Ballot box

      Scanner: OFF BY 1
           20 = scanned 20
           21 = voted 21

      Possible explanations, likeliest first:
      1. UNCONFIRMED. This would leave no gap in styles B, A:
         - Two ballots stuck together, and neither was read (1 ballot)
           If so, 'scanned' in style B is 1 too low, and 'scanned' in style A is 1
           too low.

    STYLE A: NOT BALANCED
      scanned  10  record      Scanner total
      voted    11  hand count  Ballot box

      Scanner: OFF BY 1
           10 = scanned 10
           11 = voted 11

      Possible explanations, likeliest first:
      1. UNCONFIRMED. This would leave no gap in styles B, A:
         - Two ballots stuck together, and neither was read (1 ballot)
           If so, 'scanned' in style B is 1 too low, and 'scanned' in style A is 1
           too low.

    RESULT: NOT BALANCED. Gaps remain in styles B, A.

    PILES TO RECOUNT FIRST
      1. Ballot box, style A
         Unconfirmed: An error here alone could explain the gaps
      2. Ballot box, style B
         Unconfirmed: An error here alone could explain the gaps

    RECORDS TO CHECK
      1. Scanner total, style A
         Unconfirmed: Two ballots stuck together, and neither was read
      2. Scanner total, style B
         Unconfirmed: Two ballots stuck together, and neither was read

    """
  expect_run(stuck_together_rules, entered, CommandResult { exit_code: 1, stdout })
}

test "such a mistake is shown once inside a longer explanation too" with scenarios {
  entered = """
    style: A
    scanned: 10
    voted: 11
    style: B
    scanned: 20
    voted: 22
    style: C
    scanned: 30
    voted: 31
    """
  stdout = """
    RECONCILIATION SHEET

    STYLE A: NOT BALANCED
      scanned  10  record      Scanner total
      voted    11  hand count  Ballot box

      Scanner: OFF BY 1
           10 = scanned 10
           11 = voted 11

      Possible explanations, likeliest first:
      1. UNCONFIRMED. This would leave no gap in styles A, C:
         - Two ballots stuck together, and neither was read (1 ballot)
           If so, 'scanned' in style A is 1 too low, and 'scanned' in style C is 1
           too low.

    STYLE B: NOT BALANCED
      scanned  20  record      Scanner total
      voted    22  hand count  Ballot box

      Scanner: OFF BY 2
           20 = scanned 20
           22 = voted 22

      Possible explanations, likeliest first:
      1. UNCONFIRMED. Together, these would leave no gap in styles A, B, C:
         - Two ballots stuck together, and neither was read (1 ballot)
           If so, 'scanned' in style A is 1 too low, and 'scanned' in style B is 1
           too low.
         - Two ballots stuck together, and neither was read (1 ballot)
           If so, 'scanned' in style B is 1 too low, and 'scanned' in style C is 1
           too low.

    STYLE C: NOT BALANCED
      scanned  30  record      Scanner total
      voted    31  hand count  Ballot box

      Scanner: OFF BY 1
           30 = scanned 30
           31 = voted 31

      Possible explanations, likeliest first:
      1. UNCONFIRMED. This would leave no gap in styles A, C:
         - Two ballots stuck together, and neither was read (1 ballot)
           If so, 'scanned' in style A is 1 too low, and 'scanned' in style C is 1
           too low.

    RESULT: NOT BALANCED. Gaps remain in styles A, B, C.

    PILES TO RECOUNT FIRST
      1. Ballot box, style A
         Unconfirmed: An error here alone could explain the gaps
      2. Ballot box, style B
         Unconfirmed: An error here alone could explain the gaps
      3. Ballot box, style C
         Unconfirmed: An error here alone could explain the gaps

    RECORDS TO CHECK
      1. Scanner total, style A
         Unconfirmed: Two ballots stuck together, and neither was read
      2. Scanner total, style B
         Unconfirmed: Two ballots stuck together, and neither was read
      3. Scanner total, style C
         Unconfirmed: Two ballots stuck together, and neither was read

    """
  expect_run(stuck_together_rules, entered, CommandResult { exit_code: 1, stdout })
}

test "1,250 ballots isn't taken for 1 or 250" with scenarios {
  advice = "leave the comma out if it's one number, or put a space after it if it's two"
  expect_run(
    "{scanner_rules}mistake: A test deck wasn't cleared\n  too high: scanned\n  ballots: 1,250\n",
    "style: A\nscanned: 260\nvoted: 10\n",
    refused("rules, line 6: a comma before three digits is unclear: {advice}"),
  )
}

test "a figure can be named in Hindi" with scenarios {
  office = """
    total scanned: Scanner total
    pile voted: Ballot box
    equation Scanner: scanned = voted
    incident रुकावट: Scanner jammed
    mistake: The whole box was scanned again
      too high: scanned
      ballots: All voted
      fits note: रुकावट
    """
  entered = """
    style: A
    scanned: 20
    voted: 10
    note: 10 रुकावट in A
    """
  stdout = """
    RECONCILIATION SHEET

    STYLE A: NOT BALANCED
      scanned  20  record      Scanner total
      voted    10  hand count  Ballot box

      Scanner: OFF BY 10
           20 = scanned 20
           10 = voted 10

      Possible explanations, likeliest first:
      1. UNCONFIRMED. This would leave no gap in style A:
         - The whole box was scanned again (10 ballots)
           If so, 'scanned' in style A is 10 too high.
           Fits the notes: Scanner jammed

    NOTES FROM THE DAY
      - Scanner jammed (10 ballots, style A)

    RESULT: NOT BALANCED. Gaps remain in style A.

    PILES TO RECOUNT FIRST
      1. Ballot box, style A
         Unconfirmed: An error here alone could explain the gaps

    RECORDS TO CHECK
      1. Scanner total, style A
         Unconfirmed: The whole box was scanned again

    """
  expect_run(office, entered, CommandResult { exit_code: 1, stdout })
}

test "a recount doesn't stand in for the first count" with scenarios {
  expect_run(
    scanner_rules,
    "style: A\nscanned: 10\nrecount voted in A: 10\n",
    refused("counts, line 1: style A has no count for 'voted'"),
  )
}

test "a recount has to name its style" with scenarios {
  expect_run(
    scanner_rules,
    "style: A\nscanned: 10\nvoted: 11\nrecount voted: 10\n",
    refused("counts, line 4: write a recount as 'recount FIGURE in STYLE: COUNT'"),
  )
}

test "every count and recount is on the sheet" with scenarios {
  office = """
    total scanned: Scanner total
    pile voted: Ballot box
    equation Scanner: scanned = voted
    mistake: The ballot box was overcounted
      too high: voted
      ballots: 1, 2
    """
  entered = """
    recount voted in Ward 2: 20
    style: A
    scanned: 53
    voted: 36
    style: Ward 2
    scanned: 20
    Recount VOTED in a: 35
    voted: 200
    recount scanned in A: 35
    recount voted in A: 35
    remark: Both judges watched the recounts.
    """
  stdout = """
    RECONCILIATION SHEET

    STYLE A: BALANCED
      scanned  35  record      Scanner total (recounted)
      voted    35  hand count  Ballot box (recounted)

      Scanner: holds
           35 = scanned 35
           35 = voted 35

    STYLE Ward 2: BALANCED
      scanned  20  record      Scanner total
      voted    20  hand count  Ballot box (recounted)

      Scanner: holds
           20 = scanned 20
           20 = voted 20

    NOTES FROM THE DAY
      - Both judges watched the recounts.

    RECOUNTS
      - Scanner total, style A: 53, then 35
      - Ballot box, style A: 36, then 35, then 35 (agreed)
      - Ballot box, style Ward 2: 200, then 20

    RESULT: BALANCED. Every equation holds in every style.

    """
  expect_run(office, entered, CommandResult { exit_code: 0, stdout })
}

test "the last count decides, even if an earlier one would balance" with scenarios {
  office = """
    total scanned: Scanner total
    pile voted: Ballot box
    equation Scanner: scanned = voted
    mistake: The ballot box was overcounted
      too high: voted
      ballots: 1, 2
    """
  entered = """
    style: A
    scanned: 10
    voted: 10
    recount voted in A: 10
    recount voted in A: 11
    """
  stdout = """
    RECONCILIATION SHEET

    STYLE A: NOT BALANCED
      scanned  10  record      Scanner total
      voted    11  hand count  Ballot box (recounted)

      Scanner: OFF BY 1
           10 = scanned 10
           11 = voted 11

      Possible explanations, likeliest first:
      1. UNCONFIRMED. This would leave no gap in style A:
         - The ballot box was overcounted (1 ballot)
           If so, 'voted' in style A is 1 too high.

    RECOUNTS
      - Ballot box, style A: 10, then 10, then 11

    RESULT: NOT BALANCED. Gaps remain in style A.

    PILES TO RECOUNT FIRST
      1. Ballot box, style A
         Unconfirmed: The ballot box was overcounted

    """
  expect_run(office, entered, CommandResult { exit_code: 1, stdout })
}

test "once the only pile is agreed, none is left to recount" with scenarios {
  office = """
    total scanned: Scanner total
    pile voted: Ballot box
    equation Scanner: scanned = voted
    mistake: The ballot box was overcounted
      too high: voted
      ballots: 1, 2
    mistake: A ballot fell in without being scanned
      too low: scanned
      recount: voted
    """
  entered = """
    style: A
    scanned: 10
    voted: 12
    recount voted in A: 12
    recount scanned in A: 10
    """
  stdout = """
    RECONCILIATION SHEET

    STYLE A: NOT BALANCED
      scanned  10  record      Scanner total (recounted)
      voted    12  hand count  Ballot box (recounted)

      Scanner: OFF BY 2
           10 = scanned 10
           12 = voted 12

      Possible explanations, likeliest first:
      1. UNCONFIRMED. Together, these would leave no gap in style A:
         - A ballot fell in without being scanned (1 ballot)
           If so, 'scanned' in style A is 1 too low.
         - A ballot fell in without being scanned (1 ballot)
           If so, 'scanned' in style A is 1 too low.

    RECOUNTS
      - Scanner total, style A: 10, then 10
      - Ballot box, style A: 12, then 12 (agreed)

    RESULT: NOT BALANCED. Gaps remain in style A.

    NO PILE LEFT TO RECOUNT. Report any gap that remains.

    RECORDS TO CHECK
      1. Scanner total, style A
         Unconfirmed: A ballot fell in without being scanned

    """
  expect_run(office, entered, CommandResult { exit_code: 1, stdout })
}

test "a missed pack is still suspected, but its agreed pile isn't listed" with scenarios {
  office = """
    total received: Ballots received
    total scanned: Scanner total
    pile voted: Ballot box
    pile spoiled: Spoiled ballots
    pile unused: Unused ballots
    incident spoil: Ballot spoiled
    equation Supply: received - unused = voted + spoiled
    equation Scanner: scanned = voted
    equation Spoils: spoiled = spoil
    mistake: The unused ballots were undercounted
      too low: unused
      ballots: 50
      survives recount: no
    mistake: A sealed pack was missed
      too low: unused
      ballots: 50
      survives recount: yes
    """
  entered = """
    style: A
    received: 200
    scanned: 70
    voted: 70
    spoiled: 0
    unused: 80
    recount unused in A: 80
    """
  stdout = """
    RECONCILIATION SHEET

    STYLE A: NOT BALANCED
      received  200  record      Ballots received
      scanned    70  record      Scanner total
      voted      70  hand count  Ballot box
      spoiled     0  hand count  Spoiled ballots
      unused     80  hand count  Unused ballots (recounted)
      spoil       0  notes       Ballot spoiled

      Supply: OFF BY 50
          120 = received 200 - unused 80
           70 = voted 70 + spoiled 0
      Scanner: holds
           70 = scanned 70
           70 = voted 70
      Spoils: holds
            0 = spoiled 0
            0 = spoil 0

      Possible explanations, likeliest first:
      1. UNCONFIRMED. This would leave no gap in style A:
         - A sealed pack was missed (50 ballots)
           If so, 'unused' in style A is 50 too low.

    RECOUNTS
      - Unused ballots, style A: 80, then 80 (agreed)

    RESULT: NOT BALANCED. Gaps remain in style A.

    PILES TO RECOUNT FIRST
      1. Spoiled ballots, style A
         It's in 1 equation with a gap.
      2. Ballot box, style A
         It's in 1 equation with a gap.

    """
  expect_run(office, entered, CommandResult { exit_code: 1, stdout })
}

test "an agreed pile rules out a trade with another style" with scenarios {
  office = """
    total scanned: Scanner total
    pile voted: Ballot box
    equation Scanner: scanned = voted
    mistake: A ballot was sorted into another style's pile
      too low: voted
      too high in other style: voted
    mistake: The ballot box was overcounted
      too high: voted
      ballots: 1, 2
    mistake: The ballot box was undercounted
      too low: voted
    """
  entered = """
    style: A
    scanned: 10
    voted: 9
    style: B
    scanned: 20
    voted: 21
    recount voted in B: 21
    """
  stdout = """
    RECONCILIATION SHEET

    STYLE A: NOT BALANCED
      scanned  10  record      Scanner total
      voted     9  hand count  Ballot box

      Scanner: OFF BY 1
           10 = scanned 10
            9 = voted 9

      Possible explanations, likeliest first:
      1. UNCONFIRMED. This would leave no gap in style A:
         - The ballot box was undercounted (1 ballot)
           If so, 'voted' in style A is 1 too low.

    STYLE B: NOT BALANCED
      scanned  20  record      Scanner total
      voted    21  hand count  Ballot box (recounted)

      Scanner: OFF BY 1
           20 = scanned 20
           21 = voted 21

      No combination of up to three known mistakes fits these gaps and the recounts.

    RECOUNTS
      - Ballot box, style B: 21, then 21 (agreed)

    RESULT: NOT BALANCED. Gaps remain in styles A, B.

    PILES TO RECOUNT FIRST
      1. Ballot box, style A
         Unconfirmed: The ballot box was undercounted

    RECORDS TO CHECK
      1. Scanner total, style B
         Unconfirmed: An error here alone could explain the gaps

    """
  expect_run(office, entered, CommandResult { exit_code: 1, stdout })
}

test "a mistyped pile comes first, since it alone could explain the gaps" with scenarios {
  office = """
    total received: Ballots received
    total scanned: Scanner total
    pile voted: Ballot box
    pile spoiled: Spoiled ballots
    pile unused: Unused ballots
    incident spoil: Ballot spoiled
    equation Supply: received - unused = voted + spoiled
    equation Scanner: scanned = voted
    equation Spoils: spoiled = spoil
    """
  entered = """
    style: A
    received: 200
    scanned: 70
    voted: 70
    spoiled: 0
    unused: 103
    """
  stdout = """
    RECONCILIATION SHEET

    STYLE A: NOT BALANCED
      received  200  record      Ballots received
      scanned    70  record      Scanner total
      voted      70  hand count  Ballot box
      spoiled     0  hand count  Spoiled ballots
      unused    103  hand count  Unused ballots
      spoil       0  notes       Ballot spoiled

      Supply: OFF BY 27
           97 = received 200 - unused 103
           70 = voted 70 + spoiled 0
      Scanner: holds
           70 = scanned 70
           70 = voted 70
      Spoils: holds
            0 = spoiled 0
            0 = spoil 0

      No combination of up to three known mistakes closes these gaps.

    RESULT: NOT BALANCED. Gaps remain in style A.

    PILES TO RECOUNT FIRST
      1. Unused ballots, style A
         Unconfirmed: An error here alone could explain the gaps
      2. Spoiled ballots, style A
         It's in 1 equation with a gap.
      3. Ballot box, style A
         It's in 1 equation with a gap.

    RECORDS TO CHECK
      1. Ballots received, style A
         Unconfirmed: An error here alone could explain the gaps

    """
  expect_run(office, entered, CommandResult { exit_code: 1, stdout })
}

const supply_rules = """
  total received: Ballots received
  total scanned: Scanner total
  pile voted: Ballot box
  pile spoiled: Spoiled ballots
  pile unused: Unused ballots
  incident walkout: Voter left with a ballot
  incident jam: Scanner jammed
  equation Supply: received - unused = voted + spoiled + walkout
  equation Scanner: scanned = voted
  mistake: A jammed ballot was scanned twice
    too high: scanned
    fits note: jam
    recount: voted
  """

const overcount_rules = """
  total scanned: Scanner total
  pile voted: Ballot box
  equation Scanner: scanned = voted
  mistake: The ballot box was overcounted
    too high: voted
    ballots: 1, 2
  """

test "--totals adds up piles, totals and incidents" with scenarios {
  entered = """
    place: Riverside School
    style: 101
    received: 500
    scanned: 306
    voted: 306
    spoiled: 3
    unused: 190
    style: 102
    received: 200
    scanned: 116
    voted: 116
    spoiled: 1
    unused: 81
    style: 103
    received: 100
    scanned: 37
    voted: 37
    spoiled: 0
    unused: 63
    note: 1 walkout in 101
    note: 2 walkout in 102
    note: 1 jam
    """
  stdout = """
    RECONCILIATION SHEET
    Riverside School

    STYLE 101: BALANCED
      received  500  record      Ballots received
      scanned   306  record      Scanner total
      voted     306  hand count  Ballot box
      spoiled     3  hand count  Spoiled ballots
      unused    190  hand count  Unused ballots
      walkout     1  notes       Voter left with a ballot

      Supply: holds
          310 = received 500 - unused 190
          310 = voted 306 + spoiled 3 + walkout 1
      Scanner: holds
          306 = scanned 306
          306 = voted 306

    STYLE 102: BALANCED
      received  200  record      Ballots received
      scanned   116  record      Scanner total
      voted     116  hand count  Ballot box
      spoiled     1  hand count  Spoiled ballots
      unused     81  hand count  Unused ballots
      walkout     2  notes       Voter left with a ballot

      Supply: holds
          119 = received 200 - unused 81
          119 = voted 116 + spoiled 1 + walkout 2
      Scanner: holds
          116 = scanned 116
          116 = voted 116

    STYLE 103: BALANCED
      received  100  record      Ballots received
      scanned    37  record      Scanner total
      voted      37  hand count  Ballot box
      spoiled     0  hand count  Spoiled ballots
      unused     63  hand count  Unused ballots
      walkout     0  notes       Voter left with a ballot

      Supply: holds
           37 = received 100 - unused 63
           37 = voted 37 + spoiled 0 + walkout 0
      Scanner: holds
           37 = scanned 37
           37 = voted 37

    ALL STYLES: BALANCED
      received  800  record      Ballots received
      scanned   459  record      Scanner total
      voted     459  hand count  Ballot box
      spoiled     4  hand count  Spoiled ballots
      unused    334  hand count  Unused ballots
      walkout     3  notes       Voter left with a ballot

      Supply: holds
          466 = received 800 - unused 334
          466 = voted 459 + spoiled 4 + walkout 3
      Scanner: holds
          459 = scanned 459
          459 = voted 459

    NOTES FROM THE DAY
      - Voter left with a ballot (1 ballot, style 101)
      - Voter left with a ballot (2 ballots, style 102)
      - Scanner jammed (1 ballot, style not known)

    RESULT: BALANCED. Every equation holds in every style.

    """
  expect_run(supply_rules, entered, CommandResult { exit_code: 0, stdout }, "--totals")
}

test "--totals uses last counts, and explains nothing" with scenarios {
  entered = """
    style: 101
    scanned: 305
    voted: 310
    style: 102
    scanned: 116
    voted: 118
    recount voted in 101: 306
    """
  stdout = """
    RECONCILIATION SHEET

    STYLE 101: NOT BALANCED
      scanned  305  record      Scanner total
      voted    306  hand count  Ballot box (recounted)

      Scanner: OFF BY 1
          305 = scanned 305
          306 = voted 306

      Possible explanations, likeliest first:
      1. UNCONFIRMED. This would leave no gap in style 101:
         - The ballot box was overcounted (1 ballot)
           If so, 'voted' in style 101 is 1 too high.

    STYLE 102: NOT BALANCED
      scanned  116  record      Scanner total
      voted    118  hand count  Ballot box

      Scanner: OFF BY 2
          116 = scanned 116
          118 = voted 118

      Possible explanations, likeliest first:
      1. UNCONFIRMED. This would leave no gap in style 102:
         - The ballot box was overcounted (2 ballots)
           If so, 'voted' in style 102 is 2 too high.

    ALL STYLES: NOT BALANCED
      scanned  421  record      Scanner total
      voted    424  hand count  Ballot box (recounted)

      Scanner: OFF BY 3
          421 = scanned 421
          424 = voted 424

    RECOUNTS
      - Ballot box, style 101: 310, then 306

    RESULT: NOT BALANCED. Gaps remain in styles 101, 102.

    PILES TO RECOUNT FIRST
      1. Ballot box, style 102
         Unconfirmed: The ballot box was overcounted
      2. Ballot box, style 101
         Unconfirmed: The ballot box was overcounted

    """
  expect_run(overcount_rules, entered, CommandResult { exit_code: 1, stdout }, "--totals")
}

test "--totals works together with --all" with scenarios {
  entered = """
    style: 101
    received: 500
    scanned: 306
    voted: 306
    spoiled: 3
    unused: 191
    style: 102
    received: 200
    scanned: 117
    voted: 116
    spoiled: 1
    unused: 83
    note: 1 jam in 102
    """
  stdout = """
    RECONCILIATION SHEET

    STYLE 101: BALANCED
      received  500  record      Ballots received
      scanned   306  record      Scanner total
      voted     306  hand count  Ballot box
      spoiled     3  hand count  Spoiled ballots
      unused    191  hand count  Unused ballots
      walkout     0  notes       Voter left with a ballot

      Supply: holds
          309 = received 500 - unused 191
          309 = voted 306 + spoiled 3 + walkout 0
      Scanner: holds
          306 = scanned 306
          306 = voted 306

    STYLE 102: NOT BALANCED
      received  200  record      Ballots received
      scanned   117  record      Scanner total
      voted     116  hand count  Ballot box
      spoiled     1  hand count  Spoiled ballots
      unused     83  hand count  Unused ballots
      walkout     0  notes       Voter left with a ballot

      Supply: holds
          117 = received 200 - unused 83
          117 = voted 116 + spoiled 1 + walkout 0
      Scanner: OFF BY 1
          117 = scanned 117
          116 = voted 116

      Possible explanations, likeliest first:
      1. UNCONFIRMED. This would leave no gap in style 102:
         - A jammed ballot was scanned twice (1 ballot)
           If so, 'scanned' in style 102 is 1 too high.
           Fits the notes: Scanner jammed

    ALL STYLES: NOT BALANCED
      received  700  record      Ballots received
      scanned   423  record      Scanner total
      voted     422  hand count  Ballot box
      spoiled     4  hand count  Spoiled ballots
      unused    274  hand count  Unused ballots
      walkout     0  notes       Voter left with a ballot

      Supply: holds
          426 = received 700 - unused 274
          426 = voted 422 + spoiled 4 + walkout 0
      Scanner: OFF BY 1
          423 = scanned 423
          422 = voted 422

    NOTES FROM THE DAY
      - Scanner jammed (1 ballot, style 102)

    RESULT: NOT BALANCED. Gaps remain in style 102.

    PILES TO RECOUNT FIRST
      1. Ballot box, style 102
         Unconfirmed: A jammed ballot was scanned twice

    RECORDS TO CHECK
      1. Scanner total, style 102
         Unconfirmed: A jammed ballot was scanned twice

    """
  expect_run(supply_rules, entered, CommandResult { exit_code: 1, stdout }, "--totals --all")
}

test "a sum is marked if its figure was recounted in any style" with scenarios {
  entered = """
    style: 101
    scanned: 350
    voted: 305
    style: 102
    scanned: 116
    voted: 117
    recount scanned in 101: 305
    recount voted in 102: 116
    recount voted in 102: 116
    """
  stdout = """
    RECONCILIATION SHEET

    STYLE 101: BALANCED
      scanned  305  record      Scanner total (recounted)
      voted    305  hand count  Ballot box

      Scanner: holds
          305 = scanned 305
          305 = voted 305

    STYLE 102: BALANCED
      scanned  116  record      Scanner total
      voted    116  hand count  Ballot box (recounted)

      Scanner: holds
          116 = scanned 116
          116 = voted 116

    ALL STYLES: BALANCED
      scanned  421  record      Scanner total (recounted)
      voted    421  hand count  Ballot box (recounted)

      Scanner: holds
          421 = scanned 421
          421 = voted 421

    RECOUNTS
      - Scanner total, style 101: 350, then 305
      - Ballot box, style 102: 117, then 116, then 116 (agreed)

    RESULT: BALANCED. Every equation holds in every style.

    """
  expect_run(overcount_rules, entered, CommandResult { exit_code: 0, stdout }, "--totals")
}

test "--totals adds its section even for one style" with scenarios {
  entered = """
    style: 101
    scanned: 305
    voted: 290
    """
  stdout = """
    RECONCILIATION SHEET

    STYLE 101: NOT BALANCED
      scanned  305  record      Scanner total
      voted    290  hand count  Ballot box

      Scanner: OFF BY 15
          305 = scanned 305
          290 = voted 290

      No combination of up to three known mistakes closes these gaps.

    ALL STYLES: NOT BALANCED
      scanned  305  record      Scanner total
      voted    290  hand count  Ballot box

      Scanner: OFF BY 15
          305 = scanned 305
          290 = voted 290

    RESULT: NOT BALANCED. Gaps remain in style 101.

    PILES TO RECOUNT FIRST
      1. Ballot box, style 101
         Unconfirmed: An error here alone could explain the gaps

    RECORDS TO CHECK
      1. Scanner total, style 101
         Unconfirmed: An error here alone could explain the gaps

    """
  expect_run(overcount_rules, entered, CommandResult { exit_code: 1, stdout }, "--totals")
}

test "a sum can be larger than any count" with scenarios {
  entered = """
    style: A
    scanned: 999999999
    voted: 999999999
    style: B
    scanned: 999999999
    voted: 999999999
    style: C
    scanned: 999999999
    voted: 999999999
    style: D
    scanned: 999999999
    voted: 999999999
    style: E
    scanned: 999999999
    voted: 999999999
    """
  stdout = """
    RECONCILIATION SHEET

    STYLE A: BALANCED
      scanned  999999999  record      Scanner total
      voted    999999999  hand count  Ballot box

      Scanner: holds
        999999999 = scanned 999999999
        999999999 = voted 999999999

    STYLE B: BALANCED
      scanned  999999999  record      Scanner total
      voted    999999999  hand count  Ballot box

      Scanner: holds
        999999999 = scanned 999999999
        999999999 = voted 999999999

    STYLE C: BALANCED
      scanned  999999999  record      Scanner total
      voted    999999999  hand count  Ballot box

      Scanner: holds
        999999999 = scanned 999999999
        999999999 = voted 999999999

    STYLE D: BALANCED
      scanned  999999999  record      Scanner total
      voted    999999999  hand count  Ballot box

      Scanner: holds
        999999999 = scanned 999999999
        999999999 = voted 999999999

    STYLE E: BALANCED
      scanned  999999999  record      Scanner total
      voted    999999999  hand count  Ballot box

      Scanner: holds
        999999999 = scanned 999999999
        999999999 = voted 999999999

    ALL STYLES: BALANCED
      scanned  4999999995  record      Scanner total
      voted    4999999995  hand count  Ballot box

      Scanner: holds
        4999999995 = scanned 4999999995
        4999999995 = voted 4999999995

    RESULT: BALANCED. Every equation holds in every style.

    """
  expect_run(overcount_rules, entered, CommandResult { exit_code: 0, stdout }, "--totals")
}

test "--totals doesn't take a missing count as zero" with scenarios {
  entered = """
    style: 101
    scanned: 305
    voted: 305
    style: 102
    scanned: 116
    """
  expect_run(
    overcount_rules,
    entered,
    refused("counts, line 4: style 102 has no count for 'voted'"),
    "--totals",
  )
}

test "gaps that partly cancel in the sums get a warning" with scenarios {
  entered = """
    style: A
    scanned: 60
    voted: 63
    style: B
    scanned: 60
    voted: 59
    """
  stdout = """
    RECONCILIATION SHEET

    STYLE A: NOT BALANCED
      scanned  60  record      Scanner total
      voted    63  hand count  Ballot box

      Scanner: OFF BY 3
           60 = scanned 60
           63 = voted 63

      No combination of up to three known mistakes closes these gaps.

    STYLE B: NOT BALANCED
      scanned  60  record      Scanner total
      voted    59  hand count  Ballot box

      Scanner: OFF BY 1
           60 = scanned 60
           59 = voted 59

      No combination of up to three known mistakes closes these gaps.

    ALL STYLES: NOT BALANCED
      scanned  120  record      Scanner total
      voted    122  hand count  Ballot box

      Scanner: OFF BY 2
          120 = scanned 120
          122 = voted 122
        Warning: gaps partly cancel. Those in styles A, B add up to 4.

    RESULT: NOT BALANCED. Gaps remain in styles A, B.

    PILES TO RECOUNT FIRST
      1. Ballot box, style B
         Unconfirmed: An error here alone could explain the gaps
      2. Ballot box, style A
         Unconfirmed: An error here alone could explain the gaps

    RECORDS TO CHECK
      1. Scanner total, style A
         Unconfirmed: An error here alone could explain the gaps
      2. Scanner total, style B
         Unconfirmed: An error here alone could explain the gaps

    """
  expect_run(scanner_rules, entered, CommandResult { exit_code: 1, stdout }, "--totals")
}

test "each equation gets its own warning, or none if its gaps go one way" with scenarios {
  office = """
    total checkins: Voters checked in
    total scanned: Scanner total
    pile voted: Ballot box
    pile stubs: Ballot stubs
    equation Scanner: scanned = voted
    equation Voters: checkins = scanned
    equation Stubs: stubs = scanned
    """
  entered = """
    style: Riverside West
    checkins: 51
    scanned: 50
    voted: 45
    stubs: 52
    style: Hill
    checkins: 29
    scanned: 30
    voted: 39
    stubs: 31
    style: Riverside East
    checkins: 20
    scanned: 20
    voted: 22
    stubs: 20
    style: Old Town
    checkins: 10
    scanned: 10
    voted: 9
    stubs: 10
    recount voted in Hill: 30
    """
  stdout = """
    RECONCILIATION SHEET

    STYLE Riverside West: NOT BALANCED
      checkins  51  record      Voters checked in
      scanned   50  record      Scanner total
      voted     45  hand count  Ballot box
      stubs     52  hand count  Ballot stubs

      Scanner: OFF BY 5
           50 = scanned 50
           45 = voted 45
      Voters: OFF BY 1
           51 = checkins 51
           50 = scanned 50
      Stubs: OFF BY 2
           52 = stubs 52
           50 = scanned 50

      No combination of up to three known mistakes closes these gaps.

    STYLE Hill: NOT BALANCED
      checkins  29  record      Voters checked in
      scanned   30  record      Scanner total
      voted     30  hand count  Ballot box (recounted)
      stubs     31  hand count  Ballot stubs

      Scanner: holds
           30 = scanned 30
           30 = voted 30
      Voters: OFF BY 1
           29 = checkins 29
           30 = scanned 30
      Stubs: OFF BY 1
           31 = stubs 31
           30 = scanned 30

      No combination of up to three known mistakes closes these gaps.

    STYLE Riverside East: NOT BALANCED
      checkins  20  record      Voters checked in
      scanned   20  record      Scanner total
      voted     22  hand count  Ballot box
      stubs     20  hand count  Ballot stubs

      Scanner: OFF BY 2
           20 = scanned 20
           22 = voted 22
      Voters: holds
           20 = checkins 20
           20 = scanned 20
      Stubs: holds
           20 = stubs 20
           20 = scanned 20

      No combination of up to three known mistakes closes these gaps.

    STYLE Old Town: NOT BALANCED
      checkins  10  record      Voters checked in
      scanned   10  record      Scanner total
      voted      9  hand count  Ballot box
      stubs     10  hand count  Ballot stubs

      Scanner: OFF BY 1
           10 = scanned 10
            9 = voted 9
      Voters: holds
           10 = checkins 10
           10 = scanned 10
      Stubs: holds
           10 = stubs 10
           10 = scanned 10

      No combination of up to three known mistakes closes these gaps.

    ALL STYLES: NOT BALANCED
      checkins  110  record      Voters checked in
      scanned   110  record      Scanner total
      voted     106  hand count  Ballot box (recounted)
      stubs     113  hand count  Ballot stubs

      Scanner: OFF BY 4
          110 = scanned 110
          106 = voted 106
        Warning: gaps partly cancel. Those in styles Riverside West, Riverside East,
                 Old Town add up to 8.
      Voters: holds
          110 = checkins 110
          110 = scanned 110
        Warning: the sums agree, but gaps remain in styles Riverside West, Hill.
      Stubs: OFF BY 3
          113 = stubs 113
          110 = scanned 110

    RECOUNTS
      - Ballot box, style Hill: 39, then 30

    RESULT: NOT BALANCED. Gaps remain in styles Riverside West, Hill, Riverside
                          East, Old Town.

    PILES TO RECOUNT FIRST
      1. Ballot box, style Old Town
         Unconfirmed: An error here alone could explain the gaps
      2. Ballot box, style Riverside East
         Unconfirmed: An error here alone could explain the gaps
      3. Ballot stubs, style Hill
         It's in 1 equation with a gap.
      4. Ballot box, style Riverside West
         It's in 1 equation with a gap.
      5. Ballot stubs, style Riverside West
         It's in 1 equation with a gap.

    RECORDS TO CHECK
      1. Scanner total, style Riverside West
         It's in 3 equations with a gap.
      2. Scanner total, style Hill
         It's in 2 equations with a gap.
      3. Scanner total, style Old Town
         It's in 1 equation with a gap.
      4. Scanner total, style Riverside East
         It's in 1 equation with a gap.
      5. Voters checked in, style Hill
         It's in 1 equation with a gap.
      6. Voters checked in, style Riverside West
         It's in 1 equation with a gap.

    """
  expect_run(office, entered, CommandResult { exit_code: 1, stdout }, "--totals")
}

test "a missorted ballot is still suspected after its piles are recounted" with scenarios {
  entered = """
    style: A
    received: 200
    checkins: 70
    scanned: 60
    voted: 59
    emergency: 7
    provisional: 3
    spoiled: 0
    unused: 130
    style: B
    received: 200
    checkins: 70
    scanned: 60
    voted: 61
    emergency: 7
    provisional: 3
    spoiled: 0
    unused: 130
    style: C
    received: 200
    checkins: 70
    scanned: 60
    voted: 60
    emergency: 7
    provisional: 3
    spoiled: 0
    unused: 130
    note: 1 spoil in C
    recount voted in A: 59
    recount voted in B: 61
    recount spoiled in C: 0
    """
  stdout = """
    RECONCILIATION SHEET

    STYLE A: NOT BALANCED
      received     200  record      Ballots received
      checkins      70  record      Voters checked in
      scanned       60  record      Scanner total
      voted         59  hand count  Ballot box (recounted)
      emergency      7  hand count  Emergency bin
      provisional    3  hand count  Provisional envelopes
      spoiled        0  hand count  Spoiled ballots
      unused       130  hand count  Unused ballots
      spoil          0  notes       Ballot spoiled and replaced
      walkout        0  notes       Voter left with a ballot

      Supply: OFF BY 1
           70 = received 200 - unused 130
           69 = voted 59 + emergency 7 + provisional 3 + spoiled 0 + walkout 0
      Voters: holds
           70 = checkins 70
           70 = scanned 60 + emergency 7 + provisional 3 + walkout 0
      Scanner: OFF BY 1
           60 = scanned 60
           59 = voted 59
      Spoils: holds
            0 = spoiled 0
            0 = spoil 0

      Possible explanations, likeliest first:
      1. UNCONFIRMED. This would leave no gap in styles A, B:
         - Voted ballots were sorted into another style's pile (1 ballot)
           If so, 'voted' in style A is 1 too low, and 'voted' in style B is 1 too
           high.

    STYLE B: NOT BALANCED
      received     200  record      Ballots received
      checkins      70  record      Voters checked in
      scanned       60  record      Scanner total
      voted         61  hand count  Ballot box (recounted)
      emergency      7  hand count  Emergency bin
      provisional    3  hand count  Provisional envelopes
      spoiled        0  hand count  Spoiled ballots
      unused       130  hand count  Unused ballots
      spoil          0  notes       Ballot spoiled and replaced
      walkout        0  notes       Voter left with a ballot

      Supply: OFF BY 1
           70 = received 200 - unused 130
           71 = voted 61 + emergency 7 + provisional 3 + spoiled 0 + walkout 0
      Voters: holds
           70 = checkins 70
           70 = scanned 60 + emergency 7 + provisional 3 + walkout 0
      Scanner: OFF BY 1
           60 = scanned 60
           61 = voted 61
      Spoils: holds
            0 = spoiled 0
            0 = spoil 0

      Possible explanations, likeliest first:
      1. UNCONFIRMED. This would leave no gap in styles A, B:
         - Voted ballots were sorted into another style's pile (1 ballot)
           If so, 'voted' in style A is 1 too low, and 'voted' in style B is 1 too
           high.

    STYLE C: NOT BALANCED
      received     200  record      Ballots received
      checkins      70  record      Voters checked in
      scanned       60  record      Scanner total
      voted         60  hand count  Ballot box
      emergency      7  hand count  Emergency bin
      provisional    3  hand count  Provisional envelopes
      spoiled        0  hand count  Spoiled ballots (recounted)
      unused       130  hand count  Unused ballots
      spoil          1  notes       Ballot spoiled and replaced
      walkout        0  notes       Voter left with a ballot

      Supply: holds
           70 = received 200 - unused 130
           70 = voted 60 + emergency 7 + provisional 3 + spoiled 0 + walkout 0
      Voters: holds
           70 = checkins 70
           70 = scanned 60 + emergency 7 + provisional 3 + walkout 0
      Scanner: holds
           60 = scanned 60
           60 = voted 60
      Spoils: OFF BY 1
            0 = spoiled 0
            1 = spoil 1

      Possible explanations, likeliest first:
      1. UNCONFIRMED. This would leave no gap in style C:
         - A spoiled ballot was left among the unused ones (1 ballot)
           If so, 'spoiled' in style C is 1 too low, and 'unused' in style C is 1
           too high.
           Fits the notes: Ballot spoiled and replaced

    NOTES FROM THE DAY
      - Ballot spoiled and replaced (1 ballot, style C)

    RECOUNTS
      - Ballot box, style A: 59, then 59 (agreed)
      - Ballot box, style B: 61, then 61 (agreed)
      - Spoiled ballots, style C: 0, then 0 (agreed)

    RESULT: NOT BALANCED. Gaps remain in styles A, B, C.

    PILES TO RECOUNT FIRST
      1. Unused ballots, style C
         Unconfirmed: A spoiled ballot was left among the unused ones
      2. Spoiled ballots, style A
         It's in 1 equation with a gap.
      3. Spoiled ballots, style B
         It's in 1 equation with a gap.
      4. Provisional envelopes, style A
         It's in 1 equation with a gap.
      5. Provisional envelopes, style B
         It's in 1 equation with a gap.
      6. Emergency bin, style A
         It's in 1 equation with a gap.
      7. Emergency bin, style B
         It's in 1 equation with a gap.
      8. Unused ballots, style A
         It's in 1 equation with a gap.
      9. Unused ballots, style B
         It's in 1 equation with a gap.

    """
  expect_run(example_rules, entered, CommandResult { exit_code: 1, stdout })
}

test "a style is found despite invisible characters, and keeps its spelling" with scenarios {
  office = """
    style: 1\u{ad}01
    style: 102
    total scanned: Scanner total
    pile voted: Ballot box
    equation Scanner: scanned = voted
    incident jam: Scanner jammed
    """
  entered = """
    style: 101\u{200b}
    scanned: 60
    voted: 61
    style: 102
    scanned: 9
    voted: 9
    note: 1 jam in 101
    note: 1 jam in 102 \u{200b}
    recount voted in \u{2060}101: 60
    """
  stdout = """
    RECONCILIATION SHEET

    STYLE 101\u{200b}: BALANCED
      scanned  60  record      Scanner total
      voted    60  hand count  Ballot box (recounted)

      Scanner: holds
           60 = scanned 60
           60 = voted 60

    STYLE 102: BALANCED
      scanned  9  record      Scanner total
      voted    9  hand count  Ballot box

      Scanner: holds
            9 = scanned 9
            9 = voted 9

    NOTES FROM THE DAY
      - Scanner jammed (1 ballot, style 101\u{200b})
      - Scanner jammed (1 ballot, style 102)

    RECOUNTS
      - Ballot box, style 101\u{200b}: 61, then 60

    RESULT: BALANCED. Every equation holds in every style.

    """
  expect_run(office, entered, CommandResult { exit_code: 0, stdout })
}

test "a style can't be entered again with a zero-width space" with scenarios {
  expect_run(
    scanner_rules,
    "style: 101\nscanned: 60\nvoted: 60\nstyle: 101\u{200b}\nscanned: 60\nvoted: 60\n",
    refused("counts, line 4: style 101\u{200b} is entered twice"),
    "--totals",
  )
}

test "a zero-width space isn't a style's name" with scenarios {
  expect_run(
    scanner_rules,
    "style: A\nscanned: 1\nvoted: 1\nstyle: \u{200b}\nscanned: 60\nvoted: 60\n",
    refused("counts, line 4: a style needs a name"),
  )
}
