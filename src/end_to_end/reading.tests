// How the two files' lines are read, and what's refused.
import server/scenarios { CommandResult, run_command, write_file }
import ../helpers { style_text }
import ../main { expect_run, refused, with_tool }
import ../sample_rules { jam_rules, scanner_rules, spoil_rules }

const noted_spoil_rules = "{spoil_rules}\nequation Spoils: spoiled = spoil"

test "a note below a pasted remark still counts" with scenarios {
  with_tool(() => {
    write_file("pasted", style_text("A") + "remark: It rained.\u{2028}note: 1 walkout in A\n")
    ran = run_command("rules pasted")
    expect ran.exit_code == 1 and ran.stdout.contains("Voters: OFF BY 1")
  })
}

test "a file can mix line endings, and its values can have colons" with scenarios {
  entered = "# Closed at 8 pm\r\nplace: Ward 4: Riverside School\r\n\r\n"
    + "style: A\rscanned: 10\r\nvoted: 10\r\nremark: It rained.\u{2028}"
    + "note: 1 jam in A: 10:40 am, cleared by the chief judge while both observers watched\r\n"
  stdout = """
    RECONCILIATION SHEET
    Place: Ward 4: Riverside School

    STYLE A: BALANCED
      scanned  10  record      Scanner total
      voted    10  hand count  Ballot box

      Scanner: holds
           10 = scanned 10
           10 = voted 10

    NOTES FROM THE DAY
      - Scanner jammed (1 ballot, style A): 10:40 am, cleared by the chief judge
        while both observers watched
      - It rained.

    RESULT: BALANCED. Every equation holds in every style.

    """
  expect_run(jam_rules, entered, CommandResult { exit_code: 0, stdout })
}

test "a note or a recount that's pasted twice counts twice" with scenarios {
  entered = """
    style: A
    issued: 62
    voted: 62
    spoiled: 2
    note: 1 spoil in A: 9:10 am
    note: 1 spoil in A: 9:10 am
    recount voted in A: 61
    recount voted in A: 61
    """
  stdout = """
    RECONCILIATION SHEET

    STYLE A: NOT BALANCED
      issued   62  record      Ballots issued
      voted    61  hand count  Ballot box (recounted)
      spoiled   2  hand count  Spoiled ballots
      spoil     2  notes       Ballot spoiled

      Supply: OFF BY 1
           62 = issued 62
           63 = voted 61 + spoiled 2
      Spoils: holds
            2 = spoiled 2
            2 = spoil 2

      No combination of up to three known mistakes fits these gaps and the recounts.

    NOTES FROM THE DAY
      - Ballot spoiled (1 ballot, style A): 9:10 am
      - Ballot spoiled (1 ballot, style A): 9:10 am

    RECOUNTS
      - Ballot box, style A: 62, then 61, then 61 (agreed)

    RESULT: NOT BALANCED. Gaps remain in style A.

    PILES TO RECOUNT FIRST
      1. Spoiled ballots, style A
         It's in 1 equation with a gap.

    RECORDS TO CHECK
      1. Ballots issued, style A
         Unconfirmed: An error here alone could explain the gaps

    """
  expect_run(noted_spoil_rules, entered, CommandResult { exit_code: 1, stdout })
}

test "a pile that's in no equation gets no sheet" with scenarios {
  expect_run(
    scanner_rules.replace("equation", "pile emergency: Emergency bin\nequation"),
    "style: A\nscanned: 10\nvoted: 10\nemergency: 40\n",
    refused("rules, line 3: 'emergency' is in no equation, so nothing would check it"),
  )
}

test "1,250 ballots isn't taken for 1 or 250" with scenarios {
  advice = "leave the comma out if it's one number, or put a space after it if it's two"
  expect_run(
    "{scanner_rules}\nmistake: A test deck wasn't cleared\n  too high: scanned\n  ballots: 1,250\n",
    "style: A\nscanned: 260\nvoted: 10\n",
    refused("rules, line 6: a comma before three digits is unclear: {advice}"),
  )
}

test "a note has to name its style if its incident is in an equation" with scenarios {
  expect_run(
    noted_spoil_rules,
    "style: A\nissued: 11\nvoted: 10\nspoiled: 1\nnote: 1 spoil\n",
    refused("counts, line 5: 'spoil' is part of an equation, so write '1 spoil in STYLE'"),
  )
}

test "a repeated count is reported ahead of a bad note above it" with scenarios {
  expect_run(
    jam_rules,
    "note: 1 jam in Z\nstyle: A\nscanned: 10\nvoted: 10\nvoted: 10\n",
    refused("counts, line 5: 'voted' is entered twice for style A"),
  )
}
