// The office's list of styles, and how the names of styles and figures are matched.
import server/scenarios { CommandResult }
import ../main { expect_run, refused }
import ../sample_rules { scanner_rules }

test "a style that's left out of the counts is missed" with scenarios {
  expect_run(
    "style: North\nstyle: South\nstyle: West\n{scanner_rules}",
    "style: North\nscanned: 10\nvoted: 10\n",
    refused("counts: style South is listed in the rules, but has no counts"),
  )
}

test "a style that the rules don't list is refused" with scenarios {
  expect_run(
    "style: North\n{scanner_rules}",
    "style: North\nscanned: 10\nvoted: 10\nstyle: East\nscanned: 5\nvoted: 5\n",
    refused("counts, line 4: style East isn't listed in the rules"),
  )
}

test "listed styles keep the counts' order and spelling" with scenarios {
  office = """
    style: Ward 4, Dem
    {scanner_rules}
    mistake: The ballot box was overcounted
      too high: voted
      ballots: 1,2,10, 250
    style: Ward 4, Rep
    """
  entered = """
    style: ward 4, REP
    scanned: 20
    voted: 20
    style: Ward 4, Dem
    scanned: 30
    voted: 40
    """
  stdout = """
    RECONCILIATION SHEET

    STYLE ward 4, REP: BALANCED
      scanned  20  record      Scanner total
      voted    20  hand count  Ballot box

      Scanner: holds
           20 = scanned 20
           20 = voted 20

    STYLE Ward 4, Dem: NOT BALANCED
      scanned  30  record      Scanner total
      voted    40  hand count  Ballot box

      Scanner: OFF BY 10
           30 = scanned 30
           40 = voted 40

      Possible explanations, likeliest first:
      1. UNCONFIRMED. This would leave no gap in style Ward 4, Dem:
         - The ballot box was overcounted (10 ballots)
           If so, 'voted' in style Ward 4, Dem is 10 too high.

    RESULT: NOT BALANCED. Gaps remain in style Ward 4, Dem.

    PILES TO RECOUNT FIRST
      1. Ballot box, style Ward 4, Dem
         Unconfirmed: The ballot box was overcounted

    """
  expect_run(office, entered, CommandResult { exit_code: 1, stdout })
}

test "a style is found despite invisible characters, and keeps its spelling" with scenarios {
  office = """
    style: 1\u{ad}01
    style: 102
    {scanner_rules}
    incident jam: Scanner jammed
    """
  entered = """
    style: 101\u{200b}
    scanned: 60
    voted: 61
    style: 102
    scanned: 9
    voted: 9
    note: 1 jam in 101
    note: 1 jam in 102 \u{200b}
    recount voted in \u{2060}101: 60
    """
  stdout = """
    RECONCILIATION SHEET

    STYLE 101\u{200b}: BALANCED
      scanned  60  record      Scanner total
      voted    60  hand count  Ballot box (recounted)

      Scanner: holds
           60 = scanned 60
           60 = voted 60

    STYLE 102: BALANCED
      scanned  9  record      Scanner total
      voted    9  hand count  Ballot box

      Scanner: holds
            9 = scanned 9
            9 = voted 9

    NOTES FROM THE DAY
      - Scanner jammed (1 ballot, style 101\u{200b})
      - Scanner jammed (1 ballot, style 102)

    RECOUNTS
      - Ballot box, style 101\u{200b}: 61, then 60

    RESULT: BALANCED. Every equation holds in every style.

    """
  expect_run(office, entered, CommandResult { exit_code: 0, stdout })
}

test "a style can't be entered again with a zero-width space" with scenarios {
  expect_run(
    scanner_rules,
    "style: 101\nscanned: 60\nvoted: 60\nstyle: 101\u{200b}\nscanned: 60\nvoted: 60\n",
    refused("counts, line 4: style 101\u{200b} is entered twice"),
    "--totals",
  )
}

test "a zero-width space isn't a style's name" with scenarios {
  expect_run(
    scanner_rules,
    "style: A\nscanned: 1\nvoted: 1\nstyle: \u{200b}\nscanned: 60\nvoted: 60\n",
    refused("counts, line 4: a style needs a name"),
  )
}

test "a figure can be named in Hindi" with scenarios {
  office = """
    {scanner_rules}
    incident रुकावट: Scanner jammed
    mistake: The whole box was scanned again
      too high: scanned
      ballots: All voted
      fits note: रुकावट
    """
  entered = """
    style: A
    scanned: 20
    voted: 10
    note: 10 रुकावट in A
    """
  stdout = """
    RECONCILIATION SHEET

    STYLE A: NOT BALANCED
      scanned  20  record      Scanner total
      voted    10  hand count  Ballot box

      Scanner: OFF BY 10
           20 = scanned 20
           10 = voted 10

      Possible explanations, likeliest first:
      1. UNCONFIRMED. This would leave no gap in style A:
         - The whole box was scanned again (10 ballots)
           If so, 'scanned' in style A is 10 too high.
           Fits the notes: Scanner jammed

    NOTES FROM THE DAY
      - Scanner jammed (10 ballots, style A)

    RESULT: NOT BALANCED. Gaps remain in style A.

    PILES TO RECOUNT FIRST
      1. Ballot box, style A
         Unconfirmed: An error here alone could explain the gaps

    RECORDS TO CHECK
      1. Scanner total, style A
         Unconfirmed: The whole box was scanned again

    """
  expect_run(office, entered, CommandResult { exit_code: 1, stdout })
}
