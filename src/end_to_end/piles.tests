// Which piles the sheet says to recount.
import server/scenarios { CommandResult }
import ../main { expect_run }
import ../sample_rules { overcount_rules }

const three_pile_rules = """
  total received: Ballots received
  total scanned: Scanner total
  pile voted: Ballot box
  pile spoiled: Spoiled ballots
  pile unused: Unused ballots
  incident spoil: Ballot spoiled
  equation Supply: received - unused = voted + spoiled
  equation Scanner: scanned = voted
  equation Spoils: spoiled = spoil
  """

test "a mistyped pile comes first, since it alone could explain the gaps" with scenarios {
  entered = """
    style: A
    received: 200
    scanned: 70
    voted: 70
    spoiled: 0
    unused: 103
    """
  stdout = """
    RECONCILIATION SHEET

    STYLE A: NOT BALANCED
      received  200  record      Ballots received
      scanned    70  record      Scanner total
      voted      70  hand count  Ballot box
      spoiled     0  hand count  Spoiled ballots
      unused    103  hand count  Unused ballots
      spoil       0  notes       Ballot spoiled

      Supply: OFF BY 27
           97 = received 200 - unused 103
           70 = voted 70 + spoiled 0
      Scanner: holds
           70 = scanned 70
           70 = voted 70
      Spoils: holds
            0 = spoiled 0
            0 = spoil 0

      No combination of up to three known mistakes closes these gaps.

    RESULT: NOT BALANCED. Gaps remain in style A.

    PILES TO RECOUNT FIRST
      1. Unused ballots, style A
         Unconfirmed: An error here alone could explain the gaps
      2. Spoiled ballots, style A
         It's in 1 equation with a gap.
      3. Ballot box, style A
         It's in 1 equation with a gap.

    RECORDS TO CHECK
      1. Ballots received, style A
         Unconfirmed: An error here alone could explain the gaps

    """
  expect_run(three_pile_rules, entered, CommandResult { exit_code: 1, stdout })
}

test "a missed pack is still suspected, but its agreed pile isn't listed" with scenarios {
  office = """
    {three_pile_rules}
    mistake: The unused ballots were undercounted
      too low: unused
      ballots: 50
      survives recount: no
    mistake: A sealed pack was missed
      too low: unused
      ballots: 50
      survives recount: yes
    """
  entered = """
    style: A
    received: 200
    scanned: 70
    voted: 70
    spoiled: 0
    unused: 80
    recount unused in A: 80
    """
  stdout = """
    RECONCILIATION SHEET

    STYLE A: NOT BALANCED
      received  200  record      Ballots received
      scanned    70  record      Scanner total
      voted      70  hand count  Ballot box
      spoiled     0  hand count  Spoiled ballots
      unused     80  hand count  Unused ballots (recounted)
      spoil       0  notes       Ballot spoiled

      Supply: OFF BY 50
          120 = received 200 - unused 80
           70 = voted 70 + spoiled 0
      Scanner: holds
           70 = scanned 70
           70 = voted 70
      Spoils: holds
            0 = spoiled 0
            0 = spoil 0

      Possible explanations, likeliest first:
      1. UNCONFIRMED. This would leave no gap in style A:
         - A sealed pack was missed (50 ballots)
           If so, 'unused' in style A is 50 too low.

    RECOUNTS
      - Unused ballots, style A: 80, then 80 (agreed)

    RESULT: NOT BALANCED. Gaps remain in style A.

    PILES TO RECOUNT FIRST
      1. Spoiled ballots, style A
         It's in 1 equation with a gap.
      2. Ballot box, style A
         It's in 1 equation with a gap.

    """
  expect_run(office, entered, CommandResult { exit_code: 1, stdout })
}

test "once the only pile is agreed, none is left to recount" with scenarios {
  office = """
    {overcount_rules}
    mistake: A ballot fell in without being scanned
      too low: scanned
      recount: voted
    """
  entered = """
    style: A
    scanned: 10
    voted: 12
    recount voted in A: 12
    recount scanned in A: 10
    """
  stdout = """
    RECONCILIATION SHEET

    STYLE A: NOT BALANCED
      scanned  10  record      Scanner total (recounted)
      voted    12  hand count  Ballot box (recounted)

      Scanner: OFF BY 2
           10 = scanned 10
           12 = voted 12

      Possible explanations, likeliest first:
      1. UNCONFIRMED. Together, these would leave no gap in style A:
         - A ballot fell in without being scanned (1 ballot)
           If so, 'scanned' in style A is 1 too low.
         - A ballot fell in without being scanned (1 ballot)
           If so, 'scanned' in style A is 1 too low.

    RECOUNTS
      - Scanner total, style A: 10, then 10
      - Ballot box, style A: 12, then 12 (agreed)

    RESULT: NOT BALANCED. Gaps remain in style A.

    NO PILE LEFT TO RECOUNT. Report any gap that remains.

    RECORDS TO CHECK
      1. Scanner total, style A
         Unconfirmed: A ballot fell in without being scanned

    """
  expect_run(office, entered, CommandResult { exit_code: 1, stdout })
}
