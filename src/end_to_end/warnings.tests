// The warnings that --totals gives where one style's surplus cancels another's shortage.
import server/scenarios { CommandResult }
import ../main { expect_run }
import ../sample_rules { scanner_rules }

test "gaps that partly cancel in the sums get a warning" with scenarios {
  entered = """
    style: A
    scanned: 60
    voted: 63
    style: B
    scanned: 60
    voted: 59
    """
  stdout = """
    RECONCILIATION SHEET

    STYLE A: NOT BALANCED
      scanned  60  record      Scanner total
      voted    63  hand count  Ballot box

      Scanner: OFF BY 3
           60 = scanned 60
           63 = voted 63

      No combination of up to three known mistakes closes these gaps.

    STYLE B: NOT BALANCED
      scanned  60  record      Scanner total
      voted    59  hand count  Ballot box

      Scanner: OFF BY 1
           60 = scanned 60
           59 = voted 59

      No combination of up to three known mistakes closes these gaps.

    ALL STYLES: NOT BALANCED
      scanned  120  record      Scanner total
      voted    122  hand count  Ballot box

      Scanner: OFF BY 2
          120 = scanned 120
          122 = voted 122
        Warning: gaps partly cancel. Those in styles A, B add up to 4.

    RESULT: NOT BALANCED. Gaps remain in styles A, B.

    PILES TO RECOUNT FIRST
      1. Ballot box, style B
         Unconfirmed: An error here alone could explain the gaps
      2. Ballot box, style A
         Unconfirmed: An error here alone could explain the gaps

    RECORDS TO CHECK
      1. Scanner total, style A
         Unconfirmed: An error here alone could explain the gaps
      2. Scanner total, style B
         Unconfirmed: An error here alone could explain the gaps

    """
  expect_run(scanner_rules, entered, CommandResult { exit_code: 1, stdout }, "--totals")
}

test "each equation gets its own warning, or none if its gaps go one way" with scenarios {
  office = """
    total checkins: Voters checked in
    total scanned: Scanner total
    pile voted: Ballot box
    pile stubs: Ballot stubs
    equation Scanner: scanned = voted
    equation Voters: checkins = scanned
    equation Stubs: stubs = scanned
    """
  entered = """
    style: Riverside West
    checkins: 51
    scanned: 50
    voted: 45
    stubs: 52
    style: Hill
    checkins: 29
    scanned: 30
    voted: 39
    stubs: 31
    style: Riverside East
    checkins: 20
    scanned: 20
    voted: 22
    stubs: 20
    style: Old Town
    checkins: 10
    scanned: 10
    voted: 9
    stubs: 10
    recount voted in Hill: 30
    """
  stdout = """
    RECONCILIATION SHEET

    STYLE Riverside West: NOT BALANCED
      checkins  51  record      Voters checked in
      scanned   50  record      Scanner total
      voted     45  hand count  Ballot box
      stubs     52  hand count  Ballot stubs

      Scanner: OFF BY 5
           50 = scanned 50
           45 = voted 45
      Voters: OFF BY 1
           51 = checkins 51
           50 = scanned 50
      Stubs: OFF BY 2
           52 = stubs 52
           50 = scanned 50

      No combination of up to three known mistakes closes these gaps.

    STYLE Hill: NOT BALANCED
      checkins  29  record      Voters checked in
      scanned   30  record      Scanner total
      voted     30  hand count  Ballot box (recounted)
      stubs     31  hand count  Ballot stubs

      Scanner: holds
           30 = scanned 30
           30 = voted 30
      Voters: OFF BY 1
           29 = checkins 29
           30 = scanned 30
      Stubs: OFF BY 1
           31 = stubs 31
           30 = scanned 30

      No combination of up to three known mistakes closes these gaps.

    STYLE Riverside East: NOT BALANCED
      checkins  20  record      Voters checked in
      scanned   20  record      Scanner total
      voted     22  hand count  Ballot box
      stubs     20  hand count  Ballot stubs

      Scanner: OFF BY 2
           20 = scanned 20
           22 = voted 22
      Voters: holds
           20 = checkins 20
           20 = scanned 20
      Stubs: holds
           20 = stubs 20
           20 = scanned 20

      No combination of up to three known mistakes closes these gaps.

    STYLE Old Town: NOT BALANCED
      checkins  10  record      Voters checked in
      scanned   10  record      Scanner total
      voted      9  hand count  Ballot box
      stubs     10  hand count  Ballot stubs

      Scanner: OFF BY 1
           10 = scanned 10
            9 = voted 9
      Voters: holds
           10 = checkins 10
           10 = scanned 10
      Stubs: holds
           10 = stubs 10
           10 = scanned 10

      No combination of up to three known mistakes closes these gaps.

    ALL STYLES: NOT BALANCED
      checkins  110  record      Voters checked in
      scanned   110  record      Scanner total
      voted     106  hand count  Ballot box (recounted)
      stubs     113  hand count  Ballot stubs

      Scanner: OFF BY 4
          110 = scanned 110
          106 = voted 106
        Warning: gaps partly cancel. Those in styles Riverside West, Riverside East,
                 Old Town add up to 8.
      Voters: holds
          110 = checkins 110
          110 = scanned 110
        Warning: the sums agree, but gaps remain in styles Riverside West, Hill.
      Stubs: OFF BY 3
          113 = stubs 113
          110 = scanned 110

    RECOUNTS
      - Ballot box, style Hill: 39, then 30

    RESULT: NOT BALANCED. Gaps remain in styles Riverside West, Hill, Riverside
                          East, Old Town.

    PILES TO RECOUNT FIRST
      1. Ballot box, style Old Town
         Unconfirmed: An error here alone could explain the gaps
      2. Ballot box, style Riverside East
         Unconfirmed: An error here alone could explain the gaps
      3. Ballot stubs, style Hill
         It's in 1 equation with a gap.
      4. Ballot box, style Riverside West
         It's in 1 equation with a gap.
      5. Ballot stubs, style Riverside West
         It's in 1 equation with a gap.

    RECORDS TO CHECK
      1. Scanner total, style Riverside West
         It's in 3 equations with a gap.
      2. Scanner total, style Hill
         It's in 2 equations with a gap.
      3. Scanner total, style Old Town
         It's in 1 equation with a gap.
      4. Scanner total, style Riverside East
         It's in 1 equation with a gap.
      5. Voters checked in, style Hill
         It's in 1 equation with a gap.
      6. Voters checked in, style Riverside West
         It's in 1 equation with a gap.

    """
  expect_run(office, entered, CommandResult { exit_code: 1, stdout }, "--totals")
}
