RECONCILIATION SHEET

STYLE A: NOT BALANCED
  received     200  record      Ballots received
  checkins      70  record      Voters checked in
  scanned       60  record      Scanner total
  voted         60  hand count  Ballot box
  emergency      7  hand count  Emergency bin
  provisional    3  hand count  Provisional envelopes
  spoiled        2  hand count  Spoiled ballots
  unused       130  hand count  Unused ballots
  spoil          0  notes       Ballot spoiled and replaced
  walkout        0  notes       Voter left with a ballot

  Supply: OFF BY 2
       70 = received 200 - unused 130
       72 = voted 60 + emergency 7 + provisional 3 + spoiled 2 + walkout 0
  Voters: holds
       70 = checkins 70
       70 = scanned 60 + emergency 7 + provisional 3 + walkout 0
  Scanner: holds
       60 = scanned 60
       60 = voted 60
  Spoils: OFF BY 2
        2 = spoiled 2
        0 = spoil 0

  Possible explanations, likeliest first:
  1. UNCONFIRMED. Together, these would leave no gap in style A:
     - The unused ballots were overcounted (2 ballots)
       If so, 'unused' in style A is 2 too high.
     - A ballot was spoiled, and it wasn't noted (2 ballots)
       If so, 'spoil' in style A is 2 too low.
  2. UNCONFIRMED. Together, these would leave no gap in style A:
     - A ballot was spoiled, and it wasn't noted (2 ballots)
       If so, 'spoil' in style A is 2 too low.
     - A pack came from the printer with extra ballots (2 ballots)
       If so, 'received' in style A is 2 too low.

STYLE B: NOT BALANCED
  received     200  record      Ballots received
  checkins      70  record      Voters checked in
  scanned       60  record      Scanner total
  voted         60  hand count  Ballot box
  emergency      7  hand count  Emergency bin
  provisional    3  hand count  Provisional envelopes
  spoiled        0  hand count  Spoiled ballots
  unused       129  hand count  Unused ballots
  spoil          1  notes       Ballot spoiled and replaced
  walkout        0  notes       Voter left with a ballot

  Supply: OFF BY 1
       71 = received 200 - unused 129
       70 = voted 60 + emergency 7 + provisional 3 + spoiled 0 + walkout 0
  Voters: holds
       70 = checkins 70
       70 = scanned 60 + emergency 7 + provisional 3 + walkout 0
  Scanner: holds
       60 = scanned 60
       60 = voted 60
  Spoils: OFF BY 1
        0 = spoiled 0
        1 = spoil 1

  Possible explanations, likeliest first:
  1. UNCONFIRMED. Together, these would leave no gap in style B:
     - The unused ballots were undercounted (1 ballot)
       If so, 'unused' in style B is 1 too low.
     - A spoiled ballot was left among the unused ones (1 ballot)
       If so, 'spoiled' in style B is 1 too low, and 'unused' in style B is 1
       too high.
       Fits the notes: Ballot spoiled and replaced
  2. UNCONFIRMED. Together, these would leave no gap in style B:
     - A spoiled ballot was left among the unused ones (1 ballot)
       If so, 'spoiled' in style B is 1 too low, and 'unused' in style B is 1
       too high.
       Fits the notes: Ballot spoiled and replaced
     - A pack came from the printer short (1 ballot)
       If so, 'received' in style B is 1 too high.

STYLE 1: BALANCED
  received     200  record      Ballots received
  checkins      70  record      Voters checked in
  scanned       60  record      Scanner total
  voted         60  hand count  Ballot box
  emergency      7  hand count  Emergency bin
  provisional    3  hand count  Provisional envelopes
  spoiled        1  hand count  Spoiled ballots
  unused       129  hand count  Unused ballots
  spoil          1  notes       Ballot spoiled and replaced
  walkout        0  notes       Voter left with a ballot

  Supply: holds
       71 = received 200 - unused 129
       71 = voted 60 + emergency 7 + provisional 3 + spoiled 1 + walkout 0
  Voters: holds
       70 = checkins 70
       70 = scanned 60 + emergency 7 + provisional 3 + walkout 0
  Scanner: holds
       60 = scanned 60
       60 = voted 60
  Spoils: holds
        1 = spoiled 1
        1 = spoil 1

NOTES FROM THE DAY
  - Ballot spoiled and replaced (1 ballot, style B)
  - Ballot spoiled and replaced (1 ballot, style 1)

RESULT: NOT BALANCED. Gaps remain in styles A, B.

PILES TO RECOUNT FIRST
  1. Spoiled ballots, style B
     Unconfirmed: A spoiled ballot was left among the unused ones
  2. Spoiled ballots, style A
     Unconfirmed: A ballot was spoiled, and it wasn't noted
  3. Unused ballots, style B
     Unconfirmed: The unused ballots were undercounted
  4. Unused ballots, style A
     Unconfirmed: The unused ballots were overcounted

RECORDS TO CHECK
  1. Ballots received, style A
     Unconfirmed: A pack came from the printer with extra ballots
  2. Ballots received, style B
     Unconfirmed: A pack came from the printer short
