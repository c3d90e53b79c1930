RECONCILIATION SHEET

STYLE A: NOT BALANCED
  received     200  record      Ballots received
  checkins      63  record      Voters checked in
  scanned       60  record      Scanner total
  voted         60  hand count  Ballot box (recounted)
  emergency      0  hand count  Emergency bin
  provisional    6  hand count  Provisional envelopes
  spoiled        0  hand count  Spoiled ballots
  unused       137  hand count  Unused ballots
  spoil          0  notes       Ballot spoiled and replaced
  walkout        0  notes       Voter left with a ballot

  Supply: OFF BY 3
       63 = received 200 - unused 137
       66 = voted 60 + emergency 0 + provisional 6 + spoiled 0 + walkout 0
  Voters: OFF BY 3
       63 = checkins 63
       66 = scanned 60 + emergency 0 + provisional 6 + walkout 0
  Scanner: holds
       60 = scanned 60
       60 = voted 60
  Spoils: holds
        0 = spoiled 0
        0 = spoil 0

  Possible explanations, likeliest first:
  1. UNCONFIRMED. Together, these would leave no gap in style A:
     - The unused ballots were overcounted (3 ballots)
       If so, 'unused' in style A is 3 too high.
     - A voter was given a ballot without being checked in (1 ballot)
       If so, 'checkins' in style A is 1 too low.
     - A voter was given a ballot without being checked in (2 ballots)
       If so, 'checkins' in style A is 2 too low.

STYLE B: NOT BALANCED
  received     200  record      Ballots received
  checkins      63  record      Voters checked in
  scanned       60  record      Scanner total
  voted         60  hand count  Ballot box (recounted)
  emergency      0  hand count  Emergency bin
  provisional    6  hand count  Provisional envelopes
  spoiled        0  hand count  Spoiled ballots
  unused       137  hand count  Unused ballots
  spoil          0  notes       Ballot spoiled and replaced
  walkout        0  notes       Voter left with a ballot

  Supply: OFF BY 3
       63 = received 200 - unused 137
       66 = voted 60 + emergency 0 + provisional 6 + spoiled 0 + walkout 0
  Voters: OFF BY 3
       63 = checkins 63
       66 = scanned 60 + emergency 0 + provisional 6 + walkout 0
  Scanner: holds
       60 = scanned 60
       60 = voted 60
  Spoils: holds
        0 = spoiled 0
        0 = spoil 0

  Possible explanations, likeliest first:
  1. UNCONFIRMED. Together, these would leave no gap in style B:
     - The unused ballots were overcounted (3 ballots)
       If so, 'unused' in style B is 3 too high.
     - A voter was given a ballot without being checked in (1 ballot)
       If so, 'checkins' in style B is 1 too low.
     - A voter was given a ballot without being checked in (2 ballots)
       If so, 'checkins' in style B is 2 too low.

STYLE C: NOT BALANCED
  received     200  record      Ballots received
  checkins      63  record      Voters checked in
  scanned       60  record      Scanner total
  voted         60  hand count  Ballot box (recounted)
  emergency      0  hand count  Emergency bin
  provisional    6  hand count  Provisional envelopes
  spoiled        0  hand count  Spoiled ballots
  unused       137  hand count  Unused ballots
  spoil          0  notes       Ballot spoiled and replaced
  walkout        0  notes       Voter left with a ballot

  Supply: OFF BY 3
       63 = received 200 - unused 137
       66 = voted 60 + emergency 0 + provisional 6 + spoiled 0 + walkout 0
  Voters: OFF BY 3
       63 = checkins 63
       66 = scanned 60 + emergency 0 + provisional 6 + walkout 0
  Scanner: holds
       60 = scanned 60
       60 = voted 60
  Spoils: holds
        0 = spoiled 0
        0 = spoil 0

  Possible explanations, likeliest first:
  1. UNCONFIRMED. Together, these would leave no gap in style C:
     - The unused ballots were overcounted (3 ballots)
       If so, 'unused' in style C is 3 too high.
     - A voter was given a ballot without being checked in (1 ballot)
       If so, 'checkins' in style C is 1 too low.
     - A voter was given a ballot without being checked in (2 ballots)
       If so, 'checkins' in style C is 2 too low.

STYLE 1: BALANCED
  received     200  record      Ballots received
  checkins      63  record      Voters checked in
  scanned       60  record      Scanner total
  voted         60  hand count  Ballot box
  emergency      0  hand count  Emergency bin
  provisional    3  hand count  Provisional envelopes
  spoiled        0  hand count  Spoiled ballots
  unused       137  hand count  Unused ballots
  spoil          0  notes       Ballot spoiled and replaced
  walkout        0  notes       Voter left with a ballot

  Supply: holds
       63 = received 200 - unused 137
       63 = voted 60 + emergency 0 + provisional 3 + spoiled 0 + walkout 0
  Voters: holds
       63 = checkins 63
       63 = scanned 60 + emergency 0 + provisional 3 + walkout 0
  Scanner: holds
       60 = scanned 60
       60 = voted 60
  Spoils: holds
        0 = spoiled 0
        0 = spoil 0

STYLE E: BALANCED
  received     200  record      Ballots received
  checkins      66  record      Voters checked in
  scanned       60  record      Scanner total
  voted         60  hand count  Ballot box
  emergency      3  hand count  Emergency bin
  provisional    3  hand count  Provisional envelopes
  spoiled        0  hand count  Spoiled ballots
  unused       134  hand count  Unused ballots
  spoil          0  notes       Ballot spoiled and replaced
  walkout        0  notes       Voter left with a ballot

  Supply: holds
       66 = received 200 - unused 134
       66 = voted 60 + emergency 3 + provisional 3 + spoiled 0 + walkout 0
  Voters: holds
       66 = checkins 66
       66 = scanned 60 + emergency 3 + provisional 3 + walkout 0
  Scanner: holds
       60 = scanned 60
       60 = voted 60
  Spoils: holds
        0 = spoiled 0
        0 = spoil 0

RECOUNTS
  - Ballot box, style A: 60, then 60 (agreed)
  - Ballot box, style B: 60, then 60 (agreed)
  - Ballot box, style C: 60, then 60 (agreed)

RESULT: NOT BALANCED. Gaps remain in styles A, B, C.

PILES TO RECOUNT FIRST
  1. Unused ballots, style A
     Unconfirmed: The unused ballots were overcounted
  2. Unused ballots, style B
     Unconfirmed: The unused ballots were overcounted
  3. Unused ballots, style C
     Unconfirmed: The unused ballots were overcounted

RECORDS TO CHECK
  1. Voters checked in, style A
     Unconfirmed: A voter was given a ballot without being checked in
  2. Voters checked in, style B
     Unconfirmed: A voter was given a ballot without being checked in
  3. Voters checked in, style C
     Unconfirmed: A voter was given a ballot without being checked in
