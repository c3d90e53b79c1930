# For missorted.sh. Unlike the example rules, these let a recount rule out a sorting mistake.

total received: Ballots received
total checkins: Voters checked in
total scanned: Scanner total

pile voted: Ballot box
pile emergency: Emergency bin
pile provisional: Provisional envelopes
pile spoiled: Spoiled ballots
pile unused: Unused ballots

incident spoil: Ballot spoiled and replaced
incident walkout: Voter left with a ballot
incident jam: Scanner jammed
incident mixup: Voter given the wrong style

equation Supply: received - unused = voted + emergency + provisional + spoiled + walkout
equation Voters: checkins = scanned + emergency + provisional + walkout
equation Scanner: scanned = voted
equation Spoils: spoiled = spoil

# The commonest mistakes come first, since that breaks ties between explanations.

mistake: The ballot box was overcounted
  too high: voted
  ballots: 1, 2, 3, 4, 5, 10

mistake: The ballot box was undercounted
  too low: voted
  ballots: 1, 2, 3, 4, 5, 10

mistake: Voted ballots were sorted into another style's pile
  too low: voted
  too high in other style: voted
  ballots: 1, 2, 3

mistake: The unused ballots were overcounted
  too high: unused
  ballots: 1, 2, 3, 4, 5, 10

mistake: The unused ballots were undercounted
  too low: unused
  ballots: 1, 2, 3, 4, 5, 10

mistake: A sealed pack of unused ballots was missed
  too low: unused
  ballots: 50
  survives recount: yes

mistake: A jammed ballot fell into the box without being scanned
  too low: scanned
  ballots: 1, 2, 3
  fits note: jam
  recount: voted

mistake: A jammed ballot was scanned twice
  too high: scanned
  ballots: 1, 2, 3
  fits note: jam
  recount: voted

mistake: A voter left with a ballot, and it wasn't noted
  too low: walkout
  ballots: 1, 2
  recount: unused, emergency

mistake: A voter was given a ballot without being checked in
  too low: checkins
  ballots: 1, 2

mistake: A voter was checked in twice, or left before getting a ballot
  too high: checkins
  ballots: 1, 2

mistake: A voter was checked in under one style and given another
  too high: checkins
  too low in other style: checkins
  fits note: mixup

mistake: A ballot was spoiled, and it wasn't noted
  too low: spoil
  ballots: 1, 2, 3
  recount: spoiled

mistake: A spoiled ballot was left among the unused ones
  too low: spoiled
  too high: unused
  fits note: spoil

mistake: A ballot was overlooked in the emergency bin
  too low: emergency
  ballots: 1, 2, 3
  fits note: jam

mistake: A provisional envelope was overlooked
  too low: provisional
  ballots: 1, 2

mistake: The emergency bin's ballots were scanned later, but are still listed in the bin
  too high: emergency
  ballots: all emergency
  recount: voted

mistake: A pack came from the printer with extra ballots
  too low: received
  ballots: 1, 2
  recount: unused

mistake: A pack came from the printer short
  too high: received
  ballots: 1, 2
  recount: unused
