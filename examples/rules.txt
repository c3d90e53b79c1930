# Example rules for a polling place with preprinted ballots and one scanner.
# An election office should replace them with its own.

total received: Ballots received
total checkins: Voters checked in
total scanned: Scanner total

pile voted: Ballot box
pile emergency: Emergency bin, not scanned
pile provisional: Provisional envelopes
pile spoiled: Spoiled ballots
pile unused: Unused ballots

incident spoil: Ballot spoiled and replaced
incident walkout: Voter left with a ballot
incident jam: Scanner jammed
incident mixup: Voter given the wrong style

equation Supply: received - unused = voted + emergency + provisional + spoiled + walkout
equation Voters: checkins = scanned + emergency + provisional + walkout
equation Scanner: scanned = voted
equation Spoils: spoiled = spoil
