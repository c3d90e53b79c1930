// Small rules files that the tests of several subjects build on.

pub const scanner_rules = """
  total scanned: Scanner total
  pile voted: Ballot box
  equation Scanner: scanned = voted
  """

pub const overcount_rules = """
  {scanner_rules}
  mistake: The ballot box was overcounted
    too high: voted
    ballots: 1, 2
  """

pub const jam_rules = """
  {scanner_rules}
  incident jam: Scanner jammed
  mistake: A jammed ballot was scanned twice
    too high: scanned
    fits note: jam
    recount: voted
  """

// The incident is in no equation, unless a test adds one.
pub const spoil_rules = """
  total issued: Ballots issued
  pile voted: Ballot box
  pile spoiled: Spoiled ballots
  incident spoil: Ballot spoiled
  equation Supply: issued = voted + spoiled
  """
