// Small rules files that the tests of several subjects build on.

pub const scanner_rules = """
  total scanned: Scanner total
  pile voted: Ballot box
  equation Scanner: scanned = voted
  """

pub const overcount_rules = """
  {scanner_rules}
  mistake: The ballot box was overcounted
    too high: voted
    ballots: 1, 2
  """
