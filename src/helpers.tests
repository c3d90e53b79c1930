// Builds counts for the example rules, which most tests use.
import random { Rng }
import ./counts { Count, Counts, StyleId }
import ./counts_file
import ./explanation { Guess }
import ./rules { Rules }
import ./rules_file

pub const example_rules: Str = embed "../examples/rules.txt"

pub fn example_office() -> Rules { rules_file.parse(example_rules) }

// Where a style's ballots really ended up.
pub data Ballots {
  voted: Int = 60,
  emergency: Int = 7,
  provisional: Int = 3,
  spoiled: Int = 0,
  walkout: Int = 0,
  unused: Int = 130,
}

// A style's part of a counts file. Each figure is right, unless an argument says what was entered.
// Notes are left to the caller, so a style with spoiled ballots or walkouts needs some to balance.
pub fn style_text(
  name: Str,
  truth: Ballots = Ballots {},
  checkins: Int? = none,
  scanned: Int? = none,
  voted: Int? = none,
  emergency: Int? = none,
  provisional: Int? = none,
  spoiled: Int? = none,
  unused: Int? = none,
) -> Text {
  voters = truth.voted + truth.emergency + truth.provisional + truth.walkout
  """
    style: {name}
    received: {voters + truth.spoiled + truth.unused}
    checkins: {checkins else voters}
    scanned: {scanned else truth.voted}
    voted: {voted else truth.voted}
    emergency: {emergency else truth.emergency}
    provisional: {provisional else truth.provisional}
    spoiled: {spoiled else truth.spoiled}
    unused: {unused else truth.unused}

    """
}

pub fn example_counts(parts: [Text]) -> Counts {
  counts_file.parse(example_office(), parts.join("\n"))
}

pub fn agree_some_piles(edit rng: Rng, office: Rules, edit day: Counts) {
  for edit style in day.styles {
    for id, figure in office.figures {
      if figure.kind is :pile and rng.chance(0.5) { style.earlier[id] = [style.values[id]] }
    }
  }
}

// Guesses the example's mistake whose label has these words.
pub fn guess(
  words: Str,
  ballots: Count,
  style: StyleId = 0,
  other_style: StyleId? = none,
) -> Guess {
  mistake = example_office().mistakes.find_where(known => known.label.contains(words))
    else panic("the example has that mistake")
  Guess { mistake, ballots, style, other_style }
}
