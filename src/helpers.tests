// Builds counts for the example rules, which most tests use.
import ./counts { Count, Counts, StyleId }
import ./counts_file
import ./explanation { Guess }
import ./rules { Rules }
import ./rules_file

pub const example_rules: Str = embed "../examples/rules.txt"

pub fn example_office() -> Rules { rules_file.parse(example_rules) }

// A style's part of a counts file. It balances unless an argument is given.
pub fn style_text(
  name: Str,
  checkins: Int = 70,
  scanned: Int = 60,
  voted: Int = 60,
  emergency: Int = 7,
  unused: Int = 130,
) -> Text {
  """
    style: {name}
    received: 200
    checkins: {checkins}
    scanned: {scanned}
    voted: {voted}
    emergency: {emergency}
    provisional: 3
    spoiled: 0
    unused: {unused}

    """
}

pub fn example_counts(parts: [Text]) -> Counts {
  counts_file.parse(example_office(), parts.join("\n"))
}

// Guesses the example's mistake whose label has these words.
pub fn guess(
  words: Str,
  ballots: Count,
  style: StyleId = 0,
  other_style: StyleId? = none,
) -> Guess {
  mistake = example_office().mistakes.find_where(known => known.label.contains(words))
    else panic("the example has that mistake")
  Guess { mistake, ballots, style, other_style }
}
