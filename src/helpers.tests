// Builds counts for the example rules, which most tests use.
import ./counts { Counts }
import ./counts_file
import ./rules { Rules }
import ./rules_file

pub const example_rules: Str = embed "../examples/rules.txt"

pub fn example_office() -> Rules { rules_file.parse(example_rules) }

// A style's part of a counts file. It balances unless an argument is given.
pub fn style_text(
  name: Str,
  checkins: Int = 70,
  scanned: Int = 60,
  voted: Int = 60,
  emergency: Int = 7,
  unused: Int = 130,
) -> Text {
  """
    style: {name}
    received: 200
    checkins: {checkins}
    scanned: {scanned}
    voted: {voted}
    emergency: {emergency}
    provisional: 3
    spoiled: 0
    unused: {unused}

    """
}

pub fn example_counts(parts: [Text]) -> Counts {
  counts_file.parse(example_office(), parts.join("\n"))
}

// Finds one of the example's mistakes by some words of its label.
pub fn mistake_id(words: Str) -> Size {
  example_office().mistakes.find_where(mistake => mistake.label.contains(words))
    else panic("the example has that mistake")
}
