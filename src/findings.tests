// Makes the example's mistakes on a day that balances, and looks at what the poll workers get.
import random { Rng }
import ./counts { Count, Style }
import ./helpers { example_counts, example_office }
import ./recount
import ./rules { Term }

fn add_errors(edit style: Style, errors: [Term], ballots: Count) {
  for error in errors {
    style.values[error.figure] += if error.sign is :plus { Int(ballots) } else { -ballots }
  }
}

// Leaves out the mistakes whose size is whatever was entered, since that isn't known yet.
fn make_a_mistake(edit rng: Rng, office: Rules, edit day: Counts) {
  mistake = office.mistakes[rng.below(office.mistakes.size)]
  :exactly(ballots) = mistake.amounts[rng.below(mistake.amounts.size)] else return
  styles = rng.sample(List.filled_by(day.styles.size, id => id), 2)
  add_errors(edit day.styles[styles[0]], mistake.errors, ballots)
  add_errors(edit day.styles[styles[1]], mistake.other_errors, ballots)
}

// Every figure is large enough to be too low three times over.
fn busy_style(name: Str) -> Text {
  """
    style: {name}
    received: 500
    checkins: 130
    scanned: 100
    voted: 100
    emergency: 10
    provisional: 10
    spoiled: 10
    unused: 360
    note: 10 spoil in {name}
    note: 10 walkout in {name}
    """
}

test "after up to three known mistakes, each gap gets an explanation and a recount" (seed: Int) {
  office = example_office()
  var rng = random.new(seed), day = example_counts(["A", "B", "C"].map(name => busy_style(name)))
  expect collect(office, day, none).is_empty()

  for _ in 0..3 {
    make_a_mistake(edit rng, office, edit day)
    open = collect(office, day, 5)
    piles = recount.plan(office, day, open, :pile)
    for finding in open {
      expect not finding.explanations.is_empty()
      expect piles.any(check => check.style == finding.style)
    }
  }
}
