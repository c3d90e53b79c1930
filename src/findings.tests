// Makes known mistakes on a day that balances, and looks at what the poll workers get.
import random { Rng }
import ./checklist
import ./counts { Count }
import ./helpers { Ballots, agree_some_piles, example_counts, example_office, style_text }
import ./made_up
import ./rules { FigureId, Mistake }

// A mistake to make. If it's as large as all of a figure, `all_of` names that.
data Planted { mistake: Size, ballots: Int, styles: List<StyleId>, all_of: FigureId? = none }

// Chooses a size for one of the rules' mistakes.
fn plant(edit rng: Rng, office: Rules, mistake: Size, take styles: List<StyleId>) -> Planted {
  amounts = office.mistakes[mistake].amounts
  match amounts[rng.below(amounts.size)] {
    :exactly(ballots) => Planted { mistake, ballots, styles }
    :all_of(figure) => Planted { mistake, ballots: 1 + rng.below(3), styles, all_of: figure }
  }
}

fn plant_any(edit rng: Rng, office: Rules, truth: Counts) -> Planted {
  mistake = rng.below(office.mistakes.size)
  styles = rng.sample(List.filled_by(truth.styles.size, id => StyleId(id)), 2)
  plant(edit rng, office, mistake, styles)
}

// What would have been entered after these mistakes. Returns none if nobody could have entered it:
// a figure is below zero, or an `all` mistake isn't as large as what was entered.
fn with_mistakes(office: Rules, truth: Counts, planted: [Planted]) -> Counts? {
  var values = truth.styles.map(style => style.values.map(value => Int(value)))
  for one in planted {
    mistake = office.mistakes[one.mistake]
    for side, errors in [mistake.errors, mistake.other_errors] {
      edit row = values[one.styles[side]]
      for error in errors {
        row[error.figure] += if error.sign is :plus { one.ballots } else { -one.ballots }
      }
    }
  }

  for one in planted {
    if one.all_of is some(figure) and values[one.styles[0]][figure] != one.ballots { return none }
  }

  var day = truth
  for id, row in values {
    for figure, value in row { day.styles[id].values[figure] = try Count.of(value) }
  }

  day
}

// A day on which every figure and note is right.
fn balanced_day(styles: [Ballots]) -> Counts {
  var parts = List<Text>()
  for id, truth in styles {
    parts.push(style_text("{id}", truth))
    parts.push("note: {truth.spoiled} spoil in {id}\nnote: {truth.walkout} walkout in {id}")
  }

  example_counts(parts)
}

// Every figure is large enough to be too low three times over.
const busy = Ballots {
  voted: 100,
  emergency: 10,
  provisional: 10,
  spoiled: 10,
  walkout: 10,
  unused: 360,
}

test "after up to three known mistakes, each gap gets an explanation and a recount" (seed: Int) {
  office = example_office()
  var rng = random.new(seed), planted = List<Planted>()
  truth = balanced_day([busy, busy, busy])
  expect collect(office, truth, none).is_empty()

  for _ in 0..3 {
    // An `all` mistake is planted with a few ballots, so it's left to the tests of tiny piles.
    next = plant_any(edit rng, office, truth)
    if next.all_of is none { planted.push(next) }

    day = with_mistakes(office, truth, planted) else panic("a busy style has enough ballots")
    all_findings = collect(office, day, 5)
    piles = checklist.plan(office, day, all_findings, :pile)
    for finding in all_findings {
      expect not finding.explanations.is_empty()
      expect piles.any(check => check.style == finding.style)
    }
  }
}

// It takes ballots from one pile and puts them in another, so counting again changes nothing.
fn is_sorting_mistake(office: Rules, mistake: Mistake) -> Bool {
  errors = mistake.errors + mistake.other_errors
  errors.all(error => office.figures[error.figure].kind is :pile)
    and errors.count(error => error.sign is :plus) == errors.count(error => error.sign is :minus)
}

test "no recount rules out any of the example's sorting mistakes" (seed: Int) {
  office = example_office()
  var rng = random.new(seed)
  for id, mistake in office.mistakes {
    if not is_sorting_mistake(office, mistake) { continue }

    planted = plant(edit rng, office, id, [0, 1])
    var day = with_mistakes(office, balanced_day([busy, busy]), [planted])
      else panic("a busy style has enough ballots")
    agree_some_piles(edit rng, office, edit day)
    for finding in collect(office, day, 5) {
      expect finding.explanations.any(found => found.guesses is [only] and only.mistake == id)
    }
  }
}

// The piles are often empty.
fn few_ballots(edit rng: Rng) -> Ballots {
  (voted, emergency, provisional) = (rng.below(3), rng.below(2), rng.below(2))
  (spoiled, walkout, unused) = (rng.below(2), rng.below(2), rng.below(3))
  Ballots { voted, emergency, provisional, spoiled, walkout, unused }
}

// Returns how many styles with gaps it looked at.
fn check_mistakes_on(edit rng: Rng, office: Rules, truth: Counts) -> Int {
  expect collect(office, truth, none).is_empty()
  var checked = 0
  for _ in 0..20 {
    planted = List.filled_by(1 + rng.below(3), _ => plant_any(edit rng, office, truth))
    day = with_mistakes(office, truth, planted) else continue
    for finding in collect(office, day, 1) {
      expect finding.explanations.size == 1
      checked += 1
    }
  }

  checked
}

fn check_quiet_day(seed: Int) -> Int {
  var rng = random.new(seed)
  truth = balanced_day(List.filled_by(3, _ => few_ballots(edit rng)))
  check_mistakes_on(edit rng, example_office(), truth)
}

fn check_made_up_day(seed: Int) -> Int {
  var rng = random.new(seed), truth = Counts {}
  office = made_up.random_rules(edit rng)
  while truth.styles.size < 3 {
    style = made_up.random_counts(edit rng).styles[0]
    if balance.is_balanced(office, style) { truth.styles.push(style) }
  }

  check_mistakes_on(edit rng, office, truth)
}

test "mistakes on tiny piles are explained, whatever the rules" (seed: Int) {
  _ = check_quiet_day(seed)
  _ = check_made_up_day(seed)
}

test "the mistakes on tiny piles leave plenty of gaps to explain" {
  expect List.filled_by(100, seed => seed).sum(seed => check_quiet_day(seed)) >= 1_000
  expect List.filled_by(1_000, seed => seed).sum(seed => check_made_up_day(seed)) >= 5_000
}
