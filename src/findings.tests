// Makes known mistakes on a day that balances, and looks at what the poll workers get.
import random { Rng }
import ./counts { Count, Style }
import ./counts_file
import ./helpers { Ballots, example_counts, example_office, example_rules, style_text }
import ./made_up
import ./recount
import ./rules { Mistake, Term }
import ./rules_file
import ./sample_rules { scanner_rules }

fn add_errors(edit style: Style, errors: [Term], ballots: Count) {
  for error in errors {
    style.values[error.figure] += if error.sign is :plus { Int(ballots) } else { -ballots }
  }
}

// Leaves out the mistakes whose size is whatever was entered, since that isn't known yet.
fn make_a_mistake(edit rng: Rng, office: Rules, edit day: Counts) {
  mistake = office.mistakes[rng.below(office.mistakes.size)]
  :exactly(ballots) = mistake.amounts[rng.below(mistake.amounts.size)] else return
  styles = rng.sample(List.filled_by(day.styles.size, id => id), 2)
  add_errors(edit day.styles[styles[0]], mistake.errors, ballots)
  add_errors(edit day.styles[styles[1]], mistake.other_errors, ballots)
}

// A day on which every figure and note is right.
fn balanced_day(styles: [Ballots]) -> Counts {
  var parts = List<Text>()
  for id, truth in styles {
    parts.push(style_text("{id}", truth))
    parts.push("note: {truth.spoiled} spoil in {id}\nnote: {truth.walkout} walkout in {id}")
  }

  example_counts(parts)
}

// Every figure is large enough to be too low three times over.
const busy = Ballots {
  voted: 100,
  emergency: 10,
  provisional: 10,
  spoiled: 10,
  walkout: 10,
  unused: 360,
}

test "after up to three known mistakes, each gap gets an explanation and a recount" (seed: Int) {
  office = example_office()
  var rng = random.new(seed), day = balanced_day([busy, busy, busy])
  expect collect(office, day, none).is_empty()

  for _ in 0..3 {
    make_a_mistake(edit rng, office, edit day)
    open = collect(office, day, 5)
    piles = recount.plan(office, day, open, :pile)
    for finding in open {
      expect not finding.explanations.is_empty()
      expect piles.any(check => check.style == finding.style)
    }
  }
}

fn agree_some_piles(edit rng: Rng, office: Rules, edit day: Counts) {
  for edit style in day.styles {
    for id, figure in office.figures {
      if figure.kind is :pile and rng.chance(0.5) { style.earlier[id] = [style.values[id]] }
    }
  }
}

// It takes ballots from one pile and puts them in another, so counting again changes nothing.
fn is_sorting_mistake(office: Rules, mistake: Mistake) -> Bool {
  errors = mistake.errors + mistake.other_errors
  errors.all(error => office.figures[error.figure].kind is :pile)
    and errors.count(error => error.sign is :plus) == errors.count(error => error.sign is :minus)
}

test "no recount rules out any of the example's sorting mistakes" (seed: Int) {
  office = example_office()
  var rng = random.new(seed)
  for id, mistake in office.mistakes {
    if not is_sorting_mistake(office, mistake) { continue }

    var day = balanced_day([busy, busy])
    ballots = mistake.amounts[rng.below(mistake.amounts.size)].ballots_in(day.styles[0])
    add_errors(edit day.styles[0], mistake.errors, ballots)
    add_errors(edit day.styles[1], mistake.other_errors, ballots)
    agree_some_piles(edit rng, office, edit day)
    for finding in collect(office, day, 5) {
      expect finding.explanations.any(found => found.guesses is [only] and only.mistake == id)
    }
  }
}

// The piles are often empty.
fn few_ballots(edit rng: Rng) -> Ballots {
  (voted, emergency, provisional) = (rng.below(3), rng.below(2), rng.below(2))
  (spoiled, walkout, unused) = (rng.below(2), rng.below(2), rng.below(3))
  Ballots { voted, emergency, provisional, spoiled, walkout, unused }
}

// Makes one to three mistakes of any kind at once. Returns none if nobody could have entered the
// result: a figure is below zero, or an `all` mistake isn't as large as what was entered.
fn with_mistakes(edit rng: Rng, office: Rules, truth: Counts) -> Counts? {
  var values = truth.styles.map(style => style.values.map(value => Int(value)))
  var whole_piles = List<(Int, Int, Int)>()
  for _ in 0..1 + rng.below(3) {
    mistake = office.mistakes[rng.below(office.mistakes.size)]
    styles = rng.sample(List.filled_by(values.size, id => id), 2)
    ballots = match mistake.amounts[rng.below(mistake.amounts.size)] {
      :exactly(listed) => Int(listed)
      :all_of(figure) => {
        size = 1 + rng.below(3)
        whole_piles.push((styles[0], figure, size))
        size
      }
    }

    for side, errors in [mistake.errors, mistake.other_errors] {
      for error in errors {
        values[styles[side]][error.figure] += if error.sign is :plus { ballots } else { -ballots }
      }
    }
  }

  if whole_piles.any(((style, figure, size)) => values[style][figure] != size) { return none }

  var day = truth
  for id, row in values {
    for figure, value in row { day.styles[id].values[figure] = try Count.of(value) }
  }

  day
}

// Returns how many styles with gaps it looked at.
fn check_mistakes_on(edit rng: Rng, office: Rules, truth: Counts) -> Int {
  expect collect(office, truth, none).is_empty()
  var checked = 0
  for _ in 0..20 {
    day = with_mistakes(edit rng, office, truth) else continue
    for finding in collect(office, day, 1) {
      expect finding.explanations.size == 1
      checked += 1
    }
  }

  checked
}

fn check_quiet_day(seed: Int) -> Int {
  var rng = random.new(seed)
  truth = balanced_day(List.filled_by(3, _ => few_ballots(edit rng)))
  check_mistakes_on(edit rng, example_office(), truth)
}

fn check_made_up_day(seed: Int) -> Int {
  var rng = random.new(seed), truth = Counts {}
  office = made_up.random_rules(edit rng)
  while truth.styles.size < 3 {
    style = made_up.random_counts(edit rng).styles[0]
    if balance.is_balanced(office, style) { truth.styles.push(style) }
  }

  check_mistakes_on(edit rng, office, truth)
}

test "mistakes on tiny piles are explained, whatever the rules" (seed: Int) {
  _ = check_quiet_day(seed)
  _ = check_made_up_day(seed)
}

test "the mistakes on tiny piles leave plenty of gaps to explain" {
  expect List.filled_by(100, seed => seed).sum(seed => check_quiet_day(seed)) >= 1_000
  expect List.filled_by(1_000, seed => seed).sum(seed => check_made_up_day(seed)) >= 5_000
}

// The example's rules, sometimes with a mistake whose size is different in every style, and
// sometimes with nothing but a mix-up to explain a gap in the check-ins.
fn vote_center_rules(edit rng: Rng) -> Rules {
  counted_twice = "mistake: Counted twice\ntoo high: voted\nballots: all scanned\n"
  var office = rules_file.parse(example_rules + if rng.chance(0.5) { counted_twice } else { "" })
  if rng.chance(0.3) {
    office.mistakes.retain(
      mistake => not mistake.label.contains("without being checked in")
        and not mistake.label.contains("checked in twice")
    )
  }

  office
}

// Most styles balance. A dozen have a small slip, which on some days is always in one direction.
fn vote_center_counts(edit rng: Rng, styles: Size) -> Counts {
  var slips = List.filled(styles, [0, 0, 0]), parts = List<Text>()
  sizes: List<Int> = if rng.chance(0.5) { [1, 2] } else { [-2, -1, 1, 2] }
  for _ in 0..12 {
    slips[rng.below(styles)][rng.below(3)] += sizes[rng.below(sizes.size)]
  }

  for id, slip in slips {
    (voted, emergency) = (5 + rng.below(100), rng.below(4))
    truth = Ballots { voted, emergency, unused: 197 - voted - emergency }
    parts.push(
      style_text(
        "{id}",
        truth,
        checkins: voted + emergency + truth.provisional + slip[0],
        scanned: voted + slip[1],
        voted: voted + slip[2],
      )
    )
  }

  for incident in ["mixup", "jam"] {
    for _ in 0..rng.below(4) {
      place = if rng.chance(0.5) { " in {rng.below(styles)}" } else { "" }
      parts.push("note: 1 {incident}{place}")
    }
  }

  example_counts(parts)
}

// The time limit is the check. A search that goes through every pair of styles takes minutes.
test "a few slips among thousands of styles are explained in good time" (seed: Int) {
  set_time_limit(30s)
  var rng = random.new(seed)
  office = vote_center_rules(edit rng)
  day = vote_center_counts(edit rng, 3_000)
  for finding in collect(office, day, 5) {
    // All these rules can explain a slip in the box's count.
    failing = office.equations.filter(one => balance.gap(one, day.styles[finding.style]) != 0)
    expect not finding.explanations.is_empty() or failing.any(one => one.label == "Voters")
  }
}

// Here too, the time limit is the check. Each shortage could have passed through any two styles
// that balance, if only the last step weren't ruled out.
test "a trade that a recount rules out isn't tried through every pair of other styles" {
  set_time_limit(30s)
  office = rules_file.parse("""
    {scanner_rules}
    mistake: Misfiled
      too low: voted
      too high in other style: voted
    """)
  boxes = [11] + List.filled(10, 9) + List.filled(3_000, 10)
  styles = List.filled_by(boxes.size, id => "style: {id}\nscanned: 10\nvoted: {boxes[id]}\n")
  day = counts_file.parse(office, styles.join("") + "recount voted in 0: 11")
  expect collect(office, day, 5).map(finding => finding.explanations.size) == List.filled(11, 0)
}

test "slips among thousands of styles are explained in good time after recounts too" (seed: Int) {
  set_time_limit(30s)
  var rng = random.new(seed)
  office = vote_center_rules(edit rng)
  var day = vote_center_counts(edit rng, 3_000)
  agree_some_piles(edit rng, office, edit day)
  _ = collect(office, day, 5)
}
