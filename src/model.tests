// Compares the search with a slow model that tries every combination, on made-up rules and counts.
// The model shares only the data types with the program.
import random
import ./counts { Counts, Note }
import ./counts_file
import ./explanation { Guess }
import ./made_up { random_counts, random_rules }
import ./rules { Rules, Term }
import ./rules_file
import ./sample_rules { scanner_rules }
import ./search { Search }

fn every_guess(office: Rules, entered: Counts) -> List<Guess> {
  var guesses = List<Guess>()
  for mistake, known in office.mistakes {
    for ballots in 1..=6 {
      for style, found in entered.styles {
        is_listed = known.amounts.any(amount => match amount {
          :exactly(count) => count == ballots
          :all_of(figure) => found.values[figure] == ballots
        })

        if not is_listed { continue }
        if known.other_errors.is_empty() {
          guesses.push(Guess { mistake, ballots, style })
          continue
        }

        // If the two ways round are one, the earlier style comes first.
        start = if Set.of(known.errors) == Set.of(known.other_errors) { style } else { 0 }
        for other_style in start..entered.styles.size {
          if other_style != style { guesses.push(Guess { mistake, ballots, style, other_style }) }
        }
      }
    }
  }

  guesses
}

fn is_ruled_out(office: Rules, entered: Counts, guess: Guess) -> Bool {
  known = office.mistakes[guess.mistake]
  var wrong = known.errors.map(term => (guess.style, term.figure))
  if guess.other_style is some(other) {
    wrong += known.other_errors.map(term => (other, term.figure))
  }

  not known.survives_recount
    and wrong.any(((style, figure)) => made_up.is_agreed(entered.styles[style], figure))
}

fn every_combination(guesses: [Guess]) -> List<List<Guess>> {
  var combinations = List<List<Guess>>()
  for a in 0..guesses.size {
    combinations.push([guesses[a]])
    for b in a..guesses.size {
      combinations.push([guesses[a], guesses[b]])
      for c in b..guesses.size { combinations.push([guesses[a], guesses[b], guesses[c]]) }
    }
  }

  combinations
}

fn involves(guesses: [Guess], style: Size) -> Bool {
  guesses.any(guess => guess.style == style or guess.other_style == some(style))
}

fn add_up(terms: [Term], values: [Int]) -> Int {
  terms.sum(term => if term.sign is :plus { values[term.figure] } else { -values[term.figure] })
}

// Undoes the mistakes in a copy of a style's figures, and sees whether that balances.
fn balances_without(office: Rules, entered: Counts, guesses: [Guess], style: Size) -> Bool {
  var values: List<Int> = entered.styles[style].values.map(value => Int(value))
  var errors = List<(Term, Int)>()
  for guess in guesses {
    known = office.mistakes[guess.mistake]
    if guess.style == style {
      errors += known.errors.map(term => (term, Int(guess.ballots)))
    }

    if guess.other_style == some(style) {
      errors += known.other_errors.map(term => (term, Int(guess.ballots)))
    }
  }

  for (term, ballots) in errors {
    values[term.figure] += if term.sign is :plus { -ballots } else { ballots }
  }

  if values.any(value => value < 0) { return false }
  office.equations.all(equation => add_up(equation.left, values) == add_up(equation.right, values))
}

// The fewest guesses that are left without notes, over every way of handing out the noted ballots
// one at a time. `needs` has the ballots that each guess still lacks.
fn fewest_unnoted(office: Rules, notes: [Note], guesses: [Guess], needs: [Int]) -> Int {
  note = notes.first() else return needs.count(need => need > 0)
  var best = fewest_unnoted(office, notes[1..], guesses, needs)
  for at, guess in guesses {
    if note.ballots == 0 or needs[at] == 0 { continue }
    if office.mistakes[guess.mistake].incident != some(note.incident) { continue }
    if note.style is some(style) and not involves([guess], style) { continue }

    var notes_left = copy notes, needs_left = copy needs
    notes_left[0].ballots -= 1
    needs_left[at] -= 1
    best = min(best, fewest_unnoted(office, notes_left, guesses, needs_left))
  }

  best
}

// An explanation, and how many of its mistakes have no note.
data Scored { guesses: List<Guess>, unnoted: Int }

// The order that NOTES.md gives for explanations.
fn rank(
  office: Rules,
  entered: Counts,
  one: Scored,
) -> (Int, Int, Int, List<(Int, Int, Int, Int)>) {
  settled = List.filled_by(entered.styles.size, id => id).count(id => {
    involves(one.guesses, id) and not balances_without(office, entered, [], id)
  })

  in_rules = one.guesses.map(guess => {
    (Int(guess.mistake), Int(guess.ballots), Int(guess.style), Int(guess.other_style else 0))
  })

  (one.unnoted, one.guesses.size, -settled, in_rules)
}

// Returns the explanations that were compared.
fn compare_with_model(office: Rules, entered: Counts) -> List<List<Guess>> {
  var compared = List<List<Guess>>()
  styles = List.filled_by(entered.styles.size, id => id)
  allowed = every_guess(office, entered).filter(guess => not is_ruled_out(office, entered, guess))
  exact = every_combination(allowed).filter(guesses => {
    styles.all(id => not involves(guesses, id) or balances_without(office, entered, guesses, id))
  })

  var searcher = Search.new(office, entered)
  for style in styles {
    if balances_without(office, entered, [], style) { continue }
    candidates = exact.filter(guesses => involves(guesses, style)).map(guesses => {
      needs = guesses.map(guess => Int(guess.ballots))
      Scored { guesses, unnoted: fewest_unnoted(office, entered.notes, guesses, needs) }
    })

    expected = candidates.filter(one => {
      not candidates.any(
        other => other.guesses.size < one.guesses.size and other.unnoted <= one.unnoted
      )
    })

    found =
      searcher.explain(style).map(one => Scored { guesses: one.guesses, unnoted: one.unnoted() })
    expect found == expected.sorted_by(one => rank(office, entered, one))
    compared += found.map(one => one.guesses)
  }

  compared
}

test "the search finds what the model finds, in the same order" (seed: Int) {
  var rng = random.new(seed)
  office = random_rules(edit rng)
  _ = compare_with_model(office, random_counts(edit rng))
}

test "the made-up cases reach explanations of every length" {
  var lengths = List<Int>()
  for seed in 0..2_000 {
    var rng = random.new(seed)
    office = random_rules(edit rng)
    lengths += compare_with_model(office, random_counts(edit rng)).map(guesses => Int(guesses.size))
  }

  for length in 1..=3 {
    expect lengths.count(each_length => each_length == length) >= 50
  }
}

// Returns the explanations that have the mirrored mistake.
fn compare_with_mirrored(seed: Int) -> List<List<Guess>> {
  var rng = random.new(seed)
  var office = random_rules(edit rng)
  made_up.mirror(edit rng, edit office.mistakes[0])
  compare_with_model(office, random_counts(edit rng))
    .filter(guesses => guesses.any(guess => guess.mistake == 0))
}

test "a mistake is offered one way round just if it does the same to both styles" (seed: Int) {
  _ = compare_with_mirrored(seed)
}

test "the mirrored mistakes reach explanations of every length" {
  found = List.filled_by(1_000, seed => seed).flat_map(seed => compare_with_mirrored(seed))
  for length in 1..=3 { expect found.count(guesses => guesses.size == length) >= 50 }
}

// Returns the explanations that the recounts took away, and those that they brought to light.
fn compare_after_recounts(seed: Int) -> (List<List<Guess>>, List<List<Guess>>) {
  var rng = random.new(seed)
  var office = random_rules(edit rng), entered = random_counts(edit rng)
  if rng.chance(0.3) { made_up.mirror(edit rng, edit office.mistakes[0]) }
  before = compare_with_model(office, entered)
  made_up.add_recounts(edit rng, edit office, edit entered)
  after = compare_with_model(office, entered)
  (before.filter(one => not after.has(one)), after.filter(one => not before.has(one)))
}

test "after recounts, the search finds what the mistakes that are left explain" (seed: Int) {
  _ = compare_after_recounts(seed)
}

test "the made-up recounts both take explanations away and bring others to light" {
  set_time_limit(120s)
  changes = List.filled_by(6_000, seed => compare_after_recounts(seed))
  expect changes.count(((gone, _)) => not gone.is_empty()) >= 100
  expect changes.count(((_, new)) => not new.is_empty()) >= 30
}

// The styles have few different gaps, so it's mostly their notes that set them apart. Returns the
// explanations that were compared.
fn compare_with_many_notes(seed: Int) -> List<List<Guess>> {
  office = rules_file.parse("""
    {scanner_rules}
    incident jam: Scanner jammed
    mistake: Misfiled
      too low: voted
      too high in other style: voted
      fits note: jam
    mistake: Scanned twice
      too high: scanned
      ballots: 1, 2
      fits note: jam
    """)
  var rng = random.new(seed), text = ""
  if rng.chance(0.2) { text.add("note: 1 jam\n") }
  for id in 0..4 {
    text.add("style: {id}\nscanned: 3\nvoted: {[1, 2, 3, 3, 3, 4][rng.below(6)]}\n")
    if rng.chance(0.6) { text.add("note: {1 + rng.below(4)} jam in {id}\n") }
  }

  compare_with_model(office, counts_file.parse(office, text))
}

test "styles with the same gaps are told apart by their notes" (seed: Int) {
  _ = compare_with_many_notes(seed)
}

test "the days with many notes reach explanations of every length" {
  set_time_limit(120s)
  found = List.filled_by(300, seed => seed).flat_map(seed => compare_with_many_notes(seed))
  for length in 1..=3 { expect found.count(guesses => guesses.size == length) >= 50 }
}
