// Compares the search with a slow model that tries every combination, on made-up rules and counts.
// The model shares only the data types with the program.
import random { Rng }
import ./counts { Counts, Note, Style }
import ./explanation { Guess }
import ./rules { Equation, Figure, Mistake, Rules, Sign, Term }
import ./search { Search }

const figure_count = 4

fn random_terms(edit rng: Rng, count: Size) -> List<Term> {
  var terms = List<Term>()
  for figure in rng.sample(List.filled_by(figure_count, id => id), count) {
    sign: Sign = if rng.chance(0.5) { :plus } else { :minus }
    terms.push(Term { sign, figure })
  }

  terms
}

fn random_rules(edit rng: Rng) -> Rules {
  var office = Rules {}
  for id in 0..figure_count {
    office.figures.push(Figure { kind: :pile, name: "f{id}", label: "" })
  }

  for _ in 0..1 + rng.below(3) {
    terms = random_terms(edit rng, 2 + rng.below(2))
    office.equations.push(Equation { label: "", left: terms[..1], right: terms[1..] })
  }

  for _ in 0..2 + rng.below(3) {
    var mistake = Mistake { label: "", errors: random_terms(edit rng, 1 + rng.below(2)) }
    mistake.amounts.push(:exactly(1))
    if rng.chance(0.6) { mistake.incident = rng.below(2) }
    match rng.below(5) {
      0 | 1 => mistake.other_errors = random_terms(edit rng, 1)
      2 => mistake.amounts.push(:all_of(rng.below(figure_count)))
      3 => mistake.amounts.push(:exactly(2))
      else => {}
    }

    office.mistakes.push(mistake)
  }

  office
}

// The counts are tiny, so that gaps often match and piles are often too small to blame.
fn random_counts(edit rng: Rng) -> Counts {
  var entered = Counts {}
  for id in 0..1 + rng.below(4) {
    var style = Style { name: "{id}", values: [] }
    for _ in 0..figure_count { style.values.push(rng.below(3)) }
    entered.styles.push(style)
  }

  for _ in 0..rng.below(4) {
    var note = Note { incident: rng.below(2), ballots: 1 + rng.below(2), style: none, text: "" }
    if rng.chance(0.5) { note.style = rng.below(entered.styles.size) }
    entered.notes.push(note)
  }

  entered
}

fn every_guess(office: Rules, entered: Counts) -> List<Guess> {
  var guesses = List<Guess>()
  for mistake, known in office.mistakes {
    for ballots in 1..=2 {
      for style, found in entered.styles {
        is_listed = known.amounts.any(amount => match amount {
          :exactly(count) => count == ballots
          :all_of(figure) => found.values[figure] == ballots
        })

        if not is_listed { continue }
        if known.other_errors.is_empty() {
          guesses.push(Guess { mistake, ballots, style })
          continue
        }

        for other_style in 0..entered.styles.size {
          if other_style != style { guesses.push(Guess { mistake, ballots, style, other_style }) }
        }
      }
    }
  }

  guesses
}

fn every_combination(guesses: [Guess]) -> List<List<Guess>> {
  var combinations = List<List<Guess>>()
  for a in 0..guesses.size {
    combinations.push([guesses[a]])
    for b in a..guesses.size {
      combinations.push([guesses[a], guesses[b]])
      for c in b..guesses.size { combinations.push([guesses[a], guesses[b], guesses[c]]) }
    }
  }

  combinations
}

fn involves(guesses: [Guess], style: Size) -> Bool {
  guesses.any(guess => guess.style == style or guess.other_style == some(style))
}

fn add_up(terms: [Term], values: [Int]) -> Int {
  terms.sum(term => if term.sign is :plus { values[term.figure] } else { -values[term.figure] })
}

// Undoes the mistakes in a copy of a style's figures, and sees whether that balances.
fn balances_without(office: Rules, entered: Counts, guesses: [Guess], style: Size) -> Bool {
  var values: List<Int> = entered.styles[style].values.map(value => Int(value))
  var errors = List<(Term, Int)>()
  for guess in guesses {
    known = office.mistakes[guess.mistake]
    if guess.style == style {
      errors += known.errors.map(term => (term, Int(guess.ballots)))
    }

    if guess.other_style == some(style) {
      errors += known.other_errors.map(term => (term, Int(guess.ballots)))
    }
  }

  for (term, ballots) in errors {
    values[term.figure] += if term.sign is :plus { -ballots } else { ballots }
  }

  if values.any(value => value < 0) { return false }
  office.equations.all(equation => add_up(equation.left, values) == add_up(equation.right, values))
}

// The fewest guesses that are left without notes, over every way of handing out the noted ballots
// one at a time. `needs` has the ballots that each guess still lacks.
fn fewest_unnoted(office: Rules, notes: [Note], guesses: [Guess], needs: [Int]) -> Int {
  note = notes.first() else return needs.count(need => need > 0)
  var best = fewest_unnoted(office, notes[1..], guesses, needs)
  for at, guess in guesses {
    if note.ballots == 0 or needs[at] == 0 { continue }
    if office.mistakes[guess.mistake].incident != some(note.incident) { continue }
    if note.style is some(style) and not involves([guess], style) { continue }

    var notes_left = copy notes, needs_left = copy needs
    notes_left[0].ballots -= 1
    needs_left[at] -= 1
    best = min(best, fewest_unnoted(office, notes_left, guesses, needs_left))
  }

  best
}

// An explanation, and how many of its mistakes have no note.
data Scored { guesses: List<Guess>, unnoted: Int }

// Returns the length of each explanation that was compared.
fn compare_with_model(seed: Int) -> List<Int> {
  var rng = random.new(seed), lengths = List<Int>()
  office = random_rules(edit rng)
  entered = random_counts(edit rng)
  styles = List.filled_by(entered.styles.size, id => id)
  exact = every_combination(every_guess(office, entered)).filter(guesses => {
    styles.all(id => not involves(guesses, id) or balances_without(office, entered, guesses, id))
  })

  searcher = Search.new(office, entered)
  for style in styles {
    if balances_without(office, entered, [], style) { continue }
    candidates = exact.filter(guesses => involves(guesses, style)).map(guesses => {
      needs = guesses.map(guess => Int(guess.ballots))
      Scored { guesses, unnoted: fewest_unnoted(office, entered.notes, guesses, needs) }
    })

    expected = candidates.filter(one => {
      not candidates.any(
        other => other.guesses.size < one.guesses.size and other.unnoted <= one.unnoted
      )
    })

    found =
      searcher.explain(style).map(one => Scored { guesses: one.guesses, unnoted: one.unnoted() })
    expect found.size == expected.size
    expect Set.of(found) == Set.of(expected)
    expect found.map(one => (one.unnoted, one.guesses.size)).is_sorted()
    lengths += found.map(one => Int(one.guesses.size))
  }

  lengths
}

test "the search finds what the model finds" (seed: Int) { _ = compare_with_model(seed) }

test "the made-up cases reach explanations of every length" {
  var lengths = List<Int>()
  for seed in 0..2_000 { lengths += compare_with_model(seed) }
  for length in 1..=3 {
    expect lengths.count(each_length => each_length == length) >= 50
  }
}
