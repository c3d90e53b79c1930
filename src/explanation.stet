// Says what counts as an explanation. The search proposes, and `is_exact` decides.
import ./counts { Count, Counts, StyleId, is_agreed_pile }
import ./rules { FigureId, Rules, Term }

pub const max_mistakes = 3

// A guess that one of the rules' known mistakes happened.
pub data Guess { mistake: Size, ballots: Count, style: StyleId, other_style: StyleId? = none }

// Sorts guesses in the order of the rules' mistakes.
pub type SortKey = (Int, Int, Int, Int)

pub fn Guess.sort_key(self) -> SortKey { (@mistake, @ballots, @style, @other_style else @style) }

pub fn Guess.names(self, style: StyleId) -> Bool { @style == style or @other_style == some(style) }

pub fn Guess.styles(self) -> List<StyleId> {
  if @other_style is some(other) { [@style, other] } else { [@style] }
}

// `fits_notes` says for each guess whether the day's notes cover it.
pub data Explanation { guesses: List<Guess>, fits_notes: List<Bool> }

pub fn Explanation.unnoted(self) -> Int { @fits_notes.count(fits => not fits) }

pub fn Explanation.styles(self) -> List<StyleId> {
  Set.of(@guesses.flat_map(guess => guess.styles())).keys().sorted()
}

// How much too high a guess says that an entered figure is.
spec fn exact_error(office: Rules, guess: Guess, style: StyleId, figure: FigureId) -> Int {
  mistake = office.mistakes.get(guess.mistake) else return 0
  if guess.style == style {
    exact_direction(mistake.errors, figure) * guess.ballots
  } else if guess.other_style == some(style) {
    exact_direction(mistake.other_errors, figure) * guess.ballots
  } else {
    0
  }
}

spec fn exact_direction(errors: [Term], figure: FigureId) -> Int {
  errors.count(error => error.figure == figure and error.sign is :plus)
    - errors.count(error => error.figure == figure and error.sign is :minus)
}

// What a side of an equation would have come to, had the guessed mistakes not been made.
spec fn exact_side_without(
  office: Rules,
  guesses: [Guess],
  style: StyleId,
  values: [Count],
  terms: [Term],
) -> Int {
  terms.sum(term => {
    value = Int(values.get(term.figure) else 0)
      - guesses.sum(guess => exact_error(office, guess, style, term.figure))
    if term.sign is :plus { value } else { -value }
  })
}

// Every equation of the style would have held, had the guessed mistakes not been made.
pub spec fn closes(office: Rules, entered: Counts, guesses: [Guess], style: StyleId) -> Bool {
  entered.styles.get(style) is some(found) and every equation in office.equations {
    exact_side_without(office, guesses, style, found.values, equation.left)
      == exact_side_without(office, guesses, style, found.values, equation.right)
  }
}

// No figure of the style would have been below zero, had the guessed mistakes not been made.
spec fn is_possible(office: Rules, entered: Counts, guesses: [Guess], style: StyleId) -> Bool {
  entered.styles.get(style) is some(found) and every figure, value in found.values {
    value - guesses.sum(guess => exact_error(office, guess, style, figure)) >= 0
  }
}

// The rules list this mistake, with this many ballots and this many styles.
spec fn is_listed(office: Rules, entered: Counts, guess: Guess) -> Bool {
  office.mistakes.get(guess.mistake) is some(mistake)
    and entered.styles.get(guess.style) is some(style)
    and guess.ballots >= 1
    and (guess.other_style is none) == mistake.other_errors.is_empty()
    and guess.other_style != some(guess.style)
    and any amount in mistake.amounts {
      match amount {
        :exactly(ballots) => ballots == guess.ballots
        :all_of(figure) => style.values.get(figure) == some(guess.ballots)
      }
    }
}

// A mistake that does the same to both styles has the earlier style first.
spec fn is_right_way_round(office: Rules, guess: Guess) -> Bool {
  mistake = office.mistakes.get(guess.mistake) else return false
  other = guess.other_style else return true
  guess.style < other
    or (any term in mistake.errors { not mistake.other_errors.has(term) })
    or (any term in mistake.other_errors { not mistake.errors.has(term) })
}

spec fn blames_agreed_pile(office: Rules, entered: Counts, errors: [Term], style: StyleId) -> Bool {
  entered.styles.get(style) is some(found)
    and any term in errors { is_agreed_pile(office, found, term.figure) }
}

// The mistake leaves no agreed pile wrong in either of its styles, unless it survives a recount.
spec fn fits_recounts(office: Rules, entered: Counts, guess: Guess) -> Bool {
  mistake = office.mistakes.get(guess.mistake) else return false
  if mistake.survives_recount { return true }
  if blames_agreed_pile(office, entered, mistake.errors, guess.style) { return false }
  other = guess.other_style else return true
  not blames_agreed_pile(office, entered, mistake.other_errors, other)
}

pub spec fn explains(office: Rules, entered: Counts, guesses: [Guess]) -> Bool {
  1 <= guesses.size <= 3 and every guess in guesses {
    is_listed(office, entered, guess)
      and is_right_way_round(office, guess)
      and fits_recounts(office, entered, guess)
      and closes(office, entered, guesses, guess.style)
      and is_possible(office, entered, guesses, guess.style)
      and (if guess.other_style is some(other) {
        closes(office, entered, guesses, other) and is_possible(office, entered, guesses, other)
      } else {
        true
      })
  }
}

pub fn is_exact(office: Rules, entered: Counts, guesses: [Guess]) -> Bool {
  claim result == explains(office, entered, guesses)

  1 <= guesses.size <= max_mistakes and guesses.all(guess => {
    is_known(office, entered, guess)
      and not is_ruled_out(office, entered, guess)
      and is_settled(office, entered, guesses, guess.style)
      and (guess.other_style is not some(other) or is_settled(office, entered, guesses, other))
  })
}

fn is_known(office: Rules, entered: Counts, guess: Guess) -> Bool {
  claim result == (is_listed(office, entered, guess) and is_right_way_round(office, guess))

  mistake = office.mistakes[guess.mistake]
  if guess.ballots == 0 or guess.other_style == some(guess.style) { return false }
  if mistake.has_two_styles() != (guess.other_style is not none) { return false }
  if guess.other_style is some(other) and other < guess.style and mistake.is_symmetric() {
    return false
  }

  mistake.amounts.any(amount => amount.ballots_in(entered.styles[guess.style]) == guess.ballots)
}

fn is_ruled_out(office: Rules, entered: Counts, guess: Guess) -> Bool {
  claim result == not fits_recounts(office, entered, guess)

  office.is_ruled_out(guess.mistake, entered.styles[guess.style], is_other_style: false)
    or (guess.other_style is some(other)
      and office.is_ruled_out(guess.mistake, entered.styles[other], is_other_style: true))
}

fn is_settled(office: Rules, entered: Counts, guesses: [Guess], style: StyleId) -> Bool {
  is_closed(office, entered, guesses, style)
    and not has_negative_figure(office, entered, guesses, style)
}

fn is_closed(office: Rules, entered: Counts, guesses: [Guess], style: StyleId) -> Bool {
  claim result == closes(office, entered, guesses, style)

  values = entered.styles[style].values
  office.equations.all(equation => {
    side_without(office, guesses, style, values, equation.left)
      == side_without(office, guesses, style, values, equation.right)
  })
}

fn side_without(
  office: Rules,
  guesses: [Guess],
  style: StyleId,
  values: [Count],
  terms: [Term],
) -> Int {
  claim result == exact_side_without(office, guesses, style, values, terms)

  terms.sum(term => {
    value = values[term.figure] - guesses.sum(guess => error(office, guess, style, term.figure))
    if term.sign is :plus { value } else { -value }
  })
}

fn error(office: Rules, guess: Guess, style: StyleId, figure: FigureId) -> Int {
  claim result == exact_error(office, guess, style, figure)

  // A surplus can't leak into a style that the guess doesn't name.
  claim if guess.style != style and guess.other_style != some(style) { result == 0 }

  var direction = 0
  for term in errors_in(office, guess, style) {
    if term.figure == figure {
      direction += if term.sign is :plus { 1 } else { -1 }
    }
  }

  direction * guess.ballots
}

// The figures of one style that a guess says are too high or too low.
pub fn errors_in(office: Rules, guess: Guess, style: StyleId) -> [Term] {
  mistake = office.mistakes[guess.mistake]
  if guess.style == style { return mistake.errors }
  if guess.other_style == some(style) { mistake.other_errors } else { [] }
}

// Whether a figure would have been below zero, had the guessed mistakes not been made. Only their
// net effect counts, since a pile can gain three stray ballots and then be counted as two.
fn has_negative_figure(office: Rules, entered: Counts, guesses: [Guess], style: StyleId) -> Bool {
  claim result == not is_possible(office, entered, guesses, style)

  values = entered.styles[style].values
  for at, suspect in guesses {
    invariant every figure, value in values {
      value >= guesses.sum(guess => exact_error(office, guess, style, figure))
        or every earlier in guesses[..at] { exact_error(office, earlier, style, figure) <= 0 }
    }

    // Only a figure that's said to be too high can end up below zero.
    errors = errors_in(office, suspect, style)
    for position, term in errors {
      invariant every figure, value in values {
        value >= guesses.sum(guess => exact_error(office, guess, style, figure))
          or exact_direction(errors[..position], figure) <= 0
      }

      if term.sign is :minus { continue }
      if values[term.figure] < guesses.sum(guess => error(office, guess, style, term.figure)) {
        return true
      }
    }
  }

  false
}
