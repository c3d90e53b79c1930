// Finds the simplest combinations of known mistakes that would explain a style's gaps.
//
// Some mistake has to account for the first open gap, so only those that affect it are tried. A
// mistake between two styles brings the second style in, and then its gaps have to close too. If
// the gaps close but a figure would have been below zero, some other mistake has to have left that
// figure too low, so those are tried next.
import ./balance
import ./counts { Counts, StyleId }
import ./evidence { Evidence }
import ./explanation { Explanation, Guess, SortKey, max_mistakes }
import ./lookahead { Lookahead, Standing }
import ./moves { Gaps, Move, Moves, is_zero, ruled_out_roles, subtract }
import ./rules { FigureId, Rules }

pub type Search {
  pub readonly office: read Rules,
  pub readonly entered: read Counts,
  gaps: List<Gaps>,
  moves: List<Moves>,
  styles_by_gaps: Map<Gaps, List<StyleId>>,
  notes: Evidence,
  ahead: Lookahead,
}

// The guesses so far, and what they leave of the gaps of each style that's involved.
data Attempt {
  guesses: List<Guess>,
  remaining: Map<StyleId, Gaps>,
  mistakes_left: Int,
  max_unnoted: Int,   // how many mistakes may be without a note, in all
  unnoted_left: Int,  // how many more of them may be moves that no note could fit
}

// Why an attempt isn't an explanation yet.
type Flaw = gap_in(equation: Size) | negative(FigureId)

pub fn Search.new(office: Rules, entered: Counts) -> Search {
  gaps = entered.styles.map(style => office.equations.map(equation => balance.gap(equation, style)))
  var styles_by_gaps = Map<Gaps, List<StyleId>>()
  for style, its_gaps in gaps { styles_by_gaps.get_or_insert(its_gaps, []).push(style) }

  var noted = List.filled(office.figures.size, 0)
  for note in entered.notes { noted[note.incident] += note.ballots }

  moves = entered.styles.map(style => Moves.new(office, style, noted))
  partners =
    styles_by_gaps.map((its_gaps, styles) => (its_gaps, ruled_out_roles(office, entered, styles)))
  ahead = Lookahead.new(moves, Map.of_pairs(partners))
  notes = Evidence.new(office, entered)
  Search { office, entered, gaps, moves, styles_by_gaps, notes, ahead }
}

// Returns the explanations of a style that has gaps, likeliest first.
pub fn Search.explain(self, style: StyleId) -> List<Explanation> {
  require not is_zero(@gaps[style])
  claim every found in result {
    explanation.explains(@office, @entered, found.guesses)
      and found.guesses.any(guess => guess.names(style))
  }

  ranked = @simplest(style).sorted_by(found => @rank(found))
  for found in ranked {
    if not explanation.is_exact(@office, @entered, found.guesses)
        or not found.guesses.any(guess => guess.names(style)) {
      panic("the search proposed an explanation that fails its check")
    }
  }

  ranked
}

// Keeps a longer explanation only if it has fewer unnoted mistakes than every shorter one.
// Otherwise each real suspect would come with hundreds of roundabout ways to the same gaps.
fn Search.simplest(self, style: StyleId) -> List<Explanation> {
  var kept = List<Explanation>()
  for size in 1..=max_mistakes {
    max_unnoted = kept.map(found => found.unnoted() - 1).min() else size
    if max_unnoted < 0 { break }

    var proposed = Set<List<Guess>>()
    remaining = Map.of_pairs([(style, @gaps[style])])
    start = Attempt {
      guesses: [],
      remaining,
      mistakes_left: size,
      max_unnoted,
      unnoted_left: max_unnoted,
    }

    @extend(start, edit proposed)
    for guesses in proposed {
      found = Explanation { guesses, fits_notes: @notes.fits_notes(guesses) }
      if found.unnoted() <= max_unnoted { kept.push(found) }
    }
  }

  kept
}

// The fewest unnoted mistakes come first, then the fewest mistakes, then the most styles settled,
// and then the order of the rules decides.
fn Search.rank(self, found: Explanation) -> (Int, Int, Int, List<SortKey>) {
  settled = found.styles().count(style => not is_zero(@gaps[style]))
  (found.unnoted(), found.guesses.size, -settled, found.guesses.map(guess => guess.sort_key()))
}

// Adds every way to finish an attempt to `found`.
fn Search.extend(self, attempt: Attempt, edit found: Set<List<Guess>>) {
  (style, flaw) = @first_flaw(attempt) else {
    found.add(attempt.guesses.sorted_by(guess => guess.sort_key()))
    return
  }

  if attempt.mistakes_left == 0 { return }

  gaps = @remaining_gaps(attempt, style)
  for move in @moves[style].all {
    unnoted_left = attempt.unnoted_left - move.unnoted()
    if not @may_mend(move, flaw) or unnoted_left < 0 { continue }
    rest = subtract(gaps, move.effect)
    if not @moves[style].can_close(rest, attempt.mistakes_left - 1) { continue }

    var next = Attempt { ..attempt, mistakes_left: attempt.mistakes_left - 1, unnoted_left }
    next.remaining[style] = rest
    if move.partner_effect is none {
      next.guesses.push(Guess { mistake: move.mistake, ballots: move.ballots, style })
      @extend(next, edit found)
    } else {
      @extend_to_partners(next, style, move, edit found)
    }
  }
}

fn Search.first_flaw(self, attempt: Attempt) -> (StyleId, Flaw)? {
  for style, gaps in attempt.remaining {
    if gaps.find_where(gap => gap != 0) is some(equation) { return (style, :gap_in(equation)) }
  }

  for style, _ in attempt.remaining {
    if explanation.negative_figure(@office, @entered, attempt.guesses, style) is some(figure) {
      return (style, :negative(figure))
    }
  }

  none
}

fn Search.may_mend(self, move: Move, flaw: Flaw) -> Bool {
  match flaw {
    :gap_in(equation) => move.effect[equation] != 0
    :negative(figure) => {
      errors = @office.mistakes[move.mistake].errors_as(move.is_other_style)
      errors.any(error => error.figure == figure and error.sign is :minus)
    }
  }
}

// Tries each second style for a move whose effect on `style` is already in the attempt.
fn Search.extend_to_partners(
  self,
  attempt: Attempt,
  style: StyleId,
  move: Move,
  edit found: Set<List<Guess>>,
) {
  effect = move.partner_effect else panic("the move is between two styles")
  is_symmetric = @office.mistakes[move.mistake].is_symmetric()
  for partner in attempt.remaining.keys() + @new_partners(attempt, style, move, effect) {
    if partner == style { continue }
    if @office.is_ruled_out(move.mistake, @entered.styles[partner], not move.is_other_style) {
      continue
    }

    rest = subtract(@remaining_gaps(attempt, partner), effect)
    if not @moves[partner].can_close(rest, attempt.mistakes_left) { continue }

    is_partner_first = if is_symmetric { partner < style } else { move.is_other_style }
    (first, second) = if is_partner_first { (partner, style) } else { (style, partner) }
    var next = attempt
    next.remaining[partner] = rest
    next.guesses.push(Guess {
      mistake: move.mistake,
      ballots: move.ballots,
      style: first,
      other_style: second,
    })

    @extend(next, edit found)
  }
}

// The styles that are worth bringing into an attempt. Trying them all would take a vote center
// minutes, since each would go on to try them all again.
fn Search.new_partners(
  self,
  attempt: Attempt,
  style: StyleId,
  move: Move,
  effect: Gaps,
) -> List<StyleId> {
  var partners = List<StyleId>()
  if @needs_partners_note(attempt, style, move) {
    partners = @notes.styles_with_notes(move.mistake)
      .filter(partner => @might_finish(attempt, move, @gaps[partner], effect))
  } else {
    for gaps, styles in @styles_by_gaps {
      if @might_finish(attempt, move, gaps, effect) { partners += styles }
    }
  }

  partners.filter(partner => not attempt.remaining.has(partner))
}

// Whether too many mistakes would be without a note, unless the move's second style has one.
fn Search.needs_partners_note(self, attempt: Attempt, style: StyleId, move: Move) -> Bool {
  guesses = attempt.guesses + [Guess { mistake: move.mistake, ballots: move.ballots, style }]
  @notes.fits_notes(guesses).count(fits => not fits) > attempt.max_unnoted
}

fn Search.might_finish(
  self,
  attempt: Attempt,
  move: Move,
  partners_gaps: Gaps,
  effect: Gaps,
) -> Bool {
  partner = @ahead.standing(partners_gaps, subtract(partners_gaps, effect))
  if partner.ruled_out.has(move.partner_role()) { return false }

  styles = attempt.remaining.map((style, gaps) => @ahead.standing(@gaps[style], gaps))
  @ahead.might_close(styles + [partner], attempt.mistakes_left, attempt.unnoted_left)
}

fn Search.remaining_gaps(self, attempt: Attempt, style: StyleId) -> read Gaps {
  attempt.remaining.get(style) else @gaps[style]
}
