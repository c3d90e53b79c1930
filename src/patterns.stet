// Finds the combinations of mistakes that would close a style's gaps, without yet saying which
// other styles they involve. A vote center has thousands of styles, but few different gaps.
//
// Some mistake has to account for the first open gap, so only those that affect it are tried. A
// mistake between two styles brings a second style in, and then its gaps have to close too. If the
// gaps close but a figure would have been below zero, some other mistake has to have left that
// figure too low, so those are tried next.
import ./balance { Gaps, is_zero, subtract }
import ./counts { Count }
import ./moves { Move, Moves }
import ./role { Role, excess_of }
import ./rules { Rules }

// Stands for one of a pattern's styles. Slot 0 is the style that's being explained.
pub type Slot = Size

// A guess whose styles haven't been chosen yet.
pub data SlotGuess { mistake: Size, ballots: Count, slot: Slot, other_slot: Slot? }

fn SlotGuess.new(role: Role, slot: Slot, other_slot: Slot?) -> SlotGuess {
  SlotGuess { mistake: role.mistake, ballots: role.ballots, slot, other_slot }
}

// Any order would do. It's only there so that the same guesses make the same pattern.
fn SlotGuess.sort_key(self) -> (Int, Int, Int, Int) {
  (@mistake, @ballots, @slot, @other_slot else @slot)
}

// `gaps` has those of each slot's style. In a finished pattern, the guesses close them exactly.
pub data Pattern { guesses: List<SlotGuess>, gaps: List<Gaps> }

pub fn Pattern.roles(self, slot: Slot) -> List<Role> {
  @guesses.filter(guess => guess.slot == slot or guess.other_slot == some(slot)).map(guess => {
    Role { mistake: guess.mistake, ballots: guess.ballots, is_other_style: guess.slot != slot }
  })
}

// `gaps` and `moves` are those of the style that's being explained.
pub data Finder {
  office: read Rules,
  gaps: read Gaps,
  moves: Moves,
  moves_by_gaps: read Map<Gaps, Moves>,
}

// The pattern so far, and what it leaves of each slot's gaps.
data Attempt {
  pattern: Pattern,
  remaining: List<Gaps>,
  mistakes_left: Int,
  unnoted_left: Int,  // how many more of them may be moves that no note could fit
}

// The patterns of `size` mistakes. Every explanation of that size has one of them, unless it has
// over `max_unnoted` mistakes without a note, or some of its mistakes explain the gaps alone.
pub fn Finder.find(self, size: Int, max_unnoted: Int) -> Set<Pattern> {
  var found = Set<Pattern>()
  start = Attempt {
    pattern: Pattern { guesses: [], gaps: [@gaps] },
    remaining: [@gaps],
    mistakes_left: size,
    unnoted_left: max_unnoted,
  }

  @extend(start, edit found)
  found
}

// Adds every way to finish an attempt to `found`.
fn Finder.extend(self, attempt: Attempt, edit found: Set<Pattern>) {
  if not @might_close(attempt) { return }
  if attempt.mistakes_left == 0 {
    guesses = attempt.pattern.guesses.sorted_by(guess => guess.sort_key())
    found.add(Pattern { ..attempt.pattern, guesses })
    return
  }

  for slot, gaps in attempt.remaining {
    equation = gaps.find_where(gap => gap != 0) else continue
    for move in @moves_in(attempt, slot).all {
      if move.effect[equation] != 0 { @try_move(attempt, slot, move, edit found) }
    }

    return
  }

  // The gaps are closed, but any figure that's said to be too high could have been below zero.
  for slot in 0..attempt.remaining.size {
    excess = excess_of(@office, attempt.pattern.roles(slot))
    for move in @moves_in(attempt, slot).all {
      if move.role.errors(@office).any(error => error.sign is :minus and excess[error.figure] > 0) {
        @try_move(attempt, slot, move, edit found)
      }
    }
  }
}

fn Finder.try_move(self, attempt: Attempt, slot: Slot, move: Move, edit found: Set<Pattern>) {
  unnoted_left = attempt.unnoted_left - move.unnoted()
  if unnoted_left < 0 { return }
  rest = subtract(attempt.remaining[slot], move.effect)
  if not @moves_in(attempt, slot).can_close(rest, attempt.mistakes_left - 1) { return }

  var next = Attempt { ..attempt, mistakes_left: attempt.mistakes_left - 1, unnoted_left }
  next.remaining[slot] = rest
  effect = move.partner_effect else {
    next.pattern.guesses.push(SlotGuess.new(move.role, slot, none))
    @extend(next, edit found)
    return
  }

  for partner in 0..next.remaining.size {
    if partner != slot { @extend(traded(copy next, slot, partner, move), edit found) }
  }

  for gaps in @new_partners(next, effect) {
    var wider = next
    wider.pattern.gaps.push(gaps)
    wider.remaining.push(gaps)
    @extend(traded(wider, slot, next.remaining.size, move), edit found)
  }
}

// The gaps that a style could have, if a move with this effect on it brings it into the attempt.
fn Finder.new_partners(self, attempt: Attempt, effect: Gaps) -> List<Gaps> {
  if not @might_close(attempt) { return [] }

  // If the other slots need all the mistakes that are left, this move alone has to close its gaps.
  if attempt.open_slots() == 2 * attempt.mistakes_left {
    return if @moves_by_gaps.has(effect) { [effect] } else { [] }
  }

  var partners = List<Gaps>()
  for gaps, its_moves in @moves_by_gaps {
    if its_moves.can_close(subtract(gaps, effect), attempt.mistakes_left) { partners.push(gaps) }
  }

  partners
}

// Finishes a move between two slots, whose effect on `slot` is already in the attempt.
fn traded(take attempt: Attempt, slot: Slot, partner: Slot, move: Move) -> Attempt {
  effect = move.partner_effect else panic("the move is between two styles")
  attempt.remaining[partner] = subtract(attempt.remaining[partner], effect)
  (first, second) = if move.role.is_other_style { (partner, slot) } else { (slot, partner) }
  attempt.pattern.guesses.push(SlotGuess.new(move.role, first, second))
  attempt
}

fn Finder.might_close(self, attempt: Attempt) -> Bool {
  // A mistake closes two styles at most.
  if attempt.open_slots() > 2 * attempt.mistakes_left { return false }

  for slot, gaps in attempt.remaining {
    if not @moves_in(attempt, slot).can_close(gaps, attempt.mistakes_left) { return false }
  }

  true
}

fn Attempt.open_slots(self) -> Int { @remaining.count(gaps => not is_zero(gaps)) }

fn Finder.moves_in(self, attempt: Attempt, slot: Slot) -> read Moves {
  if slot == 0 { @moves } else { @moves_by_gaps[attempt.pattern.gaps[slot]] }
}
