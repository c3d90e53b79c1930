// Puts styles into a pattern's slots.
//
// Whether a style can play a slot's roles doesn't depend on the other slots, so each slot's styles
// are sifted by themselves. Only the notes are shared, and those are tried once for all the styles
// whose notes are alike. So no time goes on pairs of styles that are in no explanation.
import ./balance { Gaps }
import ./counts { Counts, StyleId }
import ./evidence { Evidence }
import ./explanation { Guess }
import ./patterns { Pattern, SlotGuess }
import ./role { Role, excess_of }
import ./rules { Rules }

// Styles that can all play the same roles, and whose notes would do as much for them.
type Group = List<StyleId>

pub type Casting {
  office: read Rules,
  entered: read Counts,
  styles_by_gaps: Map<Gaps, List<StyleId>>,

  // These are kept, since the same roles come up in many patterns. A slot's gaps needn't be in the
  // key: its roles close them exactly, so slots with the same roles have the same gaps.
  groups_by_roles: Map<List<Role>, List<Group>>,
}

pub fn Casting.new(
  office: Rules,
  entered: Counts,
  take styles_by_gaps: Map<Gaps, List<StyleId>>,
) -> Casting {
  Casting { office, entered, styles_by_gaps, groups_by_roles: Map() }
}

// Adds each of a style's explanations that has this pattern to `found`, unless it has over
// `max_unnoted` mistakes without a note.
pub fn Casting.fill(
  edit self,
  notes: Evidence,
  pattern: Pattern,
  style: StyleId,
  max_unnoted: Int,
  edit found: Set<List<Guess>>,
) {
  own_groups = @sift(notes, [style], pattern.roles(0))
  if own_groups.is_empty() { return }

  var others_roles = List<List<Role>>()
  for slot in 1..pattern.gaps.size {
    roles = pattern.roles(slot)
    if not @groups_by_roles.has(roles) {
      @groups_by_roles[roles] = @sift(notes, @styles_by_gaps[pattern.gaps[slot]], roles)
    }

    others_roles.push(roles)
  }

  options = [own_groups[..]] + others_roles.map(roles => @groups_by_roles[roles][..])
  for chosen in choices(options.map(groups => groups.size)) {
    groups = List.filled_by(options.size, slot => options[slot][chosen[slot]][..])
    if not @are_noted_enough(notes, pattern, groups, max_unnoted) { continue }
    each_cast(groups, [], cast => { found.add(@guesses_for(pattern, cast)) })
  }
}

// Whether styles from these groups leave few enough mistakes without a note. Their notes are alike,
// so any choice of them gives the same answer.
fn Casting.are_noted_enough(
  self,
  notes: Evidence,
  pattern: Pattern,
  groups: [[StyleId]],
  max_unnoted: Int,
) -> Bool {
  cast = first_cast(groups, []) else return false
  notes.fits_notes(@guesses_for(pattern, cast)).count(fits => not fits) <= max_unnoted
}

// Groups those of the styles that can play all these roles.
fn Casting.sift(self, notes: Evidence, styles: [StyleId], roles: [Role]) -> List<Group> {
  excess = excess_of(@office, roles)
  var by_notes = Map<List<Int>, Group>()
  for id in styles {
    style = @entered.styles[id]
    can_play = roles.all(role => {
      role.is_possible_in(@office, style)
        and role.errors(@office).all(error => excess[error.figure] <= style.values[error.figure])
    })

    if can_play { by_notes.get_or_insert(notes.usable(id, roles), []).push(id) }
  }

  by_notes.values()
}

// Every way to choose a position in each of some lists, given their sizes.
fn choices(sizes: [Size]) -> List<List<Size>> {
  var found: List<List<Size>> = [[]]
  for size in sizes {
    found = found.flat_map(chosen => List.filled_by(size, at => chosen + [at]))
  }

  found
}

// A cast has a different style from each slot's group. This visits all that begin with `start`.
fn each_cast(groups: [[StyleId]], start: [StyleId], visit: fn([StyleId])) {
  group = groups.get(start.size) else return visit(start)
  for id in group {
    if not start.has(id) { each_cast(groups, copy start + [id], visit) }
  }
}

fn first_cast(groups: [[StyleId]], start: [StyleId]) -> List<StyleId>? {
  group = groups.get(start.size) else return copy start

  // With as many styles as there are slots, one is left whatever the other slots take.
  for id in group.first_items(groups.size) {
    if not start.has(id) and first_cast(groups, copy start + [id]) is some(cast) { return cast }
  }

  none
}

// The pattern's guesses with the cast's styles in their slots, in the order that they're shown.
fn Casting.guesses_for(self, pattern: Pattern, cast: [StyleId]) -> List<Guess> {
  var guesses = pattern.guesses.map(slotted => @guess_for(slotted, cast))
  guesses.sort_by(guess => guess.sort_key())
  guesses
}

fn Casting.guess_for(self, slotted: SlotGuess, cast: [StyleId]) -> Guess {
  guess = Guess { mistake: slotted.mistake, ballots: slotted.ballots, style: cast[slotted.slot] }
  other_slot = slotted.other_slot else return guess
  other_style = cast[other_slot]
  if other_style < guess.style and @office.mistakes[guess.mistake].is_symmetric() {
    Guess { ..guess, style: other_style, other_style: guess.style }
  } else {
    Guess { ..guess, other_style }
  }
}
