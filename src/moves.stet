// Works out what each known mistake would do to a style's gaps, for the search to try.
import ./balance { Gaps, direction, subtract }
import ./counts { Counts, StyleId }
import ./evidence { Evidence }
import ./role { Role }
import ./rules { Rules }

// A role, and what it does to the gaps. A mistake between two styles makes two moves, since this
// style may be either of them, unless it does the same to both.
pub data Move { role: Role, may_fit_notes: Bool, effect: Gaps, partner_effect: Gaps? }

fn Move.new(office: Rules, role: Role, notes: Evidence) -> Move {
  mistake = office.mistakes[role.mistake]
  partner = Role { ..role, is_other_style: not role.is_other_style }
  Move {
    role,
    may_fit_notes: notes.may_fit(role),
    effect: effect_of(office, role),
    partner_effect: if mistake.has_two_styles() { effect_of(office, partner) } else { none },
  }
}

// How many mistakes without a note this move adds, at the least.
pub fn Move.unnoted(self) -> Int {
  if @may_fit_notes { 0 } else { 1 }
}

pub type Moves { pub readonly all: List<Move>, effects: Set<Gaps> }

// Every move that's possible in any of these styles.
pub fn Moves.new(office: Rules, entered: Counts, styles: [StyleId], notes: Evidence) -> Moves {
  var roles = Set<Role>()
  for mistake, known in office.mistakes {
    for is_other_style in [false, true] {
      if is_other_style and (not known.has_two_styles() or known.is_symmetric()) { continue }
      for id in styles {
        if office.is_ruled_out(mistake, entered.styles[id], is_other_style) { continue }
        for amount in known.amounts {
          ballots = amount.ballots_in(entered.styles[id])
          if ballots == 0 { continue }  // All of an empty pile is no mistake.
          roles.add(Role { mistake, ballots, is_other_style })
        }
      }
    }
  }

  all = roles.map(role => Move.new(office, role, notes))
  Moves { effects: Set.of(all.map(move => move.effect)), all }
}

// Whether at most `count` moves add up to these gaps, whatever they'd do to other styles.
pub fn Moves.can_close(self, gaps: Gaps, count: Int) -> Bool {
  first_open = gaps.find_where(gap => gap != 0) else return true
  if count <= 1 { return count == 1 and @effects.has(gaps) }
  @all.any(move => {
    move.effect[first_open] != 0 and @can_close(subtract(gaps, move.effect), count - 1)
  })
}

fn effect_of(office: Rules, role: Role) -> Gaps {
  errors = role.errors(office)
  office.equations.map(equation => role.ballots * errors.sum(error => direction(equation, error)))
}
