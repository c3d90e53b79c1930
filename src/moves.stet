// Works out what each known mistake would do to a style's gaps, for the search to try.
import ./counts { Count, Counts, Style, StyleId }
import ./rules { Equation, Rules, Term }

// A number for each of the rules' equations: its left side less its right.
pub type Gaps = List<Int>

pub fn is_zero(gaps: [Int]) -> Bool { gaps.all(gap => gap == 0) }

pub fn subtract(gaps: [Int], effect: [Int]) -> Gaps {
  List.filled_by(gaps.size, at => gaps[at] - effect[at])
}

// A mistake of a certain size, as one style sees it. A mistake between two styles makes two moves,
// since this style may be either of them, unless it does the same to both.
pub data Move {
  mistake: Size,
  ballots: Count,
  may_fit_notes: Bool,
  effect: Gaps,
  partner_effect: Gaps? = none,
  is_other_style: Bool = false,
}

// The part that a style plays in a mistake.
pub data Role { mistake: Size, is_other_style: Bool }

pub fn Move.role(self) -> Role { Role { mistake: @mistake, is_other_style: @is_other_style } }

pub fn Move.partner_role(self) -> Role { Role { ..@role(), is_other_style: not @is_other_style } }

// The roles that recounts have ruled out for every one of these styles.
pub fn ruled_out_roles(office: Rules, entered: Counts, styles: [StyleId]) -> List<Role> {
  var roles = List<Role>()
  for mistake in 0..office.mistakes.size {
    for is_other_style in [false, true] {
      if styles.all(id => office.is_ruled_out(mistake, entered.styles[id], is_other_style)) {
        roles.push(Role { mistake, is_other_style })
      }
    }
  }

  roles
}

// How many mistakes without a note this move adds, at the least.
pub fn Move.unnoted(self) -> Int {
  if @may_fit_notes { 0 } else { 1 }
}

pub type Moves { pub readonly all: List<Move>, effects: Set<Gaps> }

// Leaves out the moves that the style's own recounts rule out. `noted` has the number of ballots in
// the whole day's notes of each incident.
pub fn Moves.new(office: Rules, style: Style, noted: [Int]) -> Moves {
  var all = List<Move>()
  for id, mistake in office.mistakes {
    for ballots in Set.of(mistake.amounts.map(amount => amount.ballots_in(style))) {
      if ballots == 0 { continue }  // All of an empty pile is no mistake.
      effect = effect_of(office, mistake.errors, ballots)
      may_fit_notes = mistake.incident is some(incident) and ballots <= noted[incident]
      move = Move { mistake: id, ballots, may_fit_notes, effect }
      if mistake.has_two_styles() {
        other = effect_of(office, mistake.other_errors, ballots)
        all.push(Move { ..move, partner_effect: other })
        if not mistake.is_symmetric() {
          all.push(Move { ..move, effect: other, partner_effect: effect, is_other_style: true })
        }
      } else {
        all.push(move)
      }
    }
  }

  all.retain(move => not office.is_ruled_out(move.mistake, style, move.is_other_style))
  Moves.of(all)
}

// Every move that any of the styles has.
pub fn Moves.union(by_style: [Moves]) -> Moves {
  var all = Set<Move>()
  for one in by_style { all.extend(one.all) }
  Moves.of(all.keys())
}

fn Moves.of(take all: List<Move>) -> Moves {
  Moves { effects: Set.of(all.map(move => move.effect)), all }
}

// Whether at most `count` moves add up to these gaps, whatever they'd do to other styles.
pub fn Moves.can_close(self, gaps: Gaps, count: Int) -> Bool {
  first_open = gaps.find_where(gap => gap != 0) else return true
  if count <= 1 { return count == 1 and @effects.has(gaps) }
  @all.any(move => {
    move.effect[first_open] != 0 and @can_close(subtract(gaps, move.effect), count - 1)
  })
}

fn effect_of(office: Rules, errors: [Term], ballots: Count) -> Gaps {
  office.equations.map(equation => ballots * errors.sum(error => direction(equation, error)))
}

// How an equation's gap changes when a figure is wrong by one ballot.
pub fn direction(equation: Equation, error: Term) -> Int {
  weight(equation.left, error) - weight(equation.right, error)
}

fn weight(side: [Term], error: Term) -> Int {
  term = side.first_where(term => term.figure == error.figure) else return 0
  if term.sign == error.sign { 1 } else { -1 }
}
