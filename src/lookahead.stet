// Tells the search which second styles aren't worth trying. A vote center has thousands of styles
// but few different gaps, so this looks only at gaps. It errs on the hopeful side, by letting any
// style make any other's moves and use any note.
import ./moves { Gaps, Move, Moves, is_zero, subtract }

// `partners` has the gaps that a style might have when a mistake brings it in.
pub type Lookahead { moves: Moves, partners: Set<Gaps> }

pub fn Lookahead.new(moves_by_style: [Moves], gaps_by_style: [Gaps], equations: Size) -> Lookahead {
  var partners = Set.of(gaps_by_style)
  partners.add(List.filled(equations, 0))  // A style can be brought in again after it's closed.
  Lookahead { moves: Moves.union(moves_by_style), partners }
}

// Whether `count` moves might close all these styles' gaps, and those of each style that they bring
// in. At most `unnoted` of them can be moves that no note could fit.
pub fn Lookahead.might_close(self, styles: [Gaps], count: Int, unnoted: Int) -> Bool {
  if unnoted < 0 { return false }

  open = styles.filter(gaps => not is_zero(gaps))
  if open.is_empty() { return true }

  // A mistake closes two styles at most.
  if open.size > 2 * count or not open.all(gaps => @moves.can_close(gaps, count)) { return false }

  equation = open[0].find_where(gap => gap != 0) else panic("an open style has a gap")
  @moves.all.any(
    move => move.effect[equation] != 0 and @might_start_with(move, open, count, unnoted)
  )
}

// The move is made in the first of the styles.
fn Lookahead.might_start_with(self, move: Move, open: [Gaps], count: Int, unnoted: Int) -> Bool {
  (count_left, unnoted_left) = (count - 1, unnoted - move.unnoted())
  rest = subtract(open[0], move.effect)
  if unnoted_left < 0 or not @moves.can_close(rest, count_left) { return false }

  after = [rest] + open[1..]
  effect = move.partner_effect else return @might_close(after, count_left, unnoted_left)
  for at in 1..after.size {
    var traded = copy after
    traded[at] = subtract(after[at], effect)
    if @might_close(traded, count_left, unnoted_left) { return true }
  }

  @partners.any(
    gaps => @might_close(copy after + [subtract(gaps, effect)], count_left, unnoted_left)
  )
}
