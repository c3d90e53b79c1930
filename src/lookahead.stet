// Tells the search which second styles aren't worth trying. A vote center has thousands of styles
// but few different gaps, so this looks only at gaps. It errs on the hopeful side, by letting any
// style use any note, and make any move that isn't ruled out for all the styles with its gaps.
import ./moves { Gaps, Move, Moves, Role, is_zero, subtract }

// `partners` has the gaps that a style might have when a mistake brings it in, and what's ruled
// out for all the styles that have them.
pub type Lookahead { moves: Moves, partners: Map<Gaps, List<Role>> }

// What's left of a style's gaps, and the roles that it can't play.
pub data Standing { gaps: Gaps, ruled_out: List<Role> }

pub fn Lookahead.new(moves_by_style: [Moves], take partners: Map<Gaps, List<Role>>) -> Lookahead {
  Lookahead { moves: Moves.union(moves_by_style), partners }
}

pub fn Lookahead.standing(self, entered_gaps: Gaps, take gaps_left: Gaps) -> Standing {
  Standing { gaps: gaps_left, ruled_out: @partners[entered_gaps] }
}

// Whether `count` moves might close all these styles' gaps, and those of each style that they bring
// in. At most `unnoted` of them can be moves that no note could fit.
pub fn Lookahead.might_close(self, styles: [Standing], count: Int, unnoted: Int) -> Bool {
  if unnoted < 0 { return false }

  first = styles.find_where(style => not is_zero(style.gaps)) else return true

  // A mistake closes two styles at most.
  if styles.count(style => not is_zero(style.gaps)) > 2 * count { return false }
  if not styles.all(style => @moves.can_close(style.gaps, count)) { return false }

  equation = styles[first].gaps.find_where(gap => gap != 0) else panic("an open style has a gap")
  @moves.all.any(move => {
    move.effect[equation] != 0
      and not styles[first].ruled_out.has(move.role())
      and @might_start_with(move, styles, first, count, unnoted)
  })
}

// The move is made in the style at `first`.
fn Lookahead.might_start_with(
  self,
  move: Move,
  styles: [Standing],
  first: Size,
  count: Int,
  unnoted: Int,
) -> Bool {
  (count_left, unnoted_left) = (count - 1, unnoted - move.unnoted())
  rest = subtract(styles[first].gaps, move.effect)
  if unnoted_left < 0 or not @moves.can_close(rest, count_left) { return false }

  var after = copy styles
  after[first].gaps = rest
  effect = move.partner_effect else return @might_close(after, count_left, unnoted_left)

  // A style can be brought in again after it's closed.
  for at, style in after {
    if at == first or style.ruled_out.has(move.partner_role()) { continue }
    var traded = copy after
    traded[at].gaps = subtract(style.gaps, effect)
    if @might_close(traded, count_left, unnoted_left) { return true }
  }

  @partners.any((gaps, ruled_out) => {
    if ruled_out.has(move.partner_role()) { return false }
    partner = Standing { gaps: subtract(gaps, effect), ruled_out }
    @might_close(copy after + [partner], count_left, unnoted_left)
  })
}
