// Adds up the whole polling place. The sums are only printed: no verdict rests on them.
import ./balance
import ./counts { Counts, StyleId }
import ./rules { Equation, Rules }

// The sum of each figure's last counts, over all the styles.
pub fn add_up(office: Rules, entered: Counts) -> List<Int> {
  List.filled_by(office.figures.size, id => entered.styles.sum(style => Int(style.values[id])))
}

// The styles in which the equation fails, if it holds of the sums all the same.
pub fn hidden_gaps(equation: Equation, entered: Counts, sums: [Int]) -> List<StyleId> {
  var found = List<StyleId>()
  if balance.side_total(equation.left, sums) != balance.side_total(equation.right, sums) {
    return found
  }

  for id, style in entered.styles {
    if balance.gap(equation, style) != 0 { found.push(id) }
  }

  found
}
