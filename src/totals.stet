// Adds up the whole polling place. The sums are only printed: no verdict rests on them.
import ./balance
import ./counts { Counts, StyleId }
import ./rules { Equation, Rules }

// The zero is only here because a spec has to cover every input: each style that's read has a value
// for every figure.
pub spec fn exact_sums(office: Rules, entered: Counts) -> [Int] {
  range_list(0, office.figures.size).map(id => {
    entered.styles.sum(style => Int(style.values.get(id) else 0))
  })
}

// The sum of each figure's last counts, over all the styles.
pub fn add_up(office: Rules, entered: Counts) -> List<Int> {
  claim result == exact_sums(office, entered)

  List.filled_by(office.figures.size, id => entered.styles.sum(style => Int(style.values[id])))
}

spec fn exact_gap(equation: Equation, values: [Int]) -> Int {
  balance.exact_side(equation.left, values) - balance.exact_side(equation.right, values)
}

// The equation has a surplus in one style and a shortage in another.
pub spec fn has_canceling_gaps(equation: Equation, entered: Counts) -> Bool {
  (any style in entered.styles { exact_gap(equation, style.values) > 0 })
    and (any style in entered.styles { exact_gap(equation, style.values) < 0 })
}

pub spec fn hides_a_gap(equation: Equation, entered: Counts, sums: [Int]) -> Bool {
  balance.exact_side(equation.left, sums) == balance.exact_side(equation.right, sums)
    and any style in entered.styles { not balance.holds(equation, style) }
}

// The styles in which the equation fails, if it holds of the sums all the same.
pub fn hidden_gaps(equation: Equation, entered: Counts, sums: [Int]) -> List<StyleId> {
  claim result.is_empty() == not hides_a_gap(equation, entered, sums)

  var found = List<StyleId>()
  if balance.side_total(equation.left, sums) != balance.side_total(equation.right, sums) {
    return found
  }

  for id, style in entered.styles {
    if balance.gap(equation, style) != 0 { found.push(id) }
  }

  found
}
