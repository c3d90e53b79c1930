// Adds up the whole polling place. The sums are only printed: no verdict rests on them.
import ./balance { exact_gap }
import ./counts { Counts, StyleId }
import ./rules { Equation, Rules, Term }

// The zero is only here because a spec has to cover every input: each style that's read has a value
// for every figure.
pub spec fn exact_sums(office: Rules, entered: Counts) -> [Int] {
  range_list(0, office.figures.size).map(id => {
    entered.styles.sum(style => Int(style.values.get(id) else 0))
  })
}

// The sum of each figure's last counts, over all the styles.
pub fn add_up(office: Rules, entered: Counts) -> List<Int> {
  claim result == exact_sums(office, entered)

  List.filled_by(office.figures.size, id => entered.styles.sum(style => Int(style.values[id])))
}

// The equation has a surplus in one style and a shortage in another.
pub spec fn has_canceling_gaps(equation: Equation, entered: Counts) -> Bool {
  (any style in entered.styles { exact_gap(equation, style.values) > 0 })
    and (any style in entered.styles { exact_gap(equation, style.values) < 0 })
}

// So a "holds" that's only true of the sums is never left without a warning.
pub proof fn sums_hide_only_canceling_gaps(office: Rules, entered: Counts, equation: Equation) {
  require equation.uses_only(office.figures.size)
  require exact_gap(equation, exact_sums(office, entered)) == 0
  require any style in entered.styles { not balance.holds(equation, style) }
  claim has_canceling_gaps(equation, entered)

  // The gap of the sums is the sum of the gaps, since that's so of each side.
  sides_add_up(office, entered, equation.left)
  sides_add_up(office, entered, equation.right)

  // So the styles' gaps add up to zero, and one that isn't zero has another against it.
  prove entered.styles.sum(style => exact_gap(equation, style.values)) == 0
}

proof fn sides_add_up(office: Rules, entered: Counts, terms: [Term]) {
  require rules.are_declared(terms, office.figures.size)
  claim balance.exact_side(terms, exact_sums(office, entered))
    == entered.styles.sum(style => balance.exact_side(terms, style.values))

  if terms.size > 0 { sides_add_up(office, entered, terms[..terms.size - 1]) }
}

// The styles in which the equation fails, or none of them if their gaps all go the same way.
pub fn canceling_styles(equation: Equation, entered: Counts) -> List<StyleId> {
  claim every id, style in entered.styles {
    result.has(id) == (has_canceling_gaps(equation, entered) and not balance.holds(equation, style))
  }

  claim result.is_empty() == not has_canceling_gaps(equation, entered)

  var found = List<StyleId>()
  has_surplus = entered.styles.any(style => balance.gap(equation, style.values) > 0)
  has_shortage = entered.styles.any(style => balance.gap(equation, style.values) < 0)
  if not has_surplus or not has_shortage { return found }

  for id, style in entered.styles {
    if balance.gap(equation, style.values) != 0 { found.push(id) }
  }

  found
}
