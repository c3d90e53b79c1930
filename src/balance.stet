// Applies the equations, and has all the arithmetic on their gaps. Each style is balanced by
// itself, and never by figures that are added up across styles.
import ./counts { Counts, Style, StyleId }
import ./rules { Equation, Rules, Term }

// Every style has a value for each figure in each equation.
pub spec fn is_complete(office: Rules, entered: Counts) -> Bool {
  every style in entered.styles {
    every equation in office.equations { equation.uses_only(style.values.size) }
  }
}

// What a side of an equation comes to, if each figure has the given value. The zero is only here
// because a spec has to cover every input: main proves that what it reads `is_complete`.
pub spec fn exact_side(terms: [Term], values: [Int]) -> Int {
  terms.sum(term => match term.sign {
    :plus => values.get(term.figure) else 0
    :minus => -(values.get(term.figure) else 0)
  })
}

pub spec fn exact_gap(equation: Equation, values: [Int]) -> Int {
  exact_side(equation.left, values) - exact_side(equation.right, values)
}

pub spec fn holds(equation: Equation, style: Style) -> Bool {
  exact_gap(equation, style.values) == 0
}

pub spec fn all_hold(office: Rules, entered: Counts) -> Bool {
  every style in entered.styles {
    every equation in office.equations { holds(equation, style) }
  }
}

pub fn side_total(terms: [Term], values: [Int]) -> Int {
  claim result == exact_side(terms, values)

  var total = 0
  for term in terms {
    if term.sign is :plus { total += values[term.figure] } else { total -= values[term.figure] }
  }

  total
}

// How much larger the left side is than the right.
pub fn gap(equation: Equation, values: [Int]) -> Int {
  claim result == exact_gap(equation, values)

  side_total(equation.left, values) - side_total(equation.right, values)
}

// How an equation's gap changes when a figure is wrong by one ballot.
pub fn direction(equation: Equation, error: Term) -> Int {
  weight(equation.left, error) - weight(equation.right, error)
}

fn weight(side: [Term], error: Term) -> Int {
  term = side.first_where(term => term.figure == error.figure) else return 0
  if term.sign == error.sign { 1 } else { -1 }
}

// A gap for each of the rules' equations, or a change to each.
pub type Gaps = List<Int>

pub fn gaps_of(office: Rules, style: Style) -> Gaps {
  office.equations.map(equation => gap(equation, style.values))
}

pub fn is_zero(gaps: [Int]) -> Bool { gaps.all(gap => gap == 0) }

pub fn subtract(gaps: [Int], effect: [Int]) -> Gaps {
  List.filled_by(gaps.size, at => gaps[at] - effect[at])
}

pub fn is_balanced(office: Rules, style: Style) -> Bool {
  claim result == every equation in office.equations { holds(equation, style) }

  office.equations.all(equation => gap(equation, style.values) == 0)
}

pub fn unbalanced_styles(office: Rules, entered: Counts) -> List<StyleId> {
  // Whatever the other styles hold, a style with a gap is reported, and no other is.
  claim every id, style in entered.styles {
    result.has(id) == any equation in office.equations { not holds(equation, style) }
  }

  claim every id in result { id < entered.styles.size }
  claim result.is_empty() == all_hold(office, entered)

  var found = List<StyleId>()
  for id, style in entered.styles {
    if not is_balanced(office, style) { found.push(id) }
  }

  found
}
