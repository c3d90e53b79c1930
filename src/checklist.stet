// Decides which piles to recount first, and which records to read again.
import ./balance
import ./counts { Counts, Style, StyleId, is_agreed_pile }
import ./explanation { Guess }
import ./findings { Finding }
import ./rules { FigureId, Kind, Rules, Term }

pub type Reason =
  | suspected(mistake: Size, position: Int)  // with its explanation's position in the list
  | enough_alone(failing_equations: Int)     // an error in just this figure would explain the gaps
  | in_failing_equations(count: Int)

pub data Check { style: StyleId, figure: FigureId, reason: Reason }

// Every pile in one of the style's failing equations is agreed.
pub spec fn has_no_pile_left(office: Rules, entered: Counts, id: StyleId) -> Bool {
  style = entered.styles.get(id) else return true
  every figure, declared in office.figures {
    declared.kind is not :pile
      or is_agreed_pile(office, style, figure)
      or every equation in office.equations {
        balance.holds(equation, style)
          or ((every term in equation.left { term.figure != figure })
            and (every term in equation.right { term.figure != figure }))
      }
  }
}

spec fn has_no_agreed_pile(office: Rules, entered: Counts, checks: [Check]) -> Bool {
  every check in checks {
    entered.styles.get(check.style) is some(style)
      and not is_agreed_pile(office, style, check.figure)
  }
}

spec fn names(checks: [Check], style: StyleId) -> Bool {
  any check in checks { check.style == style }
}

// Lists the figures of one kind that are worth checking, each of them once, most useful first.
pub fn plan(office: Rules, entered: Counts, all_findings: [Finding], kind: Kind) -> List<Check> {
  // Nobody is sent back to an agreed pile, or left with nothing to count while a pile is in doubt.
  claim has_no_agreed_pile(office, entered, result)
  claim if kind is :pile {
    every finding in all_findings {
      has_no_pile_left(office, entered, finding.style) or names(result, finding.style)
    }
  }

  var checks = suspects(office, all_findings)
    .filter(check => is_worth_checking(office, entered.styles[check.style], check.figure, kind))
  with_suspects = Set.of(checks.map(check => check.style))
  for at, finding in all_findings {
    invariant has_no_agreed_pile(office, entered, checks)
    invariant every style in with_suspects { names(checks, style) }
    invariant kind is not :pile or every done in all_findings[..at] {
      has_no_pile_left(office, entered, done.style) or names(checks, done.style)
    }

    // Piles are recounted until they agree, but records are only questioned for want of any idea.
    if with_suspects.has(finding.style) { continue }
    if kind is :pile or finding.explanations.is_empty() {
      checks += in_failing_equations(office, entered, finding.style, kind)
    }
  }

  checks.sort_by(check => priority(entered, check))
  without_repeats(checks)
}

fn without_repeats(checks: [Check]) -> List<Check> {
  claim every check in result { checks.has(check) }
  claim every check in checks { names(result, check.style) }

  var listed = Set<(StyleId, FigureId)>(), kept = List<Check>()
  for check in checks {
    invariant every pair in listed { names(kept, pair.0) }

    if listed.add((check.style, check.figure)) { kept.push(check) }
  }

  kept
}

fn is_worth_checking(office: Rules, style: Style, figure: FigureId, kind: Kind) -> Bool {
  office.figures[figure].kind == kind and not style.is_agreed(office, figure)
}

// Among equally useful piles, a smaller one is quicker to count.
fn priority(entered: Counts, check: Check) -> (Int, Int, Int) {
  size = entered.styles[check.style].values[check.figure]
  match check.reason {
    :suspected(_, position) => (0, position, size)
    :enough_alone(count) => (1, -count, size)
    :in_failing_equations(count) => (2, -count, size)
  }
}

fn suspects(office: Rules, all_findings: [Finding]) -> List<Check> {
  var checks = List<Check>()
  for finding in all_findings {
    for position, found in finding.explanations {
      for guess in found.guesses { checks += checks_for(office, guess, position) }
    }
  }

  checks
}

fn checks_for(office: Rules, guess: Guess, position: Int) -> List<Check> {
  guess.styles().flat_map(style => {
    wrong = explanation.errors_in(office, guess, style).map(term => term.figure)
    figures = wrong + office.mistakes[guess.mistake].revealing_piles
    figures.map(figure => Check { style, figure, reason: :suspected(guess.mistake, position) })
  })
}

fn in_failing_equations(office: Rules, entered: Counts, style: StyleId, kind: Kind) -> List<Check> {
  claim has_no_agreed_pile(office, entered, result)
  claim every check in result { check.style == style }
  claim if kind is :pile and result.is_empty() { has_no_pile_left(office, entered, style) }

  failing =
    office.equations.filter(equation => balance.gap(equation, entered.styles[style].values) != 0)
  var checks = List<Check>()
  for figure in 0..office.figures.size {
    count = failing.count(equation => equation.has_figure(figure))
    if count > 0 and is_worth_checking(office, entered.styles[style], figure, kind) {
      is_enough = is_enough_alone(office, entered.styles[style], figure)
      reason: Reason = if is_enough { :enough_alone(count) } else { :in_failing_equations(count) }
      checks.push(Check { style, figure, reason })
    }
  }

  checks
}

// Whether some other count of this figure would make every equation hold, in a style with gaps.
// Only one count can close the first gap, so that's the one to try.
fn is_enough_alone(office: Rules, style: Style, figure: FigureId) -> Bool {
  too_high = Term { sign: :plus, figure }
  first = office.equations.first_where(equation => balance.gap(equation, style.values) != 0)
    else panic("the style has a gap")
  excess = balance.gap(first, style.values) * balance.direction(first, too_high)
  excess <= style.values[figure] and office.equations.all(equation => {
    balance.gap(equation, style.values) == excess * balance.direction(equation, too_high)
  })
}
