// Decides which piles to recount first, and which records to read again.
import ./balance
import ./counts { Counts, Style, StyleId }
import ./explanation { Guess }
import ./findings { Finding }
import ./rules { FigureId, Kind, Rules }

pub type Reason =
  | suspected(mistake: Size, position: Int)  // with its explanation's position in the list
  | in_open_equations(count: Int)

pub data Check { style: StyleId, figure: FigureId, reason: Reason }

// Lists the figures of one kind that are worth checking, each of them once, most useful first.
pub fn plan(office: Rules, entered: Counts, open: [Finding], kind: Kind) -> List<Check> {
  var checks = suspects(office, open)
    .filter(check => is_worth_checking(office, entered.styles[check.style], check.figure, kind))
  with_suspects = Set.of(checks.map(check => check.style))
  for finding in open {
    // Piles are recounted until they agree, but records are only questioned for want of any idea.
    if with_suspects.has(finding.style) { continue }
    if kind is :pile or finding.explanations.is_empty() {
      checks += in_open_equations(office, entered, finding.style, kind)
    }
  }

  checks.sort_by(check => priority(entered, check))
  var listed = Set<(StyleId, FigureId)>()
  checks.filter(check => listed.add((check.style, check.figure)))
}

fn is_worth_checking(office: Rules, style: Style, figure: FigureId, kind: Kind) -> Bool {
  office.figures[figure].kind == kind and not style.is_agreed(office, figure)
}

// Among equally useful piles, a smaller one is quicker to count.
fn priority(entered: Counts, check: Check) -> (Int, Int, Int) {
  size = entered.styles[check.style].values[check.figure]
  match check.reason {
    :suspected(_, position) => (0, position, size)
    :in_open_equations(count) => (1, -count, size)
  }
}

fn suspects(office: Rules, open: [Finding]) -> List<Check> {
  var checks = List<Check>()
  for finding in open {
    for position, found in finding.explanations {
      for guess in found.guesses { checks += checks_for(office, guess, position) }
    }
  }

  checks
}

fn checks_for(office: Rules, guess: Guess, position: Int) -> List<Check> {
  guess.styles().flat_map(style => {
    wrong = explanation.errors_in(office, guess, style).map(term => term.figure)
    figures = wrong + office.mistakes[guess.mistake].recount
    figures.map(figure => Check { style, figure, reason: :suspected(guess.mistake, position) })
  })
}

fn in_open_equations(office: Rules, entered: Counts, style: StyleId, kind: Kind) -> List<Check> {
  open = office.equations.filter(equation => balance.gap(equation, entered.styles[style]) != 0)
  var checks = List<Check>()
  for figure in 0..office.figures.size {
    count = open.count(equation => equation.has_figure(figure))
    if count > 0 and is_worth_checking(office, entered.styles[style], figure, kind) {
      checks.push(Check { style, figure, reason: :in_open_equations(count) })
    }
  }

  checks
}
