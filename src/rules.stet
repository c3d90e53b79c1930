// What the election office supplies: the ballot styles, the figures that each has, the equations
// that they have to satisfy, and the mistakes that are known to upset them.
import ./counts { Count, Style }
import ./lines

// A position in `Rules.figures`.
pub type FigureId = Size

pub type Kind =
  | pile      // paper ballots that are counted by hand
  | total     // a number that's read from a record or a machine
  | incident  // the ballots in the day's notes of one kind

pub data Figure { kind: Kind, name: Text, label: Text }

pub type Sign = plus | minus
pub data Term { sign: Sign, figure: FigureId }
pub data Equation { label: Text, left: List<Term>, right: List<Term> }

// How many ballots one occurrence of a mistake can involve.
pub type Amount =
  | exactly(Count)
  | all_of(FigureId)  // as many as that figure's last count

pub fn Amount.ballots_in(self, style: Style) -> Count {
  match self {
    :exactly(ballots) => ballots
    :all_of(figure) => style.values[figure]
  }
}

// `errors` lists the figures that the mistake leaves too high (plus) or too low (minus) in the
// style where it happened. If it involves a second style, `other_errors` does the same for that
// one.
pub data Mistake {
  label: Text,
  errors: List<Term> = [],
  other_errors: List<Term> = [],
  amounts: List<Amount> = [],
  incident: FigureId? = none,            // a note of this makes the mistake likelier
  revealing_piles: List<FigureId> = [],  // they would show it, besides those that it leaves wrong
  survives_recount: Bool = false,        // a recount could make it again
}

pub fn Mistake.has_two_styles(self) -> Bool { not @other_errors.is_empty() }

// Whether it does the same to both styles, so that its two ways round are one.
pub fn Mistake.is_symmetric(self) -> Bool {
  @errors.all(error => @other_errors.has(error)) and @other_errors.all(error => @errors.has(error))
}

pub fn Mistake.errors_as(self, is_other_style: Bool) -> [Term] {
  if is_other_style { @other_errors } else { @errors }
}

pub data Rules {
  styles: List<Text> = [],  // if none are listed, the counts may have any
  figures: List<Figure> = [],
  equations: List<Equation> = [],
  mistakes: List<Mistake> = [],
}

// Each term is one of the first `count` figures.
pub spec fn are_declared(terms: [Term], count: Int) -> Bool {
  every term in terms { term.figure < count }
}

pub spec fn Equation.uses_only(self, count: Int) -> Bool {
  are_declared(@left, count) and are_declared(@right, count)
}

// Every pile and total counts toward the verdict.
pub spec fn Rules.checks_every_count(self) -> Bool {
  every id, figure in @figures {
    figure.kind is :incident or any equation in @equations {
      (any term in equation.left { term.figure == id })
        or (any term in equation.right { term.figure == id })
    }
  }
}

pub fn Rules.find_figure(self, name: Str) -> FigureId? {
  key = lines.name_key(name)
  @figures.find_where(figure => lines.name_key(figure.name) == key)
}

pub fn Rules.find_figure_of(self, kind: Kind, name: Str) -> FigureId? {
  figure = try @find_figure(name)
  if @figures[figure].kind == kind { figure } else { none }
}

pub fn Rules.is_in_an_equation(self, figure: FigureId) -> Bool {
  @equations.any(equation => equation.has_figure(figure))
}

// Whether a style's agreed piles show that it didn't play this part in the mistake.
pub fn Rules.is_ruled_out(self, mistake: Size, style: Style, is_other_style: Bool) -> Bool {
  known = @mistakes[mistake]
  not known.survives_recount
    and known.errors_as(is_other_style).any(error => style.is_agreed(self, error.figure))
}

pub fn Equation.has_figure(self, figure: FigureId) -> Bool {
  @left.any(term => term.figure == figure) or @right.any(term => term.figure == figure)
}
