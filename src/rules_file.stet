// Reads the election office's rules file. README.md describes the format.
import unicode
import ./lines { Line, Problem }
import ./rules { Equation, Figure, FigureId, Kind, Rules, Term }

// A figure's name is a key in the counts file, so it can't be one of that file's own keys.
const reserved_names: List<Text> = ["place", "style", "note", "remark"]

pub fn parse(text: Str) -> Rules {
  // With no equations, any counts at all would balance.
  claim if succeeds { not result.equations.is_empty() }

  var found = Rules {}
  for line in lines.split(text) {
    (first_word, rest) = line.key.cut(' ')
    keyword = lines.name_key(first_word)
    name = rest else ""
    if Kind.from_name(keyword) is some(kind) {
      found.figures.push(parse_figure(found, line, kind, name))
    } else if keyword == "equation" {
      found.equations.push(parse_equation(found, line, name))
    } else {
      fail line.problem("expected pile, total, incident or equation, not '{line.key}'")
    }
  }

  if found.equations.is_empty() {
    fail Problem { line: none, message: "there are no equations" }
  }

  found
}

fn parse_figure(known: Rules, line: Line, kind: Kind, name: Str) -> Figure {
  if name.is_empty() or not name.chars.all(c => is_name_char(c)) {
    fail line.problem(
      "a name is one word of letters, digits and _, as in '{kind.name} early_votes:'"
    )
  }

  if reserved_names.has(lines.name_key(name)) { fail line.problem("'{name}' is a reserved word") }
  if known.find_figure(name) is not none { fail line.problem("'{name}' is declared twice") }
  if line.value.is_empty() { fail line.problem("'{name}' needs a description") }
  Figure { kind, name, label: line.value }
}

fn is_name_char(c: Char) -> Bool { unicode.is_letter(c) or c.is_digit() or c == '_' }

fn parse_equation(known: Rules, line: Line, label: Str) -> Equation {
  if label.is_empty() {
    fail line.problem("an equation needs a name, as in 'equation Voters:'")
  }

  if known.equations.any(other => lines.name_key(other.label) == lines.name_key(label)) {
    fail line.problem("there's already an equation named '{label}'")
  }

  sides = line.value.split('=').list()
  [left_text, right_text] = sides else fail line.problem("an equation needs exactly one =")
  left = parse_side(known, line, left_text)
  right = parse_side(known, line, right_text)
  refuse_repeats(known, line, left + right)
  Equation { label, left, right }
}

fn parse_side(known: Rules, line: Line, text: Str) -> List<Term> {
  var terms = List<Term>()
  for added in text.split('+') {
    for position, name in added.split('-').list() {
      sign: rules.Sign = if position == 0 { :plus } else { :minus }
      terms.push(Term { sign, figure: parse_name(known, line, name) })
    }
  }

  terms
}

fn parse_name(known: Rules, line: Line, text: Str) -> FigureId {
  name = text.trim()
  if name.is_empty() { fail line.problem("a figure's name is missing") }
  known.find_figure(name) else fail line.problem("'{name}' isn't declared above this line")
}

fn refuse_repeats(known: Rules, line: Line, terms: [Term]) {
  for at, term in terms {
    if terms[..at].any(earlier => earlier.figure == term.figure) {
      fail line.problem("'{known.figures[term.figure].name}' is used twice")
    }
  }
}
