// Reads the election office's rules file. README.md describes the format.
import unicode
import ./counts { max_count, parse_count }
import ./counts_file
import ./lines { Line, Problem }
import ./rules { Amount, Equation, Figure, FigureId, Kind, Mistake, Rules, Sign, Term }

pub fn parse(text: Str) -> Rules {
  // With no equations, any counts at all would balance.
  claim if succeeds { not result.equations.is_empty() }
  claim if succeeds { result.checks_every_count() }
  claim if succeeds {
    every equation in result.equations { equation.uses_only(result.figures.size) }
  }

  // No `style:` line is lost, wherever it stands.
  claim if succeeds {
    result.styles == lines.style_headings(lines.split(text)).map(line => line.value)
  }

  all_lines = lines.split(text)
  var found = Rules {}, style_keys = Set<Text>(), figure_lines = List<Line>(), at = 0
  while at < all_lines.size {
    invariant at <= all_lines.size
    invariant found.styles == lines.style_headings(all_lines[..at]).map(above => above.value)

    line = all_lines[at]
    at += 1
    (keyword, name) = split_key(line)
    if is_style(line) {
      key = lines.style_name_key(line.value)
      line.refuse_bad_style_name(key)
      if not style_keys.add(key) { fail line.problem("style {line.value} is listed twice") }

      found.styles.push(line.value)
    } else if Kind.from_name(keyword) is some(kind) {
      found.figures.push(parse_figure(found, line, kind, name))
      figure_lines.push(line)
    } else if keyword == "equation" {
      found.equations.push(parse_equation(found, line, name))
    } else if keyword == "mistake" {
      rest = all_lines[at..]
      detail_count = rest.find_where(next => is_declaration(next)) else rest.size
      found.mistakes.push(parse_mistake(found, line, name, rest[..detail_count]))

      // A mistake's details hide no style.
      prove every detail in rest[..detail_count] { not is_style(detail) }
      prove lines.style_headings(rest[..detail_count]).is_empty()
      prove all_lines[..at + detail_count] == all_lines[..at] + rest[..detail_count]
      prove lines.style_headings(all_lines[..at + detail_count])
        == lines.style_headings(all_lines[..at])
      at += detail_count
    } else {
      fail line.problem(
        "expected pile, total, incident, equation, mistake or style, not '{line.key}'"
      )
    }
  }

  if found.equations.is_empty() {
    fail Problem { line: none, message: "there are no equations" }
  }

  for id, figure in found.figures {
    if figure.kind is not :incident and not found.is_in_an_equation(id) {
      fail figure_lines[id].problem("'{figure.name}' is in no equation, so nothing would check it")
    }
  }

  found
}

// Splits a key such as "pile voted" into its keyword and its name.
fn split_key(line: Line) -> (Text, Text) {
  (keyword, name) = line.key.cut(' ')
  (lines.name_key(keyword), name else "")
}

fn is_declaration(line: Line) -> Bool {
  (keyword, _) = split_key(line)
  Kind.from_name(keyword) is not none or keyword is "equation" | "mistake" or is_style(line)
}

fn is_style(line: Line) -> Bool { lines.name_key(line.key) == "style" }

fn parse_figure(known: Rules, line: Line, kind: Kind, name: Str) -> Figure {
  if not is_name(name) {
    fail line.problem(
      "a name is one word of letters, digits and _, as in '{kind.name} early_votes:'"
    )
  }

  // A figure's name is a key in the counts file, so it can't be one of that file's own keys.
  if counts_file.keyword(name) is not none { fail line.problem("'{name}' is a reserved word") }
  if known.find_figure(name) is not none { fail line.problem("'{name}' is declared twice") }
  if line.value.is_empty() { fail line.problem("'{name}' needs a description") }
  Figure { kind, name, label: line.value }
}

fn is_name(text: Str) -> Bool {
  first = text.chars.first() else return false
  is_name_char(first) and text.chars.all(c => is_name_char(c) or is_combining_mark(c))
}

fn is_name_char(c: Char) -> Bool { unicode.is_letter(c) or c.is_digit() or c == '_' }

fn is_combining_mark(c: Char) -> Bool {
  unicode.category(c) is :nonspacing_mark | :spacing_mark | :enclosing_mark
}

fn parse_equation(known: Rules, line: Line, label: Str) -> Equation {
  claim if succeeds { result.uses_only(known.figures.size) }

  if label.is_empty() {
    fail line.problem("an equation needs a name, as in 'equation Voters:'")
  }

  if known.equations.any(other => lines.name_key(other.label) == lines.name_key(label)) {
    fail line.problem("there's already an equation named '{label}'")
  }

  sides = line.value.split('=').list()
  [left_text, right_text] = sides else fail line.problem("an equation needs exactly one =")
  left = parse_side(known, line, left_text)
  right = parse_side(known, line, right_text)
  refuse_repeats(known, line, left + right)
  Equation { label, left, right }
}

fn parse_side(known: Rules, line: Line, text: Str) -> List<Term> {
  claim if succeeds { rules.are_declared(result, known.figures.size) }

  var terms = List<Term>()
  for added in text.split('+') {
    for position, name in added.split('-').list() {
      sign: Sign = if position == 0 { :plus } else { :minus }
      terms.push(Term { sign, figure: parse_name(known, line, name) })
    }
  }

  terms
}

fn parse_mistake(known: Rules, heading: Line, name: Str, details: [Line]) -> Mistake {
  if not name.is_empty() or heading.value.is_empty() {
    fail heading.problem("write a mistake as 'mistake: what happened'")
  }

  var mistake = Mistake { label: heading.value }, keys = Set<Text>()
  for line in details {
    key = lines.name_key(line.key)
    if keys.has(key) {
      fail line.problem("this mistake already has a '{key}:' line")
    }

    keys.add(key)
    add_detail(known, edit mistake, line)
  }

  if mistake.errors.is_empty() {
    fail heading.problem("a mistake needs a 'too high:' or a 'too low:' line")
  }

  refuse_repeats(known, heading, mistake.errors)
  refuse_repeats(known, heading, mistake.other_errors)
  if mistake.has_two_styles() and mistake.amounts.any(amount => amount is :all_of(_)) {
    fail heading.problem("a mistake that involves another style can't use 'all'")
  }

  if mistake.amounts.is_empty() { mistake.amounts.push(:exactly(1)) }
  mistake
}

fn add_detail(known: Rules, edit mistake: Mistake, line: Line) {
  match lines.name_key(line.key) {
    "too high" => mistake.errors += parse_errors(known, line, :plus)
    "too low" => mistake.errors += parse_errors(known, line, :minus)
    "too high in other style" => mistake.other_errors += parse_errors(known, line, :plus)
    "too low in other style" => mistake.other_errors += parse_errors(known, line, :minus)
    "ballots" => mistake.amounts = parse_amounts(known, line)
    "fits note" => mistake.incident = parse_name_of(:incident, known, line, line.value)
    "recount" => {
      mistake.revealing_piles =
        line.value.split(',').map(name => parse_name_of(:pile, known, line, name))
    }
    "survives recount" => mistake.survives_recount = parse_yes_or_no(line)
    else => fail line.problem("a mistake can't have a '{line.key}:' line")
  }
}

fn parse_yes_or_no(line: Line) -> Bool {
  match lines.name_key(line.value) {
    "yes" => true
    "no" => false
    else => fail line.problem("'{line.key}' has to be yes or no")
  }
}

fn parse_errors(known: Rules, line: Line, sign: Sign) -> List<Term> {
  line.value.split(',').map(name => Term { sign, figure: parse_name(known, line, name) })
}

fn parse_amounts(known: Rules, line: Line) -> List<Amount> {
  parts = line.value.split(',').list()
  for at in 1..parts.size {
    if could_be_one_number(parts[at - 1], parts[at]) {
      advice = "leave the comma out if it's one number, or put a space after it if it's two"
      fail line.problem("a comma before three digits is unclear: {advice}")
    }
  }

  parts.map(text => parse_amount(known, line, text))
}

const digits = ascii_set("0123456789")

// Whether a comma between these could mark thousands, as in 1,250.
fn could_be_one_number(before: [u8], after: [u8]) -> Bool {
  before.last() is some(last) and digits.has(last) and after.skip(0, digits) == 3
}

fn parse_amount(known: Rules, line: Line, text: Str) -> Amount {
  if text.trim().cut(' ') is (word, some(name)) and lines.name_key(word) == "all" {
    return :all_of(parse_name(known, line, name))
  }

  if parse_count(text.trim()) is some(count) and count > 0 { return :exactly(count) }
  fail line.problem("expected numbers from 1 to {max_count} or 'all FIGURE', separated by commas")
}

fn parse_name_of(kind: Kind, known: Rules, line: Line, text: Str) -> FigureId {
  known.find_figure_of(kind, text.trim())
    else fail line.problem("no {kind.name} named '{text.trim()}' is declared above this line")
}

fn parse_name(known: Rules, line: Line, text: Str) -> FigureId {
  name = text.trim()
  if name.is_empty() { fail line.problem("a figure's name is missing") }
  known.find_figure(name) else fail line.problem("'{name}' isn't declared above this line")
}

fn refuse_repeats(known: Rules, line: Line, terms: [Term]) {
  for at, term in terms {
    if terms[..at].any(earlier => earlier.figure == term.figure) {
      fail line.problem("'{known.figures[term.figure].name}' is used twice")
    }
  }
}
