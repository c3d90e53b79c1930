// Makes up rules and counts, for the tests that need more kinds of them than the example has.
import random { Rng }
import ./counts { Count, Counts, Note, Style }
import ./rules { Equation, Figure, FigureId, Kind, Mistake, Rules, Sign, Term }

// The last incident is in no equation, so its notes needn't name a style.
const kinds: List<Kind> = [:total, :pile, :pile, :incident, :incident]
const figures_in_terms = kinds.size - 1

fn figures_of(kind: Kind) -> List<FigureId> {
  List.filled_by(kinds.size, id => FigureId(id)).filter(id => kinds[id] == kind)
}

pub const piles = figures_of(:pile)
pub const totals_and_piles = figures_of(:total) + piles
const incidents = figures_of(:incident)

pub fn one_of(edit rng: Rng, figures: [FigureId]) -> FigureId { figures[rng.below(figures.size)] }

fn random_terms(edit rng: Rng, count: Size) -> List<Term> {
  var terms = List<Term>()
  for figure in rng.sample(List.filled_by(figures_in_terms, id => id), count) {
    sign: Sign = if rng.chance(0.5) { :plus } else { :minus }
    terms.push(Term { sign, figure })
  }

  terms
}

pub fn random_rules(edit rng: Rng) -> Rules {
  var office = Rules {}
  for id, kind in kinds {
    office.figures.push(Figure { kind, name: "f{id}", label: "Figure{id}" })
  }

  for id in 0..1 + rng.below(3) {
    var terms = random_terms(edit rng, 2 + rng.below(2))
    (terms[0].sign, terms[1].sign) = (:plus, :plus)  // A side can't begin with a minus.
    office.equations.push(Equation { label: "Equation{id}", left: terms[..1], right: terms[1..] })
  }

  for id in 0..2 + rng.below(3) {
    var mistake = Mistake { label: "Mistake{id}", errors: random_terms(edit rng, 1 + rng.below(2)) }
    mistake.amounts.push(:exactly(1))
    if rng.chance(0.6) { mistake.incident = one_of(edit rng, incidents) }
    if rng.chance(0.4) {
      mistake.other_errors = random_terms(edit rng, 1 + rng.below(2))
    }

    if rng.chance(0.4) { mistake.amounts.push(:exactly(2 + rng.below(2))) }
    if rng.chance(0.4) and mistake.other_errors.is_empty() {
      mistake.amounts.push(:all_of(rng.below(figures_in_terms)))
    }

    if rng.chance(0.3) { mistake.revealing_piles.push(one_of(edit rng, piles)) }
    office.mistakes.push(mistake)
  }

  office
}

// Has a mistake do the same to a second style, written in any order, or else nearly the same.
pub fn mirror(edit rng: Rng, edit mistake: Mistake) {
  mistake.amounts.retain(amount => amount is :exactly(_))
  mistake.other_errors = mistake.errors
  rng.shuffle(edit mistake.other_errors)
  match rng.below(6) {
    0 => mistake.errors.truncate(1)
    1 => mistake.other_errors.truncate(1)
    2 => mistake.other_errors[0].sign = :plus
    else => {}
  }
}

// The first pile or total that `random_rules` left out of every equation.
pub fn first_unchecked(office: Rules) -> FigureId? {
  terms = office.equations.flat_map(equation => equation.left + equation.right)
  totals_and_piles.first_where(id => not terms.any(term => term.figure == id))
}

// The counts are tiny, so that gaps often match and piles are often too small to blame.
pub fn random_counts(edit rng: Rng) -> Counts {
  var entered = Counts {}
  for id in 0..1 + rng.below(4) {
    var style = Style { name: "S{id}", values: [] }
    for kind in kinds {
      style.values.push(if kind is :incident { 0 } else { rng.below(3) })
    }

    entered.styles.push(style)
  }

  for _ in 0..rng.below(4) {
    incident = one_of(edit rng, incidents)
    var note = Note { incident, ballots: 1 + rng.below(2), style: none, text: "" }
    if incident < figures_in_terms or rng.chance(0.3) {
      style = rng.below(entered.styles.size)
      note.style = style
      entered.styles[style].values[incident] += note.ballots
    }

    entered.notes.push(note)
  }

  entered
}

// Gives some piles and totals one or two earlier counts, which are often the same as the last.
// Some of the mistakes survive them.
pub fn add_recounts(edit rng: Rng, edit office: Rules, edit entered: Counts) {
  for edit mistake in office.mistakes { mistake.survives_recount = rng.chance(0.25) }
  for edit style in entered.styles {
    for figure in totals_and_piles {
      if not rng.chance(0.4) { continue }
      for _ in 0..1 + rng.below(2) {
        count: Count = if rng.chance(0.5) { style.values[figure] } else { rng.below(3) }
        style.earlier.get_or_insert(figure, []).push(count)
      }
    }
  }
}

// The models use this and `is_agreed` in place of the program's own.
pub fn all_counts(style: Style, figure: Size) -> List<Count> {
  var found = List<Count>()
  if style.earlier.has(figure) { found += style.earlier[figure] }
  found + [style.values[figure]]
}

pub fn is_agreed(style: Style, figure: Size) -> Bool {
  kinds[figure] is :pile and all_counts(style, figure).last_items(2) is [a, b] and a == b
}

fn side_text(office: Rules, terms: [Term]) -> Text {
  terms
    .map(term => "{if term.sign is :plus { "+" } else { "-" }} {office.figures[term.figure].name}")
    .join(" ")
    .trim_prefix("+ ")
}

fn errors_text(office: Rules, errors: [Term], suffix: Str) -> Text {
  var text = ""
  for (sign, key) in [(Sign.plus, "too high"), (Sign.minus, "too low")] {
    names = errors.filter(term => term.sign == sign).map(term => office.figures[term.figure].name)
    if not names.is_empty() { text.add("  {key}{suffix}: {names.join(", ")}\n") }
  }

  text
}

pub fn rules_text(office: Rules) -> Text {
  var text = ""
  for figure in office.figures {
    text.add("{figure.kind.name} {figure.name}: {figure.label}\n")
  }

  for equation in office.equations {
    (left, right) = (side_text(office, equation.left), side_text(office, equation.right))
    text.add("equation {equation.label}: {left} = {right}\n")
  }

  for mistake in office.mistakes {
    amounts = mistake.amounts.map(amount => match amount {
      :exactly(ballots) => "{ballots}"
      :all_of(figure) => "all {office.figures[figure].name}"
    })

    text.add("mistake: {mistake.label}\n  ballots: {amounts.join(", ")}\n")
    text.add(errors_text(office, mistake.errors, ""))
    text.add(errors_text(office, mistake.other_errors, " in other style"))
    if mistake.survives_recount { text.add("  survives recount: yes\n") }
    for id in mistake.revealing_piles { text.add("  recount: {office.figures[id].name}\n") }
    if mistake.incident is some(id) { text.add("  fits note: {office.figures[id].name}\n") }
  }

  text
}

// The recounts are scattered among the other lines, with the last figure's first.
pub fn counts_text(edit rng: Rng, office: Rules, entered: Counts) -> Text {
  var text = "", recounts = List<Text>()
  for style in entered.styles {
    text.add("style: {style.name}\n")
    for id, figure in office.figures {
      if figure.kind is :incident { continue }
      found = all_counts(style, id)
      text.add("{figure.name}: {found[0]}\n")
      recounts =
        found[1..].map(count => "recount {figure.name} in {style.name}: {count}") + recounts
    }
  }

  for note in entered.notes {
    place = if note.style is some(id) { " in {entered.styles[id].name}" } else { "" }
    text.add("note: {note.ballots} {office.figures[note.incident].name}{place}\n")
  }

  var all_lines = text.lines().map(line => "{line}"), at = 0
  for line in recounts {
    at += rng.below(min(all_lines.size - at, 3) + 1)
    all_lines.insert(at, line)
    at += 1
  }

  all_lines.join("\n")
}
