// Writes the reconciliation sheet.
import ./balance
import ./counts { Counts, Style, StyleId }
import ./explanation { Explanation, Guess }
import ./findings { Finding }
import ./page { Page }
import ./recount { Check }
import ./rules { Equation, Kind, Rules, Term }

const check_lists: List<(Kind, Text)> = [
  (:pile, "PILES TO RECOUNT FIRST"),
  (:total, "RECORDS TO CHECK"),
]

pub fn render(office: Rules, entered: Counts, open: [Finding]) -> Text {
  var sheet = Page.new()
  sheet.paragraph(0, "RECONCILIATION SHEET")
  if entered.place is some(place) {
    // Without a label, a place such as "RESULT: BALANCED" would read as the sheet's own words.
    sheet.item(0, if place.has(':') { "Place: " } else { "" }, place)
  }

  for id, style in entered.styles {
    status = if balance.is_balanced(office, style) { "BALANCED" } else { "NOT BALANCED" }
    sheet.heading("STYLE {style.name}: {status}")
    add_figures(edit sheet, office, style)
    sheet.blank_line()
    for equation in office.equations { add_equation(edit sheet, office, equation, style) }
    if open.first_where(finding => finding.style == id) is some(finding) {
      add_finding(edit sheet, office, entered, finding)
    }
  }

  add_notes(edit sheet, office, entered)
  add_verdict(edit sheet, office, entered)
  for (kind, title) in check_lists {
    add_checks(edit sheet, office, entered, title, recount.plan(office, entered, open, kind))
  }

  sheet.text
}

// This isn't given the explanations, since they must have no say in it.
fn add_verdict(edit sheet: Page, office: Rules, entered: Counts) {
  sheet.blank_line()
  sheet.item(0, verdict(office, entered), match balance.unbalanced_styles(office, entered) {
    [] => "Every equation holds in every style."
    unbalanced => "Gaps remain in {style_names(entered, unbalanced)}."
  })
}

fn verdict(office: Rules, entered: Counts) -> Text {
  claim (result == "RESULT: BALANCED. ") == balance.all_hold(office, entered)

  is_balanced = balance.unbalanced_styles(office, entered).is_empty()
  if is_balanced { "RESULT: BALANCED. " } else { "RESULT: NOT BALANCED. " }
}

fn style_names(entered: Counts, styles: [StyleId]) -> Text {
  names = styles.map(id => entered.styles[id].name).join(", ")
  if styles.size == 1 { "style {names}" } else { "styles {names}" }
}

table source(kind: Kind) -> Str {
  :pile     => "hand count"
  :total    => "record"
  :incident => "notes"
}

fn add_figures(edit sheet: Page, office: Rules, style: Style) {
  var rows = List<List<Text>>()
  for id, figure in office.figures {
    // The other incidents are only listed with the notes, since they can't affect the balance.
    if figure.kind is :incident and not office.is_in_an_equation(id) { continue }
    rows.push([figure.name, "{style.values[id]}", source(figure.kind), figure.label])
  }

  sheet.columns(2, rows, [:left, :right])
}

fn add_equation(edit sheet: Page, office: Rules, equation: Equation, style: Style) {
  gap = balance.gap(equation, style)
  sheet.line("  {equation.label}: {if gap == 0 { "holds" } else { "OFF BY {gap.abs()}" }}")
  add_side(edit sheet, office, equation.left, style)
  add_side(edit sheet, office, equation.right, style)
}

// Shows the working, as in "315 = received 500 - unused 185".
fn add_side(edit sheet: Page, office: Rules, terms: [Term], style: Style) {
  var working = List<Text>()
  for at, term in terms {
    if term.sign is :minus { working.push("-") } else if at > 0 { working.push("+") }
    working.push("{office.figures[term.figure].name} {style.values[term.figure]}")
  }

  total = "{balance.side_total(terms, style.values)}"
  sheet.item(4, "{total.pad_start(5)} = ", working.join(" "))
}

fn add_finding(edit sheet: Page, office: Rules, entered: Counts, finding: Finding) {
  sheet.blank_line()
  if finding.explanations.is_empty() {
    sheet.paragraph(2, "No combination of up to three known mistakes closes these gaps.")
    return
  }

  sheet.paragraph(2, "Possible explanations, likeliest first:")
  for at, found in finding.explanations {
    add_explanation(edit sheet, office, entered, at + 1, found)
  }

  if finding.omitted > 0 {
    more =
      finding.omitted.with_noun("more unconfirmed explanation", "more unconfirmed explanations")
    sheet.paragraph(2, "Use --all to see {more}.")
  }
}

fn add_explanation(
  edit sheet: Page,
  office: Rules,
  entered: Counts,
  number: Int,
  found: Explanation,
) {
  subject = if found.guesses.size == 1 { "This" } else { "Together, these" }
  styles = style_names(entered, found.styles())
  sheet.item(2, "{number}. ", "UNCONFIRMED. {subject} would leave no gap in {styles}:")
  for at, guess in found.guesses {
    mistake = office.mistakes[guess.mistake]
    sheet.item(5, "- ", "{mistake.label} ({guess.ballots.with_noun("ballot", "ballots")})")
    sheet.paragraph(7, "If so, {consequences(office, entered, guess)}.")
    if mistake.incident is some(incident) {
      support = if found.fits_notes[at] { "Fits the notes" } else { "Not covered by the notes" }
      sheet.paragraph(7, "{support}: {office.figures[incident].label}")
    }
  }
}

// Says which figures would be wrong. It gives no corrected counts, which someone might copy down.
fn consequences(office: Rules, entered: Counts, guess: Guess) -> Text {
  var parts = List<Text>()
  for style in guess.styles() {
    for term in explanation.errors_in(office, guess, style) {
      figure = "'{office.figures[term.figure].name}' in {style_names(entered, [style])}"
      parts.push(
        "{figure} is {guess.ballots} too {if term.sign is :plus { "high" } else { "low" }}"
      )
    }
  }

  parts.join(", and ")
}

fn add_notes(edit sheet: Page, office: Rules, entered: Counts) {
  if entered.notes.is_empty() and entered.remarks.is_empty() { return }

  sheet.heading("NOTES FROM THE DAY")
  for note in entered.notes {
    style = if note.style is some(id) { style_names(entered, [id]) } else { "style not known" }
    ballots = note.ballots.with_noun("ballot", "ballots")
    details = if note.text.is_empty() { "" } else { ": {note.text}" }
    sheet.item(2, "- ", "{office.figures[note.incident].label} ({ballots}, {style}){details}")
  }

  for remark in entered.remarks { sheet.item(2, "- ", remark) }
}

fn add_checks(edit sheet: Page, office: Rules, entered: Counts, title: Str, checks: [Check]) {
  if checks.is_empty() { return }

  sheet.heading(title)
  for at, check in checks {
    marker = "{at + 1}. "
    figure = office.figures[check.figure]
    sheet.item(2, marker, "{figure.label}, {style_names(entered, [check.style])}")
    sheet.paragraph(2 + marker.size, match check.reason {
      :suspected(mistake, _) => "Unconfirmed: {office.mistakes[mistake].label}"
      :in_open_equations(count) => "It's in {count.with_noun("equation", "equations")} with a gap."
    })
  }
}
