// Writes the reconciliation sheet.
import ./balance
import ./counts { Counts, Style, StyleId }
import ./page { Page }
import ./rules { Equation, Kind, Rules, Term }

pub fn render(office: Rules, entered: Counts) -> Text {
  unbalanced = balance.unbalanced_styles(office, entered)
  var sheet = Page.new()
  sheet.paragraph(0, "RECONCILIATION SHEET")
  if entered.place is some(place) { sheet.paragraph(0, place) }

  for style in entered.styles {
    status = if balance.is_balanced(office, style) { "BALANCED" } else { "NOT BALANCED" }
    sheet.heading("STYLE {style.name}: {status}")
    add_figures(edit sheet, office, style)
    sheet.blank_line()
    for equation in office.equations { add_equation(edit sheet, office, equation, style) }
  }

  add_notes(edit sheet, office, entered)
  sheet.heading(verdict(entered, unbalanced))
  sheet.text
}

fn verdict(entered: Counts, unbalanced: [StyleId]) -> Text {
  if unbalanced.is_empty() {
    return "RESULT: BALANCED. Every equation holds in every style."
  }

  "RESULT: NOT BALANCED. Gaps remain in {style_names(entered, unbalanced)}."
}

fn style_names(entered: Counts, styles: [StyleId]) -> Text {
  names = styles.map(id => entered.styles[id].name).join(", ")
  if styles.size == 1 { "style {names}" } else { "styles {names}" }
}

table source(kind: Kind) -> Str {
  :pile     => "hand count"
  :total    => "record"
  :incident => "notes"
}

fn add_figures(edit sheet: Page, office: Rules, style: Style) {
  var rows = List<List<Text>>()
  for id, figure in office.figures {
    // The other incidents are only listed with the notes, since they can't affect the balance.
    if figure.kind is :incident and not office.is_in_an_equation(id) { continue }
    rows.push([figure.name, "{style.values[id]}", source(figure.kind), figure.label])
  }

  sheet.columns(2, rows, [:left, :right])
}

fn add_equation(edit sheet: Page, office: Rules, equation: Equation, style: Style) {
  gap = balance.gap(equation, style)
  sheet.paragraph(2, "{equation.label}: {if gap == 0 { "holds" } else { "OFF BY {gap.abs()}" }}")
  add_side(edit sheet, office, equation.left, style)
  add_side(edit sheet, office, equation.right, style)
}

// Shows the working, as in "315 = received 500 - unused 185".
fn add_side(edit sheet: Page, office: Rules, terms: [Term], style: Style) {
  var working = List<Text>()
  for at, term in terms {
    if term.sign is :minus { working.push("-") } else if at > 0 { working.push("+") }
    working.push("{office.figures[term.figure].name} {style.values[term.figure]}")
  }

  total = "{balance.side_total(terms, style.values)}"
  sheet.item(4, "{total.pad_start(5)} = ", working.join(" "))
}

fn add_notes(edit sheet: Page, office: Rules, entered: Counts) {
  if entered.notes.is_empty() and entered.remarks.is_empty() { return }

  sheet.heading("NOTES FROM THE DAY")
  for note in entered.notes {
    style = if note.style is some(id) { style_names(entered, [id]) } else { "style not known" }
    ballots = note.ballots.with_noun("ballot", "ballots")
    details = if note.text.is_empty() { "" } else { ": {note.text}" }
    sheet.item(2, "- ", "{office.figures[note.incident].label} ({ballots}, {style}){details}")
  }

  for remark in entered.remarks { sheet.item(2, "- ", remark) }
}
