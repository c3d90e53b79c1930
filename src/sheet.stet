// Writes the reconciliation sheet.
import unicode
import ./balance
import ./checklist { Check }
import ./counts { Counts, Style, StyleId }
import ./explanation { Explanation, Guess }
import ./findings { Finding }
import ./page { Page, has_in_order }
import ./phrases
import ./rules { Equation, FigureId, Kind, Rules, Term }
import ./totals

pub fn render(office: Rules, entered: Counts, all_findings: [Finding], with_totals: Bool) -> Text {
  // The sheet has the counts that were read, verdicts that are true of them, and an "unconfirmed"
  // label for each explanation. This doesn't say what else it has.
  claim has_in_order(
    result.bytes,
    phrases.of_sections(office, entered, all_findings)
      + (if with_totals { phrases.of_totals(office, entered) } else { [] })
      + [phrases.verdict(office, entered)]
      + phrases.of_piles(all_findings, checklist.plan(office, entered, all_findings, :pile))
      + phrases.of_checks(checklist.plan(office, entered, all_findings, :total)),
  )

  // Nobody is told to stop while a pile in a failing equation isn't agreed.
  claim before add_no_pile_left(_) {
    every finding in all_findings { checklist.has_no_pile_left(office, entered, finding.style) }
  }

  var sheet = Page.new()
  sheet.paragraph(0, "RECONCILIATION SHEET")
  if entered.place is some(place) {
    // Without a label, a place such as "RESULT: BALANCED" would read as the sheet's own words.
    sheet.item(0, if place.has(':') { "Place: " } else { "" }, place)
  }

  add_sections(edit sheet, office, entered, all_findings)
  if with_totals { add_totals(edit sheet, office, entered) }
  add_notes(edit sheet, office, entered)
  add_recounts(edit sheet, office, entered)
  add_verdict(edit sheet, office, entered)
  add_piles(edit sheet, office, entered, all_findings)
  records = checklist.plan(office, entered, all_findings, :total)
  add_checks(edit sheet, office, entered, "RECORDS TO CHECK", records)
  sheet.text
}

// This isn't given the explanations, since they must have no say in it.
fn add_verdict(edit sheet: Page, office: Rules, entered: Counts) {
  claim sheet.stated == old sheet.stated + [phrases.verdict(office, entered)]

  unbalanced = balance.unbalanced_styles(office, entered)
  if unbalanced.is_empty() {
    sheet.state("\nRESULT: BALANCED. ")
    sheet.finish_line("Every equation holds in every style.")
  } else {
    sheet.state("\nRESULT: NOT BALANCED. ")
    sheet.finish_line("Gaps remain in {style_names(entered, unbalanced)}.")
  }
}

fn add_sections(edit sheet: Page, office: Rules, entered: Counts, all_findings: [Finding]) {
  claim sheet.stated == old sheet.stated + phrases.of_sections(office, entered, all_findings)

  has_agreed_pile = entered.has_agreed_pile(office)
  for id, style in entered.styles {
    add_style(edit sheet, office, style)
    if all_findings.first_where(finding => finding.style == id) is some(finding) {
      add_finding(edit sheet, office, entered, finding, has_agreed_pile)
    }
  }
}

fn add_style(edit sheet: Page, office: Rules, style: Style) {
  claim sheet.stated == old sheet.stated + phrases.of_style(office, style)

  status = if balance.is_balanced(office, style) { "BALANCED" } else { "NOT BALANCED" }
  sheet.state("\nSTYLE {style.name}: {status}\n")
  add_figures(edit sheet, office, style.values, id => style.earlier.has(id))
  sheet.blank_line()
  for equation in office.equations { add_equation(edit sheet, office, equation, style.values) }
}

fn add_totals(edit sheet: Page, office: Rules, entered: Counts) {
  claim sheet.stated == old sheet.stated + phrases.of_totals(office, entered)

  // The heading follows the styles and not the sums, in which a surplus can hide a shortage.
  is_balanced = balance.unbalanced_styles(office, entered).is_empty()
  sheet.state("\nALL STYLES: {if is_balanced { "BALANCED" } else { "NOT BALANCED" }}\n")

  sums = totals.add_up(office, entered)
  add_figures(edit sheet, office, sums, id => entered.styles.any(style => style.earlier.has(id)))
  sheet.blank_line()
  for equation in office.equations {
    add_equation(edit sheet, office, equation, sums)
    add_warning(edit sheet, entered, equation, sums)
  }
}

// Keeps the sums from hiding gaps that cancel, wholly or in part.
fn add_warning(edit sheet: Page, entered: Counts, equation: Equation, sums: [Int]) {
  claim sheet.stated == old sheet.stated + phrases.of_warning(equation, entered)

  styles = totals.canceling_styles(equation, entered)
  if styles.is_empty() { return }

  names = style_names(entered, styles)
  sheet.state("    Warning: ")
  if balance.gap(equation, sums) == 0 {
    sheet.finish_line("the sums agree, but gaps remain in {names}.")
  } else {
    in_question = styles.sum(id => balance.gap(equation, entered.styles[id].values).abs())
    sheet.finish_line("gaps partly cancel. Those in {names} add up to {in_question}.")
  }
}

fn style_names(entered: Counts, styles: [StyleId]) -> Text {
  names = styles.map(id => entered.styles[id].name).join(", ")
  if styles.size == 1 { "style {names}" } else { "styles {names}" }
}

table source(kind: Kind) -> Str {
  :pile     => "hand count"
  :total    => "record"
  :incident => "notes"
}

// The columns are padded here and not by a library, so that the proof can follow each count.
fn add_figures(edit sheet: Page, office: Rules, values: [Int], is_recounted: fn(FigureId) -> Bool) {
  claim sheet.stated == old sheet.stated + phrases.of_figures(office, values)

  widths = column_widths(office, values)
  for id in 0..office.figures.size {
    add_figure(edit sheet, office, values, id, is_recounted(id), widths)
  }
}

// The other incidents are only listed with the notes, since they can't affect the balance.
fn is_shown(office: Rules, id: FigureId) -> Bool {
  office.figures[id].kind is not :incident or office.is_in_an_equation(id)
}

data Widths { name: Int = 0, count: Int = 0, source: Int = 0 }

fn column_widths(office: Rules, values: [Int]) -> Widths {
  var widths = Widths {}
  for id, figure in office.figures {
    if not is_shown(office, id) { continue }
    widths.name = max(widths.name, unicode.display_width(figure.name))
    widths.count = max(widths.count, "{values[id]}".size)
    widths.source = max(widths.source, source(figure.kind).size)
  }

  widths
}

fn add_figure(
  edit sheet: Page,
  office: Rules,
  values: [Int],
  id: FigureId,
  is_recounted: Bool,
  widths: Widths,
) {
  claim sheet.stated == old sheet.stated + phrases.of_figure(office, values, id)

  if not is_shown(office, id) { return }

  (figure, count) = (office.figures[id], values[id])
  sheet.state("  {figure.name} ")
  sheet.spaces(widths.name - unicode.display_width(figure.name) + widths.count - "{count}".size)
  sheet.state(" {count}  ")
  mark = if is_recounted { " (recounted)" } else { "" }
  sheet.add("{source(figure.kind).pad_end(widths.source)}  {figure.label}{mark}\n")
}

fn add_equation(edit sheet: Page, office: Rules, equation: Equation, values: [Int]) {
  claim sheet.stated == old sheet.stated + [phrases.equation_line(equation, values)]

  gap = balance.gap(equation, values)
  sheet.state("  {equation.label}: {if gap == 0 { "holds" } else { "OFF BY {gap.abs()}" }}\n")
  add_side(edit sheet, office, equation.left, values)
  add_side(edit sheet, office, equation.right, values)
}

// Shows the working, as in "315 = received 500 - unused 185".
fn add_side(edit sheet: Page, office: Rules, terms: [Term], values: [Int]) {
  var working = List<Text>()
  for at, term in terms {
    if term.sign is :minus { working.push("-") } else if at > 0 { working.push("+") }
    working.push("{office.figures[term.figure].name} {values[term.figure]}")
  }

  total = "{balance.side_total(terms, values)}"
  sheet.item(4, "{total.pad_start(5)} = ", working.join(" "))
}

fn add_finding(
  edit sheet: Page,
  office: Rules,
  entered: Counts,
  finding: Finding,
  has_agreed_pile: Bool,
) {
  claim sheet.stated == old sheet.stated + phrases.of_finding(finding)

  sheet.blank_line()
  if finding.explanations.is_empty() {
    ending = if has_agreed_pile { "fits these gaps and the recounts" } else { "closes these gaps" }
    sheet.paragraph(2, "No combination of up to three known mistakes {ending}.")
    return
  }

  sheet.paragraph(2, "Possible explanations, likeliest first:")
  for at, found in finding.explanations {
    add_explanation(edit sheet, office, entered, at + 1, found)
  }

  if finding.omitted > 0 {
    more =
      finding.omitted.with_noun("more unconfirmed explanation", "more unconfirmed explanations")
    sheet.paragraph(2, "Use --all to see {more}.")
  }
}

fn add_explanation(
  edit sheet: Page,
  office: Rules,
  entered: Counts,
  number: Int,
  found: Explanation,
) {
  subject = if found.guesses.size == 1 { "This" } else { "Together, these" }
  styles = style_names(entered, found.styles())
  sheet.state("  {number}. UNCONFIRMED. ")
  sheet.finish_line("{subject} would leave no gap in {styles}:")
  for at, guess in found.guesses {
    mistake = office.mistakes[guess.mistake]
    sheet.item(5, "- ", "{mistake.label} ({guess.ballots.with_noun("ballot", "ballots")})")
    sheet.paragraph(7, "If so, {consequences(office, entered, guess)}.")
    if mistake.incident is some(incident) {
      support = if found.fits_notes[at] { "Fits the notes" } else { "Not covered by the notes" }
      sheet.paragraph(7, "{support}: {office.figures[incident].label}")
    }
  }
}

// Says which figures would be wrong. It gives no corrected counts, which someone might copy down.
fn consequences(office: Rules, entered: Counts, guess: Guess) -> Text {
  var parts = List<Text>()
  for style in guess.styles() {
    for term in explanation.errors_in(office, guess, style) {
      figure = "'{office.figures[term.figure].name}' in {style_names(entered, [style])}"
      parts.push(
        "{figure} is {guess.ballots} too {if term.sign is :plus { "high" } else { "low" }}"
      )
    }
  }

  parts.join(", and ")
}

fn add_notes(edit sheet: Page, office: Rules, entered: Counts) {
  claim sheet.stated == old sheet.stated

  if entered.notes.is_empty() and entered.remarks.is_empty() { return }

  sheet.heading("NOTES FROM THE DAY")
  for note in entered.notes {
    style = if note.style is some(id) { style_names(entered, [id]) } else { "style not known" }
    ballots = note.ballots.with_noun("ballot", "ballots")
    details = if note.text.is_empty() { "" } else { ": {note.text}" }
    sheet.item(2, "- ", "{office.figures[note.incident].label} ({ballots}, {style}){details}")
  }

  for remark in entered.remarks { sheet.item(2, "- ", remark) }
}

fn add_recounts(edit sheet: Page, office: Rules, entered: Counts) {
  claim sheet.stated == old sheet.stated

  if entered.styles.all(style => style.earlier.is_empty()) { return }

  sheet.heading("RECOUNTS")
  for style in entered.styles {
    for id, figure in office.figures {
      if not style.earlier.has(id) { continue }
      trail = style.counts_of(id).map(count => "{count}").join(", then ")
      mark = if style.is_agreed(office, id) { " (agreed)" } else { "" }
      sheet.item(2, "- ", "{figure.label}, style {style.name}: {trail}{mark}")
    }
  }
}

fn add_piles(edit sheet: Page, office: Rules, entered: Counts, all_findings: [Finding]) {
  piles = checklist.plan(office, entered, all_findings, :pile)
  if piles.is_empty() and not all_findings.is_empty() {
    add_no_pile_left(edit sheet)
  } else {
    add_checks(edit sheet, office, entered, "PILES TO RECOUNT FIRST", piles)
  }
}

fn add_no_pile_left(edit sheet: Page) {
  sheet.state("\nNO PILE LEFT TO RECOUNT. Report any gap that remains.\n")
}

fn add_checks(edit sheet: Page, office: Rules, entered: Counts, title: Str, checks: [Check]) {
  claim sheet.stated == old sheet.stated + phrases.of_checks(checks)

  if checks.is_empty() { return }

  sheet.heading(title)
  for at, check in checks {
    marker = "{at + 1}. "
    figure = office.figures[check.figure]
    sheet.item(2, marker, "{figure.label}, {style_names(entered, [check.style])}")
    sheet.spaces(2 + marker.size)
    match check.reason {
      :suspected(mistake, _) => {
        sheet.state("Unconfirmed: ")
        sheet.finish_line(office.mistakes[mistake].label)
      }
      :enough_alone(_) => {
        sheet.state("Unconfirmed: ")
        sheet.finish_line("An error here alone could explain the gaps")
      }
      :in_failing_equations(count) => {
        sheet.finish_line("It's in {count.with_noun("equation", "equations")} with a gap.")
      }
    }
  }
}
