// The phrases that the sheet has to contain. Only claims use this, and it's kept apart from the
// code that writes the sheet, so that one slip can't change both.
import ./balance { all_hold, exact_gap, holds }
import ./checklist { Check }
import ./counts { Counts, Style }
import ./findings { Finding }
import ./rules { Equation, Rules }
import ./totals { exact_sums, has_canceling_gaps }

pub spec fn of_sections(office: Rules, entered: Counts, all_findings: [Finding]) -> [List<u8>] {
  range_list(0, entered.styles.size).flat_map(id => {
    of_section(office, entered.styles[id], all_findings.first_where(finding => finding.style == id))
  })
}

pub spec fn of_section(office: Rules, style: Style, finding: Finding?) -> [List<u8>] {
  of_style(office, style) + of_finding(finding)
}

pub spec fn of_style(office: Rules, style: Style) -> [List<u8>] {
  [heading(office, style)]
    + of_figures(office, style.values)
    + office.equations.map(equation => equation_line(equation, style.values))
}

pub spec fn of_totals(office: Rules, entered: Counts) -> [List<u8>] {
  sums = exact_sums(office, entered)
  [totals_heading(office, entered)]
    + of_figures(office, sums)
    + office.equations.flat_map(equation => {
      [equation_line(equation, sums)] + of_warning(equation, entered)
    })
}

pub spec fn of_warning(equation: Equation, entered: Counts) -> [List<u8>] {
  if has_canceling_gaps(equation, entered) { ["    Warning: ".bytes] } else { [] }
}

pub spec fn of_figures(office: Rules, values: [Int]) -> [List<u8>] {
  range_list(0, office.figures.size).flat_map(id => of_figure(office, values, id))
}

// The name and the count of a pile, a total, or an incident that's in an equation.
pub spec fn of_figure(office: Rules, values: [Int], id: Int) -> [List<u8>] {
  figure = office.figures.get(id) else return []
  count = values.get(id) else return []
  is_used = any equation in office.equations {
    (any term in equation.left { term.figure == id })
      or (any term in equation.right { term.figure == id })
  }

  if figure.kind is :incident and not is_used { return [] }
  ["  {figure.name} ".bytes, " {count}  ".bytes]
}

// A numbered label for each explanation.
pub spec fn of_finding(finding: Finding?) -> [List<u8>] {
  count = if finding is some(found) { found.explanations.size } else { 0 }
  range_list(0, count).map(at => "  ".bytes + signed_decimal(at + 1) + ". UNCONFIRMED. ".bytes)
}

// A label for each pile or record that's listed because of an explanation, or because it alone
// could be one.
pub spec fn of_checks(checks: [Check]) -> [List<u8>] {
  checks.flat_map(check => if check.reason is :suspected(_, _) | :enough_alone(_) {
    ["Unconfirmed: ".bytes]
  } else {
    []
  })
}

pub spec fn of_piles(all_findings: [Finding], piles: [Check]) -> [List<u8>] {
  if all_findings.is_empty() or not piles.is_empty() { return of_checks(piles) }
  ["\nNO PILE LEFT TO RECOUNT. Report any gap that remains.\n".bytes]
}

pub spec fn heading(office: Rules, style: Style) -> [u8] {
  if every equation in office.equations { holds(equation, style) } {
    "\nSTYLE {style.name}: BALANCED\n".bytes
  } else {
    "\nSTYLE {style.name}: NOT BALANCED\n".bytes
  }
}

// However the sums come out, a gap in any style keeps this from saying BALANCED.
pub spec fn totals_heading(office: Rules, entered: Counts) -> [u8] {
  if all_hold(office, entered) {
    "\nALL STYLES: BALANCED\n".bytes
  } else {
    "\nALL STYLES: NOT BALANCED\n".bytes
  }
}

pub spec fn equation_line(equation: Equation, values: [Int]) -> [u8] {
  gap = exact_gap(equation, values)
  if gap == 0 { return "  {equation.label}: holds\n".bytes }

  "  {equation.label}: OFF BY ".bytes + signed_decimal(max(gap, -gap)) + ['\n']
}

pub spec fn verdict(office: Rules, entered: Counts) -> [u8] {
  if all_hold(office, entered) {
    "\nRESULT: BALANCED. ".bytes
  } else {
    "\nRESULT: NOT BALANCED. ".bytes
  }
}
