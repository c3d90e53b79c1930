// Collects what there is to say about each style that doesn't balance.
import ./balance
import ./counts { Counts, StyleId }
import ./explanation { Explanation }
import ./rules { Rules }
import ./search { Search }

// `omitted` counts the less likely explanations that aren't in the list.
pub data Finding { style: StyleId, explanations: List<Explanation>, omitted: Int }

// Keeps at most `limit` explanations for each style, or all of them if there's no limit.
pub fn collect(office: Rules, entered: Counts, limit: Size?) -> List<Finding> {
  // Explaining a style doesn't take it off the list.
  claim result.map(finding => finding.style) == balance.unbalanced_styles(office, entered)
  claim every finding in result {
    every found in finding.explanations {
      explanation.explains(office, entered, found.guesses)
        and found.guesses.any(guess => guess.names(finding.style))
    }
  }

  var searcher = Search.new(office, entered)
  var findings = List<Finding>()
  for style in balance.unbalanced_styles(office, entered) {
    found = searcher.explain(style)
    shown = found.first_items(limit else found.size)
    findings.push(Finding { style, explanations: shown, omitted: found.size - shown.size })
  }

  findings
}
