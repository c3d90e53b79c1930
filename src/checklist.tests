import random
import ./helpers { example_counts, example_office, style_text }
import ./made_up

fn planned(kind: Kind, parts: [Text]) -> Text {
  office = example_office()
  entered = example_counts(parts)
  plan(office, entered, findings.collect(office, entered, none), kind)
    .map(check => "{entered.styles[check.style].name} {office.figures[check.figure].name}")
    .join(", ")
}

test "a style that balances has nothing to check" {
  expect planned(each(Kind.pile, Kind.total), [style_text("A")]) == ""
}

test "a pile is listed once, and the smaller of two comes first" {
  parts = [style_text("A", voted: 61), style_text("B"), style_text("C", voted: 59)]
  expect planned(:pile, parts) == "C voted, A voted"
  expect planned(:total, parts) == ""
}

test "the likeliest explanation's piles come first" {
  short = style_text("A", checkins: 71, unused: 129)
  expect planned(:pile, [short]) == "A emergency, A unused, A provisional"
  expect planned(:pile, [short, style_text("B", unused: 131)])
    == "A emergency, A unused, B unused, A provisional"
}

test "a scanner's mistake names the pile that would show it, and the record" {
  expect planned(:pile, [style_text("A", scanned: 59)]) == "A voted"
  expect planned(:total, [style_text("A", scanned: 59)]) == "A scanned"
}

test "with no pile under suspicion, those in the failing equations are listed" {
  expect planned(:pile, [style_text("A", checkins: 71)]) == "A provisional, A emergency"
  expect planned(:total, [style_text("A", checkins: 71)]) == "A checkins"
}

test "an unexplained style comes last, beginning with the pile in the most failing equations" {
  parts = [style_text("A", voted: 600), style_text("B", unused: 131)]
  expect planned(:pile, parts)
    == "B unused, A voted, A spoiled, A provisional, A emergency, A unused"

  // B's extra ballot may also have come from the printer.
  expect planned(:total, parts) == "B received, A scanned, A received"
}

test "of all styles' other piles, those that alone could explain the gaps come first" {
  parts = [style_text("A", unused: 3), style_text("B", voted: 600)]
  expect planned(:pile, parts).starts_with("B voted, A unused, A spoiled, B spoiled, ")
}

test "a pile that would have to hold less than nothing isn't one of those" {
  // Both have 70 more ballots than were received.
  emptied = style_text("A", checkins: 200, scanned: 190, voted: 190, unused: 70)
  overdrawn = style_text("A", checkins: 201, scanned: 191, voted: 191, unused: 69)
  expect planned(:pile, [emptied]) == "A unused, A spoiled, A provisional, A emergency, A voted"
  expect planned(:pile, [overdrawn]) == "A spoiled, A provisional, A emergency, A unused, A voted"
}

fn suspects_figure(office: Rules, guess: Guess, style: StyleId, figure: FigureId) -> Bool {
  mistake = office.mistakes[guess.mistake]
  (is_first, is_second) = (guess.style == style, guess.other_style == some(style))
  ((is_first or is_second) and mistake.revealing_piles.has(figure))
    or (is_first and mistake.errors.any(error => error.figure == figure))
    or (is_second and mistake.other_errors.any(error => error.figure == figure))
}

// The position of the likeliest explanation that suspects a figure.
fn first_suspected(
  office: Rules,
  all_findings: [Finding],
  style: StyleId,
  figure: FigureId,
) -> Int? {
  all_findings
    .filter_map(finding => {
      finding.explanations.find_where(found => {
        found.guesses.any(guess => suspects_figure(office, guess, style, figure))
      })
    })
    .min()
}

// No made-up equation needs a count as large as 20.
fn some_count_balances(office: Rules, take style: Style, figure: FigureId) -> Bool {
  for count in 0..20 {
    style.values[figure] = count
    if balance.is_balanced(office, style) { return true }
  }

  false
}

// Goes through the figures one by one, and gives those to check the place that NOTES.md says.
fn model_plan(
  office: Rules,
  entered: Counts,
  all_findings: [Finding],
  kind: Kind,
) -> Map<(StyleId, FigureId), (Int, Int, Int)> {
  var places = Map<(StyleId, FigureId), (Int, Int, Int)>()
  of_kind =
    List.filled_by(office.figures.size, id => id).filter(id => office.figures[id].kind == kind)
  for id, style in entered.styles {
    figures = of_kind.filter(figure => not made_up.is_agreed(style, figure))
    has_suspect =
      figures.any(figure => first_suspected(office, all_findings, id, figure) is not none)
    is_explained =
      all_findings.any(finding => finding.style == id and not finding.explanations.is_empty())
    for figure in figures {
      failing = office.equations.count(equation => {
        balance.gap(equation, style.values) != 0
          and (equation.left + equation.right).any(term => term.figure == figure)
      })

      if first_suspected(office, all_findings, id, figure) is some(position) {
        places[(id, figure)] = (0, position, style.values[figure])
      } else if failing > 0 and not has_suspect and (kind is :pile or not is_explained) {
        group = if some_count_balances(office, style, figure) { 1 } else { 2 }
        places[(id, figure)] = (group, -failing, style.values[figure])
      }
    }
  }

  places
}

fn compare_with_model(seed: Int) {
  var rng = random.new(seed)
  var office = made_up.random_rules(edit rng), entered = made_up.random_counts(edit rng)
  compare_plans(office, entered)
  made_up.add_recounts(edit rng, edit office, edit entered)
  compare_plans(office, entered)
}

fn compare_plans(office: Rules, entered: Counts) {
  all_findings = findings.collect(office, entered, 5)
  for kind in [Kind.pile, Kind.total] {
    expected = model_plan(office, entered, all_findings, kind)
    checks = plan(office, entered, all_findings, kind)
    listed = checks.map(check => (check.style, check.figure))
    expect listed.sorted() == expected.keys().sorted()
    expect listed.map(figure => expected[figure]).is_sorted()
    for check in checks {
      expect (check.reason is :enough_alone(_)) == (expected[(check.style, check.figure)].0 == 1)
      if check.reason is :suspected(mistake, position) {
        expect all_findings.any(finding => {
          finding.explanations.get(position) is some(found) and found.guesses.any(guess => {
            guess.mistake == mistake and suspects_figure(office, guess, check.style, check.figure)
          })
        })
      }
    }
  }
}

test "the plan agrees with a plain model" (seed: Int) { compare_with_model(seed) }

test "the plan agrees with the model on enough days to meet the rare ones" {
  for seed in 0..3_000 { compare_with_model(seed) }
}
