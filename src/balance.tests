import ./helpers { example_counts, example_office, style_text }

fn gaps_of(parts: [Text]) -> List<Int> {
  style = example_counts(parts).styles[0]
  example_office().equations.map(equation => gap(equation, style))
}

test "a gap is the left side less the right" {
  expect gaps_of([style_text("A")]) == [0, 0, 0, 0]
  expect gaps_of([style_text("A", voted: 62)]) == [-2, 0, -2, 0]
  expect gaps_of([style_text("A", checkins: 73, unused: 129)]) == [1, 3, 0, 0]
}

test "a note counts only where an equation names its incident" {
  short = style_text("A", checkins: 71, unused: 129)
  expect gaps_of([short]) == [1, 1, 0, 0]
  expect gaps_of([short, "note: 1 walkout in A"]) == [0, 0, 0, 0]
  expect gaps_of([short, "note: 1 jam in A"]) == [1, 1, 0, 0]
  expect gaps_of([short, style_text("B"), "note: 1 walkout in B"]) == [1, 1, 0, 0]
}

test "a surplus in one style doesn't cancel a shortage in another" {
  entered =
    example_counts([style_text("A", voted: 61), style_text("B"), style_text("C", voted: 59)])
  expect unbalanced_styles(example_office(), entered) == [0, 2]
}
