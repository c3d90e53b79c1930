import ./helpers { example_counts, example_office, style_text }

// The gaps of the first style.
fn first_gaps(parts: [Text]) -> Gaps { gaps_of(example_office(), example_counts(parts).styles[0]) }

test "a gap is the left side less the right" {
  expect first_gaps([style_text("A")]) == [0, 0, 0, 0]
  expect first_gaps([style_text("A", voted: 62)]) == [-2, 0, -2, 0]
  expect first_gaps([style_text("A", checkins: 73, unused: 129)]) == [1, 3, 0, 0]
}

test "a note counts only where an equation names its incident" {
  short = style_text("A", checkins: 71, unused: 129)
  expect first_gaps([short]) == [1, 1, 0, 0]
  expect first_gaps([short, "note: 1 walkout in A"]) == [0, 0, 0, 0]
  expect first_gaps([short, "note: 1 jam in A"]) == [1, 1, 0, 0]
  expect first_gaps([short, style_text("B"), "note: 1 walkout in B"]) == [1, 1, 0, 0]
}

test "a surplus in one style doesn't cancel a shortage in another" {
  entered =
    example_counts([style_text("A", voted: 61), style_text("B"), style_text("C", voted: 59)])
  expect unbalanced_styles(example_office(), entered) == [0, 2]
}
