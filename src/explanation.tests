import ./helpers { example_counts, example_office, guess, style_text }

fn accepts(parts: [Text], guesses: [Guess]) -> Bool {
  is_exact(example_office(), example_counts(parts), guesses)
}

test "the amount has to be exact" {
  ballots = each(1, 2, 3)
  expect accepts([style_text("A", voted: 62)], [guess("box was over", ballots)]) == (ballots == 2)
}

test "closing one equation while another stays open, or opens, isn't enough" {
  // This would close Supply, and leave Scanner open.
  expect not accepts([style_text("A", voted: 61)], [guess("unused ballots were over", 1)])

  // This would close Supply, and open Scanner.
  expect not accepts([style_text("A", unused: 131)], [guess("box was over", 1)])
}

test "a mistake between two styles has to close both" {
  misfiled = guess("another style's pile", 1, 0, 1)
  expect accepts([style_text("A", voted: 59), style_text("B", voted: 61)], [misfiled])
  expect not accepts([style_text("A", voted: 59), style_text("B", voted: each(60, 62))], [misfiled])
}

test "an explanation is one to three of the known mistakes" {
  one = guess("box was over", 1)
  expect not accepts([style_text("A")], [])
  expect accepts([style_text("A", voted: 63)], [one, one, one])
  expect not accepts([style_text("A", voted: 64)], [one, one, one, one])
  expect not accepts([style_text("A", voted: 67)], [guess("box was over", 7)])
  expect not accepts([style_text("A", voted: 59)], [guess("another style's pile", 1)])
}

test "a pile can't be overcounted by more than it holds" {
  enough = style_text("A", checkins: 10, scanned: 0, voted: 4, unused: 190)
  too_few = style_text("A", checkins: 9, scanned: 0, voted: 3, unused: 191)
  (two, rescanned) = (guess("box was over", 2), guess("scanned twice", 1))
  expect accepts([enough], [two, two])
  expect accepts([enough], [guess("box was over", 5), guess("box was under", 1)])

  // These close every equation, but the box would have held -1 ballots.
  guesses = [two, two, rescanned]
  expect is_closed(example_office(), example_counts([too_few]), guesses, 0)
  expect not accepts([too_few], guesses)
}

test "a mistake involves at least one ballot" {
  empty_bin = style_text("A", checkins: 63, voted: 61, emergency: 0, unused: 137)
  expect accepts([empty_bin], [guess("box was over", 1)])
  expect not accepts([empty_bin], [guess("box was over", 1), guess("scanned later", 0)])
}

test "a mistake that does the same to both styles has the earlier one first" {
  var office = example_office()
  (forward, backward) =
    (guess("another style's pile", 1, 0, 1), guess("another style's pile", 1, 1, 0))
  office.mistakes[forward.mistake].other_errors[0].sign = :minus
  entered = example_counts([style_text("B", voted: 59), style_text("A", voted: 59)])
  expect is_exact(office, entered, [forward]) and not is_exact(office, entered, [backward])
}

test "a mistake that leaves an agreed pile wrong is refused, in either of its styles" {
  (both, misfiled) = (
    style_text("A", voted: 59) + style_text("B", voted: 61),
    guess("another style's pile", 1, 0, 1),
  )
  agreed = example_counts([both, each("recount voted in A: 59", "recount voted in B: 61")])
  others_recounted = example_counts([both, "recount unused in A: 130", "recount scanned in B: 60"])
  var office = example_office()
  expect is_exact(office, agreed, [misfiled])

  office.mistakes[misfiled.mistake].survives_recount = false
  expect not is_exact(office, agreed, [misfiled])
  expect is_exact(office, others_recounted, [misfiled])
}

test "it's refused even if another mistake would offset it" {
  guesses = [guess("box was over", 1), guess("box was under", 1), guess("checked in twice", 1)]
  expect accepts([style_text("A", checkins: 71)], guesses)
  expect not accepts([style_text("A", checkins: 71), "recount voted in A: 60"], guesses)
}
