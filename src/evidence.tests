import ./helpers { example_counts, example_office, guess, style_text }

fn fits(notes: Str, guesses: [Guess]) -> List<Bool> {
  office = example_office()
  Evidence.new(office, example_counts([style_text("A"), style_text("B"), notes]))
    .fits_notes(guesses)
}

test "a note has to be of the right incident, style and size" {
  twice = [guess("scanned twice", 2)]
  expect fits(each("note: 2 jam", "note: 3 jam in A", "note: 1 jam\nnote: 1 jam in A"), twice)
    == [true]
  expect fits(each("", "note: 1 jam", "note: 2 jam in B", "note: 2 mixup"), twice) == [false]
}

test "a mistake between two styles fits a note in either" {
  expect fits("note: 1 mixup in {each("A", "B")}", [guess("given another", 1, 0, 1)]) == [true]
}

test "a noted ballot is used once" {
  (in_a, in_b) = (guess("scanned twice", 1, 0), guess("scanned twice", 1, 1))
  expect fits("note: 1 jam", [in_a, in_b]).count(is_covered => is_covered) == 1
  expect fits("note: 1 jam\nnote: 1 jam in A", [in_a, in_b]) == [true, true]
  expect fits("note: 2 jam", [guess("scanned twice", 2), in_a, in_b]) == [false, true, true]
}
