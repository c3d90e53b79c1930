const figures = "total given: Given\npile voted: Voted\nincident fled: Left with a ballot\n"

// Returns what's wrong with the rules that follow the three figures.
fn refusal(rest: Str) -> Text {
  _ = parse("{figures}{rest}") catch problem { return "{problem.line else 0}: {problem.message}" }
  "accepted"
}

test "figures and equations are read in order" {
  found = parse("{figures}Equation All ballots: Given-fled = voted")
  expect found.figures.map(figure => figure.kind) == [:total, :pile, :incident]
  expect found.figures[2] == Figure { kind: :incident, name: "fled", label: "Left with a ballot" }
  expect found.equations == [
    Equation {
      label: "All ballots",
      left: [Term { sign: :plus, figure: 0 }, Term { sign: :minus, figure: 2 }],
      right: [Term { sign: :plus, figure: 1 }],
    },
  ]
}

test "a bad figure is refused" {
  expect refusal("pile Voted: Again") == "4: 'Voted' is declared twice"
  expect refusal("pile style: Style") == "4: 'style' is a reserved word"
  expect refusal("pile unused:") == "4: 'unused' needs a description"
  expect refusal(each("pile: x", "pile a b: x", "pile a-b: x"))
    == "4: a name is one word of letters, digits and _, as in 'pile early_votes:'"
  expect refusal("heap a: x").starts_with("4: expected pile, total, incident")
}

test "a bad equation is refused" {
  expect refusal("") == "0: there are no equations"
  expect refusal("equation: given = voted")
    == "4: an equation needs a name, as in 'equation Voters:'"
  expect refusal("equation A: given") == "4: an equation needs exactly one ="
  expect refusal("equation A: given = voted = fled") == "4: an equation needs exactly one ="
  expect refusal("equation A: given = voted +") == "4: a figure's name is missing"
  expect refusal("equation A: given = votes") == "4: 'votes' isn't declared above this line"
  expect refusal("equation A: given = voted + given") == "4: 'given' is used twice"
  expect refusal("equation A: given = voted\nequation a: given = fled")
    == "5: there's already an equation named 'a'"
}
