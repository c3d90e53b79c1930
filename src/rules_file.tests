import random
import ./counts_file
import ./made_up

const figures = "total given: Given\npile voted: Voted\nincident fled: Left with a ballot\n"

fn whole_refusal(text: Str) -> Text {
  _ = parse(text) catch problem { return "{problem.line else 0}: {problem.message}" }
  "accepted"
}

// Returns what's wrong with the rules that follow the three figures.
fn refusal(rest: Str) -> Text { whole_refusal("{figures}{rest}") }

test "figures and equations are read in order" {
  found = parse("{figures}Equation All ballots: Given-fled = voted")
  expect found.figures.map(figure => figure.kind) == [:total, :pile, :incident]
  expect found.figures[2] == Figure { kind: :incident, name: "fled", label: "Left with a ballot" }
  expect found.equations == [
    Equation {
      label: "All ballots",
      left: [Term { sign: :plus, figure: 0 }, Term { sign: :minus, figure: 2 }],
      right: [Term { sign: :plus, figure: 1 }],
    },
  ]
}

test "a bad figure is refused" {
  expect refusal("pile Voted: Again") == "4: 'Voted' is declared twice"
  for word in ["place", "style", "note", "remark", "Note"] {
    expect refusal("pile {word}: x") == "4: '{word}' is a reserved word"
  }

  expect refusal("pile unused:") == "4: 'unused' needs a description"
  expect refusal(each("pile: x", "pile a b: x", "pile a-b: x"))
    == "4: a name is one word of letters, digits and _, as in 'pile early_votes:'"
  expect refusal("heap a: x").starts_with("4: expected pile, total, incident")
}

test "a bad equation is refused" {
  expect refusal("") == "0: there are no equations"
  expect refusal("equation: given = voted")
    == "4: an equation needs a name, as in 'equation Voters:'"
  expect refusal("equation A: given") == "4: an equation needs exactly one ="
  expect refusal("equation A: given = voted = fled") == "4: an equation needs exactly one ="
  expect refusal("equation A: given = voted +") == "4: a figure's name is missing"
  expect refusal("equation A: given = votes") == "4: 'votes' isn't declared above this line"
  expect refusal("equation A: given = voted + given") == "4: 'given' is used twice"
  expect refusal("equation A: given = voted\nequation a: given = fled")
    == "5: there's already an equation named 'a'"
}

test "a mistake takes the lines up to the next declaration" {
  found = parse("""
    {figures}
    mistake: Miscounted
      too high: voted, given
      ballots: 2, all voted
    equation A: given = voted
    mistake: Misfiled
      too low: voted
      Too high in other style: voted
      too low in other style: fled
      fits note: fled
      recount: voted
    """)
  expect found.mistakes == [
    Mistake {
      label: "Miscounted",
      errors: [Term { sign: :plus, figure: 1 }, Term { sign: :plus, figure: 0 }],
      amounts: [:exactly(2), :all_of(1)],
    },
    Mistake {
      label: "Misfiled",
      errors: [Term { sign: :minus, figure: 1 }],
      other_errors: [Term { sign: :plus, figure: 1 }, Term { sign: :minus, figure: 2 }],
      amounts: [:exactly(1)],
      incident: 2,
      revealing_piles: [1],
    },
  ]
}

test "a bad mistake is refused" {
  expect refusal(each("mistake:", "mistake a: b"))
    == "4: write a mistake as 'mistake: what happened'"
  expect refusal("mistake: M") == "4: a mistake needs a 'too high:' or a 'too low:' line"

  start = "mistake: M\ntoo low: voted\n"
  expect refusal("{start}too high: voted") == "4: 'voted' is used twice"
  expect refusal("{start}too high in other style: voted, voted") == "4: 'voted' is used twice"
  expect refusal("{start}too low: given") == "6: this mistake already has a 'too low:' line"
  expect refusal("{start}too big: given") == "6: a mistake can't have a 'too big:' line"
  expect refusal("{start}recount: given") == "6: no pile named 'given' is declared above this line"
  expect refusal("{start}fits note: voted")
    == "6: no incident named 'voted' is declared above this line"
  expect refusal("{start}too high in other style: voted\nballots: all voted")
    == "4: a mistake that involves another style can't use 'all'"
  expect refusal("{start}ballots: {each("", "0", "-1", "1 2", "1,")}")
    == "6: expected numbers from 1 to 999999999 or 'all FIGURE', separated by commas"
}

test "a mistake survives a recount only if it says yes, once" {
  start = "equation A: given = voted\nmistake: M\ntoo low: voted\n"
  (line, survives) =
    each(("", false), ("survives recount: no", false), ("Survives Recount: YES", true))
  expect parse("{figures}{start}{line}").mistakes[0].survives_recount == survives
  expect refusal("{start}survives recount: {each("", "y", "true", "yes, no")}")
    == "7: 'survives recount' has to be yes or no"
  expect refusal("{start}survives recount: no\nSURVIVES recount: no")
    == "8: this mistake already has a 'survives recount:' line"
}

test "a style can be listed wherever a declaration can stand" {
  var declarations: List<Text> = [
    "total given: Given",
    "pile voted: Voted",
    "mistake: M\ntoo low: voted",
    "equation A: given = voted",
  ]

  without = parse(declarations.join("\n"))
  declarations.insert(each(0..5), "STYLE: Ward 4, Rep\nstyle: 101")
  expect parse(declarations.join("\n")) == Rules { ..without, styles: ["Ward 4, Rep", "101"] }
}

test "a bad style is refused" {
  expect refusal("style: Ward É\nstyle: ward  e\u{301}") == "5: style ward e\u{301} is listed twice"
  expect refusal("style:") == "4: a style needs a name"
  expect refusal("style: A: north") == "4: a style's name can't contain a colon"

  unexpected = "expected pile, total, incident, equation, mistake or style, not"
  expect refusal("style A: north") == "4: {unexpected} 'style A'"
  expect refusal("mistake: M\ntoo low: voted\nstyle: A\nballots: 2") == "7: {unexpected} 'ballots'"
}

test "rules are accepted just if each pile and total is in an equation" (seed: Int) {
  var rng = random.new(seed)
  office = made_up.random_rules(edit rng)
  text = made_up.rules_text(office)
  if made_up.first_unchecked(office) is some(id) {
    expect whole_refusal("# Line 1\nstyle: A\n{text}")
      == "{id + 3}: 'f{id}' is in no equation, so nothing would check it"
  } else {
    expect parse(text).equations == office.equations
  }
}

test "any other problem is reported ahead of a pile that's in no equation" {
  start = "equation A: given = fled\nmistake: M\ntoo low: voted\n"
  expect refusal(start) == "2: 'voted' is in no equation, so nothing would check it"
  later = each("words", "ballots: 0", "style:", "pile x:", "equation B: given", "mistake: N")
  expect refusal("{start}{later}").starts_with("7: ")
}

// It ends on line 7, in the middle of a `ballots` line.
const before_amounts = "equation A: given = voted\nmistake: M\ntoo low: voted\nballots: "

test "a list of amounts is read as written, unless a comma could mark thousands" {
  first = each(1, 50, 1000)
  var written = "{first}", amounts: List<Amount> = [:exactly(first)], is_unclear = false
  for _ in 0..2 {
    (comma, number) = (each(",", ", ", " ,"), each(7, 99, 100, 999, 1000))
    written.add("{comma}{number}")
    amounts.push(:exactly(number))
    if comma == "," and 100 <= number <= 999 { is_unclear = true }
  }

  if is_unclear {
    expect refusal("{before_amounts}{written}").starts_with("7: a comma before three digits")
  } else {
    expect parse("{figures}{before_amounts}{written}").mistakes[0].amounts == amounts
  }
}

test "an unclear comma gets its advice, whatever else is on the line" {
  written = each("1,000", "1,050", "1,000,000", "0,250", "all voted, 1,250", "1,250 ballots")
  expect refusal("{before_amounts}{written}").starts_with("7: a comma before three digits")
}

test "'all' matches whatever its case" {
  found = parse("{figures}{before_amounts}2, {each("All", "ALL", "aLl")} Voted")
  expect found.mistakes[0].amounts == [:exactly(2), :all_of(1)]
}

test "a name can have any combining mark, after its first character" {
  ranges = unicode.category_ranges("M") else panic("marks are a category")
  for range in ranges.chunks(2) {
    for code in range[0]..=range[1] {
      mark = Char.of(u32(code)) else panic("a mark is a character")
      name = "a{mark}{mark}b"
      office = parse("total given: G\npile {name}: P\nequation A: given = {name}")
      entered = counts_file.parse(office, "style: A\ngiven: 1\n{unicode.nfc(name)}: 2")
      expect office.figures[1].name == name and entered.styles[0].values == [1, 2]
      expect refusal("pile {mark}a: P").starts_with("4: a name is one word")
    }
  }
}
