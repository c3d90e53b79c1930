// Writes made-up rules and counts as files, and reads the sheet as a poll worker would, comparing
// it with what went into them. The arithmetic here shares nothing with the program.
import random
import ./counts { Count, Counts }
import ./counts_file
import ./explanation { Guess }
import ./findings { Finding }
import ./made_up { piles, totals_and_piles }
import ./rules { Equation, Kind, Rules, Term }
import ./rules_file
import ./sheet

data Day {
  office: Rules,
  entered: Counts,
  all_findings: List<Finding>,
  printed: Text,
  with_totals: Text,
}

// Now and then, a figure is `large`. Half the days have recounts.
fn made_up_day(seed: Int, large: Count) -> Day {
  var rng = random.new(seed)
  var office = made_up.random_rules(edit rng)
  while made_up.first_unchecked(office) is not none { office = made_up.random_rules(edit rng) }

  var entered = made_up.random_counts(edit rng)
  for edit style in entered.styles {
    if rng.chance(0.2) {
      style.values[made_up.one_of(edit rng, totals_and_piles)] = large
    }
  }

  if rng.chance(0.5) { made_up.add_recounts(edit rng, edit office, edit entered) }

  read_rules = rules_file.parse(made_up.rules_text(office))
  read_counts = counts_file.parse(read_rules, made_up.counts_text(edit rng, office, entered))
  all_findings = findings.collect(read_rules, read_counts, 1 + rng.below(5))
  printed = sheet.render(read_rules, read_counts, all_findings, with_totals: false)
  with_totals = sheet.render(read_rules, read_counts, all_findings, with_totals: true)
  Day { office, entered, all_findings, printed, with_totals }
}

// Splits a text before each line that's indented by `indent` or less.
fn blocks(text: Str, indent: Size) -> List<Text> {
  var found = List<Text>()
  for line in text.lines() {
    if line.is_empty() { continue }
    if not line.starts_with(" ".repeat(indent + 1)) { found.push("") }
    found[found.size - 1].add("{line}\n")
  }

  found
}

fn squeezed(text: Str) -> Text { text.words().list().join(" ") }

fn add_up(terms: [Term], values: [Int]) -> Int {
  terms.sum(term => if term.sign is :plus { values[term.figure] } else { -values[term.figure] })
}

fn balances(office: Rules, values: [Int]) -> Bool {
  office.equations.all(equation => add_up(equation.left, values) == add_up(equation.right, values))
}

fn Day.values(self) -> List<List<Int>> {
  @entered.styles.map(style => style.values.map(value => Int(value)))
}

fn working(terms: [Term], values: [Int]) -> Text {
  parts = terms.map(term => {
    "{if term.sign is :plus { "+" } else { "-" }} f{term.figure} {values[term.figure]}"
  })

  "{add_up(terms, values)} = {parts.join(" ").trim_prefix("+ ")}"
}

// What a style's section says before any explanation.
fn expected_section(office: Rules, id: Int, values: [Int], recounted: [Size]) -> List<Text> {
  heading = "STYLE S{id}: {if balances(office, values) { "" } else { "NOT " }}BALANCED"
  [heading] + expected_figures(office, values, recounted)
}

table expected_source(kind: Kind) -> Str {
  :total    => "record"
  :pile     => "hand count"
  :incident => "notes"
}

// The table's rows, and then each equation with its working.
fn expected_figures(office: Rules, values: [Int], recounted: [Size]) -> List<Text> {
  var expected = List<Text>()
  for figure, declared in office.figures {
    is_used = office.equations.any(one => (one.left + one.right).any(term => term.figure == figure))
    if declared.kind is not :incident or is_used {
      mark = if recounted.has(figure) { " (recounted)" } else { "" }
      expected.push(
        "f{figure} {values[figure]} {expected_source(declared.kind)} Figure{figure}{mark}"
      )
    }
  }

  for equation in office.equations {
    gap = add_up(equation.left, values) - add_up(equation.right, values)
    status = if gap == 0 { "holds" } else { "OFF BY {gap.abs()}" }
    sides = "{working(equation.left, values)} {working(equation.right, values)}"
    expected.push("{equation.label}: {status} {sides}")
  }

  expected
}

fn check_counts_and_verdicts(day: Day) {
  sections = blocks(day.printed, 0).filter(section => section.starts_with("STYLE"))
  expect sections.size == day.entered.styles.size

  var unbalanced = List<Text>()
  for id, values in day.values() {
    expected = expected_section(day.office, id, values, day.entered.styles[id].earlier.keys())
    found = blocks(sections[id], 2).map(block => squeezed(block))
    expect found.first_items(expected.size) == expected
    expect (found.size == expected.size) == balances(day.office, values)
    if not balances(day.office, values) { unbalanced.push("S{id}") }
  }

  verdict = match unbalanced.size {
    0 => "RESULT: BALANCED. Every equation holds in every style."
    1 => "RESULT: NOT BALANCED. Gaps remain in style {unbalanced[0]}."
    else => "RESULT: NOT BALANCED. Gaps remain in styles {unbalanced.join(", ")}."
  }

  expect day.printed.lines().filter(line => line.contains("RESULT")) == [verdict]
  expect day.printed.count("BALANCED") == sections.size + 1
}

// What --totals adds. It has to be one piece, right after the last style, and change nothing else.
fn added_section(day: Day) -> Text {
  starts = ["\nNOTES FROM THE DAY\n", "\nRECOUNTS\n", "\nRESULT: "]
  at = starts.filter_map(start => day.printed.find_bytes(start)).min()
    else panic("every sheet has a result")
  (before, after) = (day.printed[..at], day.printed[at..])
  expect day.with_totals.starts_with(before) and day.with_totals.ends_with(after)
  day.with_totals[at..day.with_totals.size - after.size]
}

// What follows an equation's working under ALL STYLES, if its sums show less than is in question.
fn expected_warning(day: Day, equation: Equation) -> Text {
  var off = List<Text>(), shown = 0, in_question = 0
  for id, values in day.values() {
    gap = add_up(equation.left, values) - add_up(equation.right, values)
    if gap != 0 { off.push("S{id}") }
    shown += gap
    in_question += gap.abs()
  }

  if shown.abs() == in_question { return "" }
  if shown == 0 {
    return " Warning: the sums agree, but gaps remain in styles {off.join(", ")}."
  }

  " Warning: gaps partly cancel. Those in styles {off.join(", ")} add up to {in_question}."
}

fn check_totals(day: Day) {
  var sums = List.filled(day.office.figures.size, 0)
  for values in day.values() {
    for figure, value in values { sums[figure] += value }
  }

  is_balanced = day.values().all(values => balances(day.office, values))
  heading = "ALL STYLES: {if is_balanced { "" } else { "NOT " }}BALANCED"
  recounted = day.entered.styles.flat_map(style => style.earlier.keys())
  var expected = [heading] + expected_figures(day.office, sums, recounted)
  for equation in day.office.equations {
    edit entry = expected.first_where(one => one.starts_with("{equation.label}: "))
      else panic("each equation has an entry")
    entry.add(expected_warning(day, equation))
  }

  expect blocks(added_section(day), 2).map(block => squeezed(block)) == expected
}

// Wherever a mistake is named, its entry has already said "unconfirmed", in any wording. Returns
// how many entries name one.
fn check_labels(day: Day) -> Int {
  var entries = 0
  for entry in blocks(day.printed, 2) {
    (before, some(_)) = entry.cut_text("Mistake") else continue
    expect before.lower_ascii().contains("unconfirmed")
    entries += 1
  }

  entries
}

// Undoes what each explanation says is too high or too low. Returns how many there were.
fn check_explanations(day: Day) -> Int {
  var checked = 0
  for section in blocks(day.printed, 0).filter(section => section.starts_with("STYLE")) {
    for entry in blocks(section, 2).filter(entry => entry.contains("Mistake")) {
      var values = day.values(), named = Set<Int>()
      words = entry.words().map(word => word.trim_chars(ascii_set("',.:")))
      for at in 0..words.size {
        [figure, "in", "style", style, "is", ballots, "too", direction, ..] =
          words[at..] else continue
        (id, size) = (number_in(style), number_in(ballots))
        expect size >= 1
        values[id][number_in(figure)] += if direction == "high" { -size } else { size }
        named.add(id)
      }

      expect 1 <= entry.count("Mistake") <= 3
      expect named.any(id => section.starts_with("STYLE S{id}:"))
      expect squeezed(entry).contains(" {named.keys().sorted().map(id => "S{id}").join(", ")}: - ")
      for id in named {
        expect balances(day.office, values[id]) and values[id].all(value => value >= 0)
      }

      checked += 1
    }
  }

  checked
}

fn ballots_text(count: Int) -> Text {
  if count == 1 { "1 ballot" } else { "{count.with_commas()} ballots" }
}

// How a guess's entry begins and ends.
fn expected_guess(office: Rules, guess: Guess, fits_notes: Bool) -> (Text, Text) {
  support = if fits_notes { "Fits the notes" } else { "Not covered by the notes" }
  ending = if office.mistakes[guess.mistake].incident is some(id) {
    "{support}: Figure{id}"
  } else {
    "."
  }

  ("Mistake{guess.mistake} ({ballots_text(guess.ballots)}) If so, ", ending)
}

// The sheet names the mistakes that were found, and says so if there are none or more.
fn check_findings(day: Day) {
  sections = blocks(day.printed, 0).filter(section => section.starts_with("STYLE"))
  has_agreed = day.entered.styles.any(style => piles.any(pile => made_up.is_agreed(style, pile)))
  ending = if has_agreed { "fits these gaps and the recounts" } else { "closes these gaps" }
  for finding in day.all_findings {
    section = sections[finding.style]
    expect section.contains("No combination") == finding.explanations.is_empty()
    expect section.ends_with("known mistakes {ending}.\n") == finding.explanations.is_empty()
    expect section.contains("--all to see {finding.omitted} more") == (finding.omitted > 0)

    entries = blocks(section, 2).filter(entry => entry.contains("Mistake"))
    expect entries.size == finding.explanations.size
    for position, found in finding.explanations {
      parts = squeezed(entries[position]).split_text(" - ").map(part => "{part}")
      expect parts.size == 1 + found.guesses.size
      for at, guess in found.guesses {
        (start, end) = expected_guess(day.office, guess, found.fits_notes[at])
        expect parts[at + 1].starts_with(start) and parts[at + 1].ends_with(end)
      }
    }
  }
}

fn check_notes(day: Day) {
  expected = day.entered.notes.map(note => {
    style = if note.style is some(id) { "style S{id}" } else { "style not known" }
    "  - Figure{note.incident} ({ballots_text(note.ballots)}, {style})\n"
  })

  found = blocks(day.printed, 0).filter(section => section.starts_with("NOTES")).join("")
  expect found.trim_prefix("NOTES FROM THE DAY\n") == expected.join("")
}

fn check_recounts(day: Day) {
  var expected = ""
  for id, style in day.entered.styles {
    for figure in totals_and_piles {
      found = made_up.all_counts(style, figure)
      if found.size == 1 { continue }
      expected.add("  - Figure{figure}, style S{id}: {found[0]}")
      for count in found[1..] { expected.add(", then {count}") }
      expected.add(if made_up.is_agreed(style, figure) { " (agreed)\n" } else { "\n" })
    }
  }

  if expected.is_empty() {
    expect not day.printed.contains("RECOUNTS")
  } else {
    expect day.printed.contains("\n\nRECOUNTS\n{expected}\nRESULT: ")
  }
}

// Returns whether the sheet says that no pile is left.
fn check_piles(day: Day) -> Bool {
  listed = blocks(day.printed, 0).filter(section => section.starts_with("PILES")).join("")
  is_done = day.printed.contains("\n\nNO PILE LEFT TO RECOUNT. Report any gap that remains.\n")
  expect is_done == (listed.is_empty() and day.printed.contains("RESULT: NOT BALANCED"))
  for id, values in day.values() {
    failing =
      day.office.equations.filter(one => add_up(one.left, values) != add_up(one.right, values))
    for pile in piles {
      if made_up.is_agreed(day.entered.styles[id], pile) {
        expect not listed.contains("Figure{pile}, style S{id}\n")
      } else if failing.any(one => (one.left + one.right).any(term => term.figure == pile)) {
        expect listed.contains(", style S{id}\n")
      }
    }
  }

  is_done
}

fn number_in(word: Str) -> Int {
  word.trim_chars(ascii_set("fS")).to_int() else panic("a name ends with its number")
}

test "the sheet has the counts as entered, and true verdicts" (seed: Int, large: Count) {
  check_counts_and_verdicts(made_up_day(seed, large))
}

test "--totals adds the styles' sums, and changes nothing else" (seed: Int, large: Count) {
  check_totals(made_up_day(seed, large))
}

test "the sheet has the day's notes, and the mistakes that were found" (seed: Int, large: Count) {
  day = made_up_day(seed, large)
  check_notes(day)
  check_findings(day)
}

test "the sheet has every recount, just above the result" (seed: Int, large: Count) {
  check_recounts(made_up_day(seed, large))
}

test "no agreed pile is listed, and nobody is told to stop early" (seed: Int, large: Count) {
  _ = check_piles(made_up_day(seed, large))
}

test "a mistake is only ever named as unconfirmed" (seed: Int, large: Count) {
  _ = check_labels(made_up_day(seed, large))
}

test "undoing a printed explanation balances its styles" (seed: Int, large: Count) {
  _ = check_explanations(made_up_day(seed, large))
}

test "the made-up sheets have explanations, suspect piles and balanced results" {
  var explanations = 0, labeled = 0, balanced = 0, done = 0, canceled = 0, partly_canceled = 0
  for seed in 0..2_000 {
    day = made_up_day(seed, 999_999_999)
    check_counts_and_verdicts(day)
    check_totals(day)
    check_recounts(day)
    check_findings(day)
    explanations += check_explanations(day)
    labeled += check_labels(day)
    if check_piles(day) { done += 1 }
    if day.printed.contains("RESULT: BALANCED") { balanced += 1 }
    if day.with_totals.contains("Warning: the sums agree") { canceled += 1 }
    if day.with_totals.contains("Warning: gaps partly") { partly_canceled += 1 }
  }

  expect explanations >= 500 and labeled - explanations >= 500 and balanced >= 10
  expect done >= 10 and canceled >= 10 and partly_canceled >= 10
}
