// Reads the poll workers' counts file. README.md describes the format.
import ./counts { Count, Counts, Note, Style, StyleId, max_count, parse_count }
import ./entries
import ./lines { Line, Problem, style_headings }
import ./roster { Roster }
import ./rules { FigureId, Rules }

// The file's own keys. Any other is a recount or a figure's name.
pub type Keyword = place | style | note | remark

pub fn keyword(key: Str) -> Keyword? { Keyword.from_name(lines.name_key(key)) }

// By itself, `recount` is a figure's name.
pub fn is_recount(line: Line) -> Bool {
  line.key.cut(' ') is (word, some(_)) and lines.name_key(word) == "recount"
}

// The figure's name and the style's, from a key such as "recount voted in Ward 2".
pub fn recount_names(line: Line) -> (Text, Text)? {
  words = line.key.words().list()
  if words.size < 4 or lines.name_key(words[2]) != "in" { return none }
  (words[1], try style_name_of(words[3..]))
}

// Returns none if there's nothing to see in the words.
fn style_name_of(words: [Str]) -> Text? {
  name = words.join(" ")
  if lines.style_name_key(name).is_empty() { none } else { name }
}

// A style whose figures are still being read.
data Draft { heading: Line, entered: List<Count?> }

pub fn parse(office: Rules, text: Str) -> Counts {
  // With no styles, there would be nothing to be out of balance.
  claim if succeeds { not result.styles.is_empty() }

  // No count is changed or made up, so one that's missing, repeated or not a number is refused.
  claim if succeeds { entries.is_as_entered(office, lines.split(text), result) }

  // No style is forgotten, or made up.
  claim if succeeds { entries.has_listed_styles(office, result) }

  parse_lines(office, lines.split(text))
}

fn parse_lines(office: Rules, all_lines: [Line]) -> Counts {
  claim if succeeds { not result.styles.is_empty() }
  claim if succeeds { entries.is_as_entered(office, all_lines, result) }
  claim if succeeds { entries.has_listed_styles(office, result) }

  var roster = Roster.new(office.styles)
  var found = read_first_counts(office, all_lines, edit roster)
  roster.refuse_missing_style()

  // Notes and recounts come last, since they may name a style that's further down.
  add_notes_and_recounts(office, roster, edit found, all_lines)

  if found.styles.is_empty() {
    fail Problem { line: none, message: "there are no ballot styles" }
  }

  found
}

// The roster's ids are positions in these styles.
spec fn is_roster_of(roster: Roster, styles: [Style]) -> Bool {
  roster.names.size == styles.size and every id, style in styles { style.name == roster.names[id] }
}

// Reads every line but the notes and the recounts, and adds each style to the roster.
fn read_first_counts(office: Rules, all_lines: [Line], edit roster: Roster) -> Counts {
  proved require roster.names.is_empty()
  claim roster.listed == old roster.listed
  claim if succeeds { is_roster_of(roster, result.styles) }
  claim if succeeds { entries.is_read_up_to(office, all_lines, [], result) }

  var found = Counts {}, drafts = List<Draft>()
  for at, line in all_lines {
    invariant drafts.size == style_headings(all_lines[..at]).size
      and drafts.size == roster.names.size
    invariant every id, draft in drafts {
      draft.heading == style_headings(all_lines[..at])[id]
        and draft.heading.value == roster.names[id]
        and is_draft_of(office, all_lines[..at], id, draft)
    }

    match keyword(line.key) {
      some(:place) => {
        if found.place is not none { fail line.problem("the place is entered twice") }
        found.place = line.value
      }
      some(:style) => {
        roster.add(line)
        drafts.push(Draft {
          heading: line,
          entered: List<Count?>.filled(office.figures.size, none),
        })
      }
      some(:note) => {}
      some(:remark) => found.remarks.push(line.value)
      none => if not is_recount(line) { enter_figure(office, edit drafts, line) }
    }
  }

  found.styles = drafts.map(draft => finish_style(office, draft))
  found
}

fn add_notes_and_recounts(office: Rules, roster: Roster, edit found: Counts, all_lines: [Line]) {
  proved require is_roster_of(roster, found.styles)
  proved require entries.is_read_up_to(office, all_lines, [], found)
  claim if succeeds { entries.is_as_entered(office, all_lines, found) }
  claim if succeeds { is_roster_of(roster, found.styles) }

  for at, line in all_lines {
    invariant entries.is_read_up_to(office, all_lines, all_lines[..at], found)
    invariant entries.has_every_recount(office, all_lines[..at], found)
    invariant is_roster_of(roster, found.styles)

    if is_recount(line) {
      add_recount(office, roster, edit found.styles, line)
    } else if keyword(line.key) is some(:note) {
      add_note(edit found, line, parse_note(office, roster, line))
    }
  }
}

// The draft has just the numbers that these lines give for its style.
spec fn is_draft_of(office: Rules, all_lines: [Line], style: Int, draft: Draft) -> Bool {
  draft.entered.size == office.figures.size and every figure, slot in draft.entered {
    if slot is some(count) {
      office.figures[figure].kind is not :incident
        and entries.numbers(office, all_lines, style, figure) == [some(Int(count))]
    } else {
      entries.numbers(office, all_lines, style, figure).is_empty()
    }
  }
}

fn enter_figure(office: Rules, edit drafts: [Draft], line: Line) {
  figure = find_figure(office, line, line.key)
  if office.figures[figure].kind is :incident {
    fail line.problem("'{line.key}' is an incident, so write 'note: 1 {line.key} in STYLE'")
  }

  if drafts.is_empty() {
    fail line.problem("'{line.key}' needs a 'style:' line above it")
  }

  edit draft = drafts[drafts.size - 1]
  if draft.entered[figure] is not none {
    fail line.problem("'{line.key}' is entered twice for style {draft.heading.value}")
  }

  draft.entered[figure] = count_on(line)
}

fn find_figure(office: Rules, line: Line, name: Str) -> FigureId {
  office.find_figure(name) else fail line.problem("the rules have no pile or total named '{name}'")
}

fn count_on(line: Line) -> Count {
  parse_count(line.value)
    else fail line.problem("'{line.key}' needs a count in digits alone, from 0 to {max_count}")
}

fn finish_style(office: Rules, draft: Draft) -> Style {
  claim if succeeds {
    result.name == draft.heading.value
      and result.earlier.is_empty()
      and result.values.size == office.figures.size
      and every id, value in result.values {
        draft.entered.get(id) is some(slot)
          and if slot is some(count) {
            value == count
          } else {
            office.figures[id].kind is :incident and value == 0
          }
      }
  }

  var style = Style { name: draft.heading.value, values: [] }
  for id, figure in office.figures {
    if draft.entered[id] is some(value) {
      style.values.push(value)
    } else if figure.kind is :incident {
      style.values.push(0)
    } else {
      fail draft.heading.problem("style {style.name} has no count for '{figure.name}'")
    }
  }

  style
}

// Reads a note such as "2 spoil in 101: marked in pencil". The style and the text are optional.
fn parse_note(office: Rules, roster: Roster, line: Line) -> Note {
  claim if succeeds {
    office.figures.get(result.incident) is some(figure) and figure.kind is :incident
  }

  (summary, details) = line.value.cut(':')
  text = (details else "").trim()
  words = summary.words().list()
  malformed = line.problem("write a note as 'note: BALLOTS INCIDENT in STYLE: what happened'")
  [number, name, ..] = words else fail malformed
  ballots = parse_count(number) else fail malformed
  incident = office.find_figure_of(:incident, name)
    else fail line.problem("the rules have no incident named '{name}'; use 'remark:' for others")

  if words.size == 2 {
    // Otherwise one style's note could close a gap in another.
    if office.is_in_an_equation(incident) {
      fail line.problem("'{name}' is part of an equation, so write '{number} {name} in STYLE'")
    }

    return Note { incident, ballots, style: none, text }
  }

  if not words[2].equals_no_case_ascii("in") { fail malformed }
  style_name = style_name_of(words[3..]) else fail malformed
  Note { incident, ballots, style: find_style(roster, line, style_name), text }
}

fn find_style(roster: Roster, line: Line, name: Str) -> StyleId {
  roster.find(name) else fail line.problem("there's no style named '{name}'")
}

fn add_note(edit found: Counts, line: Line, take note: Note) {
  // The note's incident gains its ballots in the note's style, and no other figure changes.
  claim if succeeds { found.notes == old found.notes + [note] }
  claim if succeeds {
    found.styles.size == old found.styles.size and every id, style in found.styles {
      before = (old found.styles)[id]
      style.name == before.name
        and style.values.size == before.values.size
        and every figure, value in style.values {
          if note.style is some(named) and named == id and note.incident == figure {
            value == before.values[figure] + note.ballots
          } else {
            entries.held(style, figure) == entries.held(before, figure)
              and value == before.values[figure]
          }
        }
    }
  }

  if note.style is some(style) {
    edit total = found.styles[style].values[note.incident]
    total = Count.of(total + note.ballots)
      else fail line.problem("these notes add up to more than {max_count} ballots")
  }

  found.notes.push(note)
}

fn add_recount(office: Rules, roster: Roster, edit styles: [Style], line: Line) {
  proved require is_recount(line) and is_roster_of(roster, styles)
  claim if succeeds { entries.names_a_count(office, line, styles) }

  // The figure that the line names gains its count, and nothing else changes.
  claim if succeeds {
    every id, style in styles {
      before = (old styles)[id]
      style.name == before.name
        and style.values.size == before.values.size
        and every figure, value in style.values {
          if entries.is_recount_of(office, line, style.name, figure) {
            entries.held(style, figure)
              == entries.held(before, figure) + [line.value.parse_digits(10)]
          } else {
            entries.held(style, figure) == entries.held(before, figure)
              and value == before.values[figure]
          }
        }
    }
  }

  (name, style_name) = recount_names(line)
    else fail line.problem("write a recount as 'recount FIGURE in STYLE: COUNT'")
  figure = find_figure(office, line, name)
  if office.figures[figure].kind is :incident {
    fail line.problem("'{name}' is an incident, and only a pile or a total can be recounted")
  }

  style = find_style(roster, line, style_name)
  add_count(edit styles[style], figure, count_on(line))
}

fn add_count(edit style: Style, figure: FigureId, count: Count) {
  claim entries.held(style, figure) == entries.held(old style, figure) + [some(Int(count))]
  claim style.name == old style.name and style.values.size == old style.values.size
  claim every other, value in style.values {
    other == figure
      or (value == (old style.values)[other]
        and entries.held(style, other) == entries.held(old style, other))
  }

  style.earlier.get_or_insert(figure, []).push(style.values[figure])
  style.values[figure] = count
}
