// What a counts file's lines say that each style's figures are. Only claims use this.
import ./counts { Counts, Note, Style }
import ./counts_file { is_recount, keyword, recount_names }
import ./lines { Line, is_same_style, style_headings }
import ./rules { FigureId, Rules }

// If the office lists any styles, the counts have every one of them and no other.
pub spec fn has_listed_styles(office: Rules, entered: Counts) -> Bool {
  office.styles.is_empty()
    or ((every name in office.styles {
      any style in entered.styles { is_same_style(style.name, name) }
    })
      and (every style in entered.styles {
        any name in office.styles { is_same_style(style.name, name) }
      }))
}

// The number on each line under a style's heading that names a figure, or none where it isn't a
// number in digits alone.
pub spec fn numbers(office: Rules, all_lines: [Line], style: Int, figure: Int) -> [Int?] {
  claim if style >= style_headings(all_lines).size { result.is_empty() }

  line = all_lines.last() else return []
  above = all_lines[..all_lines.size - 1]
  is_entry = style_headings(above).size == style + 1
    and keyword(line.key) is none
    and not is_recount(line)
    and office.find_figure(line.key) is some(named)
    and named == figure
  numbers(office, above, style, figure) + if is_entry { [line.value.parse_digits(10)] } else { [] }
}

pub spec fn noted(notes: [Note], style: Int, incident: Int) -> Int {
  notes.sum(note => {
    if note.style is some(id) and id == style and note.incident == incident {
      Int(note.ballots)
    } else {
      0
    }
  })
}

pub spec fn is_recount_of(office: Rules, line: Line, style: Str, figure: Int) -> Bool {
  is_recount(line)
    and recount_names(line) is some((figure_name, style_name))
    and is_same_style(style_name, style)
    and office.find_figure(figure_name) is some(named)
    and named == figure
}

// The number on each line that recounts a style's figure, in the file's order.
pub spec fn recounts(office: Rules, all_lines: [Line], style: Str, figure: Int) -> [Int?] {
  line = all_lines.last() else return []
  recounts(office, all_lines[..all_lines.size - 1], style, figure)
    + if is_recount_of(office, line, style, figure) { [line.value.parse_digits(10)] } else { [] }
}

// All the counts that a style holds for a figure. The one that's used comes last.
pub spec fn held(style: Style, figure: FigureId) -> [Int?] {
  last = style.values.get(figure) else return []
  earlier = style.earlier.get(figure) else return [some(Int(last))]
  earlier.map(count => some(Int(count))) + [some(Int(last))]
}

// There's a style for each heading, with a value for every figure. A pile or a total was entered
// exactly once under that heading, and has that number and then those of its recounts in
// `read_lines`. An incident is the sum of the style's notes.
pub spec fn is_read_up_to(
  office: Rules,
  all_lines: [Line],
  read_lines: [Line],
  entered: Counts,
) -> Bool {
  entered.styles.size == style_headings(all_lines).size and every id, style in entered.styles {
    style.name == style_headings(all_lines)[id].value
      and style.values.size == office.figures.size
      and every figure, value in style.values {
        if office.figures[figure].kind is :incident {
          value == noted(entered.notes, id, figure)
        } else {
          numbers(office, all_lines, id, figure).size == 1
            and held(style, figure)
              == numbers(office, all_lines, id, figure)
                + recounts(office, read_lines, style.name, figure)
        }
      }
  }
}

// The recount is of a pile or a total in one of these styles.
pub spec fn names_a_count(office: Rules, line: Line, styles: [Style]) -> Bool {
  recount_names(line) is some((figure_name, style_name))
    and office.find_figure(figure_name) is some(id)
    and office.figures.get(id) is some(figure)
    and figure.kind is not :incident
    and any style in styles { is_same_style(style.name, style_name) }
}

// No recount is dropped for want of a place.
pub spec fn has_every_recount(office: Rules, all_lines: [Line], entered: Counts) -> Bool {
  every line in all_lines {
    not is_recount(line) or names_a_count(office, line, entered.styles)
  }
}

pub spec fn is_as_entered(office: Rules, all_lines: [Line], entered: Counts) -> Bool {
  is_read_up_to(office, all_lines, all_lines, entered)
    and has_every_recount(office, all_lines, entered)
}
