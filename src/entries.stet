// What a counts file's lines say that each style's figures are. Only claims use this.
import ./counts { Counts, Note }
import ./counts_file { keyword }
import ./lines { Line }
import ./rules { Rules }

pub spec fn headings(all_lines: [Line]) -> [Line] {
  all_lines.filter(line => keyword(line) is some(:style))
}

// If the office lists any styles, the counts have every one of them and no other.
pub spec fn has_listed_styles(office: Rules, entered: Counts) -> Bool {
  office.styles.is_empty()
    or ((every name in office.styles {
      any style in entered.styles { lines.name_key(style.name) == lines.name_key(name) }
    })
      and (every style in entered.styles {
        any name in office.styles { lines.name_key(style.name) == lines.name_key(name) }
      }))
}

// The number on each line under a style's heading that names a figure, or none where it isn't a
// number in digits alone.
pub spec fn numbers(office: Rules, all_lines: [Line], style: Int, figure: Int) -> [Int?] {
  claim if style >= headings(all_lines).size { result.is_empty() }

  line = all_lines.last() else return []
  above = all_lines[..all_lines.size - 1]
  is_entry = headings(above).size == style + 1
    and keyword(line) is none
    and office.find_figure(line.key) is some(named)
    and named == figure
  numbers(office, above, style, figure) + if is_entry { [line.value.parse_digits(10)] } else { [] }
}

pub spec fn noted(notes: [Note], style: Int, incident: Int) -> Int {
  notes.sum(note => {
    if note.style is some(id) and id == style and note.incident == incident {
      Int(note.ballots)
    } else {
      0
    }
  })
}

// There's a style for each heading, with a value for every figure. A pile or a total was entered
// exactly once under that heading, as that number, and an incident is the sum of the style's notes.
pub spec fn is_as_entered(office: Rules, all_lines: [Line], entered: Counts) -> Bool {
  entered.styles.size == headings(all_lines).size and every id, style in entered.styles {
    style.name == headings(all_lines)[id].value
      and style.values.size == office.figures.size
      and every figure, value in style.values {
        if office.figures[figure].kind is :incident {
          value == noted(entered.notes, id, figure)
        } else {
          numbers(office, all_lines, id, figure) == [some(Int(value))]
        }
      }
  }
}
