// Lays out indented paragraphs and tables, for a terminal or for paper.
import unicode
import unicode/wrapping

const width = 80

pub type Page { pub readonly text: Text }

pub fn Page.new() -> Page { Page { text: "" } }

pub fn Page.heading(edit self, title: Str) { @line("\n{title}") }

// This isn't wrapped, however long it is, so that "NOT" can't be parted from "BALANCED".
pub fn Page.line(edit self, words: Str) { @text.add("{words}\n") }

pub fn Page.blank_line(edit self) { @text.add("\n") }

pub fn Page.paragraph(edit self, indent: Size, words: Str) { @item(indent, "", words) }

// A paragraph whose later lines hang below the first, clear of the marker.
pub fn Page.item(edit self, indent: Size, marker: Str, words: Str) {
  margin = indent + unicode.display_width(marker)
  wrapped = wrapping.at_spaces(words, F64(width - margin), part => F64(unicode.display_width(part)))
  for at, line in wrapped {
    @text.add(if at == 0 { " ".repeat(indent) + marker } else { " ".repeat(margin) })
    @text.add("{line}\n")
  }
}

pub fn Page.columns(edit self, indent: Size, rows: [List<Text>], alignments: [unicode.Align]) {
  for line in unicode.format_table(rows, alignments).lines() {
    @text.add("{" ".repeat(indent)}{line}\n")
  }
}

test "a long item hangs below its first line" {
  var page = Page.new()
  page.item(2, "- ", "{"a".repeat(70)} bbbbb c")
  expect page.text == "  - {"a".repeat(70)} bbbbb\n    c\n"
}
