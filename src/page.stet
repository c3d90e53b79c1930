// Lays out indented paragraphs, for a terminal or for paper.
import unicode
import unicode/wrapping

const width = 80

// The text contains each of the phrases, one after another.
pub spec fn has_in_order(text: [u8], phrases: [List<u8>]) -> Bool {
  decreases text.size + phrases.size

  last = phrases.last() else return true
  start = text.size - last.size
  (start >= 0
      and text[start..] == last
      and has_in_order(text[..start], phrases[..phrases.size - 1]))
    or (text.size > 0 and has_in_order(text[..text.size - 1], phrases))
}

proof fn adding_keeps_phrases(text: [u8], more: [u8], phrases: [List<u8>]) {
  require has_in_order(text, phrases)
  claim has_in_order(text + more, phrases)

  if more.size > 0 { adding_keeps_phrases(text, more[..more.size - 1], phrases) }
}

// `stated` lets a proof follow the phrases that matter into the finished text.
pub type Page { pub readonly text: Text, pub readonly stated: ProofOnly<List<List<u8>>> }
  claim has_in_order(@text.bytes, @stated)

pub fn Page.new() -> Page { Page { text: "", stated: proof_only([]) } }

// Adds a phrase just as it is. It isn't wrapped, so "NOT" can't be parted from "BALANCED".
pub fn Page.state(edit self, phrase: Str) {
  claim @stated == old @stated + [phrase.bytes]

  @text.add(phrase)
  @stated = proof_only(@stated + [phrase.bytes])
}

pub fn Page.add(edit self, words: Str) {
  claim @stated == old @stated

  proof adding_keeps_phrases(@text.bytes, words.bytes, @stated)
  @text.add(words)
}

pub fn Page.heading(edit self, title: Str) { @add("\n{title}\n") }

pub fn Page.spaces(edit self, count: Int) { @add(" ".repeat(count)) }

pub fn Page.blank_line(edit self) { @add("\n") }

pub fn Page.paragraph(edit self, indent: Size, words: Str) { @item(indent, "", words) }

// A paragraph whose later lines hang below the first, clear of the marker.
pub fn Page.item(edit self, indent: Size, marker: Str, words: Str) {
  @add(" ".repeat(indent) + marker)
  @finish_line(words)
}

// Ends the line with these words. Those that don't fit hang below the first.
pub fn Page.finish_line(edit self, words: Str) {
  claim @stated == old @stated

  (whole, after_newline) = @text.cut_last('\n')
  margin = unicode.display_width(after_newline else whole)
  wrapped = wrapping.at_spaces(words, F64(width - margin), part => F64(unicode.display_width(part)))
  @add(wrapped.join("\n" + " ".repeat(margin)) + "\n")
}

test "a long item hangs below its first line" {
  var page = Page.new()
  page.item(2, "- ", "{"a".repeat(70)} bbbbb c")
  expect page.text == "  - {"a".repeat(70)} bbbbb\n    c\n"
}

test "wrapping loses no word, and keeps within the width" (lengths: List<u8>) {
  words = lengths.map(length => "{length}".repeat(1 + length % 20))
  var page = Page.new()
  page.item(2, "- ", words.join(" "))
  expect page.text.words().list()[1..].join(" ") == words.join(" ")
  expect page.text.lines().all(line => line.starts_with("  ") and line.size <= 80)
}
