// The syntax that the rules file and the counts file share: one `key: value` on each line.
import printf
import unicode

pub data Line { number: Int, key: Text, value: Text }

// Something wrong with a file. It has no line if it's about the file as a whole.
pub data Problem { line: Int?, message: Text }

pub fn Line.problem(self, message: Str) -> Problem { Problem { line: @number, message } }

// Leaves out blank lines and comments. The lines' text ends up on a terminal, so control
// characters are replaced here.
pub fn split(text: Str) -> List<Line> {
  var found = List<Line>()
  for index, raw in with_line_feeds(text.trim_prefix("\u{feff}")).lines() {
    tidy = printf.replace_control_chars(unicode.words(raw).join(" "))
    if tidy.is_empty() or tidy.starts_with("#") { continue }

    number = index + 1
    (key, some(value)) = tidy.cut(':')
      else fail Problem { line: number, message: "expected a name, a colon and a value" }
    found.push(Line { number, key: key.trim(), value: value.trim() })
  }

  found
}

// An editor may show any of these as the end of a line. If one were taken for a space, the next
// line would be lost in a comment or a remark. CR LF comes first, so that it ends just one line.
const other_line_endings: List<Text> = [
  "\r\n",
  "\r",
  "\u{b}",
  "\u{c}",
  "\u{85}",
  "\u{2028}",
  "\u{2029}",
]

fn with_line_feeds(take text: Text) -> Text {
  for ending in other_line_endings { text = text.replace(ending, "\n") }
  text
}

// Names match whatever their case.
pub fn name_key(name: Str) -> Text { unicode.name_key(name) }

// A style's name also matches as if its invisible characters hadn't been typed. Direction marks
// still count, since `split` has made them visible.
pub fn style_name_key(name: Str) -> Text {
  visible = unicode.split_where(name, c => unicode.is_default_ignorable(c)).join("")
  name_key(unicode.words(visible).join(" "))
}

pub spec fn is_same_style(name: Str, other: Str) -> Bool {
  style_name_key(name) == style_name_key(other)
}

// The `style:` lines of either file.
pub spec fn style_headings(all_lines: [Line]) -> [Line] {
  all_lines.filter(line => name_key(line.key) == "style")
}

// Checks the name on a `style:` line, given its `style_name_key`, which is slow to work out.
pub fn Line.refuse_bad_style_name(self, key: Str) {
  if key.is_empty() { fail @problem("a style needs a name") }
  if @value.has(':') { fail @problem("a style's name can't contain a colon") }
}
