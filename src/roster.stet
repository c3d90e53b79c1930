// Finds a counts file's styles by name, and holds them to the office's list.
import ./counts { StyleId }
import ./lines { Line, Problem, is_same_style, style_name_key }

pub type Roster {
  pub readonly listed: [Text],     // the office's list, which allows any if it's empty
  pub readonly names: List<Text>,  // those that were added, in order
  listed_keys: Set<Text>,
  ids: Map<Text, StyleId>,
}
  // Each style is found by its own name, and by no other.
  claim every key, id in @ids { id < @names.size and key == style_name_key(@names[id]) }
  claim every id, name in @names {
    @ids.get(style_name_key(name)) is some(found) and found == id
  }

  // No style gets past the office's list.
  claim every key in @listed_keys {
    any name in @listed { key == style_name_key(name) }
  }
  claim @listed.is_empty() or are_among(@names, @listed)

spec fn are_among(names: [Text], others: [Text]) -> Bool {
  every name in names {
    any other in others { is_same_style(name, other) }
  }
}

pub fn Roster.new(listed: [Text]) -> Roster {
  claim result.listed == listed and result.names.is_empty()

  listed_keys = Set.of(listed.map(name => style_name_key(name)))
  Roster { listed, names: [], listed_keys, ids: Map() }
}

// Gives the style on a `style:` line the next id.
pub fn Roster.add(edit self, heading: Line) {
  claim @listed == old @listed
  claim if succeeds { @names == old @names + [heading.value] }

  key = style_name_key(heading.value)
  heading.refuse_bad_style_name(key)
  if not @listed.is_empty() and not @listed_keys.has(key) {
    fail heading.problem("style {heading.value} isn't listed in the rules")
  }

  if @ids.has(key) {
    fail heading.problem("style {heading.value} is entered twice")
  }

  @ids[key] = @names.size
  @names.push(heading.value)
}

pub fn Roster.find(self, name: Str) -> StyleId? {
  claim if result is some(id) { id < @names.size }
  claim every id, known in @names { is_same_style(name, known) == (result == some(id)) }

  @ids.get(style_name_key(name))
}

pub fn Roster.refuse_missing_style(self) {
  claim if succeeds { are_among(@listed, @names) }

  missing = @listed.first_where(name => @find(name) is none) else return
  fail Problem { line: none, message: "style {missing} is listed in the rules, but has no counts" }
}
