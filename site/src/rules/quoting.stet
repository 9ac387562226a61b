// An entry is a guest's name as it's written in the field for guests. There a comma or a semicolon
// ends it, unless that's in double quotes.
import unicode

pub fn entry_for(name: Str) -> Text {
  var is_quoted = false
  for c in name.bytes {
    if c == '"' { is_quoted = not is_quoted }
    if c is ',' | ';' and not is_quoted { return "\"{name}\"" }
  }

  name
}

// The entry for one of the `known` names is still that name, even if an earlier version saved it
// with quotes round it.
pub fn name_in(entry: Str, known: [Text]) -> Text {
  known.first_where(name => entry_for(name) == entry) else unquoted(entry) else entry
}

pub fn names_in(entries: [Text], known: [Text]) -> List<Text> {
  var names = List<Text>()
  for entry in entries {
    name = name_in(entry, known)
    if not name.is_empty() and not names.has(name) { names.push(name) }
  }

  names
}

// What's inside the quotes, if there's a pair round the whole text.
fn unquoted(text: Str) -> Text? {
  inside = try text.strip_prefix("\"")?.strip_suffix("\"")

  // In `"Al" and "Bo"`, the second quote closes the first.
  (before, after) = inside.cut('"')
  opens_next = before.is_empty() or before.ends_with(" ") or before.ends_with("(")
  if after is some(rest) and rest.has('"') and not opens_next { return none }
  unicode.trim(inside)
}
