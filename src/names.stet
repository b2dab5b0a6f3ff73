// Shows names so that a reader can tell them apart, as the books do.
import unicode

// Returns an ordinary name as it is. One that could pass for another is quoted, in a way that an
// event file and bash both read back.
pub fn show_name(name: Str) -> Text {
  // An accent can be typed in two ways that look the same. The less common one is spelled out.
  is_composed = unicode.nfc(name) == name
  var escaped = "", has_hidden = false
  for c in name.chars {
    is_hidden = not is_visible(c) or (not is_composed and Int(c) > 0x7f)
    has_hidden = has_hidden or is_hidden
    escaped.add(if is_hidden { code_of(c) } else if c is '\'' | '\\' { "\\{c}" } else { "{c}" })
  }

  looks_quoted = (name.starts_with("'") or name.starts_with("$'")) and name.ends_with("'")
  if not (has_hidden or looks_quoted or name.is_empty() or name != name.trim()) { return name }
  if escaped == name { "'{name}'" } else { "$'{escaped}'" }
}

fn is_visible(c: Char) -> Bool {
  unicode.is_printable(c) and not unicode.is_default_ignorable(c)
}

fn code_of(c: Char) -> Text {
  if Int(c) <= 0xffff { `\u` + Int(c).hex(4) } else { `\U` + Int(c).hex(8) }
}
