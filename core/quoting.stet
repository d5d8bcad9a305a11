// Puts outside text in a message.

import unicode

// Returns the text in double quotes, escaped so that it can't start a line or control a terminal,
// and so that nothing in it is invisible.
pub fn quote(text: Str) -> Text {
  var quoted = "\""
  for c in text.chars {
    match c {
      '"' | '\\' => quoted.add("\\{c}")
      '\n' => quoted.add("\\n")
      '\r' => quoted.add("\\r")
      '\t' => quoted.add("\\t")
      _ if not is_visible(c) => quoted.add("\\u\{{Int(c).hex(4)}}")
      else => quoted.push_char(c)
    }
  }

  quoted + "\""
}

// The plain space counts, but no other kind of space does.
fn is_visible(c: Char) -> Bool {
  unicode.is_printable(c) and not unicode.is_default_ignorable(c)
}

// Returns an item for a list with commas, which is in quotes if a reader couldn't otherwise tell
// just what it is.
pub fn quote_unless_plain(item: Str) -> Text {
  quoted = quote(item)
  needs_escapes = quoted != "\"{item}\""
  if needs_escapes or item.is_empty() or item != item.trim() or item.has(',') {
    quoted
  } else {
    item
  }
}

expect quote("café 1") == `"café 1"`
expect quote("a\"b\\c\r\n\t") == `"a\"b\\c\r\n\t"`
expect quote("\u{1b}[2J\u{202e}") == `"\u{001b}[2J\u{202e}"`
