// What it is for the reference text to list a key. None of this is compiled.

// Whether a key stands by itself in a text: after a space or at the start of a line, and before ",
// " or at the end of a line. So "export" and "port.size" don't list "port".
pub spec fn is_listed(key: [u8], text: [u8]) -> Bool {
  any at in 0..text.size + 1 { stands_at(key, text, at) }
}

spec fn stands_at(key: [u8], text: [u8], at: Int) -> Bool {
  appears_at(text, key, at) and can_lead(text[..at]) and can_follow(text[at + key.size..])
}

pub spec fn can_lead(before: [u8]) -> Bool {
  before.size == 0 or before[before.size - 1] == ' ' or before[before.size - 1] == '\n'
}

pub spec fn can_follow(after: [u8]) -> Bool {
  after.size == 0 or after[0] == '\n' or (after.size >= 2 and after[0] == ',' and after[1] == ' ')
}

proof fn appending_keeps(text: [u8], after: [u8]) {
  require can_follow(after)

  claim every key: Text {
    if is_listed(key, text) { is_listed(key, text + after) }
  }
}

pub proof fn prepending_keeps(before: [u8], text: [u8]) {
  require can_lead(before)

  claim every key: Text {
    if is_listed(key, text) { is_listed(key, before + text) }
  }
}

pub proof fn joining_keeps(parts: [[u8]], separator: [u8]) {
  require separator.size > 0, can_follow(separator), can_lead(separator)
  decreases parts.size

  claim every part in parts {
    every key: Text {
      if is_listed(key, part) { is_listed(key, parts.join(separator)) }
    }
  }

  if parts.size > 1 {
    earlier = parts[..parts.size - 1]
    last = parts[parts.size - 1]
    joining_keeps(earlier, separator)
    appending_keeps(earlier.join(separator), separator + last)
  }
}
