// Joins texts, with the claims that show that the reference text loses no key.

pub fn joined(parts: [Text], separator: Str) -> Text {
  claim every part in parts { result.contains(part) }
  claim every part in parts {
    every key: Text {
      if part.contains(key) { result.contains(key) }
    }
  }

  prove every at in 0..parts.size { parts.join(separator).contains(parts[at]) } by {
    contains_itself(parts[at])
    join_keeps(parts, separator, at, parts[at])
  }

  prove every at in 0..parts.size {
    every key: Text {
      if parts[at].contains(key) { parts.join(separator).contains(key) }
    }
  } by {
    join_keeps(parts, separator, at, key)
  }

  parts.join(separator)
}

proof fn contains_itself(a: [u8]) {
  claim a.contains(a)
  prove appears_at(a, a, 0)
}

proof fn concat_keeps(a: [u8], b: [u8], key: [u8]) {
  claim if a.contains(key) or b.contains(key) { (a + b).contains(key) }
  prove every j in 0..a.size + 1 {
    if appears_at(a, key, j) { appears_at(a + b, key, j) }
  }

  prove every j in 0..b.size + 1 {
    if appears_at(b, key, j) { appears_at(a + b, key, a.size + j) }
  }
}

proof fn join_keeps(parts: [[u8]], separator: [u8], at: Int, key: [u8]) {
  require 0 <= at < parts.size
  claim if parts[at].contains(key) { parts.join(separator).contains(key) }

  if parts.size > 1 {
    front = parts[..parts.size - 1]
    if at < front.size { join_keeps(front, separator, at, key) }
    concat_keeps(front.join(separator), separator, key)
    concat_keeps(front.join(separator) + separator, parts[parts.size - 1], key)
  }
}
