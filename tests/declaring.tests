import knobs { Schema }
import knobs/kinds

test "a key can be declared only once, whatever its kind" {
  var schema = Schema.new()
  expect schema.add("port", kinds.integer(), "").key == "port"
  expect schema.add("port", kinds.integer(), "") fails :collision("port", "port", "port")
  expect schema.add_optional("port", kinds.text(), "") fails :collision("port", "port", "port")
  expect schema.add("Port", kinds.integer(), "").key == "Port"
}

test "a key that a report couldn't show plainly is refused" {
  var schema = Schema.new()
  key = each("", "a b", "a\n", "a\u{a0}b", "a\u{202e}", ".a", "a.", "a..b")
  expect schema.add(key, kinds.text(), "") fails :invalid_key(key)
}

test "a key may be in any script, with any punctuation" {
  var schema = Schema.new()
  key = each("α", "max-age", "db.pool_size", "a/b:c", "2nd")
  expect schema.add(key, kinds.text(), "").key == key
}

test "a default has to be valid, and a refusal leaves the key free" {
  var schema = Schema.new()
  expect schema.add("port", kinds.integer(1, 9), "", default: "10") fails :invalid_default(
    "port",
    "an integer from 1 to 9",
  )
  expect schema.add("port", kinds.integer(1, 9), "", default: "9").key == "port"
}

test "a refusal says what's wrong" {
  expect "{knobs.Refusal.invalid_key("a\nb")}"
    == `"a\nb" can't be a key: it has a space, a control or an empty part`
  expect "{knobs.Refusal.collision("a", "b", "c")}" == "b can't have the key a, which is c's"
  expect "{knobs.Refusal.invalid_default("a", "text")}" == "the default of a must be text"
}
