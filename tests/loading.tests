import knobs { Origin, Schema, Source }
import knobs/kinds
import ./helpers { error_text, load_error }

test "each setting comes from the first source that mentions it, or else its default" {
  var schema = Schema.new()
  port = schema.add("port", kinds.integer(), "", default: "80")
  hosts = schema.add("hosts", kinds.list(kinds.text()), "")
  timeout = schema.add("timeout", kinds.duration(), "", default: "5s")
  values = schema.load([
    Source("flags", [("port", "1")]),
    Source("file", [("port", "2"), ("hosts", "a,b")]),
  ])

  expect values.get(port) == 1
  expect values.get(hosts) == ["a", "b"]
  expect values.get(timeout) == 5s
}

test "an optional setting is none only if nothing mentions it" {
  var schema = Schema.new()
  proxy = schema.add_optional("proxy", kinds.text(), "")
  limit = schema.add_optional("limit", kinds.integer(), "")
  expect schema.load([]).get(proxy) is none
  expect schema.load([Source("file", [("proxy", "")])]).get(proxy) == ""
  expect schema.load([Source("file", [("limit", "3")])]).get(limit) == 3
  expect schema.load([Source("file", [("limit", "")])]) fails knobs.LoadError { .. }
}

test "a malformed or empty value doesn't fall back to a lower source or the default" {
  var schema = Schema.new()
  _ = schema.add("port", kinds.integer(), "", default: "80")
  bad = each("8o", "")
  sources = [Source("flags", [("port", bad)]), Source("file", [("port", "2")])]
  expect load_error(schema, sources)?.problems
    == [:malformed("port", Origin { source: "flags", key: "port" }, "an integer", "{bad}")]
}

test "what an outranked source says isn't judged" {
  var schema = Schema.new()
  port = schema.add("port", kinds.integer(), "")
  file = Source("file", [("port", "8o"), ("port", "9")])
  expect schema.load([Source("flags", [("port", "1")]), file]).get(port) == 1
}

test "a key may be repeated only with the same text" {
  var schema = Schema.new()
  port = schema.add("port", kinds.integer(), "")
  expect schema.load([Source("file", [("port", "1"), ("port", "1")])]).get(port) == 1
  expect error_text(schema, [Source("file", [("port", "1"), ("port", "1"), ("port", "2")])])
    == `error: port has different values in "file"`
}

test "all the problems are reported together, one on each line" {
  var schema = Schema.new()
  _ = schema.add("name", kinds.text(), "")
  _ = schema.add("fine", kinds.text(), "", default: "")
  _ = schema.add("port", kinds.integer(1, 9), "")
  _ = schema.add("debug", kinds.boolean(), "")
  expect error_text(schema, [Source("file", [("debug", "no\nerror: x"), ("port", "10")])]).lines()
    == [
      "error: name is required, but isn't set",
      `error: port in "file" must be an integer from 1 to 9, but is "10"`,
      `error: debug in "file" must be true or false, but is "no\nerror: x"`,
    ]
}

test "values know only the settings that were declared when they were loaded" {
  var schema = Schema.new(), other = Schema.new(), retyped = Schema.new()
  port = schema.add("port", kinds.integer(), "", default: "1")
  values = schema.load([])
  expect values.has(port)
  expect not values.has(schema.add("late", kinds.integer(), "", default: "1"))
  expect not values.has(other.add("size", kinds.integer(), ""))
  expect not values.has(retyped.add("port", kinds.text(), ""))
}

fn parse_even(written: Str) -> Int? {
  number = try written.to_int()
  if number % 2 == 0 { number } else { none }
}

test "another schema's setting doesn't count if `get` would have no value for it" {
  var schema = Schema.new(), other = Schema.new()
  _ = schema.add_optional("port", kinds.integer(), "")
  _ = schema.add("size", kinds.integer(), "", default: "1")
  values = schema.load([])
  expect not values.has(other.add("port", kinds.integer(), ""))
  expect not values.has(other.add("size", kinds.custom("an integer", parse_even), ""))
}

test "a conflict is one of text, and is the setting's only problem" {
  var schema = Schema.new()
  _ = schema.add("port", kinds.integer(), "")
  (first, second) = each(("1", "01"), ("x", "1"))
  expect error_text(schema, [Source("file", [("port", first), ("port", second)])])
    == `error: port has different values in "file"`
}

test "a list splits a choice that has a comma, though the reference offers it" {
  var schema = Schema.new()
  tags = schema.add("tags", kinds.list(kinds.choice<Text>(["a", "b", "a,b"])), "")
  expect schema.load([Source("file", [("tags", "a,b")])]).get(tags) == ["a", "b"]
  expect schema.reference().lines()[1]
    == `    Type: a comma-separated list, each item one of a, b, "a,b"`
}
