import knobs { AnySetting, Schema, Source }
import knobs/kinds
import ./helpers { error_text, load_error }

fn declare_ways(edit schema: Schema) -> List<AnySetting> {
  [
    schema.add_optional("path", kinds.text(), "", aliases: ["file"]).untyped(),
    schema.add_optional("port", kinds.integer(), "").untyped(),
    schema.add_optional("stdin", kinds.boolean(), "").untyped(),
  ]
}

test "exactly one and at most one count the settings that are set, whatever their types" {
  var exactly = Schema.new()
  ways = declare_ways(edit exactly)
  var at_most = copy exactly
  exactly.exactly_one(ways)
  at_most.at_most_one(ways)

  var pairs = List<(Text, Text)>()
  for key in ["path", "port", "stdin"] {
    if each(false, true) { pairs.push((key, "0")) }
  }

  sources = [Source("file", pairs)]
  expect (load_error(exactly, sources) is none) == (pairs.size == 1)
  expect (load_error(at_most, sources) is none) == (pairs.size <= 1)
}

test "a setting is set if any source mentions it, by any name, even with an empty value" {
  var schema = Schema.new("X_")
  schema.at_most_one(declare_ways(edit schema))
  key = each("path", "file", "X_PATH", "X_FILE")
  sources = [Source("high", [("port", "1")]), Source("low", [("{key}", "")])]
  expect load_error(schema, sources)?.problems == [
    :broken_rule(
      "at most one of path, port, stdin may be set",
      ["path", "port", "stdin"],
      ["path = \"\" ({key} in \"low\")", `port = "1" (port in "high")`, "stdin isn't set"],
    ),
  ]
}

test "broken rules come after the settings' own problems, with their settings as they were given" {
  var schema = Schema.new()
  ways = declare_ways(edit schema)
  schema.exactly_one([ways[2], ways[0]])
  schema.exactly_one([ways[0], ways[1]])
  _ = schema.add("name", kinds.text(), "")
  expect error_text(schema, []) == """
    error: name is required, but isn't set
    error: exactly one of stdin, path must be set: stdin isn't set; path isn't set
    error: exactly one of path, port must be set: path isn't set; port isn't set
    """
}

test "a rule is skipped if one of its settings has a problem, even if it's broken without that" {
  var schema = Schema.new()
  schema.at_most_one(declare_ways(edit schema))
  sources = [Source("file", [("path", "a"), ("stdin", "on"), ("port", "1"), ("port", "2")])]
  expect error_text(schema, sources) == `error: port has different values in "file"`
}

test "it takes two or more different settings, all optional and all this schema's" {
  var schema = Schema.new(), other = Schema.new()
  [path, port, _] = declare_ways(edit schema) else panic("there are three")
  required = schema.add("name", kinds.text(), "").untyped()
  defaulted = schema.add("size", kinds.integer(), "", default: "1").untyped()
  foreign = other.add_optional("path", kinds.integer(), "").untyped()

  expect schema.exactly_one([]) fails :too_few_settings
  expect schema.at_most_one([path]) fails :too_few_settings
  expect schema.exactly_one([path, port, path]) fails :repeated_setting("path")
  expect schema.exactly_one([path, required]) fails :not_optional("name")
  expect schema.at_most_one([defaulted, path]) fails :not_optional("size")
  expect schema.exactly_one([port, foreign]) fails :foreign_setting("path")
  expect error_text(schema, [Source("file", [("name", "a")])]) == ""
}

test "a refusal of such a rule says what's wrong" {
  expect "{knobs.Refusal.foreign_setting("a")}" == "a rule names a, which isn't this schema's"
  expect "{knobs.Refusal.repeated_setting("a")}" == "a rule names a twice"
  expect "{knobs.Refusal.not_optional("a")}" == "a rule needs a to be optional"
  expect "{knobs.Refusal.too_few_settings}"
    == "a rule that allows only one of its settings needs at least two"
}
