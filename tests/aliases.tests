import knobs { Schema, Setting, Source }
import knobs/kinds
import ./helpers { error_text, printed }

fn renamed_port() -> (Schema, Setting<Int>) {
  var schema = Schema.new()
  port = schema.add("port", kinds.integer(), "", default: "80", aliases: ["listen", "bind"])
  (schema, port)
}

test "an alias is read, with a warning" {
  (schema, port) = renamed_port()
  alias = each("listen", "bind")
  values = schema.load([Source("file", [("{alias}", "1")])])
  expect values.get(port) == 1
  expect printed(values.warnings) == ["{alias} in \"file\" is deprecated; use port"]
}

test "rank counts for more than the name, and an outranked alias still draws its warning" {
  (schema, port) = renamed_port()
  old_name = Source("old", [("listen", "1")])
  new_name = Source("new", [("port", "2")])
  expect schema.load([old_name, new_name]).get(port) == 1
  values = schema.load([new_name, old_name])
  expect values.get(port) == 2 and values.warnings.size == 1
}

test "an error names the key that the source used" {
  (schema, _) = renamed_port()
  expect error_text(schema, [Source("a", [("bind", "x")]), Source("b", [("port", "1")])]).lines()
    == [
      `error: bind in "a" must be an integer, but is "x"`,
      `warning: bind in "a" is deprecated; use port`,
    ]
}

test "a source that uses two names for a setting has to agree with itself" {
  (schema, port) = renamed_port()
  expect schema.load([Source("file", [("listen", "1"), ("port", "1")])]).get(port) == 1
  expect error_text(schema, [Source("file", [("listen", "1"), ("port", "2")])]).lines()[0]
    == `error: port and listen are one setting, but differ in "file"`
}

test "aliases collide as keys do" {
  var schema = renamed_port().0
  text = kinds.text()
  expect schema.add("listen", text, "") fails :collision("listen", "listen", "port")
  expect schema.add("a", text, "", aliases: ["port"]) fails :collision("port", "a", "port")
  expect schema.add_optional("a", text, "", aliases: ["b", "bind"]) fails :collision(
    "bind",
    "a",
    "port",
  )
  expect schema.add("a", text, "", aliases: ["a"]) fails :collision("a", "a", "a")
  expect schema.add("a", text, "", aliases: ["b c"]) fails :invalid_key("b c")

  // None of those refusals kept a key.
  expect schema.add("b", text, "", aliases: ["a"]).key == "b"
}

test "a repeated old name counts once" {
  var schema = Schema.new("SHOP_")
  port =
    schema.add("port", kinds.integer(), "", aliases: ["listen", "listen"], moved_from: ["listen"])
  expect schema.reference().lines().last() == "    Deprecated: listen, SHOP_LISTEN"
  values = schema.load([Source("file", [("listen", "1")])])
  expect values.get(port) == 1
  expect printed(values.warnings) == [`listen in "file" is deprecated; use port (or SHOP_PORT)`]
}
