import knobs { Origin, Schema, Source }
import knobs/kinds
import ./helpers { error_text }

test "each source's unknown keys are flagged once, in order" {
  var schema = Schema.new()
  _ = schema.add("port", kinds.integer(), "")
  values = schema.load([
    Source("flags", [("z", "1"), ("port", "1"), ("Port", "1"), ("z", "2")]),
    Source("file", [("z", "1")]),
  ])

  expect values.warnings == [
    :unknown_key(Origin { source: "flags", key: "z" }),
    :unknown_key(Origin { source: "flags", key: "Port" }),
    :unknown_key(Origin { source: "file", key: "z" }),
  ]
}

test "a failure comes with the warning that explains it, which leaves out the value" {
  var schema = Schema.new()
  _ = schema.add("password", kinds.text(), "")
  expect error_text(schema, [Source("file", [("pasword", "hunter2")])]).lines()
    == ["error: password is required, but isn't set", `warning: unknown key "pasword" in "file"`]
}

test "no key or source name can forge a line" (name: Text, key: Text) {
  values = Schema.new().load([Source(name, [(key, "")])])
  expect values.warnings.size == 1
  expect not "{values.warnings[0]}".has_controls()
}

test "a character that can't be seen is spelled out, since it's why the key or value is wrong" {
  var schema = Schema.new()
  _ = schema.add("name", kinds.text(), "")
  _ = schema.add("port", kinds.integer(), "")
  source = Source("file", [("\u{feff}name", "a"), ("port", "80\u{200b}\u{a0}")])
  expect error_text(schema, [source]).lines() == [
    "error: name is required, but isn't set",
    `error: port in "file" must be an integer, but is "80\u{200b}\u{00a0}"`,
    `warning: unknown key "\u{feff}name" in "file"`,
  ]
}
