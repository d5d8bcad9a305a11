import knobs { Origin, Schema, Source }
import knobs/kinds
import ./helpers { error_text, load_error }

test "a secret is read like any other setting" {
  var schema = Schema.new()
  password = schema.add("password", kinds.text(), "", secret: true)
  pin = schema.add("pin", kinds.integer(), "", default: "1234", secret: true)
  values = schema.load([Source("file", [("password", "hunter2")])])
  expect values.get(password) == "hunter2" and values.get(pin) == 1234
}

test "a malformed secret is in neither the error's text nor its data" {
  var schema = Schema.new()
  _ = schema.add_optional("pin", kinds.integer(), "", secret: true, aliases: ["code"])
  key = each("pin", "code")
  sources = [Source("file", [("{key}", "12x4")])]
  expect load_error(schema, sources)?.problems
    == [:malformed("pin", Origin { source: "file", key }, "an integer", none)]
  expect error_text(schema, sources).lines()[0]
    == "error: {key} in \"file\" must be an integer (its value is secret)"
}

test "secrets that conflict aren't shown" {
  var schema = Schema.new()
  _ = schema.add("password", kinds.text(), "", secret: true)
  expect error_text(schema, [Source("file", [("password", "hunter2"), ("password", "hunter3")])])
    == `error: password has different values in "file"`
}

test "a secret's refused default isn't shown" {
  var schema = Schema.new()
  expect schema.add(
    "pin",
    kinds.integer(),
    "",
    default: "12x4",
    secret: true,
  ) fails :invalid_default("pin", "an integer")
}
