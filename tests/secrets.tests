import knobs { Origin, Schema, Source }
import knobs/kinds { Kind }
import ./helpers { error_text, load_error, printed }

test "a secret is read like any other setting" {
  var schema = Schema.new()
  password = schema.add("password", kinds.text(), "", secret: true)
  pin = schema.add("pin", kinds.integer(), "", default: "1234", secret: true)
  values = schema.load([Source("file", [("password", "hunter2")])])
  expect values.get(password) == "hunter2" and values.get(pin) == 1234
}

test "a malformed secret is in neither the error's text nor its data" {
  var schema = Schema.new()
  _ = schema.add_optional("pin", kinds.integer(), "", secret: true, aliases: ["code"])
  key = each("pin", "code")
  sources = [Source("file", [("{key}", "12x4")])]
  expect load_error(schema, sources)?.problems
    == [:malformed("pin", Origin { source: "file", key }, "an integer", none)]
  expect error_text(schema, sources).lines()[0]
    == "error: {key} in \"file\" must be an integer (its value is secret)"
}

test "secrets that conflict aren't shown" {
  var schema = Schema.new()
  _ = schema.add("password", kinds.text(), "", secret: true)
  expect error_text(schema, [Source("file", [("password", "hunter2"), ("password", "hunter3")])])
    == `error: password has different values in "file"`
}

test "a secret's refused default isn't shown" {
  var schema = Schema.new()
  expect schema.add(
    "pin",
    kinds.integer(),
    "",
    default: "12x4",
    secret: true,
  ) fails :invalid_default("pin", "an integer")
}

// Returns all that the package can be made to print, with `secret` as a default, as a value under
// each of a setting's names, and as the value of a misspelt key.
fn every_report(secret: Str) -> List<Text> {
  var schema = Schema.new("X_")
  _ = schema.add("password", kinds.text(), "", default: secret, secret: true, aliases: ["pass"])
  var reports = [schema.reference(), schema.load([]).summary()].list()
  for key in ["password", "pass", "X_PASSWORD", "X_PASS", "X_PASWORD"] {
    values = schema.load([schema.environment([(key, secret)]), Source("file", [(key, secret)])])
    reports.push(values.summary())
    reports.append(printed(values.warnings))
  }

  _ = schema.add("pin", kinds.list(kinds.integer()), "", secret: true)
  pairs: List<(Text, Text)> = [("pin", "1,x{secret}"), ("pass", secret), ("password", "{secret}!")]
  reports + [error_text(schema, [Source("file", pairs)])]
}

test "no report depends on a secret's text, or even its length" (secret: Text) {
  expect every_report(secret) == every_report("hunter2")
}

test "a secret stays hidden, and keeps its spaces, under whichever name it's given" {
  var schema = Schema.new("X_")
  (password, token) = schema.group(
    "db",
    aliases: ["sql"],
    declare: (edit db) => (
      db.add("password", kinds.text(), "", "hunter2", secret: true, moved_from: ["pw"]),
      db.add_optional("token", kinds.text(), "", secret: true, moved_from: ["tk"]),
    ),
  )

  (one, other) = each(("db.password", "db.token"), ("sql.password", "X_SQL_TOKEN"), ("pw", "tk"))
  values = schema.load([Source("file", [("{one}", " hunter3 "), ("{other}", " hunter4 ")])])
  expect values.get(password) == " hunter3 " and values.get(token) == " hunter4 "
  expect not values.summary().contains("hunter") and not schema.reference().contains("hunter")
}

test "a secret that's chosen from some options isn't given away by the list of them" {
  var schema = Schema.new()
  keys = kinds.choice<Text>(["hunter2", "hunter3"])
  key = schema.add("key", keys, "", default: "hunter2", secret: true)
  expect schema.load([Source("file", [("key", "hunter3")])]).get(key) == "hunter3"
  expect not schema.reference().contains("hunter")
  expect error_text(schema, [Source("file", [("key", "guess")])])
    == `error: key in "file" must be one of the allowed values (its value is secret)`
}

// Returns all that the package prints of a secret of this kind: its reference, the errors for a
// value that it refuses, and the refusal of that as a default.
fn reports_on<T: Owned>(kind: Kind<T>, refused: Str) -> List<Text> {
  var schema = Schema.new()
  _ = schema.add("always", kind, "", secret: true)
  _ = schema.add_optional("maybe", kind, "", secret: true)
  source = Source("file", [("always", refused), ("maybe", refused)])
  _ = schema.add("other", kind, "", default: refused, secret: true) catch refusal {
    return [schema.reference(), error_text(schema, [source]), "{refusal}"]
  }

  panic("the kind accepts {refused}")
}

test "no report depends on what a secret is chosen from" (options: List<Text>) {
  refused = "?{options.join("")}?"
  drawn = kinds.choice<Text>(options)
  fixed = kinds.choice<Text>(["hunter2"])
  expect reports_on(drawn, refused) == reports_on(fixed, "?")
  expect reports_on(kinds.list(drawn), ",") == reports_on(kinds.list(fixed), ",")
}
