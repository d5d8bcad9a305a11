import knobs { Schema, Source }
import knobs/kinds { Kind }
import ./helpers { error_text }

// Returns whether a setting that's written one way triggers a rule whose value is written another.
fn triggers<T: Owned + Equal>(kind: Kind<T>, value: Str, written: Str) -> Bool {
  var schema = Schema.new()
  key = schema.add_optional("key", kinds.text(), "")
  schema.required_when(key, schema.add("mode", kind, ""), value)
  expect error_text(schema, [Source("file", [("mode", written), ("key", "")])]) == ""
  error_text(schema, [Source("file", [("mode", written)])]) != ""
}

type Mode = plain | tls

test "typed values are compared" {
  expect triggers(kinds.boolean(), "true", "YES") and triggers(kinds.boolean(), "off", "0")
  expect not triggers(kinds.boolean(), "true", "no")
  expect triggers(kinds.integer(), "01", " +1") and not triggers(kinds.integer(), "1", "10")
  expect triggers(kinds.number(), "0.5", "5e-1") and triggers(kinds.number(), "0", "-0")
  expect triggers(kinds.duration(), "1m", "60s") and not triggers(kinds.duration(), "1m", "1ms")
  expect triggers(kinds.choice(Mode.all), "tls", " tls ")
  expect triggers(kinds.list(kinds.integer()), "1,2", "1, 02")
  expect triggers(kinds.text(), "", "") and not triggers(kinds.text(), "a", " a")
}

test "a default matches, and the sentence has the value as the program wrote it" {
  var schema = Schema.new()
  on = schema.add("on", kinds.boolean(), "", default: "true")
  schema.required_when(schema.add_optional("key", kinds.text(), ""), on, "Yes\n")
  expect error_text(schema, [])
    == `error: key is required when on is "Yes\n": key isn't set; on = "true" (default)`
}

// Here the empty text means none, which is also what an unset setting's value looks like.
fn parse_limit(written: Str) -> Int?? {
  if written.is_empty() { some(none) } else { some(some(try written.to_int())) }
}

test "an unset setting matches nothing" {
  var schema = Schema.new()
  key = schema.add_optional("key", kinds.text(), "")
  schema.required_when(key, schema.add_optional("name", kinds.text(), ""), "")
  schema.required_when(
    key,
    schema.add_optional("limit", kinds.custom("a limit", parse_limit), ""),
    "",
  )
  expect error_text(schema, []) == ""
  name = each("name", "limit")
  expect error_text(schema, [Source("file", [("{name}", "")])])
    == "error: key is required when {name} is \"\": key isn't set; {name} = \"\" ({name} in \"file\")"
}

test "the required setting has to be optional, and not just have an optional's type" {
  var schema = Schema.new()
  on = schema.add("on", kinds.boolean(), "")
  limit = schema.add("limit", kinds.custom("a limit", parse_limit), "", default: "")
  expect schema.required_when(limit, on, "true") fails :not_optional("limit")
}

test "a setting can't be required by itself" {
  var schema = Schema.new()
  key = schema.add_optional("key", kinds.text(), "")
  expect schema.required_when(key, key, "a") fails :repeated_setting("key")
}

test "a secret's value is refused in the same words, whether it's valid or not" (value: Text) {
  var schema = Schema.new(), other = Schema.new()
  own = schema.add("pin", kinds.integer(), "", secret: true)
  key = schema.add_optional("key", kinds.text(), "")

  // This passes for the schema's own, and isn't secret where it was declared.
  lookalike = other.add("pin", kinds.integer(), "")
  pin = each(own, lookalike)
  expect schema.required_when(key, pin, each(value, "1234")) fails :secret_value("pin")
}

test "a refusal of a rule's value says what's wrong" {
  expect "{knobs.Refusal.secret_value("a")}" == "a rule can't give a value of a, which is secret"
  expect "{knobs.Refusal.invalid_value("a", "text")}" == "a rule's value of a must be text"
}
