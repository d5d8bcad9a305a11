import knobs { Schema, Source }
import knobs/kinds

test "a summary gives each value and where it came from, but no secret" {
  var schema = Schema.new("SHOP_")
  _ = schema.add("port", kinds.integer(), "", default: "80")
  _ = schema.add("motto", kinds.text(), "", aliases: ["slogan"])
  _ = schema.add("timeout", kinds.duration(), "", default: "5s")
  _ = schema.add("password", kinds.text(), "", secret: true)
  _ = schema.add("pin", kinds.integer(), "", default: "1234", secret: true)
  _ = schema.add_optional("token", kinds.text(), "", secret: true)
  values = schema.load([
    schema.environment([("SHOP_PORT", "8080")]),
    Source("file", [("port", "1"), ("slogan", "a\nb"), ("password", "hunter2"), ("tokn", "abc")]),
  ])

  expect values.summary().lines() == [
    `port = "8080" (SHOP_PORT in "environment")`,
    `motto = "a\nb" (slogan in "file")`,
    `timeout = "5s" (default)`,
    `password = <secret> (password in "file")`,
    "pin = <secret> (default)",
    "token isn't set",
  ]
}

expect Schema.new().load([]).summary() == ""
