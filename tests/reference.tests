import knobs { Schema }
import knobs/kinds

test "the reference has every name and rule, but no secret default" {
  var schema = Schema.new("SHOP_")
  _ = schema.add("port", kinds.integer(1, 65535), "Where to listen.", "80", aliases: ["listen"])
  _ = schema.add_optional("proxy", kinds.text(), "")
  schema.group("db", aliases: ["sql"], declare: (edit db) => {
    _ = db.add("host", kinds.text(), "The server.", moved_from: ["server"])
    _ = db.add("password", kinds.text(), "Its password.", default: "hunter2", secret: true)
  })

  expect schema.reference() == """
    port, SHOP_PORT
        Where to listen.
        Type: an integer from 1 to 65535
        Default: "80"
        Deprecated: listen, SHOP_LISTEN

    proxy, SHOP_PROXY
        Type: text
        Optional

    db.host, SHOP_DB_HOST
        The server.
        Type: text
        Required
        Deprecated: sql.host, server, SHOP_SQL_HOST, SHOP_SERVER

    db.password, SHOP_DB_PASSWORD
        Its password.
        Type: text
        Default: <secret>
        Secret: its value is left out of reports
        Deprecated: sql.password, SHOP_SQL_PASSWORD
    """
}

test "a description is wrapped at 80 columns, and keeps its paragraphs" {
  var schema = Schema.new()
  _ = schema.add("a", kinds.text(), "{"x".repeat(74)} y z\n\nSecond.\n", default: "")
  expect schema.reference().lines() == [
    "a",
    "    {"x".repeat(74)} y",
    "    z",
    "",
    "    Second.",
    "    Type: text",
    `    Default: ""`,
  ]
}

expect Schema.new().reference() == ""
