import knobs { Schema }
import knobs/kinds
import ./helpers { is_in_order }

test "the reference has every name and rule, but no secret default" {
  var schema = Schema.new("SHOP_")
  _ = schema.add("port", kinds.integer(1, 65535), "Where to listen.", "80", aliases: ["listen"])
  _ = schema.add_optional("proxy", kinds.text(), "")
  schema.group("db", aliases: ["sql"], declare: (edit db) => {
    _ = db.add("host", kinds.text(), "The server.", moved_from: ["server"])
    _ = db.add("password", kinds.text(), "Its password.", default: "hunter2", secret: true)
  })

  expect schema.reference() == """
    port, SHOP_PORT
        Where to listen.
        Type: an integer from 1 to 65535
        Default: "80"
        Deprecated: listen, SHOP_LISTEN

    proxy, SHOP_PROXY
        Type: text
        Optional

    db.host, SHOP_DB_HOST
        The server.
        Type: text
        Required
        Deprecated: sql.host, server, SHOP_SQL_HOST, SHOP_SERVER

    db.password, SHOP_DB_PASSWORD
        Its password.
        Type: text
        Default: <secret>
        Secret: its value is left out of reports
        Deprecated: sql.password, SHOP_SQL_PASSWORD
    """
}

test "a description is wrapped at 80 columns, and keeps its paragraphs" {
  var schema = Schema.new()
  _ = schema.add("a", kinds.text(), "{"x".repeat(74)} y z\n\nSecond.\n", default: "")
  expect schema.reference().lines() == [
    "a",
    "    {"x".repeat(74)} y",
    "    z",
    "",
    "    Second.",
    "    Type: text",
    `    Default: ""`,
  ]
}

expect Schema.new().reference() == ""

test "an entry has a line for each of its rules, in order, however long it is" {
  var schema = Schema.new()
  sentence = "a long sentence, ".repeat(5)
  schema.group("g", (edit group) => {
    a = group.add_optional("a", kinds.text(), "")
    b = group.add("b", kinds.integer(), "")
    c = group.add("c", kinds.integer(), "")
    d = group.add_optional("d", kinds.text(), "")
    _ = group.add("e", kinds.text(), "")
    group.at_most_one([d.untyped(), a.untyped()])
    group.check2(sentence, c, b, is_in_order)
    group.required_when(a, b, "1")
  })

  expect schema.reference() == """
    g.a
        Type: text
        Optional
        Rule: at most one of g.d, g.a may be set
        Rule: g.a is required when g.b is "1"

    g.b
        Type: an integer
        Required
        Rule: {sentence} (g.c, g.b)
        Rule: g.a is required when g.b is "1"

    g.c
        Type: an integer
        Required
        Rule: {sentence} (g.c, g.b)

    g.d
        Type: text
        Optional
        Rule: at most one of g.d, g.a may be set

    g.e
        Type: text
        Required
    """
}
