import knobs { Schema, Setting, Source }
import knobs/kinds
import ./helpers { printed }

data Database { host: Setting<Text>, pool_size: Setting<Int> }

fn database(edit schema: Schema) -> Database {
  Database {
    host: schema.add("host", kinds.text(), "", default: "localhost", aliases: ["server"]),
    pool_size: schema.group("pool", (edit pool) => pool.add("size", kinds.integer(), "", "4")),
  }
}

test "a group can be used under several prefixes, and can nest" {
  var schema = Schema.new()
  primary = schema.group("primary", database)
  replica = schema.group("replica", database)
  host = schema.add("host", kinds.text(), "")
  expect replica.pool_size.key == "replica.pool.size" and host.key == "host"

  values = schema.load([
    Source("file", [("host", "a"), ("replica.host", "b"), ("primary.pool.size", "9")]),
  ])

  expect values.get(host) == "a"
  expect values.get(primary.host) == "localhost" and values.get(primary.pool_size) == 9
  expect values.get(replica.host) == "b" and values.get(replica.pool_size) == 4
  expect values.warnings == []
}

test "a renamed group answers to its old name, along with its settings' old names" {
  var schema = Schema.new()
  db = schema.group("db", database, aliases: ["sql"])
  key = each("db.server", "sql.host", "sql.server")
  values = schema.load([Source("file", [("{key}", "a"), ("sql.pool.size", "9")])])
  expect values.get(db.host) == "a" and values.get(db.pool_size) == 9
  expect printed(values.warnings) == [
    "{key} in \"file\" is deprecated; use db.host",
    `sql.pool.size in "file" is deprecated; use db.pool.size`,
  ]
}

test "any name of an outer group goes with any of an inner group, and any of a setting" {
  var schema = Schema.new()
  size = schema.group("db", aliases: ["sql", "pg"], declare: (edit db) => {
    db.group("pool", aliases: ["queue", "line"], declare: (edit pool) => {
      pool.add("size", kinds.integer(), "", aliases: ["max", "count"])
    })
  })

  key = "{each("db", "sql", "pg")}.{each("pool", "queue", "line")}.{each("size", "max", "count")}"
  values = schema.load([Source("file", [(key, "9")])])
  expect values.get(size) == 9
  expect values.warnings.size == if key == "db.pool.size" { 0 } else { 1 }
}

test "an alias stays inside its group, unless the setting moved" {
  var schema = Schema.new()
  host = schema.group("db", (edit db) => {
    db.add("host", kinds.text(), "", aliases: ["server"], moved_from: ["dbhost"])
  })

  values = schema.load([Source("file", [("server", "a"), ("db.dbhost", "b"), ("dbhost", "c")])])
  expect values.get(host) == "c"
  expect values.warnings.map(warning => warning is :unknown_key(_)) == [true, true, false]
}

test "keys collide however they were put together" {
  var schema = Schema.new()
  _ = schema.add("db.pool.size", kinds.text(), "")
  expect schema.group("db", database) fails :collision("db.pool.size", _, _)
  expect schema.group("sql", database, aliases: ["db"]) fails :collision("db.host", "sql.host", _)
  expect schema.group("", database) fails :invalid_key(".host")

  // The failures left the schema outside the groups.
  expect schema.add("port", kinds.text(), "").key == "port"
}
