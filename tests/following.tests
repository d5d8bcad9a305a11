// Settings whose default is another's text.

import knobs { Refusal, Schema, Setting, Source }
import knobs/kinds
import ./helpers { error_text, load_error, must_not_run, never_passes, printed, shop_sources }

data Database { host: Setting<Text>, pool: Setting<Int> }
data Shop { workers: Setting<Int>, db: Database, replica: Database }

fn shop_schema() -> (Schema, Shop) {
  var schema = Schema.new("SHOP_")
  workers = schema.add("workers", kinds.integer(1, 256), "", default: "4", aliases: ["threads"])
  db = schema.group("db", (edit group) => Database {
    host: group.add("host", kinds.text(), ""),
    pool: group.add_following("pool", kinds.integer(1, 100), "", workers),
  })

  replica = schema.group("replica", (edit group) => Database {
    host: group.add_following("host", kinds.text(), "", db.host),
    pool: group.add_following("pool", kinds.integer(1, 100), "", db.pool),
  })

  (schema, Shop { workers, db, replica })
}

test "all three follow" {
  (schema, shop) = shop_schema()
  values = schema.load(
    shop_sources(schema, [("SHOP_DB_HOST", "db2")], [("threads", "8"), ("db.host", "db1")])
  )
  expect values.get(shop.db.pool) == 8 and values.get(shop.replica.pool) == 8
  expect values.get(shop.replica.host) == "db2"
  expect printed(values.warnings)
    == [`threads in "shop.conf" is deprecated; use workers (or SHOP_WORKERS)`]
  expect values.summary().lines() == [
    `workers = "8" (threads in "shop.conf")`,
    `db.host = "db2" (SHOP_DB_HOST in "environment")`,
    `db.pool = "8" (same as workers)`,
    `replica.host = "db2" (same as db.host)`,
    `replica.pool = "8" (same as db.pool)`,
  ]
}

test "a default is followed too" {
  (schema, shop) = shop_schema()
  values = schema.load(shop_sources(schema, [("SHOP_DB_HOST", "db2")], [("db.host", "db1")]))
  expect values.get(shop.db.pool) == 4 and values.get(shop.replica.pool) == 4
  expect values.summary().lines()[2] == `db.pool = "4" (same as workers)`
}

test "a follower's own value wins, even from a lower source" {
  (schema, shop) = shop_schema()
  values = schema.load(
    shop_sources(
      schema,
      [("SHOP_WORKERS", "200"), ("SHOP_DB_HOST", "db2")],
      [("db.pool", "20"), ("replica.host", "")],
    )
  )

  expect values.get(shop.workers) == 200
  expect values.get(shop.db.host) == "db2" and values.get(shop.db.pool) == 20
  expect values.get(shop.replica.host) == "" and values.get(shop.replica.pool) == 20
}

test "a follower's own limits apply" {
  schema = shop_schema().0
  ranked = shop_sources(schema, [("SHOP_WORKERS", "200"), ("SHOP_DB_HOST", "db2")], [])
  expect error_text(schema, ranked)
    == `error: db.pool (same as workers) must be an integer from 1 to 100, but is "200"`
  expect load_error(schema, ranked)?.problems
    == [:unsuitable("db.pool", "workers", "an integer from 1 to 100", "200")]
}

test "one mistake is one problem" {
  schema = shop_schema().0
  ranked = shop_sources(schema, [("SHOP_WORKERS", "many")], [("replica.pool", "0")])
  expect error_text(schema, ranked).lines() == [
    `error: SHOP_WORKERS in "environment" must be an integer from 1 to 256, but is "many"`,
    `error: db.host (or SHOP_DB_HOST) is required, but isn't set`,
    `error: replica.pool in "shop.conf" must be an integer from 1 to 100, but is "0"`,
  ]
}

test "a follower reads the text as it was written, by its own kind" {
  var schema = Schema.new()
  on = schema.add("on", kinds.boolean(), "", default: " 1 ")
  count = schema.add_following("count", kinds.integer(), "", on)
  label = schema.add_following("label", kinds.text(), "", count)
  values = schema.load([])
  expect values.get(on) and values.get(count) == 1 and values.get(label) == " 1 "
}

test "a public follower's text is shown, and escaped" {
  var schema = Schema.new("SHOP_")
  motd = schema.add("motd", kinds.text(), "")
  _ = schema.add_following("banner", kinds.text(), "", motd)
  expect not schema.reference().contains("Secret:")
  expect schema.load(shop_sources(schema, [], [("motd", "a\n\"b\"")])).summary().lines()
    == [`motd = "a\n\"b\"" (motd in "shop.conf")`, `banner = "a\n\"b\"" (same as motd)`]
}

test "a default that a follower can't accept is its problem at loading, in its usual place" {
  var schema = Schema.new()
  name = schema.add("name", kinds.text(), "", default: "a\nb")
  _ = schema.add("before", kinds.text(), "")
  size = schema.add_following("size", kinds.integer(), "", name)
  _ = schema.add("after", kinds.text(), "")
  expect error_text(schema, []).lines() == [
    `error: before is required, but isn't set`,
    `error: size (same as name) must be an integer, but is "a\nb"`,
    `error: after is required, but isn't set`,
  ]
  expect schema.load([Source("file", [("name", "7"), ("before", ""), ("after", "")])]).get(size)
    == 7
}

fn fit_together(db: Int, replica: Int) -> Bool { db + replica <= 100 }

test "a rule sees a follower's value" {
  (plain, shop) = shop_schema()
  var schema = plain
  schema.check2(
    "the pools can't exceed 100 together",
    shop.db.pool,
    shop.replica.pool,
    fit_together,
  )
  file: List<(Text, Text)> = [("workers", "60"), ("db.host", "db1")]
  expect error_text(schema, shop_sources(schema, [], file))
    == `error: the pools can't exceed 100 together: db.pool = "60" (same as workers); `
      + `replica.pool = "60" (same as db.pool)`
  expect error_text(schema, shop_sources(schema, [], file + [("replica.pool", "40")])) == ""
}

test "a rule is skipped if a follower has no value" {
  (plain, shop) = shop_schema()
  var schema = plain
  schema.check2(
    "the pools can't exceed 100 together",
    shop.db.pool,
    shop.replica.pool,
    must_not_run,
  )
  expect error_text(schema, shop_sources(schema, [], [("workers", "many"), ("db.host", "db1")]))
    == `error: workers in "shop.conf" must be an integer from 1 to 256, but is "many"`
}

test "a chain stops at a follower that refuses the text" {
  var schema = Schema.new()
  name = schema.add("name", kinds.text(), "", default: "abc")
  size = schema.add_following("size", kinds.integer(), "", name)
  label = schema.add_following("label", kinds.text(), "", size)
  schema.check("nothing will do", label, never_passes)
  expect error_text(schema, []) == `error: size (same as name) must be an integer, but is "abc"`
  expect error_text(schema, [Source("file", [("size", "5")])])
    == `error: nothing will do: label = "5" (same as size)`
}

test "the reference names the setting that's followed" {
  expect shop_schema().0.reference() == """
    workers, SHOP_WORKERS
        Type: an integer from 1 to 256
        Default: "4"
        Deprecated: threads, SHOP_THREADS

    db.host, SHOP_DB_HOST
        Type: text
        Required

    db.pool, SHOP_DB_POOL
        Type: an integer from 1 to 100
        Default: same as workers

    replica.host, SHOP_REPLICA_HOST
        Type: text
        Default: same as db.host

    replica.pool, SHOP_REPLICA_POOL
        Type: an integer from 1 to 100
        Default: same as db.pool
    """
}

test "an optional setting or another schema's can't be followed" {
  (plain, shop) = shop_schema()
  var schema = plain, other = Schema.new("SHOP_")
  proxy = schema.add_optional("proxy", kinds.text(), "")
  port = other.add("port", kinds.integer(), "")
  before = schema.reference()

  expect schema.add_following("mirror", kinds.text(), "", proxy) fails :follows_optional(
    "mirror",
    "proxy",
  )
  expect schema.add_following("mirror", kinds.text(), "", port) fails :follows_foreign(
    "mirror",
    "port",
  )
  expect schema.reference() == before
  expect schema.add_following("mirror", kinds.text(), "", shop.db.host).key == "mirror"

  expect "{Refusal.follows_optional("a", "b")}" == "a can't follow b, which is optional"
  expect "{Refusal.follows_foreign("a", "b")}" == "a can't follow b, which isn't this schema's"
}

test "a setting can't follow itself by way of another schema's" {
  var schema = Schema.new(), other = Schema.new()
  twin = other.add("host", kinds.text(), "")
  expect schema.add_following("host", kinds.text(), "", twin) fails :follows_foreign("host", "host")
}

test "another schema's setting stands for ours if it looks the same" {
  var schema = Schema.new(), other = Schema.new()
  _ = schema.add("host", kinds.text(), "", default: "ours")
  _ = schema.add_optional("proxy", kinds.text(), "")
  host = other.add("host", kinds.text(), "", default: "theirs")
  proxy = other.add("proxy", kinds.text(), "")

  expect schema.add_following("mirror", kinds.text(), "", proxy) fails :follows_optional(
    "mirror",
    "proxy",
  )
  mirror = schema.add_following("mirror", kinds.text(), "", host)
  expect schema.load([]).get(mirror) == "ours"
}
