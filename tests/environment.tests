import knobs { Schema, Source }
import knobs/kinds
import ./helpers { error_text, printed }

test "the environment outranks a file, though they spell keys differently" {
  var schema = Schema.new("SHOP_")
  age = schema.group("cache", (edit cache) => cache.add("max-age", kinds.duration(), ""))
  port = schema.add("port", kinds.integer(), "")
  values = schema.load([
    schema.environment([("SHOP_CACHE_MAX_AGE", "1m")]),
    Source("file", [("cache.max-age", "2m"), ("SHOP_PORT", "1")]),
  ])

  expect values.get(age) == 1m and values.get(port) == 1
  expect values.warnings == []
}

test "other variables without the prefix are neither read nor flagged" {
  var schema = Schema.new("SHOP_")
  user = schema.add("USER", kinds.text(), "", default: "shop")
  values = schema.load([schema.environment([("USER", "root"), ("HOME", "/"), ("SHOP_USR", "a")])])
  expect values.get(user) == "shop"
  expect printed(values.warnings) == [`unknown key "SHOP_USR" in "environment"`]
}

test "an old name is read from the environment, with a warning, though it lacks the prefix" {
  var schema = Schema.new("SHOP_")
  name = each("DATABASE_URL", "STORE_URL")
  early = schema.environment([("{name}", "live")])
  url = schema.add("url", kinds.text(), "", aliases: ["STORE_URL"], moved_from: ["DATABASE_URL"])
  environment = each(early, schema.environment([("{name}", "live")]))
  values = schema.load([environment, Source("file", [("url", "scratch")])])
  expect values.get(url) == "live"
  expect printed(values.warnings) == ["{name} in \"environment\" is deprecated; use SHOP_URL"]
}

test "a warning offers only names that are read in its source" {
  var schema = Schema.new("SHOP_")
  url = schema.add("DATABASE_URL", kinds.text(), "", default: "scratch", aliases: ["DB_URL"])
  (source, warnings): (Source, List<Text>) = each(
    (
      schema.environment([("DB_URL", "live")]),
      [`DB_URL in "environment" is deprecated; use SHOP_DATABASE_URL`],
    ),
    (
      schema.environment([("SHOP_DB_URL", "live")]),
      [`SHOP_DB_URL in "environment" is deprecated; use SHOP_DATABASE_URL`],
    ),
    (
      Source("shop.conf", [("DB_URL", "live")]),
      [`DB_URL in "shop.conf" is deprecated; use DATABASE_URL (or SHOP_DATABASE_URL)`],
    ),
    // Its name doesn't make a source an environment.
    (
      Source("environment", [("DB_URL", "live")]),
      [`DB_URL in "environment" is deprecated; use DATABASE_URL (or SHOP_DATABASE_URL)`],
    ),
    (schema.environment([("SHOP_DATABASE_URL", "live")]), []),
  )

  values = schema.load([source])
  expect values.get(url) == "live"
  expect printed(values.warnings) == warnings
  expect values.warnings.all(warning => warning is :deprecated_key(_, "DATABASE_URL", _))
}

test "with an empty prefix, an environment's warning offers both spellings" {
  var schema = Schema.new("")
  _ = schema.add("port", kinds.integer(), "", aliases: ["listen"])
  values = schema.load([schema.environment([("LISTEN", "1")])])
  expect printed(values.warnings) == [`LISTEN in "environment" is deprecated; use port (or PORT)`]
}

test "with no prefix, declared variables are read and the rest are left alone" {
  var schema = Schema.new(each(some(""), none))
  port = schema.add("PORT", kinds.integer(), "", aliases: ["LISTEN"])
  values = schema.load([schema.environment([("HOME", "/"), ("LISTEN", "1")])])
  expect values.get(port) == 1
  expect printed(values.warnings) == [`LISTEN in "environment" is deprecated; use PORT`]
}

test "reports give both spellings, and an alias has a variable too" {
  var schema = Schema.new("SHOP_")
  _ = schema.add("name", kinds.text(), "")
  _ = schema.add("port", kinds.integer(), "", aliases: ["listen"])
  expect error_text(schema, [schema.environment([("SHOP_LISTEN", "1")])]).lines() == [
    "error: name (or SHOP_NAME) is required, but isn't set",
    `warning: SHOP_LISTEN in "environment" is deprecated; use SHOP_PORT`,
  ]
}

test "keys that share a variable collide" {
  var schema = Schema.new("SHOP_")
  _ = schema.add("db.host", kinds.text(), "")
  key = each("db_host", "db-host", "DB.Host", "SHOP_DB_HOST")
  expect schema.add(key, kinds.text(), "") fails :collision("SHOP_DB_HOST", key, "db.host")
  expect schema.add("a", kinds.text(), "", aliases: [key]) fails :collision(
    "SHOP_DB_HOST",
    "a",
    "db.host",
  )
}

test "a rename that leaves the variable as it was doesn't deprecate it" {
  var schema = Schema.new(each("", "SHOP_"))
  host = schema.add(each("db.host", "DB_HOST"), kinds.text(), "", "", aliases: ["db_host"])
  values = schema.load([schema.environment([("DB_HOST", "a"), ("SHOP_DB_HOST", "a")])])
  expect values.get(host) == "a" and values.warnings == []
}

test "one environment serves two schemas, whichever made it" {
  var shop = Schema.new("SHOP_"), lab = Schema.new("LAB_")
  proxy = shop.add("proxy", kinds.text(), "", default: "none")
  runs = lab.add("runs", kinds.integer(), "")
  maker = each(shop, lab, Schema.new())
  environment = maker.environment([("SHOP_PROXY", "p"), ("SHOP_PROXI", "q"), ("LAB_RUNS", "3")])

  shop_values = shop.load([environment])
  expect shop_values.get(proxy) == "p"
  expect printed(shop_values.warnings) == [`unknown key "SHOP_PROXI" in "environment"`]

  lab_values = lab.load([environment])
  expect lab_values.get(runs) == 3 and lab_values.warnings == []
}

test "a key that begins with the prefix is read, but a warning offers only its variable" {
  var schema = Schema.new("SHOP_")
  mode = schema.add("SHOP_MODE", kinds.text(), "", aliases: ["STYLE"])
  (name, warnings): (Text, List<Text>) = each(
    ("SHOP_MODE", []),
    ("SHOP_SHOP_MODE", []),
    ("STYLE", [`STYLE in "environment" is deprecated; use SHOP_SHOP_MODE`]),
  )

  values = schema.load([schema.environment([(name, "a")])])
  expect values.get(mode) == "a" and printed(values.warnings) == warnings
}

test "an empty prefix gives a setting a variable, and no prefix doesn't" {
  (prefix, summary): (Str?, Str) = each(
    (some(""), `user = "root" (USER in "environment")`),
    (none, `user = "shop" (user in "file")`),
  )

  var schema = Schema.new(prefix)
  _ = schema.add("user", kinds.text(), "")
  values = schema.load([
    schema.environment([("USER", "root"), ("HOME", "/")]),
    Source("file", [("user", "shop")]),
  ])

  expect values.summary() == summary and values.warnings == []
}
