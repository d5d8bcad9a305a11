// A secret's text stays out of reports, whichever settings it's passed on to.

import knobs { Origin, Schema, Setting, Source }
import knobs/kinds
import ./helpers { error_text, load_error, never_passes }

// A secret, its follower, and that one's follower.
data Passwords { db: Setting<Text>, replica: Setting<Text>, backup: Setting<Text> }

fn chain(default: Str? = none, are_followers_declared_secret: Bool = false) -> (Schema, Passwords) {
  secret = are_followers_declared_secret
  var schema = Schema.new("SHOP_")
  db = schema.add("db.password", kinds.text(), "", default, secret: true)
  replica = schema.add_following("replica.password", kinds.text(), "", db, secret)
  backup = schema.add_following("backup.password", kinds.text(), "", replica, secret)
  (schema, Passwords { db, replica, backup })
}

test "a secret's text is hidden all along a chain" {
  (schema, passwords) = chain(default: "hunter2")
  values = schema.load([Source("file", [("db.password", "swordfish")])])
  expect values.get(passwords.backup) == "swordfish"
  expect values.summary().lines() == [
    `db.password = <secret> (db.password in "file")`,
    `replica.password = <secret> (same as db.password)`,
    `backup.password = <secret> (same as replica.password)`,
  ]
}

test "a follower's own value is hidden, and so is that value when it's passed on" {
  (schema, passwords) = chain()
  values = schema.load([
    schema.environment([("SHOP_DB_PASSWORD", "one"), ("SHOP_REPLICA_PASSWORD", "hunter2")]),
  ])

  settings = [passwords.db, passwords.replica, passwords.backup]
  expect settings.map(setting => values.get(setting)) == ["one", "hunter2", "hunter2"]
  expect values.summary().lines() == [
    `db.password = <secret> (SHOP_DB_PASSWORD in "environment")`,
    `replica.password = <secret> (SHOP_REPLICA_PASSWORD in "environment")`,
    `backup.password = <secret> (same as replica.password)`,
  ]
}

test "the reference calls a secret's followers secret, whether or not they're declared so" {
  reference = chain().0.reference()
  expect reference == chain(are_followers_declared_secret: true).0.reference()
  expect reference.split_text("\n\n").last() == """
    backup.password, SHOP_BACKUP_PASSWORD
        Type: text
        Default: same as replica.password
        Secret: its value is left out of reports
    """
}

test "a follower's own malformed value is in neither the error's text nor its data" {
  var schema = Schema.new("SHOP_")
  pin = schema.add("db.pin", kinds.integer(1, 100), "", secret: true)
  _ = schema.add_following("replica.pin", kinds.integer(1, 100), "", pin)
  sources = [Source("shop.conf", [("db.pin", "7"), ("replica.pin", "12x4")])]
  origin = Origin { source: "shop.conf", key: "replica.pin" }
  expect load_error(schema, sources)?.problems
    == [:malformed("replica.pin", origin, "an integer from 1 to 100", none)]
  expect error_text(schema, sources)
    == `error: replica.pin in "shop.conf" must be an integer from 1 to 100 (its value is secret)`
}

// Returns the refusal's text, or none if the secret was declared.
fn refusal_of_secret(edit schema: Schema, key: Str, other: Setting<Text>) -> Text? {
  _ = schema.add_following(key, kinds.text(), "", other, secret: true) catch refusal {
    return "{refusal}"
  }

  none
}

test "a secret can't follow a public setting, whose value would give it away" {
  var schema = Schema.new("SHOP_")
  user = schema.add("admin.user", kinds.text(), "", default: "root")
  before = schema.reference()
  expect schema.group("admin", (edit admin) => refusal_of_secret(edit admin, "password", user))
    == "admin.password is secret, so it can't follow admin.user, which isn't"
  expect schema.reference() == before
  expect schema.add("admin.password", kinds.text(), "", secret: true).key == "admin.password"
}

test "a secret can follow a setting that's secret only by following" {
  (plain, passwords) = chain()
  var schema = plain
  expect refusal_of_secret(edit schema, "audit.password", passwords.backup) is none
}

test "a secret can follow another schema's setting just if ours that looks like it is secret" {
  is_ours_secret = each(false, true)
  var schema = Schema.new(), other = Schema.new()
  _ = schema.add("user", kinds.text(), "", secret: is_ours_secret)
  twin = other.add("user", kinds.text(), "", secret: not is_ours_secret)
  expect (refusal_of_secret(edit schema, "password", twin) is none) == is_ours_secret
}

test "a secret's text that a follower refuses is in neither the error's text nor its data" {
  (plain, passwords) = chain(default: "hunter2")
  var schema = plain
  _ = schema.add_following("pin", kinds.integer(), "", passwords.backup)
  expect load_error(schema, [])?.problems
    == [:unsuitable("pin", "backup.password", "an integer", none)]
  expect error_text(schema, [])
    == "error: pin (same as backup.password) must be an integer (its value is secret)"
}

fn every_report(secret: Str) -> List<Text> {
  (plain, passwords) = chain(default: secret)
  var schema = copy plain
  schema.check("nothing will do", passwords.backup, never_passes)
  _ = schema.add_following("never", kinds.choice<Text>([]), "", passwords.backup)
  given = [Source("file", [("db.password", "{secret}!")])]
  [
    schema.reference(),
    plain.load([]).summary(),
    plain.load(given).summary(),
    error_text(schema, []),
    error_text(schema, given),
  ]
}

test "no report depends on the text that's taken from a secret" (secret: Text) {
  expect every_report(secret) == every_report("hunter2")
}

test "a follower doesn't list the options that a secret may be chosen from" {
  (plain, passwords) = chain(default: "hunter2")
  var schema = plain
  key = schema.add_following(
    "key",
    kinds.choice<Text>(["hunter2", "hunter3"]),
    "",
    passwords.backup,
  )
  expect schema.load([]).get(key) == "hunter2"
  expect not schema.reference().contains("hunter")
  expect error_text(schema, [Source("file", [("key", "guess")])])
    == `error: key in "file" must be one of the allowed values (its value is secret)`
}

test "a rule can't give a value of a secret's follower, which is a secret too" {
  (plain, passwords) = chain(default: "hunter2")
  var schema = plain
  token = schema.add_optional("token", kinds.text(), "")
  expect schema.required_when(token, passwords.backup, "hunter2") fails :secret_value(
    "backup.password"
  )
}

test "a secret isn't given away by following another schema's setting that looks like it" {
  var schema = chain(default: "hunter2").0, other = Schema.new()
  _ = schema.add_following("mirror", kinds.text(), "", other.add("db.password", kinds.text(), ""))
  expect schema.load([]).summary().lines()[3] == "mirror = <secret> (same as db.password)"
}
