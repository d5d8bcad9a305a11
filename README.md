# knobs

Typed, self-documenting settings for Stet programs. Declare each setting once, and that declaration
both reads it from your sources of text keys and values, and documents it. The package only
computes: you read the environment or the file, so it needs no grants.

Add it with `stet add PATH/TO/knobs acme/knobs`.

```stet
import acme/knobs { Schema, Source }
import acme/knobs/kinds

fn main() -> u8 {
  var schema = Schema.new(variable_prefix: "SHOP_")
  port = schema.add("port", kinds.integer(1, 65535), "Where to listen.", default: "80")
  _ = schema.group("db", (edit db) => {
    db.add("password", kinds.text(), "The database's password.", secret: true, aliases: ["pass"])
  })

  // The highest-ranking source comes first.
  values = schema.load([
    schema.environment([("SHOP_PORT", "9000"), ("HOME", "/home/shop")]),
    Source("shop.conf", [("port", "8080"), ("db.pass", "hunter2"), ("colour", "red")]),
  ]) catch error {
    Console.print("{error}")  // This has every problem, and the warnings.
    return 2
  }

  for warning in values.warnings { Console.print("warning: {warning}") }
  Console.print(values.summary())
  Console.print("The next port is {values.get(port) + 1}.\n")
  Console.print(schema.reference())
  0
}
```
```text
warning: db.pass in "shop.conf" is deprecated; use db.password (or SHOP_DB_PASSWORD)
warning: unknown key "colour" in "shop.conf"
port = "9000" (SHOP_PORT in "environment")
db.password = <secret> (db.pass in "shop.conf")
The next port is 9001.

port, SHOP_PORT
    Where to listen.
    Type: an integer from 1 to 65535
    Default: "80"

db.password, SHOP_DB_PASSWORD
    The database's password.
    Type: text
    Required
    Secret: its value is left out of reports
    Deprecated: db.pass, SHOP_DB_PASS
```

demo/main.stet reads a real environment and a file, and has a custom type:

    stet build demo/main.stet -o tmp/demo
    SHOP_DB_PASSWORD=swordfish tmp/demo demo/shop.conf
    tmp/demo --help

## The calls

| Call | What it does |
|-|-|
| `Schema.new(variable_prefix)` | Starts a schema. With the prefix `SHOP_`, `db.host` can also be written `SHOP_DB_HOST`. With none, there are only the keys. |
| `schema.add(key, kind, description, default, secret, aliases, moved_from)` | Returns a `Setting<T>`. With no `default` it's required. A default is text, as a source would write it. |
| `schema.add_optional(key, kind, description, secret, aliases, moved_from)` | Returns a `Setting<T?>`, which is none if no source mentions it. |
| `schema.group(prefix, declare, aliases)` | Puts what `declare` adds under `prefix.`, and returns what it returns. Groups nest, and one function can serve several prefixes. |
| `Source(name, pairs)` | Makes a source. |
| `schema.environment(pairs)` | Makes a source that reads just old names and the variables that begin with the prefix. Only the latter can be flagged as unknown. With no prefix it reads any, and flags none. |
| `schema.load(sources)` | Returns `Values`, or fails with a `LoadError` that has `problems` and `warnings`. |
| `values.get(setting)` | Returns the typed value, parsing it on each call. It panics if the setting wasn't in the schema that was loaded, which `values.has(setting)` tests. |
| `values.warnings`, `values.summary()` | The unknown and deprecated keys, and each value with its origin. |
| `schema.reference()` | The reference text. |

`aliases` are old names within the same group, and `moved_from` are old keys in full. Declaring fails
with a `Refusal` if a key, an alias or a variable is already taken, if a key is invalid, or if the
default doesn't parse.

Catch a `LoadError` and print it, as the example does. If it passes out of `main` or goes into a log
line, Stet cuts it to 1,000 bytes, and the later problems are lost. To log it, log each of its
`problems`.

| Kind | Value | Written as |
|-|-|-|
| `text()` | `Text` | anything, taken exactly |
| `boolean()` | `Bool` | `true`, `yes`, `on`, `1`, or `false`, `no`, `off`, `0` |
| `integer(min, max)` | `Int` | `-12` |
| `number(min, max)` | `F64` | `0.25`, `1e-3`, but not `inf` or `nan` |
| `duration(min, max)` | `Duration` | `250ms`, `1h30m`, in whole microseconds, so not `500ns`. `min` is `0s` unless you say otherwise |
| `choice(Level.all)` | one of the options | as it prints |
| `list(kind)` | `List<T>` | `a, b, c` |
| `custom(expected, parse)` | your own T | whatever your `fn(Str) -> T?` accepts |

Limits are optional and inclusive. `get` returns a secret as a plain value, so from there on it's
yours to protect. Keys, descriptions, limits and a custom kind's `expected` are public. A secret
choice's options aren't listed, so name them in its description if they may be known.

## What's proved

These are proved of the calls above. The claims are in knobs.stet and core/, and those about several
calls are in proved.stet.

- **Declaring.** `add` and `add_optional` keep the kind, description, default and `secret` flag that
  you give them. They refuse only for the reasons above, and a refusal changes nothing. No key
  belongs to two settings.
- **Names.** A setting's keys are just these: its name or an alias, under any current or old prefix
  of its group; its `moved_from` keys; and the variable of each. A group's prefixes are made from
  the enclosing group's in the same way. Two groups deep, it's proved from `group` through to `get`
  that any mix of old and new names is read.
- **Precedence.** The highest-ranking source that mentions a setting, by any of its names, decides
  it. The default is used only if no source mentions the setting. In an environment, a current name
  counts only if it has the prefix, but an old name always does.
- **Problems.** `load` fails just when a required setting is missing, or a deciding source gives a
  malformed value or two values. It then lists each such setting once, in order.
- **Values.** If `load` succeeds, `get` doesn't panic on a setting that the schema had declared. It
  returns what the kind makes of the deciding text, and a `text()` value is exactly as written.
- **Warnings.** Every unknown key draws a warning, apart from an environment's as described above,
  and so does every alias that's used. No other key does. A warning holds only keys and a source's
  name.
- **Secrets.** A problem doesn't hold a secret's value, and a refusal doesn't hold a default. The
  reference is the same whatever a secret's default is. The summary is the same whatever the
  secrets' values and defaults are, and whatever is given for unknown keys.
- **The reference.** It lists every key that can be read, whole, so "export" doesn't count for
  "port".

Where the proofs stop:

- Generic calls are proved for the value types and kinds that proved.stet, the demo and
  test/large.stet use, which include `Int` and `Text`. The same code serves your own types. The
  proofs take it that your parser returns, and doesn't panic.
- They don't cover a group's function that replaces the whole schema that it's given.
- Reports do show whether a secret was set and where, whether it was valid, and whether two of its
  values differ.
- The claims about secrets take keys and a kind's wording to be public. If your reader of a file
  mistakes a secret for a key, a warning prints it. The demo's reader refuses two such cases.

These are only tested, by examples and mostly against a plain model too: what the kinds other than
`text()` accept; which keys are valid; `group` at other depths, and that it adds no other names; the
order of warnings; and the wording and layout of reports, including that the summary shows the right
values, that the reference lists no other keys, that a secret choice's options are left out, and that
outside text is escaped. Scripts run the example above in a project of its own, and check that
printing a `Schema`, a `Source` or `Values` doesn't compile.

That a setting belongs to the schema that was loaded is checked at run time, by `get`.
