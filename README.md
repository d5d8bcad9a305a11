# knobs

This package turns a Stet program's settings from text into typed values. You declare each setting
once, and it uses that declaration both to read the setting and to document it. It reports all of
the mistakes together, warns of misspelt and outdated keys, and keeps secrets out of what it prints.

## Loading your settings

Add the package with `stet add PATH/TO/knobs acme/knobs`. Then declare your settings in a `Schema`,
load it from a list of sources, and `get` each value. A source is a named list of keys and values.
Your program reads the environment or the file that they come from, so the package needs no grants.

```stet
import acme/knobs { Schema, Source }
import acme/knobs/kinds

fn main() -> u8 {
  var schema = Schema.new(variable_prefix: "SHOP_")
  port = schema.add("port", kinds.integer(1, 65535), "Where to listen.", default: "80")
  _ = schema.group("db", (edit db) => {
    db.add("password", kinds.text(), "The database's password.", secret: true, aliases: ["pass"])
  })

  // The highest-ranking source comes first.
  values = schema.load([
    schema.environment([("SHOP_PORT", "9000"), ("HOME", "/home/shop")]),
    Source("shop.conf", [("port", "8080"), ("db.pass", "hunter2"), ("colour", "red")]),
  ]) catch error {
    Console.print("{error}")  // This has every problem, and the warnings.
    return 2
  }

  for warning in values.warnings { Console.print("warning: {warning}") }
  Console.print(values.summary())
  Console.print("The next port is {values.get(port) + 1}.\n")
  Console.print(schema.reference())
  0
}
```

That program prints:

```text
warning: db.pass in "shop.conf" is deprecated; use db.password (or SHOP_DB_PASSWORD)
warning: unknown key "colour" in "shop.conf"
port = "9000" (SHOP_PORT in "environment")
db.password = <secret> (db.pass in "shop.conf")
The next port is 9001.

port, SHOP_PORT
    Where to listen.
    Type: an integer from 1 to 65535
    Default: "80"

db.password, SHOP_DB_PASSWORD
    The database's password.
    Type: text
    Required
    Secret: its value is left out of reports
    Deprecated: db.pass, SHOP_DB_PASS
```

demo/main.stet reads a real environment and a file, and has a custom type. To try it, run:

    stet build demo/main.stet -o tmp/demo
    SHOP_DB_PASSWORD=swordfish tmp/demo demo/shop.conf
    tmp/demo --help

## Rules across settings

A rule names settings that are already declared. Loading judges it on their decided values, defaults
included, and reports it along with the other problems if it's broken.

```stet
import acme/knobs { Schema, Source }
import acme/knobs/kinds

fn fits_the_server(workers: Int, pool_size: Int) -> Bool { workers * pool_size <= 100 }

fn main() {
  var schema = Schema.new()
  workers = schema.add("workers", kinds.integer(1, 64), "", default: "4")
  pool_size = schema.add("pool_size", kinds.integer(1, 100), "", default: "10")
  tls_on = schema.add("tls.on", kinds.boolean(), "", default: "false")
  tls_key = schema.add_optional("tls.key", kinds.text(), "", secret: true)
  token = schema.add_optional("token", kinds.text(), "", secret: true)
  token_file = schema.add_optional("token_file", kinds.text(), "")

  schema.check2("there can be at most 100 connections", workers, pool_size, fits_the_server)
  schema.required_when(tls_key, tls_on, "true")
  schema.exactly_one([token.untyped(), token_file.untyped()])  // Or at_most_one.

  pairs: List<(Text, Text)> = [("workers", "20"), ("tls.on", "YES"), ("token", "hunter2")]
  _ = schema.load([Source("file", pairs + [("token_file", "")])]) catch error {
    Console.print("{error}")
    for problem in error.problems {
      if problem is :broken_rule(_, keys, _) { Console.print("Look at {keys.join(" and ")}.") }
    }
  }
}
```
```text
error: there can be at most 100 connections: workers = "20" (workers in "file"); pool_size = "10" (default)
error: tls.key is required when tls.on is "true": tls.key isn't set; tls.on = "YES" (tls.on in "file")
error: exactly one of token, token_file must be set: token = <secret> (token in "file"); token_file = "" (token_file in "file")
Look at workers and pool_size.
Look at tls.key and tls.on.
Look at token and token_file.
```

- A setting is *set* if any source mentions it, by any of its names, even with an empty value.
- A broken rule never falls back to a lower source or a default. Defaults alone may break one, to
  force a choice.
- If one of a rule's settings has a problem of its own, the rule is skipped and its test isn't run.
- A rule may span groups. One that's declared inside a group holds separately for each prefix.
- In the reference, each setting's entry ends with a `Rule:` line for each rule that names it.

**Sentences are public.** They're printed in errors and in the reference, so don't put a secret in
one. **A report reveals whether a secret passed a rule,** though never its value. If a check says
that a PIN is even, everyone who sees the outcome learns whether it is.

## A default that follows another setting

In place of a default's text, a setting can name another that's already declared, in any group. If
no source mentions it, it takes the text that decided the other, and reads that by its own kind.

```stet
import acme/knobs { Schema, Source }
import acme/knobs/kinds

fn main() {
  var schema = Schema.new()
  workers = schema.add("workers", kinds.integer(1, 256), "", default: "4")
  host = schema.add("db.host", kinds.text(), "", default: "localhost")
  password = schema.add("db.password", kinds.text(), "", default: "hunter2", secret: true)
  pool = schema.add_following("db.pool", kinds.integer(1, 100), "", workers)
  _ = schema.add_following("replica.host", kinds.text(), "", host)
  _ = schema.add_following("replica.password", kinds.text(), "", password)

  values = schema.load([Source("file", [("workers", "8"), ("db.host", "db2")])])
  Console.print(values.summary())
  Console.print("The pool has {values.get(pool)} connections.")

  _ = schema.load([Source("file", [("workers", "200")])]) catch error { Console.print("{error}") }
}
```
```text
workers = "8" (workers in "file")
db.host = "db2" (db.host in "file")
db.password = <secret> (default)
db.pool = "8" (same as workers)
replica.host = "db2" (same as db.host)
replica.password = <secret> (same as db.password)
The pool has 8 connections.
error: db.pool (same as workers) must be an integer from 1 to 100, but is "200"
```

- A follower's own value wins, even from a lower source. Followers can be followed in turn.
- Rules judge its value as they do a default. Its entry in the reference says
  `Default: same as db.host`.
- If it needs the other's text, and a problem has left the other with no value, it adds no problem
  of its own, and rules that name it are skipped.

**A setting that follows a secret is a secret,** directly or through others, just as if you had
declared it so.
**A secret can't follow a public setting,** since it could be read off that setting's line.

## The calls

| Call | What it does |
|-|-|
| `Schema.new(variable_prefix)` | Starts a schema. With the prefix `SHOP_`, `db.host` can also be written `SHOP_DB_HOST`. With none, there are only the keys. |
| `schema.add(key, kind, description, default, secret, aliases, moved_from)` | Returns a `Setting<T>`. With no `default` it's required. A default is text, as a source would write it. |
| `schema.add_optional(key, kind, description, secret, aliases, moved_from)` | Returns a `Setting<T?>`, which is none if no source mentions it. |
| `schema.add_following(key, kind, description, other, secret, aliases, moved_from)` | Returns a `Setting<T>` whose default is the text that decided the setting `other`, of any type. |
| `schema.group(prefix, declare, aliases)` | Puts what `declare` adds under `prefix.`, and returns what it returns. Groups nest, and one function can serve several prefixes. |
| `schema.check(sentence, setting, test)` | Declares that `test` must return true for the setting's value. `check2`, `check3` and `check4` take that many settings, of any types. `test` is a named function, and may have arguments of its own, as in `is_below(_, limit)`. |
| `schema.required_when(required, trigger, value)` | Declares that an optional setting must be set when `trigger` has that value, written as a source would write it. Typed values are compared, so their type needs `==`. An unset `trigger` matches nothing. |
| `schema.exactly_one(settings)`, `schema.at_most_one(settings)` | Declares how many of two or more optional settings may be set. Pass each as `setting.untyped()`, so that their types can differ. |
| `Source(name, pairs)` | Makes a source. |
| `schema.environment(pairs)` | Makes a source that any schema can load. The schema that loads it reads its own old names and the variables that begin with its prefix, and ignores the rest as other programs'. With no prefix or an empty one, it reads any variable, and flags none as unknown. |
| `schema.load(sources)` | Returns `Values`, or fails with a `LoadError` that has `problems` and `warnings`. |
| `values.get(setting)` | Returns the typed value, parsing it on each call. It panics if the setting wasn't in the schema that was loaded, which `values.has(setting)` tests. |
| `values.warnings` | Lists the unknown and deprecated keys. A `:deprecated_key(origin, setting, replacements)` has the setting's key, and the names that its source can use instead. |
| `values.summary()` | Returns a line for each setting, with its value and where that came from. |
| `schema.reference()` | Returns the reference text, which documents every setting and rule. |

`aliases` are old names within the same group, and `moved_from` are old keys in full. Declaring
fails with a `Refusal` if a key, an alias or a variable is already taken, if a key is invalid, if
the default doesn't parse, if the setting to follow is optional or isn't this schema's, or if a
secret would follow a public setting. A rule is refused if it names a setting twice or one that
isn't this schema's, if its sentence is blank or has a control character, if it has too few settings
or one that should be optional and isn't, or if its value doesn't parse or is a secret's.

## The kinds

A kind says what type a setting has, and how it's written. These are in `knobs/kinds`.

| Kind | Value | Written as |
|-|-|-|
| `text()` | `Text` | anything, taken exactly |
| `boolean()` | `Bool` | `true`, `yes`, `on`, `1`, or `false`, `no`, `off`, `0` |
| `integer(min, max)` | `Int` | `-12` |
| `number(min, max)` | `F64` | `0.25`, `1e-3`, but not `inf` or `nan` |
| `duration(min, max)` | `Duration` | `250ms`, `1h30m`, in whole microseconds, so not `500ns`. `min` is `0s` unless you say otherwise |
| `choice(Level.all)` | one of the options | as it prints |
| `list(kind)` | `List<T>` | `a, b, c` |
| `custom(expected, parse)` | your own T | whatever your `fn(Str) -> T?` accepts |

Limits are optional and inclusive. `get` returns a secret as a plain value, so from there on it's
yours to protect. Keys, descriptions, limits and a custom kind's `expected` are public. A secret
choice's options aren't listed, so name them in its description if they may be known.

## Known limits

- **If your reader of a file mistakes a secret for a key,** or for part of a public setting's value,
  a report prints it. The demo's reader refuses only some such lines.
- **Another program's variable can outrank your file.** An old name is read from an environment
  whatever the prefix is, so the alias `http_proxy` picks up the system's variable. The summary then
  shows it unless the setting is secret, and giving the setting's own variable another value is a
  conflict. With no prefix or an empty one, a current name can be picked up too, as `USER` is, and
  that draws no warning.
- **An environment ignores a current key that lacks the prefix,** with no warning. With the prefix
  `SHOP_`, the setting `DATABASE_URL` has to be given as `SHOP_DATABASE_URL`.
- **A list can't hold a choice that has a comma,** or any other item that has one. With the options
  `a`, `b` and `a,b`, the reference lists all three, but `a,b` loads as two items.
- **A setting from another schema passes for this schema's** if it has the same key, the same place
  in the order of declaration and the same wording of its kind. Rules and followers can then name
  it, and `get` reads it by the other schema's parser. This is checked at run time, so the compiler
  won't catch a mix-up.
- **A `LoadError` that passes out of `main` or goes into a log line loses its later problems,**
  since Stet cuts it to 1,000 bytes. Catch it and print it, as the first example does. To log it,
  log each of its `problems`.
- **If your parser or a check's test panics,** as on an overflow, so does the call that ran it, and
  there's no report.
- **A group's function that replaces its whole schema drops the earlier settings.** Their keys then
  draw warnings as unknown, and `has` says no to them.
- **Loading is slow if a source uses tens of thousands of one setting's old names.**
- **Publishing this package itself is slow,** and warns of claims that importers can't assume. A
  library that uses it publishes in seconds. If that library has claims of its own, it can take
  minutes and give some of those warnings.

## What's proved, and what's only tested

Stet proves these promises for every input. proved.stet says where to find the claims behind each.

- **Declaring.** A setting keeps the kind, default and description that you gave it, and is refused
  only for the reasons above. A refusal changes nothing. No key belongs to two settings.
- **Names.** A setting answers to its key, its old names and their variables, and to nothing else.
  In an environment, whichever schema made it, the key itself counts only if it begins with your
  prefix or you have none.
- **Precedence.** The highest-ranking source that mentions a setting decides it. The default is used
  only if no source mentions it.
- **Values.** If loading succeeds, `get` has a value for each setting that you had declared. It's
  what the setting's kind makes of the text that decided it.
- **Problems.** Loading fails just when a required setting is missing, the text that decides a
  setting is malformed, its source gives it two values, or a rule is broken. The error's `problems`
  then has each such setting and rule once.
- **Following.** A follower that no source mentions reads the other setting's text. Declaring it
  changes no earlier setting's value or problem.
- **Rules.** Add a check, an `exactly_one` or an `at_most_one` to a schema that loads, and it still
  loads just if that rule holds. No rule changes a value or which warnings you get.
- **Warnings.** Each old name and each unknown key draws a warning, and no other key does. In an
  environment, an unknown key counts only if it has your prefix, and that isn't empty.
- **Secrets.** No problem holds a secret's value, no warning holds any value, and no refusal holds a
  default. The summary and the reference are the same whatever the secrets' values and defaults are.
  A secret's follower is a secret too, and `required_when` refuses a secret as its trigger.
- **The reference.** It lists every key that can be read.

The proofs use a few types of value, such as `Int` and `Text`, though the same code serves yours.
They assume that your parsers and checks return, and that no group's function replaces its whole
schema. Reports do show whether and where a secret was set, whether it was valid, whether two of its
values differ, and whether it passed a rule.

Three more promises are proved just for a schema of one or two settings, and are tested on larger
ones: `required_when` is judged by typed values, a setting two groups deep is read under any mix of
old and new names, and the names that a warning offers are read in its source.

These are only tested, by examples and mostly against a plain model too:

- what each kind but `text()` accepts, and which keys and sentences are valid
- the names that groups give at other depths, and that they give no others
- that a rule is refused only for the reasons above, and that a skipped rule's test isn't run
- that warnings come in order, one for each key, and that taking their advice keeps your values
- the wording and layout of reports, and that they escape outside text
- that a printed error shows every problem and warning, that the summary shows the right values, and
  that the reference lists no other keys
- that reports leave out a secret choice's options

Scripts in test/ run the examples above, publish libraries that use each call and kind, load very
large schemas, and check that printing a `Schema`, a `Source` or `Values` doesn't compile.
