#!/bin/sh
# A library that declares its settings with this package has to publish, and a program that adds it
# has to be ready. What's proved again depends on the calls that it makes, so this tries several.
set -e
. test/support/scratch.sh

# Makes a library of the code on stdin, publishes it, and adds it to a new program.
try_library() {
  new_importer "$1" "$1.stet"
  stet publish "$work/site" "$1" 1.0.0

  new_project "$1-user" src/main.stet <<'END'
fn main() {}
END
  stet add "$work/$1" "acme/$1"
}

try_library required <<'END'
pub module

import acme/knobs { Refusal, Schema, Setting }
import acme/knobs/kinds

pub fn declare(edit schema: Schema) -> Setting<Text> fails Refusal {
  schema.add("proxy", kinds.text(), "")
}
END

try_library optional <<'END'
pub module

import acme/knobs { Refusal, Schema, Setting }
import acme/knobs/kinds

pub fn declare(edit schema: Schema) -> Setting<Text?> fails Refusal {
  schema.add_optional("proxy", kinds.text(), "")
}
END

try_library grouped <<'END'
pub module

import acme/knobs { LoadError, Refusal, Schema, Setting, Source }
import acme/knobs/kinds

fn is_in_order(min: Int, max: Int) -> Bool { min <= max }

pub fn declare(edit schema: Schema) -> Setting<Int> fails Refusal {
  schema.group("pool", (edit pool) => {
    _ = pool.add("host", kinds.text(), "")
    _ = pool.add_optional("password", kinds.text(), "", secret: true)
    _ = pool.add("timeout", kinds.duration(), "", default: "5s")
    min = pool.add("min", kinds.integer(), "")
    max = pool.add_following("max", kinds.integer(), "", min)
    pool.check2("the minimum can't exceed the maximum", min, max, is_in_order)
    min
  })
}

pub fn minimum(source: Source) -> Int fails Refusal | LoadError {
  var schema = Schema.new()
  min = declare(edit schema)
  schema.load([source]).get(min)
}
END

try_library everything <<'END'
pub module

import acme/knobs { LoadError, Refusal, Schema, Source }
import acme/knobs/kinds { Kind }

type Mode = plain | tls

fn parse_size(written: Str) -> Int? { written.size }

fn is_short(name: Text) -> Bool { name.size < 9 }
fn is_below(low: Int, high: F64?) -> Bool { F64(low) < (high else 1.0) }
fn is_usable(on: Bool, wait: Duration, mode: Mode) -> Bool { on or wait > 1s or mode is :tls }
fn has_room(names: List<Text>, name: Text, size: Int, limit: Int?) -> Bool {
  names.has(name) or size != limit
}

// Puts a kind through each call that declares or reads a setting.
fn report_on<T: Owned + Equal>(kind: Kind<T>, variables: [(Text, Text)]) -> Text {
  var schema = Schema.new("APP_")
  own = schema.add("own", kind, "", aliases: ["mine"], moved_from: ["ours"])
  maybe = schema.add_optional("maybe", kind, "", secret: true)
  same = schema.group("inner", (edit inner) => inner.add_following("same", kind, "", own))
  schema.required_when(maybe, same, "1")
  values = schema.load([schema.environment(variables)]) catch error { return "{error}" }
  if values.has(maybe) and values.get(maybe) == some(values.get(same)) { return kind.expected }
  values.warnings.map(warning => "{warning}").join("\n") + values.summary() + schema.reference()
}

pub fn reports(variables: [(Text, Text)]) -> List<Text> fails Refusal {
  [
    report_on(kinds.text(), variables),
    report_on(kinds.boolean(), variables),
    report_on(kinds.integer(), variables),
    report_on(kinds.number(), variables),
    report_on(kinds.duration(), variables),
    report_on(kinds.choice(Mode.all), variables),
    report_on(kinds.list(kinds.text()), variables),
  ]
}

pub fn load_with_rules(pairs: [(Text, Text)]) -> Text fails Refusal | LoadError {
  var schema = Schema.new()
  name = schema.add("name", kinds.text(), "")
  size = schema.add_following("size", kinds.custom("anything", parse_size), "", name)
  on = schema.add("on", kinds.boolean(), "")
  wait = schema.add("wait", kinds.duration(), "")
  mode = schema.add("mode", kinds.choice(Mode.all), "")
  names = schema.add("names", kinds.list(kinds.text()), "")
  ratio = schema.add_optional("ratio", kinds.number(), "")
  limit = schema.add_optional("limit", kinds.integer(), "")
  schema.check("short", name, is_short)
  schema.check2("below", size, ratio, is_below)
  schema.check3("usable", on, wait, mode, is_usable)
  schema.check4("room", names, name, size, limit, has_room)
  schema.exactly_one([ratio.untyped(), limit.untyped()])
  schema.at_most_one([ratio.untyped(), limit.untyped()])
  schema.load([Source("file", pairs)]).get(name)
}
END
