#!/bin/sh
# A library that declares its settings with this package has to publish, and a program that adds it
# has to be ready. What's proved again depends on the calls that it makes, so this tries several.
set -e
package=$(pwd)
work=$(mktemp -d)
trap 'rm -r "$work"' EXIT

# Makes a library of the code on stdin, publishes it, and adds it to a new program.
try_library() {
  mkdir -p "$work/$1" "$work/$1-user/src"
  cd "$work/$1"
  cp "$package/package.stet" .
  cat >"$1.stet"
  stet add "$package" acme/knobs
  stet publish "$work/site" "$1" 1.0.0

  cd "$work/$1-user"
  cp "$package/package.stet" .
  echo 'fn main() {}' >src/main.stet
  stet add "$work/$1" "acme/$1"
}

try_library required <<'END'
pub module

import acme/knobs { Refusal, Schema, Setting }
import acme/knobs/kinds

pub fn declare(edit schema: Schema) -> Setting<Text> fails Refusal {
  schema.add("proxy", kinds.text(), "")
}
END

try_library optional <<'END'
pub module

import acme/knobs { Refusal, Schema, Setting }
import acme/knobs/kinds

pub fn declare(edit schema: Schema) -> Setting<Text?> fails Refusal {
  schema.add_optional("proxy", kinds.text(), "")
}
END

try_library grouped <<'END'
pub module

import acme/knobs { LoadError, Refusal, Schema, Setting, Source }
import acme/knobs/kinds

fn is_in_order(min: Int, max: Int) -> Bool { min <= max }

pub fn declare(edit schema: Schema) -> Setting<Int> fails Refusal {
  schema.group("pool", (edit pool) => {
    _ = pool.add("host", kinds.text(), "")
    _ = pool.add_optional("password", kinds.text(), "", secret: true)
    _ = pool.add("timeout", kinds.duration(), "", default: "5s")
    min = pool.add("min", kinds.integer(), "")
    max = pool.add_following("max", kinds.integer(), "", min)
    pool.check2("the minimum can't exceed the maximum", min, max, is_in_order)
    min
  })
}

pub fn minimum(source: Source) -> Int fails Refusal | LoadError {
  var schema = Schema.new()
  min = declare(edit schema)
  schema.load([source]).get(min)
}
END
