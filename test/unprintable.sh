#!/bin/sh
# A schema, a source and the loaded values all hold secrets, so a program that prints one, or reads
# its private fields, mustn't compile.
set -e
. test/support/scratch.sh

new_importer app src/main.stet <<'END'
import acme/knobs { Schema, Source }

fn main() { Console.print("{Schema.new().load([Source("file", [])]).summary()}") }
END

stet check

# Expects printing an expression to be refused with an error code.
refused() {
  printf 'import acme/knobs\n\nfn main() { Console.print("{%s}") }\n' "$2" >src/main.stet
  if stet check >report 2>&1 || ! grep -q "error: $1:" report; then
    echo "expected $1 for $2"
    cat report
    exit 1
  fi
}

refused not-printable 'knobs.Schema.new()'
refused not-printable 'knobs.Source("file", [])'
refused not-printable 'knobs.Schema.new().load([])'
refused private-field 'knobs.Schema.new().catalog.declarations.size'
refused private-field 'knobs.Source("file", []).values'
refused private-field 'knobs.Schema.new().load([]).readings'
