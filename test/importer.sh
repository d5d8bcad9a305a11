#!/bin/sh
# A program that has a claim of its own proves some of the package's again, with its own tests and
# types in them. It has to release even if those tests might panic.
set -e
. test/support/scratch.sh

new_importer app src/main.stet <<'END'
import acme/knobs { Schema }
import acme/knobs/kinds

type Mode = plain | tls

fn fits(workers: Int, size: Int, limit: Int?) -> Bool {
  workers * size <= (limit else panic("there's no limit"))
}

fn half(n: u8) -> u8 {
  claim result <= n

  n / 2
}

fn main() {
  var schema = Schema.new()
  workers = schema.add("workers", kinds.integer(), "", default: "{half(8)}")
  size = schema.add("size", kinds.integer(), "", default: "10")
  limit = schema.add_optional("limit", kinds.integer(), "")
  mode = schema.add("mode", kinds.choice(Mode.all), "", default: "tls")
  schema.check3("it must fit", workers, size, limit, fits)
  schema.required_when(limit, mode, "tls")
  Console.print("{schema.load([knobs.Source("file", [("limit", "40")])]).get(workers)}")
}
END

stet release
test "$(out/main)" = 4
