// Makes each setting follow the one before it, in a chain so long that recursion, or work which
// grows with the square of its length, would show.

import knobs { Schema, Source }
import knobs/kinds
import ./support/checking { ensure }

const count = 100_000

fn main() {
  start = Clock.monotonic()
  var schema = Schema.new("BIG_")
  var last = schema.add("pin", kinds.integer(), "", default: "1234", secret: true)
  for n in 0..count {
    last = schema.add_following("link{n}", kinds.integer(), "", last)
  }

  spare = schema.add_optional("spare", kinds.integer(), "")
  ensure(schema.reference().count("Default: same as ") == count, "the reference")

  values = schema.load([])
  ensure(values.get(last) == 1234, "the value from the start of the chain")
  ensure(values.get(spare) is none, "the setting after the chain")
  ensure(values.summary().count("<secret> (same as ") == count, "the hidden values")

  halved = schema.load([Source("file", [("link{count / 2}", "7")])])
  ensure(halved.get(last) == 7, "the value from the middle")
  ensure(halved.summary().count("<secret>") == count + 1, "the hidden values from the middle")

  _ = schema.load([Source("bad", [("pin", "x")])]) catch error {
    ensure(error.problems.size == 1, "one problem for one mistake")
    ensure(Clock.monotonic() - start < 20s, "the time that it took")
    return
  }

  panic("a bad value was loaded")
}
