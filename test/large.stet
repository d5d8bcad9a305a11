// Puts far more through every call than a real program would, so that work which grows with the
// square of the input would never finish.

import knobs { Schema, Setting, Source }
import knobs/kinds
import ./support/checking { ensure }

const count = 100_000

fn pairs(key: fn(Int) -> Text, value: fn(Int) -> Text) -> List<(Text, Text)> {
  List.filled_by(count, n => (key(n), value(n)))
}

fn main() {
  var schema = Schema.new("BIG_"), settings = List<Setting<Int>>()
  for n in 0..count {
    settings.push(schema.group("g{n}", (edit group) => {
      group.add("size", kinds.integer(), "One of many.", aliases: ["length"])
    }))
  }

  numbers = schema.add("numbers", kinds.list(kinds.integer()), "")
  spare = schema.add_optional("spare", kinds.integer(), "")
  values = schema.load([
    schema.environment(pairs(n => "BIG_G{2 * n}_SIZE", n => "{2 * n}")),
    Source("old", pairs(n => "g{n}.length", n => "{n}")),
    Source("repeated", pairs(_ => "g0.size", n => "{n}")),
    Source("long", [("numbers", List.filled(10 * count, "7").join(","))]),
  ])

  for n, setting in settings { ensure(values.get(setting) == n, "a value") }
  ensure(values.get(numbers).size == 10 * count, "the list")
  ensure(values.get(spare) is none, "the optional setting")
  ensure(values.warnings.size == count / 2 + count, "the warnings")
  ensure(values.summary().lines().size == count + 2, "the summary")
  ensure(schema.reference().count("Deprecated:") == count, "the reference")

  _ = schema.load([Source("bad", pairs(n => "g{n}.size", _ => "x"))]) catch error {
    ensure("{error}".lines().size == count + 1, "the problems")
    return
  }

  panic("bad values were loaded")
}
