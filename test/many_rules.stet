// Declares, documents and breaks so many rules that work which grows with the square of their
// number would show.

import knobs { AnySetting, Schema, Source }
import knobs/kinds
import ./support/checking { ensure }

const count = 20_000

fn is_in_order(min: Int, max: Int) -> Bool { min <= max }

fn declare_pool(edit pool: Schema) {
  min = pool.add("min", kinds.integer(), "", default: "1")
  max = pool.add("max", kinds.integer(), "", default: "10")
  pool.check2("the minimum can't exceed the maximum", min, max, is_in_order)
}

// Returns the keys of each broken rule's settings.
fn broken_rules(schema: Schema, pairs: [(Text, Text)]) -> List<List<Text>> {
  _ = schema.load([Source("file", pairs)]) catch error {
    ensure("{error}".lines().size == error.problems.size, "a line for each problem")
    return error.problems.map(problem => {
      :broken_rule(_, keys, _) = problem else panic("a setting has a problem of its own")
      keys
    })
  }

  []
}

fn one_group_under_many_prefixes() {
  var schema = Schema.new()
  for n in 0..count { schema.group("g{n}", declare_pool) }
  ensure(schema.reference().count("\n    Rule: ") == 2 * count, "the reference")

  broken = broken_rules(schema, List.filled_by(count / 2, n => ("g{2 * n}.min", "11")))
  ensure(broken.size == count / 2, "the number of problems")
  for n, keys in broken {
    ensure(keys == ["g{2 * n}.min", "g{2 * n}.max"], "their order")
  }
}

// One setting is in every rule but the last, which names all of the others.
fn rules_that_overlap() {
  var schema = Schema.new(), keys = List<AnySetting>()
  on = schema.add("on", kinds.boolean(), "", default: "true")
  for n in 0..count {
    key = schema.add_optional("key{n}", kinds.text(), "")
    schema.required_when(key, on, "yes")
    keys.push(key.untyped())
  }

  ensure(schema.reference().count("\n    Rule: ") == 2 * count, "the reference of a shared setting")
  schema.exactly_one(keys)
  broken = broken_rules(schema, [])
  ensure(broken.size == count + 1 and broken[count].size == count, "the overlapping problems")
}

fn main() {
  start = Clock.monotonic()
  one_group_under_many_prefixes()
  ensure(Clock.monotonic() - start < 10s, "the time that it took")
  rules_that_overlap()
}
