import knobs { Schema, Setting, Source }
import knobs/kinds
import ./helpers { error_text, is_in_order, load_error, must_not_run }

fn is_even(n: Int) -> Bool { n % 2 == 0 }

test "a broken check never falls back to a lower source or the default" {
  var schema = Schema.new()
  size = schema.add("size", kinds.integer(), "", default: "2")
  schema.check("the size must be even", size, is_even)
  odd = Source("odd", [("size", "3")])
  even = Source("even", [("size", "4")])
  expect error_text(schema, [odd, even])
    == `error: the size must be even: size = "3" (size in "odd")`
  expect schema.load([even, odd]).get(size) == 4
  expect schema.load([]).get(size) == 2
}

test "defaults alone may break a check" {
  var schema = Schema.new()
  schema.check("choose an even size", schema.add("size", kinds.integer(), "", "1"), is_even)
  expect error_text(schema, []) == `error: choose an even size: size = "1" (default)`
}

test "a test isn't run if one of its settings is missing, malformed or in conflict" {
  var schema = Schema.new()
  min = schema.add("min", kinds.integer(), "", default: "1")
  max = schema.add("max", kinds.integer(), "")
  plain = copy schema
  schema.check2("unjudged", min, max, must_not_run)
  pairs: List<(Text, Text)> = each([], [("max", "x")], [("max", "1"), ("max", "2")])
  sources = [Source("file", pairs)]
  expect load_error(schema, sources)?.problems.size == 1
  expect error_text(schema, sources) == error_text(plain, sources)
}

fn declare_pool(edit pool: Schema) {
  min = pool.add("min", kinds.integer(), "", default: "1")
  max = pool.add("max", kinds.integer(), "", default: "10")
  pool.check2("the minimum can't exceed the maximum", min, max, is_in_order)
}

test "a group's check holds separately for each prefix, and its problem is one line" {
  var schema = Schema.new()
  schema.group("read", declare_pool)
  schema.group("write", declare_pool)
  expect error_text(schema, [Source("a\nb", [("read.max", "1"), ("write.min", "11")])])
    == `error: the minimum can't exceed the maximum: write.min = "11" (write.min in "a\nb"); `
      + `write.max = "10" (default)`
}

fn fit_within(reads: Int, writes: Int, limit: Int?, spare: Int) -> Bool {
  if limit is some(total) { reads + writes + spare <= total } else { true }
}

test "a check may span groups, and its test may have arguments of its own" {
  var schema = Schema.new()
  reads = schema.group("read", (edit pool) => pool.add("max", kinds.integer(), "", default: "5"))
  limit = schema.add_optional("limit", kinds.integer(), "")
  schema.group("write", (edit pool) => {
    writes = pool.add("max", kinds.integer(), "", default: "2")
    pool.check3("the pools must leave one spare", reads, writes, limit, fit_within(_, _, _, 1))
  })

  expect error_text(schema, []) == "" and error_text(schema, [Source("f", [("limit", "8")])]) == ""
  expect error_text(schema, [Source("f", [("limit", "7")])])
    == `error: the pools must leave one spare: read.max = "5" (default); `
      + `write.max = "2" (default); limit = "7" (limit in "f")`
}

fn run_fits(step: Duration, length: Duration, max_steps: Int, cutoff: Duration?) -> Bool {
  step * max_steps >= (cutoff else length)
}

test "a simulation's check reads four settings of mixed types" {
  var schema = Schema.new()
  step = schema.add("step", kinds.duration(), "")
  length = schema.add("length", kinds.duration(), "")
  max_steps = schema.add("max_steps", kinds.integer(), "", default: "1000")
  cutoff = schema.add_optional("cutoff", kinds.duration(), "")
  schema.check4("the run must fit in max_steps", step, length, max_steps, cutoff, run_fits)

  expect error_text(schema, [Source("run", [("step", "1ms"), ("length", "1s")])]) == ""
  long: List<(Text, Text)> = [("step", "1ms"), ("length", "2s")]
  expect error_text(schema, [Source("run", long)])
    == `error: the run must fit in max_steps: step = "1ms" (step in "run"); `
      + `length = "2s" (length in "run"); max_steps = "1000" (default); cutoff isn't set`
  expect error_text(schema, [Source("run", long + [("cutoff", "500ms")])]) == ""
  expect error_text(schema, [Source("run", [("step", "1ms")])])
    == "error: length is required, but isn't set"
}

test "a sentence can't be blank, or have a line break or a control character" {
  var schema = Schema.new()
  size = schema.add("size", kinds.integer(), "", default: "1")
  sentence =
    each("", " ", "\u{a0}\u{200b}", "a\n", "a\rb", "a\tb", "\u{1b}[2J", "a\u{85}", "a\u{2028}b")
  expect schema.check(sentence, size, is_even) fails :invalid_sentence(sentence)
  expect schema.load([]).get(size) == 1
}

test "a refused sentence is quoted" {
  expect "{knobs.Refusal.invalid_sentence("a\nb")}"
    == `"a\nb" can't be a rule's sentence: it's blank, or has a line break or a control`
}

test "a check can't name a setting twice" {
  var schema = Schema.new()
  size = schema.add("size", kinds.integer(), "")
  expect schema.check2("in order", size, size, is_in_order) fails :repeated_setting("size")
}

test "a check takes another schema's setting just when `has` would" {
  var schema = Schema.new(), other = Schema.new()
  _ = schema.add("size", kinds.integer(), "", default: "2")
  if each(false, true) { _ = other.add("earlier", kinds.text(), "") }
  setting = other.add(each("size", "count"), kinds.integer(each(none, some(0))), "")
  if schema.load([]).has(setting) {
    schema.check("even", setting, is_even)
    expect error_text(schema, []) == ""
  } else {
    expect schema.check("even", setting, is_even) fails :foreign_setting(setting.key)
  }
}

test "a check is broken if another schema's setting can't read the value" {
  var schema = Schema.new(), other = Schema.new()
  _ = schema.add_optional("size", kinds.integer(), "")
  schema.check("even", other.add("size", kinds.integer(), ""), is_even)
  expect error_text(schema, []) == "error: even: size isn't set"
  expect error_text(schema, [Source("file", [("size", "2")])]) == ""
}

test "a group whose function fails keeps the settings and rules that it had declared" {
  var schema = Schema.new()
  expect schema.group("pool", (edit pool) => {
    pool.check("it must be even", pool.add("size", kinds.integer(), "", default: "3"), is_even)
    _ = pool.add("size", kinds.integer(), "")
  }) fails :collision("pool.size", "pool.size", "pool.size")

  _ = schema.add("name", kinds.text(), "")
  expect error_text(schema, []).lines() == [
    "error: name is required, but isn't set",
    `error: it must be even: pool.size = "3" (default)`,
  ]
}

test "a rule that's declared twice counts twice" {
  var schema = Schema.new()
  size = schema.add("size", kinds.integer(), "", default: "3")
  schema.check("it must be even", size, is_even)
  schema.check("it must be even", size, is_even)
  expect schema.reference() == """
    size
        Type: an integer
        Default: "3"
        Rule: it must be even (size)
        Rule: it must be even (size)
    """
  line = `error: it must be even: size = "3" (default)`
  expect error_text(schema, []).lines() == [line, line]
}
