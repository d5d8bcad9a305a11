// README.md's promise "Rules". `Schema.load` also claims that it fails if any rule `is_broken`.

part of proved

pub type Form = check | check2 | check3 | check4 | required_when | exactly_one | at_most_one

// Declaring a rule adds it after the others, and changes nothing else. A refusal changes nothing.
pub fn rule_is_only_added(
  edit schema: Schema,
  form: Form,
  text: Str,
  settings: (Setting<Text?>, Setting<Int>, Setting<Text>, Setting<Int?>),
  tests: Tests,
  untyped: [AnySetting],
) fails Refusal {
  claim if succeeds { schema.has_added_rule(old schema) } else { identical(schema, old schema) }

  (a, b, c, d) = settings
  match form {
    :check => schema.check(text, a, tests.one)
    :check2 => schema.check2(text, a, b, tests.two)
    :check3 => schema.check3(text, a, b, c, tests.three)
    :check4 => schema.check4(text, a, b, c, d, tests.four)
    :required_when => schema.required_when(a, b, text)
    :exactly_one => schema.exactly_one(untyped)
    :at_most_one => schema.at_most_one(untyped)
  }
}

// Any tests that a program might write.
pub data Tests {
  one: fn(Text?) -> Bool,
  two: fn(Text?, Int) -> Bool,
  three: fn(Text?, Int, Text) -> Bool,
  four: fn(Text?, Int, Text, Int?) -> Bool,
}

// Each of the next functions adds a rule to a schema that loads. The schema then loads just if the
// rule holds of the values that `get` returned.

pub fn check_is_judged(
  edit schema: Schema,
  sentence: Str,
  a: Setting<Text?>,
  tests: Tests,
  sources: [Source],
) -> Bool fails nothing {
  claim result

  before = copy schema
  values = schema.load(sources) catch _ { return true }
  schema.check(sentence, a, tests.one) catch _ { return true }
  still_loads(schema, before, sources) == (values.has(a) and tests.one(values.get(a)))
}

pub fn check2_is_judged(
  edit schema: Schema,
  sentence: Str,
  a: Setting<Text?>,
  b: Setting<Int>,
  tests: Tests,
  sources: [Source],
) -> Bool fails nothing {
  claim result

  before = copy schema
  values = schema.load(sources) catch _ { return true }
  schema.check2(sentence, a, b, tests.two) catch _ { return true }
  still_loads(schema, before, sources)
    == (values.has(a) and values.has(b) and tests.two(values.get(a), values.get(b)))
}

pub fn check3_is_judged(
  edit schema: Schema,
  sentence: Str,
  a: Setting<Text?>,
  b: Setting<Int>,
  c: Setting<Text>,
  tests: Tests,
  sources: [Source],
) -> Bool fails nothing {
  claim result

  before = copy schema
  values = schema.load(sources) catch _ { return true }
  schema.check3(sentence, a, b, c, tests.three) catch _ { return true }
  spec rule = schema.all_rules()[before.all_rules().size]

  // The rule is judged on the same texts that `get` reads.
  prove schema.inputs(sources).text_at(0, rule) == values.text_of(a)

  // That goes for the other two as well.
  prove schema.inputs(sources).text_at(1, rule) == values.text_of(b)
    and schema.inputs(sources).text_at(2, rule) == values.text_of(c)
  still_loads(schema, before, sources)
    == (values.has(a)
      and values.has(b)
      and values.has(c)
      and tests.three(values.get(a), values.get(b), values.get(c)))
}

pub fn check4_is_judged(
  edit schema: Schema,
  sentence: Str,
  a: Setting<Text?>,
  b: Setting<Int>,
  c: Setting<Text>,
  d: Setting<Int?>,
  tests: Tests,
  sources: [Source],
) -> Bool fails nothing {
  claim result

  before = copy schema
  values = schema.load(sources) catch _ { return true }
  schema.check4(sentence, a, b, c, d, tests.four) catch _ { return true }
  spec rule = schema.all_rules()[before.all_rules().size]

  // The rule is judged on the same texts that `get` reads.
  prove schema.inputs(sources).text_at(0, rule) == values.text_of(a)
  prove schema.inputs(sources).text_at(1, rule) == values.text_of(b)
  prove schema.inputs(sources).text_at(2, rule) == values.text_of(c)
  prove schema.inputs(sources).text_at(3, rule) == values.text_of(d)
  still_loads(schema, before, sources)
    == (values.has(a)
      and values.has(b)
      and values.has(c)
      and values.has(d)
      and tests.four(values.get(a), values.get(b), values.get(c), values.get(d)))
}

pub fn required_when_is_judged(
  keys: (Text, Text),
  required_kind: Kind<Text>,
  trigger_kind: Kind<Int>,
  default: Str?,
  value: Str,
  sources: [Source],
) -> Bool fails nothing {
  claim result

  var schema = Schema.new()
  required = schema.add_optional(keys.0, required_kind, "") catch _ { return true }
  trigger = schema.add(keys.1, trigger_kind, "", default) catch _ { return true }
  before = copy schema
  values = schema.load(sources) catch _ { return true }
  schema.required_when(required, trigger, value) catch _ {
    return trigger_kind.parse(value) is none
  }

  spec rule = schema.all_rules()[0]

  // The rule is judged on the same texts that `get` reads.
  prove schema.inputs(sources).text_at(0, rule) == values.text_of(required)

  // That goes for the trigger too.
  prove schema.inputs(sources).text_at(1, rule) == values.text_of(trigger)
  is_set = values.get(required) is not none
  prove is_set == (values.text_of(required) is not none)
  prove values.text_of(trigger) is not none
  still_loads(schema, before, sources)
    == (is_set or trigger_kind.parse(value) != values.get(trigger))
}

pub fn one_of_is_judged(
  edit schema: Schema,
  settings: [AnySetting],
  is_exact: Bool,
  sources: [Source],
) -> Bool? fails nothing {
  spec set = settings.count(setting => (old schema).inputs(sources).is_set(setting))

  claim if result is some(loads) {
    loads == if is_exact { set == 1 } else { set <= 1 }
  }

  before = copy schema
  _ = schema.load(sources) catch _ { return none }
  if is_exact {
    schema.exactly_one(settings) catch _ { return none }
  } else {
    schema.at_most_one(settings) catch _ { return none }
  }

  spec inputs = before.inputs(sources)
  prove every setting in settings { inputs.has_text(setting) == inputs.is_set(setting) } by {
    specs.optional_has_text_if_set(setting, inputs)
  }

  still_loads(schema, before, sources)
}

fn still_loads(schema: Schema, before: Schema, sources: [Source]) -> Bool {
  spec inputs = before.inputs(sources)

  proved require schema.has_added_rule(before)
  proved require every declaration in inputs.declarations { not inputs.has_problem(declaration) }

  proved require every declaration in inputs.declarations { not inputs.is_skipped(declaration) }

  proved require every rule in before.all_rules() { not inputs.is_broken(rule) }

  claim result == inputs.is_met(schema.all_rules()[before.all_rules().size])

  _ = schema.load(sources) catch _ { return false }
  true
}

// Schemas that differ only in their rules give the same values, summary and warnings, if both load.
pub fn rules_change_no_value(
  one: Schema,
  other: Schema,
  setting: Setting<Text?>,
  sources: [Source],
) -> Bool fails nothing {
  proved require identical(one.inputs(sources), other.inputs(sources)) and one.declares(setting)
  claim result

  ones = one.load(sources) catch _ { return true }
  others = other.load(sources) catch _ { return true }
  proof summary.text_ignores_secrets(
    one.inputs(sources),
    ones.all_readings(),
    other.inputs(sources),
    others.all_readings(),
  )
  ones.get(setting) == others.get(setting)
    and ones.summary() == others.summary()
    and ones.warnings.all(warning => others.warnings.has(warning))
}
