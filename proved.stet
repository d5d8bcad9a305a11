// Rules that take several calls, stated on functions that make them as a user would. This file is
// only here for its proofs, and the package's users can't import it.

import ./core/catalog
import ./core/naming
import ./core/specs
import ./core/summary
import ./kinds { Kind }
import ./knobs { AnySetting, Refusal, Schema, Setting, Source, Values, Warning }

// Some other setting, which a program may declare at any time.
pub data Other { group: Text?, key: Text, default: Text?, is_optional: Bool, aliases: List<Text> }

// If loading succeeds, it has a value for a setting, whatever was declared before or after it.
pub fn added_is_loaded(
  edit schema: Schema,
  key: Str,
  kind: Kind<Text>,
  default: Str?,
  secret: Bool,
  aliases: [Str],
  moved_from: [Str],
  later: [Other],
  sources: [Source],
) -> Bool fails nothing {
  claim result

  setting = schema.add(key, kind, "", default, secret, aliases, moved_from) catch _ { return true }
  is_loaded_after(edit schema, setting, later, sources)
}

pub fn optional_is_loaded(
  edit schema: Schema,
  key: Str,
  kind: Kind<Int>,
  secret: Bool,
  aliases: [Str],
  moved_from: [Str],
  later: [Other],
  sources: [Source],
) -> Bool fails nothing {
  claim result

  setting = schema.add_optional(key, kind, "", secret, aliases, moved_from) catch _ { return true }
  is_loaded_after(edit schema, setting, later, sources)
}

fn is_loaded_after<T: Owned>(
  edit schema: Schema,
  setting: Setting<T>,
  later: [Other],
  sources: [Source],
) -> Bool {
  proved require schema.declares(setting)
  claim result

  for other in later {
    // A later declaration, accepted or not, leaves the earlier ones as they were.
    invariant schema.declares(setting)

    if other.group is some(prefix) {
      schema.group(prefix, (edit group) => declare(edit group, other)) catch _ {}
    } else {
      declare(edit schema, other) catch _ {}
    }
  }

  values = schema.load(sources) catch _ { return true }
  values.has(setting)
}

fn declare(edit schema: Schema, other: Other) {
  aliases = other.aliases.map(alias => alias[..])
  if other.is_optional {
    _ = schema.add_optional(other.key, kinds.text(), "", aliases: aliases)
  } else {
    _ = schema.add(other.key, kinds.integer(), "", other.default, aliases: aliases)
  }
}

// `get` doesn't panic on a setting that the values have.
pub fn get_is_safe(values: Values, name: Setting<Text>, limit: Setting<Int?>) -> (Text, Int?) {
  require values.has(name) and values.has(limit)
  claim never panics

  (values.get(name), values.get(limit))
}

// A name, and the names that it used to have.
pub data Label { name: Text, aliases: List<Text> }

fn Label.old_names(self) -> List<Str> {
  claim every name: Text { result.has(name) == @aliases.has(name) }

  @aliases.map(alias => alias[..])
}

spec fn Label.has(self, name: Text) -> Bool { name == @name or @aliases.has(name) }

// A setting in a group in a group answers to any mix of their names, old or new. If the first
// source gives it some text, `get` returns exactly that, whatever the other sources and its default
// say.
pub fn any_mix_of_names_is_read(
  variable_prefix: Str?,
  labels: (Label, Label, Label),
  used: (Text, Text, Text),
  default: Str?,
  secret: Bool,
  written: Text,
  lower: [Source],
) -> Bool fails nothing {
  proved require labels.0.has(used.0) and labels.1.has(used.1) and labels.2.has(used.2)
  claim result

  (outer, inner, own) = labels
  var schema = Schema.new(variable_prefix)
  outer_path = "{used.0}."
  inner_key = "{outer_path}{used.1}"
  inner_path = "{inner_key}."
  key = "{inner_path}{used.2}"
  outer_aliases = outer.old_names()
  inner_aliases = inner.old_names()
  own_aliases = own.old_names()
  proof naming.any_mix_is_a_key(schema.current_scope(), "", outer.name, outer_aliases, used.0)
  setting = schema.group(outer.name, aliases: outer_aliases, declare: (edit group) => {
    proof naming.any_mix_is_a_key(
      group.current_scope(),
      outer_path,
      inner.name,
      inner_aliases,
      used.1,
    )
    group.group(inner.name, aliases: inner_aliases, declare: (edit subgroup) => {
      prove key == subgroup.current_scope().key(own.name)
        or subgroup.current_scope().is_old_key(key, own.name, own_aliases)
      subgroup.add(own.name, kinds.text(), "", default, secret, own_aliases)
    })
  }) catch _ {
    return true
  }

  prove schema.declarations().size == 1
  spec declaration = schema.declarations()[0]
  prove declaration.names.has(key)
  first = Source("first", [(copy key, written)])
  sources = [first] + lower
  prove sources[0].says(key, written)
  prove schema.inputs(sources).mentions(sources[0], declaration)
  prove schema.inputs(sources).gives_only(sources[0], declaration, written)

  values = schema.load(sources) catch _ { return false }
  values.get(setting) == written
}

// A variable that was declared as an old name is never passed over, whatever the prefix is. If it's
// all that the environment has, it decides the setting.
pub fn old_variable_is_read(
  variable_prefix: Str?,
  key: Str,
  old_name: Text,
  default: Str?,
  written: Text,
  lower: [Source],
) -> Bool fails nothing {
  claim result

  var schema = Schema.new(variable_prefix)
  environment = schema.environment([(copy old_name, written)])
  setting = schema.add(key, kinds.text(), "", default, moved_from: [old_name]) catch _ {
    return true
  }

  prove schema.declarations().size == 1
  spec declaration = schema.declarations()[0]
  sources = [environment] + lower
  prove sources[0].says(old_name, written)
  prove schema.inputs(sources).mentions(sources[0], declaration)
  prove schema.inputs(sources).gives_only(sources[0], declaration, written)

  values = schema.load(sources) catch _ { return false }
  values.get(setting) == written
}

// An environment is the same whichever schema makes it, so loading can't depend on that.
pub fn any_schema_makes_the_same_environment(
  one: Schema,
  other: Schema,
  variables: [(Text, Text)],
) -> (Source, Source) {
  claim identical(result.0, result.1)

  (one.environment(variables), other.environment(variables))
}

// A setting's variable decides it, whichever schema made the environment.
pub fn variable_is_read(
  maker: Schema,
  prefix: Str,
  key: Str,
  variable: Text,
  default: Str?,
  written: Text,
  lower: [Source],
) -> Bool fails nothing {
  proved require variable == naming.variable_of(prefix, key)
  claim result

  var schema = Schema.new(prefix)
  setting = schema.add(key, kinds.text(), "", default) catch _ { return true }
  prove schema.declarations().size == 1
  spec declaration = schema.declarations()[0]
  sources = [maker.environment([(copy variable, written)])] + lower
  prove sources[0].says(variable, written)
  prove schema.inputs(sources).mentions(sources[0], declaration)
  prove schema.inputs(sources).gives_only(sources[0], declaration, written)

  values = schema.load(sources) catch _ { return false }
  values.get(setting) == written
}

// A warning offers at least one name, and each is a current one that's read in the same source.
pub fn offered_names_are_read(
  variable_prefix: Str?,
  key: Str,
  aliases: [Str],
  moved_from: [Str],
  source: Source,
) -> (Schema, List<Warning>)? fails nothing {
  claim if result is some((schema, warnings)) {
    every warning in warnings {
      if warning is :deprecated_key(_, _, replacements) {
        schema.declarations().first() is some(declaration)
          and replacements.size > 0
          and every name in replacements {
            schema.inputs([source]).reads(source, declaration, name)
              and not declaration.names.aliases.has(name)
          }
      }
    }
  }

  var schema = Schema.new(variable_prefix)
  _ = schema.add_optional(key, kinds.text(), "", false, aliases, moved_from) catch _ { return none }
  warnings = warnings_of(schema, [source])
  (schema, warnings)
}

// Declaring a secret with one default or another makes no difference to the reference.
pub fn reference_keeps_secrets(
  schema: Schema,
  key: Str,
  kind: Kind<Text>,
  description: Str,
  defaults: (Text, Text),
  aliases: [Str],
  moved_from: [Str],
) -> Bool fails nothing {
  claim result

  var one = copy schema, other = copy schema
  _ = one.add(key, kind, description, defaults.0, true, aliases, moved_from) catch _ { return true }
  _ = other.add(key, kind, description, defaults.1, true, aliases, moved_from) catch _ {
    return true
  }

  one.reference() == other.reference()
}

// The summary is the same whatever the secrets' values and defaults are, and whatever is given for
// unknown keys.
pub fn summary_keeps_secrets(
  one: Schema,
  one_sources: [Source],
  other: Schema,
  other_sources: [Source],
) -> Bool fails nothing {
  proved require specs.differ_only_in_secrets(one.inputs(one_sources), other.inputs(other_sources))
  claim result

  ones = one.load(one_sources) catch _ { return true }
  others = other.load(other_sources) catch _ { return true }
  proof summary.text_ignores_secrets(
    one.inputs(one_sources),
    ones.all_readings(),
    other.inputs(other_sources),
    others.all_readings(),
  )
  ones.summary() == others.summary()
}

pub type Form = check | check2 | check3 | check4 | required_when | exactly_one | at_most_one

// Declaring a rule adds it after the others, and changes nothing else. A refusal changes nothing.
pub fn rule_is_only_added(
  edit schema: Schema,
  form: Form,
  text: Str,
  settings: (Setting<Text?>, Setting<Int>, Setting<Text>, Setting<Int?>),
  tests: Tests,
  untyped: [AnySetting],
) fails Refusal {
  claim if succeeds { schema.has_added_rule(old schema) } else { identical(schema, old schema) }

  (a, b, c, d) = settings
  match form {
    :check => schema.check(text, a, tests.one)
    :check2 => schema.check2(text, a, b, tests.two)
    :check3 => schema.check3(text, a, b, c, tests.three)
    :check4 => schema.check4(text, a, b, c, d, tests.four)
    :required_when => schema.required_when(a, b, text)
    :exactly_one => schema.exactly_one(untyped)
    :at_most_one => schema.at_most_one(untyped)
  }
}

// Any tests that a program might write.
pub data Tests {
  one: fn(Text?) -> Bool,
  two: fn(Text?, Int) -> Bool,
  three: fn(Text?, Int, Text) -> Bool,
  four: fn(Text?, Int, Text, Int?) -> Bool,
}

// Each of the next functions adds a rule to a schema that loads. The schema then loads just if the
// rule holds of the values that `get` returned.

pub fn check_is_judged(
  edit schema: Schema,
  sentence: Str,
  a: Setting<Text?>,
  tests: Tests,
  sources: [Source],
) -> Bool fails nothing {
  claim result

  before = copy schema
  values = schema.load(sources) catch _ { return true }
  schema.check(sentence, a, tests.one) catch _ { return true }
  still_loads(schema, before, sources) == (values.has(a) and tests.one(values.get(a)))
}

pub fn check2_is_judged(
  edit schema: Schema,
  sentence: Str,
  a: Setting<Text?>,
  b: Setting<Int>,
  tests: Tests,
  sources: [Source],
) -> Bool fails nothing {
  claim result

  before = copy schema
  values = schema.load(sources) catch _ { return true }
  schema.check2(sentence, a, b, tests.two) catch _ { return true }
  still_loads(schema, before, sources)
    == (values.has(a) and values.has(b) and tests.two(values.get(a), values.get(b)))
}

pub fn check3_is_judged(
  edit schema: Schema,
  sentence: Str,
  a: Setting<Text?>,
  b: Setting<Int>,
  c: Setting<Text>,
  tests: Tests,
  sources: [Source],
) -> Bool fails nothing {
  claim result

  before = copy schema
  values = schema.load(sources) catch _ { return true }
  schema.check3(sentence, a, b, c, tests.three) catch _ { return true }
  spec rule = schema.all_rules()[before.all_rules().size]

  // The rule is judged on the same texts that `get` reads.
  prove schema.inputs(sources).text_at(0, rule) == values.text_of(a)
  prove schema.inputs(sources).text_at(1, rule) == values.text_of(b)
  prove schema.inputs(sources).text_at(2, rule) == values.text_of(c)
  still_loads(schema, before, sources)
    == (values.has(a)
      and values.has(b)
      and values.has(c)
      and tests.three(values.get(a), values.get(b), values.get(c)))
}

pub fn check4_is_judged(
  edit schema: Schema,
  sentence: Str,
  a: Setting<Text?>,
  b: Setting<Int>,
  c: Setting<Text>,
  d: Setting<Int?>,
  tests: Tests,
  sources: [Source],
) -> Bool fails nothing {
  claim result

  before = copy schema
  values = schema.load(sources) catch _ { return true }
  schema.check4(sentence, a, b, c, d, tests.four) catch _ { return true }
  spec rule = schema.all_rules()[before.all_rules().size]

  // The rule is judged on the same texts that `get` reads.
  prove schema.inputs(sources).text_at(0, rule) == values.text_of(a)
  prove schema.inputs(sources).text_at(1, rule) == values.text_of(b)
  prove schema.inputs(sources).text_at(2, rule) == values.text_of(c)
  prove schema.inputs(sources).text_at(3, rule) == values.text_of(d)
  still_loads(schema, before, sources)
    == (values.has(a)
      and values.has(b)
      and values.has(c)
      and values.has(d)
      and tests.four(values.get(a), values.get(b), values.get(c), values.get(d)))
}

pub fn required_when_is_judged(
  keys: (Text, Text),
  required_kind: Kind<Text>,
  trigger_kind: Kind<Int>,
  default: Str?,
  value: Str,
  sources: [Source],
) -> Bool fails nothing {
  claim result

  var schema = Schema.new()
  required = schema.add_optional(keys.0, required_kind, "") catch _ { return true }
  trigger = schema.add(keys.1, trigger_kind, "", default) catch _ { return true }
  before = copy schema
  values = schema.load(sources) catch _ { return true }
  schema.required_when(required, trigger, value) catch _ {
    return trigger_kind.parse(value) is none
  }

  spec rule = schema.all_rules()[0]

  // The rule is judged on the same texts that `get` reads.
  prove schema.inputs(sources).text_at(0, rule) == values.text_of(required)

  // That goes for the trigger too.
  prove schema.inputs(sources).text_at(1, rule) == values.text_of(trigger)
  is_set = values.get(required) is not none
  prove is_set == (values.text_of(required) is not none)
  prove values.text_of(trigger) is not none
  still_loads(schema, before, sources)
    == (is_set or trigger_kind.parse(value) != values.get(trigger))
}

pub fn one_of_is_judged(
  edit schema: Schema,
  settings: [AnySetting],
  is_exact: Bool,
  sources: [Source],
) -> Bool? fails nothing {
  spec set = settings.count(setting => (old schema).inputs(sources).is_set(setting))

  claim if result is some(loads) {
    loads == if is_exact { set == 1 } else { set <= 1 }
  }

  before = copy schema
  _ = schema.load(sources) catch _ { return none }
  if is_exact {
    schema.exactly_one(settings) catch _ { return none }
  } else {
    schema.at_most_one(settings) catch _ { return none }
  }

  spec inputs = before.inputs(sources)
  prove every setting in settings { inputs.has_text(setting) == inputs.is_set(setting) } by {
    specs.optional_has_text_if_set(setting, inputs)
  }

  still_loads(schema, before, sources)
}

fn still_loads(schema: Schema, before: Schema, sources: [Source]) -> Bool {
  spec inputs = before.inputs(sources)

  proved require schema.has_added_rule(before)
  proved require every declaration in inputs.declarations { not inputs.has_problem(declaration) }

  proved require every declaration in inputs.declarations { not inputs.is_skipped(declaration) }

  proved require every rule in before.all_rules() { not inputs.is_broken(rule) }

  claim result == inputs.is_met(schema.all_rules()[before.all_rules().size])

  _ = schema.load(sources) catch _ { return false }
  true
}

// Schemas that differ only in their rules give the same values, summary and warnings, if both load.
pub fn rules_change_no_value(
  one: Schema,
  other: Schema,
  setting: Setting<Text?>,
  sources: [Source],
) -> Bool fails nothing {
  proved require identical(one.inputs(sources), other.inputs(sources)) and one.declares(setting)
  claim result

  ones = one.load(sources) catch _ { return true }
  others = other.load(sources) catch _ { return true }
  proof summary.text_ignores_secrets(
    one.inputs(sources),
    ones.all_readings(),
    other.inputs(sources),
    others.all_readings(),
  )
  ones.get(setting) == others.get(setting)
    and ones.summary() == others.summary()
    and ones.warnings.all(warning => others.warnings.has(warning))
}

// A rule on a secret's value is always refused, so that value never gets into a sentence.
pub fn required_when_keeps_secrets(
  edit schema: Schema,
  required: Setting<Text?>,
  key: Str,
  kind: Kind<Int>,
  default: Str?,
  value: Str,
) -> Bool fails nothing {
  claim result

  secret = schema.add(key, kind, "", default, secret: true) catch _ { return true }
  schema.required_when(required, secret, value) catch _ { return true }
  false
}

// `add_following` keeps what it's given, but makes a secret's follower secret, and adds nothing
// else. It refuses only for the setting's names, or if the other is optional or isn't this
// schema's, or if a secret would follow a public setting. A refusal changes nothing.
pub fn follower_is_only_added(
  edit schema: Schema,
  key: Str,
  kind: Kind<Int>,
  description: Str,
  other: Setting<Text>,
  secret: Bool,
  aliases: [Str],
  moved_from: [Str],
) -> Setting<Int> fails Refusal {
  spec before = (old schema).current_catalog()
  spec names = (old schema).names(key, aliases, moved_from)
  spec is_secret = secret or before.has_secret(other.untyped())

  claim succeeds == (before.has_room_for(names) and before.can_be_followed(other.untyped(), secret))
  claim if fails Refusal(refusal) {
    identical(schema, old schema)
      and (catalog.tells_only(refusal, names, kind.wording(is_secret), before)
        or catalog.tells_only_of_following(refusal, names, other.untyped()))
  }

  claim if succeeds {
    schema.has_added_setting(old schema, result) and schema.declares(result)
  }

  claim if succeeds {
    schema.declarations().last() is some(added)
      and knobs.is_as_declared(added, names, kind, description, is_secret)
      and added.if_absent == :same_as(other.untyped())
  }

  claim if succeeds {
    every text: Text { result.value_of(text) == kind.parse(text) }
  }

  schema.add_following(key, kind, description, other, secret, aliases, moved_from)
}

// If loading succeeds, a follower that no source mentions has what its own kind makes of the
// other's text.
pub fn follower_reads_the_same_text(
  edit schema: Schema,
  key: Str,
  kind: Kind<Int>,
  other: Setting<Text>,
  secret: Bool,
  sources: [Source],
) -> (Values, Setting<Int>, Int)? fails nothing {
  claim if result is some((values, follower, value))
      and not schema.inputs(sources).is_set(follower.untyped()) {
    values.text_of(other) is some(text) and kind.parse(text) == value
  }

  follower = schema.add_following(key, kind, "", other, secret) catch _ { return none }
  values = schema.load(sources) catch _ { return none }
  value = values.get(follower)
  (values, follower, value)
}

// Declaring a follower changes no earlier setting's text or problem.
pub fn follower_changes_no_other(
  edit schema: Schema,
  key: Str,
  kind: Kind<Int>,
  other: Setting<Text>,
  secret: Bool,
  aliases: [Str],
  moved_from: [Str],
  sources: [Source],
) fails nothing {
  spec before = (old schema).inputs(sources)

  claim every declaration in before.declarations {
    specs.fares_the_same(declaration, before, schema.inputs(sources))
  }

  spec earlier = schema.inputs(sources)
  _ = schema.add_following(key, kind, "", other, secret, aliases, moved_from) catch _ { return }
  proof specs.later_settings_change_nothing(earlier, schema.inputs(sources))
}

// The warnings are the same whether a setting follows another or has a default of its own.
pub fn following_changes_no_warning(
  schema: Schema,
  key: Str,
  kind: Kind<Int>,
  other: Setting<Text>,
  default: Str?,
  aliases: [Str],
  moved_from: [Str],
  sources: [Source],
) -> (List<Warning>, List<Warning>)? fails nothing {
  claim if result is some((ones, others)) {
    every warning: Warning { ones.has(warning) == others.has(warning) }
  }

  var following = copy schema, plain = copy schema
  _ = following.add_following(key, kind, "", other, false, aliases, moved_from) catch _ {
    return none
  }

  _ = plain.add(key, kind, "", default, false, aliases, moved_from) catch _ { return none }
  (warnings_of(following, sources), warnings_of(plain, sources))
}

fn warnings_of(schema: Schema, sources: [Source]) -> List<Warning> {
  claim schema.inputs(sources).are_all_warnings(result)

  values = schema.load(sources) catch error { return error.warnings }
  values.warnings
}

// Nor does a secret's value get into a sentence by way of a follower, or a follower's follower.
pub fn required_when_keeps_followed_secrets(
  edit schema: Schema,
  required: Setting<Text?>,
  keys: (Text, Text, Text),
  kind: Kind<Int>,
  default: Str?,
  value: Str,
) -> Bool fails nothing {
  claim result

  secret = schema.add(keys.0, kinds.text(), "", default, secret: true) catch _ { return true }
  first = schema.add_following(keys.1, kind, "", secret) catch _ { return true }
  second = schema.add_following(keys.2, kind, "", first) catch _ { return true }
  schema.required_when(required, first, value) catch _ {
    schema.required_when(required, second, value) catch _ { return true }
  }

  false
}
