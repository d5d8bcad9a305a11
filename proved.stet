// Rules that take several calls, stated on functions that make them as a user would. This file is
// only here for its proofs, and the package's users can't import it.

import ./core/naming
import ./core/rules
import ./core/summary
import ./kinds { Kind }
import ./knobs { Schema, Setting, Source, Values }

// Some other setting, which a program may declare at any time.
pub data Other { group: Text?, key: Text, default: Text?, is_optional: Bool, aliases: List<Text> }

// If loading succeeds, it has a value for a setting, whatever was declared before or after it.
pub fn added_is_loaded(
  edit schema: Schema,
  key: Str,
  kind: Kind<Text>,
  default: Str?,
  secret: Bool,
  aliases: [Str],
  moved_from: [Str],
  later: [Other],
  sources: [Source],
) -> Bool fails nothing {
  claim result

  setting = schema.add(key, kind, "", default, secret, aliases, moved_from) catch _ { return true }
  is_loaded_after(edit schema, setting, later, sources)
}

pub fn optional_is_loaded(
  edit schema: Schema,
  key: Str,
  kind: Kind<Int>,
  secret: Bool,
  aliases: [Str],
  moved_from: [Str],
  later: [Other],
  sources: [Source],
) -> Bool fails nothing {
  claim result

  setting = schema.add_optional(key, kind, "", secret, aliases, moved_from) catch _ { return true }
  is_loaded_after(edit schema, setting, later, sources)
}

fn is_loaded_after<T: Owned>(
  edit schema: Schema,
  setting: Setting<T>,
  later: [Other],
  sources: [Source],
) -> Bool {
  proved require schema.declares(setting)
  claim result

  for other in later {
    // A later declaration, accepted or not, leaves the earlier ones as they were.
    invariant schema.declares(setting)

    if other.group is some(prefix) {
      schema.group(prefix, (edit group) => declare(edit group, other)) catch _ {}
    } else {
      declare(edit schema, other) catch _ {}
    }
  }

  values = schema.load(sources) catch _ { return true }
  values.has(setting)
}

fn declare(edit schema: Schema, other: Other) {
  aliases = other.aliases.map(alias => alias[..])
  if other.is_optional {
    _ = schema.add_optional(other.key, kinds.text(), "", aliases: aliases)
  } else {
    _ = schema.add(other.key, kinds.integer(), "", other.default, aliases: aliases)
  }
}

// `get` doesn't panic on a setting that the values have.
pub fn get_is_safe(values: Values, name: Setting<Text>, limit: Setting<Int?>) -> (Text, Int?) {
  require values.has(name) and values.has(limit)
  claim never panics

  (values.get(name), values.get(limit))
}

// A name, and the names that it used to have.
pub data Label { name: Text, aliases: List<Text> }

fn Label.old_names(self) -> List<Str> {
  claim every name: Text { result.has(name) == @aliases.has(name) }

  @aliases.map(alias => alias[..])
}

spec fn Label.has(self, name: Text) -> Bool { name == @name or @aliases.has(name) }

// A setting in a group in a group answers to any mix of their names, old or new. If the first
// source gives it some text, `get` returns exactly that, whatever the other sources and its default
// say.
pub fn any_mix_of_names_is_read(
  variable_prefix: Str?,
  labels: (Label, Label, Label),
  used: (Text, Text, Text),
  default: Str?,
  secret: Bool,
  written: Text,
  lower: [Source],
) -> Bool fails nothing {
  proved require labels.0.has(used.0) and labels.1.has(used.1) and labels.2.has(used.2)
  claim result

  (outer, inner, own) = labels
  var schema = Schema.new(variable_prefix)
  outer_prefix = "{used.0}."
  inner_key = "{outer_prefix}{used.1}"
  inner_prefix = "{inner_key}."
  key = "{inner_prefix}{used.2}"
  outer_aliases = outer.old_names()
  inner_aliases = inner.old_names()
  own_aliases = own.old_names()
  proof naming.any_mix_is_a_key(schema.current_scope(), "", outer.name, outer_aliases, used.0)
  setting = schema.group(outer.name, aliases: outer_aliases, declare: (edit group) => {
    proof naming.any_mix_is_a_key(
      group.current_scope(),
      outer_prefix,
      inner.name,
      inner_aliases,
      used.1,
    )
    group.group(inner.name, aliases: inner_aliases, declare: (edit subgroup) => {
      prove key == subgroup.current_scope().key(own.name)
        or subgroup.current_scope().is_old_key(key, own.name, own_aliases)
      subgroup.add(own.name, kinds.text(), "", default, secret, own_aliases)
    })
  }) catch _ {
    return true
  }

  prove schema.declarations().size == 1
  spec declaration = schema.declarations()[0]
  prove declaration.names.has(key)
  first = Source("first", [(copy key, written)])
  sources = [first] + lower
  prove sources[0].says(key, written)
  prove rules.mentions(sources[0], declaration)
  prove rules.gives_only(sources[0], declaration, written)

  values = schema.load(sources) catch _ { return false }
  values.get(setting) == written
}

// A variable that was declared as an old name is never passed over, whatever the prefix is. If it's
// all that the environment has, it decides the setting.
pub fn old_variable_is_read(
  variable_prefix: Str?,
  key: Str,
  old_name: Text,
  default: Str?,
  written: Text,
  lower: [Source],
) -> Bool fails nothing {
  claim result

  var schema = Schema.new(variable_prefix)
  environment = schema.environment([(copy old_name, written)])
  setting = schema.add(key, kinds.text(), "", default, moved_from: [old_name]) catch _ {
    return true
  }

  prove schema.declarations().size == 1
  spec declaration = schema.declarations()[0]
  sources = [environment] + lower
  prove sources[0].says(old_name, written)
  prove rules.mentions(sources[0], declaration)
  prove rules.gives_only(sources[0], declaration, written)

  values = schema.load(sources) catch _ { return false }
  values.get(setting) == written
}

// Declaring a secret with one default or another makes no difference to the reference.
pub fn reference_keeps_secrets(
  schema: Schema,
  key: Str,
  kind: Kind<Text>,
  description: Str,
  defaults: (Text, Text),
  aliases: [Str],
  moved_from: [Str],
) -> Bool fails nothing {
  claim result

  var one = copy schema, other = copy schema
  _ = one.add(key, kind, description, defaults.0, true, aliases, moved_from) catch _ { return true }
  _ = other.add(key, kind, description, defaults.1, true, aliases, moved_from) catch _ {
    return true
  }

  one.reference() == other.reference()
}

// The summary is the same whatever the secrets' values and defaults are, and whatever is given for
// unknown keys.
pub fn summary_keeps_secrets(
  one: Schema,
  one_sources: [Source],
  other: Schema,
  other_sources: [Source],
) -> Bool fails nothing {
  proved require rules.all_look_alike(one.declarations(), other.declarations())
  proved require every declaration in one.declarations() {
    rules.agree_on(declaration, one_sources, other_sources)
  }

  claim result

  ones = one.load(one_sources) catch _ { return true }
  others = other.load(other_sources) catch _ { return true }
  proof summary.text_ignores_secrets(
    one.declarations(),
    ones.all_readings(),
    one_sources,
    other.declarations(),
    others.all_readings(),
    other_sources,
  )
  ones.summary() == others.summary()
}
