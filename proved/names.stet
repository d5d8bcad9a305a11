// README.md's promise "Names". The claims on `Schema.names` and in core/naming.stet say just which
// names a setting has, and these say that they're read.

part of proved

// A name, and the names that it used to have.
pub data Label { name: Text, aliases: List<Text> }

fn Label.old_names(self) -> List<Str> {
  claim every name: Text { result.has(name) == @aliases.has(name) }

  @aliases.map(alias => alias[..])
}

spec fn Label.has(self, name: Text) -> Bool { name == @name or @aliases.has(name) }

// A setting in a group in a group answers to any mix of their names, old or new. If the first
// source gives it some text, `get` returns exactly that, whatever the other sources and its default
// say.
pub fn any_mix_of_names_is_read(
  variable_prefix: Str?,
  labels: (Label, Label, Label),
  used: (Text, Text, Text),
  default: Str?,
  secret: Bool,
  written: Text,
  lower: [Source],
) -> Bool fails nothing {
  proved require labels.0.has(used.0) and labels.1.has(used.1) and labels.2.has(used.2)
  claim result

  (outer, inner, own) = labels
  var schema = Schema.new(variable_prefix)
  outer_path = "{used.0}."
  inner_key = "{outer_path}{used.1}"
  inner_path = "{inner_key}."
  key = "{inner_path}{used.2}"
  outer_aliases = outer.old_names()
  inner_aliases = inner.old_names()
  own_aliases = own.old_names()
  proof naming.any_mix_is_a_key(schema.current_scope(), "", outer.name, outer_aliases, used.0)
  setting = schema.group(outer.name, aliases: outer_aliases, declare: (edit group) => {
    proof naming.any_mix_is_a_key(
      group.current_scope(),
      outer_path,
      inner.name,
      inner_aliases,
      used.1,
    )
    group.group(inner.name, aliases: inner_aliases, declare: (edit subgroup) => {
      prove key == subgroup.current_scope().key(own.name)
        or subgroup.current_scope().is_old_key(key, own.name, own_aliases)
      subgroup.add(own.name, kinds.text(), "", default, secret, own_aliases)
    })
  }) catch _ {
    return true
  }

  spec declaration = schema.declarations()[0]
  prove declaration.names.has(key)
  first = Source("first", [(copy key, written)])
  sources = [first] + lower
  prove sources[0].says(key, written)
  prove schema.inputs(sources).mentions(sources[0], declaration)
  prove schema.inputs(sources).gives_only(sources[0], declaration, written)

  values = schema.load(sources) catch _ { return false }
  values.get(setting) == written
}

// A variable that was declared as an old name is never passed over, whatever the prefix is. If it's
// all that the environment has, it decides the setting.
pub fn old_variable_is_read(
  variable_prefix: Str?,
  key: Str,
  old_name: Text,
  default: Str?,
  written: Text,
  lower: [Source],
) -> Bool fails nothing {
  claim result

  var schema = Schema.new(variable_prefix)
  environment = schema.environment([(copy old_name, written)])
  setting = schema.add(key, kinds.text(), "", default, moved_from: [old_name]) catch _ {
    return true
  }

  prove schema.declarations().size == 1
  spec declaration = schema.declarations()[0]
  sources = [environment] + lower
  prove sources[0].says(old_name, written)
  prove schema.inputs(sources).mentions(sources[0], declaration)
  prove schema.inputs(sources).gives_only(sources[0], declaration, written)

  values = schema.load(sources) catch _ { return false }
  values.get(setting) == written
}

// A setting's variable decides it, whichever schema made the environment.
pub fn variable_is_read(
  maker: Schema,
  prefix: Str,
  key: Str,
  variable: Text,
  default: Str?,
  written: Text,
  lower: [Source],
) -> Bool fails nothing {
  proved require variable == naming.variable_of(prefix, key)
  claim result

  var schema = Schema.new(prefix)
  setting = schema.add(key, kinds.text(), "", default) catch _ { return true }
  spec declaration = schema.declarations()[0]
  sources = [maker.environment([(copy variable, written)])] + lower
  prove sources[0].says(variable, written)
  prove schema.inputs(sources).mentions(sources[0], declaration)
  prove schema.inputs(sources).gives_only(sources[0], declaration, written)

  values = schema.load(sources) catch _ { return false }
  values.get(setting) == written
}

// An environment is the same whichever schema makes it, so loading can't depend on that.
pub fn any_schema_makes_the_same_environment(
  one: Schema,
  other: Schema,
  variables: [(Text, Text)],
) -> (Source, Source) {
  claim identical(result.0, result.1)

  (one.environment(variables), other.environment(variables))
}
