// README.md's promise "Values". The claims on `Values`, `Values.has` and `Values.get` are behind it
// too.

part of proved

// If loading succeeds, it has a value for a setting, whatever was declared before or after it.
pub fn added_is_loaded(
  edit schema: Schema,
  key: Str,
  kind: Kind<Text>,
  default: Str?,
  secret: Bool,
  aliases: [Str],
  moved_from: [Str],
  later: [Other],
  sources: [Source],
) -> Bool fails nothing {
  claim result

  setting = schema.add(key, kind, "", default, secret, aliases, moved_from) catch _ { return true }
  is_loaded_after(edit schema, setting, later, sources)
}

pub fn optional_is_loaded(
  edit schema: Schema,
  key: Str,
  kind: Kind<Int>,
  secret: Bool,
  aliases: [Str],
  moved_from: [Str],
  later: [Other],
  sources: [Source],
) -> Bool fails nothing {
  claim result

  setting = schema.add_optional(key, kind, "", secret, aliases, moved_from) catch _ { return true }
  is_loaded_after(edit schema, setting, later, sources)
}

// Some other setting, which a program may declare at any time.
pub data Other { group: Text?, key: Text, default: Text?, is_optional: Bool, aliases: List<Text> }

fn is_loaded_after<T: Owned>(
  edit schema: Schema,
  setting: Setting<T>,
  later: [Other],
  sources: [Source],
) -> Bool {
  proved require schema.declares(setting)
  claim result

  for other in later {
    // A later declaration, accepted or not, leaves the earlier ones as they were.
    invariant schema.declares(setting)

    if other.group is some(prefix) {
      schema.group(prefix, (edit group) => declare(edit group, other)) catch _ {}
    } else {
      declare(edit schema, other) catch _ {}
    }
  }

  values = schema.load(sources) catch _ { return true }
  values.has(setting)
}

fn declare(edit schema: Schema, other: Other) {
  aliases = other.aliases.map(alias => alias[..])
  if other.is_optional {
    _ = schema.add_optional(other.key, kinds.text(), "", aliases: aliases)
  } else {
    _ = schema.add(other.key, kinds.integer(), "", other.default, aliases: aliases)
  }
}

// `get` doesn't panic on a setting that the values have.
pub fn get_is_safe(values: Values, name: Setting<Text>, limit: Setting<Int?>) -> (Text, Int?) {
  require values.has(name) and values.has(limit)
  claim never panics

  (values.get(name), values.get(limit))
}
