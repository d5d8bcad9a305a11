// Which keys draw a warning, and what it holds.

part of specs

// Every warning that's due is given, and no other.
pub spec fn are_all_warnings(
  warnings: [Warning],
  declarations: [Declaration],
  prefix: Str,
  sources: [Source],
) -> Bool {
  every warning: Warning {
    warnings.has(warning) == any source in sources { is_due(warning, declarations, prefix, source) }
  }
}

// A source's unknown keys and old names draw warnings. This fixes every part of a warning without
// reading a value, so none can hold one.
pub spec fn is_due(
  warning: Warning,
  declarations: [Declaration],
  prefix: Str,
  source: Source,
) -> Bool {
  match warning {
    :unknown_key(origin) => origin.source == source.name
      and source.has_key(origin.key)
      and (if source.is_environment { prefix != "" and origin.key.starts_with(prefix) })
      and every declaration in declarations { not declaration.names.has(origin.key) }
    :deprecated_key(origin, setting, replacements) => origin.source == source.name
      and source.has_key(origin.key)
      and any declaration in declarations {
        declaration.names.aliases.has(origin.key)
          and setting == declaration.names.key
          and are_offered(replacements, declaration, source)
      }
  }
}

// A warning offers a setting's key and its variable, but just the variable in an environment, if
// the prefix isn't empty.
pub spec fn are_offered(replacements: [Text], declaration: Declaration, source: Source) -> Bool {
  key = declaration.names.key
  variable = declaration.names.variable else return replacements == [key]
  if not source.is_environment or declaration.names.prefix.is_empty() {
    replacements == [key, variable]
  } else {
    replacements == [variable]
  }
}
