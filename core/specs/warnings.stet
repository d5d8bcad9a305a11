// Which keys draw a warning, and what it holds.

part of specs

// Every warning that's due is given, and no other.
pub spec fn Inputs.are_all_warnings(self, warnings: [Warning]) -> Bool {
  every warning: Warning {
    warnings.has(warning)
      == any source in @sources { is_due(warning, source, @declarations, @variable_prefix) }
  }
}

// A source's unknown keys and old names draw warnings. This fixes every part of a warning without
// reading a value, so none can hold one.
pub spec fn is_due(
  warning: Warning,
  source: Source,
  declarations: [Declaration],
  variable_prefix: Str?,
) -> Bool {
  match warning {
    :unknown_key(origin) => origin.source == source.name
      and source.has_key(origin.key)
      and (if source.is_environment {
        variable_prefix is some(prefix) and prefix != "" and origin.key.starts_with(prefix)
      })
      and every declaration in declarations { not declaration.names.has(origin.key) }
    :deprecated_key(origin, setting, replacements) => origin.source == source.name
      and source.has_key(origin.key)
      and any declaration in declarations {
        declaration.names.aliases.has(origin.key)
          and setting == declaration.names.key
          and are_offered(replacements, source, declaration, variable_prefix)
      }
  }
}

// A warning offers a setting's key and its variable, but just the variable in an environment, if
// the prefix isn't empty.
pub spec fn are_offered(
  replacements: [Text],
  source: Source,
  declaration: Declaration,
  variable_prefix: Str?,
) -> Bool {
  key = declaration.names.key
  variable = declaration.names.variable else return replacements == [key]
  if source.is_environment and variable_prefix is some(prefix) and prefix != "" {
    replacements == [variable]
  } else {
    replacements == [key, variable]
  }
}
