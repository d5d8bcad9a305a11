// README.md's promise "Warnings". Most of it is `are_all_warnings`, which `Schema.load` claims.

part of proved

// A warning offers at least one name, and each is a current one that's read in the same source.
pub fn offered_names_are_read(
  variable_prefix: Str?,
  key: Str,
  aliases: [Str],
  moved_from: [Str],
  source: Source,
) -> (Schema, List<Warning>)? fails nothing {
  claim if result is some((schema, warnings)) {
    every warning in warnings {
      if warning is :deprecated_key(_, _, replacements) {
        schema.declarations().first() is some(declaration)
          and replacements.size > 0
          and every name in replacements {
            schema.inputs([source]).reads(source, declaration, name)
              and not declaration.names.aliases.has(name)
          }
      }
    }
  }

  var schema = Schema.new(variable_prefix)
  _ = schema.add_optional(key, kinds.text(), "", false, aliases, moved_from) catch _ { return none }
  warnings = warnings_of(schema, [source])
  (schema, warnings)
}

fn warnings_of(schema: Schema, sources: [Source]) -> List<Warning> {
  claim schema.inputs(sources).are_all_warnings(result)

  values = schema.load(sources) catch error { return error.warnings }
  values.warnings
}
