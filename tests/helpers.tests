import knobs { LoadError, Schema, Source, Warning }

// Returns an environment, and a file that it outranks.
pub fn shop_sources(
  schema: Schema,
  variables: [(Text, Text)],
  file: [(Text, Text)],
) -> List<Source> {
  [schema.environment(variables), Source("shop.conf", file)]
}

// Returns why loading failed, or none if it didn't.
pub fn load_error(schema: Schema, sources: [Source]) -> LoadError? {
  _ = schema.load(sources) catch error { return error }
  none
}

// Returns the text of the failure, or "" if there was none.
pub fn error_text(schema: Schema, sources: [Source]) -> Text {
  if load_error(schema, sources) is some(error) { "{error}" } else { "" }
}

pub fn printed(warnings: [Warning]) -> List<Text> { warnings.map(warning => "{warning}") }

// The rest are tests to declare checks with.

pub fn is_in_order(min: Int, max: Int) -> Bool { min <= max }

pub fn never_passes<T>(_value: T) -> Bool { false }

pub fn must_not_run(_first: Int, _second: Int) -> Bool { panic("the test was run") }
