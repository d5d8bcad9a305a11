import knobs { LoadError, Schema, Source }

// Returns why loading failed, or none if it didn't.
pub fn load_error(schema: Schema, sources: [Source]) -> LoadError? {
  _ = schema.load(sources) catch error { return error }
  none
}

// Returns the text of the failure, or "" if there was none.
pub fn error_text(schema: Schema, sources: [Source]) -> Text {
  if load_error(schema, sources) is some(error) { "{error}" } else { "" }
}

pub fn is_in_order(min: Int, max: Int) -> Bool { min <= max }
