// Typed, self-documenting settings.

pub module
