// What loading has to say to whoever wrote the sources.

import ./quoting { quote }
import ./sources { Origin }

// Why a setting has no value, or which rule is broken. `setting` is a key, and `variable` that
// setting's environment variable.
pub type Problem =
  | missing(setting: Text, variable: Text?)
  // The value is none if the setting is secret.
  | malformed(setting: Text, origin: Origin, expected: Text, value: Text?)
  | conflict(setting: Text, first: Origin, second: Origin)
  // The setting can't accept the text that it took from the one that it follows. The value is
  // none if the setting is secret.
  | unsuitable(setting: Text, other: Text, expected: Text, value: Text?)
  // Has the key of each of the rule's settings, and the summary's line for each.
  | broken_rule(sentence: Text, settings: List<Text>, lines: List<Text>)

// A warning never holds a value, since a misspelt key may be a secret's.
pub type Warning =
  | unknown_key(origin: Origin)
  // `setting` is the setting's key. The source can use any of the `replacements` for the old name.
  | deprecated_key(origin: Origin, setting: Text, replacements: List<Text>)

// Has a problem for each setting that has one, and then for each broken rule, in the order that
// they were declared. It has the warnings too, since a misspelt key is often why a setting is
// missing.
pub data LoadError { problems: List<Problem>, warnings: List<Warning> }

pub Problem is Shown {
  fn text(self) -> Text {
    match self {
      :missing(setting, none) => "{setting} is required, but isn't set"
      :missing(setting, some(variable)) => "{setting} (or {variable}) is required, but isn't set"
      :malformed(_, origin, expected, none) =>
        "{origin.key} in {quote(origin.source)} must be {expected} (its value is secret)"
      :malformed(_, origin, expected, some(value)) =>
        "{origin.key} in {quote(origin.source)} must be {expected}, but is {quote(value)}"
      :conflict(_, first, second) if first.key == second.key =>
        "{first.key} has different values in {quote(first.source)}"
      :conflict(_, first, second) =>
        "{first.key} and {second.key} are one setting, but differ in {quote(first.source)}"
      :unsuitable(setting, other, expected, none) =>
        "{setting} (same as {other}) must be {expected} (its value is secret)"
      :unsuitable(setting, other, expected, some(value)) =>
        "{setting} (same as {other}) must be {expected}, but is {quote(value)}"
      :broken_rule(sentence, _, lines) => "{sentence}: {lines.join("; ")}"
    }
  }
}

pub Warning is Shown {
  fn text(self) -> Text {
    match self {
      :unknown_key(origin) => "unknown key {quote(origin.key)} in {quote(origin.source)}"
      :deprecated_key(origin, _, replacements) =>
        "{origin.key} in {quote(origin.source)} is deprecated; use {advice(replacements)}"
    }
  }
}

pub LoadError is Shown {
  fn text(self) -> Text {
    errors = @problems.map(problem => "error: {problem}")
    (errors + @warnings.map(warning => "warning: {warning}")).join("\n")
  }
}

// A warning offers a key and its variable, or just one of them.
fn advice(replacements: [Text]) -> Text {
  if replacements is [key, variable] { "{key} (or {variable})" } else { replacements.join(", ") }
}
