// What loading has to say to whoever wrote the sources.

import ./quoting { quote }
import ./sources { Origin }

// Why a setting has no value. `setting` is its key.
pub type Problem =
  | missing(setting: Text)
  | malformed(setting: Text, origin: Origin, expected: Text, value: Text)
  | conflict(setting: Text, first: Origin, second: Origin)

// Has a problem for each setting that has one, in the order that they were declared.
pub data LoadError { problems: List<Problem> }

pub Problem is Shown {
  fn text(self) -> Text {
    match self {
      :missing(setting) => "{setting} is required, but isn't set"
      :malformed(_, origin, expected, value) =>
        "{origin.key} in {quote(origin.source)} must be {expected}, but is {quote(value)}"
      :conflict(setting, first, _) => "{setting} has different values in {quote(first.source)}"
    }
  }
}

pub LoadError is Shown {
  fn text(self) -> Text { @problems.map(problem => "error: {problem}").join("\n") }
}
