// The rules that a program declares across its settings, without their types.

import ./quoting { quote }

// Stands for one declared setting, whatever its type is.
pub type AnySetting {
  pub readonly key: Text,
  pub readonly position: Size,
  pub readonly expected: Text,
}

pub fn any_setting(key: Str, position: Size, expected: Str) -> AnySetting {
  AnySetting { key, position, expected }
}

// The sentence is public, so it must never be made from a secret's value.
pub data Rule { sentence: Text, settings: List<AnySetting>, condition: Condition }

pub type Condition =
  | check(passes: fn([Text?]) -> Bool)
  // The first setting is required unless the second is unset, or differs from `value`.
  | required_when(value: Text, differs: fn(Str) -> Bool)
  | exactly_one
  | at_most_one

pub fn check(sentence: Str, settings: [AnySetting], take passes: fn([Text?]) -> Bool) -> Rule {
  Rule { sentence, settings, condition: :check(passes) }
}

pub fn required_when(
  required: AnySetting,
  trigger: AnySetting,
  value: Str,
  take differs: fn(Str) -> Bool,
) -> Rule {
  Rule {
    sentence: "{required.key} is required when {trigger.key} is {quote(value)}",
    settings: [required, trigger],
    condition: :required_when(value, differs),
  }
}

pub fn exactly_one(settings: [AnySetting]) -> Rule {
  sentence = "exactly one of {keys(settings).join(", ")} must be set"
  Rule { sentence, settings, condition: :exactly_one }
}

pub fn at_most_one(settings: [AnySetting]) -> Rule {
  sentence = "at most one of {keys(settings).join(", ")} may be set"
  Rule { sentence, settings, condition: :at_most_one }
}

pub fn keys(settings: [AnySetting]) -> List<Text> { settings.map(setting => setting.key) }

// `written` has the text that decided each of the rule's settings, or none if it was left unset.
pub fn Rule.holds(self, written: [Text?]) -> Bool {
  match @condition {
    :check(passes) => passes(written)
    :required_when(_, differs) => match written {
      [none, some(trigger)] => differs(trigger)
      else => true
    }
    :exactly_one => written.count(text => text is not none) == 1
    :at_most_one => written.count(text => text is not none) <= 1
  }
}
