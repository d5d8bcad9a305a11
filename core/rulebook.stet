// The rules that a program declares across its settings, without their types.

import ./identity { AnySetting }
import ./quoting { quote }

// The sentence is public, so it must never be made from a secret's value.
pub type Rule {
  pub readonly sentence: Text,
  pub readonly settings: List<AnySetting>,
  pub readonly condition: Condition,
} where condition.can_read(settings.size)

pub type Condition =
  | check(Test)
  // The first setting is required unless the second is unset, or differs from `value`.
  | required_when(value: Text, differs: fn(Str) -> Bool?)
  | exactly_one
  | at_most_one

// A check's test, which is given the text of each of its settings.
pub type Test =
  | one(fn(Str?) -> Bool?)
  | two(fn(Str?, Str?) -> Bool?)
  | three(fn(Str?, Str?, Str?) -> Bool?)
  | four(fn(Str?, Str?, Str?, Str?) -> Bool?)

// Returns whether it has a place for just this many settings.
pub fn Condition.can_read(self, count: Size) -> Bool {
  match self {
    :check(:one(_)) => count == 1
    :check(:two(_)) | :required_when(_, _) => count == 2
    :check(:three(_)) => count == 3
    :check(:four(_)) => count == 4
    :exactly_one | :at_most_one => true
  }
}

pub fn check(sentence: Str, settings: [AnySetting], take test: Test) -> Rule {
  require Condition.check(test).can_read(settings.size)

  Rule { sentence, settings, condition: :check(test) }
}

pub fn required_when(
  required: AnySetting,
  trigger: AnySetting,
  value: Str,
  take differs: fn(Str) -> Bool?,
) -> Rule {
  Rule {
    sentence: "{required.key} is required when {trigger.key} is {quote(value)}",
    settings: [required, trigger],
    condition: :required_when(value, differs),
  }
}

pub fn exactly_one(settings: [AnySetting]) -> Rule {
  sentence = "exactly one of {keys(settings).join(", ")} must be set"
  Rule { sentence, settings, condition: :exactly_one }
}

pub fn at_most_one(settings: [AnySetting]) -> Rule {
  sentence = "at most one of {keys(settings).join(", ")} may be set"
  Rule { sentence, settings, condition: :at_most_one }
}

pub fn keys(settings: [AnySetting]) -> List<Text> { settings.map(setting => setting.key) }

// `written` has the text that decided each of the rule's settings, or none if it was left unset.
// A rule that needs a value that its setting can't read doesn't hold.
pub fn Rule.holds(self, written: [Str?]) -> Bool {
  require written.size == @settings.size

  match @condition {
    :check(:one(passes)) => passes(written[0]) == true
    :check(:two(passes)) => passes(written[0], written[1]) == true
    :check(:three(passes)) => passes(written[0], written[1], written[2]) == true
    :check(:four(passes)) => passes(written[0], written[1], written[2], written[3]) == true
    :required_when(_, differs) => match (written[0], written[1]) {
      (none, some(trigger)) => differs(trigger) == true
      else => true
    }
    :exactly_one => written.count(text => text is not none) == 1
    :at_most_one => written.count(text => text is not none) <= 1
  }
}
