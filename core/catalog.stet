// The declared settings and rules, without their types. Loading and the reference text both work
// from this.

import ./identity { AnySetting }
import ./naming { Names }
import ./quoting { quote }
import ./rulebook { Rule }

pub data Declaration {
  names: Names,
  description: Text,
  expected: Text,
  accepts: fn(Str) -> Bool,
  if_absent: Absence,
  // Whether it was declared as a secret, or follows one.
  is_secret: Bool,
}

pub fn Declaration.has_valid_default(self) -> Bool {
  claim if @if_absent is :default(text) { result == @accepts(text) } else { result }

  if @if_absent is :default(text) { @accepts(text) } else { true }
}

// Returns what a report may show of one of this setting's values, which is none for a secret.
pub fn Declaration.disclose(self, value: Str) -> Text? {
  claim result == if @is_secret { none } else { some(value) }

  if @is_secret { none } else { value }
}

// Returns one of this setting's values as a report prints it.
pub fn Declaration.show(self, value: Str) -> Text {
  if @disclose(value) is some(text) { quote(text) } else { "<secret>" }
}

// What happens when no source mentions a setting.
pub type Absence = required | optional | default(Text) | same_as(other: AnySetting)

// Why a declaration was refused. It never holds a default or a rule's value, which may be a secret.
pub type Refusal =
  | invalid_key(key: Text)
  | collision(key: Text, setting: Text, earlier_setting: Text)
  | invalid_default(setting: Text, expected: Text)
  | follows_foreign(setting: Text, other: Text)
  | follows_optional(setting: Text, other: Text)
  | follows_public(setting: Text, other: Text)
  // The rest are for rules.
  | foreign_setting(setting: Text)
  | repeated_setting(setting: Text)
  | invalid_sentence(sentence: Text)
  | too_few_settings
  | not_optional(setting: Text)
  | secret_value(setting: Text)
  | invalid_value(setting: Text, expected: Text)

pub Refusal is Shown {
  fn text(self) -> Text {
    match self {
      :invalid_key(key) => "{quote(key)} can't be a key: it has a space, a control or an empty part"
      :collision(key, setting, earlier) =>
        "{setting} can't have the key {key}, which is {earlier}'s"
      :invalid_default(setting, expected) => "the default of {setting} must be {expected}"
      :follows_foreign(setting, other) =>
        "{setting} can't follow {other}, which isn't this schema's"
      :follows_optional(setting, other) => "{setting} can't follow {other}, which is optional"
      :follows_public(setting, other) =>
        "{setting} is secret, so it can't follow {other}, which isn't"
      :foreign_setting(setting) => "a rule names {setting}, which isn't this schema's"
      :repeated_setting(setting) => "a rule names {setting} twice"
      :invalid_sentence(sentence) =>
        "{quote(sentence)} can't be a rule's sentence: it's blank, or has a line break or a control"
      :too_few_settings => "a rule that allows only one of its settings needs at least two"
      :not_optional(setting) => "a rule needs {setting} to be optional"
      :secret_value(setting) => "a rule can't give a value of {setting}, which is secret"
      :invalid_value(setting, expected) => "a rule's value of {setting} must be {expected}"
    }
  }
}

// Whether all that a refusal holds is the setting's names, what it expects, and an earlier one's
// key.
pub spec fn tells_only(refusal: Refusal, names: Names, expected: Text, catalog: Catalog) -> Bool {
  match refusal {
    :invalid_key(key) => names.has(key)
    :collision(key, setting, earlier) => names.has(key)
      and setting == names.key
      and (earlier == names.key or any other in catalog.declarations { earlier == other.names.key })
    :invalid_default(setting, wanted) => setting == names.key and wanted == expected
    else => false
  }
}

// Whether a refusal is for following `other`, and holds just the two keys.
pub spec fn tells_only_of_following(refusal: Refusal, names: Names, other: AnySetting) -> Bool {
  refusal is :follows_foreign(setting, key)
      | :follows_optional(setting, key)
      | :follows_public(setting, key)
    and setting == names.key
    and key == other.key
}

// Whether all that a rule's refusal holds is one of its settings' keys and what that expects, or a
// sentence that the program wrote.
pub spec fn tells_only_of_rule(refusal: Refusal, rule: Rule) -> Bool {
  match refusal {
    :foreign_setting(key)
      | :repeated_setting(key)
      | :not_optional(key)
      | :secret_value(key) => any setting in rule.settings { key == setting.key }
    :invalid_value(key, expected) => any setting in rule.settings {
      key == setting.key and expected == setting.expected
    }
    :invalid_sentence(sentence) => rule.condition is :check(_) and sentence == rule.sentence
    :too_few_settings => true
    else => false
  }
}

pub type Catalog {
  // What the settings' variables begin with. With none they have no variables, and with an empty
  // one `port` has the variable PORT.
  pub readonly variable_prefix: Text?,
  pub readonly declarations: List<Declaration> = [],
  pub readonly rules: List<Rule> = [],
  // For each key that can be read, the position of its declaration.
  positions: Map<Text, Size> = Map(),
}
  claim every key, at in @positions { at < @declarations.size and @declarations[at].names.has(key) }

  // A key has one position, so no key means two settings.
  claim every at, declaration in @declarations {
    every key: Text {
      if declaration.names.has(key) { @positions.get(key) == at }
    }
  }

  claim every declaration in @declarations { declaration.has_valid_default() }
  claim every rule in @rules { is_within(rule, @declarations) }
  claim follow_earlier_ones(@declarations)
  claim followers_keep_secrets(@declarations)

// Whether each follower names a setting that comes before it, and isn't optional.
pub spec fn follow_earlier_ones(declarations: [Declaration]) -> Bool {
  every at, declaration in declarations {
    if declaration.if_absent is :same_as(other) {
      other.position < at
        and declarations[other.position].names.key == other.key
        and declarations[other.position].if_absent is not :optional
    }
  }
}

// Whether a setting and the one that it follows are always both secret or both public. Reports say
// that the two are the same, so showing either one would show the other.
pub spec fn followers_keep_secrets(declarations: [Declaration]) -> Bool {
  every declaration in declarations {
    if declaration.if_absent is :same_as(other) {
      declarations.get(other.position) is some(followed)
        and declaration.is_secret == followed.is_secret
    }
  }
}

pub spec fn is_within(rule: Rule, declarations: [Declaration]) -> Bool {
  every setting in rule.settings { setting.position < declarations.size }
}

pub fn Catalog.new(variable_prefix: Str?) -> Catalog {
  claim result.declarations.is_empty() and result.rules.is_empty()
  claim result.variable_prefix == variable_prefix

  Catalog { variable_prefix }
}

// Returns the declaration that reads this key, if there is one.
pub fn Catalog.owner(self, key: Str) -> read Declaration? {
  claim (result is not none) == @declarations.any(declaration => declaration.names.has(key))
  claim if result is some(owner) {
    owner.names.has(key) and any declaration in @declarations { identical(declaration, owner) }
  }

  @declarations.get(try @positions.get(key)) else panic("a key's setting has been declared")
}

// Returns whether a setting with the same position, key and wording of its kind was declared.
pub fn Catalog.has(self, setting: AnySetting) -> Bool {
  @declarations.get(setting.position) is some(declaration)
    and declaration.names.key == setting.key
    and declaration.expected == setting.expected
}

// `setting` has to be one that `has` accepts.
pub fn Catalog.declaration_of(self, setting: AnySetting) -> read Declaration {
  @declarations.get(setting.position) else panic("a setting that's named has been declared")
}

// Returns whether the setting is one of the catalog's secrets, whatever it is in another schema.
pub fn Catalog.has_secret(self, setting: AnySetting) -> Bool {
  @has(setting) and @declaration_of(setting).is_secret
}

// Returns what stands for the new setting. A refusal changes nothing.
pub fn Catalog.add(edit self, take declaration: Declaration) -> AnySetting fails Refusal {
  require declaration.is_secret
    or not (declaration.if_absent is :same_as(other) and @has_secret(other))

  claim succeeds
    == (declaration.has_valid_default()
      and (old self).has_room_for(declaration.names)
      and (if declaration.if_absent is :same_as(other) {
        (old self).can_be_followed(other, declaration.is_secret)
      }))

  claim if succeeds {
    result.position == old @declarations.size
      and @declared(result) is not none
      and identical(@declarations, old @declarations + [old declaration])
      and identical(@rules, old @rules)
  } else {
    identical(self, old self)
  }

  claim if fails Refusal(refusal) {
    tells_only(refusal, declaration.names, declaration.expected, self)
      or (declaration.if_absent is :same_as(other)
        and tells_only_of_following(refusal, declaration.names, other))
  }

  setting = declaration.names.key
  keys = declaration.names.all()
  for key in keys {
    if not is_valid_key(key) { fail :invalid_key(key) }
    if @owner(key) is some(owner) { fail :collision(key, setting, owner.names.key) }
  }

  if declaration.names.aliases.has(setting) { fail :collision(setting, setting, setting) }
  if not declaration.has_valid_default() { fail :invalid_default(setting, declaration.expected) }
  if declaration.if_absent is :same_as(other) {
    @ensure_may_follow(setting, declaration.is_secret, other)
  }

  added = AnySetting(setting, @declarations.size, declaration.expected)
  assign(edit @positions, keys, added.position)
  @declarations.push(declaration)
  added
}

// Only an earlier setting can be followed, so there can't be a cycle.
fn Catalog.ensure_may_follow(self, setting: Str, is_secret: Bool, other: AnySetting) fails Refusal {
  if not @has(other) { fail :follows_foreign(setting, other.key) }

  followed = @declaration_of(other)
  if followed.if_absent is :optional { fail :follows_optional(setting, other.key) }
  if is_secret and not followed.is_secret { fail :follows_public(setting, other.key) }
}

fn assign(edit positions: Map<Text, Size>, keys: [Text], position: Size) {
  claim every key: Text {
    positions.get(key) == if keys.has(key) { some(position) } else { (old positions).get(key) }
  }

  for key in keys { positions[key] = position }
}

// A refusal changes nothing.
pub fn Catalog.add_rule(edit self, take rule: Rule) fails Refusal {
  claim succeeds == (old self).allows(rule)
  claim if succeeds {
    identical(@declarations, old @declarations) and identical(@rules, old @rules + [old rule])
  } else {
    identical(self, old self)
  }

  claim if fails Refusal(refusal) { tells_only_of_rule(refusal, rule) }

  var named = Set<Size>()
  for at, setting in rule.settings {
    invariant every position: Size {
      named.has(position) == any done in rule.settings[..at] { done.position == position }
    }

    if not @has(setting) { fail :foreign_setting(setting.key) }
    if named.has(setting.position) { fail :repeated_setting(setting.key) }
    named.add(setting.position)
  }

  match rule.condition {
    :check(_) => if not is_valid_sentence(rule.sentence) { fail :invalid_sentence(rule.sentence) }
    :required_when(value, _) => {
      @ensure_optional(rule.settings[0])
      @ensure_may_state(rule.settings[1], value)
    }
    :exactly_one | :at_most_one => {
      if rule.settings.size < 2 { fail :too_few_settings }
      for setting in rule.settings { @ensure_optional(setting) }
    }
  }

  @rules.push(rule)
}

// A setting's type doesn't settle this, since a custom kind's values may themselves be optional.
fn Catalog.ensure_optional(self, setting: AnySetting) fails Refusal {
  if @declaration_of(setting).if_absent is not :optional { fail :not_optional(setting.key) }
}

// Secrecy comes first, so that a refusal doesn't even tell whether a secret's value is valid.
fn Catalog.ensure_may_state(self, setting: AnySetting, value: Str) fails Refusal {
  declaration = @declaration_of(setting)
  if declaration.is_secret { fail :secret_value(setting.key) }
  if not declaration.accepts(value) { fail :invalid_value(setting.key, declaration.expected) }
}

// Reports print a sentence without quotes, so it mustn't be able to start a line of its own.
fn is_valid_sentence(sentence: Str) -> Bool {
  not sentence.is_blank() and sentence.char_list().all(c => not c.is_unsafe_to_print())
}

// Reports print declared keys without quotes, so a reader has to be able to see where one ends.
fn is_valid_key(key: Str) -> Bool {
  key.split('.').all(part => not part.is_empty())
    and key.char_list().all(c => not c.is_space() and not c.is_unsafe_to_print())
}

// Whether each of the names is valid and free, and none of the aliases is the key itself.
pub spec fn Catalog.has_room_for(self, names: Names) -> Bool {
  not names.aliases.has(names.key) and every key: Text {
    if names.has(key) {
      is_valid_key(key) and every other in @declarations { not other.names.has(key) }
    }
  }
}

// The declaration that a setting stands for, or none if it's another schema's. This is the claims'
// own account of `has`.
pub spec fn Catalog.declared(self, setting: AnySetting) -> Declaration? {
  declaration = try @declarations.get(setting.position)
  if declaration.names.key == setting.key and declaration.expected == setting.expected {
    declaration
  } else {
    none
  }
}

pub spec fn Catalog.can_be_followed(self, other: AnySetting, by_secret: Bool) -> Bool {
  @declared(other) is some(declaration)
    and declaration.if_absent is not :optional
    and (declaration.is_secret or not by_secret)
}

// Whether there's no reason to refuse a rule.
pub spec fn Catalog.allows(self, rule: Rule) -> Bool {
  @has_each_once(rule.settings) and match rule.condition {
    :check(_) => is_valid_sentence(rule.sentence)
    :required_when(value, _) => @is_optional(rule.settings[0])
      and @declarations.get(rule.settings[1].position) is some(trigger)
      and not trigger.is_secret
      and trigger.accepts(value)
    :exactly_one | :at_most_one => rule.settings.size >= 2
      and every setting in rule.settings { @is_optional(setting) }
  }
}

spec fn Catalog.has_each_once(self, settings: [AnySetting]) -> Bool {
  every at, setting in settings {
    @declared(setting) is not none
      and every earlier in 0..at { settings[earlier].position != setting.position }
  }
}

spec fn Catalog.is_optional(self, setting: AnySetting) -> Bool {
  @declarations.get(setting.position) is some(declaration) and declaration.if_absent is :optional
}
