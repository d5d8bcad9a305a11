// Typed, self-documenting settings. Declare each one in a Schema, which then both loads it from
// ranked sources of text and documents it. The types that a setting can have are in knobs/kinds.

pub module

must only panic explicitly

import ./core/catalog { Absence, Catalog, Declaration }
import ./core/checks { Reader }
import ./core/identity
import ./core/listing
import ./core/loading { Loaded, Reading }
import ./core/naming { Names, Scope }
import ./core/reference
import ./core/reports
import ./core/rulebook { Rule }
import ./core/sources
import ./core/specs { Inputs }
import ./core/summary
import ./kinds { Kind }

pub type Source = sources.Source
pub type Origin = sources.Origin
pub type AnySetting = identity.AnySetting
pub type Refusal = catalog.Refusal
pub type Problem = reports.Problem
pub type Warning = reports.Warning
pub type LoadError = reports.LoadError

// A program's declared settings, and the rules across them.
pub type Schema { catalog: Catalog, scope: Scope }
  // These two claims leave out `add_following` and the typed rules, since a proof can't read them
  // in a program that doesn't call them. `follower_is_only_added` and `rule_is_only_added` say that
  // those keep the scope and the prefix too.
  //
  // No call leaves the schema inside a group, even if it fails.
  claim every method except [add_following, check, check2, check3, check4, required_when] {
    identical(@scope, old @scope)
  }

  // The prefix never changes, unless a group's function replaces the whole schema.
  claim every method except [group, add_following, check, check2, check3, check4, required_when] {
    @catalog.variable_prefix == old @catalog.variable_prefix
  }

// Stands for one declared setting, whose value is a T.
pub type Setting<T: Owned> {
  // The full key, with the prefixes of its groups. It's here for callers to read.
  pub readonly key: Text,
  identity: AnySetting,
  reader: Reader<T>,
}
  claim @key == @identity.key

// Returns the setting without its type, so that it can go in a list with settings of other types.
pub fn Setting.untyped(self) -> AnySetting { @identity }

fn Setting.position(self) -> Size { identity.position_of(@identity) }

// What was loaded. Every setting in it has a valid value.
pub type Values { catalog: Catalog, readings: List<Reading>, pub readonly warnings: List<Warning> }
  where readings.size == catalog.declarations.size
  claim loading.all_suit(@readings, @catalog.declarations)

// With a `variable_prefix` such as "SHOP_", the key db.host can also be written SHOP_DB_HOST.
pub fn Schema.new(variable_prefix: Str? = none) -> Schema {
  claim result.catalog.declarations.is_empty() and identical(result.scope, Scope.top())
  claim result.catalog.rules.is_empty() and result.catalog.variable_prefix == variable_prefix

  Schema { catalog: Catalog.new(variable_prefix), scope: Scope.top() }
}

// Declares a setting that always has a value. With no default, some source has to give it one. A
// default is written as a source would write it. No report shows a `secret` setting's value.
//
// Old keys still work, and draw a warning. `aliases` are the setting's old names within its group,
// and `moved_from` are old keys in full, for a setting that was somewhere else.
pub fn Schema.add<T: Owned>(
  edit self,
  key: Str,
  kind: Kind<T>,
  description: Str,
  default: Str? = none,
  secret: Bool = false,
  aliases: [Str] = [],
  moved_from: [Str] = [],
) -> Setting<T> fails Refusal {
  spec names = (old self).names(key, aliases, moved_from)

  claim succeeds
    == ((old @catalog).has_room_for(names)
      and (if default is some(text) { kind.parse(text) is not none } else { true }))
  claim if fails Refusal(refusal) {
    identical(self, old self) and catalog.tells_only(refusal, names, kind.wording(secret), @catalog)
  }

  claim if succeeds {
    @has_added(old self, result.position()) and @declares(result)
  }

  claim if succeeds {
    @catalog.declarations.get(result.position()) is some(added)
      and is_as_declared(added, names, kind, description, secret)
      and (if default is some(text) {
        added.if_absent is :default(kept) and kept == text
      } else {
        added.if_absent is :required
      })
  }

  // The value is what the kind makes of the text, exactly as that was written.
  claim if succeeds {
    every text: Text { identical(result.reader(some(text)), kind.parse(text)) }
  }

  if_absent: Absence = if default is some(text) { :default(text) } else { :required }
  @declare(key, kind, description, if_absent, secret, aliases, moved_from, read_present(_, kind))
}

// Declares a setting whose value is none if no source mentions it.
pub fn Schema.add_optional<T: Owned>(
  edit self,
  key: Str,
  kind: Kind<T>,
  description: Str,
  secret: Bool = false,
  aliases: [Str] = [],
  moved_from: [Str] = [],
) -> Setting<T?> fails Refusal {
  spec names = (old self).names(key, aliases, moved_from)

  claim succeeds == (old @catalog).has_room_for(names)
  claim if fails Refusal(refusal) {
    identical(self, old self) and catalog.tells_only(refusal, names, kind.wording(secret), @catalog)
  }

  claim if succeeds {
    @has_added(old self, result.position()) and @declares(result)
  }

  claim if succeeds {
    @catalog.declarations.get(result.position()) is some(added)
      and is_as_declared(added, names, kind, description, secret)
      and added.if_absent is :optional
  }

  claim if succeeds { result.reader(none) is some(none) }
  claim if succeeds {
    every text: Text {
      if kind.parse(text) is some(value) { identical(result.reader(some(text)), some(some(value))) }
    }
  }

  @declare(key, kind, description, :optional, secret, aliases, moved_from, read_optional(_, kind))
}

// Declares a setting whose default is the text that decided an `other`, which can't be optional. It
// reads that text by its own kind, so their types can differ. If `other` is a secret then so is
// this, whatever `secret` says. If it isn't, a secret is refused, since reports would give it away.
pub fn Schema.add_following<T: Owned, U: Owned>(
  edit self,
  key: Str,
  kind: Kind<T>,
  description: Str,
  other: Setting<U>,
  secret: Bool = false,
  aliases: [Str] = [],
  moved_from: [Str] = [],
) -> Setting<T> fails Refusal {
  if_absent: Absence = :same_as(other.untyped())
  @declare(key, kind, description, if_absent, secret, aliases, moved_from, read_present(_, kind))
}

// Calls `declare`, and puts `prefix` and a dot before the key of each setting that it adds. Groups
// can nest. `aliases` are the group's old names.
//
// If `declare` fails, the settings and rules that it had already added stay declared.
pub fn Schema.group<R: Owned, E>(
  edit self,
  prefix: Str,
  declare: fn(edit Schema) -> R fails E,
  aliases: [Str] = [],
) -> R fails E {
  outer = @scope
  @scope = outer.inner(prefix, aliases)
  declared = declare(edit self) catch failure {
    @scope = outer
    fail failure
  }

  @scope = outer
  declared
}

fn Schema.declare<T: Owned, Value: Owned>(
  edit self,
  key: Str,
  kind: Kind<T>,
  description: Str,
  if_absent: Absence,
  secret: Bool,
  aliases: [Str],
  moved_from: [Str],
  take reader: Reader<Value>,
) -> Setting<Value> {
  is_secret = secret or (if_absent is :same_as(other) and @catalog.has_secret(other))
  added = @catalog.add(Declaration {
    names: @names(key, aliases, moved_from),
    description,
    expected: kind.wording(is_secret),
    accepts: accepts(_, kind),
    if_absent,
    is_secret,
  })

  Setting { key: added.key, identity: added, reader }
}

// Returns all that a setting would be called if it were declared now.
internal fn Schema.names(self, key: Str, aliases: [Str], moved_from: [Str]) -> Names {
  claim result.key == @scope.key(key)
  claim result.has_variable(@catalog.variable_prefix)
  claim every name: Text {
    result.aliases.has(name)
      == (result.variable != name and any old_key: Text {
        (@scope.is_old_key(old_key, key, aliases) or moved_from.has(old_key))
          and (name == old_key
            or (name != result.key
              and @catalog.variable_prefix is some(prefix)
              and name == naming.variable_of(prefix, old_key)))
      })
  }

  old_keys = @scope.old_keys(key, aliases) + moved_from.map(old_key => "{old_key}")
  Names.new(@scope.key(key), old_keys, @catalog.variable_prefix)
}

fn accepts<T: Owned>(written: Str, kind: Kind<T>) -> Bool { kind.parse(written) is not none }

fn read_present<T: Owned>(written: Str?, kind: Kind<T>) -> T? { kind.parse(try written) }

fn read_optional<T: Owned>(written: Str?, kind: Kind<T>) -> T?? {
  if written is some(text) { some(some(try kind.parse(text))) } else { some(none) }
}

// Declares that `test` must say yes to a setting's value. Reports give the `sentence` as the rule,
// so it's public. `check2`, `check3` and `check4` do the same for more settings.
pub fn Schema.check<A: Owned>(edit self, sentence: Str, a: Setting<A>, take test: fn(A) -> Bool)
    fails Refusal {
  @catalog.add_rule(rulebook.check(sentence, [a.untyped()], :one(checks.passes(_, a.reader, test))))
}

pub fn Schema.check2<A: Owned, B: Owned>(
  edit self,
  sentence: Str,
  a: Setting<A>,
  b: Setting<B>,
  take test: fn(A, B) -> Bool,
) fails Refusal {
  @catalog.add_rule(
    rulebook.check(
      sentence,
      [a.untyped(), b.untyped()],
      :two(checks.passes2(_, _, a.reader, b.reader, test)),
    )
  )
}

pub fn Schema.check3<A: Owned, B: Owned, C: Owned>(
  edit self,
  sentence: Str,
  a: Setting<A>,
  b: Setting<B>,
  c: Setting<C>,
  take test: fn(A, B, C) -> Bool,
) fails Refusal {
  @catalog.add_rule(
    rulebook.check(
      sentence,
      [a.untyped(), b.untyped(), c.untyped()],
      :three(checks.passes3(_, _, _, a.reader, b.reader, c.reader, test)),
    )
  )
}

pub fn Schema.check4<A: Owned, B: Owned, C: Owned, D: Owned>(
  edit self,
  sentence: Str,
  a: Setting<A>,
  b: Setting<B>,
  c: Setting<C>,
  d: Setting<D>,
  take test: fn(A, B, C, D) -> Bool,
) fails Refusal {
  @catalog.add_rule(
    rulebook.check(
      sentence,
      [a.untyped(), b.untyped(), c.untyped(), d.untyped()],
      :four(checks.passes4(_, _, _, _, a.reader, b.reader, c.reader, d.reader, test)),
    )
  )
}

// Declares that sources must set an optional setting when `trigger` has the given value. That's
// written as a source would write it, and reports show it, so `trigger` can't be a secret.
pub fn Schema.required_when<A: Owned, B: Owned + Equal>(
  edit self,
  required: Setting<A?>,
  trigger: Setting<B>,
  value: Str,
) fails Refusal {
  @catalog.add_rule(
    rulebook.required_when(
      required.untyped(),
      trigger.untyped(),
      value,
      checks.differs(_, value, trigger.reader),
    )
  )
}

// Declares that sources must set exactly one of two or more optional settings.
pub fn Schema.exactly_one(edit self, settings: [AnySetting]) fails Refusal {
  @catalog.add_rule(rulebook.exactly_one(settings))
}

// Declares that sources may set at most one of two or more optional settings.
pub fn Schema.at_most_one(edit self, settings: [AnySetting]) fails Refusal {
  @catalog.add_rule(rulebook.at_most_one(settings))
}

// Documents every setting, with each key that it can be read from and each rule that names it.
// Secret defaults are left out.
pub fn Schema.reference(self) -> Text {
  claim every declaration in @catalog.declarations {
    every key: Text {
      if declaration.names.has(key) { listing.is_listed(key, result) }
    }
  }

  reference.text(@catalog)
}

// Makes a source from the names and values of a process's environment, which any schema can load.
// Most of those belong to other programs, so a schema reads only its old names and the ones that
// begin with its own variable prefix. With no prefix it reads any, and can't warn of unknown keys.
pub fn Schema.environment(self, variables: [(Text, Text)]) -> Source {
  claim result.is_environment_of(variables)

  sources.environment(variables)
}

// Reads every setting from the sources, which are ranked highest first, and judges the rules.
pub fn Schema.load(self, ranked: [Source]) -> Values fails LoadError {
  spec declarations = @catalog.declarations
  spec inputs = @inputs(ranked)

  claim fails
    == ((any declaration in declarations { inputs.has_problem(declaration) })
      or any rule in @catalog.rules { inputs.is_broken(rule) })
  claim if succeeds { identical(result.catalog, @catalog) }
  claim if succeeds { inputs.are_right_readings(result.readings) }

  claim if succeeds {
    every at, reading in result.readings {
      reading.written() == inputs.decided_text(declarations[at])
    }
  }

  claim if succeeds { inputs.followers_agree(result.readings) }
  claim if fails LoadError(error) { inputs.is_full_report(error.problems, @catalog.rules) }
  claim if succeeds { inputs.are_all_warnings(result.warnings) }

  claim if fails LoadError(error) { inputs.are_all_warnings(error.warnings) }

  Loaded { readings, warnings } = loading.load(@catalog, ranked)

  // Without this test, each importer would have to prove that it holds. See test/guards.sh.
  if readings.size != @catalog.declarations.size { panic("each setting has been read") }
  Values { catalog: @catalog, readings, warnings }
}

// Returns whether `get` has a value for this setting. It does for each one that the loaded schema
// had declared by then. One from another schema counts only if it has the same key, kind and
// position, and can read what was loaded.
pub fn Values.has<T: Owned>(self, setting: Setting<T>) -> Bool {
  claim if setting.is_in(@catalog) { result }
  claim if result { @catalog.declared(setting.identity) is not none }

  @find(setting) is not none
}

// Returns a setting's value. Each call parses it again, so keep the result if it's used often.
pub fn Values.get<T: Owned>(self, setting: Setting<T>) -> T {
  claim @readings.get(setting.position()) is some(reading)
    and identical(setting.reader(reading.written()), some(result))

  @find(setting) else panic("the setting wasn't in the schema that was loaded")
}

fn Values.find<T: Owned>(self, setting: Setting<T>) -> T? {
  if not @catalog.has(setting.identity) { return none }
  setting.reader(@readings[setting.position()].written())
}

// Returns a line for each setting, with its value and where that came from. Secrets are left out.
pub fn Values.summary(self) -> Text { summary.text(@catalog.declarations, @readings) }

// The claims above are written in these terms, which are never compiled.

// Whether the schema has what `before` had, and then one more setting, at `position`.
spec fn Schema.has_added(self, before: Schema, position: Size) -> Bool {
  position == before.catalog.declarations.size
    and @catalog.declarations.size == position + 1
    and identical(@catalog.declarations[..position], before.catalog.declarations[..])
    and identical(@catalog.rules, before.catalog.rules)
    and @catalog.variable_prefix == before.catalog.variable_prefix
}

internal spec fn is_as_declared<T: Owned>(
  declaration: Declaration,
  names: Names,
  kind: Kind<T>,
  description: Str,
  is_secret: Bool,
) -> Bool {
  declaration.names == names
    and declaration.is_secret == is_secret
    and declaration.description == description
    and declaration.expected == kind.wording(is_secret)
    and every text: Text { declaration.accepts(text) == (kind.parse(text) is not none) }
}

internal spec fn Schema.inputs(self, ranked: [Source]) -> Inputs {
  specs.inputs_of(@catalog, ranked)
}

internal spec fn Schema.current_scope(self) -> Scope { @scope }

internal spec fn Schema.current_catalog(self) -> Catalog { @catalog }

// Whether the schema is as `before` was, but for `setting` at the end.
internal spec fn Schema.has_added_setting<T: Owned>(
  self,
  before: Schema,
  setting: Setting<T>,
) -> Bool {
  identical(self, Schema { ..before, catalog: @catalog }) and @has_added(before, setting.position())
}

// What a setting's value is if this text decides it.
internal spec fn Setting.value_of(self, text: Text) -> T? { @reader(some(text)) }

internal spec fn Schema.declarations(self) -> [Declaration] { @catalog.declarations }

internal spec fn Schema.all_rules(self) -> [Rule] { @catalog.rules }

// Whether the schema is as `before` was, but for one more rule at the end.
internal spec fn Schema.has_added_rule(self, before: Schema) -> Bool {
  identical(self, Schema { ..before, catalog: @catalog })
    and @catalog.variable_prefix == before.catalog.variable_prefix
    and identical(@catalog.declarations, before.catalog.declarations)
    and @catalog.rules.size == before.catalog.rules.size + 1
    and identical(@catalog.rules[..before.catalog.rules.size], before.catalog.rules[..])
}

internal spec fn Values.all_readings(self) -> [Reading] { @readings }

internal spec fn Values.text_of<T: Owned>(self, setting: Setting<T>) -> Str? {
  (try @readings.get(setting.position())).written()
}

// Whether a setting is one of this schema's.
internal spec fn Schema.declares<T: Owned>(self, setting: Setting<T>) -> Bool {
  setting.is_in(@catalog)
}

// Whether a setting matches its declaration, and can make a value of all that loading lets through.
spec fn Setting.is_in(self, catalog: Catalog) -> Bool {
  catalog.declared(@identity) is some(declaration)
    and (declaration.if_absent is not :optional or @reader(none) is not none)
    and every text: Text {
      if declaration.accepts(text) { @reader(some(text)) is not none }
    }
}
