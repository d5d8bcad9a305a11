// Typed, self-documenting settings.

pub module

must only panic explicitly

import ./core/catalog { Absence, Catalog, Declaration }
import ./core/loading { Loaded, Reading }
import ./core/reports
import ./core/sources
import ./kinds { Kind }

pub type Source = sources.Source
pub type Origin = sources.Origin
pub type Refusal = catalog.Refusal
pub type Problem = reports.Problem
pub type Warning = reports.Warning
pub type LoadError = reports.LoadError

// A program's declared settings.
pub type Schema { catalog: Catalog }

// Stands for one declared setting, whose value is a T.
pub type Setting<T: Owned> {
  pub readonly key: Text,
  position: Size,
  expected: Text,
  // Makes the value from the text that decided it. That's none if the setting was left unset.
  reader: fn(Str?) -> T?,
}

// What was loaded. Every setting in it has a valid value.
pub type Values { catalog: Catalog, readings: List<Reading>, pub readonly warnings: List<Warning> }
  where readings.size == catalog.declarations.size

pub fn Schema.new() -> Schema { Schema { catalog: Catalog.new() } }

// Declares a setting that always has a value. With no default, some source has to give it one. A
// default is written as a source would write it. `aliases` are old keys, which draw a warning.
pub fn Schema.add<T: Owned>(
  edit self,
  key: Str,
  kind: Kind<T>,
  description: Str,
  default: Str? = none,
  aliases: [Str] = [],
) -> Setting<T> fails Refusal {
  if_absent: Absence = if default is some(text) { :default(text) } else { :required }
  position = @declare(key, kind, description, if_absent, aliases)
  Setting { key, position, expected: kind.expected, reader: read_present(_, kind) }
}

// Declares a setting whose value is none if no source mentions it.
pub fn Schema.add_optional<T: Owned>(
  edit self,
  key: Str,
  kind: Kind<T>,
  description: Str,
  aliases: [Str] = [],
) -> Setting<T?> fails Refusal {
  position = @declare(key, kind, description, :optional, aliases)
  Setting { key, position, expected: kind.expected, reader: read_optional(_, kind) }
}

fn Schema.declare<T: Owned>(
  edit self,
  key: Str,
  kind: Kind<T>,
  description: Str,
  if_absent: Absence,
  aliases: [Str],
) -> Size {
  @catalog.add(Declaration {
    key,
    aliases: Set.of(aliases.map(alias => "{alias}")).keys(),
    description,
    expected: kind.expected,
    accepts: accepts(_, kind),
    if_absent,
  })
}

fn accepts<T: Owned>(written: Str, kind: Kind<T>) -> Bool { kind.parse(written) is not none }

fn read_present<T: Owned>(written: Str?, kind: Kind<T>) -> T? { kind.parse(try written) }

fn read_optional<T: Owned>(written: Str?, kind: Kind<T>) -> T?? {
  if written is some(text) { some(some(try kind.parse(text))) } else { some(none) }
}

// Reads every setting from the sources, which are ranked highest first.
pub fn Schema.load(self, ranked: [Source]) -> Values fails LoadError {
  Loaded { readings, warnings } = loading.load(@catalog, ranked)
  Values { catalog: @catalog, readings, warnings }
}

// Returns whether the schema that was loaded had declared this setting by then.
pub fn Values.has<T: Owned>(self, setting: Setting<T>) -> Bool {
  @catalog.declarations.get(setting.position) is some(declaration)
    and declaration.key == setting.key
    and declaration.expected == setting.expected
}

// Returns a setting's value. Each call parses it again, so keep the result if it's used often.
pub fn Values.get<T: Owned>(self, setting: Setting<T>) -> T {
  require @has(setting)

  setting.reader(@readings[setting.position].written())
    else panic("the setting belongs to another schema")
}
