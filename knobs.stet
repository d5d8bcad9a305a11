// Typed, self-documenting settings.

pub module

must only panic explicitly

import ./core/catalog { Absence, Catalog, Declaration }
import ./kinds { Kind }

pub type Refusal = catalog.Refusal

// A program's declared settings.
pub type Schema { catalog: Catalog }

// Stands for one declared setting, whose value is a T.
pub type Setting<T: Owned> { pub readonly key: Text, position: Size }

pub fn Schema.new() -> Schema { Schema { catalog: Catalog.new() } }

// Declares a setting that always has a value. With no default, some source has to give it one. A
// default is written as a source would write it.
pub fn Schema.add<T: Owned>(
  edit self,
  key: Str,
  kind: Kind<T>,
  description: Str,
  default: Str? = none,
) -> Setting<T> fails Refusal {
  if_absent: Absence = if default is some(text) { :default(text) } else { :required }
  Setting { key, position: @declare(key, kind, description, if_absent) }
}

// Declares a setting whose value is none if no source mentions it.
pub fn Schema.add_optional<T: Owned>(
  edit self,
  key: Str,
  kind: Kind<T>,
  description: Str,
) -> Setting<T?> fails Refusal {
  Setting { key, position: @declare(key, kind, description, :optional) }
}

fn Schema.declare<T: Owned>(
  edit self,
  key: Str,
  kind: Kind<T>,
  description: Str,
  if_absent: Absence,
) -> Size {
  @catalog.add(Declaration {
    key,
    description,
    expected: kind.expected,
    accepts: accepts(_, kind),
    if_absent,
  })
}

fn accepts<T: Owned>(written: Str, kind: Kind<T>) -> Bool { kind.parse(written) is not none }
