// Works out a setting's full keys from where it's declared.

// The groups that a declaration is inside. Each prefix is empty or ends in a dot.
pub type Scope { prefix: Text = "", old_prefixes: List<Text> = [] }

pub fn Scope.top() -> Scope { Scope {} }

// Returns the scope of a group that's inside this one.
pub fn Scope.inner(self, name: Str, aliases: [Str]) -> Scope {
  Scope { prefix: "{@key(name)}.", old_prefixes: @old_keys(name, aliases).map(key => "{key}.") }
}

pub fn Scope.key(self, name: Str) -> Text { "{@prefix}{name}" }

// Returns every other combination of a prefix and a name, since a group and a setting in it may
// have been renamed at different times.
pub fn Scope.old_keys(self, name: Str, aliases: [Str]) -> List<Text> {
  var keys = aliases.map(alias => @key(alias))
  for prefix in @old_prefixes {
    keys.push("{prefix}{name}")
    for alias in aliases { keys.push("{prefix}{alias}") }
  }

  keys
}

// All that one setting can be called.
pub data Names {
  key: Text,
  // The key as an environment variable, if that's read too and is spelled differently.
  variable: Text?,
  // Old keys and their variables, which still work but draw a warning.
  aliases: List<Text>,
}

pub fn Names.new(key: Str, old_keys: [Text], variable_prefix: Str?) -> Names {
  var aliases = Set.of(old_keys)
  prefix = variable_prefix else return Names { key, variable: none, aliases: aliases.keys() }
  variable = variable_name(prefix, key)
  for old_key in old_keys {
    old_variable = variable_name(prefix, old_key)
    if old_variable != key { aliases.add(old_variable) }
  }

  if variable == key {
    return Names { key, variable: none, aliases: aliases.keys() }
  }

  // Renaming db_host to db.host leaves its variable as it was, so that isn't deprecated.
  aliases.retain(alias => alias != variable)
  Names { key, variable, aliases: aliases.keys() }
}

pub spec fn Names.has(self, key: Text) -> Bool {
  key == @key or @variable == key or @aliases.has(key)
}

// Returns every key that the setting is read from.
pub fn Names.all(self) -> List<Text> {
  claim every key: Text { result.has(key) == @has(key) }

  if @variable is some(variable) { [@key, variable] + @aliases } else { [@key] + @aliases }
}

// Punctuation becomes an underscore, since a shell allows no other in a variable's name.
fn variable_name(prefix: Str, key: Str) -> Text {
  var name: Text = prefix
  for c in key.upper_ascii().chars {
    name.push_char(if c is 'A'..='Z' | '0'..='9' or Int(c) > 0x7f { c } else { '_' })
  }

  name
}
