// Works out a setting's full keys from where it's declared.

// The groups that a declaration is inside. A path is their names with a dot after each, such as
// "db.pool.", so it's empty outside any group.
pub type Scope { path: Text = "", old_paths: List<Text> = [] }

pub fn Scope.top() -> Scope {
  claim result.path == "" and result.old_paths.is_empty()

  Scope {}
}

// Returns the scope of a group that's inside this one.
pub fn Scope.inner(self, name: Str, aliases: [Str]) -> Scope {
  claim result.path == @path + name + "."

  // Each of the group's old keys is an old path, so this holds however deep the groups go.
  claim every path: Text {
    result.old_paths.has(path)
      == any key: Text { @is_old_key(key, name, aliases) and path == key + "." }
  }

  Scope { path: "{@key(name)}.", old_paths: @old_keys(name, aliases).map(key => "{key}.") }
}

pub fn Scope.key(self, name: Str) -> Text {
  claim result == @path + name

  "{@path}{name}"
}

// Returns every other combination of a path and a name, since a group and a setting in it may
// have been renamed at different times.
pub fn Scope.old_keys(self, name: Str, aliases: [Str]) -> List<Text> {
  claim every key: Text { result.has(key) == @is_old_key(key, name, aliases) }

  var keys = aliases.map(alias => @key(alias))
  for path in @old_paths { keys.append(keys_under(path, name, aliases)) }
  keys
}

fn keys_under(path: Str, name: Str, aliases: [Str]) -> List<Text> {
  claim every key: Text { result.has(key) == is_under(path, key, name, aliases) }

  ["{path}{name}"] + aliases.map(alias => "{path}{alias}")
}

pub spec fn Scope.has_path(self, path: Text) -> Bool { path == @path or @old_paths.has(path) }

// Any of a scope's paths goes with any name of a setting or a group that's in it.
pub proof fn any_mix_is_a_key(scope: Scope, path: Text, name: Str, aliases: [Str], used: Text) {
  require scope.has_path(path), used == name or aliases.has(used)

  claim path + used == scope.key(name) or scope.is_old_key(path + used, name, aliases)
}

// An old key has an old path, an old name, or both.
pub spec fn Scope.is_old_key(self, key: [u8], name: Str, aliases: [Str]) -> Bool {
  (any alias in aliases { key == @path + alias })
    or any path in @old_paths { is_under(path, key, name, aliases) }
}

spec fn is_under(path: [u8], key: [u8], name: Str, aliases: [Str]) -> Bool {
  key == path + name or any alias in aliases { key == path + alias }
}

// All that one setting can be called.
pub data Names {
  key: Text,
  // The key as an environment variable, if that's read too and is spelled differently.
  variable: Text?,
  // Old keys and their variables, which still work but draw a warning.
  aliases: List<Text>,
}

pub fn Names.new(key: Str, old_keys: [Text], variable_prefix: Str?) -> Names {
  claim result.key == key and result.has_variable(variable_prefix)

  // The aliases are the old keys and their variables, apart from what's still current. An old key
  // that's the key itself stays, so that the catalog can refuse it.
  claim every name: Text {
    result.aliases.has(name)
      == (result.variable != name
        and (old_keys.has(name)
          or (name != key
            and variable_prefix is some(prefix)
            and any old_key in old_keys { name == variable_of(prefix, old_key) })))
  }

  var aliases = Set.of(old_keys)
  prefix = variable_prefix else return Names { key, variable: none, aliases: aliases.keys() }

  variable = variable_name(prefix, key)
  for at, old_key in old_keys {
    invariant every name: Text {
      aliases.has(name)
        == (old_keys.has(name)
          or (name != key and any done in old_keys[..at] { name == variable_of(prefix, done) }))
    }

    old_variable = variable_name(prefix, old_key)
    if old_variable != key { aliases.add(old_variable) }
  }

  if variable == key {
    return Names { key, variable: none, aliases: aliases.keys() }
  }

  // Renaming db_host to db.host leaves its variable as it was, so that isn't deprecated.
  aliases.retain(alias => alias != variable)
  Names { key, variable, aliases: aliases.keys() }
}

// Whether the variable is the key's. There's none without a prefix, or if it would be the key
// itself.
pub spec fn Names.has_variable(self, variable_prefix: Str?) -> Bool {
  if variable_prefix is some(prefix) and variable_of(prefix, @key) != @key {
    @variable is some(variable) and variable == variable_of(prefix, @key)
  } else {
    @variable is none
  }
}

pub spec fn Names.has(self, key: Text) -> Bool {
  key == @key or @variable == key or @aliases.has(key)
}

// Returns every key that the setting is read from.
pub fn Names.all(self) -> List<Text> {
  claim every key: Text { result.has(key) == @has(key) }

  @current() + @aliases
}

// Returns the keys that draw no warning.
pub fn Names.current(self) -> List<Text> {
  if @variable is some(variable) { [@key, variable] } else { [@key] }
}

// Punctuation becomes an underscore, since a shell allows no other in a variable's name.
fn variable_name(prefix: Str, key: Str) -> Text {
  claim result == variable_of(prefix, key)

  var name: Text = prefix
  for c in key.upper_ascii().chars {
    invariant variable_of(name, _rest) == variable_of(prefix, key)
    invariant every byte in _rest.bytes { not 'a' <= byte <= 'z' }

    name.push_char(if c is 'A'..='Z' | '0'..='9' or Int(c) > 0x7f { c } else { '_' })
  }

  name
}

// The prefix, and then the key in upper case with _ for each other ASCII mark.
pub spec fn variable_of(prefix: [u8], key: [u8]) -> [u8] {
  prefix + key.map(byte => in_variable(byte))
}

spec fn in_variable(byte: u8) -> u8 {
  if 'a' <= byte <= 'z' {
    byte - 32
  } else if 'A' <= byte <= 'Z' or '0' <= byte <= '9' or byte >= 0x80 {
    byte
  } else {
    '_'
  }
}
