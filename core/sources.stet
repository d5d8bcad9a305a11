// Where values come from.

import ./naming { Names }

// A named set of keys and values. It can't be printed, since any of its values may be a secret.
pub type Source {
  pub readonly name: Text,
  // A key has several values if it was repeated.
  values: Map<Text, List<Text>>,
  // Whether other programs' variables are mixed in. The schema that loads it tells its own from
  // those by its prefix.
  internal readonly is_environment: Bool = false,
}
  claim every _, given in @values { given.size > 0 }

// `name` is how reports refer to the source, as in "environment" or "shop.conf".
pub fn Source.new(name: Str, pairs: [(Text, Text)]) -> Source {
  claim result.name == name and not result.is_environment
  claim every key: Text {
    every value: Text { result.says(key, value) == pairs.has((key, value)) }
  }

  var values = Map<Text, List<Text>>()
  for (key, value) in pairs { values.get_or_insert(key, []).push(value) }
  Source { name, values }
}

// Keeps every variable, since which of them count isn't settled until loading.
pub fn environment(variables: [(Text, Text)]) -> Source {
  claim result.is_environment_of(variables)

  Source { ..Source.new("environment", variables), is_environment: true }
}

// Returns what a key has to begin with here to be the schema's, and not another program's. That's
// none outside an environment, and none if the schema's prefix can't tell the two apart.
fn Source.required_prefix(self, variable_prefix: Str?) -> Str? {
  prefix = try variable_prefix
  if @is_environment and not prefix.is_empty() { prefix } else { none }
}

// Returns the keys that a setting is read from in this source. In an environment, a key such as
// USER may be another program's variable by chance, so a current name needs the prefix.
internal fn Source.keys_for(self, names: Names, variable_prefix: Str?) -> List<Text> {
  claim every key: Text { result.has(key) == @reads(key, names, variable_prefix) }

  prefix = @required_prefix(variable_prefix) else return names.all()
  names.current().filter(key => key.starts_with(prefix)) + names.aliases
}

// Returns the names to offer in place of one of a setting's old names. Where a prefix is required,
// the key usually lacks it. Whoever renamed their variable to the key would silently lose its
// value, so only the variable is offered.
internal fn Source.replacements(self, names: Names, variable_prefix: Str?) -> List<Text> {
  if @required_prefix(variable_prefix) is not none and names.variable is some(variable) {
    [variable]
  } else {
    names.current()
  }
}

// Returns whether a key that no setting has should draw a warning. In an environment, it does only
// if the prefix shows that it was meant for this program.
internal fn Source.flags_unknown(self, key: Str, variable_prefix: Str?) -> Bool {
  not @is_environment
    or (@required_prefix(variable_prefix) is some(prefix) and key.starts_with(prefix))
}

// A source's name, and a key as that source wrote it.
pub data Origin { source: Text, key: Text }

// Returns each key once, in the order that they were given.
internal fn Source.keys(self) -> List<Text> {
  claim every key: Text { result.has(key) == @has_key(key) }

  @values.keys()
}

internal data Entry { key: Text, value: Text }

// Returns all that the source says under any of these keys.
internal fn Source.entries_for(self, keys: [Text]) -> List<Entry> {
  claim every entry: Entry {
    result.has(entry) == (keys.has(entry.key) and @says(entry.key, entry.value))
  }

  claim if result.first() is some(first) { @first_key(keys) == first.key }

  var entries = List<Entry>()
  for at, key in keys {
    invariant if entries.first() is some(first) {
      @first_key(keys) == first.key
    } else {
      every done in keys[..at] { not @has_key(done) }
    }

    values = @values.get(key) else continue
    for value in values { entries.push(Entry { key, value }) }
  }

  entries
}

pub spec fn Source.says(self, key: Text, value: Text) -> Bool {
  @values.get(key) is some(values) and values.has(value)
}

// An old name counts in any source. In an environment, a current one needs the schema's prefix,
// if it has one.
internal spec fn Source.reads(self, key: Text, names: Names, variable_prefix: Str?) -> Bool {
  names.aliases.has(key)
    or (names.has(key)
      and (if @is_environment and variable_prefix is some(prefix) { key.starts_with(prefix) }))
}

pub spec fn Source.has_key(self, key: Text) -> Bool {
  any value: Text { @says(key, value) }
}

pub spec fn Source.first_key(self, keys: [Text]) -> Text? {
  if keys.find_where(key => @has_key(key)) is some(at) { keys[at] } else { none }
}

// The first value that the source gives a setting, under any of its names.
internal spec fn Source.first_value(self, names: Names, variable_prefix: Str?) -> Text? {
  claim if result is some(value) {
    any key: Text { @reads(key, names, variable_prefix) and @says(key, value) }
  } else {
    every key: Text { not (@reads(key, names, variable_prefix) and @has_key(key)) }
  }

  entries = @values.entry_list()
  at = try entries.find_where(entry => @reads(entry.key, names, variable_prefix))
  try entries[at].value.first()
}

// Whether the source is an environment that has just these variables.
pub spec fn Source.is_environment_of(self, variables: [(Text, Text)]) -> Bool {
  @is_environment and every key: Text {
    every value: Text { @says(key, value) == variables.has((key, value)) }
  }
}
