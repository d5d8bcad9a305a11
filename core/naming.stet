// Works out a setting's full keys from where it's declared.

// The groups that a declaration is inside. Each prefix is empty or ends in a dot.
pub type Scope { prefix: Text = "", old_prefixes: List<Text> = [] }

pub fn Scope.top() -> Scope { Scope {} }

// Returns the scope of a group that's inside this one.
pub fn Scope.inner(self, name: Str, aliases: [Str]) -> Scope {
  Scope { prefix: "{@key(name)}.", old_prefixes: @old_keys(name, aliases).map(key => "{key}.") }
}

pub fn Scope.key(self, name: Str) -> Text { "{@prefix}{name}" }

// Returns every other combination of a prefix and a name, since a group and a setting in it may
// have been renamed at different times.
pub fn Scope.old_keys(self, name: Str, aliases: [Str]) -> List<Text> {
  var keys = aliases.map(alias => @key(alias))
  for prefix in @old_prefixes {
    keys.push("{prefix}{name}")
    for alias in aliases { keys.push("{prefix}{alias}") }
  }

  keys
}
