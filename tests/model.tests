// Compares the package with a plain reading of the spec. There are few keys and values, so that
// declarations often collide and sources often overlap.

import knobs { Schema, Setting, Source }
import knobs/kinds
import ./helpers { load_error }

type Name = a | b | c | d

table Value | written: Str | number: Int? {
  one       | "1"          | 1
  two       | "2"          | 2
  bad       | "x"          | none
  empty     | ""           | none
}

data Draft { name: Name, alias: Name?, is_grouped: Bool, default: Value?, is_secret: Bool }
data Line { name: Name, is_grouped: Bool, is_variable: Bool, value: Value }

fn spelled(name: Name, is_grouped: Bool, is_variable: Bool) -> Text {
  if is_variable {
    "X_{if is_grouped { "G_" } else { "" }}{name.name.upper_ascii()}"
  } else {
    "{if is_grouped { "g." } else { "" }}{name.name}"
  }
}

fn Line.key(self) -> Text { spelled(@name, @is_grouped, @is_variable) }

fn Draft.has(self, name: Name, is_grouped: Bool) -> Bool {
  is_grouped == @is_grouped and (name == @name or name == @alias)
}

fn Draft.is_refused(self, earlier: [Draft]) -> Bool {
  @alias == @name
    or (@default is some(value) and value.number is none)
    or earlier.any(other => Name.all.any(name => {
      other.has(name, @is_grouped) and @has(name, @is_grouped)
    }))
}

// Returns none if the setting has a problem.
fn Draft.value(self, sources: [List<Line>]) -> Int? {
  for lines in sources {
    mentions = lines.filter(line => @has(line.name, line.is_grouped))
    first = mentions.first() else continue
    return if mentions.all(line => line.value == first.value) { first.value.number } else { none }
  }

  (try @default).number
}

fn declare(edit schema: Schema, draft: Draft) -> Setting<Int> {
  if draft.is_grouped {
    return schema.group("g", (edit g) => declare(edit g, Draft { ..draft, is_grouped: false }))
  }

  var aliases = List<Str>()
  if draft.alias is some(alias) { aliases.push(alias.name) }
  schema.add(draft.name.name, kinds.integer(), "", draft.default?.written, draft.is_secret, aliases)
}

// Each warning is its source, its key and whether that's unknown.
fn expected_warnings(drafts: [Draft], sources: [List<Line>]) -> List<(Text, Text, Bool)> {
  var warnings = List<(Text, Text, Bool)>()
  for rank, lines in sources {
    for line in lines {
      owner = drafts.first_where(draft => draft.has(line.name, line.is_grouped))
      if owner?.name != line.name { warnings.push_unique(("{rank}", line.key(), owner is none)) }
    }
  }

  warnings
}

fn flattened(warning: knobs.Warning) -> (Text, Text, Bool) {
  match warning {
    :unknown_key(origin) => (origin.source, origin.key, true)
    :deprecated_key(origin, _, _) => (origin.source, origin.key, false)
  }
}

fn setting_of(problem: knobs.Problem) -> Text {
  match problem {
    :missing(setting, _) | :malformed(setting, _, _, _) | :conflict(setting, _, _) => setting
  }
}

test "it agrees with a plain model" (drafts: List<Draft>, written: List<List<Line>>) {
  var schema = Schema.new("X_"), accepted = List<Draft>(), settings = List<Setting<Int>>()
  for draft in drafts {
    setting = declare(edit schema, draft) catch _ {
      expect draft.is_refused(accepted)
      continue
    }

    expect not draft.is_refused(accepted)
    accepted.push(draft)
    settings.push(setting)
  }

  sources = List.filled_by(written.size, rank => {
    Source("{rank}", written[rank].map(line => (line.key(), "{line.value.written}")))
  })

  broken = accepted.filter(draft => draft.value(written) is none)
  if load_error(schema, sources) is some(error) {
    expect not broken.is_empty()
    expect error.problems.map(setting_of) == broken.map(d => spelled(d.name, d.is_grouped, false))
    expect error.warnings.map(flattened) == expected_warnings(accepted, written)
  } else {
    values = schema.load(sources)
    for at, draft in accepted { expect values.get(settings[at]) == draft.value(written) }
    expect values.warnings.map(flattened) == expected_warnings(accepted, written)
  }
}

test "the reference has just the keys that aren't unknown" (drafts: List<Draft>) {
  var schema = Schema.new("X_")
  for draft in drafts {
    _ = declare(edit schema, draft) catch _ { continue }
  }

  words = schema.reference().replace(",", " ").words().map(word => "{word}")
  for name in Name.all {
    for (is_grouped, is_variable) in [(false, false), (false, true), (true, false), (true, true)] {
      key = spelled(name, is_grouped, is_variable)
      probe = [Source("probe", [(key, "1")])]
      warnings = load_error(schema, probe)?.warnings else schema.load(probe).warnings
      expect words.has(key) == not warnings.any(warning => warning is :unknown_key(_))
    }
  }
}
