// README.md's promise "Secrets". The claims that are about one call are with that call:
//
// - A setting's problem holds no secret: `obeys_precedence`, which `Schema.load` claims of each.
// - A broken rule's problem holds only lines of the summary: `describes`, in the same way. No such
//   line depends on a secret: `line_ignores_secrets`, in core/summary.stet.
// - A warning holds no value: `is_due`, in core/specs/warnings.stet.
// - A refusal holds no default or value: `tells_only` and its siblings, in core/catalog.stet.
// - A follower is secret just if what it follows is: `followers_keep_secrets`, on `Catalog`.
// - No secret's default shows in the reference: `text_ignores_secrets`, in core/reference.stet.

part of proved

// The summary is the same whatever the secrets' values and defaults are, and whatever is given for
// unknown keys.
pub fn summary_keeps_secrets(
  one: Schema,
  one_sources: [Source],
  other: Schema,
  other_sources: [Source],
) -> Bool fails nothing {
  proved require specs.differ_only_in_secrets(one.inputs(one_sources), other.inputs(other_sources))
  claim result

  ones = one.load(one_sources) catch _ { return true }
  others = other.load(other_sources) catch _ { return true }
  proof summary.text_ignores_secrets(
    one.inputs(one_sources),
    ones.all_readings(),
    other.inputs(other_sources),
    others.all_readings(),
  )
  ones.summary() == others.summary()
}

// Declaring a secret with one default or another makes no difference to the reference.
pub fn reference_keeps_secrets(
  schema: Schema,
  key: Str,
  kind: Kind<Text>,
  description: Str,
  defaults: (Text, Text),
  aliases: [Str],
  moved_from: [Str],
) -> Bool fails nothing {
  claim result

  var one = copy schema, other = copy schema
  _ = one.add(key, kind, description, defaults.0, true, aliases, moved_from) catch _ { return true }
  _ = other.add(key, kind, description, defaults.1, true, aliases, moved_from) catch _ {
    return true
  }

  one.reference() == other.reference()
}

// A rule on a secret's value is always refused, so that value never gets into a sentence.
pub fn required_when_keeps_secrets(
  edit schema: Schema,
  required: Setting<Text?>,
  key: Str,
  kind: Kind<Int>,
  default: Str?,
  value: Str,
) -> Bool fails nothing {
  claim result

  secret = schema.add(key, kind, "", default, secret: true) catch _ { return true }
  schema.required_when(required, secret, value) catch _ { return true }
  false
}

// The same goes for a secret's follower, and for that one's follower.
pub fn required_when_keeps_followed_secrets(
  edit schema: Schema,
  required: Setting<Text?>,
  keys: (Text, Text, Text),
  kind: Kind<Int>,
  default: Str?,
  value: Str,
) -> Bool fails nothing {
  claim result

  secret = schema.add(keys.0, kinds.text(), "", default, secret: true) catch _ { return true }
  first = schema.add_following(keys.1, kind, "", secret) catch _ { return true }
  second = schema.add_following(keys.2, kind, "", first) catch _ { return true }
  schema.required_when(required, first, value) catch _ {
    schema.required_when(required, second, value) catch _ { return true }
  }

  false
}
