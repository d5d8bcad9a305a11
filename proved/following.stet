// README.md's promise "Following". `Schema.load` also claims `followers_agree`, for any schema.

part of proved

// `add_following` keeps what it's given, but makes a secret's follower secret, and adds nothing
// else. It refuses only for the setting's names, or if the other is optional or isn't this
// schema's, or if a secret would follow a public setting. A refusal changes nothing.
pub fn follower_is_only_added(
  edit schema: Schema,
  key: Str,
  kind: Kind<Int>,
  description: Str,
  other: Setting<Text>,
  secret: Bool,
  aliases: [Str],
  moved_from: [Str],
) -> Setting<Int> fails Refusal {
  spec before = (old schema).current_catalog()
  spec names = (old schema).names(key, aliases, moved_from)
  spec is_secret = secret or before.has_secret(other.untyped())

  claim succeeds == (before.has_room_for(names) and before.can_be_followed(other.untyped(), secret))
  claim if fails Refusal(refusal) {
    identical(schema, old schema)
      and (catalog.tells_only(refusal, names, kind.wording(is_secret), before)
        or catalog.tells_only_of_following(refusal, names, other.untyped()))
  }

  claim if succeeds {
    schema.has_added_setting(old schema, result) and schema.declares(result)
  }

  claim if succeeds {
    schema.declarations().last() is some(added)
      and knobs.is_as_declared(added, names, kind, description, is_secret)
      and added.if_absent == :same_as(other.untyped())
  }

  claim if succeeds {
    every text: Text { result.value_of(text) == kind.parse(text) }
  }

  schema.add_following(key, kind, description, other, secret, aliases, moved_from)
}

// If loading succeeds, a follower that no source mentions has what its own kind makes of the
// other's text.
pub fn follower_reads_the_same_text(
  edit schema: Schema,
  key: Str,
  kind: Kind<Int>,
  other: Setting<Text>,
  secret: Bool,
  sources: [Source],
) -> (Values, Setting<Int>, Int)? fails nothing {
  claim if result is some((values, follower, value))
      and not schema.inputs(sources).is_set(follower.untyped()) {
    values.text_of(other) is some(text) and kind.parse(text) == value
  }

  follower = schema.add_following(key, kind, "", other, secret) catch _ { return none }
  values = schema.load(sources) catch _ { return none }
  value = values.get(follower)
  (values, follower, value)
}

// Declaring a follower changes no earlier setting's text or problem.
pub fn follower_changes_no_other(
  edit schema: Schema,
  key: Str,
  kind: Kind<Int>,
  other: Setting<Text>,
  secret: Bool,
  aliases: [Str],
  moved_from: [Str],
  sources: [Source],
) fails nothing {
  spec before = (old schema).inputs(sources)

  claim every declaration in before.declarations {
    specs.fares_the_same(declaration, before, schema.inputs(sources))
  }

  spec earlier = schema.inputs(sources)
  _ = schema.add_following(key, kind, "", other, secret, aliases, moved_from) catch _ { return }
  proof specs.later_settings_change_nothing(earlier, schema.inputs(sources))
}

// The warnings are the same whether a setting follows another or has a default of its own.
pub fn following_changes_no_warning(
  schema: Schema,
  key: Str,
  kind: Kind<Int>,
  other: Setting<Text>,
  default: Str?,
  aliases: [Str],
  moved_from: [Str],
  sources: [Source],
) -> (List<Warning>, List<Warning>)? fails nothing {
  claim if result is some((ones, others)) {
    every warning: Warning { ones.has(warning) == others.has(warning) }
  }

  var following = copy schema, plain = copy schema
  _ = following.add_following(key, kind, "", other, false, aliases, moved_from) catch _ {
    return none
  }

  _ = plain.add(key, kind, "", default, false, aliases, moved_from) catch _ { return none }
  (warnings_of(following, sources), warnings_of(plain, sources))
}
