// What it is for two loads to differ only in their secrets.

part of specs

// Whether two declarations are the same, apart from a secret's default.
pub spec fn look_alike(one: Declaration, other: Declaration) -> Bool {
  identical(other, Declaration { ..one, if_absent: other.if_absent })
    and (one.if_absent == other.if_absent
      or (one.is_secret and one.if_absent is :default(_) and other.if_absent is :default(_)))
}

pub spec fn all_look_alike(ones: [Declaration], others: [Declaration]) -> Bool {
  ones.size == others.size and every at, one in ones { look_alike(one, others[at]) }
}

// Whether two lists of sources have the same names and keys, are environments alike, and say the
// same of a setting unless it's secret.
pub spec fn agree_on(declaration: Declaration, ones: [Source], others: [Source]) -> Bool {
  ones.size == others.size and every rank, one in ones {
    one.name == others[rank].name
      and one.is_environment == others[rank].is_environment
      and every key: Text {
        one.has_key(key) == others[rank].has_key(key) and every value: Text {
          if not declaration.is_secret and declaration.names.has(key) {
            one.says(key, value) == others[rank].says(key, value)
          }
        }
      }
  }
}

pub proof fn mentions_ignore_secrets(
  one: Declaration,
  one_sources: [Source],
  other: Declaration,
  other_sources: [Source],
) {
  require look_alike(one, other), agree_on(one, one_sources, other_sources)

  claim every rank, source in one_sources {
    mentions(source, one) == mentions(other_sources[rank], other)
  }
}

// Secrets' values have no say in a public setting's text.
pub proof fn public_text_ignores_secrets(
  position: Size,
  ones: [Declaration],
  one_sources: [Source],
  others: [Declaration],
  other_sources: [Source],
) {
  require all_look_alike(ones, others), followers_keep_secrets(ones)
  require every declaration in ones { agree_on(declaration, one_sources, other_sources) }
  decreases position

  claim (ones.get(position) is some(declaration) and declaration.is_secret)
    or valid_text(position, ones, one_sources) == valid_text(position, others, other_sources)

  if position < ones.size {
    one = ones[position]
    other = others[position]
    prove look_alike(one, other) and agree_on(one, one_sources, other_sources)
    prove one_sources.find_where(source => mentions(source, one))
      == other_sources.find_where(source => mentions(source, other))
    if one_sources.find_where(source => mentions(source, one)) is some(rank) {
      prove every text: Text {
        one.is_secret
          or gives_only(one_sources[rank], one, text)
            == gives_only(other_sources[rank], other, text)
      }
    }

    // By induction, the same goes for the setting that it follows.
    if one.if_absent is :same_as(followed) and followed.position < position {
      public_text_ignores_secrets(followed.position, ones, one_sources, others, other_sources)
    }
  }
}
