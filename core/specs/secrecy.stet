// What it is for two loads to differ only in their secrets.

part of specs

// Whether two declarations are the same, apart from a secret's default.
pub spec fn look_alike(one: Declaration, other: Declaration) -> Bool {
  identical(other, Declaration { ..one, if_absent: other.if_absent })
    and (one.if_absent == other.if_absent
      or (one.is_secret and one.if_absent is :default(_) and other.if_absent is :default(_)))
}

pub spec fn all_look_alike(ones: [Declaration], others: [Declaration]) -> Bool {
  ones.size == others.size and every at, one in ones { look_alike(one, others[at]) }
}

// Whether two lists of sources have the same names and keys, are environments alike, and say the
// same of a setting unless it's secret.
pub spec fn agree_on(declaration: Declaration, ones: [Source], others: [Source]) -> Bool {
  ones.size == others.size and every rank, one in ones {
    one.name == others[rank].name
      and one.is_environment == others[rank].is_environment
      and every key: Text {
        one.has_key(key) == others[rank].has_key(key) and every value: Text {
          if not declaration.is_secret and declaration.names.has(key) {
            one.says(key, value) == others[rank].says(key, value)
          }
        }
      }
  }
}

// Whether all that differs is the secrets' values and defaults, and what's given for unknown keys.
pub spec fn differ_only_in_secrets(ones: Inputs, others: Inputs) -> Bool {
  ones.variable_prefix == others.variable_prefix
    and all_look_alike(ones.declarations, others.declarations)
    and every declaration in ones.declarations {
      agree_on(declaration, ones.sources, others.sources)
    }
}

pub proof fn mentions_ignore_secrets(
  one: Declaration,
  ones: Inputs,
  other: Declaration,
  others: Inputs,
) {
  require ones.variable_prefix == others.variable_prefix
  require look_alike(one, other), agree_on(one, ones.sources, others.sources)

  claim every rank, source in ones.sources {
    ones.mentions(source, one) == others.mentions(others.sources[rank], other)
  }
}

// Secrets' values have no say in a public setting's text.
pub proof fn public_text_ignores_secrets(position: Size, ones: Inputs, others: Inputs) {
  require differ_only_in_secrets(ones, others), followers_keep_secrets(ones.declarations)
  decreases position

  claim (ones.declarations.get(position) is some(declaration) and declaration.is_secret)
    or ones.valid_text(position) == others.valid_text(position)

  if position < ones.declarations.size {
    one = ones.declarations[position]
    other = others.declarations[position]
    prove look_alike(one, other) and agree_on(one, ones.sources, others.sources)
    prove ones.sources.find_where(source => ones.mentions(source, one))
      == others.sources.find_where(source => others.mentions(source, other))
    if ones.sources.find_where(source => ones.mentions(source, one)) is some(rank) {
      prove every text: Text {
        one.is_secret
          or ones.gives_only(ones.sources[rank], one, text)
            == others.gives_only(others.sources[rank], other, text)
      }
    }

    // By induction, the same goes for the setting that it follows.
    if one.if_absent is :same_as(followed) and followed.position < position {
      public_text_ignores_secrets(followed.position, ones, others)
    }
  }
}
