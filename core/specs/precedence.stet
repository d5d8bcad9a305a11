// Which source decides a setting, and what text or problem that gives it.

part of specs

// The highest-ranking source that mentions a setting decides it. Its default counts only if none
// do.
pub spec fn Inputs.obeys_precedence(self, decision: Decision, declaration: Declaration) -> Bool {
  opaque

  if every source in @sources { not @mentions(source, declaration) } {
    @agrees_with_absence(decision, declaration)
  } else {
    every rank, source in @sources {
      if @mentions(source, declaration)
          and every higher in 0..rank { not @mentions(@sources[higher], declaration) } {
        @agrees_with_source(decision, declaration, source)
      }
    }
  }
}

// The source's value is used if it's valid and the source gives no other. A problem is reported
// only if the source really has it.
pub spec fn Inputs.agrees_with_source(
  self,
  decision: Decision,
  declaration: Declaration,
  source: Source,
) -> Bool {
  match decision {
    :read(:given(origin, text)) => @gives(source, declaration, origin, text)
      and declaration.accepts(text)
      and @gives_only(source, declaration, text)
      and source.first_key(source.keys_for(declaration.names, @variable_prefix)) == origin.key
    :refused(:malformed(setting, origin, expected, shown)) => setting == declaration.names.key
      and expected == declaration.expected
      and any text: Text {
        @gives(source, declaration, origin, text)
          and not declaration.accepts(text)
          and (if declaration.is_secret { shown is none } else { shown == text })
      }
    :refused(:conflict(setting, first, second)) => setting == declaration.names.key
      and any one: Text {
        any other: Text {
          one != other
            and @gives(source, declaration, first, one)
            and @gives(source, declaration, second, other)
        }
      }
    else => false
  }
}

pub spec fn Inputs.agrees_with_absence(self, decision: Decision, declaration: Declaration) -> Bool {
  match declaration.if_absent {
    :required => decision is :refused(:missing(setting, variable))
      and setting == declaration.names.key
      and variable == declaration.names.variable
    :optional => decision is :read(:unset)
    :default(text) => decision is :read(:default(used)) and used == text
    :same_as(other) =>
      agrees_with_followed(decision, declaration, other.key, @valid_text(other.position))
  }
}

// A setting has a problem if it's required and no source mentions it, or if the source that decides
// it gives a malformed value, or two values, or if it can't accept the text that it follows.
pub spec fn Inputs.has_problem(self, declaration: Declaration) -> Bool {
  opaque

  if @sources.find_where(source => @mentions(source, declaration)) is some(rank) {
    not any text: Text {
      @gives_only(@sources[rank], declaration, text) and declaration.accepts(text)
    }
  } else if declaration.if_absent is :same_as(other) {
    @valid_text(other.position) is some(text) and not declaration.accepts(text)
  } else {
    declaration.if_absent is :required
  }
}

// What the deciding source gives a setting, or else its default or the text that it follows.
pub spec fn Inputs.decided_text(self, declaration: Declaration) -> Text? {
  opaque

  if @sources.find_where(source => @mentions(source, declaration)) is some(rank) {
    @sources[rank].first_value(declaration.names, @variable_prefix)
  } else if declaration.if_absent is :default(text) {
    text
  } else if declaration.if_absent is :same_as(other) {
    @valid_text(other.position)
  } else {
    none
  }
}

pub spec fn Inputs.is_mentioned(self, declaration: Declaration) -> Bool {
  any source in @sources { @mentions(source, declaration) }
}

pub spec fn Inputs.mentions(self, source: Source, declaration: Declaration) -> Bool {
  any key: Text {
    any value: Text { @reads(source, declaration, key) and source.says(key, value) }
  }
}

pub spec fn Inputs.reads(self, source: Source, declaration: Declaration, key: Text) -> Bool {
  source.reads(key, declaration.names, @variable_prefix)
}

pub spec fn Inputs.gives(
  self,
  source: Source,
  declaration: Declaration,
  origin: Origin,
  text: Text,
) -> Bool {
  origin.source == source.name
    and @reads(source, declaration, origin.key)
    and source.says(origin.key, text)
}

pub spec fn Inputs.gives_only(self, source: Source, declaration: Declaration, text: Text) -> Bool {
  every key: Text {
    every value: Text {
      if @reads(source, declaration, key) and source.says(key, value) { value == text }
    }
  }
}

// The value that a source gives a setting, unless it gives several.
spec fn Inputs.only_value(self, source: Source, declaration: Declaration) -> Text? {
  opaque

  claim if result is some(text) { text.size <= Size.max_items() }
  claim every text: Text {
    (result == text) == (@mentions(source, declaration) and @gives_only(source, declaration, text))
  }

  text = try source.first_value(declaration.names, @variable_prefix)
  if @gives_only(source, declaration, text) { text } else { none }
}
