// What SPEC.md says loading must do, in terms that the claims in loading.stet use. None of this is
// compiled.

import ./catalog { Declaration }
import ./loading { Decision }
import ./sources { Origin, Source }

// The highest-ranking source that mentions a setting decides it. Its default counts only if none
// do.
pub spec fn is_right(decision: Decision, declaration: Declaration, sources: [Source]) -> Bool {
  if every source in sources { not mentions(source, declaration) } {
    follows_absence(decision, declaration)
  } else {
    every rank, source in sources {
      if mentions(source, declaration)
          and every higher in 0..rank { not mentions(sources[higher], declaration) } {
        follows_source(decision, declaration, source)
      }
    }
  }
}

pub spec fn mentions(source: Source, declaration: Declaration) -> Bool {
  any key: Text {
    any value: Text { declaration.names.has(key) and source.says(key, value) }
  }
}

pub spec fn follows_absence(decision: Decision, declaration: Declaration) -> Bool {
  match declaration.if_absent {
    :required => decision is :refused(:missing(setting, variable))
      and setting == declaration.names.key
      and variable == declaration.names.variable
    :optional => decision is :read(:unset)
    :default(text) => decision is :read(:default(used)) and used == text
  }
}

// The source's value is used if it's valid and the source gives no other. A problem is reported
// only if the source really has it.
pub spec fn follows_source(decision: Decision, declaration: Declaration, source: Source) -> Bool {
  match decision {
    :read(:given(origin, text)) => gives(source, declaration, origin, text)
      and declaration.accepts(text)
      and every key: Text {
        every value: Text {
          if declaration.names.has(key) and source.says(key, value) { value == text }
        }
      }
    :refused(:malformed(setting, origin, expected, shown)) => setting == declaration.names.key
      and expected == declaration.expected
      and any text: Text {
        gives(source, declaration, origin, text)
          and not declaration.accepts(text)
          and (if declaration.is_secret { shown is none } else { shown == text })
      }
    :refused(:conflict(setting, first, second)) => setting == declaration.names.key
      and any one: Text {
        any other: Text {
          one != other
            and gives(source, declaration, first, one)
            and gives(source, declaration, second, other)
        }
      }
    else => false
  }
}

pub spec fn gives(source: Source, declaration: Declaration, origin: Origin, text: Text) -> Bool {
  origin.source == source.name
    and declaration.names.has(origin.key)
    and source.says(origin.key, text)
}
