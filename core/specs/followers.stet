// What a setting takes from the one that it follows, and why that changes no earlier setting.

part of specs

// A follower judges the other's text by its own kind, and its problem doesn't hold a secret's.
pub spec fn agrees_with_followed(
  decision: Decision,
  declaration: Declaration,
  other: Text,
  taken: Text?,
) -> Bool {
  text = taken else return decision is :skipped
  if declaration.accepts(text) {
    decision is :read(:same_as(named, used)) and named == other and used == text
  } else {
    decision is :refused(:unsuitable(setting, named, expected, shown))
      and setting == declaration.names.key
      and named == other
      and expected == declaration.expected
      and (if declaration.is_secret { shown is none } else { shown == text })
  }
}

// The text that the setting at `position` passes on to its followers. It has none unless it has a
// value itself.
pub spec fn valid_text(position: Size, declarations: [Declaration], sources: [Source]) -> Text? {
  opaque

  decreases position

  claim if result is some(text) { text.size <= Size.max_items() }

  declaration = try declarations.get(position)
  if sources.find_where(source => mentions(source, declaration)) is some(rank) {
    return if_accepted(only_value(sources[rank], declaration), declaration)
  }

  match declaration.if_absent {
    :default(text) => text
    :same_as(other) if other.position < position =>
      if_accepted(valid_text(other.position, declarations, sources), declaration)
    else => none
  }
}

spec fn if_accepted(text: Text?, declaration: Declaration) -> Text? {
  if declaration.accepts(try text) { text } else { none }
}

// A setting is skipped if it needs the text of another that has no value.
pub spec fn is_skipped(
  declaration: Declaration,
  declarations: [Declaration],
  sources: [Source],
) -> Bool {
  opaque

  not is_mentioned(declaration, sources)
    and declaration.if_absent is :same_as(other)
    and valid_text(other.position, declarations, sources) is none
}

// Whether a decision has the text that its setting passes on.
pub spec fn is_passed_on(
  decision: Decision,
  position: Size,
  declarations: [Declaration],
  sources: [Source],
) -> Bool {
  :read(reading) = decision else return valid_text(position, declarations, sources) is none
  valid_text(position, declarations, sources) == reading.written()
}

pub proof fn decision_is_passed_on(
  decision: Decision,
  position: Size,
  declarations: [Declaration],
  sources: [Source],
) {
  require position < declarations.size
  require if declarations[position].if_absent is :same_as(other) { other.position < position }
  require is_right_decision(decision, declarations[position], declarations, sources)

  claim is_passed_on(decision, position, declarations, sources)
}

// Each follower that no source mentions has just the text of the setting that it follows.
pub spec fn followers_agree(
  readings: [Reading],
  declarations: [Declaration],
  sources: [Source],
) -> Bool {
  readings.size == declarations.size and every at, declaration in declarations {
    if declaration.if_absent is :same_as(other) and not is_mentioned(declaration, sources) {
      other.position < at and readings[at].written() == readings[other.position].written()
    }
  }
}

pub proof fn followers_have_the_same_text(
  readings: [Reading],
  declarations: [Declaration],
  sources: [Source],
) {
  require readings.size == declarations.size, follow_earlier_ones(declarations)
  require every at, reading in readings {
    is_right_decision(:read(reading), declarations[at], declarations, sources)
  }

  claim followers_agree(readings, declarations, sources)
}

// Whether a setting has the same text, or the same problem, in two schemas.
pub spec fn fares_the_same(
  declaration: Declaration,
  ones: [Declaration],
  others: [Declaration],
  sources: [Source],
) -> Bool {
  has_problem(declaration, ones, sources) == has_problem(declaration, others, sources)
    and is_skipped(declaration, ones, sources) == is_skipped(declaration, others, sources)
    and decided_text(declaration, ones, sources) == decided_text(declaration, others, sources)
    and every decision: Decision {
      obeys_precedence(decision, declaration, ones, sources)
        == obeys_precedence(decision, declaration, others, sources)
    }
}

pub proof fn later_settings_change_nothing(
  earlier: [Declaration],
  all: [Declaration],
  sources: [Source],
) {
  require earlier.size <= all.size,
    identical(all[..earlier.size], earlier),
    follow_earlier_ones(earlier)

  claim every declaration in earlier { fares_the_same(declaration, earlier, all, sources) }

  prove every at in 0..earlier.size { fares_the_same(earlier[at], earlier, all, sources) } by {
    if earlier[at].if_absent is :same_as(other) {
      later_settings_change_no_text(other.position, earlier, all, sources)
    }
  }
}

proof fn later_settings_change_no_text(
  position: Size,
  earlier: [Declaration],
  all: [Declaration],
  sources: [Source],
) {
  require position < earlier.size <= all.size, identical(all[..earlier.size], earlier)
  decreases position

  claim valid_text(position, earlier, sources) == valid_text(position, all, sources)

  if earlier[position].if_absent is :same_as(other) and other.position < position {
    later_settings_change_no_text(other.position, earlier, all, sources)
  }
}
