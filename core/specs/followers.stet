// What a setting takes from the one that it follows, and why that changes no earlier setting.

part of specs

// A follower reads the other's text by its own kind. If it's secret, its problem doesn't hold that
// text.
pub spec fn agrees_with_followed(
  decision: Decision,
  declaration: Declaration,
  other: Text,
  taken: Text?,
) -> Bool {
  text = taken else return decision is :skipped
  if declaration.accepts(text) {
    decision is :read(:same_as(named, used)) and named == other and used == text
  } else {
    decision is :refused(:unsuitable(setting, named, expected, shown))
      and setting == declaration.names.key
      and named == other
      and expected == declaration.expected
      and (if declaration.is_secret { shown is none } else { shown == text })
  }
}

// The text that the setting at `position` passes on to its followers. It has none unless it has a
// value itself.
pub spec fn Inputs.valid_text(self, position: Size) -> Text? {
  opaque

  decreases position

  claim if result is some(text) { text.size <= Size.max_items() }

  declaration = try @declarations.get(position)
  if @sources.find_where(source => @mentions(source, declaration)) is some(rank) {
    return if_accepted(@only_value(@sources[rank], declaration), declaration)
  }

  match declaration.if_absent {
    :default(text) => text
    :same_as(other) if other.position < position =>
      if_accepted(@valid_text(other.position), declaration)
    else => none
  }
}

spec fn if_accepted(text: Text?, declaration: Declaration) -> Text? {
  if declaration.accepts(try text) { text } else { none }
}

// A setting is skipped if it needs the text of another that has no value.
pub spec fn Inputs.is_skipped(self, declaration: Declaration) -> Bool {
  opaque

  not @is_mentioned(declaration)
    and declaration.if_absent is :same_as(other)
    and @valid_text(other.position) is none
}

// Whether a decision has the text that its setting passes on.
pub spec fn Inputs.is_passed_on(self, decision: Decision, position: Size) -> Bool {
  :read(reading) = decision else return @valid_text(position) is none
  @valid_text(position) == reading.written()
}

pub proof fn decision_is_passed_on(decision: Decision, position: Size, inputs: Inputs) {
  require position < inputs.declarations.size
  require if inputs.declarations[position].if_absent is :same_as(other) {
    other.position < position
  }

  require inputs.is_right_decision(decision, inputs.declarations[position])

  claim inputs.is_passed_on(decision, position)
}

// Each follower that no source mentions has just the text of the setting that it follows.
pub spec fn Inputs.followers_agree(self, readings: [Reading]) -> Bool {
  readings.size == @declarations.size and every at, declaration in @declarations {
    if declaration.if_absent is :same_as(other) and not @is_mentioned(declaration) {
      other.position < at and readings[at].written() == readings[other.position].written()
    }
  }
}

pub proof fn followers_have_the_same_text(readings: [Reading], inputs: Inputs) {
  require readings.size == inputs.declarations.size, follow_earlier_ones(inputs.declarations)
  require every at, reading in readings {
    inputs.is_right_decision(:read(reading), inputs.declarations[at])
  }

  claim inputs.followers_agree(readings)
}

// Whether a setting has the same text, or the same problem, in two schemas.
pub spec fn fares_the_same(declaration: Declaration, one: Inputs, other: Inputs) -> Bool {
  one.has_problem(declaration) == other.has_problem(declaration)
    and one.is_skipped(declaration) == other.is_skipped(declaration)
    and one.decided_text(declaration) == other.decided_text(declaration)
    and every decision: Decision {
      one.obeys_precedence(decision, declaration) == other.obeys_precedence(decision, declaration)
    }
}

// Whether these are the `earlier` inputs, with any number of settings declared after those.
pub spec fn Inputs.extends(self, earlier: Inputs) -> Bool {
  earlier.declarations.size <= @declarations.size and identical(earlier, Inputs {
    ..self,
    declarations: @declarations[..earlier.declarations.size],
  })
}

pub proof fn later_settings_change_nothing(earlier: Inputs, all: Inputs) {
  require all.extends(earlier), follow_earlier_ones(earlier.declarations)

  claim every declaration in earlier.declarations { fares_the_same(declaration, earlier, all) }

  declarations = earlier.declarations
  prove every at in 0..declarations.size { fares_the_same(declarations[at], earlier, all) } by {
    if declarations[at].if_absent is :same_as(other) {
      later_settings_change_no_text(other.position, earlier, all)
    }
  }
}

proof fn later_settings_change_no_text(position: Size, earlier: Inputs, all: Inputs) {
  require position < earlier.declarations.size, all.extends(earlier)
  decreases position

  claim earlier.valid_text(position) == all.valid_text(position)

  declaration = earlier.declarations[position]
  prove identical(declaration, all.declarations[position])
  prove earlier.sources.find_where(source => earlier.mentions(source, declaration))
    == all.sources.find_where(source => all.mentions(source, declaration))
  if earlier.sources.find_where(source => earlier.mentions(source, declaration)) is some(rank) {
    prove earlier.only_value(earlier.sources[rank], declaration)
      == all.only_value(all.sources[rank], declaration)
  }

  if declaration.if_absent is :same_as(other) and other.position < position {
    later_settings_change_no_text(other.position, earlier, all)
  }
}
