// What SPEC.md says loading must do, in terms that the claims in loading.stet and knobs.stet use.
// None of this is compiled.

import ./catalog { Catalog, Declaration, follow_earlier_ones, followers_keep_secrets }
import ./loading { Decision, Reading }
import ./reports { Problem, Warning }
import ./rulebook { AnySetting, Rule }
import ./sources { Origin, Source, reads }
import ./summary

// There's a reading for each setting, and it's the right one.
pub spec fn are_right_readings(
  readings: [Reading],
  declarations: [Declaration],
  sources: [Source],
) -> Bool {
  readings.size == declarations.size and every at, reading in readings {
    is_right(:read(reading), declarations[at], declarations, sources)
  }
}

// Each setting that has a problem is reported, truly, once and in order.
pub spec fn are_all_problems(
  problems: [Problem],
  among: [Declaration],
  declarations: [Declaration],
  sources: [Source],
) -> Bool {
  broken = among.filter(declaration => has_problem(declaration, declarations, sources))
  problems.size == broken.size and every at, problem in problems {
    is_right(:refused(problem), broken[at], declarations, sources)
  }
}

// The settings' own problems come first. Then each broken rule is reported, once and in order.
pub spec fn is_full_report(problems: [Problem], catalog: Catalog, sources: [Source]) -> Bool {
  declarations = catalog.declarations
  own = declarations.filter(declaration => has_problem(declaration, declarations, sources)).size
  own <= problems.size
    and are_all_problems(problems[..own], declarations, declarations, sources)
    and are_all_broken_rules(problems[own..], catalog.rules, declarations, sources)
}

pub spec fn are_all_broken_rules(
  problems: [Problem],
  all: [Rule],
  declarations: [Declaration],
  sources: [Source],
) -> Bool {
  broken = all.filter(rule => is_broken(rule, declarations, sources))
  problems.size == broken.size
    and every at, problem in problems { describes(problem, broken[at], declarations, sources) }
}

// A rule is broken if none of its settings has a problem or is skipped, and their decided texts
// don't meet it.
pub spec fn is_broken(rule: Rule, declarations: [Declaration], sources: [Source]) -> Bool {
  opaque

  can_be_judged(rule, declarations, sources) and not is_met(rule, declarations, sources)
}

pub spec fn can_be_judged(rule: Rule, declarations: [Declaration], sources: [Source]) -> Bool {
  every setting in rule.settings {
    declarations.get(setting.position) is some(declaration)
      and not has_problem(declaration, declarations, sources)
      and not is_skipped(declaration, declarations, sources)
  }
}

pub spec fn is_met(rule: Rule, declarations: [Declaration], sources: [Source]) -> Bool {
  first = text_at(0, rule, declarations, sources)
  second = text_at(1, rule, declarations, sources)
  third = text_at(2, rule, declarations, sources)
  fourth = text_at(3, rule, declarations, sources)
  set = rule.settings.count(setting => has_text(setting, declarations, sources))
  match rule.condition {
    :check(:one(passes)) => passes(first) == true
    :check(:two(passes)) => passes(first, second) == true
    :check(:three(passes)) => passes(first, second, third) == true
    :check(:four(passes)) => passes(first, second, third, fourth) == true
    :required_when(_, differs) =>
      first is not none or (if second is some(text) { differs(text) == true } else { true })
    :exactly_one => set == 1
    :at_most_one => set <= 1
  }
}

pub spec fn has_text(setting: AnySetting, declarations: [Declaration], sources: [Source]) -> Bool {
  declarations.get(setting.position) is some(declaration)
    and decided_text(declaration, declarations, sources) is not none
}

// A setting is set if some source mentions it, by any of its names and with any value.
pub spec fn is_set(setting: AnySetting, declarations: [Declaration], sources: [Source]) -> Bool {
  declarations.get(setting.position) is some(declaration)
    and any source in sources { mentions(source, declaration) }
}

// Rules count the settings that have a text, and for optional ones that's the same as being set.
pub proof fn optional_has_text_if_set(
  setting: AnySetting,
  declarations: [Declaration],
  sources: [Source],
) {
  require declarations.get(setting.position) is some(declaration)
    and declaration.if_absent is :optional

  claim has_text(setting, declarations, sources) == is_set(setting, declarations, sources)
}

pub spec fn text_at(at: Int, rule: Rule, declarations: [Declaration], sources: [Source]) -> Text? {
  decided_text(try declarations.get((try rule.settings.get(at)).position), declarations, sources)
}

// What the deciding source gives a setting, or else its default or the text that it follows.
pub spec fn decided_text(
  declaration: Declaration,
  declarations: [Declaration],
  sources: [Source],
) -> Text? {
  opaque

  if sources.find_where(source => mentions(source, declaration)) is some(rank) {
    sources[rank].first_value(declaration.names)
  } else if declaration.if_absent is :default(text) {
    text
  } else if declaration.if_absent is :same_as(other) {
    valid_text(other.position, declarations, sources)
  } else {
    none
  }
}

// The text that the setting at `position` passes on to its followers. It has none unless it has a
// value itself.
pub spec fn valid_text(position: Size, declarations: [Declaration], sources: [Source]) -> Text? {
  opaque

  decreases position

  claim if result is some(text) { text.size <= Size.max_items() }

  declaration = try declarations.get(position)
  if sources.find_where(source => mentions(source, declaration)) is some(rank) {
    return if_accepted(only_value(sources[rank], declaration), declaration)
  }

  match declaration.if_absent {
    :default(text) => text
    :same_as(other) if other.position < position =>
      if_accepted(valid_text(other.position, declarations, sources), declaration)
    else => none
  }
}

spec fn if_accepted(text: Text?, declaration: Declaration) -> Text? {
  if declaration.accepts(try text) { text } else { none }
}

// The value that a source gives a setting, unless it gives several.
spec fn only_value(source: Source, declaration: Declaration) -> Text? {
  opaque

  claim if result is some(text) { text.size <= Size.max_items() }
  claim every text: Text {
    (result == text) == (mentions(source, declaration) and gives_only(source, declaration, text))
  }

  text = try source.first_value(declaration.names)
  if gives_only(source, declaration, text) { text } else { none }
}

// A setting is skipped if it needs the text of another that has no value.
pub spec fn is_skipped(
  declaration: Declaration,
  declarations: [Declaration],
  sources: [Source],
) -> Bool {
  opaque

  not is_mentioned(declaration, sources)
    and declaration.if_absent is :same_as(other)
    and valid_text(other.position, declarations, sources) is none
}

pub spec fn is_mentioned(declaration: Declaration, sources: [Source]) -> Bool {
  any source in sources { mentions(source, declaration) }
}

// Each follower that no source mentions has just the text of the setting that it follows.
pub spec fn followers_agree(
  readings: [Reading],
  declarations: [Declaration],
  sources: [Source],
) -> Bool {
  readings.size == declarations.size and every at, declaration in declarations {
    if declaration.if_absent is :same_as(other) and not is_mentioned(declaration, sources) {
      other.position < at and readings[at].written() == readings[other.position].written()
    }
  }
}

// Whether a decision has the text that its setting passes on.
pub spec fn is_passed_on(
  decision: Decision,
  position: Size,
  declarations: [Declaration],
  sources: [Source],
) -> Bool {
  :read(reading) = decision else return valid_text(position, declarations, sources) is none
  valid_text(position, declarations, sources) == reading.written()
}

pub proof fn decision_is_passed_on(
  decision: Decision,
  position: Size,
  declarations: [Declaration],
  sources: [Source],
) {
  require position < declarations.size
  require if declarations[position].if_absent is :same_as(other) { other.position < position }
  require is_right_decision(decision, declarations[position], declarations, sources)

  claim is_passed_on(decision, position, declarations, sources)
}

pub proof fn followers_have_the_same_text(
  readings: [Reading],
  declarations: [Declaration],
  sources: [Source],
) {
  require readings.size == declarations.size, follow_earlier_ones(declarations)
  require every at, reading in readings {
    is_right_decision(:read(reading), declarations[at], declarations, sources)
  }

  claim followers_agree(readings, declarations, sources)
}

// A broken rule's problem has its sentence, its settings' keys and the summary's line for each. It
// has nothing else, so it shows no more of a secret than the summary does.
pub spec fn describes(
  problem: Problem,
  rule: Rule,
  declarations: [Declaration],
  sources: [Source],
) -> Bool {
  opaque

  problem is :broken_rule(sentence, keys, lines)
    and sentence == rule.sentence
    and keys.size == rule.settings.size
    and lines.size == rule.settings.size
    and every at, setting in rule.settings {
      keys[at] == setting.key
        and declarations.get(setting.position) is some(declaration)
        and is_summary_line(lines[at], declaration, declarations, sources)
    }
}

pub spec fn is_summary_line(
  line: Text,
  declaration: Declaration,
  declarations: [Declaration],
  sources: [Source],
) -> Bool {
  opaque

  any reading: Reading {
    is_right(:read(reading), declaration, declarations, sources)
      and line == summary.line(declaration, reading)
  }
}

// Each setting has the right decision.
pub spec fn are_right_decisions(
  decisions: [Decision],
  declarations: [Declaration],
  sources: [Source],
) -> Bool {
  decisions.size == declarations.size and are_right_so_far(decisions, declarations, sources)
}

pub spec fn are_right_so_far(
  decisions: [Decision],
  declarations: [Declaration],
  sources: [Source],
) -> Bool {
  decisions.size <= declarations.size and every at, decision in decisions {
    is_right_decision(decision, declarations[at], declarations, sources)
  }
}

pub spec fn is_right_decision(
  decision: Decision,
  declaration: Declaration,
  declarations: [Declaration],
  sources: [Source],
) -> Bool {
  is_right(decision, declaration, declarations, sources)
    and (decision is :refused(_)) == has_problem(declaration, declarations, sources)
    and (decision is :skipped) == is_skipped(declaration, declarations, sources)
    and (if decision is :read(reading) {
      reading.written() == decided_text(declaration, declarations, sources)
    })
}

// Every warning that's due is given, and no other.
pub spec fn are_all_warnings(
  warnings: [Warning],
  declarations: [Declaration],
  prefix: Str,
  sources: [Source],
) -> Bool {
  every warning: Warning {
    warnings.has(warning) == any source in sources { is_due(warning, declarations, prefix, source) }
  }
}

// A source's unknown keys and old names draw warnings. This fixes every part of a warning without
// reading a value, so none can hold one.
pub spec fn is_due(
  warning: Warning,
  declarations: [Declaration],
  prefix: Str,
  source: Source,
) -> Bool {
  match warning {
    :unknown_key(origin) => origin.source == source.name
      and source.has_key(origin.key)
      and (if source.is_environment { prefix != "" and origin.key.starts_with(prefix) })
      and every declaration in declarations { not declaration.names.has(origin.key) }
    :deprecated_key(origin, setting, replacements) => origin.source == source.name
      and source.has_key(origin.key)
      and any declaration in declarations {
        declaration.names.aliases.has(origin.key)
          and setting == declaration.names.key
          and are_offered(replacements, declaration, source)
      }
  }
}

// A warning offers a setting's key and its variable, but just the variable in an environment, if
// the prefix isn't empty.
pub spec fn are_offered(replacements: [Text], declaration: Declaration, source: Source) -> Bool {
  key = declaration.names.key
  variable = declaration.names.variable else return replacements == [key]
  if not source.is_environment or declaration.names.prefix.is_empty() {
    replacements == [key, variable]
  } else {
    replacements == [variable]
  }
}

// A setting has a problem if it's required and no source mentions it, or if the source that decides
// it gives a malformed value, or two values, or if it can't accept the text that it follows.
pub spec fn has_problem(
  declaration: Declaration,
  declarations: [Declaration],
  sources: [Source],
) -> Bool {
  opaque

  if sources.find_where(source => mentions(source, declaration)) is some(rank) {
    not any text: Text {
      gives_only(sources[rank], declaration, text) and declaration.accepts(text)
    }
  } else if declaration.if_absent is :same_as(other) {
    valid_text(other.position, declarations, sources) is some(text)
      and not declaration.accepts(text)
  } else {
    declaration.if_absent is :required
  }
}

pub spec fn gives_only(source: Source, declaration: Declaration, text: Text) -> Bool {
  every key: Text {
    every value: Text {
      if reads(source, declaration.names, key) and source.says(key, value) { value == text }
    }
  }
}

// The highest-ranking source that mentions a setting decides it. Its default counts only if none
// do.
pub spec fn is_right(
  decision: Decision,
  declaration: Declaration,
  declarations: [Declaration],
  sources: [Source],
) -> Bool {
  opaque

  if every source in sources { not mentions(source, declaration) } {
    follows_absence(decision, declaration, declarations, sources)
  } else {
    every rank, source in sources {
      if mentions(source, declaration)
          and every higher in 0..rank { not mentions(sources[higher], declaration) } {
        follows_source(decision, declaration, source)
      }
    }
  }
}

pub spec fn mentions(source: Source, declaration: Declaration) -> Bool {
  any key: Text {
    any value: Text {
      reads(source, declaration.names, key) and source.says(key, value)
    }
  }
}

pub spec fn follows_absence(
  decision: Decision,
  declaration: Declaration,
  declarations: [Declaration],
  sources: [Source],
) -> Bool {
  match declaration.if_absent {
    :required => decision is :refused(:missing(setting, variable))
      and setting == declaration.names.key
      and variable == declaration.names.variable
    :optional => decision is :read(:unset)
    :default(text) => decision is :read(:default(used)) and used == text
    :same_as(other) => follows_text(
      decision,
      declaration,
      other.key,
      valid_text(other.position, declarations, sources),
    )
  }
}

// A follower judges the other's text by its own kind, and its problem doesn't hold a secret's.
pub spec fn follows_text(
  decision: Decision,
  declaration: Declaration,
  other: Text,
  taken: Text?,
) -> Bool {
  text = taken else return decision is :skipped
  if declaration.accepts(text) {
    decision is :read(:same_as(named, used)) and named == other and used == text
  } else {
    decision is :refused(:unsuitable(setting, named, expected, shown))
      and setting == declaration.names.key
      and named == other
      and expected == declaration.expected
      and (if declaration.is_secret { shown is none } else { shown == text })
  }
}

// The source's value is used if it's valid and the source gives no other. A problem is reported
// only if the source really has it.
pub spec fn follows_source(decision: Decision, declaration: Declaration, source: Source) -> Bool {
  match decision {
    :read(:given(origin, text)) => gives(source, declaration, origin, text)
      and declaration.accepts(text)
      and gives_only(source, declaration, text)
      and source.first_key(source.keys_for(declaration.names)) == origin.key
    :refused(:malformed(setting, origin, expected, shown)) => setting == declaration.names.key
      and expected == declaration.expected
      and any text: Text {
        gives(source, declaration, origin, text)
          and not declaration.accepts(text)
          and (if declaration.is_secret { shown is none } else { shown == text })
      }
    :refused(:conflict(setting, first, second)) => setting == declaration.names.key
      and any one: Text {
        any other: Text {
          one != other
            and gives(source, declaration, first, one)
            and gives(source, declaration, second, other)
        }
      }
    else => false
  }
}

pub spec fn gives(source: Source, declaration: Declaration, origin: Origin, text: Text) -> Bool {
  origin.source == source.name
    and reads(source, declaration.names, origin.key)
    and source.says(origin.key, text)
}

// Whether two declarations are the same, apart from a secret's default.
pub spec fn look_alike(one: Declaration, other: Declaration) -> Bool {
  identical(other, Declaration { ..one, if_absent: other.if_absent })
    and (one.if_absent == other.if_absent
      or (one.is_secret and one.if_absent is :default(_) and other.if_absent is :default(_)))
}

pub spec fn all_look_alike(ones: [Declaration], others: [Declaration]) -> Bool {
  ones.size == others.size and every at, one in ones { look_alike(one, others[at]) }
}

// Whether two lists of sources have the same names and keys, are environments alike, and say the
// same of a setting unless it's secret.
pub spec fn agree_on(declaration: Declaration, ones: [Source], others: [Source]) -> Bool {
  ones.size == others.size and every rank, one in ones {
    one.name == others[rank].name
      and one.is_environment == others[rank].is_environment
      and every key: Text {
        one.has_key(key) == others[rank].has_key(key) and every value: Text {
          if not declaration.is_secret and declaration.names.has(key) {
            one.says(key, value) == others[rank].says(key, value)
          }
        }
      }
  }
}

pub proof fn mentions_ignore_secrets(
  one: Declaration,
  one_sources: [Source],
  other: Declaration,
  other_sources: [Source],
) {
  require look_alike(one, other), agree_on(one, one_sources, other_sources)

  claim every rank, source in one_sources {
    mentions(source, one) == mentions(other_sources[rank], other)
  }
}

// Secrets' values have no say in a public setting's text.
pub proof fn public_text_ignores_secrets(
  position: Size,
  ones: [Declaration],
  one_sources: [Source],
  others: [Declaration],
  other_sources: [Source],
) {
  require all_look_alike(ones, others), followers_keep_secrets(ones)
  require every declaration in ones { agree_on(declaration, one_sources, other_sources) }
  decreases position

  claim (ones.get(position) is some(declaration) and declaration.is_secret)
    or valid_text(position, ones, one_sources) == valid_text(position, others, other_sources)

  if position < ones.size {
    one = ones[position]
    other = others[position]
    prove look_alike(one, other) and agree_on(one, one_sources, other_sources)
    prove one_sources.find_where(source => mentions(source, one))
      == other_sources.find_where(source => mentions(source, other))
    if one_sources.find_where(source => mentions(source, one)) is some(rank) {
      prove every text: Text {
        one.is_secret
          or gives_only(one_sources[rank], one, text)
            == gives_only(other_sources[rank], other, text)
      }
    }

    // By induction, the same goes for the setting that it follows.
    if one.if_absent is :same_as(followed) and followed.position < position {
      public_text_ignores_secrets(followed.position, ones, one_sources, others, other_sources)
    }
  }
}

// Whether a setting has the same text, or the same problem, in two schemas.
pub spec fn fares_the_same(
  declaration: Declaration,
  ones: [Declaration],
  others: [Declaration],
  sources: [Source],
) -> Bool {
  has_problem(declaration, ones, sources) == has_problem(declaration, others, sources)
    and is_skipped(declaration, ones, sources) == is_skipped(declaration, others, sources)
    and decided_text(declaration, ones, sources) == decided_text(declaration, others, sources)
    and every decision: Decision {
      is_right(decision, declaration, ones, sources)
        == is_right(decision, declaration, others, sources)
    }
}

pub proof fn later_settings_change_nothing(
  earlier: [Declaration],
  all: [Declaration],
  sources: [Source],
) {
  require earlier.size <= all.size,
    identical(all[..earlier.size], earlier),
    follow_earlier_ones(earlier)

  claim every declaration in earlier { fares_the_same(declaration, earlier, all, sources) }

  prove every at in 0..earlier.size { fares_the_same(earlier[at], earlier, all, sources) } by {
    if earlier[at].if_absent is :same_as(other) {
      later_settings_change_no_text(other.position, earlier, all, sources)
    }
  }
}

proof fn later_settings_change_no_text(
  position: Size,
  earlier: [Declaration],
  all: [Declaration],
  sources: [Source],
) {
  require position < earlier.size <= all.size, identical(all[..earlier.size], earlier)
  decreases position

  claim valid_text(position, earlier, sources) == valid_text(position, all, sources)

  if earlier[position].if_absent is :same_as(other) and other.position < position {
    later_settings_change_no_text(other.position, earlier, all, sources)
  }
}
