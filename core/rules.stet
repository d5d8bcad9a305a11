// What SPEC.md says loading must do, in terms that the claims in loading.stet and knobs.stet use.
// None of this is compiled.

import ./catalog { Catalog, Declaration }
import ./loading { Decision, Reading }
import ./reports { Problem, Warning }
import ./rulebook { AnySetting, Rule }
import ./sources { Origin, Source, reads }
import ./summary

// There's a reading for each setting, and it's the right one.
pub spec fn are_right_readings(
  readings: [Reading],
  declarations: [Declaration],
  sources: [Source],
) -> Bool {
  readings.size == declarations.size
    and every at, reading in readings { is_right(:read(reading), declarations[at], sources) }
}

// Each setting that has a problem is reported, truly, once and in order.
pub spec fn are_all_problems(
  problems: [Problem],
  declarations: [Declaration],
  sources: [Source],
) -> Bool {
  broken = declarations.filter(declaration => has_problem(declaration, sources))
  problems.size == broken.size
    and every at, problem in problems { is_right(:refused(problem), broken[at], sources) }
}

// The settings' own problems come first. Then each broken rule is reported, once and in order.
pub spec fn is_full_report(problems: [Problem], catalog: Catalog, sources: [Source]) -> Bool {
  own = catalog.declarations.filter(declaration => has_problem(declaration, sources)).size
  own <= problems.size
    and are_all_problems(problems[..own], catalog.declarations, sources)
    and are_all_broken_rules(problems[own..], catalog.rules, catalog.declarations, sources)
}

pub spec fn are_all_broken_rules(
  problems: [Problem],
  all: [Rule],
  declarations: [Declaration],
  sources: [Source],
) -> Bool {
  broken = all.filter(rule => is_broken(rule, declarations, sources))
  problems.size == broken.size
    and every at, problem in problems { describes(problem, broken[at], declarations, sources) }
}

// A rule is broken if none of its settings has a problem, and their decided texts don't meet it.
pub spec fn is_broken(rule: Rule, declarations: [Declaration], sources: [Source]) -> Bool {
  opaque

  can_be_judged(rule, declarations, sources) and not is_met(rule, declarations, sources)
}

pub spec fn can_be_judged(rule: Rule, declarations: [Declaration], sources: [Source]) -> Bool {
  every setting in rule.settings {
    declarations.get(setting.position) is some(declaration)
      and not has_problem(declaration, sources)
  }
}

pub spec fn is_met(rule: Rule, declarations: [Declaration], sources: [Source]) -> Bool {
  first = text_at(0, rule, declarations, sources)
  second = text_at(1, rule, declarations, sources)
  third = text_at(2, rule, declarations, sources)
  fourth = text_at(3, rule, declarations, sources)
  set = rule.settings.count(setting => has_text(setting, declarations, sources))
  match rule.condition {
    :check(:one(passes)) => passes(first) == true
    :check(:two(passes)) => passes(first, second) == true
    :check(:three(passes)) => passes(first, second, third) == true
    :check(:four(passes)) => passes(first, second, third, fourth) == true
    :required_when(_, differs) =>
      first is not none or (if second is some(text) { differs(text) == true } else { true })
    :exactly_one => set == 1
    :at_most_one => set <= 1
  }
}

pub spec fn has_text(setting: AnySetting, declarations: [Declaration], sources: [Source]) -> Bool {
  declarations.get(setting.position) is some(declaration)
    and decided_text(declaration, sources) is not none
}

// A setting is set if some source mentions it, by any of its names and with any value.
pub spec fn is_set(setting: AnySetting, declarations: [Declaration], sources: [Source]) -> Bool {
  declarations.get(setting.position) is some(declaration)
    and any source in sources { mentions(source, declaration) }
}

// Rules count the settings that have a text, and for optional ones that's the same as being set.
pub proof fn optional_has_text_if_set(
  setting: AnySetting,
  declarations: [Declaration],
  sources: [Source],
) {
  require declarations.get(setting.position) is some(declaration)
    and declaration.if_absent is :optional

  claim has_text(setting, declarations, sources) == is_set(setting, declarations, sources)
}

pub spec fn text_at(at: Int, rule: Rule, declarations: [Declaration], sources: [Source]) -> Text? {
  decided_text(try declarations.get((try rule.settings.get(at)).position), sources)
}

// What the deciding source gives a setting, or else its default.
pub spec fn decided_text(declaration: Declaration, sources: [Source]) -> Text? {
  opaque

  if sources.find_where(source => mentions(source, declaration)) is some(rank) {
    sources[rank].first_value(declaration.names)
  } else if declaration.if_absent is :default(text) {
    text
  } else {
    none
  }
}

// A broken rule's problem has its sentence, its settings' keys and the summary's line for each. It
// has nothing else, so it shows no more of a secret than the summary does.
pub spec fn describes(
  problem: Problem,
  rule: Rule,
  declarations: [Declaration],
  sources: [Source],
) -> Bool {
  opaque

  problem is :broken_rule(sentence, keys, lines)
    and sentence == rule.sentence
    and keys.size == rule.settings.size
    and lines.size == rule.settings.size
    and every at, setting in rule.settings {
      keys[at] == setting.key
        and declarations.get(setting.position) is some(declaration)
        and any reading: Reading {
          is_right(:read(reading), declaration, sources)
            and lines[at] == summary.line(declaration, reading)
        }
    }
}

// Each setting has the right decision.
pub spec fn are_right_decisions(
  decisions: [Decision],
  declarations: [Declaration],
  sources: [Source],
) -> Bool {
  decisions.size == declarations.size and every at, decision in decisions {
    is_right(decision, declarations[at], sources)
      and (decision is :refused(_)) == has_problem(declarations[at], sources)
      and (if decision is :read(reading) {
        reading.written() == decided_text(declarations[at], sources)
      })
  }
}

// Every warning that's due is given, and no other.
pub spec fn are_all_warnings(
  warnings: [Warning],
  declarations: [Declaration],
  sources: [Source],
) -> Bool {
  every warning: Warning {
    warnings.has(warning) == any source in sources { is_due(warning, declarations, source) }
  }
}

// A source's unknown keys and old names draw warnings. This fixes every part of a warning without
// reading a value, so none can hold one.
pub spec fn is_due(warning: Warning, declarations: [Declaration], source: Source) -> Bool {
  match warning {
    :unknown_key(origin) => origin.source == source.name
      and source.has_key(origin.key)
      and origin.key.starts_with(source.prefix)
      and not source.has_foreign_keys
      and every declaration in declarations { not declaration.names.has(origin.key) }
    :deprecated_key(origin, setting, variable) => origin.source == source.name
      and source.has_key(origin.key)
      and any declaration in declarations {
        declaration.names.aliases.has(origin.key)
          and setting == declaration.names.key
          and variable == declaration.names.variable
      }
  }
}

// A setting has a problem if it's required and no source mentions it, or if the source that decides
// it gives a malformed value, or two values.
pub spec fn has_problem(declaration: Declaration, sources: [Source]) -> Bool {
  opaque

  if sources.find_where(source => mentions(source, declaration)) is some(rank) {
    not any text: Text {
      gives_only(sources[rank], declaration, text) and declaration.accepts(text)
    }
  } else {
    declaration.if_absent is :required
  }
}

pub spec fn gives_only(source: Source, declaration: Declaration, text: Text) -> Bool {
  every key: Text {
    every value: Text {
      if reads(source, declaration.names, key) and source.says(key, value) { value == text }
    }
  }
}

// The highest-ranking source that mentions a setting decides it. Its default counts only if none
// do.
pub spec fn is_right(decision: Decision, declaration: Declaration, sources: [Source]) -> Bool {
  if every source in sources { not mentions(source, declaration) } {
    follows_absence(decision, declaration)
  } else {
    every rank, source in sources {
      if mentions(source, declaration)
          and every higher in 0..rank { not mentions(sources[higher], declaration) } {
        follows_source(decision, declaration, source)
      }
    }
  }
}

pub spec fn mentions(source: Source, declaration: Declaration) -> Bool {
  any key: Text {
    any value: Text {
      reads(source, declaration.names, key) and source.says(key, value)
    }
  }
}

pub spec fn follows_absence(decision: Decision, declaration: Declaration) -> Bool {
  match declaration.if_absent {
    :required => decision is :refused(:missing(setting, variable))
      and setting == declaration.names.key
      and variable == declaration.names.variable
    :optional => decision is :read(:unset)
    :default(text) => decision is :read(:default(used)) and used == text
    :same_as(_) =>
      decision is :read(:same_as(_, _, _)) | :refused(:unsuitable(_, _, _, _)) | :skipped
  }
}

// The source's value is used if it's valid and the source gives no other. A problem is reported
// only if the source really has it.
pub spec fn follows_source(decision: Decision, declaration: Declaration, source: Source) -> Bool {
  match decision {
    :read(:given(origin, text)) => gives(source, declaration, origin, text)
      and declaration.accepts(text)
      and gives_only(source, declaration, text)
      and source.first_key(source.keys_for(declaration.names)) == origin.key
    :refused(:malformed(setting, origin, expected, shown)) => setting == declaration.names.key
      and expected == declaration.expected
      and any text: Text {
        gives(source, declaration, origin, text)
          and not declaration.accepts(text)
          and (if declaration.is_secret { shown is none } else { shown == text })
      }
    :refused(:conflict(setting, first, second)) => setting == declaration.names.key
      and any one: Text {
        any other: Text {
          one != other
            and gives(source, declaration, first, one)
            and gives(source, declaration, second, other)
        }
      }
    else => false
  }
}

pub spec fn gives(source: Source, declaration: Declaration, origin: Origin, text: Text) -> Bool {
  origin.source == source.name
    and reads(source, declaration.names, origin.key)
    and source.says(origin.key, text)
}

// Whether two declarations are the same, apart from a secret's default.
pub spec fn look_alike(one: Declaration, other: Declaration) -> Bool {
  identical(other, Declaration { ..one, if_absent: other.if_absent })
    and (one.if_absent == other.if_absent
      or (one.is_secret and one.if_absent is :default(_) and other.if_absent is :default(_)))
}

pub spec fn all_look_alike(ones: [Declaration], others: [Declaration]) -> Bool {
  ones.size == others.size and every at, one in ones { look_alike(one, others[at]) }
}

// Whether two lists of sources have the same names, prefixes and keys, and say the same of a
// setting unless it's secret.
pub spec fn agree_on(declaration: Declaration, ones: [Source], others: [Source]) -> Bool {
  ones.size == others.size and every rank, one in ones {
    one.name == others[rank].name and one.prefix == others[rank].prefix and every key: Text {
      one.has_key(key) == others[rank].has_key(key) and every value: Text {
        if not declaration.is_secret and declaration.names.has(key) {
          one.says(key, value) == others[rank].says(key, value)
        }
      }
    }
  }
}
