// Decides each setting's value from the sources.

import ./catalog { Catalog, Declaration }
import ./judging
import ./reports { LoadError, Problem, Warning }
import ./sources { Entry, Origin, Source }
import ./specs

// The text that a setting's value is parsed from.
pub type Reading =
  | given(origin: Origin, text: Text)
  | default(text: Text)
  | same_as(other: Text, text: Text)
  | unset

pub fn Reading.written(self) -> Str? {
  claim if self is :given(_, text) | :default(text) | :same_as(_, text) {
    result == text
  } else {
    result is none
  }

  match self {
    :given(_, text) | :default(text) | :same_as(_, text) => text
    :unset => none
  }
}

// Whether a reading is one that the setting's kind can make a value of.
spec fn Reading.suits(self, declaration: Declaration) -> Bool {
  match self {
    :given(_, text) | :default(text) | :same_as(_, text) => declaration.accepts(text)
    :unset => declaration.if_absent is :optional
  }
}

pub spec fn all_suit(readings: [Reading], declarations: [Declaration]) -> Bool {
  opaque

  readings.size == declarations.size
    and every at, reading in readings { reading.suits(declarations[at]) }
}

// Has a reading for each of the catalog's declarations, in the same order.
pub data Loaded { readings: List<Reading>, warnings: List<Warning> }

pub fn load(catalog: Catalog, sources: [Source]) -> Loaded fails LoadError {
  spec declarations = catalog.declarations
  spec inputs = specs.inputs_of(catalog, sources)

  claim if succeeds { result.readings.size == catalog.declarations.size }

  claim fails
    == ((any declaration in declarations { inputs.has_problem(declaration) })
      or any rule in catalog.rules { inputs.is_broken(rule) })
  claim if succeeds { inputs.are_right_readings(result.readings) }

  claim if succeeds {
    every at, reading in result.readings {
      reading.written() == inputs.decided_text(declarations[at])
    }
  }

  claim if succeeds { all_suit(result.readings, declarations) }
  claim if succeeds { inputs.followers_agree(result.readings) }

  claim if fails LoadError(error) { inputs.is_full_report(error.problems, catalog.rules) }

  claim if succeeds { inputs.are_all_warnings(result.warnings) }

  claim if fails LoadError(error) { inputs.are_all_warnings(error.warnings) }

  decisions = decide_all(catalog, sources)
  broken_rules = judging.broken_rules(catalog, decisions, proof_only(inputs))

  spec decided = decisions
  var readings = List<Reading>(), problems = List<Problem>()
  for at, decision in take decisions {
    // That first claim rests on this, and on a setting's being skipped only after a problem.
    invariant if problems.is_empty() {
      readings.size == at and every done in 0..at { decided[done] is :read(_) }
    }

    invariant inputs.are_all_problems(problems, declarations[..at])
    invariant if problems.is_empty() {
      every done, reading in readings { decided[done] == :read(reading) }
    }

    match take decision {
      :read(reading) => readings.push(reading)
      :refused(problem) => problems.push(problem)
      :skipped => {}
    }
  }

  problems.append(broken_rules)
  warnings = all_warnings(catalog, sources)
  if not problems.is_empty() { fail LoadError { problems, warnings } }
  prove every at, reading in readings { inputs.is_right_decision(:read(reading), declarations[at]) }

  proof specs.followers_have_the_same_text(readings, inputs)
  Loaded { readings, warnings }
}

// A setting is skipped if it needs another's text, and a problem has left that one with no value.
pub type Decision = read(Reading) | refused(Problem) | skipped

fn decide_all(catalog: Catalog, sources: [Source]) -> List<Decision> {
  spec declarations = catalog.declarations
  spec inputs = specs.inputs_of(catalog, sources)

  claim result.size == catalog.declarations.size

  // So the first setting that has no value has a problem to report.
  claim every at, decision in result {
    if decision is :skipped {
      any before in 0..at { result[before] is not :read(_) }
    }
  }

  claim inputs.are_right_decisions(result)
  claim every at, decision in result {
    if decision is :read(reading) { reading.suits(declarations[at]) }
  }

  var decisions = List<Decision>()
  decisions.reserve(catalog.declarations.size)
  for at, declaration in catalog.declarations {
    invariant decisions.size == at
    invariant inputs.are_right_so_far(decisions)
    invariant every done, decision in decisions { inputs.is_passed_on(decision, done) }

    decisions.push(decide(declaration, catalog, decisions, sources))
    proof specs.decision_is_passed_on(decisions[at], at, inputs)
  }

  decisions
}

// `earlier` has a decision for each setting that was declared before this one.
fn decide(
  declaration: Declaration,
  catalog: Catalog,
  earlier: [Decision],
  sources: [Source],
) -> Decision {
  spec inputs = specs.inputs_of(catalog, sources)
  spec is_ready = if declaration.if_absent is :same_as(other) {
    earlier.get(other.position) is some(decision) and inputs.is_passed_on(decision, other.position)
  } else {
    true
  }

  claim if result is :skipped {
    any before in 0..earlier.size { earlier[before] is not :read(_) }
  }

  claim if is_ready { inputs.obeys_precedence(result, declaration) }

  claim if is_ready { (result is :refused(_)) == inputs.has_problem(declaration) }

  claim if is_ready { (result is :skipped) == inputs.is_skipped(declaration) }

  claim if result is :read(reading) and declaration.has_valid_default() {
    reading.suits(declaration)
  }

  claim if is_ready and result is :read(reading) {
    reading.written() == inputs.decided_text(declaration)
  }

  claim if result is :refused(:malformed(_, _, _, some(_)) | :unsuitable(_, _, _, some(_))) {
    not declaration.is_secret
  }

  for source in sources {
    entries = source.entries_for(source.keys_for(declaration.names, catalog.variable_prefix))
    if not entries.is_empty() { return decide_from_source(declaration, source.name, entries) }
  }

  match declaration.if_absent {
    :required => :refused(:missing(declaration.names.key, declaration.names.variable))
    :optional => :read(:unset)
    :default(text) => :read(:default(text))
    :same_as(other) => {
      decision = earlier.get(other.position) else panic("a followed setting has been decided")
      decide_from_followed(declaration, other.key, decision)
    }
  }
}

// `decision` is that of the `other` setting, whose text this one takes.
fn decide_from_followed(declaration: Declaration, other: Str, decision: Decision) -> Decision {
  :read(reading) = decision else return :skipped
  text = reading.written() else panic("a followed setting isn't optional")
  if declaration.accepts(text) { return :read(:same_as(other, text)) }
  shown = declaration.disclose(text)
  :refused(:unsuitable(declaration.names.key, other, declaration.expected, shown))
}

// `entries` are all that the deciding source says about the setting.
fn decide_from_source(declaration: Declaration, source: Str, entries: [Entry]) -> Decision {
  require not entries.is_empty()

  first = entries[0]
  origin = Origin { source, key: first.key }
  if entries.first_where(entry => entry.value != first.value) is some(other) {
    return :refused(:conflict(declaration.names.key, origin, Origin { source, key: other.key }))
  }

  if declaration.accepts(first.value) { return :read(:given(origin, first.value)) }
  shown = declaration.disclose(first.value)
  :refused(:malformed(declaration.names.key, origin, declaration.expected, shown))
}

fn all_warnings(catalog: Catalog, sources: [Source]) -> List<Warning> {
  claim specs.inputs_of(catalog, sources).are_all_warnings(result)

  sources.flat_map(source => warnings_from(source, catalog))
}

fn warnings_from(source: Source, catalog: Catalog) -> List<Warning> {
  claim every warning: Warning {
    result.has(warning)
      == specs.is_due(warning, source, catalog.declarations, catalog.variable_prefix)
  }

  source.keys().filter_map(key => warning_about(key, source, catalog))
}

fn warning_about(key: Str, source: Source, catalog: Catalog) -> Warning? {
  spec is_declared = any declaration in catalog.declarations { declaration.names.has(key) }
  spec is_old = any declaration in catalog.declarations { declaration.names.aliases.has(key) }

  claim (result is some(:unknown_key(_)))
    == (not is_declared and source.flags_unknown(key, catalog.variable_prefix))
  claim (result is some(:deprecated_key(_, _, _))) == is_old

  // All that a warning holds is a source's name and some keys, so it can't give away a value.
  claim if result is some(:unknown_key(origin)) {
    origin.source == source.name and origin.key == key
  }

  claim if result is some(:deprecated_key(origin, setting, replacements)) {
    origin.source == source.name and origin.key == key and any declaration in catalog.declarations {
      declaration.names.aliases.has(key)
        and setting == declaration.names.key
        and specs.are_offered(replacements, source, declaration, catalog.variable_prefix)
    }
  }

  origin = Origin { source: source.name, key }
  names = catalog.owner(key)?.names else {
    return if source.flags_unknown(key, catalog.variable_prefix) {
      :unknown_key(origin)
    } else {
      none
    }
  }

  if names.aliases.has(key) {
    :deprecated_key(origin, names.key, source.replacements(names, catalog.variable_prefix))
  } else {
    none
  }
}
