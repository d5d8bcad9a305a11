// Judges the declared rules, once every setting has been decided. Only the claims use `inputs`.
//
// The claims here are conditional, and have no `proved require`. With one, every importer's release
// would have to prove them again.

import ./catalog { Catalog, is_within }
import ./loading { Decision, Reading }
import ./reports { Problem }
import ./rulebook { Rule }
import ./specs { Inputs }
import ./summary

// Returns a problem for each broken rule, in the order that they were declared.
pub fn broken_rules(
  catalog: Catalog,
  decisions: [Decision],
  inputs: ProofOnly<Inputs>,
) -> List<Problem> {
  spec are_right =
    identical(inputs.declarations, catalog.declarations) and inputs.are_right_decisions(decisions)

  claim if are_right { inputs.are_all_broken_rules(result, catalog.rules) }

  var problems = List<Problem>()
  for at, rule in catalog.rules {
    invariant if are_right { inputs.are_all_broken_rules(problems, catalog.rules[..at]) }

    if problem_with(rule, catalog, decisions, inputs) is some(problem) { problems.push(problem) }
  }

  problems
}

fn problem_with(
  rule: Rule,
  catalog: Catalog,
  decisions: [Decision],
  inputs: ProofOnly<Inputs>,
) -> Problem? {
  spec declarations = catalog.declarations
  spec are_right = identical(inputs.declarations, declarations)
    and is_within(rule, declarations)
    and inputs.are_right_decisions(decisions)

  claim if are_right { (result is not none) == inputs.is_broken(rule) }

  claim if are_right and result is some(problem) { inputs.describes(problem, rule) }

  readings = try readings_for(rule, decisions)
  written = readings.map(reading => reading.written())
  prove if are_right {
    every at, text in written { text == inputs.text_at(at, rule) }
  }

  prove if are_right {
    written.count(text => text is not none)
      == rule.settings.count(setting => inputs.has_text(setting))
  }

  if rule.holds(written) { return none }

  // The summary's lines leave secrets out.
  lines = List.filled_by(
    rule.settings.size,
    at => summary.line(catalog.declaration_of(rule.settings[at]), readings[at]),
  )
  prove if are_right {
    every at, setting in rule.settings {
      inputs.obeys_precedence(:read(readings[at]), declarations[setting.position])
        and lines[at] == summary.line(declarations[setting.position], readings[at])
    }
  }

  prove if are_right {
    every at, setting in rule.settings {
      inputs.is_summary_line(lines[at], declarations[setting.position])
    }
  }

  :broken_rule(rule.sentence, rulebook.keys(rule.settings), lines)
}

// Returns none if one of the rule's settings has no value, because of its own problem or another's.
fn readings_for(rule: Rule, decisions: [Decision]) -> List<Reading>? {
  // An importer's release proves guards from this, so it has to stay short and stand by itself.
  claim if result is some(found) { found.size == rule.settings.size }

  claim (result is none) == any setting in rule.settings {
    decisions.get(setting.position) is some(:refused(_) | :skipped)
  }

  claim if result is some(found) {
    every at, setting in rule.settings { decisions.get(setting.position) == some(:read(found[at])) }
  }

  var readings = List<Reading>()
  for setting in rule.settings {
    decision = decisions.get(setting.position) else panic("a rule's settings have been decided")
    :read(reading) = decision else return none
    readings.push(reading)
  }

  readings
}
