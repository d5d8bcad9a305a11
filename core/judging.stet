// Judges the declared rules, once every setting has been decided.

import ./catalog { Catalog }
import ./loading { Decision, Reading }
import ./reports { Problem }
import ./rulebook { Rule }
import ./summary

// Returns a problem for each broken rule, in the order that they were declared.
pub fn broken_rules(catalog: Catalog, decisions: [Decision]) -> List<Problem> {
  require decisions.size == catalog.declarations.size

  catalog.rules.filter_map(rule => problem_with(rule, catalog, decisions))
}

fn problem_with(rule: Rule, catalog: Catalog, decisions: [Decision]) -> Problem? {
  readings = try readings_for(rule, decisions)
  if rule.holds(readings.map(reading => reading.written())) { return none }

  // The summary's lines leave secrets out.
  declarations = rule.settings.map(setting => catalog.declarations[setting.position])
  :broken_rule(rule.sentence, rulebook.keys(rule.settings), summary.lines(declarations, readings))
}

// Returns none if one of the rule's settings has a problem of its own.
fn readings_for(rule: Rule, decisions: [Decision]) -> List<Reading>? {
  var readings = List<Reading>()
  for setting in rule.settings {
    :read(reading) = decisions[setting.position] else return none
    readings.push(reading)
  }

  readings
}
