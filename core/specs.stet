// What SPEC.md says loading must do, in the terms that the claims use. None of this is compiled,
// and it mustn't share code with the loading that it judges.
//
// This file says what a whole answer must be. Each part has one topic, and precedence is the one to
// read first.

part specs/precedence, specs/followers, specs/rules, specs/warnings, specs/secrecy

import ./catalog { Catalog, Declaration, follow_earlier_ones, followers_keep_secrets }
import ./identity { AnySetting }
import ./loading { Decision, Reading }
import ./reports { Problem, Warning }
import ./rulebook { Rule }
import ./sources { Origin, Source }
import ./summary

// All that decides the settings. The declared rules aren't here, so they can't change a decision.
pub data Inputs { variable_prefix: Text?, declarations: List<Declaration>, sources: List<Source> }

pub spec fn inputs_of(catalog: Catalog, sources: [Source]) -> Inputs {
  Inputs { variable_prefix: catalog.variable_prefix, declarations: catalog.declarations, sources }
}

// A decision obeys precedence, and has just the problem or the text that its setting should.
pub spec fn Inputs.is_right_decision(self, decision: Decision, declaration: Declaration) -> Bool {
  @obeys_precedence(decision, declaration)
    and (decision is :refused(_)) == @has_problem(declaration)
    and (decision is :skipped) == @is_skipped(declaration)
    and (if decision is :read(reading) { reading.written() == @decided_text(declaration) })
}

// Each setting has the right decision.
pub spec fn Inputs.are_right_decisions(self, decisions: [Decision]) -> Bool {
  decisions.size == @declarations.size and @are_right_so_far(decisions)
}

pub spec fn Inputs.are_right_so_far(self, decisions: [Decision]) -> Bool {
  decisions.size <= @declarations.size
    and every at, decision in decisions { @is_right_decision(decision, @declarations[at]) }
}

// There's a reading for each setting, and it's the right one.
pub spec fn Inputs.are_right_readings(self, readings: [Reading]) -> Bool {
  readings.size == @declarations.size
    and every at, reading in readings { @obeys_precedence(:read(reading), @declarations[at]) }
}

// The settings' own problems come first. Then each broken rule is reported, once and in order.
pub spec fn Inputs.is_full_report(self, problems: [Problem], rules: [Rule]) -> Bool {
  own = @declarations.filter(declaration => @has_problem(declaration)).size
  own <= problems.size
    and @are_all_problems(problems[..own], @declarations)
    and @are_all_broken_rules(problems[own..], rules)
}

// Each setting that has a problem is reported, truly, once and in order.
pub spec fn Inputs.are_all_problems(self, problems: [Problem], among: [Declaration]) -> Bool {
  broken = among.filter(declaration => @has_problem(declaration))
  problems.size == broken.size
    and every at, problem in problems { @obeys_precedence(:refused(problem), broken[at]) }
}
