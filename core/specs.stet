// What SPEC.md says loading must do, in the terms that the claims use. None of this is compiled,
// and it mustn't share code with the loading that it judges.
//
// This file says what a whole answer must be. Each part has one topic, and precedence is the one to
// read first.

part specs/precedence, specs/followers, specs/rules, specs/warnings, specs/secrecy

import ./catalog { Catalog, Declaration, follow_earlier_ones, followers_keep_secrets }
import ./loading { Decision, Reading }
import ./reports { Problem, Warning }
import ./rulebook { AnySetting, Rule }
import ./sources { Origin, Source, reads }
import ./summary

// A decision obeys precedence, and has just the problem or the text that its setting should.
pub spec fn is_right_decision(
  decision: Decision,
  declaration: Declaration,
  declarations: [Declaration],
  sources: [Source],
) -> Bool {
  obeys_precedence(decision, declaration, declarations, sources)
    and (decision is :refused(_)) == has_problem(declaration, declarations, sources)
    and (decision is :skipped) == is_skipped(declaration, declarations, sources)
    and (if decision is :read(reading) {
      reading.written() == decided_text(declaration, declarations, sources)
    })
}

// Each setting has the right decision.
pub spec fn are_right_decisions(
  decisions: [Decision],
  declarations: [Declaration],
  sources: [Source],
) -> Bool {
  decisions.size == declarations.size and are_right_so_far(decisions, declarations, sources)
}

pub spec fn are_right_so_far(
  decisions: [Decision],
  declarations: [Declaration],
  sources: [Source],
) -> Bool {
  decisions.size <= declarations.size and every at, decision in decisions {
    is_right_decision(decision, declarations[at], declarations, sources)
  }
}

// There's a reading for each setting, and it's the right one.
pub spec fn are_right_readings(
  readings: [Reading],
  declarations: [Declaration],
  sources: [Source],
) -> Bool {
  readings.size == declarations.size and every at, reading in readings {
    obeys_precedence(:read(reading), declarations[at], declarations, sources)
  }
}

// The settings' own problems come first. Then each broken rule is reported, once and in order.
pub spec fn is_full_report(problems: [Problem], catalog: Catalog, sources: [Source]) -> Bool {
  declarations = catalog.declarations
  own = declarations.filter(declaration => has_problem(declaration, declarations, sources)).size
  own <= problems.size
    and are_all_problems(problems[..own], declarations, declarations, sources)
    and are_all_broken_rules(problems[own..], catalog.rules, declarations, sources)
}

// Each setting that has a problem is reported, truly, once and in order.
pub spec fn are_all_problems(
  problems: [Problem],
  among: [Declaration],
  declarations: [Declaration],
  sources: [Source],
) -> Bool {
  broken = among.filter(declaration => has_problem(declaration, declarations, sources))
  problems.size == broken.size and every at, problem in problems {
    obeys_precedence(:refused(problem), broken[at], declarations, sources)
  }
}
