// When a rule that a program declared is broken, and how that's reported.

part of specs

// A rule is broken if none of its settings has a problem or is skipped, and their decided texts
// don't meet it.
pub spec fn is_broken(rule: Rule, declarations: [Declaration], sources: [Source]) -> Bool {
  opaque

  can_be_judged(rule, declarations, sources) and not is_met(rule, declarations, sources)
}

pub spec fn can_be_judged(rule: Rule, declarations: [Declaration], sources: [Source]) -> Bool {
  every setting in rule.settings {
    declarations.get(setting.position) is some(declaration)
      and not has_problem(declaration, declarations, sources)
      and not is_skipped(declaration, declarations, sources)
  }
}

pub spec fn is_met(rule: Rule, declarations: [Declaration], sources: [Source]) -> Bool {
  first = text_at(0, rule, declarations, sources)
  second = text_at(1, rule, declarations, sources)
  third = text_at(2, rule, declarations, sources)
  fourth = text_at(3, rule, declarations, sources)
  set = rule.settings.count(setting => has_text(setting, declarations, sources))
  match rule.condition {
    :check(:one(passes)) => passes(first) == true
    :check(:two(passes)) => passes(first, second) == true
    :check(:three(passes)) => passes(first, second, third) == true
    :check(:four(passes)) => passes(first, second, third, fourth) == true
    :required_when(_, differs) =>
      first is not none or (if second is some(text) { differs(text) == true } else { true })
    :exactly_one => set == 1
    :at_most_one => set <= 1
  }
}

pub spec fn text_at(at: Int, rule: Rule, declarations: [Declaration], sources: [Source]) -> Text? {
  decided_text(try declarations.get((try rule.settings.get(at)).position), declarations, sources)
}

pub spec fn has_text(setting: AnySetting, declarations: [Declaration], sources: [Source]) -> Bool {
  declarations.get(setting.position) is some(declaration)
    and decided_text(declaration, declarations, sources) is not none
}

// A setting is set if some source mentions it, by any of its names and with any value.
pub spec fn is_set(setting: AnySetting, declarations: [Declaration], sources: [Source]) -> Bool {
  declarations.get(setting.position) is some(declaration)
    and any source in sources { mentions(source, declaration) }
}

// Rules count the settings that have a text, and for optional ones that's the same as being set.
pub proof fn optional_has_text_if_set(
  setting: AnySetting,
  declarations: [Declaration],
  sources: [Source],
) {
  require declarations.get(setting.position) is some(declaration)
    and declaration.if_absent is :optional

  claim has_text(setting, declarations, sources) == is_set(setting, declarations, sources)
}

pub spec fn are_all_broken_rules(
  problems: [Problem],
  all: [Rule],
  declarations: [Declaration],
  sources: [Source],
) -> Bool {
  broken = all.filter(rule => is_broken(rule, declarations, sources))
  problems.size == broken.size
    and every at, problem in problems { describes(problem, broken[at], declarations, sources) }
}

// A broken rule's problem has its sentence, its settings' keys and the summary's line for each. It
// has nothing else, so it shows no more of a secret than the summary does.
pub spec fn describes(
  problem: Problem,
  rule: Rule,
  declarations: [Declaration],
  sources: [Source],
) -> Bool {
  opaque

  problem is :broken_rule(sentence, keys, lines)
    and sentence == rule.sentence
    and keys.size == rule.settings.size
    and lines.size == rule.settings.size
    and every at, setting in rule.settings {
      keys[at] == setting.key
        and declarations.get(setting.position) is some(declaration)
        and is_summary_line(lines[at], declaration, declarations, sources)
    }
}

pub spec fn is_summary_line(
  line: Text,
  declaration: Declaration,
  declarations: [Declaration],
  sources: [Source],
) -> Bool {
  opaque

  any reading: Reading {
    obeys_precedence(:read(reading), declaration, declarations, sources)
      and line == summary.line(declaration, reading)
  }
}
