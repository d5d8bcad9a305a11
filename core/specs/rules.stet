// When a rule that a program declared is broken, and how that's reported.

part of specs

// A rule is broken if none of its settings has a problem or is skipped, and their decided texts
// don't meet it.
pub spec fn Inputs.is_broken(self, rule: Rule) -> Bool {
  opaque

  @can_be_judged(rule) and not @is_met(rule)
}

pub spec fn Inputs.can_be_judged(self, rule: Rule) -> Bool {
  every setting in rule.settings {
    @declarations.get(setting.position) is some(declaration)
      and not @has_problem(declaration)
      and not @is_skipped(declaration)
  }
}

pub spec fn Inputs.is_met(self, rule: Rule) -> Bool {
  first = @text_at(0, rule)
  second = @text_at(1, rule)
  third = @text_at(2, rule)
  fourth = @text_at(3, rule)
  set = rule.settings.count(setting => @has_text(setting))
  match rule.condition {
    :check(:one(passes)) => passes(first) == true
    :check(:two(passes)) => passes(first, second) == true
    :check(:three(passes)) => passes(first, second, third) == true
    :check(:four(passes)) => passes(first, second, third, fourth) == true
    :required_when(_, differs) =>
      first is not none or (if second is some(text) { differs(text) == true } else { true })
    :exactly_one => set == 1
    :at_most_one => set <= 1
  }
}

pub spec fn Inputs.text_at(self, at: Int, rule: Rule) -> Text? {
  @decided_text(try @declarations.get((try rule.settings.get(at)).position))
}

pub spec fn Inputs.has_text(self, setting: AnySetting) -> Bool {
  @declarations.get(setting.position) is some(declaration)
    and @decided_text(declaration) is not none
}

// A setting is set if some source mentions it, by any of its names and with any value.
pub spec fn Inputs.is_set(self, setting: AnySetting) -> Bool {
  @declarations.get(setting.position) is some(declaration)
    and any source in @sources { @mentions(source, declaration) }
}

// Rules count the settings that have a text, and for optional ones that's the same as being set.
pub proof fn optional_has_text_if_set(setting: AnySetting, inputs: Inputs) {
  require inputs.declarations.get(setting.position) is some(declaration)
    and declaration.if_absent is :optional

  claim inputs.has_text(setting) == inputs.is_set(setting)
}

pub spec fn Inputs.are_all_broken_rules(self, problems: [Problem], rules: [Rule]) -> Bool {
  broken = rules.filter(rule => @is_broken(rule))
  problems.size == broken.size and every at, problem in problems { @describes(problem, broken[at]) }
}

// A broken rule's problem has its sentence, its settings' keys and the summary's line for each. It
// has nothing else, so it shows no more of a secret than the summary does.
pub spec fn Inputs.describes(self, problem: Problem, rule: Rule) -> Bool {
  opaque

  problem is :broken_rule(sentence, keys, lines)
    and sentence == rule.sentence
    and keys.size == rule.settings.size
    and lines.size == rule.settings.size
    and every at, setting in rule.settings {
      keys[at] == setting.key
        and @declarations.get(setting.position) is some(declaration)
        and @is_summary_line(lines[at], declaration)
    }
}

pub spec fn Inputs.is_summary_line(self, line: Text, declaration: Declaration) -> Bool {
  opaque

  any reading: Reading {
    @obeys_precedence(:read(reading), declaration) and line == summary.line(declaration, reading)
  }
}
