// Compares the package with the model, on generated declarations, rules and sources.

import knobs { Source }
import ./driver { declare_all, outcome, reports, sources_of }
import ./helpers { load_error }
import ./model { Absence, Draft, Label, Model, Name, Page, Prefix, RuleDraft, Sheet, Value, key_of }

fn expect_same_load(prefix: Prefix, drafts: [Draft], rules: [RuleDraft], pages: [Page]) {
  (model, schema, handles) = declare_all(prefix, drafts, rules)
  sources = sources_of(pages, _ => false)
  warnings = pages.flat_map(page => model.warnings(page))
  problems =
    model.drafts.map(draft => model.fair_problems(draft, pages)).filter(fair => not fair.is_empty())
  broken = model.rules.filter(rule => model.breaks(rule, pages))

  if load_error(schema, sources) is some(error) {
    expect not error.problems.is_empty() and error.problems.size == problems.size + broken.size
    for at, fair in problems { expect fair.has(error.problems[at]) }
    for at, rule in broken {
      expect model.is_fair_report(error.problems[problems.size + at], rule, pages)
    }

    expect error.warnings == warnings
    return
  }

  values = schema.load(sources)
  lines = values.summary().lines().map(line => "{line}")
  expect problems.is_empty() and broken.is_empty() and lines.size == model.drafts.size
  expect values.warnings == warnings
  for at, draft in model.drafts {
    (key, value): (Text, Text?) = match handles[at] {
      :always(setting) => (setting.key, some(values.get(setting)))
      :maybe(setting) => (setting.key, values.get(setting))
    }

    expect key == key_of(draft.route()) and value == model.written(draft, pages)
    expect model.fair_summary_lines(draft, pages).has(lines[at])
  }
}

test "it agrees with a plain model" (prefix: Prefix, drafts: List<Draft>, sheets: List<Sheet>) {
  model = declare_all(prefix, drafts).0
  pages = model.pages(sheets)
  expect_same_load(prefix, drafts, [], pages)
  expect_same_load(prefix, model.sound_drafts(pages), [], pages)
}

// Drafts seldom leave several optional settings for a rule to name, so these never collide.
data Simple { if_absent: Absence?, is_secret: Bool }

fn drafts_of(simple: [Simple; 4]) -> List<Draft> {
  List.filled_by(4, at => Draft {
    labels: [Label { name: Name.all[at], aliases: [] }],
    moved_from: [[:e, Name.all[at]]],
    if_absent: simple[at].if_absent else :optional,
    is_secret: simple[at].is_secret,
  })
}

test "its rules agree with a plain model" (
  prefix: Prefix,
  simple: [Simple; 4],
  rules: List<RuleDraft>,
  sheets: List<Sheet>,
) {
  drafts = drafts_of(simple)
  model = declare_all(prefix, drafts).0
  pages = model.pages(sheets)
  expect_same_load(prefix, drafts, rules, pages)

  // One broken rule hides every value, so this goes on to leave out the rules that are broken.
  sound = declare_all(prefix, model.sound_drafts(pages), rules).0
  expect_same_load(prefix, sound.drafts, sound.rules, pages)
  held = sound.rules.filter(rule => not sound.breaks(rule, pages))
  expect_same_load(prefix, sound.drafts, held, pages)
}

// Drafts seldom make a long chain, so in these each setting follows the one before it.
data Link { is_secret: Bool, is_strict: Bool }

fn chain_of(default: Value, links: [Link; 4]) -> List<Draft> {
  List.filled_by(4, at => Draft {
    labels: [Label { name: Name.all[at], aliases: [] }],
    moved_from: [[:e, Name.all[at]]],
    if_absent: match default {
      _ if at > 0 => :follows(u8(at - 1), links[at].is_strict)
      _ if default.is_valid => :default(default)
      else => :required
    },
    is_secret: links[at].is_secret,
  })
}

test "a chain of followers agrees with a plain model, and keeps its secrets" (
  default: Value,
  links: [Link; 4],
  rules: List<RuleDraft>,
  sheets: List<Sheet>,
) {
  drafts = chain_of(default, links)
  model = declare_all(:shop, drafts, rules).0
  pages = model.pages(sheets)
  expect_same_load(:shop, drafts, [], pages)
  expect_same_load(:shop, drafts, rules, pages)
  for tried in [model, Model { ..model, rules: [] }] {
    expect reports(tried, pages, disguise: true) == reports(tried, pages, disguise: false)
  }
}

// Reads a warning as a person would, and returns the old key and the names that it offers.
fn advice_in(warning: Str) -> (Str, List<Str>)? {
  advice = try warning.cut_text(" is deprecated; use ").1
  (warning.cut(' ').0, advice.trim_suffix(")").split_text(" (or ").list())
}

fn expect_advice_works(prefix: Prefix, drafts: [Draft], pages: [Page]) {
  (_, schema, handles) = declare_all(prefix, drafts)
  values = outcome(schema, handles, pages).0
  for rank, page in pages {
    warnings = outcome(schema, handles, [page]).1
    for warning in warnings {
      (old_key, offered) = advice_in(warning) else continue
      for name in offered {
        var renamed = copy pages
        for edit line in renamed[rank].lines {
          if line.0 == old_key { line.0 = name }
        }

        expect outcome(schema, handles, renamed).0 == values
        expect outcome(schema, handles, [renamed[rank]]).1
          == warnings.filter(other => other != warning)
      }
    }
  }
}

test "taking a warning's advice keeps the values, and ends just that warning" (
  prefix: Prefix,
  drafts: List<Draft>,
  sheets: List<Sheet>,
) {
  model = declare_all(prefix, drafts).0
  pages = model.pages(sheets)
  expect_advice_works(prefix, model.sound_drafts(pages), pages)
}

test "rules only add their lines to the reference" (
  prefix: Prefix,
  simple: [Simple; 4],
  rules: List<RuleDraft>,
) {
  (model, schema, _) = declare_all(prefix, drafts_of(simple), rules)
  plain = declare_all(prefix, model.drafts).1.reference().split_text("\n\n").map(entry => "{entry}")
  var entries = List<Text>()
  for at, draft in model.drafts {
    entries.push(([plain[at]] + model.rule_lines(draft)).join("\n"))
  }

  expect schema.reference() == entries.join("\n\n")
}

test "the reference has just the keys that are read" (prefix: Prefix, drafts: List<Draft>) {
  (model, schema, _) = declare_all(prefix, drafts)
  entries = schema.reference().split_text("\n\n").filter(entry => not entry.is_empty())
  expect entries.size == model.drafts.size
  for at, draft in model.drafts {
    lines = entries[at].lines()
    old_names = lines.filter_map(line => line.strip_prefix("    Deprecated: "))
    current = Set.of(model.spellings(draft.route()))
    expect listed(lines[..1]) == current
    expect listed(old_names) == Set.of(model.keys(draft)).difference(current)

    for key in model.keys(draft) {
      probe = [Source("probe", [(key, "1")])]
      warnings = load_error(schema, probe)?.warnings else schema.load(probe).warnings
      expect not warnings.any(warning => warning is :unknown_key(_))
    }
  }
}

fn listed(lines: [Str]) -> Set<Text> {
  Set.of(lines.flat_map(line => line.split_text(", ").map(key => "{key}")))
}

test "no report depends on a secret" (prefix: Prefix, drafts: List<Draft>, sheets: List<Sheet>) {
  model = declare_all(prefix, drafts).0
  pages = model.pages(sheets)
  sound = declare_all(prefix, model.sound_drafts(pages)).0
  expect reports(model, pages, disguise: true) == reports(model, pages, disguise: false)
  expect reports(sound, pages, disguise: true) == reports(sound, pages, disguise: false)
}

test "no rule's report depends on a secret that fares the same" (
  prefix: Prefix,
  simple: [Simple; 4],
  rules: List<RuleDraft>,
  sheets: List<Sheet>,
) {
  model = declare_all(prefix, drafts_of(simple), rules).0
  pages = model.pages(sheets)
  expect reports(model, pages, disguise: true) == reports(model, pages, disguise: false)
}
