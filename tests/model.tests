// Compares the package with a plain reading of the spec. There are few names and values, so that
// declarations often collide and sources often overlap. The model calls none of the package's code.

import knobs { AnySetting, Origin, Problem, Schema, Setting, Source, Warning }
import knobs/kinds { Kind }
import ./helpers { error_text, load_error, printed }

// The last two can share a variable with other keys, and A can be its own variable.
table Name | in_key: Str | in_variable: Str {
  a        | "a"         | "A"
  b        | "b"         | "B"
  c        | "c"         | "C"
  d        | "d2"        | "D2"
  e        | "é"         | "é"
  hyphened | "a-b"       | "A_B"
  capital  | "A"         | "A"
}

// A stand-in is valid just when its value is, and no two are the same.
table Value | written: Str | stand_in: Str | is_valid: Bool {
  one       | "1"          | "hunter2"     | true
  two       | "2"          | "swordfish"   | true
  padded    | " 1 "        | "3"           | true
  bad       | "?"          | "what?"       | false
  empty     | ""           | "??"          | false
}

// This takes its text exactly, so the model sees any change to it on the way.
fn answer() -> Kind<Text> { kinds.custom("an answer", parse_answer) }

fn parse_answer(written: Str) -> Text? {
  if written.is_empty() or written.has('?') { none } else { written }
}

// A follower may accept less than the setting that it follows.
fn strict_answer() -> Kind<Text> { kinds.custom("an answer", parse_strict_answer) }

fn parse_strict_answer(written: Str) -> Text? {
  if written == Value.two.written or written == Value.two.stand_in { return none }
  parse_answer(written)
}

// The parts of a key.
type Route = List<Name> where 1 <= it.size <= 3

data Label { name: Name, aliases: List<Name> } where aliases.size <= 2

// A follower's number picks one of the settings before it.
type Absence = required | optional | default(Value) | follows(other: u8, is_strict: Bool)

// Its labels are those of its groups, outermost first, and then its own.
data Draft { labels: List<Label>, moved_from: List<Route>, if_absent: Absence, is_secret: Bool }
  where 1 <= labels.size <= 3 and moved_from.size <= 2

// A key that's made up seldom hits a setting, so most are picked from the declared ones.
type Choice = current(draft: u8) | declared(draft: u8, name: u8) | made_up(Route, is_variable: Bool)

// If it's an environment, the schema that makes it has the prefix `maker`.
data Sheet { is_environment: Bool, maker: Prefix, lines: List<(Choice, Value)> }

table Prefix | text: Str? {
  shop       | "X_"
  empty      | ""
  absent     | none
}

// Each number picks one of the declared settings.
type RuleDraft =
  | check(first: u8, second: u8)
  | required_when(required: u8, trigger: u8, Value)
  | one_of(Picks, is_exact: Bool)

type Picks = List<u8> where it.size <= 3

// The declarations that were accepted.
data Model { prefix: Prefix, drafts: List<Draft> = [], rules: List<RuleDraft> = [] }

fn key_of(route: [Name]) -> Text { route.map(name => name.in_key).join(".") }

// Returns the route's key, and then its variable if the schema has those.
fn Model.spellings(self, route: [Name]) -> List<Text> {
  prefix = @prefix.text else return [key_of(route)]
  [key_of(route), "{prefix}{route.map(name => name.in_variable).join("_")}"]
}

fn Draft.route(self) -> List<Name> { @labels.map(label => label.name) }

fn Draft.accepts(self, value: Value) -> Bool {
  value.is_valid and not (value is :two and @if_absent is :follows(_, true))
}

// Returns each way to pick one name from every label, with the current one first, and then the
// places that it was moved from.
fn Draft.routes(self) -> List<List<Name>> {
  var routes: List<List<Name>> = [[]]
  for label in @labels {
    names = [label.name].list() + label.aliases
    routes = routes.flat_map(route => names.map(name => route + [name]))
  }

  for route in @moved_from { routes.push(route) }
  routes
}

fn Model.keys(self, draft: Draft) -> List<Text> {
  draft.routes().flat_map(route => @spellings(route))
}

fn Model.variable(self, draft: Draft) -> Text? {
  try @spellings(draft.route()).first_where(key => key != key_of(draft.route()))
}

fn Model.owner(self, key: Text) -> Draft? {
  try @drafts.first_where(draft => @keys(draft).has(key))
}

fn Model.is_old_name(self, key: Text) -> Bool {
  @owner(key) is some(owner) and not @spellings(owner.route()).has(key)
}

fn Model.refuses(self, draft: Draft) -> Bool {
  draft.routes().count(route => route == draft.route()) > 1
    or (draft.if_absent is :default(value) and not value.is_valid)
    or @keys(draft).any(key => @owner(key) is not none)
    or (draft.if_absent is :follows(other, _)
      and (@drafts.is_empty()
        or pick(@drafts, other).if_absent is :optional
        or (draft.is_secret and not @is_secret(pick(@drafts, other)))))
}

// Returns the setting that a declared one directly follows.
fn Model.followed(self, draft: Draft) -> Draft? {
  :follows(other, _) = draft.if_absent else return none
  pick(@drafts[..try @drafts.find(draft)], other)
}

// Returns a setting, the one that it follows, and so on.
fn Model.chain(self, draft: Draft) -> List<Draft> {
  other = @followed(draft) else return [draft]
  [draft] + @chain(other)
}

fn Model.is_secret(self, draft: Draft) -> Bool { @chain(draft).any(link => link.is_secret) }

// A source as the caller wrote it.
data Page { name: Text, is_environment: Bool, maker: Prefix, lines: List<(Text, Value)> }

fn Model.pages(self, sheets: [Sheet]) -> List<Page> {
  List.filled_by(sheets.size, rank => Page {
    name: if sheets[rank].is_environment { "environment" } else { "file {rank}" },
    is_environment: sheets[rank].is_environment,
    maker: sheets[rank].maker,
    lines: sheets[rank].lines.map(((choice, value)) => (@chosen(choice), value)),
  })
}

fn Model.chosen(self, choice: Choice) -> Text {
  match choice {
    :made_up(route, is_variable) => pick(@spellings(route), if is_variable { 1 } else { 0 })
    _ if @drafts.is_empty() => "X_STRAY"
    :current(draft) => key_of(pick(@drafts, draft).route())
    :declared(draft, name) => pick(@keys(pick(@drafts, draft)), name)
  }
}

fn pick<T: Copy + Owned>(items: [T], number: u8) -> T { items[Int(number) % items.size] }

// Leaves out an environment's variables that belong to other programs. An old name is always ours.
fn Model.visible(self, page: Page) -> List<(Text, Value)> {
  if not page.is_environment { return page.lines }
  page.lines.filter(((key, _)) => key.starts_with(@prefix.text else "") or @is_old_name(key))
}

// Returns all that the deciding source says about a setting, which is nothing if none mentions it.
fn Model.mentions(self, draft: Draft, pages: [Page]) -> List<(Origin, Value)> {
  keys = @keys(draft)
  for page in pages {
    lines = @visible(page).filter(((key, _)) => keys.has(key))
    if lines.is_empty() { continue }
    return lines.map(((key, value)) => (Origin { source: page.name, key }, value))
  }

  []
}

// Returns the problems that would be true of a setting. The spec doesn't say which one is reported.
fn Model.fair_problems(self, draft: Draft, pages: [Page]) -> List<Problem> {
  key = key_of(draft.route())
  mentions = @mentions(draft, pages)
  var problems = List<Problem>()
  if mentions.is_empty() and draft.if_absent is :required {
    problems.push(:missing(key, @variable(draft)))
  }

  if mentions.is_empty()
      and @followed(draft) is some(other)
      and @value(other, pages) is some(value) {
    shown: Text? = if @is_secret(draft) { none } else { value.written }
    if not draft.accepts(value) {
      problems.push(:unsuitable(key, key_of(other.route()), "an answer", shown))
    }
  }

  for (origin, value) in mentions {
    shown: Text? = if @is_secret(draft) { none } else { value.written }
    if not draft.accepts(value) { problems.push(:malformed(key, origin, "an answer", shown)) }
    for (other, other_value) in mentions {
      if other_value != value { problems.push(:conflict(key, origin, other)) }
    }
  }

  problems
}

// Returns none if the setting is unset, or a problem leaves it with no value.
fn Model.value(self, draft: Draft, pages: [Page]) -> Value? {
  if not @fair_problems(draft, pages).is_empty() { return none }
  if @mentions(draft, pages).first() is some((_, value)) { return value }
  if draft.if_absent is :default(value) { value } else { @value(try @followed(draft), pages) }
}

fn Model.written(self, draft: Draft, pages: [Page]) -> Text? { (try @value(draft, pages)).written }

// Returns whether a problem, its own or another's, leaves a setting with no value.
fn Model.has_failed(self, draft: Draft, pages: [Page]) -> Bool {
  not @fair_problems(draft, pages).is_empty()
    or (draft.if_absent is not :optional and @value(draft, pages) is none)
}

// There are several if the deciding source uses several of the setting's keys.
fn Model.fair_summary_lines(self, draft: Draft, pages: [Page]) -> List<Text> {
  key = key_of(draft.route())
  value = @written(draft, pages) else return ["{key} isn't set"]
  shown = if @is_secret(draft) { "<secret>" } else { "\"{value}\"" }
  mentions = @mentions(draft, pages)
  if mentions.is_empty() {
    other = @followed(draft) else return ["{key} = {shown} (default)"]
    return ["{key} = {shown} (same as {key_of(other.route())})"]
  }

  mentions.map(((origin, _)) => "{key} = {shown} ({origin.key} in \"{origin.source}\")")
}

fn Model.offered(self, draft: Draft, page: Page) -> List<Text> {
  var names = @spellings(draft.route())
  names.dedup()
  if page.is_environment and @prefix is :shop { [names[1]] } else { names }
}

fn Model.warnings(self, page: Page) -> List<Warning> {
  var warnings = List<Warning>()
  for (key, _) in @visible(page) {
    origin = Origin { source: page.name, key }
    if @owner(key) is some(owner) {
      if not @is_old_name(key) { continue }
      warnings.push_unique(:deprecated_key(origin, key_of(owner.route()), @offered(owner, page)))
    } else if not page.is_environment or @prefix is :shop {
      warnings.push_unique(:unknown_key(origin))
    }
  }

  warnings
}

fn Model.named(self, rule: RuleDraft) -> List<Draft> {
  numbers: List<u8> = match rule {
    :check(first, second) | :required_when(first, second, _) => [first, second]
    :one_of(picks, _) => picks
  }

  numbers.map(number => pick(@drafts, number))
}

fn Model.named_keys(self, rule: RuleDraft) -> List<Text> {
  @named(rule).map(draft => key_of(draft.route()))
}

fn Model.refuses_rule(self, rule: RuleDraft) -> Bool {
  named = @named(rule)
  Set.of(@named_keys(rule)).size < named.size or match rule {
    :check(_, _) => false
    :required_when(_, _, value) =>
      named[0].if_absent is not :optional or @is_secret(named[1]) or not named[1].accepts(value)
    :one_of(_, _) => named.size < 2 or named.any(draft => draft.if_absent is not :optional)
  }
}

fn Model.sentence(self, rule: RuleDraft) -> Text {
  keys = @named_keys(rule)
  match rule {
    :check(_, _) => check_sentence
    :required_when(_, _, value) => "{keys[0]} is required when {keys[1]} is \"{value.written}\""
    :one_of(_, true) => "exactly one of {keys.join(", ")} must be set"
    :one_of(_, false) => "at most one of {keys.join(", ")} may be set"
  }
}

const check_sentence = "the first must be one, unless the second is two"

// It treats a stand-in like its value, since a report does reveal whether a secret passed.
fn passes(first: Text?, second: Text?) -> Bool {
  first == Value.one.written
    or first == Value.one.stand_in
    or second == Value.two.written
    or second == Value.two.stand_in
}

// Returns whether a rule can be judged, and doesn't hold.
fn Model.breaks(self, rule: RuleDraft, pages: [Page]) -> Bool {
  named = @named(rule)
  if named.any(draft => @has_failed(draft, pages)) { return false }
  set = named.map(draft => not @mentions(draft, pages).is_empty())
  match rule {
    :check(_, _) => not passes(@written(named[0], pages), @written(named[1], pages))
    :required_when(_, _, value) => @value(named[1], pages) == value and not set[0]
    :one_of(_, is_exact) => set.count(is_set => is_set) > 1 or (is_exact and not set.has(true))
  }
}

fn Model.is_fair_report(self, problem: Problem, rule: RuleDraft, pages: [Page]) -> Bool {
  :broken_rule(sentence, keys, lines) = problem else return false
  sentence == @sentence(rule)
    and keys == @named_keys(rule)
    and lines.size == keys.size
    and (every at, draft in @named(rule) { @fair_summary_lines(draft, pages).has(lines[at]) })
}

fn Model.rule_lines(self, draft: Draft) -> List<Text> {
  @rules.filter(rule => @named(rule).has(draft)).map(rule => {
    keys = if rule is :check(_, _) { " ({@named_keys(rule).join(", ")})" } else { "" }
    "    Rule: {@sentence(rule)}{keys}"
  })
}

// The rest drives the package.

type Handle = always(Setting<Text>) | maybe(Setting<Text?>)

fn declare(
  edit schema: Schema,
  draft: Draft,
  earlier: [Handle],
  depth: Size = 0,
  disguise: Bool = false,
) -> Handle {
  label = draft.labels[depth]
  name = label.name.in_key
  aliases = label.aliases.map(alias => alias.in_key)
  if depth + 1 < draft.labels.size {
    return schema.group(
      name,
      (edit group) => declare(edit group, draft, earlier, depth + 1, disguise),
      aliases,
    )
  }

  old_keys = draft.moved_from.map(route => key_of(route))
  moved_from = old_keys.map(key => key[..])
  default: Str? = match draft.if_absent {
    :optional =>
      return :maybe(schema.add_optional(name, answer(), "", draft.is_secret, aliases, moved_from))
    :follows(other, is_strict) => {
      if earlier.is_empty() { fail WouldNotCompile {} }
      kind = if is_strict { strict_answer() } else { answer() }
      return :always(match pick(earlier, other) {
        :always(setting) =>
          schema.add_following(name, kind, "", setting, draft.is_secret, aliases, moved_from)
        :maybe(setting) =>
          schema.add_following(name, kind, "", setting, draft.is_secret, aliases, moved_from)
      })
    }
    :required => none
    :default(value) => if disguise and draft.is_secret { value.stand_in } else { value.written }
  }

  :always(schema.add(name, answer(), "", default, draft.is_secret, aliases, moved_from))
}

fn Handle.untyped(self) -> AnySetting {
  match self {
    :always(setting) => setting.untyped()
    :maybe(setting) => setting.untyped()
  }
}

// A misuse that the types rule out counts as a refusal.
data WouldNotCompile {}

fn declare_rule(edit schema: Schema, rule: RuleDraft, handles: [Handle]) {
  match rule {
    :check(first, second) => match (pick(handles, first), pick(handles, second)) {
      (:always(a), :always(b)) => schema.check2(check_sentence, a, b, passes(_, _))
      (:always(a), :maybe(b)) => schema.check2(check_sentence, a, b, passes(_, _))
      (:maybe(a), :always(b)) => schema.check2(check_sentence, a, b, passes(_, _))
      (:maybe(a), :maybe(b)) => schema.check2(check_sentence, a, b, passes)
    }
    :required_when(first, second, value) => match (pick(handles, first), pick(handles, second)) {
      (:always(_), _) => fail WouldNotCompile {}
      (:maybe(a), :always(b)) => schema.required_when(a, b, value.written)
      (:maybe(a), :maybe(b)) => schema.required_when(a, b, value.written)
    }
    :one_of(picks, is_exact) => {
      settings = picks.map(number => pick(handles, number).untyped())
      if is_exact { schema.exactly_one(settings) } else { schema.at_most_one(settings) }
    }
  }
}

// Declares each draft and rule in both, and expects them to refuse the same ones.
fn declare_all(
  prefix: Prefix,
  drafts: [Draft],
  rules: [RuleDraft] = [],
) -> (Model, Schema, List<Handle>) {
  var model = Model { prefix }, schema = Schema.new(prefix.text), handles = List<Handle>()
  for draft in drafts {
    handle = declare(edit schema, draft, handles) catch _ {
      expect model.refuses(draft)
      continue
    }

    expect not model.refuses(draft)
    model.drafts.push(draft)
    handles.push(handle)
  }

  if handles.is_empty() { return (model, schema, handles) }
  for rule in rules {
    declare_rule(edit schema, rule, handles) catch _ {
      expect model.refuses_rule(rule)
      continue
    }

    expect not model.refuses_rule(rule)
    model.rules.push(rule)
  }

  (model, schema, handles)
}

fn sources_of(pages: [Page], is_disguised: fn(Text) -> Bool) -> List<Source> {
  pages.map(page => {
    pairs = page.lines.map(((key, value)) => {
      (key, "{if is_disguised(key) { value.stand_in } else { value.written }}")
    })

    if page.is_environment {
      Schema.new(page.maker.text).environment(pairs)
    } else {
      Source(page.name, pairs)
    }
  })
}

// One problem hides every value, so this leaves out the settings that one leaves with none. A
// follower's number may then pick another setting.
fn Model.sound_drafts(self, pages: [Page]) -> List<Draft> {
  @drafts.filter(draft => not @has_failed(draft, pages))
}

fn expect_same_load(prefix: Prefix, drafts: [Draft], rules: [RuleDraft], pages: [Page]) {
  (model, schema, handles) = declare_all(prefix, drafts, rules)
  sources = sources_of(pages, _ => false)
  warnings = pages.flat_map(page => model.warnings(page))
  problems =
    model.drafts.map(draft => model.fair_problems(draft, pages)).filter(fair => not fair.is_empty())
  broken = model.rules.filter(rule => model.breaks(rule, pages))

  if load_error(schema, sources) is some(error) {
    expect not error.problems.is_empty() and error.problems.size == problems.size + broken.size
    for at, fair in problems { expect fair.has(error.problems[at]) }
    for at, rule in broken {
      expect model.is_fair_report(error.problems[problems.size + at], rule, pages)
    }

    expect error.warnings == warnings
    return
  }

  values = schema.load(sources)
  lines = values.summary().lines().map(line => "{line}")
  expect problems.is_empty() and broken.is_empty() and lines.size == model.drafts.size
  expect values.warnings == warnings
  for at, draft in model.drafts {
    (key, value): (Text, Text?) = match handles[at] {
      :always(setting) => (setting.key, some(values.get(setting)))
      :maybe(setting) => (setting.key, values.get(setting))
    }

    expect key == key_of(draft.route()) and value == model.written(draft, pages)
    expect model.fair_summary_lines(draft, pages).has(lines[at])
  }
}

test "it agrees with a plain model" (prefix: Prefix, drafts: List<Draft>, sheets: List<Sheet>) {
  model = declare_all(prefix, drafts).0
  pages = model.pages(sheets)
  expect_same_load(prefix, drafts, [], pages)
  expect_same_load(prefix, model.sound_drafts(pages), [], pages)
}

// Drafts seldom leave several optional settings for a rule to name, so these never collide.
data Simple { if_absent: Absence?, is_secret: Bool }

fn drafts_of(simple: [Simple; 4]) -> List<Draft> {
  List.filled_by(4, at => Draft {
    labels: [Label { name: Name.all[at], aliases: [] }],
    moved_from: [[:e, Name.all[at]]],
    if_absent: simple[at].if_absent else :optional,
    is_secret: simple[at].is_secret,
  })
}

test "its rules agree with a plain model" (
  prefix: Prefix,
  simple: [Simple; 4],
  rules: List<RuleDraft>,
  sheets: List<Sheet>,
) {
  drafts = drafts_of(simple)
  model = declare_all(prefix, drafts).0
  pages = model.pages(sheets)
  expect_same_load(prefix, drafts, rules, pages)

  // One broken rule hides every value, so this goes on to leave out the rules that are broken.
  sound = declare_all(prefix, model.sound_drafts(pages), rules).0
  expect_same_load(prefix, sound.drafts, sound.rules, pages)
  held = sound.rules.filter(rule => not sound.breaks(rule, pages))
  expect_same_load(prefix, sound.drafts, held, pages)
}

// Drafts seldom make a long chain, so in these each setting follows the one before it.
data Link { is_secret: Bool, is_strict: Bool }

fn chain_of(default: Value, links: [Link; 4]) -> List<Draft> {
  List.filled_by(4, at => Draft {
    labels: [Label { name: Name.all[at], aliases: [] }],
    moved_from: [[:e, Name.all[at]]],
    if_absent: match default {
      _ if at > 0 => :follows(u8(at - 1), links[at].is_strict)
      _ if default.is_valid => :default(default)
      else => :required
    },
    is_secret: links[at].is_secret,
  })
}

test "a chain of followers agrees with a plain model, and keeps its secrets" (
  default: Value,
  links: [Link; 4],
  rules: List<RuleDraft>,
  sheets: List<Sheet>,
) {
  drafts = chain_of(default, links)
  model = declare_all(:shop, drafts, rules).0
  pages = model.pages(sheets)
  expect_same_load(:shop, drafts, [], pages)
  expect_same_load(:shop, drafts, rules, pages)
  for tried in [model, Model { ..model, rules: [] }] {
    expect reports(tried, pages, disguise: true) == reports(tried, pages, disguise: false)
  }
}

// Returns each setting's value, or none if loading fails, and the warnings as they're printed.
fn outcome(schema: Schema, handles: [Handle], pages: [Page]) -> (List<Text?>?, List<Text>) {
  values = schema.load(sources_of(pages, _ => false)) catch error {
    return (none, printed(error.warnings))
  }

  found = handles.map(handle => match handle {
    :always(setting) => some(values.get(setting))
    :maybe(setting) => values.get(setting)
  })

  (found, printed(values.warnings))
}

// Reads a warning as a person would, and returns the old key and the names that it offers.
fn advice_in(warning: Str) -> (Str, List<Str>)? {
  advice = try warning.cut_text(" is deprecated; use ").1
  (warning.cut(' ').0, advice.trim_suffix(")").split_text(" (or ").list())
}

fn expect_advice_works(prefix: Prefix, drafts: [Draft], pages: [Page]) {
  (_, schema, handles) = declare_all(prefix, drafts)
  values = outcome(schema, handles, pages).0
  for rank, page in pages {
    warnings = outcome(schema, handles, [page]).1
    for warning in warnings {
      (old_key, offered) = advice_in(warning) else continue
      for name in offered {
        var renamed = copy pages
        for edit line in renamed[rank].lines {
          if line.0 == old_key { line.0 = name }
        }

        expect outcome(schema, handles, renamed).0 == values
        expect outcome(schema, handles, [renamed[rank]]).1
          == warnings.filter(other => other != warning)
      }
    }
  }
}

test "taking a warning's advice keeps the values, and ends just that warning" (
  prefix: Prefix,
  drafts: List<Draft>,
  sheets: List<Sheet>,
) {
  model = declare_all(prefix, drafts).0
  pages = model.pages(sheets)
  expect_advice_works(prefix, model.sound_drafts(pages), pages)
}

test "rules only add their lines to the reference" (
  prefix: Prefix,
  simple: [Simple; 4],
  rules: List<RuleDraft>,
) {
  (model, schema, _) = declare_all(prefix, drafts_of(simple), rules)
  plain = declare_all(prefix, model.drafts).1.reference().split_text("\n\n").map(entry => "{entry}")
  var entries = List<Text>()
  for at, draft in model.drafts {
    entries.push(([plain[at]] + model.rule_lines(draft)).join("\n"))
  }

  expect schema.reference() == entries.join("\n\n")
}

test "the reference has just the keys that are read" (prefix: Prefix, drafts: List<Draft>) {
  (model, schema, _) = declare_all(prefix, drafts)
  entries = schema.reference().split_text("\n\n").filter(entry => not entry.is_empty())
  expect entries.size == model.drafts.size
  for at, draft in model.drafts {
    lines = entries[at].lines()
    old_names = lines.filter_map(line => line.strip_prefix("    Deprecated: "))
    current = Set.of(model.spellings(draft.route()))
    expect listed(lines[..1]) == current
    expect listed(old_names) == Set.of(model.keys(draft)).difference(current)

    for key in model.keys(draft) {
      probe = [Source("probe", [(key, "1")])]
      warnings = load_error(schema, probe)?.warnings else schema.load(probe).warnings
      expect not warnings.any(warning => warning is :unknown_key(_))
    }
  }
}

fn listed(lines: [Str]) -> Set<Text> {
  Set.of(lines.flat_map(line => line.split_text(", ").map(key => "{key}")))
}

// Returns all that the package prints. To `disguise` is to change each secret's values and default,
// and the value of each unknown key.
fn reports(model: Model, pages: [Page], disguise: Bool) -> List<Text> {
  var schema = Schema.new(model.prefix.text), handles = List<Handle>()
  for draft in model.drafts {
    handles.push(declare(edit schema, draft, handles, disguise: disguise))
  }

  for rule in model.rules { declare_rule(edit schema, rule, handles) }
  sources = sources_of(pages, key => {
    disguise and (if model.owner(key) is some(owner) { model.is_secret(owner) } else { true })
  })

  values = schema.load(sources) catch _ { return [schema.reference(), error_text(schema, sources)] }
  printed(values.warnings) + [schema.reference(), values.summary()]
}

test "no report depends on a secret" (prefix: Prefix, drafts: List<Draft>, sheets: List<Sheet>) {
  model = declare_all(prefix, drafts).0
  pages = model.pages(sheets)
  sound = declare_all(prefix, model.sound_drafts(pages)).0
  expect reports(model, pages, disguise: true) == reports(model, pages, disguise: false)
  expect reports(sound, pages, disguise: true) == reports(sound, pages, disguise: false)
}

test "no rule's report depends on a secret that fares the same" (
  prefix: Prefix,
  simple: [Simple; 4],
  rules: List<RuleDraft>,
  sheets: List<Sheet>,
) {
  model = declare_all(prefix, drafts_of(simple), rules).0
  pages = model.pages(sheets)
  expect reports(model, pages, disguise: true) == reports(model, pages, disguise: false)
}
