// A plain reading of the spec, which against_model.tests compares the package with. There are few
// names and values, so that declarations often collide and sources often overlap.
//
// It must call none of the package's code. It imports only the types that its answers are made of.

import knobs { Origin, Problem, Warning }

// The last two can share a variable with other keys, and A can be its own variable.
pub table Name | in_key: Str | in_variable: Str {
  a            | "a"         | "A"
  b            | "b"         | "B"
  c            | "c"         | "C"
  d            | "d2"        | "D2"
  e            | "é"         | "é"
  hyphened     | "a-b"       | "A_B"
  capital      | "A"         | "A"
}

// A stand-in is valid just when its value is, and no two are the same.
pub table Value | written: Str | stand_in: Str | is_valid: Bool {
  one           | "1"          | "hunter2"     | true
  two           | "2"          | "swordfish"   | true
  padded        | " 1 "        | "3"           | true
  bad           | "?"          | "what?"       | false
  empty         | ""           | "??"          | false
}

// The parts of a key.
pub type Route = List<Name> where 1 <= it.size <= 3

pub data Label { name: Name, aliases: List<Name> } where aliases.size <= 2

// A follower's number picks one of the settings before it.
pub type Absence = required | optional | default(Value) | follows(other: u8, is_strict: Bool)

// Its labels are those of its groups, outermost first, and then its own.
pub data Draft { labels: List<Label>, moved_from: List<Route>, if_absent: Absence, is_secret: Bool }
  where 1 <= labels.size <= 3 and moved_from.size <= 2

// A key that's made up seldom hits a setting, so most are picked from the declared ones.
pub type Choice =
  | current(draft: u8)
  | declared(draft: u8, name: u8)
  | made_up(Route, is_variable: Bool)

// If it's an environment, the schema that makes it has the prefix `maker`.
pub data Sheet { is_environment: Bool, maker: Prefix, lines: List<(Choice, Value)> }

pub table Prefix | text: Str? {
  shop           | "X_"
  empty          | ""
  absent         | none
}

// Each number picks one of the declared settings.
pub type RuleDraft =
  | check(first: u8, second: u8)
  | required_when(required: u8, trigger: u8, Value)
  | one_of(Picks, is_exact: Bool)

pub type Picks = List<u8> where it.size <= 3

// The declarations that were accepted.
pub data Model { prefix: Prefix, drafts: List<Draft> = [], rules: List<RuleDraft> = [] }

pub fn key_of(route: [Name]) -> Text { route.map(name => name.in_key).join(".") }

// Returns the route's key, and then its variable if the schema has those.
pub fn Model.spellings(self, route: [Name]) -> List<Text> {
  prefix = @prefix.text else return [key_of(route)]
  [key_of(route), "{prefix}{route.map(name => name.in_variable).join("_")}"]
}

pub fn Draft.route(self) -> List<Name> { @labels.map(label => label.name) }

fn Draft.accepts(self, value: Value) -> Bool {
  value.is_valid and not (value is :two and @if_absent is :follows(_, true))
}

// Returns each way to pick one name from every label, with the current one first, and then the
// places that it was moved from.
fn Draft.routes(self) -> List<List<Name>> {
  var routes: List<List<Name>> = [[]]
  for label in @labels {
    names = [label.name].list() + label.aliases
    routes = routes.flat_map(route => names.map(name => route + [name]))
  }

  for route in @moved_from { routes.push(route) }
  routes
}

pub fn Model.keys(self, draft: Draft) -> List<Text> {
  draft.routes().flat_map(route => @spellings(route))
}

fn Model.variable(self, draft: Draft) -> Text? {
  try @spellings(draft.route()).first_where(key => key != key_of(draft.route()))
}

pub fn Model.owner(self, key: Text) -> Draft? {
  try @drafts.first_where(draft => @keys(draft).has(key))
}

fn Model.is_old_name(self, key: Text) -> Bool {
  @owner(key) is some(owner) and not @spellings(owner.route()).has(key)
}

pub fn Model.refuses(self, draft: Draft) -> Bool {
  draft.routes().count(route => route == draft.route()) > 1
    or (draft.if_absent is :default(value) and not value.is_valid)
    or @keys(draft).any(key => @owner(key) is not none)
    or (draft.if_absent is :follows(other, _)
      and (@drafts.is_empty()
        or pick(@drafts, other).if_absent is :optional
        or (draft.is_secret and not @is_secret(pick(@drafts, other)))))
}

// Returns the setting that a declared one directly follows.
fn Model.followed(self, draft: Draft) -> Draft? {
  :follows(other, _) = draft.if_absent else return none
  pick(@drafts[..try @drafts.find(draft)], other)
}

// Returns a setting, the one that it follows, and so on.
fn Model.chain(self, draft: Draft) -> List<Draft> {
  other = @followed(draft) else return [draft]
  [draft] + @chain(other)
}

pub fn Model.is_secret(self, draft: Draft) -> Bool { @chain(draft).any(link => link.is_secret) }

// A source as the caller wrote it.
pub data Page { name: Text, is_environment: Bool, maker: Prefix, lines: List<(Text, Value)> }

pub fn Model.pages(self, sheets: [Sheet]) -> List<Page> {
  List.filled_by(sheets.size, rank => Page {
    name: if sheets[rank].is_environment { "environment" } else { "file {rank}" },
    is_environment: sheets[rank].is_environment,
    maker: sheets[rank].maker,
    lines: sheets[rank].lines.map(((choice, value)) => (@chosen(choice), value)),
  })
}

fn Model.chosen(self, choice: Choice) -> Text {
  match choice {
    :made_up(route, is_variable) => pick(@spellings(route), if is_variable { 1 } else { 0 })
    _ if @drafts.is_empty() => "X_STRAY"
    :current(draft) => key_of(pick(@drafts, draft).route())
    :declared(draft, name) => pick(@keys(pick(@drafts, draft)), name)
  }
}

pub fn pick<T: Copy + Owned>(items: [T], number: u8) -> T { items[Int(number) % items.size] }

// Leaves out an environment's variables that belong to other programs. An old name is always ours.
fn Model.visible(self, page: Page) -> List<(Text, Value)> {
  if not page.is_environment { return page.lines }
  page.lines.filter(((key, _)) => key.starts_with(@prefix.text else "") or @is_old_name(key))
}

// Returns all that the deciding source says about a setting, which is nothing if none mentions it.
fn Model.mentions(self, draft: Draft, pages: [Page]) -> List<(Origin, Value)> {
  keys = @keys(draft)
  for page in pages {
    lines = @visible(page).filter(((key, _)) => keys.has(key))
    if lines.is_empty() { continue }
    return lines.map(((key, value)) => (Origin { source: page.name, key }, value))
  }

  []
}

// Returns the problems that would be true of a setting. The spec doesn't say which one is reported.
pub fn Model.fair_problems(self, draft: Draft, pages: [Page]) -> List<Problem> {
  key = key_of(draft.route())
  mentions = @mentions(draft, pages)
  var problems = List<Problem>()
  if mentions.is_empty() and draft.if_absent is :required {
    problems.push(:missing(key, @variable(draft)))
  }

  if mentions.is_empty()
      and @followed(draft) is some(other)
      and @value(other, pages) is some(value) {
    shown: Text? = if @is_secret(draft) { none } else { value.written }
    if not draft.accepts(value) {
      problems.push(:unsuitable(key, key_of(other.route()), "an answer", shown))
    }
  }

  for (origin, value) in mentions {
    shown: Text? = if @is_secret(draft) { none } else { value.written }
    if not draft.accepts(value) { problems.push(:malformed(key, origin, "an answer", shown)) }
    for (other, other_value) in mentions {
      if other_value != value { problems.push(:conflict(key, origin, other)) }
    }
  }

  problems
}

// Returns none if the setting is unset, or a problem leaves it with no value.
fn Model.value(self, draft: Draft, pages: [Page]) -> Value? {
  if not @fair_problems(draft, pages).is_empty() { return none }
  if @mentions(draft, pages).first() is some((_, value)) { return value }
  if draft.if_absent is :default(value) { value } else { @value(try @followed(draft), pages) }
}

pub fn Model.written(self, draft: Draft, pages: [Page]) -> Text? {
  (try @value(draft, pages)).written
}

// Returns whether a problem, its own or another's, leaves a setting with no value.
fn Model.has_failed(self, draft: Draft, pages: [Page]) -> Bool {
  not @fair_problems(draft, pages).is_empty()
    or (draft.if_absent is not :optional and @value(draft, pages) is none)
}

// One problem hides every value, so this leaves out the settings that one leaves with none. A
// follower's number may then pick another setting.
pub fn Model.sound_drafts(self, pages: [Page]) -> List<Draft> {
  @drafts.filter(draft => not @has_failed(draft, pages))
}

// There are several if the deciding source uses several of the setting's keys.
pub fn Model.fair_summary_lines(self, draft: Draft, pages: [Page]) -> List<Text> {
  key = key_of(draft.route())
  value = @written(draft, pages) else return ["{key} isn't set"]
  shown = if @is_secret(draft) { "<secret>" } else { "\"{value}\"" }
  mentions = @mentions(draft, pages)
  if mentions.is_empty() {
    other = @followed(draft) else return ["{key} = {shown} (default)"]
    return ["{key} = {shown} (same as {key_of(other.route())})"]
  }

  mentions.map(((origin, _)) => "{key} = {shown} ({origin.key} in \"{origin.source}\")")
}

fn Model.offered(self, draft: Draft, page: Page) -> List<Text> {
  var names = @spellings(draft.route())
  names.dedup()
  if page.is_environment and @prefix is :shop { [names[1]] } else { names }
}

pub fn Model.warnings(self, page: Page) -> List<Warning> {
  var warnings = List<Warning>()
  for (key, _) in @visible(page) {
    origin = Origin { source: page.name, key }
    if @owner(key) is some(owner) {
      if not @is_old_name(key) { continue }
      warnings.push_unique(:deprecated_key(origin, key_of(owner.route()), @offered(owner, page)))
    } else if not page.is_environment or @prefix is :shop {
      warnings.push_unique(:unknown_key(origin))
    }
  }

  warnings
}

fn Model.named(self, rule: RuleDraft) -> List<Draft> {
  numbers: List<u8> = match rule {
    :check(first, second) | :required_when(first, second, _) => [first, second]
    :one_of(picks, _) => picks
  }

  numbers.map(number => pick(@drafts, number))
}

fn Model.named_keys(self, rule: RuleDraft) -> List<Text> {
  @named(rule).map(draft => key_of(draft.route()))
}

pub fn Model.refuses_rule(self, rule: RuleDraft) -> Bool {
  named = @named(rule)
  Set.of(@named_keys(rule)).size < named.size or match rule {
    :check(_, _) => false
    :required_when(_, _, value) =>
      named[0].if_absent is not :optional or @is_secret(named[1]) or not named[1].accepts(value)
    :one_of(_, _) => named.size < 2 or named.any(draft => draft.if_absent is not :optional)
  }
}

fn Model.sentence(self, rule: RuleDraft) -> Text {
  keys = @named_keys(rule)
  match rule {
    :check(_, _) => check_sentence
    :required_when(_, _, value) => "{keys[0]} is required when {keys[1]} is \"{value.written}\""
    :one_of(_, true) => "exactly one of {keys.join(", ")} must be set"
    :one_of(_, false) => "at most one of {keys.join(", ")} may be set"
  }
}

pub const check_sentence = "the first must be one, unless the second is two"

// It treats a stand-in like its value, since a report does reveal whether a secret passed.
pub fn passes(first: Text?, second: Text?) -> Bool {
  first == Value.one.written
    or first == Value.one.stand_in
    or second == Value.two.written
    or second == Value.two.stand_in
}

// Returns whether a rule can be judged, and doesn't hold.
pub fn Model.breaks(self, rule: RuleDraft, pages: [Page]) -> Bool {
  named = @named(rule)
  if named.any(draft => @has_failed(draft, pages)) { return false }
  set = named.map(draft => not @mentions(draft, pages).is_empty())
  match rule {
    :check(_, _) => not passes(@written(named[0], pages), @written(named[1], pages))
    :required_when(_, _, value) => @value(named[1], pages) == value and not set[0]
    :one_of(_, is_exact) => set.count(is_set => is_set) > 1 or (is_exact and not set.has(true))
  }
}

pub fn Model.is_fair_report(self, problem: Problem, rule: RuleDraft, pages: [Page]) -> Bool {
  :broken_rule(sentence, keys, lines) = problem else return false
  sentence == @sentence(rule)
    and keys == @named_keys(rule)
    and lines.size == keys.size
    and (every at, draft in @named(rule) { @fair_summary_lines(draft, pages).has(lines[at]) })
}

pub fn Model.rule_lines(self, draft: Draft) -> List<Text> {
  @rules.filter(rule => @named(rule).has(draft)).map(rule => {
    keys = if rule is :check(_, _) { " ({@named_keys(rule).join(", ")})" } else { "" }
    "    Rule: {@sentence(rule)}{keys}"
  })
}
