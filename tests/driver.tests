// Gives the package the declarations and sources that were drawn for the model.

import knobs { AnySetting, Schema, Setting, Source }
import knobs/kinds { Kind }
import ./helpers { error_text, printed }
import ./model {
  Draft, Model, Page, Prefix, RuleDraft, Value, check_sentence, key_of, passes, pick,
}

// This takes its text exactly, so the model sees any change to it on the way.
fn answer() -> Kind<Text> { kinds.custom("an answer", parse_answer) }

fn parse_answer(written: Str) -> Text? {
  if written.is_empty() or written.has('?') { none } else { written }
}

// A follower may accept less than the setting that it follows.
fn strict_answer() -> Kind<Text> { kinds.custom("an answer", parse_strict_answer) }

fn parse_strict_answer(written: Str) -> Text? {
  if written == Value.two.written or written == Value.two.stand_in { return none }
  parse_answer(written)
}

pub type Handle = always(Setting<Text>) | maybe(Setting<Text?>)

fn Handle.untyped(self) -> AnySetting {
  match self {
    :always(setting) => setting.untyped()
    :maybe(setting) => setting.untyped()
  }
}

// A misuse that the types rule out counts as a refusal.
data WouldNotCompile {}

fn declare(
  edit schema: Schema,
  draft: Draft,
  earlier: [Handle],
  depth: Size = 0,
  disguise: Bool = false,
) -> Handle {
  label = draft.labels[depth]
  name = label.name.in_key
  aliases = label.aliases.map(alias => alias.in_key)
  if depth + 1 < draft.labels.size {
    return schema.group(
      name,
      (edit group) => declare(edit group, draft, earlier, depth + 1, disguise),
      aliases,
    )
  }

  old_keys = draft.moved_from.map(route => key_of(route))
  moved_from = old_keys.map(key => key[..])
  default: Str? = match draft.if_absent {
    :optional =>
      return :maybe(schema.add_optional(name, answer(), "", draft.is_secret, aliases, moved_from))
    :follows(other, is_strict) => {
      if earlier.is_empty() { fail WouldNotCompile {} }
      kind = if is_strict { strict_answer() } else { answer() }
      return :always(match pick(earlier, other) {
        :always(setting) =>
          schema.add_following(name, kind, "", setting, draft.is_secret, aliases, moved_from)
        :maybe(setting) =>
          schema.add_following(name, kind, "", setting, draft.is_secret, aliases, moved_from)
      })
    }
    :required => none
    :default(value) => if disguise and draft.is_secret { value.stand_in } else { value.written }
  }

  :always(schema.add(name, answer(), "", default, draft.is_secret, aliases, moved_from))
}

fn declare_rule(edit schema: Schema, rule: RuleDraft, handles: [Handle]) {
  match rule {
    :check(first, second) => match (pick(handles, first), pick(handles, second)) {
      (:always(a), :always(b)) => schema.check2(check_sentence, a, b, passes(_, _))
      (:always(a), :maybe(b)) => schema.check2(check_sentence, a, b, passes(_, _))
      (:maybe(a), :always(b)) => schema.check2(check_sentence, a, b, passes(_, _))
      (:maybe(a), :maybe(b)) => schema.check2(check_sentence, a, b, passes)
    }
    :required_when(first, second, value) => match (pick(handles, first), pick(handles, second)) {
      (:always(_), _) => fail WouldNotCompile {}
      (:maybe(a), :always(b)) => schema.required_when(a, b, value.written)
      (:maybe(a), :maybe(b)) => schema.required_when(a, b, value.written)
    }
    :one_of(picks, is_exact) => {
      settings = picks.map(number => pick(handles, number).untyped())
      if is_exact { schema.exactly_one(settings) } else { schema.at_most_one(settings) }
    }
  }
}

// Declares each draft and rule in both, and expects them to refuse the same ones.
pub fn declare_all(
  prefix: Prefix,
  drafts: [Draft],
  rules: [RuleDraft] = [],
) -> (Model, Schema, List<Handle>) {
  var model = Model { prefix }, schema = Schema.new(prefix.text), handles = List<Handle>()
  for draft in drafts {
    handle = declare(edit schema, draft, handles) catch _ {
      expect model.refuses(draft)
      continue
    }

    expect not model.refuses(draft)
    model.drafts.push(draft)
    handles.push(handle)
  }

  if handles.is_empty() { return (model, schema, handles) }
  for rule in rules {
    declare_rule(edit schema, rule, handles) catch _ {
      expect model.refuses_rule(rule)
      continue
    }

    expect not model.refuses_rule(rule)
    model.rules.push(rule)
  }

  (model, schema, handles)
}

pub fn sources_of(pages: [Page], is_disguised: fn(Text) -> Bool) -> List<Source> {
  pages.map(page => {
    pairs = page.lines.map(((key, value)) => {
      (key, "{if is_disguised(key) { value.stand_in } else { value.written }}")
    })

    if page.is_environment {
      Schema.new(page.maker.text).environment(pairs)
    } else {
      Source(page.name, pairs)
    }
  })
}

// Returns each setting's value, or none if loading fails, and the warnings as they're printed.
pub fn outcome(schema: Schema, handles: [Handle], pages: [Page]) -> (List<Text?>?, List<Text>) {
  values = schema.load(sources_of(pages, _ => false)) catch error {
    return (none, printed(error.warnings))
  }

  found = handles.map(handle => match handle {
    :always(setting) => some(values.get(setting))
    :maybe(setting) => values.get(setting)
  })

  (found, printed(values.warnings))
}

// Returns all that the package prints. To `disguise` is to change each secret's values and default,
// and the value of each unknown key.
pub fn reports(model: Model, pages: [Page], disguise: Bool) -> List<Text> {
  var schema = Schema.new(model.prefix.text), handles = List<Handle>()
  for draft in model.drafts {
    handles.push(declare(edit schema, draft, handles, disguise: disguise))
  }

  for rule in model.rules { declare_rule(edit schema, rule, handles) }
  sources = sources_of(pages, key => {
    disguise and (if model.owner(key) is some(owner) { model.is_secret(owner) } else { true })
  })

  values = schema.load(sources) catch _ { return [schema.reference(), error_text(schema, sources)] }
  printed(values.warnings) + [schema.reference(), values.summary()]
}
