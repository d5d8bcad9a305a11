# Notes

## Rules that must always hold
1. The highest-ranking source that mentions a setting decides it. If that value is malformed I get
   an error, and never a lower source's value or the default.
2. My secrets never appear in an error, a summary or the reference text.
3. A warning never shows a value, since a misspelt key may hold a secret.
4. Loading gives me a value of the right type for every setting, or all of the problems at once.
5. Nothing that I set is silently ignored: every unknown key and every old name draws a warning.
   The exception is a variable that's taken to be another program's, as described below.
6. No key means two settings.
7. Every key that can be read is in the reference text.
8. If loading succeeds, every rule that I declared holds of the values that I get. If it fails, I'm
   told of every broken rule that could be judged, and of none that holds.
9. No rule puts a secret's value in an error, a refusal or the reference.
10. Adding a rule never changes which source decides a setting, its value, its own problem, or the
    warnings.
11. If loading succeeds, a following setting that no source mentions has what its own type makes of
    the other's text.
12. Following a setting never changes that setting's value or problem, or the warnings.
13. A setting and the one that it follows are both secret or both public, whichever source gives them
    their values.
14. I can publish a library that uses any of this package's calls and built-in kinds.
15. If I rename a deprecated key, in the same source, to any name that its warning offers, I get the
    same values and that warning goes.
16. Loading gives the same answer whichever schema made the environment.

## Other rules
- Keys are case-sensitive. A declared key can't have whitespace, a control character or an empty part
  between dots. A source's keys can be anything.
- A variable's name is the prefix, and then the key in upper case with `_` for each ASCII punctuation
  mark. So with a prefix, `db.host` and `db_host` collide. Any source may use either spelling.
- An empty value mentions a setting. `PORT=` decides the port, and is malformed.
- It's a problem if the deciding source gives a setting two different values, under its key and an
  old name or by repeating a key. The same text given twice is accepted.
- A setting has at most one problem of its own. If two values differ and one is malformed too, only
  the conflict is reported.
- In an environment, a variable that lacks the loading schema's prefix is taken to be another
  program's, and is ignored with no warning, even if it's spelled like a current key. An old name is
  still read, so an alias such as `http_proxy` picks up the system's variable. With no prefix, every
  variable can be read and none is flagged as unknown.
- An old name's warning offers the setting's key and its variable. In an environment, if the
  prefix isn't empty, it offers just the variable, even if the key happens to begin with the prefix.
- An outranked source's values aren't parsed, but its unknown keys and aliases still draw warnings.
- An alias that's the setting's own key is a collision. One that's listed twice is accepted, and so
  is one that has the setting's own variable, which doesn't become deprecated.
- Two values in one source are compared as text, so `1` and `01` conflict.
- Problems, the summary and the reference are in the order of declaration. Warnings are by source,
  and then in the order of its keys, with one for each key.
- The built-in kinds, apart from `text`, ignore ASCII spaces around a value, unless with them it's
  exactly one of a choice's options. Of two options that print alike, the first is chosen.
- A list's items are trimmed, and can't be empty or hold a comma. Blank text is the empty list.
- A duration is refused if it would have to be rounded to a microsecond, or to zero. Otherwise digits
  finer than a nanosecond are dropped. A number is the nearest F64, so `1e-400` is 0.
- The summary shows a value as it was written, and says whether a secret is set and by which source.
- In quoted text, a report spells out each control or invisible character, as in `"80\u{200b}"`.
- If a group's function fails, the settings and rules that it had already added stay declared.
- A setting from another schema works with `has` and `get` only if it has the same key, position
  and wording of its kind, and can read what was loaded. Whenever `has` says yes, `get` has a value.
- A rule or a following setting may name another schema's setting if it has the same key, position
  and wording of its kind. A follower then follows this schema's own. If loading needs a value for a
  rule and the named setting can't read it, the rule counts as broken.
- A following setting takes the other's text exactly as it was written, with any spaces, and not the
  other's parsed value. Declaring it doesn't try the other's default, since a source may replace that.
- If a follower can't accept the text, those that follow it get none, even if they could accept it.
- In "required when", a default matches as any other value does. Only an optional setting that no
  source mentions matches nothing. The sentence quotes the value as the program wrote it.
- In a sentence, as in a key, a tab and a mark that changes the direction of text count as control
  characters. A sentence is kept exactly as it's given, and the reference doesn't wrap it.
- "Optional" means declared by `add_optional`, whatever the type of the setting's value is.
- The refusal of a "required when" never shows the given value, secret or not.
- A rule that's declared twice is listed and reported twice.
