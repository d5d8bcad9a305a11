# Notes

## Rules that must always hold
1. The highest-ranking source that mentions a setting decides it. If that value is malformed I get
   an error, and never a lower source's value or the default.
2. My secrets never appear in an error, a refusal, a summary or the reference text, even by way of a
   rule. A warning shows no value at all, since a misspelt key may hold a secret. A setting and the
   one that it follows are both secret or both public, whichever source gives them their values.
3. Loading gives me a value of the right type for every setting, or all of the problems at once.
4. Nothing that I set is silently ignored: every unknown key and every old name draws a warning. The
   exception is a variable that's taken to be another program's. That goes by the prefix of the
   schema that loads the environment, so the answer is the same whichever schema made it.
5. If I rename a deprecated key, in the same source, to any name that its warning offers, I get the
   same values and that warning goes.
6. No key means two settings, and every key that can be read is in the reference text.
7. If loading succeeds, every rule that I declared holds of the values that I get. If it fails, I'm
   told of every broken rule that could be judged, and of none that holds.
8. If loading succeeds, a follower that no source mentions has what its own kind makes of the
   other's text.
9. Naming a setting in a rule, or following it, never changes which source decides it, its value,
   its own problem, or the warnings. Nor does a rule change any other setting.
10. I can publish a library that uses any of this package's calls and built-in kinds.

## Other rules

### Keys
- Keys are case-sensitive. A declared key can't have whitespace, a control character or an empty
  part between dots. A source's keys can be anything.
- A variable's name is the prefix, and then the key in upper case with `_` for each ASCII
  punctuation mark. So with a prefix, even an empty one, `db.host` and `db_host` collide. A source
  that isn't an environment may use either spelling.
- An alias that's the setting's own key is a collision. An old name that's listed twice counts once,
  and one that has the setting's own variable doesn't make that deprecated.
- If a group's function fails, the settings and rules that it had already added stay declared.

### Values
- An empty value decides a setting as any other does, so `PORT=` is malformed.
- It's a conflict if the deciding source gives a setting two different texts, such as `1` and `01`,
  under any of its names or by repeating a key. That's then the setting's only problem, even if one
  of them is malformed. The same text given twice is accepted.
- An outranked source's values aren't parsed, but its unknown keys and old names still draw
  warnings.
- The built-in kinds, apart from `text`, ignore ASCII spaces around a value, unless with them it's
  exactly one of a choice's options. Of two options that print alike, the first is chosen.
- A list's items are trimmed, and can't be empty. Blank text is the empty list.
- A duration is refused if it would have to be rounded to a microsecond, or to zero. Otherwise
  digits finer than a nanosecond are dropped. A number is the nearest F64, so `1e-400` is 0.
- A follower takes the other's text exactly as it was written, with any spaces. Declaring it doesn't
  try the other's default, since a source may replace that.
- If another schema's setting passes for one of ours, a follower follows ours. If it can't read what
  was loaded, `has` says no, and a rule that needs its value is broken. Whenever `has` says yes,
  `get` has a value.

### Declared rules
- "Optional" means declared by `add_optional`, whatever the type of the setting's value is.
- The sentence of a "required when" quotes the value as the program wrote it. A refusal never shows
  that value, secret or not.
- In a sentence, as in a key, a tab and a mark that changes the direction of text count as control
  characters. A sentence is kept exactly as it's given, and the reference doesn't wrap it.
- A rule that's declared twice is listed and reported twice.

### Reports
- Problems, the summary and the reference are in the order of declaration. Warnings are by source,
  and then in the order of its keys.
- An old name's warning offers the setting's key and its variable. In an environment, if the prefix
  isn't empty, it offers just the variable, even if the key begins with the prefix and so is read
  too.
- The summary shows a value as it was written. In quoted text, a report spells out each control or
  invisible character, as in `"80\u{200b}"`.
