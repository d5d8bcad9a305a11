# Notes

## Open questions
- **What if one source gives a setting two different values,** under its key and an old name, or by
  repeating a key? SPEC.md only ranks whole sources. Picking one would be a silent guess, so it's a
  problem. The same text given twice is accepted.
- **Does an empty value mention a setting?** We say yes. `PORT=` decides the port, and is malformed.
  It doesn't fall through to a lower source or to the default.
- **Which of the environment's variables are unknown keys?** Those that begin with the schema's
  variable prefix. With no prefix, a misspelt variable can't be told from PATH or HOME, so
  `environment` flags none. A caller who wants them flagged can make a plain source.
- **Which variables that lack the prefix are read?** Old names are, with their warning, so that
  `DATABASE_URL` can become `SHOP_URL`. An alias such as `http_proxy` thus picks up the system's
  variable too. One that's spelled like a current key, such as `USER`, is ignored with no warning,
  since it would silently take that setting over. To read it, pass it in a plain source.
- **Are the options of a secret choice secret?** We say yes, since its value is one of them and they
  may be API keys. The cost is that the reference can't list harmless ones.
- **Do "all the problems" include a second one in the same setting?** We report one for each setting.
  If a source's two values differ and one is malformed too, only the conflict is reported.

## Rules that must always hold
1. The highest-ranking source that mentions a setting decides it. If that value is malformed I get
   an error, and never a lower source's value or the default.
2. My secrets never appear in an error, a summary or the reference text.
3. A warning never shows a value, since a misspelt key may hold a secret.
4. Loading gives me a value of the right type for every setting, or all of the problems at once.
5. Nothing that I set is silently ignored: every unknown key and every old name draws a warning.
   The exception is a variable that's taken to be another program's, as described above.
6. No key means two settings.
7. Every key that can be read is in the reference text.

## Other rules
- Keys are case-sensitive. A declared key can't have whitespace, a control character or an empty part
  between dots. A source's keys can be anything.
- A variable's name is the prefix, and then the key in upper case with `_` for each ASCII punctuation
  mark. So with a prefix, `db.host` and `db_host` collide. Any source may use either spelling.
- An outranked source's values aren't parsed, but its unknown keys and aliases still draw warnings.
- An alias that's the setting's own key is a collision. One that's listed twice is accepted, and so
  is one that has the setting's own variable, which doesn't become deprecated.
- Two values in one source are compared as text, so `1` and `01` conflict.
- Problems, the summary and the reference are in the order of declaration. Warnings are by source,
  and then in the order of its keys, with one for each key.
- The built-in kinds, apart from `text`, ignore ASCII spaces around a value, unless with them it's
  exactly one of a choice's options. Of two options that print alike, the first is chosen.
- A list's items are trimmed, and can't be empty or hold a comma. Blank text is the empty list.
- A duration is refused if it would have to be rounded to a microsecond, or to zero. Otherwise digits
  finer than a nanosecond are dropped. A number is the nearest F64, so `1e-400` is 0.
- The summary shows a value as it was written, and says whether a secret is set and by which source.
- In quoted text, a report spells out each control or invisible character, as in `"80\u{200b}"`.
- If a group's function fails, the settings that it had already added stay declared.
- A setting from another schema works with `has` and `get` only if it has the same key, position
  and wording of its kind, and can read what was loaded. Whenever `has` says yes, `get` has a value.
