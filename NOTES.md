# Notes

## Open questions
- **What if one source gives a setting two different values,** under its key and an old name, or by
  repeating a key? SPEC.md only ranks whole sources. Picking one would be a silent guess, so it's a
  problem. The same text given twice is accepted.
- **Does an empty value mention a setting?** We say yes. `PORT=` decides the port, and is malformed.
  It doesn't fall through to a lower source or to the default.
- **Which of the environment's variables are unknown keys?** Those that begin with the schema's
  variable prefix. With no prefix, a misspelt variable can't be told from PATH or HOME, so
  `environment` flags none. A caller who wants them flagged can make a plain source.

## Rules that must always hold
1. The highest-ranking source that mentions a setting decides it. If that value is malformed I get
   an error, and never a lower source's value or the default.
2. My secrets never appear in an error, a summary or the reference text.
3. A warning never shows a value, since a misspelt key may hold a secret.
4. Loading gives me a value of the right type for every setting, or all of the problems at once.
5. Nothing that I set is silently ignored: every unknown key and every old name draws a warning.
6. No key means two settings.
7. Every key that can be read is in the reference text.
