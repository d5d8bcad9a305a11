# Reviews

## 2027-01-06, after "A default that follows another setting"

**No bug found.** I tried the package from programs in projects of their own, and ran the demo.

- Kinds: about 130 edge texts for durations, numbers, integers and booleans, with overflow, signs,
  rounding, ISO 8601 and `1e999`, and how extreme limits are worded.
- Following: chains that mix secrets and public settings, with a default, an alias, a conflict, a bad
  value or a value of its own at different links; rules on them; renamed groups; and following
  another schema's setting, optional or not.
- Names and reports: odd keys, a key that's another's variable, near misses in the environment, and
  line breaks and controls in descriptions, defaults and sources' names.
- Size: 80,000 followers in renamed groups, with 160,000 warnings or 80,000 problems, take under a
  second, and four times as long as 20,000 do. A list of 8,000 items from 8,000 choices takes 0.6 s.
- A program with a claim of its own releases, with followers of numbers, durations, lists, choices
  and a custom kind, and with a parser and a check that might panic.
- The demo: a byte order mark, CR LF, text that isn't UTF-8, a repeated key and an empty file.

### For the owner to decide

README.md or NOTES.md names each of these gaps, so none is counted as a bug. I saw each one happen.
The worst is first.

1. **A secret that follows a public setting can be read from the reports.** Let the secret `password`
   follow `user`, whose default is `admin`. The summary has `user = "admin" (default)` and
   `password = <secret> (same as user)`, and the reference gives it away too. SPEC.md says that a
   secret's value never appears in either. Should declaring it be refused?
2. **A setting that follows a secret is hidden only until it's given a value.** Let `replica.password`
   follow the secret `db.password`, and forget `secret: true`. The summary has
   `replica.password = <secret> (same as db.password)`, so it looks protected. On the day that a source
   sets it, the summary prints `replica.password = "two"`. Should it be a secret altogether?
3. **A secret is printed if a file's reader puts it in a key or in another setting's value.** In the
   demo, `db.password = abc` and then a wrapped line `defSECRET=ghi` warns of
   `unknown key "defSECRET"`. The line `port = 80 db.password = hunter2` gives an error that ends
   `but is "80 db.password = hunter2"`, and a file whose lines end in a bare CR leaks in the same way.
   README.md named only the case of a key, and now names both.
4. **Another schema's setting is taken for this one's if it looks the same.** Two schemas each begin
   with `timeout`, of a custom kind worded "a timeout", and one of the parsers multiplies by 1,000.
   Load the plain one with `5`, and ask for the other's setting: `has` says yes, and `get` returns
   5000. The ticket settles this as built.
5. **A `LoadError` that passes out of `main` loses problems.** With 40 required settings missing, it
   prints 18 of them in full, on one line.
6. **A check's test that panics ends the program, with no report.** With unlimited integers and a test
   that multiplies two of them, a source's `987654321987` overflows. The value isn't printed.
7. **A group's function that replaces its schema drops the earlier settings.** Their keys then draw
   warnings as unknown, and `has` says no to them. This is hard to do by accident.
