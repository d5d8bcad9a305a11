# Reviews

## 2027-01-06, after "A default that follows another setting"

**No bug found.** I tried the package from programs in projects of their own, and ran the demo.

- Kinds: about 130 edge texts for durations, numbers, integers and booleans, with overflow, signs,
  rounding, ISO 8601 and `1e999`, and how extreme limits are worded.
- Following: chains that mix secrets and public settings, with a default, an alias, a conflict, a bad
  value or a value of its own at different links; rules on them; renamed groups; and following
  another schema's setting, optional or not.
- Names and reports: odd keys, a key that's another's variable, near misses in the environment, and
  line breaks and controls in descriptions, defaults and sources' names.
- Size: 80,000 followers in renamed groups, with 160,000 warnings or 80,000 problems, take under a
  second, and four times as long as 20,000 do. A list of 8,000 items from 8,000 choices takes 0.6 s.
- A program with a claim of its own releases, with followers of numbers, durations, lists, choices
  and a custom kind, and with a parser and a check that might panic.
- The demo: a byte order mark, CR LF, text that isn't UTF-8, a repeated key and an empty file.

### For the owner to decide

README.md or NOTES.md names each of these gaps, so none is counted as a bug. I saw each one happen.
The worst is first.

1. **A secret that follows a public setting can be read from the reports.** Let the secret `password`
   follow `user`, whose default is `admin`. The summary has `user = "admin" (default)` and
   `password = <secret> (same as user)`, and the reference gives it away too. SPEC.md says that a
   secret's value never appears in either. Should declaring it be refused?
2. **A setting that follows a secret is hidden only until it's given a value.** Let `replica.password`
   follow the secret `db.password`, and forget `secret: true`. The summary has
   `replica.password = <secret> (same as db.password)`, so it looks protected. On the day that a source
   sets it, the summary prints `replica.password = "two"`. Should it be a secret altogether?
3. **A secret is printed if a file's reader puts it in a key or in another setting's value.** In the
   demo, `db.password = abc` and then a wrapped line `defSECRET=ghi` warns of
   `unknown key "defSECRET"`. The line `port = 80 db.password = hunter2` gives an error that ends
   `but is "80 db.password = hunter2"`, and a file whose lines end in a bare CR leaks in the same way.
   README.md named only the case of a key, and now names both.
4. **Another schema's setting is taken for this one's if it looks the same.** Two schemas each begin
   with `timeout`, of a custom kind worded "a timeout", and one of the parsers multiplies by 1,000.
   Load the plain one with `5`, and ask for the other's setting: `has` says yes, and `get` returns
   5000. The ticket settles this as built.
5. **A `LoadError` that passes out of `main` loses problems.** With 40 required settings missing, it
   prints 18 of them in full, on one line.
6. **A check's test that panics ends the program, with no report.** With unlimited integers and a test
   that multiplies two of them, a source's `987654321987` overflows. The value isn't printed.
7. **A group's function that replaces its schema drops the earlier settings.** Their keys then draw
   warnings as unknown, and `has` says no to them. This is hard to do by accident.

## 2027-01-06, a second look, where the review above didn't go

**One bug found.** It's in importing the package, and I saw no wrong answer from loading.

### Bug: another package that declares settings with this one can't be published

Make a package with this as pool.stet, and add knobs to it as README.md says.

```stet
pub module

import acme/knobs { Refusal, Schema, Setting }
import acme/knobs/kinds

pub fn declare(edit schema: Schema) -> Setting<Text> fails Refusal {
  schema.add("proxy", kinds.text(), "")
}
```

- **Input:** `stet publish SITE pool 1.0.0` there, or `stet add PATH/TO/pool acme/pool` in a program.
- **Right answer:** both pass. SPEC.md asks for a package that others import, and a library that
  declares its own settings, for a program to put in a group, is an ordinary use. The same file
  publishes with knobs as it was at 7b1ad51, just before following settings were built.
- **What happened:** publishing fails and writes nothing, with an error that the library's author
  can't mend. `stet add` prints the same error, says `NOT READY`, and exits with 3.
  ```text
  deps/acme.knobs/knobs.stet:113:15: error: unproved: This index may be out of range, and
  `must only panic explicitly` covers it. This is in package `acme/knobs`. Its author needs to fix it.
  ```

With `add_optional` in place of `add`, it fails at knobs.stet:153:15, and that too publishes at
7b1ad51. The same goes for a library with an integer `add` and an optional text. One with just an
integer `add` and an integer `add_following` still publishes, so a test needs more than one shape.
Every program that I tried still released, even one that used a library that was `NOT READY`.

### What else I tried

- Known answers: 400,000 generated durations in mixed units and notations against exact fractions,
  and 200,000 numbers against Python's. Each limit's wording read back as that limit.
- Types: custom kinds whose values are optional, records, sets, ranged or `()`, in lists, followers
  and rules. "Required when" with `-0.0` for `0`, `PT60S` for `1m`, and a set in another order.
- Importers: releases with a claim or with `must only panic explicitly`; a copied schema; options and
  a rule's value that are changed after declaring; and 200 tasks that load one schema.
- Sources: the same one twice, and two with one name.
- Size: 80,000 sources, repeats of a key, rules on one setting, refusals, loads or calls of `get` each
  take under 2 s, as do a list of 800,000 items and numbers of 8 million digits. Only a source that
  uses 80,000 old names of a single setting grew faster than its report, and took 10 s.
- The demo: a link, a folder, a missing file, its own output piped in, a million lines, and variables
  that are empty, 100 KB long, repeated or not UTF-8.

### For the owner to decide

These are beside the seven above. README.md or NOTES.md names the rule behind each of the first four,
so none is counted as a bug. I saw each one happen. The worst is first.

1. **Doing what a warning says can silently lose a value.** With the prefix `SHOP_`, declare
   `DATABASE_URL` with the default `scratch` and the alias `DB_URL`. The variable `DB_URL=live` is
   read, and warns `DB_URL in "environment" is deprecated; use DATABASE_URL (or SHOP_DATABASE_URL)`.
   Rename it to `DATABASE_URL=live`, and loading gives `scratch`, with no warning. Should a warning
   about an environment offer only the name that's read there?
2. **Another program's variable can outrank the file.** If `proxy` has the alias `http_proxy`, the
   system's variable decides it, and the summary prints it with any password that's in the URL. Setting
   `SHOP_PROXY` to something else then fails as a conflict. With the prefix `""`, `USER=root` beats the
   file's `user`, with no warning.
3. **An environment that another schema made hides this one's variables.** If a schema with the prefix
   `SHOP_` loads `lab.environment(…)`, made with `LAB_`, then `SHOP_PROXY` is neither read nor flagged.
4. **A list of choices offers an option that can't be chosen.** With the options `a`, `b` and `a,b`,
   the reference lists all three, and `a,b` loads as two items.
5. **Publishing knobs itself passes, but is slow and warns a lot.** It took 37 minutes on four cores
   that were shared for part of that time. It gave about 200 warnings of claims that importers can't
   assume, and five of unproved guards, two of which are the bug's lines. The gate doesn't run it.
