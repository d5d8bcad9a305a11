// The types that a setting can have. A kind reads a value from text, and says in words what it
// accepts.
//
// Every built-in kind but `text` ignores spaces around a value.

pub module

must only panic explicitly

import time
import ./core/quoting { quote_unless_plain }

const signs = ascii_set("+-")

pub type Kind<T: Owned> {
  // What a valid value is, worded to follow "must be", as in "an integer from 1 to 9".
  pub readonly expected: Text,
  // The same for a secret, so it doesn't spell out any value that the setting could have.
  expected_of_secret: Text,
  reader: fn(Str) -> T?,
}

// Returns what reports say that a setting of this kind must be.
internal fn Kind.wording(self, is_secret: Bool) -> Text {
  if is_secret { @expected_of_secret } else { @expected }
}

// Returns none if the text isn't a value of this kind.
pub fn Kind.parse(self, written: Str) -> T? { @reader(written) }

// A kind for a type of your own. `parse` is given the text exactly as its source has it. It gives
// no reason for a refusal, since that could repeat a secret, so say what it accepts in `expected`.
pub fn custom<T: Owned>(expected: Str, take parse: fn(Str) -> T?) -> Kind<T> {
  Kind { expected, expected_of_secret: expected, reader: parse }
}

// Any text, exactly as it's written. It may be empty.
pub fn text() -> Kind<Text> {
  claim every written: Text { result.parse(written) == written }

  custom("text", parse_text)
}

fn parse_text(written: Str) -> Text? { written }

// true, yes, on or 1, and false, no, off or 0, in either case. So are t, y, f and n.
pub fn boolean() -> Kind<Bool> { custom("true or false", parse_boolean) }

fn parse_boolean(written: Str) -> Bool? { written.trim().to_bool() }

// A decimal integer. The limits are inclusive.
pub fn integer(min: Int? = none, max: Int? = none) -> Kind<Int> {
  custom("an integer{range_words(min, max)}", parse_integer(_, min, max))
}

fn parse_integer(written: Str, min: Int?, max: Int?) -> Int? {
  claim if result is some(n) { (min else n) <= n <= (max else n) }

  only_within(try written.trim().to_int(), min, max)
}

// A finite number, such as 0.25 or 1e-3. The limits are inclusive.
pub fn number(min: F64? = none, max: F64? = none) -> Kind<F64> {
  custom("a number{range_words(min, max)}", parse_number(_, min, max))
}

fn parse_number(written: Str, min: F64?, max: F64?) -> F64? {
  only_within(try written.trim().to_float(), min, max)
}

// A length of time with its units, such as 250ms, 1h30m or 7d. The limits are inclusive. A Duration
// counts microseconds, so 500ns is refused, since it would become 0s.
pub fn duration(min: Duration? = 0s, max: Duration? = none) -> Kind<Duration> {
  range = range_words(min.map(time.format_duration), max.map(time.format_duration))
  custom("a duration{range}, in whole microseconds", parse_duration(_, min, max))
}

fn parse_duration(written: Str, min: Duration?, max: Duration?) -> Duration? {
  trimmed = written.trim()
  length = try time.parse_duration(trimmed)
  if was_rounded(trimmed, length) { none } else { only_within(length, min, max) }
}

// `time.parse_duration` drops what's below a nanosecond, and then rounds down to a microsecond.
fn was_rounded(written: Str, length: Duration) -> Bool {
  if length == 0s { return written.bytes.any(byte => byte is '1'..='9') }

  // Rounding down takes a length toward zero and its negative away from it, so those two are
  // opposites only if there was nothing to round. A text with spaces can't be given a sign.
  unsigned = written.trim_chars(signs).replace(" ", "")
  time.parse_duration("-{unsigned}") != time.parse_duration(unsigned).map(positive => -positive)
}

fn only_within<T: Ordered + Plain>(value: T, min: T?, max: T?) -> T? {
  if (min else value) <= value <= (max else value) { value } else { none }
}

fn range_words<T: Shown>(min: T?, max: T?) -> Text {
  match (min, max) {
    (some(low), some(high)) => " from {low} to {high}"
    (some(low), none) => " of at least {low}"
    (none, some(high)) => " of at most {high}"
    (none, none) => ""
  }
}

// One of `options`, written as it prints. For a variant, pass its `all`. No report lists a
// secret's options.
pub fn choice<T: Shown + Equal + Copy + Owned>(options: [T]) -> Kind<T> {
  listed = options.map(option => quote_unless_plain("{option}")).join(", ")
  Kind {
    expected: "one of {listed}",
    expected_of_secret: "one of the allowed values",
    reader: parse_choice(_, options),
  }
}

fn parse_choice<T: Shown + Copy + Owned>(written: Str, options: [T]) -> T? {
  // The spaces may be part of an option, so an exact match comes first.
  find_option(written, options) else find_option(written.trim(), options)
}

fn find_option<T: Shown + Copy + Owned>(written: Str, options: [T]) -> T? {
  try options.first_where(option => "{option}" == written)
}

// Items with commas between them. Blank text is the empty list.
pub fn list<T: Owned>(item: Kind<T>) -> Kind<List<T>> {
  intro = "a comma-separated list, each item"
  Kind {
    expected: "{intro} {item.expected}",
    expected_of_secret: "{intro} {item.expected_of_secret}",
    reader: parse_list(_, item),
  }
}

fn parse_list<T: Owned>(written: Str, item: Kind<T>) -> List<T>? {
  var items = List<T>()
  if written.is_blank() { return items }
  for part in written.split(',') {
    // A stray comma would add "" to a list of allowed prefixes, where it matches everything.
    if part.is_blank() { return none }
    items.push(try item.parse(part.trim()))
  }

  items
}
