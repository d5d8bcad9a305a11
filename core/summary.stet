// Says what each setting came to, and why.

import ./catalog { Declaration, followers_keep_secrets }
import ./loading { Reading }
import ./quoting { quote }
import ./sources { Origin, Source }
import ./specs

pub fn text(declarations: [Declaration], readings: [Reading]) -> Text {
  require readings.size == declarations.size

  lines(declarations, readings).join("\n")
}

fn lines(declarations: [Declaration], readings: [Reading]) -> List<Text> {
  require readings.size == declarations.size

  claim result.size == readings.size
  claim every at, written in result { written == line(declarations[at], readings[at]) }

  List.filled_by(readings.size, at => line(declarations[at], readings[at]))
}

// Returns one line, with no line break.
pub fn line(declaration: Declaration, reading: Reading) -> Text {
  key = declaration.names.key
  match reading {
    :given(origin, value) =>
      "{key} = {declaration.show(value)} ({origin.key} in {quote(origin.source)})"
    :default(value) => "{key} = {declaration.show(value)} (default)"
    :same_as(other, value) => "{key} = {declaration.show(value)} (same as {other})"
    :unset => "{key} isn't set"
  }
}

// A secret's line is the same whatever its value is, so it doesn't even give away the length.
pub proof fn ignores_secrets(declaration: Declaration, origin: Origin, one: Text, other: Text) {
  require declaration.is_secret

  spec with_one = Declaration { ..declaration, if_absent: :default(one) }
  spec with_other = Declaration { ..declaration, if_absent: :default(other) }

  claim line(declaration, :given(origin, one)) == line(declaration, :given(origin, other))
  claim line(with_one, :given(origin, one)) == line(with_other, :given(origin, other))
  claim line(with_one, :default(one)) == line(with_other, :default(other))
}

// Nor does a secret's value have a say in which source or key the line names, or in a follower's
// line.
proof fn line_ignores_secrets(
  at: Size,
  ones: [Declaration],
  one_reading: Reading,
  one_sources: [Source],
  others: [Declaration],
  other_reading: Reading,
  other_sources: [Source],
) {
  require at < ones.size, specs.all_look_alike(ones, others), followers_keep_secrets(ones)
  require every declaration in ones { specs.agree_on(declaration, one_sources, other_sources) }
  require specs.obeys_precedence(:read(one_reading), ones[at], ones, one_sources)
  require specs.obeys_precedence(:read(other_reading), others[at], others, other_sources)

  claim line(ones[at], one_reading) == line(others[at], other_reading)

  unfold specs.obeys_precedence(:read(one_reading), ones[at], ones, one_sources)
  unfold specs.obeys_precedence(:read(other_reading), others[at], others, other_sources)
  one = ones[at]
  other = others[at]
  prove specs.look_alike(one, other) and specs.agree_on(one, one_sources, other_sources)
  specs.mentions_ignore_secrets(one, one_sources, other, other_sources)
  if one_sources.find_where(source => specs.mentions(source, one)) is some(rank) {
    prove specs.agrees_with_source(:read(one_reading), one, one_sources[rank])
    prove specs.agrees_with_source(:read(other_reading), other, other_sources[rank])
    prove one_sources[rank].first_key(one_sources[rank].keys_for(one.names))
      == other_sources[rank].first_key(other_sources[rank].keys_for(other.names))
  } else {
    prove specs.agrees_with_absence(:read(one_reading), one, ones, one_sources)
    prove specs.agrees_with_absence(:read(other_reading), other, others, other_sources)
    if one.if_absent is :same_as(followed) {
      specs.public_text_ignores_secrets(followed.position, ones, one_sources, others, other_sources)
    }
  }
}

pub proof fn text_ignores_secrets(
  ones: [Declaration],
  one_readings: [Reading],
  one_sources: [Source],
  others: [Declaration],
  other_readings: [Reading],
  other_sources: [Source],
) {
  require specs.all_look_alike(ones, others), followers_keep_secrets(ones)
  require every one in ones { specs.agree_on(one, one_sources, other_sources) }
  require specs.are_right_readings(one_readings, ones, one_sources)
  require specs.are_right_readings(other_readings, others, other_sources)

  claim text(ones, one_readings) == text(others, other_readings)

  one_lines = lines(ones, one_readings)
  other_lines = lines(others, other_readings)
  prove every at in 0..ones.size { one_lines[at] == other_lines[at] } by {
    line_ignores_secrets(
      at,
      ones,
      one_readings[at],
      one_sources,
      others,
      other_readings[at],
      other_sources,
    )
  }
}
