// Says what each setting came to, and why.

import ./catalog { Declaration, hidden }
import ./loading { Reading }
import ./quoting { quote }
import ./rules
import ./sources { Origin, Source }

pub fn text(declarations: [Declaration], readings: [Reading]) -> Text {
  require readings.size == declarations.size

  lines(declarations, readings).join("\n")
}

fn lines(declarations: [Declaration], readings: [Reading]) -> List<Text> {
  require readings.size == declarations.size

  claim result.size == readings.size
  claim every at, written in result { written == line(declarations[at], readings[at]) }

  List.filled_by(readings.size, at => line(declarations[at], readings[at]))
}

// Returns one line, with no line break.
pub fn line(declaration: Declaration, reading: Reading) -> Text {
  key = declaration.names.key
  match reading {
    :given(origin, value) =>
      "{key} = {declaration.show(value)} ({origin.key} in {quote(origin.source)})"
    :default(value) => "{key} = {declaration.show(value)} (default)"
    :same_as(other, _, true) => "{key} = {hidden} (same as {other})"
    :same_as(other, value, false) => "{key} = {declaration.show(value)} (same as {other})"
    :unset => "{key} isn't set"
  }
}

// A secret's line is the same whatever its value is, so it doesn't even give away the length.
pub proof fn ignores_secrets(declaration: Declaration, origin: Origin, one: Text, other: Text) {
  require declaration.is_secret

  spec with_one = Declaration { ..declaration, if_absent: :default(one) }
  spec with_other = Declaration { ..declaration, if_absent: :default(other) }

  claim line(declaration, :given(origin, one)) == line(declaration, :given(origin, other))
  claim line(with_one, :given(origin, one)) == line(with_other, :given(origin, other))
  claim line(with_one, :default(one)) == line(with_other, :default(other))
}

// Nor does a secret's value have a say in which source or key the line names.
proof fn line_ignores_secrets(
  one: Declaration,
  one_reading: Reading,
  one_sources: [Source],
  other: Declaration,
  other_reading: Reading,
  other_sources: [Source],
) {
  require rules.look_alike(one, other), rules.agree_on(one, one_sources, other_sources)
  require rules.is_right(:read(one_reading), one, one_sources)
  require rules.is_right(:read(other_reading), other, other_sources)

  claim line(one, one_reading) == line(other, other_reading)

  prove every rank, source in one_sources {
    rules.mentions(source, one) == rules.mentions(other_sources[rank], other)
  }

  if one_sources.find_where(source => rules.mentions(source, one)) is some(rank) {
    prove rules.follows_source(:read(one_reading), one, one_sources[rank])
    prove rules.follows_source(:read(other_reading), other, other_sources[rank])
    prove one_sources[rank].first_key(one_sources[rank].keys_for(one.names))
      == other_sources[rank].first_key(other_sources[rank].keys_for(other.names))
  }
}

pub proof fn text_ignores_secrets(
  ones: [Declaration],
  one_readings: [Reading],
  one_sources: [Source],
  others: [Declaration],
  other_readings: [Reading],
  other_sources: [Source],
) {
  require rules.all_look_alike(ones, others)
  require every one in ones { rules.agree_on(one, one_sources, other_sources) }
  require rules.are_right_readings(one_readings, ones, one_sources)
  require rules.are_right_readings(other_readings, others, other_sources)

  claim text(ones, one_readings) == text(others, other_readings)

  one_lines = lines(ones, one_readings)
  other_lines = lines(others, other_readings)
  prove every at in 0..ones.size { one_lines[at] == other_lines[at] } by {
    line_ignores_secrets(
      ones[at],
      one_readings[at],
      one_sources,
      others[at],
      other_readings[at],
      other_sources,
    )
  }
}
