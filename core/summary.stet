// Says what each setting came to, and why.

import ./catalog { Declaration, followers_keep_secrets }
import ./loading { Reading }
import ./quoting { quote }
import ./specs { Inputs }

pub fn text(declarations: [Declaration], readings: [Reading]) -> Text {
  require readings.size == declarations.size

  lines(declarations, readings).join("\n")
}

fn lines(declarations: [Declaration], readings: [Reading]) -> List<Text> {
  require readings.size == declarations.size

  claim result.size == readings.size
  claim every at, written in result { written == line(declarations[at], readings[at]) }

  List.filled_by(readings.size, at => line(declarations[at], readings[at]))
}

// Returns one line, with no line break.
pub fn line(declaration: Declaration, reading: Reading) -> Text {
  key = declaration.names.key
  match reading {
    :given(origin, value) =>
      "{key} = {declaration.show(value)} ({origin.key} in {quote(origin.source)})"
    :default(value) => "{key} = {declaration.show(value)} (default)"
    :same_as(other, value) => "{key} = {declaration.show(value)} (same as {other})"
    :unset => "{key} isn't set"
  }
}

// A secret's value has no say in any line: not in its own, even by its length, nor in which source
// or key that names, nor in a follower's. Loading needn't succeed, so this covers the lines in a
// broken rule's problem too.
proof fn line_ignores_secrets(
  at: Size,
  ones: Inputs,
  one_reading: Reading,
  others: Inputs,
  other_reading: Reading,
) {
  require specs.differ_only_in_secrets(ones, others), followers_keep_secrets(ones.declarations)
  require at < ones.declarations.size
  require ones.obeys_precedence(:read(one_reading), ones.declarations[at])
  require others.obeys_precedence(:read(other_reading), others.declarations[at])

  claim line(ones.declarations[at], one_reading) == line(others.declarations[at], other_reading)

  one = ones.declarations[at]
  other = others.declarations[at]
  unfold ones.obeys_precedence(:read(one_reading), one)
  unfold others.obeys_precedence(:read(other_reading), other)
  prove specs.look_alike(one, other) and specs.agree_on(one, ones.sources, others.sources)
  specs.mentions_ignore_secrets(one, ones, other, others)
  if ones.sources.find_where(source => ones.mentions(source, one)) is some(rank) {
    prove ones.agrees_with_source(:read(one_reading), one, ones.sources[rank])
    prove others.agrees_with_source(:read(other_reading), other, others.sources[rank])
    prove ones.sources[rank].first_key(ones.sources[rank].keys_for(one.names, ones.variable_prefix))
      == others.sources[rank].first_key(
        others.sources[rank].keys_for(other.names, others.variable_prefix)
      )
  } else {
    prove ones.agrees_with_absence(:read(one_reading), one)
    prove others.agrees_with_absence(:read(other_reading), other)
    if one.if_absent is :same_as(followed) {
      specs.public_text_ignores_secrets(followed.position, ones, others)
    }
  }
}

// So the whole summary is the same.
pub proof fn text_ignores_secrets(
  ones: Inputs,
  one_readings: [Reading],
  others: Inputs,
  other_readings: [Reading],
) {
  require specs.differ_only_in_secrets(ones, others), followers_keep_secrets(ones.declarations)
  require ones.are_right_readings(one_readings), others.are_right_readings(other_readings)

  claim text(ones.declarations, one_readings) == text(others.declarations, other_readings)

  one_lines = lines(ones.declarations, one_readings)
  other_lines = lines(others.declarations, other_readings)
  prove every at in 0..one_lines.size { one_lines[at] == other_lines[at] } by {
    line_ignores_secrets(at, ones, one_readings[at], others, other_readings[at])
  }
}
