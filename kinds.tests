test "text is taken exactly as it's written" (written: Text) {
  expect text().parse(written) == written
}

test "a boolean has the usual spellings" {
  expect boolean().parse(each("true", "TRUE", "yes", "on", "1", " y ")) == true
  expect boolean().parse(each("false", "No", "off", "0")) == false
  expect boolean().parse(each("", "2", "ture")) is none
}

test "an integer is accepted just when it's within its limits" (n: Int, min: Int, max: Int) {
  expect integer().parse("{n}") == n
  expect integer(min, max).parse(" {n} ") == if min <= n <= max { some(n) } else { none }
  expect integer(min: n).parse("{n}") == n and integer(max: n).parse("{n}") == n
}

test "what isn't a decimal Int is refused" {
  expect integer().parse(each("", "1.0", "8o", "1 2", "0x10", "9223372036854775808")) is none
}

test "a number is finite and within its limits" {
  expect number().parse(" -1e-3 ") == -0.001
  expect number().parse(each("", "nan", "inf", "1e999", "1,5")) is none
  expect number(0.0, 1.0).parse("0") == 0.0 and number(0.0, 1.0).parse("1") == 1.0
  expect number(0.0, 1.0).parse(each("-0.001", "1.001")) is none
}

test "a duration needs its unit, and is negative only if that's allowed" {
  expect duration().parse(" 1h30m ") == 90m
  expect duration().parse(each("", "30", "-1s", "soon")) is none
  expect duration(min: none).parse("-1s") == -1s
  expect duration(1s, 1m).parse("60s") == 1m
  expect duration(1s, 1m).parse(each("999ms", "61s")) is none
}

test "a duration that's too fine to hold is refused, and not rounded" {
  expect duration().parse(each("500ns", "1500ns", "1.5us", "1 ms 500 ns", "PT0.0000005S")) is none
  expect duration().parse(each("0.5ns", "0.0000000001s")) is none
  expect duration().parse(each("2000ns", "0.002ms", "PT0.000002S")) == 2us
  expect duration().parse(each("0", "0ns", "-0.000s")) == 0s
}

type Notation = nanoseconds | fraction | parts | words | iso

// Its parts are drawn separately, so that each is often zero.
data Length { days: u16, seconds: u8, micros: u16, nanos: u8 }

fn Length.written(self, notation: Notation) -> Text {
  seconds = Int(@days) * 86_400 + Int(@seconds)
  nanos = Int(@micros) * 1000 + Int(@nanos)
  match notation {
    :nanoseconds => "{seconds}{nanos.zero_pad(9)}ns"
    :fraction => "{seconds}.{nanos.zero_pad(9)}s"
    :parts => "{@days}d{@seconds}s{@micros}µs{@nanos}ns"
    :words => "{@days} days {@seconds} sec {@micros} us {@nanos} ns"
    :iso => "P{@days}DT{@seconds}.{nanos.zero_pad(9)}S"
  }
}

test "a duration is just what was written, or is refused" (length: Length, notation: Notation) {
  micros = (Int(length.days) * 86_400 + Int(length.seconds)) * 1_000_000 + Int(length.micros)
  sign = if notation is :words { "" } else { each("", "+", "-") }
  signed = if sign == "-" { -micros } else { micros }
  parsed = duration(min: none).parse(sign + length.written(notation))
  expect parsed?.micros() == if length.nanos == 0 { some(signed) } else { none }
}

type Level = debug | info

test "a choice is written as it prints" {
  expect choice(Level.all).parse(" info ") == :info
  expect choice(Level.all).parse(each("", "INFO", "inf")) is none
  expect choice<Text>(["eu-west", "us-east"]).parse("us-east") == "us-east"
}

test "an option that has spaces around it, or is one, can be chosen" {
  separator = choice<Text>([",", ", ", "\t"])
  expect separator.parse(", ") == ", "
  expect separator.parse("\t") == "\t"
  expect separator.parse(each(",", " , ")) == ","
  expect separator.parse(each("", " ")) is none
}

test "an option that would be misread in the list of them is quoted" {
  expect choice<Text>(["a b", ",", "", " ", "\n"]).expected == `one of a b, ",", "", " ", "\n"`
}

// With so few characters, options often differ only in their spaces and punctuation.
table Mark  | written: Str {
  letter    | "a"
  space     | " "
  tab       | "\t"
  line_feed | "\n"
  comma     | ","
  quote     | "\""
  backslash | "\\"
}

fn spelled(words: [List<Mark>]) -> List<Text> {
  words.map(word => word.map(mark => mark.written).join(""))
}

test "each option is what you get by writing it" (words: List<List<Mark>>, others: List<Text>) {
  options = spelled(words) + others
  kind = choice<Text>(options)
  for option in options { expect kind.parse(option) == option }
}

test "no option can forge a line" (words: List<List<Mark>>, others: List<Text>) {
  expect not choice<Text>(spelled(words) + others).expected.has_controls()
}

test "choices with different options are never described alike" {
  marks = [""].list() + Mark.all.map(mark => mark.written)
  words = Set.of(marks.flat_map(first => marks.map(second => first + second))).keys()
  var described = Set<Text>()
  for first in words {
    described.add(choice<Text>([first]).expected)
    for second in words { described.add(choice<Text>([first, second]).expected) }
  }

  expect described.size == words.size + words.size * words.size
}

test "a list is refused if any item is bad or missing" {
  expect list(integer()).parse("1, 2 ,3") == [1, 2, 3]
  expect list(text()).parse(" a , b c") == ["a", "b c"]
  expect list(text()).parse(each("", " ")) == []
  expect list(integer(max: 2)).parse(each("1,x", "1,3")) is none
  expect list(text()).parse(each("a,", ",a", "a, ,b", ",")) is none
}

fn parse_size(written: Str) -> (Int, Int)? {
  (width, height) = written.cut('x')
  (try width.to_int(), try (try height).to_int())
}

test "a custom kind sees the text untrimmed" {
  size = custom("a size such as 4x3", parse_size)
  expect size.parse("4x3") == (4, 3)
  expect size.parse(each(" 4x3", "4")) is none
}

expect integer().expected == "an integer"
expect integer(1, 9).expected == "an integer from 1 to 9"
expect number(max: 0.5).expected == "a number of at most 0.5"
expect duration().expected == "a duration of at least 0s, in whole microseconds"
expect duration(1ms, 90m).expected == "a duration from 1ms to 1h30m0s, in whole microseconds"
expect list(choice(Level.all)).expected == "a comma-separated list, each item one of debug, info"
