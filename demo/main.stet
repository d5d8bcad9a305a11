// A web service's start-up: it merges its environment with a file, and prints what it would run
// with. Give it the file's path, or --help for the reference text.

import io
import knobs { Schema, Setting, Source }
import knobs/kinds

type Level = debug | info | error

data Rate { requests: Int, per: Duration }

// Reads a rate such as 100/1m.
fn parse_rate(written: Str) -> Rate? {
  (count, period) = written.cut('/')
  Rate {
    requests: try kinds.integer(min: 1).parse(count),
    per: try kinds.duration(min: 1s).parse(try period),
  }
}

data Database { host: Setting<Text>, password: Setting<Text> }

fn declare_database(edit schema: Schema) -> Database {
  Database {
    host: schema.add("host", kinds.text(), "The database server.", default: "localhost"),
    password: schema.add("password", kinds.text(), "The shop's password there.", secret: true),
  }
}

data Shop { port: Setting<Int>, level: Setting<Level>, limit: Setting<Rate?>, db: Database }

fn declare_shop(edit schema: Schema) -> Shop {
  rate = kinds.custom("a rate such as 100/1m", parse_rate)
  Shop {
    port: schema.add("port", kinds.integer(1, 65535), "Where to listen.", aliases: ["listen"]),
    level: schema.add("log_level", kinds.choice(Level.all), "How much to log.", default: "info"),
    limit: schema.add_optional("rate_limit", rate, "How often one client may call."),
    db: schema.group("db", declare_database),
  }
}

fn variables() -> List<(Text, Text)> {
  Env.names().filter_map(name => (name, "{try Env.get_any(name)}"))
}

// This has only the line's number, since its text may hold a secret.
data BadLine { number: Int }

// Reads lines of the form `key = value`, and skips blank lines and those that begin with #.
fn parse_file(text: Str) -> List<(Text, Text)> {
  var pairs = List<(Text, Text)>()
  for index, line in text.lines() {
    if line.is_blank() or line.trim().starts_with("#") { continue }
    (key, rest) = line.cut('=')
    value = rest else fail BadLine { number: index + 1 }

    // In "password: abc=", part of a secret would become an unknown key, and be printed.
    if key.words().count() != 1 or key.has(':') { fail BadLine { number: index + 1 } }

    // So would a secret that has wrapped onto a line of its own, and ends in base64's padding. An
    // empty value needs a space before its =.
    if not key.ends_with(" ") and value.trim().trim_chars("=").is_empty() {
      fail BadLine { number: index + 1 }
    }

    pairs.push((key.trim(), value.trim()))
  }

  pairs
}

fn main() -> u8 {
  var schema = Schema.new(variable_prefix: "SHOP_")
  shop = declare_shop(edit schema)
  [argument] = Env.args() else {
    Log.line("usage: demo FILE, or demo --help")
    return 2
  }

  if argument == "--help" {
    Console.print(schema.reference())
    return 0
  }

  pairs = parse_file(io.read_text("{argument}")) catch BadLine { number } {
    Console.print("error: line {number} isn't of the form key = value")
    return 2
  }

  file = Source(argument, pairs)
  values = schema.load([schema.environment(variables()), file]) catch error {
    Console.print("{error}")
    return 2
  }

  for warning in values.warnings { Console.print("warning: {warning}") }
  Console.print(values.summary())
  Console.print("Serving on port {values.get(shop.port)} from {values.get(shop.db.host)}.")
  if values.get(shop.limit) is some(limit) {
    Console.print("Each client gets {limit.requests} requests every {limit.per}.")
  }

  0
}
