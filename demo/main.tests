import codec

test "a line of base64 never becomes a key" (secret: List<u8>) {
  line = codec.base64(secret)
  pairs = parse_file("db.password =\n{each("", "  ")}{line}\n") catch _ { return }
  expect pairs == [("db.password", "")]
}

test "a value may be base64, with or without spaces before it" (secret: List<u8>) {
  value = codec.base64(secret)
  expect parse_file("db.password = {value}") == [("db.password", value)]
  if not value.is_empty() {
    expect parse_file("db.password={value}") == [("db.password", value)]
  }
}
