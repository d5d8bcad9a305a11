// Says what each setting came to, and why.

import ./catalog { Declaration }
import ./loading { Reading }
import ./quoting { quote }
import ./sources { Origin }

// Returns one line, with no line break.
pub fn line(declaration: Declaration, reading: Reading) -> Text {
  key = declaration.names.key
  match reading {
    :given(origin, text) =>
      "{key} = {declaration.show(text)} ({origin.key} in {quote(origin.source)})"
    :default(text) => "{key} = {declaration.show(text)} (default)"
    :unset => "{key} isn't set"
  }
}

// A secret's line is the same whatever its value is, so it doesn't even give away the length.
pub proof fn ignores_secrets(declaration: Declaration, origin: Origin, one: Text, other: Text) {
  require declaration.is_secret

  spec with_one = Declaration { ..declaration, if_absent: :default(one) }
  spec with_other = Declaration { ..declaration, if_absent: :default(other) }

  claim line(declaration, :given(origin, one)) == line(declaration, :given(origin, other))
  claim line(with_one, :given(origin, one)) == line(with_other, :given(origin, other))
  claim line(with_one, :default(one)) == line(with_other, :default(other))
}
