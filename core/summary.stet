// Says what each setting came to, and why.

import ./catalog { Declaration }
import ./loading { Reading }
import ./quoting { quote }

// Returns one line, with no line break.
pub fn line(declaration: Declaration, reading: Reading) -> Text {
  key = declaration.names.key
  match reading {
    :given(origin, text) =>
      "{key} = {declaration.show(text)} ({origin.key} in {quote(origin.source)})"
    :default(text) => "{key} = {declaration.show(text)} (default)"
    :unset => "{key} isn't set"
  }
}
