// What the programs in test/ have in place of `expect`.

pub fn ensure(holds: Bool, what: Str) {
  if not holds { panic("wrong: {what}") }
}
