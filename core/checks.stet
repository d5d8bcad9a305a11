// The parts of rules that need typed values. Once its readers and its test or value are supplied,
// each of these takes only text, so one schema can keep them all.
//
// Each returns none if a reader does, which takes another schema's setting that looks like one of
// ours. A proof also takes an optional result to be none if the call panics. An importer that has
// claims of its own relies on that, or it couldn't release a test that might overflow.

// Makes a setting's value from the text that decided it, which is none if it was left unset.
pub type Reader<T> = fn(Str?) -> T?

pub fn passes<A: Owned>(first: Str?, a: Reader<A>, test: fn(A) -> Bool) -> Bool? {
  test(try a(first))
}

pub fn passes2<A: Owned, B: Owned>(
  first: Str?,
  second: Str?,
  a: Reader<A>,
  b: Reader<B>,
  test: fn(A, B) -> Bool,
) -> Bool? {
  test(try a(first), try b(second))
}

pub fn passes3<A: Owned, B: Owned, C: Owned>(
  first: Str?,
  second: Str?,
  third: Str?,
  a: Reader<A>,
  b: Reader<B>,
  c: Reader<C>,
  test: fn(A, B, C) -> Bool,
) -> Bool? {
  test(try a(first), try b(second), try c(third))
}

pub fn passes4<A: Owned, B: Owned, C: Owned, D: Owned>(
  first: Str?,
  second: Str?,
  third: Str?,
  fourth: Str?,
  a: Reader<A>,
  b: Reader<B>,
  c: Reader<C>,
  d: Reader<D>,
  test: fn(A, B, C, D) -> Bool,
) -> Bool? {
  test(try a(first), try b(second), try c(third), try d(fourth))
}

// Returns whether two texts mean different values.
pub fn differs<T: Owned + Equal>(written: Str, value: Str, reader: Reader<T>) -> Bool? {
  (try reader(written)) != (try reader(value))
}
