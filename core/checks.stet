// The parts of rules that need typed values. Once its readers and its test or value are supplied,
// each of these takes only text, so one schema can keep them all.
//
// A reader returns none only if it's from another schema's setting that looks like one of ours. A
// rule that needs that value can't be shown to hold, so it counts as broken.

// Makes a setting's value from the text that decided it, which is none if it was left unset.
pub type Reader<T> = fn(Str?) -> T?

pub fn passes<A: Owned>(first: Str?, a: Reader<A>, test: fn(A) -> Bool) -> Bool {
  test(a(first) else return false)
}

pub fn passes2<A: Owned, B: Owned>(
  first: Str?,
  second: Str?,
  a: Reader<A>,
  b: Reader<B>,
  test: fn(A, B) -> Bool,
) -> Bool {
  test(a(first) else return false, b(second) else return false)
}

pub fn passes3<A: Owned, B: Owned, C: Owned>(
  first: Str?,
  second: Str?,
  third: Str?,
  a: Reader<A>,
  b: Reader<B>,
  c: Reader<C>,
  test: fn(A, B, C) -> Bool,
) -> Bool {
  test(a(first) else return false, b(second) else return false, c(third) else return false)
}

pub fn passes4<A: Owned, B: Owned, C: Owned, D: Owned>(
  first: Str?,
  second: Str?,
  third: Str?,
  fourth: Str?,
  a: Reader<A>,
  b: Reader<B>,
  c: Reader<C>,
  d: Reader<D>,
  test: fn(A, B, C, D) -> Bool,
) -> Bool {
  test(
    a(first) else return false,
    b(second) else return false,
    c(third) else return false,
    d(fourth) else return false,
  )
}

// Returns whether two texts are known to mean different values.
pub fn differs<T: Owned + Equal>(written: Str, value: Str, reader: Reader<T>) -> Bool {
  reader(written) is some(one) and reader(value) is some(other) and one != other
}
