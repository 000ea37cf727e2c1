// Works out whether a type can overflow from the members that it gives, and refuses a type that
// says that it can but has no way to tell when.
//
// Code can't ask which members a type gave, so this is done with two sets of defaults. A type that
// gives none of `can_overflow`, `carry` and `carries` gets those of the block below. One that gives
// any of them loses the whole block, and gets the trait's own defaults for the rest.
//
//   The type gives               Its `can_overflow`   The outcome
//   none of the three            false (the block)    It never reports an overflow.
//   `carry` or `carries`         true (the trait)     Its carries are counted.
//   just `can_overflow = true`   true                 The build stops.
//   `can_overflow = false`       false                It never reports an overflow, so if it can
//                                                     carry, a claim on `carries` stops a release.
//
// In the third case the type has the trait's `carry`, which says that every sum wraps. That answer
// is false on purpose. No real carry says it of zero plus zero, so `check_declaration` can tell
// that none was given.
//
// This rests on two features that Stet marks experimental: a trait's block, and a constant that
// refuses a build (`stet doc LIBRARY-WORDS.Parts LIBRARY-WORDS.Constants`). If either changes,
// test/declarations.sh and slow/importer.sh should notice.

part of value

every other type is Value {
  can_overflow = false
  Carries = Int
  fn carry(self, _other: Self) -> Int { 0 }
  fn carries(self, _other: Self) -> Int { 0 }
}

// This is run by the build, as it works out the trait's `is_declared`.
fn check_declaration<V: Value>() -> Bool fails Refused {
  if not V.zero.carries(V.zero).are_zero() {
    fail Refused { message: "A sparse.Value that can overflow has to define `carry` or `carries`." }
  }

  true
}

// A build works out a plain type's constants unasked, but a generic type's only if code names them.
// So code that counts carries calls this, which does nothing at run time.
inline fn refuse_if_half_declared<V: Value>() { _ = V.is_declared }
