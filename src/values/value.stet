// What a matrix needs of its values.

part built_in, extremes, value_terms

import parallel
import type_parts { Refused }
import ./carries { Carries }

// An integer sum wraps, and its carries are counted beside it. It's exact just when they cancel, so
// whether it overflows doesn't depend on the order of its terms.
pub trait Value: Plain + Equal {
  // Adding this to a value has to leave the value as it was.
  const zero: Self

  // Carries are only counted if this is true.
  const can_overflow: Bool = true

  // This is learned from the result of `carries`.
  type Carries: Carries = Int

  // Working this out stops the build if carries are needed and missing.
  internal const is_declared: Bool = check_declaration<Self>()

  plus(self, other: Self) -> Self uses nothing
    claim result.as_integer() == wrap<Self>(@as_integer() + other.as_integer())

  // 1 if `plus` wraps past the largest value, -1 if it wraps past the smallest, and otherwise 0.
  carry(self, _other: Self) -> Int uses nothing {
    // For all that's known, any sum may have wrapped.
    Int(Self.can_overflow)
  }

  // A type with several integer parts gives this in place of `carry`, and returns an array with
  // each part's own. Adding them together would let one part's overflow cancel another's.
  carries(self, other: Self) -> Self.Carries uses nothing {
    // A type that carries mustn't deny it, or its sums would wrap unnoticed.
    claim Self.can_overflow or result.cancel()
    claim if is_integer<Self>() {
      carried<Self>(result) == excess<Self>(@as_integer() + other.as_integer())
    }

    Self.Carries.of(@carry(other))
  }

  // A quick test that no choice among these values can overflow. It's always safe to say false.
  are_small(_values: [Self]) -> Bool uses nothing {
    claim if result { any_sum_fits(_values) }

    false
  }

  // These tell proofs which integer a value stands for, and the least and greatest that there are.
  // Any other type leaves them out, and then the claims about sums say nothing of it.
  spec as_integer(self) -> Int {
    claim Self.least_integer() <= result <= Self.greatest_integer()

    0
  }

  spec least_integer() -> Int { 0 }
  spec greatest_integer() -> Int { 0 }

  // If a value has several parts, this is the one that they describe.
  spec proved_part() -> Int { 0 }
}

// A type that gives none of these never overflows. One that gives any gets the trait's own defaults
// for the rest, so leaving one out can't make a sum wrap unnoticed.
every other type is Value {
  can_overflow = false
  Carries = Int
  fn carry(self, _other: Self) -> Int { 0 }
  fn carries(self, _other: Self) -> Int { 0 }
}

// Zero and zero never wrap, so only the trait's own `carry` says that they might.
fn check_declaration<V: Value>() -> Bool fails Refused {
  if not V.zero.carries(V.zero).cancel() {
    fail Refused { message: "A sparse.Value that can overflow has to define `carry` or `carries`." }
  }

  true
}

pub inline fn add_to<V: Value>(edit sum: V, value: V) { sum = sum.plus(value) }

// Adds a value to a sum, and counts its carries.
pub inline fn add_counting<V: Value>(edit sum: V, edit carries: V.Carries, value: V) {
  // A generic type's declaration is only checked where this is named.
  _ = V.is_declared
  carries.add(sum.carries(value))
  add_to(edit sum, value)
}

// A quick test. If it's false, no choice among these values overflows.
pub fn might_overflow<V: Value>(values: [V]) -> Bool { V.can_overflow and not V.are_small(values) }

// Whether the true sum of the values is within their type's range.
pub fn sum_fits<V: Value>(values: [V]) -> Bool {
  claim if is_integer<V>() {
    if result { fits<V>(total(values)) } else { has_other_parts<V>() or not fits<V>(total(values)) }
  }

  var sum = V.zero, carries = V.Carries.of(0)
  for at, value in values {
    invariant if is_integer<V>() {
      sum.as_integer() + carried<V>(carries) * modulus<V>() == total(values[..at])
    }

    add_counting(edit sum, edit carries, value)
  }

  carries.cancel()
}
