// What a matrix needs of its values.

part built_in, declaration, extremes, value_terms

import parallel
import type_parts { Refused }
import ./carries { Carries }

// An integer sum wraps, and its carries are counted beside it. It's exact just when they come to 0,
// so whether it overflows doesn't depend on the order of its terms.
//
// src/values/declaration.stet explains the defaults of `can_overflow`, `carry` and `carries`.
pub trait Value: Plain + Equal {
  // Adding this to a value has to leave the value as it was.
  const zero: Self

  // Carries are only counted if this is true. A type that leaves it out can overflow just if it
  // gives `carry` or `carries`.
  const can_overflow: Bool = true

  // This is learned from the result of `carries`.
  type Carries: Carries = Int

  // Working this out stops the build if carries are needed and missing.
  internal const is_declared: Bool = check_declaration<Self>()

  plus(self, other: Self) -> Self uses nothing
    claim result.as_integer() == wrap<Self>(@as_integer() + other.as_integer())

  // 1 if `plus` wraps past the largest value, -1 if it wraps past the smallest, and otherwise 0.
  carry(self, _other: Self) -> Int uses nothing {
    // This isn't a real carry. It lets `check_declaration` see that the type gave none.
    Int(Self.can_overflow)
  }

  // A type with several integer parts gives this in place of `carry`, and returns an array with
  // each part's own. Adding them together would let one part's overflow cancel another's.
  carries(self, other: Self) -> Self.Carries uses nothing {
    // A type that carries mustn't deny it, or its sums would wrap unnoticed.
    claim Self.can_overflow or result.are_zero()
    claim if is_integer<Self>() {
      carried<Self>(result) == excess<Self>(@as_integer() + other.as_integer())
    }

    Self.Carries.of(@carry(other))
  }

  // A quick test that no choice among these values can overflow. It's always safe to say false.
  are_small(_values: [Self]) -> Bool uses nothing {
    claim if result { any_sum_fits(_values) }

    false
  }

  // These tell proofs which integer a value stands for, and the least and greatest that there are.
  // Any other type leaves them out, and then the claims about sums say nothing of it.
  spec as_integer(self) -> Int {
    claim Self.least_integer() <= result <= Self.greatest_integer()

    0
  }

  spec least_integer() -> Int { 0 }
  spec greatest_integer() -> Int { 0 }

  // If a value has several parts, this is the one that they describe.
  spec proved_part() -> Int { 0 }
}

pub inline fn add_to<V: Value>(edit sum: V, value: V) { sum = sum.plus(value) }

// Adds a value to a sum, and counts its carries.
pub inline fn add_counting<V: Value>(edit sum: V, edit carries: V.Carries, value: V) {
  refuse_if_half_declared<V>()
  carries.add(sum.carries(value))
  add_to(edit sum, value)
}

// A quick test. If it's false, no choice among these values overflows.
pub fn might_overflow<V: Value>(values: [V]) -> Bool { V.can_overflow and not V.are_small(values) }

// Whether the true sum of the values is within their type's range.
pub fn sum_fits<V: Value>(values: [V]) -> Bool {
  claim if is_integer<V>() {
    if result { fits<V>(total(values)) } else { justifies_overflow<V>(total(values)) }
  }

  var sum = V.zero, carries = V.Carries.of(0)
  for at, value in values {
    invariant if is_integer<V>() {
      sum.as_integer() + carried<V>(carries) * modulus<V>() == total(values[..at])
    }

    add_counting(edit sum, edit carries, value)
  }

  carries.are_zero()
}
