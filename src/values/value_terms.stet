// The terms in which claims describe values and their sums.

part of value

// proved.stet shows that this is true of each built-in integer type.
pub spec fn is_integer<V: Value>() -> Bool {
  V.can_overflow and V.zero.as_integer() == 0 and V.least_integer() < V.greatest_integer()
}

pub spec fn fits<V: Value>(number: Int) -> Bool {
  V.least_integer() <= number <= V.greatest_integer()
}

// How many times the sum of two values wraps, and in which direction.
pub spec fn excess<V: Value>(number: Int) -> Int {
  if number > V.greatest_integer() { 1 } else if number < V.least_integer() { -1 } else { 0 }
}

// The count that's kept for the integer that a value stands for.
pub spec fn carried<V: Value>(carries: V.Carries) -> Int { carries.of_part(V.proved_part()) }

pub spec fn has_other_parts<V: Value>() -> Bool { V.Carries.are_several() }

// What's known of the true total where an overflow is reported: that it doesn't fit. The claims
// follow just one part of a value, so if there are others, the overflow may be in any of them.
pub spec fn justifies_overflow<V: Value>(number: Int) -> Bool {
  has_other_parts<V>() or not fits<V>(number)
}

pub spec fn modulus<V: Value>() -> Int { V.greatest_integer() - V.least_integer() + 1 }
spec fn wrap<V: Value>(number: Int) -> Int { number - excess<V>(number) * modulus<V>() }

// Claims say this in place of `plus`, since a caller's `plus` may panic, as an Int's `+` does. A
// claim that called it would have every importer prove that theirs can't.
pub spec fn added<V: Value>(sum: V, value: V) -> V {
  if sum.plus(value) returns _ { sum.plus(value) } else { sum }
}

// The true sum, which can't overflow.
pub spec fn total<V: Value>(values: [V]) -> Int { values.sum(value => value.as_integer()) }
pub spec fn losses<V: Value>(values: [V]) -> Int { values.sum(value => min(value.as_integer(), 0)) }
pub spec fn gains<V: Value>(values: [V]) -> Int { values.sum(value => max(value.as_integer(), 0)) }

// Any sum of some of the values lies between that of the negative ones and that of the positive
// ones.
pub spec fn any_sum_fits<V: Value>(values: [V]) -> Bool {
  fits<V>(losses(values)) and fits<V>(gains(values))
}
