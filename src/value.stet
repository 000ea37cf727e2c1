// What a matrix needs of its values.
import parallel
import type_parts { Refused }
import ./carries { Carries }

// An integer sum wraps, and its carries are counted beside it. It's exact just when they cancel, so
// whether it overflows doesn't depend on the order of its terms.
pub trait Value: Plain + Equal {
  // Adding this to a value has to leave the value as it was.
  const zero: Self

  // Carries are only counted if this is true.
  const can_overflow: Bool = true

  // This is learned from the result of `carries`.
  type Carries: Carries = Int

  // Working this out stops the build if carries are needed and missing.
  internal const is_declared: Bool = check_declaration<Self>()

  plus(self, other: Self) -> Self uses nothing
    claim result.as_integer() == wrap<Self>(@as_integer() + other.as_integer())

  // 1 if `plus` wraps past the largest value, -1 if it wraps past the smallest, and otherwise 0.
  carry(self, _other: Self) -> Int uses nothing {
    // For all that's known, any sum may have wrapped.
    Int(Self.can_overflow)
  }

  // A type with several integer parts gives this in place of `carry`, and returns an array with
  // each part's own. Adding them together would let one part's overflow cancel another's.
  carries(self, other: Self) -> Self.Carries uses nothing {
    // A type that carries mustn't deny it, or its sums would wrap unnoticed.
    claim Self.can_overflow or result.cancel()
    claim if is_integer<Self>() {
      carried<Self>(result) == excess<Self>(@as_integer() + other.as_integer())
    }

    Self.Carries.of(@carry(other))
  }

  // A quick test that no choice among these values can overflow. It's always safe to say false.
  are_small(_values: [Self]) -> Bool uses nothing {
    claim if result { any_sum_fits(_values) }

    false
  }

  // These tell proofs which integer a value stands for, and the least and greatest that there are.
  // Any other type leaves them out, and then the claims about sums say nothing of it.
  spec as_integer(self) -> Int {
    claim Self.least_integer() <= result <= Self.greatest_integer()

    0
  }

  spec least_integer() -> Int { 0 }
  spec greatest_integer() -> Int { 0 }

  // If a value has several parts, this is the one that they describe.
  spec proved_part() -> Int { 0 }
}

// A type that gives none of these never overflows. One that gives any gets the trait's own defaults
// for the rest, so leaving one out can't make a sum wrap unnoticed.
every other type is Value {
  can_overflow = false
  Carries = Int
  fn carry(self, _other: Self) -> Int { 0 }
  fn carries(self, _other: Self) -> Int { 0 }
}

// Zero and zero never wrap, so only the trait's own `carry` says that they might.
fn check_declaration<V: Value>() -> Bool fails Refused {
  if not V.zero.carries(V.zero).cancel() {
    fail Refused { message: "A sparse.Value that can overflow has to define `carry` or `carries`." }
  }

  true
}

// proved.stet shows that this is true of each built-in integer type.
pub spec fn is_integer<V: Value>() -> Bool {
  V.can_overflow and V.zero.as_integer() == 0 and V.least_integer() < V.greatest_integer()
}

pub spec fn fits<V: Value>(number: Int) -> Bool {
  V.least_integer() <= number <= V.greatest_integer()
}

// How many times the sum of two values wraps, and in which direction.
pub spec fn excess<V: Value>(number: Int) -> Int {
  if number > V.greatest_integer() { 1 } else if number < V.least_integer() { -1 } else { 0 }
}

// The count that's kept for the integer that a value stands for.
pub spec fn carried<V: Value>(carries: V.Carries) -> Int { carries.of_part(V.proved_part()) }

// The claims follow one part of a value, so they can't say that an overflow is in that part.
pub spec fn has_other_parts<V: Value>() -> Bool { V.Carries.are_several() }

pub spec fn modulus<V: Value>() -> Int { V.greatest_integer() - V.least_integer() + 1 }
spec fn wrap<V: Value>(number: Int) -> Int { number - excess<V>(number) * modulus<V>() }

// Claims say this in place of `plus`, since a caller's `plus` may panic, as an Int's `+` does. A
// claim that called it would have every importer prove that theirs can't.
pub spec fn added<V: Value>(sum: V, value: V) -> V {
  if sum.plus(value) returns _ { sum.plus(value) } else { sum }
}

// The true sum, which can't overflow.
pub spec fn total<V: Value>(values: [V]) -> Int { values.sum(value => value.as_integer()) }
pub spec fn losses<V: Value>(values: [V]) -> Int { values.sum(value => min(value.as_integer(), 0)) }
pub spec fn gains<V: Value>(values: [V]) -> Int { values.sum(value => max(value.as_integer(), 0)) }

// Any sum of some of the values lies between that of the negative ones and that of the positive
// ones.
pub spec fn any_sum_fits<V: Value>(values: [V]) -> Bool {
  fits<V>(losses(values)) and fits<V>(gains(values))
}

// A float's zero is negative, since 0.0 + -0.0 would lose the sign.
pub F64 is Value {
  zero = -0.0
  fn plus(self, other: F64) -> F64 { self + other }
}

pub F32 is Value {
  zero = -0.0
  fn plus(self, other: F32) -> F32 { self + other }
}

pub Int is Value {
  zero = 0
  can_overflow = true
  fn plus(self, other: Int) -> Int { self +% other }
  fn carry(self, other: Int) -> Int { carry_of(self, other, self +% other) }
  fn are_small(values: [Int]) -> Bool { extremes_fit(values) }
  spec fn as_integer(self) -> Int { self }
  spec fn least_integer() -> Int { Int.min_value() }
  spec fn greatest_integer() -> Int { Int.max_value() }
}

pub i32 is Value {
  zero = 0
  can_overflow = true
  fn plus(self, other: i32) -> i32 { self +% other }
  fn carry(self, other: i32) -> Int { carry_of(self, other, self +% other) }
  fn are_small(values: [i32]) -> Bool { extremes_fit(values) }
  spec fn as_integer(self) -> Int { self }
  spec fn least_integer() -> Int { i32.min_value() }
  spec fn greatest_integer() -> Int { i32.max_value() }
}

pub i16 is Value {
  zero = 0
  can_overflow = true
  fn plus(self, other: i16) -> i16 { self +% other }
  fn carry(self, other: i16) -> Int { carry_of(self, other, self +% other) }
  fn are_small(values: [i16]) -> Bool { extremes_fit(values) }
  spec fn as_integer(self) -> Int { self }
  spec fn least_integer() -> Int { i16.min_value() }
  spec fn greatest_integer() -> Int { i16.max_value() }
}

pub i8 is Value {
  zero = 0
  can_overflow = true
  fn plus(self, other: i8) -> i8 { self +% other }
  fn carry(self, other: i8) -> Int { carry_of(self, other, self +% other) }
  fn are_small(values: [i8]) -> Bool { extremes_fit(values) }
  spec fn as_integer(self) -> Int { self }
  spec fn least_integer() -> Int { i8.min_value() }
  spec fn greatest_integer() -> Int { i8.max_value() }
}

pub u64 is Value {
  zero = 0
  can_overflow = true
  fn plus(self, other: u64) -> u64 { self +% other }
  fn carry(self, other: u64) -> Int { carry_of(self, other, self +% other) }
  fn are_small(values: [u64]) -> Bool { extremes_fit(values) }
  spec fn as_integer(self) -> Int { self }
  spec fn least_integer() -> Int { u64.min_value() }
  spec fn greatest_integer() -> Int { u64.max_value() }
}

pub u32 is Value {
  zero = 0
  can_overflow = true
  fn plus(self, other: u32) -> u32 { self +% other }
  fn carry(self, other: u32) -> Int { carry_of(self, other, self +% other) }
  fn are_small(values: [u32]) -> Bool { extremes_fit(values) }
  spec fn as_integer(self) -> Int { self }
  spec fn least_integer() -> Int { u32.min_value() }
  spec fn greatest_integer() -> Int { u32.max_value() }
}

pub u16 is Value {
  zero = 0
  can_overflow = true
  fn plus(self, other: u16) -> u16 { self +% other }
  fn carry(self, other: u16) -> Int { carry_of(self, other, self +% other) }
  fn are_small(values: [u16]) -> Bool { extremes_fit(values) }
  spec fn as_integer(self) -> Int { self }
  spec fn least_integer() -> Int { u16.min_value() }
  spec fn greatest_integer() -> Int { u16.max_value() }
}

pub u8 is Value {
  zero = 0
  can_overflow = true
  fn plus(self, other: u8) -> u8 { self +% other }
  fn carry(self, other: u8) -> Int { carry_of(self, other, self +% other) }
  fn are_small(values: [u8]) -> Bool { extremes_fit(values) }
  spec fn as_integer(self) -> Int { self }
  spec fn least_integer() -> Int { u8.min_value() }
  spec fn greatest_integer() -> Int { u8.max_value() }
}

pub inline fn add_to<V: Value>(edit sum: V, value: V) { sum = sum.plus(value) }

// Adds a value to a sum, and counts its carries.
pub inline fn add_counting<V: Value>(edit sum: V, edit carries: V.Carries, value: V) {
  // A generic type's declaration is only checked where this is named.
  _ = V.is_declared
  carries.add(sum.carries(value))
  add_to(edit sum, value)
}

// A quick test. If it's false, no choice among these values overflows.
pub fn might_overflow<V: Value>(values: [V]) -> Bool { V.can_overflow and not V.are_small(values) }

// A sum has wrapped if it moved the wrong way.
fn carry_of<N: Number>(start: N, added: N, sum: N) -> Int { Int(sum < start) - Int(added < 0) }

fn extremes_fit<N: Number + Value>(values: [N], min_chunk: Size = 1 << 16) -> Bool {
  claim if result { any_sum_fits(values) }

  if values.size <= min_chunk { return extremes(values) is not none }

  // There are at most 64 chunks, so that their subtotals take no more memory for more values.
  chunk_size = max(values.size.ceil_div(64), min_chunk)
  chunks = parallel.filled_by(values.size.ceil_div(chunk_size), k => {
    extremes_by_vector(
      values[chunk_start(k, chunk_size, values.size)..chunk_start(k + 1, chunk_size, values.size)]
    )
  })

  var subtotals = List<N>()
  for k, found in chunks {
    spec done = values[..chunk_start(k, chunk_size, values.size)]

    invariant losses(subtotals) == losses(done) and gains(subtotals) == gains(done)

    (lowest, highest) = found else return false
    subtotals.extend([lowest, highest])
  }

  extremes(subtotals) is not none
}

fn chunk_start(k: Size, chunk_size: Size, size: Size) -> Size { min(k * chunk_size, size) }

// Returns the sum of the negative values and that of the positive ones, if both fit.
fn extremes<N: Number + Value>(values: [N]) -> (N, N)? {
  claim if result is some((low, high)) {
    low.as_integer() == losses(values) and high.as_integer() == gains(values)
  }

  var lowest: N = 0, highest: N = 0
  for value in values {
    if widen(edit lowest, edit highest, value) { return none }
  }

  (lowest, highest)
}

// The same, with 16 subtotals side by side.
simd fn extremes_by_vector<N: Number + Value>(values: [N]) -> (N, N)? {
  claim if result is some((low, high)) {
    low.as_integer() == losses(values) and high.as_integer() == gains(values)
  }

  var lowest = [N.zero; 16], highest = [N.zero; 16], wrapped = [0; 16], at: Size = 0
  while at + 16 <= values.size {
    invariant wrapped.has(1) or are_subtotals(lowest, highest, values[..at])

    values.prefetch(at + 256)
    values.prefetch(at + 264)
    for k in 0..16 {
      invariant wrapped.has(1) or are_subtotals(lowest, highest, values[..at + k])

      wrapped[k] = if widen(edit lowest[k], edit highest[k], values[at + k]) {
        1
      } else {
        wrapped[k]
      }
    }

    at += 16
  }

  if wrapped.has(1) { none } else { extremes(lowest[..] + highest[..] + values[at..]) }
}

spec fn are_subtotals<V: Value>(lowest: [V], highest: [V], values: [V]) -> Bool {
  losses(lowest) == losses(values)
    and gains(highest) == gains(values)
    and (every low in lowest { low.as_integer() <= 0 })
    and every high in highest { high.as_integer() >= 0 }
}

// Adds a value to the sum that has its sign, and returns whether that wrapped.
inline fn widen<N: Number + Value>(edit lowest: N, edit highest: N, value: N) -> Bool {
  (lower, higher) = (lowest.plus(min(value, 0)), highest.plus(max(value, 0)))
  wrapped = (lower > lowest) | (higher < highest)
  (lowest, highest) = (lower, higher)
  wrapped
}

// Whether the true sum of the values is within their type's range.
pub fn sum_fits<V: Value>(values: [V]) -> Bool {
  claim if is_integer<V>() {
    if result { fits<V>(total(values)) } else { has_other_parts<V>() or not fits<V>(total(values)) }
  }

  var sum = V.zero, carries = V.Carries.of(0)
  for at, value in values {
    invariant if is_integer<V>() {
      sum.as_integer() + carried<V>(carries) * modulus<V>() == total(values[..at])
    }

    add_counting(edit sum, edit carries, value)
  }

  carries.cancel()
}
