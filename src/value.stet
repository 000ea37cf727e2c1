// What a matrix needs of its values.
import parallel

// An integer sum wraps, and its carries are counted beside it. It's exact just when they cancel, so
// whether it overflows doesn't depend on the order of its terms.
pub trait Value: Plain + Equal {
  // Adding this to a value has to leave the value as it was.
  const zero: Self

  // Carries are only counted if this is true.
  const can_overflow: Bool = false

  plus(self, other: Self) -> Self uses nothing

  // 1 if `plus` wraps past the largest value, -1 if it wraps past the smallest, and otherwise 0.
  carry(self, _other: Self) -> Int uses nothing { 0 }

  // A quick test that no choice among these values can overflow. It's always safe to say false.
  are_small(_values: [Self]) -> Bool uses nothing { false }
}

// A float's zero is negative, since 0.0 + -0.0 would lose the sign.
pub F64 is Value {
  zero = -0.0
  fn plus(self, other: F64) -> F64 { self + other }
}

pub F32 is Value {
  zero = -0.0
  fn plus(self, other: F32) -> F32 { self + other }
}

pub Int is Value {
  zero = 0
  can_overflow = true
  fn plus(self, other: Int) -> Int { self +% other }
  fn carry(self, other: Int) -> Int { carry_of(self, other, self +% other) }
  fn are_small(values: [Int]) -> Bool { extremes_fit(values) }
}

pub i32 is Value {
  zero = 0
  can_overflow = true
  fn plus(self, other: i32) -> i32 { self +% other }
  fn carry(self, other: i32) -> Int { carry_of(self, other, self +% other) }
  fn are_small(values: [i32]) -> Bool { extremes_fit(values) }
}

pub i16 is Value {
  zero = 0
  can_overflow = true
  fn plus(self, other: i16) -> i16 { self +% other }
  fn carry(self, other: i16) -> Int { carry_of(self, other, self +% other) }
  fn are_small(values: [i16]) -> Bool { extremes_fit(values) }
}

pub i8 is Value {
  zero = 0
  can_overflow = true
  fn plus(self, other: i8) -> i8 { self +% other }
  fn carry(self, other: i8) -> Int { carry_of(self, other, self +% other) }
  fn are_small(values: [i8]) -> Bool { extremes_fit(values) }
}

pub u64 is Value {
  zero = 0
  can_overflow = true
  fn plus(self, other: u64) -> u64 { self +% other }
  fn carry(self, other: u64) -> Int { carry_of(self, other, self +% other) }
  fn are_small(values: [u64]) -> Bool { extremes_fit(values) }
}

pub u32 is Value {
  zero = 0
  can_overflow = true
  fn plus(self, other: u32) -> u32 { self +% other }
  fn carry(self, other: u32) -> Int { carry_of(self, other, self +% other) }
  fn are_small(values: [u32]) -> Bool { extremes_fit(values) }
}

pub u16 is Value {
  zero = 0
  can_overflow = true
  fn plus(self, other: u16) -> u16 { self +% other }
  fn carry(self, other: u16) -> Int { carry_of(self, other, self +% other) }
  fn are_small(values: [u16]) -> Bool { extremes_fit(values) }
}

pub u8 is Value {
  zero = 0
  can_overflow = true
  fn plus(self, other: u8) -> u8 { self +% other }
  fn carry(self, other: u8) -> Int { carry_of(self, other, self +% other) }
  fn are_small(values: [u8]) -> Bool { extremes_fit(values) }
}

pub inline fn add_to<V: Value>(edit sum: V, value: V) { sum = sum.plus(value) }

// A sum has wrapped if it moved the wrong way.
fn carry_of<N: Number>(start: N, added: N, sum: N) -> Int { Int(sum < start) - Int(added < 0) }

// Any sum of some of the values lies between that of the negative ones and that of the positive
// ones.
fn extremes_fit<N: Number + Value>(values: [N], min_chunk: Size = 1 << 16) -> Bool {
  if values.size <= min_chunk { return extremes(values) is not none }

  // There are at most 64 chunks, so that their subtotals take no more memory for more values.
  chunk_size = max(values.size.ceil_div(64), min_chunk)
  var subtotals = List<N>()
  for found in parallel.map(values.chunks(chunk_size).list(), chunk => extremes_by_vector(chunk)) {
    (lowest, highest) = found else return false
    subtotals.extend([lowest, highest])
  }

  extremes(subtotals) is not none
}

// Returns the sum of the negative values and that of the positive ones, if both fit.
fn extremes<N: Number + Value>(values: [N]) -> (N, N)? {
  var lowest: N = 0, highest: N = 0
  for value in values {
    if widen(edit lowest, edit highest, value) { return none }
  }

  (lowest, highest)
}

// The same, with 16 subtotals side by side.
simd fn extremes_by_vector<N: Number + Value>(values: [N]) -> (N, N)? {
  var lowest = [N.zero; 16], highest = [N.zero; 16], wrapped = [0; 16], at: Size = 0
  while at + 16 <= values.size {
    values.prefetch(at + 256)
    values.prefetch(at + 264)
    for k in 0..16 {
      wrapped[k] = if widen(edit lowest[k], edit highest[k], values[at + k]) {
        1
      } else {
        wrapped[k]
      }
    }

    at += 16
  }

  if wrapped.has(1) { none } else { extremes(lowest[..] + highest[..] + values[at..]) }
}

// Adds a value to the sum that has its sign, and returns whether that wrapped.
inline fn widen<N: Number + Value>(edit lowest: N, edit highest: N, value: N) -> Bool {
  (lower, higher) = (lowest.plus(min(value, 0)), highest.plus(max(value, 0)))
  wrapped = (lower > lowest) | (higher < highest)
  (lowest, highest) = (lower, higher)
  wrapped
}

// Whether the true sum of the values is within their type's range.
pub fn sum_fits<V: Value>(values: [V]) -> Bool {
  var sum = V.zero, carries = 0
  for value in values {
    carries += sum.carry(value)
    sum = sum.plus(value)
  }

  carries == 0
}
