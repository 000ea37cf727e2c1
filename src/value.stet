// What a matrix needs of its values.

// An integer sum wraps, and its carries are counted beside it. It's exact just when they cancel, so
// whether it overflows doesn't depend on the order of its terms.
pub trait Value: Plain + Equal {
  // Adding this to a value has to leave the value as it was.
  const zero: Self

  // Carries are only counted if this is true.
  const can_overflow: Bool = false

  plus(self, other: Self) -> Self uses nothing

  // 1 if `plus` wraps past the largest value, -1 if it wraps past the smallest, and otherwise 0.
  carry(self, _other: Self) -> Int uses nothing { 0 }

  // A quick test that no choice among these values can overflow. It's always safe to say false.
  are_small(_values: [Self]) -> Bool uses nothing { false }
}

// A float's zero is negative, since 0.0 + -0.0 would lose the sign.
pub F64 is Value {
  zero = -0.0
  fn plus(self, other: F64) -> F64 { self + other }
}

pub F32 is Value {
  zero = -0.0
  fn plus(self, other: F32) -> F32 { self + other }
}

pub Int is Value {
  zero = 0
  can_overflow = true
  fn plus(self, other: Int) -> Int { self +% other }
  fn carry(self, other: Int) -> Int { carry_of(self, other, self +% other) }
  fn are_small(values: [Int]) -> Bool { extremes_fit(values) }
}

pub i32 is Value {
  zero = 0
  can_overflow = true
  fn plus(self, other: i32) -> i32 { self +% other }
  fn carry(self, other: i32) -> Int { carry_of(self, other, self +% other) }
  fn are_small(values: [i32]) -> Bool { extremes_fit(values) }
}

pub i16 is Value {
  zero = 0
  can_overflow = true
  fn plus(self, other: i16) -> i16 { self +% other }
  fn carry(self, other: i16) -> Int { carry_of(self, other, self +% other) }
  fn are_small(values: [i16]) -> Bool { extremes_fit(values) }
}

pub i8 is Value {
  zero = 0
  can_overflow = true
  fn plus(self, other: i8) -> i8 { self +% other }
  fn carry(self, other: i8) -> Int { carry_of(self, other, self +% other) }
  fn are_small(values: [i8]) -> Bool { extremes_fit(values) }
}

pub u64 is Value {
  zero = 0
  can_overflow = true
  fn plus(self, other: u64) -> u64 { self +% other }
  fn carry(self, other: u64) -> Int { carry_of(self, other, self +% other) }
  fn are_small(values: [u64]) -> Bool { extremes_fit(values) }
}

pub u32 is Value {
  zero = 0
  can_overflow = true
  fn plus(self, other: u32) -> u32 { self +% other }
  fn carry(self, other: u32) -> Int { carry_of(self, other, self +% other) }
  fn are_small(values: [u32]) -> Bool { extremes_fit(values) }
}

pub u16 is Value {
  zero = 0
  can_overflow = true
  fn plus(self, other: u16) -> u16 { self +% other }
  fn carry(self, other: u16) -> Int { carry_of(self, other, self +% other) }
  fn are_small(values: [u16]) -> Bool { extremes_fit(values) }
}

pub u8 is Value {
  zero = 0
  can_overflow = true
  fn plus(self, other: u8) -> u8 { self +% other }
  fn carry(self, other: u8) -> Int { carry_of(self, other, self +% other) }
  fn are_small(values: [u8]) -> Bool { extremes_fit(values) }
}

// A sum has wrapped if it moved the wrong way.
fn carry_of<N: Number>(start: N, added: N, sum: N) -> Int { Int(sum < start) - Int(added < 0) }

// Any sum of some of the values lies between that of the negative ones and that of the positive
// ones.
fn extremes_fit<N: Number + Value>(values: [N]) -> Bool {
  var lowest: N = 0, highest: N = 0
  for value in values {
    (loss, gain) = (min(value, 0), max(value, 0))
    if (lowest.plus(loss) > lowest) | (highest.plus(gain) < highest) { return false }
    lowest = lowest.plus(loss)
    highest = highest.plus(gain)
  }

  true
}

// Whether the true sum of the values is within their type's range.
pub fn sum_fits<V: Value>(values: [V]) -> Bool {
  var sum = V.zero, carries = 0
  for value in values {
    carries += sum.carry(value)
    sum = sum.plus(value)
  }

  carries == 0
}
