// The ten types that are Values already.

part of value

// A float's zero is negative, since 0.0 + -0.0 would lose the sign.
pub F64 is Value {
  zero = -0.0
  fn plus(self, other: F64) -> F64 { self + other }
}

pub F32 is Value {
  zero = -0.0
  fn plus(self, other: F32) -> F32 { self + other }
}

pub Int is Value {
  zero = 0
  can_overflow = true
  fn plus(self, other: Int) -> Int { self +% other }
  fn carry(self, other: Int) -> Int { carry_of(self, other, self +% other) }
  fn are_small(values: [Int]) -> Bool { extremes_fit(values) }
  spec fn as_integer(self) -> Int { self }
  spec fn least_integer() -> Int { Int.min_value() }
  spec fn greatest_integer() -> Int { Int.max_value() }
}

pub i32 is Value {
  zero = 0
  can_overflow = true
  fn plus(self, other: i32) -> i32 { self +% other }
  fn carry(self, other: i32) -> Int { carry_of(self, other, self +% other) }
  fn are_small(values: [i32]) -> Bool { extremes_fit(values) }
  spec fn as_integer(self) -> Int { self }
  spec fn least_integer() -> Int { i32.min_value() }
  spec fn greatest_integer() -> Int { i32.max_value() }
}

pub i16 is Value {
  zero = 0
  can_overflow = true
  fn plus(self, other: i16) -> i16 { self +% other }
  fn carry(self, other: i16) -> Int { carry_of(self, other, self +% other) }
  fn are_small(values: [i16]) -> Bool { extremes_fit(values) }
  spec fn as_integer(self) -> Int { self }
  spec fn least_integer() -> Int { i16.min_value() }
  spec fn greatest_integer() -> Int { i16.max_value() }
}

pub i8 is Value {
  zero = 0
  can_overflow = true
  fn plus(self, other: i8) -> i8 { self +% other }
  fn carry(self, other: i8) -> Int { carry_of(self, other, self +% other) }
  fn are_small(values: [i8]) -> Bool { extremes_fit(values) }
  spec fn as_integer(self) -> Int { self }
  spec fn least_integer() -> Int { i8.min_value() }
  spec fn greatest_integer() -> Int { i8.max_value() }
}

pub u64 is Value {
  zero = 0
  can_overflow = true
  fn plus(self, other: u64) -> u64 { self +% other }
  fn carry(self, other: u64) -> Int { carry_of(self, other, self +% other) }
  fn are_small(values: [u64]) -> Bool { extremes_fit(values) }
  spec fn as_integer(self) -> Int { self }
  spec fn least_integer() -> Int { u64.min_value() }
  spec fn greatest_integer() -> Int { u64.max_value() }
}

pub u32 is Value {
  zero = 0
  can_overflow = true
  fn plus(self, other: u32) -> u32 { self +% other }
  fn carry(self, other: u32) -> Int { carry_of(self, other, self +% other) }
  fn are_small(values: [u32]) -> Bool { extremes_fit(values) }
  spec fn as_integer(self) -> Int { self }
  spec fn least_integer() -> Int { u32.min_value() }
  spec fn greatest_integer() -> Int { u32.max_value() }
}

pub u16 is Value {
  zero = 0
  can_overflow = true
  fn plus(self, other: u16) -> u16 { self +% other }
  fn carry(self, other: u16) -> Int { carry_of(self, other, self +% other) }
  fn are_small(values: [u16]) -> Bool { extremes_fit(values) }
  spec fn as_integer(self) -> Int { self }
  spec fn least_integer() -> Int { u16.min_value() }
  spec fn greatest_integer() -> Int { u16.max_value() }
}

pub u8 is Value {
  zero = 0
  can_overflow = true
  fn plus(self, other: u8) -> u8 { self +% other }
  fn carry(self, other: u8) -> Int { carry_of(self, other, self +% other) }
  fn are_small(values: [u8]) -> Bool { extremes_fit(values) }
  spec fn as_integer(self) -> Int { self }
  spec fn least_integer() -> Int { u8.min_value() }
  spec fn greatest_integer() -> Int { u8.max_value() }
}

// A sum has wrapped if it moved the wrong way.
fn carry_of<N: Number>(start: N, added: N, sum: N) -> Int { Int(sum < start) - Int(added < 0) }
