// This file is only here for its proofs, and the package's users can't import it.
import ./src/value { Value }

// For each integer type, a wrapped sum and its carry add up to the true sum.

pub proof fn int_carries_exactly(a: Int, b: Int) {
  claim a.plus(b) + a.carry(b) * (1 << 64) == a + b
}

pub proof fn i32_carries_exactly(a: i32, b: i32) {
  claim a.plus(b) + a.carry(b) * (1 << 32) == a + b
}

pub proof fn i16_carries_exactly(a: i16, b: i16) {
  claim a.plus(b) + a.carry(b) * (1 << 16) == a + b
}

pub proof fn i8_carries_exactly(a: i8, b: i8) { claim a.plus(b) + a.carry(b) * (1 << 8) == a + b }

pub proof fn u64_carries_exactly(a: u64, b: u64) {
  claim a.plus(b) + a.carry(b) * (1 << 64) == a + b
}

pub proof fn u32_carries_exactly(a: u32, b: u32) {
  claim a.plus(b) + a.carry(b) * (1 << 32) == a + b
}

pub proof fn u16_carries_exactly(a: u16, b: u16) {
  claim a.plus(b) + a.carry(b) * (1 << 16) == a + b
}

pub proof fn u8_carries_exactly(a: u8, b: u8) { claim a.plus(b) + a.carry(b) * (1 << 8) == a + b }
