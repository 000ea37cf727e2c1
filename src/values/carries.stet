// How many more times each integer part of a sum has wrapped upward than downward.
import type_parts { Array }

// A value with one part has an Int for this, and one with several has an array.
pub trait Carries: Plain {
  // The same count for every part.
  of(count: Int) -> Self uses nothing

  add(edit self, more: Self) uses nothing

  // Whether every part's count is 0, which means that the sum is exact.
  are_zero(self) -> Bool uses nothing

  spec of_part(self, part: Int) -> Int
  spec are_several() -> Bool
}

pub Int is Carries {
  fn of(count: Int) -> Int { count }
  fn add(edit self, more: Int) { self += more }
  fn are_zero(self) -> Bool { self == 0 }
  spec fn of_part(self, _part: Int) -> Int { self }
  spec fn are_several() -> Bool { false }
}

pub Array<C: Carries, n> is Carries {
  fn of(count: Int) -> Self { [C.of(count); n] }

  fn add(edit self, more: Self) {
    for part in 0..n { self[part].add(more[part]) }
  }

  fn are_zero(self) -> Bool { @all(counts => counts.are_zero()) }
  spec fn of_part(self, part: Int) -> Int { @get(part)?.of_part(0) else 0 }
  spec fn are_several() -> Bool { true }
}
