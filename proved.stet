// This file is only here for its proofs, and the package's users can't import it.
import ./sparse { Entries, Matrix, Order, Shape }
import ./src/batches/batch_totals { is_updated }
import ./src/specs/assembly_totals { has_entry, total_of }
import ./src/specs/cells { Cell, loose, mirrored }
import ./src/specs/ordered_sums { integer_in }
import ./src/values/value { Value, added, fits, has_other_parts, is_integer, justifies_overflow }

// For each integer type, a wrapped sum and its carry add up to the true sum.

pub proof fn int_carries_exactly(a: Int, b: Int) {
  claim a.plus(b) + a.carry(b) * (1 << 64) == a + b
}

pub proof fn i32_carries_exactly(a: i32, b: i32) {
  claim a.plus(b) + a.carry(b) * (1 << 32) == a + b
}

pub proof fn i16_carries_exactly(a: i16, b: i16) {
  claim a.plus(b) + a.carry(b) * (1 << 16) == a + b
}

pub proof fn i8_carries_exactly(a: i8, b: i8) { claim a.plus(b) + a.carry(b) * (1 << 8) == a + b }

pub proof fn u64_carries_exactly(a: u64, b: u64) {
  claim a.plus(b) + a.carry(b) * (1 << 64) == a + b
}

pub proof fn u32_carries_exactly(a: u32, b: u32) {
  claim a.plus(b) + a.carry(b) * (1 << 32) == a + b
}

pub proof fn u16_carries_exactly(a: u16, b: u16) {
  claim a.plus(b) + a.carry(b) * (1 << 16) == a + b
}

pub proof fn u8_carries_exactly(a: u8, b: u8) { claim a.plus(b) + a.carry(b) * (1 << 8) == a + b }

// The claims about sums are in terms of `as_integer`, `fits` and `justifies_overflow`. For each
// built-in integer type, those mean what they should.

pub proof fn int_is_an_integer(a: Int, sum: Int) {
  claim is_integer<Int>() and not has_other_parts<Int>() and a.as_integer() == a
  claim fits<Int>(sum) == (-(1 << 63) <= sum < 1 << 63)
  claim justifies_overflow<Int>(sum) == not fits<Int>(sum)
}

pub proof fn i32_is_an_integer(a: i32, sum: Int) {
  claim is_integer<i32>() and not has_other_parts<i32>() and a.as_integer() == a
  claim fits<i32>(sum) == (-(1 << 31) <= sum < 1 << 31)
  claim justifies_overflow<i32>(sum) == not fits<i32>(sum)
}

pub proof fn i16_is_an_integer(a: i16, sum: Int) {
  claim is_integer<i16>() and not has_other_parts<i16>() and a.as_integer() == a
  claim fits<i16>(sum) == (-(1 << 15) <= sum < 1 << 15)
  claim justifies_overflow<i16>(sum) == not fits<i16>(sum)
}

pub proof fn i8_is_an_integer(a: i8, sum: Int) {
  claim is_integer<i8>() and not has_other_parts<i8>() and a.as_integer() == a
  claim fits<i8>(sum) == (-(1 << 7) <= sum < 1 << 7)
  claim justifies_overflow<i8>(sum) == not fits<i8>(sum)
}

pub proof fn u64_is_an_integer(a: u64, sum: Int) {
  claim is_integer<u64>() and not has_other_parts<u64>() and a.as_integer() == a
  claim fits<u64>(sum) == (0 <= sum < 1 << 64)
  claim justifies_overflow<u64>(sum) == not fits<u64>(sum)
}

pub proof fn u32_is_an_integer(a: u32, sum: Int) {
  claim is_integer<u32>() and not has_other_parts<u32>() and a.as_integer() == a
  claim fits<u32>(sum) == (0 <= sum < 1 << 32)
  claim justifies_overflow<u32>(sum) == not fits<u32>(sum)
}

pub proof fn u16_is_an_integer(a: u16, sum: Int) {
  claim is_integer<u16>() and not has_other_parts<u16>() and a.as_integer() == a
  claim fits<u16>(sum) == (0 <= sum < 1 << 16)
  claim justifies_overflow<u16>(sum) == not fits<u16>(sum)
}

pub proof fn u8_is_an_integer(a: u8, sum: Int) {
  claim is_integer<u8>() and not has_other_parts<u8>() and a.as_integer() == a
  claim fits<u8>(sum) == (0 <= sum < 1 << 8)
  claim justifies_overflow<u8>(sum) == not fits<u8>(sum)
}

// The other claims are in terms of `added`, `zero` and `can_overflow`. For floats, those mean what
// they should.

pub proof fn f64_is_a_float(a: F64, b: F64) {
  claim identical(added(a, b), a + b) and identical(F64.zero, -0.0)
  claim (a == F64.zero) == (a == 0.0) and not F64.can_overflow
}

pub proof fn f32_is_a_float(a: F32, b: F32) {
  claim identical(added(a, b), a + b) and identical(F32.zero, -0.0)
  claim (a == F32.zero) == (a == 0.0) and not F32.can_overflow
}

// `each` visits every stored entry once, in order, with its own row and column.
fn visited<V: Value>(matrix: Matrix<V>) -> List<(u32, u32, V)> {
  claim result.size == matrix.values.size and are_stored(result, matrix)

  var seen = List<(u32, u32, V)>()
  matrix.each((row, column, value) => {
    // Each visit is to the position after the last one.
    invariant are_stored(seen, matrix)

    seen.push((row, column, value))
  })

  seen
}

spec fn are_stored<V: Value>(seen: [(u32, u32, V)], matrix: Matrix<V>) -> Bool {
  every at, entry in seen {
    matrix.is_at(at, entry.0, entry.1) and identical(entry.2, matrix.values[at])
  }
}

// However the entries are split into batches, the same coordinates are stored as if they were
// assembled at once, and with the same integers.
fn both_ways<V: Value>(
  all: Entries<V>,
  batches: [Entries<V>],
  shape: Shape,
  order: Order,
) -> (Matrix<V>, Matrix<V>) {
  claim if succeeds {
    result.0.shape == result.1.shape == shape and result.0.order == result.1.order == order
  }

  claim if succeeds and is_permutation(cells_of(all), joined(batches)) {
    every row in 0..shape.rows {
      every column in 0..shape.columns {
        (first, second) = (result.0.get(row, column), result.1.get(row, column))
        (first is none) == (second is none)
          and if is_integer<V>() { integer_in(first) == integer_in(second) }
      }
    }
  }

  var entries = copy all
  at_once = sparse.assemble(edit entries, shape, order)
  proof assembly_has_totals(at_once, all)

  spec no_entries = entries
  var in_batches = sparse.assemble(edit entries, shape, order)
  proof assembly_has_totals(in_batches, no_entries)
  for k, batch in batches {
    invariant in_batches.shape == shape, in_batches.order == order
    invariant has_totals(in_batches, joined(batches[..k]))

    spec before = in_batches
    entries = copy batch
    in_batches.add_batch(edit entries)
    proof batch_adds_to_totals(in_batches, before, joined(batches[..k]), batch)
  }

  proof if is_permutation(cells_of(all), joined(batches)) {
    reordering_keeps_totals(at_once, cells_of(all), joined(batches))
  }

  (at_once, in_batches)
}

spec fn cells_of<V: Value>(entries: Entries<V>) -> [Cell<V>] {
  loose(entries.rows, entries.columns, entries.values)
}

spec fn joined<V: Value>(batches: [Entries<V>]) -> [Cell<V>] {
  batches.flat_map(batch => cells_of(batch))
}

spec fn is_total<V: Value>(value: V?, given: [Cell<V>], row: Int, column: Int) -> Bool {
  (value is not none) == has_entry(given, row, column)
    and if is_integer<V>() { integer_in(value) == total_of(given, row, column) }
}

spec fn has_totals<V: Value>(matrix: Matrix<V>, given: [Cell<V>]) -> Bool {
  every row in 0..matrix.shape.rows {
    every column in 0..matrix.shape.columns {
      is_total(matrix.get(row, column), given, row, column)
    }
  }
}

proof fn assembly_has_totals<V: Value>(matrix: Matrix<V>, entries: Entries<V>) {
  require matrix.adds_up(entries)
  claim has_totals(matrix, cells_of(entries))
}

proof fn reordering_keeps_totals<V: Value>(
  matrix: Matrix<V>,
  given: [Cell<V>],
  reordered: [Cell<V>],
) {
  require has_totals(matrix, given), is_permutation(given, reordered)
  claim has_totals(matrix, reordered)

  permutation_has_same_items(given, reordered)
  prove every row in 0..matrix.shape.rows {
    every column in 0..matrix.shape.columns {
      has_entry(given, row, column) == has_entry(reordered, row, column)
        and total_of(given, row, column) == total_of(reordered, row, column)
    }
  }
}

proof fn batch_adds_to_totals<V: Value>(
  now: Matrix<V>,
  before: Matrix<V>,
  earlier: [Cell<V>],
  batch: Entries<V>,
) {
  require has_totals(before, earlier), now.is_sum_of(before, batch)
  require now.shape == before.shape, now.order == before.order
  claim has_totals(now, earlier + cells_of(batch))

  (by_row, by_column) = (cells_of(batch), loose(batch.columns, batch.rows, batch.values))
  prove identical(by_column, mirrored(by_row))
  prove every row in 0..now.shape.rows {
    every column in 0..now.shape.columns {
      is_total(now.get(row, column), earlier + by_row, row, column)
    }
  } by {
    (value, was) = (now.get(row, column), before.get(row, column))
    prove is_total(was, earlier, row, column)
    prove is_updated(value, was, by_row, row, column)
      or is_updated(value, was, by_column, column, row)
    prove has_entry(by_row, row, column) == has_entry(by_column, column, row)
    prove total_of(by_row, row, column) == total_of(by_column, column, row)
    prove has_entry(earlier + by_row, row, column)
      == (has_entry(earlier, row, column) or has_entry(by_row, row, column))
    prove total_of(earlier + by_row, row, column)
      == total_of(earlier, row, column) + total_of(by_row, row, column)
  }
}

// Growing a matrix and resizing it straight back always succeeds, and changes no bit of it.
fn grow_and_return<V: Value>(edit matrix: Matrix<V>, larger: Shape) {
  claim if larger.rows >= old matrix.shape.rows and larger.columns >= old matrix.shape.columns {
    succeeds
  }

  claim identical(matrix, old matrix)

  shape = matrix.shape
  matrix.resize(larger)
  matrix.resize(shape)
}

// An assembled matrix can be resized to just the shapes that its entries fit. All that `assemble`
// claims of a matrix in that shape is then true of it.
fn resize_assembled<V: Value>(edit matrix: Matrix<V>, entries: Entries<V>, shape: Shape) {
  spec was_assembled = entries.fit(old matrix.shape)
    and (old matrix).adds_up(entries)
    and (old matrix).has_sums_of(entries)
  claim if was_assembled { succeeds == entries.fit(shape) }
  claim if was_assembled { matrix.adds_up(entries) and matrix.has_sums_of(entries) }

  proof if was_assembled { entries_are_stored(matrix, entries) }
  matrix.resize(shape)
}

proof fn entries_are_stored<V: Value>(matrix: Matrix<V>, entries: Entries<V>) {
  require entries.fit(matrix.shape), matrix.adds_up(entries)
  claim every i, row in entries.rows {
    any at in 0..matrix.values.size { matrix.is_at(at, row, entries.columns[i]) }
  }
}

// Generic code is proved for the types that it's used with, so this uses it with every built-in
// one, with one that has two parts, and with one that stands for a user's.
pub fn use_every_type(shape: Shape, order: Order) {
  use_type<F64>(shape, order)
  use_type<F32>(shape, order)
  use_type<Int>(shape, order)
  use_type<i32>(shape, order)
  use_type<i16>(shape, order)
  use_type<i8>(shape, order)
  use_type<u64>(shape, order)
  use_type<u32>(shape, order)
  use_type<u16>(shape, order)
  use_type<u8>(shape, order)
  use_type<Pair<0>>(shape, order)
  use_type<Pair<1>>(shape, order)
  use_type<Unruly>(shape, order)
}

// This is README.md's complex integer. The claims follow one part of a value, and `followed` only
// says which, so using it both ways proves that both parts of every sum are exact.
data Pair<followed> { real: Int, imaginary: Int }

Pair<followed> is sparse.Value {
  zero = Pair { real: 0, imaginary: 0 }

  fn plus(self, other: Self) -> Self {
    Pair { real: @real +% other.real, imaginary: @imaginary +% other.imaginary }
  }

  fn carries(self, other: Self) -> [Int; 2] {
    [@real.carry(other.real), @imaginary.carry(other.imaginary)]
  }

  spec fn as_integer(self) -> Int {
    if followed == 0 { @real } else { @imaginary }
  }

  spec fn least_integer() -> Int { Int.min_value() }
  spec fn greatest_integer() -> Int { Int.max_value() }
  spec fn proved_part() -> Int { min(followed, 1) }
}

pub proof fn pair_parts_are_integers(real: Int, imaginary: Int, sum: Int) {
  claim is_integer<Pair<0>>() and Pair<0> { real, imaginary }.as_integer() == real
  claim is_integer<Pair<1>>() and Pair<1> { real, imaginary }.as_integer() == imaginary
  claim fits<Pair<0>>(sum) == fits<Int>(sum) and fits<Pair<1>>(sum) == fits<Int>(sum)
}

// An importer has to prove the package again for a type of their own. Each of this one's members
// may panic, and none obeys any law, so a proof fails here if it needs more than the trait asks
// for.
type Unruly { seed: Int }

Unruly is Equal {
  fn equals(self, other: Unruly) -> Bool { @seed / other.seed > 9 }
}

Unruly is sparse.Value {
  zero = Unruly { seed: 7 }
  can_overflow = true
  fn plus(self, other: Unruly) -> Unruly { Unruly { seed: @seed / other.seed } }

  // Every build refuses a type whose zeros carry, so this subtracts the 1 that 7 / 7 would give.
  fn carry(self, other: Unruly) -> Int { other.seed / @seed - 1 }

  fn are_small(values: [Unruly]) -> Bool { values[0].seed > 9 }
}

fn use_type<V: Value>(shape: Shape, order: Order) {
  var entries = Entries<V> {}
  entries.reserve(1)
  entries.add(0, 0, V.zero)
  var matrix = sparse.assemble(edit entries, shape, order)
  entries.add(0, 0, V.zero)
  matrix.add_batch(edit entries)
  matrix.resize(shape)
  matrix.remove_zeros()
  matrix.transpose()
  matrix.shrink_to_fit()
  _ = matrix.get(0, 0)
  _ = visited(matrix)
  grow_and_return(edit matrix, shape)
  resize_assembled(edit matrix, entries, shape)
  _ = both_ways(entries, [entries], shape, order)

  var refillable = sparse.assemble_refillable(edit entries, shape, order)
  refillable.refill(matrix.values)
  _ = refillable.into_matrix().into_lists()
}
