// Turns unordered row, column and value entries into compressed sparse rows, in place.

pub module

part batches, promises, refillable, resizing
part src/calls/assembly, src/calls/assembly_proof, src/calls/batches_proof

import ./src/batches/batch_totals { is_sorted_from, is_updated }
import ./src/batches/merge
import ./src/batches/merge_row { can_merge }
import ./src/common/bounds { are_below }
import ./src/common/compressed { Rows, are_rising }
import ./src/refills/placement { Trail, is_found_at, pack_all, search, unpack }
import ./src/refills/refill_totals
import ./src/refills/scatter
import ./src/sorting/bands
import ./src/sorting/compact
import ./src/sorting/packing
import ./src/specs/assembly_totals { are_totals, has_entry, overflows_first, total_of }
import ./src/specs/cells {
  Cell, are_in_order, loose, mirrored, mirroring_keeps_cells, row_at, stored,
}
import ./src/specs/counting
import ./src/specs/ordered_sums { integer_in, is_a_sum }
import ./src/specs/pattern
import ./src/sweep/sweep
import ./src/values/value as arithmetic {
  fits, has_other_parts, is_integer, justifies_overflow, might_overflow,
}
import ./src/zeros/zeros

// F32, F64 and the integer types of up to 64 bits are Values, and your own type can be one too.
pub trait Value = arithmetic.Value

// A number of rows or columns, from 0 to 2^32.
pub type Dimension = packing.Dimension

pub data Shape { rows: Dimension, columns: Dimension }

// Loose entries, in any order. Entry i has values[i] at rows[i] and columns[i], counting from 0.
pub data Entries<V: Value> { rows: List<u32> = [], columns: List<u32> = [], values: List<V> = [] }

// Whether a matrix is stored as compressed rows (CSR) or compressed columns (CSC).
pub type Order = by_row | by_column

// A *line* is a row or a column, as `order` says. In `indexes` and `values`, line i has the entries
// at offsets[i]..offsets[i + 1]. Its indexes are their places along it, and rise strictly.
pub type Matrix<V: Value> {
  pub readonly shape: Shape,
  pub readonly order: Order,
  pub readonly offsets: List<Int>,
  pub readonly indexes: List<u32>,
  pub readonly values: List<V>,
}
  claim @values.size == @indexes.size
  // Each line has a stretch of its own, whose indexes rise strictly and are inside the shape.
  claim match @order {
    :by_row => pattern.is_sound(@offsets, @indexes, @shape.rows, @shape.columns)
    :by_column => pattern.is_sound(@offsets, @indexes, @shape.columns, @shape.rows)
  }

Matrix is Equal

// The entries' three lists have these sizes, which differ.
pub data UnevenLists { rows: Int, columns: Int, values: Int }

// The first entry that's outside the shape.
pub data OutOfRange { entry: Int, row: u32, column: u32 }

// The integers at this coordinate add up to more, or less, than their type can hold.
pub data Overflow { row: u32, column: u32 }

UnevenLists is Shown {
  fn text(self) -> LogLine {
    "the entries have {@rows} rows, {@columns} columns and {@values} values"
  }
}

OutOfRange is Shown {
  fn text(self) -> LogLine {
    "entry {@entry} is outside the matrix, at row {@row} and column {@column}"
  }
}

Overflow is Shown {
  fn text(self) -> LogLine { "the sum at row {@row} and column {@column} overflows" }
}

// Turns a row and a column into a line and an index, or the other way round.
fn Order.orient<T: Plain>(self, first: T, second: T) -> (T, T) {
  if self is :by_row { (first, second) } else { (second, first) }
}

fn Order.opposite(self) -> Order {
  if self is :by_row { :by_column } else { :by_row }
}

pub fn Entries.add(edit self, row: u32, column: u32, value: V) {
  claim @rows == old @rows + [row] and @columns == old @columns + [column]
  claim identical(@values, old @values + [value])

  @rows.push(row)
  @columns.push(column)
  @values.push(value)
}

// Makes room for this many more entries, so that the lists needn't move as they grow.
pub fn Entries.reserve(edit self, more: Size) {
  claim identical(self, old self)

  @rows.reserve(more)
  @columns.reserve(more)
  @values.reserve(more)
}

// Makes a matrix from the entries, adding up those that share a coordinate, and keeping zeros.
//
// The matrix takes over two of the entries' lists and the third is freed, so `entries` is left
// empty. If the call fails, every entry is still there, though an Overflow leaves them sorted.
pub fn assemble<V: Value>(
  edit entries: Entries<V>,
  shape: Shape,
  order: Order = :by_row,
) -> Matrix<V> fails UnevenLists | OutOfRange | Overflow {
  claim (fails UnevenLists or fails OutOfRange) == not (old entries).fit(shape)
  claim if not (old entries).fit(shape) { identical(entries, old entries) }
  claim if fails UnevenLists(sizes) { (old entries).are_uneven(sizes) }
  claim if fails OutOfRange(outside) { (old entries).first_outside_is(outside, shape) }
  claim if fails Overflow { V.can_overflow }

  // Each entry is counted once, at its own coordinate, and nothing else appears.
  claim if succeeds { result.shape == shape and result.order == order }
  claim if succeeds { result.adds_up(old entries) and entries.are_used_up() }
  claim if succeeds { result.has_sums_of(old entries) }

  // An overflow is real, and loses none of the entries.
  claim if fails Overflow(overflow) { entries.are_given_back(old entries, order, overflow) }

  entries.validate(shape)
  (matrix, _) = entries.compress(shape, order, wants_trail: false)
  proof lines_add_up(matrix, old entries)
  matrix
}

// Returns the value that's stored at a coordinate, if there is one.
pub fn Matrix.get(self, row: Int, column: Int) -> V? {
  claim never panics
  claim every at, value in @values {
    if @is_at(at, row, column) { result is some(found) and identical(found, value) }
  }

  claim result is none or any at in 0..@values.size { @is_at(at, row, column) }

  @values[try @position(row, column)]
}

// Returns where a coordinate is stored in `indexes` and `values`, by a binary search.
pub fn Matrix.position(self, row: Int, column: Int) -> Int? {
  claim never panics
  claim every at: Int { (result == at) == @is_at(at, row, column) }

  (line, index) = @order.orient(row, column)
  if not 0 <= line < @offsets.size - 1 { return none }

  stretch = @indexes[@offsets[line]..@offsets[line + 1]]
  prove every later in 0..stretch.size {
    every earlier in 0..later { stretch[earlier] < stretch[later] }
  }

  at = stretch.partition_point(other => other < index)
  if try stretch.get(at) == index { @offsets[line] + at } else { none }
}

// Returns the row and column of the entry at a position of `indexes` and `values`.
fn Matrix.coordinate_at(self, at: Int) -> (u32, u32) {
  require 0 <= at < @indexes.size
  claim never panics
  claim @is_at(at, result.0, result.1)

  line = @offsets.partition_point(offset => offset <= at) - 1
  @order.orient(u32(line), @indexes[at])
}

// Calls `visit` with each entry's row, column and value, in the order that they're stored.
pub fn Matrix.each<V: Value, E>(self, visit: fn(u32, u32, V) fails E) fails E {
  claim never panics

  for line in 0..@offsets.size - 1 {
    for at in @offsets[line]..@offsets[line + 1] {
      (row, column) = @order.orient(u32(line), @indexes[at])
      visit(row, column, @values[at])
    }
  }
}

// Stores the same matrix in the given order, within the same lists.
pub fn Matrix.switch_order(edit self, order: Order) {
  claim @order == order and @shape == old @shape and @values.size == old @values.size
  claim is_permutation(@cells(), (old self).cells())

  if order == @order { return }

  (_, line_length) = @order.orient(@shape.rows, @shape.columns)
  prove every at, index in @indexes { row_at(@offsets, at) >= 0 and index < line_length }
  @offsets = sweep.transpose(@offsets, edit @indexes, edit @values, line_length)
  proof assembly_totals.transpose_is_sound(
    @offsets,
    @indexes,
    @values,
    old @offsets,
    old @indexes,
    old @values,
  )
  @order = order
  proof mirroring_keeps_cells(
    stored(@offsets, @indexes, @values),
    stored(old @offsets, old @indexes, old @values),
  )
}

// Replaces the matrix with its transpose, in the same order and within the same lists.
pub fn Matrix.transpose(edit self) {
  claim @order == old @order and @values.size == old @values.size
  claim @shape == Shape { rows: old @shape.columns, columns: old @shape.rows }
  claim is_permutation(@cells(), mirrored((old self).cells()))

  order = @order
  @transpose_and_switch_order()
  @switch_order(order)
}

// Replaces the matrix with its transpose in the other order. That moves nothing, since a matrix's
// rows are its transpose's columns.
pub fn Matrix.transpose_and_switch_order(edit self) {
  claim never allocates
  claim @order != old @order
  claim @shape == Shape { rows: old @shape.columns, columns: old @shape.rows }
  claim identical(@cells(), mirrored((old self).cells()))
  claim every row: Int {
    every column: Int { identical(@get(column, row), (old self).get(row, column)) }
  }

  @shape = Shape { rows: @shape.columns, columns: @shape.rows }
  @order = @order.opposite()
}

// Removes each entry that's zero, whether it came that way or its duplicates canceled.
pub fn Matrix.remove_zeros(edit self) {
  claim @shape == old @shape and @order == old @order
  claim zeros.is_without_zeros(@lines(), (old self).lines())

  zeros.remove(edit @offsets, edit @indexes, edit @values)
  proof zeros.stays_sound(
    (old self).lines(),
    Rows { offsets: @offsets, columns: @indexes, values: @values },
    @offsets.size - 1,
    if @order is :by_row { @shape.columns } else { @shape.rows },
  )
}

// The three lists, for the code in src/, which calls each line a row whatever the matrix's order.
fn Matrix.lines(self) -> Rows<V> {
  Rows { offsets: @offsets, columns: @indexes, values: @values }
}

// Frees the room that duplicates and removed zeros left at the ends of the lists. It's never done
// unasked, because it copies each list in turn.
pub fn Matrix.shrink_to_fit(edit self) {
  claim identical(self, old self)

  @indexes.shrink_to_fit()
  @values.shrink_to_fit()
}

// Gives up the offsets, indexes and values, for a caller that wants to own or change them.
pub fn Matrix.into_lists(take self) -> (List<Int>, List<u32>, List<V>) {
  claim identical(result, (old @offsets, old @indexes, old @values))

  Matrix { offsets, indexes, values, .. } = take self
  (offsets, indexes, values)
}
