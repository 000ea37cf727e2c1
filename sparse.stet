// Turns unordered row, column and value entries into compressed sparse rows, within the same
// arrays.

pub module

import ./src/bands
import ./src/compact
import ./src/value as arithmetic

// F32, F64 and the integer types of up to 64 bits are Values, and your own type can be one too.
pub trait Value = arithmetic.Value

// A number of rows or columns, from 0 to 2^32.
pub type Dimension = bands.Dimension

pub data Shape { rows: Dimension, columns: Dimension }

// Loose entries, in any order. Entry i has values[i] at rows[i] and columns[i], counting from 0.
pub data Entries<V: Value> { rows: List<u32> = [], columns: List<u32> = [], values: List<V> = [] }

// Row r has the entries at offsets[r]..offsets[r + 1] of `indexes` and `values`. Its indexes are
// columns, and rise strictly.
pub type Matrix<V: Value> {
  pub readonly shape: Shape,
  pub readonly offsets: List<Int>,
  pub readonly indexes: List<u32>,
  pub readonly values: List<V>,
}

Matrix is Equal

// The entries' three lists have these sizes, which differ.
pub data UnevenLists { rows: Int, columns: Int, values: Int }

// The first entry that's outside the shape.
pub data OutOfRange { entry: Int, row: u32, column: u32 }

// The integers at this coordinate add up to more, or less, than their type can hold.
pub data Overflow { row: u32, column: u32 }

UnevenLists is Shown {
  fn text(self) -> LogLine {
    "the entries have {@rows} rows, {@columns} columns and {@values} values"
  }
}

OutOfRange is Shown {
  fn text(self) -> LogLine {
    "entry {@entry} is outside the matrix, at row {@row} and column {@column}"
  }
}

Overflow is Shown {
  fn text(self) -> LogLine { "the sum at row {@row} and column {@column} overflows" }
}

pub fn Entries.add(edit self, row: u32, column: u32, value: V) {
  @rows.push(row)
  @columns.push(column)
  @values.push(value)
}

fn Entries.validate(self, shape: Shape) fails UnevenLists | OutOfRange {
  claim succeeds
    == (@rows.size == @columns.size == @values.size
      and every i in 0..@rows.size { @rows[i] < shape.rows and @columns[i] < shape.columns })

  if @columns.size != @rows.size or @values.size != @rows.size {
    fail UnevenLists { rows: @rows.size, columns: @columns.size, values: @values.size }
  }

  for entry, row in @rows {
    column = @columns[entry]
    if row >= shape.rows or column >= shape.columns { fail OutOfRange { entry, row, column } }
  }
}

// Makes a matrix from the entries, adding up those that share a coordinate, and keeping zeros.
//
// The matrix takes over the lists of columns and values, and the list of rows is freed, so
// `entries` is left empty. If the call fails, every entry is still there, though an Overflow sorts
// them.
pub fn assemble<V: Value>(edit entries: Entries<V>, shape: Shape) -> Matrix<V>
    fails UnevenLists | OutOfRange | Overflow {
  entries.validate(shape)

  edit rows = entries.rows
  edit indexes = entries.columns
  edit values = entries.values
  var offsets = bands.sort_entries(rows, edit indexes, edit values, shape.rows, shape.columns)
  if compact.find_overflow(offsets, indexes, values) is some((row, column)) {
    bands.fill_rows(offsets, edit rows)
    fail Overflow { row, column }
  }

  rows = []
  compact.combine_duplicates(edit offsets, edit indexes, edit values)
  Matrix { shape, offsets, indexes: indexes.take(), values: values.take() }
}

// Returns the value that's stored at a coordinate, if there is one.
pub fn Matrix.get(self, row: Int, column: Int) -> V? { @values[try @position(row, column)] }

// Returns where a coordinate is stored in `indexes` and `values`, by a binary search.
pub fn Matrix.position(self, row: Int, column: Int) -> Int? {
  if not 0 <= row < @offsets.size - 1 { return none }

  stretch = @indexes[@offsets[row]..@offsets[row + 1]]
  at = stretch.partition_point(other => other < column)
  if try stretch.get(at) == column { @offsets[row] + at } else { none }
}

// Calls `visit` with each entry's row, column and value, in the order that they're stored.
pub fn Matrix.each<V: Value, E>(self, visit: fn(u32, u32, V) fails E) fails E {
  for row in 0..@offsets.size - 1 {
    for at in @offsets[row]..@offsets[row + 1] { visit(u32(row), @indexes[at], @values[at]) }
  }
}

// Replaces the matrix with its transpose, within the same lists.
pub fn Matrix.transpose(edit self) {
  @offsets = bands.transpose(@offsets, edit @indexes, edit @values, @shape.columns)
  @shape = Shape { rows: @shape.columns, columns: @shape.rows }
}

// Removes each entry that's zero, whether it came that way or its duplicates canceled.
pub fn Matrix.remove_zeros(edit self) {
  compact.remove_zeros(edit @offsets, edit @indexes, edit @values)
}

// Frees the room that duplicates and removed zeros left at the ends of the lists. It's never done
// unasked, because it copies each list in turn.
pub fn Matrix.shrink_to_fit(edit self) {
  @indexes.shrink_to_fit()
  @values.shrink_to_fit()
}

// Gives up the offsets, indexes and values, for a caller that wants to own or change them.
pub fn Matrix.into_lists(take self) -> (List<Int>, List<u32>, List<V>) {
  Matrix { offsets, indexes, values, .. } = take self
  (offsets, indexes, values)
}
