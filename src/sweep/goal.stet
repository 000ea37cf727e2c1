// What a sweep has to make of each row.

part goal_proof

import ../dealing/blocks { Blocks }
import ../specs/assembly_totals { are_totals, is_row_of_totals, total_of }
import ../specs/cells as entry_cells { Cell, come_in_order, in_row, row_at, stored }
import ../specs/pattern { are_offsets, are_sorted, never_falls }
import ../values/value { Value, fits, is_integer }

// What has to be done with each row's entries.
pub type Task =
  | place  // They're already in order.
  | sort
  | combine  // Sort them, and add up duplicates.

// `given` has each entry's row, column and value.
pub spec data Goal<V: Value> { task: Task, given: List<Cell<V>> }

// Compressed rows, beginning with `first_row`.
pub spec data Finished<V: Value> {
  first_row: Int,
  offsets: List<Int>,
  columns: List<u32>,
  values: List<V>,
}

pub spec fn Goal.of(task: Task, blocks: Blocks<V>) -> Goal<V> {
  Goal { task, given: blocks.cells.map(cell => blocks.layout.unpack(cell)) }
}

// Entries can only be placed if they come in order, and only be added up if no sum overflows.
pub spec fn Goal.is_possible(self) -> Bool {
  opaque

  if @task is :place { return come_in_order(@given) }
  if @task is :combine and is_integer<V>() {
    every cell in @given { fits<V>(total_of(@given, cell.row, cell.column)) }
  }
}

pub spec fn Goal.is_met_by(self, row: Int, columns: [u32], values: [V]) -> Bool {
  opaque

  if @task is :combine { return is_row_of_totals(columns, values, row, @given) }
  is_permutation(in_row(row, columns, values), @given.filter(cell => cell.row == row))
    and never_falls(columns, 0, columns.size)
}

pub spec fn Finished.start(self, row: Int) -> Int { @offsets.get(row - @first_row) else -1 }

// The rows at first..end follow one another, and each is as it should be.
pub spec fn Goal.is_met(self, rows: Finished<V>, first: Int, end: Int) -> Bool {
  first <= end
    and 0 <= rows.start(first) <= rows.start(end) <= min(rows.columns.size, rows.values.size)
    and every row in first..end {
      (from, to) = (rows.start(row), rows.start(row + 1))
      rows.start(first) <= from <= to <= rows.start(end)
        and @is_met_by(row, rows.columns[from..to], rows.values[from..to])
    }
}

// A matrix's rows before this one are as they should be.
pub spec fn Goal.is_met_before(
  self,
  row: Int,
  offsets: [Int],
  columns: [u32],
  values: [V],
) -> Bool {
  offsets.first() == 0 and @is_met(whole(offsets, columns, values), 0, row)
}

pub spec fn whole<V: Value>(offsets: [Int], columns: [u32], values: [V]) -> Finished<V> {
  Finished { first_row: 0, offsets, columns, values }
}

// The rows at first..end are those of `source`, moved along by `shift`.
pub spec fn Finished.repeats(self, source: Finished<V>, first: Int, end: Int, shift: Int) -> Bool {
  (from, to) = (source.start(first), source.start(end))
  0 <= from
    and to <= min(source.columns.size, source.values.size)
    and 0 <= from + shift
    and to + shift <= min(@columns.size, @values.size)
    and (every row in first..end + 1 { @start(row) == source.start(row) + shift })
    and every at in from + shift..to + shift {
      @columns[at] == source.columns[at - shift]
        and identical(@values[at], source.values[at - shift])
    }
}
