// What assembly should make of some entries, whatever their order.

part assembly_totals_proof

import ../sorting/compact { are_combined, column_sum, column_total, is_first_overflow }
import ../values/value { Value, fits, gains, is_integer, justifies_overflow, losses }
import ./cells { Cell, mirrored, row_at, stored }
import ./ordered_sums { any_order_gives_a_sum, is_a_sum, sum_in_order }
import ./pattern { are_offsets, are_sorted, is_row, is_sound, rises, sorted_offsets }

pub spec fn has_entry<V: Value>(given: [Cell<V>], row: Int, column: Int) -> Bool {
  any cell in given { cell.row == row and cell.column == column }
}

// The true sum at one coordinate.
pub spec fn total_of<V: Value>(given: [Cell<V>], row: Int, column: Int) -> Int {
  given.sum(cell => if cell.row == row and cell.column == column {
    cell.value.as_integer()
  } else {
    0
  })
}

// These are just the columns that were given in this row, in order and each with its true sum.
pub spec fn is_row_of_totals<V: Value>(
  columns: [u32],
  values: [V],
  row: Int,
  given: [Cell<V>],
) -> Bool {
  columns.size == values.size
    and rises(columns, 0, columns.size)
    and (every cell in given {
      cell.row != row or any column in columns { column == cell.column }
    })
    and every i, column in columns {
      has_entry(given, row, column)
        and is_a_sum(values[i], given, row, column)
        and if is_integer<V>() { values[i].as_integer() == total_of(given, row, column) }
    }
}

pub spec fn are_totals<V: Value>(
  offsets: [Int],
  columns: [u32],
  values: [V],
  given: [Cell<V>],
) -> Bool {
  every row in 0..offsets.size - 1 {
    (start, end) = (offsets[row], offsets[row + 1])
    0 <= start <= end <= min(columns.size, values.size)
      and is_row_of_totals(columns[start..end], values[start..end], row, given)
  }
}

// The true sum at this coordinate doesn't fit, and all of those before it do.
pub spec fn overflows_first<V: Value>(given: [Cell<V>], row: Int, column: Int) -> Bool {
  justifies_overflow<V>(total_of(given, row, column)) and every other_row in 0..row + 1 {
    every other in 0..if other_row < row { 1 << 32 } else { column } {
      fits<V>(total_of(given, other_row, other))
    }
  }
}
