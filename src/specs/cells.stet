// The entries that some lists stand for. Code that moves entries claims to permute their cells,
// which says that none is lost, repeated or altered.

part cells_proof

import ./pattern { are_offsets }
import ./places { are_distinct, has_just_these }

pub spec data Cell<V: Plain> { row: Int, column: Int, value: V }

// The row whose stretch has this position.
pub spec fn row_at(offsets: [Int], at: Int) -> Int {
  opaque

  claim if offsets.last() is some(size) and are_offsets(offsets, size) and 0 <= at < size {
    0 <= result < offsets.size - 1 and offsets[result] <= at < offsets[result + 1]
  }

  (offsets.find_where(offset => offset > at) else 0) - 1
}

pub spec fn stored<V: Plain>(offsets: [Int], columns: [u32], values: [V]) -> [Cell<V>] {
  range_list(0, min(columns.size, values.size))
    .map(at => Cell { row: row_at(offsets, at), column: columns[at], value: values[at] })
}

pub spec fn loose<V: Plain>(rows: [u32], columns: [u32], values: [V]) -> [Cell<V>] {
  range_list(0, min(rows.size, min(columns.size, values.size)))
    .map(at => Cell { row: rows[at], column: columns[at], value: values[at] })
}

pub spec fn mirrored<V: Plain>(cells: [Cell<V>]) -> [Cell<V>] {
  cells.map(cell => Cell { ..cell, row: cell.column, column: cell.row })
}

pub spec fn are_in_order(rows: [u32], columns: [u32]) -> Bool {
  rows.size == columns.size and every at in 1..rows.size {
    rows[at - 1] < rows[at] or (rows[at - 1] == rows[at] and columns[at - 1] <= columns[at])
  }
}

pub spec fn in_row<V: Plain>(row: Int, columns: [u32], values: [V]) -> [Cell<V>] {
  range_list(0, min(columns.size, values.size))
    .map(at => Cell { row, column: columns[at], value: values[at] })
}

// Whenever two cells have the same row, the earlier one's column is no larger.
pub spec fn come_in_order<V: Plain>(cells: [Cell<V>]) -> Bool {
  every later, cell in cells {
    every earlier in 0..later {
      cells[earlier].row != cell.row or cells[earlier].column <= cell.column
    }
  }
}

// Entries of one band, which only their keys tell apart.
pub spec fn keyed<V: Plain>(keys: [u32], values: [V]) -> [Cell<V>] { in_row(0, keys, values) }
