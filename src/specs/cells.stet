// The entries that some lists stand for. Code that moves entries claims to permute their cells,
// which says that none is lost, repeated or altered.
import ./pattern { are_offsets }
import ./places { are_distinct, has_just_these }

pub spec data Cell<V: Plain> { row: Int, column: Int, value: V }

// The row whose stretch has this position.
pub spec fn row_at(offsets: [Int], at: Int) -> Int {
  opaque

  claim if offsets.last() is some(size) and are_offsets(offsets, size) and 0 <= at < size {
    0 <= result < offsets.size - 1 and offsets[result] <= at < offsets[result + 1]
  }

  (offsets.find_where(offset => offset > at) else 0) - 1
}

pub spec fn stored<V: Plain>(offsets: [Int], columns: [u32], values: [V]) -> [Cell<V>] {
  range_list(0, min(columns.size, values.size))
    .map(at => Cell { row: row_at(offsets, at), column: columns[at], value: values[at] })
}

pub spec fn loose<V: Plain>(rows: [u32], columns: [u32], values: [V]) -> [Cell<V>] {
  range_list(0, min(rows.size, min(columns.size, values.size)))
    .map(at => Cell { row: rows[at], column: columns[at], value: values[at] })
}

pub spec fn mirrored<V: Plain>(cells: [Cell<V>]) -> [Cell<V>] {
  cells.map(cell => Cell { ..cell, row: cell.column, column: cell.row })
}

pub spec fn are_in_order(rows: [u32], columns: [u32]) -> Bool {
  rows.size == columns.size and every at in 1..rows.size {
    rows[at - 1] < rows[at] or (rows[at - 1] == rows[at] and columns[at - 1] <= columns[at])
  }
}

pub spec fn in_row<V: Plain>(row: Int, columns: [u32], values: [V]) -> [Cell<V>] {
  range_list(0, min(columns.size, values.size))
    .map(at => Cell { row, column: columns[at], value: values[at] })
}

// Whenever two cells have the same row, the earlier one's column is no larger.
pub spec fn come_in_order<V: Plain>(cells: [Cell<V>]) -> Bool {
  every later, cell in cells {
    every earlier in 0..later {
      cells[earlier].row != cell.row or cells[earlier].column <= cell.column
    }
  }
}

// Entries of one band, which only their keys tell apart.
pub spec fn keyed<V: Plain>(keys: [u32], values: [V]) -> [Cell<V>] { in_row(0, keys, values) }

// If each item came from a different position, none was lost or repeated.
pub proof fn came_from<T: Exact>(moved: [T], given: [T], sources: [Int]) {
  require moved.size == given.size == sources.size, are_distinct(sources)
  require every at, source in sources {
    0 <= source < given.size and identical(moved[at], given[source])
  }

  claim is_permutation(moved, given)

  if given.first() is some(first) {
    all = range_list(0, given.size)
    prove every source in sources { all[source] == source and all.has(source) }
    has_just_these(sources, all)
    permutation_map(all, sources, at => given.get(at) else first)
    prove identical(all.map(at => given.get(at) else first), given)
    prove identical(sources.map(at => given.get(at) else first), moved)
  }
}

pub proof fn mirroring_keeps_cells<V: Plain>(cells: [Cell<V>], others: [Cell<V>]) {
  require is_permutation(cells, mirrored(others))
  claim is_permutation(mirrored(cells), others)

  permutation_map(cells, mirrored(others), cell => Cell {
    ..cell,
    row: cell.column,
    column: cell.row,
  })

  prove identical(mirrored(mirrored(others)), others)
}
