// The lemmas that carry assembly's claims over to the matrix and its placement map.

part of sparse

proof fn lines_add_up<V: Value>(matrix: Matrix<V>, entries: Entries<V>) {
  require entries.fit(matrix.shape),
    are_totals(matrix.offsets, matrix.indexes, matrix.values, entries.cells(matrix.order))
  claim matrix.adds_up(entries), matrix.has_sums_of(entries)

  (by_row, by_column) = (entries.cells(:by_row), entries.cells(:by_column))
  prove identical(by_column, mirrored(by_row))
  prove every row in 0..matrix.shape.rows {
    every column in 0..matrix.shape.columns {
      has_entry(by_row, row, column) == has_entry(by_column, column, row)
        and total_of(by_row, row, column) == total_of(by_column, column, row)
    }
  }

  prove every line in 0..matrix.offsets.size - 1 {
    every index in 0..1 << 32 {
      has_entry(entries.cells(matrix.order), line, index)
        == any at in matrix.offsets[line]..matrix.offsets[line + 1] { matrix.indexes[at] == index }
    }
  }

  prove if is_integer<V>() {
    every line in 0..matrix.offsets.size - 1 {
      every at in matrix.offsets[line]..matrix.offsets[line + 1] {
        matrix.values[at].as_integer()
          == total_of(entries.cells(matrix.order), line, matrix.indexes[at])
      }
    }
  }
}

// The cell has a line and an index.
spec fn Matrix.has_cell_at(self, at: Int, cell: Cell<V>) -> Bool {
  if @order is :by_row {
    @is_at(at, cell.row, cell.column)
  } else {
    @is_at(at, cell.column, cell.row)
  }
}

// Every entry's coordinate is stored, and a search finds it.
proof fn entries_can_be_found<V: Value>(matrix: Matrix<V>, given: [Cell<V>], packed: [Int]) {
  require are_totals(matrix.offsets, matrix.indexes, matrix.values, given),
    packed.size == given.size
  require every i, cell in given {
    cell.row < matrix.offsets.size - 1
      and unpack(packed[i]).0 == cell.row
      and unpack(packed[i]).1 == cell.column
  }

  claim every i, cell in given {
    any at in matrix.offsets[cell.row]..matrix.offsets[cell.row + 1] {
      matrix.indexes[at] == cell.column
        and is_found_at(matrix.offsets, matrix.indexes, packed[i], at)
    }
  }

  assembly_totals.coordinates_rise(matrix.offsets, matrix.indexes, 1 << 32)
  prove every line in 0..matrix.offsets.size - 1 {
    every at in matrix.offsets[line]..matrix.offsets[line + 1] {
      row_at(matrix.offsets, at) == line
    }
  }

  prove every cell in given {
    any at in matrix.offsets[cell.row]..matrix.offsets[cell.row + 1] {
      matrix.indexes[at] == cell.column
    }
  }
}
