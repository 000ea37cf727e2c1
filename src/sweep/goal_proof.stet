// The lemmas that show that finished rows stay finished as they're copied.

part of goal

pub proof fn rows_carry_over<V: Value>(
  goal: Goal<V>,
  target: Finished<V>,
  source: Finished<V>,
  first: Int,
  end: Int,
  shift: Int,
) {
  require goal.is_met(source, first, end), target.repeats(source, first, end, shift)
  claim goal.is_met(target, first, end)

  prove every row in first..end {
    (from, to) = (source.start(row), source.start(row + 1))
    target.start(row) == from + shift
      and target.start(row + 1) == to + shift
      and target.columns[from + shift..to + shift] == source.columns[from..to]
      and identical(target.values[from + shift..to + shift], source.values[from..to])
  }
}

// If a row's cells are all together, picking them out is the same as cutting them out.
pub proof fn row_is_a_stretch<V: Value>(cells: [Cell<V>], row: Int, start: Int, end: Int) {
  require 0 <= start <= end <= cells.size,
    every at, cell in cells { cell.row != row or start <= at < end }
  claim identical(
    cells.filter(cell => cell.row == row),
    cells[start..end].filter(cell => cell.row == row),
  )
  claim every column in 0..1 << 32 {
    total_of(cells, row, column) == total_of(cells[start..end], row, column)
  }

  prove identical(cells, cells[..start] + cells[start..end] + cells[end..])
  prove cells[..start].filter(cell => cell.row == row).size == 0,
    cells[end..].filter(cell => cell.row == row).size == 0
  prove every column in 0..1 << 32 {
    total_of(cells[..start], row, column) == 0 and total_of(cells[end..], row, column) == 0
  }
}
