// The lemmas that take a sweep from its waves to the whole matrix.

part of sweep

proof fn small_values_can_combine<V: Value>(
  goal: Goal<V>,
  rows: [u32],
  columns: [u32],
  values: [V],
) {
  require rows.size == columns.size == values.size,
    any_sum_fits(values),
    is_permutation(goal.given, loose(rows, columns, values))
  claim goal.is_possible()

  given = loose(rows, columns, values)
  prove identical(given.map(cell => cell.value), values)
  prove losses(values) == given.sum(cell => min(cell.value.as_integer(), 0)),
    gains(values) == given.sum(cell => max(cell.value.as_integer(), 0))
  prove every cell in goal.given {
    total_of(goal.given, cell.row, cell.column) == total_of(given, cell.row, cell.column)
  }

  prove every cell in goal.given {
    losses(values) <= total_of(given, cell.row, cell.column) <= gains(values)
  }
}
