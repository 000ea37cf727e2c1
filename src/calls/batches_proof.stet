// The lemmas that carry a merge's claims over to the matrix and the batch.

part of sparse

proof fn nothing_is_added<V: Value>(matrix: Matrix<V>, given: [Cell<V>]) {
  require given.size == 0
  claim matrix.has_added(matrix, given)

  prove every line in 0..matrix.offsets.size - 1 {
    every index in 0..1 << 32 {
      ordered_sums.is_a_sum_onto(
        matrix.value_at(line, index),
        matrix.value_at(line, index),
        given,
        line,
        index,
      )
    }
  } by {
    ordered_sums.any_order_adds_on(matrix.value_at(line, index), given, given, line, index)
  }
}

proof fn line_is_as_stored<V: Value>(matrix: Matrix<V>, line: Int) {
  require 0 <= line < matrix.offsets.size - 1

  spec own = matrix.lines().at(line)
  claim are_rising(own.columns, own.columns.size)
  claim every index in 0..1 << 32 { identical(matrix.value_at(line, index), own.get(index)) }

  prove are_rising(own.columns, own.columns.size)
  start = matrix.offsets[line]
  prove every at in start..matrix.offsets[line + 1] {
    own.columns[at - start] == matrix.indexes[at]
      and identical(own.get(matrix.indexes[at]), some(matrix.values[at]))
  }

  prove every at, index in own.columns {
    identical(matrix.value_at(line, index), some(matrix.values[start + at]))
  }
}

proof fn lines_can_merge<V: Value>(matrix: Matrix<V>, batch: Rows<V>) {
  require batch.agree(),
    pattern.are_sorted(batch.offsets, batch.columns),
    batch.offsets.size == matrix.offsets.size
  claim merge.can_add(matrix.lines(), batch)

  prove every line in 0..matrix.offsets.size - 1 {
    can_merge(matrix.lines().at(line).columns, batch.at(line).columns)
  } by {
    line_is_as_stored(matrix, line)
  }
}

proof fn batch_overflow_is_real<V: Value>(
  matrix: Matrix<V>,
  batch: Rows<V>,
  given: [Cell<V>],
  line: u32,
  index: u32,
  overflow: Overflow,
) {
  require is_sorted_from(batch, given), batch.offsets.size == matrix.offsets.size
  require merge.overflows_at(matrix.lines(), batch, 0, batch.offsets.size - 1, (line, index))
  require (overflow.row, overflow.column) == matrix.order.orient(line, index)
  claim matrix.overflows_with(given, overflow)

  prove every earlier in 0..line + 1 {
    every other in 0..1 << 32 {
      matrix.total_with(given, earlier, other)
        == merge_row.total_with(matrix.lines().at(earlier), batch.at(earlier), other)
    }
  } by {
    line_is_as_stored(matrix, earlier)
    batch_totals.sorting_keeps_sums(batch, given, none, earlier, other)
  }
}

proof fn merging_stays_sound<V: Value>(
  now: Rows<V>,
  before: Matrix<V>,
  batch: Rows<V>,
  given: [Cell<V>],
  line_length: Int,
) {
  require is_sorted_from(batch, given), every cell in given { cell.column < line_length }
  require pattern.is_sound(before.offsets, before.indexes, batch.offsets.size - 1, line_length)
  require merge.are_sums_of(now, before.lines(), batch)

  claim pattern.is_sound(now.offsets, now.columns, batch.offsets.size - 1, line_length)

  sorted = stored(batch.offsets, batch.columns, batch.values)
  permutation_all(sorted, given, cell => cell.column < line_length)
  prove every at, index in batch.columns { sorted[at].column == index and index < line_length }
  prove every line in 0..now.offsets.size - 1 {
    pattern.is_row(now.columns, now.offsets[line], now.offsets[line + 1], line_length)
  } by {
    (own, start) = (now.at(line), now.offsets[line])
    merge_row.sum_stays_inside(own, before.lines().at(line), batch.at(line), line_length)
    prove every at in start..now.offsets[line + 1] { now.columns[at] == own.columns[at - start] }
  }
}

proof fn merging_adds_batch<V: Value>(
  now: Matrix<V>,
  before: Matrix<V>,
  batch: Rows<V>,
  given: [Cell<V>],
) {
  require is_sorted_from(batch, given), batch.offsets.size == before.offsets.size
  require merge.are_sums_of(now.lines(), before.lines(), batch)
  require if is_integer<V>() {
    merge.rows_fit(before.lines(), batch, 0, batch.offsets.size - 1)
  }

  claim now.has_added(before, given)

  prove every line in 0..now.offsets.size - 1 {
    every index in 0..1 << 32 {
      is_updated(now.value_at(line, index), before.value_at(line, index), given, line, index)
    }
  } by {
    line_is_as_stored(now, line)
    line_is_as_stored(before, line)
    batch_totals.merging_updates_a_row(
      now.lines().at(line),
      before.lines().at(line),
      batch,
      given,
      line,
    )
  }
}
