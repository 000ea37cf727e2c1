// Adds a batch of loose entries to a matrix that's already assembled.

part of sparse

// Adds each entry to the value that's stored at its coordinate, or stores it there if it's new.
//
// The batch is left empty, and keeps its room so that it can be filled again. If the call fails,
// the matrix is as it was and the batch has every entry, though an Overflow may reorder them.
pub fn Matrix.add_batch(edit self, edit batch: Entries<V>)
    fails UnevenLists | OutOfRange | Overflow {
  batch.validate(@shape)
  if batch.values.is_empty() { return }

  match @order {
    :by_row => @add_lines(edit batch.rows, edit batch.columns, edit batch.values)
    :by_column => @add_lines(edit batch.columns, edit batch.rows, edit batch.values)
  }

  batch.rows.clear()
  batch.columns.clear()
  batch.values.clear()
}

fn Matrix.add_lines(edit self, edit lines: [u32], edit indexes: [u32], edit values: [V])
    fails Overflow {
  (line_count, line_length) = @order.orient(@shape.rows, @shape.columns)

  // Duplicates aren't combined yet, since an overflow has to give each of them back.
  offsets = sweep.sort(lines, edit indexes, edit values, line_count, line_length)
  sorted = merge.Rows { offsets, columns: indexes, values }
  own = merge.Rows { offsets: @offsets, columns: @indexes, values: @values }
  if merge.find_overflow(own, sorted) is some((line, index)) {
    bands.fill_rows(offsets, edit lines)
    (row, column) = @order.orient(line, index)
    fail Overflow { row, column }
  }

  merge.add(edit @offsets, edit @indexes, edit @values, sorted)
}
