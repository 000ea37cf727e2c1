// Adds a batch of loose entries to a matrix that's already assembled.

part of sparse

// Adds each entry to the value that's stored at its coordinate, or stores it there if it's new.
//
// The batch is left empty, and keeps its room so that it can be filled again. If the call fails,
// the matrix is as it was and the batch has every entry, though an Overflow may reorder them.
pub fn Matrix.add_batch(edit self, edit batch: Entries<V>)
    fails UnevenLists | OutOfRange | Overflow {
  claim (fails UnevenLists or fails OutOfRange) == not (old batch).fit(@shape)
  claim if not (old batch).fit(@shape) { identical(batch, old batch) }
  claim if fails UnevenLists(sizes) { (old batch).are_uneven(sizes) }
  claim if fails OutOfRange(outside) { (old batch).first_outside_is(outside, @shape) }
  claim @shape == old @shape and @order == old @order

  // A batch goes in whole or not at all, and a refused one loses nothing.
  claim if succeeds { @is_sum_of(old self, old batch) and batch.are_used_up() }
  claim if fails or (old batch).are_used_up() { identical(self, old self) }
  claim if fails Overflow { V.can_overflow and batch.are_reordered(old batch) }
  claim if is_integer<V>() and fails Overflow(overflow) {
    (old self).first_overflow_is(overflow, old batch)
  }

  batch.validate(@shape)
  if batch.values.is_empty() {
    proof nothing_is_added(self, batch.cells(@order))
    return
  }

  match @order {
    :by_row => @add_lines(edit batch.rows, edit batch.columns, edit batch.values)
    :by_column => @add_lines(edit batch.columns, edit batch.rows, edit batch.values)
  }

  batch.rows.clear()
  batch.columns.clear()
  batch.values.clear()
}

fn Matrix.add_lines(edit self, edit lines: [u32], edit indexes: [u32], edit values: [V])
    fails Overflow {
  require lines.size == indexes.size == values.size
  proved require every line in lines { line < @offsets.size - 1 }
  proved require every index in indexes {
    index < if @order is :by_row { @shape.columns } else { @shape.rows }
  }

  spec given = loose(old lines, old indexes, old values)
  claim @shape == old @shape and @order == old @order
  claim if succeeds { @has_added(old self, given) }
  claim if fails { V.can_overflow and identical(self, old self) }
  claim if fails { is_permutation(loose(lines, indexes, values), given) }
  claim if fails {
    is_permutation(loose(indexes, lines, values), loose(old indexes, old lines, old values))
  }

  claim if is_integer<V>() and fails Overflow(overflow) { @overflows_with(given, overflow) }

  (line_count, line_length) = @order.orient(@shape.rows, @shape.columns)

  // Duplicates aren't combined yet, since an overflow has to give each of them back.
  offsets = sweep.sort(lines, edit indexes, edit values, line_count, line_length)
  sorted = Rows { offsets, columns: indexes, values }
  proof lines_can_merge(self, sorted)
  if merge.find_overflow(@lines(), sorted) is some((line, index)) {
    bands.fill_rows(offsets, edit lines)
    (row, column) = @order.orient(line, index)
    proof {
      prove identical(loose(lines, indexes, values), stored(offsets, indexes, values))
      prove identical(given, mirrored(loose(old indexes, old lines, old values)))
      mirroring_keeps_cells(
        loose(lines, indexes, values),
        loose(old indexes, old lines, old values),
      )
      prove identical(mirrored(loose(lines, indexes, values)), loose(indexes, lines, values))
      if is_integer<V>() {
        batch_overflow_is_real(self, sorted, given, line, index, Overflow { row, column })
      }
    }

    fail Overflow { row, column }
  }

  merge.add(edit @offsets, edit @indexes, edit @values, sorted)
  proof merging_stays_sound(
    Rows { offsets: @offsets, columns: @indexes, values: @values },
    old self,
    sorted,
    given,
    line_length,
  )
  proof merging_adds_batch(self, old self, sorted, given)
}
