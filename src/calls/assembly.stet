// The steps that `assemble` and `assemble_refillable` share. A batch is validated in the same way.

part of sparse

fn Entries.validate(self, shape: Shape) fails UnevenLists | OutOfRange {
  claim succeeds == @fit(shape)
  claim if fails UnevenLists(sizes) { @are_uneven(sizes) }
  claim if fails OutOfRange(outside) { @first_outside_is(outside, shape) }

  if @columns.size != @rows.size or @values.size != @rows.size {
    fail UnevenLists { rows: @rows.size, columns: @columns.size, values: @values.size }
  }

  // The loop is only needed to find the first entry that's outside.
  if are_below(@rows, shape.rows) and are_below(@columns, shape.columns) { return }

  for entry, row in @rows {
    column = @columns[entry]
    if row >= shape.rows or column >= shape.columns { fail OutOfRange { entry, row, column } }
  }
}

// Makes a matrix from entries that fit the shape. A trail comes with it only if one is wanted and
// the sums were made in blocks.
fn Entries.compress(edit self, shape: Shape, order: Order, wants_trail: Bool) -> (Matrix<V>, Trail?)
    fails Overflow {
  proved require @fit(shape)

  match order {
    :by_row => compress_lines(edit @rows, edit @columns, edit @values, shape, order, wants_trail)
    :by_column => compress_lines(edit @columns, edit @rows, edit @values, shape, order, wants_trail)
  }
}

fn compress_lines<V: Value>(
  edit lines: List<u32>,
  edit indexes: List<u32>,
  edit values: List<V>,
  shape: Shape,
  order: Order,
  wants_trail: Bool,
) -> (Matrix<V>, Trail?) fails Overflow {
  require lines.size == indexes.size == values.size
  proved require every line in lines { line < order.orient(shape.rows, shape.columns).0 }
  proved require every index in indexes { index < order.orient(shape.rows, shape.columns).1 }
  spec given = loose(old lines, old indexes, old values)
  claim if succeeds and result.1 is some(trail) { trail.suits(given) }
  claim if succeeds {
    are_totals(result.0.offsets, result.0.indexes, result.0.values, given)
  }

  claim if succeeds {
    result.0.shape == shape
      and result.0.order == order
      and lines.size == indexes.size == values.size == 0
  }

  claim if fails {
    V.can_overflow
      and lines.size == values.size
      and are_in_order(lines, indexes)
      and is_permutation(loose(lines, indexes, values), given)
  }

  claim if is_integer<V>() and fails Overflow { row, column } {
    if order is :by_row {
      overflows_first(given, row, column)
    } else {
      overflows_first(given, column, row)
    }
  }

  (line_count, line_length) = order.orient(shape.rows, shape.columns)
  var sorted =
    sweep.assemble(edit lines, edit indexes, edit values, line_count, line_length, wants_trail)
  spec (sorted_offsets, sorted_indexes, sorted_values) = (sorted.offsets, indexes, values)
  if not sorted.is_combined
      and compact.combine(edit sorted.offsets, edit indexes, edit values) is some((line, index)) {
    bands.fill_rows(sorted.offsets, edit lines)
    (row, column) = order.orient(line, index)
    proof {
      prove identical(loose(lines, indexes, values), stored(sorted.offsets, indexes, values))
      if is_integer<V>() {
        assembly_totals.overflow_is_real(sorted.offsets, indexes, values, given, line, index)
      }
    }

    fail Overflow { row, column }
  }

  proof if not sorted.is_combined {
    assembly_totals.combining_gives_totals(
      sorted.offsets, indexes, values, sorted_offsets, sorted_indexes, sorted_values, given,
    )
  }

  proof assembly_totals.totals_are_sound(sorted.offsets, indexes, values, given, line_length)
  lines = []
  indexes.truncate(sorted.offsets[line_count])
  values.truncate(sorted.offsets[line_count])
  sweep.Sorted { offsets, trail, .. } = take sorted
  (Matrix { shape, order, offsets, indexes: indexes.take(), values: values.take() }, trail)
}

// Compressing sorts the entries before it finds an overflow, so this puts them back. `packed` has
// each one's line and index.
fn Entries.compress_or_restore(
  edit self,
  shape: Shape,
  order: Order,
  packed: [Int],
) -> (Matrix<V>, Trail?) fails Overflow {
  proved require @fit(shape), packed.size == @rows.size
  proved require every i, item in packed { unpack(item) == order.orient(@rows[i], @columns[i]) }
  claim if fails { identical(self, old self) }

  saved: List<V>? = if might_overflow(@values) { copy @values } else { none }
  @compress(shape, order, wants_trail: true) catch overflow {
    // Only a caller's own `are_small` can be wrong, so no built-in type reaches the panic.
    prove if is_integer<V>() and not has_other_parts<V>() { saved is not none } by {
      (line, index) = order.orient(overflow.row, overflow.column)
      assembly_totals.total_is_between((old self).cells(order), old @values, line, index)
    }

    values = saved else panic("a sum overflowed, though `are_small` said that none could")
    @values.copy_from(values)
    for i, item in packed {
      (line, index) = unpack(item)
      (@rows[i], @columns[i]) = order.orient(line, index)
    }

    fail overflow
  }
}
