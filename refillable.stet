// Refills one pattern with new values, through a placement map.

part of sparse

// A matrix and its placement map. They're kept together so that nothing can change the pattern and
// leave the map stale.
pub type Refillable<V: Value> {
  pub readonly matrix: Matrix<V>,

  // The entry that was given at i is added into matrix.values[placement[i]].
  pub readonly placement: List<Int>,
}
  claim every at in @placement { 0 <= at < @matrix.values.size }

// A refill needs one value for each of the original entries.
pub data WrongValueCount { expected: Int, given: Int }

WrongValueCount is Shown {
  fn text(self) -> LogLine {
    "the pattern needs {@expected} values, and was given {@given}"
  }
}

// Does what `assemble` does, and saves where each entry went, at a cost of 8 bytes for each. If
// the call fails, the entries are as they were. That takes a copy of values that might overflow.
pub fn assemble_refillable<V: Value>(
  edit entries: Entries<V>,
  shape: Shape,
  order: Order = :by_row,
) -> Refillable<V> fails UnevenLists | OutOfRange | Overflow {
  claim (fails UnevenLists or fails OutOfRange) == not (old entries).fit(shape)
  claim if fails UnevenLists(sizes) { (old entries).are_uneven(sizes) }
  claim if fails OutOfRange(outside) { (old entries).first_outside_is(outside, shape) }
  claim if fails Overflow { V.can_overflow }
  claim if succeeds {
    result.matrix.shape == shape
      and result.matrix.order == order
      and result.placement.size == old entries.values.size
  }

  claim if succeeds { result.matrix.adds_up(old entries) and entries.are_used_up() }
  claim if succeeds { result.matrix.has_sums_of(old entries) }

  // A map goes by the entries' order, so a caller who tries again needs that order back.
  claim if fails { identical(entries, old entries) }
  claim if is_integer<V>() and fails Overflow(overflow) {
    (old entries).first_overflow_is(overflow, order)
  }

  // The map sends each entry to its own coordinate.
  claim if succeeds {
    every i, at in result.placement {
      result.matrix.is_at(at, (old entries.rows)[i], (old entries.columns)[i])
    }
  }

  entries.validate(shape)

  var placement = match order {
    :by_row => pack_all(entries.rows, entries.columns)
    :by_column => pack_all(entries.columns, entries.rows)
  }

  (matrix, trail) = entries.compress_or_restore(shape, order, placement)
  proof lines_add_up(matrix, old entries)
  spec (given, packed) = ((old entries).cells(order), placement)
  match trail {
    some(found) => {
      found.follow(matrix.offsets, edit placement)
      prove found.bands_of(packed) == given.map(cell => found.layout.band_of(cell.row))
      prove every i in 0..given.size { matrix.has_cell_at(placement[i], given[i]) } by {
        first_row = found.layout.first_rows[found.bands_of(packed)[i]]
        counting.counting_finds_entry(
          matrix.offsets, matrix.indexes, matrix.values, given, first_row, i,
        )
      }
    }
    none => {
      search(matrix.offsets, matrix.indexes, edit placement)
      proof entries_can_be_found(matrix, given, packed)
    }
  }

  prove every i, cell in given { matrix.has_cell_at(placement[i], cell) }
  Refillable { matrix, placement }
}

// Replaces the matrix's values. Give one for each original entry, duplicates included, in the order
// that those were given. If the call fails, the matrix is left as it was.
pub fn Refillable.refill(edit self, values: [V]) fails WrongValueCount | Overflow {
  claim if fails { identical(self, old self) }
  claim identical(self, Refillable {
    ..old self,
    matrix: Matrix { ..old @matrix, values: @matrix.values },
  })

  claim (fails WrongValueCount) == (values.size != @placement.size)
  claim if fails WrongValueCount { expected, given } {
    expected == @placement.size and given == values.size
  }

  claim if fails Overflow { V.can_overflow }

  // With integers, it succeeds just when every true total fits, and otherwise names the first that
  // doesn't.
  claim if succeeds and is_integer<V>() {
    every at in 0..@matrix.values.size { fits<V>(@total_at(values, at)) }
  }

  claim if is_integer<V>() and fails Overflow { row, column } {
    any at in 0..@matrix.values.size {
      @matrix.is_at(at, row, column)
        and justifies_overflow<V>(@total_at(values, at))
        and every earlier in 0..at { fits<V>(@total_at(values, earlier)) }
    }
  }

  // Each value is added once, where the map sends it and in the order given. So an integer is its
  // true total.
  claim if succeeds {
    refill_totals.are_sums(@matrix.values, 0, @placement, values, values.size)
  }

  claim if succeeds and is_integer<V>() {
    every at, sum in @matrix.values { sum.as_integer() == @total_at(values, at) }
  }

  if values.size != @placement.size {
    fail WrongValueCount { expected: @placement.size, given: values.size }
  }

  if refill_totals.find_overflow(@placement, values, @matrix.values.size) is some(position) {
    (row, column) = @matrix.coordinate_at(position)
    fail Overflow { row, column }
  }

  scatter.add_up(@placement, values, edit @matrix.values)
  proof if is_integer<V>() {
    prove every at in 0..@matrix.values.size {
      refill_totals.sum_at(@placement, values, values.size, at).as_integer()
        == refill_totals.total_at(@placement, values, values.size, at)
    } by {
      refill_totals.sum_is_exact(@placement, values, at)
    }
  }
}

// Drops the map, and returns a matrix whose pattern can change again. It can then take a batch, be
// resized or transposed, switch its order or have its zeros removed.
pub fn Refillable.into_matrix(take self) -> Matrix<V> {
  claim identical(result, old @matrix)

  take @matrix
}
