// Refills one pattern with new values, through a placement map.

part of sparse

// A matrix and its placement map. They're kept together so that nothing can change the pattern and
// leave the map stale.
pub type Refillable<V: Value> {
  pub readonly matrix: Matrix<V>,

  // The entry that was given at i is added into matrix.values[placement[i]].
  pub readonly placement: List<Int>,
}

// A refill needs one value for each of the original entries.
pub data WrongValueCount { expected: Int, given: Int }

WrongValueCount is Shown {
  fn text(self) -> LogLine {
    "the pattern needs {@expected} values, and was given {@given}"
  }
}

// Does what `assemble` does, and saves where each entry went, at a cost of 8 bytes for each.
pub fn assemble_refillable<V: Value>(
  edit entries: Entries<V>,
  shape: Shape,
  order: Order = :by_row,
) -> Refillable<V> fails UnevenLists | OutOfRange | Overflow {
  entries.validate(shape)

  var placement = match order {
    :by_row => pack_all(entries.rows, entries.columns)
    :by_column => pack_all(entries.columns, entries.rows)
  }

  (matrix, trail) = entries.compress(shape, order, wants_trail: true)
  match trail {
    some(found) => found.follow(matrix.offsets, edit placement)
    none => search(matrix.offsets, matrix.indexes, edit placement)
  }

  Refillable { matrix, placement }
}

// Replaces the matrix's values. Give one for each original entry, duplicates included, in the order
// that those were given. If the call fails, the matrix is left as it was.
pub fn Refillable.refill(edit self, values: [V]) fails WrongValueCount | Overflow {
  claim if fails { identical(self, old self) }
  claim identical(self, Refillable {
    ..old self,
    matrix: Matrix { ..old @matrix, values: @matrix.values },
  })

  if values.size != @placement.size {
    fail WrongValueCount { expected: @placement.size, given: values.size }
  }

  if @find_overflow(values) is some(position) {
    line = @matrix.offsets.partition_point(offset => offset <= position) - 1
    (row, column) = @matrix.order.orient(u32(line), @matrix.indexes[position])
    fail Overflow { row, column }
  }

  scatter.add_up(@placement, values, edit @matrix.values)
}

// Returns the first position whose new sum wouldn't fit.
fn Refillable.find_overflow(self, values: [V]) -> Int? {
  if not V.can_overflow or V.are_small(values) { return none }

  var sums = List.filled(@matrix.values.size, V.zero), carries = List.filled(sums.size, 0)
  for i, position in @placement {
    carries[position] += sums[position].carry(values[i])
    sums[position] = sums[position].plus(values[i])
  }

  carries.find_where(carry => carry != 0)
}

// Drops the map, so that the matrix can be transposed or have its zeros removed.
pub fn Refillable.into_matrix(take self) -> Matrix<V> { take @matrix }
