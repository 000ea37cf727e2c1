// Refills one pattern with new values, through a placement map.

part of sparse

// A matrix and its placement map. They're kept together so that nothing can change the pattern and
// leave the map stale.
pub type Refillable<V: Value> {
  pub readonly matrix: Matrix<V>,

  // The entry that was given at i is added into matrix.values[placement[i]].
  pub readonly placement: List<Int>,
}

// A refill needs one value for each of the original entries.
pub data WrongValueCount { expected: Int, given: Int }

WrongValueCount is Shown {
  fn text(self) -> LogLine {
    "the pattern needs {@expected} values, and was given {@given}"
  }
}

// How many searches run side by side.
const batch_size = 64

// Does what `assemble` does, and saves where each entry went, at a cost of 8 bytes for each.
pub fn assemble_refillable<V: Value>(
  edit entries: Entries<V>,
  shape: Shape,
  order: Order = :by_row,
) -> Refillable<V> fails UnevenLists | OutOfRange | Overflow {
  entries.validate(shape)

  // The map holds each entry's line and index until there's a matrix to look them up in.
  var placement = List.filled_by(entries.rows.size, i => {
    (line, index) = order.orient(entries.rows[i], entries.columns[i])
    pack(line, index)
  })

  matrix = entries.compress(shape, order)
  for start in 0..placement.size by batch_size {
    matrix.locate_batch(edit placement[start..].first_items(batch_size))
  }

  Refillable { matrix, placement }
}

fn pack(line: u32, index: u32) -> Int {
  claim unpack(result).0 == line and unpack(result).1 == index by bits

  (Int(line) <<% 32) | Int(index)
}

fn unpack(packed: Int) -> (u32, u32) { (u32.wrap(packed >> 32), u32.wrap(packed)) }

// Replaces each packed line and index with its position. The binary searches take their steps in
// turn and without branching, so that their waits for memory overlap.
fn Matrix.locate_batch(self, edit batch: [Int]) {
  require batch.size <= batch_size

  // Search k has narrowed its entry down to the sizes[k] positions from starts[k].
  var starts = [0; batch_size], sizes = [0; batch_size], longest = 0
  for k, packed in batch {
    line = Int(unpack(packed).0)
    starts[k] = @offsets[line]
    sizes[k] = @offsets[line + 1] - starts[k]
    longest = max(longest, sizes[k])
    @indexes.prefetch(starts[k] + (sizes[k] >> 1))
  }

  while longest > 1 {
    for k, packed in batch {
      half = sizes[k] >> 1
      starts[k] += half & -Int(@indexes[starts[k] + half] <= unpack(packed).1)
      sizes[k] -= half
      @indexes.prefetch(starts[k] + (sizes[k] >> 1))
    }

    longest -= longest / 2
  }

  batch.copy_from(starts[..batch.size])
}

// Replaces the matrix's values. Give one for each original entry, duplicates included, in the order
// that those were given. If the call fails, the matrix is left as it was.
pub fn Refillable.refill(edit self, values: [V]) fails WrongValueCount | Overflow {
  claim if fails { identical(self, old self) }
  claim identical(self, Refillable {
    ..old self,
    matrix: Matrix { ..old @matrix, values: @matrix.values },
  })

  if values.size != @placement.size {
    fail WrongValueCount { expected: @placement.size, given: values.size }
  }

  if @find_overflow(values) is some(position) {
    line = @matrix.offsets.partition_point(offset => offset <= position) - 1
    (row, column) = @matrix.order.orient(u32(line), @matrix.indexes[position])
    fail Overflow { row, column }
  }

  scatter.add_up(@placement, values, edit @matrix.values)
}

// Returns the first position whose new sum wouldn't fit.
fn Refillable.find_overflow(self, values: [V]) -> Int? {
  if not V.can_overflow or V.are_small(values) { return none }

  var sums = List.filled(@matrix.values.size, V.zero), carries = List.filled(sums.size, 0)
  for i, position in @placement {
    carries[position] += sums[position].carry(values[i])
    sums[position] = sums[position].plus(values[i])
  }

  carries.find_where(carry => carry != 0)
}

// Drops the map, so that the matrix can be transposed or have its zeros removed.
pub fn Refillable.into_matrix(take self) -> Matrix<V> { take @matrix }
