// Gives an assembled matrix a new shape.

part of sparse

// Adds or removes rows and columns at the end. No entry moves, and growing doesn't read any.
//
// It fails, and changes nothing, if a stored entry would be outside the shape, even a zero. The
// failure's `entry` is the first such position in `indexes` and `values`.
pub fn Matrix.resize(edit self, shape: Shape) fails OutOfRange {
  claim never panics
  claim succeeds == (old self).is_inside(shape)
  claim if fails OutOfRange(outside) { (old self).first_outside_is(outside, shape) }
  claim if fails or shape == old @shape { identical(self, old self) }
  claim if succeeds { @shape == shape and @order == old @order }

  // No entry is ever lost, moved or altered, and none appears.
  claim identical(@indexes, old @indexes) and identical(@values, old @values)
  claim every line in 0..min(@offsets.size, old @offsets.size) {
    @offsets[line] == (old @offsets)[line]
  }

  claim every row: Int {
    every column: Int { identical(@get(row, column), (old self).get(row, column)) }
  }

  (line_count, line_length) = @order.orient(shape.rows, shape.columns)
  if @find_outside(line_count, line_length) is some(entry) {
    (row, column) = @coordinate_at(entry)
    fail OutOfRange { entry, row, column }
  }

  resize_offsets(edit @offsets, line_count + 1, @values.size)
  @shape = shape
}

// Returns the position of the first entry that lines of this number and length wouldn't hold.
fn Matrix.find_outside(self, line_count: Dimension, line_length: Dimension) -> Int? {
  kept = @indexes[..@offsets[min(line_count, @offsets.size - 1)]]
  (_, present_length) = @order.orient(@shape.rows, @shape.columns)
  if line_length < present_length and not are_below(kept, line_length) {
    return kept.find_where(index => index >= line_length)
  }

  if kept.size < @indexes.size { kept.size } else { none }
}

fn resize_offsets(edit offsets: List<Int>, size: Size, end: Int) {
  // Freeing room copies the offsets, so it waits until their number falls past a power of two.
  frees_room = size.bit_width() < offsets.size.bit_width()
  offsets.truncate(size)
  offsets.grow_to(size, end)
  if frees_room { offsets.shrink_to_fit() }
}
