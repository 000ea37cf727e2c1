// The terms in which the package's claims describe entries and matrices.

part of sparse

// The lists are the same size, and every entry is inside the shape.
pub spec fn Entries.fit(self, shape: Shape) -> Bool {
  @rows.size == @columns.size == @values.size
    and every i in 0..@rows.size { @rows[i] < shape.rows and @columns[i] < shape.columns }
}

// The entry at this position of `indexes` and `values` has this row and column.
pub spec fn Matrix.is_at(self, at: Int, row: Int, column: Int) -> Bool {
  (line, index) = if @order is :by_row { (row, column) } else { (column, row) }
  0 <= line < @offsets.size - 1
    and @offsets[line] <= at < @offsets[line + 1]
    and @indexes[at] == index
}

// Each entry's line, index and value.
spec fn Entries.cells(self, order: Order) -> [Cell<V>] {
  if order is :by_row { loose(@rows, @columns, @values) } else { loose(@columns, @rows, @values) }
}

// Each stored entry's row, column and value.
spec fn Matrix.cells(self) -> [Cell<V>] {
  by_line = stored(@offsets, @indexes, @values)
  if @order is :by_row { by_line } else { mirrored(by_line) }
}

// The matrix has just the coordinates that the entries have, and each integer is their true sum.
pub spec fn Matrix.adds_up(self, entries: Entries<V>) -> Bool {
  given = entries.cells(:by_row)
  every row in 0..@shape.rows {
    every column in 0..@shape.columns {
      has_entry(given, row, column) == (any at in 0..@values.size { @is_at(at, row, column) })
        and every at, value in @values {
          if is_integer<V>() and @is_at(at, row, column) {
            value.as_integer() == total_of(given, row, column)
          }
        }
    }
  }
}

// Each stored value is what its own entries come to, if they're added once each in some order. This
// holds for floats too.
pub spec fn Matrix.has_sums_of(self, entries: Entries<V>) -> Bool {
  every line in 0..@offsets.size - 1 {
    every at in @offsets[line]..@offsets[line + 1] {
      is_a_sum(@values[at], entries.cells(@order), line, @indexes[at])
    }
  }
}

// The lists have these sizes, which aren't all the same.
pub spec fn Entries.are_uneven(self, sizes: UnevenLists) -> Bool {
  (sizes.rows, sizes.columns, sizes.values) == (@rows.size, @columns.size, @values.size)
    and not @rows.size == @columns.size == @values.size
}

// The lists are even, and this is the first of their entries that's outside the shape.
pub spec fn Entries.first_outside_is(self, outside: OutOfRange, shape: Shape) -> Bool {
  @rows.size == @columns.size == @values.size
    and 0 <= outside.entry < @rows.size
    and (outside.row, outside.column) == (@rows[outside.entry], @columns[outside.entry])
    and (outside.row >= shape.rows or outside.column >= shape.columns)
    and every i in 0..outside.entry { @rows[i] < shape.rows and @columns[i] < shape.columns }
}

pub spec fn Entries.are_used_up(self) -> Bool { @rows.size == @columns.size == @values.size == 0 }

// These are the given entries, sorted, and the overflow is the first true sum that doesn't fit.
pub spec fn Entries.are_given_back(
  self,
  given: Entries<V>,
  order: Order,
  overflow: Overflow,
) -> Bool {
  @rows.size == @columns.size == @values.size
    and is_permutation(@cells(order), given.cells(order))
    and (if order is :by_row {
      are_in_order(@rows, @columns)
    } else {
      are_in_order(@columns, @rows)
    })
    and if is_integer<V>() { given.first_overflow_is(overflow, order) }
}

// The true sum doesn't fit here, and does everywhere before.
pub spec fn Entries.first_overflow_is(self, overflow: Overflow, order: Order) -> Bool {
  if order is :by_row {
    overflows_first(@cells(order), overflow.row, overflow.column)
  } else {
    overflows_first(@cells(order), overflow.column, overflow.row)
  }
}

spec fn Matrix.value_at(self, line: Int, index: Int) -> V? {
  if @order is :by_row { @get(line, index) } else { @get(index, line) }
}

// This is the matrix `before`, with each of the batch's entries added at its own coordinate.
pub spec fn Matrix.is_sum_of(self, before: Matrix<V>, batch: Entries<V>) -> Bool {
  @has_added(before, batch.cells(@order))
}

spec fn Matrix.has_added(self, before: Matrix<V>, given: [Cell<V>]) -> Bool {
  every line in 0..@offsets.size - 1 {
    every index in 0..1 << 32 {
      is_updated(@value_at(line, index), before.value_at(line, index), given, line, index)
    }
  }
}

// The stored value plus all of the batch's entries doesn't fit here, and does everywhere before.
pub spec fn Matrix.first_overflow_is(self, overflow: Overflow, batch: Entries<V>) -> Bool {
  @overflows_with(batch.cells(@order), overflow)
}

spec fn Matrix.overflows_with(self, given: [Cell<V>], overflow: Overflow) -> Bool {
  (line, index) = if @order is :by_row {
    (overflow.row, overflow.column)
  } else {
    (overflow.column, overflow.row)
  }

  justifies_overflow<V>(@total_with(given, line, index)) and every earlier in 0..line + 1 {
    every other in 0..if earlier < line { 1 << 32 } else { Int(index) } {
      fits<V>(@total_with(given, earlier, other))
    }
  }
}

// The true total of what's stored at a coordinate and what's given for it.
spec fn Matrix.total_with(self, given: [Cell<V>], line: Int, index: Int) -> Int {
  integer_in(@value_at(line, index)) + total_of(given, line, index)
}

// These are the given entries, each as it was, in any order.
pub spec fn Entries.are_reordered(self, given: Entries<V>) -> Bool {
  @rows.size == @columns.size == @values.size
    and is_permutation(@cells(:by_row), given.cells(:by_row))
}

// Every stored entry is inside this shape.
pub spec fn Matrix.is_inside(self, shape: Shape) -> Bool { @is_inside_until(@values.size, shape) }

// This is the first stored entry that's outside the shape.
pub spec fn Matrix.first_outside_is(self, outside: OutOfRange, shape: Shape) -> Bool {
  @is_at(outside.entry, outside.row, outside.column)
    and (outside.row >= shape.rows or outside.column >= shape.columns)
    and @is_inside_until(outside.entry, shape)
}

spec fn Matrix.is_inside_until(self, end: Int, shape: Shape) -> Bool {
  every at, cell in @cells() {
    if at < end { cell.row < shape.rows and cell.column < shape.columns }
  }
}

// The true total of the values that the map sends to one position.
spec fn Refillable.total_at(self, values: [V], at: Int) -> Int {
  refill_totals.total_at(@placement, values, values.size, at)
}
