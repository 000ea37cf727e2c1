// Compressed rows, borrowed from a matrix or a sorted batch.
import ../specs/ordered_sums { one_more }
import ../specs/pattern { are_offsets }
import ../values/value { Value }

// Row r is at offsets[r]..offsets[r + 1].
pub data Rows<V: Value> { offsets: [Int], columns: [u32], values: [V] }

pub inline fn Rows.row(self, row: Int) -> Row<V> {
  (start, end) = (@offsets[row], @offsets[row + 1])
  Row { columns: @columns[start..end], values: @values[start..end] }
}

// The same row, for claims.
pub spec fn Rows.at(self, row: Int) -> Row<V> {
  (start, end) = (@offsets[row], @offsets[row + 1])
  Row { columns: @columns[start..end], values: @values[start..end] }
}

pub spec fn Rows.agree(self) -> Bool {
  @values.size == @columns.size and are_offsets(@offsets, @columns.size)
}

pub data Row<V: Value> { columns: [u32], values: [V] } where columns.size == values.size

// The value that's stored in a column.
pub spec fn Row.get(self, column: Int) -> V? {
  opaque

  claim (result is none) == every at in 0..@columns.size { @columns[at] != column }
  claim if are_rising(@columns, @columns.size) {
    every at in 0..@columns.size {
      if @columns[at] == column { identical(result, some(@values[at])) }
    }
  }

  @values[try @columns.find_where(other => other == column)]
}

// What `start` comes to, once a column's entries before `end` are added to it in order.
pub spec fn Row.added_to(self, start: V?, end: Int, column: Int) -> V? {
  decreases max(end, 0)
  claim if 0 <= end <= @columns.size {
    if any at in 0..end { @columns[at] == column } {
      result is not none
    } else {
      identical(result, start)
    }
  }

  if not 0 < end <= @columns.size { return start }
  before = @added_to(start, end - 1, column)
  if @columns[end - 1] == column { one_more(before, @values[end - 1]) } else { before }
}

// The true sum of a column's entries before `end`.
pub spec fn Row.total(self, end: Int, column: Int) -> Int {
  decreases max(end, 0)
  claim result == 0 or any at in 0..min(end, @columns.size) { @columns[at] == column }

  if not 0 < end <= @columns.size { return 0 }
  @total(end - 1, column)
    + if @columns[end - 1] == column { @values[end - 1].as_integer() } else { 0 }
}

pub spec fn are_rising(columns: [u32], end: Int) -> Bool {
  end <= columns.size and every later in 0..end {
    every earlier in 0..later { columns[earlier] < columns[later] }
  }
}
