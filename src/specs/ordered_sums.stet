// What it means to add up a coordinate's entries, for values whose sum depends on their order.
// Assembly and batches both use it, for what they claim of floats.

part ordered_sums_proof

import ../values/value { Value, added }
import ./cells as entry_cells { Cell }

spec data Reordered<V: Value> { cells: List<Cell<V>> }

// The values at one coordinate, added to zero in the order that they're listed.
pub spec fn sum_in_order<V: Value>(cells: [Cell<V>], row: Int, column: Int) -> V {
  last = cells.last() else return V.zero
  before = sum_in_order(cells[..cells.size - 1], row, column)
  if last.row == row and last.column == column { added(before, last.value) } else { before }
}

// Adding each of a coordinate's values once, in some order, gives just this sum.
pub spec fn is_a_sum<V: Value>(sum: V, given: [Cell<V>], row: Int, column: Int) -> Bool {
  opaque

  any reordered: Reordered<V> {
    is_permutation(reordered.cells, given)
      and identical(sum, sum_in_order(reordered.cells, row, column))
  }
}

// The first value at a coordinate is taken as it is.
pub spec fn one_more<V: Value>(sum: V?, value: V) -> V {
  if sum is some(so_far) { added(so_far, value) } else { value }
}

// What a coordinate that held `start` comes to, if its values are added in the order that they're
// listed.
pub spec fn sum_onto<V: Value>(start: V?, cells: [Cell<V>], row: Int, column: Int) -> V? {
  // A lone value at a new coordinate keeps its bits.
  spec count = cells.count(cell => cell.row == row and cell.column == column)
  claim if count == 0 { identical(result, start) }
  claim if count == 1 and start is none {
    every cell in cells {
      if cell.row == row and cell.column == column { identical(result, some(cell.value)) }
    }
  }

  last = cells.last() else return start
  before = sum_onto(start, cells[..cells.size - 1], row, column)
  if last.row == row and last.column == column { one_more(before, last.value) } else { before }
}

// Adding each of a coordinate's values to `start` once, in some order, gives just this sum.
pub spec fn is_a_sum_onto<V: Value>(
  sum: V?,
  start: V?,
  given: [Cell<V>],
  row: Int,
  column: Int,
) -> Bool {
  opaque

  any reordered: Reordered<V> {
    is_permutation(reordered.cells, given)
      and identical(sum, sum_onto(start, reordered.cells, row, column))
  }
}

pub spec fn integer_in<V: Value>(stored: V?) -> Int {
  if stored is some(value) { value.as_integer() } else { 0 }
}
