// A plain version of the package, written from the spec, and the inputs to compare them on.
import random
import sparse { Entries, Matrix, Order, Shape, Value }

pub type Cell<V> = (u32, u32, V)

pub const two_by_two = Shape { rows: 2, columns: 2 }

// With so few coordinates, generated entries often collide, and sums of i8s often overflow.
pub const small = Shape { rows: 3, columns: 5 }
pub type SmallRow = u32 where it < 3
pub type SmallColumn = u32 where it < 5
pub data SmallEntry { row: SmallRow, column: SmallColumn, value: i8 }

pub fn small_cells(entries: [SmallEntry]) -> List<Cell<i8>> {
  entries.map(entry => (u32(entry.row), u32(entry.column), entry.value))
}

// The values are small, so that some sums cancel.
pub fn random_cells(shape: Shape, size: Size) -> List<Cell<i8>> {
  var rng = random.new(shape.rows + size)
  List.filled_by(
    size,
    _ => (u32(rng.below(shape.rows)), u32(rng.below(shape.columns)), i8(rng.below(9) - 4)),
  )
}

// The true sum at each coordinate, by row and then by column.
pub fn sums(cells: [Cell<i8>]) -> List<Cell<Int>> {
  var totals = Map<(u32, u32), Int>()
  for (row, column, value) in cells { totals.get_or_insert((row, column), 0) += value }
  totals.map((coordinate, total) => (coordinate.0, coordinate.1, total)).sorted()
}

pub fn transposed(totals: [Cell<Int>]) -> List<Cell<Int>> {
  totals.map(((row, column, total)) => (column, row, total)).sorted()
}

pub fn in_order(totals: [Cell<Int>], order: Order) -> List<Cell<Int>> {
  totals.sorted_by(((row, column, _)) => if order is :by_row {
    (row, column)
  } else {
    (column, row)
  })
}

pub fn first_overflow(totals: [Cell<Int>], order: Order) -> sparse.Overflow? {
  (row, column, _) = try in_order(totals, order).first_where(cell => not -128 <= cell.2 <= 127)
  sparse.Overflow { row, column }
}

pub fn first_outside<V: Value>(cells: [Cell<V>], shape: Shape) -> sparse.OutOfRange? {
  entry = try cells.find_where(((row, column, _)) => row >= shape.rows or column >= shape.columns)
  sparse.OutOfRange { entry, row: cells[entry].0, column: cells[entry].1 }
}

pub fn entries_of<V: Value>(cells: [Cell<V>]) -> Entries<V> {
  var entries = Entries<V> {}
  for (row, column, value) in cells { entries.add(row, column, value) }
  entries
}

// Two entries at row 1 and column 2.
pub fn duplicates<V: Value>(first: V, second: V) -> Entries<V> {
  Entries { rows: [1, 1], columns: [2, 2], values: [first, second] }
}

pub fn cells_of<V: Value>(entries: Entries<V>) -> List<Cell<V>> {
  List.filled_by(entries.rows.size, i => (entries.rows[i], entries.columns[i], entries.values[i]))
}

pub fn assembled<V: Value>(cells: [Cell<V>], shape: Shape, order: Order = :by_row) -> Matrix<V> {
  var entries = entries_of(cells)
  sparse.assemble(edit entries, shape, order)
}

pub fn two_by_three(order: Order) -> Matrix<Int> {
  assembled<Int>([(0, 0, 3), (0, 1, 7), (1, 2, 5)], Shape { rows: 2, columns: 3 }, order)
}

// Compares the matrix's own lists with the ones that the sums call for.
pub fn expect_matrix(matrix: Matrix<i8>, shape: Shape, order: Order, totals: [Cell<Int>]) {
  stored = if order is :by_row { copy totals } else { transposed(totals) }
  line_count = if order is :by_row { shape.rows } else { shape.columns }
  offsets = List.filled_by(line_count + 1, line => stored.partition_point(cell => cell.0 < line))

  expect matrix.shape == shape and matrix.order == order
  expect matrix.offsets == offsets
  expect matrix.indexes == stored.map(cell => cell.1)
  expect matrix.values.map(Int) == stored.map(cell => cell.2)
}

// After an Overflow, the entries are those that were given, sorted in the matrix's order.
pub fn expect_given_back(entries: Entries<i8>, given: [Cell<i8>], order: Order) {
  expect entries.rows.size == entries.columns.size == entries.values.size
  cells = cells_of(entries)
  expect cells.sorted() == given.sorted()

  widened = cells.map(((row, column, value)) => (row, column, Int(value)))
  expect widened == in_order(widened, order)
}
