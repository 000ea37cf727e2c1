// Compares the package with a plain version, on matrices that are large enough to be shared among
// cores. It's a script because `stet test` runs parallel loops in order.
import random
import sparse { Entries, Matrix, Order, Overflow, Shape }
import ./support/checks { CheckFailed, require_that }

type Pattern = uniform | lopsided | banded | blocks | one_long_row | six_long_rows
type Cell = (u32, u32, Int)

fn generate(edit rng: random.Rng, pattern: Pattern, shape: Shape, size: Size) -> Entries<Int> {
  var entries = Entries<Int> {}, row = 0
  for i in 0..size {
    row = match pattern {
      :uniform => rng.below(shape.rows)
      :lopsided => rng.below(shape.rows) >> rng.below(12)
      :banded => (i * shape.rows / size + rng.below(9)) % shape.rows
      :blocks => if i % 8 == 0 { rng.below(shape.rows) } else { row }
      :one_long_row => if i % 2 == 0 { shape.rows / 2 } else { rng.below(shape.rows) }
      :six_long_rows => if i % 8 < 6 { i % 8 * shape.rows / 6 } else { rng.below(shape.rows) }
    }

    entries.add(u32(row), u32(rng.below(shape.columns) >> rng.below(4)), rng.below(9) - 4)
  }

  entries
}

fn sorted(take cells: List<Cell>, order: Order) -> List<Cell> {
  cells.sort_by_int(((row, column, _)) => {
    if order is :by_row { (Int(row) << 32) + column } else { (Int(column) << 32) + row }
  })

  cells
}

fn loose_cells(entries: Entries<Int>) -> List<Cell> {
  List.filled_by(entries.rows.size, i => (entries.rows[i], entries.columns[i], entries.values[i]))
}

fn plain_sums(entries: Entries<Int>, order: Order) -> List<Cell> {
  var sums = List<Cell>()
  for cell in sorted(loose_cells(entries), order) {
    if edit sums.last() is some(last) and last.0 == cell.0 and last.1 == cell.1 {
      last.2 = last.2 +% cell.2
    } else {
      sums.push(cell)
    }
  }

  sums
}

fn cells_of(matrix: Matrix<Int>) -> List<Cell> {
  var cells = List<Cell>()
  matrix.each((row, column, value) => cells.push((row, column, value)))
  require_that(matrix.values.size == matrix.indexes.size == cells.size, "the lists' sizes")
  cells
}

fn check_reshaping(take entries: Entries<Int>, shape: Shape, order: Order) {
  var expected = plain_sums(entries, order), matrix = sparse.assemble(edit entries, shape, order)
  require_that(cells_of(matrix) == expected, "assembling")

  matrix.remove_zeros()
  expected.retain(cell => cell.2 != 0)
  require_that(cells_of(matrix) == expected, "removing zeros")

  matrix.transpose()
  mirrored = expected.map(((row, column, value)) => (column, row, value))
  require_that(cells_of(matrix) == sorted(mirrored, order), "transposing")

  matrix.switch_order(if order is :by_row { :by_column } else { :by_row })
  require_that(cells_of(matrix) == mirrored, "switching order")
}

fn check_refill(original: Entries<Int>, shape: Shape, order: Order) {
  var entries = Entries { ..original, values: original.values.reversed() }
  var refillable = sparse.assemble_refillable(edit entries, shape, order)
  refillable.refill(original.values)
  cells = cells_of(refillable.matrix)
  require_that(cells == plain_sums(original, order), "refilling")
  for i, at in refillable.placement {
    require_that(cells[at].0 == original.rows[i] and cells[at].1 == original.columns[i], "the map")
  }
}

fn check_overflow(take entries: Entries<Int>, shape: Shape, order: Order) {
  (row, column) = (u32(shape.rows - 1), u32(shape.columns - 1))
  for _ in 0..2 { entries.add(row, column, Int.max_value()) }

  (size, expected) = (entries.rows.size, plain_sums(entries, order))
  check_overflow_with_map(entries, shape, order, Overflow { row, column })
  _ = sparse.assemble(edit entries, shape, order) catch Overflow(overflow) {
    require_that(overflow == Overflow { row, column }, "the overflow's coordinate")
    require_that(
      entries.rows.size == size and plain_sums(entries, order) == expected,
      "the entries",
    )
    given_back = loose_cells(entries)
    require_that(given_back == sorted(given_back, order), "the entries' order")
    return
  }

  fail CheckFailed { what: "reporting an overflow" }
}

fn check_overflow_with_map(given: Entries<Int>, shape: Shape, order: Order, expected: Overflow) {
  var entries = copy given
  _ = sparse.assemble_refillable(edit entries, shape, order) catch Overflow(overflow) {
    return require_that(overflow == expected and entries == given, "overflowing with a map")
  }

  fail CheckFailed { what: "reporting an overflow with a map" }
}

fn add_cells(edit entries: Entries<Int>, cells: [Cell]) {
  for (row, column, value) in cells { entries.add(row, column, value) }
}

// Adds a quarter of the entries, then one, and then the rest, which are refused at first.
fn check_batches(take entries: Entries<Int>, shape: Shape, order: Order) {
  (cells, quarter) = (loose_cells(entries), entries.rows.size / 4)
  var batch = Entries<Int> {}
  var matrix = sparse.assemble(edit batch, shape, order)
  for (start, end) in [(0, quarter), (quarter, quarter + 1)] {
    add_cells(edit batch, cells[start..end])
    matrix.add_batch(edit batch)
  }

  // Sums overflow in the middle and at the end, which different cores are likely to find.
  middle = Overflow { row: u32(shape.rows / 2), column: u32(shape.columns / 2) }
  last = Overflow { row: u32(shape.rows - 1), column: u32(shape.columns - 1) }
  huge = [last, middle, last, middle].map(at => (at.row, at.column, Int.max_value()))
  add_cells(edit batch, cells[quarter + 1..] + huge)

  (before, size) = (copy matrix, batch.rows.size)
  var reported: Overflow? = none
  matrix.add_batch(edit batch) catch Overflow(overflow) { reported = overflow }
  require_that(reported == middle, "reporting a batch's first overflow")
  require_that(matrix == before and batch.rows.size == size, "refusing a batch")

  // Canceling the huge values leaves their coordinates stored.
  for (row, column, value) in huge {
    batch.add(row, column, -value)
    entries.add(row, column, 0)
  }

  matrix.add_batch(edit batch)
  require_that(cells_of(matrix) == plain_sums(entries, order), "adding batches")
}

// The claims say nothing about a call that panics, so these look for a guard that can fail.
type Oddity = one_coordinate | last_row | rising | falling | two_corners | powers_of_two

fn odd_entries(oddity: Oddity, shape: Shape, size: Size) -> Entries<Int> {
  var entries = Entries<Int> {}
  (last_row, last_column) = (shape.rows - 1, shape.columns - 1)
  for i in 0..size {
    (row, column) = match oddity {
      :one_coordinate => (last_row / 2, last_column)
      :last_row => (last_row, i * 7919 % shape.columns)
      :rising => (i * shape.rows / size, i * shape.columns / size)
      :falling => (last_row - i * shape.rows / size, last_column - i % shape.columns)
      :two_corners => (i % 2 * last_row, i % 2 * last_column)
      :powers_of_two => (last_row >> (i % 19), last_column >> (i % 33))
    }

    entries.add(u32(row), u32(column), i % 3 - 1)
  }

  entries
}

fn check_oddity(oddity: Oddity) {
  // These are on each side of where blocks begin, and of where a band outgrows a lane.
  for size in [65_535, 65_536, 262_144, 262_145] {
    for (rows, columns) in [(1, 1), (3, 70_000), (65_537, 65_537), (50, 1 << 32)] {
      shape = Shape { rows, columns }
      Console.print("{oddity} {shape} {size}")
      entries = odd_entries(oddity, shape, size)
      if columns < 1 << 32 { check_reshaping(entries, shape, :by_row) }
      check_refill(entries, shape, :by_row)
      check_overflow(entries, shape, :by_row)
      check_batches(entries, shape, :by_row)
    }
  }
}

// These draw the shape, the size and the spreads, to reach mixes that nobody thought of.
type Spread = even | low | high | rising | few | runs | cycle | near_powers | nearly_all_first

fn draw_indexes(edit rng: random.Rng, limit: Size, size: Size) -> List<u32> {
  var indexes = List<u32>(), index = 0
  (spread, scale) = (Spread.all[rng.below(Spread.all.size)], 1 + rng.below(100))
  for i in 0..size {
    index = match spread {
      :even => rng.below(limit)
      :low => rng.below(limit) >> rng.below(1 + scale % 32)
      :high => limit - 1 - (rng.below(limit) >> rng.below(1 + scale % 32))
      :rising => i * limit / size
      :few => rng.below(scale) * 2_654_435_761 % limit
      :runs => if rng.below(scale) == 0 { rng.below(limit) } else { index }
      :cycle => i / scale % limit
      :near_powers => ((1 << rng.below(33)) - rng.below(2)) % limit
      :nearly_all_first => if rng.below(20_000) == 0 { rng.below(limit) } else { 0 }
    }

    indexes.push(u32(index))
  }

  indexes
}

// Half of these are within one of a power of two, where the thresholds are.
fn draw_count(edit rng: random.Rng, least_bits: Int, most_bits: Int) -> Size {
  power = 1 << (least_bits + rng.below(most_bits - least_bits + 1))
  extra = if rng.below(2) == 0 { rng.below(3) - 1 } else { rng.below(power) }
  (power + extra).clamp(1, 1 << 32)
}

fn check_drawn(seed: Int) {
  var rng = random.new(seed), entries = Entries<Int> {}
  shape = Shape { rows: draw_count(edit rng, 0, 20), columns: draw_count(edit rng, 0, 32) }
  for _ in 0..1 + rng.below(3) {
    size = draw_count(edit rng, 14, 18)
    entries.rows.extend(draw_indexes(edit rng, shape.rows, size))
    entries.columns.extend(draw_indexes(edit rng, shape.columns, size))
    for _ in 0..size { entries.values.push(rng.below(3) - 1) }
  }

  Console.print("seed {seed}: {shape} {entries.rows.size}")

  // A wider matrix's transpose would be nearly all offsets.
  if shape.columns < 1 << 22 { check_reshaping(entries, shape, :by_row) }
  check_refill(entries, shape, :by_row)
  check_overflow(entries, shape, :by_row)
  check_batches(entries, shape, :by_row)
}

fn main() {
  for oddity in Oddity.all { check_oddity(oddity) }
  for seed in 0..100 { check_drawn(seed) }

  var rng = random.new(1)
  for pattern in Pattern.all {
    for order in Order.all {
      for side in [300, 40_000, 900_000] {
        shape = Shape { rows: side - rng.below(side / 2), columns: side - rng.below(side / 2) }
        size = side + 70_000 + rng.below(600_000)
        Console.print("{pattern} {order} {shape} {size}")
        entries = generate(edit rng, pattern, shape, size)
        check_reshaping(entries, shape, order)
        check_refill(entries, shape, order)
        check_overflow(entries, shape, order)
        check_batches(entries, shape, order)
      }
    }
  }
}
