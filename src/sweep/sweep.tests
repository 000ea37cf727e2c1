import random
import ../dealing/layout { Layout }

type Entry = (u32, u32, Int)

// Low rows and columns are far more common, which makes long rows and duplicates.
fn lopsided_cells(size: Size, rows: Dimension, columns: Dimension) -> List<Entry> {
  var rng = random.new(size + rows + columns)
  List.filled_by(
    size,
    at => (u32(rng.below(rows) >> rng.below(6)), u32(rng.below(columns) >> rng.below(6)), at + 1),
  )
}

// The offsets, columns and values of some cells.
fn compressed(cells: [Entry], rows: Dimension) -> (List<Int>, List<u32>, List<Int>) {
  sorted = cells.sorted()
  offsets = List.filled_by(rows + 1, row => sorted.partition_point(cell => cell.0 < row))
  (offsets, sorted.map(cell => cell.1), sorted.map(cell => cell.2))
}

fn combined(cells: [Entry]) -> List<Entry> {
  cells.sorted()
    .chunks_by(cell => (cell.0, cell.1))
    .map(same => (same[0].0, same[0].1, same.sum(cell => cell.2)))
}

fn check_transpose(size: Size, rows: Dimension, columns: Dimension, sizes: Sizes) {
  cells = combined(lopsided_cells(size, rows, columns))
  var lists = compressed(cells, rows)
  plan = Plan { layout: Layout.new(lists.1, columns, rows, sizes.band), sizes }
  lists.0 = transpose_by_blocks(lists.0, edit lists.1, edit lists.2, plan)
  expect lists == compressed(cells.map(((row, column, value)) => (column, row, value)), columns)
}

// A huge value could overflow a sum, so then the duplicates have to be left for the caller.
fn check_assembly(size: Size, rows: Dimension, columns: Dimension, sizes: Sizes, is_huge: Bool) {
  var cells = lopsided_cells(size, rows, columns)
  if is_huge { cells.push((0, 0, Int.max_value())) }

  var keys = cells.map(cell => cell.1), values = cells.map(cell => cell.2), found = List<Entry>()
  var lines = cells.map(cell => cell.0)
  var map = placement.pack_all(lines, keys)
  plan = Plan { layout: Layout.new(lines, rows, columns, sizes.band), sizes }
  sorted = assemble_by_blocks(edit lines, edit keys, edit values, plan, true)
  expect sorted.offsets.size == rows + 1 and sorted.offsets[0] == 0 and sorted.offsets.is_sorted()
  for row in 0..rows {
    for at in sorted.offsets[row]..sorted.offsets[row + 1] {
      found.push((u32(row), keys[at], values[at]))
    }
  }

  if is_huge or size <= sizes.scratch { expect sorted.is_combined == not is_huge }
  expect found.is_sorted_by(cell => (cell.0, cell.1))
  expect found.sorted() == if sorted.is_combined { combined(cells) } else { cells.sorted() }

  expect (sorted.trail is not none) == sorted.is_combined
  (sorted.trail else return).follow(sorted.offsets, edit map)
  expect map.map(at => (found[at].0, found[at].1)) == cells.map(cell => (cell.0, cell.1))
}

fn check_sort(size: Size, rows: Dimension, columns: Dimension, sizes: Sizes) {
  cells = lopsided_cells(size, rows, columns)
  var keys = cells.map(cell => cell.1), values = cells.map(cell => cell.2)
  var lines = cells.map(cell => cell.0)
  plan = Plan { layout: Layout.new(lines, rows, columns, sizes.band), sizes }
  bands.fill_rows(sort_by_blocks(lines, edit keys, edit values, plan), edit lines)

  found = List.filled_by(size, at => (lines[at], keys[at], values[at]))
  expect found.is_sorted_by(cell => (cell.0, cell.1))
  expect found.sorted() == cells.sorted()
}

fn check_both(size: Size, rows: Dimension, columns: Dimension, sizes: Sizes) {
  check_transpose(size, rows, columns, sizes)
  for is_huge in [false, true] { check_assembly(size, rows, columns, sizes, is_huge) }
}

type Few = Int where 1 <= it <= 300

test "any small matrix is assembled and transposed, whatever the sizes" (
  size: Few,
  rows: Few,
  columns: Few,
  band: Few,
  share: Few,
  scratch: Few,
) {
  check_both(size, rows, columns, Sizes { band, share, scratch, block_bits: each(0, 2) })
}

test "many waves, with and without bands that are too large for a lane" {
  sizes = Sizes { band: 30, share: 70, scratch: each(1, 40, 5000), block_bits: 2 }
  check_both(1500, each(1, 37, 257), each(1, 5, 256, 3000), sizes)
}

test "a matrix whose coordinates don't fit in a key" {
  check_both(1500, 70_000, 70_000, Sizes { band: 2000, share: 2000, scratch: 2000, block_bits: 3 })
}

test "sorting keeps every duplicate" (size: Few, rows: Few, columns: Few, band: Few, share: Few) {
  check_sort(size, rows, columns, Sizes { band, share, scratch: each(9, 300), block_bits: 2 })
}
