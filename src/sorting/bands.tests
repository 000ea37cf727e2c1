import random

// Half of the indexes come from a few at each end, which makes long rows and duplicates.
fn lopsided_indexes(edit rng: random.Rng, size: Size, count: Dimension) -> List<u32> {
  List.filled_by(size, _ => match rng.below(4) {
    0 => u32(rng.below(min(count, 3)))
    1 => u32(count - 1)
    else => u32(rng.below(count))
  })
}

// Each value is the position of its entry in `rows` and `columns`.
fn check_sorted(rows: [u32], columns: [u32], offsets: [Int], keys: [u32], values: [Int]) {
  expect values.sorted() == List.filled_by(rows.size, at => at)
  expect values.map(at => (rows[at], columns[at])).is_sorted()
  expect keys == values.map(at => columns[at])
  expect offsets[0] == 0 and offsets.last() == rows.size and offsets.is_sorted()
  for at, source in values {
    expect offsets[rows[source]] <= at < offsets[Int(rows[source]) + 1]
  }
}

test "entries are sorted whatever the shape, and however little scratch space there is" {
  row_count = each(1, 2, 37, 256, 257, 70_000)
  column_count = each(1, 5, 1 << 16, (1 << 30) + 1, 1 << 32)
  scratch_size = each(1, 40, default_scratch_size)
  var rng = random.new(row_count + column_count)
  rows = lopsided_indexes(edit rng, 600, row_count)
  columns = lopsided_indexes(edit rng, 600, column_count)

  var keys = copy columns, values = List.filled_by(600, at => at)
  offsets = sort_entries(rows, edit keys, edit values, row_count, column_count, scratch_size)
  expect offsets.size == row_count + 1
  check_sorted(rows, columns, offsets, keys, values)
}

test "transposing sorts by column and then by row" {
  row_count = each(1, 37, 257, 200_000)
  column_count = each(1, 5, 256, 200_000)
  var rng = random.new(row_count + column_count)
  rows = lopsided_indexes(edit rng, 600, row_count)
  columns = lopsided_indexes(edit rng, 600, column_count)

  var keys = copy columns, values = List.filled_by(600, at => at)
  by_row = sort_entries(rows, edit keys, edit values, row_count, column_count)
  offsets =
    transpose(by_row, edit keys, edit values, column_count, each(1, 40, default_scratch_size))
  expect offsets.size == column_count + 1
  check_sorted(columns, rows, offsets, keys, values)
}
