import random

test "each row is in the band that it's sent to" {
  (row_count, column_count) = (each(1, 37, 256, 5000), each(1, 1 << 28, 1 << 32))
  var rng = random.new(row_count)
  rows = List.filled_by(2000, _ => u32(rng.below(row_count) >> rng.below(8)))
  layout = Layout.new(rows, row_count, column_count, each(1, 50, 5000))
  expect layout.first_rows[0] == 0 and layout.first_rows.last() == row_count

  var bands = List.filled_by(row_count, row => u32(row))
  layout.find_bands(edit bands)
  for row, band in bands {
    expect layout.first_rows[band] <= row < layout.first_rows[band + 1]
  }
}

test "entries that crowd into a few rows still get small bands" {
  var rows = List.filled_by(10_000, i => u32(i % 100))
  layout = Layout.new(rows, 10_000, 10_000, 200)
  layout.find_bands(edit rows)
  expect rows.group_by(band => band).all((_, entries) => entries.size <= 400)
}
