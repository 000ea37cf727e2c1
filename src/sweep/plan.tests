test "the buffers and tables are bounded by the dimensions, however many entries there are" {
  (entries, bands) = (1 << each(0..56), each(1, 30, 1000))
  bits = affordable_bits(256, entries, bands, 1000) else return
  expect ((lane_count * bands) << bits) + (entries >> bits) <= 4_004_000
}

// Refusing every matrix would keep to the limits too, but would be several times slower.
test affordable_bits {
  331, 64_000_000, 2013, 1_030_301       => 8
  390, 256_000_000, 3000, 3000           => 7
  390, 1_000_000_000, 16_000, 16_000_000 => 8
  5, 70_000, 140, 1_000_000              => 3
  390, 1_000_000_000, 3000, 3000         => none
}

test "blocks are used for many entries, unless there would be too many bands" {
  rows = List.filled_by(min_entries, i => u32(i % 1000))
  expect Plan.choose(rows, 1000, 1000) is not none
  expect Plan.choose(rows[1..], 1000, 1000) is none
  expect Plan.choose(rows, 1000, 1 << 32) is none
}
