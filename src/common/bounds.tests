test "one index that's too large is found wherever it is" {
  var indexes = List.filled(min_shared + 1, u32(6))
  expect are_below(indexes, 7) and are_below(indexes[1..], 7)
  boundary = job_start(1, indexes.size)
  indexes[each(0, boundary - 1, boundary, min_shared)] = 7
  expect not are_below(indexes, 7)
}

expect are_below([], 0) and not are_below([0], 0)
