test passes {
  [0, 2, 2, 3], [1, 4, 0], 3, 5 => true
  [0], [], 0, 0                 => true
  [0, 2, 2, 3], [1, 1, 0], 3, 5 => false
  [0, 2, 2, 3], [4, 1, 0], 3, 5 => false
  [0, 2, 2, 3], [1, 5, 0], 3, 5 => false
  [0, 2, 1, 3], [1, 2, 3], 3, 5 => false
  [1, 2, 2, 3], [1, 4, 0], 3, 5 => false
  [0, 2, 2, 2], [1, 4, 0], 3, 5 => false
  [0, 2, 3], [1, 4, 0], 3, 5    => false
}

test "a repeated column is found wherever it is in a large matrix" {
  rows = min_shared / 2
  offsets = List.filled_by(rows + 1, row => 2 * row)
  var columns = List.filled_by(2 * rows, at => u32(at % 2))
  expect passes(offsets, columns, rows, 2)
  columns[2 * each(0, job_start(1, rows) - 1, job_start(1, rows), rows - 1)] = 1
  expect not passes(offsets, columns, rows, 2)
}
