test "waves remove what one core does" (rows: List<List<Bool>>) {
  var offsets: List<Int> = [0], values = List<Int>()
  for row in rows {
    for is_zero in row {
      values.push(if is_zero { 0 } else { values.size + 1 })
    }

    offsets.push(values.size)
  }

  var expected = (offsets, List.filled_by(values.size, at => u32(at)), values)
  var found = copy expected
  remove_on_one_core(edit expected.0, edit expected.1, edit expected.2)
  remove_in_waves(edit found.0, edit found.1, edit found.2, each(1, 3, 100))
  expect found == expected
}
