type Column = u32 where it < 4
data Entry { column: Column, value: i8 }
data Lists { offsets: List<Int> = [0], columns: List<u32> = [], values: List<i8> = [] }

fn compressed(rows: [List<Entry>], keeps_duplicates: Bool) -> Lists {
  var lists = Lists {}
  for row in rows {
    var sorted = row.sorted_by(entry => entry.column)
    if not keeps_duplicates { sorted.dedup_by(entry => entry.column) }
    lists.columns.extend(sorted.map(entry => u32(entry.column)))
    lists.values.extend(sorted.map(entry => entry.value))
    lists.offsets.push(lists.values.size)
  }

  lists
}

fn Lists.rows(self) -> Rows<i8> {
  Rows { offsets: @offsets, columns: @columns, values: @values }
}

test "many jobs do what one does" (rows: List<(List<Entry>, List<Entry>)>) {
  var expected = compressed(rows.map(row => row.0), keeps_duplicates: false)
  var found = copy expected
  (batch, share) = (compressed(rows.map(row => row.1), keeps_duplicates: true), each(1, 3))
  expect find_overflow(found.rows(), batch.rows(), share)
    == find_overflow(expected.rows(), batch.rows())

  add(edit expected.offsets, edit expected.columns, edit expected.values, batch.rows())
  add(edit found.offsets, edit found.columns, edit found.values, batch.rows(), share)
  expect found == expected
}
