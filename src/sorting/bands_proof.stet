// The lemmas that take a chase's bands to sorted rows.

part of bands

// The bands before `done` are sorted by key. Each band still has the entries that it was given.
spec fn are_sorted_up_to<V: Plain>(
  done: Int,
  starts: [Int],
  keys: [u32],
  values: [V],
  given: [Cell<V>],
) -> Bool {
  done < starts.size
    and is_permutation(stored(starts, keys, values), given)
    and every band in 0..done { never_falls(keys, starts[band], starts[band + 1]) }
}

// Reordering one band's entries only reorders the whole.
proof fn band_is_reordered<V: Plain>(
  starts: [Int],
  band: Int,
  keys: [u32],
  values: [V],
  old_keys: [u32],
  old_values: [V],
) {
  require keys.size == values.size == old_keys.size == old_values.size,
    are_offsets(starts, keys.size),
    0 <= band < starts.size - 1

  spec (start, end) = (starts[band], starts[band + 1])

  require is_permutation(
    keyed(keys[start..end], values[start..end]),
    keyed(old_keys[start..end], old_values[start..end]),
  )
  require every at in 0..keys.size {
    start <= at < end or (keys[at] == old_keys[at] and identical(values[at], old_values[at]))
  }

  claim is_permutation(stored(starts, keys, values), stored(starts, old_keys, old_values))

  (now, before) = (stored(starts, keys, values), stored(starts, old_keys, old_values))
  (part, old_part) = (
    keyed(keys[start..end], values[start..end]),
    keyed(old_keys[start..end], old_values[start..end]),
  )
  prove every at in start..end { row_at(starts, at) == band }
  permutation_map(part, old_part, cell => Cell { ..cell, row: band })
  prove identical(
    now,
    before[..start] + part.map(cell => Cell { ..cell, row: band }) + before[end..],
  )
  prove identical(
    before,
    before[..start] + old_part.map(cell => Cell { ..cell, row: band }) + before[end..],
  )
}

// Entries that were chased into ranges of keys, each of which was then sorted, are sorted.
proof fn ranges_join<V: Plain>(
  router: ByKey,
  starts: [Int],
  keys: [u32],
  values: [V],
  old_keys: [u32],
  old_values: [V],
) {
  require keys.size == values.size == old_keys.size == old_values.size,
    are_offsets(starts, keys.size)
  require are_sorted_up_to(
    starts.size - 1,
    starts,
    keys,
    values,
    routed(router, old_keys, old_values),
  )
  claim is_permutation(keyed(keys, values), keyed(old_keys, old_values)),
    never_falls(keys, 0, keys.size)

  (now, before) = (stored(starts, keys, values), routed(router, old_keys, old_values))
  permutation_map(now, before, cell => Cell { ..cell, row: 0 })
  prove identical(now.map(cell => Cell { ..cell, row: 0 }), keyed(keys, values))
  prove identical(before.map(cell => Cell { ..cell, row: 0 }), keyed(old_keys, old_values))
  permutation_all(now, before, cell => cell.row == router.part_of(cell.column))
  prove every at, key in keys {
    now[at].row == router.part_of(key) and row_at(starts, at) == router.part_of(key)
  }

  prove every later in 0..keys.size {
    every earlier in 0..later { keys[earlier] <= keys[later] }
  } by {
    prove row_at(starts, earlier) <= row_at(starts, later)
    prove if router.part_of(keys[earlier]) < router.part_of(keys[later]) {
      keys[earlier] < keys[later]
    }
  }
}

// Putting each entry in a place of its own only reorders them.
proof fn placing_reorders<V: Plain>(
  places: [u32],
  keys: [u32],
  values: [V],
  old_keys: [u32],
  old_values: [V],
) {
  require places.size == keys.size == values.size == old_keys.size == old_values.size,
    are_places(places)
  require every i, place in places {
    keys[place] == old_keys[i] and identical(values[place], old_values[i])
  }

  claim is_permutation(keyed(keys, values), keyed(old_keys, old_values))

  came_from(keyed(old_keys, old_values), keyed(keys, values), places.map(place => Int(place)))
}

spec fn stands_for<V: Plain>(packing: Packing, packed: Cell<V>, given: Cell<V>) -> Bool {
  packing.is_key(packed.column) and identical(packing.unpack(packed), given)
}

spec fn rows_of(packing: Packing, starts: [Int], keys: [u32]) -> [Int] {
  range_list(0, keys.size)
    .map(at => (row_at(starts, at) << packing.row_bits) + (Int(keys[at]) >> packing.column_bits))
}

// Of the entries before `end`, each row's last has been marked as its end. The other marks are 0.
spec fn are_marks(marks: [Int], rows: [Int], end: Int) -> Bool {
  end <= rows.size
    and (every at in 0..end { 0 <= rows[at] < marks.size - 1 and marks[rows[at] + 1] > at })
    and every row, mark in marks { mark == 0 or (0 < mark <= end and rows[mark - 1] == row - 1) }
}

proof fn band_is_marked(
  packing: Packing,
  starts: [Int],
  band: Int,
  marks: [Int],
  old_marks: [Int],
  keys: [u32],
  old_keys: [u32],
) {
  require are_offsets(starts, keys.size), 0 <= band < starts.size - 1, old_keys.size == keys.size

  spec (start, end, first) = (starts[band], starts[band + 1], (band << packing.row_bits) + 1)

  require first <= marks.size == old_marks.size,
    every row in 0..first { marks[row] == old_marks[row] }
  require packing.has_marked(marks[first..], old_marks[first..], keys[start..end], start, 0)
  require are_marks(old_marks, rows_of(packing, starts, old_keys), start),
    every at in 0..start { keys[at] == old_keys[at] }

  claim are_marks(marks, rows_of(packing, starts, keys), end)

  rows = rows_of(packing, starts, keys)
  prove every at in 0..start { rows[at] == rows_of(packing, starts, old_keys)[at] }
  prove every at in start..end {
    row_at(starts, at) == band
      and rows[at] == first - 1 + packing.row_in_band(keys[start..end][at - start])
  }

  prove every row in first..marks.size {
    marks[first..][row - first] == marks[row]
      and (marks[row] == old_marks[row]
        or (start < marks[row] <= end and rows[marks[row] - 1] == row - 1))
  }
}

proof fn marks_make_offsets(offsets: [Int], marks: [Int], rows: [Int]) {
  require marks.size > 0,
    are_marks(marks, rows, rows.size),
    are_running_maximums(offsets, marks, offsets.size)
  require every later in 0..rows.size {
    every earlier in 0..later { rows[earlier] <= rows[later] }
  }

  claim are_offsets(offsets, rows.size), every at, row in rows { row_at(offsets, at) == row }

  prove every row, offset in offsets {
    offset == 0 or (0 < offset <= rows.size and rows[offset - 1] < row)
  }

  prove every at, row in rows { offsets[row] <= at < offsets[row + 1] }
  prove rows.size == 0 or offsets[rows[rows.size - 1] + 1] == rows.size
  prove are_offsets(offsets, rows.size)
}

proof fn bands_make_rows<V: Plain>(
  packing: Packing,
  starts: [Int],
  offsets: [Int],
  marks: [Int],
  columns: [u32],
  keys: [u32],
  values: [V],
  packed: [Cell<V>],
  given: [Cell<V>],
) {
  require columns.size == keys.size == values.size, are_offsets(starts, keys.size)
  require are_sorted_up_to(starts.size - 1, starts, keys, values, packed)
  require given.size == packed.size,
    every at, cell in packed { stands_for(packing, cell, given[at]) }
  require every at, key in keys { columns[at] == packing.column(key) }
  require marks.size > 0,
    are_marks(marks, rows_of(packing, starts, keys), keys.size),
    are_running_maximums(offsets, marks, offsets.size)
  claim are_sorted(offsets, columns), is_permutation(stored(offsets, columns, values), given)

  (rows, cells) = (rows_of(packing, starts, keys), stored(starts, keys, values))
  permutation_all(cells, packed, cell => packing.is_key(cell.column))
  prove every at, key in keys { packing.is_key(cells[at].column) and packing.is_key(key) }
  prove every later in 0..rows.size {
    every earlier in 0..later {
      rows[earlier] < rows[later]
        or (rows[earlier] == rows[later] and columns[earlier] <= columns[later])
    }
  } by {
    keys_keep_order(
      packing,
      row_at(starts, earlier),
      keys[earlier],
      row_at(starts, later),
      keys[later],
    )
  }

  marks_make_offsets(offsets, marks, rows)
  prove every row in 0..offsets.size - 1 {
    every at in offsets[row]..offsets[row + 1] { row_at(offsets, at) == row and rows[at] == row }
  }

  permutation_map(cells, packed, cell => packing.unpack(cell))
  prove identical(packed.map(cell => packing.unpack(cell)), given)
  prove identical(cells.map(cell => packing.unpack(cell)), stored(offsets, columns, values))
}

proof fn keys_keep_order(packing: Packing, band: Int, key: u32, later_band: Int, later_key: u32) {
  require packing.is_key(key), band < later_band or (band == later_band and key <= later_key)

  spec row = (band << packing.row_bits) + (Int(key) >> packing.column_bits)
  spec later_row = (later_band << packing.row_bits) + (Int(later_key) >> packing.column_bits)
  claim row < later_row or (row == later_row and packing.column(key) <= packing.column(later_key))
}
