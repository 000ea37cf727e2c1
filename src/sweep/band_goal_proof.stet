// The lemmas that show that one band's rows have met their goal.

part of band_goal

proof fn rows_follow_on<V: Value>(
  rows: Finished<V>,
  blocks: Blocks<V>,
  band: Int,
  keys: [u32],
  values: [V],
) {
  require has_band(rows, blocks, band, keys, values)

  spec (first, end) = (blocks.layout.first_rows[band], blocks.layout.first_rows[band + 1])
  claim rows.start(end) == rows.start(first) + keys.size,
    every row in first..end { rows.start(row) <= rows.start(row + 1) }

  prove keys.size == 0 or blocks.layout.row_of(band, keys[keys.size - 1]) < end
  prove every row in first..end {
    rows.start(row) == rows.start(first)
      or blocks.layout.row_of(band, keys[rows.start(row) - rows.start(first) - 1]) < row
  }
}

// A row's entries are all in its own band.
proof fn row_is_in_band<V: Value>(task: Task, blocks: Blocks<V>, band: Int, row: Int) {
  require are_well_routed(blocks), 0 <= band < blocks.layout.first_rows.size - 1
  require blocks.layout.first_rows[band] <= row < blocks.layout.first_rows[band + 1]
  claim 0 <= blocks.start_of(band) <= blocks.start_of(band + 1) <= Goal.of(task, blocks).given.size
  claim every at, cell in Goal.of(task, blocks).given {
    cell.row != row or blocks.start_of(band) <= at < blocks.start_of(band + 1)
  }
}

proof fn stretch_is_one_row<V: Value>(cells: [Cell<V>], row: Int, start: Int, end: Int) {
  require 0 <= start <= end <= cells.size, every at in start..end { cells[at].row == row }
  claim identical(cells[start..end].filter(cell => cell.row == row), cells[start..end])
}

pub proof fn placing_reorders<V: Value>(
  places: [u32],
  band: Int,
  keys: [u32],
  values: [V],
  cells: [Cell<V>],
) {
  require places.size == keys.size == values.size == cells.size, are_places(places)
  require every i, place in places {
    identical(cells[i], Cell { row: band, column: keys[place], value: values[place] })
  }

  claim is_permutation(in_row(band, keys, values), cells)

  came_from(cells, in_row(band, keys, values), places.map(place => Int(place)))
}

pub proof fn band_is_sorted<V: Value>(
  task: Task,
  rows: Finished<V>,
  blocks: Blocks<V>,
  band: Int,
  keys: [u32],
  values: [V],
) {
  require has_band(rows, blocks, band, keys, values), are_well_routed(blocks)
  require is_permutation(in_row(band, keys, values), cells_of(blocks, band)),
    task is not :combine,
    never_falls(keys, 0, keys.size)

  spec (goal, first, end) =
    (Goal.of(task, blocks), blocks.layout.first_rows[band], blocks.layout.first_rows[band + 1])
  claim goal.is_met(rows, first, end), rows.start(end) == rows.start(first) + keys.size

  (layout, start) = (blocks.layout, rows.start(first))
  sorted = in_row(band, keys, values).map(cell => layout.unpack(cell))
  own = goal.given[blocks.start_of(band)..blocks.start_of(band + 1)]
  rows_follow_on(rows, blocks, band, keys, values)
  permutation_map(in_row(band, keys, values), cells_of(blocks, band), cell => layout.unpack(cell))
  prove identical(cells_of(blocks, band).map(cell => layout.unpack(cell)), own)
  prove every row in first..end {
    goal.is_met_by(
      row,
      rows.columns[rows.start(row)..rows.start(row + 1)],
      rows.values[rows.start(row)..rows.start(row + 1)],
    )
  } by {
    (from, to) = (rows.start(row), rows.start(row + 1))
    prove every i, cell in sorted { (cell.row == row) == (from - start <= i < to - start) }
    row_is_a_stretch(sorted, row, from - start, to - start)
    row_is_in_band(task, blocks, band, row)
    row_is_a_stretch(goal.given, row, blocks.start_of(band), blocks.start_of(band + 1))
    permutation_filter(sorted, own, cell => cell.row == row)
    stretch_is_one_row(sorted, row, from - start, to - start)
    row_has_its_keys(rows, blocks, band, keys, values, row)
  }
}

// This is a lemma of its own so that an importer's release finds its proof quickly.
proof fn row_has_its_keys<V: Value>(
  rows: Finished<V>,
  blocks: Blocks<V>,
  band: Int,
  keys: [u32],
  values: [V],
  row: Int,
) {
  require has_band(rows, blocks, band, keys, values), never_falls(keys, 0, keys.size)
  require blocks.layout.first_rows[band] <= row < blocks.layout.first_rows[band + 1],
    rows.start(row) <= rows.start(row + 1)

  spec (from, to, start) =
    (rows.start(row), rows.start(row + 1), rows.start(blocks.layout.first_rows[band]))
  spec (columns, own) = (rows.columns[from..to], rows.values[from..to])
  spec sorted = in_row(band, keys, values).map(cell => blocks.layout.unpack(cell))
  claim identical(sorted[from - start..to - start], in_row(row, columns, own)),
    never_falls(columns, 0, columns.size)

  // Each of the row's entries comes from a key of that row.
  prove every i in 0..to - from {
    at = from - start + i
    blocks.layout.row_of(band, keys[at]) == row
      and columns[i] == blocks.layout.packing.column(keys[at])
      and identical(own[i], values[at])
  }

  // Masking a key takes its remainder.
  prove every key in keys {
    blocks.layout.packing.column(key) == Int(key) % (1 << blocks.layout.packing.column_bits)
  }

  // So the two lists agree, cell by cell.
  prove every i in 0..to - from {
    identical(sorted[from - start + i], Cell { row, column: columns[i], value: own[i] })
  }
}

proof fn ranks_give_totals<V: Value>(
  ranks: [Int],
  values: [V],
  cells: [Cell<V>],
  end: Int,
  rank: Int,
  row: Int,
  column: Int,
) {
  require ranks.size == values.size == cells.size, 0 <= end <= cells.size
  require every i, cell in cells {
    identical(cell.value, values[i])
      and (ranks[i] == rank) == (cell.row == row and cell.column == column)
  }

  decreases end
  claim total_at(ranks, values, end, rank) == total_of(cells[..end], row, column)
  claim identical(sum_at(ranks, values, end, rank), sum_in_order(cells[..end], row, column))

  if end > 0 {
    ranks_give_totals(ranks, values, cells, end - 1, rank, row, column)
  }
}

pub proof fn keys_come_in_order<V: Value>(blocks: Blocks<V>, band: Int) {
  require are_well_routed(blocks),
    0 <= band < blocks.layout.first_rows.size - 1,
    Goal.of(:place, blocks).is_possible()

  spec keys = keys_of(cells_of(blocks, band))
  claim are_in_order_by_digit(keys, 0, blocks.layout.packing.column_bits)

  prove every i, key in keys {
    cell = Goal.of(:place, blocks).given[blocks.start_of(band) + i]
    cell.row == blocks.layout.row_of(band, key) and cell.column == blocks.layout.packing.column(key)
  }
}

pub proof fn band_is_combined<V: Value>(
  rows: Finished<V>,
  blocks: Blocks<V>,
  band: Int,
  ranks: [u32],
  keys: [u32],
  values: [V],
) {
  spec (goal, cells) = (Goal.of(:combine, blocks), cells_of(blocks, band))

  require has_band(rows, blocks, band, keys, values), are_well_routed(blocks), goal.is_possible()
  require are_ranked(ranks, keys_of(cells), keys, 0, keys.size),
    are_added(values, ranks, cells, cells.size)

  spec (first, end) = (blocks.layout.first_rows[band], blocks.layout.first_rows[band + 1])
  claim goal.is_met(rows, first, end), rows.start(end) == rows.start(first) + keys.size

  (layout, start) = (blocks.layout, rows.start(first))
  own = goal.given[blocks.start_of(band)..blocks.start_of(band + 1)]
  rows_follow_on(rows, blocks, band, keys, values)
  prove every i, cell in own {
    cells[i].column == keys[ranks[i]]
      and cell.row == layout.row_of(band, keys[ranks[i]])
      and cell.column == layout.packing.column(keys[ranks[i]])
  }

  prove every rank in 0..keys.size {
    has_entry(goal.given, layout.row_of(band, keys[rank]), layout.packing.column(keys[rank]))
  } by {
    if ranks.find_where(other => other == rank) is some(i) {
      prove identical(own[i], goal.given[blocks.start_of(band) + i])
    }
  }

  prove every rank in 0..keys.size {
    (row, column) = (layout.row_of(band, keys[rank]), layout.packing.column(keys[rank]))
    is_a_sum(values[rank], goal.given, row, column)
      and if is_integer<V>() {
        values[rank].as_integer() == total_of(goal.given, row, column)
      }
  } by {
    (row, column) = (layout.row_of(band, keys[rank]), layout.packing.column(keys[rank]))
    (places, added) = (ranks.map(other => Int(other)), cells.map(cell => cell.value))
    prove every other, key in keys {
      (other == rank) == (layout.row_of(band, key) == row and layout.packing.column(key) == column)
    }

    ranks_give_totals(places, added, own, own.size, rank, row, column)
    row_is_in_band(:combine, blocks, band, row)
    row_is_a_stretch(goal.given, row, blocks.start_of(band), blocks.start_of(band + 1))
    other_rows_add_nothing(
      goal.given,
      row,
      column,
      blocks.start_of(band),
      blocks.start_of(band + 1),
    )
    any_order_gives_a_sum(goal.given, goal.given, row, column)
    if is_integer<V>() { sum_is_exact(places, added, rank) }
  }

  prove every row in first..end {
    is_row_of_totals(
      rows.columns[rows.start(row)..rows.start(row + 1)],
      rows.values[rows.start(row)..rows.start(row + 1)],
      row,
      goal.given,
    )
  } by {
    (from, to) = (rows.start(row), rows.start(row + 1))
    prove every i, key in keys {
      (layout.row_of(band, key) == row) == (from - start <= i < to - start)
    }

    prove every i in 0..to - from {
      rows.columns[from..to][i] == layout.packing.column(keys[from - start + i])
        and identical(rows.values[from..to][i], values[from - start + i])
    }

    prove every at, cell in goal.given {
      i = at - blocks.start_of(band)
      cell.row != row
        or (0 <= i < own.size
          and identical(own[i], cell)
          and rows.columns[from..to].get(start + ranks[i] - from) is some(column)
          and column == cell.column)
    }
  }
}

pub proof fn ranks_make_a_trail<V: Value>(blocks: Blocks<V>, band: Int, ranks: [u32], keys: [u32]) {
  require are_well_routed(blocks), 0 <= band < blocks.layout.first_rows.size - 1
  require are_ranked(ranks, keys_of(cells_of(blocks, band)), keys, 0, keys.size)

  spec (start, end) = (blocks.start_of(band), blocks.start_of(band + 1))
  claim are_trail(ranks, blocks, start, end)

  (layout, all) = (blocks.layout, codes(Goal.of(:combine, blocks).given))
  (low, high) = (code(layout.first_rows[band], 0), code(layout.first_rows[band + 1], 0))
  listed =
    keys.map(key => code(layout.row_of(band, key), Int(key) % (1 << layout.packing.column_bits)))
  prove every at in start..end {
    blocks.cells[at].row == band
      and blocks.cells[at].column == keys[ranks[at - start]]
      and all[at] == listed[ranks[at - start]]
  }

  prove every at, number in all { (low <= number < high) == (start <= at < end) }
  prove every rank in 0..keys.size { all.has(listed[rank]) and listed[rank] >= low } by {
    if ranks.find_where(other => other == rank) is some(i) { prove all[start + i] == listed[rank] }
  }

  prove every later, number in listed {
    every earlier in 0..later { listed[earlier] < number }
  }

  prove lists(listed, all, low, high)
  prove every at in start..end { ranks[at - start] == place_in_band(blocks, at) } by {
    distinct_is_a_position(listed, all, low, all[at], ranks[at - start])
  }
}
