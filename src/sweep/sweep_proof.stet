// The lemmas that take a sweep from its waves to the whole matrix.

part of sweep

proof fn small_values_can_combine<V: Value>(
  goal: Goal<V>,
  rows: [u32],
  columns: [u32],
  values: [V],
) {
  require rows.size == columns.size == values.size,
    any_sum_fits(values),
    is_permutation(goal.given, loose(rows, columns, values))
  claim if goal.task is :combine { goal.is_possible() }

  given = loose(rows, columns, values)
  prove identical(given.map(cell => cell.value), values)
  prove losses(values) == given.sum(cell => min(cell.value.as_integer(), 0)),
    gains(values) == given.sum(cell => max(cell.value.as_integer(), 0))
  prove every cell in goal.given {
    total_of(goal.given, cell.row, cell.column) == total_of(given, cell.row, cell.column)
  }

  prove every cell in goal.given {
    losses(values) <= total_of(given, cell.row, cell.column) <= gains(values)
  }
}

spec fn are_cuts(cuts: [Int], first_rows: [Int]) -> Bool {
  cuts.size == lane_count + 1
    and every k in 0..lane_count { 0 <= cuts[0] <= cuts[k] <= cuts[k + 1] < first_rows.size }
}

// Output k has the rows at rows[k]..rows[k + 1]. Once they're written, the first few are in place.
proof fn outputs_follow_on<V: Value>(
  goal: Goal<V>,
  outputs: [read Output<V>],
  rows: [Int],
  offsets: [Int],
  columns: [u32],
  values: [V],
  count: Int,
) {
  require 0 <= count <= outputs.size, rows.size == outputs.size + 1, 0 <= rows[0] < offsets.size

  spec start = offsets[rows[0]]

  require goal.is_met_before(rows[0], offsets, columns, values),
    are_ends_joined(offsets[rows[0] + 1..], outputs, start, 0)
  require rows[0] + rows_before(outputs, count) < offsets.size,
    start + entries_before(outputs, count) <= min(columns.size, values.size)
  require every k, output in outputs {
    at = start + entries_before(outputs, k)
    has_rows(output, goal, rows[k], rows[k + 1])
      and has_part(columns, at, output.columns)
      and has_part(values, at, output.values)
  }

  decreases count

  claim rows[count] == rows[0] + rows_before(outputs, count),
    offsets[rows[count]] == start + entries_before(outputs, count)
  claim goal.is_met_before(rows[count], offsets, columns, values)

  if count > 0 {
    k = count - 1
    prove entries_before(outputs, count) == entries_before(outputs, k) + outputs[k].values.size
    prove rows_before(outputs, count) == rows_before(outputs, k) + outputs[k].ends.size
    outputs_follow_on(goal, outputs, rows, offsets, columns, values, k)
    (own, shift) = (as_rows(outputs[k], rows[k]), start + entries_before(outputs, k))
    prove every row in rows[k] + 1..rows[count] + 1 {
      offsets[rows[0] + 1..][row - rows[0] - 1] == shift + outputs[k].ends[row - rows[k] - 1]
        and offsets[row] == shift + own.start(row)
    }

    rows_carry_over(goal, whole(offsets, columns, values), own, rows[k], rows[count], shift)
  }
}

proof fn rows_are_totals<V: Value>(
  goal: Goal<V>,
  offsets: [Int],
  columns: [u32],
  values: [V],
  given: [Cell<V>],
) {
  require goal.task is :combine,
    goal.is_met_before(offsets.size - 1, offsets, columns, values),
    is_permutation(goal.given, given)
  claim are_totals(offsets, columns, values, given)

  permutation_has_same_items(goal.given, given)
  prove every row in 0..offsets.size - 1 {
    every column in 0..1 << 32 {
      total_of(goal.given, row, column) == total_of(given, row, column)
    }
  }

  prove are_totals(offsets, columns, values, goal.given)
  prove every row in 0..offsets.size - 1 {
    every at in offsets[row]..offsets[row + 1] { is_a_sum(values[at], given, row, columns[at]) }
  } by {
    reordering_keeps_a_sum(values[at], goal.given, given, row, columns[at])
  }
}

// The first few rows have just the entries that were given for them.
proof fn rows_so_far<V: Value>(
  goal: Goal<V>,
  offsets: [Int],
  columns: [u32],
  values: [V],
  count: Int,
) {
  require goal.task is not :combine,
    goal.is_met_before(offsets.size - 1, offsets, columns, values),
    values.size == columns.size
  require 0 <= count < offsets.size, every cell in goal.given { cell.row >= 0 }
  decreases count

  spec own = goal.given.filter(cell => cell.row < count)
  claim offsets[count] == own.size
  claim if are_offsets(offsets, columns.size) {
    is_permutation(stored(offsets, columns, values)[..offsets[count]], own)
  }

  if count > 0 {
    (row, start, end) = (count - 1, offsets[count - 1], offsets[count])
    rows_so_far(goal, offsets, columns, values, row)
    one_more_band(goal.given, row)
    prove 0 <= start <= end <= columns.size
      and goal.is_met_by(row, columns[start..end], values[start..end])
    (all, added) =
      (stored(offsets, columns, values), in_row(row, columns[start..end], values[start..end]))
    prove is_permutation(added, goal.given.filter(cell => cell.row == row))
    if are_offsets(offsets, columns.size) {
      prove every at in start..end { row_at(offsets, at) == row }
      prove identical(all[..end], all[..start] + added)
    }
  }
}

proof fn rows_are_all_there<V: Value>(
  goal: Goal<V>,
  offsets: [Int],
  columns: [u32],
  values: [V],
  given: [Cell<V>],
) {
  require goal.task is not :combine,
    goal.is_met_before(offsets.size - 1, offsets, columns, values),
    is_permutation(goal.given, given)
  require given.size == values.size == columns.size,
    every cell in given { 0 <= cell.row < offsets.size - 1 }
  claim is_permutation(stored(offsets, columns, values), given), are_sorted(offsets, columns)

  permutation_all(goal.given, given, cell => 0 <= cell.row < offsets.size - 1)
  rows_so_far(goal, offsets, columns, values, offsets.size - 1)
  prove identical(goal.given.filter(cell => cell.row < offsets.size - 1), goal.given)
  prove every row in 0..offsets.size - 1 {
    whole(offsets, columns, values).start(row) == offsets[row] <= offsets[row + 1]
  }

  sorted_offsets(offsets, columns.size)
  prove every row in 0..offsets.size - 1 {
    never_falls(columns, offsets[row], offsets[row + 1])
  } by {
    (start, end) = (offsets[row], offsets[row + 1])
    prove goal.is_met_by(row, columns[start..end], values[start..end])
    prove every at in start..end { columns[at] == columns[start..end][at - start] }
  }
}

proof fn band_comes_in_order<V: Value>(layout: Layout, routed: [Cell<V>], band: Int) {
  require come_in_order(routed.map(cell => layout.unpack(cell)))
  decreases routed.size
  claim come_in_order(of_band(routed, band).map(cell => layout.unpack(cell)))

  if routed.last() is some(last) {
    (earlier, all) = (routed[..routed.size - 1], routed.map(cell => layout.unpack(cell)))
    prove identical(earlier.map(cell => layout.unpack(cell)), all[..earlier.size])
    band_comes_in_order(layout, earlier, band)
    prove every at, cell in routed { identical(layout.unpack(cell), all[at]) }
    prove every cell in of_band(earlier, band) {
      layout.unpack(cell).row != layout.unpack(last).row
        or layout.unpack(cell).column <= layout.unpack(last).column
    }

    prove identical(
      of_band(routed, band),
      of_band(earlier, band) + if last.row == band { [last] } else { [] },
    )
  }
}

proof fn dealing_keeps_rows_in_order<V: Value>(blocks: Blocks<V>, routed: [Cell<V>]) {
  require are_well_routed(blocks),
    blocks.keep_the_order_of(routed),
    come_in_order(routed.map(cell => blocks.layout.unpack(cell)))

  spec given = Goal.of(:place, blocks).given
  claim come_in_order(given)

  prove every later in 0..given.size {
    every earlier in 0..later {
      if given[earlier].row == given[later].row { given[earlier].column <= given[later].column }
    }
  } by {
    band = blocks.cells[later].row
    (start, own) =
      (blocks.start_of(band), of_band(routed, band).map(cell => blocks.layout.unpack(cell)))
    prove blocks.cells[earlier].row == band, start <= earlier, later < blocks.start_of(band + 1)
    band_comes_in_order(blocks.layout, routed, band)
    prove identical(own[earlier - start], given[earlier]),
      identical(own[later - start], given[later])
  }
}

// The trail has the places of all of the bands before this one.
spec fn is_trail_before<V: Value>(trail: [u32], blocks: Blocks<V>, band: Int) -> Bool {
  blocks.start_of(band) <= trail.size
    and every at in 0..blocks.start_of(band) { trail[at] == place_in_band(blocks, at) }
}

proof fn places_follow_on<V: Value>(
  added: [u32],
  lists: [[u32]],
  blocks: Blocks<V>,
  starts: [Int],
  count: Int,
) {
  require 0 <= count <= lists.size, starts.size == lists.size + 1, is_joined(added, lists, 0)
  require every k, list in lists { are_trail(list, blocks, starts[k], starts[k + 1]) }
  decreases count
  claim items_before(lists, count) == starts[count] - starts[0]
  claim every at in starts[0]..min(starts[count], starts[0] + added.size) {
    added[at - starts[0]] == place_in_band(blocks, at)
  }

  if count > 0 { places_follow_on(added, lists, blocks, starts, count - 1) }
}

proof fn trail_suits_entries<V: Value>(blocks: Blocks<V>, trail: Trail, given: [Cell<V>]) {
  spec (layout, sorted) = (blocks.layout, Goal.of(:combine, blocks).given)
  spec routed = given.map(cell => layout.pack(cell))

  require layout.suits(given),
    blocks.keep_the_order_of(routed),
    is_permutation(sorted, given),
    blocks.have_left(trail)
  require trail.places.size == given.size,
    every at, place in trail.places { place == place_in_band(blocks, at) }

  claim trail.suits(given)

  bands = given.map(cell => layout.band_of(cell.row))
  prove bands == routed.map(cell => cell.row)
  permutation_map(sorted, given, cell => code(cell.row, cell.column))
  prove every i in 0..given.size {
    trail.places.get(trail.index_of(bands, i)) is some(place)
      and place == distinct(
        codes(given),
        code(layout.first_rows[bands[i]], 0),
        code(given[i].row, given[i].column),
      )
  } by {
    packing_loses_nothing(layout, given[i])
    trail_finds_cell(blocks, trail, routed, i)
    order_is_ignored(
      codes(sorted),
      codes(given),
      code(layout.first_rows[bands[i]], 0),
      code(given[i].row, given[i].column),
    )
  }
}
