// What it means for one band's rows to have met their goal.

part band_goal_proof

import ../dealing/blocks { Blocks }
import ../refills/refill_totals { are_sums, sum_at, sum_is_exact, total_at }
import ../sorting/ranks as ranking { are_in_order_by_digit, are_ranked }
import ../specs/assembly_totals { has_entry, is_row_of_totals, total_of }
import ../specs/cells as entry_cells { Cell, came_from, in_row }
import ../specs/counting { code, codes, distinct, distinct_is_a_position, lists }
import ../specs/ordered_sums {
  any_order_gives_a_sum, is_a_sum, other_rows_add_nothing, sum_in_order,
}
import ../specs/pattern { never_falls }
import ../specs/places as placing { are_places }
import ../values/value { Value, is_integer }
import ./goal { Finished, Goal, Task, row_is_a_stretch }

pub spec fn cells_of<V: Value>(blocks: Blocks<V>, band: Int) -> [Cell<V>] {
  (start, end) = (blocks.start_of(band), blocks.start_of(band + 1))
  if 0 <= start <= end <= blocks.cells.size { blocks.cells[start..end] } else { [] }
}

// `rows` has a band's keys and values from its first row on, cut into rows and with columns for
// keys.
pub spec fn has_band<V: Value>(
  rows: Finished<V>,
  blocks: Blocks<V>,
  band: Int,
  keys: [u32],
  values: [V],
) -> Bool {
  layout = blocks.layout
  if not (blocks.are_in_bands() and 0 <= band < layout.first_rows.size - 1) { return false }
  (first, end) = (layout.first_rows[band], layout.first_rows[band + 1])
  start = rows.start(first)
  keys.size == values.size
    and 0 <= start <= min(rows.columns.size, rows.values.size) - keys.size
    and (every row in first..end + 1 {
      start <= rows.start(row) <= start + keys.size and every i, key in keys {
        (start + i < rows.start(row)) == (layout.row_of(band, key) < row)
      }
    })
    and every i, key in keys {
      rows.columns[start + i] == layout.packing.column(key)
        and identical(rows.values[start + i], values[i])
        and layout.row_of(band, key) < end
    }
}

// Every entry's row is one of its band's.
pub spec fn are_well_routed<V: Value>(blocks: Blocks<V>) -> Bool {
  blocks.are_in_bands() and every cell in blocks.cells { blocks.layout.is_well_routed(cell) }
}

pub spec fn keys_of<V: Value>(cells: [Cell<V>]) -> [u32] {
  cells.map(cell => u32.wrap(cell.column))
}

// Each of the first few cells has been added to the sum at its rank.
pub spec fn are_added<V: Value>(sums: [V], ranks: [u32], cells: [Cell<V>], count: Int) -> Bool {
  are_sums(sums, 0, ranks.map(rank => Int(rank)), cells.map(cell => cell.value), count)
}

// From cell `first` on, each place is the number of coordinates in its band that come before its
// own.
pub spec fn are_trail<V: Value>(places: [u32], blocks: Blocks<V>, first: Int, end: Int) -> Bool {
  places.size == end - first
    and every at in first..end { places[at - first] == place_in_band(blocks, at) }
}

pub spec fn place_in_band<V: Value>(blocks: Blocks<V>, at: Int) -> Int {
  all = codes(Goal.of(:combine, blocks).given)
  if not 0 <= at < all.size { return -1 }
  distinct(all, code(blocks.layout.first_rows.get(blocks.cells[at].row) else 0, 0), all[at])
}
