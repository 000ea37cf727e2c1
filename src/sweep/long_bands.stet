// Sorts the bands that are too long for a lane, in place and several at a time.

part long_bands_proof

import parallel
import ../dealing/blocks { Blocks, are_same, bands_survive }
import ../dealing/stripe { hold }
import ../sorting/bands { Sorter }
import ../sorting/packing { Packing }
import ../specs/cells as entry_cells { Cell, in_row, keyed }
import ../specs/pattern { never_falls }
import ../values/value { Value }
import ./band_goal { are_well_routed, band_is_sorted, cells_of, has_band }
import ./goal { Goal, Task, rows_carry_over, whole }

// Brings the bands at first..end together and sorts them, each on a core of its own.
pub fn finish<V: Value>(
  task: Task,
  edit blocks: Blocks<V>,
  first: Size,
  end: Size,
  scratch_size: Size,
  edit offsets: [Int],
  edit keys: [u32],
  edit values: [V],
) {
  spec goal = Goal.of(task, old blocks)

  // Combining would have left the finished rows short of where this band's entries go.
  require task is not :combine, first < end <= blocks.layout.band_count()
  require offsets.get(blocks.layout.first_rows[first]) == blocks.band_start(first)
  proved require blocks.keep_bands_from(first, keys, values), are_well_routed(blocks)
  proved require goal.is_met_before(blocks.layout.first_rows[first], offsets, keys, values)
  claim blocks.are_like(old blocks), blocks.keep_bands_from(end, keys, values)
  claim goal.is_met_before(blocks.layout.first_rows[end], offsets, keys, values)

  starts = List.filled_by(end - first + 1, k => blocks.band_start(first + k))
  (from, to) = (starts[0], starts[end - first])
  for band in first..end {
    invariant blocks.are_like(old blocks), blocks.keep_bands_from(band, keys, values)
    invariant band == first or blocks.are_clear_to(blocks.start_of(band))
    invariant are_same(0, from, keys, values, old keys, old values), from <= blocks.start_of(band)
    invariant hold(keys, values, from, blocks.cells, from, blocks.start_of(band) - from)

    blocks.collect_band(band, edit keys, edit values)
  }

  spec (collected_keys, collected_values) = (keys, values)
  sort_side_by_side(
    starts,
    blocks.layout.packing,
    scratch_size,
    edit keys[from..to],
    edit values[from..to],
  )
  prove every band in first..end {
    blocks.start_of(band + 1) <= to and is_sorted(old blocks, band, keys, values)
  } by {
    (start, next) = (starts[band - first], starts[band - first + 1])
    prove has_sorted(
      keys[from..to],
      values[from..to],
      collected_keys[from..to],
      collected_values[from..to],
      start - from,
      next - from,
    )
    prove has_sorted(keys, values, collected_keys, collected_values, start, next)
    sorting_keeps_band(old blocks, band, keys, values, collected_keys, collected_values)
  }

  proof rows_carry_over(
    goal,
    whole(offsets, keys, values),
    whole(old offsets, old keys, old values),
    0,
    blocks.layout.first_rows[first],
    0,
  )

  spec (sorted_keys, sorted_values) = (keys, values)
  for band in first..end {
    invariant goal.is_met_before(blocks.layout.first_rows[band], offsets, keys, values)
    invariant offsets.get(blocks.layout.first_rows[band]) == blocks.start_of(band)
    invariant are_same(blocks.start_of(band), keys.size, keys, values, sorted_keys, sorted_values)

    prove keys[blocks.start_of(band)..blocks.start_of(band + 1)]
      == sorted_keys[blocks.start_of(band)..blocks.start_of(band + 1)]
    cut_into_rows(task, blocks, band, edit offsets, edit keys, values)
  }

  proof bands_survive(blocks, end, to, keys, values, collected_keys, collected_values)
}

// The band's entries are in their own stretch, in order of their keys.
spec fn is_sorted<V: Value>(blocks: Blocks<V>, band: Int, keys: [u32], values: [V]) -> Bool {
  (start, end) = (blocks.start_of(band), blocks.start_of(band + 1))
  0 <= start <= end <= keys.size == values.size
    and never_falls(keys[start..end], 0, end - start)
    and is_permutation(in_row(band, keys[start..end], values[start..end]), cells_of(blocks, band))
}

spec fn has_sorted<V: Value>(
  keys: [u32],
  values: [V],
  old_keys: [u32],
  old_values: [V],
  start: Int,
  end: Int,
) -> Bool {
  keys.size == values.size == old_keys.size == old_values.size
    and 0 <= start <= end <= keys.size
    and never_falls(keys[start..end], 0, end - start)
    and is_permutation(
      keyed(keys[start..end], values[start..end]),
      keyed(old_keys[start..end], old_values[start..end]),
    )
}

// Fills in a sorted band's offsets, and turns its keys back into columns.
fn cut_into_rows<V: Value>(
  task: Task,
  blocks: Blocks<V>,
  band: Size,
  edit offsets: [Int],
  edit keys: [u32],
  values: [V],
) {
  spec goal = Goal.of(task, blocks)
  spec first_rows = blocks.layout.first_rows
  require band < blocks.layout.band_count()
  proved require task is not :combine,
    are_well_routed(blocks),
    is_sorted(blocks, band, keys, values)
  proved require goal.is_met_before(first_rows[band], offsets, keys, values),
    offsets.get(first_rows[band]) == blocks.start_of(band)
  claim goal.is_met_before(first_rows[band + 1], offsets, keys, values),
    offsets.get(first_rows[band + 1]) == blocks.start_of(band + 1)
  claim are_same(blocks.start_of(band + 1), keys.size, keys, values, old keys, values)

  layout = blocks.layout
  packing = layout.packing
  (start, end) = (blocks.band_start(band), blocks.band_start(band + 1))
  (first_row, end_row) = (layout.first_rows[band], layout.first_rows[band + 1])
  packing.find_ends(
    keys[start..end],
    start,
    packing.row_in_band(layout.first_key(band)),
    edit offsets[first_row + 1..=end_row],
  )
  packing.keep_columns(edit keys[start..end])
  proof {
    rows = whole(offsets, keys, values)
    prove every row in first_row + 1..end_row + 1 {
      rows.start(row) == offsets[first_row + 1..=end_row][row - first_row - 1]
    }

    prove has_band(rows, blocks, band, (old keys)[start..end], values[start..end])
    band_is_sorted(task, rows, blocks, band, (old keys)[start..end], values[start..end])
    rows_carry_over(goal, rows, whole(old offsets, old keys, values), 0, first_row, 0)
  }
}

// Sorts each stretch between two of the starts. `keys` and `values` begin at the first.
fn sort_side_by_side<V: Value>(
  starts: [Int],
  packing: Packing,
  scratch_size: Size,
  edit keys: [u32],
  edit values: [V],
) {
  require values.size == keys.size
  decreases starts.size
  claim every k in 1..starts.size {
    has_sorted(keys, values, old keys, old values, starts[k - 1] - starts[0], starts[k] - starts[0])
  }

  if starts.size < 2 { return }

  size = starts[1] - starts[0]
  keys.edit_split(size, (edit own_keys, edit later_keys) => {
    values.edit_split(size, (edit own_values, edit later_values) => {
      var sorter = Sorter<V>.new(packing, scratch_size)
      _ = parallel.both_complete(
        () => sorter.sort(edit own_keys, edit own_values),

        // allow(deep-input): at most four bands are sorted together.
        () => sort_side_by_side(
          starts[1..],
          packing,
          scratch_size,
          edit later_keys,
          edit later_values,
        ),
      )
    })
  })

  prove every k in 2..starts.size {
    has_sorted(
      keys[size..],
      values[size..],
      (old keys)[size..],
      (old values)[size..],
      starts[1..][k - 2] - starts[1],
      starts[1..][k - 1] - starts[1],
    )
  }
}
