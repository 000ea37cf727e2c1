// Turns the blocks of a few bands into finished rows, within one core's cache.
import ../common/loops { unrolled }
import ../common/output { Output }
import ../dealing/blocks { Blocks, later_bands_are_kept }
import ../dealing/layout { Layout }
import ../dealing/moves { keys_in_line, prefetch_lines, values_in_line }
import ../sorting/ranks { Ranker, are_in_order_by_digit, are_ranked }
import ../specs/cells as entry_cells { Cell }
import ../specs/pattern { never_falls }
import ../specs/places as placing { are_places }
import ../values/value { Value, add_to }
import ./band_goal { are_added, are_trail, are_well_routed, cells_of, has_band, keys_of }
import ./goal { Finished, Goal, Task, rows_carry_over }

// One core's working space. `places` has the place in its band of each entry in the core's share.
pub type Finisher<V: Value> {
  ranker: Ranker = Ranker.new(),
  pub readonly output: Output<V> = Output {},
  pub readonly places: List<u32> = [],
}

pub fn Finisher.new() -> Finisher<V> { Finisher {} }

pub spec fn as_rows<V: Value>(output: Output<V>, first_row: Int) -> Finished<V> {
  Finished { first_row, offsets: [0] + output.ends, columns: output.columns, values: output.values }
}

// The output has just the rows at first..end, each as it should be.
pub spec fn has_rows<V: Value>(output: Output<V>, goal: Goal<V>, first: Int, end: Int) -> Bool {
  opaque

  rows = as_rows(output, first)
  output.ends.size == end - first
    and rows.start(end) == output.columns.size == output.values.size
    and goal.is_met(rows, first, end)
}

// Replaces the output with the rows of these bands.
pub fn Finisher.finish(
  edit self,
  task: Task,
  blocks: Blocks<V>,
  first_band: Int,
  end_band: Int,
  keys: [u32],
  values: [V],
) {
  proved require blocks.keep_bands_from(first_band, keys, values),
    end_band < blocks.layout.first_rows.size
  proved require are_well_routed(blocks),
    Goal.of(task, blocks).is_possible(),
    first_band <= end_band
  spec goal = Goal.of(task, blocks)
  spec first_rows = blocks.layout.first_rows
  claim has_rows(@output, goal, first_rows[first_band], first_rows[end_band])
  claim if task is :combine {
    are_trail(@places, blocks, blocks.start_of(first_band), blocks.start_of(end_band))
  }

  // Lists that grew by doubling would leave their old memory behind, whereas spare room is never
  // touched.
  if @places.is_empty() {
    room = 2 * (blocks.band_start(end_band) - blocks.band_start(first_band))
    @places.reserve(room)
    @output.columns.reserve(room)
    @output.values.reserve(room)
  }

  @places.clear()
  @output.clear()
  for band in first_band..end_band {
    invariant has_rows(@output, goal, first_rows[first_band], first_rows[band])
    invariant if task is :combine {
      are_trail(@places, blocks, blocks.start_of(first_band), blocks.start_of(band))
    }

    spec (before, first_row) = (@output, first_rows[first_band])
    proof later_bands_are_kept(blocks, first_band, band, keys, values)
    @finish_band(task, blocks, band, keys, values)
    proof rows_carry_over(
      goal,
      as_rows(@output, first_row),
      as_rows(before, first_row),
      first_row,
      first_rows[band],
      0,
    )
  }
}

// Adds a band's rows to the output.
fn Finisher.finish_band(
  edit self,
  task: Task,
  blocks: Blocks<V>,
  band: Int,
  keys: [u32],
  values: [V],
) {
  require @output.columns.size == @output.values.size
  proved require blocks.keep_bands_from(band, keys, values),
    band < blocks.layout.first_rows.size - 1
  proved require are_well_routed(blocks),
    Goal.of(task, blocks).is_possible(),
    ([0] + @output.ends)[@output.ends.size] == @output.columns.size
  spec first_row = blocks.layout.first_rows[band]
  spec end_row = blocks.layout.first_rows[band + 1]
  spec base = first_row - old @output.ends.size
  claim Goal.of(task, blocks).is_met(as_rows(@output, base), first_row, end_row),
    @output.ends.size == end_row - base
  claim as_rows(@output, base).start(end_row) == @output.columns.size == @output.values.size
  claim (old @places).is_prefix_of(@places)
    and if task is :combine {
      are_trail(
        @places[old @places.size..],
        blocks,
        blocks.start_of(band),
        blocks.start_of(band + 1),
      )
    }

  claim (old @output.ends).is_prefix_of(@output.ends),
    (old @output.columns).is_prefix_of(@output.columns)
  claim every at, value in old @output.values {
    @output.values.get(at) is some(kept) and identical(kept, value)
  }

  (first, start, first_end) = (@places.size, @output.columns.size, @output.ends.size)
  read_keys(blocks, band, keys, values, edit @places)
  proof if task is :place { band_goal.keys_come_in_order(blocks, band) }
  @output.columns.grow_by(@places.size - first, 0)
  @output.ends.grow_by(blocks.layout.row_count(band), 0)
  count = find_places(
    task,
    blocks.layout,
    band,
    start,
    edit @ranker,
    edit @places[first..],
    edit @output.columns[start..],
    edit @output.ends[first_end..],
  )
  @output.columns.truncate(start + count)
  @output.values.grow_by(count, V.zero)
  place_values(task, blocks, band, keys, values, @places[first..], edit @output.values[start..])
  spec sorted = @output.columns[start..]
  blocks.layout.packing.keep_columns(edit @output.columns[start..])

  proof {
    (rows, placed) = (as_rows(@output, base), @output.values[start..])
    prove rows.start(first_row) == start,
      every row in first_row + 1..end_row + 1 {
        rows.start(row) == @output.ends[first_end..][row - first_row - 1]
      }

    prove has_band(rows, blocks, band, sorted, placed)
    if task is :combine {
      band_goal.ranks_make_a_trail(blocks, band, @places[first..], sorted)
      band_goal.band_is_combined(rows, blocks, band, @places[first..], sorted, placed)
    } else {
      band_goal.placing_reorders(@places[first..], band, sorted, placed, cells_of(blocks, band))
      band_goal.band_is_sorted(task, rows, blocks, band, sorted, placed)
    }
  }
}

// Adds a band's keys to `found`.
simd fn read_keys<V: Value>(
  blocks: Blocks<V>,
  band: Int,
  keys: [u32],
  values: [V],
  edit found: List<u32>,
) {
  proved require blocks.keep_bands_from(band, keys, values),
    band < blocks.layout.first_rows.size - 1
  spec first = old found.size
  spec own = keys_of(cells_of(blocks, band))
  claim found.size == first + own.size, found[first..] == own, (old found).is_prefix_of(found)

  blocks.read_band(
    band,
    keys,
    values,
    run => prefetch_lines(run.keys, keys_in_line),
    (done, run) => {
      invariant (old found).is_prefix_of(found),
        0 <= done <= own.size,
        found.size == first + done,
        every at in first..found.size { found[at] == own[at - first] }

      found.extend(run.keys)
    },
  )
}

// Replaces a band's keys with their places in `sorted`, and returns how many places there are.
// `ends` gets the end of each row, if the band begins at `start`.
fn find_places(
  task: Task,
  layout: Layout,
  band: Int,
  start: Size,
  edit ranker: Ranker,
  edit keys: [u32],
  edit sorted: [u32],
  edit ends: [Int],
) -> Size {
  require sorted.size == keys.size
  proved require if task is :place { are_in_order_by_digit(keys, 0, layout.packing.column_bits) }
  claim result <= sorted.size,
    layout.packing.are_ends(
      ends,
      sorted[..result],
      start,
      layout.packing.row_in_band(layout.first_key(band)),
    )
  claim never_falls(sorted, 0, result)
  claim if task is :combine {
    are_ranked(keys, old keys, sorted[..result], 0, result)
  } else {
    result == sorted.size
      and are_places(keys)
      and every i, place in keys { sorted[place] == (old keys)[i] }
  }

  (packing, first_key) = (layout.packing, layout.first_key(band))
  var count = keys.size
  match task {
    :place => {
      var own_ends = List.filled(ends.size, u32(0))
      ranks.deal(edit keys, first_key, packing.column_bits, edit own_ends, edit sorted)
      for row, end in own_ends { ends[row] = start + end }
      return count
    }
    :sort => ranker.sort(edit keys, packing.column_bits, edit sorted)
    :combine => count = ranker.rank(edit keys, packing.column_bits, edit sorted)
  }

  packing.find_ends(sorted[..count], start, packing.row_in_band(first_key), edit ends)
  count
}

// Puts each of a band's values in its place, or adds it there if they're to be combined.
simd fn place_values<V: Value>(
  task: Task,
  blocks: Blocks<V>,
  band: Int,
  keys: [u32],
  values: [V],
  places: [u32],
  edit placed: [V],
) {
  spec cells = cells_of(blocks, band)
  proved require blocks.keep_bands_from(band, keys, values),
    band < blocks.layout.first_rows.size - 1
  proved require places.size == cells.size,
    task is :combine or are_places(places),
    every value in placed { identical(value, V.zero) }
  claim are_placed(task, placed, places, cells, cells.size)

  blocks.read_band(
    band,
    keys,
    values,
    run => prefetch_lines(run.values, values_in_line),
    (done, run) => {
      invariant are_placed(task, placed, places, cells, done)

      prove every i, value in run.values {
        cells.get(done + i) is some(cell) and identical(value, cell.value)
      }

      own = places[done..done + run.values.size]
      if task is :combine {
        unrolled(own.size, i => {
          invariant are_placed(task, placed, places, cells, done + i)

          add_to(edit placed[own[i]], run.values[i])
        })
      } else {
        unrolled(own.size, i => {
          invariant are_placed(task, placed, places, cells, done + i)

          placed[own[i]] = run.values[i]
        })
      }
    },
  )
}

spec fn are_placed<V: Value>(
  task: Task,
  placed: [V],
  places: [u32],
  cells: [Cell<V>],
  count: Int,
) -> Bool {
  0 <= count <= min(places.size, cells.size)
    and if task is :combine {
      are_added(placed, places, cells, count)
    } else {
      every i in 0..count {
        places[i] < placed.size and identical(placed[places[i]], cells[i].value)
      }
    }
}
