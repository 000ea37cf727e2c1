// Assembles or transposes a large matrix on several cores.
//
// Its entries are first dealt into blocks. The bands are then finished in *waves*: each core sorts
// a few bands in its own cache, their stretch is cleared of other blocks, and they're written
// there.

part sweep_proof

import ./band_goal { are_well_routed }
import ./bands
import ./blocks { Blocks, bands_survive, later_bands_are_kept }
import ./cells as entry_cells { Cell, loose, mirrored, stored }
import ./finisher { Finisher }
import ./goal { Goal, Task }
import ./lanes { Lanes, lane_count }
import ./layout { Layout, packing_loses_nothing }
import ./long_bands { LongBand }
import ./output { Output, copy_joined, part_count, write_back }
import ./packing { Dimension }
import ./pattern { are_offsets, are_sorted }
import ./placement { Trail }
import ./plan { Plan, Sizes }
import ./sources { Listed, Source, Transposed, located }
import ./stripe { BlockBits, packed }
import ./totals { are_totals, total_of }
import ./value { Value, any_sum_fits, gains, is_integer, losses }

// Sorted rows. Duplicates are left for the caller if any band was sorted in place, or if a sum
// might overflow, since that failure has to give every entry back.
pub data Rows { offsets: List<Int>, is_combined: Bool, trail: Trail? = none }

// The rows have the given entries' sums, or else those entries themselves.
pub spec fn Rows.hold<V: Value>(self, columns: [u32], values: [V], given: [Cell<V>]) -> Bool {
  if @is_combined { return are_totals(@offsets, columns, values, given) }
  are_sorted(@offsets, columns) and is_permutation(stored(@offsets, columns, values), given)
}

// Sorts the columns and values. `rows` no longer lines up with them, and is used up if there's a
// trail.
pub fn assemble<V: Value>(
  edit rows: List<u32>,
  edit columns: [u32],
  edit values: [V],
  row_count: Dimension,
  column_count: Dimension,
  wants_trail: Bool,
) -> Rows {
  require rows.size == columns.size
  proved require every row in rows { row < row_count }
  proved require every column in columns { column < column_count }
  claim if columns.size < 65_536 {
    result.hold(columns, values, loose(old rows, old columns, old values))
  }

  claim result.is_combined or rows.size == old rows.size

  if Plan.choose(rows, row_count, column_count) is some(plan) {
    return assemble_by_blocks(edit rows, edit columns, edit values, plan, wants_trail)
  }

  offsets = bands.sort_entries(rows, edit columns, edit values, row_count, column_count)
  Rows { offsets, is_combined: false }
}

fn assemble_by_blocks<V: Value>(
  edit rows: List<u32>,
  edit columns: [u32],
  edit values: [V],
  take plan: Plan,
  wants_trail: Bool,
) -> Rows {
  proved require plan.layout.suits(loose(rows, columns, values)), rows.size == columns.size

  prove identical(located(Listed { rows }, columns, values), loose(rows, columns, values))
  are_sums_safe = not V.can_overflow or V.are_small(values)
  Plan { layout, sizes } = take plan
  var blocks = deal(edit columns, edit values, layout, sizes.block_bits, Listed { rows })

  is_combined = are_sums_safe and blocks.largest_band() <= sizes.scratch
  task: Task = if is_combined { :combine } else { :sort }
  proof if is_combined and is_integer<V>() {
    small_values_can_combine(Goal.of(task, blocks), rows, old columns, old values)
  }

  has_trail = wants_trail and is_combined
  offsets = sweep(edit blocks, edit columns, edit values, sizes, task, (lanes, start) => {
    if has_trail { save_places(lanes, edit rows[start..]) }
  })

  Rows { offsets, is_combined, trail: if has_trail { blocks.trail(rows.take()) } else { none } }
}

fn deal<V: Value, S: Source>(
  edit keys: [u32],
  edit values: [V],
  take layout: Layout,
  bits: BlockBits,
  source: S,
) -> Blocks<V> {
  spec given = located(source, old keys, old values)
  proved require layout.suits(given)
  claim identical(result.layout, layout),
    result.keep_bands_from(0, keys, values),
    are_well_routed(result)
  claim is_permutation(Goal.of(:place, result).given, given)

  spec routed = packed(source, layout, 0, keys, values)
  prove every at in 0..given.size {
    layout.is_well_routed(routed[at]) and identical(layout.unpack(routed[at]), given[at])
  } by {
    packing_loses_nothing(layout, given[at])
  }

  blocks = Blocks.deal(edit keys, edit values, layout, bits, source)
  proof {
    permutation_all(blocks.cells, routed, cell => blocks.layout.is_well_routed(cell))
    permutation_map(blocks.cells, routed, cell => blocks.layout.unpack(cell))
    prove identical(routed.map(cell => blocks.layout.unpack(cell)), given)
  }

  blocks
}

fn save_places<V: Value>(lanes: Lanes<Finisher<V>>, edit trail: [u32]) {
  lists = List.filled_by(lane_count, k => lanes.get(k).places[..])
  size = lists.sum(list => list.size)
  trail[..size].parallel_chunks(
    size / part_count + 1,
    (start, edit part) => copy_joined(lists, start, edit part),
  )
}

// Turns compressed rows into those of the transpose, and returns the new offsets.
pub fn transpose<V: Value>(
  offsets: [Int],
  edit columns: [u32],
  edit values: [V],
  column_count: Dimension,
) -> List<Int> {
  proved require are_offsets(offsets, columns.size),
    every column in columns { column < column_count }

  match Plan.choose(columns, column_count, offsets.size - 1) {
    some(plan) => transpose_by_blocks(offsets, edit columns, edit values, plan)
    none => bands.transpose(offsets, edit columns, edit values, column_count)
  }
}

fn transpose_by_blocks<V: Value>(
  offsets: [Int],
  edit columns: [u32],
  edit values: [V],
  take plan: Plan,
) -> List<Int> {
  proved require are_offsets(offsets, columns.size), offsets.size - 1 <= 1 << 32
  proved require plan.layout.suits(mirrored(stored(offsets, columns, values)))

  Plan { layout, sizes } = take plan
  var blocks = deal(edit columns, edit values, layout, sizes.block_bits, Transposed.new(offsets))

  // Blocks keep the entries in order of their old rows, so each new row is already sorted.
  sweep(edit blocks, edit columns, edit values, sizes, :place, (_, _) => {})
}

// Finishes all of the bands, and returns the rows' offsets. `after_wave` is given the lanes, and
// the number of entries that earlier waves read.
fn sweep<V: Value>(
  edit blocks: Blocks<V>,
  edit keys: [u32],
  edit values: [V],
  sizes: Sizes,
  task: Task,
  after_wave: fn(Lanes<Finisher<V>>, Size),
) -> List<Int> {
  proved require blocks.keep_bands_from(0, keys, values),
    are_well_routed(blocks),
    Goal.of(task, blocks).is_possible()

  first_rows = copy blocks.layout.first_rows
  band_count = blocks.layout.band_count()
  var offsets = List.filled(first_rows[band_count] + 1, 0), band = 0

  // Sorting takes a lane the most memory, and unlike the other tasks, is about as fast in place.
  longest = if task is :sort { min(2 * sizes.share, sizes.scratch) } else { sizes.scratch }
  var lanes = Lanes.new(Finisher<V>.new()), long = List<LongBand>()
  while band < band_count {
    decreases band_count - band
    invariant blocks.are_like(old blocks), blocks.keep_bands_from(band, keys, values)

    row = first_rows[band]
    start = offsets[row]
    if blocks.band_size(band) > longest {
      end = start + blocks.band_size(band)
      blocks.collect_band(band, edit keys, edit values)
      long.push(LongBand { number: band, start, end })
      band += 1
      offsets[first_rows[band]] = end
      continue
    }

    cuts = plan_wave(blocks, band, sizes.share, longest)
    prove every cut in cuts { blocks.keep_bands_from(cut, keys, values) } by {
      later_bands_are_kept(blocks, band, cut, keys, values)
    }

    lanes.run((k, edit lane) => lane.finish(task, blocks, cuts[k], cuts[k + 1], keys, values))
    outputs: List<read Output<V>> = List.filled_by(lane_count, k => lanes.get(k).output)
    band = cuts[lane_count]
    blocks.clear_up_to(
      start + outputs.sum(output => output.values.size),
      band,
      edit keys,
      edit values,
    )
    spec (keys_before, values_before) = (keys, values)
    write_back(outputs, start, edit offsets[row + 1..], edit keys, edit values)
    proof bands_survive(
      blocks,
      band,
      start + outputs.sum(output => output.values.size),
      keys,
      values,
      keys_before,
      values_before,
    )
    after_wave(lanes, blocks.band_start(cuts[0]))
  }

  long_bands.finish(
    long,
    blocks.layout,
    sizes.share.ceil_div(2),
    edit offsets,
    edit keys,
    edit values,
  )
  offsets
}

// Returns the band at which each lane's share of a wave begins, and then the one after the wave.
fn plan_wave<V: Value>(
  blocks: Blocks<V>,
  first_band: Int,
  share: Size,
  longest: Size,
) -> List<Int> {
  require 0 <= first_band <= blocks.layout.band_count()
  claim result.size == lane_count + 1, result[0] == first_band
  claim every k in 0..lane_count {
    first_band <= result[k] <= result[k + 1] < blocks.layout.first_rows.size
  }

  var cuts: List<Int> = [first_band], band = first_band
  for _ in 0..lane_count {
    var load = 0
    while band < blocks.layout.band_count() and blocks.band_size(band) <= longest {
      cost = blocks.band_size(band) + blocks.layout.row_count(band)
      if load > 0 and load + cost / 2 > share { break }
      load += cost
      band += 1
    }

    cuts.push(band)
  }

  cuts
}
