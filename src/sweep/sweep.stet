// Assembles, sorts or transposes a large matrix on several cores.
//
// Its entries are first dealt into blocks. The bands are then finished in *waves*: each core sorts
// a few bands in its own cache, their stretch is cleared of other blocks, and they're written
// there.

part sweep_proof

import ../common/lanes { Lanes, lane_count }
import ../common/output {
  Output, are_ends_joined, copy_joined, entries_before, has_part, is_joined, items_before,
  part_count, rows_before, write_back,
}
import ../dealing/blocks {
  Blocks, bands_survive, later_bands_are_kept, one_more_band, trail_finds_cell,
}
import ../dealing/layout { Layout, packing_loses_nothing }
import ../dealing/sources { Listed, Source, Transposed, located }
import ../dealing/stripe { BlockBits, of_band, packed }
import ../refills/placement { Trail }
import ../sorting/bands
import ../sorting/packing { Dimension }
import ../specs/assembly_totals { are_totals, is_row_of_totals, total_of }
import ../specs/cells as entry_cells {
  Cell, come_in_order, in_row, loose, mirrored, row_at, stored,
}
import ../specs/counting { code, codes, distinct, order_is_ignored }
import ../specs/ordered_sums { is_a_sum, reordering_keeps_a_sum }
import ../specs/pattern { are_offsets, are_sorted, never_falls, sorted_offsets }
import ../values/value { Value, any_sum_fits, gains, is_integer, losses, might_overflow }
import ./band_goal { are_trail, are_well_routed, place_in_band }
import ./finisher { Finisher, as_rows, has_rows }
import ./goal { Goal, Task, rows_carry_over, whole }
import ./long_bands
import ./plan { Plan, Sizes }

// Sorted rows. Duplicates are left for the caller if any band was sorted in place, or if a sum
// might overflow, since that failure has to give every entry back.
pub data Sorted { offsets: List<Int>, is_combined: Bool, trail: Trail? = none }

// The rows have the given entries' sums, or else those entries themselves.
pub spec fn Sorted.hold<V: Value>(self, columns: [u32], values: [V], given: [Cell<V>]) -> Bool {
  if @trail is some(trail) and not trail.suits(given) { return false }
  if @is_combined { return are_totals(@offsets, columns, values, given) }
  are_sorted(@offsets, columns) and is_permutation(stored(@offsets, columns, values), given)
}

// Sorts the columns and values. `rows` no longer lines up with them, and is used up if there's a
// trail.
pub fn assemble<V: Value>(
  edit rows: List<u32>,
  edit columns: [u32],
  edit values: [V],
  row_count: Dimension,
  column_count: Dimension,
  wants_trail: Bool,
) -> Sorted {
  require rows.size == columns.size == values.size
  proved require every row in rows { row < row_count }
  proved require every column in columns { column < column_count }
  claim result.hold(columns, values, loose(old rows, old columns, old values))
  claim result.is_combined or rows.size == old rows.size
  claim result.offsets.size == row_count + 1, result.offsets[0] == 0

  if Plan.choose(rows, row_count, column_count) is some(plan) {
    return assemble_by_blocks(edit rows, edit columns, edit values, plan, wants_trail)
  }

  offsets = bands.sort_entries(rows, edit columns, edit values, row_count, column_count)
  Sorted { offsets, is_combined: false }
}

fn assemble_by_blocks<V: Value>(
  edit rows: List<u32>,
  edit columns: [u32],
  edit values: [V],
  take plan: Plan,
  wants_trail: Bool,
) -> Sorted {
  proved require plan.layout.suits(loose(rows, columns, values)), rows.size == columns.size
  spec given = loose(old rows, old columns, old values)
  claim result.hold(columns, values, given)
  claim result.is_combined or rows.size == old rows.size
  claim result.offsets.size == plan.layout.total_rows() + 1, result.offsets[0] == 0

  prove identical(located(Listed { rows }, columns, values), loose(rows, columns, values))
  are_sums_safe = not might_overflow(values)
  Plan { layout, sizes } = take plan
  var blocks = deal(edit columns, edit values, layout, sizes.block_bits, Listed { rows })

  is_combined = are_sums_safe and blocks.largest_band() <= sizes.scratch
  task: Task = if is_combined { :combine } else { :sort }
  proof if is_combined and is_integer<V>() {
    small_values_can_combine(Goal.of(task, blocks), rows, old columns, old values)
  }

  // A trail needs a u32 for each entry. The blocks know their own rows by now, and a combined
  // matrix can't fail and need them back, so the trail takes over their list and saves making one.
  trail_room: List<u32>? = if wants_trail and is_combined { rows.take() } else { none }

  // Sorting takes a lane the most memory, and unlike the other tasks, is about as fast in place.
  scratch = if is_combined { sizes.scratch } else { min(2 * sizes.share, sizes.scratch) }
  limits = Sizes { ..sizes, scratch }
  sorted = sweep(edit blocks, edit columns, edit values, limits, task, trail_room)
  proof if is_combined {
    rows_are_totals(Goal.of(task, blocks), sorted.offsets, columns, values, given)
  } else {
    rows_are_all_there(Goal.of(task, blocks), sorted.offsets, columns, values, given)
  }

  proof if sorted.trail is some(trail) { trail_suits_entries(blocks, trail, given) }
  sorted
}

// Sorts the columns and values, keeping every duplicate, and returns the rows' offsets. `rows` no
// longer lines up with them.
pub fn sort<V: Value>(
  rows: [u32],
  edit columns: [u32],
  edit values: [V],
  row_count: Dimension,
  column_count: Dimension,
) -> List<Int> {
  require rows.size == columns.size == values.size
  proved require every row in rows { row < row_count }
  proved require every column in columns { column < column_count }
  claim is_permutation(stored(result, columns, values), loose(rows, old columns, old values))
  claim result.size == row_count + 1, are_sorted(result, columns)

  match Plan.choose(rows, row_count, column_count) {
    some(plan) => sort_by_blocks(rows, edit columns, edit values, plan)
    none => bands.sort_entries(rows, edit columns, edit values, row_count, column_count)
  }
}

fn sort_by_blocks<V: Value>(
  rows: [u32],
  edit columns: [u32],
  edit values: [V],
  take plan: Plan,
) -> List<Int> {
  proved require plan.layout.suits(loose(rows, columns, values)), rows.size == columns.size
  spec given = loose(rows, old columns, old values)
  claim is_permutation(stored(result, columns, values), given)
  claim result.size == plan.layout.total_rows() + 1, are_sorted(result, columns)

  prove identical(located(Listed { rows }, columns, values), given)
  Plan { layout, sizes } = take plan
  var blocks = deal(edit columns, edit values, layout, sizes.block_bits, Listed { rows })

  // This takes all of the scratch space, so that long rows of duplicates keep up with combining.
  offsets = sweep(edit blocks, edit columns, edit values, sizes, :sort).offsets
  proof rows_are_all_there(Goal.of(:sort, blocks), offsets, columns, values, given)
  offsets
}

fn deal<V: Value, S: Source>(
  edit keys: [u32],
  edit values: [V],
  take layout: Layout,
  bits: BlockBits,
  source: S,
) -> Blocks<V> {
  spec given = located(source, old keys, old values)
  proved require layout.suits(given)
  claim identical(result.layout, layout),
    result.keep_bands_from(0, keys, values),
    are_well_routed(result)
  claim is_permutation(Goal.of(:place, result).given, given)
  claim result.keep_the_order_of(given.map(cell => result.layout.pack(cell)))
  claim if come_in_order(given) { Goal.of(:place, result).is_possible() }

  spec routed = packed(source, layout, 0, keys, values)
  prove every at in 0..given.size {
    layout.is_well_routed(routed[at]) and identical(layout.unpack(routed[at]), given[at])
  } by {
    packing_loses_nothing(layout, given[at])
  }

  prove identical(routed, given.map(cell => layout.pack(cell)))
  blocks = Blocks.deal(edit keys, edit values, layout, bits, source)
  proof {
    permutation_all(blocks.cells, routed, cell => blocks.layout.is_well_routed(cell))
    permutation_map(blocks.cells, routed, cell => blocks.layout.unpack(cell))
    prove identical(routed.map(cell => blocks.layout.unpack(cell)), given)
    if come_in_order(given) { dealing_keeps_rows_in_order(blocks, routed) }
  }

  blocks
}

// Adds the lanes' places to the trail.
fn save_places<V: Value>(
  lanes: Lanes<Finisher<V>>,
  blocks: Blocks<V>,
  cuts: [Int],
  edit trail: [u32],
) {
  proved require are_cuts(cuts, blocks.layout.first_rows), is_trail_before(trail, blocks, cuts[0])
  proved require every k in 0..lane_count {
    are_trail(lanes.get(k).places, blocks, blocks.start_of(cuts[k]), blocks.start_of(cuts[k + 1]))
  }

  claim is_trail_before(trail, blocks, cuts[lane_count])

  lists = List.filled_by(lane_count, k => lanes.get(k).places[..])
  edit added = trail[blocks.band_start(cuts[0])..blocks.band_start(cuts[lane_count])]
  added.parallel_chunks(added.size / part_count + 1, (start, edit part) => {
    invariant is_joined(added[..min(start, added.size)], lists, 0)

    copy_joined(lists, start, edit part)
  })

  proof places_follow_on(added, lists, blocks, cuts.map(cut => blocks.start_of(cut)), lane_count)
}

// Turns compressed rows into those of the transpose, and returns the new offsets.
pub fn transpose<V: Value>(
  offsets: [Int],
  edit columns: [u32],
  edit values: [V],
  column_count: Dimension,
) -> List<Int> {
  proved require are_offsets(offsets, columns.size),
    every column in columns { column < column_count }
  claim is_permutation(
    stored(result, columns, values),
    mirrored(stored(offsets, old columns, old values)),
  )
  claim result.size == column_count + 1, are_sorted(result, columns)

  match Plan.choose(columns, column_count, offsets.size - 1) {
    some(plan) => transpose_by_blocks(offsets, edit columns, edit values, plan)
    none => bands.transpose(offsets, edit columns, edit values, column_count)
  }
}

fn transpose_by_blocks<V: Value>(
  offsets: [Int],
  edit columns: [u32],
  edit values: [V],
  take plan: Plan,
) -> List<Int> {
  proved require are_offsets(offsets, columns.size), offsets.size - 1 <= 1 << 32
  proved require plan.layout.suits(mirrored(stored(offsets, columns, values)))
  spec given = mirrored(stored(offsets, old columns, old values))
  claim is_permutation(stored(result, columns, values), given)
  claim result.size == plan.layout.total_rows() + 1, are_sorted(result, columns)

  prove every later in 0..columns.size {
    every earlier in 0..later { row_at(offsets, earlier) <= row_at(offsets, later) }
  }

  prove come_in_order(given)
  source = Transposed.new(offsets)
  prove identical(located(source, columns, values), given)
  Plan { layout, sizes } = take plan
  var blocks = deal(edit columns, edit values, layout, sizes.block_bits, source)

  // Blocks keep the entries in order of their old rows, so each new row is already sorted.
  new_offsets = sweep(edit blocks, edit columns, edit values, sizes, :place).offsets
  proof rows_are_all_there(Goal.of(:place, blocks), new_offsets, columns, values, given)
  new_offsets
}

// Finishes all of the bands. If it's given room for a trail, which is a list with an item for each
// entry, it writes each entry's place in its band there, and returns that as the trail.
fn sweep<V: Value>(
  edit blocks: Blocks<V>,
  edit keys: [u32],
  edit values: [V],
  sizes: Sizes,
  task: Task,
  take trail_room: List<u32>? = none,
) -> Sorted {
  proved require blocks.keep_bands_from(0, keys, values),
    are_well_routed(blocks),
    Goal.of(task, blocks).is_possible()
  proved require if trail_room is some(room) { task is :combine and room.size == keys.size }
  spec goal = Goal.of(task, old blocks)
  claim result.offsets.size == blocks.layout.total_rows() + 1, blocks.are_like(old blocks)
  claim goal.is_met_before(result.offsets.size - 1, result.offsets, keys, values)
  claim result.is_combined == (task is :combine), (result.trail is none) == (old trail_room is none)
  claim if result.trail is some(trail) {
    blocks.have_left(trail)
      and trail.places.size == keys.size
      and is_trail_before(trail.places, blocks, blocks.layout.first_rows.size - 1)
  }

  claim blocks.start_of(blocks.layout.first_rows.size - 1) == keys.size

  band_count = blocks.layout.band_count()
  var offsets = List.filled(blocks.layout.first_rows[band_count] + 1, 0), band: Size = 0
  var lanes = Lanes.new(Finisher<V>.new())
  longest = sizes.scratch
  while band < band_count {
    decreases band_count - band
    invariant blocks.are_like(old blocks), blocks.keep_bands_from(band, keys, values)
    invariant goal.is_met_before(blocks.layout.first_rows[band], offsets, keys, values)
    invariant (trail_room is none) == (old trail_room is none)
    invariant if trail_room is some(places) {
      places.size == keys.size and is_trail_before(places, old blocks, band)
    }

    if blocks.band_size(band) > longest {
      var end = band + 1
      while end < min(band + lane_count, band_count) and blocks.band_size(end) > longest {
        end += 1
      }

      long_bands.finish(
        task,
        edit blocks,
        band,
        end,
        sizes.share.ceil_div(2),
        edit offsets,
        edit keys,
        edit values,
      )
      band = end
      continue
    }

    cuts = plan_wave(blocks, band, sizes.share, longest)
    next = cuts[lane_count]
    if next <= band { panic("a wave always takes the band that it starts at") }

    finish_shares(edit lanes, task, blocks, cuts, keys, values)
    outputs: List<read Output<V>> = List.filled_by(lane_count, k => lanes.get(k).output)
    write_wave(outputs, cuts, edit blocks, edit offsets, edit keys, edit values, proof_only(goal))
    if edit trail_room is some(places) { save_places(lanes, blocks, cuts, edit places) }
    band = next
  }

  trail: Trail? = match take trail_room {
    some(places) => blocks.trail(places)
    none => none
  }

  Sorted { offsets, is_combined: task is :combine, trail }
}

// Has lane k finish the bands at cuts[k]..cuts[k + 1].
fn finish_shares<V: Value>(
  edit lanes: Lanes<Finisher<V>>,
  task: Task,
  blocks: Blocks<V>,
  cuts: [Int],
  keys: [u32],
  values: [V],
) {
  spec goal = Goal.of(task, blocks)
  spec first_rows = blocks.layout.first_rows
  proved require are_cuts(cuts, first_rows),
    blocks.keep_bands_from(cuts[0], keys, values),
    are_well_routed(blocks),
    goal.is_possible()
  claim if task is :combine {
    every k in 0..lane_count {
      are_trail(lanes.get(k).places, blocks, blocks.start_of(cuts[k]), blocks.start_of(cuts[k + 1]))
    }
  }

  claim every k in 0..lane_count {
    has_rows(lanes.get(k).output, goal, first_rows[cuts[k]], first_rows[cuts[k + 1]])
  }

  prove every cut in cuts { blocks.keep_bands_from(cut, keys, values) } by {
    later_bands_are_kept(blocks, cuts[0], cut, keys, values)
  }

  lanes.run((k, edit lane) => {
    invariant if task is :combine {
      every done in 0..min(k, lane_count) {
        are_trail(
          lanes.get(done).places,
          blocks,
          blocks.start_of(cuts[done]),
          blocks.start_of(cuts[done + 1]),
        )
      }
    }

    invariant every done in 0..min(k, lane_count) {
      has_rows(lanes.get(done).output, goal, first_rows[cuts[done]], first_rows[cuts[done + 1]])
    }

    lane.finish(task, blocks, cuts[k], cuts[k + 1], keys, values)
  })
}

// Clears the stretch that the lanes' outputs belong in, and writes them there.
fn write_wave<V: Value>(
  outputs: [read Output<V>],
  cuts: [Int],
  edit blocks: Blocks<V>,
  edit offsets: [Int],
  edit keys: [u32],
  edit values: [V],
  goal: ProofOnly<Goal<V>>,
) {
  spec first_rows = old blocks.layout.first_rows
  proved require are_cuts(cuts, first_rows), blocks.keep_bands_from(cuts[0], keys, values)
  proved require goal.is_met_before(first_rows[cuts[0]], offsets, keys, values),
    outputs.size == lane_count
  proved require every k, output in outputs {
    has_rows(output, goal, first_rows[cuts[k]], first_rows[cuts[k + 1]])
  }

  claim blocks.are_like(old blocks), blocks.keep_bands_from(cuts[lane_count], keys, values)
  claim goal.is_met_before(first_rows[cuts[lane_count]], offsets, keys, values)

  (row, next) = (blocks.layout.first_rows[cuts[0]], cuts[lane_count])
  start = offsets[row]
  end = start + outputs.sum(output => output.values.size)
  proof later_bands_are_kept(blocks, cuts[0], next, keys, values)
  blocks.clear_up_to(end, next, edit keys, edit values)
  spec (cleared_keys, cleared_values) = (keys, values)
  write_back(outputs, start, edit offsets[row + 1..], edit keys, edit values)
  proof {
    bands_survive(blocks, next, end, keys, values, cleared_keys, cleared_values)
    rows_carry_over(
      goal,
      whole(offsets, keys, values),
      whole(old offsets, old keys, old values),
      0,
      row,
      0,
    )
    outputs_follow_on(
      goal,
      outputs,
      cuts.map(cut => first_rows.get(cut) else 0),
      offsets,
      keys,
      values,
      lane_count,
    )
  }
}

// Returns the band at which each lane's share of a wave begins, and then the one after the wave.
fn plan_wave<V: Value>(
  blocks: Blocks<V>,
  first_band: Int,
  share: Size,
  longest: Size,
) -> List<Int> {
  require 0 <= first_band <= blocks.layout.band_count()
  claim are_cuts(result, blocks.layout.first_rows), result[0] == first_band

  var cuts: List<Int> = [first_band], band = first_band
  for _ in 0..lane_count {
    var load = 0
    while band < blocks.layout.band_count() and blocks.band_size(band) <= longest {
      cost = blocks.band_size(band) + blocks.layout.row_count(band)
      if load > 0 and load + cost / 2 > share { break }
      load += cost
      band += 1
    }

    cuts.push(band)
  }

  cuts
}
