// Assembles or transposes a large matrix on several cores.
//
// Its entries are first dealt into blocks. The bands are then finished in *waves*: each core sorts
// a few bands in its own cache, their stretch is cleared of other blocks, and they're written
// there.
import ./bands { Sorter }
import ./blocks { Blocks, prefetch_lines }
import ./lanes { Lanes, lane_count }
import ./layout { Layout }
import ./loops { unrolled }
import ./output { Output, copy_joined, part_count, write_back }
import ./packing { Dimension, Packing, end_empty_rows }
import ./placement { Trail }
import ./ranks { Ranker }
import ./stripe { BlockBits }
import ./value { Value, add_to }

// With fewer entries than this, chasing them singly on one core is faster.
const min_entries = 1 << 16

// The buffers and the tables of blocks can each have this many items, or one for each row and
// column.
const min_allowance = 1 << 23

// The numbers of entries to aim for in a band, and in one core's share of a wave. A band that's
// larger than `scratch` is sorted in place. Tests pass small sizes.
data Sizes { band: Size, share: Size, scratch: Size, block_bits: BlockBits }

// Returns none if blocks wouldn't pay, or would take more memory than the dimensions allow.
fn Sizes.choose(entries: Size, rows: Dimension, columns: Dimension) -> Sizes? {
  if entries < min_entries { return none }

  band = (entries >> 12).clamp(1 << 15, 1 << 16)
  band_count = max(entries / band, rows >> Packing.new(32, columns).row_bits)
  allowance = (rows + columns).clamp(min_allowance, 1 << 28)
  block_size = min(entries / 24, allowance) / (lane_count * band_count)
  if block_size < 8 { return none }

  block_bits = min(u64(block_size).bit_width() - 1, 7)
  if entries >> block_bits > allowance { return none }

  scratch = max(min(rows + columns, entries) / 16, 1 << 18)
  Sizes { band, share: min(entries / lane_count, 100_000), scratch, block_bits }
}

// What has to be done with each row's entries.
type Task =
  | place  // They're already in order.
  | sort
  | combine  // Sort them, and add up duplicates.

// Sorted rows. If they have their duplicates still, that's because a sum might overflow, or because
// they weren't all sorted by lanes.
pub data Rows { offsets: List<Int>, is_combined: Bool, trail: Trail? = none }

// Sorts the columns and values. `rows` no longer lines up with them, and is used up if there's a
// trail.
pub fn assemble<V: Value>(
  edit rows: List<u32>,
  edit columns: [u32],
  edit values: [V],
  row_count: Dimension,
  column_count: Dimension,
  wants_trail: Bool,
) -> Rows {
  if Sizes.choose(values.size, row_count, column_count) is some(sizes) {
    return assemble_by_blocks(
      edit rows,
      edit columns,
      edit values,
      row_count,
      column_count,
      sizes,
      wants_trail,
    )
  }

  offsets = bands.sort_entries(rows, edit columns, edit values, row_count, column_count)
  Rows { offsets, is_combined: false }
}

fn assemble_by_blocks<V: Value>(
  edit rows: List<u32>,
  edit columns: [u32],
  edit values: [V],
  row_count: Dimension,
  column_count: Dimension,
  sizes: Sizes,
  wants_trail: Bool,
) -> Rows {
  are_sums_safe = not V.can_overflow or V.are_small(values)
  layout = Layout.new(rows, row_count, column_count, sizes.band)
  var blocks = Blocks.deal(
    edit columns,
    edit values,
    layout,
    sizes.block_bits,
    (start, edit _columns, edit batch) => batch.copy_from(rows[start..start + batch.size]),
  )

  is_combined = are_sums_safe and blocks.largest_band() <= sizes.scratch
  task: Task = if is_combined { :combine } else { :sort }
  has_trail = wants_trail and is_combined
  offsets = sweep(edit blocks, edit columns, edit values, sizes, task, (lanes, start) => {
    if has_trail { save_places(lanes, edit rows[start..]) }
  })

  Rows { offsets, is_combined, trail: if has_trail { blocks.trail(rows.take()) } else { none } }
}

fn save_places<V: Value>(lanes: Lanes<Lane<V>>, edit trail: [u32]) {
  lists = List.filled_by(lane_count, k => lanes.get(k).places[..])
  size = lists.sum(list => list.size)
  trail[..size].parallel_chunks(
    size / part_count + 1,
    (start, edit part) => copy_joined(lists, start, edit part),
  )
}

// Turns compressed rows into those of the transpose, and returns the new offsets.
pub fn transpose<V: Value>(
  offsets: [Int],
  edit columns: [u32],
  edit values: [V],
  column_count: Dimension,
) -> List<Int> {
  match Sizes.choose(values.size, column_count, offsets.size - 1) {
    some(sizes) => transpose_by_blocks(offsets, edit columns, edit values, column_count, sizes)
    none => bands.transpose(offsets, edit columns, edit values, column_count)
  }
}

fn transpose_by_blocks<V: Value>(
  offsets: [Int],
  edit columns: [u32],
  edit values: [V],
  column_count: Dimension,
  sizes: Sizes,
) -> List<Int> {
  layout = Layout.new(columns, column_count, offsets.size - 1, sizes.band)
  var blocks = Blocks.deal(
    edit columns,
    edit values,
    layout,
    sizes.block_bits,
    (start, edit keys, edit rows) => {
      rows.copy_from(keys)
      find_rows(offsets, start, edit keys)
    },
  )

  // Blocks keep the entries in order of their old rows, so each new row is already sorted.
  sweep(edit blocks, edit columns, edit values, sizes, :place, (_, _) => {})
}

// Finds the row of each entry from `start` on.
simd fn find_rows(offsets: [Int], start: Size, edit rows: [u32]) {
  var row = offsets.partition_point(offset => offset <= start) - 1, at: Size = 0
  while at < rows.size {
    // Writing past a short row's end saves a loop whose length would be mispredicted.
    end = min(offsets[row + 1] - start, rows.size)
    if end <= at + 32 <= rows.size {
      number = u32(row)
      for k in 0..32 { rows[at + k] = number }
    } else {
      rows[at..end].fill(u32(row))
    }

    (row, at) = (row + 1, end)
  }
}

// Finishes all of the bands, and returns the rows' offsets. `after_wave` is given the lanes, and
// the number of entries that earlier waves read.
fn sweep<V: Value>(
  edit blocks: Blocks<V>,
  edit keys: [u32],
  edit values: [V],
  sizes: Sizes,
  task: Task,
  after_wave: fn(Lanes<Lane<V>>, Size),
) -> List<Int> {
  first_rows = copy blocks.layout.first_rows
  band_count = blocks.layout.band_count()
  var offsets = List.filled(first_rows[band_count] + 1, 0), band = 0
  var lanes = Lanes.new(Lane<V> { task })
  while band < band_count {
    row = first_rows[band]
    if blocks.band_size(band) > sizes.scratch {
      sort_in_place(
        edit blocks,
        band,
        edit offsets[row..=first_rows[band + 1]],
        edit keys,
        edit values,
        sizes,
      )
      band += 1
      continue
    }

    cuts = plan_wave(blocks, band, sizes)
    lanes.run((k, edit lane) => lane.finish(blocks, cuts[k], cuts[k + 1], keys, values))
    outputs: List<read Output<V>> = List.filled_by(lane_count, k => lanes.get(k).output)
    band = cuts[lane_count]
    start = offsets[row]
    blocks.clear_up_to(
      start + outputs.sum(output => output.values.size),
      band,
      edit keys,
      edit values,
    )
    write_back(outputs, start, edit offsets[row + 1..], edit keys, edit values)
    after_wave(lanes, blocks.band_start(cuts[0]))
  }

  offsets
}

// Returns the band at which each lane's share of a wave begins, and then the one after the wave.
fn plan_wave<V: Value>(blocks: Blocks<V>, first_band: Int, sizes: Sizes) -> List<Int> {
  var cuts: List<Int> = [first_band], band = first_band
  for _ in 0..lane_count {
    var load = 0
    while band < blocks.layout.band_count() and blocks.band_size(band) <= sizes.scratch {
      cost = blocks.band_size(band) + blocks.layout.row_count(band)
      if load > 0 and load + cost / 2 > sizes.share { break }
      load += cost
      band += 1
    }

    cuts.push(band)
  }

  cuts
}

// Finishes a band that's too large for a lane. Its first offset is already known.
fn sort_in_place<V: Value>(
  edit blocks: Blocks<V>,
  band: Int,
  edit offsets: [Int],
  edit keys: [u32],
  edit values: [V],
  sizes: Sizes,
) {
  packing = blocks.layout.packing
  (start, end) = (offsets[0], offsets[0] + blocks.band_size(band))
  blocks.collect_band(band, start, edit keys, edit values)
  var sorter = Sorter<V>.new(packing, min(sizes.scratch, bands.default_scratch_size))
  sorter.sort(edit keys[start..end], edit values[start..end])

  first_row = packing.row_in_band(blocks.layout.first_key(band))
  packing.mark_ends(keys[start..end], start, first_row, edit offsets[1..])
  packing.keep_columns(edit keys[start..end])
  end_empty_rows(edit offsets)
}

// One core's working space. `places` has the place in its band of each entry in the core's share.
type Lane<V: Value> {
  task: Task,
  ranker: Ranker = Ranker.new(),
  output: Output<V> = Output {},
  places: List<u32> = [],
}

fn Lane.finish(
  edit self,
  blocks: Blocks<V>,
  first_band: Int,
  end_band: Int,
  keys: [u32],
  values: [V],
) {
  @places.clear()
  @output.clear()
  for band in first_band..end_band { @finish_band(blocks, band, keys, values) }
  blocks.layout.packing.keep_columns(edit @output.columns)
}

simd fn Lane.finish_band(edit self, blocks: Blocks<V>, band: Int, keys: [u32], values: [V]) {
  (first, start) = (@places.size, @output.columns.size)
  blocks.read_band(
    band,
    keys,
    values,
    run => prefetch_lines(run.keys, 16),
    run => @places.extend(run.keys),
  )
  @find_places(blocks.layout, band, first)

  @output.values.grow_to(@output.columns.size, V.zero)
  edit placed = @output.values[start..]
  var done = first
  blocks.read_band(
    band,
    keys,
    values,
    run => prefetch_lines(run.values, 8),
    run => {
      places = @places[done..done + run.values.size]
      if @task is :combine {
        unrolled(places.size, i => add_to(edit placed[places[i]], run.values[i]))
      } else {
        unrolled(places.size, i => { placed[places[i]] = run.values[i] })
      }

      done += places.size
    },
  )
}

// Replaces a band's keys, which begin at places[first], with their places. The output gets the
// sorted keys and the rows' ends.
fn Lane.find_places(edit self, layout: Layout, band: Int, first: Size) {
  (packing, first_key) = (layout.packing, layout.first_key(band))
  (start, first_end) = (@output.columns.size, @output.ends.size)
  edit places = @places[first..]
  @output.columns.grow_by(places.size, 0)
  edit sorted = @output.columns[start..]
  match @task {
    :place => {
      var ends = List.filled(layout.row_count(band), u32(0))
      ranks.deal(edit places, first_key, packing.column_bits, edit ends, edit sorted)
      for end in ends { @output.ends.push(start + end) }
      return
    }
    :sort => @ranker.sort(edit places, packing.column_bits, edit sorted)
    :combine => {
      distinct = @ranker.rank(edit places, packing.column_bits, edit sorted)
      @output.columns.truncate(start + distinct)
    }
  }

  @output.ends.grow_by(layout.row_count(band), start)
  edit ends = @output.ends[first_end..]
  packing.mark_ends(@output.columns[start..], start, packing.row_in_band(first_key), edit ends)
  end_empty_rows(edit ends)
}
