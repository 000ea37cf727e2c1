// Turns the blocks of a few bands into finished rows, within one core's cache.
import ./blocks { Blocks, later_bands_are_kept }
import ./layout { Layout }
import ./loops { unrolled }
import ./moves { keys_in_line, prefetch_lines, values_in_line }
import ./output { Output }
import ./packing { end_empty_rows }
import ./ranks { Ranker }
import ./value { Value, add_to }

// What has to be done with each row's entries.
pub type Task =
  | place  // They're already in order.
  | sort
  | combine  // Sort them, and add up duplicates.

// One core's working space. `places` has the place in its band of each entry in the core's share.
pub type Finisher<V: Value> {
  task: Task,
  ranker: Ranker = Ranker.new(),
  pub readonly output: Output<V> = Output {},
  pub readonly places: List<u32> = [],
}

pub fn Finisher.new(task: Task) -> Finisher<V> { Finisher { task } }

// Replaces the output with the rows of these bands.
pub fn Finisher.finish(
  edit self,
  blocks: Blocks<V>,
  first_band: Int,
  end_band: Int,
  keys: [u32],
  values: [V],
) {
  proved require blocks.keep_bands_from(first_band, keys, values),
    end_band < blocks.layout.first_rows.size

  // Lists that grew by doubling would leave their old memory behind, whereas spare room is never
  // touched.
  if @places.is_empty() {
    room = 2 * (blocks.band_start(end_band) - blocks.band_start(first_band))
    @places.reserve(room)
    @output.columns.reserve(room)
    @output.values.reserve(room)
  }

  @places.clear()
  @output.clear()
  for band in first_band..end_band {
    proof later_bands_are_kept(blocks, first_band, band, keys, values)
    @finish_band(blocks, band, keys, values)
  }

  blocks.layout.packing.keep_columns(edit @output.columns)
}

simd fn Finisher.finish_band(edit self, blocks: Blocks<V>, band: Int, keys: [u32], values: [V]) {
  proved require blocks.keep_bands_from(band, keys, values),
    band < blocks.layout.first_rows.size - 1

  (first, start) = (@places.size, @output.columns.size)
  blocks.read_band(
    band,
    keys,
    values,
    run => prefetch_lines(run.keys, keys_in_line),
    (_, run) => @places.extend(run.keys),
  )
  @find_places(blocks.layout, band, first)

  @output.values.grow_to(@output.columns.size, V.zero)
  edit placed = @output.values[start..]
  blocks.read_band(
    band,
    keys,
    values,
    run => prefetch_lines(run.values, values_in_line),
    (done, run) => {
      places = @places[first + done..first + done + run.values.size]
      if @task is :combine {
        unrolled(places.size, i => add_to(edit placed[places[i]], run.values[i]))
      } else {
        unrolled(places.size, i => { placed[places[i]] = run.values[i] })
      }
    },
  )
}

// Replaces a band's keys, which begin at places[first], with their places. The output gets the
// sorted keys and the rows' ends.
fn Finisher.find_places(edit self, layout: Layout, band: Int, first: Size) {
  (packing, first_key) = (layout.packing, layout.first_key(band))
  (start, first_end) = (@output.columns.size, @output.ends.size)
  edit places = @places[first..]
  @output.columns.grow_by(places.size, 0)
  edit sorted = @output.columns[start..]
  match @task {
    :place => {
      var ends = List.filled(layout.row_count(band), u32(0))
      ranks.deal(edit places, first_key, packing.column_bits, edit ends, edit sorted)
      for end in ends { @output.ends.push(start + end) }
      return
    }
    :sort => @ranker.sort(edit places, packing.column_bits, edit sorted)
    :combine => {
      distinct = @ranker.rank(edit places, packing.column_bits, edit sorted)
      @output.columns.truncate(start + distinct)
    }
  }

  @output.ends.grow_by(layout.row_count(band), start)
  edit ends = @output.ends[first_end..]
  packing.mark_ends(@output.columns[start..], start, packing.row_in_band(first_key), edit ends)
  end_empty_rows(edit ends)
}
