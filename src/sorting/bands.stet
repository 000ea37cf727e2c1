// Sorts entries by row and then by column, within their own arrays and on one core. This works for
// any matrix, and sweep.stet uses it wherever blocks don't suit.
//
// Chasing each entry straight to its row would miss the cache at every step. So entries are chased
// into bands of neighboring rows, and each band is then finished while it's in the cache.

part bands_proof

import ../specs/cells { Cell, came_from, keyed, loose, mirrored, row_at, stored }
import ../specs/pattern { are_offsets, are_sorted, never_falls }
import ../specs/places { are_places }
import ./chase { Route, Router, chase, counts_to_starts, routed }
import ./packing {
  Dimension, Packing, are_running_maximums, end_empty_rows, index_bits, routes_unpack,
}
import ./ranks { Ranker, key_range }

// The most entries that are ever held outside their arrays. It's chosen to suit an L2 cache, and
// tests pass a smaller one.
const default_scratch_size = 1 << 17

// A chase slows down once its buckets' ends no longer fit in the cache.
const max_split_bits = 9

// Sorts the columns and values, and returns the offset of each row, followed by the total. `rows`
// stays as it was, so it no longer lines up with them.
pub fn sort_entries<V: Plain>(
  rows: [u32],
  edit columns: [u32],
  edit values: [V],
  row_count: Dimension,
  column_count: Dimension,
  scratch_size: Size = default_scratch_size,
) -> List<Int> {
  require rows.size == columns.size, values.size == columns.size
  proved require every column in columns { column < column_count }
  claim result.size == row_count + 1, are_sorted(result, columns)
  claim is_permutation(stored(result, columns, values), loose(rows, old columns, old values))

  packing = choose_packing(row_count, column_count, values.size, scratch_size)
  starts = band_starts(packing, rows, row_count)
  var router = ByListedRow { packing, rows }
  spec (given, packed) = (loose(rows, columns, values), routed(router, columns, values))
  prove every at in 0..rows.size { stands_for(packing, packed[at], given[at]) } by {
    routes_unpack(packing, rows[at], columns[at], values[at])
  }

  chase(edit columns, edit values, starts, edit router)
  var sorter = Sorter<V>.new(packing, scratch_size)
  sorter.sort_bands(
    starts,
    edit columns,
    edit values,
    row_count,
    proof_only(packed),
    proof_only(given),
  )
}

// Turns compressed rows into those of the transpose, and returns the new offsets. No list of rows
// is made, since an entry's row follows from the position that the chase picks it up from.
pub fn transpose<V: Plain>(
  offsets: [Int],
  edit columns: [u32],
  edit values: [V],
  column_count: Dimension,
  scratch_size: Size = default_scratch_size,
) -> List<Int> {
  require offsets.last() == columns.size
  require values.size == columns.size
  proved require are_offsets(offsets, columns.size)
  claim result.size == column_count + 1, are_sorted(result, columns)
  claim is_permutation(
    stored(result, columns, values),
    mirrored(stored(offsets, old columns, old values)),
  )

  packing = choose_packing(column_count, offsets.size - 1, values.size, scratch_size)
  starts = band_starts(packing, columns, column_count)
  reached = starts.map(start => offsets.partition_point(offset => offset <= start) - 1)
  var router = ByColumn { packing, offsets, reached }
  spec (given, packed) =
    (mirrored(stored(offsets, columns, values)), routed(router, columns, values))
  prove every at in 0..columns.size { stands_for(packing, packed[at], given[at]) } by {
    routes_unpack(packing, columns[at], u32(row_at(offsets, at)), values[at])
  }

  chase(edit columns, edit values, starts, edit router)
  var sorter = Sorter<V>.new(packing, scratch_size)
  sorter.sort_bands(
    starts,
    edit columns,
    edit values,
    column_count,
    proof_only(packed),
    proof_only(given),
  )
}

// Writes each sorted entry's row.
pub fn fill_rows(offsets: [Int], edit rows: [u32]) {
  claim if are_offsets(offsets, rows.size) {
    every at, row in rows { row == row_at(offsets, at) }
  }

  claim never allocates

  for row in 0..offsets.size - 1 {
    invariant if are_offsets(offsets, rows.size) {
      every at in 0..offsets[row] { rows[at] == row_at(offsets, at) }
    }

    rows[offsets[row]..offsets[row + 1]].fill(u32(row))
  }
}

fn band_starts(packing: Packing, rows: [u32], row_count: Dimension) -> List<Int> {
  var starts = List.filled(row_count.ceil_div(1 << packing.row_bits) + 1, 0)
  for row in rows { starts[row >> packing.row_bits] += 1 }
  counts_to_starts(edit starts)
  starts
}

// Sends a loose entry to its row's band.
data ByListedRow { packing: Packing, rows: [u32] }

ByListedRow is Router {
  fn route(edit self, at: Int, _band: Int, column: u32) -> Route {
    @packing.route(@rows[at], column)
  }

  fn prefetch(self, at: Int, _band: Int) { @rows.prefetch(at) }

  spec fn route_of(self, at: Int, column: u32) -> (Int, Int) {
    @packing.route_of(@rows.get(at) else 0, column)
  }
}

// Sends an entry of a compressed row to its column's band. For each band, `reached` has the old row
// that the chase has got to in that band's stretch.
type ByColumn { packing: Packing, offsets: [Int], reached: List<Int> }
  claim are_offsets(@offsets, @offsets.last() else 0)

ByColumn is Router {
  fn route(edit self, at: Int, band: Int, column: u32) -> Route {
    var row = @reached[band]
    if @offsets[row] > at { panic("a stretch is chased in rising order") }
    row += Int(@offsets[row + 1] <= at)  // This leaves only empty rows to the loop's branch.
    while @offsets[row + 1] <= at { row += 1 }
    @reached[band] = row
    @packing.route(column, u32(row))
  }

  fn prefetch(self, _at: Int, band: Int) { @offsets.prefetch(@reached[band] + 2) }

  spec fn route_of(self, at: Int, column: u32) -> (Int, Int) {
    @packing.route_of(column, u32.wrap(row_at(@offsets, at)))
  }
}

// Sends an entry that's already in its band to one of several ranges of keys.
data ByKey { smallest: u32, shift: Int } where 0 <= shift < 32

spec fn ByKey.part_of(self, key: Int) -> Int { max(key - @smallest, 0) >> @shift }

ByKey is Router {
  fn route(edit self, _at: Int, _part: Int, key: u32) -> Route {
    Route { bucket: (key - @smallest) >> @shift, key }
  }

  spec fn route_of(self, _at: Int, key: u32) -> (Int, Int) { (@part_of(key), Int(key)) }
}

// How many bits to split entries on, so that most parts fit in the scratch space even if they're
// uneven.
fn split_bits(entry_count: Size, scratch_size: Size) -> Int {
  min(u64(entry_count * 4 / scratch_size).bit_width(), max_split_bits)
}

fn choose_packing(
  rows: Dimension,
  columns: Dimension,
  entries: Size,
  scratch_size: Size,
) -> Packing {
  Packing.new(index_bits(rows) - split_bits(entries, scratch_size), columns)
}

pub type Sorter<V: Plain> {
  packing: Packing,
  scratch_size: Size,
  ranker: Ranker,
  places: List<u32> = [],
  unsorted: List<V> = [],
}

pub fn Sorter.new(packing: Packing, scratch_size: Size) -> Sorter<V> {
  Sorter { packing, scratch_size, ranker: Ranker.new() }
}

// Sorts each band, turns its keys back into columns, and returns the rows' offsets.
fn Sorter.sort_bands(
  edit self,
  starts: [Int],
  edit keys: [u32],
  edit values: [V],
  row_count: Dimension,
  packed: ProofOnly<List<Cell<V>>>,
  given: ProofOnly<List<Cell<V>>>,
) -> List<Int> {
  require values.size == keys.size
  proved require are_offsets(starts, keys.size),
    is_permutation(stored(starts, keys, values), packed)
  proved require given.size == packed.size,
    every at, cell in packed { stands_for(@packing, cell, given[at]) }
  claim result.size == row_count + 1, are_sorted(result, keys)
  claim is_permutation(stored(result, keys, values), given)

  packing = @packing
  var offsets = List.filled(row_count + 1, 0)
  spec var whole_keys = keys
  for band in 0..starts.size - 1 {
    invariant whole_keys.size == keys.size,
      are_sorted_up_to(band, starts, whole_keys, values, packed)
    invariant every at, key in whole_keys {
      keys[at] == if at < starts[band] { packing.column(key) } else { key }
    }

    invariant are_marks(offsets, rows_of(packing, starts, whole_keys), starts[band])

    (start, end) = (starts[band], starts[band + 1])
    if start == end { continue }

    spec (keys_before, values_before, marks) = (whole_keys, values, offsets)
    prove keys[start..end] == whole_keys[start..end]
    @sort(edit keys[start..end], edit values[start..end])
    spec whole_keys = whole_keys[..start] + keys[start..]
    prove keys[start..end] == whole_keys[start..end]
    proof band_is_reordered(starts, band, whole_keys, values, keys_before, values_before)
    packing.mark_ends(keys[start..end], start, 0, edit offsets[(band << packing.row_bits) + 1..])
    proof band_is_marked(packing, starts, band, offsets, marks, whole_keys, keys_before)
    packing.keep_columns(edit keys[start..end])
  }

  spec marks = offsets
  end_empty_rows(edit offsets)
  proof bands_make_rows(packing, starts, offsets, marks, keys, whole_keys, values, packed, given)
  offsets
}

// Sorts all or part of a band by key. What's too large for the scratch space, which may be one long
// row, is first chased into ranges of keys.
pub fn Sorter.sort(edit self, edit keys: [u32], edit values: [V], splits_left: Size = 32) {
  require values.size == keys.size
  decreases splits_left
  claim is_permutation(keyed(keys, values), keyed(old keys, old values)),
    never_falls(keys, 0, keys.size)

  if keys.size <= @scratch_size { return @sort_through_scratch(edit keys, edit values) }

  (smallest, largest) = key_range(keys)
  if smallest == largest { return }

  shift = max((largest - smallest).bit_width() - split_bits(keys.size, @scratch_size), 0)
  var starts = List.filled(Int((largest - smallest) >> shift) + 2, 0)
  for key in keys { starts[(key - smallest) >> shift] += 1 }
  counts_to_starts(edit starts)
  var router = ByKey { smallest, shift }
  spec first_router = router
  chase(edit keys, edit values, starts, edit router)

  for part in 0..starts.size - 1 {
    invariant are_sorted_up_to(
      part,
      starts,
      keys,
      values,
      routed(first_router, old keys, old values),
    )

    spec (keys_before, values_before) = (keys, values)
    (start, end) = (starts[part], starts[part + 1])

    // allow(deep-input): each split takes at least one of the 32 bits off the keys' range.
    @sort(edit keys[start..end], edit values[start..end], splits_left - 1)
    proof band_is_reordered(starts, part, keys, values, keys_before, values_before)
  }

  proof ranges_join(first_router, starts, keys, values, old keys, old values)
}

fn Sorter.sort_through_scratch(edit self, edit keys: [u32], edit values: [V]) {
  require values.size == keys.size
  claim is_permutation(keyed(keys, values), keyed(old keys, old values)),
    never_falls(keys, 0, keys.size)

  if keys.size <= 1 { return }

  @places.clear()
  @places.extend(keys)
  @ranker.sort(edit @places, @packing.column_bits, edit keys)

  @unsorted.clear()
  @unsorted.extend(values)
  for i, place in @places {
    invariant every done in 0..i { identical(values[@places[done]], (old values)[done]) }

    values[place] = @unsorted[i]
  }

  proof placing_reorders(@places, keys, values, old keys, old values)
}
