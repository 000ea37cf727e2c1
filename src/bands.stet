// Sorts entries by row and then by column, within their own arrays.
//
// Chasing each entry straight to its row would miss the cache at every step. So entries are chased
// into bands of neighboring rows, and each band is then finished while it's in the cache. A band
// implies the high bits of its rows, and the low bits travel in the unused top of the column.
import ./chase { Route, Router, chase, counts_to_starts }
import ./stretch

// A number of rows or columns, each of which has a u32 for its index.
pub type Dimension = Int where 0 <= it <= 1 << 32

// The most entries that are ever held outside their arrays. It's chosen to suit an L2 cache, and
// tests pass a smaller one.
const default_scratch_size = 1 << 17

// A chase slows down once its buckets' ends no longer fit in the cache.
const max_split_bits = 9

// The same goes for the counts of one band's rows.
const max_row_bits = 16

// How a key holds a column, and above that, a row's place in its band.
data Packing { row_bits: Int, column_bits: Int }
  where 0 <= row_bits <= max_row_bits and 0 <= column_bits <= 32 - row_bits

// Sorts the columns and values, and returns the offset of each row, followed by the total. `rows`
// stays as it was, so it no longer lines up with them.
pub fn sort_entries<V: Plain>(
  rows: [u32],
  edit columns: [u32],
  edit values: [V],
  row_count: Dimension,
  column_count: Dimension,
  scratch_size: Size = default_scratch_size,
) -> List<Int> {
  require rows.size == columns.size

  var sorter = Sorter.new(row_count, column_count, values, scratch_size)
  packing = sorter.packing
  starts = packing.band_starts(rows, row_count)
  var router = ByListedRow { packing, rows }
  chase(edit columns, edit values, starts, edit router)
  sorter.sort_bands(starts, edit columns, edit values, row_count)
}

// Turns compressed rows into those of the transpose, and returns the new offsets. No list of rows
// is made, since an entry's row follows from the position that the chase picks it up from.
pub fn transpose<V: Plain>(
  offsets: [Int],
  edit columns: [u32],
  edit values: [V],
  column_count: Dimension,
  scratch_size: Size = default_scratch_size,
) -> List<Int> {
  require offsets.last() == columns.size

  var sorter = Sorter.new(column_count, offsets.size - 1, values, scratch_size)
  packing = sorter.packing
  starts = packing.band_starts(columns, column_count)
  reached = starts.map(start => offsets.partition_point(offset => offset <= start) - 1)
  var router = ByColumn { packing, offsets, reached }
  chase(edit columns, edit values, starts, edit router)
  sorter.sort_bands(starts, edit columns, edit values, column_count)
}

// Writes each sorted entry's row.
pub fn fill_rows(offsets: [Int], edit rows: [u32]) {
  for row in 0..offsets.size - 1 { rows[offsets[row]..offsets[row + 1]].fill(u32(row)) }
}

// An entry's band, and its key within that band.
fn Packing.route(self, row: u32, column: u32) -> Route {
  // Nothing of a coordinate is lost in packing it.
  claim if column < 1 << @column_bits {
    @column(result.key) == column
      and (Int(result.bucket) << @row_bits) + @row_in_band(result.key) == row
  } by bits

  row_in_band = Int(row) & ((1 << @row_bits) - 1)
  Route { bucket: row >> @row_bits, key: u32(row_in_band << @column_bits) | column }
}

fn Packing.row_in_band(self, key: u32) -> Int { Int(key) >> @column_bits }
fn Packing.column(self, key: u32) -> u32 { key & u32((1 << @column_bits) - 1) }

fn Packing.band_starts(self, rows: [u32], row_count: Dimension) -> List<Int> {
  var starts = List.filled(row_count.ceil_div(1 << @row_bits) + 1, 0)
  for row in rows { starts[row >> @row_bits] += 1 }
  counts_to_starts(edit starts)
  starts
}

// Sends a loose entry to its row's band.
data ByListedRow { packing: Packing, rows: [u32] }

ByListedRow is Router {
  fn route(edit self, at: Int, _band: Int, column: u32) -> Route {
    @packing.route(@rows[at], column)
  }

  fn prefetch(self, at: Int, _band: Int) { @rows.prefetch(at) }
}

// Sends an entry of a compressed row to its column's band. For each band, `reached` has the old row
// that the chase has got to in that band's stretch.
data ByColumn { packing: Packing, offsets: [Int], reached: List<Int> }

ByColumn is Router {
  fn route(edit self, at: Int, band: Int, column: u32) -> Route {
    var row = @reached[band]
    row += Int(@offsets[row + 1] <= at)  // This leaves only empty rows to the loop's branch.
    while @offsets[row + 1] <= at { row += 1 }
    @reached[band] = row
    @packing.route(column, u32(row))
  }

  fn prefetch(self, _at: Int, band: Int) { @offsets.prefetch(@reached[band] + 2) }
}

// Sends an entry that's already in its band to one of several ranges of keys.
data ByKey { smallest: u32, shift: Int }

ByKey is Router {
  fn route(edit self, _at: Int, _part: Int, key: u32) -> Route {
    Route { bucket: (key - @smallest) >> @shift, key }
  }
}

fn index_bits(count: Dimension) -> Int { u32(max(count - 1, 0)).bit_width() }

// How many bits to split entries on, so that most parts fit in the scratch space even if they're
// uneven.
fn split_bits(entry_count: Size, scratch_size: Size) -> Int {
  min(u64(entry_count * 4 / scratch_size).bit_width(), max_split_bits)
}

type Sorter<V: Plain> {
  packing: Packing,
  scratch_keys: List<u32>,
  scratch_values: List<V>,
  row_starts: List<Int> = [],
}

fn Sorter.new(
  row_count: Dimension,
  column_count: Dimension,
  values: [V],
  scratch_size: Size,
) -> Sorter<V> {
  column_bits = index_bits(column_count)
  wanted_row_bits = max(index_bits(row_count) - split_bits(values.size, scratch_size), 0)
  row_bits = min(wanted_row_bits, min(32 - column_bits, max_row_bits))
  Sorter {
    packing: Packing { row_bits, column_bits },
    scratch_keys: List.filled(min(values.size, scratch_size) + stretch.padding, u32(0)),
    scratch_values: copy values.first_items(scratch_size),
  }
}

// Sorts each band, turns its keys back into columns, and returns the rows' offsets.
fn Sorter.sort_bands(
  edit self,
  starts: [Int],
  edit keys: [u32],
  edit values: [V],
  row_count: Dimension,
) -> List<Int> {
  var offsets = List.filled(row_count + 1, 0)
  for band in 0..starts.size - 1 {
    (start, end) = (starts[band], starts[band + 1])
    @sort(edit keys[start..end], edit values[start..end], edit offsets[band << @packing.row_bits..])
  }

  counts_to_starts(edit offsets)
  offsets
}

// Sorts all or part of a band, and adds its entries to the sizes of the band's rows. What's too
// large for the scratch space, which may be one long row, is first chased into ranges of keys.
fn Sorter.sort(edit self, edit keys: [u32], edit values: [V], edit row_sizes: [Int]) {
  if keys.is_empty() { return }

  (smallest, largest) = stretch.key_range(keys)
  first_row = @packing.row_in_band(smallest)
  if smallest == largest {
    row_sizes[first_row] += keys.size
    keys.fill(@packing.column(smallest))
  } else if keys.size <= @scratch_values.size {
    last_row = @packing.row_in_band(largest)
    @sort_through_scratch(edit keys, edit values, first_row, edit row_sizes[first_row..=last_row])
  } else {
    bits = split_bits(keys.size, @scratch_values.size)
    shift = max((largest - smallest).bit_width() - bits, 0)
    var starts = List.filled(Int((largest - smallest) >> shift) + 2, 0)
    for key in keys { starts[(key - smallest) >> shift] += 1 }
    counts_to_starts(edit starts)
    var router = ByKey { smallest, shift }
    chase(edit keys, edit values, starts, edit router)

    for part in 0..starts.size - 1 {
      (start, end) = (starts[part], starts[part + 1])

      // allow(may-not-terminate): each split takes at least one of the 32 bits off the keys' range.
      @sort(edit keys[start..end], edit values[start..end], edit row_sizes)
    }
  }
}

// Deals the entries out into their rows' stretches of the scratch space, and sorts each stretch on
// its way back. `row_sizes` begins at `first_row`.
fn Sorter.sort_through_scratch(
  edit self,
  edit keys: [u32],
  edit values: [V],
  first_row: Int,
  edit row_sizes: [Int],
) {
  require values.size == keys.size, first_row >= 0

  packing = @packing
  @row_starts.clear()
  @row_starts.grow_to(row_sizes.size + 1, 0)

  // Each row's cursor finishes at the start of the row after it.
  edit next = @row_starts[1..]
  for key in keys { next[packing.row_in_band(key) - first_row] += 1 }
  for row, size in next { row_sizes[row] += size }
  counts_to_starts(edit next)

  edit dealt_keys = @scratch_keys[..keys.size + stretch.padding]
  edit dealt_values = @scratch_values[..keys.size]
  for i, key in keys {
    row = packing.row_in_band(key) - first_row
    at = next[row]
    next[row] = at + 1
    dealt_keys[at] = packing.column(key)
    dealt_values[at] = values[i]
  }

  stretch.sort_each(@row_starts, edit dealt_keys, edit dealt_values, edit keys, edit values)
}
