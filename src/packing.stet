// Packs an entry's coordinate into a u32 *key*.
//
// Entries are first moved into *bands* of neighboring rows. A band implies the high bits of its
// rows, so the low bits can travel in the unused top of the column.
import ./chase { Route }
import ./loops { unrolled }

// A number of rows or columns, each of which has a u32 for its index.
pub type Dimension = Int where 0 <= it <= 1 << 32

// The counts of one band's rows should fit in the cache.
const max_row_bits = 16

// How a key holds a column, and above that, the low bits of a row.
pub data Packing { row_bits: Int, column_bits: Int }
  where 0 <= row_bits <= max_row_bits and 0 <= column_bits <= 32 - row_bits

// Has as many of the wanted bits of a row as there's room for.
pub fn Packing.new(wanted_row_bits: Int, column_count: Dimension) -> Packing {
  column_bits = index_bits(column_count)
  Packing { row_bits: wanted_row_bits.clamp(0, min(32 - column_bits, max_row_bits)), column_bits }
}

pub fn index_bits(count: Dimension) -> Int { u32(max(count - 1, 0)).bit_width() }

// An entry's band, and its key within that band.
pub fn Packing.route(self, row: u32, column: u32) -> Route {
  // Nothing of a coordinate is lost in packing it.
  claim if column < 1 << @column_bits {
    @column(result.key) == column
      and (Int(result.bucket) << @row_bits) + @row_in_band(result.key) == row
  } by bits

  row_in_band = Int(row) & ((1 << @row_bits) - 1)
  Route { bucket: row >> @row_bits, key: u32(row_in_band << @column_bits) | column }
}

pub spec fn Packing.route_of(self, row: u32, column: u32) -> (Int, Int) {
  (@route(row, column).bucket, @route(row, column).key)
}

pub fn Packing.row_in_band(self, key: u32) -> Int { Int(key) >> @column_bits }
pub fn Packing.column(self, key: u32) -> u32 { key & u32((1 << @column_bits) - 1) }

// Notes where each row of some sorted keys ends, if they begin at `start`. `ends` begins at the
// band's `first_row`, and its empty rows are left for `end_empty_rows`.
pub simd fn Packing.mark_ends(self, keys: [u32], start: Size, first_row: Size, edit ends: [Int]) {
  unrolled(keys.size, i => { ends[@row_in_band(keys[i]) - first_row] = start + i + 1 })
}

// An empty row ends where the one before it does.
pub fn end_empty_rows(edit ends: [Int]) {
  var latest = 0
  for edit end in ends {
    latest = max(latest, end)
    end = latest
  }
}

pub simd fn Packing.keep_columns(self, edit keys: [u32]) {
  for edit key in keys { key = @column(key) }
}
