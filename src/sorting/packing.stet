// Packs an entry's coordinate into a u32 *key*.
//
// Entries are first moved into *bands* of neighboring rows. A band implies the high bits of its
// rows, so the low bits can travel in the unused top of the column.

part packing_proof

import ../common/loops { unrolled }
import ../specs/cells { Cell }
import ../specs/pattern { never_falls }
import ./chase { Route }

// A number of rows or columns, each of which has a u32 for its index.
pub type Dimension = Int where 0 <= it <= 1 << 32

// The counts of one band's rows should fit in the cache.
const max_row_bits = 16

// How a key holds a column, and above that, the low bits of a row.
pub data Packing { row_bits: Int, column_bits: Int }
  where 0 <= row_bits <= max_row_bits and 0 <= column_bits <= 32 - row_bits

// Has as many of the wanted bits of a row as there's room for.
pub fn Packing.new(wanted_row_bits: Int, column_count: Dimension) -> Packing {
  claim column_count <= 1 << result.column_bits

  column_bits = index_bits(column_count)
  Packing { row_bits: wanted_row_bits.clamp(0, min(32 - column_bits, max_row_bits)), column_bits }
}

pub fn index_bits(count: Dimension) -> Int { u32(max(count - 1, 0)).bit_width() }

// An entry's band, and its key within that band.
pub fn Packing.route(self, row: u32, column: u32) -> Route {
  // Nothing of a coordinate is lost in packing it.
  claim if column < 1 << @column_bits {
    @column(result.key) == column
      and (Int(result.bucket) << @row_bits) + @row_in_band(result.key) == row
  } by bits

  row_in_band = Int(row) & ((1 << @row_bits) - 1)
  Route { bucket: row >> @row_bits, key: u32(row_in_band << @column_bits) | column }
}

pub spec fn Packing.route_of(self, row: u32, column: u32) -> (Int, Int) {
  (@route(row, column).bucket, @route(row, column).key)
}

// The entry that a band and a key stand for.
pub spec fn Packing.unpack<V: Plain>(self, cell: Cell<V>) -> Cell<V> {
  Cell {
    ..cell,
    row: (cell.row << @row_bits) + (cell.column >> @column_bits),
    column: cell.column & ((1 << @column_bits) - 1),
  }
}

pub spec fn Packing.is_key(self, key: Int) -> Bool { key >> @column_bits < 1 << @row_bits }

pub fn Packing.row_in_band(self, key: u32) -> Int { Int(key) >> @column_bits }
pub fn Packing.column(self, key: u32) -> u32 { key & u32((1 << @column_bits) - 1) }

// Notes where each row of some sorted keys ends, if they begin at `start`. `ends` begins at the
// band's `first_row`, and its empty rows are left for `end_empty_rows`.
pub simd fn Packing.mark_ends(self, keys: [u32], start: Size, first_row: Size, edit ends: [Int]) {
  claim @has_marked(ends, old ends, keys, start, first_row)
  claim never allocates

  unrolled(keys.size, i => {
    invariant 0 <= i <= keys.size, @has_marked(ends, old ends, keys[..i], start, first_row)

    ends[@row_in_band(keys[i]) - first_row] = start + i + 1
  })
}

// Each row that has a key ends just after its last one, and the other ends are as they were.
pub spec fn Packing.has_marked(
  self,
  ends: [Int],
  before: [Int],
  keys: [u32],
  start: Int,
  first_row: Int,
) -> Bool {
  ends.size == before.size
    and (every i, key in keys {
      ends.get(@row_in_band(key) - first_row) is some(end) and end > start + i
    })
    and every row, end in ends {
      end == before[row]
        or (start < end <= start + keys.size
          and @row_in_band(keys[end - start - 1]) == first_row + row)
    }
}

// Sets the end of each row of some sorted keys, if they begin at `start`.
pub fn Packing.find_ends(self, keys: [u32], start: Size, first_row: Size, edit ends: [Int]) {
  claim if never_falls(keys, 0, keys.size) { @are_ends(ends, keys, start, first_row) }

  ends.fill(start)
  @mark_ends(keys, start, first_row, edit ends)
  end_empty_rows(edit ends)
  prove if never_falls(keys, 0, keys.size) {
    every later in 0..keys.size {
      every earlier in 0..later { @row_in_band(keys[earlier]) <= @row_in_band(keys[later]) }
    }
  }

  prove every row, end in ends {
    end == start
      or (start < end <= start + keys.size
        and @row_in_band(keys[end - start - 1]) <= first_row + row)
  }
}

pub spec fn Packing.are_ends(self, ends: [Int], keys: [u32], start: Int, first_row: Int) -> Bool {
  (every key in keys { 0 <= @row_in_band(key) - first_row < ends.size })
    and every row, end in ends {
      start <= end <= start + keys.size
        and every i, key in keys { (start + i < end) == (@row_in_band(key) <= first_row + row) }
    }
}

// An empty row ends where the one before it does.
pub fn end_empty_rows(edit ends: [Int]) {
  claim are_running_maximums(ends, old ends, ends.size)

  var latest = 0
  for row in 0..ends.size {
    invariant are_running_maximums(ends, old ends, row),
      latest == if row == 0 { 0 } else { ends[row - 1] }
    invariant every later in row..ends.size { ends[later] == (old ends)[later] }

    latest = max(latest, ends[row])
    ends[row] = latest
  }
}

pub spec fn are_running_maximums(ends: [Int], marks: [Int], count: Int) -> Bool {
  count <= ends.size == marks.size and every row in 0..count {
    ends[row] >= 0
      and (every earlier in 0..row + 1 {
        marks[earlier] <= ends[row] and ends[earlier] <= ends[row]
      })
      and (ends[row] == 0 or any earlier in 0..row + 1 { marks[earlier] == ends[row] })
  }
}

pub simd fn Packing.keep_columns(self, edit keys: [u32]) {
  claim every i, column in keys { column == @column((old keys)[i]) }

  for edit key in keys { key = @column(key) }
}
