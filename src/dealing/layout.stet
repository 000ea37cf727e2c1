// Divides the rows into bands that have about the same number of entries.
//
// A *section* is as many rows as a key can tell apart. It's usually one band, but one that's
// crowded is cut into narrower ones. Crowding is judged from a sample, so no band's size is
// guaranteed.

part layout_proof

import cpu/simd512
import ../sorting/packing { Dimension, Packing, index_bits, routes_unpack }
import ../specs/cells as entry_cells { Cell }

const samples_in_band = 16

// A section is only cut if it seems to have this many bands' worth of entries.
const crowded = 5

// A section's bands have 2^row_bits rows each.
type Section { first_band: u32, row_bits: u8 }

// Band b has the rows first_rows[b]..first_rows[b + 1].
pub type Layout {
  pub readonly packing: Packing,
  pub readonly first_rows: List<Int>,
  sections: List<Section>,
}
  claim @first_rows.last() is some(row_count)
    and row_count <= 1 << 32
    and are_bands(@first_rows, @packing.row_bits)
    and are_sections(@sections, @first_rows, @packing.row_bits, row_count)

// The bands follow one another from row 0. None is empty, or crosses from one section to the next.
spec fn are_bands(first_rows: [Int], row_bits: Size) -> Bool {
  first_rows.first() == 0
    and (every later in 0..first_rows.size {
      every earlier in 0..later { first_rows[earlier] < first_rows[later] }
    })
    and every band in 1..first_rows.size {
      (first_rows[band] - 1) >> row_bits == first_rows[band - 1] >> row_bits
    }
}

spec fn has_row(first_rows: [Int], band: Int, row: Int) -> Bool {
  0 <= band < first_rows.size - 1 and first_rows[band] <= row < first_rows[band + 1]
}

// The sections send each row before `end` to its band. If none is cut, each is its own band.
spec fn are_sections(sections: [Section], first_rows: [Int], row_bits: Size, end: Int) -> Bool {
  sections.size < first_rows.size and every row in 0..end {
    sections.get(row >> row_bits) is some(section)
      and has_row(
        first_rows,
        section.first_band + ((row % (1 << row_bits)) >> section.row_bits),
        row,
      )
      and if sections.size == first_rows.size - 1 { has_row(first_rows, row >> row_bits, row) }
  }
}

pub spec fn Layout.total_rows(self) -> Int { @first_rows[@first_rows.size - 1] }

pub spec fn Layout.band_of(self, row: Int) -> Int {
  opaque

  claim if 0 <= row < @total_rows() { has_row(@first_rows, result, row) }

  bits = @packing.row_bits
  if @sections.size == @first_rows.size - 1 { return row >> bits }
  section = @sections.get(row >> bits) else return 0
  section.first_band + ((row % (1 << bits)) >> section.row_bits)
}

// An entry as it's dealt, with its band for a row and its key for a column.
pub spec fn Layout.pack<V: Plain>(self, cell: Cell<V>) -> Cell<V> {
  Cell {
    ..cell,
    row: @band_of(cell.row),
    column: @packing.route_of(u32.wrap(cell.row), u32.wrap(cell.column)).1,
  }
}

pub spec fn Layout.row_of(self, band: Int, key: Int) -> Int {
  first = @first_rows.get(band) else 0
  first - first % (1 << @packing.row_bits) + (key >> @packing.column_bits)
}

pub spec fn Layout.unpack<V: Plain>(self, cell: Cell<V>) -> Cell<V> {
  Cell {
    ..cell,
    row: @row_of(cell.row, cell.column),
    column: cell.column % (1 << @packing.column_bits),
  }
}

pub spec fn Layout.is_well_routed<V: Plain>(self, cell: Cell<V>) -> Bool {
  0 <= cell.column < 1 << 32 and has_row(@first_rows, cell.row, @row_of(cell.row, cell.column))
}

// Every entry has a row in the layout, and a column that a key has room for.
pub spec fn Layout.suits<V: Plain>(self, cells: [Cell<V>]) -> Bool {
  every cell in cells {
    0 <= cell.row < @total_rows() and 0 <= cell.column < 1 << @packing.column_bits
  }
}

// `rows` has each entry's row.
pub fn Layout.new(
  rows: [u32],
  row_count: Dimension,
  column_count: Dimension,
  band_size: Size,
) -> Layout {
  claim result.total_rows() == row_count, column_count <= 1 << result.packing.column_bits

  wanted_rows = row_count.ceil_div(rows.size / band_size + 1)
  packing = Packing.new(index_bits(wanted_rows * 3 / 4), column_count)
  stride = band_size.ceil_div(samples_in_band)
  var estimates = List.filled(row_count.ceil_div(1 << packing.row_bits), 0)
  for start in 0..rows.size - stride + 1 by stride {
    // A fixed stride could fall in step with the entries.
    jitter = Int(u32.wrap(start / stride) *% 0x9e37_79b1) % stride
    estimates[rows[start + jitter] >> packing.row_bits] += stride
  }

  var sections = List<Section>(), first_rows: List<Int> = [0]
  for section, estimate in estimates {
    spec done = min(section << packing.row_bits, row_count)

    invariant sections.size == section,
      first_rows.last() == done,
      are_bands(first_rows, packing.row_bits)
    invariant are_sections(sections, first_rows, packing.row_bits, done)

    cuts = if estimate > crowded * band_size { u64(estimate / band_size).bit_width() } else { 0 }

    row_bits = max(packing.row_bits - cuts, 0)
    sections.push(Section { first_band: u32(first_rows.size - 1), row_bits: u8(row_bits) })
    (start, end) = (section << packing.row_bits, min((section + 1) << packing.row_bits, row_count))
    prove every row in start..end {
      row >> packing.row_bits == section and row % (1 << packing.row_bits) == row - start
    }

    cut_section(edit first_rows, start, end, row_bits)
  }

  Layout { packing, first_rows, sections }
}

// Adds bands of 2^bits rows each, for the rows at start..end.
fn cut_section(edit first_rows: List<Int>, start: Size, end: Size, bits: Int) {
  require first_rows.last() == start, start < end, 0 <= bits <= 32
  spec first = old first_rows.size - 1
  claim (old first_rows).is_prefix_of(first_rows), first_rows.last() == end
  claim every later in first..first_rows.size {
    every earlier in first..later { start <= first_rows[earlier] < first_rows[later] <= end }
  }

  claim every row in start..end { has_row(first_rows, first + ((row - start) >> bits), row) }

  for band in 0..(end - start).ceil_div(1 << bits) {
    invariant (old first_rows).is_prefix_of(first_rows), first_rows.size == first + band + 1
    invariant every at in first..first_rows.size {
      first_rows[at] == min(start + ((at - first) << bits), end)
    }

    first_rows.push(min(start + ((band + 1) << bits), end))
  }
}

pub fn Layout.band_count(self) -> Size { @first_rows.size - 1 }
pub fn Layout.row_count(self, band: Int) -> Size { @first_rows[band + 1] - @first_rows[band] }

// Replaces each row with its band.
pub simd fn Layout.find_bands(self, edit rows: [u32]) {
  claim every i, row in old rows { rows[i] == @band_of(row) }

  simd512.enable()
  row_bits = @packing.row_bits
  if @band_count() == @sections.size {
    for edit row in rows { row >>= row_bits }
    return
  }

  for edit row in rows {
    section = @sections[row >> row_bits]
    row = section.first_band + ((row & u32((1 << row_bits) - 1)) >> section.row_bits)
  }
}

// Replaces each row with its band, and each column with its key.
pub simd fn Layout.route(self, edit rows: [u32], edit columns: [u32]) {
  require columns.size == rows.size
  claim every i, row in old rows {
    rows[i] == @band_of(row) and columns[i] == @packing.route_of(row, (old columns)[i]).1
  }

  simd512.enable()
  packing = @packing
  for i, edit column in columns { column = packing.route(rows[i], column).key }
  @find_bands(edit rows)
}

// The smallest key that a band could have.
pub fn Layout.first_key(self, band: Int) -> u32 {
  claim @first_rows.get(band) == @row_of(band, result)

  @packing.route(u32(@first_rows[band]), 0).key
}
