// Divides the rows into bands that have about the same number of entries.
//
// A *section* is as many rows as a key can tell apart. It's usually one band, but one that's
// crowded is cut into narrower ones. Crowding is judged from a sample, so no band's size is
// guaranteed.
import cpu/simd512
import ./packing { Dimension, Packing, index_bits }

const samples_in_band = 16

// A section is only cut if it seems to have this many bands' worth of entries.
const crowded = 5

// A section's bands have 2^row_bits rows each.
type Section { first_band: u32, row_bits: u8 }

// Band b has the rows first_rows[b]..first_rows[b + 1].
pub type Layout {
  pub readonly packing: Packing,
  pub readonly first_rows: List<Int>,
  sections: List<Section>,
}

// `rows` has each entry's row.
pub fn Layout.new(
  rows: [u32],
  row_count: Dimension,
  column_count: Dimension,
  band_size: Size,
) -> Layout {
  wanted_rows = row_count.ceil_div(rows.size / band_size + 1)
  packing = Packing.new(index_bits(wanted_rows * 3 / 4), column_count)
  stride = band_size.ceil_div(samples_in_band)
  var estimates = List.filled(row_count.ceil_div(1 << packing.row_bits), 0)
  for start in 0..rows.size - stride + 1 by stride {
    // A fixed stride could fall in step with the entries.
    jitter = Int(u32.wrap(start / stride) *% 0x9e37_79b1) % stride
    estimates[rows[start + jitter] >> packing.row_bits] += stride
  }

  var sections = List<Section>(), first_rows = List<Int>()
  for section, estimate in estimates {
    cuts = if estimate > crowded * band_size { u64(estimate / band_size).bit_width() } else { 0 }

    row_bits = max(packing.row_bits - cuts, 0)
    sections.push(Section { first_band: u32(first_rows.size), row_bits: u8(row_bits) })
    end = min((section + 1) << packing.row_bits, row_count)
    for row in section << packing.row_bits..end by 1 << row_bits { first_rows.push(row) }
  }

  first_rows.push(row_count)
  Layout { packing, first_rows, sections }
}

pub fn Layout.band_count(self) -> Size { @first_rows.size - 1 }
pub fn Layout.row_count(self, band: Int) -> Size { @first_rows[band + 1] - @first_rows[band] }

// Replaces each row with its band.
pub simd fn Layout.find_bands(self, edit rows: [u32]) {
  simd512.enable()
  row_bits = @packing.row_bits
  if @band_count() == @sections.size {
    for edit row in rows { row >>= row_bits }
    return
  }

  for edit row in rows {
    section = @sections[row >> row_bits]
    row = section.first_band + ((row & u32((1 << row_bits) - 1)) >> section.row_bits)
  }
}

// Replaces each row with its band, and each column with its key.
pub simd fn Layout.route(self, edit rows: [u32], edit columns: [u32]) {
  require columns.size == rows.size

  simd512.enable()
  packing = @packing
  for i, edit column in columns { column = packing.route(rows[i], column).key }
  @find_bands(edit rows)
}

// The smallest key that a band could have.
pub fn Layout.first_key(self, band: Int) -> u32 { @packing.route(u32(@first_rows[band]), 0).key }
