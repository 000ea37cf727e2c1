// Chooses the sizes of bands, blocks and waves, so that their memory is limited by the number of
// rows, however many entries there are.
import ../common/lanes { lane_count }
import ../dealing/layout { Layout }
import ../dealing/stripe { BlockBits }
import ../sorting/packing { Dimension, Packing }

// With fewer entries than this, chasing them singly on one core is faster.
const min_entries = 1 << 16

// Nor do blocks of fewer than eight entries pay.
const min_block_bits = 3

// The numbers of entries to aim for in a band, and in one core's share of a wave. A band that's
// larger than `scratch` is sorted in place. Tests pass small sizes.
pub data Sizes { band: Size, share: Size, scratch: Size, block_bits: BlockBits }

pub data Plan { layout: Layout, sizes: Sizes }

// Returns none if blocks wouldn't pay, or would take too much memory. `rows` has each entry's row.
pub fn Plan.choose(rows: [u32], row_count: Dimension, column_count: Dimension) -> Plan? {
  claim if result is some(Plan { layout, .. }) {
    layout.total_rows() == row_count and column_count <= 1 << layout.packing.column_bits
  }

  // The buffers, the tables of blocks and the scratch space all have limits that depend on nothing
  // but the number of rows.
  claim if result is some(Plan { layout, sizes }) {
    buffered = (4 * layout.band_count()) << sizes.block_bits
    blocks = rows.size >> sizes.block_bits
    buffered + blocks <= 4_000_000 + 4 * row_count
      and sizes.share <= 100_000
      and sizes.scratch <= max(262_144, row_count / 8)
  }

  entries = rows.size
  if entries < min_entries { return none }

  // Larger shares, bands and blocks are a little faster, but only a large matrix is worth their
  // memory.
  share = (entries >> 9).clamp(1 << 14, 100_000)
  band = min((entries >> 12).clamp(1 << 15, 1 << 16), share)
  fewest_bands = row_count >> Packing.new(32, column_count).row_bits
  if buffer_size(entries, fewest_bands) < 1 << min_block_bits { return none }

  // Uneven rows make more bands, so blocks can't be sized until the layout is known.
  layout = Layout.new(rows, row_count, column_count, band)
  wanted = min(buffer_size(entries, layout.band_count()), share / 256)
  block_bits = try affordable_bits(wanted, entries, layout.band_count(), row_count)
  scratch = max(min(row_count / 8, entries / 16), 1 << 18)
  Plan { layout, sizes: Sizes { band, share, scratch, block_bits } }
}

// The size at which all of the buffers together hold about 4% of the entries.
fn buffer_size(entries: Size, bands: Size) -> Size { entries / 24 / (lane_count * max(bands, 1)) }

// Finds the largest blocks, up to the wanted size, that fit in the memory that's allowed. That's
// counted in items of 12 bytes: one for each buffered entry or block, and ten for each band.
fn affordable_bits(wanted: Size, entries: Size, bands: Size, rows: Dimension) -> BlockBits? {
  // The upper limit keeps the tables' numbers within a u32.
  allowance = min(4_000_000 + 4 * rows, 1 << 29)
  for bits in reverse min_block_bits..u64(wanted).bit_width().clamp(min_block_bits + 1, 17) {
    if ((lane_count * bands) << bits) + (entries >> bits) + 10 * bands <= allowance { return bits }
  }

  none
}
