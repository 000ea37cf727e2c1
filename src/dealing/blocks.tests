import random
import ./sources { Listed }

// Reads each band in turn, and then overwrites as much as it may, or half of that.
fn check_blocks(rows: [u32], bits: BlockBits, band_size: Size, is_shrinking: Bool) {
  var keys = List.filled_by(rows.size, at => u32(at)), values = List.filled_by(rows.size, at => at)
  layout = Layout.new(rows, 64, rows.size, band_size)
  var blocks = Blocks.deal(edit keys, edit values, layout, bits, Listed { rows })

  positions = List.filled_by(rows.size, at => at)
  for band in 0..layout.band_count() {
    var seen = List<Int>()
    blocks.read_band(
      band,
      keys,
      values,
      _ => {},
      (_, run) => {
        expect run.keys.map(key => Int(layout.packing.column(key))) == run.values
        seen.extend(run.values)
      },
    )

    expect seen
      == positions.filter(at => layout.first_rows[band] <= rows[at] < layout.first_rows[band + 1])
    expect seen.size == blocks.band_start(band + 1) - blocks.band_start(band)

    end = blocks.band_start(band + 1) >> Int(is_shrinking)
    blocks.clear_up_to(end, band + 1, edit keys, edit values)
    keys[..end].fill(0)
    values[..end].fill(-1)
  }
}

test "each band keeps its entries, in order, while those before it are overwritten" (
  size: u8,
  band_size: u8,
  is_shrinking: Bool,
) {
  var rng = random.new(band_size)
  rows = List.filled_by(Int(size) + 1, _ => u32(rng.below(64)))
  check_blocks(rows, each(0, 2, 4), Int(band_size) + 1, is_shrinking)
}

test "more entries than are routed at once, in order, in reverse order or in none" {
  rising = List.filled_by(1500, at => u32(at / 24))
  rows = each(copy rising, rising.reversed(), List.filled_by(1500, at => u32(at * at % 61)))
  check_blocks(rows, 3, 100, each(false, true))
}

test "finished entries can end partway through a slot when all the rest are in whole blocks" {
  check_blocks(List.filled(16, u32(63)) + [u32(0)], 2, 1, false)
}

test "entries that come in runs for one band" {
  run_size = each(5, 8, 9, 100)
  rows = List.filled_by(4500, at => u32((at / run_size).pow(2) % 61))
  check_blocks(rows, each(2, 5), 500, false)
}
