// The lemma that shows that a band keeps its entries as it's sorted.

part of long_bands

proof fn sorting_keeps_band<V: Value>(
  blocks: Blocks<V>,
  band: Int,
  keys: [u32],
  values: [V],
  old_keys: [u32],
  old_values: [V],
) {
  spec (start, end) = (blocks.start_of(band), blocks.start_of(band + 1))

  require blocks.are_in_bands(), 0 <= band < blocks.layout.first_rows.size - 1
  require has_sorted(keys, values, old_keys, old_values, start, end),
    hold(old_keys, old_values, start, blocks.cells, start, end - start)

  claim is_sorted(blocks, band, keys, values)

  (now, before) = (
    keyed(keys[start..end], values[start..end]),
    keyed(old_keys[start..end], old_values[start..end]),
  )
  permutation_map(now, before, cell => Cell { ..cell, row: band })
  prove identical(
    now.map(cell => Cell { ..cell, row: band }),
    in_row(band, keys[start..end], values[start..end]),
  )
  prove identical(before.map(cell => Cell { ..cell, row: band }), cells_of(blocks, band))
}
