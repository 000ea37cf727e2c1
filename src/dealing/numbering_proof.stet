// The lemmas about how the blocks are numbered.

part of numbering

pub proof fn piece_splits(band: Int, k: Int, stripe_count: Int) {
  require band >= 0, 0 <= k < stripe_count
  claim (band * stripe_count + k) / stripe_count == band,
    (band * stripe_count + k) % stripe_count == k
}

proof fn one_more_block<V: Plain>(stripes: [Stripe<V>], k: Int, slot: Int, piece_count: Int) {
  require 0 <= k < stripes.size, 0 <= slot < stripes[k].labels.size

  spec own = stripes[k].labels[slot] * stripes.size + k
  claim every piece in 0..piece_count {
    blocks_before(stripes, piece, k, slot + 1)
      == blocks_before(stripes, piece, k, slot) + Int(piece == own)
  }

  claim blocks_before(stripes, own, k, slot) == stripes[k].blocks_of(stripes[k].labels[slot], slot)

  piece_splits(stripes[k].labels[slot], k, stripes.size)
}

pub proof fn pieces_have_slots<V: Plain>(
  numbers: [u32],
  first_blocks: [u32],
  stripes: [Stripe<V>],
  stripe_slots: Int,
  slot_count: Int,
  piece: Int,
) {
  require stripes.size > 0,
    are_first_blocks(first_blocks, stripes, slot_count),
    0 <= piece < first_blocks.size - 1

  spec (band, k) = (piece / stripes.size, piece % stripes.size)

  require are_numbered(numbers, first_blocks, stripes, stripe_slots, k, stripes[k].labels.size)

  claim every block in first_blocks[piece]..first_blocks[piece + 1] {
    numbers.get(k * stripe_slots + nth_slot(stripes[k].labels, band, block - first_blocks[piece]))
        == block
      and has_number(numbers, block)
  }

  prove band * stripes.size + k == piece
}
