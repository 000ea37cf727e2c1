// Numbers the blocks that the stripes have written.
//
// A *piece* is one band's entries from one stripe. Blocks are numbered by band, then by stripe, and
// then in the order that they were filled, so a band's entries keep their order. The slots that
// start out empty get the first numbers from 1, as if their blocks were already finished.

part numbering_proof

import ../specs/places { fills_every_place }
import ./stripe { Stripe }

pub spec fn blocks_in<V: Plain>(stripes: [Stripe<V>], piece: Int) -> Int {
  if stripes.size == 0 or piece < 0 { return 0 }
  stripe = stripes[piece % stripes.size]
  stripe.blocks_of(piece / stripes.size, stripe.labels.size)
}

// How many of a piece's blocks come before slot `end` of stripe k.
spec fn blocks_before<V: Plain>(stripes: [Stripe<V>], piece: Int, k: Int, end: Int) -> Int {
  if stripes.size == 0 or piece < 0 { return 0 }
  own = piece % stripes.size
  if own < k {
    blocks_in(stripes, piece)
  } else if own == k {
    stripes[k].blocks_of(piece / stripes.size, end)
  } else {
    0
  }
}

pub spec fn are_first_blocks<V: Plain>(
  first_blocks: [u32],
  stripes: [Stripe<V>],
  slot_count: Int,
) -> Bool {
  first_blocks.size > 0
    and first_blocks[0] == 1 + slot_count - stripes.sum(stripe => stripe.labels.size)
    and first_blocks[first_blocks.size - 1] == 1 + slot_count
    and every piece in 0..first_blocks.size - 1 {
      first_blocks[piece + 1] == first_blocks[piece] + blocks_in(stripes, piece)
    }
}

// Returns the first block of each piece, and then the number after the last block.
pub fn find_first_blocks<V: Plain>(
  stripes: [Stripe<V>],
  piece_count: Size,
  slot_count: Size,
) -> List<u32> {
  claim result.size == piece_count + 1, are_first_blocks(result, stripes, slot_count)

  var counts = List.filled(piece_count, u32(0))
  for k, stripe in stripes {
    invariant every piece, count in counts { count == blocks_before(stripes, piece, k, 0) }
    invariant counts.sum() == stripes[..k].sum(done => done.labels.size)

    for slot, band in stripe.labels {
      invariant every piece, count in counts { count == blocks_before(stripes, piece, k, slot) }
      invariant counts.sum() == stripes[..k].sum(done => done.labels.size) + slot

      proof one_more_block(stripes, k, slot, piece_count)
      counts[band * stripes.size + k] += 1
    }
  }

  var first_blocks =
    List.filled(piece_count + 1, u32(1 + slot_count - stripes.sum(stripe => stripe.labels.size)))
  for piece, count in counts {
    invariant first_blocks[0] == 1 + slot_count - counts.sum(),
      first_blocks[piece] == first_blocks[0] + counts[..piece].sum()
    invariant every done in 0..piece { first_blocks[done + 1] == first_blocks[done] + counts[done] }

    first_blocks[piece + 1] = first_blocks[piece] + count
  }

  first_blocks
}

// The first `count` blocks of stripe k have their numbers. Each stripe has `stripe_slots` slots.
pub spec fn are_numbered<V: Plain>(
  numbers: [u32],
  first_blocks: [u32],
  stripes: [Stripe<V>],
  stripe_slots: Int,
  k: Int,
  count: Int,
) -> Bool {
  stripes.get(k) is some(stripe) and count <= stripe.labels.size and every slot in 0..count {
    band = stripe.labels[slot]
    first_blocks.get(band * stripes.size + k) is some(first)
      and numbers.get(k * stripe_slots + slot) is some(number)
      and number == first + stripe.blocks_of(band, slot)
  }
}

spec fn has_number(numbers: [u32], wanted: Int) -> Bool {
  any number in numbers { number == wanted }
}

// Returns the number of the block in each slot.
pub fn number_slots<V: Plain>(
  stripes: [Stripe<V>],
  first_blocks: [u32],
  stripe_slots: Size,
  slot_count: Size,
) -> List<u32> {
  proved require are_first_blocks(first_blocks, stripes, slot_count),
    stripes.size > 0,
    slot_count <= stripes.size * stripe_slots
  proved require every k, stripe in stripes {
    stripe.labels.size <= min(stripe_slots, slot_count - k * stripe_slots)
  }

  claim result.size == slot_count, every block in 1..slot_count + 1 { has_number(result, block) }
  claim every k, stripe in stripes {
    are_numbered(result, first_blocks, stripes, stripe_slots, k, stripe.labels.size)
  }

  claim first_blocks[0] > 0

  var numbers = List<u32>(), next = copy first_blocks, empty_slots: u32 = 1
  numbers.reserve(slot_count)
  for k, stripe in stripes {
    spec earlier = stripes[..k].sum(done => done.labels.size)

    invariant numbers.size == min(k * stripe_slots, slot_count),
      empty_slots == 1 + numbers.size - earlier > 0
    invariant every piece, block in next {
      block == first_blocks[piece] + blocks_before(stripes, piece, k, 0)
    }

    invariant every done in 0..k {
      are_numbered(numbers, first_blocks, stripes, stripe_slots, done, stripes[done].labels.size)
    }

    invariant every block in 1..empty_slots { has_number(numbers, block) }

    spec before = numbers
    for slot, band in stripe.labels {
      invariant before.is_prefix_of(numbers), numbers.size == before.size + slot
      invariant every piece, block in next {
        block == first_blocks[piece] + blocks_before(stripes, piece, k, slot)
      }

      invariant are_numbered(numbers, first_blocks, stripes, stripe_slots, k, slot)

      proof one_more_block(stripes, k, slot, next.size)
      numbers.push(next[band * stripes.size + k])
      next[band * stripes.size + k] += 1
    }

    spec labeled = numbers
    while numbers.size < min((k + 1) * stripe_slots, slot_count) {
      invariant labeled.is_prefix_of(numbers),
        numbers.size <= min((k + 1) * stripe_slots, slot_count)
      invariant empty_slots == 1 + numbers.size - earlier - stripe.labels.size
      invariant every block in 1..empty_slots { has_number(numbers, block) }

      numbers.push(empty_slots)
      empty_slots += 1
    }
  }

  prove every piece in 0..first_blocks.size {
    every block in 1..first_blocks[piece] { has_number(numbers, block) }
  } by {
    if piece > 0 {
      pieces_have_slots(numbers, first_blocks, stripes, stripe_slots, slot_count, piece - 1)
    }
  }

  numbers
}

// The slot of a stripe that has the nth block of a band.
pub spec fn nth_slot(labels: [u32], band: Int, n: Int) -> Int {
  opaque

  decreases labels.size
  claim if 0 <= n < labels.count(label => label == band) {
    0 <= result < labels.size
      and labels[result] == band
      and labels[..result].count(label => label == band) == n
  }

  if labels.size == 0 { return 0 }
  earlier = labels[..labels.size - 1]
  if n < earlier.count(label => label == band) { nth_slot(earlier, band, n) } else { earlier.size }
}

// Returns the slot of each block. Block 0 has none yet.
pub fn find_slots(numbers: [u32]) -> List<u32> {
  proved require every block in 1..numbers.size + 1 { has_number(numbers, block) }
  claim result.size == numbers.size + 1
  claim every slot, block in numbers { 0 < block < result.size and result[block] == slot }
  claim every block in 1..result.size {
    numbers.get(result[block]) is some(number) and number == block
  }

  spec all = numbers + [u32(0)]
  prove all[numbers.size] == 0, every slot, block in numbers { all[slot] == block }
  proof fills_every_place(all)
  var slots = List.filled(1 + numbers.size, u32(0))
  for slot, block in numbers {
    invariant every done in 0..slot { slots[numbers[done]] == done }

    slots[block] = u32(slot)
  }

  slots
}
