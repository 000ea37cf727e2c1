// Where the entries of the unread blocks are, and the lemmas that show that they're still there.

part of blocks

// Where one of a piece's blocks begins among the cells. Its leftovers follow its last block.
spec fn Blocks.run_start(self, piece: Int, block: Int) -> Int {
  (@piece_starts.get(piece) else 0) + ((block - (@first_blocks.get(piece) else 0)) << @bits)
}

// What's true of the tables from the start, and never changes.
spec fn Blocks.are_tabled(self) -> Bool {
  pieces = (@layout.first_rows.size - 1) * @stripes.size
  @stripes.size > 0
    and @piece_starts.size == @first_blocks.size == pieces + 1
    and are_offsets(@piece_starts, @cells.size)
    and (every later in 0..pieces + 1 {
      every earlier in 0..later { @first_blocks[earlier] <= @first_blocks[later] }
    })
    and every piece in 0..pieces { @has_leftovers(piece) }
}

spec fn Blocks.has_leftovers(self, piece: Int) -> Bool {
  opaque

  if not (@stripes.size > 0 and 0 <= piece < min(@first_blocks.size, @piece_starts.size) - 1) {
    return false
  }

  (band, stripe) = (piece / @stripes.size, @stripes[piece % @stripes.size])
  first = @run_start(piece, @first_blocks[piece + 1])
  count = @piece_starts[piece + 1] - first
  count >= 0
    and stripe.next.get(band) is some(next)
    and next == (band << @bits) + count
    and hold(stripe.keys, stripe.values, band << @bits, @cells, first, count)
}

// Past the cleared slots, the two tables agree. No unread block is in a cleared slot.
spec fn Blocks.are_linked(self, unread: Int, cleared: Int) -> Bool {
  slots = @block_in_slot.size
  @slot_of_block.size == slots + 1
    and @reused <= unread
    and 0 <= cleared <= slots
    and (every block in @reused..slots {
      slot = @slot_of_block[block]
      slot < slots and if slot < cleared { block < unread } else { @block_in_slot[slot] == block }
    })
    and every slot in cleared..slots {
      @block_in_slot[slot] < slots and @slot_of_block[@block_in_slot[slot]] == slot
    }
}

spec fn Blocks.has_block(self, block: Int, first: Int, keys: [u32], values: [V]) -> Bool {
  if block == @slot_of_block.size - 1 {
    return @last_keys.size == @last_values.size == 1 << @bits
      and hold(@last_keys, @last_values, 0, @cells, first, 1 << @bits)
  }

  @slot_of_block.get(block) is some(slot)
    and hold(keys, values, Int(slot) << @bits, @cells, first, 1 << @bits)
}

// Each block from `unread` on still has its entries.
spec fn Blocks.keep_blocks_from(self, unread: Int, keys: [u32], values: [V]) -> Bool {
  @are_tabled()
    and @are_linked(unread, @cleared)
    and keys.size == values.size == @cells.size
    and @block_in_slot.size == keys.size >> @bits
    and every piece in 0..@first_blocks.size - 1 {
      every block in @first_blocks[piece]..@first_blocks[piece + 1] {
        block < unread or @has_block(block, @run_start(piece, block), keys, values)
      }
    }
}

// Each band from this one on can still be read.
pub spec fn Blocks.keep_bands_from(self, band: Int, keys: [u32], values: [V]) -> Bool {
  opaque

  claim if result {
    keys.size == values.size == @cells.size and 0 <= band < @layout.first_rows.size
  }

  0 <= band < @layout.first_rows.size
    and @first_blocks.get(band * @stripes.size) is some(unread)
    and @keep_blocks_from(unread, keys, values)
}

pub spec fn Blocks.start_of(self, band: Int) -> Int {
  @piece_starts.get(band * @stripes.size) else 0
}

// The bands' cells follow one another.
pub spec fn Blocks.are_in_bands(self) -> Bool {
  bands = @layout.first_rows.size - 1
  (every band in 0..bands { 0 <= @start_of(band) <= @start_of(band + 1) <= @cells.size })
    and every at, cell in @cells {
      every band in 0..bands {
        (cell.row == band) == (@start_of(band) <= at < @start_of(band + 1))
      }
    }
}

pub proof fn later_bands_are_kept<V: Plain>(
  blocks: Blocks<V>,
  band: Int,
  later: Int,
  keys: [u32],
  values: [V],
) {
  require blocks.keep_bands_from(band, keys, values), band <= later < blocks.layout.first_rows.size
  claim blocks.keep_bands_from(later, keys, values)
}

// Only the blocks' slots have changed.
pub spec fn Blocks.are_like(self, other: Blocks<V>) -> Bool {
  identical(self, Blocks {
    ..other,
    slot_of_block: @slot_of_block,
    block_in_slot: @block_in_slot,
    cleared: @cleared,
    reused: @reused,
  })
}

// No unread block lies before `end`.
pub spec fn Blocks.are_clear_to(self, end: Int) -> Bool {
  end <= @cleared << @bits or @cleared == @block_in_slot.size
}

pub spec fn are_same<V: Plain>(
  start: Int,
  end: Int,
  keys: [u32],
  values: [V],
  old_keys: [u32],
  old_values: [V],
) -> Bool {
  keys.size == values.size == old_keys.size == old_values.size
    and every at in max(start, 0)..min(end, keys.size) {
      keys[at] == old_keys[at] and identical(values[at], old_values[at])
    }
}

// What has been cleared can be overwritten.
proof fn blocks_survive<V: Plain>(
  blocks: Blocks<V>,
  unread: Int,
  end: Int,
  keys: [u32],
  values: [V],
  old_keys: [u32],
  old_values: [V],
) {
  require blocks.keep_blocks_from(unread, old_keys, old_values), blocks.are_clear_to(end)
  require are_same(end, keys.size, keys, values, old_keys, old_values)
  claim blocks.keep_blocks_from(unread, keys, values)

  prove every block in unread..blocks.block_in_slot.size {
    Int(blocks.slot_of_block[block]) << blocks.bits >= end
  }
}

pub proof fn bands_survive<V: Plain>(
  blocks: Blocks<V>,
  band: Int,
  end: Int,
  keys: [u32],
  values: [V],
  old_keys: [u32],
  old_values: [V],
) {
  require blocks.keep_bands_from(band, old_keys, old_values), blocks.are_clear_to(end)
  require are_same(end, keys.size, keys, values, old_keys, old_values)
  claim blocks.keep_bands_from(band, keys, values)

  blocks_survive(
    blocks,
    blocks.first_blocks[band * blocks.stripes.size],
    end,
    keys,
    values,
    old_keys,
    old_values,
  )
}

// A block that was in slot `from` is in slot `to`, if it was moved there or neither slot was
// touched.
spec fn ends_up(moves: [Move], limit: Int, from: Int, to: Int) -> Bool {
  to >= limit and match source_of(moves, to - limit) {
    some(source) => source == from
    none => to == from
  }
}

proof fn block_arrives<T: Exact>(
  moves: [Move],
  size: Int,
  limit: Int,
  from: Int,
  to: Int,
  items: [T],
  before: [T],
) {
  spec cut = limit * size

  require size > 0,
    limit >= 0,
    ends_up(moves, limit, from, to),
    (to + 1) * size <= items.size == before.size
  require are_moved(moves, size, before[..cut], 0, items[cut..], before[cut..], items.size - cut)

  claim (from + 1) * size <= items.size,
    every at in to * size..(to + 1) * size { identical(items[at], before[at + (from - to) * size]) }

  prove every at in to * size..(to + 1) * size {
    (at - cut) / size == to - limit and (at - cut) % size == at - to * size
  }

  prove every at in to * size..(to + 1) * size {
    identical(items[cut..][at - cut], items[at])
      and before.get(at + (from - to) * size) is some(item)
      and identical(items[at], item)
  }

  prove identical(items[(to + 1) * size - 1], before[(from + 1) * size - 1])
}
