// The lemmas that show that the tables find every entry that the stripes have dealt.

part of blocks

spec fn in_stripe<T: Exact>(items: [T], k: Int, stripe_size: Size) -> [T] {
  items[
    (k * stripe_size).clamp(0, items.size)..(k * stripe_size + stripe_size).clamp(0, items.size)
  ]
}

spec fn is_dealt<V: Plain>(
  stripe: Stripe<V>,
  k: Int,
  stripe_size: Size,
  bits: Int,
  bands: Int,
  given: [Cell<V>],
  keys: [u32],
  values: [V],
) -> Bool {
  own = in_stripe(given, k, stripe_size)
  stripe.bits == bits
    and stripe.next.size == bands
    and stripe.has_dealt(
      own,
      own.size,
      in_stripe(keys, k, stripe_size),
      in_stripe(values, k, stripe_size),
    )
}

spec fn of_piece<V: Plain>(
  given: [Cell<V>],
  stripe_size: Size,
  stripes: Int,
  piece: Int,
) -> [Cell<V>] {
  if stripes <= 0 {
    []
  } else {
    of_band(in_stripe(given, piece % stripes, stripe_size), piece / stripes)
  }
}

// The cells of the first few pieces.
spec fn joined<V: Plain>(
  given: [Cell<V>],
  stripe_size: Size,
  stripes: Int,
  pieces: Int,
) -> [Cell<V>] {
  decreases max(pieces, 0)

  if pieces <= 0 { return [] }
  joined(given, stripe_size, stripes, pieces - 1)
    + of_piece(given, stripe_size, stripes, pieces - 1)
}

spec fn Blocks.are_dealt(self, given: [Cell<V>], keys: [u32], values: [V]) -> Bool {
  bands = @layout.first_rows.size - 1
  given.size == keys.size == values.size
    and @stripes.size > 0
    and @stripe_size % (1 << @bits) == 0
    and (@stripes.size - 1) * @stripe_size < keys.size <= @stripes.size * @stripe_size
    and identical(@cells, joined(given, @stripe_size, @stripes.size, bands * @stripes.size))
    and (every cell in given { 0 <= cell.row < bands })
    and every k, stripe in @stripes {
      is_dealt(stripe, k, @stripe_size, @bits, bands, given, keys, values)
    }
}

// The first few pieces are as large as their blocks and their leftovers.
spec fn Blocks.has_sized(self, pieces: Int) -> Bool {
  @stripes.size > 0
    and 0 <= pieces < min(@piece_starts.size, @first_blocks.size)
    and @piece_starts[0] == 0
    and every piece in 0..pieces {
      @piece_starts[piece + 1]
        == @run_start(piece, @first_blocks[piece + 1])
          + @stripes[piece % @stripes.size].buffered(piece / @stripes.size)
    }
}

spec fn Blocks.has_piece(self, piece: Int, keys: [u32], values: [V]) -> Bool {
  0 <= piece < @first_blocks.size - 1
    and every block in @first_blocks[piece]..@first_blocks[piece + 1] {
      @slot_of_block.get(block) is some(slot)
        and hold(keys, values, Int(slot) << @bits, @cells, @run_start(piece, block), 1 << @bits)
    }
}

spec fn Blocks.are_inverses(self) -> Bool {
  @slot_of_block.size == @block_in_slot.size + 1
    and (every slot, block in @block_in_slot {
      0 < block < @slot_of_block.size and @slot_of_block[block] == slot
    })
    and every block in 1..@slot_of_block.size {
      @block_in_slot.get(@slot_of_block[block]) is some(number) and number == block
    }
}

// How things stand before the last block is lifted.
spec fn Blocks.are_all_in_slots(self, keys: [u32], values: [V]) -> Bool {
  @are_tabled()
    and @are_inverses()
    and @cleared == 0
    and @reused == 0
    and @first_blocks[0] > 0
    and keys.size == values.size == @cells.size
    and @block_in_slot.size == keys.size >> @bits
    and every piece in 0..@first_blocks.size - 1 { @has_piece(piece, keys, values) }
}

proof fn stripes_fit_their_slots<V: Plain>(
  blocks: Blocks<V>,
  given: [Cell<V>],
  keys: [u32],
  values: [V],
) {
  require blocks.are_dealt(given, keys, values)

  spec (slots, each) = (keys.size >> blocks.bits, blocks.stripe_size >> blocks.bits)
  claim slots <= blocks.stripes.size * each,
    every k, stripe in blocks.stripes { stripe.labels.size <= min(each, slots - k * each) }

  prove each << blocks.bits == blocks.stripe_size
  prove every k, stripe in blocks.stripes {
    stripe.labels.size << blocks.bits <= blocks.stripe_size
      and (k * each + stripe.labels.size) << blocks.bits <= keys.size
  }
}

proof fn piece_is_in_place<V: Plain>(
  given: [Cell<V>],
  stripe_size: Size,
  stripes: Int,
  piece: Int,
  pieces: Int,
) {
  require 0 <= piece < pieces
  decreases pieces

  spec (start, own, all) = (
    joined(given, stripe_size, stripes, piece).size,
    of_piece(given, stripe_size, stripes, piece),
    joined(given, stripe_size, stripes, pieces),
  )
  claim start + own.size <= all.size,
    every at in start..start + own.size { identical(all[at], own[at - start]) }

  if piece < pieces - 1 {
    piece_is_in_place(given, stripe_size, stripes, piece, pieces - 1)
  }
}

proof fn pieces_make_a_band<V: Plain>(
  given: [Cell<V>],
  stripe_size: Size,
  stripes: Int,
  band: Int,
  k: Int,
) {
  require band >= 0, 0 <= k <= stripes
  decreases k
  claim identical(
    joined(given, stripe_size, stripes, band * stripes + k),
    joined(given, stripe_size, stripes, band * stripes)
      + of_band(given[..min(k * stripe_size, given.size)], band),
  )

  if k > 0 {
    pieces_make_a_band(given, stripe_size, stripes, band, k - 1)
    piece_splits(band, k - 1, stripes)
    prove identical(
      given[..min(k * stripe_size, given.size)],
      given[..min((k - 1) * stripe_size, given.size)] + in_stripe(given, k - 1, stripe_size),
    )
  }
}

// Joining the pieces sorts the entries by band.
proof fn bands_join<V: Plain>(given: [Cell<V>], stripe_size: Size, stripes: Int, bands: Int) {
  require bands >= 0,
    stripes > 0,
    given.size <= stripes * stripe_size,
    every cell in given { cell.row >= 0 }
  decreases bands

  spec all = joined(given, stripe_size, stripes, bands * stripes)
  claim is_permutation(all, given.filter(cell => cell.row < bands)),
    every cell in all { cell.row < bands }
  claim every band in 0..bands + 1 {
    start = joined(given, stripe_size, stripes, band * stripes).size
    start <= all.size and every at, cell in all { (cell.row < band) == (at < start) }
  }

  if bands > 0 {
    bands_join(given, stripe_size, stripes, bands - 1)
    pieces_make_a_band(given, stripe_size, stripes, bands - 1, stripes)
    prove identical(
      all,
      joined(given, stripe_size, stripes, (bands - 1) * stripes) + of_band(given, bands - 1),
    )
    band_has_no_others(given, bands - 1)
    one_more_band(given, bands - 1)
  }
}

// `filter` claims this too, but its claims can't be proved for a type that has its own `equals`.
proof fn band_has_no_others<V: Plain>(given: [Cell<V>], band: Int) {
  claim every cell in of_band(given, band) { cell.row == band }

  if given.size > 0 { band_has_no_others(given[..given.size - 1], band) }
}

pub proof fn one_more_band<V: Plain>(given: [Cell<V>], band: Int) {
  claim is_permutation(
    given.filter(cell => cell.row < band) + of_band(given, band),
    given.filter(cell => cell.row < band + 1),
  )

  if given.size > 0 { one_more_band(given[..given.size - 1], band) }
}

// The tables were made from `labeled`, whose stripes still had their labels.
spec fn Blocks.are_made_from(
  self,
  labeled: Blocks<V>,
  given: [Cell<V>],
  keys: [u32],
  values: [V],
) -> Bool {
  (stripes, pieces) = (labeled.stripes, (@layout.first_rows.size - 1) * @stripes.size)
  identical(self, Blocks { ..labeled, stripes: @stripes, slot_of_block: @slot_of_block })
    and labeled.are_dealt(given, keys, values)
    and labeled.has_sized(pieces)
    and @are_inverses()
    and @stripes.size == stripes.size
    and @first_blocks.size == @piece_starts.size == pieces + 1
    and @block_in_slot.size == keys.size >> @bits
    and are_first_blocks(@first_blocks, stripes, @block_in_slot.size)
    and every k, stripe in stripes {
      identical(@stripes[k], Stripe { ..stripe, labels: [] })
        and are_numbered(
          @block_in_slot,
          @first_blocks,
          stripes,
          @stripe_size >> @bits,
          k,
          stripe.labels.size,
        )
    }
}

proof fn pieces_have_their_sizes<V: Plain>(
  blocks: Blocks<V>,
  labeled: Blocks<V>,
  given: [Cell<V>],
  keys: [u32],
  values: [V],
  piece: Int,
) {
  require blocks.are_made_from(labeled, given, keys, values), 0 <= piece < blocks.piece_starts.size
  decreases piece
  claim blocks.piece_starts[piece]
    == joined(given, blocks.stripe_size, blocks.stripes.size, piece).size

  if piece > 0 {
    pieces_have_their_sizes(blocks, labeled, given, keys, values, piece - 1)
    (band, k) = ((piece - 1) / blocks.stripes.size, (piece - 1) % blocks.stripes.size)
    own = in_stripe(given, k, blocks.stripe_size)
    prove band < labeled.stripes[k].next.size
    prove labeled.stripes[k].has_buffered(band, own, own.size)
  }
}

proof fn tables_find_piece<V: Plain>(
  blocks: Blocks<V>,
  labeled: Blocks<V>,
  given: [Cell<V>],
  keys: [u32],
  values: [V],
  piece: Int,
) {
  require blocks.are_made_from(labeled, given, keys, values),
    0 <= piece < blocks.piece_starts.size - 1
  claim blocks.has_leftovers(piece), blocks.has_piece(piece, keys, values)

  (stripes, stripe_size, bits) = (blocks.stripes.size, blocks.stripe_size, blocks.bits)
  (band, k) = (piece / stripes, piece % stripes)
  (stripe, own) = (labeled.stripes[k], in_stripe(given, k, stripe_size))
  pieces_have_their_sizes(blocks, labeled, given, keys, values, piece)
  piece_is_in_place(given, stripe_size, stripes, piece, blocks.piece_starts.size - 1)
  prove band < stripe.next.size
  prove stripe.has_buffered(band, own, own.size)
  prove blocks.has_leftovers(piece)
  pieces_have_slots(
    blocks.block_in_slot,
    blocks.first_blocks,
    labeled.stripes,
    stripe_size >> bits,
    blocks.block_in_slot.size,
    piece,
  )
  prove (stripe_size >> bits) << bits == stripe_size
  prove every block in blocks.first_blocks[piece]..blocks.first_blocks[piece + 1] {
    blocks.slot_of_block.get(block) is some(slot)
      and hold(
        keys,
        values,
        Int(slot) << bits,
        blocks.cells,
        blocks.run_start(piece, block),
        1 << bits,
      )
  } by {
    n = block - blocks.first_blocks[piece]
    own_slot = nth_slot(stripe.labels, band, n)
    prove 0 <= own_slot < stripe.labels.size
      and stripe.labels[own_slot] == band
      and stripe.blocks_of(band, own_slot) == n
    prove block < blocks.slot_of_block.size
      and blocks.slot_of_block[block] == k * (stripe_size >> bits) + own_slot
    prove hold(
      in_stripe(keys, k, stripe_size),
      in_stripe(values, k, stripe_size),
      own_slot << bits,
      of_band(own, band),
      n << bits,
      1 << bits,
    )
    prove hold(
      keys,
      values,
      k * stripe_size + (own_slot << bits),
      of_band(own, band),
      n << bits,
      1 << bits,
    )
  }
}

proof fn tables_find_blocks<V: Plain>(
  blocks: Blocks<V>,
  labeled: Blocks<V>,
  given: [Cell<V>],
  keys: [u32],
  values: [V],
) {
  require blocks.are_made_from(labeled, given, keys, values),
    blocks.cleared == 0,
    blocks.reused == 0,
    blocks.first_blocks[0] > 0
  claim blocks.are_all_in_slots(keys, values),
    blocks.are_in_bands(),
    is_permutation(blocks.cells, given)

  (stripes, first_blocks) = (blocks.stripes.size, blocks.first_blocks)
  bands_join(given, blocks.stripe_size, stripes, blocks.layout.first_rows.size - 1)
  prove is_permutation(blocks.cells, given)
  prove every piece, start in blocks.piece_starts {
    start == joined(given, blocks.stripe_size, stripes, piece).size
  } by {
    pieces_have_their_sizes(blocks, labeled, given, keys, values, piece)
  }

  sorted_offsets(blocks.piece_starts, blocks.cells.size)
  prove every piece in 0..first_blocks.size - 1 {
    blocks.has_leftovers(piece) and blocks.has_piece(piece, keys, values)
  } by {
    tables_find_piece(blocks, labeled, given, keys, values, piece)
  }

  prove every later in 0..first_blocks.size {
    every earlier in 0..later { first_blocks[earlier] <= first_blocks[later] }
  }

  prove every band in 0..blocks.layout.first_rows.size {
    blocks.start_of(band) == joined(given, blocks.stripe_size, stripes, band * stripes).size
  }
}

// Each band has its entries in the order that they were given.
pub spec fn Blocks.keep_the_order_of(self, given: [Cell<V>]) -> Bool {
  given.size <= @stripes.size * @stripe_size and every band in 0..@layout.first_rows.size - 1 {
    (start, end) = (@start_of(band), @start_of(band + 1))
    0 <= start <= end <= @cells.size
      and identical(@cells[start..end], of_band(given, band))
      and every k in 0..@stripes.size {
        @piece_starts.get(band * @stripes.size + k) is some(first)
          and first == start + of_band(given[..min(k * @stripe_size, given.size)], band).size
      }
  }
}

proof fn joining_only_adds<V: Plain>(
  given: [Cell<V>],
  stripe_size: Size,
  stripes: Int,
  fewer: Int,
  pieces: Int,
) {
  require 0 <= fewer <= pieces
  decreases pieces

  spec (part, all) =
    (joined(given, stripe_size, stripes, fewer), joined(given, stripe_size, stripes, pieces))
  claim part.size <= all.size, identical(all[..part.size], part)

  if fewer < pieces {
    joining_only_adds(given, stripe_size, stripes, fewer, pieces - 1)
  }
}

proof fn tables_keep_order<V: Plain>(
  blocks: Blocks<V>,
  labeled: Blocks<V>,
  given: [Cell<V>],
  keys: [u32],
  values: [V],
) {
  require blocks.are_made_from(labeled, given, keys, values)
  claim blocks.keep_the_order_of(given)

  (stripes, bands) = (blocks.stripes.size, blocks.layout.first_rows.size - 1)
  prove every piece, start in blocks.piece_starts {
    start == joined(given, blocks.stripe_size, stripes, piece).size
  } by {
    pieces_have_their_sizes(blocks, labeled, given, keys, values, piece)
  }

  prove every band in 0..bands {
    (start, end) = (blocks.start_of(band), blocks.start_of(band + 1))
    0 <= start <= end <= blocks.cells.size
      and identical(blocks.cells[start..end], of_band(given, band))
  } by {
    pieces_make_a_band(given, blocks.stripe_size, stripes, band, stripes)
    joining_only_adds(given, blocks.stripe_size, stripes, (band + 1) * stripes, bands * stripes)
  }

  prove every band in 0..bands {
    every k in 0..stripes {
      blocks.piece_starts.get(band * stripes + k) is some(first)
        and first
          == blocks.start_of(band)
            + of_band(given[..min(k * blocks.stripe_size, given.size)], band).size
    }
  } by {
    pieces_make_a_band(given, blocks.stripe_size, stripes, band, k)
  }
}

pub spec fn Blocks.have_left(self, trail: Trail) -> Bool {
  identical(trail.layout, @layout)
    and trail.stripe_size == @stripe_size
    and trail.starts.size == @stripes.size
    and every k, starts in trail.starts {
      starts.size == @layout.first_rows.size - 1
        and every band, start in starts { @piece_starts.get(band * @stripes.size + k) == start }
    }
}

pub proof fn trail_finds_cell<V: Plain>(blocks: Blocks<V>, trail: Trail, given: [Cell<V>], i: Int) {
  require blocks.have_left(trail),
    blocks.keep_the_order_of(given),
    0 <= i < given.size,
    0 <= given[i].row < blocks.layout.first_rows.size - 1

  spec bands = given.map(cell => cell.row)
  claim blocks.cells.get(trail.index_of(bands, i)) is some(cell) and identical(cell, given[i])

  (band, k) = (given[i].row, i / blocks.stripe_size)
  first = k * blocks.stripe_size
  prove 0 <= k < blocks.stripes.size, first <= i
  run_is_next_in_band(given, i, i + 1, band)
  band_is_counted(given, band, first, i + 1)
  prove trail.index_of(bands, i) == blocks.start_of(band) + of_band(given[..i], band).size
}

proof fn band_is_counted<V: Plain>(given: [Cell<V>], band: Int, start: Int, end: Int) {
  require 0 <= start <= end <= given.size
  decreases end
  claim given.map(cell => cell.row)[start..end].count_of(band)
    == of_band(given[..end], band).size - of_band(given[..start], band).size

  if start < end { band_is_counted(given, band, start, end - 1) }
}
