// Moves entries into their bands in place, a block at a time and on several cores.
//
// Each core takes a stripe of the entries, and deals them into a small buffer for each band. A full
// buffer is written back as a *block*, over entries that have already been read. So the arrays end
// up as a row of *slots*, most of which hold a block from just one band.
//
// The bands are then finished in order. Any block that's in the way of a band's stretch is chased
// out of it, into a slot that a finished band has left.

part blocks_proof, dealing_proof

import parallel
import ../common/lanes { lane_count }
import ../refills/placement { Trail }
import ../specs/cells as entry_cells { Cell }
import ../specs/pattern { are_offsets, sorted_offsets }
import ./layout { Layout }
import ./moves as moving {
  Move, are_moved, source_of, keys_in_line, lookahead, move_blocks, values_in_line,
}
import ./numbering { are_first_blocks, are_numbered, nth_slot, piece_splits, pieces_have_slots }
import ./sources { Source }
import ./stripe { BlockBits, Stripe, hold, of_band, packed, run_is_next_in_band }

// Some entries of one band.
pub data Run<V: Plain> { keys: [u32], values: [V] }

// numbering.stet says how blocks and pieces are numbered.
pub type Blocks<V: Plain> {
  pub readonly layout: Layout,
  stripe_size: Size,

  // Each entry's band, key and value, in the order that the bands are read.
  pub readonly cells: ProofOnly<List<Cell<V>>> = proof_only([]),

  // The number of entries before each piece, and its first block.
  piece_starts: List<Int> = [],
  first_blocks: List<u32> = [],
  bits: BlockBits,
  stripes: List<Stripe<V>>,
  slot_of_block: List<u32> = [],
  block_in_slot: List<u32> = [],

  // The last block is kept here. Otherwise there could be one slot too few for the unfinished
  // blocks, since the finished entries can end partway through a slot.
  last_keys: List<u32> = [],
  last_values: List<V> = [],

  // The slots before `cleared` are for finished entries, and those of the blocks before `reused`
  // have been taken again.
  cleared: Size = 0,
  reused: Size = 0,
}

pub fn Blocks.deal<V: Plain, S: Source>(
  edit keys: [u32],
  edit values: [V],
  take layout: Layout,
  bits: BlockBits,
  source: S,
) -> Blocks<V> {
  require values.size == keys.size, keys.size > 0
  spec given = packed(source, old layout, 0, old keys, old values)
  proved require every cell in given { 0 <= cell.row < layout.first_rows.size - 1 }
  claim identical(result.layout, layout), result.keep_bands_from(0, keys, values)
  claim is_permutation(result.cells, given), result.are_in_bands(), result.keep_the_order_of(given)

  stripe_size = keys.size.ceil_div(lane_count << bits) << bits
  stripes = deal_stripes(edit keys, edit values, layout, bits, stripe_size, source)
  var blocks = Blocks { layout, stripe_size, bits, stripes }
  blocks.cells = proof_only(
    joined(
      given,
      stripe_size,
      blocks.stripes.size,
      (blocks.layout.first_rows.size - 1) * blocks.stripes.size,
    )
  )
  blocks.number(keys, values, proof_only(given))
  if keys.size >> bits > 0 { blocks.lift_last_block(keys, values) }
  blocks
}

fn deal_stripes<V: Plain, S: Source>(
  edit keys: [u32],
  edit values: [V],
  layout: Layout,
  bits: BlockBits,
  stripe_size: Size,
  source: S,
) -> List<Stripe<V>> {
  require values.size == keys.size, stripe_size > 0
  spec given = packed(source, layout, 0, old keys, old values)
  claim result.size == keys.size.ceil_div(stripe_size)
  claim every k, stripe in result {
    is_dealt(stripe, k, stripe_size, bits, layout.first_rows.size - 1, given, keys, values)
  }

  var stripes = List.filled(keys.size.ceil_div(stripe_size), Stripe<V> { bits })
  parallel.each_index(stripes.size, k => {
    invariant are_same(k * stripe_size, keys.size, keys, values, old keys, old values)
    invariant every j, stripe in stripes {
      stripe.bits == bits
        and (j >= k
          or is_dealt(
            stripe,
            j,
            stripe_size,
            bits,
            layout.first_rows.size - 1,
            given,
            keys,
            values,
          ))
    }

    edit own_keys = keys.chunk_up_to(k, stripe_size)
    edit own_values = values.chunk_up_to(k, stripe_size)
    prove identical(
      packed(source, layout, k * stripe_size, own_keys, own_values),
      in_stripe(given, k, stripe_size),
    )
    stripes[k].deal(edit own_keys, edit own_values, k * stripe_size, source, layout)
  })

  stripes
}

// Numbers the blocks, and fills in the tables that find them.
fn Blocks.number(edit self, keys: [u32], values: [V], given: ProofOnly<List<Cell<V>>>) {
  proved require @are_dealt(given, keys, values), @cleared == 0, @reused == 0
  claim @are_all_in_slots(keys, values), @are_in_bands(), is_permutation(@cells, given)
  claim @keep_the_order_of(given)
  claim identical(@layout, old @layout), @bits == old @bits

  (slot_count, piece_count) = (keys.size >> @bits, @layout.band_count() * @stripes.size)
  proof stripes_fit_their_slots(self, given, keys, values)
  @first_blocks = numbering.find_first_blocks(@stripes, piece_count, slot_count)
  @block_in_slot =
    numbering.number_slots(@stripes, @first_blocks, @stripe_size >> @bits, slot_count)
  @piece_starts = List.filled(piece_count + 1, 0)
  for piece in 0..piece_count {
    invariant @piece_starts.size == piece_count + 1, @has_sized(piece)

    blocks = Int(@first_blocks[piece + 1] - @first_blocks[piece])
    @piece_starts[piece + 1] =
      @piece_starts[piece] + (blocks << @bits) + @leftovers(piece).keys.size
  }

  // The labels are freed before the last table is made, so that it can have their memory.
  spec labeled = self
  for edit stripe in @stripes { stripe.labels = [] }
  @slot_of_block = numbering.find_slots(@block_in_slot)
  proof tables_find_blocks(self, labeled, given, keys, values)
  proof tables_keep_order(self, labeled, given, keys, values)
}

// The slot that this empties takes the number 0.
fn Blocks.lift_last_block(edit self, keys: [u32], values: [V]) {
  proved require @are_all_in_slots(keys, values), @block_in_slot.size > 0, @are_in_bands()
  claim @keep_bands_from(0, keys, values),
    @are_in_bands(),
    identical(@cells, old @cells),
    identical(@layout, old @layout)

  slot = @slot_of_block[@slot_of_block.size - 1]
  @last_keys = copy keys.chunk(slot, 1 << @bits)
  @last_values = copy values.chunk(slot, 1 << @bits)
  @slot_of_block[0] = slot
  @block_in_slot[slot] = 0
}

fn Blocks.piece(self, band: Int, stripe: Int) -> Int { band * @stripes.size + stripe }

// The number of entries in the bands before this one.
pub fn Blocks.band_start(self, band: Int) -> Int { @piece_starts[@piece(band, 0)] }

pub fn Blocks.band_size(self, band: Int) -> Int { @band_start(band + 1) - @band_start(band) }

pub fn Blocks.largest_band(self) -> Int {
  var largest = 0
  for band in 0..@layout.band_count() { largest = max(largest, @band_size(band)) }
  largest
}

// `places` has to be in the order that `read_band` gives the entries.
pub fn Blocks.trail(self, take places: List<u32>) -> Trail {
  claim @have_left(result), result.places == places

  starts = List.filled_by(
    @stripes.size,
    k => List.filled_by(@layout.band_count(), band => @piece_starts[@piece(band, k)]),
  )
  Trail { layout: @layout, stripe_size: @stripe_size, starts, places }
}

// Passes a band's entries to `visit` in their first order, some at a time, with the number that
// came before. It first passes `prefetch` a block that's coming soon.
pub inline fn Blocks.read_band(
  self,
  band: Int,
  keys: [u32],
  values: [V],
  prefetch: fn(Run<V>),
  visit: fn(Int, Run<V>),
) {
  proved require @keep_bands_from(band, keys, values), band < @layout.first_rows.size - 1

  var done = 0
  for piece in @piece(band, 0)..@piece(band + 1, 0) {
    invariant @start_of(band) + done == @piece_starts[piece]

    last = Int(@first_blocks[piece + 1])
    for block in Int(@first_blocks[piece])..last + 1 {
      invariant @start_of(band) + done
        == if block > last { @piece_starts[piece + 1] } else { @run_start(piece, block) }

      if block < last and @slot_of_block.get(block + (lookahead >> @bits) + 1) is some(slot) {
        prefetch(@slot(slot, keys, values))
      }

      run = @run(piece, block, keys, values)
      visit(done, run)
      done += run.keys.size
    }
  }
}

inline fn Blocks.slot(self, slot: Int, keys: [u32], values: [V]) -> Run<V> {
  Run { keys: keys.chunk(slot, 1 << @bits), values: values.chunk(slot, 1 << @bits) }
}

// One of a piece's blocks, or for the number after its last, its leftovers.
inline fn Blocks.run(self, piece: Int, block: Int, keys: [u32], values: [V]) -> Run<V> {
  proved require @keep_blocks_from(block, keys, values), 0 <= piece < @first_blocks.size - 1
  proved require @first_blocks[piece] <= block <= @first_blocks[piece + 1]
  spec first = @run_start(piece, block)
  claim result.values.size == result.keys.size,
    hold(result.keys, result.values, 0, @cells, first, result.keys.size)
  claim first + result.keys.size
    == if block == @first_blocks[piece + 1] {
      @piece_starts[piece + 1]
    } else {
      @run_start(piece, block + 1)
    }

  if block == @first_blocks[piece + 1] { return @leftovers(piece) }
  if block == @slot_of_block.size - 1 { return Run { keys: @last_keys, values: @last_values } }

  @slot(@slot_of_block[block], keys, values)
}

// A piece's last entries, which never filled a block.
fn Blocks.leftovers(self, piece: Int) -> Run<V> {
  (band, k) = (piece / @stripes.size, piece % @stripes.size)
  (start, end) = (band << @bits, @stripes[k].next[band])
  Run { keys: @stripes[k].keys[start..end], values: @stripes[k].values[start..end] }
}

// Brings a band of any size together, after all the entries of the bands before it.
pub fn Blocks.collect_band(edit self, band: Int, edit keys: [u32], edit values: [V]) {
  proved require @keep_bands_from(band, keys, values), band < @layout.first_rows.size - 1
  spec start = (old self).start_of(band)
  claim @are_like(old self),
    @keep_bands_from(band + 1, keys, values),
    @are_clear_to(@start_of(band + 1))
  claim are_same(0, start, keys, values, old keys, old values)
  claim hold(keys, values, start, @cells, start, @start_of(band + 1) - start)

  var end = @band_start(band)
  for piece in @piece(band, 0)..@piece(band + 1, 0) {
    invariant piece == band * @stripes.size or @are_clear_to(end)
    invariant @are_like(old self),
      start <= end == @piece_starts[piece],
      @keep_blocks_from(@first_blocks[piece], keys, values)
    invariant are_same(0, start, keys, values, old keys, old values),
      hold(keys, values, start, @cells, start, end - start)

    last = Int(@first_blocks[piece + 1])
    for block in Int(@first_blocks[piece])..last + 1 {
      invariant @are_like(old self),
        start
          <= end
          == if block > last { @piece_starts[piece + 1] } else { @run_start(piece, block) }
      invariant @keep_blocks_from(min(block, last), keys, values)
      invariant block == @first_blocks[piece] or @are_clear_to(end)
      invariant are_same(0, start, keys, values, old keys, old values),
        hold(keys, values, start, @cells, start, end - start)

      run = @run(piece, block, keys, values)
      (held_keys, held_values) = (copy run.keys, copy run.values)
      at = replace(edit end, end + held_keys.size)
      @clear(end, min(block + 1, last), edit keys, edit values)
      spec (keys_before, values_before) = (keys, values)
      keys[at..end].copy_from(held_keys)
      values[at..end].copy_from(held_values)
      proof blocks_survive(
        self,
        min(block + 1, last),
        end,
        keys,
        values,
        keys_before,
        values_before,
      )
    }
  }
}

// Leaves nothing that's still needed before `end`, which can't be past the start of the first band
// that's still to be read.
pub fn Blocks.clear_up_to(
  edit self,
  end: Size,
  unread_band: Int,
  edit keys: [u32],
  edit values: [V],
) {
  require end <= @band_start(unread_band)
  proved require @keep_bands_from(unread_band, keys, values)
  claim @are_like(old self), @keep_bands_from(unread_band, keys, values), @are_clear_to(end)
  claim are_same(0, end, keys, values, old keys, old values)

  @clear(end, @first_blocks[@piece(unread_band, 0)], edit keys, edit values)
}

fn Blocks.clear(edit self, end: Size, first_unread: Int, edit keys: [u32], edit values: [V]) {
  proved require @keep_blocks_from(first_unread, keys, values)
  claim @are_like(old self), @keep_blocks_from(first_unread, keys, values), @are_clear_to(end)
  claim are_same(0, end, keys, values, old keys, old values)

  limit = min(end.ceil_div(1 << @bits), @block_in_slot.size)
  var moves = List<Move>()
  for slot in @cleared..limit {
    invariant @are_like(old self),
      @block_in_slot.size == old @block_in_slot.size,
      @cleared == old @cleared,
      @are_linked(first_unread, slot)
    invariant every unread in first_unread..@block_in_slot.size {
      (from, to) = ((old @slot_of_block)[unread], @slot_of_block[unread])
      if to < limit { to == from } else { ends_up(moves, limit, from, to) }
    }

    invariant limit < @block_in_slot.size or moves.is_empty()

    block = @block_in_slot[slot]
    if block < first_unread { continue }

    // A finished block's slot is only of use if it's past the stretch that's being cleared.
    while @slot_of_block[@reused] < limit { @reused += 1 }
    target = @slot_of_block[..first_unread][@reused]
    @reused += 1
    @slot_of_block[block] = target
    @block_in_slot[target] = block
    moves.push(Move { source: u32(slot), target: u32(target - limit) })
  }

  @cleared = max(@cleared, limit)
  cut = limit << @bits
  move_blocks(moves, 1 << @bits, keys[..cut], edit keys[cut..], keys_in_line)
  move_blocks(moves, 1 << @bits, values[..cut], edit values[cut..], values_in_line)
  prove every unread in first_unread..@block_in_slot.size {
    every first in 0..@cells.size {
      if (old self).has_block(unread, first, old keys, old values) {
        @has_block(unread, first, keys, values)
      }
    }
  } by {
    (from, to) = ((old @slot_of_block)[unread], @slot_of_block[unread])
    block_arrives(moves, 1 << @bits, limit, from, to, keys, old keys)
    block_arrives(moves, 1 << @bits, limit, from, to, values, old values)
  }
}
