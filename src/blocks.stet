// Moves entries into their bands in place, a block at a time and on several cores.
//
// Each core takes a stripe of the entries, and deals them into a small buffer for each band. A full
// buffer is written back as a *block*, over entries that have already been read. So the arrays end
// up as a row of *slots*, most of which hold a block from just one band.
//
// The bands are then finished in order. Any block that's in the way of a band's stretch is chased
// out of it, into a slot that a finished band has left.
import parallel
import ./lanes { lane_count }
import ./layout { Layout }
import ./moves as moving { Move, keys_in_line, lookahead, move_blocks, values_in_line }
import ./numbering
import ./placement { Trail }
import ./sources { Source }
import ./stripe { BlockBits, Stripe }

// Some entries of one band.
pub data Run<V: Plain> { keys: [u32], values: [V] }

// numbering.stet says how blocks and pieces are numbered.
pub type Blocks<V: Plain> {
  pub readonly layout: Layout,
  stripe_size: Size,

  // The number of entries before each piece, and its first block.
  piece_starts: List<Int> = [],
  first_blocks: List<u32> = [],
  bits: BlockBits,
  stripes: List<Stripe<V>>,
  slot_of_block: List<u32> = [],
  block_in_slot: List<u32> = [],

  // The last block is kept here. Otherwise there could be one slot too few for the unfinished
  // blocks, since the finished entries can end partway through a slot.
  last_keys: List<u32> = [],
  last_values: List<V> = [],

  // The slots before `cleared` are for finished entries, and those of the blocks before `reused`
  // have been taken again.
  cleared: Size = 0,
  reused: Size = 0,
}

pub fn Blocks.deal<V: Plain, S: Source>(
  edit keys: [u32],
  edit values: [V],
  take layout: Layout,
  bits: BlockBits,
  source: S,
) -> Blocks<V> {
  require values.size == keys.size, keys.size > 0

  stripe_size = keys.size.ceil_div(lane_count).round_up(1 << bits)
  var stripes = List.filled(keys.size.ceil_div(stripe_size), Stripe<V> { bits })
  parallel.each_index(stripes.size, k => {
    edit own_keys = keys.chunk_up_to(k, stripe_size)
    edit own_values = values.chunk_up_to(k, stripe_size)
    stripes[k].deal(edit own_keys, edit own_values, k * stripe_size, source, layout)
  })

  var blocks = Blocks { layout, stripe_size, bits, stripes }
  blocks.number(keys.size >> bits)
  if keys.size >> bits > 0 { blocks.lift_last_block(keys, values) }
  blocks
}

// Numbers the blocks, and fills in the tables that find them.
fn Blocks.number(edit self, slot_count: Size) {
  require @stripes.size > 0, slot_count <= @stripes.size * (@stripe_size >> @bits)
  require every k, stripe in @stripes {
    stripe.labels.size <= min(@stripe_size >> @bits, slot_count - k * (@stripe_size >> @bits))
  }

  piece_count = @layout.band_count() * @stripes.size
  @first_blocks = numbering.find_first_blocks(@stripes, piece_count, slot_count)
  @block_in_slot =
    numbering.number_slots(@stripes, @first_blocks, @stripe_size >> @bits, slot_count)
  for edit stripe in @stripes { stripe.labels = [] }
  @slot_of_block = numbering.find_slots(@block_in_slot)
  @piece_starts = List.filled(piece_count + 1, 0)
  for piece in 0..piece_count {
    blocks = Int(@first_blocks[piece + 1] - @first_blocks[piece])
    @piece_starts[piece + 1] =
      @piece_starts[piece] + (blocks << @bits) + @leftovers(piece).keys.size
  }
}

// The slot that this empties takes the number 0.
fn Blocks.lift_last_block(edit self, keys: [u32], values: [V]) {
  slot = @slot_of_block[@slot_of_block.size - 1]
  @last_keys = copy keys.chunk(slot, 1 << @bits)
  @last_values = copy values.chunk(slot, 1 << @bits)
  @slot_of_block[0] = slot
  @block_in_slot[slot] = 0
}

fn Blocks.piece(self, band: Int, stripe: Int) -> Int { band * @stripes.size + stripe }

// The number of entries in the bands before this one.
pub fn Blocks.band_start(self, band: Int) -> Int { @piece_starts[@piece(band, 0)] }

pub fn Blocks.band_size(self, band: Int) -> Int { @band_start(band + 1) - @band_start(band) }

pub fn Blocks.largest_band(self) -> Int {
  var largest = 0
  for band in 0..@layout.band_count() { largest = max(largest, @band_size(band)) }
  largest
}

// `places` has to be in the order that `read_band` gives the entries.
pub fn Blocks.trail(self, take places: List<u32>) -> Trail {
  starts = List.filled_by(
    @stripes.size,
    k => List.filled_by(@layout.band_count(), band => @piece_starts[@piece(band, k)]),
  )
  Trail { layout: @layout, stripe_size: @stripe_size, starts, places }
}

// Passes a band's entries to `visit` in their first order, some at a time. It first passes
// `prefetch` a block that's coming soon.
pub inline fn Blocks.read_band(
  self,
  band: Int,
  keys: [u32],
  values: [V],
  prefetch: fn(Run<V>),
  visit: fn(Run<V>),
) {
  for piece in @piece(band, 0)..@piece(band + 1, 0) {
    for block in @first_blocks[piece]..@first_blocks[piece + 1] {
      if @slot_of_block.get(block + (lookahead >> @bits) + 1) is some(slot) {
        prefetch(@slot(slot, keys, values))
      }

      visit(@block(block, keys, values))
    }

    visit(@leftovers(piece))
  }
}

inline fn Blocks.slot(self, slot: Int, keys: [u32], values: [V]) -> Run<V> {
  Run { keys: keys.chunk(slot, 1 << @bits), values: values.chunk(slot, 1 << @bits) }
}

inline fn Blocks.block(self, block: Int, keys: [u32], values: [V]) -> Run<V> {
  if block == @slot_of_block.size - 1 { return Run { keys: @last_keys, values: @last_values } }

  @slot(@slot_of_block[block], keys, values)
}

// A piece's last entries, which never filled a block.
fn Blocks.leftovers(self, piece: Int) -> Run<V> {
  (band, k) = (piece / @stripes.size, piece % @stripes.size)
  (start, end) = (band << @bits, @stripes[k].next[band])
  Run { keys: @stripes[k].keys[start..end], values: @stripes[k].values[start..end] }
}

// Brings a band of any size together at `start`, which is where the finished entries end.
pub fn Blocks.collect_band(edit self, band: Int, start: Size, edit keys: [u32], edit values: [V]) {
  var end = start
  for piece in @piece(band, 0)..@piece(band + 1, 0) {
    next_piece = Int(@first_blocks[piece + 1])
    for block in @first_blocks[piece]..=next_piece {
      run = if block < next_piece { @block(block, keys, values) } else { @leftovers(piece) }
      (held_keys, held_values) = (copy run.keys, copy run.values)
      at = replace(edit end, end + held_keys.size)
      @clear(end, min(block + 1, next_piece), edit keys, edit values)
      keys[at..end].copy_from(held_keys)
      values[at..end].copy_from(held_values)
    }
  }
}

// Leaves nothing that's still needed before `end`, which can't be past the start of the first band
// that's still to be read.
pub fn Blocks.clear_up_to(
  edit self,
  end: Size,
  unread_band: Int,
  edit keys: [u32],
  edit values: [V],
) {
  require end <= @band_start(unread_band)

  @clear(end, @first_blocks[@piece(unread_band, 0)], edit keys, edit values)
}

fn Blocks.clear(edit self, end: Size, first_unread: Int, edit keys: [u32], edit values: [V]) {
  limit = min(end.ceil_div(1 << @bits), @block_in_slot.size)
  var moves = List<Move>()
  for slot in @cleared..limit {
    block = @block_in_slot[slot]
    if block < first_unread { continue }

    // A finished block's slot is only of use if it's past the stretch that's being cleared.
    while @slot_of_block[@reused] < limit { @reused += 1 }
    target = @slot_of_block[..first_unread][@reused]
    @reused += 1
    @slot_of_block[block] = target
    @block_in_slot[target] = block
    moves.push(Move { source: u32(slot), target: u32(target - limit) })
  }

  @cleared = max(@cleared, limit)
  cut = limit << @bits
  move_blocks(moves, 1 << @bits, keys[..cut], edit keys[cut..], keys_in_line)
  move_blocks(moves, 1 << @bits, values[..cut], edit values[cut..], values_in_line)
}
