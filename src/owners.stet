// Shares the positions of a matrix among four cores, and says which entries go to each.
import masks
import parallel
import cpu/simd512

// Eight entries make a *group*, eight groups a *word*, and 512 words a *batch*.
pub const group_size = 8
pub const word_size = 8 * group_size
pub const batch_words = 512
pub const batch_groups = 8 * batch_words

// For each entry, the two bits of the quarter that has its position. Entries after the last whole
// word are left out. A batch's *reach* is one more than its largest position.
pub type Owners {
  pub readonly quarter_size: Size where it > 0,
  high: List<u8>,
  low: List<u8>,
  reaches: List<Int>,
}

// The entries of the quarter whose positions begin at `first`.
pub type Share {
  pub readonly first: Size,
  pub readonly reaches: [Int],
  high: [u8],
  low: [u8],
  flip_high: u64,
  flip_low: u64,
}

pub fn Owners.new(placement: [Int], position_count: Size) -> Owners {
  quarter_size = max(position_count.ceil_div(4), 1)
  groups = placement.size / word_size * 8
  var high = List.filled(groups, u8(0)), low = List.filled(groups, u8(0))
  var reaches = List.filled(groups.ceil_div(batch_groups), 0)
  parallel.each_index(reaches.size, batch => {
    reaches[batch] = mark(
      placement[batch * batch_words * word_size..],
      quarter_size,
      edit high.chunk_up_to(batch, batch_groups),
      edit low.chunk_up_to(batch, batch_groups),
    )
  })

  Owners { quarter_size, high, low, reaches }
}

// Fills in a batch's bits, and returns its reach.
simd fn mark(placement: [Int], quarter_size: Size, edit high: [u8], edit low: [u8]) -> Int {
  simd512.enable()
  var largest = [0; group_size]
  for word in 0..high.size / 8 {
    for group in 0..8 {
      placement.prefetch((word + 8) * word_size + group * group_size)
    }

    positions = placement.chunk(word, word_size)
    past_first = masks.bitmask_x64(k => positions[k] >= quarter_size)
    past_second = masks.bitmask_x64(k => positions[k] >= 2 * quarter_size)
    past_third = masks.bitmask_x64(k => positions[k] >= 3 * quarter_size)
    high.store_le64(8 * word, past_second)
    low.store_le64(8 * word, past_first ^ past_second ^ past_third)
    for group in 0..8 {
      for k in 0..group_size {
        largest[k] = max(largest[k], positions[group * group_size + k])
      }
    }
  }

  (largest.max() else 0) + 1
}

pub fn Owners.share(self, first: Size) -> Share {
  quarter = first / @quarter_size
  flip_high = if quarter >= 2 { 0 } else { u64.max_value() }
  flip_low = if quarter % 2 == 1 { 0 } else { u64.max_value() }
  Share { first, reaches: @reaches, high: @high, low: @low, flip_high, flip_low }
}

pub fn Share.word_count(self) -> Size { @high.size / 8 }

// A bit for each entry of a word, which is set if the entry is in this share.
pub inline fn Share.word(self, word: Size) -> u64 {
  (@high.load_le64(8 * word) ^ @flip_high) & (@low.load_le64(8 * word) ^ @flip_low)
}
