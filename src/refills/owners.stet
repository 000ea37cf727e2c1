// Shares the positions of a matrix among four cores, and says which entries go to each.

part owners_proof

import masks
import parallel
import cpu/simd512

// Eight entries make a *group*, eight groups a *word*, and 512 words a *span*.
pub const group_size = 8
pub const word_size = 8 * group_size
pub const span_words = 512
pub const span_groups = 8 * span_words

// For each entry, the two bits of the quarter that has its position. Entries after the last whole
// word are left out. A span's *reach* is one more than its largest position.
pub type Owners {
  pub readonly quarter_size: Size where it > 0,
  high: List<u64>,
  low: List<u64>,
  reaches: List<Int>,
}

// The entries of the quarter whose positions begin at `first`.
pub type Share {
  pub readonly first: Size,
  pub readonly reaches: [Int],
  high: [u64],
  low: [u64],
  flip_high: u64,
  flip_low: u64,
}

spec fn quarter_of(position: Int, quarter_size: Int) -> Int {
  Int(position >= quarter_size)
    + Int(position >= 2 * quarter_size)
    + Int(position >= 3 * quarter_size)
}

// These are the bits of the word that begins at entry `start`, all of whose positions are in reach.
spec fn is_marked(
  high: u64,
  low: u64,
  reach: Int,
  placement: [Int],
  start: Int,
  quarter_size: Int,
) -> Bool {
  opaque

  0 <= start <= placement.size - word_size and every i in start..start + word_size {
    placement[i] < reach
      and 2 * Int(has_bit(high, i - start)) + Int(has_bit(low, i - start))
        == quarter_of(placement[i], quarter_size)
  }
}

pub spec fn Owners.describe(self, placement: [Int]) -> Bool {
  @high.size == @low.size == placement.size / word_size
    and @reaches.size == (@high.size + span_words - 1) / span_words
    and every word in 0..@high.size {
      is_marked(
        @high[word],
        @low[word],
        @reaches[word / span_words],
        placement,
        word * word_size,
        @quarter_size,
      )
    }
}

pub fn Owners.new(placement: [Int], position_count: Size) -> Owners {
  claim result.describe(placement), position_count <= 4 * result.quarter_size

  quarter_size = max(position_count.ceil_div(4), 1)
  words = placement.size / word_size
  var high = List.filled(words, u64(0)), low = List.filled(words, u64(0))
  var reaches = List.filled(words.ceil_div(span_words), 0)
  parallel.each_index(reaches.size, span => {
    invariant every word in 0..min(span * span_words, words) {
      is_marked(
        high[word],
        low[word],
        reaches[word / span_words],
        placement,
        word * word_size,
        quarter_size,
      )
    }

    reaches[span] = mark(
      placement,
      span * span_words,
      quarter_size,
      edit high.chunk_up_to(span, span_words),
      edit low.chunk_up_to(span, span_words),
    )
  })

  Owners { quarter_size, high, low, reaches }
}

// Fills in the bits of the span that begins at word `first`, and returns its reach.
simd fn mark(
  placement: [Int],
  first: Size,
  quarter_size: Size,
  edit high: [u64],
  edit low: [u64],
) -> Int {
  require low.size == high.size, (first + high.size) * word_size <= placement.size
  claim every word in first..first + high.size {
    is_marked(
      high[word - first],
      low[word - first],
      result,
      placement,
      word * word_size,
      quarter_size,
    )
  }

  simd512.enable()
  var largest = [0; group_size]
  for word in first..first + high.size {
    invariant every done in first..word {
      is_marked(
        high[done - first],
        low[done - first],
        1 << 63,
        placement,
        done * word_size,
        quarter_size,
      )
    }

    invariant every i in first * word_size..word * word_size {
      placement[i] <= largest[i % group_size]
    }

    for group in 0..8 {
      placement.prefetch((word + 8) * word_size + group * group_size)
    }

    positions = placement.chunk(word, word_size)
    past_first = masks.bitmask_x64(k => positions[k] >= quarter_size)
    past_second = masks.bitmask_x64(k => positions[k] >= 2 * quarter_size)
    past_third = masks.bitmask_x64(k => positions[k] >= 3 * quarter_size)
    high[word - first] = past_second
    low[word - first] = past_first ^ past_second ^ past_third
    for group in 0..8 {
      invariant every i in first * word_size..word * word_size + group * group_size {
        placement[i] <= largest[i % group_size]
      }

      for k in 0..group_size {
        invariant every i in first * word_size..word * word_size + group * group_size + k {
          placement[i] <= largest[i % group_size]
        }

        largest[k] = max(largest[k], positions[group * group_size + k])
      }
    }
  }

  (largest.max() else 0) + 1
}

// The share has a bit for each entry that goes to one of its `count` positions, and true reaches.
pub spec fn Share.covers(self, placement: [Int], count: Int) -> Bool {
  @high.size == @low.size == placement.size / word_size
    and @reaches.size == (@high.size + span_words - 1) / span_words
    and every i in 0..@high.size * word_size {
      placement[i] < @reaches[i / word_size / span_words]
        and if @first <= placement[i] < @first + count {
          has_bit(@word(i / word_size), i % word_size)
        }
    }
}

pub fn Owners.share(self, quarter: Size) -> Share {
  require quarter < 4
  claim result.first == quarter * @quarter_size
  claim every placement: List<Int> {
    if @describe(placement) { result.covers(placement, @quarter_size) }
  }

  first = quarter * @quarter_size
  flip_high = if quarter >= 2 { 0 } else { u64.max_value() }
  flip_low = if quarter % 2 == 1 { 0 } else { u64.max_value() }
  Share { first, reaches: @reaches, high: @high, low: @low, flip_high, flip_low }
}

pub fn Share.word_count(self) -> Size { @high.size }

// A bit for each entry of a word, which is set if the entry is in this share.
pub inline fn Share.word(self, word: Size) -> u64 {
  (@high[word] ^ @flip_high) & (@low[word] ^ @flip_low)
}

// The first `count` numbers rise, and are below `end`.
pub spec fn rise_below(numbers: [u16], count: Int, end: Int) -> Bool {
  0 <= count <= numbers.size and every later in 0..count {
    numbers[later] < end and every earlier in 0..later { numbers[earlier] < numbers[later] }
  }
}

pub spec fn is_listed(numbers: [u16], count: Int, number: Int) -> Bool {
  any i in 0..min(count, numbers.size) { numbers[i] == number }
}
