// Puts keys in order and finds their duplicates, by a method that suits each stretch's length.
//
// A key's *rank* is the number of distinct keys below it. Ranks say where values go, so the values
// needn't be carried through the sort.
import cpu/simd512
import ./loops { unrolled }

// Stretches up to this long are ranked by comparing every pair, and longer ones are split by radix.
const longest_compared = 64

// Short stretches are compared together, until they would pass this length.
const longest_joined = 32

const max_digit_bits = 11

// Each split by radix takes at least 4 of a key's 32 bits, and they follow the split by row.
const max_splits = 9

// The working space of one split. It's kept between calls, and grows as it's needed.
type Level { ends: List<u32> = [], keys: List<u32> = [] }

pub type Ranker { levels: List<Level> = [], spare: List<u32> = [] }

pub fn Ranker.new() -> Ranker { Ranker {} }

// Replaces each key with its rank, lists the distinct keys in order, and returns how many there
// are. The bits above `column_bits` are a key's row.
pub fn Ranker.rank(edit self, edit keys: [u32], column_bits: Int, edit distinct: [u32]) -> Size {
  require keys.size <= distinct.size, keys.size < 1 << 31, 0 <= column_bits <= 32

  if keys.size <= longest_joined { return rank_few(edit keys, edit distinct) }

  @levels.grow_to(max_splits, Level {})
  (smallest, largest) = key_range(keys)
  if keys.size > longest_compared and Int(smallest) >> column_bits == Int(largest) >> column_bits {
    // Splitting by row would only copy the keys.
    return split_by_radix(edit keys, edit distinct, 0, edit @levels)
  }

  shift = min(column_bits, 31)
  split(edit keys, smallest, largest, shift, edit distinct, 0, edit @levels)
}

// Replaces each key with its place in `sorted`, where duplicates keep their order.
pub fn Ranker.sort(edit self, edit keys: [u32], column_bits: Int, edit sorted: [u32]) {
  count = @rank(edit keys, column_bits, edit sorted)
  if count == keys.size { return }

  @spare.grow_to(count + keys.size, 0)
  @spare.edit_split(count, (edit ends, edit ranks) => {
    deal(edit keys, 0, 0, edit ends, edit ranks)
    for at in reverse 0..keys.size { sorted[at] = sorted[ranks[at]] }
  })
}

simd fn rank_few(edit keys: [u32], edit distinct: [u32]) -> Size {
  var padded = [u32(0); longest_joined]
  padded[..keys.size].copy_from(keys)
  count = compare_pairs<longest_joined>(edit padded, keys.size, edit distinct, 0)
  keys.copy_from(padded[..keys.size])
  count
}

// Deals the keys into stretches by their high bits, and ranks each stretch. As in the functions
// below, `found` is the number of distinct keys so far, and the result is the new number.
simd fn split(
  edit keys: [u32],
  smallest: u32,
  largest: u32,
  shift: Int,
  edit distinct: [u32],
  found: Size,
  edit levels: [Level],
) -> Size {
  require 0 <= shift < 32

  simd512.enable()
  var level = replace(edit levels[0], Level {})
  level.ends.clear()
  level.ends.grow_to(Int(largest >> shift) - (smallest >> shift) + 1, 0)
  level.keys.grow_to(keys.size + longest_compared, 0)
  deal(edit keys, smallest, shift, edit level.ends, edit level.keys)
  count = join_short(edit level.ends)

  var start = 0, total = found
  for end in level.ends[..count] {
    edit stretch = level.keys[start..]
    size = end - start
    total = if size <= longest_joined {
      compare_pairs<longest_joined>(edit stretch, size, edit distinct, total)
    } else if size <= longest_compared {
      compare_pairs<longest_compared>(edit stretch, size, edit distinct, total)
    } else {
      // allow(may-not-terminate): each split takes some of the 32 bits off the keys' range.
      split_by_radix(edit stretch[..size], edit distinct, total, edit levels[1..])
    }

    start = end
  }

  for edit key in keys { key = level.keys[key] }
  levels[0] = level
  total
}

// Sorts the keys by their high bits into `dealt`, and replaces each with where it went. `ends` gets
// the end of each stretch, beginning with that of `smallest`.
pub simd fn deal(edit keys: [u32], smallest: u32, shift: Int, edit ends: [u32], edit dealt: [u32]) {
  require 0 <= shift <= 32, keys.size < 1 << 31

  first = Int(smallest) >> shift
  ends.fill(0)
  unrolled(keys.size, i => { ends[(Int(keys[i]) >> shift) - first] += 1 })

  var total: u32 = 0
  for edit count in ends { total += replace(edit count, total) }
  unrolled(keys.size, i => {
    key = keys[i]
    edit next = ends[(Int(key) >> shift) - first]
    at = next
    next = at + 1
    dealt[at] = key
    keys[i] = at
  })
}

// Drops the ends between short neighbors, and returns how many are left.
inline fn join_short(edit ends: [u32]) -> Size {
  var kept: Size = 0, start = 0, previous = 0
  for i in 0..ends.size {
    end = Int(ends[i])
    is_apart = (end - start > longest_joined) & (previous > start)
    kept += Int(is_apart)
    start += (previous - start) & -Int(is_apart)
    ends[kept] = u32(end)
    previous = end
  }

  kept + 1
}

fn split_by_radix(
  edit keys: [u32],
  edit distinct: [u32],
  found: Size,
  edit levels: [Level],
) -> Size {
  (smallest, largest) = key_range(keys)
  if smallest == largest {
    distinct[found] = smallest
    keys.fill(u32(found))
    return found + 1
  }

  digit_bits = min(u64(keys.size).bit_width() - 3, max_digit_bits)
  shift = max((largest - smallest).bit_width() - digit_bits, 0)
  split(edit keys, smallest, largest, shift, edit distinct, found, edit levels)
}

// Ranks the first `size` keys by counting those below each. That takes a few vector comparisons,
// and unlike an insertion sort, no branch that depends on the keys.
inline fn compare_pairs<width>(
  edit keys: [u32],
  size: Int,
  edit distinct: [u32],
  found: Size,
) -> Size {
  require 0 <= size <= width <= longest_compared, width <= keys.size

  var lanes = [u32(0); width], below = [u32(0); width]
  for k in 0..width { lanes[k] = keys[k] }
  for key in keys[..size] {
    for k in 0..width {
      below[k] = if key < lanes[k] { below[k] + 1 } else { below[k] }
    }
  }

  // Duplicates have the same count, so there's one bit here for each distinct key.
  var seen: u64 = 0
  for k in 0..size { seen |= u64(1) << below[k] }
  for k in 0..size {
    rank = found + (seen & ((u64(1) << below[k]) - 1)).count_ones()
    distinct[rank] = replace(edit keys[k], u32(rank))
  }

  found + seen.count_ones()
}

// Returns the smallest key and the largest.
pub simd fn key_range(keys: [u32]) -> (u32, u32) {
  require not keys.is_empty()

  var smallest = u32.max_value(), largest: u32 = 0
  for key in keys {
    smallest = min(smallest, key)
    largest = max(largest, key)
  }

  (smallest, largest)
}
