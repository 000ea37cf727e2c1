// Puts keys in order and finds their duplicates, by a method that suits each stretch's length.
//
// A key's *rank* is the number of distinct keys below it. Ranks say where values go, so the values
// needn't be carried through the sort.

part ranks_proof

import cpu/simd512
import ../common/loops { unrolled }
import ../specs/pattern { never_falls }
import ../specs/places as placing { are_distinct, are_places, fills_every_place }

// Stretches up to this long are ranked by comparing every pair, and longer ones are split by radix.
const longest_compared = 64

// Short stretches are compared together, until they would pass this length.
const longest_joined = 32

const max_digit_bits = 11

// Each split by radix takes at least 4 of a key's 32 bits, and they follow the split by row.
const max_splits = 9

// The working space of one split. It's kept between calls, and grows as it's needed.
type Level { ends: List<u32> = [], keys: List<u32> = [] }

pub type Ranker { levels: List<Level> = [], spare: List<u32> = [] }

pub fn Ranker.new() -> Ranker { Ranker {} }

// Replaces each key with its rank, lists the distinct keys in order, and returns how many there
// are. The bits above `column_bits` are a key's row.
pub fn Ranker.rank(edit self, edit keys: [u32], column_bits: Int, edit distinct: [u32]) -> Size {
  require keys.size <= distinct.size, keys.size < 1 << 31, 0 <= column_bits <= 32
  claim are_ranked(keys, old keys, distinct, 0, result)

  if keys.size <= longest_joined { return rank_few(edit keys, edit distinct) }

  @levels.grow_to(max_splits, Level {})
  (smallest, largest) = key_range(keys)
  if keys.size > longest_compared and Int(smallest) >> column_bits == Int(largest) >> column_bits {
    // Splitting by row would only copy the keys.
    return split_by_radix(edit keys, edit distinct, 0, edit @levels)
  }

  shift = min(column_bits, 31)
  split(edit keys, smallest, largest, shift, edit distinct, 0, edit @levels)
}

// Replaces each key with its place in `sorted`, where duplicates keep their order.
pub fn Ranker.sort(edit self, edit keys: [u32], column_bits: Int, edit sorted: [u32]) {
  require sorted.size == keys.size
  claim are_places(keys), every i, place in keys { sorted[place] == (old keys)[i] }
  claim every later in 0..sorted.size {
    every earlier in 0..later { sorted[earlier] <= sorted[later] }
  }

  count = @rank(edit keys, column_bits, edit sorted)
  if count == keys.size {
    proof fills_every_place(keys)
    return
  }

  spec distinct = sorted
  @spare.grow_to(count + keys.size, 0)
  @spare.edit_split(count, (edit ends, edit ranks) => {
    deal(edit keys, 0, 0, edit ends, edit ranks)
    prove every at in 0..keys.size { ranks[at] < count }
    for at in reverse 0..keys.size {
      invariant is_same_before(sorted, distinct, at),
        every done in at..keys.size { sorted[done] == distinct[ranks[done]] }

      sorted[at] = sorted[..=at][ranks[at]]
    }
  })
}

simd fn rank_few(edit keys: [u32], edit distinct: [u32]) -> Size {
  claim are_ranked(keys, old keys, distinct, 0, result)

  var padded = [u32(0); longest_joined]
  padded[..keys.size].copy_from(keys)
  count = compare_pairs<longest_joined>(edit padded, keys.size, edit distinct, 0)
  keys.copy_from(padded[..keys.size])
  count
}

// Deals the keys into stretches by their high bits, and ranks each stretch. As in the functions
// below, `found` is the number of distinct keys so far, and the result is the new number.
simd fn split(
  edit keys: [u32],
  smallest: u32,
  largest: u32,
  shift: Int,
  edit distinct: [u32],
  found: Size,
  edit levels: [Level],
) -> Size {
  require 0 <= shift < 32, found <= distinct.size
  decreases (levels.size, 0)
  claim are_ranked(keys, old keys, distinct, found, result),
    is_same_before(distinct, old distinct, found)

  simd512.enable()
  var level = replace(edit levels[0], Level {})
  level.ends.clear()
  level.ends.grow_to(Int(largest >> shift) - (smallest >> shift) + 1, 0)
  level.keys.grow_to(keys.size + longest_compared, 0)
  deal(edit keys, smallest, shift, edit level.ends, edit level.keys)
  spec dealt = level.keys[..keys.size]
  count = join_short(edit level.ends)

  var start = 0, total = found
  for k, end in level.ends[..count] {
    invariant 0 <= start <= keys.size,
      start == if k == 0 { 0 } else { level.ends[k - 1] },
      is_cut(dealt, start)
    invariant every at in start..keys.size { level.keys[at] == dealt[at] }
    invariant is_same_before(distinct, old distinct, found),
      are_ranked(level.keys[..start], dealt[..start], distinct, found, total)

    spec middle = total
    prove is_cut(dealt, end)
    edit stretch = level.keys[start..]
    size = end - start
    total = if size <= longest_joined {
      compare_pairs<longest_joined>(edit stretch, size, edit distinct, total)
    } else if size <= longest_compared {
      compare_pairs<longest_compared>(edit stretch, size, edit distinct, total)
    } else {
      // allow(deep-input): each split takes some of the 32 bits off the keys' range.
      split_by_radix(edit stretch[..size], edit distinct, total, edit levels[1..])
    }

    proof ranks_join(level.keys[..end], dealt[..end], distinct, start, found, middle, total)
    start = end
  }

  spec places = keys
  for edit key in keys { key = level.keys[key] }
  proof ranks_come_back(
    keys,
    old keys,
    places,
    level.keys[..keys.size],
    dealt,
    distinct,
    found,
    total,
  )
  levels[0] = level
  total
}

// Sorts the keys by their high bits into `dealt`, and replaces each with where it went. `ends` gets
// the end of each stretch, beginning with that of `smallest`.
pub simd fn deal(edit keys: [u32], smallest: u32, shift: Int, edit ends: [u32], edit dealt: [u32]) {
  require 0 <= shift <= 32, keys.size < 1 << 31, keys.size <= dealt.size
  claim are_places(keys), every i, place in keys { dealt[place] == (old keys)[i] }
  claim every later in 0..keys.size {
    every earlier in 0..later {
      digit(dealt[earlier], smallest, shift) <= digit(dealt[later], smallest, shift)
    }
  }

  claim every end in ends { is_cut(dealt[..keys.size], end) },
    ends.size == 0 or ends[ends.size - 1] == keys.size
  claim every at in 0..keys.size {
    own = digit(dealt[at], smallest, shift)
    0 <= own < ends.size and every stretch, end in ends { (at < end) == (own <= stretch) }
  }

  claim if are_in_order_by_digit(old keys, smallest, shift) { never_falls(dealt, 0, keys.size) }
  claim never allocates

  spec digits = keys.map(key => digit(key, smallest, shift))
  first = Int(smallest) >> shift
  ends.fill(0)
  unrolled(keys.size, i => {
    invariant every d, count in ends { count == digits[..i].count_of(d) }
    invariant every done in 0..i { 0 <= digits[done] < ends.size }

    ends[(Int(keys[i]) >> shift) - first] += 1
  })

  var total: u32 = 0
  for stretch in 0..ends.size {
    invariant total == count_below(digits, stretch)
    invariant every d, end in ends {
      end == if d < stretch { count_below(digits, d) } else { digits.count_of(d) }
    }

    proof counts_add_up(digits, stretch)
    total += replace(edit ends[stretch], total)
  }

  unrolled(keys.size, i => {
    invariant every d, end in ends { end == count_below(digits, d) + digits[..i].count_of(d) }
    invariant every later in i..keys.size { keys[later] == (old keys)[later] }
    invariant every done in 0..i {
      keys[done] == place_of(digits, done) and dealt.get(keys[done]) == (old keys)[done]
    }

    prove every done in 0..i { place_of(digits, done) != place_of(digits, i) } by {
      places_keep_order(digits, done, i)
    }

    key = keys[i]
    edit next = ends[(Int(key) >> shift) - first]
    at = next
    next = at + 1
    dealt[at] = key
    keys[i] = at
  })

  prove every d, end in ends { end == count_below(digits, d + 1) } by { counts_add_up(digits, d) }
  proof dealing_sorts(keys, old keys, dealt[..keys.size], smallest, shift, ends.size)
}

// Drops the ends between short neighbors, and returns how many are left.
inline fn join_short(edit ends: [u32]) -> Size {
  require ends.size > 0
  claim 0 < result <= ends.size, ends[result - 1] == (old ends)[ends.size - 1]
  claim every k in 0..result { (old ends).has(ends[k]) }

  var kept: Size = 0, start = 0, previous = 0
  for i in 0..ends.size {
    invariant if i == 0 {
      kept == 0 and start == previous
    } else {
      kept < i and ends[kept] == (old ends)[i - 1]
    }

    invariant every k, end in ends { (old ends).has(end) and (k < i or end == (old ends)[k]) }

    end = Int(ends[i])
    is_apart = (end - start > longest_joined) & (previous > start)
    kept += Int(is_apart)
    start += (previous - start) & -Int(is_apart)
    ends[kept] = u32(end)
    previous = end
  }

  kept + 1
}

fn split_by_radix(
  edit keys: [u32],
  edit distinct: [u32],
  found: Size,
  edit levels: [Level],
) -> Size {
  decreases (levels.size, 1)
  claim are_ranked(keys, old keys, distinct, found, result),
    is_same_before(distinct, old distinct, found)

  (smallest, largest) = key_range(keys)
  if smallest == largest {
    distinct[found] = smallest
    keys.fill(u32(found))
    return found + 1
  }

  digit_bits = min(u64(keys.size).bit_width() - 3, max_digit_bits)
  shift = max((largest - smallest).bit_width() - digit_bits, 0)
  split(edit keys, smallest, largest, shift, edit distinct, found, edit levels)
}

// Ranks the first `size` keys by counting those below each. That takes a few vector comparisons,
// and unlike an insertion sort, no branch that depends on the keys.
inline fn compare_pairs<width>(
  edit keys: [u32],
  size: Int,
  edit distinct: [u32],
  found: Size,
) -> Size {
  require 0 <= size <= width <= longest_compared, width <= keys.size
  proved require found <= distinct.size
  claim are_ranked(keys[..size], (old keys)[..size], distinct, found, result)
  claim is_same_before(distinct, old distinct, found),
    every at in size..keys.size { keys[at] == (old keys)[at] }

  spec given = keys[..size]
  var lanes = [u32(0); width], below = [u32(0); width]
  for k in 0..width { lanes[k] = keys[k] }
  for i, key in keys[..size] {
    invariant every k in 0..width { below[k] == keys_below(given[..i], lanes[k]) }

    for k in 0..width {
      invariant every j in 0..width { below[j] == keys_below(given[..i + Int(j < k)], lanes[j]) }

      below[k] = if key < lanes[k] { below[k] + 1 } else { below[k] }
    }
  }

  prove every k in 0..size { below[k] == keys_below(given, given[k]) }

  // Duplicates have the same count, so there's one bit here for each distinct key.
  var seen: u64 = 0
  for k in 0..size {
    invariant marks_counts(seen, given, k)

    seen |= u64(1) << below[k]
  }

  proof pairs_give_ranks(seen, given)
  for k in 0..size {
    invariant is_same_before(distinct, old distinct, found),
      every at in k..keys.size { keys[at] == (old keys)[at] }
    invariant every done in 0..k {
      keys[done] == found + rank_by_pairs(seen, given, done)
        and distinct.get(keys[done]) == given[done]
    }

    proof counting_ones(seen, below[k])
    rank = found + (seen & ((u64(1) << below[k]) - 1)).count_ones()
    distinct[rank] = replace(edit keys[k], u32(rank))
  }

  found + seen.count_ones()
}

// Returns the smallest key and the largest.
pub simd fn key_range(keys: [u32]) -> (u32, u32) {
  require not keys.is_empty()
  claim every key in keys { result.0 <= key <= result.1 }

  var smallest = u32.max_value(), largest: u32 = 0
  for key in keys {
    smallest = min(smallest, key)
    largest = max(largest, key)
  }

  (smallest, largest)
}
