// Sorts stretches of entries by key, each by a method that suits its length.

import ./chase { counts_to_starts }

const longest_ranked = 64
const digit_bits = 8

// A short stretch is loaded as whole vectors, which reach up to this many keys past its end.
pub const padding = longest_ranked

// Sorts each stretch starts[i]..starts[i + 1] of the source into the same stretch of `keys` and
// `values`. Equal keys keep their order. The source is used as working space.
pub simd fn sort_each<V: Plain>(
  starts: [Int],
  edit source_keys: [u32],
  edit source_values: [V],
  edit keys: [u32],
  edit values: [V],
) {
  require values.size == keys.size
  require source_keys.size == keys.size + padding, source_values.size == keys.size

  for i in 1..starts.size {
    start = starts[i - 1]
    end = starts[i]
    edit from_values = source_values[start..end]
    edit to_keys = keys[start..end]
    edit to_values = values[start..end]
    match end - start {
      0..=16 => rank_sort<V, 16>(source_keys[start..], from_values, edit to_keys, edit to_values)
      17..=32 => rank_sort<V, 32>(source_keys[start..], from_values, edit to_keys, edit to_values)
      33..=64 => rank_sort<V, 64>(source_keys[start..], from_values, edit to_keys, edit to_values)
      else =>
        radix_sort(edit source_keys[start..end], edit from_values, edit to_keys, edit to_values)
    }
  }
}

// Finds each entry's place by counting those that belong before it. That takes a few vector
// comparisons, and unlike an insertion sort, no branch that depends on the keys.
inline fn rank_sort<V: Plain, width>(
  from_keys: [u32],
  from_values: [V],
  edit keys: [u32],
  edit values: [V],
) {
  require keys.size <= width <= longest_ranked, width <= from_keys.size
  require from_values.size == keys.size, values.size == keys.size

  var lanes = [u32(0); width]
  for k in 0..width {
    lanes[k] = from_keys[k] | if u32(k) < u32(keys.size) { 0 } else { u32.max_value() }
  }

  for i in 0..keys.size {
    key = from_keys[i]
    var smaller: u64 = 0, equal: u64 = 0
    for k in 0..width {
      smaller |= if lanes[k] < key { u64(1) << k } else { 0 }
    }

    for k in 0..width {
      equal |= if lanes[k] == key { u64(1) << k } else { 0 }
    }

    earlier = (u64(1) << i) - 1
    rank = (smaller | (equal & earlier)).count_ones()
    keys[rank] = key
    values[rank] = from_values[i]
  }
}

// Sorts by one digit at a time, lowest first, going back and forth between the two buffers. The
// digits are those of a key's distance from the smallest, so a banded row takes few passes.
fn radix_sort<V: Plain>(
  edit from_keys: [u32],
  edit from_values: [V],
  edit keys: [u32],
  edit values: [V],
) {
  (smallest, largest) = key_range(from_keys)
  passes = (largest - smallest).bit_width().ceil_div(digit_bits)
  for pass in 0..passes {
    if pass % 2 == 0 {
      sort_by_digit(from_keys, from_values, edit keys, edit values, smallest, pass * digit_bits)
    } else {
      sort_by_digit(keys, values, edit from_keys, edit from_values, smallest, pass * digit_bits)
    }
  }

  if passes % 2 == 0 {
    keys.copy_from(from_keys)
    values.copy_from(from_values)
  }
}

fn sort_by_digit<V: Plain>(
  from_keys: [u32],
  from_values: [V],
  edit keys: [u32],
  edit values: [V],
  smallest: u32,
  shift: Int,
) {
  require from_values.size == from_keys.size, values.size == keys.size, 0 <= shift < 32

  var next = [0; 1 << digit_bits]
  for key in from_keys { next[u8.wrap((key - smallest) >> shift)] += 1 }
  counts_to_starts(edit next)

  for i, key in from_keys {
    digit = u8.wrap((key - smallest) >> shift)
    at = next[digit]
    next[digit] = at + 1
    keys[at] = key
    values[at] = from_values[i]
  }
}

// Returns the smallest key and the largest.
pub simd fn key_range(keys: [u32]) -> (u32, u32) {
  require not keys.is_empty()

  var smallest = u32.max_value(), largest: u32 = 0
  for key in keys {
    smallest = min(smallest, key)
    largest = max(largest, key)
  }

  (smallest, largest)
}
