// The built-in integers' `are_small`. It adds up the negative values and the positive ones apart,
// with vectors and on several cores, since any other sum lies between those two.

part of value

fn extremes_fit<N: Number + Value>(values: [N], min_chunk: Size = 1 << 16) -> Bool {
  claim if result { any_sum_fits(values) }

  if values.size <= min_chunk { return extremes(values) is not none }

  // There are at most 64 chunks, so that their subtotals take no more memory for more values.
  chunk_size = max(values.size.ceil_div(64), min_chunk)
  chunks = parallel.filled_by(values.size.ceil_div(chunk_size), k => {
    extremes_by_vector(
      values[chunk_start(k, chunk_size, values.size)..chunk_start(k + 1, chunk_size, values.size)]
    )
  })

  var subtotals = List<N>()
  for k, found in chunks {
    spec done = values[..chunk_start(k, chunk_size, values.size)]

    invariant losses(subtotals) == losses(done) and gains(subtotals) == gains(done)

    (lowest, highest) = found else return false
    subtotals.extend([lowest, highest])
  }

  extremes(subtotals) is not none
}

fn chunk_start(k: Size, chunk_size: Size, size: Size) -> Size { min(k * chunk_size, size) }

// Returns the sum of the negative values and that of the positive ones, if both fit.
fn extremes<N: Number + Value>(values: [N]) -> (N, N)? {
  claim if result is some((low, high)) {
    low.as_integer() == losses(values) and high.as_integer() == gains(values)
  }

  var lowest: N = 0, highest: N = 0
  for value in values {
    if widen(edit lowest, edit highest, value) { return none }
  }

  (lowest, highest)
}

// The same, with 16 subtotals side by side.
simd fn extremes_by_vector<N: Number + Value>(values: [N]) -> (N, N)? {
  claim if result is some((low, high)) {
    low.as_integer() == losses(values) and high.as_integer() == gains(values)
  }

  var lowest = [N.zero; 16], highest = [N.zero; 16], wrapped = [0; 16], at: Size = 0
  while at + 16 <= values.size {
    invariant wrapped.has(1) or are_subtotals(lowest, highest, values[..at])

    values.prefetch(at + 256)
    values.prefetch(at + 264)
    for k in 0..16 {
      invariant wrapped.has(1) or are_subtotals(lowest, highest, values[..at + k])

      wrapped[k] = if widen(edit lowest[k], edit highest[k], values[at + k]) {
        1
      } else {
        wrapped[k]
      }
    }

    at += 16
  }

  if wrapped.has(1) { none } else { extremes(lowest[..] + highest[..] + values[at..]) }
}

spec fn are_subtotals<V: Value>(lowest: [V], highest: [V], values: [V]) -> Bool {
  losses(lowest) == losses(values)
    and gains(highest) == gains(values)
    and (every low in lowest { low.as_integer() <= 0 })
    and every high in highest { high.as_integer() >= 0 }
}

// Adds a value to the sum that has its sign, and returns whether that wrapped.
inline fn widen<N: Number + Value>(edit lowest: N, edit highest: N, value: N) -> Bool {
  (lower, higher) = (lowest.plus(min(value, 0)), highest.plus(max(value, 0)))
  wrapped = (lower > lowest) | (higher < highest)
  (lowest, highest) = (lower, higher)
  wrapped
}
