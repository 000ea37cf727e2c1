// The lemmas about the sum at each position.

part of refill_totals

proof fn total_is_between<V: Value>(placement: [Int], values: [V], end: Int, position: Int) {
  require 0 <= end <= values.size, values.size == placement.size
  decreases end
  claim losses(values[..end]) <= total_at(placement, values, end, position) <= gains(values[..end])

  if end > 0 { total_is_between(placement, values, end - 1, position) }
}

// A sum that wraps on the way is still exact, if its total fits.
pub proof fn sum_is_exact<V: Value>(placement: [Int], values: [V], position: Int) {
  spec total = total_at(placement, values, values.size, position)

  require is_integer<V>(), fits<V>(total)

  claim sum_at(placement, values, values.size, position).as_integer() == total

  prove carries_at(placement, values, values.size, position) == 0
}

// Entries that go elsewhere leave the sums at first..last as they were.
pub proof fn others_add_nothing<V: Value>(
  placement: [Int],
  values: [V],
  start: Int,
  end: Int,
  first: Int,
  last: Int,
) {
  require 0 <= start <= end <= placement.size, values.size == placement.size
  require every i in start..end { not first <= placement[i] < last }
  decreases end - start
  claim every position in first..last {
    identical(sum_at(placement, values, end, position), sum_at(placement, values, start, position))
  }

  if start < end {
    others_add_nothing(placement, values, start, end - 1, first, last)
  }
}
