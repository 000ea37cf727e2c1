// What the sums of a refill should be, and whether they fit their type. A sweep adds a band's
// values by position too, so its claims use the same terms.

part refill_totals_proof

import ../values/value {
  Value, add_counting, added, any_sum_fits, carried, excess, fits, gains, is_integer,
  justifies_overflow, losses, might_overflow, modulus,
}

// The values before `end` that are placed at one position, added in the order given.
pub spec fn sum_at<V: Value>(placement: [Int], values: [V], end: Int, position: Int) -> V {
  decreases max(end, 0)

  if not 0 < end <= min(placement.size, values.size) { return V.zero }
  before = sum_at(placement, values, end - 1, position)
  if placement[end - 1] == position { added(before, values[end - 1]) } else { before }
}

// Their true total, which can't wrap.
pub spec fn total_at<V: Value>(placement: [Int], values: [V], end: Int, position: Int) -> Int {
  decreases max(end, 0)

  if not 0 < end <= min(placement.size, values.size) { return 0 }
  before = total_at(placement, values, end - 1, position)
  if placement[end - 1] == position { before + values[end - 1].as_integer() } else { before }
}

// How many more times their sum wraps upward than downward.
spec fn carries_at<V: Value>(placement: [Int], values: [V], end: Int, position: Int) -> Int {
  decreases max(end, 0)
  claim if is_integer<V>() {
    sum_at(placement, values, end, position).as_integer() + result * modulus<V>()
      == total_at(placement, values, end, position)
  }

  if not 0 < end <= min(placement.size, values.size) { return 0 }
  before = carries_at(placement, values, end - 1, position)
  if placement[end - 1] != position { return before }
  before + excess<V>(
    sum_at(placement, values, end - 1, position).as_integer() + values[end - 1].as_integer()
  )
}

// `sums` begins at position `first`, and has all of the values before `end`.
pub spec fn are_sums<V: Value>(
  sums: [V],
  first: Int,
  placement: [Int],
  values: [V],
  end: Int,
) -> Bool {
  every i, sum in sums { identical(sum, sum_at(placement, values, end, first + i)) }
}

// Returns the first of `count` positions whose total doesn't fit.
pub fn find_overflow<V: Value>(placement: [Int], values: [V], count: Size) -> Size? {
  require values.size == placement.size
  claim if result is some(position) { V.can_overflow and position < count }
  claim if is_integer<V>() {
    (every position in 0..(result else count) {
      fits<V>(total_at(placement, values, values.size, position))
    })
      and if result is some(position) {
        justifies_overflow<V>(total_at(placement, values, values.size, position))
      }
  }

  if not might_overflow(values) {
    proof if is_integer<V>() {
      prove every position in 0..count {
        fits<V>(total_at(placement, values, values.size, position))
      } by {
        total_is_between(placement, values, values.size, position)
      }
    }

    return none
  }

  var sums = List.filled(count, V.zero), carries = List.filled(count, V.Carries.of(0))
  for i, position in placement {
    invariant are_sums(sums, 0, placement, values, i)
    invariant if is_integer<V>() {
      every at, counts in carries { carried<V>(counts) == carries_at(placement, values, i, at) }
    }

    add_counting(edit sums[position], edit carries[position], values[i])
  }

  prove if is_integer<V>() {
    every at, counts in carries {
      (carried<V>(counts) == 0) == fits<V>(total_at(placement, values, values.size, at))
    }
  }

  carries.find_where(counts => not counts.are_zero())
}
