import random

fn check_ranks(edit ranker: Ranker, keys: [u32], column_bits: Int) {
  var expected = keys.sorted(), ranks = copy keys, listed = List.filled(keys.size, u32(0))
  expected.dedup()
  count = ranker.rank(edit ranks, column_bits, edit listed)
  expect listed[..count] == expected
  expect ranks.map(rank => listed[rank]) == keys

  var places = copy keys
  ranker.sort(edit places, column_bits, edit listed)
  expect listed == keys.sorted()

  // The prelude's sort is stable, so this also checks that ties keep their order.
  positions = List.filled_by(keys.size, at => at)
  expect positions.sorted_by(at => keys[at]).map(at => Int(places[at])) == positions
}

test "a ranker can be used again and again" (stretches: List<List<u32>>) {
  var ranker = Ranker.new()
  column_bits = each(24, 32)
  for keys in stretches { check_ranks(edit ranker, keys, column_bits) }
}

test "lengths around each change of method, with keys that are close or far apart" {
  spread = each(1, 2, 256, 257, 1 << 16, 1 << 24, 1 << 32)
  (smallest, column_bits) = (each(0, (1 << 32) - spread), each(22, 32))
  var rng = random.new(spread), ranker = Ranker.new()
  for size in [0, 1, 2, 15, 16, 17, 31, 32, 33, 63, 64, 65, 66, 1500, 1] {
    keys = List.filled_by(size, _ => u32(smallest + rng.below(spread)))
    check_ranks(edit ranker, keys, column_bits)
  }
}

test "keys that take as many splits as any can" {
  var ranker = Ranker.new()
  check_ranks(edit ranker, List.filled_by(32, bit => u32(1) << bit) + List.filled(65, u32(0)), 32)
}
