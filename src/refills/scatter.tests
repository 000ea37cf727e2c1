import random

// These floats round differently in any other order, so this also checks the order of the sums.
fn check_quarters(placement: [Int], positions: Size) {
  values = List.filled_by(placement.size, i => 1.0 / F64(i + 3))
  var expected = List.filled(positions, 0.0), sums = List.filled(positions, 99.0)
  for i, position in placement { expected[position] += values[i] }
  add_up_in_quarters(placement, values, edit sums, is_paged: each(false, true))
  expect sums == expected
}

fn runs(size: Size, run_size: Size, positions: Size) -> List<Int> {
  var rng = random.new(size + run_size), near = 0
  List.filled_by(size, i => {
    if i % run_size == 0 { near = rng.below(positions) }
    (near + rng.below(4)) % positions
  })
}

test "quarters give the sums that following the map would" (size: u8, run_size: u8, last: u8) {
  check_quarters(runs(size, Int(run_size) + 1, Int(last) + 1), Int(last) + 1)
}

test "several spans of entries, which come singly or in runs" {
  check_quarters(runs(70_001, each(1, 8, 11), 5000), 5000)
}

test "positions that rise, so that sums are cleared as they're reached" {
  check_quarters(List.filled_by(100_000, i => i / 3 + i % 7), 40_000)
}

test "several pages in each quarter, of which some fill up" {
  var rng = random.new(1)
  check_quarters(List.filled_by(200_000, i => rng.below(250_001 >> (i % 2))), 250_001)
}

test "a map jumps about if its entries come singly" {
  expect jumps_about(runs(5000, 1, 1 << 24), 1 << 24)
  expect not jumps_about(runs(5000, 8, 1 << 24), 1 << 24)
}

test "each method is chosen for some map, and gives the same sums" {
  (run_size, positions) = each((8, 1000), (1, 1000), (1, min_paged))
  placement = runs(min_shared, run_size, positions)
  var expected = List.filled(positions, 0), sums = List.filled(positions, 99)
  for position in placement { expected[position] += position }
  add_up(placement, placement, edit sums)
  expect sums == expected
}
