import random

// Each value is its entry's first position, so this also checks that ties keep their order.
fn check_sort(stretches: [List<u32>]) {
  var starts: List<Int> = [0], source_keys = List<u32>(), expected = List<(u32, Int)>()
  for stretch in stretches {
    expected.append(List.filled_by(stretch.size, i => (stretch[i], source_keys.size + i)).sorted())
    source_keys.extend(stretch)
    starts.push(source_keys.size)
  }

  size = source_keys.size
  source_keys.grow_by(padding, 0)
  var source_values = List.filled_by(size, at => at)
  var keys = List.filled(size, u32(0)), values = List.filled(size, -1)
  sort_each(starts, edit source_keys, edit source_values, edit keys, edit values)
  expect List.filled_by(size, at => (keys[at], values[at])) == expected
}

test "each stretch is sorted apart from its neighbors" (stretches: List<List<u32>>) {
  check_sort(stretches)
}

test "lengths around each change of method, with keys that take zero to four digits" {
  spread = each(1, 2, 256, 257, 1 << 16, 1 << 24, 1 << 32)
  smallest = each(0, (1 << 32) - spread)
  var rng = random.new(spread)
  sizes = [0, 1, 2, 15, 16, 17, 31, 32, 33, 63, 64, 65, 66, 1500, 1]
  check_sort(sizes.map(size => List.filled_by(size, _ => u32(smallest + rng.below(spread)))))
}
