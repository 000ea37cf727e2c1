import random

test "a sum fits if its total does, whatever happens on the way" {
  (largest, smallest) = (Int.max_value(), Int.min_value())
  expect sum_fits([largest, largest, smallest, smallest])
  expect sum_fits([largest, 1, -1]) and sum_fits([smallest, -1, 1])
  expect not sum_fits([largest, 1]) and not sum_fits([smallest, -1])
}

test "a sum that wraps all the way round doesn't fit" {
  expect not sum_fits([u8(128), 128])
  expect not sum_fits([Int.min_value(); 4])
}

test "sum_fits agrees with wider arithmetic" (signed: List<i8>, unsigned: List<u64>) {
  expect sum_fits(signed) == (-128 <= signed.sum(n => Int(n)) <= 127)
  expect sum_fits(unsigned) == (unsigned.sum(n => i128(n)) <= u64.max_value())
}

test "floats never overflow, and their zero keeps a sign" {
  expect sum_fits([F64.max_value(); 2])
  value = each(0.0, -0.0)
  expect F64.zero.plus(value).bits() == value.bits()
}

test "values are small if the positive ones fit together, and so do the negative" (
  values: List<i8>,
) {
  highest = values.filter(n => n > 0).sum(n => Int(n))
  lowest = values.filter(n => n < 0).sum(n => Int(n))
  expect i8.are_small(values) == (-128 <= lowest and highest <= 127)
}

test "checking values in chunks gives the same answer" (seed: u8, chunk_size: u8) {
  var rng = random.new(seed)
  values = List.filled_by(rng.below(300), _ => i8(rng.below(7) - 3))
  expect extremes_fit(values, Int(chunk_size) + 1) == i8.are_small(values)
}

test "a subtotal that wraps isn't small" {
  var values = List.filled(100, i8(0))
  values[3] = each(100, -100)
  values[each(4, 19, 35, 99)] = values[3]
  expect not extremes_fit(values, 40)
}
