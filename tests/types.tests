// The built-in types of value, and the failures' messages.
import sparse { OutOfRange, Overflow, Shape, UnevenLists, Value, WrongValueCount }
import ./model { duplicates, small }

fn check_limit<N: Number + Value>(largest: N, one: N) {
  var entries = duplicates(largest, one)
  expect sparse.assemble(edit entries, small) fails Overflow { row: 1, column: 2 }

  entries = duplicates(largest - one, one)
  var refillable = sparse.assemble_refillable(edit entries, small)
  expect refillable.refill([one, largest]) fails Overflow { row: 1, column: 2 }
  expect refillable.matrix.values == [largest]

  entries = duplicates(largest - one, N.zero)
  var matrix = sparse.assemble(edit entries, small)
  entries = duplicates(one, one)
  expect matrix.add_batch(edit entries) fails Overflow { row: 1, column: 2 }

  entries = duplicates(N.zero, one)
  matrix.add_batch(edit entries)
  expect matrix.values == [largest]
}

test "every integer type reaches its largest value, and reports going past it" {
  check_limit(i8.max_value(), 1)
  check_limit(i16.max_value(), 1)
  check_limit(i32.max_value(), 1)
  check_limit(Int.max_value(), 1)
  check_limit(u8.max_value(), 1)
  check_limit(u16.max_value(), 1)
  check_limit(u32.max_value(), 1)
  check_limit(u64.max_value(), 1)
}

test "a float sum that's too large is infinite" {
  var entries = duplicates(F32(3e38), F32(3e38))
  expect sparse.assemble(edit entries, small).values == [F32.infinity()]
}

test "failures say what went wrong" {
  uneven = UnevenLists { rows: 2, columns: 3, values: 4 }
  outside = OutOfRange { entry: 7, row: 1, column: 2 }
  overflow = Overflow { row: 1, column: 2 }
  wrong_count = WrongValueCount { expected: 4, given: 2 }
  expect "{uneven}" == "the entries have 2 rows, 3 columns and 4 values"
  expect "{outside}" == "entry 7 is outside the matrix, at row 1 and column 2"
  expect "{overflow}" == "the sum at row 1 and column 2 overflows"
  expect "{wrong_count}" == "the pattern needs 4 values, and was given 2"
}
