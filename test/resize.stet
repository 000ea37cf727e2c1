// Resizes a large matrix on real threads, and checks the time and the real peak memory. An argument
// sets how many million entries it has.
import sparse { Entries, Matrix, Order, OutOfRange, Shape }
import ./support/checks { peak_megabytes, require_that }

const side = 1_000_000
const steps = 100_000

fn square(size: Int) -> Shape { Shape { rows: size, columns: size } }

// Each row has `width` entries from the diagonal on, which wrap round to the first columns.
fn banded(width: Size) -> Matrix<Int> {
  var entries = Entries<Int> {}
  entries.reserve(side * width)
  for row in 0..side {
    for k in 0..width { entries.add(u32(row), u32((row + k) % side), k) }
  }

  sparse.assemble(edit entries, square(side))
}

fn check_resizing(edit matrix: Matrix<Int>) {
  var start = Clock.monotonic()
  for step in 1..=steps {
    matrix.resize(square(side + step))

    // These take milliseconds in all, and would take minutes if each one read the entries.
    require_that(Clock.monotonic() - start < 5s, "the time to grow")
  }

  Console.print("{matrix.order}: growing {steps} times took {Clock.monotonic() - start}")
  start = Clock.monotonic()
  matrix.resize(square(side))
  Console.print("{matrix.order}: resizing back took {Clock.monotonic() - start}")

  check_refusal(edit matrix, Shape { rows: side - 1, columns: side })
  check_refusal(edit matrix, Shape { rows: side, columns: side - 1 })
  check_refusal(edit matrix, square(side / 2))
}

fn first_outside(matrix: Matrix<Int>, shape: Shape) -> OutOfRange? {
  for line in 0..matrix.offsets.size - 1 {
    for entry in matrix.offsets[line]..matrix.offsets[line + 1] {
      index = matrix.indexes[entry]
      (row, column) = if matrix.order is :by_row { (u32(line), index) } else { (index, u32(line)) }
      if row >= shape.rows or column >= shape.columns { return OutOfRange { entry, row, column } }
    }
  }

  none
}

fn check_refusal(edit matrix: Matrix<Int>, shape: Shape) {
  (size, expected) = (matrix.values.size, first_outside(matrix, shape))
  var reported: OutOfRange? = none
  matrix.resize(shape) catch outside { reported = outside }
  require_that(reported is not none and reported == expected, "the first entry that's outside")
  require_that(matrix.shape == square(side) and matrix.values.size == size, "refusing a shape")
}

// Each of these has 400 MB of offsets for a moment, so the peak only holds if it gives them back.
fn check_spare_offsets() {
  var matrices = List.filled(3, banded(0))
  for edit matrix in matrices {
    matrix.resize(square(50 * side))
    matrix.resize(square(1))
  }

  require_that(peak_megabytes() < 750, "freeing spare offsets")
  require_that(matrices.all(matrix => matrix.offsets == [0, 0]), "the offsets that are left")
}

fn check_large(millions: Size) {
  var matrix = banded(millions)

  // This lifts the memory in use above the peak so far, which could otherwise hide a copy.
  var ballast = List<u32>()
  for order in Order.all {
    matrix.switch_order(order)
    ballast.grow_by(matrix.values.size + 16_000_000, 1)
    baseline = peak_megabytes()
    check_resizing(edit matrix)
    Console.print("{order}: the peak grew by {peak_megabytes() - baseline} MB")
    require_that(peak_megabytes() < baseline + 20, "the peak")
  }

  Console.print("the ballast is still held, and adds up to {ballast.sum()}")
}

fn main() {
  if Env.args().first() is some(millions) {
    return check_large(millions.to_int() else panic("the argument is a number"))
  }

  check_large(16)
  check_spare_offsets()
}
