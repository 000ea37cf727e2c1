// Checks the process's real peak memory while a large matrix is assembled, transposed and tidied.
import random
import sparse { Entries, Matrix, Shape }
import unix { Process }

const entry_count = 8_000_000

// This allows for the scratch space, the offsets and a few partly used huge pages. A copy of even
// the narrowest list would take about 30 MB.
const allowance = 12_000_000

data CheckFailed { what: Text }

fn peak_bytes() -> Int {
  :ok(_, _, peak) = Process.resource_usage() else fail CheckFailed { what: "no resource usage" }
  peak
}

// These add up to the same number however the entries are ordered or combined.
fn fingerprint(row: u32, column: u32, value: Int) -> Int {
  mixed = (Int(row) * 1_000_003 + column) *% 0x5851_f42d_4c95_7f2d
  (mixed ^ (mixed >> 29)) *% value
}

fn verify(step: Str, matrix: Matrix<Int>, expected: Int, baseline: Int) {
  var total = 0
  matrix.each((row, column, value) => { total = total +% fingerprint(row, column, value) })
  if total != expected { fail CheckFailed { what: "{step} changed the entries" } }

  for line in 0..matrix.offsets.size - 1 {
    for at in matrix.offsets[line] + 1..matrix.offsets[line + 1] {
      if matrix.indexes[at - 1] >= matrix.indexes[at] {
        fail CheckFailed { what: "{step} left line {line} out of order" }
      }
    }
  }

  extra = peak_bytes() - baseline
  Console.print("{step}: the peak has grown by {extra.with_commas()} bytes")
  if extra > allowance { fail CheckFailed { what: "{step} took too much memory" } }
}

fn main() {
  shape = Shape { rows: 100_000, columns: 70_000 }
  var rng = random.new(1), entries = Entries<Int> {}, expected = 0
  entries.reserve(entry_count)
  for i in 0..entry_count {
    // One row gets a tenth of the entries, which is far more than the scratch space holds.
    row = u32(if i % 10 == 0 { 77 } else { rng.below(shape.rows) })
    (column, value) = (u32(rng.below(shape.columns)), rng.below(201) - 100)
    entries.add(row, column, value)
    expected = expected +% fingerprint(row, column, value)
  }

  baseline = peak_bytes()
  var matrix = sparse.assemble(edit entries, shape)
  verify("assembling", matrix, expected, baseline)

  // This takes the place of the freed list of rows, whose room could otherwise hide a new one.
  ballast = List.filled_by(entry_count, _ => u32(rng.below(2)))

  matrix.switch_order(:by_column)
  verify("switching order", matrix, expected, baseline)
  matrix.transpose()
  matrix.transpose_and_switch_order()
  verify("transposing", matrix, expected, baseline)
  matrix.remove_zeros()
  verify("removing zeros", matrix, expected, baseline)
  Console.print("the ballast is still held, and adds up to {ballast.sum()}")
}
