// Checks the process's real peak memory while a large matrix is assembled, transposed and tidied,
// gets a map, takes a batch, or fails with an Overflow. A peak never falls, so each case runs in a
// new copy of this program.
import exec
import random
import sparse { Entries, Matrix, Overflow, Shape }
import ./support/checks { CheckFailed, peak_bytes, require_that }

type Rows = even | one_long | uneven

// The last two columns are the megabytes that are allowed in assembly, and in the steps after it.
// They cover the scratch space, the offsets and a few partly used huge pages. A copy of even the
// narrowest list would take 4 for each million entries.
table Case   | spread: Rows | rows: Int | columns: Int | millions: Int | assembly: Int | later: Int {
  long_row   | :one_long    | 100_000   | 70_000       | 8             | 12            | 12
  uneven     | :uneven      | 100_000   | 70_000       | 8             | 12            | 20
  wide       | :uneven      | 100       | 1 << 32      | 32            | 30            | 30
  four_rows  | :even        | 4         | 1_000_000    | 1             | 26            | 45
  square_1   | :even        | 3000      | 3000         | 1             | 5             | 6
  square_8   | :even        | 3000      | 3000         | 8             | 9             | 9
  square_64  | :even        | 3000      | 3000         | 64            | 40            | 40
  square_256 | :even        | 3000      | 3000         | 256           | 56            | 56
  square_512 | :even        | 3000      | 3000         | 512           | 9             | 12
  uneven_256 | :uneven      | 100_000   | 70_000       | 256           | 90            | 100
}

// A batch is sorted with its duplicates, which takes more scratch space than combining them.
fn Case.batch(self) -> Int { @later + 8 }

// Larger cases take gigabytes, and are left to slow/memory.sh.
const most_millions = 64

// These add up to the same number however the entries are ordered or combined.
fn fingerprint(row: u32, column: u32, value: Int) -> Int {
  mixed = (Int(row) * 1_000_003 + column) *% 0x5851_f42d_4c95_7f2d
  (mixed ^ (mixed >> 29)) *% value
}

fn check_peak(step: Str, baseline: Int, megabytes: Int) {
  extra = peak_bytes() - baseline
  Console.print("  {step}: the peak has grown by {extra.with_commas()} bytes")
  require_that(extra <= megabytes * 1_000_000, "{step} took {extra.with_commas()} bytes")
}

fn fingerprint_stored(matrix: Matrix<Int>) -> Int {
  var total = 0
  matrix.each((row, column, value) => { total = total +% fingerprint(row, column, value) })
  total
}

fn verify(step: Str, matrix: Matrix<Int>, expected: Int, baseline: Int, megabytes: Int) {
  require_that(fingerprint_stored(matrix) == expected, "{step} changed the entries")
  for line in 0..matrix.offsets.size - 1 {
    for at in matrix.offsets[line] + 1..matrix.offsets[line + 1] {
      if matrix.indexes[at - 1] >= matrix.indexes[at] {
        fail CheckFailed { what: "{step} left line {line} out of order" }
      }
    }
  }

  check_peak(step, baseline, megabytes)
}

fn fingerprint_all(entries: Entries<Int>) -> Int {
  var total = 0
  for i, row in entries.rows {
    total +%= fingerprint(row, entries.columns[i], entries.values[i])
  }

  total
}

fn generate(case: Case, seed: Int = 1) -> Entries<Int> {
  size = case.millions * 1_000_000
  var rng = random.new(seed), entries = Entries<Int> {}
  entries.reserve(size + 4)  // The checks of overflow add up to four.
  for i in 0..size {
    row = match case.spread {
      :even => rng.below(case.rows)

      // One row gets a tenth of the entries, which is far more than the scratch space holds.
      :one_long => if i % 10 == 0 { 77 } else { rng.below(case.rows) }
      :uneven => rng.below(case.rows) >> rng.below(16)
    }

    entries.add(u32(row), u32(rng.below(case.columns)), rng.below(201) - 100)
  }

  entries
}

fn check_success(case: Case) {
  var entries = generate(case), rng = random.new(2)
  (size, expected, baseline) = (entries.rows.size, fingerprint_all(entries), peak_bytes())
  var matrix = sparse.assemble(edit entries, Shape { rows: case.rows, columns: case.columns })
  verify("assembling", matrix, expected, baseline, case.assembly)

  // This takes the place of the freed list of rows, whose room could otherwise hide a new one.
  ballast = List.filled_by(size, _ => u32(rng.below(2)))

  // The wide matrix's columns would need 32 GB of offsets.
  if case is not :wide {
    matrix.switch_order(:by_column)
    verify("switching order", matrix, expected, baseline, case.later)
    matrix.transpose()
    matrix.transpose_and_switch_order()
    verify("transposing", matrix, expected, baseline, case.later)
  }

  matrix.remove_zeros()
  verify("removing zeros", matrix, expected, baseline, case.later)
  Console.print("  the ballast is still held, and adds up to {ballast.sum()}")
}

fn check_overflow(case: Case) {
  var entries = generate(case)
  for _ in 0..2 { entries.add(u32(case.rows - 1), 0, Int.max_value()) }

  (size, expected, baseline) = (entries.rows.size, fingerprint_all(entries), peak_bytes())
  shape = Shape { rows: case.rows, columns: case.columns }
  _ = sparse.assemble(edit entries, shape) catch Overflow(_) {
    if entries.rows.size != size or fingerprint_all(entries) != expected {
      fail CheckFailed { what: "an overflow changed the entries" }
    }

    return check_peak("overflowing", baseline, case.assembly)
  }

  fail CheckFailed { what: "no overflow was reported" }
}

// The map takes 8 bytes for each entry, and small values aren't copied.
fn check_map(case: Case) {
  var entries = generate(case)
  baseline = peak_bytes() + 8 * entries.rows.size
  _ = sparse.assemble_refillable(edit entries, Shape { rows: case.rows, columns: case.columns })
  check_peak("making a map", baseline, case.later)
}

// A copy of the values takes 8 more.
fn check_map_overflow(case: Case) {
  var entries = generate(case)
  for _ in 0..2 { entries.add(u32(case.rows - 1), 0, Int.max_value()) }

  baseline = peak_bytes() + 16 * entries.rows.size
  shape = Shape { rows: case.rows, columns: case.columns }
  _ = sparse.assemble_refillable(edit entries, shape) catch Overflow(_) {
    return check_peak("overflowing with a map", baseline, case.later)
  }

  fail CheckFailed { what: "no overflow was reported" }
}

// The batch is as large as the one that made the matrix. It's refused, and then mended and added.
fn check_batch(case: Case) {
  var entries = generate(case), rng = random.new(2)
  var matrix = sparse.assemble(edit entries, Shape { rows: case.rows, columns: case.columns })
  matrix.shrink_to_fit()

  // This lifts the memory in use above the peak so far, which could otherwise hide a copy.
  ballast = List.filled_by(case.assembly * 1_000_000 / 2, _ => u32(rng.below(2)))
  var batch = generate(case, seed: 3), was_refused = false
  for _ in 0..2 { batch.add(u32(case.rows - 1), 0, Int.max_value()) }

  (stored, before, baseline) = (matrix.values.size, fingerprint_stored(matrix), peak_bytes())
  added = fingerprint_all(batch) -% 2 *% fingerprint(u32(case.rows - 1), 0, Int.max_value())
  matrix.add_batch(edit batch) catch Overflow(_) { was_refused = true }
  require_that(was_refused, "no overflow was reported")
  verify("refusing a batch", matrix, before, baseline, case.batch())

  for _ in 0..2 { batch.add(u32(case.rows - 1), 0, -Int.max_value()) }
  matrix.add_batch(edit batch)
  room = 12 * (matrix.values.size - stored)
  verify("adding a batch", matrix, before +% added, baseline + room, case.batch())
  Console.print("  the ballast is still held, and adds up to {ballast.sum()}")
}

fn run_each(cases: [Case]) {
  for case in cases {
    Console.print(case.name)
    Console.print(exec.output("/proc/self/exe success {Int(case)}"))
    Console.print(exec.output("/proc/self/exe overflow {Int(case)}"))
    Console.print(exec.output("/proc/self/exe map {Int(case)}"))
    Console.print(exec.output("/proc/self/exe map_overflow {Int(case)}"))
    Console.print(exec.output("/proc/self/exe batch {Int(case)}"))
  }
}

fn numbered(number: Str) -> Case { Case.all[number.to_int() else panic("a case is a number")] }

fn main() {
  match Env.args().map(argument => "{argument}") {
    ["success", number] => check_success(numbered(number))
    ["overflow", number] => check_overflow(numbered(number))
    ["map", number] => check_map(numbered(number))
    ["map_overflow", number] => check_map_overflow(numbered(number))
    ["batch", number] => check_batch(numbered(number))
    ["large"] => run_each(Case.all.filter(case => case.millions > most_millions))
    else => run_each(Case.all.filter(case => case.millions <= most_millions))
  }
}
