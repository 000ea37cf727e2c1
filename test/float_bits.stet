// Checks that float sums have the same bits on any number of cores. The number is fixed when a
// program starts, so this starts a copy of itself for each.
import exec
import random
import sparse { Entries, Shape }

// These reach each way of adding duplicates, in assembly, in a refill and in a batch.
table Case       | rows: Int | columns: Int | size: Int {
  chased_singly  | 100       | 100          | 50_000
  even           | 1000      | 300          | 1_000_000
  banded         | 20_000    | 16           | 1_000_000
  long_rows      | 1000      | 300          | 3_000_000
  many_positions | 2000      | 1000         | 5_000_000
}

data BitsDiffer {}

// The values have many sizes, so their sums round differently in any other order.
fn generate(case: Case) -> Entries<F64> {
  var rng = random.new(1), entries = Entries<F64> {}
  for i in 0..case.size {
    row = match case {
      :banded => (i * case.rows / case.size + rng.below(9)) % case.rows
      :long_rows if i % 3 > 0 => 100 * rng.below(6)
      else => rng.below(case.rows)
    }

    value = (rng.float() - 0.5) * F64(1 << rng.below(20))
    entries.add(u32(row), u32(rng.below(case.columns)), value)
  }

  entries
}

fn hash(values: [F64]) -> Text {
  var mixed: u64 = 0
  for value in values {
    mixed = (mixed.rotate_left(5) ^ value.bits()) *% 0x100_0000_01b3
  }

  mixed.hex(16)
}

fn print_hashes(case: Case) {
  (shape, given) = (Shape { rows: case.rows, columns: case.columns }, generate(case))
  var entries = copy given
  Console.print("{case}, assembled: {hash(sparse.assemble(edit entries, shape).values)}")

  entries = copy given
  var refillable = sparse.assemble_refillable(edit entries, shape)
  Console.print("{case}, with a map: {hash(refillable.matrix.values)}")
  refillable.refill(given.values.reversed())
  Console.print("{case}, refilled: {hash(refillable.matrix.values)}")

  var matrix = refillable.into_matrix()
  entries = Entries { ..given, columns: given.columns.reversed() }
  matrix.add_batch(edit entries)
  Console.print("{case}, with a batch: {hash(matrix.values)}")
}

fn hashes_on(cores: Setting) -> Text {
  exec.output("/proc/self/exe hashes", exec.Start {
    settings: [exec.EnvVar { name: "STET_CORES", value: cores }],
  })
}

fn main() {
  if not Env.args().is_empty() {
    for case in Case.all { print_hashes(case) }
    return
  }

  expected = hashes_on("1")
  Console.print("on one core:\n{expected}")
  core_counts: List<Setting> = ["2", "3", "4", "7"]
  for cores in core_counts {
    found = hashes_on(cores)
    if found == expected { continue }

    Console.print("on {cores} cores:\n{found}")
    fail BitsDiffer {}
  }
}
