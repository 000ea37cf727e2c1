// Times each operation on several kinds of matrix, beside the usual assembly by copying, and checks
// that the two agree. Its one argument is the number of entries.
import random
import sparse { Entries, Shape }
import ./copying

type Pattern = mesh | random | few_per_row | long_rows | one_row | skewed

fn generate(pattern: Pattern, size: Int) -> (Shape, Entries<F64>) {
  side = (size / 16).isqrt() + 2
  rows = match pattern {
    :mesh => side * side
    :random | :skewed => size / 20 + 1
    :few_per_row => size / 2 + 1
    :long_rows => size / 500 + 1
    :one_row => 1
  }

  columns = if pattern is :one_row { size + 1 } else { rows }
  var rng = random.new(1), entries = Entries<F64> {}
  entries.reserve(size)
  for i in 0..size {
    (row, column) = match pattern {
      :mesh => (corner(i / 16, i / 4 % 4, side), corner(i / 16, i % 4, side))
      :skewed => (rng.below(rows) >> rng.below(20), rng.below(columns))
      else => (rng.below(rows), rng.below(columns))
    }

    // Whole numbers have the same sum in any order.
    entries.add(u32(row), u32(column), F64(rng.below(100)))
  }

  (Shape { rows, columns }, entries)
}

// The node at one of a square's four corners, in a grid with `side` nodes each way.
fn corner(square: Int, which: Int, side: Int) -> Int {
  (square / (side - 1) + which / 2) * side + square % (side - 1) + which % 2
}

// Returns the nanoseconds for each entry since the last lap, as a cell of the table.
fn lap(edit start: MonotonicTime, entries: Int) -> Text {
  elapsed = Clock.monotonic() - replace(edit start, Clock.monotonic())
  (elapsed.float_seconds() * 1e9 / F64(entries)).to_fixed(1).pad_start(11)
}

fn measure(pattern: Pattern, size: Int) -> Text {
  (shape, original) = generate(pattern, size)
  var line = pattern.name.pad_end(12), entries = copy original, start = Clock.monotonic()
  expected = copying.assemble(original, shape)
  line.add(lap(edit start, size))
  var matrix = sparse.assemble(edit entries, shape)
  line.add(lap(edit start, size))
  matrix.transpose()
  matrix.transpose()
  line.add(lap(edit start, 2 * matrix.values.size))
  if matrix.into_lists() != expected { panic("assembly in place gave another matrix") }

  entries = copy original
  start = Clock.monotonic()
  var refillable = sparse.assemble_refillable(edit entries, shape)
  line.add(lap(edit start, size))
  refillable.refill(original.values)
  line.add(lap(edit start, size))
  if refillable.into_matrix().into_lists() != expected { panic("refilling gave another matrix") }
  line
}

fn main() -> u8 {
  [argument] = Env.args() else return usage()
  size = argument.to_int() else return usage()
  if not 1 <= size < 1 << 32 { return usage() }

  Console.print("ns an entry     copying   assemble  transpose   with map     refill")
  for pattern in Pattern.all { Console.print(measure(pattern, size)) }
  0
}

fn usage() -> u8 {
  Log.line("usage: bench ENTRIES")
  2
}
