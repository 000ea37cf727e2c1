// Assembles a mesh of a million bricks in batches, and checks the matrix and the whole program's
// real peak memory. A peak never falls, so each case runs in a new copy of this program.
import exec
import sparse { Entries, Matrix, Shape }
import ./support/bricks { names_in_order, shuffled_names }
import ./support/checks { peak_megabytes, require_that }

const side = 100
const brick_count = side.pow(3)
const bricks_in_batch = brick_count / 16
const node_count = bricks.node_count(side)
const shape = Shape { rows: node_count, columns: node_count }

fn node_names(numbering: Str) -> List<u32> {
  if numbering == "shuffled" { shuffled_names(node_count) } else { names_in_order(node_count) }
}

fn add_bricks(edit entries: Entries<F64>, first: Size, count: Size, names: [u32]) {
  entries.reserve(64 * count)
  for brick in first..first + count {
    nodes = bricks.corners(brick, side, names)

    // Whole numbers have the same sum in any order.
    for pair in 0..64 {
      entries.add(nodes[pair / 8], nodes[pair % 8], F64((brick + pair) % 9 - 4))
    }
  }
}

fn at_once(names: [u32]) -> (Matrix<F64>, Duration) {
  var entries = Entries<F64> {}
  add_bricks(edit entries, 0, brick_count, names)
  start = Clock.monotonic()
  matrix = sparse.assemble(edit entries, shape)
  (matrix, Clock.monotonic() - start)
}

fn in_batches(names: [u32]) -> (Matrix<F64>, Duration) {
  var batch = Entries<F64> {}, elapsed = 0s
  var matrix = sparse.assemble(edit batch, shape)
  for first in 0..brick_count by bricks_in_batch {
    add_bricks(edit batch, first, bricks_in_batch, names)
    start = Clock.monotonic()
    matrix.add_batch(edit batch)
    elapsed += Clock.monotonic() - start
  }

  (matrix, elapsed)
}

fn report(way: Str, numbering: Str, elapsed: Duration) {
  Console.print("{numbering}, {way}: {elapsed.ms()} ms, and a peak of {peak_megabytes()} MB")
}

fn check_batches(numbering: Str) {
  names = node_names(numbering)
  (matrix, elapsed) = in_batches(names)
  report("in batches", numbering, elapsed)
  require_that(peak_megabytes() < 530, "the peak")
  require_that(matrix.values.size == 27_270_901, "the number of entries")
  require_that(matrix == at_once(names).0, "the matrix")
}

fn main() {
  match Env.args().map(argument => "{argument}") {
    ["once", numbering] => report("at once", numbering, at_once(node_names(numbering)).1)
    ["batches", numbering] => check_batches(numbering)
    else => {
      Console.print(exec.output("/proc/self/exe once ordered"))
      Console.print(exec.output("/proc/self/exe batches ordered"))
      Console.print(exec.output("/proc/self/exe once shuffled"))
      Console.print(exec.output("/proc/self/exe batches shuffled"))
    }
  }
}
