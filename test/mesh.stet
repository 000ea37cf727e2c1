// Assembles a mesh of a million bricks in batches, and checks the matrix and the whole program's
// real peak memory. A peak never falls, so each case runs in a new copy of this program.
import exec
import random
import sparse { Entries, Matrix, Shape }
import ./support/checks { peak_megabytes, require_that }

const side = 100
const brick_count = side.pow(3)
const bricks_in_batch = brick_count / 16
const node_count = (side + 1).pow(3)
const shape = Shape { rows: node_count, columns: node_count }

// Node i is called names[i].
fn node_names(numbering: Str) -> List<u32> {
  var rng = random.new(1), names = List.filled_by(node_count, node => u32(node))
  if numbering == "shuffled" { rng.shuffle(edit names) }
  names
}

fn add_bricks(edit entries: Entries<F64>, first: Size, count: Size, names: [u32]) {
  var nodes = [u32(0); 8]
  entries.reserve(64 * count)
  for brick in first..first + count {
    (x, y, z) = (brick % side, brick / side % side, brick / side / side)
    for k in 0..8 {
      nodes[k] = names[((z + k / 4) * (side + 1) + y + k / 2 % 2) * (side + 1) + x + k % 2]
    }

    // Whole numbers have the same sum in any order.
    for pair in 0..64 {
      entries.add(nodes[pair / 8], nodes[pair % 8], F64((brick + pair) % 9 - 4))
    }
  }
}

fn at_once(names: [u32]) -> (Matrix<F64>, Duration) {
  var entries = Entries<F64> {}
  add_bricks(edit entries, 0, brick_count, names)
  start = Clock.monotonic()
  matrix = sparse.assemble(edit entries, shape)
  (matrix, Clock.monotonic() - start)
}

fn in_batches(names: [u32]) -> (Matrix<F64>, Duration) {
  var batch = Entries<F64> {}, elapsed = 0s
  var matrix = sparse.assemble(edit batch, shape)
  for first in 0..brick_count by bricks_in_batch {
    add_bricks(edit batch, first, bricks_in_batch, names)
    start = Clock.monotonic()
    matrix.add_batch(edit batch)
    elapsed += Clock.monotonic() - start
  }

  (matrix, elapsed)
}

fn report(way: Str, numbering: Str, elapsed: Duration) {
  Console.print("{numbering}, {way}: {elapsed.ms()} ms, and a peak of {peak_megabytes()} MB")
}

fn check_batches(numbering: Str) {
  names = node_names(numbering)
  (matrix, elapsed) = in_batches(names)
  report("in batches", numbering, elapsed)
  require_that(peak_megabytes() < 530, "the peak")
  require_that(matrix.values.size == 27_270_901, "the number of entries")
  require_that(matrix == at_once(names).0, "the matrix")
}

fn main() {
  match Env.args().map(argument => "{argument}") {
    ["once", numbering] => report("at once", numbering, at_once(node_names(numbering)).1)
    ["batches", numbering] => check_batches(numbering)
    else => {
      Console.print(exec.output("/proc/self/exe once ordered"))
      Console.print(exec.output("/proc/self/exe batches ordered"))
      Console.print(exec.output("/proc/self/exe once shuffled"))
      Console.print(exec.output("/proc/self/exe batches shuffled"))
    }
  }
}
