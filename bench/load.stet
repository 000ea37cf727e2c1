// Times a caller's whole round of work on three large matrices: assembling, removing zeros,
// transposing, switching order, assembling with a map, and ten refills. Its one argument is the
// number of bricks along the mesh's side, and 100 gives each matrix 64 million entries.
import random
import sparse { Entries, Matrix, Shape, Value }
import ../test/support/bricks { names_in_order, shuffled_names }

const refills = 10

// A mesh of eight-node bricks, each of which gives an 8 by 8 block. Node i is called names[i].
fn mesh(side: Int, names: [u32]) -> Entries<F64> {
  var entries = Entries<F64> {}
  entries.reserve(64 * side.pow(3))
  for brick in 0..side.pow(3) {
    nodes = bricks.corners(brick, side, names)
    for row in nodes {
      for column in nodes { entries.add(row, column, stiffness(entries.values.size, 0)) }
    }
  }

  entries
}

// Links in random order. A node's share of them falls with its rank, so that of 4 million nodes,
// half have four links or fewer, and the busiest have nearly 8,000.
fn graph(names: [u32]) -> Entries<Int> {
  var rng = random.new(2), entries = Entries<Int> {}
  entries.reserve(16 * names.size)
  for i in 0..16 * names.size {
    entries.add(any_rank(edit rng, names.size), any_rank(edit rng, names.size), weight(i, 0))
  }

  for edit row in entries.rows { row = names[row] }
  for edit column in entries.columns { column = names[column] }
  entries
}

fn any_rank(edit rng: random.Rng, count: Int) -> u32 {
  u32((F64(count) * (F64(4001).pow(rng.float()) - 1.0) / 4000.0).to_int_clamped(0, count - 1))
}

// From -4 to 4.
fn weight(entry: Int, round: Int) -> Int {
  mixed = u32.wrap(entry + round * 7919) *% 0x9e37_79b1
  ((Int((mixed ^ (mixed >> 15)) *% 0x85eb_ca6b) * 9) >> 32) - 4
}

// These have the same sum in any order, so any two versions of the package can be compared.
fn stiffness(entry: Int, round: Int) -> F64 { F64(weight(entry, round)) + 0.0625 }

// The time that each step took, and a hash of all that the steps made.
type Report { times: List<Duration> = [], hash: u64 = 0 }

fn time<E>(step: fn() fails E) -> Duration fails E {
  start = Clock.monotonic()
  step()
  Clock.monotonic() - start
}

fn Report.mix(edit self, number: u64) { @hash = (@hash.rotate_left(5) ^ number) *% 0x100_0000_01b3 }

fn Report.add<V: Value>(edit self, elapsed: Duration, matrix: Matrix<V>, bits: fn(V) -> u64) {
  @times.push(elapsed)
  for offset in matrix.offsets { @mix(u64(offset)) }
  for at, index in matrix.indexes { @mix(bits(matrix.values[at]) ^ index) }
}

fn Report.reshape<V: Value>(edit self, take entries: Entries<V>, shape: Shape, bits: fn(V) -> u64) {
  start = Clock.monotonic()
  var matrix = sparse.assemble(edit entries, shape)
  @add(Clock.monotonic() - start, matrix, bits)
  @add(time(() => matrix.remove_zeros()), matrix, bits)
  @add(time(() => matrix.transpose()), matrix, bits)
  @add(time(() => matrix.switch_order(:by_column)), matrix, bits)
}

fn Report.refill<V: Value>(
  edit self,
  take entries: Entries<V>,
  shape: Shape,
  value: fn(Int, Int) -> V,
  bits: fn(V) -> u64,
) {
  start = Clock.monotonic()
  var refillable = sparse.assemble_refillable(edit entries, shape)
  @add(Clock.monotonic() - start, refillable.matrix, bits)
  for position in refillable.placement { @mix(u64(position)) }

  var values = List.filled(refillable.placement.size, V.zero), elapsed = 0s
  for round in 1..=refills {
    for i in 0..values.size { values[i] = value(i, round) }
    elapsed += time(() => refillable.refill(values))
  }

  @add(elapsed, refillable.matrix, bits)
}

// Logs a line of times, prints the hash, and returns the total time.
fn measure<V: Value>(
  name: Str,
  nodes: Int,
  generate: fn() -> Entries<V>,
  value: fn(Int, Int) -> V,
  bits: fn(V) -> u64,
) -> Duration {
  shape = Shape { rows: nodes, columns: nodes }
  var report = Report {}, line = name.pad_end(9), total = 0s
  report.reshape(generate(), shape, bits)
  report.refill(generate(), shape, value, bits)
  for elapsed in report.times {
    line.add("{elapsed.ms()}".pad_start(11))
    total += elapsed
  }

  Console.print("{line}  {report.hash.hex(16)}")
  total
}

fn main() -> u8 {
  [argument] = Env.args() else return usage()
  side = argument.to_int() else return usage()
  if not 1 <= side <= 1000 { return usage() }

  (corners, nodes) = (bricks.node_count(side), 4 * side.pow(3))
  Console.print("ms          assemble      zeros  transpose     switch   with map    refills  hash")
  total = measure("mesh", corners, () => mesh(side, names_in_order(corners)), stiffness, F64.bits)
    + measure("shuffled", corners, () => mesh(side, shuffled_names(corners)), stiffness, F64.bits)
    + measure("graph", nodes, () => graph(shuffled_names(nodes)), weight, n => u64.wrap(n))
  Console.print("{total.ms()} ms in all")
  0
}

fn usage() -> u8 {
  Log.line("usage: load SIDE")
  2
}
