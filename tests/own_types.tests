// A caller's own types of value. test/declarations.sh has those that mustn't build.
import random
import sparse { Entries, Matrix, Order, Overflow, Shape, Value }
import ./model { Cell, small, two_by_two }

const most = Int.max_value()
const least = Int.min_value()
const single = Shape { rows: 1, columns: 1 }

// This has no integer part, so it never overflows.
data Complex { real: F64, imaginary: F64 }

Complex is Value {
  // Every sum starts from this, and 0.0 + -0.0 would lose the sign.
  zero = Complex { real: -0.0, imaginary: -0.0 }
  fn plus(self, other: Complex) -> Complex {
    Complex { real: @real + other.real, imaginary: @imaginary + other.imaginary }
  }
}

test "a caller's own type of value" {
  var entries = Entries<Complex> {}
  entries.add(1, 1, Complex { real: 1.0, imaginary: 2.0 })
  entries.add(1, 1, Complex { real: 3.0, imaginary: 4.0 })
  expect sparse.assemble(edit entries, small).values == [Complex { real: 4.0, imaginary: 6.0 }]
}

test "a batch of a caller's own type of value" {
  value = Complex { real: 1.0, imaginary: 2.0 }
  var entries = Entries<Complex> { rows: [1], columns: [1], values: [value] }
  var matrix = sparse.assemble(edit entries, small)
  entries.add(1, 1, value)
  entries.add(0, 1, value)
  matrix.add_batch(edit entries)
  expect matrix.values == [value, Complex { real: 2.0, imaginary: 4.0 }]
}

// The sign says which side of a branch cut the number is on, as for a square root.
test "a lone Complex keeps the sign of a zero part" {
  value = Complex { real: each(-1.0, 0.0, -0.0), imaginary: each(0.0, -0.0) }
  var entries = Entries<Complex> { rows: [0], columns: [0], values: [value] }
  found = sparse.assemble(edit entries, small).values[0]
  expect found.real.bits() == value.real.bits() and found.imaginary.bits() == value.imaginary.bits()
}

// This is README.md's type with one part, and a quick test that spares the search for an overflow.
data Cents { count: Int }

Cents is Value {
  zero = Cents { count: 0 }
  fn plus(self, other: Cents) -> Cents { Cents { count: @count +% other.count } }
  fn carry(self, other: Cents) -> Int { @count.carry(other.count) }

  fn are_small(values: [Cents]) -> Bool {
    values.size <= 1000 and values.all(value => -1000 <= value.count <= 1000)
  }
}

fn cents(counts: [Int]) -> List<Cents> { counts.map(count => Cents { count }) }

test "a type's own `are_small` hides no overflow, in assembly with a map or in a refill" {
  order = each(Order.all)
  given = Entries { rows: [1, 0, 1], columns: [1, 0, 1], values: cents([most, 4, 1]) }
  var entries = copy given
  expect sparse.assemble_refillable(edit entries, two_by_two, order) fails Overflow {
    row: 1,
    column: 1,
  }

  expect entries == given

  entries.values[0].count = 6
  var refillable = sparse.assemble_refillable(edit entries, two_by_two, order)
  expect refillable.placement == [1, 0, 1] and refillable.matrix.values == cents([4, 7])
  expect refillable.refill(given.values) fails Overflow { row: 1, column: 1 }
  expect refillable.matrix.values == cents([4, 7])
}

// README.md once showed this form, which sets `can_overflow` and works out its own carry. It's here
// because callers' types that are declared so have to keep working.
data OlderCents { count: Int }

OlderCents is Value {
  zero = OlderCents { count: 0 }
  can_overflow = true
  fn plus(self, other: OlderCents) -> OlderCents { OlderCents { count: @count +% other.count } }
  fn carry(self, other: OlderCents) -> Int {
    Int(@count +% other.count < @count) - Int(other.count < 0)
  }
}

test "a batch of a type in the older form overflows only if its carries don't cancel" {
  (credit, debt) = (OlderCents { count: most }, OlderCents { count: -most })
  var entries = model.duplicates(debt, OlderCents.zero)
  var matrix = sparse.assemble(edit entries, small)
  entries = model.duplicates(credit, credit)
  matrix.add_batch(edit entries)

  entries = model.duplicates(credit, credit)
  expect matrix.add_batch(edit entries) fails Overflow { row: 1, column: 2 }

  for _ in 0..2 { entries.add(1, 2, debt) }
  matrix.add_batch(edit entries)
  expect matrix.values == [credit]
}

test "a matrix of a type in the older form can be resized" {
  var entries = model.duplicates(OlderCents { count: 3 }, OlderCents { count: 4 })
  var matrix = sparse.assemble(edit entries, small)
  matrix.resize(Shape { rows: 4, columns: 3 })
  expect matrix.into_lists() == ([0, 0, 1, 1, 1], [2], [OlderCents { count: 7 }])
}

// One part can overflow, and the other is a float.
data Tally { count: u8, weight: F64 }

Tally is Value {
  zero = Tally { count: 0, weight: -0.0 }

  fn plus(self, other: Tally) -> Tally {
    Tally { count: @count +% other.count, weight: @weight + other.weight }
  }

  fn carry(self, other: Tally) -> Int { @count.carry(other.count) }
}

fn tallies(values: [(u8, F64)]) -> List<Cell<Tally>> {
  values.map(((count, weight)) => (u32(1), u32(0), Tally { count, weight }))
}

test "a batch whose integer part overflows doesn't add its float part either" {
  var matrix = model.assembled(tallies([(200, 0.5), (55, 0.25)]), two_by_two, each(Order.all))
  expect matrix.values == [Tally { count: 255, weight: 0.75 }]

  var batch = model.entries_of(tallies([(1, 1.0)]))
  expect matrix.add_batch(edit batch) fails Overflow { row: 1, column: 0 }
  expect matrix.values == [Tally { count: 255, weight: 0.75 }]

  batch.values[0].count = 0
  matrix.add_batch(edit batch)
  expect matrix.values == [Tally { count: 255, weight: 1.75 }]
}

// This and Block are README.md's types with several parts, each of which can overflow by itself.
data Pair { real: Int, imaginary: Int }

Pair is Value {
  zero = Pair { real: 0, imaginary: 0 }

  fn plus(self, other: Pair) -> Pair {
    Pair { real: @real +% other.real, imaginary: @imaginary +% other.imaginary }
  }

  fn carries(self, other: Pair) -> [Int; 2] {
    [@real.carry(other.real), @imaginary.carry(other.imaginary)]
  }
}

data Block { parts: [i8; 9] }

Block is Value {
  zero = Block { parts: [0; 9] }

  fn plus(self, other: Block) -> Block {
    var sum = self
    for k in 0..9 { sum.parts[k] +%= other.parts[k] }
    sum
  }

  fn carries(self, other: Block) -> [Int; 9] {
    var counts = [0; 9]
    for k in 0..9 { counts[k] = @parts[k].carry(other.parts[k]) }
    counts
  }
}

type Call = assembly | assembly_with_map | batch | refill

// Adds up the cells by one of the calls, and checks that a refusal changes nothing that it mustn't.
fn add_up<V: Value>(cells: [Cell<V>], shape: Shape, order: Order, call: Call) -> Matrix<V> {
  var entries = model.entries_of(cells)
  match call {
    :assembly => sparse.assemble(edit entries, shape, order)
    :assembly_with_map => {
      refillable = sparse.assemble_refillable(edit entries, shape, order) catch failure {
        expect entries == model.entries_of(cells)
        fail failure
      }

      refillable.into_matrix()
    }
    :batch => {
      var matrix = model.assembled(cells.first_items(1), shape, order)
      entries = model.entries_of(cells[matrix.values.size..])
      matrix.add_batch(edit entries) catch failure {
        expect matrix == model.assembled(cells[..1], shape, order)
        fail failure
      }

      matrix
    }
    :refill => {
      entries.values.fill(V.zero)
      var refillable = sparse.assemble_refillable(edit entries, shape, order)
      before = copy refillable
      refillable.refill(cells.map(cell => cell.2)) catch failure {
        expect refillable == before
        fail failure
      }

      refillable.into_matrix()
    }
  }
}

fn pairs(values: [(Int, Int)]) -> List<Cell<Pair>> {
  values.map(((real, imaginary)) => (u32(0), u32(0), Pair { real, imaginary }))
}

test "parts that overflow in opposite directions don't cancel" {
  cells =
    each(pairs([(most, 0), (most, 0), (0, least), (0, least)]), pairs([(most, least), (1, -1)]))
  expect add_up(cells, single, each(Order.all), each(Call.all)) fails Overflow { row: 0, column: 0 }
}

test "parts that only wrap on the way are exact" {
  cells = pairs([(most, least), (1, -1), (-1, 1)])
  expect add_up(cells, single, each(Order.all), each(Call.all)).values == [cells[0].2]
}

test "a batch's parts are added to the stored ones" {
  stored = pairs([(most, least)])
  var matrix = model.assembled(stored, single, each(Order.all))
  var batch = model.entries_of(pairs([(1, -1), (-1, 1)]))
  matrix.add_batch(edit batch)
  expect matrix.values == [stored[0].2]

  batch = model.entries_of(pairs([(1, -1)]))
  expect matrix.add_batch(edit batch) fails Overflow { row: 0, column: 0 }
  expect matrix.values == [stored[0].2]
}

test "a pair is only removed as a zero if both of its parts are" {
  var entries = Entries<Pair> {}
  entries.add(0, 1, Pair { real: 2, imaginary: 5 })
  entries.add(0, 1, Pair { real: -2, imaginary: 0 })
  entries.add(1, 2, Pair { real: 4, imaginary: -4 })
  entries.add(1, 2, Pair { real: -4, imaginary: 4 })
  entries.add(1, 0, Pair { real: 7, imaginary: 0 })
  var matrix = sparse.assemble(edit entries, Shape { rows: 2, columns: 3 }, each(Order.all))
  expect matrix.values.size == 3

  matrix.remove_zeros()
  matrix.transpose()
  expect matrix.shape == Shape { rows: 3, columns: 2 } and matrix.values.size == 2
  expect matrix.get(0, 1) == Pair { real: 7, imaginary: 0 }
  expect matrix.get(1, 0) == Pair { real: 0, imaginary: 5 }
}

fn blocks(eighth: i8, ninth: i8, first: i8) -> List<Cell<Block>> {
  upper = (u32(0), u32(1), Block { parts: [0, 0, 0, 0, 0, 0, 0, eighth, ninth] })
  lower = (u32(1), u32(0), Block { parts: [first, 0, 0, 0, 0, 0, 0, 0, 0] })
  [upper, upper, lower, lower]
}

test "the first block with a part that doesn't fit is the one that's reported" {
  (shape, call) = (Shape { rows: 2, columns: 2 }, each(Call.all))
  cells = blocks(100, -100, 64)
  expect add_up(cells, shape, :by_row, call) fails Overflow { row: 0, column: 1 }
  expect add_up(cells, shape, :by_column, call) fails Overflow { row: 1, column: 0 }

  matrix = add_up(blocks(63, -64, 63), shape, each(Order.all), call)
  for (row, column, sum) in blocks(126, -128, 126) { expect matrix.get(row, column) == sum }
}

// Each part has to behave as a matrix of its own would, and the model says how that is.
fn check_blocks(cells: [Cell<Block>], shape: Shape, order: Order, call: Call) {
  totals = List.filled_by(9, k => {
    model.sums(cells.map(((row, column, block)) => (row, column, block.parts[k])))
  })

  expected = model.first_overflow(totals.flat_map(part => part), order)
  matrix = add_up(cells, shape, order, call) catch Overflow(overflow) {
    expect expected == overflow
    return
  }

  expect expected is none and matrix.values.size == totals[0].size
  for k, part in totals {
    for (row, column, total) in part {
      expect matrix.get(row, column) is some(block) and block.parts[k] == total
    }
  }
}

// One part in ten is near a limit, so that some sums fit, and several parts of others don't.
fn random_block(edit rng: random.Rng) -> Block {
  var block = Block.zero
  for edit part in block.parts {
    part = if rng.below(10) == 0 { [i8(127), -128, 64, -65][rng.below(4)] } else { 0 }
  }

  block
}

test "every part of every sum is exact, or the first that isn't is reported" (
  seed: u32,
  order: Order,
) {
  var rng = random.new(seed)
  cells = List.filled_by(
    rng.below(24),
    _ => (u32(rng.below(2)), u32(rng.below(2)), random_block(edit rng)),
  )
  check_blocks(cells, Shape { rows: 2, columns: 2 }, order, each(Call.all))
}

test "parts are told apart among enough entries to share between cores" {
  set_time_limit(120s)
  shape = Shape { rows: 90, columns: 80 }
  var cells = model.random_cells(shape, 66_000)
    .map(((row, column, value)) => (row, column, Block { parts: [value; 9] }))
  if each(false, true) { cells.extend(blocks(100, -100, 0)) }
  check_blocks(cells, shape, :by_row, each(Call.all))
}
