// README.md's way to get float sums in the order given.
import random
import sparse { Entries, Matrix, Order, Shape }
import ../test/support/bricks

fn assemble_in_order(take entries: Entries<F64>, shape: Shape, order: Order) -> Matrix<F64> {
  values = copy entries.values
  var refillable = sparse.assemble_refillable(edit entries, shape, order)
  refillable.refill(values)
  refillable.into_matrix()
}

test "huge values cancel before a small one is added, if they were given first" {
  var entries = Entries<F64> {}
  for value in [1e30, -1e30, 1.0] {
    for i in 0..20_000 { entries.add(u32(i), u32(i), value) }
  }

  matrix = assemble_in_order(entries, Shape { rows: 20_000, columns: 20_000 }, each(Order.all))
  expect matrix.values == List.filled(20_000, 1.0)
}

test "a mesh of symmetric bricks gives a symmetric matrix" {
  side = each(7, 8, 11)
  size = bricks.node_count(side)
  names = bricks.names_in_order(size)
  var rng = random.new(1), entries = Entries<F64> {}
  for brick in 0..side.pow(3) {
    nodes = bricks.corners(brick, side, names)
    weights = List.filled_by(8, _ => rng.float())
    for i, row in nodes {
      for j, column in nodes { entries.add(row, column, weights[i] * weights[j]) }
    }
  }

  matrix = assemble_in_order(entries, Shape { rows: size, columns: size }, each(Order.all))
  var mirrored = copy matrix
  mirrored.transpose()
  expect mirrored == matrix
}
