// Builds the stiffness matrix of a chain of springs, and then breaks one of them.
import sparse { Entries, Matrix, Shape }

// Spring i joins nodes i and i + 1, so neighboring springs both add to the node between them.
fn spring_entries(stiffnesses: [F64]) -> Entries<F64> {
  var entries = Entries<F64> {}
  entries.reserve(4 * stiffnesses.size)
  for spring, stiffness in stiffnesses {
    (left, right) = (u32(spring), u32(spring + 1))
    entries.add(left, left, stiffness)
    entries.add(right, right, stiffness)
    entries.add(left, right, -stiffness)
    entries.add(right, left, -stiffness)
  }

  entries
}

fn print(title: Str, matrix: Matrix<F64>) {
  Console.print(title)
  Console.print("  offsets {matrix.offsets}")
  Console.print("  indexes {matrix.indexes}")
  Console.print("  values  {matrix.values}")
}

fn main() {
  var entries = spring_entries([1.0, 2.0])
  var chain = sparse.assemble_refillable(edit entries, Shape { rows: 3, columns: 3 })
  print("Two springs", chain.matrix)

  // The pattern is the same, so nothing has to be sorted again.
  chain.refill(spring_entries([0.0, 5.0]).values)
  print("The first one breaks", chain.matrix)

  var matrix = chain.into_matrix()
  matrix.remove_zeros()
  matrix.switch_order(:by_column)
  print("Without its zeros, by column", matrix)
}
