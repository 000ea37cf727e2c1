// The lemmas that show that no cell was lost or repeated.

part of cells

// If each item came from a different position, none was lost or repeated.
pub proof fn came_from<T: Exact>(moved: [T], given: [T], sources: [Int]) {
  require moved.size == given.size == sources.size, are_distinct(sources)
  require every at, source in sources {
    0 <= source < given.size and identical(moved[at], given[source])
  }

  claim is_permutation(moved, given)

  if given.first() is some(first) {
    all = range_list(0, given.size)
    prove every source in sources { all[source] == source and all.has(source) }
    has_just_these(sources, all)
    permutation_map(all, sources, at => given.get(at) else first)
    prove identical(all.map(at => given.get(at) else first), given)
    prove identical(sources.map(at => given.get(at) else first), moved)
  }
}

pub proof fn mirroring_keeps_cells<V: Plain>(cells: [Cell<V>], others: [Cell<V>]) {
  require is_permutation(cells, mirrored(others))
  claim is_permutation(mirrored(cells), others)

  permutation_map(cells, mirrored(others), cell => Cell {
    ..cell,
    row: cell.column,
    column: cell.row,
  })

  prove identical(mirrored(mirrored(others)), others)
}
