// The usual assembly, for comparison: a counting sort by column into new lists, another by row, and
// then a pass that adds up duplicates.
import sparse { Entries, Shape }

fn starts_of(indexes: [u32], count: Int) -> List<Int> {
  var starts = List.filled(count + 1, 0)
  for index in indexes { starts[Int(index) + 1] += 1 }
  for i in 0..count { starts[i + 1] += starts[i] }
  starts
}

// Returns the offsets, columns and values.
pub fn assemble(entries: Entries<F64>, shape: Shape) -> (List<Int>, List<u32>, List<F64>) {
  size = entries.values.size
  column_starts = starts_of(entries.columns, shape.columns)
  var rows_by_column = List.filled(size, u32(0)), values_by_column = List.filled(size, 0.0)
  var next = copy column_starts
  for i, column in entries.columns {
    rows_by_column[next[column]] = entries.rows[i]
    values_by_column[next[column]] = entries.values[i]
    next[column] += 1
  }

  var offsets = starts_of(entries.rows, shape.rows)
  var columns = List.filled(size, u32(0)), values = List.filled(size, 0.0)
  next = copy offsets
  for column in 0..shape.columns {
    for i in column_starts[column]..column_starts[column + 1] {
      row = rows_by_column[i]
      columns[next[row]] = u32(column)
      values[next[row]] = values_by_column[i]
      next[row] += 1
    }
  }

  var kept = 0
  for row in 0..shape.rows {
    start = replace(edit offsets[row], kept)
    for i in start..offsets[row + 1] {
      if i > start and columns[i] == columns[kept - 1] {
        values[kept - 1] += values[i]
      } else {
        columns[kept] = columns[i]
        values[kept] = values[i]
        kept += 1
      }
    }
  }

  offsets[shape.rows] = kept
  columns.truncate(kept)
  values.truncate(kept)
  (offsets, columns, values)
}
