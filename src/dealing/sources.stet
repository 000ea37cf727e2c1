// Where the entries that are dealt into blocks get their coordinates.
import ../specs/cells { Cell, row_at }
import ../specs/pattern { are_offsets }

pub trait Source {
  // This is given the keys from `start` on. It sets each entry's row, and changes its key to its
  // column.
  locate(self, start: Size, edit keys: [u32], edit rows: [u32]) uses nothing
    require rows.size == keys.size
    claim every i, key in old keys { @coordinate(start + i, key) == (rows[i], keys[i]) }

  spec coordinate(self, at: Int, key: u32) -> (u32, u32)
}

pub spec fn located<V: Plain, S: Source>(source: S, keys: [u32], values: [V]) -> [Cell<V>] {
  range_list(0, min(keys.size, values.size)).map(at => {
    (row, column) = source.coordinate(at, keys[at])
    Cell { row, column, value: values[at] }
  })
}

// Loose entries, whose keys are already their columns.
pub data Listed { rows: [u32] }

pub Listed is Source {
  fn locate(self, start: Size, edit _keys: [u32], edit rows: [u32]) {
    rows.copy_from(@rows[start..start + rows.size])
  }

  spec fn coordinate(self, at: Int, key: u32) -> (u32, u32) { (@rows.get(at) else 0, key) }
}

// The entries of compressed rows, each of which swaps its row and its column.
pub type Transposed { pub readonly offsets: [Int] }
  claim are_offsets(@offsets, @offsets.last() else 0)

pub fn Transposed.new(offsets: [Int]) -> Transposed {
  proved require are_offsets(offsets, offsets.last() else 0)

  Transposed { offsets }
}

pub Transposed is Source {
  fn locate(self, start: Size, edit keys: [u32], edit rows: [u32]) {
    rows.copy_from(keys)
    @find_rows(start, edit keys)
  }

  spec fn coordinate(self, at: Int, key: u32) -> (u32, u32) {
    (key, u32.wrap(row_at(@offsets, at)))
  }
}

// Finds the old row of each entry from `start` on.
simd fn Transposed.find_rows(self, start: Size, edit rows: [u32]) {
  claim every i, row in rows { row == row_at(@offsets, start + i) }

  var row = @offsets.partition_point(offset => offset <= start) - 1, at: Size = 0
  while at < rows.size {
    invariant at <= rows.size,
      at == rows.size or (@offsets.get(row) is some(offset) and offset <= start + at)
    invariant every i in 0..at { rows[i] == row_at(@offsets, start + i) }

    // Writing past a short row's end saves a loop whose length would be mispredicted.
    end = min(@offsets[row + 1] - start, rows.size)
    prove every i in at..end { row_at(@offsets, start + i) == row }
    if end <= at + 32 <= rows.size {
      number = u32(row)
      for k in 0..32 { rows[at + k] = number }
    } else {
      rows[at..end].fill(u32(row))
    }

    (row, at) = (row + 1, end)
  }
}
