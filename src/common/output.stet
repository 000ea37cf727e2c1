// Lets several cores finish rows side by side, and then writes them back with no gaps between.
import parallel
import ./lanes { Lanes, lane_count }

// Outputs are written back in this many equal parts, so that each core mostly writes what it made.
pub const part_count = 16 * lane_count

// Some rows that a core has finished. `ends` has the end of each in `columns` and `values`.
pub data Output<V: Plain> { ends: List<Int> = [], columns: List<u32> = [], values: List<V> = [] }

pub fn Output.clear(edit self) {
  @ends.clear()
  @columns.clear()
  @values.clear()
}

pub spec fn entries_before<V: Plain>(outputs: [read Output<V>], k: Int) -> Int {
  outputs[..k.clamp(0, outputs.size)].sum(output => output.values.size)
}

pub spec fn rows_before<V: Plain>(outputs: [read Output<V>], k: Int) -> Int {
  outputs[..k.clamp(0, outputs.size)].sum(output => output.ends.size)
}

pub spec fn items_before<T: Exact>(lists: [[T]], k: Int) -> Int {
  lists[..k.clamp(0, lists.size)].sum(list => list.size)
}

// `part` appears in `whole` from `start`, leaving aside whatever would fall off either end.
pub spec fn has_part<T: Exact>(whole: [T], start: Int, part: [T]) -> Bool {
  every at in max(start, 0)..min(start + part.size, whole.size) {
    identical(whole[at], part[at - start])
  }
}

// The same for the ends of some rows, whose entries have moved by `offset`.
pub spec fn has_ends(ends: [Int], start: Int, part: [Int], offset: Int) -> Bool {
  every row in max(start, 0)..min(start + part.size, ends.size) {
    ends[row] == offset + part[row - start]
  }
}

pub spec fn is_joined<T: Exact>(whole: [T], lists: [[T]], skipped: Int) -> Bool {
  every k, list in lists { has_part(whole, items_before(lists, k) - skipped, list) }
}

pub spec fn are_ends_joined<V: Plain>(
  ends: [Int],
  outputs: [read Output<V>],
  start: Int,
  skipped: Int,
) -> Bool {
  every k, output in outputs {
    has_ends(
      ends,
      rows_before(outputs, k) - skipped,
      output.ends,
      start + entries_before(outputs, k),
    )
  }
}

pub spec fn is_same_outside<T: Exact>(now: [T], before: [T], start: Int, end: Int) -> Bool {
  now.size == before.size
    and every at in 0..now.size { start <= at < end or identical(now[at], before[at]) }
}

// Writes the outputs one after another from `start`. `ends` begins at the first one's first row.
pub fn write_back<V: Plain>(
  outputs: [read Output<V>],
  start: Size,
  edit ends: [Int],
  edit columns: [u32],
  edit values: [V],
) {
  spec end = start + entries_before(outputs, outputs.size)
  claim is_same_outside(columns, old columns, start, end),
    is_same_outside(values, old values, start, end)
  claim end <= min(columns.size, values.size), rows_before(outputs, outputs.size) <= ends.size
  claim is_same_outside(ends, old ends, 0, rows_before(outputs, outputs.size))
  claim every k, output in outputs {
    has_part(values, start + entries_before(outputs, k), output.values)
  }

  claim if outputs.all(output => output.columns.size == output.values.size) {
    every k, output in outputs {
      has_part(columns, start + entries_before(outputs, k), output.columns)
    }
  }

  claim are_ends_joined(ends, outputs, start, 0)

  column_lists = outputs.map(output => output.columns[..])
  value_lists = outputs.map(output => output.values[..])
  size = value_lists.sum(list => list.size)
  prove every k in 0..outputs.size + 1 {
    items_before(value_lists, k) == entries_before(outputs, k)
  }

  prove if outputs.all(output => output.columns.size == output.values.size) {
    every k in 0..outputs.size + 1 { items_before(column_lists, k) == entries_before(outputs, k) }
  }

  prove every k, output in outputs { 0 <= entries_before(outputs, k) <= size - output.values.size }
  part = size / part_count + 1
  edit new_columns = columns[start..start + size]
  edit new_values = values[start..start + size]
  parallel.each_index(size.ceil_div(part), k => {
    invariant is_joined(new_columns[..min(k * part, size)], column_lists, 0)
    invariant is_joined(new_values[..min(k * part, size)], value_lists, 0)

    copy_joined(column_lists, k * part, edit new_columns.chunk_up_to(k, part))
    copy_joined(value_lists, k * part, edit new_values.chunk_up_to(k, part))
  })

  rows = outputs.sum(output => output.ends.size)
  prove every k, output in outputs { 0 <= rows_before(outputs, k) <= rows - output.ends.size }
  ends[..rows].parallel_chunks(rows / part_count + 1, (row, edit some_ends) => {
    invariant are_ends_joined(ends[..min(row, rows)], outputs, start, 0)

    write_ends(outputs, start, row, edit some_ends)
  })
}

// Fills `to` from the lists laid end to end, leaving out their first `skipped` items.
pub fn copy_joined<T: Plain>(lists: [[T]], skipped: Size, edit to: [T]) {
  claim is_joined(to, lists, skipped)

  var at = -skipped
  for k, list in lists {
    invariant at == items_before(lists, k) - skipped
    invariant every done in 0..k {
      items_before(lists, done) + lists[done].size <= items_before(lists, k)
        and has_part(to, items_before(lists, done) - skipped, lists[done])
    }

    (start, end) = (max(at, 0), min(at + list.size, to.size))
    if start < end { to[start..end].copy_from(list[start - at..end - at]) }
    at += list.size
  }
}

simd fn write_ends<V: Plain>(
  outputs: [read Output<V>],
  start: Size,
  skipped: Size,
  edit ends: [Int],
) {
  claim are_ends_joined(ends, outputs, start, skipped)

  var at = -skipped, offset = start
  for k, output in outputs {
    invariant at == rows_before(outputs, k) - skipped, offset == start + entries_before(outputs, k)
    invariant every done in 0..k {
      rows_before(outputs, done) + outputs[done].ends.size <= rows_before(outputs, k)
        and has_ends(
          ends,
          rows_before(outputs, done) - skipped,
          outputs[done].ends,
          start + entries_before(outputs, done),
        )
    }

    for row in max(at, 0)..min(at + output.ends.size, ends.size) {
      ends[row] = offset + output.ends[row - at]
    }

    at += output.ends.size
    offset += output.values.size
  }
}
