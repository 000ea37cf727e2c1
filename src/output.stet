// Lets several cores finish rows side by side, and then writes them back with no gaps between.
import parallel

// Some rows that a core has finished. `ends` has the end of each in `columns` and `values`.
pub data Output<V: Plain> { ends: List<Int> = [], columns: List<u32> = [], values: List<V> = [] }

pub fn Output.clear(edit self) {
  @ends.clear()
  @columns.clear()
  @values.clear()
}

// Returns where each output goes if the first goes at `start`, and then where the last one ends.
pub fn bounds_of<V: Plain>(outputs: [Output<V>], start: Size) -> List<Int> {
  running_totals(outputs, start, output => output.values.size)
}

pub fn running_totals<T: Any>(items: [T], start: Size, size_of: fn(T) -> Int) -> List<Int> {
  var totals: List<Int> = [start]
  for i, item in items { totals.push(totals[i] + size_of(item)) }
  totals
}

// `ends` begins at the first output's first row.
pub fn write_back<V: Plain>(
  outputs: [Output<V>],
  bounds: [Int],
  edit ends: [Int],
  edit columns: [u32],
  edit values: [V],
) {
  parallel.parts(edit values, bounds, (k, edit part) => part.copy_from(outputs[k].values))
  parallel.parts(edit columns, bounds, (k, edit part) => part.copy_from(outputs[k].columns))
  parallel.parts(
    edit ends,
    running_totals(outputs, 0, output => output.ends.size),
    (k, edit part) => {
      start = bounds[k]
      for row, end in outputs[k].ends { part[row] = start + end }
    },
  )
}
