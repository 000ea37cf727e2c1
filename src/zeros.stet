// Removes the zeros from compressed rows. Row r is at offsets[r]..offsets[r + 1].

part zeros_proof

import parallel
import ./lanes { Lanes, lane_count }
import ./loops { prefetching }
import ./output { Output, entries_before, rows_before, write_back }
import ./pattern { are_offsets, is_row, is_sound }
import ./values/value { Value }

// How many entries one core takes at a time.
const default_share = 1 << 15

// A matrix's three lists, as they were at some moment.
pub spec data Lists<V: Value> { offsets: List<Int>, columns: List<u32>, values: List<V> }

pub spec fn Lists.agree(self) -> Bool {
  @columns.size == @values.size and are_offsets(@offsets, @values.size)
}

// How many of the values before `at` aren't zero. That's where the entry at `at` moves to.
spec fn Lists.kept_before(self, at: Int) -> Int {
  @values[..at.clamp(0, @values.size)].count(value => value != V.zero)
}

// `columns` and `values` begin with the entries at start..end that aren't zero, in order.
spec fn Lists.are_kept(self, start: Int, end: Int, columns: [u32], values: [V]) -> Bool {
  0 <= start <= end <= min(@columns.size, @values.size) and every at in start..end {
    to = @kept_before(at) - @kept_before(start)
    if @values[at] != V.zero {
      0 <= to < @kept_before(end) - @kept_before(start) <= min(columns.size, values.size)
        and columns[to] == @columns[at]
        and identical(values[to], @values[at])
    }
  }
}

// `left` has every entry that isn't zero, unchanged and in its own row, and nothing else.
pub spec fn Lists.without_zeros_is(self, left: Lists<V>) -> Bool {
  left.columns.size == left.values.size == @kept_before(@values.size)
    and @are_kept(0, @values.size, left.columns, left.values)
    and left.offsets.size == @offsets.size
    and every row, offset in @offsets { left.offsets[row] == @kept_before(offset) }
}

pub fn remove<V: Value>(edit offsets: [Int], edit columns: List<u32>, edit values: List<V>) {
  spec given = Lists { offsets: old offsets, columns: old columns, values: old values }
  proved require given.agree()
  claim given.without_zeros_is(Lists { offsets, columns, values })

  if values.size < max(2 * default_share, offsets.size) {
    remove_on_one_core(edit offsets, edit columns, edit values)
  } else {
    remove_in_waves(edit offsets, edit columns, edit values, default_share)
  }
}

fn remove_on_one_core<V: Value>(
  edit offsets: [Int],
  edit columns: List<u32>,
  edit values: List<V>,
) {
  spec given = Lists { offsets: old offsets, columns: old columns, values: old values }
  require values.size == columns.size
  proved require given.agree()
  claim given.without_zeros_is(Lists { offsets, columns, values })
  claim never allocates

  var start = 0, kept = 0
  for row in 1..offsets.size {
    invariant start == given.offsets[row - 1], given.has_reached_row(row - 1, offsets)
    invariant given.has_reached(start, kept, columns, values)

    for at in start..offsets[row] {
      invariant given.has_reached(at, kept, columns, values)

      value = values[at]
      columns[kept] = columns[at]
      values[kept] = value
      kept += Int(value != V.zero)
    }

    start = replace(edit offsets[row], kept)
  }

  columns.truncate(kept)
  values.truncate(kept)
}

fn remove_in_waves<V: Value>(
  edit offsets: [Int],
  edit columns: List<u32>,
  edit values: List<V>,
  share: u16,
) {
  spec given = Lists { offsets: old offsets, columns: old columns, values: old values }
  require values.size == columns.size, share > 0
  proved require given.agree()
  claim given.without_zeros_is(Lists { offsets, columns, values })

  // Nothing before the first zero has to move.
  var wave: Size = parallel.find_where(values, value => value == V.zero) else return
  var kept = wave
  var row = offsets[1..].partition_point(end => end <= kept)
  var lanes = Lanes.new(Output<V> {})
  prove every at in 0..wave + 1 { given.kept_before(at) == at }
  size = values.size
  while wave < size {
    decreases size - wave
    invariant given.has_reached(wave, kept, columns, values)
    invariant row == given.rows_done(wave), given.has_reached_row(row, offsets)

    cuts = List.filled_by(lane_count + 1, k => min(wave + k * share, size))
    filter_shares(edit lanes, cuts, offsets, row, columns, values, proof_only(given))
    outputs: List<read Output<V>> = List.filled_by(lane_count, k => lanes.get(k))
    proof shares_line_up(given, cuts, outputs, lane_count)
    write_back(outputs, kept, edit offsets[row + 1..], edit columns, edit values)
    prove every k in 0..lane_count + 1 { given.are_kept(0, cuts[k], columns, values) }
    prove every k in 0..lane_count + 1 {
      every i in 0..given.rows_done(cuts[k]) + 1 {
        offsets[i] == given.kept_before(given.offsets[i])
      }
    }

    kept += outputs.sum(output => output.values.size)
    row += outputs.sum(output => output.ends.size)
    wave = min(wave + lane_count * Int(share), size)
  }

  columns.truncate(kept)
  values.truncate(kept)
}

// Gives lane k what's left of the entries at cuts[k]..cuts[k + 1].
fn filter_shares<V: Value>(
  edit lanes: Lanes<Output<V>>,
  cuts: [Int],
  offsets: [Int],
  row: Size,
  columns: [u32],
  values: [V],
  given: ProofOnly<Lists<V>>,
) {
  require cuts.size == lane_count + 1, values.size == columns.size
  proved require given.agree(),
    given.has_reached(cuts[0], given.kept_before(cuts[0]), columns, values)
  proved require given.has_reached_row(row, offsets), row == given.rows_done(cuts[0])
  proved require every k in 0..lane_count { cuts[0] <= cuts[k] <= cuts[k + 1] <= values.size }
  claim every k in 0..lane_count { given.has_share(cuts[k], cuts[k + 1], lanes.get(k)) }

  lanes.run((k, edit output) => {
    ends = ends_within(offsets, row, cuts[k], cuts[k + 1], given)
    keep_nonzero(cuts[k], cuts[k + 1], ends, columns, values, edit output, given)
  })
}

// The ends of the rows that end among the entries at start..end. None of those is before `row`.
fn ends_within<V: Value>(
  offsets: [Int],
  row: Size,
  start: Size,
  end: Size,
  given: ProofOnly<Lists<V>>,
) -> [Int] {
  proved require given.agree(),
    given.has_reached_row(row, offsets),
    row <= given.rows_done(start),
    start <= end
  claim result == given.offsets[given.rows_done(start) + 1..given.rows_done(end) + 1]

  later = offsets[row + 1..]
  later[later.partition_point(at => at <= start)..later.partition_point(at => at <= end)]
}

// `ends` has the ends of the rows that end among the entries at start..end.
simd fn keep_nonzero<V: Value>(
  start: Size,
  end: Size,
  ends: [Int],
  all_columns: [u32],
  all_values: [V],
  edit output: Output<V>,
  given: ProofOnly<Lists<V>>,
) {
  require start <= end <= all_values.size,
    all_values.size == all_columns.size,
    end - start < 1 << 16
  proved require given.agree(),
    end <= given.values.size,
    given.rows_done(start) <= given.rows_done(end)
  proved require ends == given.offsets[given.rows_done(start) + 1..given.rows_done(end) + 1]
  proved require every at in start..end {
    all_columns[at] == given.columns[at] and identical(all_values[at], given.values[at])
  }

  claim given.has_share(start, end, output)

  (columns, values) = (all_columns[start..end], all_values[start..end])
  output.columns.grow_to(values.size, 0)
  output.values.grow_to(values.size, V.zero)
  edit kept_columns = output.columns[..values.size]
  edit kept_values = output.values[..values.size]
  var kept_so_far = List.filled(values.size, u16(0)), kept = 0
  prefetching(
    values.size,
    i => values.prefetch(i + 256),
    i => {
      invariant kept == given.kept_before(start + i) - given.kept_before(start)
      invariant given.are_kept(start, start + i, kept_columns, kept_values)
      invariant every j in 0..i {
        kept_so_far[j] == given.kept_before(start + j + 1) - given.kept_before(start)
      }

      value = values[i]
      kept_columns[kept] = columns[i]
      kept_values[kept] = value
      kept += Int(value != V.zero)
      kept_so_far[i] = u16(kept)
    },
  )

  output.columns.truncate(kept)
  output.values.truncate(kept)
  output.ends = ends.map(row_end => Int(kept_so_far[row_end - start - 1]))
  prove given.are_kept(start, end, output.columns, output.values)
  spec first_row = given.rows_done(start) + 1
  prove output.columns.size
    == output.values.size
    == given.kept_before(end) - given.kept_before(start)
  prove every i, row_end in ends {
    start < row_end <= end
      and output.ends[i] == given.kept_before(row_end) - given.kept_before(start)
  }

  prove output.ends.size == given.rows_done(end) - given.rows_done(start)
  prove every row in first_row..given.rows_done(end) + 1 {
    ends[row - first_row] == given.offsets[row]
  }

  prove every row in first_row..given.rows_done(end) + 1 {
    output.ends[row - first_row] == given.kept_before(given.offsets[row]) - given.kept_before(start)
  }
}
