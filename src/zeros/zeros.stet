// Removes the zeros from compressed rows. Row r is at offsets[r]..offsets[r + 1].

part zeros_proof

import parallel
import ../common/compressed { Rows }
import ../common/lanes { Lanes, lane_count }
import ../common/loops { prefetching }
import ../common/output { Output, entries_before, rows_before, write_back }
import ../specs/pattern { is_row, is_sound }
import ../values/value { Value }

// How many entries one core takes at a time.
const default_share = 1 << 15

// How many of the values before `at` aren't zero. That's where the entry at `at` moves to.
spec fn kept_before<V: Value>(given: Rows<V>, at: Int) -> Int {
  given.values[..at.clamp(0, given.values.size)].count(value => value != V.zero)
}

// `columns` and `values` begin with the entries at start..end that aren't zero, in order.
spec fn are_kept<V: Value>(
  given: Rows<V>,
  start: Int,
  end: Int,
  columns: [u32],
  values: [V],
) -> Bool {
  0 <= start <= end <= min(given.columns.size, given.values.size) and every at in start..end {
    to = kept_before(given, at) - kept_before(given, start)
    if given.values[at] != V.zero {
      0
          <= to
          < kept_before(given, end) - kept_before(given, start)
          <= min(columns.size, values.size)
        and columns[to] == given.columns[at]
        and identical(values[to], given.values[at])
    }
  }
}

// `left` has every given entry that isn't zero, unchanged and in its own row, and nothing else.
pub spec fn is_without_zeros<V: Value>(left: Rows<V>, given: Rows<V>) -> Bool {
  left.columns.size == left.values.size == kept_before(given, given.values.size)
    and are_kept(given, 0, given.values.size, left.columns, left.values)
    and left.offsets.size == given.offsets.size
    and every row, offset in given.offsets { left.offsets[row] == kept_before(given, offset) }
}

pub fn remove<V: Value>(edit offsets: [Int], edit columns: List<u32>, edit values: List<V>) {
  spec given = Rows { offsets: old offsets, columns: old columns, values: old values }
  proved require given.agree()
  claim is_without_zeros(Rows { offsets, columns, values }, given)

  if values.size < max(2 * default_share, offsets.size) {
    remove_on_one_core(edit offsets, edit columns, edit values)
  } else {
    remove_in_waves(edit offsets, edit columns, edit values, default_share)
  }
}

fn remove_on_one_core<V: Value>(
  edit offsets: [Int],
  edit columns: List<u32>,
  edit values: List<V>,
) {
  spec given = Rows { offsets: old offsets, columns: old columns, values: old values }
  require values.size == columns.size
  proved require given.agree()
  claim is_without_zeros(Rows { offsets, columns, values }, given)
  claim never allocates

  var start = 0, kept = 0
  for row in 1..offsets.size {
    invariant start == given.offsets[row - 1], has_reached_row(given, row - 1, offsets)
    invariant has_reached(given, start, kept, columns, values)

    for at in start..offsets[row] {
      invariant has_reached(given, at, kept, columns, values)

      value = values[at]
      columns[kept] = columns[at]
      values[kept] = value
      kept += Int(value != V.zero)
    }

    start = replace(edit offsets[row], kept)
  }

  columns.truncate(kept)
  values.truncate(kept)
}

fn remove_in_waves<V: Value>(
  edit offsets: [Int],
  edit columns: List<u32>,
  edit values: List<V>,
  share: u16,
) {
  spec given = Rows { offsets: old offsets, columns: old columns, values: old values }
  require values.size == columns.size, share > 0
  proved require given.agree()
  claim is_without_zeros(Rows { offsets, columns, values }, given)

  // Nothing before the first zero has to move.
  var wave: Size = parallel.find_where(values, value => value == V.zero) else return
  var kept = wave
  var row = offsets[1..].partition_point(end => end <= kept)
  var lanes = Lanes.new(Output<V> {})
  prove every at in 0..wave + 1 { kept_before(given, at) == at }
  size = values.size
  while wave < size {
    decreases size - wave
    invariant has_reached(given, wave, kept, columns, values)
    invariant row == rows_done(given, wave), has_reached_row(given, row, offsets)

    cuts = List.filled_by(lane_count + 1, k => min(wave + k * share, size))
    filter_shares(edit lanes, cuts, offsets, row, columns, values, proof_only(given))
    outputs: List<read Output<V>> = List.filled_by(lane_count, k => lanes.get(k))
    proof shares_line_up(given, cuts, outputs, lane_count)
    write_back(outputs, kept, edit offsets[row + 1..], edit columns, edit values)
    prove every k in 0..lane_count + 1 { are_kept(given, 0, cuts[k], columns, values) }
    prove every k in 0..lane_count + 1 {
      every i in 0..rows_done(given, cuts[k]) + 1 {
        offsets[i] == kept_before(given, given.offsets[i])
      }
    }

    kept += outputs.sum(output => output.values.size)
    row += outputs.sum(output => output.ends.size)
    wave = min(wave + lane_count * Int(share), size)
  }

  columns.truncate(kept)
  values.truncate(kept)
}

// Gives lane k what's left of the entries at cuts[k]..cuts[k + 1].
fn filter_shares<V: Value>(
  edit lanes: Lanes<Output<V>>,
  cuts: [Int],
  offsets: [Int],
  row: Size,
  columns: [u32],
  values: [V],
  given: ProofOnly<Rows<V>>,
) {
  require cuts.size == lane_count + 1, values.size == columns.size
  proved require given.agree(),
    has_reached(given, cuts[0], kept_before(given, cuts[0]), columns, values)
  proved require has_reached_row(given, row, offsets), row == rows_done(given, cuts[0])
  proved require every k in 0..lane_count { cuts[0] <= cuts[k] <= cuts[k + 1] <= values.size }
  claim every k in 0..lane_count { has_share(given, cuts[k], cuts[k + 1], lanes.get(k)) }

  lanes.run((k, edit output) => {
    ends = ends_within(offsets, row, cuts[k], cuts[k + 1], given)
    keep_nonzero(cuts[k], cuts[k + 1], ends, columns, values, edit output, given)
  })
}

// The ends of the rows that end among the entries at start..end. None of those is before `row`.
fn ends_within<V: Value>(
  offsets: [Int],
  row: Size,
  start: Size,
  end: Size,
  given: ProofOnly<Rows<V>>,
) -> [Int] {
  proved require given.agree(),
    has_reached_row(given, row, offsets),
    row <= rows_done(given, start),
    start <= end
  claim result == given.offsets[rows_done(given, start) + 1..rows_done(given, end) + 1]

  later = offsets[row + 1..]
  later[later.partition_point(at => at <= start)..later.partition_point(at => at <= end)]
}

// `ends` has the ends of the rows that end among the entries at start..end.
simd fn keep_nonzero<V: Value>(
  start: Size,
  end: Size,
  ends: [Int],
  all_columns: [u32],
  all_values: [V],
  edit output: Output<V>,
  given: ProofOnly<Rows<V>>,
) {
  require start <= end <= all_values.size,
    all_values.size == all_columns.size,
    end - start < 1 << 16
  proved require given.agree(),
    end <= given.values.size,
    rows_done(given, start) <= rows_done(given, end)
  proved require ends == given.offsets[rows_done(given, start) + 1..rows_done(given, end) + 1]
  proved require every at in start..end {
    all_columns[at] == given.columns[at] and identical(all_values[at], given.values[at])
  }

  claim has_share(given, start, end, output)

  (columns, values) = (all_columns[start..end], all_values[start..end])
  output.columns.grow_to(values.size, 0)
  output.values.grow_to(values.size, V.zero)
  edit kept_columns = output.columns[..values.size]
  edit kept_values = output.values[..values.size]
  var kept_so_far = List.filled(values.size, u16(0)), kept = 0
  prefetching(
    values.size,
    i => values.prefetch(i + 256),
    i => {
      invariant kept == kept_before(given, start + i) - kept_before(given, start)
      invariant are_kept(given, start, start + i, kept_columns, kept_values)
      invariant every j in 0..i {
        kept_so_far[j] == kept_before(given, start + j + 1) - kept_before(given, start)
      }

      value = values[i]
      kept_columns[kept] = columns[i]
      kept_values[kept] = value
      kept += Int(value != V.zero)
      kept_so_far[i] = u16(kept)
    },
  )

  output.columns.truncate(kept)
  output.values.truncate(kept)
  output.ends = ends.map(row_end => Int(kept_so_far[row_end - start - 1]))
  prove are_kept(given, start, end, output.columns, output.values)
  spec first_row = rows_done(given, start) + 1
  prove output.columns.size
    == output.values.size
    == kept_before(given, end) - kept_before(given, start)
  prove every i, row_end in ends {
    start < row_end <= end
      and output.ends[i] == kept_before(given, row_end) - kept_before(given, start)
  }

  prove output.ends.size == rows_done(given, end) - rows_done(given, start)
  prove every row in first_row..rows_done(given, end) + 1 {
    ends[row - first_row] == given.offsets[row]
  }

  prove every row in first_row..rows_done(given, end) + 1 {
    output.ends[row - first_row]
      == kept_before(given, given.offsets[row]) - kept_before(given, start)
  }
}
