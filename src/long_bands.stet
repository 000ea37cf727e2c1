// Sorts the bands that are too long for a lane, in place and several at a time.
import parallel
import ./bands { Sorter }
import ./lanes { lane_count }
import ./layout { Layout }
import ./packing { Packing, end_empty_rows }

// A band whose entries have been brought together at start..end, but aren't sorted yet.
pub data LongBand { number: Int, start: Size, end: Size }

// Sorts the bands, turns their keys back into columns, and fills in the offsets within each.
pub fn finish<V: Plain>(
  long: [LongBand],
  layout: Layout,
  scratch_size: Size,
  edit offsets: [Int],
  edit keys: [u32],
  edit values: [V],
) {
  packing = layout.packing

  // Each sort has its own scratch space, so only a few run at once, however many cores there are.
  for group in long.chunks(lane_count) {
    sort_side_by_side(group, 0, packing, scratch_size, edit keys, edit values)
    for LongBand { number, start, end } in group {
      edit own = offsets[layout.first_rows[number]..=layout.first_rows[number + 1]]
      first_row = packing.row_in_band(layout.first_key(number))
      packing.mark_ends(keys[start..end], start, first_row, edit own[1..])
      packing.keep_columns(edit keys[start..end])
      end_empty_rows(edit own)
    }
  }
}

// `keys` and `values` begin at position `first`.
fn sort_side_by_side<V: Plain>(
  group: [LongBand],
  first: Size,
  packing: Packing,
  scratch_size: Size,
  edit keys: [u32],
  edit values: [V],
) {
  decreases group.size

  LongBand { start, end, .. } = group.first() else return
  keys[start - first..].edit_split(end - start, (edit own_keys, edit later_keys) => {
    values[start - first..].edit_split(end - start, (edit own_values, edit later_values) => {
      var sorter = Sorter<V>.new(packing, scratch_size)
      _ = parallel.both_complete(
        () => sorter.sort(edit own_keys, edit own_values),

        // allow(deep-input): a group has at most four bands.
        () => sort_side_by_side(
          group[1..],
          end,
          packing,
          scratch_size,
          edit later_keys,
          edit later_values,
        ),
      )
    })
  })
}
