// What adding a batch should do at each coordinate, whatever the order of its entries.

part batch_totals_proof

import ../common/compressed { Row, Rows }
import ../specs/assembly_totals { has_entry, total_of }
import ../specs/cells { Cell, row_at, stored }
import ../specs/ordered_sums { any_order_adds_on, integer_in, is_a_sum_onto, sum_onto }
import ../values/value { Value, excess, is_integer, modulus }
import ./merge_row { is_sum_of, sum_fits }

// A coordinate held `before`, and holds `now` once the given entries are added. If it has none of
// them it's just as it was, and an integer is its true sum.
pub spec fn is_updated<V: Value>(
  now: V?,
  before: V?,
  given: [Cell<V>],
  row: Int,
  column: Int,
) -> Bool {
  (if has_entry(given, row, column) { now is not none } else { identical(now, before) })
    and is_a_sum_onto(now, before, given, row, column)
    and if is_integer<V>() {
      integer_in(now) == integer_in(before) + total_of(given, row, column)
    }
}

pub spec fn is_sorted_from<V: Value>(batch: Rows<V>, given: [Cell<V>]) -> Bool {
  batch.agree() and is_permutation(stored(batch.offsets, batch.columns, batch.values), given)
}
