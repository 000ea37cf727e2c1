// The lemmas that show that counting coordinates leads to an entry's position.

part of counting

pub proof fn distinct_is_a_position(
  listed: [Int],
  members: [Int],
  low: Int,
  high: Int,
  position: Int,
) {
  require lists(listed, members, low, high), 0 <= position <= listed.size
  require every at, number in listed { (number < high) == (at < position) }
  decreases max(high - low, 0)
  claim distinct(members, low, high) == position

  if high > low {
    is_member = position > 0 and listed[position - 1] == high - 1
    prove is_member == members.has(high - 1)
    distinct_is_a_position(listed, members, low, high - 1, position - Int(is_member))
  } else {
    prove position == 0 or listed[0] >= high
  }
}

pub proof fn order_is_ignored(members: [Int], others: [Int], low: Int, high: Int) {
  require is_permutation(members, others)
  decreases max(high - low, 0)
  claim distinct(members, low, high) == distinct(others, low, high)

  if high > low { order_is_ignored(members, others, low, high - 1) }
}

proof fn ranges_add_up(members: [Int], middle: Int, high: Int) {
  require 0 <= middle <= high
  decreases high
  claim distinct(members, 0, high) == distinct(members, 0, middle) + distinct(members, middle, high)

  if high > middle { ranges_add_up(members, middle, high - 1) }
}

proof fn matrix_lists_coordinates<V: Value>(
  offsets: [Int],
  columns: [u32],
  values: [V],
  given: [Cell<V>],
) {
  require is_sound(offsets, columns, offsets.size - 1, 1 << 32),
    values.size == columns.size,
    are_totals(offsets, columns, values, given)
  require every cell in given { 0 <= cell.row < offsets.size - 1 }

  spec listed = codes(stored(offsets, columns, values))
  claim lists(listed, codes(given), 0, code(offsets.size, 0))
  claim every cell in given {
    any at in 0..columns.size {
      row_at(offsets, at) == cell.row and columns[at] == cell.column
    }
  }

  coordinates_rise(offsets, columns, 1 << 32)
  prove every at, number in listed { number == code(row_at(offsets, at), columns[at]) }
  prove every i, cell in given { codes(given)[i] == code(cell.row, cell.column) }
  prove every at in 0..columns.size { has_entry(given, row_at(offsets, at), columns[at]) } by {
    (start, end) = (offsets[row_at(offsets, at)], offsets[row_at(offsets, at) + 1])
    prove is_row_of_totals(columns[start..end], values[start..end], row_at(offsets, at), given),
      columns[start..end][at - start] == columns[at]
  }

  prove every cell in given {
    any at in offsets[cell.row]..offsets[cell.row + 1] { columns[at] == cell.column }
  }

  prove every cell in given {
    any at in 0..columns.size {
      row_at(offsets, at) == cell.row
        and columns[at] == cell.column
        and listed[at] == code(cell.row, cell.column)
    }
  }
}

// Counting on from the start of any earlier row leads to entry i.
pub proof fn counting_finds_entry<V: Value>(
  offsets: [Int],
  columns: [u32],
  values: [V],
  given: [Cell<V>],
  first_row: Int,
  i: Int,
) {
  require is_sound(offsets, columns, offsets.size - 1, 1 << 32),
    values.size == columns.size,
    are_totals(offsets, columns, values, given)
  require every cell in given { 0 <= cell.row < offsets.size - 1 },
    0 <= i < given.size,
    0 <= first_row <= given[i].row

  spec (low, high) = (code(first_row, 0), code(given[i].row, given[i].column))
  spec position = offsets[first_row] + distinct(codes(given), low, high)
  claim offsets[given[i].row] <= position < offsets[given[i].row + 1]
    and columns[position] == given[i].column

  listed = codes(stored(offsets, columns, values))
  matrix_lists_coordinates(offsets, columns, values, given)
  prove every at, number in listed { number == code(row_at(offsets, at), columns[at]) }
  prove every at in 0..columns.size {
    if row_at(offsets, at) == given[i].row and columns[at] == given[i].column { at == position }
  } by {
    prove listed[at] == high
    distinct_is_a_position(listed, codes(given), 0, high, at)
    distinct_is_a_position(listed, codes(given), 0, low, offsets[first_row])
    ranges_add_up(codes(given), low, high)
  }
}
