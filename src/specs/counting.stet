// An entry's position in the matrix is the number of distinct coordinates that come before its own.

part counting_proof

import ../values/value { Value }
import ./assembly_totals { are_totals, coordinates_rise, has_entry, is_row_of_totals }
import ./cells as entry_cells { Cell, row_at, stored }
import ./pattern { is_sound }

// One number for each coordinate, in the matrix's order.
pub spec fn code(row: Int, column: Int) -> Int { (row << 32) + column }

pub spec fn codes<V: Plain>(cells: [Cell<V>]) -> [Int] {
  cells.map(cell => code(cell.row, cell.column))
}

// How many of the numbers in low..high are members.
pub spec fn distinct(members: [Int], low: Int, high: Int) -> Int {
  decreases max(high - low, 0)

  if high <= low {
    0
  } else {
    distinct(members, low, high - 1) + Int(members.has(high - 1))
  }
}

// `listed` rises, and has the same members in low..high.
pub spec fn lists(listed: [Int], members: [Int], low: Int, high: Int) -> Bool {
  (every later, number in listed {
    number >= low and every earlier in 0..later { listed[earlier] < number }
  })
    and (every number in listed { members.has(number) })
    and every number in members {
      if low <= number < high { listed.has(number) }
    }
}
