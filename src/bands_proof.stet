// The lemmas that take a chase's bands to sorted rows.

part of bands

// The bands before `done` are sorted by key. Each band still has the entries that it was given.
spec fn are_sorted_up_to<V: Plain>(
  done: Int,
  starts: [Int],
  keys: [u32],
  values: [V],
  given: [Cell<V>],
) -> Bool {
  done < starts.size
    and is_permutation(stored(starts, keys, values), given)
    and every band in 0..done { never_falls(keys, starts[band], starts[band + 1]) }
}

// Reordering one band's entries only reorders the whole.
proof fn band_is_reordered<V: Plain>(
  starts: [Int],
  band: Int,
  keys: [u32],
  values: [V],
  old_keys: [u32],
  old_values: [V],
) {
  require keys.size == values.size == old_keys.size == old_values.size,
    are_offsets(starts, keys.size),
    0 <= band < starts.size - 1

  spec (start, end) = (starts[band], starts[band + 1])

  require is_permutation(
    keyed(keys[start..end], values[start..end]),
    keyed(old_keys[start..end], old_values[start..end]),
  )
  require every at in 0..keys.size {
    start <= at < end or (keys[at] == old_keys[at] and identical(values[at], old_values[at]))
  }

  claim is_permutation(stored(starts, keys, values), stored(starts, old_keys, old_values))

  (now, before) = (stored(starts, keys, values), stored(starts, old_keys, old_values))
  (part, old_part) = (
    keyed(keys[start..end], values[start..end]),
    keyed(old_keys[start..end], old_values[start..end]),
  )
  prove every at in start..end { row_at(starts, at) == band }
  permutation_map(part, old_part, cell => Cell { ..cell, row: band })
  prove identical(
    now,
    before[..start] + part.map(cell => Cell { ..cell, row: band }) + before[end..],
  )
  prove identical(
    before,
    before[..start] + old_part.map(cell => Cell { ..cell, row: band }) + before[end..],
  )
}

// Entries that were chased into ranges of keys, each of which was then sorted, are sorted.
proof fn ranges_join<V: Plain>(
  router: ByKey,
  starts: [Int],
  keys: [u32],
  values: [V],
  old_keys: [u32],
  old_values: [V],
) {
  require keys.size == values.size == old_keys.size == old_values.size,
    are_offsets(starts, keys.size)
  require are_sorted_up_to(
    starts.size - 1,
    starts,
    keys,
    values,
    routed(router, old_keys, old_values),
  )
  claim is_permutation(keyed(keys, values), keyed(old_keys, old_values)),
    never_falls(keys, 0, keys.size)

  (now, before) = (stored(starts, keys, values), routed(router, old_keys, old_values))
  permutation_map(now, before, cell => Cell { ..cell, row: 0 })
  prove identical(now.map(cell => Cell { ..cell, row: 0 }), keyed(keys, values))
  prove identical(before.map(cell => Cell { ..cell, row: 0 }), keyed(old_keys, old_values))
  permutation_all(now, before, cell => cell.row == router.part_of(cell.column))
  prove every at, key in keys {
    now[at].row == router.part_of(key) and row_at(starts, at) == router.part_of(key)
  }

  prove every later in 0..keys.size {
    every earlier in 0..later { keys[earlier] <= keys[later] }
  } by {
    prove row_at(starts, earlier) <= row_at(starts, later)
    prove if router.part_of(keys[earlier]) < router.part_of(keys[later]) {
      keys[earlier] < keys[later]
    }
  }
}

// Putting each entry in a place of its own only reorders them.
proof fn placing_reorders<V: Plain>(
  places: [u32],
  keys: [u32],
  values: [V],
  old_keys: [u32],
  old_values: [V],
) {
  require places.size == keys.size == values.size == old_keys.size == old_values.size,
    are_places(places)
  require every i, place in places {
    keys[place] == old_keys[i] and identical(values[place], old_values[i])
  }

  claim is_permutation(keyed(keys, values), keyed(old_keys, old_values))

  came_from(keyed(old_keys, old_values), keyed(keys, values), places.map(place => Int(place)))
}
