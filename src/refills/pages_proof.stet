// What the pages of a refill stand for, and the lemmas that keep that true as values arrive.

part of pages

// Each page's queue is within that page.
spec fn Pages.suit(self, size: Int) -> Bool {
  @slots.size == size
    and @queues.size == @is_settled.size == (size + page_size - 1) / page_size
    and every page, queue in @queues {
      page * page_size <= queue.next <= queue.end and queue.end == min((page + 1) * page_size, size)
    }
}

spec fn Pages.is_full(self, page: Int) -> Bool {
  @queues.get(page) is some(queue) and queue.next == queue.end
}

spec fn Pages.are_full_if_settled(self) -> Bool {
  every page, is_settled in @is_settled { not is_settled or @is_full(page) }
}

// The sum of the values that are queued at start..end for one slot.
spec fn queued_sum<V: Value>(slots: [u16], queued: [V], start: Int, end: Int, slot: Int) -> V {
  decreases max(end - start, 0)

  if not 0 <= start < end <= min(slots.size, queued.size) { return V.zero }
  before = queued_sum(slots, queued, start, end - 1, slot)
  if slots[end - 1] == slot { added(before, queued[end - 1]) } else { before }
}

// What one sum would be if its page were settled now.
spec fn Pages.sum<V: Value>(self, sums: [V], at: Int) -> V {
  page = at / page_size
  if not (0 <= at < sums.size and page < min(@queues.size, @is_settled.size)) { return V.zero }
  if @is_settled[page] { return sums[at] }
  queued_sum(@slots, sums, page * page_size, @queues[page].next, at - page * page_size)
}

// The pages have had all of their values from the entries before `end`.
spec fn Pages.stand_for<V: Value>(
  self,
  sums: [V],
  first: Int,
  placement: [Int],
  values: [V],
  end: Int,
) -> Bool {
  every at in 0..sums.size {
    identical(@sum(sums, at), sum_at(placement, values, end, first + at))
  }
}

// One value has been added at one position, and no other sum has changed.
spec fn Pages.have_added<V: Value>(
  self,
  sums: [V],
  before: Pages,
  sums_before: [V],
  position: Int,
  value: V,
) -> Bool {
  @suit(sums.size)
    and @are_full_if_settled()
    and sums.size == sums_before.size
    and every at in 0..sums.size {
      sum = before.sum(sums_before, at)
      identical(@sum(sums, at), if at == position { added(sum, value) } else { sum })
    }
}

// Each page has had its values from the entries before reached[page]. The sums begin at `first`.
spec fn Pages.have_reached<V: Value>(
  self,
  reached: [Int],
  sums: [V],
  first: Int,
  placement: [Int],
  values: [V],
) -> Bool {
  @suit(sums.size)
    and @are_full_if_settled()
    and reached.size == @queues.size
    and every at in 0..sums.size {
      identical(@sum(sums, at), sum_at(placement, values, reached[at / page_size], first + at))
    }
}

// Entry i is for one of `count` sums, and its page hasn't had it yet.
spec fn is_waiting(i: Int, reached: [Int], placement: [Int], first: Int, count: Int) -> Bool {
  0 <= i < placement.size
    and first <= placement[i] < first + count
    and reached.get((placement[i] - first) / page_size) is some(next)
    and i >= next
}

// A queue's sums depend only on what's in it, wherever that's kept.
proof fn same_queue<V: Value>(
  slots: [u16],
  queued: [V],
  start: Int,
  end: Int,
  other_slots: [u16],
  other_queued: [V],
  shift: Int,
) {
  require 0 <= shift <= start <= end <= min(slots.size, queued.size),
    end - shift <= min(other_slots.size, other_queued.size)
  require every at in start..end {
    slots[at] == other_slots[at - shift] and identical(queued[at], other_queued[at - shift])
  }

  decreases end - start
  claim every slot in 0..page_size {
    identical(
      queued_sum(slots, queued, start, end, slot),
      queued_sum(other_slots, other_queued, start - shift, end - shift, slot),
    )
  }

  if start < end {
    same_queue(slots, queued, start, end - 1, other_slots, other_queued, shift)
  }
}

// A page that takes the first entry that's waiting for it has reached the one after.
proof fn takes_entry<V: Value>(
  before: Pages,
  sums_before: [V],
  pages: Pages,
  sums: [V],
  reached: [Int],
  first: Int,
  placement: [Int],
  values: [V],
  i: Int,
) {
  require values.size == placement.size, is_waiting(i, reached, placement, first, sums.size)

  spec page = (placement[i] - first) / page_size

  require before.have_reached(reached, sums_before, first, placement, values), reached[page] >= 0
  require pages.have_added(sums, before, sums_before, placement[i] - first, values[i])
  require every j in reached[page]..i {
    not is_waiting(j, reached, placement, first, sums.size)
      or (placement[j] - first) / page_size != page
  }

  claim pages.have_reached(reached.with_item_at(page, i + 1), sums, first, placement, values)

  others_add_nothing(
    placement,
    values,
    reached[page],
    i,
    first + page * page_size,
    first + min((page + 1) * page_size, sums.size),
  )
}

proof fn nothing_is_waiting<V: Value>(
  pages: Pages,
  sums: [V],
  reached: [Int],
  first: Int,
  placement: [Int],
  values: [V],
  end: Int,
) {
  require values.size == placement.size, pages.have_reached(reached, sums, first, placement, values)
  require every next in reached { 0 <= next <= end <= placement.size }
  require every i in 0..end { not is_waiting(i, reached, placement, first, sums.size) }
  claim pages.stand_for(sums, first, placement, values, end)

  prove every at in 0..sums.size {
    identical(pages.sum(sums, at), sum_at(placement, values, end, first + at))
  } by {
    page = at / page_size
    prove every i in reached[page]..end {
      not is_waiting(i, reached, placement, first, sums.size) and placement[i] != first + at
    }

    others_add_nothing(placement, values, reached[page], end, first + at, first + at + 1)
  }
}

// Writing has got to `at`. After the `count` entries that were given come the members that aren't
// `left`.
spec fn has_listed(
  entries: [u16],
  given: [u16],
  count: Int,
  at: Int,
  first: Int,
  members: u64,
  left: u64,
) -> Bool {
  opaque

  listed = count + members.count_ones() - left.count_ones()
  0 <= count <= listed <= at
    and (left == 0 or listed == at)
    and entries.size == given.size
    and rise_below(entries, listed, first + masks.first_set_bit(left))
    and (every i in 0..count { entries[i] == given[i] })
    and every entry in first..first + word_size {
      if has_bit(members, entry - first) {
        has_bit(left, entry - first) or is_listed(entries, listed, entry)
      }
    }
}

proof fn lists_next_member(
  before: [u16],
  entries: [u16],
  given: [u16],
  count: Int,
  at: Int,
  first: Int,
  members: u64,
  left: u64,
) {
  require has_listed(before, given, count, at, first, members, left),
    entries.size == before.size,
    first >= 0
  require 0 <= at < entries.size,
    entries[at] == first + masks.first_set_bit(left),
    every i in 0..at { entries[i] == before[i] }

  spec rest = masks.clear_first_set_bit(left)
  claim has_listed(entries, given, count, at + 1, first, members, rest)

  if left != 0 {
    prove rest.count_ones() == left.count_ones() - 1
    prove masks.first_set_bit(rest) > masks.first_set_bit(left)
    one_more_listed(before, entries, at, first + masks.first_set_bit(left))
  }
}
