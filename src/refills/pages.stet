// Adds up values whose positions jump all over the sums, without a cache miss for each.
//
// The sums are cut into pages that fit in the cache. A page's values are queued in its own memory,
// since its old sums aren't needed. When it's full, or the values run out, it's *settled*: the
// queue is added up, and any later values go straight to their sums.

part pages_proof

import masks
import ../common/loops { prefetching }
import ../values/value { Value, add_to, added }
import ./owners { Share, is_listed, one_more_listed, rise_below, word_size }
import ./refill_totals as expected { are_sums, others_add_nothing, sum_at }

// A u16 can name a position in a page. With a power of two, the ends of all the queues would
// compete for the same few sets of the cache.
const page_size = 61_000

// How many words are searched for a share's entries at once.
const step_words = 4

// A word has about 16 entries of each share, so one burst nearly always lists them all.
const burst = 24

// A page's next value goes at `next`. A settled page has no room.
type Queue { next: Int, end: Int }

// `slots` has the position within its page of each value that's queued.
type Pages { queues: List<Queue>, is_settled: List<Bool>, slots: List<u16> }

// Replaces each of a share's sums with the total of its values, in the order given.
pub fn add_up<V: Value>(share: Share, placement: [Int], values: [V], edit sums: [V]) {
  require values.size == placement.size
  proved require share.covers(placement, sums.size)
  claim are_sums(sums, share.first, placement, values, share.word_count() * word_size)

  count = sums.size.ceil_div(page_size)
  var pages = Pages {
    queues: List.filled_by(count, page => Queue {
      next: page * page_size,
      end: min((page + 1) * page_size, sums.size),
    }),
    is_settled: List.filled(count, false),
    slots: List.filled(sums.size, u16(0)),
  }

  var entries = [u16(0); step_words * word_size + burst]
  var word: Size = 0
  while word < share.word_count() {
    invariant word <= share.word_count(), pages.suit(sums.size), pages.are_full_if_settled()
    invariant pages.stand_for(sums, share.first, placement, values, word * word_size)

    next = min(word + step_words, share.word_count())
    found = find_entries(share, word, next, edit entries)
    pages.add(
      entries[..found],
      share.first,
      placement,
      values,
      word * word_size,
      next * word_size,
      edit sums,
    )
    word = next
  }

  for page in 0..count {
    invariant pages.suit(sums.size), every done in 0..page { pages.is_settled[done] }
    invariant pages.stand_for(sums, share.first, placement, values, word * word_size)

    pages.settle(page, edit sums)
  }
}

// Lists a share's entries in a few words, and returns how many there are.
simd fn find_entries(share: Share, first_word: Size, end_word: Size, edit entries: [u16]) -> Size {
  spec start = first_word * word_size
  require first_word <= end_word <= first_word + step_words
  claim rise_below(entries, result, end_word * word_size - start)
  claim every i in start..end_word * word_size {
    if has_bit(share.word(i / word_size), i % word_size) { is_listed(entries, result, i - start) }
  }

  var count: Size = 0
  for word in first_word..end_word {
    invariant rise_below(entries, count, word * word_size - start)
    invariant every i in start..word * word_size {
      if has_bit(share.word(i / word_size), i % word_size) { is_listed(entries, count, i - start) }
    }

    count = list_members(share.word(word), (word - first_word) * word_size, count, edit entries)
  }

  count
}

// Lists a word's entries after the first `count`, and returns the new count. A loop that stopped at
// the last entry would be mispredicted, so this writes past it.
inline fn list_members(members: u64, first: Size, count: Size, edit entries: [u16]) -> Size {
  require first < step_words * word_size
  proved require rise_below(entries, count, first)
  claim rise_below(entries, result, first + word_size)
  claim every entry in 0..first {
    if is_listed(old entries, count, entry) { is_listed(entries, result, entry) }
  }

  claim every entry in first..first + word_size {
    if has_bit(members, entry - first) { is_listed(entries, result, entry) }
  }

  end = count + members.count_ones()
  var left = members, at = count
  while left != 0 {
    invariant has_listed(entries, old entries, count, at, first, members, left)

    for k in 0..burst {
      invariant has_listed(entries, old entries, count, at + k, first, members, left)

      spec before = entries
      entries[at..at + burst][k] = u16(first + masks.first_set_bit(left))
      proof lists_next_member(before, entries, old entries, count, at + k, first, members, left)
      left = masks.clear_first_set_bit(left)
    }

    at += burst
  }

  end
}

// `entries` count from `start`, and are the share's up to `end`. `sums` begins at position `first`.
simd fn Pages.add<V: Value>(
  edit self,
  entries: [u16],
  first: Size,
  placement: [Int],
  values: [V],
  start: Size,
  end: Size,
  edit sums: [V],
) {
  require values.size == placement.size, @slots.size == sums.size, start <= end <= placement.size
  proved require @suit(sums.size),
    @are_full_if_settled(),
    @stand_for(sums, first, placement, values, start)
  proved require rise_below(entries, entries.size, end - start)
  proved require every i in start..end {
    if first <= placement[i] < first + sums.size { is_listed(entries, entries.size, i - start) }
  }

  claim @suit(sums.size), @are_full_if_settled(), @stand_for(sums, first, placement, values, end)

  var late = [u16(0); step_words * word_size], late_count: Size = 0
  spec var reached = @queues.map(_ => Int(start))
  for i, entry in entries {
    spec seen = if i == 0 { 0 } else { entries[i - 1] + 1 }

    invariant @have_reached(reached, sums, first, placement, values)
    invariant every next in reached { start <= next <= start + seen }
    invariant rise_below(late, late_count, seen)
    invariant every j in start..start + seen {
      if is_waiting(j, reached, placement, first, sums.size) {
        is_listed(late, late_count, j - start)
      }
    }

    invariant every k in 0..late_count {
      is_waiting(start + late[k], reached, placement, first, sums.size)
        and @is_full((placement[start + late[k]] - first) / page_size)
    }

    // A share has about one entry in four, so these keep pace with it.
    placement.prefetch(start + 2 * step_words * word_size + 4 * i)
    values.prefetch(start + 2 * step_words * word_size + 4 * i)
    position = placement[start + entry] - first
    spec (before, sums_before) = (self, sums)
    if @enqueue(position, values[start + entry], edit sums) {
      proof takes_entry(
        before,
        sums_before,
        self,
        sums,
        reached,
        first,
        placement,
        values,
        start + entry,
      )
      spec reached = reached.with_item_at(position / page_size, start + entry + 1)
    } else {
      spec earlier = late
      late[late_count] = entry
      proof one_more_listed(earlier, late, late_count, seen)
      late_count += 1
      sums.prefetch(position)
    }
  }

  for k in 0..late_count {
    invariant @have_reached(reached, sums, first, placement, values)
    invariant every next in reached { start <= next <= end }
    invariant every j in start..end {
      if is_waiting(j, reached, placement, first, sums.size) {
        any later in k..late_count { late[later] == j - start }
      }
    }

    invariant every later in k..late_count {
      is_waiting(start + late[later], reached, placement, first, sums.size)
        and @is_full((placement[start + late[later]] - first) / page_size)
    }

    i = start + late[k]
    position = placement[i] - first
    spec (before, sums_before) = (self, sums)
    @settle(position / page_size, edit sums)
    @add_settled(position, values[i], edit sums)
    proof takes_entry(before, sums_before, self, sums, reached, first, placement, values, i)
    spec reached = reached.with_item_at(position / page_size, i + 1)
  }

  proof nothing_is_waiting(self, sums, reached, first, placement, values, end)
}

// Returns false if the position's page has no room.
inline fn Pages.enqueue<V: Value>(edit self, position: Int, value: V, edit sums: [V]) -> Bool {
  require 0 <= position < sums.size, @slots.size == sums.size
  proved require @suit(sums.size), @are_full_if_settled()
  claim result == not (old self).is_full(position / page_size)
  claim if result {
    @have_added(sums, old self, old sums, position, value)
  } else {
    identical(self, old self) and identical(sums, old sums)
  }

  claim every page in 0..@queues.size {
    if (old self).is_full(page) { @is_full(page) }
  }

  page = position / page_size
  at = @queues[page].next
  if at == @queues[page].end { return false }

  @queues[page].next = at + 1
  sums[at] = value
  @slots[at] = u16(position % page_size)
  sums.prefetch(at + 2)
  @slots.prefetch(at + 2)
  prove every other in 0..sums.size {
    identical(
      @sum(sums, other),
      if other == position {
        added((old self).sum(old sums, other), value)
      } else {
        (old self).sum(old sums, other)
      },
    )
  } by {
    same_queue(
      @slots,
      sums,
      other / page_size * page_size,
      (old @queues)[other / page_size].next,
      old @slots,
      old sums,
      0,
    )
  }

  true
}

inline fn Pages.add_settled<V: Value>(self, position: Int, value: V, edit sums: [V]) {
  proved require @suit(sums.size),
    @are_full_if_settled(),
    0 <= position < sums.size,
    @is_settled[position / page_size]
  claim @have_added(sums, self, old sums, position, value)

  add_to(edit sums[position], value)
  prove every other in 0..sums.size {
    other == position or identical(@sum(sums, other), @sum(old sums, other))
  } by {
    page = other / page_size
    if not @is_settled[page] {
      same_queue(@slots, sums, page * page_size, @queues[page].next, @slots, old sums, 0)
    }
  }
}

inline fn Pages.settle<V: Value>(edit self, page: Int, edit sums: [V]) {
  proved require @suit(sums.size), 0 <= page < @queues.size
  claim @queues == old @queues,
    @slots == old @slots,
    @is_settled == (old @is_settled).with_item_at(page, true)
  claim every at in 0..sums.size { identical(@sum(sums, at), (old self).sum(old sums, at)) }

  if replace(edit @is_settled[page], true) { return }

  (start, queue) = (page * page_size, @queues[page])
  add_queued(@slots[start..queue.next], edit sums[start..queue.end])
  proof same_queue(
    @slots,
    old sums,
    start,
    queue.next,
    @slots[start..queue.next],
    (old sums)[start..queue.end],
    start,
  )
  prove every at in 0..sums.size { identical(@sum(sums, at), (old self).sum(old sums, at)) } by {
    other = at / page_size
    if other != page {
      same_queue(@slots, sums, other * page_size, @queues[other].next, @slots, old sums, 0)
    }
  }
}

// Replaces the values that are queued at the start of a page with the page's sums.
simd fn add_queued<V: Value>(slots: [u16], edit page: [V]) {
  require slots.size <= page.size
  claim every slot, sum in page {
    identical(sum, queued_sum(slots, old page, 0, slots.size, slot))
  }

  var sums = List.filled(page.size, V.zero)
  prefetching(
    slots.size,
    i => page.prefetch(i + 256),
    i => {
      invariant every slot, sum in sums { identical(sum, queued_sum(slots, page, 0, i, slot)) }

      add_to(edit sums[slots[i]], page[i])
    },
  )
  page.copy_from(sums)
}
