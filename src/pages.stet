// Adds up values whose positions jump all over the sums, without a cache miss for each.
//
// The sums are cut into pages that fit in the cache. A page's values are queued in its own memory,
// since its old sums aren't needed. When it's full, or the values run out, it's *settled*: the
// queue is added up, and any later values go straight to their sums.
import masks
import ./loops { prefetching }
import ./owners { Share, word_size }
import ./value { Value, add_to }

// A u16 can name a position in a page. With a power of two, the ends of all the queues would
// compete for the same few sets of the cache.
const page_size = 61_000

// How many words are searched for a share's entries at once.
const step_words = 4

// A word has about 16 entries of each share, so one burst nearly always lists them all.
const burst = 24

// A page's next value goes at `next`. A settled page has no room.
type Queue { next: Int, end: Int }

// `slots` has the position within its page of each value that's queued.
type Pages { queues: List<Queue>, is_settled: List<Bool>, slots: List<u16> }

// Replaces each of a share's sums with the total of its values, in the order given.
pub fn add_up<V: Value>(share: Share, placement: [Int], values: [V], edit sums: [V]) {
  count = sums.size.ceil_div(page_size)
  var pages = Pages {
    queues: List.filled_by(count, page => Queue {
      next: page * page_size,
      end: min((page + 1) * page_size, sums.size),
    }),
    is_settled: List.filled(count, false),
    slots: List.filled(sums.size, u16(0)),
  }

  var entries = [u16(0); step_words * word_size + burst]
  for word in 0..share.word_count() by step_words {
    found = find_entries(share, word, edit entries)
    start = word * word_size
    pages.add(entries[..found], share.first, placement[start..], values[start..], edit sums)
  }

  for page in 0..count { pages.settle(page, edit sums) }
}

// Lists a share's entries in the next few words, and returns how many there are. A loop that
// stopped at each word's last entry would be mispredicted, so this writes past it.
simd fn find_entries(share: Share, first_word: Size, edit entries: [u16]) -> Size {
  var count: Size = 0
  for word in 0..min(share.word_count() - first_word, step_words) {
    var members = share.word(first_word + word), at = count
    count += members.count_ones()
    while members != 0 {
      edit listed = entries[at..at + burst]
      for k in 0..burst {
        listed[k] = u16(word * word_size + masks.first_set_bit(members))
        members = masks.clear_first_set_bit(members)
      }

      at += burst
    }
  }

  count
}

// `sums` begins at position `first`.
simd fn Pages.add<V: Value>(
  edit self,
  entries: [u16],
  first: Size,
  placement: [Int],
  values: [V],
  edit sums: [V],
) {
  require values.size == placement.size, @slots.size == sums.size

  var late = [u16(0); step_words * word_size], late_count: Size = 0
  edit queues = @queues[..]
  edit slots = @slots[..]
  for i, entry in entries {
    // A share has about one entry in four, so these keep pace with it.
    placement.prefetch(2 * step_words * word_size + 4 * i)
    values.prefetch(2 * step_words * word_size + 4 * i)
    position = u64(placement[entry] - first)
    edit queue = queues[position / page_size]
    at = queue.next
    if at == queue.end {
      late[late_count] = entry
      late_count += 1
      sums.prefetch(Int(position))
      continue
    }

    queue.next = at + 1
    sums[at] = values[entry]
    slots[at] = u16(position % page_size)
    sums.prefetch(at + 2)
    slots.prefetch(at + 2)
  }

  for entry in late[..late_count] {
    position = placement[entry] - first
    @settle(position / page_size, edit sums)
    add_to(edit sums[position], values[entry])
  }
}

inline fn Pages.settle<V: Value>(edit self, page: Int, edit sums: [V]) {
  if replace(edit @is_settled[page], true) { return }

  start = page * page_size
  add_queued(@slots[start..@queues[page].next], edit sums[start..@queues[page].end])
}

// Replaces the values that are queued at the start of a page with the page's sums.
simd fn add_queued<V: Value>(slots: [u16], edit page: [V]) {
  require slots.size <= page.size

  var sums = List.filled(page.size, V.zero)
  prefetching(slots.size, i => page.prefetch(i + 256), i => add_to(edit sums[slots[i]], page[i]))
  page.copy_from(sums)
}
