// Adds values into the positions that a placement map gives them, on several cores.
//
// Each core owns a quarter of the sums, and picks out the entries that go there. So every sum takes
// its values in the order that they were given, however many cores there are.
import masks
import parallel
import ../values/value { Value, add_to }
import ./owners {
  Owners, Share, group_size, is_listed, one_more_listed, rise_below, span_groups, span_words,
  word_size,
}
import ./pages
import ./refill_totals as expected { are_sums, others_add_nothing }

// Fewer entries than this aren't worth sharing out.
const min_shared = 1 << 16

// Fewer sums than this stay in the cache, however the entries jump about.
const min_paged = 1 << 20

// How many groups ahead to ask for entries, and then for the sums that they go to.
const entries_ahead = 64
const sums_ahead = 24

// Replaces each sum with the total of the values that are placed there.
pub fn add_up<V: Value>(placement: [Int], values: [V], edit sums: [V]) {
  require values.size == placement.size
  claim are_sums(sums, 0, placement, values, values.size)

  if values.size >= min_shared and not jumps_about(placement, sums.size) {
    add_up_in_quarters(placement, values, edit sums, is_paged: false)
  } else if sums.size >= min_paged {
    add_up_in_quarters(placement, values, edit sums, is_paged: true)
  } else {
    sums.fill(V.zero)
    add_each(placement, values, 0, edit sums)
  }
}

// Whether most entries go far from the one before, judging by a sample.
fn jumps_about(placement: [Int], position_count: Size) -> Bool {
  var jumps = 0, steps = 0
  for start in 0..placement.size by placement.size / 64 + 1 {
    sample = placement[start..].first_items(33)
    for i in 1..sample.size {
      jumps += Int((sample[i] - sample[i - 1]).abs() > position_count / 16)
    }

    steps += sample.size - 1
  }

  2 * jumps > steps
}

// Adds the values from `start` on.
fn add_each<V: Value>(placement: [Int], values: [V], start: Size, edit sums: [V]) {
  require start <= values.size, values.size == placement.size
  claim if are_sums(old sums, 0, placement, values, start) {
    are_sums(sums, 0, placement, values, values.size)
  }

  for i in start..placement.size {
    invariant if are_sums(old sums, 0, placement, values, start) {
      are_sums(sums, 0, placement, values, i)
    }

    if placement.get(i + sums_ahead) is some(coming) { sums.prefetch(coming) }
    add_to(edit sums[placement[i]], values[i])
  }
}

fn add_up_in_quarters<V: Value>(placement: [Int], values: [V], edit sums: [V], is_paged: Bool) {
  require values.size == placement.size
  claim are_sums(sums, 0, placement, values, values.size)

  quarters = Owners.new(placement, sums.size)
  end = placement.size / word_size * word_size
  parallel.each_index(sums.size.ceil_div(quarters.quarter_size), k => {
    invariant are_sums(sums[..min(k * quarters.quarter_size, sums.size)], 0, placement, values, end)

    edit quarter = sums.chunk_up_to(k, quarters.quarter_size)
    if is_paged {
      pages.add_up(quarters.share(k), placement, values, edit quarter)
    } else {
      add_up_by_groups(quarters.share(k), placement, values, edit quarter)
    }
  })

  add_each(placement, values, end, edit sums)
}

// This suits a map in which neighboring entries mostly go to neighboring positions, as a mesh's do.
simd fn add_up_by_groups<V: Value>(share: Share, placement: [Int], values: [V], edit sums: [V]) {
  require values.size == placement.size
  proved require share.covers(placement, sums.size)
  claim are_sums(sums, share.first, placement, values, share.word_count() * word_size)

  var span = Span {}, cleared = 0
  for number, reach in share.reaches {
    spec done = min(number * span_words, share.word_count()) * word_size

    invariant 0 <= cleared <= sums.size,
      are_sums(sums[..cleared], share.first, placement, values, done)
    invariant every i in 0..done {
      not share.first + cleared <= placement[i] < share.first + sums.size
    }

    // Sums are cleared as late as they can be, so that they're still in the cache when they're
    // used.
    needed = (reach - share.first).clamp(cleared, sums.size)
    sums[cleared..needed].fill(V.zero)
    proof others_add_nothing(
      placement,
      values,
      0,
      done,
      share.first + cleared,
      share.first + needed,
    )
    cleared = needed

    word = number * span_words
    span.find_groups(share, word)
    end = min(word + span_words, share.word_count()) * word_size
    prove every i in word * word_size..end {
      i / word_size / span_words == number and placement[i] < reach
    }

    span.add(share.first, placement, values, word * word_size, end, edit sums[..cleared])
  }

  sums[cleared..].fill(V.zero)
  proof others_add_nothing(
    placement,
    values,
    0,
    share.word_count() * word_size,
    share.first + cleared,
    share.first + sums.size,
  )
}

// The first `count` of `groups` are those with entries in a share, and `members` says which
// entries.
type Span {
  members: [u8; span_groups] = [0; span_groups],
  groups: [u16; span_groups + entries_ahead] = [0; span_groups + entries_ahead],
  count: Size = 0,
}

spec fn Span.has(self, entry: Int) -> Bool {
  0 <= entry < span_groups * group_size
    and has_bit(@members[entry / group_size], entry % group_size)
}

// The first `count` groups are those before `end` that have members, in order.
spec fn Span.lists_groups(self, count: Int, end: Int) -> Bool {
  count <= end <= span_groups
    and rise_below(@groups, count, end)
    and (every group in 0..end { @members[group] == 0 or is_listed(@groups, count, group) })
    and every i in 0..count { @members[@groups[i]] != 0 }
}

simd fn Span.find_groups(edit self, share: Share, first_word: Size) {
  spec start = first_word * word_size
  claim @lists_groups(@count, span_groups)
  claim every i in start..min(first_word + span_words, share.word_count()) * word_size {
    @has(i - start) == has_bit(share.word(i / word_size), i % word_size)
  }

  claim every i in 0..@count { @groups[i] < 8 * (share.word_count() - first_word) }

  words = min(share.word_count() - first_word, span_words)
  for word in 0..words {
    invariant every i in start..start + word * word_size {
      @has(i - start) == has_bit(share.word(i / word_size), i % word_size)
    }

    bits = share.word(first_word + word)
    @members.store_le64(8 * word, bits)
    prove every k in 0..64 {
      has_bit(@members[8 * word + k / 8], k % 8) == has_bit(bits, k)
    }
  }

  @members[8 * words..].fill(0)

  @list_groups()
}

inline fn Span.list_groups(edit self) {
  claim @lists_groups(@count, span_groups), @members == old @members

  var count: Size = 0
  for first in 0..span_groups by 64 {
    invariant @lists_groups(count, first)

    var found = masks.bitmask_x64(k => @members[first + k] != 0)
    spec var next = first
    while found != 0 {
      invariant first <= next <= first + 64
      invariant every group in first..first + 64 {
        has_bit(found, group - first) == (group >= next and @members[group] != 0)
      }

      invariant @lists_groups(count, next)

      group = first + masks.first_set_bit(found)
      prove next <= group < first + 64 and @members[group] != 0
      prove every skipped in next..group { @members[skipped] == 0 }
      spec before = @groups
      @groups[count] = u16(group)
      proof one_more_listed(before, @groups, count, next)
      count += 1
      found = masks.clear_first_set_bit(found)
      spec next = group + 1
    }
  }

  @groups[count..count + entries_ahead].fill(0)
  @count = count
}

// The span has the entries at start..end, and `sums` begins at position `first`.
simd fn Span.add<V: Value>(
  self,
  first: Size,
  placement: [Int],
  values: [V],
  start: Size,
  end: Size,
  edit sums: [V],
) {
  require values.size == placement.size, start <= end <= placement.size
  proved require @lists_groups(@count, span_groups), are_sums(sums, first, placement, values, start)
  proved require every i in 0..@count { start + (@groups[i] + 1) * group_size <= end }
  proved require every i in start..end {
    if first <= placement[i] < first + sums.size { @has(i - start) }
  }

  claim are_sums(sums, first, placement, values, end)

  spec var done: Int = start
  for i in 0..@count {
    invariant done == if i == 0 { start } else { start + (@groups[i - 1] + 1) * group_size }
    invariant are_sums(sums, first, placement, values, done)

    later = start + Int(@groups[i + entries_ahead]) * group_size
    placement.prefetch(later)
    values.prefetch(later)
    soon = placement[start..].chunk(@groups[i + sums_ahead], group_size)
    for k in 0..group_size / 2 { sums.prefetch(soon[2 * k] - first) }

    group = @groups[i]
    at = start + Int(group) * group_size
    proof others_add_nothing(placement, values, done, at, first, first + sums.size)
    add_group(@members[group], first, placement, values, at, edit sums)
    spec done = at + group_size
  }

  proof others_add_nothing(placement, values, done, end, first, first + sums.size)
}

// Adds the members of the group that begins at entry `at`.
inline fn add_group<V: Value>(
  members: u8,
  first: Size,
  placement: [Int],
  values: [V],
  at: Size,
  edit sums: [V],
) {
  require values.size == placement.size, at + group_size <= placement.size
  proved require are_sums(sums, first, placement, values, at)
  proved require every i in at..at + group_size {
    if first <= placement[i] < first + sums.size { has_bit(members, i - at) }
  }

  claim are_sums(sums, first, placement, values, at + group_size)

  (positions, added) = (placement[at..at + group_size], values[at..at + group_size])
  if members == 0xff {
    for k in 0..group_size {
      invariant are_sums(sums, first, placement, values, at + k)

      add_to(edit sums[positions[k] - first], added[k])
    }

    return
  }

  var left = u64(members)
  spec var next = 0
  while left != 0 {
    invariant 0 <= next <= group_size, are_sums(sums, first, placement, values, at + next)
    invariant every k in 0..64 {
      has_bit(left, k) == (next <= k < group_size and has_bit(members, k))
    }

    k = masks.first_set_bit(left)
    proof others_add_nothing(placement, values, at + next, at + k, first, first + sums.size)
    add_to(edit sums[positions[k] - first], added[k])
    left = masks.clear_first_set_bit(left)
    spec next = k + 1
  }

  proof others_add_nothing(placement, values, at + next, at + group_size, first, first + sums.size)
}
