// Adds values into the positions that a placement map gives them, on several cores.
//
// Each core owns a quarter of the sums, and picks out the entries that go there. So every sum takes
// its values in the order that they were given, however many cores there are.
import masks
import ./owners { Owners, Share, batch_groups, batch_words, group_size, word_size }
import ./pages
import ./sums as expected { are_sums, sum_at }
import ./value { Value, add_to }

// Fewer entries than this aren't worth sharing out.
const min_shared = 1 << 16

// Fewer sums than this stay in the cache, however the entries jump about.
const min_paged = 1 << 20

// How many groups ahead to ask for entries, and then for the sums that they go to.
const entries_ahead = 64
const sums_ahead = 24

// Replaces each sum with the total of the values that are placed there.
pub fn add_up<V: Value>(placement: [Int], values: [V], edit sums: [V]) {
  require values.size == placement.size
  claim if values.size < 65_536 and sums.size < 65_536 {
    are_sums(sums, 0, placement, values, values.size)
  }

  if values.size >= min_shared and not jumps_about(placement, sums.size) {
    add_up_in_quarters(placement, values, edit sums, is_paged: false)
  } else if sums.size >= min_paged {
    add_up_in_quarters(placement, values, edit sums, is_paged: true)
  } else {
    sums.fill(V.zero)
    add_each(placement, values, 0, edit sums)
  }
}

// Whether most entries go far from the one before, judging by a sample.
fn jumps_about(placement: [Int], position_count: Size) -> Bool {
  var jumps = 0, steps = 0
  for start in 0..placement.size by placement.size / 64 + 1 {
    sample = placement[start..].first_items(33)
    for i in 1..sample.size {
      jumps += Int((sample[i] - sample[i - 1]).abs() > position_count / 16)
    }

    steps += sample.size - 1
  }

  2 * jumps > steps
}

// Adds the values from `start` on.
fn add_each<V: Value>(placement: [Int], values: [V], start: Size, edit sums: [V]) {
  require start <= values.size, values.size == placement.size
  claim if are_sums(old sums, 0, placement, values, start) {
    are_sums(sums, 0, placement, values, values.size)
  }

  for i in start..placement.size {
    invariant if are_sums(old sums, 0, placement, values, start) {
      are_sums(sums, 0, placement, values, i)
    }

    if placement.get(i + sums_ahead) is some(coming) { sums.prefetch(coming) }
    add_to(edit sums[placement[i]], values[i])
  }
}

fn add_up_in_quarters<V: Value>(placement: [Int], values: [V], edit sums: [V], is_paged: Bool) {
  quarters = Owners.new(placement, sums.size)
  sums.parallel_chunks(quarters.quarter_size, (first, edit quarter) => {
    if is_paged {
      pages.add_up(quarters.share(first), placement, values, edit quarter)
    } else {
      add_up_by_groups(quarters.share(first), placement, values, edit quarter)
    }
  })

  rest = placement.size % word_size
  add_each(placement, values, placement.size - rest, edit sums)
}

// This suits a map in which neighboring entries mostly go to neighboring positions, as a mesh's do.
simd fn add_up_by_groups<V: Value>(share: Share, placement: [Int], values: [V], edit sums: [V]) {
  var batch = Batch {}, cleared = 0
  for number, reach in share.reaches {
    // Sums are cleared as late as they can be, so that they're still in the cache when they're
    // used.
    needed = (reach - share.first).clamp(cleared, sums.size)
    sums[cleared..needed].fill(V.zero)
    cleared = needed

    word = number * batch_words
    batch.find_groups(share, word)
    batch.add(share.first, placement[word * word_size..], values[word * word_size..], edit sums)
  }

  sums[cleared..].fill(V.zero)
}

// The first `count` of `groups` are those with entries in a share, and `members` says which
// entries.
type Batch {
  members: [u8; batch_groups] = [0; batch_groups],
  groups: [u16; batch_groups + entries_ahead] = [0; batch_groups + entries_ahead],
  count: Size = 0,
}

simd fn Batch.find_groups(edit self, share: Share, first_word: Size) {
  words = min(share.word_count() - first_word, batch_words)
  for word in 0..words { @members.store_le64(8 * word, share.word(first_word + word)) }
  @members[8 * words..].fill(0)

  var count: Size = 0
  for start in 0..batch_groups by 64 {
    var found = masks.bitmask_x64(k => @members[start + k] != 0)
    while found != 0 {
      @groups[count] = u16(start + masks.first_set_bit(found))
      count += 1
      found = masks.clear_first_set_bit(found)
    }
  }

  @groups[count..count + entries_ahead].fill(0)
  @count = count
}

// `sums` begins at position `first`.
simd fn Batch.add<V: Value>(self, first: Size, placement: [Int], values: [V], edit sums: [V]) {
  require values.size == placement.size

  for i in 0..@count {
    later = Int(@groups[i + entries_ahead]) * group_size
    placement.prefetch(later)
    values.prefetch(later)
    soon = placement.chunk(@groups[i + sums_ahead], group_size)
    for k in 0..group_size / 2 { sums.prefetch(soon[2 * k] - first) }

    group = @groups[i]
    (positions, added) = (placement.chunk(group, group_size), values.chunk(group, group_size))
    var members = u64(@members[group])
    if members == 0xff {
      for k in 0..group_size { add_to(edit sums[positions[k] - first], added[k]) }
      continue
    }

    while members != 0 {
      k = masks.first_set_bit(members)
      add_to(edit sums[positions[k] - first], added[k])
      members = masks.clear_first_set_bit(members)
    }
  }
}
