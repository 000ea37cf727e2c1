// What it means for keys to be dealt and ranked, and the lemmas that show that they are.

part of ranks

// The given keys have the ranks found..total, and `distinct` lists each of them once, in order.
pub spec fn are_ranked(
  ranks: [u32],
  given: [u32],
  distinct: [u32],
  found: Int,
  total: Int,
) -> Bool {
  ranks.size == given.size
    and 0 <= found <= total <= distinct.size
    and (every i, rank in ranks { found <= rank < total and distinct[rank] == given[i] })
    and (every rank in found..total {
      any i in 0..ranks.size { ranks[i] == rank }
    })
    and every later in found..total {
      every earlier in found..later { distinct[earlier] < distinct[later] }
    }
}

spec fn is_same_before(now: [u32], before: [u32], end: Int) -> Bool {
  now.size == before.size and every at in 0..min(end, now.size) { now[at] == before[at] }
}

// Each key before `cut` is smaller than each one after it.
spec fn is_cut(keys: [u32], cut: Int) -> Bool {
  0 <= cut <= keys.size and every later in cut..keys.size {
    every earlier in 0..cut { keys[earlier] < keys[later] }
  }
}

// The stretch that a key is dealt into.
spec fn digit(key: u32, smallest: u32, shift: Int) -> Int {
  if 0 <= shift <= 32 { (Int(key) >> shift) - (Int(smallest) >> shift) } else { 0 }
}

spec fn count_below(numbers: [Int], limit: Int) -> Int { numbers.count(number => number < limit) }

// Where a counting sort puts item i.
spec fn place_of(digits: [Int], i: Int) -> Int {
  if 0 <= i < digits.size {
    count_below(digits, digits[i]) + digits[..i].count_of(digits[i])
  } else {
    0
  }
}

proof fn counts_add_up(digits: [Int], limit: Int) {
  claim count_below(digits, limit + 1) == count_below(digits, limit) + digits.count_of(limit)
}

proof fn place_is_in_its_stretch(digits: [Int], i: Int, limit: Int) {
  require 0 <= i < digits.size
  claim 0 <= place_of(digits, i) < digits.size,
    (place_of(digits, i) < count_below(digits, limit)) == (digits[i] < limit)

  counts_add_up(digits, digits[i])
  prove digits[..i].count_of(digits[i]) < digits.count_of(digits[i])
}

proof fn places_keep_order(digits: [Int], earlier: Int, later: Int) {
  require 0 <= earlier < later < digits.size
  claim place_of(digits, earlier) != place_of(digits, later)
  claim (place_of(digits, earlier) < place_of(digits, later)) == (digits[earlier] <= digits[later])

  place_is_in_its_stretch(digits, earlier, digits[later])
  place_is_in_its_stretch(digits, later, digits[earlier])
  prove digits[..earlier].count_of(digits[earlier]) < digits[..later].count_of(digits[earlier])
}

proof fn digits_keep_order(low: u32, high: u32, smallest: u32, shift: Int) {
  claim if digit(low, smallest, shift) < digit(high, smallest, shift) { low < high }
}

// Keys that share a digit come in order.
pub spec fn are_in_order_by_digit(keys: [u32], smallest: u32, shift: Int) -> Bool {
  every later, key in keys {
    every earlier in 0..later {
      digit(keys[earlier], smallest, shift) != digit(key, smallest, shift) or keys[earlier] <= key
    }
  }
}

// Keys that are put where a counting sort says end up in order of their digits.
proof fn dealing_sorts(
  places: [u32],
  given: [u32],
  dealt: [u32],
  smallest: u32,
  shift: Int,
  stretches: Int,
) {
  spec digits = given.map(key => digit(key, smallest, shift))

  require places.size == given.size == dealt.size
  require every i, place in places {
    place == place_of(digits, i) and (place >= dealt.size or dealt[place] == given[i])
  }

  claim every d in 0..stretches {
    every at, key in dealt {
      (at < count_below(digits, d + 1)) == (digit(key, smallest, shift) <= d)
    }
  }

  claim if are_in_order_by_digit(given, smallest, shift) { never_falls(dealt, 0, dealt.size) }
  claim are_places(places), every d in 0..stretches { is_cut(dealt, count_below(digits, d + 1)) }
  claim every later in 0..dealt.size {
    every earlier in 0..later {
      digit(dealt[earlier], smallest, shift) <= digit(dealt[later], smallest, shift)
    }
  }

  prove every i in 0..places.size { places[i] < places.size } by {
    place_is_in_its_stretch(digits, i, 0)
  }

  prove every j in 0..places.size {
    every i in 0..j {
      places[i] != places[j] and (places[i] < places[j]) == (digits[i] <= digits[j])
    }
  } by {
    places_keep_order(digits, i, j)
  }

  fills_every_place(places)
  if are_in_order_by_digit(given, smallest, shift) {
    prove every j in 0..places.size {
      every i in 0..places.size { places[i] >= places[j] or given[i] <= given[j] }
    } by {
      digits_keep_order(given[i], given[j], smallest, shift)
    }
  }

  prove every d in 0..stretches {
    every at in 0..dealt.size {
      (at < count_below(digits, d + 1)) == (digit(dealt[at], smallest, shift) <= d)
    }
  } by {
    if places.find_where(place => place == at) is some(i) {
      place_is_in_its_stretch(digits, i, d + 1)
    }
  }

  prove every d in 0..stretches { is_cut(dealt, count_below(digits, d + 1)) } by {
    cut = count_below(digits, d + 1)
    prove every later in cut..dealt.size {
      every earlier in 0..cut { dealt[earlier] < dealt[later] }
    } by {
      digits_keep_order(dealt[earlier], dealt[later], smallest, shift)
    }
  }
}

// Ranking one more stretch, all of whose keys are larger, ranks the two together.
proof fn ranks_join(
  ranks: [u32],
  given: [u32],
  distinct: [u32],
  cut: Int,
  found: Int,
  middle: Int,
  total: Int,
) {
  require ranks.size == given.size, is_cut(given, cut)
  require are_ranked(ranks[..cut], given[..cut], distinct, found, middle)
  require are_ranked(ranks[cut..], given[cut..], distinct, middle, total)
  claim are_ranked(ranks, given, distinct, found, total)

  prove every i in cut..ranks.size {
    ranks[cut..][i - cut] == ranks[i]
      and middle <= ranks[i] < total
      and distinct[ranks[i]] == given[i]
  }

  prove every rank in middle..total {
    any i in cut..ranks.size { ranks[i] == rank }
  }

  prove every later in middle..total {
    every earlier in found..middle { distinct[earlier] < distinct[later] }
  }
}

// Keys that were ranked where they were dealt have the same ranks where they came from.
proof fn ranks_come_back(
  ranks: [u32],
  given: [u32],
  places: [u32],
  dealt_ranks: [u32],
  dealt: [u32],
  distinct: [u32],
  found: Int,
  total: Int,
) {
  require are_places(places), ranks.size == given.size == places.size == dealt.size
  require are_ranked(dealt_ranks, dealt, distinct, found, total)
  require every i, place in places { dealt[place] == given[i] and ranks[i] == dealt_ranks[place] }
  claim are_ranked(ranks, given, distinct, found, total)

  prove every at in 0..dealt.size {
    any i in 0..ranks.size { places[i] == at and ranks[i] == dealt_ranks[at] }
  }
}

spec fn keys_below(keys: [u32], limit: u32) -> Int { keys.count(key => key < limit) }

proof fn counts_keep_order(keys: [u32], i: Int, j: Int) {
  require 0 <= i < keys.size, 0 <= j < keys.size
  claim keys_below(keys, keys[i]) < keys.size
  claim (keys[i] < keys[j]) == (keys_below(keys, keys[i]) < keys_below(keys, keys[j]))
}

// How many of a word's lowest bits are set.
spec fn ones_below(word: u64, end: Int) -> Int {
  decreases max(end, 0)
  claim result >= 0

  if 0 < end <= 64 { ones_below(word, end - 1) + Int(has_bit(word, end - 1)) } else { 0 }
}

proof fn counting_ones(word: u64, end: Int) {
  require 0 <= end < 64
  decreases end
  claim (word & u64((1 << end) - 1)).count_ones() == ones_below(word, end)

  if end > 0 {
    counting_ones(word, end - 1)
    prove (word & u64((1 << end) - 1)).count_ones()
        == (word & u64((1 << (end - 1)) - 1)).count_ones() + Int(has_bit(word, end - 1)) by {
      cases end
    }
  }
}

// The set bits before `end` are numbered in order.
proof fn ones_are_numbered(word: u64, end: Int) {
  require 0 <= end <= 64
  decreases end
  claim every bit in 0..end {
    if has_bit(word, bit) { ones_below(word, bit) < ones_below(word, end) }
  }

  if end > 0 { ones_are_numbered(word, end - 1) }
}

// `seen` has a bit for each count of smaller keys.
spec fn marks_counts(seen: u64, keys: [u32], end: Int) -> Bool {
  end <= keys.size and every bit in 0..64 {
    has_bit(seen, bit) == any k in 0..end { keys_below(keys, keys[k]) == bit }
  }
}

spec fn rank_by_pairs(seen: u64, keys: [u32], k: Int) -> Int {
  ones_below(seen, keys_below(keys, keys.get(k) else 0))
}

proof fn rank_has_a_key(seen: u64, keys: [u32], end: Int, rank: Int) {
  require marks_counts(seen, keys, keys.size), 0 < end <= 64, 0 <= rank < ones_below(seen, end)
  decreases end
  claim any k in 0..keys.size { rank_by_pairs(seen, keys, k) == rank }

  if rank < ones_below(seen, end - 1) {
    rank_has_a_key(seen, keys, end - 1, rank)
  } else {
    // The last bit is the one with this rank.
    prove has_bit(seen, end - 1) and rank == ones_below(seen, end - 1)
  }
}

proof fn pairs_give_ranks(seen: u64, keys: [u32]) {
  require keys.size <= 64, marks_counts(seen, keys, keys.size)
  claim every k in 0..keys.size { 0 <= rank_by_pairs(seen, keys, k) < seen.count_ones() }
  claim every j in 0..keys.size {
    every i in 0..keys.size {
      (keys[i] < keys[j]) == (rank_by_pairs(seen, keys, i) < rank_by_pairs(seen, keys, j))
    }
  }

  claim every rank in 0..seen.count_ones() {
    any k in 0..keys.size { rank_by_pairs(seen, keys, k) == rank }
  }

  counting_ones(seen, 63)
  prove seen.count_ones()
    == (seen & u64((1 << 63) - 1)).count_ones() + Int(has_bit(seen, 63)) by bits
  prove seen.count_ones() == ones_below(seen, 64)
  ones_are_numbered(seen, 64)

  // Each rank is that of some set bit, and so of the keys that set it.
  prove every rank in 0..seen.count_ones() {
    any k in 0..keys.size { rank_by_pairs(seen, keys, k) == rank }
  } by {
    rank_has_a_key(seen, keys, 64, rank)
  }

  prove every k in 0..keys.size {
    keys_below(keys, keys[k]) < 64 and has_bit(seen, keys_below(keys, keys[k]))
  } by {
    counts_keep_order(keys, k, k)
  }

  prove every j in 0..keys.size {
    every i in 0..keys.size {
      if keys[i] < keys[j] { rank_by_pairs(seen, keys, i) < rank_by_pairs(seen, keys, j) }
    }
  } by {
    counts_keep_order(keys, i, j)
    ones_are_numbered(seen, keys_below(keys, keys[j]))
  }
}
