// Moves entries into their buckets, in place. An entry is a key and the value at the same position.

part chase_proof

import ../specs/cells { Cell, came_from, row_at, stored }
import ../specs/pattern { are_offsets, sorted_offsets }

// One chain of displaced entries would wait for memory at every step, so this many are followed
// side by side.
const hand_size = 64

// The bucket that an entry belongs in, and the key to store for it there.
pub data Route { bucket: u32, key: u32 }

pub trait Router {
  // This is asked once about each entry, while that's still at its first position `at`, in the
  // stretch that `bucket` will have. Within one stretch, it's asked in rising order of position. So
  // a router can work out an entry's row from where it was, and rows needn't be moved about.
  route(edit self, at: Int, bucket: Int, key: u32) -> Route
    claim (old self).route_of(at, key) == (Int(result.bucket), Int(result.key))
    claim every other: Int {
      every other_key: u32 {
        @route_of(other, other_key) == (old self).route_of(other, other_key)
      }
    }

  // The bucket and the key that `route` gives, whenever it's asked.
  spec route_of(self, at: Int, key: u32) -> (Int, Int)

  // Gives notice of a position that `route` may soon be asked about.
  prefetch(self, _at: Int, _bucket: Int) {}
}

data Held<V: Plain> { route: Route, value: V, source: ProofOnly<Int> }

// Each entry as it's to be stored, with its bucket for a row and its new key for a column.
pub spec fn routed<V: Plain, R: Router>(router: R, keys: [u32], values: [V]) -> [Cell<V>] {
  range_list(0, min(keys.size, values.size)).map(at => {
    (row, column) = router.route_of(at, keys[at])
    Cell { row, column, value: values[at] }
  })
}

// Replaces each count with the sum of those before it. Leave a 0 at the end to get the total too.
pub fn counts_to_starts(edit counts: [Int]) {
  claim every i, start in counts { start == (old counts)[..i].sum() }

  var total = 0
  for i in 0..counts.size { total += replace(edit counts[i], total) }
}

// Puts the entries of each bucket b at starts[b]..starts[b + 1], in no particular order.
pub fn chase<V: Plain, R: Router>(
  edit keys: [u32],
  edit values: [V],
  starts: [Int],
  edit router: R,
) {
  require values.size == keys.size,
    starts.first() == 0,
    starts.last() == keys.size,
    starts.is_sorted()
  claim are_offsets(starts, keys.size)
  claim is_permutation(stored(starts, keys, values), routed(old router, old keys, old values))

  proof sorted_offsets(starts, keys.size)
  filler = values.first() else return
  var hand =
    [Held { route: Route { bucket: 0, key: 0 }, value: filler, source: proof_only(0) }; hand_size]
  var held = 0
  var targets = [0; hand_size], next = copy starts[..starts.size - 1]
  spec positions = range_list(0, keys.size)
  spec first = Progress {
    starts,
    given_keys: keys,
    routed: routed(router, keys, values),
    filled: next,
    sources: positions,
    places: positions,
  }

  spec var progress = first

  // Each position before `front` is either settled or a hole, and there's a hole for each entry in
  // the hand. A chain ends when it reaches a hole, and a new one then starts from the front.
  var front = 0, front_bucket = 0, unplaced: Size = keys.size
  loop {
    decreases unplaced
    invariant 0 <= held <= hand_size, progress.continues(first), first.follows(router)
    invariant if have_room(next, starts) {
      progress.filled == next
        and progress.describes(keys, values, front)
        and progress.holds(hand, 0, held)
    }

    while held < hand_size and front_bucket < next.size {
      invariant 0 <= held <= hand_size, progress.continues(first), first.follows(router)
      invariant if have_room(next, starts) {
        progress.filled == next
          and progress.describes(keys, values, front)
          and progress.holds(hand, 0, held)
      }

      front = max(front, next[front_bucket])
      end = min(starts[front_bucket + 1], front + hand_size - held)
      for i, key in keys[front..end] {
        invariant 0 <= held <= hand_size, progress.continues(first), first.follows(router)
        invariant if have_room(next, starts) {
          progress.filled == next
            and progress.describes(keys, values, front + i)
            and progress.holds(hand, 0, held)
        }

        at = front + i
        prove if have_room(next, starts) { row_at(starts, at) == front_bucket }
        hand[held] = Held {
          route: router.route(at, front_bucket, key),
          value: values[at],
          source: proof_only(at),
        }

        spec progress = progress.picked_up(at, held)
        held += 1
      }

      front = end
      if front == starts[front_bucket + 1] { front_bucket += 1 }
    }

    if held == 0 { break }

    spec (buckets, before) = (hand[..held].map(entry => Int(entry.route.bucket)), next)
    for i in 0..held {
      invariant has_advanced(next, before, buckets[..i]), are_targets(targets, i, before, buckets)

      bucket = hand[i].route.bucket
      at = next[bucket]
      next[bucket] = at + 1
      targets[i] = at
      keys.prefetch(at)
      values.prefetch(at)
      router.prefetch(at, bucket)
    }

    prove if have_room(next, starts) { have_room(before, starts) }
    placing = replace(edit held, 0)
    unplaced -= placing
    for i in 0..placing {
      invariant 0 <= held <= i, progress.continues(first), first.follows(router)
      invariant every later in i..placing { hand[later].route.bucket == buckets[later] }
      invariant if have_room(next, starts) { has_advanced(progress.filled, before, buckets[..i]) }
      invariant if have_room(next, starts) {
        progress.holds(hand, 0, held) and progress.holds(hand, i, placing)
      }

      invariant if have_room(next, starts) { progress.describes(keys, values, front) }

      entry = hand[i]
      at = targets[i]
      prove buckets[..i].count_of(buckets[i]) < buckets.count_of(buckets[i])
      prove if have_room(next, starts) {
        at == progress.filled[buckets[i]]
          and starts[buckets[i]] <= at < starts[buckets[i] + 1]
          and row_at(starts, at) == buckets[i]
      }

      if at >= front {
        hand[held] = Held {
          route: router.route(at, entry.route.bucket, keys[at]),
          value: values[at],
          source: proof_only(at),
        }

        spec progress = progress.picked_up(at, held)
        held += 1
      }

      keys[at] = entry.route.key
      values[at] = entry.value
      spec progress = progress.settled(entry.source, entry.route.bucket, at)
    }
  }

  if next != starts[1..] { panic("the buckets were miscounted") }
  proof all_are_settled(progress, keys, values, front)
}
