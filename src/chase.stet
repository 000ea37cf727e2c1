// Moves entries into their buckets, in place. An entry is a key and the value at the same position.

// One chain of displaced entries would wait for memory at every step, so this many are followed
// side by side.
const hand_size = 64

// The bucket that an entry belongs in, and the key to store for it there.
pub data Route { bucket: u32, key: u32 }

pub trait Router {
  // This is asked once about each entry, while that's still at its first position `at`, in the
  // stretch that `bucket` will have. Within one stretch, it's asked in rising order of position. So
  // a router can work out an entry's row from where it was, and rows needn't be moved about.
  route(edit self, at: Int, bucket: Int, key: u32) -> Route

  // Gives notice of a position that `route` may soon be asked about.
  prefetch(self, _at: Int, _bucket: Int) {}
}

data Held<V: Plain> { route: Route, value: V }

// Replaces each count with the sum of those before it. Leave a 0 at the end to get the total too.
pub fn counts_to_starts(edit counts: [Int]) {
  var total = 0
  for edit count in counts { total += replace(edit count, total) }
}

// Puts the entries of each bucket b at starts[b]..starts[b + 1], in no particular order.
pub fn chase<V: Plain>(edit keys: [u32], edit values: [V], starts: [Int], edit router: any Router) {
  require values.size == keys.size, starts.first() == 0, starts.last() == keys.size

  filler = values.first() else return
  var hand = [Held { route: Route { bucket: 0, key: 0 }, value: filler }; hand_size], held = 0
  var targets = [0; hand_size], next = copy starts[..starts.size - 1]

  // Each position before `front` is either settled or a hole, and there's a hole for each entry in
  // the hand. A chain ends when it reaches a hole, and a new one then starts from the front.
  var front = 0, front_bucket = 0
  loop {
    while held < hand_size and front_bucket < next.size {
      front = max(front, next[front_bucket])
      end = min(starts[front_bucket + 1], front + hand_size - held)
      for at in front..end {
        hand[held] = Held { route: router.route(at, front_bucket, keys[at]), value: values[at] }
        held += 1
      }

      front = end
      if front == starts[front_bucket + 1] { front_bucket += 1 }
    }

    if held == 0 { return }

    for i in 0..held {
      bucket = hand[i].route.bucket
      at = next[bucket]
      next[bucket] = at + 1
      targets[i] = at
      keys.prefetch(at)
      values.prefetch(at)
      router.prefetch(at, bucket)
    }

    placing = replace(edit held, 0)
    for i in 0..placing {
      entry = hand[i]
      at = targets[i]
      if at >= front {
        hand[held] = Held {
          route: router.route(at, entry.route.bucket, keys[at]),
          value: values[at],
        }

        held += 1
      }

      keys[at] = entry.route.key
      values[at] = entry.value
    }
  }
}
