// Where each entry has got to in a chase.

part of chase

// `routed` has each entry's bucket, new key and value, by its first position. Bucket b is settled
// up to filled[b]. The entry at a position came from sources[at], and `places` says where each
// entry is now, with -1 - i for item i of the hand.
spec data Progress<V: Plain> {
  starts: List<Int>,
  given_keys: List<u32>,
  routed: List<Cell<V>>,
  filled: List<Int>,
  sources: List<Int>,
  places: List<Int>,
}

// No bucket has been sent more entries than its stretch holds.
spec fn have_room(next: [Int], starts: [Int]) -> Bool {
  next.size == starts.size - 1 and every bucket, at in next { at <= starts[bucket + 1] }
}

spec fn Progress.has_sizes(self, size: Int) -> Bool {
  @given_keys.size == @routed.size == @sources.size == @places.size == size
    and are_offsets(@starts, size)
    and @filled.size == @starts.size - 1
    and every bucket, end in @filled { end >= @starts[bucket] }
}

spec fn Progress.is_at(self, source: Int, place: Int, bucket: Int, key: u32, value: V) -> Bool {
  0 <= source < min(@places.size, @routed.size)
    and @places[source] == place
    and identical(@routed[source], Cell { row: bucket, column: key, value })
}

// Each position is settled, or a hole before `front`, or still has its first entry.
spec fn Progress.describes(self, keys: [u32], values: [V], front: Int) -> Bool {
  @has_sizes(keys.size) and values.size == keys.size and every at in 0..keys.size {
    bucket = row_at(@starts, at)
    if at < @filled[bucket] {
      @is_at(@sources[at], at, bucket, keys[at], values[at])
    } else {
      at < front
        or (@places[at] == at
          and keys[at] == @given_keys[at]
          and identical(values[at], @routed[at].value))
    }
  }
}

// The items at start..end of the hand are the entries that they say they came from.
spec fn Progress.holds(self, hand: [Held<V>], start: Int, end: Int) -> Bool {
  0 <= start and end <= hand.size and every i in start..end {
    @is_at(hand[i].source, -1 - i, hand[i].route.bucket, hand[i].route.key, hand[i].value)
  }
}

spec fn Progress.picked_up(self, at: Int, i: Int) -> Progress<V> {
  if not 0 <= at < @places.size { return self }
  Progress { ..self, places: @places.with_item_at(at, -1 - i) }
}

spec fn Progress.settled(self, source: Int, bucket: Int, at: Int) -> Progress<V> {
  if not (0 <= source < @places.size and 0 <= bucket < @filled.size and 0 <= at < @sources.size) {
    return self
  }

  Progress {
    ..self,
    filled: @filled.with_item_at(bucket, at + 1),
    sources: @sources.with_item_at(at, source),
    places: @places.with_item_at(source, at),
  }
}

spec fn Progress.continues(self, first: Progress<V>) -> Bool {
  @starts == first.starts and @given_keys == first.given_keys and identical(@routed, first.routed)
}

// The router still gives the routes that it did at first.
spec fn Progress.follows<V: Plain, R: Router>(self, router: R) -> Bool {
  @given_keys.size == @routed.size <= 1 << 48 and every at, cell in @routed {
    router.route_of(at, @given_keys[at]) == (cell.row, cell.column)
  }
}

// Each bucket has moved on by one for each time that it's listed.
spec fn has_advanced(next: [Int], before: [Int], buckets: [Int]) -> Bool {
  next.size == before.size
    and every bucket, at in next { at == before[bucket] + buckets.count_of(bucket) }
}

spec fn are_targets(targets: [Int], count: Int, before: [Int], buckets: [Int]) -> Bool {
  count <= min(targets.size, buckets.size) and every i in 0..count {
    0 <= buckets[i] < before.size
      and targets[i] == before[buckets[i]] + buckets[..i].count_of(buckets[i])
  }
}

proof fn all_are_settled<V: Plain>(progress: Progress<V>, keys: [u32], values: [V], front: Int) {
  require progress.describes(keys, values, front), progress.filled == progress.starts[1..]
  claim is_permutation(stored(progress.starts, keys, values), progress.routed)

  prove every at, source in progress.sources {
    progress.is_at(source, at, row_at(progress.starts, at), keys[at], values[at])
  }

  came_from(stored(progress.starts, keys, values), progress.routed, progress.sources)
}
