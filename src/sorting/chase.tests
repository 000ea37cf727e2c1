import random

test "counts become starts" {
  var counts = [2, 0, 3, 0]
  counts_to_starts(edit counts)
  expect counts == [0, 2, 2, 5]
}

data Checker { buckets: [u32], next_asked: List<Int> }

Checker is Router {
  fn route(edit self, at: Int, bucket: Int, key: u32) -> Route {
    expect at == @next_asked[bucket] and key == @buckets[at]
    @next_asked[bucket] += 1
    Route { bucket: key, key: key + 1000 }
  }

  spec fn route_of(self, _at: Int, key: u32) -> (Int, Int) { (Int(key), Int(key) + 1000) }
}

// Each key is its entry's bucket, and each value is its entry's first position.
fn check_chase(buckets: [u32], bucket_count: Size) {
  starts = List.filled_by(bucket_count + 1, bucket => buckets.count(other => other < bucket))
  var keys = copy buckets, values = List.filled_by(buckets.size, at => at)
  var router = Checker { buckets, next_asked: copy starts[..bucket_count] }
  chase(edit keys, edit values, starts, edit router)

  expect router.next_asked == starts[1..]
  expect keys == buckets.sorted().map(bucket => bucket + 1000)
  expect values.map(at => buckets[at]) == buckets.sorted()
  expect values.sorted() == List.filled_by(buckets.size, at => at)
}

test "each entry is routed once, in order within its stretch, and lands in its bucket" {
  size = each(0, 1, 2, hand_size - 1, hand_size, hand_size + 1, 1000)
  bucket_count = each(1, 2, 7, 300)
  var rng = random.new(each(0..3))
  check_chase(List.filled_by(size, _ => u32(rng.below(bucket_count))), bucket_count)
}

test "entries that are already in order, or in reverse order" {
  buckets = List.filled_by(500, at => u32(at / 70))
  check_chase(buckets, 10)
  check_chase(buckets.reversed(), 10)
}
