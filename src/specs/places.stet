// What it means for each item of a list to have a place of its own.

part places_proof

pub spec fn are_distinct<T: Exact>(items: [T]) -> Bool {
  every later in 0..items.size {
    every earlier in 0..later { not identical(items[earlier], items[later]) }
  }
}

// Each position is the place of exactly one item.
pub spec fn are_places(places: [u32]) -> Bool {
  are_distinct(places)
    and (every place in places { place < places.size })
    and every at in 0..places.size {
      any place in places { place == at }
    }
}
