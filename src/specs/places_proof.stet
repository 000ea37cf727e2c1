// The lemmas about moving each item of a list to a place of its own.

part of places

pub proof fn has_just_these(wanted: [Int], found: [Int]) {
  require are_distinct(wanted), found.size == wanted.size, every item in wanted { found.has(item) }
  decreases wanted.size
  claim is_permutation(found, wanted)

  if wanted.last() is some(last) and found.find(last) is some(at) {
    has_just_these(wanted[..wanted.size - 1], found.without(at))
  }
}

// With as many items as positions, none is shared just when none is left empty.
pub proof fn fills_every_place(places: [u32]) {
  require (are_distinct(places) and every place in places { place < places.size })
    or every at in 0..places.size {
      any place in places { place == at }
    }

  spec (taken, all) = (places.map(place => Int(place)), range_list(0, places.size))
  claim are_places(places), is_permutation(taken, all)

  prove every i, place in places {
    place >= all.size or (all[place] == taken[i] and all.has(taken[i]))
  }

  if are_distinct(places) and places.all(place => place < places.size) {
    has_just_these(taken, all)
  } else {
    has_just_these(all, taken)
  }

  prove is_permutation(taken, all)
  prove are_distinct(taken), every place in taken { all.has(place) }
  prove every at in 0..places.size { taken.has(all[at]) }
}
