// The lemma that takes neighboring offsets to all of them.

part of pattern

pub proof fn sorted_offsets(offsets: [Int], size: Int) {
  require offsets.first() == 0,
    offsets.last() == size,
    every i in 1..offsets.size { offsets[i - 1] <= offsets[i] }
  decreases offsets.size
  claim are_offsets(offsets, size)

  if offsets.size > 1 {
    sorted_offsets(offsets[..offsets.size - 1], offsets[offsets.size - 2])
  }
}
