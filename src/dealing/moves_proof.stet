// The lemma about where a slot's entries are.

part of moves

pub proof fn shifts_by_slots(start: Int, size: Int, end: Int) {
  require size > 0, start >= 0, start % size == 0
  claim every at in start..end {
    (at - start) / size == at / size - start / size and (at - start) % size == at % size
  }
}
