// Copies blocks from one row of slots to another, on several cores.

part moves_proof

import ../common/lanes { lane_count }

// How many entries ahead to ask for blocks that are about to be read or moved.
pub const lookahead = 384

// How many fit in a cache line, if values have 64 bits. These only affect prefetching.
pub const keys_in_line = 16
pub const values_in_line = 8

pub data Move { source: u32, target: u32 }

// Where the last move into this slot comes from.
pub spec fn source_of(moves: [Move], slot: Int) -> u32? {
  claim match result {
    some(source) => any move in moves { move.source == source and move.target == slot }
    none => every move in moves { move.target != slot }
  }

  last = try moves.last()
  if last.target == slot { last.source } else { source_of(moves[..moves.size - 1], slot) }
}

// Up to position `end`, each slot that's a target has its block, and the others are as they were.
// `to` begins at slot `first`.
pub spec fn are_moved<T: Exact>(
  moves: [Move],
  size: Int,
  from: [T],
  first: Int,
  to: [T],
  before: [T],
  end: Int,
) -> Bool {
  size > 0 and to.size == before.size and every at, item in to {
    if at < end and source_of(moves, first + at / size) is some(source) {
      from.get(source * size + at % size) is some(moved) and identical(item, moved)
    } else {
      identical(item, before[at])
    }
  }
}

// Each core makes the moves into one part of `to`.
pub fn move_blocks<T: Plain>(moves: [Move], size: Size, from: [T], edit to: [T], line_size: Size) {
  require size > 0
  claim are_moved(moves, size, from, 0, to, old to, to.size)

  first = Int((moves.min_by(move => move.target) else return).target)
  last = Int((moves.max_by(move => move.target) else return).target)
  slots_in_part = (last - first) / lane_count + 1
  edit reached = to[first * size..(last + 1) * size]
  spec before = reached
  reached.parallel_chunks(slots_in_part * size, (start, edit part) => {
    invariant are_moved(moves, size, from, first, reached, before, start)

    proof shifts_by_slots(start, size, reached.size)
    move_into_part(moves, size, from, first + start / size, edit part, line_size)
  })

  proof shifts_by_slots(first * size, size, to.size)
  prove every at in 0..to.size {
    first * size <= at < (last + 1) * size or source_of(moves, at / size) is none
  }
}

// `part` begins at slot `first`.
fn move_into_part<T: Plain>(
  moves: [Move],
  size: Size,
  from: [T],
  first: Size,
  edit part: [T],
  line_size: Size,
) {
  require size > 0
  claim are_moved(moves, size, from, first, part, old part, part.size)

  end = first + part.size.ceil_div(size)
  var own = copy moves, count: Size = 0
  for i, move in moves {
    invariant count <= i,
      every slot in first..end { source_of(own[..count], slot) == source_of(moves[..i], slot) }

    spec before = own[..count]
    own[count] = move
    prove own[..count] == before, own[..count + 1] == before + [move]
    count += Int((first <= move.target) & (move.target < end))
  }

  for i, move in own[..count] {
    invariant are_moved(own[..i], size, from, first, part, old part, part.size)

    if own[..count].get(i + lookahead / size + 1) is some(coming) {
      prefetch_lines(from.chunk(coming.source, size), line_size)
      prefetch_lines(part.chunk(coming.target - first, size), line_size)
    }

    spec start = (move.target - first) * size
    prove every at in 0..part.size {
      (first + at / size == move.target) == (start <= at < start + size)
    }

    part.chunk(move.target - first, size).copy_from(from.chunk(move.source, size))
    prove every at in start..start + size { at % size == at - start }
  }
}

// Asks for all of the items, of which a cache line holds `line_size`.
pub inline fn prefetch_lines<T: Plain>(items: [T], line_size: Size) {
  for i in 0..items.size by line_size { items.prefetch(i) }
}
