// Works out where each entry went. Until it's known, an entry's item of the map holds its row and
// column.
import ../dealing/layout { Layout }
import ../specs/cells { Cell }
import ../specs/counting { code, codes, distinct }

// How many entries are looked up side by side.
const lookups_at_once = 64

// How many entries one core takes at a time.
const job_size = 1 << 14

pub fn pack_all(rows: [u32], columns: [u32]) -> List<Int> {
  require columns.size == rows.size
  claim result.size == rows.size,
    every i, packed in result { unpack(packed) == (rows[i], columns[i]) }

  var map = List.filled(rows.size, 0)
  map.parallel_chunks(16 * job_size, (start, edit part) => {
    invariant every i in 0..min(start, map.size) { unpack(map[i]) == (rows[i], columns[i]) }

    pack_each(rows[start..], columns[start..], edit part)
  })

  map
}

simd fn pack_each(rows: [u32], columns: [u32], edit map: [Int]) {
  require map.size <= rows.size, map.size <= columns.size
  claim every i, packed in map { unpack(packed) == (rows[i], columns[i]) }

  for i, edit item in map { item = pack(rows[i], columns[i]) }
}

fn pack(row: u32, column: u32) -> Int {
  claim unpack(result).0 == row and unpack(result).1 == column by bits

  (Int(row) <<% 32) | Int(column)
}

pub fn unpack(packed: Int) -> (u32, u32) { (u32.wrap(packed >> 32), u32.wrap(packed)) }

// What assembly by blocks can leave behind. It lists each entry's place within its band, by band
// and then in the order given. Those of stripe k in band b begin at starts[k][b].
pub data Trail { layout: Layout, stripe_size: Size, starts: List<List<Int>>, places: List<u32> }

// Where entry i is listed in `places`, if the entries are for these bands.
pub spec fn Trail.index_of(self, bands: [Int], i: Int) -> Int {
  if not (@stripe_size > 0 and 0 <= i < bands.size) { return -1 }
  k = i / @stripe_size
  index_in_stripe(@starts.get(k) else [], bands[k * @stripe_size..i + 1])
}

// The same for the last of a stripe's first few entries.
spec fn index_in_stripe(starts: [Int], bands: [Int]) -> Int {
  band = bands.last() else return -1
  (starts.get(band) else 0) + bands.count_of(band) - 1
}

// Each entry's place is the number of coordinates in its band that come before its own.
pub spec fn Trail.suits<V: Plain>(self, given: [Cell<V>]) -> Bool {
  bands = given.map(cell => @layout.band_of(cell.row))
  every i, cell in given {
    @layout.first_rows.get(bands[i]) is some(first_row)
      and 0 <= first_row <= cell.row
      and @places.get(@index_of(bands, i)) is some(place)
      and place == distinct(codes(given), code(first_row, 0), code(cell.row, cell.column))
  }
}

pub spec fn Trail.bands_of(self, packed: [Int]) -> [Int] {
  packed.map(item => @layout.band_of(u32.wrap(item >> 32)))
}

pub spec fn Trail.position(self, offsets: [Int], band: Int, index: Int) -> Int {
  (offsets.get(@layout.first_rows.get(band) else 0) else 0) + (@places.get(index) else 0)
}

pub fn Trail.follow(self, offsets: [Int], edit map: [Int]) {
  spec bands = @bands_of(old map)
  require @stripe_size > 0
  claim every i, item in map { item == @position(offsets, bands[i], @index_of(bands, i)) }

  map.parallel_chunks(@stripe_size, (start, edit stripe) => {
    invariant every i, item in map {
      item
        == if i < start { @position(offsets, bands[i], @index_of(bands, i)) } else { (old map)[i] }
    }

    prove @bands_of(stripe) == bands[start..start + stripe.size]
    prove every i in start..start + stripe.size {
      i / @stripe_size == start / @stripe_size and i / @stripe_size * @stripe_size == start
    }

    @follow_stripe(offsets, @starts[start / @stripe_size], edit stripe)
  })
}

simd fn Trail.follow_stripe(self, offsets: [Int], starts: [Int], edit map: [Int]) {
  spec all = @bands_of(old map)
  claim every i, item in map {
    item == @position(offsets, all[i], index_in_stripe(starts, all[..i + 1]))
  }

  band_offsets = @layout.first_rows.map(row => offsets[row])
  var buffer = [u32(0); lookups_at_once], next = copy starts
  for number in 0..map.size.ceil_div(lookups_at_once) {
    spec done = min(number * lookups_at_once, map.size)

    invariant every band, at in next { at == starts[band] + all[..done].count_of(band) }
    invariant every i, item in map {
      item
        == if i < done {
          @position(offsets, all[i], index_in_stripe(starts, all[..i + 1]))
        } else {
          (old map)[i]
        }
    }

    edit items = map.chunk_up_to(number, lookups_at_once)
    edit bands = buffer[..items.size]
    for i, packed in items { bands[i] = unpack(packed).0 }
    @layout.find_bands(edit bands)
    prove every i, band in bands { band == all[done + i] }
    for i, band in bands {
      invariant every other, at in next { at == starts[other] + all[..done + i].count_of(other) }
      invariant every j in 0..i {
        items[j] == @position(offsets, all[done + j], index_in_stripe(starts, all[..done + j + 1]))
      }

      at = next[band]
      next[band] = at + 1
      items.prefetch(i + 4 * lookups_at_once)
      @places.prefetch(at + 24)
      items[i] = band_offsets[band] + @places[at]
    }
  }
}

// In the entry's row, this is the last position whose column is no larger than its own.
pub spec fn is_found_at(offsets: [Int], columns: [u32], packed: Int, at: Int) -> Bool {
  (row, column) = unpack(packed)
  offsets.get(row) is some(start)
    and offsets.get(row + 1) is some(end)
    and 0 <= start <= at < end <= columns.size
    and every other in start..end { (columns[other] <= column) == (other <= at) }
}

// The entries before `end` have been looked up, and the others are still packed.
pub spec fn are_found(offsets: [Int], columns: [u32], map: [Int], packed: [Int], end: Int) -> Bool {
  map.size == packed.size and every i, item in map {
    if i >= end {
      item == packed[i]
    } else {
      every at in 0..columns.size {
        if is_found_at(offsets, columns, packed[i], at) { item == at }
      }
    }
  }
}

// Without a trail, each entry is looked up in its row.
pub fn search(offsets: [Int], columns: [u32], edit map: [Int]) {
  claim are_found(offsets, columns, map, old map, map.size)

  map.parallel_chunks(job_size, (start, edit part) => {
    invariant are_found(offsets, columns, map, old map, start)

    search_part(offsets, columns, edit part)
  })
}

fn search_part(offsets: [Int], columns: [u32], edit part: [Int]) {
  claim are_found(offsets, columns, part, old part, part.size)
  claim never allocates

  for number in 0..part.size.ceil_div(lookups_at_once) {
    invariant are_found(offsets, columns, part, old part, number * lookups_at_once)

    search_side_by_side(offsets, columns, edit part.chunk_up_to(number, lookups_at_once))
  }
}

spec fn is_within(offsets: [Int], columns: [u32], packed: Int, start: Int, size: Int) -> Bool {
  every at in 0..columns.size {
    if is_found_at(offsets, columns, packed, at) {
      offsets[unpack(packed).0] <= start <= at < start + size <= offsets[unpack(packed).0 + 1]
    }
  }
}

// The binary searches take their steps in turn and without branching, so that their waits for
// memory overlap.
fn search_side_by_side(offsets: [Int], columns: [u32], edit items: [Int]) {
  require items.size <= lookups_at_once
  claim are_found(offsets, columns, items, old items, items.size)

  // Search k has narrowed its entry down to the sizes[k] positions from starts[k].
  var starts = [0; lookups_at_once], sizes = [0; lookups_at_once], longest = 0
  for k, packed in items {
    invariant every done in 0..k {
      sizes[done] <= longest and is_within(offsets, columns, items[done], starts[done], sizes[done])
    }

    row = Int(unpack(packed).0)
    starts[k] = offsets[row]
    sizes[k] = offsets[row + 1] - starts[k]
    longest = max(longest, sizes[k])
    columns.prefetch(starts[k] + (sizes[k] >> 1))
  }

  while longest > 1 {
    invariant every k, packed in items {
      sizes[k] <= longest and is_within(offsets, columns, packed, starts[k], sizes[k])
    }

    for k, packed in items {
      invariant every j, other in items {
        sizes[j] <= longest - Int(j < k) * (longest / 2)
          and is_within(offsets, columns, other, starts[j], sizes[j])
      }

      half = sizes[k] >> 1
      starts[k] += half & -Int(columns[starts[k] + half] <= unpack(packed).1)
      sizes[k] -= half
      columns.prefetch(starts[k] + (sizes[k] >> 1))
    }

    longest -= longest / 2
  }

  items.copy_from(starts[..items.size])
}
