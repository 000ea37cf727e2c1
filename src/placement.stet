// Works out where each entry went. Until it's known, an entry's item of the map holds its row and
// column.
import ./layout { Layout }

// How many entries are looked up side by side.
const batch_size = 64

// How many entries one core takes at a time.
const job_size = 1 << 14

pub fn pack_all(rows: [u32], columns: [u32]) -> List<Int> {
  var map = List.filled(rows.size, 0)
  map.parallel_chunks(
    16 * job_size,
    (start, edit part) => pack_each(rows[start..], columns[start..], edit part),
  )
  map
}

simd fn pack_each(rows: [u32], columns: [u32], edit map: [Int]) {
  require map.size <= rows.size, map.size <= columns.size

  for i, edit item in map { item = pack(rows[i], columns[i]) }
}

fn pack(row: u32, column: u32) -> Int {
  claim unpack(result).0 == row and unpack(result).1 == column by bits

  (Int(row) <<% 32) | Int(column)
}

fn unpack(packed: Int) -> (u32, u32) { (u32.wrap(packed >> 32), u32.wrap(packed)) }

// What assembly by blocks can leave behind. It lists each entry's place within its band, by band
// and then in the order given. Those of stripe k in band b begin at starts[k][b].
pub data Trail { layout: Layout, stripe_size: Size, starts: List<List<Int>>, places: List<u32> }

pub fn Trail.follow(self, offsets: [Int], edit map: [Int]) {
  band_offsets = @layout.first_rows.map(row => offsets[row])
  map.parallel_chunks(@stripe_size, (start, edit stripe) => {
    var next = copy @starts[start / @stripe_size]
    @follow_stripe(band_offsets, edit next, edit stripe)
  })
}

simd fn Trail.follow_stripe(self, band_offsets: [Int], edit next: [Int], edit map: [Int]) {
  var buffer = [u32(0); batch_size]
  for start in 0..map.size by batch_size {
    edit batch = map[start..].first_items(batch_size)
    edit bands = buffer[..batch.size]
    for i, packed in batch { bands[i] = unpack(packed).0 }
    @layout.find_bands(edit bands)
    for i, band in bands {
      at = next[band]
      next[band] = at + 1
      batch.prefetch(i + 4 * batch_size)
      @places.prefetch(at + 24)
      batch[i] = band_offsets[band] + @places[at]
    }
  }
}

// Without a trail, each entry is looked up in its row.
pub fn search(offsets: [Int], columns: [u32], edit map: [Int]) {
  map.parallel_chunks(job_size, (_, edit part) => {
    for start in 0..part.size by batch_size {
      search_batch(offsets, columns, edit part[start..].first_items(batch_size))
    }
  })
}

// The binary searches take their steps in
// turn and without branching, so that their waits for memory overlap.
fn search_batch(offsets: [Int], columns: [u32], edit batch: [Int]) {
  require batch.size <= batch_size

  // Search k has narrowed its entry down to the sizes[k] positions from starts[k].
  var starts = [0; batch_size], sizes = [0; batch_size], longest = 0
  for k, packed in batch {
    row = Int(unpack(packed).0)
    starts[k] = offsets[row]
    sizes[k] = offsets[row + 1] - starts[k]
    longest = max(longest, sizes[k])
    columns.prefetch(starts[k] + (sizes[k] >> 1))
  }

  while longest > 1 {
    for k, packed in batch {
      half = sizes[k] >> 1
      starts[k] += half & -Int(columns[starts[k] + half] <= unpack(packed).1)
      sizes[k] -= half
      columns.prefetch(starts[k] + (sizes[k] >> 1))
    }

    longest -= longest / 2
  }

  batch.copy_from(starts[..batch.size])
}
