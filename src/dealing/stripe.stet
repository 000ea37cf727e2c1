// Deals one core's stripe of the entries into blocks, each of which is for just one band.

part stripe_proof

import masks
import ../specs/cells as entry_cells { Cell }
import ./layout { Layout }
import ./sources { Source }

// How many entries have their bands found before any of them is dealt.
const routed_at_once = 1024

// How many entries ahead to ask for the entries themselves, and for the buffers that they'll go to.
const entries_ahead = 256
const buffers_ahead = 128

// A block has 2^bits entries.
pub type BlockBits = Int where 0 <= it <= 16

// Band b's buffer begins b blocks into `keys` and `values`, and is filled up to next[b]. `labels`
// has the band of each block that's been written back.
pub data Stripe<V: Plain> {
  bits: BlockBits,
  next: List<u32> = [],
  keys: List<u32> = [],
  values: List<V> = [],
  labels: List<u32> = [],
}

// Leaves whole blocks at the start of `keys` and `values`, and the other entries in the buffers.
// The stripe begins at position `first` of the source.
pub fn Stripe.deal<V: Plain, S: Source>(
  edit self,
  edit keys: [u32],
  edit values: [V],
  first: Size,
  source: S,
  layout: Layout,
) {
  require values.size == keys.size, keys.size > 0
  claim @has_dealt(packed(source, layout, first, old keys, old values), keys.size, keys, values)
  claim @bits == old @bits, @next.size == layout.band_count()

  cells: ProofOnly<List<Cell<V>>> = proof_only(packed(source, layout, first, keys, values))
  band_count = layout.band_count()
  @next = List.filled_by(band_count, band => u32(band << @bits))
  @keys = List.filled(band_count << @bits, u32(0))
  @values = List.filled(band_count << @bits, values[0])
  @labels.clear()
  @labels.reserve(keys.size >> @bits)

  spec empty = self
  var bands = [u32(0); routed_at_once + 1], start: Size = 0
  while start < keys.size {
    invariant @has_dealt(cells, start, keys, values), @has_room(), @is_like(empty)
    invariant are_same_from(start, keys, values, old keys, old values)

    size = min(keys.size - start, routed_at_once)
    source.locate(first + start, edit keys[start..start + size], edit bands[..size])
    layout.route(edit bands[..size], edit keys[start..start + size])
    prove are_routed(cells, start, bands[..size], keys, values)
    prove @has_dealt(cells, start, keys, values)
    if start + routed_at_once + 8 <= keys.size and has_long_runs(bands) {
      @deal_runs(bands, start, edit keys, edit values, cells)
    } else {
      @deal_singly(bands[..size], start, edit keys, edit values, cells)
    }

    start += size
  }
}

// Deals the entries from `start` into the given bands.
simd fn Stripe.deal_singly(
  edit self,
  bands: [u32],
  start: Size,
  edit keys: [u32],
  edit values: [V],
  cells: ProofOnly<List<Cell<V>>>,
) {
  require start + bands.size <= keys.size, values.size == keys.size, @values.size == @keys.size
  proved require @has_dealt(cells, start, keys, values),
    @has_room(),
    are_routed(cells, start, bands, keys, values)
  claim @has_dealt(cells, start + bands.size, keys, values), @has_room(), @is_like(old self)
  claim are_same_from(start + bands.size, keys, values, old keys, old values)

  block_size = 1 << @bits
  edit next = @next[..]
  edit held_keys = @keys[..]
  edit held_values = @values[..]
  for i, band in bands {
    invariant @has_dealt(cells, start + i, keys, values), @has_room(), @is_like(old self)
    invariant are_same_from(start + i, keys, values, old keys, old values)

    spec before = self
    if i % 8 == 0 { prefetch_entries(start + i, keys, values) }

    at = Int(next[band])
    held_keys[at] = keys[start + i]
    held_values[at] = values[start + i]
    next[band] = u32(at + 1)
    held_keys.prefetch(at + 2)
    held_values.prefetch(at + 2)
    proof run_is_buffered(self, before, cells, start + i, start + i + 1, band, keys, values)
    prove ((at + 1) & (block_size - 1) == 0) == (@buffered(band) == block_size)
    if (at + 1) & (block_size - 1) == 0 {
      spec (full, keys_before, values_before) = (self, keys, values)
      keys[..=start + i].chunk(@labels.size, block_size)
        .copy_from(held_keys.chunk(band, block_size))
      values.chunk(@labels.size, block_size).copy_from(held_values.chunk(band, block_size))
      @labels.push(band)
      next[band] = band << @bits
      proof block_is_written(
        self,
        full,
        cells,
        start + i + 1,
        band,
        keys,
        values,
        keys_before,
        values_before,
      )
    }
  }
}

inline fn prefetch_entries<V: Plain>(at: Int, keys: [u32], values: [V]) {
  keys.prefetch(at + routed_at_once)
  values.prefetch(at + entries_ahead)
}

// A bit for each of 64 entries, which is set if the next entry is for another band.
inline fn run_ends(bands: [u32]) -> u64 {
  require bands.size > 64

  masks.bitmask_x64(k => bands[k] != bands[k + 1])
}

simd fn has_long_runs(bands: [u32]) -> Bool { run_ends(bands).count_ones() <= 16 }

// Deals neighbors that are for the same band together, up to eight at a time. It always copies
// eight, and any that weren't part of the run are overwritten later.
simd fn Stripe.deal_runs(
  edit self,
  bands: [u32; routed_at_once + 1],
  start: Size,
  edit keys: [u32],
  edit values: [V],
  cells: ProofOnly<List<Cell<V>>>,
) {
  require start + routed_at_once + 8 <= keys.size,
    values.size == keys.size,
    @values.size == @keys.size
  proved require @has_dealt(cells, start, keys, values),
    @has_room(),
    are_routed(cells, start, bands[..routed_at_once], keys, values)
  claim @has_dealt(cells, start + routed_at_once, keys, values), @has_room(), @is_like(old self)
  claim are_same_from(start + routed_at_once, keys, values, old keys, old values)

  for word in 0..routed_at_once by 64 {
    invariant @has_dealt(cells, start + word, keys, values), @has_room(), @is_like(old self)
    invariant are_same_from(start + word, keys, values, old keys, old values)

    var ends = run_ends(bands[word..]) | 0x8080_8080_8080_8080, i = word
    while ends != 0 {
      invariant word <= i <= word + 64, has_bit(ends, 63) == (i < word + 64)
      invariant every j in word..word + 64 {
        has_bit(ends, j - word) == (j >= i and ((j - word) % 8 == 7 or bands[j] != bands[j + 1]))
      }

      invariant @has_dealt(cells, start + i, keys, values), @has_room(), @is_like(old self)
      invariant are_same_from(start + i, keys, values, old keys, old values)

      prefetch_entries(start + i, keys, values)
      if i + buffers_ahead < routed_at_once {
        coming = Int(@next[bands[i + buffers_ahead]]) + 7
        @keys.prefetch(coming)
        @values.prefetch(coming)
      }

      (band, end) = (Int(bands[i]), word + masks.first_set_bit(ends) + 1)
      at = Int(@next[band])
      prove has_bit(ends, (i - word) / 8 * 8 + 7)
      prove i < end <= i + 8
      prove every j in i..end { bands[j] == band }
      if at + 8 < (band + 1) << @bits {
        spec before = self
        copy_eight(keys[start + i..], edit @keys[at..])
        copy_eight(values[start + i..], edit @values[at..])
        @next[band] = u32(at + end - i)
        proof run_is_buffered(self, before, cells, start + i, start + end, band, keys, values)
      } else {
        @deal_singly(bands[i..end], start + i, edit keys, edit values, cells)
      }

      i = end
      ends = masks.clear_first_set_bit(ends)
    }
  }
}

inline fn copy_eight<T: Plain>(from: [T], edit to: [T]) {
  require from.size >= 8, to.size >= 8

  for k in 0..8 { to[k] = from[k] }
}
