// Deals one core's stripe of the entries into blocks, each of which is for just one band.
import masks

// How many entries are routed at once.
const batch_size = 1024

// How many entries ahead to ask for the entries themselves, and for the buffers that they'll go to.
const entries_ahead = 256
const buffers_ahead = 128

// A block has 2^bits entries.
pub type BlockBits = Int where 0 <= it <= 16

// Band b's buffer begins b blocks into `keys` and `values`, and is filled up to next[b]. `labels`
// has the band of each block that's been written back.
pub data Stripe<V: Plain> {
  bits: BlockBits,
  next: List<u32> = [],
  keys: List<u32> = [],
  values: List<V> = [],
  labels: List<u32> = [],
}

// Leaves whole blocks at the start of `keys` and `values`, and the other entries in the buffers.
// `route` is given a batch's position and keys. It sets each entry's band, and may change its key.
pub fn Stripe.deal(
  edit self,
  edit keys: [u32],
  edit values: [V],
  band_count: Size,
  route: fn(Size, edit [u32], edit [u32]),
) {
  require values.size == keys.size, keys.size > 0

  @next = List.filled_by(band_count, band => u32(band << @bits))
  @keys = List.filled(band_count << @bits, u32(0))
  @values = List.filled(band_count << @bits, values[0])
  @labels.reserve(keys.size >> @bits)

  var bands = [u32(0); batch_size + 1]
  for start in 0..keys.size by batch_size {
    size = min(keys.size - start, batch_size)
    route(start, edit keys[start..start + size], edit bands[..size])
    if start + batch_size + 8 <= keys.size and has_long_runs(bands) {
      @deal_runs(bands, start, edit keys, edit values)
    } else {
      @deal_singly(bands[..size], start, edit keys, edit values)
    }
  }
}

// Deals the entries from `start` into the given bands.
simd fn Stripe.deal_singly(
  edit self,
  bands: [u32],
  start: Size,
  edit keys: [u32],
  edit values: [V],
) {
  require start + bands.size <= keys.size, values.size == keys.size, @values.size == @keys.size

  block_size = 1 << @bits
  edit next = @next[..]
  edit held_keys = @keys[..]
  edit held_values = @values[..]
  for i, band in bands {
    if i % 8 == 0 { prefetch_entries(start + i, keys, values) }

    at = Int(next[band])
    held_keys[at] = keys[start + i]
    held_values[at] = values[start + i]
    next[band] = u32(at + 1)
    held_keys.prefetch(at + 2)
    held_values.prefetch(at + 2)
    if (at + 1) & (block_size - 1) == 0 {
      keys.chunk(@labels.size, block_size).copy_from(held_keys.chunk(band, block_size))
      values.chunk(@labels.size, block_size).copy_from(held_values.chunk(band, block_size))
      @labels.push(band)
      next[band] = band << @bits
    }
  }
}

inline fn prefetch_entries<V: Plain>(at: Int, keys: [u32], values: [V]) {
  keys.prefetch(at + batch_size)
  values.prefetch(at + entries_ahead)
}

// A bit for each of 64 entries, which is set if the next entry is for another band.
inline fn run_ends(bands: [u32]) -> u64 {
  require bands.size > 64

  masks.bitmask_x64(k => bands[k] != bands[k + 1])
}

simd fn has_long_runs(bands: [u32]) -> Bool { run_ends(bands).count_ones() <= 16 }

// Deals neighbors that are for the same band together, up to eight at a time. It always copies
// eight, and any that weren't part of the run are overwritten later.
simd fn Stripe.deal_runs(
  edit self,
  bands: [u32; batch_size + 1],
  start: Size,
  edit keys: [u32],
  edit values: [V],
) {
  require start + batch_size + 8 <= keys.size, values.size == keys.size

  for word in 0..batch_size by 64 {
    var ends = run_ends(bands[word..]) | 0x8080_8080_8080_8080, i = word
    while ends != 0 {
      prefetch_entries(start + i, keys, values)
      if i + buffers_ahead < batch_size {
        coming = Int(@next[bands[i + buffers_ahead]]) + 7
        @keys.prefetch(coming)
        @values.prefetch(coming)
      }

      (band, end) = (Int(bands[i]), word + masks.first_set_bit(ends) + 1)
      at = Int(@next[band])
      if at + 8 < (band + 1) << @bits {
        copy_eight(keys[start + i..], edit @keys[at..])
        copy_eight(values[start + i..], edit @values[at..])
        @next[band] = u32(at + end - i)
      } else {
        @deal_singly(bands[i..end], start + i, edit keys, edit values)
      }

      i = end
      ends = masks.clear_first_set_bit(ends)
    }
  }
}

inline fn copy_eight<T: Plain>(from: [T], edit to: [T]) {
  require from.size >= 8, to.size >= 8

  for k in 0..8 { to[k] = from[k] }
}
