// Where a stripe's entries are, as they're dealt.

part of stripe

// The band, key and value of each entry from position `first` of the source.
pub spec fn packed<V: Plain, S: Source>(
  source: S,
  layout: Layout,
  first: Int,
  keys: [u32],
  values: [V],
) -> [Cell<V>] {
  range_list(0, min(keys.size, values.size)).map(at => {
    (row, column) = source.coordinate(first + at, keys[at])
    layout.pack(Cell { row, column, value: values[at] })
  })
}

// One band's entries, in the order that they came.
pub spec fn of_band<V: Plain>(cells: [Cell<V>], band: Int) -> [Cell<V>] {
  cells.filter(cell => cell.row == band)
}

// From `at` on, the lists have `count` of the cells, beginning with cells[first].
pub spec fn hold<V: Plain>(
  keys: [u32],
  values: [V],
  at: Int,
  cells: [Cell<V>],
  first: Int,
  count: Int,
) -> Bool {
  0 <= at <= min(keys.size, values.size) - count
    and 0 <= first <= cells.size - count
    and every i in at..at + count {
      keys[i] == cells[first + i - at].column and identical(values[i], cells[first + i - at].value)
    }
}

// How many of the first few blocks are for this band.
pub spec fn Stripe.blocks_of(self, band: Int, end: Int) -> Int {
  @labels[..end.clamp(0, @labels.size)].count(label => label == band)
}

pub spec fn Stripe.buffered(self, band: Int) -> Int { (@next.get(band) else 0) - (band << @bits) }

// Each band's entries before `done` are in its blocks and then its buffer, in order.
pub spec fn Stripe.has_dealt(self, cells: [Cell<V>], done: Int, keys: [u32], values: [V]) -> Bool {
  0 <= done <= cells.size
    and @labels.size << @bits <= done
    and (every band in 0..@next.size { @has_buffered(band, cells, done) })
    and every slot, band in @labels {
      band < @next.size
        and hold(
          keys,
          values,
          slot << @bits,
          of_band(cells, band),
          @blocks_of(band, slot) << @bits,
          1 << @bits,
        )
    }
}

pub spec fn Stripe.has_buffered(self, band: Int, cells: [Cell<V>], done: Int) -> Bool {
  (written, buffered) = (@blocks_of(band, @labels.size) << @bits, @buffered(band))
  0 <= done <= cells.size
    and 0 <= buffered <= 1 << @bits
    and written + buffered == of_band(cells[..done], band).size
    and hold(@keys, @values, band << @bits, of_band(cells, band), written, buffered)
}

spec fn Stripe.has_room(self) -> Bool {
  every band in 0..@next.size { @buffered(band) < 1 << @bits }
}

spec fn Stripe.is_like(self, other: Stripe<V>) -> Bool {
  @bits == other.bits
    and @next.size == other.next.size
    and @keys.size == other.keys.size
    and @values.size == other.values.size
}

// The entries from `start` on have these bands, and have their keys.
spec fn are_routed<V: Plain>(
  cells: [Cell<V>],
  start: Int,
  bands: [u32],
  keys: [u32],
  values: [V],
) -> Bool {
  hold(keys, values, start, cells, start, bands.size)
    and every at in start..start + bands.size { cells[at].row == bands[at - start] }
}

spec fn are_same_from<V: Plain>(
  start: Int,
  keys: [u32],
  values: [V],
  old_keys: [u32],
  old_values: [V],
) -> Bool {
  keys.size == values.size == old_keys.size == old_values.size
    and every at in max(start, 0)..keys.size {
      keys[at] == old_keys[at] and identical(values[at], old_values[at])
    }
}

// Neighbors that are for one band are neighbors within it too.
pub proof fn run_is_next_in_band<V: Plain>(cells: [Cell<V>], start: Int, end: Int, band: Int) {
  require 0 <= start <= end <= cells.size, every at in start..end { cells[at].row == band }

  spec first = of_band(cells[..start], band).size
  claim of_band(cells[..end], band).size == first + end - start <= of_band(cells, band).size
  claim every i in first..first + end - start {
    identical(of_band(cells, band)[i], cells[start + i - first])
  }

  prove identical(of_band(cells[start..end], band), cells[start..end])
  prove identical(of_band(cells[..end], band), of_band(cells[..start], band) + cells[start..end])
  prove identical(of_band(cells, band), of_band(cells[..end], band) + of_band(cells[end..], band))
}

proof fn run_is_buffered<V: Plain>(
  now: Stripe<V>,
  before: Stripe<V>,
  cells: [Cell<V>],
  start: Int,
  end: Int,
  band: Int,
  keys: [u32],
  values: [V],
) {
  require before.has_dealt(cells, start, keys, values),
    now.is_like(before),
    now.labels == before.labels
  require 0 <= band < now.next.size,
    start <= end <= cells.size,
    every at in start..end { cells[at].row == band }
  require every other, next in now.next {
    next == before.next[other] + if other == band { end - start } else { 0 }
  }

  require now.buffered(band) <= 1 << now.bits,
    hold(now.keys, now.values, before.next[band], cells, start, end - start)
  require every at in 0..min(now.keys.size, now.values.size) {
    before.next[band] <= at < (band + 1) << now.bits
      or (now.keys[at] == before.keys[at] and identical(now.values[at], before.values[at]))
  }

  claim now.has_dealt(cells, end, keys, values)

  run_is_next_in_band(cells, start, end, band)
  prove now.has_buffered(band, cells, end)
  prove every other in 0..now.next.size {
    if other != band { now.has_buffered(other, cells, end) }
  } by {
    prove of_band(cells[start..end], other).size == 0
    prove of_band(cells[..end], other).size == of_band(cells[..start], other).size
  }
}

proof fn block_is_written<V: Plain>(
  now: Stripe<V>,
  before: Stripe<V>,
  cells: [Cell<V>],
  done: Int,
  band: u32,
  keys: [u32],
  values: [V],
  old_keys: [u32],
  old_values: [V],
) {
  spec (first, size) = (before.labels.size << before.bits, 1 << before.bits)

  require before.has_dealt(cells, done, old_keys, old_values),
    now.is_like(before),
    now.labels == before.labels + [band]
  require band < now.next.size,
    before.buffered(band) == size,
    now.keys == before.keys,
    identical(now.values, before.values)
  require every other in 0..now.next.size {
    now.buffered(other) == if other == band { 0 } else { before.buffered(other) }
  }

  require first + size <= done <= keys.size,
    keys.size == values.size == old_keys.size == old_values.size
  require every at in 0..first {
    keys[at] == old_keys[at] and identical(values[at], old_values[at])
  }

  require hold(
    keys,
    values,
    first,
    of_band(cells, band),
    before.blocks_of(band, before.labels.size) << before.bits,
    size,
  )

  claim now.has_dealt(cells, done, keys, values)

  prove every other in 0..now.next.size { now.has_buffered(other, cells, done) } by {
    prove now.blocks_of(other, now.labels.size)
      == before.blocks_of(other, before.labels.size) + Int(other == band)
  }

  prove every slot, label in now.labels {
    now.blocks_of(label, slot) == before.blocks_of(label, slot)
  }
}
