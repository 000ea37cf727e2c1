// Loops that take eight steps at a time, which the compiler doesn't do for those it can't
// vectorize.

pub inline fn unrolled(count: Size, step: fn(Int)) {
  prefetching(count, _ => {}, step)
}

// Calls `prefetch` before each eight steps, which is once for each cache line of 64-bit values.
pub inline fn prefetching(count: Size, prefetch: fn(Size), step: fn(Int)) {
  var at: Size = 0
  while at + 8 <= count {
    prefetch(at)
    for k in 0..8 { step(at + k) }
    at += 8
  }

  for i in at..count { step(i) }
}
