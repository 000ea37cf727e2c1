// Checks that indexes are in range, with vectors and on several cores.
import parallel

// Fewer indexes than this aren't worth sharing out.
const min_shared = 1 << 17

// This is fixed, so that the answers take no more memory for more entries.
const job_count = 64

pub fn are_below(indexes: [u32], limit: Int) -> Bool {
  claim result == every i in 0..indexes.size { indexes[i] < limit }

  if indexes.size < min_shared { return is_range_below(indexes, 0, indexes.size, limit) }

  answers = parallel.filled_by(job_count, job => {
    is_range_below(indexes, job_start(job, indexes.size), job_start(job + 1, indexes.size), limit)
  })

  for job, is_below in answers {
    invariant every i in 0..job_start(job, indexes.size) { indexes[i] < limit }

    if not is_below { return false }
  }

  true
}

fn job_start(job: Size, size: Size) -> Size { min(job * (size / job_count + 1), size) }

simd fn is_range_below(indexes: [u32], start: Size, end: Size, limit: Int) -> Bool {
  require start <= end <= indexes.size
  claim result == every i in start..end { indexes[i] < limit }

  var largest: u32 = 0
  for at in start..end { largest = max(largest, indexes[at]) }

  end == start or largest < limit
}
