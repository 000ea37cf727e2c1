// Working space for each of several cores, which stays with its core from one loop to the next.

// A package can't ask how many cores there are. No result depends on this number.
pub const lane_count = 4

// The runtime gives each core the same part of a loop every time if the passes are short on
// average, and otherwise hands them out as they're asked for. Reading another core's cache can be
// as slow as reading memory, so each lane is followed by idle passes.
const spacing = 64

pub type Lanes<T: Owned + Copy> { spaced: List<T> } where spaced.size == lane_count * spacing

pub fn Lanes.new(initial: T) -> Lanes<T> {
  Lanes { spaced: List.filled(lane_count * spacing, initial) }
}

pub inline fn Lanes.run(edit self, job: pure fn(Int, edit T)) {
  @spaced.parallel_each((pass, edit lane) => {
    // Rounding up gives a job's invariant the next lane's number during the idle passes.
    if pass % spacing == 0 { job(pass.ceil_div(spacing), edit lane) }
  })
}

pub fn Lanes.get(self, k: Int) -> read T { @spaced[k * spacing] }
