// What the programs in test/ share, in place of the `expect` that only `stet test` has.
import unix { Process }

pub data CheckFailed { what: Text }

pub fn require_that(holds: Bool, what: Str) {
  if not holds { fail CheckFailed { what } }
}

// The most real memory that this process has had so far. It never falls.
pub fn peak_bytes() -> Int {
  :ok(_, _, peak) = Process.resource_usage() else fail CheckFailed { what: "no resource usage" }
  peak
}

pub fn peak_megabytes() -> Int { peak_bytes() / 1_000_000 }
