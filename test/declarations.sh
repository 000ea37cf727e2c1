#!/bin/sh
# Builds programs whose own type of value leaves out part of its declaration. None may wrap a sum.
set -e
mkdir -p tmp
work=$(mktemp -d tmp/declarations_XXXXXX)
trap 'rm -rf "$work"' EXIT

says_so='can_overflow = true'
carry='fn carry(self, other: Self) -> Int { @count.carry(other.count) }'

# Adds the largest cents to themselves in each call, and prints what comes of it. The arguments are
# the members that the type gives besides `zero` and `plus`.
outcome() {
  cat > "$work/main.stet" <<END
import ../../sparse { Entries, Shape, Value }

data Cents { count: Int }

Cents is Value {
  zero = Cents { count: 0 }
  fn plus(self, other: Self) -> Self { Cents { count: @count +% other.count } }
$(for member in "$@"; do echo "  $member"; done)
}

fn twice(count: Int) -> Entries<Cents> {
  Entries { rows: [0, 0], columns: [0, 0], values: [Cents { count }, Cents { count }] }
}

fn sum(call: Int) -> Int {
  var small = twice(0), huge = twice(Int.max_value())
  shape = Shape { rows: 1, columns: 1 }
  if call == 0 { return sparse.assemble(edit huge, shape).values[0].count }
  if call == 1 { return sparse.assemble_refillable(edit huge, shape).matrix.values[0].count }

  var refillable = sparse.assemble_refillable(edit small, shape)
  if call == 2 { refillable.refill(huge.values) }

  var matrix = refillable.into_matrix()
  if call == 3 { matrix.add_batch(edit huge) }
  matrix.values[0].count
}

fn main() {
  sums = [0, 1, 2, 3].map(call => "{sum(call)}" catch sparse.Overflow(_) { "overflow" })
  Console.print(sums.join(" "))
}
END
  if stet build "$work/main.stet" -o "$work/main" > "$work/log" 2>&1; then
    "$work/main"
  else
    cat "$work/log"
  fi
}

# The first argument has to be in the outcome of the rest.
expect() {
  expected=$1
  shift
  found=$(outcome "$@")
  case $found in
    *"$expected"*) ;;
    *) echo "With [$*], expected [$expected], but got: $found"; status=1 ;;
  esac
}

status=0
overflows='overflow overflow overflow overflow'
refused='has to define `carry`'
expect "$overflows" "$carry"
expect "$refused" "$says_so"
exit $status
