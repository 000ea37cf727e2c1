#!/bin/sh
# Builds a program for each way to declare, or half declare, that a type of value can overflow. Each
# has to report an overflow, or be refused. It's a script because a refusal stops the build.
set -e
mkdir -p tmp
work=$(mktemp -d tmp/declarations_XXXXXX)
trap 'rm -rf "$work"' EXIT

# Adds the largest cents to themselves in each call, and prints what comes of it. The arguments are
# the members that the type gives besides `zero` and `plus`.
outcome() {
  cat > "$work/main.stet" <<END
import ../../sparse { Entries, Shape, Value }

data $declared { count: $part }

$line is Value {
  zero = Cents { count: $zero }
  fn plus(self, other: Self) -> Self { Cents { count: @count.plus(other.count) } }
$(for member in "$@"; do echo "  $member"; done)
}

fn twice(count: Int) -> Entries<$type> {
  Entries { rows: [0, 0], columns: [0, 0], values: [Cents { count }, Cents { count }] }
}

fn sum(call: Int) -> Int {
  var small = twice(0), huge = twice(Int.max_value())
  shape = Shape { rows: 1, columns: 1 }
  if call == 0 { return sparse.assemble(edit huge, shape).values[0].count }
  if call == 1 { return sparse.assemble_refillable(edit huge, shape).matrix.values[0].count }

  var refillable = sparse.assemble_refillable(edit small, shape)
  if call == 2 { refillable.refill(huge.values) }

  var matrix = refillable.into_matrix()
  if call == 3 { matrix.add_batch(edit huge) }
  matrix.values[0].count
}

fn main() {
  sums = [0, 1, 2, 3].map(call => "{sum(call)}" catch sparse.Overflow(_) { "overflow" })
  Console.print(sums.join(" "))
}
END
  if stet build $flag "$work/main.stet" -o "$work/main" > "$work/log" 2>&1; then
    "$work/main"
  else
    cat "$work/log"
  fi
}

one_part='fn carry(self, other: Self) -> Int { @count.carry(other.count) }'
two_parts='fn carries(self, other: Self) -> [Int; 2] { [0, @count.carry(other.count)] }'
status=0

expect() {
  case $found in
    *"$1"*) ;;
    *) echo "$type with [$says] [$carry] $flag: expected [$1], but got: $found"; status=1 ;;
  esac
}

try_each_declaration() {
  for says in '' 'can_overflow = true'; do
    for carry in '' "$one_part" "$two_parts"; do
      found=$(outcome "$says" "$carry")
      if [ -n "$carry" ]; then
        expect 'overflow overflow overflow overflow'
      elif [ -n "$says" ]; then
        expect 'has to define `carry`'
      else
        # This type's sums are meant to wrap.
        expect '-2 -2 -2 -2'
      fi
    done
  done
}

flag='' type='Cents' declared='Cents' line='Cents' part='Int' zero='0'
try_each_declaration

# Stet checks a generic type only where it's used.
flag='--dev' type='Cents<Int>' declared='Cents<N: Value>' line='Cents<N>' part='N' zero='N.zero'
try_each_declaration
exit $status
