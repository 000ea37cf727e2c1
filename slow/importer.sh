#!/bin/sh
# Proves a program that uses the package, as a user's first release does: for its own types, and
# without the proofs that are saved here. Start it in the project's folder, with any types to try.
set -e
package=$PWD
work=$(mktemp -d)
trap 'rm -rf "$work"' EXIT
stet new "$work/user" tool empty
cd "$work/user"
stet add "$package" local/sparse
rm -f src/main.tests

for type in ${*:-F64 Int Cents Pair Complex Money Fraction}; do
  cat > src/main.stet <<END
import local/sparse { Entries, Shape }

pub data Cents { count: Int }
pub data Pair { real: Int, imaginary: Int }
pub data Complex { real: F64, imaginary: F64 }
pub type Usd = Decimal(2)
pub data Money { amount: Usd }
pub type Fraction { top: Int, bottom: Int }

Cents is sparse.Value {
  zero = Cents { count: 0 }
  can_overflow = true
  fn plus(self, other: Cents) -> Cents { Cents { count: @count +% other.count } }
  fn carry(self, other: Cents) -> Int { Int(@count +% other.count < @count) - Int(other.count < 0) }
}

Pair is sparse.Value {
  zero = Pair { real: 0, imaginary: 0 }

  fn plus(self, other: Pair) -> Pair {
    Pair { real: @real +% other.real, imaginary: @imaginary +% other.imaginary }
  }

  fn carries(self, other: Pair) -> [Int; 2] {
    [@real.carry(other.real), @imaginary.carry(other.imaginary)]
  }
}

Complex is sparse.Value {
  zero = Complex { real: -0.0, imaginary: -0.0 }
  fn plus(self, other: Complex) -> Complex {
    Complex { real: @real + other.real, imaginary: @imaginary + other.imaginary }
  }
}

Money is sparse.Value {
  zero = Money { amount: 0 }
  fn plus(self, other: Money) -> Money { Money { amount: @amount + other.amount } }
}

Fraction is Equal {
  fn equals(self, other: Fraction) -> Bool { @top * other.bottom == other.top * @bottom }
}

Fraction is sparse.Value {
  zero = Fraction { top: 0, bottom: 1 }
  fn plus(self, other: Fraction) -> Fraction {
    Fraction { top: @top * other.bottom + other.top * @bottom, bottom: @bottom * other.bottom }
  }
}

fn main() {
  var entries = Entries<$type> {}
  var matrix = sparse.assemble(edit entries, Shape { rows: 2, columns: 3 })
  matrix.resize(Shape { rows: 4, columns: 2 })
  matrix.add_batch(edit entries)
  matrix.transpose()
  matrix.remove_zeros()
  var refillable = sparse.assemble_refillable(edit entries, matrix.shape)
  refillable.refill(matrix.values)
  Console.print("{refillable.matrix.get(0, 0) is none}")
}
END
  echo "With values of type $type:"
  stet prove --fresh --thorough

  if [ "$type" = Cents ] || [ "$type" = Pair ]; then
    echo "If it says that it can't overflow, its sums would wrap unnoticed, so it has to be refused:"
    sed -i -e '/can_overflow/d' -e "/^$type is sparse.Value/a\  can_overflow = false" src/main.stet
    stet prove --thorough 2>&1 | grep 'can_overflow` is false'
  fi
done
