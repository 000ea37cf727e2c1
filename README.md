# sparse
A Stet package that turns unordered row, column and value entries into compressed sparse rows or columns, within the same lists. It adds up duplicates, takes more entries a batch at a time, transposes without a copy, and can refill a pattern with new values.

Add it to a project with `stet add DIR local/sparse`, where DIR is this folder. Your first `stet prove` or `stet release` then repeats part of the package's proof for your type of value, which takes about a minute on four cores. Your first `stet build` is slow too, at 10 to 30 seconds. Later ones reuse that work.

```stet
import local/sparse { Entries, Shape }

fn main() {
  var entries = Entries<Int> { rows: [1, 0, 1, 0], columns: [2, 1, 2, 0], values: [5, 7, -5, 3] }
  var matrix = sparse.assemble(edit entries, Shape { rows: 2, columns: 3 })
  Console.print("{matrix.offsets} {matrix.indexes} {matrix.values}")  // [0, 2, 3] [0, 1, 2] [3, 7, 0]

  matrix.remove_zeros()
  matrix.transpose()
  Console.print("{matrix.offsets} {matrix.indexes} {matrix.values}")  // [0, 1, 2, 2] [0, 0] [3, 7]
}
```
Rows and columns are u32s, so a matrix can have up to 2^32 of each, and any number of entries. Row r is at `offsets[r]..offsets[r + 1]` of `indexes` and `values`, with each of its columns once, in rising order. demo/main.stet shows refilling, and `stet build demo/main.stet -o tmp/demo` builds it.

| Call | What it does |
|-|-|
| `entries.add(row, column, value)`, `entries.reserve(n)` | Collect entries, if you don't have the three lists already. |
| `assemble(edit entries, shape, order = :by_row)` | Makes a Matrix from the entries' own memory, and leaves `entries` empty. |
| `matrix.add_batch(edit batch)` | Adds more loose entries to the matrix, within its own lists, and leaves `batch` empty. |
| `matrix.resize(shape)` | Adds or removes empty rows and columns at the end, without moving any entry. |
| `matrix.get(row, column)`, `matrix.position(row, column)` | Return the stored value, or its place in `values`, if there is one. |
| `matrix.each((row, column, value) => …)` | Visits the entries in the order that they're stored. |
| `matrix.remove_zeros()` | Removes the entries that are zero. Nothing else does. |
| `matrix.switch_order(:by_column)` | Stores the same matrix by column, so that `indexes` holds rows. |
| `matrix.transpose()` | Transposes it, and keeps its order. |
| `matrix.transpose_and_switch_order()` | Transposes it in constant time, by reading rows as columns. |
| `matrix.shrink_to_fit()` | Frees the room left by duplicates and zeros. This one does copy. |
| `matrix.into_lists()` | Gives you the offsets, indexes and values to keep. |
| `assemble_refillable(edit entries, shape, order = :by_row)` | Returns a Refillable, which has the `matrix` and its `placement` map. |
| `refillable.refill(values)` | Takes a new value for each original entry, in their original order. |
| `refillable.into_matrix()` | Drops the map, so that the pattern can change again. |

**Values** can be F32, F64, any integer type of up to 64 bits, or [a type of your own](#your-own-type-of-value). An integer sum fails with `Overflow` only if its true total doesn't fit, whatever the partial sums do. Floats round as usual and can reach infinity. Assembly and `add_batch` add them in an unspecified but repeatable order, and a refill in the order given, so they can round differently.

**A symmetric mesh can give a matrix that isn't exactly symmetric,** because the floats on the two sides of the diagonal may be added in different orders. That happens only at some sizes, so a trial at another size can miss it. To get every sum in the order given, assemble with a map and refill with the same values. The matrix is then symmetric if each coordinate and its mirror image were given the same values in the same order, as they are by symmetric elements. It costs the map and a copy of the values, and batches have no such way.

```stet
values = copy entries.values
var refillable = sparse.assemble_refillable(edit entries, shape)
refillable.refill(values)
var matrix = refillable.into_matrix()
```

**Failures** lose nothing. `UnevenLists`, `OutOfRange` and a refill's `WrongValueCount` or `Overflow` change nothing. Nor does any failure of `assemble_refillable`, so you can mend the values and call it again. After `assemble`'s `Overflow`, all of the entries are still there, but sorted in the matrix's order. After a batch's, the matrix is as it was, and the batch has each of its entries, though perhaps reordered. **A map that's made from those entries afterwards goes by their new order,** so refilling it in the order that you first made them would put values at the wrong coordinates.

**Extra memory** never passes about 128 MB plus 100 bytes for each row that's made (or each column, if it's stored by column), with values of up to 64 bits. Below that limit it does grow with the entries, since larger blocks are faster. A matrix whose blocks wouldn't fit is chased singly on one core, which takes almost no memory and can be several times slower. These are megabytes of real peak memory in `assemble`, with Int values. Each million entries take 16 themselves.

| Millions of entries | 1 | 8 | 32 | 64 | 256 | 512 |
|-|-:|-:|-:|-:|-:|-:|
| Evenly in 3,000 by 3,000 | 3 | 5 | | 27 | 41 | 1 |
| In very uneven rows of 100,000 by 70,000 | | 9 to 18 | | 59 | 71 | |
| In very uneven rows of 100 by 2^32 | | | 12 | | | |
| In rows of 200,000 to 250,000 entries each | 20 | 21 | | | | |

So a matrix of up to about a million entries can take more extra memory than a copy would.

A placement map adds 8 bytes for each original entry. If the values risk overflow, `assemble_refillable` also holds a copy of them during the call, which is another 8 bytes for each Int entry, or 1 for each i8. Integers risk it if all of the positive ones together, or all of the negative ones, wouldn't fit their type, which takes one pass to find out. A type of your own that can overflow is taken to risk it, unless it defines `are_small` to say otherwise. Floats never do.

A refill briefly takes 2 bits for each original entry, and 2 bytes for each stored entry if they came in no particular order. With integers that risk overflow, it takes up to 16 bytes for each stored entry. For a type of your own that can overflow, that's the size of a value, and 8 bytes for each of its carries.

**Cores.** From 65,536 entries, most of the work is shared among four cores. The results are the same on any number, and `STET_CORES=1` keeps a program to one.

## Your own type of value
Implement `sparse.Value`, with a `zero` and a `plus`. Adding `zero` has to change nothing, so a float part's is -0.0, as in tests/own_types.tests' `Complex`. To get `Overflow`, have `plus` wrap, and say when it does. A type with one integer part defines `carry`, which is 1 if the sum wraps past the largest value, -1 if it wraps past the smallest, and otherwise 0. Each built-in integer has a `carry` that you can call. A type with several defines `carries`, which returns an array with the carry of every one.

```stet
data Cents { count: Int }

Cents is sparse.Value {
  zero = Cents { count: 0 }
  fn plus(self, other: Cents) -> Cents { Cents { count: @count +% other.count } }
  fn carry(self, other: Cents) -> Int { @count.carry(other.count) }
}

data Pair { real: Int, imaginary: Int }

Pair is sparse.Value {
  zero = Pair { real: 0, imaginary: 0 }

  fn plus(self, other: Pair) -> Pair {
    Pair { real: @real +% other.real, imaginary: @imaginary +% other.imaginary }
  }

  fn carries(self, other: Pair) -> [Int; 2] {
    [@real.carry(other.real), @imaginary.carry(other.imaginary)]
  }
}

data Block { parts: [i8; 9] }

Block is sparse.Value {
  zero = Block { parts: [0; 9] }

  fn plus(self, other: Block) -> Block {
    var sum = self
    for k in 0..9 { sum.parts[k] +%= other.parts[k] }
    sum
  }

  fn carries(self, other: Block) -> [Int; 9] {
    var counts = [0; 9]
    for k in 0..9 { counts[k] = @parts[k].carry(other.parts[k]) }
    counts
  }
}
```
Assembly, a batch and a refill then fail with `Overflow` exactly when some part's true total doesn't fit, and name the first such coordinate in the matrix's order. The package sets no limit on the number of parts. **Never add several parts' carries together in `carry`,** since one part's overflow would cancel another's, and the package can't tell.

Defining `carry` or `carries` implies `can_overflow = true`. A type that sets that and defines neither doesn't build, and the message says what's missing. One that has carries and sets `can_overflow = false` builds, but its release is refused. A type with none of the three never gives `Overflow`. Its `plus` can use an Int's `+`, but then the call may panic if a partial sum doesn't fit, even though the total would.

## Assembling in batches
To avoid holding all of the loose entries at once, start from none and add them a batch at a time. Contact or boundary terms can be added later in the same way.

```stet
var batch = Entries<F64> {}
var matrix = sparse.assemble(edit batch, Shape { rows: 3, columns: 3 })
for spring in 0..2 {
  ends = [u32(spring), u32(spring + 1)]
  for row in ends {
    for column in ends { batch.add(row, column, if row == column { 1.0 } else { -1.0 }) }
  }

  matrix.add_batch(edit batch)  // The batch is now empty, and keeps its room for the next.
}

Console.print("{matrix.values}")  // [1, -1, -1, 2, -1, -1, 1]
```
An entry at a stored coordinate is added to that value, and any other becomes stored. Zeros stay. An integer overflows only if the stored value plus all of the batch's entries there doesn't fit. A Refillable's matrix takes no batch, and can't be resized, until you call `into_matrix`.

Beyond the batch and the room for new coordinates, a call keeps to the limit on extra memory above. It takes one to three times as long as assembling the batch would, plus a few passes over the matrix. Even one new entry can move all of the stored ones, so a few large batches are faster than many small ones.

These are for a mesh of a million bricks, whose 64 million F64 entries make a matrix of 335 MB. The times leave out making the entries, and are medians of five runs on four cores, about half as fast as those in the next section. The peaks are the whole program's real memory. To measure your own, run `stet build test/mesh.stet -o tmp/mesh`, and then `tmp/mesh`.

| Nodes | At once | Its peak | In 16 batches | Their peak |
|-|-:|-:|-:|-:|
| Numbered in order | 306 ms | 1,066 MB | 958 ms | 435 MB |
| Numbered at random | 405 ms | 1,072 MB | 1,512 ms | 432 MB |

**If you don't know the final shape,** call `resize` before each batch, as this does to add a spring to a new node.

```stet
matrix.resize(Shape { rows: 4, columns: 4 })
batch = Entries { rows: [2, 2, 3, 3], columns: [2, 3, 2, 3], values: [1.0, -1.0, -1.0, 1.0] }
matrix.add_batch(edit batch)
Console.print("{matrix.offsets}")  // [0, 2, 5, 8, 10]
```
It can also remove spare rows and columns, but never drops an entry. If a stored one would be outside, even a zero, it fails with `OutOfRange` and changes nothing. That names the first in the matrix's order, and its `entry` is the place in `values`.

Growing adds an offset for each new row (or column, if it's stored by column), and reads no entries. Making a matrix smaller may take a pass over its indexes, and a second to find the entry that it's refused for. Either may now and then copy the offsets, to make or free their room. With a million rows, growing by one row and column took about 60 ns on average, whether there were 16 or 512 million entries. Resizing back took about 6 and 80 ms. Those come from `stet build test/resize.stet -o tmp/resize`, and then `tmp/resize 512`.

## How fast it is
These are milliseconds for 64 million entries, on four cores of a virtual EPYC, as the median of five runs. Runs differ by 20% or more. To measure your own, run `stet build bench/load.stet -o tmp/load`, and then `tmp/load 100`.

| Matrix | `assemble` | `remove_zeros` | `transpose` | `switch_order` | `assemble_refillable` | Ten refills |
|-|-:|-:|-:|-:|-:|-:|
| A mesh of a million bricks | 142 | 3 | 89 | 76 | 193 | 334 |
| The same, numbered at random | 192 | 3 | 78 | 74 | 255 | 513 |
| A graph of 4 million nodes | 302 | 53 | 199 | 187 | 443 | 1,038 |

These are nanoseconds for each of 20 million F64 entries, as the median of three runs. "Copying" is the usual assembly by two counting sorts into new lists, on one core. They come from `stet build bench/main.stet -o tmp/bench`, and then `tmp/bench 20000000`.

| Matrix | Copying | `assemble` | `transpose` | `assemble_refillable` | `refill` |
|-|-:|-:|-:|-:|-:|
| A mesh of squares | 8.9 | 3.5 | 3.2 | 3.3 | 0.6 |
| Random, 20 to a row | 36 | 4.2 | 3.4 | 4.9 | 1.9 |
| Random, 2 to a row | 59 | 25 | 26 | 36 | 1.8 |
| Random, 500 to a row | 19 | 4.5 | 3.0 | 5.1 | 1.6 |
| One row | 38 | 16 | 8.5 | 31 | 1.8 |
| A few very long rows among short ones | 29 | 11 | 4.8 | 28 | 2.3 |

## What's proved and what's tested
These are proved of the real code, for every built-in type of value and every size, unless a call panics or runs out of memory. A *line* is a row, or a column if the matrix is stored by column.
- **Every Matrix is sound.** Its offsets run from 0 to its size and never fall, and each line's indexes rise strictly and are inside the shape.
- **Assembly counts each entry once,** with or without a map. The matrix has just the coordinates that were given, zeros included, and each integer is their true sum. Each float is the sum of its own entries, added once each in some order.
- **Assembly fails only when it should, and loses nothing.** It gives `UnevenLists` or `OutOfRange` exactly when the lists differ in size or an entry is outside the shape, with those sizes or the first such entry, and the entries are then unchanged. Floats never give `Overflow`. With integers, an `Overflow` names the first sum that doesn't fit. Without a map, it leaves the same entries, sorted.
- **If assembly with a map fails, the entries are exactly as they were given.**
- **A batch goes in whole.** The matrix keeps its shape and order, and gains just the batch's coordinates. Each integer is the true sum of what was stored and the batch's entries. Each float is the sum of those, added once each in some order. A float that the batch doesn't touch keeps its bits, and so does a lone entry at a new coordinate. The batch is left empty.
- **A refused batch loses nothing,** and leaves the matrix exactly as it was. `UnevenLists` and `OutOfRange` are given just as in assembly. Floats never give `Overflow`. With integers, it names the first sum that doesn't fit, and the batch keeps the same entries.
- **Any split into batches gives what assembling at once does,** if every call succeeds: the same coordinates and the same integers.
- **`resize`** gives the matrix the new shape in the same order, keeps every entry at its coordinate, bit for bit, adds none and never panics. It fails exactly when a stored entry would be outside, and then names the first and changes nothing. Growing and resizing straight back always succeeds, and gives the very same matrix.
- **A resized matrix has the coordinates and integers that assembling in that shape gives.** Its floats can round differently, since the shape affects the order in which assembly adds them. The other calls' rules hold for every Matrix, resized or not.
- **`transpose` and `switch_order`** keep every value, bit for bit, at the right coordinate. So does `transpose_and_switch_order`.
- **`remove_zeros`** keeps just the entries that aren't zero, unchanged and in their own lines.
- **A placement map** sends each entry to its own coordinate.
- **A refill** replaces each stored value with the sum of the new values that the map sends there, in the order given, and changes nothing else. With integers, each sum is exact, or else the first that doesn't fit is reported. Otherwise it fails only for the wrong number of values, and reports both numbers. A refill that fails changes nothing.
- **`get` and `position`** find just what's stored, and never panic. `each` visits every stored entry once, in order, which is proved for a closure that lists them.
- **`add`** appends just its entry. `reserve`, `shrink_to_fit`, `into_lists` and `into_matrix` change no data.
- **Extra memory is limited by the number of lines,** but only the plan for it is proved. A call plans for at most 4 million buffered entries and blocks, plus 4 for each line. What it really allocates is only measured.

For the `Pair` above, it's also proved that both parts of every sum are exact whenever assembly, a batch or a refill succeeds. For any other type of your own, your release proves that every Matrix is sound, but not the whole list. Nothing proves that its carries are right, or that its sums are exact.

The proofs assume that a parallel loop gives a plain loop's result, as Stet promises. The claims are at the top of each function in sparse.stet, batches.stet, resizing.stet and refillable.stet. promises.stet defines their terms, and proved.stet has the rest. To read a file without its proofs, run `stet doc FILE --code`.

The compiler also checks that each loop and recursion ends, and that the passes that combine duplicates and remove zeros on one core allocate nothing. On several cores, both use scratch space. Moving rows apart for a batch, and merging a row, allocate nothing either.

These are only tested, or checked at run time:
- **That a valid call doesn't panic.** About 330 indexes and conversions are checked at run time. So are a chase's counts, and that each wave makes progress, on every call. A bug there would panic, and not give a wrong matrix. The tests in tests/ compare every call with a plain version, and test/cores.stet does so on real threads, with large inputs that are odd or drawn at random.
- **That a type with several parts overflows only when one of them doesn't fit,** and all that's said of `Block`. tests/own_types.tests compares each of its nine parts with a plain version.
- **That a half-declared type reports its overflow or doesn't build,** which test/declarations.sh tries.
- **That sums in the order given make a symmetric mesh's matrix symmetric,** which tests/float_order.tests tries.
- **Real memory.** test/memory.stet measures its peak for several shapes and sizes, with and without a map, on success and on `Overflow`, and test/mesh.stet for the mesh in batches. Those also check that a matrix grows without being copied, which is up to Stet's runtime. slow/memory.sh runs the cases that take gigabytes. The limit above is worked out by hand from the plan's, and the most that they reach is about 90 MB.
- **That growing a shape takes no longer for more entries, and that resizing copies none,** which test/resize.stet measures.
- **That floats have the same bits on any number of cores,** which test/float_bits.stet checks on 1, 2, 3, 4 and 7.
- **That your release passes with a value type of your own.** proved.stet tries one whose every member may panic, and slow/importer.sh tries five more from a user's project.
