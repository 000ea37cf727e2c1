# sparse
This is a Stet package for programs, such as solvers, that collect a mostly empty matrix as loose entries, each with a row, a column and a value. It turns those into compressed sparse rows or columns, and adds up any that share a coordinate. It works within the entries' own lists, so it doesn't double your peak memory as the usual way does. It can also take entries in batches, transpose without a copy, and refill a pattern with new values.

## Getting started
In your project, run `stet add DIR local/sparse`, where DIR is this folder. Put this in src/main.stet, and run it with `stet run`.

```stet
import local/sparse { Entries, Shape }

fn main() {
  var entries = Entries<Int> { rows: [1, 0, 1, 0], columns: [2, 1, 2, 0], values: [5, 7, -5, 3] }
  var matrix = sparse.assemble(edit entries, Shape { rows: 2, columns: 3 })
  Console.print("{matrix.offsets} {matrix.indexes} {matrix.values}")  // [0, 2, 3] [0, 1, 2] [3, 7, 0]

  matrix.remove_zeros()
  matrix.transpose()
  Console.print("{matrix.offsets} {matrix.indexes} {matrix.values}")  // [0, 1, 2, 2] [0, 0] [3, 7]
}
```
Row r is at `offsets[r]..offsets[r + 1]` of `indexes` and `values`, with each of its columns once, in rising order. The 5 and the -5 cancel, but their entry stays until you ask for zeros to be removed.

Your first `stet build` takes 10 to 30 seconds. Your first `stet prove` or `stet release` takes a little over a minute, since it repeats part of the package's proof for your type of value. Later ones reuse that work. All of the times on this page are from one machine, a virtual Xeon with four cores.

| Call | What it does |
|-|-|
| `entries.add(row, column, value)`, `entries.reserve(n)` | Collect entries, if you don't have the three lists already. |
| `assemble(edit entries, shape, order = :by_row)` | Makes a Matrix from the entries' own memory, and leaves `entries` empty. |
| `matrix.add_batch(edit batch)` | Adds more loose entries to the matrix, within its own lists, and leaves `batch` empty. |
| `matrix.resize(shape)` | Adds or removes empty rows and columns at the end, without moving any entry. |
| `matrix.get(row, column)`, `matrix.position(row, column)` | Return the stored value, or its place in `values`, if there is one. |
| `matrix.each((row, column, value) => …)` | Visits the entries in the order that they're stored. |
| `matrix.remove_zeros()` | Removes the entries that are zero. Nothing else does. |
| `matrix.switch_order(:by_column)` | Stores the same matrix by column, so that `indexes` holds rows. |
| `matrix.transpose()` | Transposes it, and keeps its order. |
| `matrix.transpose_and_switch_order()` | Transposes it in constant time, by reading rows as columns. |
| `matrix.shrink_to_fit()` | Frees the room left by duplicates and zeros. This one does copy. |
| `matrix.into_lists()` | Gives you the offsets, indexes and values to keep. |
| `assemble_refillable(edit entries, shape, order = :by_row)` | Returns a Refillable, which has the `matrix` and its `placement` map. |
| `refillable.refill(values)` | Takes a new value for each original entry, in their original order. |
| `refillable.into_matrix()` | Drops the map, so that the pattern can change again. |

## Assembling
Rows and columns are u32s, so a matrix can have up to 2^32 of each, and any number of entries. Values can be F32, F64, any integer type of up to 64 bits, or [a type of your own](#your-own-type-of-value). Floats round as usual and can reach infinity. Assembly and `add_batch` add them in an order that's repeatable but unspecified, which [can matter for symmetry](#getting-sums-in-the-order-given).

`assemble` can fail in three ways, and none of them loses an entry.
- `UnevenLists` means that the three lists differ in size. It changes nothing.
- `OutOfRange` names the first entry that's outside the shape. It changes nothing.
- `Overflow` names the first coordinate, in the matrix's order, whose true total doesn't fit its integer type. Partial sums don't matter. The entries are all still there, but sorted in the matrix's order.

## Refilling a pattern
If you'll assemble the same coordinates again with new values, call `assemble_refillable` the first time. It keeps a *placement map* of where each entry went, so `refill` has nothing to sort. demo/main.stet shows this, and `stet run demo/main.stet` runs it. The matrix takes no batch, and can't be resized, until you drop the map with `into_matrix`.

If `assemble_refillable` fails, the entries are exactly as you gave them, so you can mend the values and call it again. A refill that fails, with `WrongValueCount` or `Overflow`, changes nothing.

**A map goes by the order that the entries are in when it's made.** An `Overflow` from `assemble` or `add_batch` can reorder them. If you make a map from those entries afterwards, refilling it in the order that you first made them would put values at the wrong coordinates.

These calls need some memory beyond [the usual limit](#memory-and-speed).
- The map takes 8 bytes for each original entry.
- If the values risk overflow, `assemble_refillable` holds a copy of them during the call, which is another 8 bytes for each Int. Integers risk it if all of the positive ones together, or all of the negative ones, wouldn't fit their type, which takes one pass to find out. Floats never do.
- A refill briefly takes 2 bits for each original entry, and 2 bytes for each stored entry if they came in no particular order. With integers that risk overflow, it takes up to 16 bytes for each stored entry.

### Getting sums in the order given
**A symmetric mesh can give a matrix that isn't exactly symmetric,** because the floats on the two sides of the diagonal may be added in different orders. That happens only at some sizes, so a trial at another size can miss it. A refill adds floats in the order given, so it can round differently from assembly. To get every sum in that order, assemble with a map and refill with the same values.

```stet
import local/sparse { Entries, Shape }

fn main() {
  var entries = Entries<F64> { rows: [0, 0, 0], columns: [1, 1, 1], values: [1e30, -1e30, 1.0] }
  values = copy entries.values
  var refillable = sparse.assemble_refillable(edit entries, Shape { rows: 2, columns: 2 })
  refillable.refill(values)
  matrix = refillable.into_matrix()
  Console.print("{matrix.values}")  // [1]
}
```
The matrix is then symmetric if each coordinate and its mirror image were given the same values in the same order, as they are by symmetric elements. This costs the map and a copy of the values, and there's no such way for batches.

## Adding batches and resizing
To avoid holding all of the loose entries at once, start from none and add them a batch at a time. Contact or boundary terms can be added later in the same way. If you don't know the final shape, call `resize` before each batch, as this does for a chain of springs.

```stet
import local/sparse { Entries, Shape }

fn main() {
  var batch = Entries<F64> {}
  var matrix = sparse.assemble(edit batch, Shape { rows: 0, columns: 0 })
  for spring in 0..2 {
    ends = [u32(spring), u32(spring + 1)]
    for row in ends {
      for column in ends { batch.add(row, column, if row == column { 1.0 } else { -1.0 }) }
    }

    matrix.resize(Shape { rows: spring + 2, columns: spring + 2 })
    matrix.add_batch(edit batch)
  }

  Console.print("{matrix.values}")  // [1, -1, -1, 2, -1, -1, 1]
}
```
**`add_batch`** adds each entry to the value at its coordinate, or stores it there if it's new. Zeros stay. The batch is left empty, and keeps its room for the next. The call fails as `assemble` does, and an integer overflows only if the stored value plus all of the batch's entries there doesn't fit. After a failure the matrix is as it was, and the batch has each of its entries, though an `Overflow` may reorder them.

A call takes one to three times as long as assembling the batch would, plus a few passes over the matrix. Even one new entry can move all of the stored ones, so a few large batches are faster than many small ones.

**`resize`** can also remove spare rows and columns, but it never drops an entry. If a stored one would be outside, even a zero, it fails with `OutOfRange` and changes nothing. That names the first in the matrix's order, and its `entry` is the place in `values`. Growing adds an offset for each new row (or column, if the matrix is stored by column), and reads no entries. Making a matrix smaller may take a pass over its indexes, and a second to find the entry that it's refused for. Either may now and then copy the offsets, to make or free their room.

**If each contact adds a row and a column, gather many contacts, resize once and add them in one batch.** Growing is cheap, but every batch pays for its passes over the matrix. On a matrix of 27 million entries, one contact alone took about 40 ms, and 10,000 together took about 70 ms.

## Your own type of value
Implement `sparse.Value`, with a `zero` and a `plus`. Adding `zero` has to change nothing, so a float part's is -0.0, as in the `Complex` of tests/own_types.tests.

To get `Overflow`, have `plus` wrap, and say when it does. A type with one integer part defines `carry`, which is 1 if the sum wraps past the largest value, -1 if it wraps past the smallest, and otherwise 0. Each built-in integer has a `carry` that you can call. A type with several parts, however many, defines `carries`, which returns an array with the carry of every one. **Never add several parts' carries together in `carry`,** since one part's overflow would cancel another's, and the package can't tell.

```stet
data Cents { count: Int }

Cents is sparse.Value {
  zero = Cents { count: 0 }
  fn plus(self, other: Cents) -> Cents { Cents { count: @count +% other.count } }
  fn carry(self, other: Cents) -> Int { @count.carry(other.count) }
}

data Pair { real: Int, imaginary: Int }

Pair is sparse.Value {
  zero = Pair { real: 0, imaginary: 0 }

  fn plus(self, other: Pair) -> Pair {
    Pair { real: @real +% other.real, imaginary: @imaginary +% other.imaginary }
  }

  fn carries(self, other: Pair) -> [Int; 2] {
    [@real.carry(other.real), @imaginary.carry(other.imaginary)]
  }
}

data Block { parts: [i8; 9] }

Block is sparse.Value {
  zero = Block { parts: [0; 9] }

  fn plus(self, other: Block) -> Block {
    var sum = self
    for k in 0..9 { sum.parts[k] +%= other.parts[k] }
    sum
  }

  fn carries(self, other: Block) -> [Int; 9] {
    var counts = [0; 9]
    for k in 0..9 { counts[k] = @parts[k].carry(other.parts[k]) }
    counts
  }
}
```
Assembly, a batch and a refill then fail with `Overflow` exactly when some part's true total doesn't fit, and name the first such coordinate in the matrix's order.
- Defining `carry` or `carries` implies `can_overflow = true`. A type that sets that and defines neither doesn't build, and the message says what's missing. One that has carries and sets it to false builds, but its release is refused.
- A type with none of the three never gives `Overflow`. Its `plus` can use an Int's `+`, but then the call may panic if a partial sum doesn't fit, even though the total would.
- A type that can overflow is always taken to risk it, unless it defines `are_small(values)` to say that no sum of those values can. So `assemble_refillable` copies its values, and for each stored entry, a refill takes the size of a value and 8 bytes for each of its carries.

## Memory and speed
Without a map, a call's extra memory never passes about 128 MB plus 100 bytes for each row that's made (or each column, if the matrix is stored by column), with values of up to 64 bits. That doesn't count a batch itself, or the room for the coordinates that it adds.

Below that limit the memory does grow with the entries, since they're moved in blocks and larger blocks are faster. So a matrix of up to about a million entries can take more extra memory than a copy would. If a matrix's blocks wouldn't fit the limit, its entries are moved singly on one core, which takes almost no memory and can be several times slower.

From 65,536 entries, most of the work is shared among four cores. The results are the same on any number, and `STET_CORES=1` keeps a program to one.

For example, a mesh of a million bricks has 64 million F64 entries, which make a matrix of 335 MB. Assembling them takes about 320 ms, or 470 ms if the nodes are numbered at random. A transpose then takes 140 to 200 ms, and a refill 60 to 110 ms. Runs differ by 20% or more. The whole program peaks at about 1,070 MB, or at 435 MB if it uses 16 batches, which take about three times as long. To measure your own machine, run `stet build bench/load.stet -o tmp/load`, and then `tmp/load 100`.

## What's proved and what's only tested
These are proved of the real code, for every built-in type of value and every size, unless a call panics or runs out of memory. The proofs assume that a parallel loop gives a plain loop's result, as Stet promises.
- **Every Matrix is sound.** Its offsets run from 0 to its size and never fall, and the indexes in each row (or column) rise strictly and are inside the shape.
- **Assembly and batches count each entry once.** The matrix has just the coordinates that were given, and each integer is their true sum, so any split into batches that all succeed gives the same ones. Each float is the sum of its own entries, added once each in some order. A batch keeps the bits of a float that it doesn't touch, and of a lone entry at a new coordinate.
- **A placement map sends each entry to its own coordinate.** A refill adds the values there in the order given, exactly if they're integers, and changes nothing else.
- **A call fails only when it should, and loses nothing.** Each failure names the right entry or coordinate, and leaves your data as this page says. Floats never give `Overflow`.
- **Transposing, switching order and resizing keep every value,** bit for bit, at the right coordinate. Growing and resizing straight back gives the very same matrix. A resized matrix has the coordinates and integers that assembling in that shape gives, though its floats can round differently.
- **`remove_zeros` keeps just the entries that aren't zero,** unchanged. `add` appends just its entry, and `reserve`, `shrink_to_fit`, `into_lists` and `into_matrix` change no data.
- **`get` and `position` find just what's stored.** They and `resize` never panic. That `each` visits every entry once, in order, is proved for a closure that lists them.
- **The plan for extra memory is limited by the dimensions.** It has at most 4 million buffered entries and blocks, plus 4 for each row (or column). The compiler also checks that each loop and recursion ends.

For the `Pair` above, it's also proved that both parts of every sum are exact whenever assembly, a batch or a refill succeeds. For any other type of your own, your release proves that every Matrix is sound, but nothing proves that its carries are right, or that its sums are exact.

These are only tested.
- **A valid call doesn't panic.** About 330 indexes and conversions, and a few counts, are checked on every call, so a bug there would panic and not give a wrong matrix. The tests compare every call with a plain version, and also do so with large inputs on real threads.
- **Real memory keeps to the limit,** which is worked out by hand from the plan's. The most extra memory that the tests reach is about 90 MB. They also check that Stet's runtime grows a matrix without copying it, that resizing copies no entries, and that growing a shape takes no longer for more of them.
- **Floats have the same bits on any number of cores,** which is tried on 1, 2, 3, 4 and 7. Sums in the order given make a symmetric mesh's matrix symmetric.
- **Your own types work as this page says.** That covers `Block`, that a type with several parts overflows only when one doesn't fit, that a half-declared type reports its overflow or doesn't build, and that your release passes.
- **A failure in the closure of `each` stops the visits,** and reaches you.

The claims themselves are at the top of each public function, and in proved.stet. AGENTS.md says how the package works, and where its code and tests are.
