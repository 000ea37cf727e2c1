# sparse
A Stet package that turns unordered row, column and value entries into compressed sparse rows or columns, within the same lists. It adds up duplicates, transposes without a copy, and can refill a pattern with new values.

Add it to a project with `stet add DIR local/sparse`, where DIR is this folder.

```stet
import local/sparse { Entries, Shape }

fn main() {
  var entries = Entries<Int> { rows: [1, 0, 1, 0], columns: [2, 1, 2, 0], values: [5, 7, -5, 3] }
  var matrix = sparse.assemble(edit entries, Shape { rows: 2, columns: 3 })
  Console.print("{matrix.offsets} {matrix.indexes} {matrix.values}")  // [0, 2, 3] [0, 1, 2] [3, 7, 0]

  matrix.remove_zeros()
  matrix.transpose()
  Console.print("{matrix.offsets} {matrix.indexes} {matrix.values}")  // [0, 1, 2, 2] [0, 0] [3, 7]
}
```
Row r is at `offsets[r]..offsets[r + 1]` of `indexes` and `values`, with each of its columns once, in rising order. demo/main.stet shows refilling, and `stet build demo/main.stet -o tmp/demo` builds it.

| Call | What it does |
|-|-|
| `entries.add(row, column, value)`, `entries.reserve(n)` | Collect entries, if you don't have the three lists already. |
| `assemble(edit entries, shape, order = :by_row)` | Makes a Matrix from the entries' own memory, and leaves `entries` empty. |
| `matrix.get(row, column)`, `matrix.position(row, column)` | Return the stored value, or its place in `values`, if there is one. |
| `matrix.each((row, column, value) => …)` | Visits the entries in the order that they're stored. |
| `matrix.remove_zeros()` | Removes the entries that are zero. Nothing else does. |
| `matrix.switch_order(:by_column)` | Stores the same matrix by column, so that `indexes` holds rows. |
| `matrix.transpose()` | Transposes it, and keeps its order. |
| `matrix.transpose_and_switch_order()` | Transposes it in constant time, by reading rows as columns. |
| `matrix.shrink_to_fit()` | Frees the room left by duplicates and zeros. This one does copy. |
| `matrix.into_lists()` | Gives you the offsets, indexes and values to keep. |
| `assemble_refillable(edit entries, shape, order = :by_row)` | Returns a Refillable, which has the `matrix` and its `placement` map. |
| `refillable.refill(values)` | Takes a new value for each original entry, in their original order. |
| `refillable.into_matrix()` | Drops the map, so that the pattern can change again. |

**Values** can be F32, F64, any integer type of up to 64 bits, or your own type that implements `sparse.Value`, as `Complex` does in tests/assemble.tests. An integer sum fails with `Overflow` only if its true total doesn't fit, whatever the partial sums do. Floats round as usual and can reach infinity. Assembly adds them in an unspecified but repeatable order, and a refill in the order given, so the two can round differently.

**Failures** lose nothing. `UnevenLists`, `OutOfRange` and a refill's `WrongValueCount` or `Overflow` change nothing. After assembly's `Overflow`, all of the entries are still there, but sorted.

**Extra memory** is the offsets, and scratch space that's typically a few percent of a large matrix's entries. However many entries there are, it never passes a fixed limit plus a few words for each row and column. A placement map adds 8 bytes for each original entry. A refill briefly takes 2 bits for each of those, and 2 bytes for each stored entry if they came in no particular order. With integers that are large enough to risk overflow, it takes up to 16 bytes for each stored entry.

**Cores.** From 65,536 entries, most of the work is shared among four cores. The results are the same on any number, and `STET_CORES=1` keeps a program to one.

## How it works, and how fast
Each core deals a stripe of the entries, in place, into blocks that are each for one band of neighboring rows (src/stripe.stet). The bands are then finished in order, several at a time (src/sweep.stet). A band's rows are counted and sorted in the cache, any blocks in its stretch are chased out into slots that finished bands have left (src/blocks.stet), and its sums are written there with no gaps. A row of up to 64 entries is sorted by vector comparisons, and a longer one is first split by radix (src/ranks.stet). A transpose takes the same path, works out each entry's row from the old offsets, and needs no sorting.

Entries are chased singly, on one core, if there are few of them, if blocks would take too much memory, or if a band outgrows the scratch space (src/bands.stet). In a refill, each core owns a quarter of the sums (src/scatter.stet).

These are milliseconds for 64 million entries, on four cores of a virtual EPYC, as the median of five runs. Runs differ by 20% or more. To measure your own, run `stet build bench/load.stet -o tmp/load`, and then `tmp/load 100`.

| Matrix | `assemble` | `remove_zeros` | `transpose` | `switch_order` | `assemble_refillable` | Ten refills |
|-|-:|-:|-:|-:|-:|-:|
| A mesh of a million bricks | 142 | 3 | 89 | 76 | 193 | 334 |
| The same, numbered at random | 192 | 3 | 78 | 74 | 255 | 513 |
| A graph of 4 million nodes | 302 | 53 | 199 | 187 | 443 | 1,038 |

These are nanoseconds for each of 20 million F64 entries, as the median of three runs. "Copying" is the usual assembly by two counting sorts into new lists, on one core. They come from `stet build bench/main.stet -o tmp/bench`, and then `tmp/bench 20000000`.

| Matrix | Copying | `assemble` | `transpose` | `assemble_refillable` | `refill` |
|-|-:|-:|-:|-:|-:|
| A mesh of squares | 8.9 | 3.5 | 3.2 | 3.3 | 0.6 |
| Random, 20 to a row | 36 | 4.2 | 3.4 | 4.9 | 1.9 |
| Random, 2 to a row | 59 | 25 | 26 | 36 | 1.8 |
| Random, 500 to a row | 19 | 4.5 | 3.0 | 5.1 | 1.6 |
| One row | 38 | 16 | 8.5 | 31 | 1.8 |
| A few very long rows among short ones | 29 | 11 | 4.8 | 28 | 2.3 |

## What's proved and what's tested
These are proved, for calls that don't panic:
- `assemble` fails with `UnevenLists` or `OutOfRange` exactly when the lists differ in size or an entry is outside the shape, and the entries are then unchanged.
- A refill that fails changes nothing, and one that succeeds changes only the values.
- For each integer type, one wrapped addition and its carry make the true sum (proved.stet). Counting those carries over all of a coordinate's duplicates is only tested.
- Packing a coordinate, into a band's key that has room for its column or into the placement map, loses none of it.
- After `transpose_and_switch_order`, `get(column, row)` returns what `get(row, column)` did.

The compiler also checks that the passes that combine duplicates and remove zeros on one core allocate nothing. On several cores, both use scratch space.

Everything else is only tested. That includes the main promises: that assembly, transposing, switching order, removing zeros and refilling give the right entries in the right order, and report just the sums that overflow. They're compared with a plain version in tests/model.tests, and on real threads in test/cores.stet. test/memory.stet measures real peak memory on 8 million entries. Indexes that the compiler can't prove safe are checked at run time.
