# sparse
A Stet package that turns unordered row, column and value entries into compressed sparse rows or columns, within the same lists. It adds up duplicates, transposes without a copy, and can refill a pattern with new values.

Add it to a project with `stet add DIR local/sparse`, where DIR is this folder.

```stet
import local/sparse { Entries, Shape }

fn main() {
  var entries = Entries<Int> { rows: [1, 0, 1, 0], columns: [2, 1, 2, 0], values: [5, 7, -5, 3] }
  var matrix = sparse.assemble(edit entries, Shape { rows: 2, columns: 3 })
  Console.print("{matrix.offsets} {matrix.indexes} {matrix.values}")  // [0, 2, 3] [0, 1, 2] [3, 7, 0]

  matrix.remove_zeros()
  matrix.transpose()
  Console.print("{matrix.offsets} {matrix.indexes} {matrix.values}")  // [0, 1, 2, 2] [0, 0] [3, 7]
}
```
Row r is at `offsets[r]..offsets[r + 1]` of `indexes` and `values`, with each of its columns once, in rising order. demo/main.stet shows refilling, and `stet build demo/main.stet -o tmp/demo` builds it.

| Call | What it does |
|-|-|
| `entries.add(row, column, value)`, `entries.reserve(n)` | Collect entries, if you don't have the three lists already. |
| `assemble(edit entries, shape, order = :by_row)` | Makes a Matrix from the entries' own memory, and leaves `entries` empty. |
| `matrix.get(row, column)`, `matrix.position(row, column)` | Return the stored value, or its place in `values`, if there is one. |
| `matrix.each((row, column, value) => …)` | Visits the entries in the order that they're stored. |
| `matrix.remove_zeros()` | Removes the entries that are zero. Nothing else does. |
| `matrix.switch_order(:by_column)` | Stores the same matrix by column, so that `indexes` holds rows. |
| `matrix.transpose()` | Transposes it, and keeps its order. |
| `matrix.transpose_and_switch_order()` | Transposes it in constant time, by reading rows as columns. |
| `matrix.shrink_to_fit()` | Frees the room left by duplicates and zeros. This one does copy. |
| `matrix.into_lists()` | Gives you the offsets, indexes and values to keep. |
| `assemble_refillable(edit entries, shape, order = :by_row)` | Returns a Refillable, which has the `matrix` and its `placement` map. |
| `refillable.refill(values)` | Takes a new value for each original entry, in their original order. |
| `refillable.into_matrix()` | Drops the map, so that the pattern can change again. |

**Values** can be F32, F64, any integer type of up to 64 bits, or your own type that implements `sparse.Value`, as `Complex` does in tests/assemble.tests. An integer sum fails with `Overflow` only if its true total doesn't fit, whatever the partial sums do. Floats round as usual and can reach infinity. Assembly adds them in an unspecified but repeatable order, and a refill in the order given, so the two can round differently.

**Failures** lose nothing. `UnevenLists`, `OutOfRange` and a refill's `WrongValueCount` or `Overflow` change nothing. After assembly's `Overflow`, all of the entries are still there, but sorted.

**Extra memory** is scratch space for at most 131,072 entries (1.5 MB with F64s), the offsets, and a few more words for each row or column at worst. A placement map adds 8 bytes for each original entry. Refilling with integers that are large enough to risk overflow briefly takes up to 16 bytes for each stored entry.

## How it works, and how fast
Entries are chased in place into bands of neighboring rows, 64 chains at a time (src/chase.stet). Each band's rows are then counted and separated while the band is in the cache (src/bands.stet). A row of up to 64 entries is sorted by vector comparisons and a longer one by radix (src/stretch.stet), and one that outgrows the scratch space is chased apart first. A transpose takes the same path, and works out each entry's row from the old offsets.

These are nanoseconds for each of 20 million F64 entries, on one core of a virtual Xeon, as the median of three runs. Runs differ by 20% or more. "Copying" is the usual assembly by two counting sorts into new lists. To measure your own, run `stet build bench/main.stet -o tmp/bench`, and then `tmp/bench 20000000`.

| Matrix | Copying | `assemble` | `transpose` | `assemble_refillable` | `refill` |
|-|-:|-:|-:|-:|-:|
| A mesh of squares | 27 | 19 | 17 | 36 | 3 |
| Random, 20 to a row | 115 | 26 | 24 | 83 | 17 |
| Random, 2 to a row | 188 | 58 | 64 | 115 | 18 |
| Random, 500 to a row | 55 | 29 | 27 | 117 | 16 |
| One row | 106 | 39 | 39 | 172 | 16 |
| A few very long rows among short ones | 80 | 45 | 31 | 171 | 16 |

## What's proved and what's tested
These are proved, for calls that don't panic:
- `assemble` fails with `UnevenLists` or `OutOfRange` exactly when the lists differ in size or an entry is outside the shape, and the entries are then unchanged.
- A refill that fails changes nothing, and one that succeeds changes only the values.
- For each integer type, one wrapped addition and its carry make the true sum (proved.stet). Counting those carries over all of a coordinate's duplicates is only tested.
- Packing a coordinate, into a band's key that has room for its column or into the placement map, loses none of it.
- After `transpose_and_switch_order`, `get(column, row)` returns what `get(row, column)` did.

The compiler also checks that combining duplicates and removing zeros allocate nothing.

Everything else is only tested. That includes the main promises: that assembly, transposing, switching order, removing zeros and refilling give the right entries in the right order, and report just the sums that overflow. They're compared with a plain version in tests/model.tests. test/memory.stet measures real peak memory on 8 million entries. Indexes that the compiler can't prove safe are checked at run time.
