# Reviews

## 2027-01-08, at 0de2dd0
**No bug found.**

### What I tried
- About 21,500 random runs of assembling and refilling, followed by ten batches, resizes, transposes, switches of order or removals of zeros, with each result checked against a checksum of its entries. They used Int, i8, F64 and a record of my own, both orders, lines up to 2^32 long, and many ties. 80 had millions of entries. None gave a wrong answer, panicked or was slow.
- The time and real peak memory of 36 mixes of shape and spread, each starting from 40 million entries, and of growing matrices whose lists had been pushed, reserved, copied or shrunk. All kept well inside README.md's limit, and no growth copied the entries.
- 2.2 billion u8 entries, which is past 2^31, built by resizing before each batch. A refused resize, a transpose (88 s) and `remove_zeros` were all right.
- An importer's release with F64, F32, u8 and seven types of my own, among them an empty record, a variant, a ranged number and one of 32 KB. All ran and were released. So was a closure for `each` that can panic, despite that call's `claim never panics`.
- README.md's examples of batches and resizing, which print what they say, and resizing a Refillable's matrix, which doesn't compile.

I didn't try 2^32 lines or entries, which take over 32 GB.

### Gaps for the owner to decide
All of these are about a value type of the user's own, whose sums README.md says aren't proved.
1. **A type with two integer parts can wrap unnoticed, even in a release.** Take `Pair { a: Int, b: Int }`, with a wrapping `plus`, `can_overflow = true`, and a `carry` that adds the two parts' carries. Assembling (max, 0), (max, 0), (0, min) and (0, min) at one coordinate succeeds with (-2, 0), though neither part fits. A sum has just one count of carries, so they cancel. Should complex integers and the like be able to get `Overflow`?
2. **Leaving out `can_overflow` isn't caught by `stet build`.** With slow/importer.sh's `Cents`, less that line, the built program assembles max + max as -2. `stet release` refuses it, as NOTES.md says.
3. **A `plus` that uses an Int's `+` panics on a total that fits,** such as max, 1 and -1 at one coordinate.

## 2027-01-08, at 767a55b
**No bug found.** I looked where the review above didn't, from a project that imports the package.

### What I tried
- 6,600 inputs built from known totals, of up to a million entries, in all eight integer types. Many totals were at the type's limits, with partial sums that wrap, and about 590 inputs had a sum that's one too large. Each was assembled, added as a batch and refilled. Every entry and every `Overflow`'s coordinate was right.
- Those were shared among plain, `--dev`, `--min`, `--no-avx512`, JavaScript and Wasm builds, and calls from inside the caller's own parallel loop. A library with values of 4.6 KB was also right when three Python threads called it at once.
- Four programs competing for the cores, and four threads on one CPU. No call took more than about four times as long.
- Memory: batches under `tasks.isolated` and `STET_MEMORY`, 1,500 rounds in one process, and a refill, `into_matrix`, `shrink_to_fit` and `into_lists`. I saw no leak or hidden copy. Inputs of up to 900 million entries, made to fill the block tables and the scratch space together, took at most 85 MB extra.
- Transposing to just over 2^31 rows and back (17 GB, 29 s), and subnormal floats, -0.0, infinity and a NaN's payload through assembly, a refill, a transpose and `remove_zeros`. All were right.
- Thirteen ways for an importer to forge or alter a Matrix, or leave a map stale. None compiles.

I couldn't try ARM, since this toolchain has no runtime for it. Node's own WASI layer crashed on the Wasm build, and I didn't find out why. The same file and inputs passed under a small stand-in for that layer.

### Gaps for the owner to decide
README.md allows each of these, but they could hurt a user.
1. **Retrying `assemble_refillable` after an `Overflow` gives a map for another order.** Take the i8 entries (1, 1, 100), (1, 1, 100) and (0, 0, 1), in 2 by 2. The call fails and leaves them sorted. Set their values to 0, call it again, and refill with [10, 20, 3], in the order that the entries were first given. The values are [10, 23], with no warning, where that caller expects [3, 30]. Should this call give the entries back in their order, or README.md warn about it?
2. **Floats are added out of order at some sizes only, so a user's small and large tests can both miss it.** Give each diagonal coordinate of an n by n matrix 1e30, then each -1e30, and then each 1.0. Every sum is 1 for n = 10,000 and 30,000, but for 20,000, 3,616 of them are 0. Likewise a mesh of 8 by 8 by 8 bricks, each exactly symmetric, gave a matrix with one pair of entries that differ across the diagonal, which a solver's exact test of symmetry would refuse. Meshes with 5, 11 and 30 to a side had none. A refill put both right. Should README.md mention symmetry?
3. **A batch for each contact is slow, though `resize` isn't.** With a million rows and 27 million entries, growing by a row and a column and adding two entries took 27 ms each time. At that rate, 10,000 contacts take four and a half minutes. README.md advises large batches, but the ticket's "each contact adds a row and a column" invites this use.
