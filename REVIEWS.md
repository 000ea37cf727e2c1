# Reviews

## 2027-01-08, at 0de2dd0
**No bug found.**

### What I tried
- About 21,500 random runs of assembling and refilling, followed by ten batches, resizes, transposes, switches of order or removals of zeros, with each result checked against a checksum of its entries. They used Int, i8, F64 and a record of my own, both orders, lines up to 2^32 long, and many ties. 80 had millions of entries. None gave a wrong answer, panicked or was slow.
- The time and real peak memory of 36 mixes of shape and spread, each starting from 40 million entries, and of growing matrices whose lists had been pushed, reserved, copied or shrunk. All kept well inside README.md's limit, and no growth copied the entries.
- 2.2 billion u8 entries, which is past 2^31, built by resizing before each batch. A refused resize, a transpose (88 s) and `remove_zeros` were all right.
- An importer's release with F64, F32, u8 and seven types of my own, among them an empty record, a variant, a ranged number and one of 32 KB. All ran and were released. So was a closure for `each` that can panic, despite that call's `claim never panics`.
- README.md's examples of batches and resizing, which print what they say, and resizing a Refillable's matrix, which doesn't compile.

I didn't try 2^32 lines or entries, which take over 32 GB.

### Gaps for the owner to decide
All of these are about a value type of the user's own, whose sums README.md says aren't proved.
1. **A type with two integer parts can wrap unnoticed, even in a release.** Take `Pair { a: Int, b: Int }`, with a wrapping `plus`, `can_overflow = true`, and a `carry` that adds the two parts' carries. Assembling (max, 0), (max, 0), (0, min) and (0, min) at one coordinate succeeds with (-2, 0), though neither part fits. A sum has just one count of carries, so they cancel. Should complex integers and the like be able to get `Overflow`?
2. **Leaving out `can_overflow` isn't caught by `stet build`.** With slow/importer.sh's `Cents`, less that line, the built program assembles max + max as -2. `stet release` refuses it, as NOTES.md says.
3. **A `plus` that uses an Int's `+` panics on a total that fits,** such as max, 1 and -1 at one coordinate.
