# Notes

## Open questions
- **How wide is an index?** SPEC.md doesn't say. Rows and columns are u32s, so that an entry with an F64 takes 16 bytes and not 24. A matrix can have up to 2^32 rows and 2^32 columns, and any number of entries.
- **In what order are float duplicates added?** SPEC.md promises exact sums only for integers. Chasing entries singly loses the order they came in, so it's unspecified, though the same input always gives the same bits, on any number of cores.
- **May extra memory grow with the entries, up to a limit that the dimensions set?** SPEC.md says that it "depends only on" them. I took that to mean a limit, which README.md gives, since the tuned speed needs blocks that grow with the entries. If it has to be flat, lower the allowance in src/plan.stet, and large matrices will be chased singly, several times slower.
- **May a small matrix take more than a copy would?** A million entries (16 MB) in four rows take 20 MB more, which is within the limit but doubles their peak. If `scratch` in src/plan.stet grew from 2^16 to 2^18 with the entries, they'd take 1 MB. But in a trial, such matrices of up to 4 million entries then assembled 1.3 to 4.5 times slower, so it doesn't.
- **May a user's first release take 45 seconds longer?** Stet has each importer prove a package's type claims again, and Matrix's rests on nearly every proof here. I took it that the proofs are worth that.
- **May entries be chased in blocks?** SPEC.md says that they're chased into their row's stretch. I took it that they may travel in blocks, and make their last move through scratch space.
- **May `Refillable` gain a private field?** A plan stored there made refills of a randomly numbered mesh about twice as fast in a trial. But a caller's pattern `Refillable { matrix, placement }` would stop compiling, so there's none.

## Rules that must always hold
1. Every entry that I put in is counted once, at its own coordinate, and nothing else appears.
2. Each coordinate is stored once, with columns rising within every row (or rows within every column).
3. An integer sum is exact, or I'm told that it overflowed. A call that fails loses none of my data.
4. An entry that's zero stays until I ask for zeros to be removed.
5. Transposing, or switching order, never loses or alters a value.
6. Refilling gives the matrix that assembling the new values would, apart from how floats round.
7. Without a placement map, the extra memory that I need is bounded by the dimensions, however many entries I have: about 128 MB, plus 100 bytes for each line of the result.

## Other rules
- If several sums overflow, the one that's reported is the first in the matrix's order.
- `remove_zeros` also removes zeros that were given as zeros, and -0.0. It keeps a NaN.
- A float with no duplicates keeps its value, even if that's -0.0.
- A user's release is refused if their value type's `carry` can be nonzero and it doesn't set `can_overflow`.
- `get` and `position` return none for a coordinate outside the shape.
