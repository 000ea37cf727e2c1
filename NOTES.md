# Notes

## Open questions
None.

## Rules that must always hold
1. Every entry that I put in is counted once, at its own coordinate, and nothing else appears.
2. Each coordinate is stored once, with columns rising within every row (or rows within every column).
3. An integer sum is exact, or I'm told that it overflowed. So is every integer part of a type that's declared as README.md shows.
4. A call that fails loses none of my data. A batch goes in whole or not at all, and if assembly with a placement map fails, my entries are exactly as I gave them.
5. An entry that's zero stays until I ask for zeros to be removed.
6. Transposing, or switching order, never loses or alters a value.
7. Apart from how floats round, I get the matrix that assembling at once would give, whether I refill it with new values or split my entries into any batches that all succeed. A resized matrix likewise works in every later call as one assembled in that shape does.
8. If I grow a matrix and then resize it straight back, I have the matrix that I started with, bit for bit.
9. Without a placement map, the extra memory that a call needs is bounded by the dimensions, however many entries I have, and whether it succeeds or fails: about 128 MB, plus 100 bytes for each line of the result. A batch itself, and the room for the coordinates that it adds, aren't counted. The memory may grow with the entries below that limit, but the limit may not rise.

## Other rules
- `remove_zeros` also removes zeros that were given as zeros, and -0.0. It keeps a NaN.
- In assembly, a float with no duplicates keeps its value, even if that's -0.0.
- Every build refuses a value type that reports a carry for zero plus zero.
- `get` and `position` return none for a coordinate outside the shape.
- A batch is checked against the matrix's present shape, and its entries are numbered from its own start.
- Neither adding a batch nor resizing sorts the stored entries again.
