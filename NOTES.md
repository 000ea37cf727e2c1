# Notes

## Open questions
None.

## Rules that must always hold
1. Every entry that I put in is counted once, at its own coordinate, and nothing else appears.
2. Each coordinate is stored once, with columns rising within every row (or rows within every column).
3. An integer sum is exact, or I'm told that it overflowed. A call that fails loses none of my data.
4. An entry that's zero stays until I ask for zeros to be removed.
5. Transposing, or switching order, never loses or alters a value.
6. Refilling gives the matrix that assembling the new values would, apart from how floats round.
7. Without a placement map, the extra memory that I need is bounded by the dimensions, however many entries I have: about 128 MB, plus 100 bytes for each line of the result. It may grow with the entries below that limit, but the limit may not rise.
8. However I split my entries into batches, if every call succeeds I get the matrix that assembling them at once would give, apart from how floats round.
9. A batch goes in whole or not at all, and a refused one loses none of my data.
10. The extra memory that a batch needs is bounded by the dimensions, however large the matrix and the batch are. Beyond the batch and the room for newly stored coordinates, it has rule 7's limit, whether the call succeeds or fails.
11. Once resized, a matrix works in every later call just as one assembled in that shape does, apart from how floats round.
12. If I grow a matrix and then resize it straight back, I have the matrix that I started with, bit for bit.
13. If assembly with a placement map fails, my entries are exactly as I gave them.
14. With a type declared as README.md shows, every integer part of every sum is exact, or I'm told that it overflowed.

## Other rules
- Rows and columns are u32s, so a matrix can have up to 2^32 of each, and any number of entries.
- If several sums overflow, the one that's reported is the first in the matrix's order.
- To keep rule 13, values that might overflow may briefly take more memory. Other integers may cost one more pass over the values, and floats nothing.
- `remove_zeros` also removes zeros that were given as zeros, and -0.0. It keeps a NaN.
- A float with no duplicates keeps its value, even if that's -0.0.
- A value type that defines `carry` or `carries` can overflow, whether or not it says so. One that says so and has neither is refused by every build, and so is one whose zeros carry. One with none of the three never reports an overflow.
- A user's release is refused if their value type's carries can be nonzero and it sets `can_overflow = false`.
- If a value type's own `plus` panics on a partial sum, the call may panic.
- `get` and `position` return none for a coordinate outside the shape.
- A batch overflows only if a stored value plus all of the batch's entries there doesn't fit. The batch then keeps each of its entries, uncombined.
- A batch is checked against the matrix's present shape, and its entries are numbered from its own start.
- A stored float that a batch doesn't touch keeps its bits, and so does a lone entry at a new coordinate.
- Adding a batch never sorts the stored entries again. It costs about what assembling the batch would, plus a few passes over the matrix.
- A matrix that's kept with a placement map takes no batch, and can't be resized, until the map is dropped.
- Resizing adds and removes rows and columns at the end, renumbers nothing, and keeps the matrix's order. New ones are empty.
- Resizing never drops an entry, and there's no call to crop. A resize is refused if any stored entry would be outside, even a zero. It reports the first in the matrix's order, numbered by its place in `values`.
- The time to grow a matrix doesn't depend on how many entries it stores. Making it smaller may take a pass over them. Neither sorts or copies them.
