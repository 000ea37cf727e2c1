# sparse
A Stet package that turns unordered row, column and value entries into compressed sparse rows, within the same arrays.
