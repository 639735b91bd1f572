# Notes

## Rules that must always hold
1. Every cell that I put in a grid has a row of its own, and no other cell has one.
2. A cell that's out of range is refused, and nothing wraps around from one edge of the grid to the other. The message gives the cell that's really out of range, and the given cell that it came from.
3. Cells from different scans are never neighbors, and are never merged.
4. Every coarse cell covers a block of the same size, on either side of zero.
5. An offset's lists have every pair of cells that are that far apart, once, and no other pair. Using symmetry doesn't change that.
6. At every output cell, my filter gives what it would give on a full grid whose empty cells are zero, whether it sums or takes maximums. So reordering or repeating a window's offsets doesn't change a maximum. On turned lists, my summing filter gives what the transposed filter gives on a full grid.
7. On any lists, turned or not, my max filter takes each channel by itself. No output is smaller than an input that it's paired with in that channel, and no other channel affects it.
8. Reached and spread grids lose nothing and waste nothing. Whatever the weights and features, the full grid's filter gives zero outside a reached grid, and its transposed filter gives zero outside a spread grid. Every cell of either is in at least one pair with the given grid.
9. In any order of a cloud's cells, its reached or spread grid has the same cells, and making it takes memory in proportion to the given grid, the window and the answer, beyond a fixed allowance.

## Other rules
- An offset's pairs aren't sorted by row. Their order depends only on the grids and the window, and not on the number of threads.
- An offset that's in a window twice gets its lists twice, and its own weights each time.
- `probes` counts each time that a search wants a block. That includes the times that it finds one without the hash table, and a sample that it takes first to size the lists.
- Every refusal for the range reads "(X, Y, Z) in scan S is out of range, and comes from given cell N", where N is its `position`.
- If a reached or spread grid would have both too many cells and one that's out of range, the reason for refusing it is whichever comes up first.
- A mistake in the calling code panics, where bad data fails. That covers a row or an offset number that doesn't exist, a side, stride or dilation outside 1 to 262,144, an offset beyond 262,143 cells (even after dilation), and a channel count outside 1 to 2^32.
- Time matters more than the count of probes. But very wide windows needn't be quick, and nor need crafted clouds, since clouds come from the owner's own sensors.
