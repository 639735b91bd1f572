# Notes

## Open questions
These are for the owner.
- **Will a cloud ever come from someone who'd craft it to be slow?** It's assumed not, and README.md says what that would cost. A secret seed for the hash would stop it, but then each caller would have to supply one.
- **Does symmetry have to save probes on every cloud?** It's assumed that time matters more. For a 3 x 3 x 3 window, `within` usually makes about half as many probes as `between`, but on some thin clouds it makes more, such as 1.9 million against 1.4 million for 200,000 cells in a cube of side 400. With half the offsets, it more often looks cells up one by one, and it still takes half the time there. The alternative is to choose by the count of probes, and not by speed.
- **Do windows with tens of thousands of offsets have to be quick?** It's assumed not, since SPEC.md asks for small filters. Pooling by such wide blocks would need a search of its own.

SPEC.md is a short brief, so these others were decided here.
- **Which coordinates are in range?** From -131,072 to 131,071 on each axis, in scans 0 to 65,535. That fills a 64-bit key, and covers 262 m in cells of 1 mm.
- **Which cells are output cells?** Those of a grid that the caller chooses: the input grid itself, a coarser one, or any other. A filter never adds cells.
- **Is a filter flipped?** No. An output cell reads the input at `cell * stride + offset`, as in neural networks.
- **Which way does coarsening round?** Down, so that at a stride of 2, cells -2 and -1 both become -1.
- **How wide are the integers?** Features and weights have 16 bits, and sums have 64.

## Rules that must always hold
1. At every output cell, my filter gives what it would give on a full grid whose empty cells are zero.
2. An offset's lists have every pair of cells that are that far apart, once, and no other pair. Using symmetry doesn't change that.
3. Cells from different scans are never neighbors, and are never merged.
4. A cell that's out of range is refused. Nothing wraps around from one edge of the grid to the other.
5. Every coarse cell covers a block of the same size, on either side of zero.
6. Every cell that I put in a grid has a row of its own, and no other cell has one.

## Other rules
- An offset's pairs aren't sorted by row. Their order depends only on the grids and the window, and not on the number of threads.
- `probes` counts each time that a search wants a block. That includes the times that it finds one without the hash table, and a sample that it takes first to size the lists.
- An offset that's in a window twice gets its lists twice, and its own weights each time.
- A coarse grid's rows are in the order that its cells first come up among the fine grid's rows.
- A mistake in the calling code panics, where bad data fails. That covers a row or an offset number that doesn't exist, a side, stride or dilation outside 1 to 262,144, an offset beyond 262,143 cells (even after dilation), and a channel count outside 1 to 2^32.
