# Notes

## Open questions
None is open.

The owner has settled that clouds come from our own sensors, that time matters more than the count of probes, that very wide windows needn't be quick, that repeats don't count toward too many cells in a reached or spread grid, and that an empty cell counts as zero in a max filter, on turned lists too.

SPEC.md is a short brief, so these others were decided here.
- **Which coordinates are in range?** From -131,072 to 131,071 on each axis, in scans 0 to 65,535. That fills a 64-bit key, and covers 262 m in cells of 1 mm.
- **Which cells are output cells?** Those of a grid that the caller chooses: the input grid itself, a coarser one, a reached or spread one, or any other. A filter never adds cells.
- **Is a filter flipped?** No. An output cell reads the input at `cell * stride + offset`, as in neural networks.
- **Which way does coarsening round?** Down, so that at a stride of 2, cells -2 and -1 both become -1.
- **How wide are the integers?** Features, weights and maximums have 16 bits, and sums have 64.

## Rules that must always hold
1. At every output cell, my filter gives what it would give on a full grid whose empty cells are zero, whether it sums or takes maximums.
2. An offset's lists have every pair of cells that are that far apart, once, and no other pair. Using symmetry doesn't change that.
3. Cells from different scans are never neighbors, and are never merged.
4. A cell that's out of range is refused. Nothing wraps around from one edge of the grid to the other.
5. Every coarse cell covers a block of the same size, on either side of zero.
6. Every cell that I put in a grid has a row of its own, and no other cell has one.
7. Nothing is lost. Outside a reached grid the full grid's filter gives zero, and outside a spread grid its transposed filter does, whatever the weights and features.
8. Nothing is wasted. Every cell of a reached or spread grid is in at least one pair with the given grid.
9. At every fine cell, my summing filter on turned lists gives what the transposed filter gives on a full grid.
10. No output of my max filter is smaller than an input that the lists pair it with, in the same channel.
11. In my max filter, one channel's features never affect another channel's results.
12. Putting a window's offsets in another order, or repeating some, doesn't change my max filter's result.
13. Shuffling a cloud never changes which cells its reached or spread grid has.
14. Making either grid takes memory in proportion to the given grid, the window and the answer, beyond a fixed allowance, in any order of cells.
15. A refusal's message gives the cell that's really out of range, and the given cell that it came from.

## Other rules
- An offset's pairs aren't sorted by row. Their order depends only on the grids and the window, and not on the number of threads.
- `probes` counts each time that a search wants a block. That includes the times that it finds one without the hash table, and a sample that it takes first to size the lists.
- An offset that's in a window twice gets its lists twice, and its own weights each time.
- A coarse grid's rows are in the order that its cells first come up among the fine grid's rows.
- A reached grid has a cell exactly when `cell * stride + offset` is occupied, in the same scan, for some offset. A spread grid has every `cell * stride + offset` of the given grid's cells, in their scans.
- The rows of both are in the order that their cells first come up, going through the given grid's rows, and for each row through the offsets. An empty grid or window gives an empty grid.
- Both are refused if a cell that belongs is out of range. The refusal has the first such cell in that order, and its `position` is the given grid's row that led to it. If there are too many cells as well, the reason is whichever comes up first.
- Every refusal for the range reads "(X, Y, Z) in scan S is out of range, and comes from given cell N", where N is its `position`.
- Turning a map swaps each offset's two lists, and the input and output sizes. The offsets keep their numbers and the pairs their order. It reports no probes, can't fail, and leaves the original usable.
- A max filter gives zero at an output whose whole window is empty, and at every output if the window has no offsets. Its features have to fit the map even then, and even if there are no outputs.
- Turned lists get no special treatment from a max filter. At each offset an output takes the input that it's paired with, or zero if there's none.
- A mistake in the calling code panics, where bad data fails. That covers a row or an offset number that doesn't exist, a side, stride or dilation outside 1 to 262,144, an offset beyond 262,143 cells (even after dilation), and a channel count outside 1 to 2^32.
