# Reviews

## 2027-01-09, after the max filter
**No bug was found.**

### What was tried
All of it was through built programs that import the package.
- **About 25,000 random cases, against plain models.** Each compared grids, coarsening, both kinds of lists, reached and spread grids with their refusals, and both filters on plain and turned lists. They had solid, sparse, shuffled, repeated and empty clouds, at zero and at the edges of the range, in several scans. Strides went up to 262,144, offsets to 262,143 and input channels to 1,025, with the most extreme features and weights. They ran on 4 and 7 threads, and some under valgrind, which has no AVX-512. Every answer matched.
- **Edges.** The smallest and largest Int as a coordinate, many bad cells spread over several threads, 2^32 channels on an empty grid, and parts of the ticket's first three cases.
- **Times and memory.** Planes, lattices, all 65,536 scans, one cell 20 million times, and a solid of 8 million cells in order and shuffled. Also pooling by blocks of up to 128 x 128 x 128 and by whole columns, windows of a million offsets, and a cloud made to mislead the sample that sizes the lists. No call took more than 3 s.
- **Importers.** Four new programs were released from scratch, in 91 to 105 s each. One pools inside a parallel loop, and one has `must only panic explicitly`.

Grids near the limit of 2^32 - 1 cells weren't tried, since they don't fit in this machine's memory.

### For the owner to decide
These are documented or deliberate, so they aren't counted as bugs.
1. **Pooling turns nearly every negative result into zero.** An empty cell counts as zero, and a sensor's blocks are hardly ever full. With every feature of a noisy frame at -5, 2 x 2 x 2 pooling gave 0 at 98,446 of 98,547 outputs. If the accelerator skips empty cells, it gives -5 at all of them. This is the open question in NOTES.md, and it matters for any layer that pools negative features.
2. **A max filter on turned lists can lose every negative value.** Pool the cells 0 and 1 in twos, and turn the map. The feature -5 then gives 0 and 0, although no cell is empty, since each fine cell has a pair at just one of the two offsets. README.md's rule says so, and the ticket says that nobody pools on the way up.
3. **Wide windows can be slow.** On one frame, `reached` with `Window.block(Stride(27))` at that stride took 36 s, and `coarsened` took 1 ms for the same 376 cells. The lists for blocks of 32 on a million cells of dust took 18 s. README.md warns of both, and the owner has settled that very wide windows needn't be quick.
4. **A window that's too large for memory stops the program.** `Window.cube(2000)` has an allowed side, and ends with "The program ran out of memory", not with a failure that can be caught. That would only matter if sides came from outside input.
