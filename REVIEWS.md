# Reviews

## 2027-01-09, after the max filter
**No bug was found.**

### What was tried
All of it was through built programs that import the package.
- **About 25,000 random cases, against plain models.** Each compared grids, coarsening, both kinds of lists, reached and spread grids with their refusals, and both filters on plain and turned lists. They had solid, sparse, shuffled, repeated and empty clouds, at zero and at the edges of the range, in several scans. Strides went up to 262,144, offsets to 262,143 and input channels to 1,025, with the most extreme features and weights. They ran on 4 and 7 threads, and some under valgrind, which has no AVX-512. Every answer matched.
- **Edges.** The smallest and largest Int as a coordinate, many bad cells spread over several threads, 2^32 channels on an empty grid, and parts of the ticket's first three cases.
- **Times and memory.** Planes, lattices, all 65,536 scans, one cell 20 million times, and a solid of 8 million cells in order and shuffled. Also pooling by blocks of up to 128 x 128 x 128 and by whole columns, windows of a million offsets, and a cloud made to mislead the sample that sizes the lists. No call took more than 3 s.
- **Importers.** Four new programs were released from scratch, in 91 to 105 s each. One pools inside a parallel loop, and one has `must only panic explicitly`.

Grids near the limit of 2^32 - 1 cells weren't tried, since they don't fit in this machine's memory.

### For the owner to decide
These are documented or deliberate, so they aren't counted as bugs.
1. **Pooling turns nearly every negative result into zero.** An empty cell counts as zero, and a sensor's blocks are hardly ever full. With every feature of a noisy frame at -5, 2 x 2 x 2 pooling gave 0 at 98,446 of 98,547 outputs. If the accelerator skips empty cells, it gives -5 at all of them. This is the open question in NOTES.md, and it matters for any layer that pools negative features.
2. **A max filter on turned lists can lose every negative value.** Pool the cells 0 and 1 in twos, and turn the map. The feature -5 then gives 0 and 0, although no cell is empty, since each fine cell has a pair at just one of the two offsets. README.md's rule says so, and the ticket says that nobody pools on the way up.
3. **Wide windows can be slow.** On one frame, `reached` with `Window.block(Stride(27))` at that stride took 36 s, and `coarsened` took 1 ms for the same 376 cells. The lists for blocks of 32 on a million cells of dust took 18 s. README.md warns of both, and the owner has settled that very wide windows needn't be quick.
4. **A window that's too large for memory stops the program.** `Window.cube(2000)` has an allowed side, and ends with "The program ran out of memory", not with a failure that can be caught. That would only matter if sides came from outside input.

## 2027-01-09, a second review
**One bug was found.** It's about memory, and no call gave a wrong answer.

### The bug: `reached` and `spread` run out of memory on a shuffled cloud
**Input.** A solid cube of 11.4 million cells in a random order, grown by 7 x 7 x 7:

```stet
var cells = List.filled_by(225 * 225 * 225, i => Cell { x: i / 225 / 225, y: i / 225 % 225, z: i % 225 })
var rng = random.new(1)
rng.shuffle(edit cells)
grown = Grid(cells).reached(Window.cube(7))
```

**The right answer** is the cube of side 231, which has 12,326,391 cells. Without the shuffle, the call gives that in 9 s and 1.5 GB. Shuffled clouds are among README.md's own benchmarks, and it doesn't say that they need more memory. The owner has settled that very wide windows needn't be quick, but this window is small, and the call gives no answer at all.

**What it did.** It passed 19 GB after 16 s, and I stopped it there, since the machine has 24 GB. `spread` did the same. Inside `tasks.isolated`, with `STET_MEMORY=16G`, `reached` ended with "the work ran out of memory", while the cube in order still gave its answer.

It happens to the noisy frames of bench/room.stet too, and smaller inputs finish but show the same growth. These are peaks for a whole program that calls `reached`:

| Cloud | Window's side | Cells in the answer | In order | Shuffled |
|-|-:|-:|-:|-:|
| One frame | 15 | 4,399,516 | 0.6 GB | 3.6 GB |
| One frame | 25 | 7,493,775 | 2.1 GB | 16 GB |
| One frame, as in README.md's "60 s and 3.5 GB" | 29 | 8,804,566 | 3.6 GB | stopped at 19 GB |
| 8 frames | 3 | 8,171,333 | 0.3 GB | 0.7 GB |
| 8 frames | 7 | 17,170,245 | 1.0 GB | 4.0 GB |
| 48 frames | 7 | 93,148,626 | 5.2 GB | stopped at 19 GB |
| A cube of side 100 | 15 | 1,481,544 | 1.2 GB | 14 GB |

### What else was tried
I read the code for panics, which the proofs don't rule out, and then tried what the first review hadn't.
- **Other orders and sensors.** Frames sorted by x or by z, 64 frames fused into one scan, a spinning lidar, and a frame grown 20 times over. Dust was grown to 343 million cells.
- **Very large filters.** Both filters on more than 2^32 features, a turned filter with more than 2^31 sums, 512 x 512 channels on a frame, and dilated windows of up to 9 x 9 x 9. The forward sums had the total that the pair count calls for. The maximums and turned sums were only checked to return.
- **A long run.** 1,000 rounds of grids, lists, filters and refusals peaked at 137 MB, where 20 rounds took 110 MB.
- **The hash,** by a copy of its formula, on 20,000 lattices of blocks and scans. The worst took 24 probes a key.
- **Other kinds of importer.** One has constant windows, grids in `Frozen`, tasks and generated tests. Another wraps the package for Python, where sums and maximums matched a plain model from eight threads at once and after a fork. Both were released. `stet prove deps` in an importer, `stet release` of the package itself and the demo all worked.

### For the owner to decide
This isn't counted as a bug, since nothing promises other languages.
1. **A wrapper for Python can't pass on `Refused` or `Mismatch`.** Its release is rejected with "It fails with a type that isn't pub, or that's in a private module". Catching them, and failing with a type of the wrapper's own, works.
