# voxels
This Stet package lets you run small filters over a sparse point cloud, such as a depth sensor's frame, without spending any arithmetic on empty space. You give it the occupied cells of a 3D grid, and for each position in a filter it lists which cell feeds which. It also builds coarser and finer grids, and applies integer filters by those lists, so that you have exact results to check an accelerator against.

It's proved that the lists have just the right pairs of cells, and that the filters give what they would on a full grid with zeros in its empty cells. That a call returns at all, and how much memory it takes, are only tested. The last three sections have the details.

## The words that it uses
- A **cell** has whole coordinates x, y and z, and belongs to a **scan**, which is the number of one frame or cloud. One grid can hold many scans, and cells of different scans are never neighbors.
- A **grid** is a set of occupied cells. It numbers them from 0, and a cell's number is its **row**.
- **Features** are your values for the cells, which you keep in a list in the order of their rows. A cell has one feature for each **channel**.
- A **window** is a filter's shape, as a list of **offsets**. At each offset, an output cell reads the input cell at `output * stride + offset`, so a filter isn't flipped, just as in a neural network. The **stride** is 1, unless the outputs are on a coarser grid.
- A **neighbor map** has two lists for each offset. The **gather** list has the input rows to read, and the **scatter** list has the output rows that they feed, in the same order.

You choose which grid has the output cells. It can be the input grid itself or any other, and a filter never adds cells to it.

## A first program
These commands make a program that can import the package.

```sh
stet new example tool empty
cd example
stet add PATH_TO_THIS_FOLDER local/voxels
```

Put this in its src/main.stet, and run it with `stet run src/main.stet`. It makes a grid, lists its neighbors and applies a filter, and it prints the three lines that its comments show.

```stet
import local/voxels { Cell, Filter, Grid, NeighborMap, Stride, Window }

fn main() {
  // These get rows 0, 1 and 2. The last is in another scan, so it's nobody's neighbor.
  grid = Grid([
    Cell { x: -1, y: 0, z: 0 },
    Cell { x: 0, y: 0, z: 0 },
    Cell { scan: 1, x: 1, y: 0, z: 0 },
  ])

  // Offset number 0 of this window is (-1, 0, 0), and at that offset row 0 feeds row 1.
  map = NeighborMap.within(grid, Window.box(3, 1, 1))
  Console.print("{map.gather(0)} feeds {map.scatter(0)}")  // [0] feeds [1]

  filter = Filter { weights: [100, 10, 1] }
  Console.print("{filter.apply(map, [1, 2, 3])}")  // [12, 120, 30]

  // The same filter with a stride of 2, onto a coarser grid whose cells are at x = -1, 0 and 0.
  coarse = grid.coarsened(Stride(2))
  down = NeighborMap.between(grid, coarse, Window.box(3, 1, 1), Stride(2))
  Console.print("{filter.apply(down, [1, 2, 3])}")  // [1, 120, 3]
}
```

Your first `stet release` takes over a minute, since it proves the package's claims that your calls rely on. Commit the proofs/found/ that it writes.

For a larger example, demo/main.stet takes a depth sensor's frame through four grids. Build and run it in this folder with `stet build demo/main.stet -o tmp/demo && tmp/demo`.

## Going down and back up
A coarsened grid can lack outputs that a strided filter would give on a full grid. A **reached** grid has them all, since it has every cell whose window reads an occupied one. A **turned** map has its gather and scatter lists swapped, so it leads back up from the outputs to the inputs. A **spread** grid has every cell that the way back up adds to.

```stet
import local/voxels { Cell, Filter, Grid, NeighborMap, Stride, Window }

fn main() {
  fine = Grid([-3, 0, 5].map(x => Cell { x, y: 0, z: 0 }))
  (window, stride) = (Window.box(3, 1, 1), Stride(2))
  filter = Filter { weights: [100, 10, 1] }

  // Down to every cell that reads something. Coarsening would only give -2, 0 and 2.
  coarse = fine.reached(window, stride)
  down = NeighborMap.between(fine, coarse, window, stride)
  Console.print("{coarse.cells().map(cell => cell.x)}")  // [-1, -2, 0, 3, 2]
  Console.print("{filter.apply(down, [1, 2, 3])}")  // [100, 1, 20, 300, 3]

  // Back up to the cells that we came from, with one feature for each coarse cell.
  features: List<i16> = [1, 2, 3, 4, 5]
  Console.print("{filter.apply(down.turned(), features)}")  // [102, 30, 405]

  // Or up to every cell that the coarse ones add to.
  spread = coarse.spread(window, stride)
  up = NeighborMap.between(spread, coarse, window, stride).turned()
  Console.print("{spread.cells().map(cell => cell.x)}")  // [-3, -2, -1, -5, -4, 0, 1, 5, 6, 7, 3, 4]
  Console.print("{filter.apply(up, features)}")  // [102, 10, 301, 200, 20, 30, 3, 405, 40, 4, 500, 50]
}
```

## Pooling
A `MaxFilter` gives each channel's largest value in an output cell's window. It has no weights, and takes its window and stride from the map. Its results have 16 bits, so they can go straight into the next filter.

```stet
import local/voxels { Cell, Filter, Grid, MaxFilter, NeighborMap, Stride, Window }

fn main() {
  // Pool 2 x 2 x 2 blocks, onto coarse cells at x = -1 and 0. Each cell has two channels.
  fine = Grid([-2, -1, 0, 1].map(x => Cell { x, y: 0, z: 0 }))
  coarse = fine.coarsened(Stride(2))
  down = NeighborMap.between(fine, coarse, Window.block(Stride(2)), Stride(2))
  pooled = MaxFilter { channels: 2 }.apply(down, [5, 20, 7, 10, 9, -4, 3, -6])

  // The last is 0 and not -4, since six of that block's eight cells are empty.
  Console.print("{pooled}")  // [7, 20, 9, 0]

  mix = Filter { input_channels: 2, weights: [100, 1] }
  Console.print("{mix.apply(NeighborMap.within(coarse, Window.cube(1)), pooled)}")  // [720, 900]
}
```

- **An empty cell counts as zero,** as it does on a full grid. So a result is only negative if every cell of its window is occupied. A window with no offsets gives zeros.
- **Turned lists follow the same rule.** At each offset, an output takes the input that it's paired with, or zero if there's none, and gives the largest of those.

## The calls
| Call | What it does |
|-|-|
| `Grid(cells)` | Gives each cell a row, in the order of the list. Repeats are merged. It fails with `Refused` if a cell is out of range. |
| `grid.size()`, `cell(row)`, `cells()`, `row_of(cell)` | Go from rows to cells and back. Use `row_of` to find where each point's features belong. |
| `grid.coarsened(stride)`, `cell.coarsened(stride)` | Divide coordinates by the stride, rounding down. It's `Stride(2)`, or `Stride { x: 2, y: 2, z: 1 }`. |
| `grid.reached(window, stride)` | Makes the grid of every cell for which some `cell * stride + offset` is occupied. The stride is 1 by default, which grows the cloud. |
| `grid.spread(window, stride)` | Makes the grid of every `cell * stride + offset`, for this grid's cells. |
| `Window.cube(3)`, `Window.box(3, 3, 1)` | Make a box of offsets, with z varying fastest. A side of 3 runs from -1 to 1, and one of 2 from 0 to 1. |
| `Window.block(stride)` | Makes the window of the cells under one coarse cell, for pooling. |
| `window.dilated(2)`, `Window { offsets }` | Spread a window out, or give it any shape. |
| `NeighborMap.within(grid, window)` | Lists the pairs within one grid. Opposite offsets share one search and one pair of lists. |
| `NeighborMap.between(inputs, outputs, window, stride)` | Lists the pairs between any two grids. An output reads the input at `output * stride + offset`. |
| `map.gather(k)`, `map.scatter(k)` | Return the input rows and the matching output rows for `window.offsets[k]`, as u32s. No row is in a list twice. |
| `map.offset_count()`, `pair_count()`, `probes` | Count the offsets, the pairs in all of the lists, and the times that the search looked for a block of cells. |
| `map.turned()` | Swaps each offset's lists, and the input and output sizes, with no search, and can't fail. A summing filter on it is the transposed filter, whose input channels are the coarse cells'. The original stays usable, since the lists are copied unless this is the last use of a map that you own. |
| `Filter { input_channels, output_channels, weights }` | Holds i16 weights by offset, then input channel, then output channel. |
| `filter.apply(map, features)` | Takes i16 features by row and then channel, and returns exact 64-bit sums. It fails with `Mismatch` if there are too many or too few features or weights. |
| `MaxFilter { channels }.apply(map, features)` | Takes i16 features by row and then channel, and returns i16 maximums in the same way. There can be 1 to 2^32 channels, and there's one by default. It fails with `Mismatch` if there are too many or too few features. |

Coordinates run from -131,072 to 131,071, and scans from 0 to 65,535. That fills a 64-bit key, and covers 262 m in cells of 1 mm. A grid is made from at most 2^32 - 1 cells.

The rows of a reached or spread grid are in the order that their cells first come up, by the given grid's rows and then by offset. If one of those cells is out of range, the call fails with `Refused`, which has the first such cell, and as its `position` the row that led to it. Only different cells count toward the limit. An empty grid or window gives an empty grid.

A window keeps every offset in memory, so `Window.cube(2000)` ends the program with "The program ran out of memory", and not with a failure, although its side is allowed. If a side comes from outside input, limit it first.

A wrapper for another language is rejected at release if it passes on `Refused` or `Mismatch`. It has to catch them, and fail with a type of its own.

## How it works
voxels.stet names all that's public, and cells.stet and windows.stet define cells, strides and windows. The code has four words of its own.
- A **block** is a cube of 16 x 16 x 16 cells. The flat hash table has one 64-bit key for each occupied block, so one probe can find many cells.
- A **slab** is 4 x 1 x 16 of a block's cells, so a block has 64 of them. A slab's 64-bit mask says which of its cells are occupied, and empty slabs aren't stored.
- A **segment** is a stretch of a long list of cells, which one thread goes through by itself.
- A **survey** is what that thread finds: the segment's cells without their repeats, its blocks, and the masks of their slabs.

Each job has its own files.
- **Storing a grid.** grid.stet defines a grid, and goes between cells and rows. keys.stet packs a cell into its block's key and its place in that block, table.stet is the hash table, and flags.stet counts a mask's bits.
- **Making or coarsening a grid.** segments.stet surveys each segment, and keeps each cell in 32 bits, as spots.stet lays them out. merging.stet then merges the surveys, and gives each cell its row.
- **Making reached and spread grids.** growth.stet has the two calls. A step tries one offset on one row, and steps.stet says which cell it leads to. rounds.stet surveys a few hundred thousand steps as one segment, and 32 segments at a time. sieve.stet drops most of the cells that earlier segments had, and what's left is merged in the same way. Only a call of 2^32 steps or more goes through counting.stet, which first makes sure that its cells will fit in a grid.
- **Making lists.** neighbors.stet has the map, and searches just one of each two opposite offsets within a grid. clusters.stet shares the offsets among threads, and search.stet goes through the blocks, which families.stet groups by the coarse block that covers them. phases.stet picks out the inputs that an offset can read at a stride. tiles.stet lays out the cells in and around a block as a small full grid, from which eight cells at a time read their neighbors, with the help of vectors.stet. Where a block has too few cells for that, lookups.stet looks up each one.
- **Summing filters.** filters.stet gives each thread a band of output rows, and bands.stet finds that band's pairs. matrices.stet works out the sums with 16-bit dot products, once modulo 2^32 and once roughly, and the two together give the exact sum. If no feature times a weight can pass 2^22, as with 8-bit weights, the rough one isn't needed.
- **Max filters.** pooling.stet uses the same bands, and counts each row's pairs. A row with fewer pairs than offsets has an empty cell, so it's raised to zero.
- **Proofs.** proved.stet has the rules that take more than one call, and repeats.stet has words for claims about lists. proofs/ has the reasoning, and a file there that shares its name with a source file is about that file.

`row_of` is quickest when points are looked up in the order that the grid was made from. It only reads, so you can call it from a parallel loop.

## Speed
These times are for four cores of an AMD EPYC, with AVX-512.

bench/recording.stet takes 128 noisy 640 x 480 depth frames, of about 200,000 cells each, through four levels of grids. Half go one to a grid and half eight to a grid, and one grid in eight is also put through filters of up to 64 channels. That takes 1.2 s, and about 540 MB at its peak, most of which is the lists and a filter's sums.

| Step | Time for all 128 frames |
|-|-:|
| Building the grids | 100 ms |
| `row_of` for every point, on one thread | 230 ms |
| Coarsening three times | 65 ms |
| 3 x 3 x 3 lists within each level | 305 ms |
| 3 x 3 x 3 lists at stride 2 | 160 ms |
| Reading all of the lists, on one thread | 140 ms |
| Filters | 235 ms |

bench/main.stet times other kinds of cloud. The plain Map uses one core.

| Cloud | Cells | Grid | 3 x 3 x 3 lists | The same by a plain Map | Lists at stride 2 |
|-|-:|-:|-:|-:|-:|
| One 640 x 480 depth frame, with no noise | 113,810 | 0.6 ms | 0.7 ms | 40 ms | 0.3 ms |
| 16 of those | 1,820,960 | 7 ms | 11 ms | 2,076 ms | 6 ms |
| 4 of those, shuffled | 455,240 | 9 ms | 2.5 ms | 370 ms | 1.5 ms |
| Random dust, the worst case for blocks | 999,527 | 84 ms | 46 ms | 662 ms | 72 ms |

bench/growth.stet grows eight noisy frames by 3 x 3 x 3, from 1.7 million cells to 8.2 million. `reached` or `spread` takes 0.1 s and 200 MB, where listing every cell for `Grid(cells)` takes 0.3 s or more and 1.9 GB.

bench/pooling.stet takes maximums on those eight frames. With 16 channels, 2 x 2 x 2 blocks take 8 ms, and a 3 x 3 x 3 window within the grid takes 25 ms. With 64 channels they take 15 ms and 55 ms.

Some calls give the right answer, but slowly:
- **A cloud that was crafted to collide.** The hash has no secret seed, so the time grows with the square of the number of cells. A grid of 200,000 such cells takes 26 s, where dust takes 20 ms. Limit the size of a cloud that comes from a stranger.
- **A wide window on thin dust,** since each coarse block goes through all of the offsets. For a million cells, the lists for `Window.block` take 0.25 s at a stride of 8, and 14 s at 32. Pool in several smaller steps.
- **A reached or spread grid with a wide window,** since every offset is tried on every row. One frame takes 1.2 s at 15 x 15 x 15. If rows times offsets comes to 2^32 or more, one thread first counts the cells, and the call takes about a minute for each 2^32. One frame at 29 x 29 x 29 takes 60 s and 0.4 GB.
- **A few outputs with a stride.** Unless the stride is 1, `between` goes through all of the inputs, however few outputs there are. That's 50 ms for a million cells of dust and a 3 x 3 x 3 window.

## Memory for reached and spread grids
The memory that these two calls take grows with the given grid, the window and the answer, and not with rows times offsets, whatever order the cells are in. On four cores, allow 100 bytes for each cell of either grid, 1 KB for each block of 16 x 16 x 16 that the answer has cells in, and 1.5 GB for the work in hand. That last part is usually under 300 MB, and is only needed in full when each cell of the answer has a block to itself. Each further core can then add 200 MB.

These are peaks for a whole program that calls `reached` at a stride of 1, including its list of cells.

| Cloud | Window's side | Cells in the answer | In order | Shuffled |
|-|-:|-:|-:|-:|
| One noisy frame | 15 | 4,399,516 | 0.2 GB | 0.2 GB |
| One noisy frame | 29 | 8,804,566 | 0.4 GB | 0.3 GB |
| Eight noisy frames | 3 | 8,171,333 | 0.2 GB | 0.5 GB |
| Eight noisy frames | 7 | 17,170,245 | 0.7 GB | 0.8 GB |
| A solid cube of side 100 | 11 | 1,331,000 | 0.1 GB | 0.2 GB |
| A solid cube of side 225 | 7 | 12,326,391 | 0.7 GB | 1.0 GB |

## What's proved
These hold for every call that returns, on any input, and they're about the tuned code that you call. A "full grid" has zeros in its empty cells. The claims are on the public functions and in proved.stet, and proofs/ has the reasoning.
- **Grids.** A grid's rows are the given cells, each once, in the order that they first come up. `size`, `cell`, `cells` and `row_of` all agree with that, so no other cell has a row.
- **Coarsening.** At any stride, a cell goes to the coarse cell whose block covers it, in the same scan, on either side of zero. A coarse grid has just those cells, each once, in the order that they first come up.
- **Reached and spread grids.** A reached grid has just the outputs that read one of the given cells, and a spread grid has just the inputs that the given cells read. Each is there once, in the order that they first come up. If a cloud and a shuffled copy of it both give a grid, the two have the same cells.
- **Refusals.** Making a grid fails exactly when one of its cells would be out of range, or there are too many. `Grid(cells)` counts repeats toward that limit, and `reached` and `spread` don't. The reason that you get is true. If it's the range, you get the first cell that's outside it, and the position or row that it came from.
- **Nothing is lost or wasted.** On a full grid, a summing filter gives zero everywhere outside the reached grid, and its transpose gives zero everywhere outside the spread grid. Every cell of either grid is in at least one pair with the given grid.
- **Windows.** `cube`, `box` and `block` have each offset of their box once, with z varying fastest and x slowest. `dilated` multiplies each offset by its factor, and keeps their order.
- **Lists.** For both `within` and `between`, an offset's lists pair each output with the input at `output * stride + offset` in the same scan, if there is one. They have each such pair once, and no other. So scans never mix, nothing wraps around an edge, and no row is in a list twice. `pair_count` is the number of pairs.
- **Summing filters.** On a map from `within` or `between`, every sum is exactly what the same filter gives on a full grid.
- **Turned lists.** Turning swaps each offset's two lists and the two sizes, keeps the pairs in their order, and reports no probes. If you turn a map from `within` or `between`, every sum on it is exactly what the transposed filter gives on a full grid.
- **Max filters.** On a map from `within` or `between`, every result is exactly what the same filter gives on a full grid. Putting the window's offsets in another order, or repeating some, doesn't change it.
- **Max filters on any map, turned or not.** At each offset, an output reads the input that it's paired with, or zero if there's none. Its result is the largest of those, or zero if there are no offsets. So it's never smaller than an input that it's paired with, and no other channel affects it.
- **Mismatches.** Either filter fails exactly when it has the wrong number of features or weights for the map. The `Mismatch` says which, and how many there were.

## Where the proofs stop
- **It isn't proved that a call returns.** It could panic, run out of memory or never end. Indexes and overflow are checked at run time wherever they aren't proved safe, so a slip there would be a panic and not a wrong answer.
- **The proofs trust Stet:** its compiler, the claims of its standard library, and that a loop gives the same result on several threads as on one.
- **They don't cover** the order in which a search lists an offset's pairs, its `probes`, which reason you get when two things are wrong, the wording of messages, time or memory.

## What's only tested
It's tests that show that valid calls return without a panic. They check the answers too, on the built code and its threads. `stet prove --thorough` checks the proofs, and `stet test --thorough --scripts` runs all of these but the ones in slow/.
- Grids and lists are compared with plain versions, on generated clouds around zero and at the edges of the range, in several scans, and on boxes that fill whole blocks.
- Reached and spread grids, and their refusals, are compared with plain versions on such clouds, with lopsided windows and the largest strides and offsets.
- What those two calls keep for merging is checked against the size of the answer, on generated clouds and windows.
- Filters are compared with a textbook filter on a full grid, and with its transpose, with strides, dilation and many channels. Long sums of the largest features and weights are checked too.
- Max filters are compared with a textbook one too, on mostly negative features, with up to 70 channels and windows of any shape.
- test/real_size.stet compares grids and both kinds of filter, going down and back up, with plain versions, using several threads. It takes depth frames with and without noise, a shuffled one, dust, and all 65,536 scans. It also makes a grid of five million cells, tries a window of a million offsets, and grows the shuffled frame by one that needs the sieve.
- test/threads.sh checks that the pairs, and the rows of reached and spread grids, come in the same order on 1, 2, 3, 4, 7 and 16 threads.
- slow/importers.sh releases eight programs that import the package, including the examples above. It takes several minutes, so `stet test --scripts` doesn't run it.
- slow/many_cells.stet has a spread grid of 2^32 cells refused, and makes a reached grid from that many repeats. It takes two minutes, and is also run by hand.
- slow/peaks.sh measures the memory for reached and spread grids. It takes shuffled cubes of up to 11 million cells, and checks the allowance above on solids, frames, subsamples and lattices in three orders. It takes a few minutes, and is run by hand too.
- Examples check that a row or an offset number that doesn't exist panics, as does dilating an offset too far.
- The message for a cell that's out of range is checked on generated clouds, for grids from lists and from other grids. Examples check `probes`, and the messages for a mismatch.
