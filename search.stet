// Finds the pairs of cells that are a given offset apart, a block at a time.
//
// The table is probed only for the output blocks around each block of inputs, and all of a
// cluster's offsets share those probes. The outputs are laid out in a tile, and each input then
// reads its neighbors straight from that.
//
// Each thread takes a cluster through the whole grid. They'd repeat less work if each took a part
// of the grid, but then they'd all add to the same lists, and moving those between cores costs
// more.

part of grid

import ./cells { Offset }
import ./clusters { Cluster, clusters_of }
import ./keys { corner_of, side }
import ./phases { add_inputs }
import ./segments { coarse_place }
import ./tiles { Clip, Tile, coordinates_at, margin, nowhere, position_of }
import ./vectors { Columns }

// How many clusters a window is shared out among, unless the grid is tiny.
const shares = 4

// One family in this many is searched beforehand, to find out how long the lists will be.
const sample_step = 37

// Each offset has a list of input rows, and then a list of the output rows that they feed.
internal data Found { lists: List<List<u32>>, probes: Int }

// For each offset, finds the outputs that have an input at `output * stride + offset`.
internal fn search(inputs: Grid, outputs: Grid, offsets: [Offset], stride: Stride) -> Found {
  families = inputs.families(stride)
  clusters = clusters_of(offsets, stride, if inputs.size < 1024 { 1 } else { shares })
  var parts = parallel.map(clusters, cluster => {
    Search { inputs, outputs, stride, families, cluster }.run()
  })

  var found = Found { lists: List.filled(2 * offsets.size, []), probes: 0 }
  for i, edit part in parts {
    found.probes += part.probes
    for j, number in clusters[i].numbers {
      found.lists[2 * number] = part.lists[2 * j].take()
      found.lists[2 * number + 1] = part.lists[2 * j + 1].take()
    }
  }

  found
}

// The input blocks, grouped by the coarse block that covers them.
type Families {
  keys: List<u64>,  // The coarse blocks'.
  children: List<u32>,
  starts: List<Int>,  // Where each family's children are, and then the end.
}

fn Grid.families(self, stride: Stride) -> Families {
  if stride == Stride(1) {
    return Families {
      keys: @table.keys,
      children: List.filled_by(@blocks.size, number => u32(number)),
      starts: List.filled_by(@blocks.size + 1, number => number),
    }
  }

  var table = Table(@blocks.size)
  parents = @table.keys.map(key => table.add(coarse_place(corner_of(key), stride).key))

  var sizes = List.filled(table.keys.size, 0)
  for parent in parents { sizes[parent] += 1 }
  starts = running_totals(sizes)

  var children = List.filled(parents.size, u32(0))
  for child, parent in parents {
    children[starts[Int(parent) + 1] - sizes[parent]] = u32(child)
    sizes[parent] -= 1
  }

  Families { keys: table.keys, children, starts }
}

type Search {
  inputs: read Grid,
  outputs: read Grid,
  stride: Stride,
  families: read Families,
  cluster: read Cluster,
}

// What a search changes as it goes.
type Progress {
  tile: Tile,
  phases: List<Columns>,  // The positions and rows of the current family's inputs.
  pairs: List<Columns>,   // The input and output rows of each offset.
  cells: Int = 0,
  probes: Int = 0,
}

fn Search.run(self) -> Found {
  var progress = Progress {
    tile: Tile(),
    phases: List.filled(@cluster.phases.keys.size, Columns {}),
    pairs: List.filled(@cluster.numbers.size, Columns {}),
  }

  // A list that grew as it went would be copied several times, and end up to twice too large.
  if @families.keys.size > sample_step {
    for family in 0..@families.keys.size by sample_step { @add_family(family, edit progress) }
    for edit pairs in progress.pairs {
      room = pairs.size * (@inputs.size / progress.cells + 1) * 9 / 8 + 4096
      pairs = Columns {}
      pairs.left.reserve_exact(room)
      pairs.right.reserve_exact(room)
    }
  }

  for family in 0..@families.keys.size { @add_family(family, edit progress) }

  var found = Found { lists: [], probes: progress.probes }
  for edit pairs in progress.pairs {
    pairs.left.truncate(pairs.size)
    pairs.right.truncate(pairs.size)
    found.lists.push(pairs.left.take())
    found.lists.push(pairs.right.take())
  }

  found
}

simd fn Search.add_family(self, family: Int, edit progress: Progress) {
  for edit phase in progress.phases { phase.size = 0 }
  for child in @families.children[@families.starts[family]..@families.starts[family + 1]] {
    (bits, rows, size) = @inputs.cells_in(@inputs.blocks[child], u64.max_value())
    add_inputs(
      edit progress.phases,
      @cluster.phases,
      @stride,
      @inputs.table.keys[child],
      bits,
      rows,
      size,
    )
    progress.cells += size
  }

  (low, high) = bounds_of(progress.phases) else return
  @fill_tile(family, low, high, edit progress)
  for edit phase in progress.phases {
    if phase.size > 0 { phase.left[phase.size..phase.size + lanes].fill(nowhere) }
  }

  for run in @cluster.runs {
    inputs = progress.phases[run.phase]
    if inputs.size > 0 {
      progress.tile.pair(inputs, run.shift, edit progress.pairs[run.first..run.first + run.size])
    }
  }

  progress.tile.clear()
}

// Returns a box around the inputs, or none if there aren't any. A few inputs get a tight one, which
// saves most of a sparse cloud's probes. Many would reach most sides of their block anyway.
inline fn bounds_of(phases: [Columns]) -> (Cell, Cell)? {
  count = phases.sum(phase => phase.size)
  if count == 0 { return none }

  var low = Cell { x: side - 1, y: side - 1, z: side - 1 }, high = Cell { x: 0, y: 0, z: 0 }
  if count > 8 { return (high, low) }
  for phase in phases {
    for position in phase.left[..phase.size] {
      (x, y, z) = coordinates_at(position)
      low = Cell { x: min(low.x, x), y: min(low.y, y), z: min(low.z, z) }
      high = Cell { x: max(high.x, x), y: max(high.y, y), z: max(high.z, z) }
    }
  }

  (low, high)
}

// Lays out the outputs that inputs from `first` to `last` in the family's coarse block could feed.
inline fn Search.fill_tile(self, family: Int, first: Cell, last: Cell, edit progress: Progress) {
  corner = corner_of(@families.keys[family])
  (low, high) = (plus(first, @cluster.low), plus(last, @cluster.high))
  for x in low.x & -side..=high.x by side {
    for y in low.y & -side..=high.y by side {
      for z in low.z & -side..=high.z by side {
        place = place_of(Cell { ..corner, x: corner.x + x, y: corner.y + y, z: corner.z + z })
          else continue
        progress.probes += 1

        // The outputs are usually the coarse blocks themselves, in the same order.
        number = if @outputs.table.keys.get(family) == place.key {
          family
        } else {
          Int(@outputs.table.find(place.key) else continue)
        }

        block = @outputs.blocks[number]
        (at_x, at_y, at_z) = (x - @cluster.corner.x, y - @cluster.corner.y, z - @cluster.corner.z)
        origin = position_of(at_x, at_y, at_z)
        if min(at_x, min(at_y, at_z)) >= 0 and max(at_x, max(at_y, at_z)) <= margin {
          (bits, rows, size) = @outputs.cells_in(block, u64.max_value())
          progress.tile.take_all(bits, rows, size, u16(origin))
          continue
        }

        (low_x, high_x) = (max(low.x - x, 0), min(high.x - x, side - 1))
        slabs = slabs_within(low_x, high_x, max(low.y - y, 0), min(high.y - y, side - 1))
        if block.occupied & slabs == 0 { continue }
        (bits, rows, size) = @outputs.cells_in(block, slabs)
        progress.tile.take_some(bits, rows, size, Clip {
          origin: i16(origin),
          low_x: u8(low_x),
          high_x: u8(high_x),
          low_z: u8(max(low.z - z, 0)),
          high_z: u8(min(high.z - z, side - 1)),
        })
      }
    }
  }

  progress.tile.fill()
}

inline fn plus(cell: Cell, offset: Offset) -> Cell {
  Cell { x: cell.x + offset.x, y: cell.y + offset.y, z: cell.z + offset.z }
}

// Returns the mask of the slabs that reach into part of a block.
inline fn slabs_within(low_x: Int, high_x: Int, low_y: Int, high_y: Int) -> u64 {
  by_y = (u64.max_value() <<% (4 * low_y)) & (u64.max_value() >> (60 - 4 * high_y))
  by_x = u64((2 << (high_x >> 2)) - (1 << (low_x >> 2))) * 0x1111_1111_1111_1111
  by_x & by_y
}

// Returns the bits and rows of a block's cells, from the first of some slabs to the last, and how
// many those are. The lists go on past that. At least one of the slabs has to be occupied.
inline fn Grid.cells_in(self, block: Block, slabs: u64) -> ([u16], [u32], Size) {
  wanted = block.occupied & slabs
  start = @slabs[block.slab_number(wanted.trailing_zeros())].position(0)
  end = Int(@slabs[block.slab_number(wanted.bit_width() - 1)].end)
  (@bits[block.owner][start..], @rows[Int(block.base) + start..], end - start)
}
