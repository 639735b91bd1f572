// Finds the pairs of cells that are a given offset apart, a block at a time.
//
// The table is probed only for the output blocks around each block of inputs, and all of a
// cluster's offsets share those probes. The outputs are laid out in a tile, and each input then
// reads its neighbors straight from that.
//
// Each thread takes a cluster through the whole grid. They'd repeat less work if each took a part
// of the grid, but then they'd all add to the same lists, and moving those between cores costs
// more.

part of grid

import ./cells { Offset }
import ./clusters { Cluster, Member, Point, Run, clusters_of, phase_of, run_start }
import ./keys { blocks_stay_together, cell_in_block, keys_match, moved }
import ./phases { add_inputs, is_input, position_in_phase }
import ./tiles { Tile, nowhere, tile_position }
import ./vectors { Columns, Pair, listed_twice, times_listed }

// How many clusters a window is shared out among, unless the grid is tiny.
const shares = 4

// One family in this many is searched beforehand, to find out how long the lists will be.
const sample_step = 37

// Each offset has a list of input rows, and then a list of the output rows that they feed.
internal data Found { lists: List<List<u32>>, probes: Int }

// For each offset, finds the outputs that have an input at `output * stride + offset`.
internal fn search(inputs: Grid, outputs: Grid, offsets: [Offset], stride: Stride) -> Found {
  // A search goes through all of its inputs. With no stride, it can go through the outputs instead.
  if stride != Stride(1) or inputs.size <= outputs.size {
    return walk(inputs, outputs, offsets, stride)
  }

  var found = walk(outputs, inputs, offsets.map(offset => offset.opposite()), stride)
  for k in 0..offsets.size { found.lists.swap(2 * k, 2 * k + 1) }
  found
}

fn walk(inputs: Grid, outputs: Grid, offsets: [Offset], stride: Stride) -> Found {
  families = inputs.families(stride)
  clusters = clusters_of(offsets, stride, if inputs.size < 1024 { 1 } else { shares })
  var parts = parallel.map(clusters, cluster => {
    Search { inputs, outputs, stride, families, cluster }.run()
  })

  var found = Found { lists: List.filled(2 * offsets.size, []), probes: 0 }
  for i, edit part in parts {
    found.probes += part.probes
    for j, Member { number, .. } in clusters[i].members {
      found.lists[2 * number] = part.lists[2 * j].take()
      found.lists[2 * number + 1] = part.lists[2 * j + 1].take()
    }
  }

  found
}

// One thread's job.
type Search {
  inputs: read Grid,
  outputs: read Grid,
  stride: Stride,
  families: read Families,
  cluster: read Cluster,
}
  claim @cluster.is_sound(@stride) and @families.is_for(@inputs.table.keys, @stride)

// What a search changes as it goes.
type Progress {
  tile: Tile,
  phases: List<Columns>,       // The positions and rows of the current family's inputs.
  pairs: List<Columns>,        // The input and output rows of each offset.
  lookups: List<Lookup> = [],  // Those that are waiting for their slots to be fetched.
  cells: Int = 0,
  probes: Int = 0,
}

fn Search.run(self) -> Found {
  var progress = Progress {
    tile: Tile(),
    phases: List.filled(@cluster.phases.keys.size, Columns {}),
    pairs: List.filled(@cluster.members.size, Columns {}),
  }

  if @families.keys.size > sample_step { @reserve(edit progress) }
  for first in 0..@families.keys.size by fetch_step {
    end = min(first + fetch_step, @families.keys.size)
    @inputs.fetch(@families.starts[first], @families.starts[end])
    if @stride != Stride(1) { @outputs.fetch(first, end) }
    for family in first..end { @add_family(family, edit progress) }
  }

  @finish_lookups(edit progress)
  var found = Found { lists: [], probes: progress.probes }
  for edit pairs in progress.pairs {
    found.lists.push(trimmed(pairs.left.take(), pairs.size))
    found.lists.push(trimmed(pairs.right.take(), pairs.size))
  }

  found
}

// Makes room for the lists, going by a sample. One that grew as it went would be copied several
// times, and end up as much as twice too large.
fn Search.reserve(self, edit progress: Progress) {
  for family in 0..@families.keys.size by sample_step { @add_family(family, edit progress) }
  @finish_lookups(edit progress)
  for edit pairs in progress.pairs {
    estimate = pairs.size * (@inputs.size / progress.cells + 1)
    room = estimate + estimate / 8 + min(estimate, 4096)
    pairs = Columns {}
    pairs.left.reserve_exact(room)
    pairs.right.reserve_exact(room)
  }
}

// In a large window, most offsets may have had room for a whole block and found next to nothing.
fn trimmed(take list: List<u32>, size: Size) -> List<u32> {
  if list.size > 4 * size { return copy list[..size] }
  list.truncate(size)
  list
}

// Adds the pairs of one family's inputs.
simd fn Search.add_family(self, family: Int, edit progress: Progress) {
  proved require @fits(progress)

  progress.cells += @gather_inputs(family, edit progress.phases)

  // The offsets are about evenly spread over the phases.
  count = progress.phases.sum(phase => phase.size)
  if count * @cluster.members.size <= @outputs.lookup_limit() * progress.phases.size {
    @look_up_each(family, edit progress)
  } else {
    @pair_by_tile(family, edit progress)
  }
}

// Sorts a family's inputs into their phases, and returns how many cells it has.
inline fn Search.gather_inputs(self, family: Int, edit phases: [Columns]) -> Int {
  proved require phases.size == @cluster.phases.keys.size
  claim @has_inputs(family, phases)

  for edit phase in phases { phase.size = 0 }
  var cells = 0
  (from, to) = (@families.starts[family], @families.starts[family + 1])
  for i, child in @families.children[from..to] {
    invariant @has_gathered(family, phases, from + i)

    (bits, rows, size) = @inputs.cells_in(child, u64.max_value())
    spec before = phases
    add_inputs(edit phases, @cluster.phases, @stride, @inputs.table.keys[child], bits, rows, size)
    proof gathering(self, family, from + i, bits, rows, size, before, phases)
    cells += size
  }

  proof gathered(self, family, phases)
  cells
}

inline fn Search.pair_by_tile(self, family: Int, edit progress: Progress) {
  own = @families.keys[family]
  later = @families.keys.get(family + 2) else own
  for neighbor in @cluster.neighbors {
    key = moved(own, neighbor.step) else continue

    // This is the same neighbor of a later family, unless that's at an edge of the range.
    @outputs.table.prefetch(key -% own +% later)
    number = @output_block(key, family, edit progress.probes) else continue
    if @outputs.blocks[number].occupied & neighbor.slabs == 0 { continue }
    (bits, rows, size) = @outputs.cells_in(number, neighbor.slabs)
    if neighbor.fits {
      progress.tile.take_all(bits, rows, size, u16(neighbor.clip.origin))
    } else {
      progress.tile.take_some(bits, rows, size, neighbor.clip)
    }
  }

  if progress.tile.is_empty() { return }
  progress.tile.fill()
  for edit phase in progress.phases {
    if phase.size > 0 { phase.left[phase.size..phase.size + lanes].fill(nowhere) }
  }

  for run in @cluster.runs {
    inputs = progress.phases[run.phase]
    if inputs.size > 0 {
      progress.tile.pair(inputs, run.shift, edit progress.pairs[run.first..run.first + run.size])
    }
  }

  progress.tile.clear()
}

// Returns the number of the outputs' block that has a key.
inline fn Search.output_block(self, key: u64, family: Int, edit probes: Int) -> Int? {
  claim if result is some(number) {
    @outputs.table.keys.get(number) == key
  } else {
    not @outputs.table.keys.has(key)
  }

  probes += 1

  // The outputs are usually the coarse blocks themselves, in the same order.
  if @outputs.table.keys.get(family) == key { return family }
  Int(try @outputs.table.find(key))
}
