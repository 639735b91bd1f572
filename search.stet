// Finds the pairs of cells that are a given offset apart, a block at a time.
//
// The table is probed only for the output blocks around each block of inputs, and all of a
// cluster's offsets share those probes. The outputs are laid out in a tile, and each input then
// reads its neighbors straight from that.
//
// Each thread takes a cluster through the whole grid. They'd repeat less work if each took a part
// of the grid, but then they'd all add to the same lists, and moving those between cores costs
// more.

part of grid

import ./cells { Offset }
import ./clusters { Cluster, Member, clusters_of }
import ./keys { Place, corner_of, moved }
import ./phases { add_inputs }
import ./segments { coarse_place }
import ./tiles { Tile, coordinates_at, nowhere }
import ./vectors { Columns }

// How many clusters a window is shared out among, unless the grid is tiny.
const shares = 4

// One family in this many is searched beforehand, to find out how long the lists will be.
const sample_step = 37

// A family that needs no more lookups than this isn't worth a tile.
const few_lookups = 48

// Blocks are fetched this many families at a time, and this many blocks before their turn.
const fetch_step = 16
const fetch_lead = 192

// Each offset has a list of input rows, and then a list of the output rows that they feed.
internal data Found { lists: List<List<u32>>, probes: Int }

// For each offset, finds the outputs that have an input at `output * stride + offset`.
internal fn search(inputs: Grid, outputs: Grid, offsets: [Offset], stride: Stride) -> Found {
  // A search goes through all of its inputs. With no stride, it can go through the outputs instead.
  if stride != Stride(1) or inputs.size <= outputs.size {
    return walk(inputs, outputs, offsets, stride)
  }

  var found = walk(outputs, inputs, offsets.map(offset => offset.opposite()), stride)
  for k in 0..offsets.size { found.lists.swap(2 * k, 2 * k + 1) }
  found
}

fn walk(inputs: Grid, outputs: Grid, offsets: [Offset], stride: Stride) -> Found {
  families = inputs.families(stride)
  clusters = clusters_of(offsets, stride, if inputs.size < 1024 { 1 } else { shares })
  var parts = parallel.map(clusters, cluster => {
    Search { inputs, outputs, stride, families, cluster }.run()
  })

  var found = Found { lists: List.filled(2 * offsets.size, []), probes: 0 }
  for i, edit part in parts {
    found.probes += part.probes
    for j, Member { number, .. } in clusters[i].members {
      found.lists[2 * number] = part.lists[2 * j].take()
      found.lists[2 * number + 1] = part.lists[2 * j + 1].take()
    }
  }

  found
}

// The input blocks, grouped by the coarse block that covers them.
type Families {
  keys: List<u64>,  // The coarse blocks'.
  children: List<u32>,
  starts: List<Int>,  // Where each family's children are, and then the end.
}

fn Grid.families(self, stride: Stride) -> Families {
  if stride == Stride(1) {
    return Families {
      keys: @table.keys,
      children: List.filled_by(@blocks.size, number => u32(number)),
      starts: List.filled_by(@blocks.size + 1, number => number),
    }
  }

  var table = Table(@blocks.size)
  keys = @table.keys.map(key => coarse_place(corner_of(key), stride).key)
  parents = List.filled_by(keys.size, i => {
    if keys.get(i + 16) is some(later) { table.prefetch(later) }
    table.add(keys[i])
  })

  var sizes = List.filled(table.keys.size, 0)
  for parent in parents { sizes[parent] += 1 }
  starts = running_totals(sizes)

  var children = List.filled(parents.size, u32(0))
  for child, parent in parents {
    children[starts[Int(parent) + 1] - sizes[parent]] = u32(child)
    sizes[parent] -= 1
  }

  Families { keys: table.keys, children, starts }
}

type Search {
  inputs: read Grid,
  outputs: read Grid,
  stride: Stride,
  families: read Families,
  cluster: read Cluster,
}

// What a search changes as it goes.
type Progress {
  tile: Tile,
  phases: List<Columns>,       // The positions and rows of the current family's inputs.
  pairs: List<Columns>,        // The input and output rows of each offset.
  lookups: List<Lookup> = [],  // Those that are waiting for their slots to be fetched.
  cells: Int = 0,
  probes: Int = 0,
}

// An output that an input would feed at the cluster's offset number k, if it's there.
type Lookup { place: Place, k: Size, input: u32 }

fn Search.run(self) -> Found {
  var progress = Progress {
    tile: Tile(),
    phases: List.filled(@cluster.phases.keys.size, Columns {}),
    pairs: List.filled(@cluster.members.size, Columns {}),
  }

  if @families.keys.size > sample_step { @reserve(edit progress) }
  for first in 0..@families.keys.size by fetch_step {
    end = min(first + fetch_step, @families.keys.size)
    @inputs.fetch(@families.starts[first], @families.starts[end])
    if @stride != Stride(1) { @outputs.fetch(first, end) }
    for family in first..end { @add_family(family, edit progress) }
  }

  @finish_lookups(edit progress)
  var found = Found { lists: [], probes: progress.probes }
  for edit pairs in progress.pairs {
    found.lists.push(trimmed(pairs.left.take(), pairs.size))
    found.lists.push(trimmed(pairs.right.take(), pairs.size))
  }

  found
}

// A list that grew as it went would be copied several times, and end up to twice too large.
fn Search.reserve(self, edit progress: Progress) {
  for family in 0..@families.keys.size by sample_step { @add_family(family, edit progress) }
  @finish_lookups(edit progress)
  for edit pairs in progress.pairs {
    estimate = pairs.size * (@inputs.size / progress.cells + 1)
    room = estimate + estimate / 8 + min(estimate, 4096)
    pairs = Columns {}
    pairs.left.reserve_exact(room)
    pairs.right.reserve_exact(room)
  }
}

// In a large window, most offsets may have had room for a whole block and found next to nothing.
fn trimmed(take list: List<u32>, size: Size) -> List<u32> {
  if list.size > 4 * size { return copy list[..size] }
  list.truncate(size)
  list
}

simd fn Search.add_family(self, family: Int, edit progress: Progress) {
  for edit phase in progress.phases { phase.size = 0 }
  for child in @families.children[@families.starts[family]..@families.starts[family + 1]] {
    (bits, rows, size) = @inputs.cells_in(@inputs.blocks[child], u64.max_value())
    add_inputs(
      edit progress.phases,
      @cluster.phases,
      @stride,
      @inputs.table.keys[child],
      bits,
      rows,
      size,
    )
    progress.cells += size
  }

  count = progress.phases.sum(phase => phase.size)
  if count * @cluster.members.size <= few_lookups * progress.phases.size {
    @look_up_each(family, edit progress)
  } else {
    @pair_by_tile(family, edit progress)
  }
}

inline fn Search.pair_by_tile(self, family: Int, edit progress: Progress) {
  own = @families.keys[family]
  later = @families.keys.get(family + 2) else own
  for neighbor in @cluster.neighbors {
    key = moved(own, neighbor.step) else continue

    // This is the same neighbor of a later family, unless that's at an edge of the range.
    @outputs.table.prefetch(key -% own +% later)
    block = @output_block(key, family, edit progress.probes) else continue
    if block.occupied & neighbor.slabs == 0 { continue }
    (bits, rows, size) = @outputs.cells_in(block, neighbor.slabs)
    if neighbor.fits {
      progress.tile.take_all(bits, rows, size, u16(neighbor.clip.origin))
    } else {
      progress.tile.take_some(bits, rows, size, neighbor.clip)
    }
  }

  if progress.tile.is_empty() { return }
  progress.tile.fill()
  for edit phase in progress.phases {
    if phase.size > 0 { phase.left[phase.size..phase.size + lanes].fill(nowhere) }
  }

  for run in @cluster.runs {
    inputs = progress.phases[run.phase]
    if inputs.size > 0 {
      progress.tile.pair(inputs, run.shift, edit progress.pairs[run.first..run.first + run.size])
    }
  }

  progress.tile.clear()
}

inline fn Search.look_up_each(self, family: Int, edit progress: Progress) {
  corner = corner_of(@families.keys[family])
  for run in @cluster.runs {
    inputs = progress.phases[run.phase]
    for i, position in inputs.left[..inputs.size] {
      (x, y, z) = coordinates_at(position)
      for k in run.first..run.first + run.size {
        shift = @cluster.members[k].shift
        cell = Cell {
          ..corner,
          x: corner.x + x + shift.x,
          y: corner.y + y + shift.y,
          z: corner.z + z + shift.z,
        }

        place = place_of(cell) else continue
        progress.probes += 1
        lookup = Lookup { place, k, input: inputs.right[i] }
        if @outputs.table.keys.get(family) == place.key {
          @finish(lookup, family, edit progress)
        } else {
          @outputs.table.prefetch(place.key)
          progress.lookups.push(lookup)
        }
      }
    }
  }

  if progress.lookups.size >= 64 { @finish_lookups(edit progress) }
}

// Doing these together lets their waits for memory overlap.
simd fn Search.finish_lookups(self, edit progress: Progress) {
  var numbers = List<u32?>()
  for lookup in progress.lookups {
    found = @outputs.table.find(lookup.place.key)
    if found is some(number) { @outputs.blocks.prefetch(number) }
    numbers.push(found)
  }

  for i, found in numbers {
    if found is some(number) { @finish(copy progress.lookups[i], number, edit progress) }
  }

  progress.lookups.clear()
}

inline fn Search.finish(self, lookup: Lookup, number: Int, edit progress: Progress) {
  block = @outputs.blocks[number]
  at = block.position(@outputs.slabs, lookup.place.bit >> 6, lookup.place.bit & 63) else return
  progress.pairs[lookup.k].add(lookup.input, @outputs.rows[Int(block.base) + at])
}

inline fn Search.output_block(self, key: u64, family: Int, edit probes: Int) -> Block? {
  probes += 1

  // The outputs are usually the coarse blocks themselves, in the same order.
  if @outputs.table.keys.get(family) == key { return @outputs.blocks[family] }
  @outputs.blocks[try @outputs.table.find(key)]
}

// Starts to bring the cells of the blocks `fetch_lead` after these into the cache. Another core
// made them, and a search would otherwise wait for each block as it first came up as a neighbor.
fn Grid.fetch(self, from: Int, to: Int) {
  start = if from == 0 { 0 } else { from + fetch_lead }
  end = min(to + fetch_lead, @blocks.size)
  if start >= end { return }

  // These lead to the cells, so they're fetched a little earlier. Each step is about a cache line.
  (first, last) = (@blocks[start], @blocks[end - 1])
  for at in start..end + 2 * fetch_step by 2 { @blocks.prefetch(at) }
  for at in start..end + 2 * fetch_step by 8 { @table.keys.prefetch(at) }
  for at in first.slab_number(0)..2 * Int(last.slab_end) - first.slab_number(0) by 5 {
    @slabs.prefetch(at)
  }

  (low, high) = (@slabs[first.slab_number(0)].position(0), Int(@slabs[last.slab_end - 1].end))
  for at in Int(first.base) + low..Int(last.base) + high by 16 { @rows.prefetch(at) }
  for owner in Int(first.owner)..=Int(last.owner) {
    bits = @bits[owner][..if owner == last.owner { high } else { @bits[owner].size }]
    for at in (if owner == first.owner { low } else { 0 })..bits.size by 32 { bits.prefetch(at) }
  }
}

// Returns the bits and rows of a block's cells, from the first of some slabs to the last, and how
// many those are. The lists go on past that. At least one of the slabs has to be occupied.
inline fn Grid.cells_in(self, block: Block, slabs: u64) -> ([u16], [u32], Size) {
  wanted = block.occupied & slabs
  start = @slabs[block.slab_number(wanted.trailing_zeros())].position(0)
  end = Int(@slabs[block.slab_number(wanted.bit_width() - 1)].end)
  (@bits[block.owner][start..], @rows[Int(block.base) + start..], end - start)
}
