// Finds the pairs of cells that are a given offset apart, a block at a time.
//
// The table is probed only for the output blocks around each block of inputs, and all of a
// cluster's offsets share those probes. The outputs are laid out in a tile, and each input then
// reads its neighbors straight from that.
//
// Each thread takes a cluster through the whole grid. They'd repeat less work if each took a part
// of the grid, but then they'd all add to the same lists, and moving those between cores costs
// more.

part of grid

import ./cells { Offset, feeds }
import ./clusters { Cluster, Member, Neighbor, Point, Run, clusters_of, run_start }
import ./keys { blocks_stay_together, cell_in_block, moved }
import ./phases { add_inputs, is_input, position_in_phase }
import ./tiles {
  Tile, bit_position, is_at, is_clipped, is_hit, is_padded, nowhere, tile_position, vacant,
}
import ./vectors { Columns, Pair, listed_twice, same_pairs, swapped_pairs, times_listed }

// How many clusters a window is shared out among, unless the grid is tiny.
const shares = 4

// One family in this many is searched beforehand, to find out how long the lists will be.
const sample_step = 37

// Each offset has a list of input rows, and then a list of the output rows that they feed.
internal data Found { lists: List<List<u32>>, probes: Int }

// Whether two lists have each pair of an input and an output that it feeds, once, and nothing else.
internal spec fn are_lists_of(
  gather: [u32],
  scatter: [u32],
  inputs: Grid,
  outputs: Grid,
  offset: Offset,
  stride: Stride,
) -> Bool {
  opaque
  gather.size == scatter.size and every pair: Pair {
    is_fed = inputs.by_row.get(pair.left) is some(input)
      and outputs.by_row.get(pair.right) is some(output)
      and feeds(input, output, offset, stride)
    times_listed(gather, scatter, gather.size, pair) == Int(is_fed)
  }
}

internal spec fn Found.has_lists(
  self,
  inputs: Grid,
  outputs: Grid,
  offsets: [Offset],
  stride: Stride,
) -> Bool {
  @lists.size == 2 * offsets.size and every k, offset in offsets {
    are_lists_of(@lists[2 * k], @lists[2 * k + 1], inputs, outputs, offset, stride)
  }
}

// If A is at some offset from B, then B is at the opposite offset from A.
internal proof fn opposite_offsets_swap_lists(
  left: [u32],
  right: [u32],
  a: Grid,
  b: Grid,
  offset: Offset,
) {
  require are_lists_of(left, right, a, b, offset.opposite(), Stride(1))
  claim are_lists_of(right, left, b, a, offset, Stride(1))

  swapped_pairs(left, right, left.size)
}

// For each offset, finds the outputs that have an input at `output * stride + offset`.
internal fn search(inputs: Grid, outputs: Grid, offsets: [Offset], stride: Stride) -> Found {
  claim result.has_lists(inputs, outputs, offsets, stride)

  // A search goes through all of its inputs. With no stride, it can go through the outputs instead.
  if stride != Stride(1) or inputs.size <= outputs.size {
    return walk(inputs, outputs, offsets, stride)
  }

  var found = walk(outputs, inputs, offsets.map(offset => offset.opposite()), stride)
  spec unswapped = found.lists
  for k in 0..offsets.size {
    invariant found.lists.size == unswapped.size and every j in 0..offsets.size {
      found.lists[2 * j] == unswapped[2 * j + Int(j < k)]
        and found.lists[2 * j + 1] == unswapped[2 * j + Int(j >= k)]
    }

    found.lists.swap(2 * k, 2 * k + 1)
  }

  prove every k, offset in offsets {
    are_lists_of(unswapped[2 * k + 1], unswapped[2 * k], inputs, outputs, offset, stride)
  } by {
    opposite_offsets_swap_lists(unswapped[2 * k], unswapped[2 * k + 1], outputs, inputs, offset)
  }

  found
}

fn walk(inputs: Grid, outputs: Grid, offsets: [Offset], stride: Stride) -> Found {
  claim result.has_lists(inputs, outputs, offsets, stride)

  families = inputs.families(stride)
  clusters = clusters_of(offsets, stride, if inputs.size < 1024 { 1 } else { shares })
  window: ProofOnly<List<Offset>> = proof_only(offsets)

  // With parallel.map, an importer would have to prove the closure for any cluster at all.
  parts = parallel.filled_by(clusters.size, i => {
    Search { inputs, outputs, stride, families, cluster: clusters[i] }.run(window)
  })

  var found = Found { lists: List.filled(2 * offsets.size, []), probes: 0 }
  for i, part in take parts {
    invariant every j in 0..i {
      every member in clusters[j].members {
        found.has_offset(inputs, outputs, offsets, stride, member.number)
      }
    }

    found.add(part, clusters[i].members)
  }

  prove every k in 0..offsets.size { found.has_offset(inputs, outputs, offsets, stride, k) }
  found
}

// Moves a cluster's lists to their offsets' places in the window.
fn Found.add(edit self, take part: Found, members: [Member]) {
  claim is_collected(old @lists, @lists, part.lists, members, members.size)

  @probes += part.probes
  for j, Member { number, .. } in members {
    @lists[2 * number] = part.lists[2 * j].take()
    @lists[2 * number + 1] = part.lists[2 * j + 1].take()
  }
}

// One thread's job.
type Search {
  inputs: read Grid,
  outputs: read Grid,
  stride: Stride,
  families: read Families,
  cluster: read Cluster,
}
  claim @cluster.is_sound(@stride) and @families.is_for(@inputs.table.keys, @stride)

// What a search changes as it goes.
type Progress {
  tile: Tile,
  phases: List<Columns>,       // The positions and rows of the current family's inputs.
  pairs: List<Columns>,        // The input and output rows of each offset.
  lookups: List<Lookup> = [],  // Those that are waiting for their slots to be fetched.
  cells: Int = 0,
  probes: Int = 0,
}

fn Search.run(self, offsets: ProofOnly<List<Offset>>) -> Found {
  proved require every member in @cluster.members { member.is_for(offsets, @stride) }
  claim result.has_members(@inputs, @outputs, offsets, @stride, @cluster.members)

  var progress = Progress {
    tile: Tile(),
    phases: List.filled(@cluster.phases.keys.size, Columns {}),
    pairs: List.filled(@cluster.members.size, Columns {}),
  }

  if @families.keys.size > sample_step { @reserve(edit progress) }
  for first in 0..@families.keys.size by fetch_step {
    invariant @fits(progress) and @has_families(progress, first)

    end = min(first + fetch_step, @families.keys.size)
    @inputs.fetch(@families.starts[first], @families.starts[end])
    if @stride != Stride(1) { @outputs.fetch(first, end) }
    for family in first..end {
      invariant @fits(progress) and @has_families(progress, family)

      @add_family(family, edit progress)
    }
  }

  @finish_lookups(edit progress)
  proof searched(self, progress)
  spec columns = progress.pairs
  found = Found { lists: lists_of(progress.pairs), probes: progress.probes }
  proof listed(self, columns, found, offsets)
  found
}

fn lists_of(take columns: List<Columns>) -> List<List<u32>> {
  claim are_columns(result, columns, columns.size)

  var lists = List<List<u32>>()
  for pairs in take columns {
    Columns { left, right, size } = take pairs
    lists.push(trimmed(left, size))
    lists.push(trimmed(right, size))
  }

  lists
}

// Makes room for the lists, going by a sample. One that grew as it went would be copied several
// times, and end up as much as twice too large.
fn Search.reserve(self, edit progress: Progress) {
  proved require @fits(progress)
  claim @fits(progress)
    and progress.lookups.is_empty()
    and every pairs in progress.pairs { pairs.size == 0 }

  for family in 0..@families.keys.size by sample_step { @add_family(family, edit progress) }

  @finish_lookups(edit progress)
  for edit pairs in progress.pairs {
    estimate = pairs.size * (@inputs.size / progress.cells + 1)
    room = estimate + estimate / 8 + min(estimate, 4096)
    pairs = Columns {}
    pairs.left.reserve_exact(room)
    pairs.right.reserve_exact(room)
  }
}

// In a large window, most offsets may have had room for a whole block and found next to nothing.
fn trimmed(take list: List<u32>, size: Size) -> List<u32> {
  require size <= list.size
  claim result == list[..size]

  if list.size > 4 * size { return copy list[..size] }
  list.truncate(size)
  list
}

// Adds the pairs of one family's inputs.
simd fn Search.add_family(self, family: Int, edit progress: Progress) {
  proved require @fits(progress)
  claim @fits(progress) and @has_added(family, old progress, progress, @cluster.members.size)

  progress.cells += @gather_inputs(family, edit progress.phases)

  // The offsets are about evenly spread over the phases.
  count = progress.phases.sum(phase => phase.size)
  if count * @cluster.members.size <= @outputs.lookup_limit() * progress.phases.size {
    @look_up_each(family, edit progress)
  } else {
    @pair_by_tile(family, edit progress)
  }
}

// Sorts a family's inputs into their phases, and returns how many cells it has.
inline fn Search.gather_inputs(self, family: Int, edit phases: [Columns]) -> Int {
  proved require phases.size == @cluster.phases.keys.size
  claim @has_inputs(family, phases)

  for edit phase in phases { phase.size = 0 }
  var cells = 0
  (from, to) = (@families.starts[family], @families.starts[family + 1])
  for i, child in @families.children[from..to] {
    // The phases have the inputs of the children so far, each once.
    invariant @has_gathered(family, phases, from + i)

    (bits, rows, size) = @inputs.cells_in(child, u64.max_value())
    spec before = phases
    add_inputs(edit phases, @cluster.phases, @stride, @inputs.table.keys[child], bits, rows, size)
    proof gathering(self, family, from + i, bits, rows, size, before, phases)
    cells += size
  }

  proof gathered(self, family, phases)
  cells
}

inline fn Search.pair_by_tile(self, family: Int, edit progress: Progress) {
  proved require @fits(progress) and @has_inputs(family, progress.phases)
  claim @fits(progress) and @has_added(family, old progress, progress, @cluster.members.size)

  @take_outputs(family, edit progress.tile, edit progress.probes)
  if progress.tile.is_empty() {
    proof no_outputs(self, family, progress.tile, progress.phases)
    return
  }

  progress.tile.fill()
  pad(edit progress.phases)
  @pair_runs(family, progress.tile, progress.phases, edit progress.pairs)
  progress.tile.clear()
}

// Has the tile take the outputs that a family's inputs might feed.
inline fn Search.take_outputs(self, family: Int, edit tile: Tile, edit probes: Int) {
  proved require tile.cells.size == 0
  claim @has_outputs(family, tile, @cluster.neighbors.size)

  own = @families.keys[family]
  later = @families.keys.get(family + 2) else own
  for i, neighbor in @cluster.neighbors {
    invariant @has_outputs(family, tile, i)

    spec before = tile
    proof stepping(self, family, neighbor)
    key = moved(own, neighbor.step) else continue

    // This is the same neighbor of a later family, unless that's at an edge of the range.
    @outputs.table.prefetch(key -% own +% later)
    number = @output_block(key, family, edit probes) else continue
    if @outputs.blocks[number].occupied & neighbor.slabs == 0 {
      proof passing_over(self, family, neighbor, number)
      continue
    }

    (bits, rows, size) = @outputs.cells_in(number, neighbor.slabs)
    if neighbor.fits {
      tile.take_all(bits, rows, size, u16(neighbor.clip.origin))
    } else {
      tile.take_some(bits, rows, size, neighbor.clip)
    }

    proof taking(self, family, neighbor, number, bits, rows, size, before, tile)
  }
}

inline fn pad(edit phases: [Columns]) {
  claim every i, phase in phases { is_padding_of(phase, (old phases)[i]) }

  for edit phase in phases {
    if phase.size > 0 { phase.pad(nowhere) }
  }
}

inline fn Search.pair_runs(
  self,
  family: Int,
  tile: Tile,
  phases: [Columns],
  edit pairs: [Columns],
) {
  proved require @has_outputs(family, tile, @cluster.neighbors.size) and tile.is_filled()
  proved require @has_inputs(family, phases)
    and every phase in phases { phase.size == 0 or is_padded(phase) }
  claim @has_paired(family, old pairs, pairs, @cluster.members.size)

  for n, run in @cluster.runs {
    invariant @has_paired(family, old pairs, pairs, run_start(@cluster.runs, n))

    inputs = phases[run.phase]
    proof hits(self, family, tile, phases, run)
    if inputs.size > 0 {
      tile.pair(inputs, run.shift, edit pairs[run.first..run.first + run.size])
    }
  }
}

// Returns the number of the outputs' block that has a key.
inline fn Search.output_block(self, key: u64, family: Int, edit probes: Int) -> Int? {
  claim if result is some(number) {
    @outputs.table.keys.get(number) == key
  } else {
    not @outputs.table.keys.has(key)
  }

  probes += 1

  // The outputs are usually the coarse blocks themselves, in the same order.
  if @outputs.table.keys.get(family) == key { return family }
  Int(try @outputs.table.find(key))
}
