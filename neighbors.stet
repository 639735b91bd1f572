// The gather and scatter lists of a window.

import ./cells { Cell, Offset, Stride, feeds }
import ./grid { Found, Grid, search }
import ./windows { Window }

// For the window's offset number k, the input in row gather(k)[i] feeds the output in row
// scatter(k)[i]. Neither list has a row twice, so an offset's writes never collide.
pub type NeighborMap {
  pub readonly input_size: Size,
  pub readonly output_size: Size,
  pub readonly probes: Int,  // How many times the search looked for a key.
  lists: List<List<u32>>,
  sources: List<Source>,  // One for each offset.
}

// Which of the lists an offset uses.
type Source { gather: Int, scatter: Int }

// Gives the same pairs as `between(grid, grid, window)`, with fewer probes and less memory.
//
// If A is at some offset from B, then B is at the opposite offset from A. So only the offsets that
// point forward are searched, and the others borrow their lists. Taking them all from one side
// means that the blocks on the other side are never probed.
pub fn NeighborMap.within(grid: Grid, window: Window) -> NeighborMap {
  tested claim result.stays_in_scans(grid, grid)
  tested claim result.has_only_neighbors(grid, grid, window, Stride(1))

  var searched = Map<Offset, Int>()
  for offset in window.offsets {
    if offset != center { _ = searched.get_or_insert(forward(offset), searched.size) }
  }

  Found { lists, probes } = take search(grid, grid, searched.keys(), Stride(1))
  var map = NeighborMap {
    input_size: grid.size(),
    output_size: grid.size(),
    probes,
    lists,
    sources: [],
  }

  // Each cell is its own neighbor at the center, which needs no search and only one list.
  if window.offsets.has(center) { map.lists.push(List.filled_by(grid.size(), row => u32(row))) }
  map.sources = window.offsets.map(offset => match searched.get(forward(offset)) {
    none => Source { gather: 2 * searched.size, scatter: 2 * searched.size }
    some(n) if offset == forward(offset) => Source { gather: 2 * n, scatter: 2 * n + 1 }
    some(n) => Source { gather: 2 * n + 1, scatter: 2 * n }
  })

  map
}

const center = Offset { x: 0, y: 0, z: 0 }

// Returns the offset or its opposite, whichever points forward.
fn forward(offset: Offset) -> Offset {
  if (offset.x, offset.y, offset.z) >= (0, 0, 0) { offset } else { offset.opposite() }
}

// Pairs each output cell with the input cell at `output * stride + offset`, in the same scan.
pub fn NeighborMap.between(
  inputs: Grid,
  outputs: Grid,
  window: Window,
  stride: Stride = Stride(1),
) -> NeighborMap {
  tested claim result.stays_in_scans(inputs, outputs)
  tested claim result.has_only_neighbors(inputs, outputs, window, stride)

  found = search(inputs, outputs, window.offsets, stride)
  NeighborMap {
    input_size: inputs.size(),
    output_size: outputs.size(),
    probes: found.probes,
    lists: found.lists,
    sources: List.filled_by(window.offsets.size, k => Source { gather: 2 * k, scatter: 2 * k + 1 }),
  }
}

pub fn NeighborMap.offset_count(self) -> Size { @sources.size }

// The number of pairs for all of the offsets together.
pub fn NeighborMap.pair_count(self) -> Int { @sources.sum(source => @lists[source.gather].size) }

// Returns the input rows to read for offset number k.
pub fn NeighborMap.gather(self, k: Int) -> [u32] {
  require 0 <= k < @offset_count()

  @lists[@sources[k].gather]
}

// Returns the output rows to add to for offset number k.
pub fn NeighborMap.scatter(self, k: Int) -> [u32] {
  require 0 <= k < @offset_count()

  @lists[@sources[k].scatter]
}

spec fn NeighborMap.stays_in_scans(self, inputs: Grid, outputs: Grid) -> Bool {
  every k in 0..@offset_count() {
    every i, row in @gather(k) { inputs.cell(row).scan == outputs.cell(@scatter(k)[i]).scan }
  }
}

spec fn NeighborMap.has_only_neighbors(
  self,
  inputs: Grid,
  outputs: Grid,
  window: Window,
  stride: Stride,
) -> Bool {
  every k, offset in window.offsets {
    every i, row in @gather(k) {
      feeds(inputs.cell(row), outputs.cell(@scatter(k)[i]), offset, stride)
    }
  }
}
