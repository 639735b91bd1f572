// The gather and scatter lists of a window.

import ./cells { Cell, Offset, Stride }
import ./grid { Grid, Pairs, search }
import ./windows { Window }

// For the window's offset number k, the input in row gather(k)[i] feeds the output in row
// scatter(k)[i]. Neither list has a row twice, so an offset's writes never collide.
pub type NeighborMap {
  pub readonly input_size: Size,
  pub readonly output_size: Size,
  pub readonly probes: Int,  // How many times the search looked for a key.
  pairs: List<Pairs>,
  sources: List<Source>,  // One for each offset.
}

// Which of the pairs an offset uses, and whether it swaps their inputs and outputs.
type Source { index: Int, is_mirrored: Bool = false }

// Gives the same pairs as `between(grid, grid, window)`, with fewer probes and less memory.
//
// If A is at some offset from B, then B is at the opposite offset from A. So only the offsets that
// point forward are searched, and the others borrow their lists. Taking them all from one side
// means that the bricks on the other side are never probed.
pub fn NeighborMap.within(grid: Grid, window: Window) -> NeighborMap {
  tested claim result.stays_in_scans(grid, grid)
  tested claim result.has_only_neighbors(grid, grid, window, Stride(1))

  var searched = Map<Offset, Int>(), sources = List<Source>()
  for offset in window.offsets {
    is_mirrored = (offset.x, offset.y, offset.z) < (0, 0, 0)
    forward = if is_mirrored { Offset { x: -offset.x, y: -offset.y, z: -offset.z } } else { offset }
    index = searched.get_or_insert(forward, searched.size)
    sources.push(Source { index, is_mirrored })
  }

  found = search(grid, grid, searched.keys(), Stride(1))
  NeighborMap {
    input_size: grid.size(),
    output_size: grid.size(),
    probes: found.probes,
    pairs: found.pairs,
    sources,
  }
}

// Pairs each output cell with the input cell at `output * stride + offset`, in the same scan.
pub fn NeighborMap.between(
  inputs: Grid,
  outputs: Grid,
  window: Window,
  stride: Stride = Stride(1),
) -> NeighborMap {
  tested claim result.stays_in_scans(inputs, outputs)
  tested claim result.has_only_neighbors(inputs, outputs, window, stride)

  found = search(inputs, outputs, window.offsets, stride)
  NeighborMap {
    input_size: inputs.size(),
    output_size: outputs.size(),
    probes: found.probes,
    pairs: found.pairs,
    sources: List.filled_by(window.offsets.size, index => Source { index }),
  }
}

pub fn NeighborMap.offset_count(self) -> Size { @sources.size }

// The number of pairs for all of the offsets together.
pub fn NeighborMap.pair_count(self) -> Int {
  @sources.sum(source => @pairs[source.index].inputs.size)
}

// Returns the input rows to read for offset number k.
pub fn NeighborMap.gather(self, k: Int) -> [u32] {
  require 0 <= k < @offset_count()

  source = @sources[k]
  if source.is_mirrored { @pairs[source.index].outputs } else { @pairs[source.index].inputs }
}

// Returns the output rows to add to for offset number k.
pub fn NeighborMap.scatter(self, k: Int) -> [u32] {
  require 0 <= k < @offset_count()

  source = @sources[k]
  if source.is_mirrored { @pairs[source.index].inputs } else { @pairs[source.index].outputs }
}

spec fn NeighborMap.stays_in_scans(self, inputs: Grid, outputs: Grid) -> Bool {
  every k in 0..@offset_count() {
    every i, row in @gather(k) { inputs.cell(row).scan == outputs.cell(@scatter(k)[i]).scan }
  }
}

spec fn NeighborMap.has_only_neighbors(
  self,
  inputs: Grid,
  outputs: Grid,
  window: Window,
  stride: Stride,
) -> Bool {
  every k, offset in window.offsets {
    every i, row in @gather(k) {
      feeds(inputs.cell(row), outputs.cell(@scatter(k)[i]), offset, stride)
    }
  }
}

spec fn feeds(input: Cell, output: Cell, offset: Offset, stride: Stride) -> Bool {
  input.x == output.x * stride.x + offset.x
    and input.y == output.y * stride.y + offset.y
    and input.z == output.z * stride.z + offset.z
}
