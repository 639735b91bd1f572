// The gather and scatter lists of a window.

import ./grid { Grid, Pairs, search }
import ./windows { Window }

// For the window's offset number k, the input in row gather(k)[i] feeds the output in row
// scatter(k)[i]. Neither list has a row twice, so an offset's writes never collide.
pub type NeighborMap {
  pub readonly input_size: Size,
  pub readonly output_size: Size,
  pub readonly probes: Int,  // How many times the search looked for a key.
  pairs: List<Pairs>,
}

// Pairs each output cell with the input cell at `output + offset`, in the same scan.
pub fn NeighborMap.between(inputs: Grid, outputs: Grid, window: Window) -> NeighborMap {
  found = search(inputs, outputs, window.offsets)
  NeighborMap {
    input_size: inputs.size(),
    output_size: outputs.size(),
    probes: found.probes,
    pairs: found.pairs,
  }
}

pub fn NeighborMap.offset_count(self) -> Size { @pairs.size }

// The number of pairs for all of the offsets together.
pub fn NeighborMap.pair_count(self) -> Int { @pairs.sum(pairs => pairs.inputs.size) }

// Returns the input rows to read for offset number k.
pub fn NeighborMap.gather(self, k: Int) -> [u32] {
  require 0 <= k < @offset_count()

  @pairs[k].inputs
}

// Returns the output rows to add to for offset number k.
pub fn NeighborMap.scatter(self, k: Int) -> [u32] {
  require 0 <= k < @offset_count()

  @pairs[k].outputs
}
