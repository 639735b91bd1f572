// The gather and scatter lists of a window.

part proofs/neighbors

import ./cells { Offset, Stride, feeds }
import ./grid { Found, Grid, are_lists_of, max_cells, opposite_offsets_swap_lists, search }
import ./vectors { Pair, are_distinct, item, listed_twice, times_listed }
import ./windows { Window }

// For the window's offset number k, the input in row gather(k)[i] feeds the output in row
// scatter(k)[i]. Neither list has a row twice, so an offset's writes never collide.
pub type NeighborMap {
  pub readonly input_size: Size,
  pub readonly output_size: Size,
  pub readonly probes: Int,  // How many times the search looked for a key.
  lists: List<List<u32>>,
  list_numbers: List<ListNumbers>,  // One for each offset.
}
  // An offset's lists are equally long, and have rows of the grids, but none twice.
  claim every numbers in @list_numbers {
    @lists.get(numbers.gather) is some(gather)
      and @lists.get(numbers.scatter) is some(scatter)
      and gather.size == scatter.size
      and are_rows(gather, @input_size)
      and are_rows(scatter, @output_size)
  }
  claim @input_size <= max_cells and @output_size <= max_cells

pub spec fn are_rows(list: [u32], size: Int) -> Bool {
  are_distinct(list, list.size) and every row in list { row < size }
}

// Which of the lists an offset uses.
type ListNumbers { gather: Int, scatter: Int }

// Gives the same pairs as `between(grid, grid, window)`. Where the window has opposite offsets,
// it takes less memory, and usually fewer probes.
//
// If A is at some offset from B, then B is at the opposite offset from A. So only the offsets that
// point forward are searched, and the others borrow their lists. Taking them all from one side
// means that the blocks on the other side are never probed.
pub fn NeighborMap.within(grid: Grid, window: Window) -> NeighborMap {
  claim result.has_pairs_of(grid, grid, window, Stride(1))
  claim result.stays_in_scans(grid, grid)

  var searched = Map<Offset, Int>()
  for k, offset in window.offsets {
    invariant is_numbered(searched) and not searched.has(center)
    invariant every j in 0..k {
      window.offsets[j] == center or searched.has(forward(window.offsets[j]))
    }

    if offset != center { _ = searched.get_or_insert(forward(offset), searched.size) }
  }

  var found = search(grid, grid, searched.keys(), Stride(1))

  // Each cell is its own neighbor at the center, which needs no search and only one list.
  if window.offsets.has(center) {
    found.lists.push(List.filled_by(grid.size(), row => u32(row)))
  }

  list_numbers = window.offsets.map(offset => match searched.get(forward(offset)) {
    none => ListNumbers { gather: 2 * searched.size, scatter: 2 * searched.size }
    some(n) if offset == forward(offset) => ListNumbers { gather: 2 * n, scatter: 2 * n + 1 }
    some(n) => ListNumbers { gather: 2 * n + 1, scatter: 2 * n }
  })

  prove every k, offset in window.offsets {
    list_numbers[k].is_for(found.lists, grid, grid, offset, Stride(1))
  } by {
    if offset == center {
      own_neighbors(found.lists[2 * searched.size], grid)
    } else {
      n = searched[forward(offset)]
      prove are_lists_of(
        found.lists[2 * n],
        found.lists[2 * n + 1],
        grid,
        grid,
        forward(offset),
        Stride(1),
      )
      if offset != forward(offset) {
        opposite_offsets_swap_lists(found.lists[2 * n], found.lists[2 * n + 1], grid, grid, offset)
      }
    }
  }

  map_of(grid, grid, found, list_numbers, proof_only(window), proof_only(Stride(1)))
}

const center = Offset { x: 0, y: 0, z: 0 }

// Returns the offset or its opposite, whichever points forward.
fn forward(offset: Offset) -> Offset {
  if (offset.x, offset.y, offset.z) >= (0, 0, 0) { offset } else { offset.opposite() }
}

// Pairs each output cell with the input cell at `output * stride + offset`, in the same scan.
pub fn NeighborMap.between(
  inputs: Grid,
  outputs: Grid,
  window: Window,
  stride: Stride = Stride(1),
) -> NeighborMap {
  claim result.has_pairs_of(inputs, outputs, window, stride)
  claim result.stays_in_scans(inputs, outputs)

  found = search(inputs, outputs, window.offsets, stride)
  list_numbers =
    List.filled_by(window.offsets.size, k => ListNumbers { gather: 2 * k, scatter: 2 * k + 1 })
  map_of(inputs, outputs, found, list_numbers, proof_only(window), proof_only(stride))
}

fn map_of(
  inputs: Grid,
  outputs: Grid,
  take found: Found,
  take list_numbers: List<ListNumbers>,
  window: ProofOnly<Window>,
  stride: ProofOnly<Stride>,
) -> NeighborMap {
  proved require list_numbers.size == window.offsets.size
  proved require every k, offset in window.offsets {
    list_numbers[k].is_for(found.lists, inputs, outputs, offset, stride)
  }

  claim result.has_pairs_of(inputs, outputs, window, stride)
    and result.stays_in_scans(inputs, outputs)

  prove every k, numbers in list_numbers {
    are_sound(found.lists[numbers.gather], found.lists[numbers.scatter], inputs, outputs)
  } by {
    no_row_twice(
      found.lists[numbers.gather],
      found.lists[numbers.scatter],
      inputs,
      outputs,
      window.offsets[k],
      stride,
    )
  }

  NeighborMap {
    input_size: inputs.size(),
    output_size: outputs.size(),
    probes: found.probes,
    lists: found.lists,
    list_numbers,
  }
}

// Returns the map that leads from this one's outputs back to its inputs. A filter on it is the
// transposed filter, so it takes the features of this one's outputs. The lists are copied, unless
// this is the caller's last use of a map that it owns.
pub fn NeighborMap.turned(take self) -> NeighborMap {
  claim result.input_size == @output_size and result.output_size == @input_size
  claim result.probes == 0 and result.offset_count() == @offset_count()
  claim every k in 0..@offset_count() {
    result.gather(k) == @scatter(k) and result.scatter(k) == @gather(k)
  }

  NeighborMap {
    input_size: @output_size,
    output_size: @input_size,
    probes: 0,
    lists: @lists,
    list_numbers: @list_numbers.map(numbers => ListNumbers {
      gather: numbers.scatter,
      scatter: numbers.gather,
    }),
  }
}

pub fn NeighborMap.offset_count(self) -> Size { @list_numbers.size }

// The number of pairs for all of the offsets together.
pub fn NeighborMap.pair_count(self) -> Int {
  claim result == range_list(0, @offset_count()).sum(k => @gather(k).size)

  @list_numbers.sum(numbers => @lists[numbers.gather].size)
}

// Returns the input rows to read for offset number k.
pub fn NeighborMap.gather(self, k: Int) -> [u32] {
  require 0 <= k < @offset_count()
  claim are_rows(result, @input_size)

  @lists[@list_numbers[k].gather]
}

// Returns the output rows to add to for offset number k.
pub fn NeighborMap.scatter(self, k: Int) -> [u32] {
  require 0 <= k < @offset_count()
  claim are_rows(result, @output_size) and result.size == @gather(k).size

  @lists[@list_numbers[k].scatter]
}

// Where an output row is in the lists of offset number k.
pub spec fn NeighborMap.position(self, k: Int, output: Int) -> Int? {
  opaque
  if 0 <= k < @offset_count() { @scatter(k).find_where(row => row == output) } else { none }
}

// The input row that feeds an output row at offset number k.
pub spec fn NeighborMap.source(self, k: Int, output: Int) -> Int? {
  opaque
  if 0 <= k < @offset_count() { item(@gather(k), try @position(k, output)) } else { none }
}

// Whether each offset's lists have every pair of cells that are that far apart, once, and no other.
pub spec fn NeighborMap.has_pairs_of(
  self,
  inputs: Grid,
  outputs: Grid,
  window: Window,
  stride: Stride,
) -> Bool {
  @input_size == inputs.size()
    and @output_size == outputs.size()
    and @offset_count() == window.offsets.size
    and every k, offset in window.offsets {
      are_lists_of(@gather(k), @scatter(k), inputs, outputs, offset, stride)
    }
}

spec fn NeighborMap.stays_in_scans(self, inputs: Grid, outputs: Grid) -> Bool {
  every k in 0..@offset_count() {
    every i, row in @gather(k) {
      inputs.by_row.get(row) is some(input)
        and outputs.by_row.get(@scatter(k)[i]) is some(output)
        and input.scan == output.scan
    }
  }
}
