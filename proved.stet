// The rules that take more than one call, in the words of the package's users. Each is a `pub proof
// fn`, and promises just what its claims say, given what it requires. The rest of its body, and the
// lemmas in proofs/proved.stet, are only the reasoning. A grid's `by_row` is its cells, by row.

part proofs/proved

import ./cells { Cell, Offset, Stride, feeds }
import ./filters { Filter }
import ./grid { Grid }
import ./neighbors { NeighborMap }
import ./pooling { MaxFilter }
import ./windows { Window }

// ---- Rows and coarsening ----

// Every cell that was given has a row of its own, and no other cell has one.
pub proof fn only_given_cells_have_rows(cells: [Cell], cell: Cell) {
  claim if Grid(cells) returns grid and grid.row_of(cell) returns found {
    if found is some(row) {
      cells.has(cell) and grid.by_row.get(row) == cell
    } else {
      not cells.has(cell)
    }
  }
}

// A coarse grid has a cell exactly when the block under it has a fine cell, in the same scan.
pub proof fn coarse_cells_cover_blocks(grid: Grid, stride: Stride, coarse: Cell) {
  claim if grid.coarsened(stride) returns coarser {
    coarser.by_row.has(coarse) == any cell in grid.by_row {
      cell.scan == coarse.scan
        and 0 <= cell.x - coarse.x * stride.x < stride.x
        and 0 <= cell.y - coarse.y * stride.y < stride.y
        and 0 <= cell.z - coarse.z * stride.z < stride.z
    }
  }
}

// ---- Full grids, which every filter is compared with ----

// A full grid has the features of the cells that are occupied, and zeros everywhere else.
spec data FullGrid { cells: List<Cell>, features: List<i16>, channels: Int }

spec fn FullGrid.at(self, scan: Int, x: Int, y: Int, z: Int, channel: Int) -> Int {
  row = find_cell(@cells, scan, x, y, z) else return 0
  @features.get(row * @channels + channel) else 0
}

spec fn find_cell(cells: [Cell], scan: Int, x: Int, y: Int, z: Int) -> Int? {
  cells.find_where(cell => cell.scan == scan and cell.x == x and cell.y == y and cell.z == z)
}

// ---- Summing filters ----

// The textbook filter, which knows nothing of lists or of which cells are empty.
spec fn FullGrid.filtered(
  self,
  filter: Filter,
  window: Window,
  stride: Stride,
  cell: Cell,
  channel: Int,
) -> Int {
  range_list(0, window.offsets.size).sum(
    k => @tap(
      filter,
      k,
      window.offsets.get(k) else Offset { x: 0, y: 0, z: 0 },
      stride,
      cell,
      channel,
    )
  )
}

// What one channel of an output cell gets at offset number k.
spec fn FullGrid.tap(
  self,
  filter: Filter,
  k: Int,
  offset: Offset,
  stride: Stride,
  cell: Cell,
  channel: Int,
) -> Int {
  (x, y, z) =
    (cell.x * stride.x + offset.x, cell.y * stride.y + offset.y, cell.z * stride.z + offset.z)
  range_list(0, @channels).sum(i => @at(cell.scan, x, y, z, i) * filter.weight(k, i, channel))
}

// Whether every output cell has the sums of the textbook filter.
spec fn are_full_grids(
  sums: [Int],
  filter: Filter,
  features: [i16],
  inputs: Grid,
  outputs: Grid,
  window: Window,
  stride: Stride,
) -> Bool {
  full = FullGrid { cells: inputs.by_row, features, channels: filter.input_channels }
  every row, cell in outputs.by_row {
    every channel in 0..filter.output_channels {
      sums.get(row * filter.output_channels + channel)
        == full.filtered(filter, window, stride, cell, channel)
    }
  }
}

// On the lists between two grids, a summing filter gives what it would give on a full grid.
pub proof fn sums_between_grids_match_full_grids(
  filter: Filter,
  features: [i16],
  inputs: Grid,
  outputs: Grid,
  window: Window,
  stride: Stride,
) {
  claim if NeighborMap.between(inputs, outputs, window, stride) returns map
      and filter.apply(map, features) returns sums {
    are_full_grids(sums, filter, features, inputs, outputs, window, stride)
  }

  if NeighborMap.between(inputs, outputs, window, stride) returns map
      and filter.apply(map, features) returns sums {
    sums_match(sums, filter, features, map, inputs, outputs, window, stride)
  }
}

// On the lists within a grid, which use symmetry, a summing filter gives what it would give on a
// full grid.
pub proof fn sums_within_a_grid_match_full_grids(
  filter: Filter,
  features: [i16],
  grid: Grid,
  window: Window,
) {
  claim if NeighborMap.within(grid, window) returns map
      and filter.apply(map, features) returns sums {
    are_full_grids(sums, filter, features, grid, grid, window, Stride(1))
  }

  if NeighborMap.within(grid, window) returns map and filter.apply(map, features) returns sums {
    sums_match(sums, filter, features, map, grid, grid, window, Stride(1))
  }
}

// ---- Summing filters on turned lists ----

// The transposed filter, in which each coarse cell adds to the fine cell at each of its offsets.
// The empty ones are left out, since they'd add zero.
spec fn FullGrid.transposed(
  self,
  filter: Filter,
  window: Window,
  stride: Stride,
  fine: Cell,
  channel: Int,
) -> Int {
  range_list(0, window.offsets.size).sum(
    k => @added(
      filter,
      k,
      window.offsets.get(k) else Offset { x: 0, y: 0, z: 0 },
      stride,
      fine,
      channel,
      @cells.size,
    )
  )
}

// What the first `count` coarse cells add to a fine one at one offset.
spec fn FullGrid.added(
  self,
  filter: Filter,
  k: Int,
  offset: Offset,
  stride: Stride,
  fine: Cell,
  channel: Int,
  count: Int,
) -> Int {
  row = count - 1
  coarse = @cells.get(row) else return 0
  earlier = @added(filter, k, offset, stride, fine, channel, row)
  if not feeds(fine, coarse, offset, stride) { return earlier }
  earlier + range_list(0, @channels)
    .sum(i => (@features.get(row * @channels + i) else 0) * filter.weight(k, i, channel))
}

// Whether every fine cell has the sums of the transposed filter.
spec fn are_transposed(
  sums: [Int],
  filter: Filter,
  features: [i16],
  fine: Grid,
  coarse: Grid,
  window: Window,
  stride: Stride,
) -> Bool {
  full = FullGrid { cells: coarse.by_row, features, channels: filter.input_channels }
  every row, cell in fine.by_row {
    every channel in 0..filter.output_channels {
      sums.get(row * filter.output_channels + channel)
        == full.transposed(filter, window, stride, cell, channel)
    }
  }
}

// On the turned lists between two grids, a summing filter gives what the transposed filter would.
pub proof fn turned_sums_between_grids_are_transposed(
  filter: Filter,
  features: [i16],
  fine: Grid,
  coarse: Grid,
  window: Window,
  stride: Stride,
) {
  claim if NeighborMap.between(fine, coarse, window, stride) returns down
      and down.turned() returns up
      and filter.apply(up, features) returns sums {
    are_transposed(sums, filter, features, fine, coarse, window, stride)
  }

  if NeighborMap.between(fine, coarse, window, stride) returns down
      and down.turned() returns up
      and filter.apply(up, features) returns sums {
    turned_sums_match(sums, filter, features, up, fine, coarse, window, stride)
  }
}

// On the turned lists within a grid, a summing filter gives what the transposed filter would.
pub proof fn turned_sums_within_a_grid_are_transposed(
  filter: Filter,
  features: [i16],
  grid: Grid,
  window: Window,
) {
  claim if NeighborMap.within(grid, window) returns map
      and map.turned() returns turned
      and filter.apply(turned, features) returns sums {
    are_transposed(sums, filter, features, grid, grid, window, Stride(1))
  }

  if NeighborMap.within(grid, window) returns map
      and map.turned() returns turned
      and filter.apply(turned, features) returns sums {
    turned_sums_match(sums, filter, features, turned, grid, grid, window, Stride(1))
  }
}

// ---- Max filters ----

// One channel of the cell that an output reads at an offset, whether or not it's empty.
spec fn FullGrid.read_by(self, cell: Cell, offset: Offset, stride: Stride, channel: Int) -> Int {
  (x, y, z) =
    (cell.x * stride.x + offset.x, cell.y * stride.y + offset.y, cell.z * stride.z + offset.z)
  @at(cell.scan, x, y, z, channel)
}

// The textbook max filter gives the largest value in a window, or zero if it has no offsets.
spec fn FullGrid.pools_to(
  self,
  window: Window,
  stride: Stride,
  cell: Cell,
  channel: Int,
  value: Int,
) -> Bool {
  if window.offsets.size == 0 { return value == 0 }
  (every offset in window.offsets { @read_by(cell, offset, stride, channel) <= value })
    and any offset in window.offsets { @read_by(cell, offset, stride, channel) == value }
}

// Whether every output cell has the maximums of the textbook max filter.
spec fn are_full_maximums(
  maximums: [i16],
  filter: MaxFilter,
  features: [i16],
  inputs: Grid,
  outputs: Grid,
  window: Window,
  stride: Stride,
) -> Bool {
  full = FullGrid { cells: inputs.by_row, features, channels: filter.channels }
  maximums.size == outputs.by_row.size * filter.channels and every row, cell in outputs.by_row {
    every channel in 0..filter.channels {
      maximums.get(row * filter.channels + channel) is some(maximum)
        and full.pools_to(window, stride, cell, channel, maximum)
    }
  }
}

// On the lists between two grids, a max filter gives what it would give on a full grid.
pub proof fn maximums_between_grids_match_full_grids(
  filter: MaxFilter,
  features: [i16],
  inputs: Grid,
  outputs: Grid,
  window: Window,
  stride: Stride,
) {
  claim if NeighborMap.between(inputs, outputs, window, stride) returns map
      and filter.apply(map, features) returns maximums {
    are_full_maximums(maximums, filter, features, inputs, outputs, window, stride)
  }

  if NeighborMap.between(inputs, outputs, window, stride) returns map
      and filter.apply(map, features) returns maximums {
    maximums_match(maximums, filter, features, map, inputs, outputs, window, stride)
  }
}

// On the lists within a grid, a max filter gives what it would give on a full grid.
pub proof fn maximums_within_a_grid_match_full_grids(
  filter: MaxFilter,
  features: [i16],
  grid: Grid,
  window: Window,
) {
  claim if NeighborMap.within(grid, window) returns map
      and filter.apply(map, features) returns maximums {
    are_full_maximums(maximums, filter, features, grid, grid, window, Stride(1))
  }

  if NeighborMap.within(grid, window) returns map and filter.apply(map, features) returns maximums {
    maximums_match(maximums, filter, features, map, grid, grid, window, Stride(1))
  }
}

spec fn have_same_offsets(a: Window, b: Window) -> Bool {
  (every offset in a.offsets { b.offsets.has(offset) })
    and every offset in b.offsets { a.offsets.has(offset) }
}

// Between two grids, windows with the same offsets give the same maximums, in any order and with
// any repeats.
pub proof fn maximums_between_grids_ignore_offset_order_and_repeats(
  filter: MaxFilter,
  features: [i16],
  inputs: Grid,
  outputs: Grid,
  window: Window,
  other: Window,
  stride: Stride,
) {
  require have_same_offsets(window, other)
  claim if NeighborMap.between(inputs, outputs, window, stride) returns map
      and NeighborMap.between(inputs, outputs, other, stride) returns other_map
      and filter.apply(map, features) returns first
      and filter.apply(other_map, features) returns second {
    first == second
  }

  if NeighborMap.between(inputs, outputs, window, stride) returns map
      and NeighborMap.between(inputs, outputs, other, stride) returns other_map
      and filter.apply(map, features) returns first
      and filter.apply(other_map, features) returns second {
    maximums_match(first, filter, features, map, inputs, outputs, window, stride)
    maximums_match(second, filter, features, other_map, inputs, outputs, other, stride)
    same_maximums(first, second, filter, features, inputs, outputs, window, other, stride)
  }
}

// Within a grid, windows with the same offsets give the same maximums, in any order and with any
// repeats.
pub proof fn maximums_within_a_grid_ignore_offset_order_and_repeats(
  filter: MaxFilter,
  features: [i16],
  grid: Grid,
  window: Window,
  other: Window,
) {
  require have_same_offsets(window, other)
  claim if NeighborMap.within(grid, window) returns map
      and NeighborMap.within(grid, other) returns other_map
      and filter.apply(map, features) returns first
      and filter.apply(other_map, features) returns second {
    first == second
  }

  if NeighborMap.within(grid, window) returns map
      and NeighborMap.within(grid, other) returns other_map
      and filter.apply(map, features) returns first
      and filter.apply(other_map, features) returns second {
    maximums_match(first, filter, features, map, grid, grid, window, Stride(1))
    maximums_match(second, filter, features, other_map, grid, grid, other, Stride(1))
    same_maximums(first, second, filter, features, grid, grid, window, other, Stride(1))
  }
}

// On any map, turned or not, no maximum is smaller than an input that the lists pair it with.
pub proof fn no_input_is_above_its_maximum(
  filter: MaxFilter,
  features: [i16],
  map: NeighborMap,
  k: Int,
  pair: Int,
  channel: Int,
) {
  require 0 <= k < map.offset_count(),
    0 <= pair < map.gather(k).size,
    0 <= channel < filter.channels

  spec (input, output) = (Int(map.gather(k)[pair]), Int(map.scatter(k)[pair]))
  claim if filter.apply(map, features) returns maximums {
    maximums[output * filter.channels + channel] >= features[input * filter.channels + channel]
  }

  sources_are_listed(map, k)
}

// On any map, a channel's maximums stay the same, whatever is in the other channels.
pub proof fn maximums_ignore_other_channels(
  filter: MaxFilter,
  features: [i16],
  others: [i16],
  map: NeighborMap,
  channel: Int,
) {
  require 0 <= channel < filter.channels
  require every row in 0..map.input_size {
    features.get(row * filter.channels + channel) == others.get(row * filter.channels + channel)
  }

  claim if filter.apply(map, features) returns first and filter.apply(map, others) returns second {
    every row in 0..map.output_size {
      first[row * filter.channels + channel] == second[row * filter.channels + channel]
    }
  }

  prove every k in 0..map.offset_count() {
    every row in 0..map.output_size {
      filter.feature(features, map.source(k, row), channel)
        == filter.feature(others, map.source(k, row), channel)
    }
  }
}

// ---- Reached and spread grids ----

// Outside a reached grid, a full grid's summing filter gives zero.
pub proof fn reached_grids_lose_nothing(
  filter: Filter,
  features: [i16],
  fine: Grid,
  window: Window,
  stride: Stride,
  cell: Cell,
  channel: Int,
) {
  spec full = FullGrid { cells: fine.by_row, features, channels: filter.input_channels }
  claim if fine.reached(window, stride) returns coarse and not coarse.by_row.has(cell) {
    full.filtered(filter, window, stride, cell, channel) == 0
  }

  if fine.reached(window, stride) returns coarse and not coarse.by_row.has(cell) {
    prove every k, offset in window.offsets {
      full.tap(filter, k, offset, stride, cell, channel) == 0
    }
  }
}

// Outside a spread grid, a full grid's transposed filter gives zero.
pub proof fn spread_grids_lose_nothing(
  filter: Filter,
  features: [i16],
  coarse: Grid,
  window: Window,
  stride: Stride,
  cell: Cell,
  channel: Int,
) {
  spec full = FullGrid { cells: coarse.by_row, features, channels: filter.input_channels }
  claim if coarse.spread(window, stride) returns fine and not fine.by_row.has(cell) {
    full.transposed(filter, window, stride, cell, channel) == 0
  }

  if coarse.spread(window, stride) returns fine and not fine.by_row.has(cell) {
    prove every k, offset in window.offsets {
      full.added(filter, k, offset, stride, cell, channel, full.cells.size) == 0
    } by {
      one_cell_adds(full, filter, k, offset, stride, cell, channel, full.cells.size, none)
    }
  }
}

// Every cell of a reached grid is in a pair with the given grid.
pub proof fn reached_grids_waste_nothing(fine: Grid, window: Window, stride: Stride, row: u32) {
  claim if fine.reached(window, stride) returns coarse
      and NeighborMap.between(fine, coarse, window, stride) returns map
      and row < coarse.size() {
    any k in 0..map.offset_count() { map.scatter(k).has(row) }
  }

  if fine.reached(window, stride) returns coarse
      and NeighborMap.between(fine, coarse, window, stride) returns map
      and row < coarse.size() {
    prove coarse.by_row.has(coarse.by_row[row])
    prove every input, cell in fine.by_row {
      every k, offset in window.offsets {
        if feeds(cell, coarse.by_row[row], offset, stride) { map.scatter(k).has(row) }
      }
    } by {
      pair_is_listed(map.gather(k), map.scatter(k), fine, coarse, offset, stride, u32(input), row)
    }
  }
}

// Every cell of a spread grid is in a pair with the given grid.
pub proof fn spread_grids_waste_nothing(coarse: Grid, window: Window, stride: Stride, row: u32) {
  claim if coarse.spread(window, stride) returns fine
      and NeighborMap.between(fine, coarse, window, stride) returns map
      and row < fine.size() {
    any k in 0..map.offset_count() { map.gather(k).has(row) }
  }

  if coarse.spread(window, stride) returns fine
      and NeighborMap.between(fine, coarse, window, stride) returns map
      and row < fine.size() {
    prove fine.by_row.has(fine.by_row[row])
    prove every output, cell in coarse.by_row {
      every k, offset in window.offsets {
        if feeds(fine.by_row[row], cell, offset, stride) { map.gather(k).has(row) }
      }
    } by {
      pair_is_listed(map.gather(k), map.scatter(k), fine, coarse, offset, stride, row, u32(output))
    }
  }
}

// Shuffling a cloud never changes which cells its reached or spread grid has.
pub proof fn shuffling_keeps_reached_and_spread_cells(
  cells: [Cell],
  shuffled: [Cell],
  window: Window,
  stride: Stride,
  cell: Cell,
) {
  require is_permutation(cells, shuffled)
  claim if Grid(cells) returns grid
      and Grid(shuffled) returns other
      and grid.reached(window, stride) returns a
      and other.reached(window, stride) returns b {
    a.by_row.has(cell) == b.by_row.has(cell)
  }

  claim if Grid(cells) returns grid
      and Grid(shuffled) returns other
      and grid.spread(window, stride) returns a
      and other.spread(window, stride) returns b {
    a.by_row.has(cell) == b.by_row.has(cell)
  }

  if Grid(cells) returns grid and Grid(shuffled) returns other {
    prove every given in grid.by_row { other.by_row.has(given) }
    prove every given in other.by_row { grid.by_row.has(given) }
  }
}
