// The rules that take more than one call, in the words of the package's users.

import ./cells { Cell, Offset, Stride, feeds }
import ./filters { Filter }
import ./grid { Grid, are_lists_of }
import ./neighbors { NeighborMap, sources_are_listed }
import ./vectors { Pair, times_listed }
import ./windows { Window }

// A full grid has the features of the cells that are occupied, and zeros everywhere else.
spec data FullGrid { cells: List<Cell>, features: List<i16>, channels: Int }

spec fn FullGrid.at(self, scan: Int, x: Int, y: Int, z: Int, channel: Int) -> Int {
  row = @cells.find_where(cell => cell.scan == scan and cell.x == x and cell.y == y and cell.z == z)
    else return 0
  @features.get(row * @channels + channel) else 0
}

// The textbook filter, which knows nothing of lists or of which cells are empty.
spec fn FullGrid.filtered(
  self,
  filter: Filter,
  window: Window,
  stride: Stride,
  cell: Cell,
  channel: Int,
) -> Int {
  range_list(0, window.offsets.size).sum(
    k => @tap(
      filter,
      k,
      window.offsets.get(k) else Offset { x: 0, y: 0, z: 0 },
      stride,
      cell,
      channel,
    )
  )
}

spec fn FullGrid.tap(
  self,
  filter: Filter,
  k: Int,
  offset: Offset,
  stride: Stride,
  cell: Cell,
  channel: Int,
) -> Int {
  (x, y, z) =
    (cell.x * stride.x + offset.x, cell.y * stride.y + offset.y, cell.z * stride.z + offset.z)
  range_list(0, @channels).sum(i => @at(cell.scan, x, y, z, i) * filter.weight(k, i, channel))
}

spec fn are_full_grids(
  sums: [Int],
  filter: Filter,
  features: [i16],
  inputs: Grid,
  outputs: Grid,
  window: Window,
  stride: Stride,
) -> Bool {
  full = FullGrid { cells: inputs.by_row, features, channels: filter.input_channels }
  every row, cell in outputs.by_row {
    every channel in 0..filter.output_channels {
      sums.get(row * filter.output_channels + channel)
        == full.filtered(filter, window, stride, cell, channel)
    }
  }
}

// At every output cell, a filter gives what it would give on a full grid.
pub proof fn filters_match_full_grids(
  filter: Filter,
  features: [i16],
  inputs: Grid,
  outputs: Grid,
  window: Window,
  stride: Stride,
) {
  claim if NeighborMap.between(inputs, outputs, window, stride) returns map
      and filter.apply(map, features) returns sums {
    are_full_grids(sums, filter, features, inputs, outputs, window, stride)
  }

  if NeighborMap.between(inputs, outputs, window, stride) returns map
      and filter.apply(map, features) returns sums {
    sums_match(sums, filter, features, map, inputs, outputs, window, stride)
  }
}

// Using symmetry doesn't change that.
pub proof fn symmetry_matches_too(filter: Filter, features: [i16], grid: Grid, window: Window) {
  claim if NeighborMap.within(grid, window) returns map
      and filter.apply(map, features) returns sums {
    are_full_grids(sums, filter, features, grid, grid, window, Stride(1))
  }

  if NeighborMap.within(grid, window) returns map and filter.apply(map, features) returns sums {
    sums_match(sums, filter, features, map, grid, grid, window, Stride(1))
  }
}

// Every cell that was given has a row of its own, and no other cell has one.
pub proof fn only_given_cells_have_rows(cells: [Cell], cell: Cell) {
  claim if Grid(cells) returns grid and grid.row_of(cell) returns found {
    if found is some(row) {
      cells.has(cell) and grid.by_row.get(row) == cell
    } else {
      not cells.has(cell)
    }
  }
}

// A coarse grid has a cell exactly when the block under it has a fine cell, in the same scan.
pub proof fn coarse_cells_cover_blocks(grid: Grid, stride: Stride, coarse: Cell) {
  claim if grid.coarsened(stride) returns coarser {
    coarser.by_row.has(coarse) == any cell in grid.by_row {
      cell.scan == coarse.scan
        and 0 <= cell.x - coarse.x * stride.x < stride.x
        and 0 <= cell.y - coarse.y * stride.y < stride.y
        and 0 <= cell.z - coarse.z * stride.z < stride.z
    }
  }
}

proof fn sums_match(
  sums: [Int],
  filter: Filter,
  features: [i16],
  map: NeighborMap,
  inputs: Grid,
  outputs: Grid,
  window: Window,
  stride: Stride,
) {
  require map.has_pairs_of(inputs, outputs, window, stride),
    sums.size == map.output_size * filter.output_channels
  require every row in 0..map.output_size {
    every channel in 0..filter.output_channels {
      (sums.get(row * filter.output_channels + channel) else 0)
        == filter.sum(map, features, row, channel)
    }
  }

  claim are_full_grids(sums, filter, features, inputs, outputs, window, stride)

  full = FullGrid { cells: inputs.by_row, features, channels: filter.input_channels }
  prove every row, cell in outputs.by_row {
    every channel in 0..filter.output_channels {
      sums.get(row * filter.output_channels + channel)
        == full.filtered(filter, window, stride, cell, channel)
    }
  } by {
    prove 0 <= row * filter.output_channels + channel < sums.size
    prove every k, offset in window.offsets {
      filter.share(k, features, map.source(k, row), channel)
        == full.tap(filter, k, offset, stride, cell, channel)
    } by {
      shares_match(filter, features, map, inputs, outputs, k, offset, stride, row, channel)
    }
  }
}

proof fn shares_match(
  filter: Filter,
  features: [i16],
  map: NeighborMap,
  inputs: Grid,
  outputs: Grid,
  k: Int,
  offset: Offset,
  stride: Stride,
  row: Int,
  channel: Int,
) {
  require 0 <= k < map.offset_count(),
    0 <= row < outputs.by_row.size,
    map.output_size == outputs.by_row.size
  require are_lists_of(map.gather(k), map.scatter(k), inputs, outputs, offset, stride)

  spec full = FullGrid { cells: inputs.by_row, features, channels: filter.input_channels }
  spec cell = outputs.by_row[row]
  claim filter.share(k, features, map.source(k, row), channel)
    == full.tap(filter, k, offset, stride, cell, channel)

  sources_are_listed(map, k)
  prove every input, each in inputs.by_row {
    feeds(each, cell, offset, stride) == (map.source(k, row) == input)
  } by {
    prove (times_listed(map.gather(k), map.scatter(k), map.gather(k).size, Pair {
      left: input,
      right: row,
    }) > 0) == feeds(each, cell, offset, stride)
  }

  prove if map.source(k, row) is some(input) {
    times_listed(map.gather(k), map.scatter(k), map.gather(k).size, Pair {
      left: input,
      right: row,
    }) > 0 and 0 <= input < inputs.by_row.size
  }

  (x, y, z) =
    (cell.x * stride.x + offset.x, cell.y * stride.y + offset.y, cell.z * stride.z + offset.z)
  prove every i in 0..filter.input_channels {
    full.at(cell.scan, x, y, z, i) == filter.feature(features, map.source(k, row), i)
  }
}
