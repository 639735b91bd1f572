// Why lists that have just their pairs make a filter match a full grid's.

part of proved

import ../grid { are_lists_of }
import ../neighbors { sources_are_listed }
import ../vectors { Pair, times_listed }

proof fn sums_match(
  sums: [Int],
  filter: Filter,
  features: [i16],
  map: NeighborMap,
  inputs: Grid,
  outputs: Grid,
  window: Window,
  stride: Stride,
) {
  require map.has_pairs_of(inputs, outputs, window, stride),
    sums.size == map.output_size * filter.output_channels
  require every row in 0..map.output_size {
    every channel in 0..filter.output_channels {
      (sums.get(row * filter.output_channels + channel) else 0)
        == filter.sum(map, features, row, channel)
    }
  }

  claim are_full_grids(sums, filter, features, inputs, outputs, window, stride)

  full = FullGrid { cells: inputs.by_row, features, channels: filter.input_channels }
  prove every row, cell in outputs.by_row {
    every channel in 0..filter.output_channels {
      sums.get(row * filter.output_channels + channel)
        == full.filtered(filter, window, stride, cell, channel)
    }
  } by {
    prove 0 <= row * filter.output_channels + channel < sums.size
    prove every k, offset in window.offsets {
      filter.share(k, features, map.source(k, row), channel)
        == full.tap(filter, k, offset, stride, cell, channel)
    } by {
      shares_match(filter, features, map, inputs, outputs, k, offset, stride, row, channel)
    }
  }
}

proof fn shares_match(
  filter: Filter,
  features: [i16],
  map: NeighborMap,
  inputs: Grid,
  outputs: Grid,
  k: Int,
  offset: Offset,
  stride: Stride,
  row: Int,
  channel: Int,
) {
  require 0 <= k < map.offset_count(),
    0 <= row < outputs.by_row.size,
    map.output_size == outputs.by_row.size
  require are_lists_of(map.gather(k), map.scatter(k), inputs, outputs, offset, stride)

  spec full = FullGrid { cells: inputs.by_row, features, channels: filter.input_channels }
  spec cell = outputs.by_row[row]
  claim filter.share(k, features, map.source(k, row), channel)
    == full.tap(filter, k, offset, stride, cell, channel)

  source_feeds(map, inputs, outputs, k, offset, stride, row)
  (x, y, z) =
    (cell.x * stride.x + offset.x, cell.y * stride.y + offset.y, cell.z * stride.z + offset.z)
  prove every i in 0..filter.input_channels {
    full.at(cell.scan, x, y, z, i) == filter.feature(features, map.source(k, row), i)
  }
}

// An output's source is the one input cell that feeds it at that offset.
proof fn source_feeds(
  map: NeighborMap,
  inputs: Grid,
  outputs: Grid,
  k: Int,
  offset: Offset,
  stride: Stride,
  row: Int,
) {
  require 0 <= k < map.offset_count(),
    0 <= row < outputs.by_row.size,
    map.output_size == outputs.by_row.size
  require are_lists_of(map.gather(k), map.scatter(k), inputs, outputs, offset, stride)

  spec cell = outputs.by_row[row]
  spec (x, y, z) =
    (cell.x * stride.x + offset.x, cell.y * stride.y + offset.y, cell.z * stride.z + offset.z)
  claim map.source(k, row) == find_cell(inputs.by_row, cell.scan, x, y, z)

  sources_are_listed(map, k)
  prove every input, each in inputs.by_row {
    feeds(each, cell, offset, stride) == (map.source(k, row) == input)
  } by {
    prove (times_listed(map.gather(k), map.scatter(k), map.gather(k).size, Pair {
      left: input,
      right: row,
    }) > 0) == feeds(each, cell, offset, stride)
  }

  prove if map.source(k, row) is some(input) {
    times_listed(map.gather(k), map.scatter(k), map.gather(k).size, Pair {
      left: input,
      right: row,
    }) > 0 and 0 <= input < inputs.by_row.size
  }
}

proof fn maximums_match(
  maximums: [i16],
  filter: MaxFilter,
  features: [i16],
  map: NeighborMap,
  inputs: Grid,
  outputs: Grid,
  window: Window,
  stride: Stride,
) {
  require map.has_pairs_of(inputs, outputs, window, stride),
    maximums.size == map.output_size * filter.channels,
    filter.has_maximums(map, features, maximums, map.output_size)
  claim are_full_maximums(maximums, filter, features, inputs, outputs, window, stride)

  full = FullGrid { cells: inputs.by_row, features, channels: filter.channels }
  prove every row, cell in outputs.by_row {
    every channel in 0..filter.channels {
      maximums.get(row * filter.channels + channel) is some(maximum)
        and full.pools_to(window, stride, cell, channel, maximum)
    }
  } by {
    prove every k, offset in window.offsets {
      filter.feature(features, map.source(k, row), channel)
        == full.read_by(cell, offset, stride, channel)
    } by {
      source_feeds(map, inputs, outputs, k, offset, stride, row)
    }
  }
}

proof fn same_maximums(
  first: [i16],
  second: [i16],
  filter: MaxFilter,
  features: [i16],
  inputs: Grid,
  outputs: Grid,
  window: Window,
  other: Window,
  stride: Stride,
) {
  require have_same_offsets(window, other),
    are_full_maximums(first, filter, features, inputs, outputs, window, stride),
    are_full_maximums(second, filter, features, inputs, outputs, other, stride)
  claim first == second

  full = FullGrid { cells: inputs.by_row, features, channels: filter.channels }
  prove every at in 0..first.size { first[at] == second[at] } by {
    (row, channel) = (at / filter.channels, at % filter.channels)
    prove full.pools_to(window, stride, outputs.by_row[row], channel, first[at])
    prove full.pools_to(other, stride, outputs.by_row[row], channel, second[at])
  }
}

proof fn turned_sums_match(
  sums: [Int],
  filter: Filter,
  features: [i16],
  up: NeighborMap,
  fine: Grid,
  coarse: Grid,
  window: Window,
  stride: Stride,
) {
  require up.output_size == fine.by_row.size,
    up.input_size == coarse.by_row.size,
    up.offset_count() == window.offsets.size
  require every k, offset in window.offsets {
    are_lists_of(up.scatter(k), up.gather(k), fine, coarse, offset, stride)
  }

  require sums.size == up.output_size * filter.output_channels
  require every row in 0..up.output_size {
    every channel in 0..filter.output_channels {
      (sums.get(row * filter.output_channels + channel) else 0)
        == filter.sum(up, features, row, channel)
    }
  }

  claim are_transposed(sums, filter, features, fine, coarse, window, stride)

  full = FullGrid { cells: coarse.by_row, features, channels: filter.input_channels }
  prove every row, cell in fine.by_row {
    every channel in 0..filter.output_channels {
      sums.get(row * filter.output_channels + channel)
        == full.transposed(filter, window, stride, cell, channel)
    }
  } by {
    prove 0 <= row * filter.output_channels + channel < sums.size
    prove every k, offset in window.offsets {
      filter.share(k, features, up.source(k, row), channel)
        == full.added(filter, k, offset, stride, cell, channel, full.cells.size)
    } by {
      turned_source(up, fine, coarse, k, offset, stride, row)
      one_cell_adds(
        full,
        filter,
        k,
        offset,
        stride,
        cell,
        channel,
        full.cells.size,
        up.source(k, row),
      )
    }
  }
}

// A fine cell's source is the one coarse cell that adds to it at that offset.
proof fn turned_source(
  up: NeighborMap,
  fine: Grid,
  coarse: Grid,
  k: Int,
  offset: Offset,
  stride: Stride,
  row: Int,
) {
  require 0 <= k < up.offset_count(), 0 <= row < fine.by_row.size
  require up.output_size == fine.by_row.size, up.input_size == coarse.by_row.size
  require are_lists_of(up.scatter(k), up.gather(k), fine, coarse, offset, stride)

  claim if up.source(k, row) is some(input) { 0 <= input < coarse.by_row.size }
  claim every input, cell in coarse.by_row {
    feeds(fine.by_row[row], cell, offset, stride) == (up.source(k, row) == input)
  }

  sources_are_listed(up, k)
  prove every input, cell in coarse.by_row {
    feeds(fine.by_row[row], cell, offset, stride) == (up.source(k, row) == input)
  } by {
    prove (times_listed(up.scatter(k), up.gather(k), up.scatter(k).size, Pair {
      left: row,
      right: input,
    }) > 0) == feeds(fine.by_row[row], cell, offset, stride)
  }
}

proof fn one_cell_adds(
  full: FullGrid,
  filter: Filter,
  k: Int,
  offset: Offset,
  stride: Stride,
  fine: Cell,
  channel: Int,
  count: Int,
  source: Int?,
) {
  require full.channels == filter.input_channels, 0 <= count <= full.cells.size
  require every row, cell in full.cells { feeds(fine, cell, offset, stride) == (source == row) }
  decreases count
  claim full.added(filter, k, offset, stride, fine, channel, count)
    == if source is some(row) and 0 <= row < count {
      filter.share(k, full.features, source, channel)
    } else {
      0
    }

  if count > 0 {
    one_cell_adds(full, filter, k, offset, stride, fine, channel, count - 1, source)
  }
}

proof fn pair_is_listed(
  gather: [u32],
  scatter: [u32],
  inputs: Grid,
  outputs: Grid,
  offset: Offset,
  stride: Stride,
  input: u32,
  output: u32,
) {
  require are_lists_of(gather, scatter, inputs, outputs, offset, stride)
  require input < inputs.by_row.size, output < outputs.by_row.size
  claim if feeds(inputs.by_row[input], outputs.by_row[output], offset, stride) {
    gather.has(input) and scatter.has(output)
  }

  prove (times_listed(gather, scatter, gather.size, Pair { left: input, right: output }) > 0)
    == feeds(inputs.by_row[input], outputs.by_row[output], offset, stride)
}
