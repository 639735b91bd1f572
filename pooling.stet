// Takes the maximum of each window, by a map's gather and scatter lists.

import ./filters { Channels, Mismatch }
import ./neighbors { NeighborMap }

// Gives each channel's largest value in an output cell's window. An empty cell counts as zero, as
// it does on a full grid, so only a full window can give a negative result.
pub data MaxFilter { channels: Channels = 1 }

// The features have all of the channels of input row 0, then those of row 1, and so on. The result
// is laid out in the same way, by output row. If the window has no offsets, it's all zeros.
pub fn MaxFilter.apply(self, map: NeighborMap, features: [i16]) -> List<i16> fails Mismatch {
  if map.input_size.checked_mul(@channels) != features.size { fail :feature_count(features.size) }

  if map.offset_count() == 0 { return List.filled(map.output_size * @channels, 0) }
  var maximums = List.filled(map.output_size * @channels, i16.min_value())
  var counts = List.filled(map.output_size, 0)
  for k in 0..map.offset_count() {
    inputs = map.gather(k)
    for i, row in map.scatter(k) {
      raise(edit maximums.chunk(row, @channels), features.chunk(inputs[i], @channels))
      counts[row] += 1
    }
  }

  // No row is in an offset's list twice, so a row with fewer pairs than offsets has an empty cell.
  for row, count in counts {
    if count < map.offset_count() { raise_to_zero(edit maximums.chunk(row, @channels)) }
  }

  maximums
}

inline fn raise(edit maximums: [i16], features: [i16]) {
  for channel, edit maximum in maximums { maximum = max(maximum, features[channel]) }
}

inline fn raise_to_zero(edit maximums: [i16]) {
  for edit maximum in maximums { maximum = max(maximum, 0) }
}
