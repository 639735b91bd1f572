// Takes the maximum of each window, by a map's gather and scatter lists.

import parallel
import ./bands { Bands, Batch }
import ./filters { Channels, Mismatch }
import ./neighbors { NeighborMap }

// How many maximums a thread works on at a time. They should stay in its own cache.
const band_maximums = 1 << 17

// Gives each channel's largest value in an output cell's window. An empty cell counts as zero, as
// it does on a full grid, so only a full window can give a negative result.
pub data MaxFilter { channels: Channels = 1 }

// The features have all of the channels of input row 0, then those of row 1, and so on. The result
// is laid out in the same way, by output row. If the window has no offsets, it's all zeros.
pub fn MaxFilter.apply(self, map: NeighborMap, features: [i16]) -> List<i16> fails Mismatch {
  if map.input_size.checked_mul(@channels) != features.size { fail :feature_count(features.size) }

  var maximums = List.filled(map.output_size * @channels, i16(0))
  if map.offset_count() == 0 { return maximums }

  // Each thread takes a band of output rows at a time.
  bands = Bands(map, (band_maximums / @channels).clamp(1, max(map.output_size / 16, 256)))
  parallel.each_index(map.output_size.ceil_div(bands.height), band => {
    pass = Pass { map, bands, features, band, channels: @channels }
    pass.run(edit maximums.chunk_up_to(band, bands.height * @channels))
  })

  maximums
}

// One thread's job.
type Pass {
  map: read NeighborMap,
  bands: read Bands,
  features: [i16],
  band: Size,
  channels: Channels,
}

simd fn Pass.run(self, edit maximums: [i16]) {
  maximums.fill(i16.min_value())
  var counts = List.filled(maximums.size / @channels, 0)
  var batch = Batch(), at = 0
  while @bands.offset_at(@band, at) is not none {
    at = @bands.fill(@map, @band, at, edit batch)
    for i in 0..batch.size {
      row = batch.outputs[i]
      raise(edit maximums.chunk(row, @channels), @features.chunk(batch.inputs[i], @channels))
      counts[row] += 1
    }
  }

  // No row is in an offset's list twice, so a row with fewer pairs than offsets has an empty cell.
  for row, count in counts {
    if count < @map.offset_count() { raise_to_zero(edit maximums.chunk(row, @channels)) }
  }
}

inline fn raise(edit maximums: [i16], features: [i16]) {
  for channel, edit maximum in maximums { maximum = max(maximum, features[channel]) }
}

inline fn raise_to_zero(edit maximums: [i16]) {
  for edit maximum in maximums { maximum = max(maximum, 0) }
}
