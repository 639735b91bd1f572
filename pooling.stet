// Takes the maximum of each window, by a map's gather and scatter lists.

part proofs/pooling

import parallel
import ./bands { Bands, Batch, offsets_in_order }
import ./filters { Channels, Mismatch }
import ./neighbors { NeighborMap }
import ./vectors { Pair, are_distinct, item }

// How many maximums a thread works on at a time. They should stay in its own cache.
const band_maximums = 1 << 17

// Gives each channel's largest value in an output cell's window. An empty cell counts as zero, as
// it does on a full grid, so only a full window can give a negative result.
pub data MaxFilter { channels: Channels = 1 }

// The features have all of the channels of input row 0, then those of row 1, and so on. The result
// is laid out in the same way, by output row. If the window has no offsets, it's all zeros.
pub fn MaxFilter.apply(self, map: NeighborMap, features: [i16]) -> List<i16> fails Mismatch {
  claim fails == (features.size != map.input_size * @channels)
  claim if fails { fails :feature_count(features.size) }
  claim if succeeds { result.size == map.output_size * @channels }
  claim if succeeds { @has_maximums(map, features, result, map.output_size) }

  if map.input_size.checked_mul(@channels) != features.size { fail :feature_count(features.size) }

  var maximums = List.filled(map.output_size * @channels, i16(0))
  if map.offset_count() == 0 { return maximums }

  // Each thread takes a band of output rows at a time.
  bands = Bands(map, band_maximums / @channels)
  parallel.each_index(map.output_size.ceil_div(bands.height), band => {
    // The earlier bands' rows are finished.
    invariant @has_maximums(map, features, maximums, min(band * bands.height, map.output_size))

    spec before = maximums
    pass = Pass { map, bands, features, band, channels: @channels }
    pass.run(edit maximums.chunk_up_to(band, bands.height * @channels))
    proof one_more_band(self, pass, before, maximums)
  })

  maximums
}

// Whether the first `rows` output rows are right.
pub spec fn MaxFilter.has_maximums(
  self,
  map: NeighborMap,
  features: [i16],
  maximums: [i16],
  rows: Int,
) -> Bool {
  every row in 0..rows {
    every channel in 0..@channels {
      @is_maximum(map, features, row, channel, value_at(maximums, @channels, row, channel))
    }
  }
}

// Whether a value is the largest that an output row reads in one channel, or is zero if it reads
// nothing.
pub spec fn MaxFilter.is_maximum(
  self,
  map: NeighborMap,
  features: [i16],
  row: Int,
  channel: Int,
  value: Int,
) -> Bool {
  if map.offset_count() == 0 { return value == 0 }
  (every k in 0..map.offset_count() { @feature(features, map.source(k, row), channel) <= value })
    and any k in 0..map.offset_count() { @feature(features, map.source(k, row), channel) == value }
}

// One channel of the input in some row, or of an empty cell.
pub spec fn MaxFilter.feature(self, features: [i16], row: Int?, channel: Int) -> Int {
  if row is some(n) { value_at(features, @channels, n, channel) } else { 0 }
}

pub spec fn value_at(values: [i16], channels: Int, row: Int, channel: Int) -> Int {
  values.get(row * channels + channel) else 0
}

// One thread's job.
type Pass {
  map: read NeighborMap,
  bands: read Bands,
  features: [i16],
  band: Size,
  channels: Channels,
}
  claim @bands.are_for(@map)

simd fn Pass.run(self, edit maximums: [i16]) {
  proved require @rows() > 0 and maximums.size == @rows() * @channels
  claim @has_results(maximums)

  maximums.fill(i16.min_value())
  var counts = List.filled(maximums.size / @channels, 0)
  var batch = Batch(), at = 0
  proof starting(self, maximums, counts)
  while @bands.offset_at(@band, at) is not none {
    // Each row has the largest of its inputs in the earlier stretches, and how many there were.
    invariant at >= 0 and @holds(maximums, counts, at)

    spec (before, counted, from) = (maximums, counts, at)
    at = @bands.fill(@map, @band, at, edit batch)
    @take_batch(batch, edit maximums, edit counts)
    proof one_more_batch(self, batch, from, at, before, counted, maximums, counts)
  }

  spec before = maximums
  @take_empty_cells(counts, edit maximums)
  proof ending(self, at, before, counts, maximums)
}

inline fn Pass.take_batch(self, batch: Batch, edit maximums: [i16], edit counts: [Int]) {
  proved require are_distinct(batch.outputs, batch.size)
  claim @has_taken(batch, batch.size, old maximums, old counts, maximums, counts)

  for i in 0..batch.size {
    invariant @has_taken(batch, i, old maximums, old counts, maximums, counts)

    row = batch.outputs[i]
    raise(edit maximums.chunk(row, @channels), @features.chunk(batch.inputs[i], @channels))
    counts[row] += 1
  }
}

// No row is in an offset's list twice, so a row with fewer pairs than offsets has an empty cell.
inline fn Pass.take_empty_cells(self, counts: [Int], edit maximums: [i16]) {
  claim @has_taken_zeros(counts, counts.size, old maximums, maximums)

  for row, count in counts {
    // Only the earlier rows have changed.
    invariant @has_taken_zeros(counts, row, old maximums, maximums)

    if count < @map.offset_count() { raise_to_zero(edit maximums.chunk(row, @channels)) }
  }
}

inline fn raise(edit maximums: [i16], features: [i16]) {
  claim every channel, maximum in maximums {
    features.get(channel) is some(feature) and maximum == max((old maximums)[channel], feature)
  }

  for channel, edit maximum in maximums { maximum = max(maximum, features[channel]) }
}

inline fn raise_to_zero(edit maximums: [i16]) {
  claim every channel, maximum in maximums { maximum == max((old maximums)[channel], 0) }

  for edit maximum in maximums { maximum = max(maximum, 0) }
}
