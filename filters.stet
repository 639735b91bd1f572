// Runs an integer filter by a map's gather and scatter lists. The sums are exact, so they can be
// compared bit for bit with a full grid's, or with an accelerator's.

import ./neighbors { NeighborMap }

pub type Channels = Size where it > 0

// Each offset has a matrix. The weight from input channel i to output channel o at offset number k
// is weights[(k * input_channels + i) * output_channels + o].
pub data Filter { input_channels: Channels = 1, output_channels: Channels = 1, weights: List<i16> }

// Each case has how many numbers there were.
pub type Mismatch = weight_count(Size) | feature_count(Size)

Mismatch is Shown {
  fn text(self) -> Text {
    match self {
      :weight_count(n) => "the filter has {n} weights, which isn't one matrix for each offset"
      :feature_count(n) => "there are {n} features, which isn't one for each input cell and channel"
    }
  }
}

// The features have all of the channels of input row 0, then those of row 1, and so on. The result
// is laid out in the same way, by output row.
pub fn Filter.apply(self, map: NeighborMap, features: [i16]) -> List<Int> fails Mismatch {
  claim fails
    == (@weights.size != map.offset_count() * @input_channels * @output_channels
      or features.size != map.input_size * @input_channels)
  claim if succeeds { result.size == map.output_size * @output_channels }

  per_output = map.offset_count().checked_mul(@input_channels)
  if per_output.map(n => n.checked_mul(@output_channels)) != @weights.size {
    fail :weight_count(@weights.size)
  }

  if map.input_size.checked_mul(@input_channels) != features.size {
    fail :feature_count(features.size)
  }

  var sums = List.filled(map.output_size * @output_channels, 0)
  for k in 0..map.offset_count() {
    @add_offset(k, map.gather(k), map.scatter(k), features, edit sums)
  }

  sums
}

simd fn Filter.add_offset(
  self,
  k: Int,
  gather: [u32],
  scatter: [u32],
  features: [i16],
  edit sums: [Int],
) {
  require gather.size == scatter.size

  matrix = @weights.chunk(k, @input_channels * @output_channels)
  for pair, input_row in gather {
    edit output = sums.chunk(scatter[pair], @output_channels)
    for i, feature in features.chunk(input_row, @input_channels) {
      for o, weight in matrix.chunk(i, @output_channels) { output[o] += i32(feature) * i32(weight) }
    }
  }
}
