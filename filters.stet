// Runs an integer filter by a map's gather and scatter lists. The sums are exact, so they can be
// compared bit for bit with a full grid's, or with an accelerator's.

import ./neighbors { NeighborMap }

// A product has at most 31 bits, so this many of them can be added up without a test for overflow.
pub type Channels = Int where 1 <= it <= 1 << 32

// Each offset has a matrix. The weight from input channel i to output channel o at offset number k
// is weights[(k * input_channels + i) * output_channels + o].
pub data Filter { input_channels: Channels = 1, output_channels: Channels = 1, weights: List<i16> }

// Each case has how many numbers there were.
pub type Mismatch = weight_count(Size) | feature_count(Size)

Mismatch is Shown {
  fn text(self) -> Text {
    match self {
      :weight_count(n) => "the filter has {n} weights, which isn't one matrix for each offset"
      :feature_count(n) => "there are {n} features, which isn't one for each input cell and channel"
    }
  }
}

// The features have all of the channels of input row 0, then those of row 1, and so on. The result
// is laid out in the same way, by output row.
pub fn Filter.apply(self, map: NeighborMap, features: [i16]) -> List<Int> fails Mismatch {
  claim fails
    == (@weights.size != map.offset_count() * @input_channels * @output_channels
      or features.size != map.input_size * @input_channels)
  claim if succeeds { result.size == map.output_size * @output_channels }

  per_output = map.offset_count().checked_mul(@input_channels)
  if per_output.map(n => n.checked_mul(@output_channels)) != @weights.size {
    fail :weight_count(@weights.size)
  }

  if map.input_size.checked_mul(@input_channels) != features.size {
    fail :feature_count(features.size)
  }

  // Each thread takes a band of output rows, and passes over the pairs that aren't in it. That
  // only pays if a pair is much more work to multiply than to pass over.
  band_count = (@input_channels.saturating_mul(@output_channels) / 32).clamp(1, 16)
  band_rows = max(map.output_size.ceil_div(band_count), 1)

  var sums = List.filled(map.output_size * @output_channels, 0)
  sums.parallel_chunks(band_rows * @output_channels, (start, edit band) => {
    @add_to_band(map, features, start / @output_channels, edit band)
  })

  sums
}

simd fn Filter.add_to_band(
  self,
  map: NeighborMap,
  features: [i16],
  first_row: Int,
  edit band: [Int],
) {
  end_row = first_row + band.size / @output_channels
  for k in 0..map.offset_count() {
    matrix = @weights.chunk(k, @input_channels * @output_channels)
    gather = map.gather(k)
    for pair, row in map.scatter(k) {
      if first_row <= row < end_row {
        input = features.chunk(gather[pair], @input_channels)
        add_product(input, matrix, edit band.chunk(Int(row) - first_row, @output_channels))
      }
    }
  }
}

// Adds input * matrix to output.
inline fn add_product(input: [i16], matrix: [i16], edit output: [Int]) {
  var column = 0
  while column + 16 <= output.size {
    add_columns<16>(input, matrix, column, edit output)
    column += 16
  }

  while column + 4 <= output.size {
    add_columns<4>(input, matrix, column, edit output)
    column += 4
  }

  for last in column..output.size { add_columns<1>(input, matrix, last, edit output) }
}

// Works out n neighboring columns at once, so that their sums stay in vector registers.
inline fn add_columns<n>(input: [i16], matrix: [i16], column: Int, edit output: [Int]) {
  require input.size <= 1 << 32

  var sums = [0; n]
  for i, feature in input {
    // This rules out overflow, which would take longer to test for than the products do.
    invariant every lane in 0..n { -i * (1 << 30) <= sums[lane] <= i * (1 << 30) }

    start = i * output.size + column
    weights = matrix[start..start + n]
    for lane in 0..n { sums[lane] += Int(feature) * Int(weights[lane]) }
  }

  for lane in 0..n { output[column + lane] += sums[lane] }
}
