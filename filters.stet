// Runs an integer filter by a map's gather and scatter lists. The sums are exact, so they can be
// compared bit for bit with a full grid's, or with an accelerator's.

import parallel
import ./bands { Bands, Batch }
import ./matrices { Matrices, Tally, max_couples, settle }
import ./neighbors { NeighborMap }

// How many tallies a thread works on at a time. They should stay in its own cache.
const band_tallies = 4096

pub type Channels = Int where 1 <= it <= 1 << 32

// Each offset has a matrix. The weight from input channel i to output channel o at offset number k
// is weights[(k * input_channels + i) * output_channels + o].
pub data Filter { input_channels: Channels = 1, output_channels: Channels = 1, weights: List<i16> }

// Each case has how many numbers there were.
pub type Mismatch = weight_count(Size) | feature_count(Size)

Mismatch is Shown {
  fn text(self) -> Text {
    match self {
      :weight_count(n) => "the filter has {n} weights, which isn't one matrix for each offset"
      :feature_count(n) => "there are {n} features, which isn't one for each input cell and channel"
    }
  }
}

// The features have all of the channels of input row 0, then those of row 1, and so on. The result
// is laid out in the same way, by output row.
pub fn Filter.apply(self, map: NeighborMap, features: [i16]) -> List<Int> fails Mismatch {
  claim fails
    == (@weights.size != map.offset_count() * @input_channels * @output_channels
      or features.size != map.input_size * @input_channels)
  claim if succeeds { result.size == map.output_size * @output_channels }

  per_output = map.offset_count().checked_mul(@input_channels)
  if per_output.map(n => n.checked_mul(@output_channels)) != @weights.size {
    fail :weight_count(@weights.size)
  }

  if map.input_size.checked_mul(@input_channels) != features.size {
    fail :feature_count(features.size)
  }

  var sums = List.filled(map.output_size * @output_channels, 0)
  if @weights.is_empty() { return sums }
  if @input_channels % 2 == 0 {
    @add_sums(map, features, edit sums)
  } else {
    @add_sums(map, padded(features, @input_channels), edit sums)
  }

  sums
}

// Adds a channel of zeros to each row.
fn padded(features: [i16], channels: Channels) -> List<i16> {
  var wider = List.filled(features.size / channels * (channels + 1), i16(0))
  for row in 0..features.size / channels {
    wider.chunk(row, channels + 1)[..channels].copy_from(features.chunk(row, channels))
  }

  wider
}

// Each thread takes a band of output rows at a time.
fn Filter.add_sums(self, map: NeighborMap, features: [i16], edit sums: [Int]) {
  matrices = Matrices(@weights, @input_channels, @output_channels, features)
  bands = Bands(map, (band_tallies / matrices.groups).clamp(1, max(map.output_size / 16, 256)))
  parallel.each_index(map.output_size.ceil_div(bands.height), number => {
    edit band = sums.chunk_up_to(number, bands.height * @output_channels)
    Pass { matrices, map, bands, features, band: number, channels: @output_channels }.run(edit band)
  })
}

// One thread's job.
type Pass {
  matrices: read Matrices,
  map: read NeighborMap,
  bands: read Bands,
  features: [i16],
  band: Size,
  channels: Channels,  // How many sums each row has.
}

fn Pass.run(self, edit sums: [Int]) {
  var tallies = List.filled(sums.size / @channels * @matrices.groups, Tally {})
  var batch = Batch()
  var taken = 0  // The most couples that any tally has taken.
  var is_first = true
  for first in 0..@matrices.couples by max_couples {
    couples = min(@matrices.couples - first, max_couples)
    var at = 0
    while @bands.offset_at(@band, at) is some(k) {
      // No row is in an offset's list twice, so each offset adds to a tally at most once.
      if taken + couples > max_couples {
        settle(edit tallies, edit sums, @channels, is_first)
        (taken, is_first) = (0, false)
      }

      at = @add_offset(k, first, at, edit batch, edit tallies)
      taken += couples
    }
  }

  settle(edit tallies, edit sums, @channels, is_first)
}

// Adds the band's pairs at offset number k, whose stretches start at `from`. Returns where they
// end.
inline fn Pass.add_offset(
  self,
  k: Size,
  first_couple: Size,
  from: Size,
  edit batch: Batch,
  edit tallies: [Tally],
) -> Size {
  var at = from
  while @bands.offset_at(@band, at) == k {
    at = @bands.fill(@map, @band, at, edit batch)
    (inputs, outputs) = (batch.inputs[..batch.size], batch.outputs[..batch.size])
    @matrices.add_products(k, first_couple, @features, inputs, outputs, edit tallies)
  }

  at
}
