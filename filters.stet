// Runs an integer filter by a map's gather and scatter lists. The sums are exact, so they can be
// compared bit for bit with a full grid's, or with an accelerator's.

part proofs/filters

import parallel
import ./bands { Bands, Batch, offsets_in_order }
import ./matrices {
  Job, Matrices, Tally, are_cleared, dots_agree, is_settled, max_couples, plain_dot, settle, sum_at,
  tally_at, width,
}
import ./neighbors { NeighborMap }
import ./vectors { Pair, item }

// How many tallies a thread works on at a time. They should stay in its own cache.
const band_tallies = 4096

pub type Channels = Int where 1 <= it <= 1 << 32

// Each offset has a matrix. The weight from input channel i to output channel o at offset number k
// is weights[(k * input_channels + i) * output_channels + o].
pub data Filter { input_channels: Channels = 1, output_channels: Channels = 1, weights: List<i16> }

// Each case has how many numbers there were.
pub type Mismatch = weight_count(Size) | feature_count(Size)

Mismatch is Shown {
  fn text(self) -> Text {
    match self {
      :weight_count(n) => "the filter has {n} weights, which isn't one matrix for each offset"
      :feature_count(n) => "there are {n} features, which isn't one for each input cell and channel"
    }
  }
}

// The features have all of the channels of input row 0, then those of row 1, and so on. The result
// is laid out in the same way, by output row.
pub fn Filter.apply(self, map: NeighborMap, features: [i16]) -> List<Int> fails Mismatch {
  claim fails
    == (@weights.size != map.offset_count() * @input_channels * @output_channels
      or features.size != map.input_size * @input_channels)
  claim if fails :weight_count(count) {
    count == @weights.size and count != map.offset_count() * @input_channels * @output_channels
  }

  claim if fails :feature_count(count) {
    count == features.size and count != map.input_size * @input_channels
  }

  claim if succeeds { result.size == map.output_size * @output_channels }
  claim if succeeds {
    every row in 0..map.output_size {
      every channel in 0..@output_channels {
        sum_at(result, @output_channels, row, channel) == @sum(map, features, row, channel)
      }
    }
  }

  per_output = map.offset_count().checked_mul(@input_channels)
  if per_output.map(n => n.checked_mul(@output_channels)) != @weights.size {
    fail :weight_count(@weights.size)
  }

  if map.input_size.checked_mul(@input_channels) != features.size {
    fail :feature_count(features.size)
  }

  var sums = List.filled(map.output_size * @output_channels, 0)
  if @weights.is_empty() { return sums }
  if @input_channels % 2 == 0 {
    @add_sums(map, features, edit sums, proof_only(features))
  } else {
    @add_sums(map, padded(features, @input_channels), edit sums, proof_only(features))
  }

  sums
}

// What one channel of an output row gets from all of its inputs.
pub spec fn Filter.sum(self, map: NeighborMap, features: [i16], row: Int, channel: Int) -> Int {
  range_list(0, map.offset_count()).sum(k => @share(k, features, map.source(k, row), channel))
}

// What it gets at offset number k, from the input in some row or from an empty cell.
pub spec fn Filter.share(self, k: Int, features: [i16], input: Int?, channel: Int) -> Int {
  range_list(0, @input_channels).sum(i => @feature(features, input, i) * @weight(k, i, channel))
}

pub spec fn Filter.feature(self, features: [i16], row: Int?, channel: Int) -> Int {
  if row is some(n) { features.get(n * @input_channels + channel) else 0 } else { 0 }
}

pub spec fn Filter.weight(self, k: Int, from: Int, to: Int) -> Int {
  @weights.get((k * @input_channels + from) * @output_channels + to) else 0
}

// Adds a channel of zeros to each row.
fn padded(features: [i16], channels: Channels) -> List<i16> {
  spec rows = features.size / channels
  claim is_widened(features, channels, result, channels + 1, rows)

  var wider = List.filled(features.size / channels * (channels + 1), i16(0))
  for row in 0..features.size / channels {
    wider.chunk(row, channels + 1)[..channels].copy_from(features.chunk(row, channels))
  }

  wider
}

// Each thread takes a band of output rows at a time. The features are padded to whole couples.
fn Filter.add_sums(
  self,
  map: NeighborMap,
  features: [i16],
  edit sums: [Int],
  unpadded: ProofOnly<List<i16>>,
) {
  proved require @weights.size == map.offset_count() * @input_channels * @output_channels
  proved require sums.size == map.output_size * @output_channels
  proved require is_widened(
    unpadded,
    @input_channels,
    features,
    @input_channels.round_up(2),
    map.input_size,
  )
  claim @has_sums(map, unpadded, sums, map.output_size)

  matrices = Matrices(@weights, @input_channels, @output_channels, features)
  bands = Bands(map, band_tallies / matrices.groups)
  parallel.each_index(map.output_size.ceil_div(bands.height), number => {
    invariant @has_sums(map, unpadded, sums, min(number * bands.height, map.output_size))

    spec before = sums
    pass = Pass { matrices, map, bands, features, band: number, channels: @output_channels }
    proof band_size(bands.height, number, map.output_size, @output_channels)
    pass.run(edit sums.chunk_up_to(number, bands.height * @output_channels))
    proof one_more_band(self, pass, unpadded, before, sums)
  })
}

// One thread's job.
type Pass {
  matrices: read Matrices,
  map: read NeighborMap,
  bands: read Bands,
  features: [i16],
  band: Size,
  channels: Channels,  // How many sums each row has.
}
  claim @bands.are_for(@map)
    and @matrices.suits(@features)
    and @matrices.groups == @channels.ceil_div(width)

fn Pass.run(self, edit sums: [Int]) {
  proved require @rows() > 0 and sums.size == @rows() * @channels
  claim @has_totals(sums)

  var tallies = List.filled(sums.size / @channels * @matrices.groups, Tally {})
  var batch = Batch()
  var taken = 0  // The most couples that any tally has taken.
  var is_first = true
  proof starting(self, tallies, sums)
  for first in 0..@matrices.couples by max_couples {
    // Between them, the tallies and sums have the products of all of the earlier couples.
    invariant @holds(tallies, sums, is_first, taken, first, 0)

    couples = min(@matrices.couples - first, max_couples)
    var at = 0
    while @bands.offset_at(@band, at) is some(k) {
      invariant @starts_offset(at)
        and @holds(tallies, sums, is_first, taken, first, @next_offset(at))

      // No row is in an offset's list twice, so each offset adds to a tally at most once.
      if taken + couples > max_couples {
        spec (full, unsettled) = (tallies, sums)
        settle(edit tallies, edit sums, @channels, is_first)
        proof settling(self, full, unsettled, tallies, sums, is_first, taken, first, k)
        (taken, is_first) = (0, false)
      }

      spec before = tallies
      at = @add_offset(k, first, at, edit batch, edit tallies)
      proof one_more_offset(self, before, tallies, sums, is_first, taken, first, k, at)
      taken += couples
    }

    proof ending_pass(self, tallies, sums, is_first, taken, first)
  }

  spec (full, unsettled) = (tallies, sums)
  settle(edit tallies, edit sums, @channels, is_first)
  proof ending(self, full, unsettled, sums, is_first, taken)
}

// Adds the band's pairs at offset number k, whose stretches start at `from`. Returns where they
// end.
inline fn Pass.add_offset(
  self,
  k: Size,
  first_couple: Size,
  from: Size,
  edit batch: Batch,
  edit tallies: [Tally],
) -> Size {
  proved require @starts_offset(from) and @bands.offset(@band, from) == k
  proved require @rows() > 0 and tallies.size == @rows() * @matrices.groups
  claim @starts_offset(result) and @bands.offset(@band, result - 1) == k
  claim @has_added(k, first_couple, old tallies, tallies, result)

  var at = from
  proof starting_offset(self, k, first_couple, tallies, from)
  while @bands.offset_at(@band, at) == k {
    invariant at == from or @bands.offset(@band, at - 1) == k

    spec (before, start) = (tallies, at)
    at = @bands.fill(@map, @band, at, edit batch)
    (inputs, outputs) = (batch.inputs[..batch.size], batch.outputs[..batch.size])
    @matrices.add_products(k, first_couple, @features, inputs, outputs, edit tallies)
    proof one_more_batch(self, k, first_couple, batch, start, at, old tallies, before, tallies)
  }

  at
}
