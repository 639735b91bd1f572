// Why a band's tallies and sums always add up to the products that it has taken so far.

part of filters

// Whether the first `rows` rows of `wide` start with those of `features`.
spec fn is_widened(
  features: [i16],
  channels: Int,
  wide: [i16],
  wide_channels: Int,
  rows: Int,
) -> Bool {
  every row in 0..rows {
    every i in 0..channels {
      wide.get(row * wide_channels + i) == features.get(row * channels + i)
    }
  }
}

spec fn Pass.rows(self) -> Int { @bands.rows(@map, @band) }

spec fn Pass.source(self, k: Int, row: Int) -> Int? { @bands.source(@map, @band, k, row) }

spec fn Pass.next_offset(self, at: Int) -> Int { @bands.offset(@band, at) else @map.offset_count() }

// Whether a stretch is the first of its offset, or is just after the last of all.
spec fn Pass.starts_offset(self, at: Int) -> Bool {
  at == 0 or (@bands.offset(@band, at - 1) is some(k) and k < @next_offset(at))
}

spec fn Pass.job(self, k: Int, first_couple: Int) -> Job {
  Job { matrices: @matrices, features: @features, k, first_couple }
}

// Whether offset k's pairs in the first `count` stretches were added, and nothing else.
spec fn Pass.has_added(
  self,
  k: Int,
  first_couple: Int,
  before: [Tally],
  after: [Tally],
  count: Int,
) -> Bool {
  after.size == before.size and every group in 0..@matrices.groups {
    every row in 0..@rows() {
      (was, now) = (tally_at(before, @rows(), group, row), tally_at(after, @rows(), group, row))
      if @bands.is_done(@map, @band, count, k, row) {
        @source(k, row) is some(input) and @job(k, first_couple).is_added(input, group, was, now)
      } else {
        now == was
      }
    }
  }
}

proof fn starting_offset(pass: Pass, k: Int, first_couple: Int, tallies: [Tally], at: Int) {
  require at >= 0, pass.starts_offset(at), pass.bands.offset(pass.band, at) == k
  claim pass.has_added(k, first_couple, tallies, tallies, at)

  prove every row in 0..pass.rows() { not pass.bands.is_done(pass.map, pass.band, at, k, row) }
}

proof fn one_more_batch(
  pass: Pass,
  k: Int,
  first_couple: Int,
  batch: Batch,
  from: Int,
  to: Int,
  first: [Tally],
  before: [Tally],
  after: [Tally],
) {
  require 0 <= from <= to,
    pass.bands.offset(pass.band, from) == k,
    pass.bands.has_batched(pass.map, pass.band, from, to, batch)
  require pass.rows() > 0,
    first.size == pass.rows() * pass.matrices.groups,
    pass.has_added(k, first_couple, first, before, from)
  require batch.size <= batch.inputs.size

  spec (inputs, outputs) = (batch.inputs[..batch.size], batch.outputs[..batch.size])

  require pass.job(k, first_couple).has_added(inputs, outputs, before, after, pass.matrices.groups)

  claim pass.has_added(k, first_couple, first, after, to)

  prove before.size / pass.matrices.groups == pass.rows()
  prove every group in 0..pass.matrices.groups {
    every row in 0..pass.rows() {
      (was, now) =
        (tally_at(first, pass.rows(), group, row), tally_at(after, pass.rows(), group, row))
      if pass.bands.is_done(pass.map, pass.band, to, k, row) {
        pass.source(k, row) is some(input)
          and pass.job(k, first_couple).is_added(input, group, was, now)
      } else {
        now == was
      }
    }
  } by {
    if pass.bands.is_done(pass.map, pass.band, to, k, row)
        and not pass.bands.is_done(pass.map, pass.band, from, k, row) {
      input = pass.source(k, row) else 0
      prove batch.times(Pair { left: input, right: row }) > 0
    } else {
      prove every at in 0..outputs.size { item(outputs, at) != row } by {
        prove batch.times(Pair { left: item(batch.inputs, at), right: item(batch.outputs, at) }) > 0
      }
    }
  }
}

// The products of a row's first `couples` couples of features, at the first `count` offsets.
spec fn Pass.total(self, row: Int, channel: Int, couples: Int, count: Int) -> Int {
  if count <= 0 { return 0 }
  earlier = @total(row, channel, couples, count - 1)
  input = @source(count - 1, row) else return earlier
  earlier + @matrices.dot(count - 1, @features, input, channel / width, channel % width, couples)
}

// All of the products before couple `first`, and the next few couples' at the first `count`
// offsets.
spec fn Pass.due(self, row: Int, channel: Int, first: Int, count: Int) -> Int {
  (from, to) = (min(first, @matrices.couples), min(first + max_couples, @matrices.couples))
  @total(row, channel, from, @map.offset_count())
    + @total(row, channel, to, count)
    - @total(row, channel, from, count)
}

// Whether the tallies have what's due and isn't in the sums yet, in at most `taken` couples.
spec fn Pass.holds(
  self,
  tallies: [Tally],
  sums: [Int],
  is_first: Bool,
  taken: Int,
  first: Int,
  count: Int,
) -> Bool {
  0 <= taken <= max_couples and every row in 0..@rows() {
    every channel in 0..@channels {
      settled = if is_first { 0 } else { sum_at(sums, @channels, row, channel) }
      tally_at(tallies, @rows(), channel / width, row)
        .has_gained(Tally {}, channel % width, @due(row, channel, first, count) - settled, taken)
    }
  }
}

spec fn Pass.has_totals(self, sums: [Int]) -> Bool {
  every row in 0..@rows() {
    every channel in 0..@channels {
      sum_at(sums, @channels, row, channel)
        == @total(row, channel, @matrices.couples, @map.offset_count())
    }
  }
}

proof fn no_couples(pass: Pass, row: Int, channel: Int, count: Int) {
  decreases count
  claim pass.total(row, channel, 0, count) == 0

  if count > 0 { no_couples(pass, row, channel, count - 1) }
}

// The offsets between two stretches have nothing for the band.
proof fn nothing_between(pass: Pass, row: Int, channel: Int, first: Int, at: Int) {
  require at >= 0, pass.starts_offset(at), 0 <= row < pass.rows()

  spec after = (pass.bands.offset(pass.band, at - 1) else -1) + 1
  claim pass.due(row, channel, first, pass.next_offset(at)) == pass.due(row, channel, first, after)

  prove every k in after..pass.next_offset(at) { pass.source(k, row) is none }
}

proof fn starting(pass: Pass, tallies: [Tally], sums: [Int]) {
  require every tally in tallies { tally == Tally {} }
  claim pass.holds(tallies, sums, true, 0, 0, 0)

  prove every row in 0..pass.rows() {
    every channel in 0..pass.channels {
      pass.due(row, channel, 0, 0) == 0
        and tally_at(tallies, pass.rows(), channel / width, row) == Tally {}
    }
  } by {
    no_couples(pass, row, channel, pass.map.offset_count())
  }
}

proof fn ending_pass(
  pass: Pass,
  tallies: [Tally],
  sums: [Int],
  is_first: Bool,
  taken: Int,
  first: Int,
) {
  require pass.holds(tallies, sums, is_first, taken, first, pass.map.offset_count())
  claim pass.holds(tallies, sums, is_first, taken, first + max_couples, 0)
  claim if first + max_couples >= pass.matrices.couples {
    pass.holds(tallies, sums, is_first, taken, pass.matrices.couples, 0)
  }
}

proof fn one_more_offset(
  pass: Pass,
  before: [Tally],
  after: [Tally],
  sums: [Int],
  is_first: Bool,
  taken: Int,
  first: Int,
  k: Int,
  at: Int,
) {
  spec job = pass.job(k, first)

  require 0 <= first < pass.matrices.couples,
    taken + job.couples() <= max_couples,
    pass.holds(before, sums, is_first, taken, first, k)
  require pass.starts_offset(at),
    pass.bands.offset(pass.band, at - 1) == k,
    pass.has_added(k, first, before, after, at)

  claim pass.holds(after, sums, is_first, taken + job.couples(), first, pass.next_offset(at))

  prove every row in 0..pass.rows() {
    every channel in 0..pass.channels {
      (was, now) = (
        tally_at(before, pass.rows(), channel / width, row),
        tally_at(after, pass.rows(), channel / width, row),
      )
      now.has_gained(
        was,
        channel % width,
        pass.due(row, channel, first, pass.next_offset(at)) - pass.due(row, channel, first, k),
        job.couples(),
      )
    }
  } by {
    nothing_between(pass, row, channel, first, at)
    offsets_in_order(pass.bands, pass.map, pass.band, at, k, row)
    gain = pass.due(row, channel, first, k + 1) - pass.due(row, channel, first, k)
    prove gain
      == if pass.source(k, row) is some(input) {
        job.sum(input, channel / width, channel % width)
      } else {
        0
      }
  }
}

proof fn settling(
  pass: Pass,
  full: [Tally],
  before: [Int],
  cleared: [Tally],
  after: [Int],
  is_first: Bool,
  taken: Int,
  first: Int,
  count: Int,
) {
  require pass.holds(full, before, is_first, taken, first, count),
    are_cleared(full, cleared, pass.rows(), pass.matrices.groups, pass.rows())
  require every row in 0..pass.rows() {
    is_settled(full, before, after, pass.rows(), pass.channels, is_first, row)
  }

  claim pass.holds(cleared, after, false, 0, first, count)
}

proof fn ending(
  pass: Pass,
  tallies: [Tally],
  before: [Int],
  after: [Int],
  is_first: Bool,
  taken: Int,
) {
  require pass.holds(tallies, before, is_first, taken, pass.matrices.couples, 0)
  require every row in 0..pass.rows() {
    is_settled(tallies, before, after, pass.rows(), pass.channels, is_first, row)
  }

  claim pass.has_totals(after)
}

// How the bands make up the result.

spec fn Filter.has_sums(self, map: NeighborMap, features: [i16], sums: [Int], rows: Int) -> Bool {
  every row in 0..rows {
    every channel in 0..@output_channels {
      sum_at(sums, @output_channels, row, channel) == @sum(map, features, row, channel)
    }
  }
}

proof fn band_size(height: Int, band: Int, rows: Int, channels: Int) {
  require height > 0, channels > 0, 0 <= band < rows.ceil_div(height)
  claim band * height < rows
  claim min(height * channels, rows * channels - band * (height * channels))
    == min(height, rows - band * height) * channels
}

spec fn Filter.is_run_by(self, pass: Pass, features: [i16]) -> Bool {
  pass.channels == @output_channels
    and pass.matrices.are_for(@weights, @input_channels, @output_channels)
    and @weights.size == pass.map.offset_count() * @input_channels * @output_channels
    and is_widened(
      features,
      @input_channels,
      pass.features,
      2 * pass.matrices.couples,
      pass.map.input_size,
    )
}

proof fn one_share(filter: Filter, pass: Pass, features: [i16], k: Int, input: Int, channel: Int) {
  require filter.is_run_by(pass, features),
    0 <= k < pass.map.offset_count(),
    0 <= input < pass.map.input_size,
    0 <= channel < pass.channels
  claim pass.matrices.dot(
    k,
    pass.features,
    input,
    channel / width,
    channel % width,
    pass.matrices.couples,
  ) == filter.share(k, features, input, channel)

  (from, to, start) =
    (filter.input_channels, filter.output_channels, input * pass.matrices.couples * 2)
  prove filter.weights.size / (from * to) == pass.map.offset_count()
  dots_agree(
    pass.matrices, filter.weights, from, to, k, pass.features, input, channel,
    pass.matrices.couples,
  )
  prove every i in 0..from {
    (pass.features.get(start + i) else 0) == filter.feature(features, input, i)
  }

  prove every count in 0..from + 1 {
    plain_dot(pass.features, start, filter.weights, from, to, k, channel, count)
      == range_list(0, count)
        .sum(i => filter.feature(features, input, i) * filter.weight(k, i, channel))
  }
}

pub proof fn no_share(filter: Filter, k: Int, features: [i16], channel: Int) {
  claim filter.share(k, features, none, channel) == 0
}

proof fn totals_agree(
  filter: Filter,
  pass: Pass,
  features: [i16],
  row: Int,
  channel: Int,
  count: Int,
) {
  require filter.is_run_by(pass, features),
    0 <= row < pass.rows(),
    0 <= channel < pass.channels,
    0 <= count <= pass.map.offset_count()
  decreases count

  spec output = pass.band * pass.bands.height + row
  claim pass.total(row, channel, pass.matrices.couples, count)
    == range_list(0, count).sum(k => filter.share(k, features, pass.map.source(k, output), channel))

  if count > 0 {
    totals_agree(filter, pass, features, row, channel, count - 1)
    if pass.source(count - 1, row) is some(input) {
      one_share(filter, pass, features, count - 1, input, channel)
    } else {
      no_share(filter, count - 1, features, channel)
    }
  }
}

proof fn one_more_band(filter: Filter, pass: Pass, features: [i16], before: [Int], after: [Int]) {
  spec first_row = pass.band * pass.bands.height
  spec (low, high) = (first_row * pass.channels, (first_row + pass.rows()) * pass.channels)

  require filter.is_run_by(pass, features), filter.has_sums(pass.map, features, before, first_row)
  require 0 <= low <= high <= after.size,
    pass.has_totals(after[low..high]),
    every at in 0..low { after.get(at) == before.get(at) }

  claim filter.has_sums(pass.map, features, after, first_row + pass.rows())

  prove every row in 0..first_row + pass.rows() {
    every channel in 0..pass.channels {
      sum_at(after, pass.channels, row, channel) == filter.sum(pass.map, features, row, channel)
    }
  } by {
    if row < first_row {} else {
      totals_agree(filter, pass, features, row - first_row, channel, pass.map.offset_count())
    }
  }
}
