// Why tallies stay right modulo 2^32, and near enough for that to give the exact sum.

part of matrices

// Whether zero is a good enough estimate of every product.
spec fn are_small(features: [i16], strips: [Strip]) -> Bool {
  every feature in features {
    every strip in strips { strip.is_small_with(feature) }
  }
}

spec fn Strip.is_small_with(self, feature: Int) -> Bool {
  every weight in @weights { (feature * weight).abs() <= max_error }
}

spec fn couple_product(first: Int, second: Int, weights: [i16], lane: Int) -> Int {
  first * (weights.get(2 * lane) else 0) + second * (weights.get(2 * lane + 1) else 0)
}

// Whether this is a tally with one more couple's products.
spec fn Tally.is_after(
  self,
  before: Tally,
  first: Int,
  second: Int,
  strip: Strip,
  has_estimates: Bool,
) -> Bool {
  every lane in 0..width {
    (
      Int(@remainders[lane])
        - before.remainders[lane]
        - couple_product(first, second, strip.weights, lane)
    ).floor_mod(1 << 32) == 0
      and @estimates[lane]
        == before.estimates[lane]
          + if has_estimates { couple_product(first, second, strip.rounded, lane) } else { 0 }
  }
}

spec fn Tally.is_sum_of(self, a: Tally, b: Tally, has_estimates: Bool) -> Bool {
  every lane in 0..width {
    (Int(@remainders[lane]) - a.remainders[lane] - b.remainders[lane]).floor_mod(1 << 32) == 0
      and @estimates[lane] == a.estimates[lane] + if has_estimates { b.estimates[lane] } else { 0 }
  }
}

spec fn Operands.feature(self, row: Int, channel: Int) -> Int {
  @features.get(row * @couples * 2 + channel) else 0
}

// The exact sum for a row's first `count` couples.
spec fn Operands.dot(self, row: Int, lane: Int, count: Int) -> Int {
  if count <= 0 or count > @strips.size { return 0 }
  @dot(row, lane, count - 1) + couple_product(
    @feature(row, 2 * count - 2),
    @feature(row, 2 * count - 1),
    @strips[count - 1].weights,
    lane,
  )
}

spec fn Operands.is_tally(self, tally: Tally, row: Int, count: Int, has_estimates: Bool) -> Bool {
  every lane in 0..width {
    tally.has_gained(Tally {}, lane, @dot(row, lane, count), count)
      and (has_estimates or tally.estimates[lane] == 0)
  }
}

proof fn rounding(feature: Int, weight: Int, rounded: Int) {
  require feature.abs() <= 1 << 15, (weight - 256 * rounded).abs() <= 128
  claim (feature * weight - 256 * (feature * rounded)).abs() <= max_error
}

proof fn one_more_couple(
  operands: Operands,
  tally: Tally,
  row: Int,
  count: Int,
  has_estimates: Bool,
) {
  require 0 <= count < operands.strips.size, operands.is_tally(tally, row, count, has_estimates)

  spec (first, second, strip) =
    (operands.feature(row, 2 * count), operands.feature(row, 2 * count + 1), operands.strips[count])

  require has_estimates or (strip.is_small_with(first) and strip.is_small_with(second))

  claim every next: Tally {
    if next.is_after(tally, first, second, strip, has_estimates) {
      operands.is_tally(next, row, count + 1, has_estimates)
    }
  }

  prove every lane in 0..width {
    estimate = if has_estimates { couple_product(first, second, strip.rounded, lane) } else { 0 }
    (couple_product(first, second, strip.weights, lane) - 256 * estimate).abs() <= 2 * max_error
  } by {
    rounding(first, strip.weights[2 * lane], strip.rounded[2 * lane])
  }
}

spec fn Operands.is_added(self, row: Int, before: Tally, after: Tally) -> Bool {
  opaque
  every lane in 0..width {
    after.has_gained(before, lane, @dot(row, lane, @strips.size), @strips.size)
  }
}

proof fn adding(operands: Operands, tally: Tally, row: Int, has_estimates: Bool) {
  require operands.is_tally(tally, row, operands.strips.size, has_estimates)
  claim every before: Tally {
    every after: Tally {
      if after.is_sum_of(before, tally, has_estimates) { operands.is_added(row, before, after) }
    }
  }
}

// Whether the first `count` pairs' products were added to their outputs, and the rest left alone.
spec fn Operands.has_added(
  self,
  inputs: [u32],
  outputs: [u32],
  before: [Tally],
  after: [Tally],
  count: Int,
) -> Bool {
  after.size == before.size
    and (every at in 0..count {
      row = item(outputs, at)
      row < after.size and @is_added(item(inputs, at), before[row], after[row])
    })
    and every row in 0..after.size {
      after[row] == before[row] or any at in 0..count { item(outputs, at) == row }
    }
}

// A sum of any size.
pub spec data Amount { value: Int }

pub proof fn only_sum(tally: Tally, lane: Int, exact: Int, sum: Int) {
  require tally.can_only_be(lane, exact), tally.has_gained(Tally {}, lane, sum, max_couples)
  claim sum == exact
}

// Where the weights go.

// A weight in a Filter's layout. A channel that only fills out a couple has zeros.
pub spec fn weight_at(
  weights: [i16],
  input_channels: Int,
  output_channels: Int,
  k: Int,
  input: Int,
  output: Int,
) -> Int {
  if input < input_channels {
    weights.get((k * input_channels + input) * output_channels + output) else 0
  } else {
    0
  }
}

spec fn Strip.is_from(
  self,
  weights: [i16],
  input_channels: Int,
  output_channels: Int,
  k: Int,
  group: Int,
  couple: Int,
) -> Bool {
  every lane in 0..width {
    output = group * width + lane
    if output < output_channels and 2 * couple < input_channels {
      @weights[2 * lane]
          == weight_at(weights, input_channels, output_channels, k, 2 * couple, output)
        and @weights[2 * lane + 1]
          == weight_at(weights, input_channels, output_channels, k, 2 * couple + 1, output)
    }
  }
}

spec fn Matrices.strip(self, k: Int, group: Int, couple: Int) -> Strip? {
  @strips.get((k * @groups + group) * @couples + couple)
}

pub spec fn Matrices.are_for(
  self,
  weights: [i16],
  input_channels: Int,
  output_channels: Int,
) -> Bool {
  input_channels > 0
    and output_channels > 0
    and @couples == input_channels.ceil_div(2)
    and @groups == output_channels.ceil_div(width)
    and every k in 0..weights.size / (input_channels * output_channels) {
      every group in 0..@groups {
        every couple in 0..@couples {
          @strip(k, group, couple) is some(strip)
            and strip.is_from(weights, input_channels, output_channels, k, group, couple)
        }
      }
    }
}

proof fn small_products(
  features: [i16],
  weights: [i16],
  strips: [Strip],
  feature_peak: Int,
  weight_peak: Int,
) {
  require feature_peak * weight_peak <= max_error, weight_peak >= 0
  require every n in features { -feature_peak <= n <= feature_peak }
  require every n in weights { -weight_peak <= n <= weight_peak }
  require every strip in strips {
    every weight in strip.weights { weight == 0 or weights.has(weight) }
  }

  claim are_small(features, strips)
}

// What the matrices add to the tallies.

// The exact sum for the first `count` couples of a row of features, which is padded to whole ones.
pub spec fn Matrices.dot(
  self,
  k: Int,
  features: [i16],
  row: Int,
  group: Int,
  lane: Int,
  count: Int,
) -> Int {
  if count <= 0 { return 0 }
  at = row * @couples * 2 + 2 * count - 2
  last = if @strip(k, group, count - 1) is some(strip) {
    couple_product(features.get(at) else 0, features.get(at + 1) else 0, strip.weights, lane)
  } else {
    0
  }

  @dot(k, features, row, group, lane, count - 1) + last
}

// The sum of the products of a row's first `count` features, and their weights for one output.
pub spec fn plain_dot(
  features: [i16],
  start: Int,
  weights: [i16],
  input_channels: Int,
  output_channels: Int,
  k: Int,
  output: Int,
  count: Int,
) -> Int {
  if count <= 0 { return 0 }
  plain_dot(features, start, weights, input_channels, output_channels, k, output, count - 1)
    + (features.get(start + count - 1) else 0) * weight_at(
      weights,
      input_channels,
      output_channels,
      k,
      count - 1,
      output,
    )
}

pub proof fn dots_agree(
  matrices: Matrices,
  weights: [i16],
  input_channels: Int,
  output_channels: Int,
  k: Int,
  features: [i16],
  row: Int,
  output: Int,
  count: Int,
) {
  require matrices.are_for(weights, input_channels, output_channels),
    0 <= k < weights.size / (input_channels * output_channels)
  require 0 <= output < output_channels, 0 <= count <= matrices.couples
  decreases count
  claim matrices.dot(k, features, row, output / width, output % width, count) == plain_dot(
    features,
    row * matrices.couples * 2,
    weights,
    input_channels,
    output_channels,
    k,
    output,
    2 * count,
  )

  if count > 0 {
    dots_agree(
      matrices,
      weights,
      input_channels,
      output_channels,
      k,
      features,
      row,
      output,
      count - 1,
    )
    prove matrices.strip(k, output / width, count - 1) is some(strip)
      and strip.weights[2 * (output % width)]
        == weight_at(weights, input_channels, output_channels, k, 2 * count - 2, output)
      and strip.weights[2 * (output % width) + 1]
        == weight_at(weights, input_channels, output_channels, k, 2 * count - 1, output)
  }
}

pub spec fn tally_at(tallies: [Tally], rows: Int, group: Int, row: Int) -> Tally {
  opaque
  tallies.get(group * rows + row) else Tally {}
}

// One pass over matrix number k, which takes up to max_couples couples.
pub spec data Job { matrices: Matrices, features: List<i16>, k: Int, first_couple: Int }

pub spec fn Job.couples(self) -> Int { min(@matrices.couples - @first_couple, max_couples) }

pub spec fn Job.sum(self, input: Int, group: Int, lane: Int) -> Int {
  @matrices.dot(@k, @features, input, group, lane, @first_couple + @couples())
    - @matrices.dot(@k, @features, input, group, lane, @first_couple)
}

pub spec fn Job.is_added(self, input: Int, group: Int, before: Tally, after: Tally) -> Bool {
  opaque
  every lane in 0..width {
    after.has_gained(before, lane, @sum(input, group, lane), @couples())
  }
}

// Whether each pair's products were added in the first `count` groups, and nothing else changed.
pub spec fn Job.has_added(
  self,
  inputs: [u32],
  outputs: [u32],
  before: [Tally],
  after: [Tally],
  count: Int,
) -> Bool {
  rows = before.size / @matrices.groups
  after.size == before.size and every group in 0..@matrices.groups {
    every row in 0..rows {
      (was, now) = (tally_at(before, rows, group, row), tally_at(after, rows, group, row))
      (now == was or (group < count and any at in 0..outputs.size { item(outputs, at) == row }))
        and every at in 0..outputs.size {
          if group < count and item(outputs, at) == row {
            @is_added(item(inputs, at), group, was, now)
          }
        }
    }
  }
}

spec fn Operands.is_for(self, job: Job, group: Int) -> Bool {
  0 <= 2 * job.first_couple <= job.features.size
    and @features == job.features[2 * job.first_couple..]
    and @couples == job.matrices.couples
    and @strips.size == job.couples()
    and every i, strip in @strips {
      job.matrices.strip(job.k, group, job.first_couple + i) == strip
    }
}

proof fn operand_dots(job: Job, operands: Operands, group: Int, input: Int, lane: Int, count: Int) {
  require operands.is_for(job, group), input >= 0, 0 <= count <= operands.strips.size
  decreases count
  claim operands.dot(input, lane, count)
    == job.matrices.dot(job.k, job.features, input, group, lane, job.first_couple + count)
      - job.matrices.dot(job.k, job.features, input, group, lane, job.first_couple)

  if count > 0 { operand_dots(job, operands, group, input, lane, count - 1) }
}

proof fn source_adds(
  job: Job,
  operands: Operands,
  group: Int,
  input: Int,
  before: Tally,
  after: Tally,
) {
  require operands.is_for(job, group), input >= 0, operands.is_added(input, before, after)
  claim job.is_added(input, group, before, after)

  prove every lane in 0..width {
    operands.dot(input, lane, operands.strips.size) == job.sum(input, group, lane)
  } by {
    operand_dots(job, operands, group, input, lane, operands.strips.size)
  }
}

proof fn one_more_group(
  job: Job,
  operands: Operands,
  group: Int,
  inputs: [u32],
  outputs: [u32],
  first: [Tally],
  before: [Tally],
  after: [Tally],
) {
  spec rows = first.size / job.matrices.groups
  spec (low, high) = (group * rows, group * rows + rows)

  require 0 <= group < job.matrices.groups,
    operands.is_for(job, group),
    job.has_added(inputs, outputs, first, before, group)
  require after.size == before.size, 0 <= low <= high <= after.size
  require operands.has_added(inputs, outputs, before[low..high], after[low..high], outputs.size)
  require every at in 0..after.size { low <= at < high or after[at] == before[at] }

  claim job.has_added(inputs, outputs, first, after, group + 1)

  prove every at in 0..outputs.size {
    job.is_added(
      item(inputs, at),
      group,
      tally_at(first, rows, group, item(outputs, at)),
      tally_at(after, rows, group, item(outputs, at)),
    )
  } by {
    source_adds(
      job,
      operands,
      group,
      item(inputs, at),
      before[low..high][item(outputs, at)],
      after[low..high][item(outputs, at)],
    )
  }
}

// What settling does.

pub spec fn sum_at(sums: [Int], channels: Int, row: Int, channel: Int) -> Int {
  sums.get(row * channels + channel) else 0
}

// Whether each of a row's sums has gained what its tally stood for.
pub spec fn is_settled(
  tallies: [Tally],
  before: [Int],
  after: [Int],
  rows: Int,
  channels: Int,
  is_first: Bool,
  row: Int,
) -> Bool {
  every channel in 0..channels {
    gain = sum_at(after, channels, row, channel)
      - if is_first { 0 } else { sum_at(before, channels, row, channel) }
    tally_at(tallies, rows, channel / width, row).can_only_be(channel % width, gain)
  }
}

// Whether the tallies of the first `count` rows were cleared, and no others.
pub spec fn are_cleared(
  before: [Tally],
  after: [Tally],
  rows: Int,
  groups: Int,
  count: Int,
) -> Bool {
  every group in 0..groups {
    every row in 0..rows {
      tally_at(after, rows, group, row)
        == if row < count { Tally {} } else { tally_at(before, rows, group, row) }
    }
  }
}

spec fn is_row_cleared(
  before: [Tally],
  after: [Tally],
  rows: Int,
  groups: Int,
  cleared: Int,
) -> Bool {
  every group: Size {
    every row in 0..rows {
      tally_at(after, rows, group, row)
        == if group < groups and row == cleared {
          Tally {}
        } else {
          tally_at(before, rows, group, row)
        }
    }
  }
}

proof fn one_tally_changes(tallies: [Tally], rows: Int, group: Int, row: Int, tally: Tally) {
  require 0 <= row < rows, group >= 0
  claim if group * rows + row < tallies.size {
    tally_at(tallies, rows, group, row) == tallies[group * rows + row] and every other: Size {
      every other_row in 0..rows {
        tally_at(tallies.with_item_at(group * rows + row, tally), rows, other, other_row)
          == if other == group and other_row == row {
            tally
          } else {
            tally_at(tallies, rows, other, other_row)
          }
      }
    }
  }
}
