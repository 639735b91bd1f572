// Multiplies rows of features by a filter's matrices, exactly, in 32-bit vector lanes.
//
// Processors can add two products of 16-bit numbers to each 32-bit lane in one instruction, but an
// exact sum needs more bits than that. So each sum is worked out twice: modulo 2^32, and roughly,
// with the weights rounded to multiples of 256. Only one number has that remainder and is near that
// estimate.

part proofs/matrices

import ./vectors { are_distinct, item }

// How many output channels make a group, which is worked out together.
pub const width = 16

// An estimate is off by at most this for each product.
const max_error = 1 << 22

// Input channels are taken two at a time. With this many couples, an estimate is within 2^31.
pub const max_couples = 255

type Count = Int where 1 <= it <= 1 << 31
type Rounded = i16 where -128 <= it <= 128

// The weights from a couple of input channels to a group of output channels, with the couple's two
// weights side by side. The rounded ones are in units of 256.
type Strip { weights: [i16; 2 * width], rounded: [Rounded; 2 * width] }
  claim every i in 0..2 * width { -128 <= @weights[i] - 256 * @rounded[i] <= 128 }

// A group's sums so far.
pub data Tally { remainders: [i32; width] = [0; width], estimates: [i32; width] = [0; width] }

// Whether `sum` was added to a lane exactly modulo 2^32, and as roughly as some couples allow.
pub spec fn Tally.has_gained(self, before: Tally, lane: Int, sum: Int, couples: Int) -> Bool {
  0 <= lane < width
    and (Int(@remainders[lane]) - before.remainders[lane] - sum).floor_mod(1 << 32) == 0
    and (sum - 256 * (@estimates[lane] - before.estimates[lane])).abs() <= 2 * couples * max_error
}

// A filter's weights, padded with zeros to whole strips.
pub type Matrices {
  pub readonly couples: Count,
  pub readonly groups: Count,
  strips: List<Strip>,    // By offset, then by group, and then by couple.
  needs_estimates: Bool,  // If the products are small, zero is near enough.
}

pub spec fn Matrices.suits(self, features: [i16]) -> Bool {
  @needs_estimates or are_small(features, @strips)
}

// The weights are laid out as in a Filter.
pub simd fn Matrices.new(
  weights: [i16],
  input_channels: Size,
  output_channels: Size,
  features: [i16],
) -> Matrices {
  proved require input_channels > 0 and output_channels > 0
  claim result.are_for(weights, input_channels, output_channels) and result.suits(features)

  (couples, groups) = (input_channels.ceil_div(2), output_channels.ceil_div(width))
  count = weights.size / (input_channels * output_channels)
  strips = List.filled_by(count * groups * couples, n => {
    strip_at(
      weights,
      input_channels,
      output_channels,
      n / couples / groups,
      n / couples % groups,
      n % couples,
    )
  })

  (feature_peak, weight_peak) = (peak(features), peak(weights))
  proof if feature_peak * weight_peak <= max_error {
    small_products(features, weights, strips, feature_peak, weight_peak)
  }

  Matrices { couples, groups, strips, needs_estimates: feature_peak * weight_peak > max_error }
}

inline fn strip_at(
  weights: [i16],
  input_channels: Size,
  output_channels: Size,
  k: Size,
  group: Size,
  couple: Size,
) -> Strip {
  claim result.is_from(weights, input_channels, output_channels, k, group, couple)
  claim every weight in result.weights { weight == 0 or weights.has(weight) }

  row = k * input_channels + 2 * couple
  first = group_at(weights.chunk(row, output_channels), group * width)
  second = if 2 * couple + 1 < input_channels {
    group_at(weights.chunk(row + 1, output_channels), group * width)
  } else {
    [i16(0); width]
  }

  strip_of(first, second)
}

inline fn group_at(row: [i16], column: Int) -> [i16; width] {
  claim every lane in 0..width { result[lane] == (row.get(column + lane) else 0) }

  var group = [i16(0); width]
  for lane, weight in row[column..].first_items(width) { group[lane] = weight }
  group
}

inline fn strip_of(first: [i16; width], second: [i16; width]) -> Strip {
  claim every lane in 0..width {
    result.weights[2 * lane] == first[lane] and result.weights[2 * lane + 1] == second[lane]
  }

  var strip = Strip { weights: [0; 2 * width], rounded: [0; 2 * width] }
  for i in 0..2 * width {
    strip.weights[i] = if i % 2 == 0 { first[i / 2] } else { second[i / 2] }
  }

  for i in 0..2 * width { strip.rounded[i] = i16((i32(strip.weights[i]) + 128) >> 8) }
  strip
}

// Returns how far from zero the numbers go.
inline fn peak(numbers: [i16]) -> Int {
  claim result >= 0 and every n in numbers { -result <= n <= result }

  var low: i16 = 0, high: i16 = 0
  for n in numbers { (low, high) = (min(low, n), max(high, n)) }
  max(-Int(low), Int(high))
}

// For each pair, multiplies the features in row inputs[pair] by matrix number k, and adds that to
// the tallies in row outputs[pair]. It takes up to max_couples couples, starting at `first_couple`.
// Each row of features has to be padded to whole couples. The tallies go by group, and then by row.
pub simd fn Matrices.add_products(
  self,
  k: Size,
  first_couple: Size,
  features: [i16],
  inputs: [u32],
  outputs: [u32],
  edit tallies: [Tally],
) {
  require inputs.size == outputs.size
  proved require are_distinct(outputs, outputs.size) and @suits(features)
  spec job = Job { matrices: self, features, k, first_couple }
  claim job.has_added(inputs, outputs, old tallies, tallies, @groups)

  for group in 0..@groups {
    spec before = tallies
    strips = @strips.chunk(k * @groups + group, @couples)[first_couple..].first_items(max_couples)
    operands = Operands { strips, features: features[2 * first_couple..], couples: @couples }
    if @needs_estimates {
      operands.add_products(
        inputs,
        outputs,
        edit tallies.chunk(group, tallies.size / @groups),
        true,
      )
    } else {
      operands.add_products(
        inputs,
        outputs,
        edit tallies.chunk(group, tallies.size / @groups),
        false,
      )
    }

    proof one_more_group(job, operands, group, inputs, outputs, old tallies, before, tallies)
  }
}

// Some of a matrix, and the features that go with it. Their rows are `couples` couples apart.
type Operands { strips: [Strip], features: [i16], couples: Count } where strips.size <= max_couples

inline fn Operands.row(self, number: u32) -> [i16] {
  claim result.size == 2 * @strips.size
    and every i, feature in result { feature == @feature(number, i) and @features.has(feature) }

  start = Int(number) * @couples * 2
  @features[start..start + 2 * @strips.size]
}

// Takes four pairs at a time, so that each weight is loaded less often.
inline fn Operands.add_products(
  self,
  inputs: [u32],
  outputs: [u32],
  edit tallies: [Tally],
  has_estimates: Bool,
) {
  require inputs.size == outputs.size
  proved require are_distinct(outputs, outputs.size)
    and (has_estimates or are_small(@features, @strips))
  claim @has_added(inputs, outputs, old tallies, tallies, inputs.size)

  last = inputs.size - 1
  for at in 0..inputs.size by 4 {
    invariant @has_added(inputs, outputs, old tallies, tallies, at)

    (a, b) = (inputs[at], inputs[min(at + 1, last)])
    (c, d) = (inputs[min(at + 2, last)], inputs[min(at + 3, last)])
    if at + 20 <= inputs.size {
      for r in 16..20 { @features.prefetch(Int(inputs[at + r]) * @couples * 2) }
    }

    (sum_a, sum_b, sum_c, sum_d) = @tallies_of(a, b, c, d, has_estimates)
    proof {
      adding(self, sum_a, a, has_estimates)
      adding(self, sum_b, b, has_estimates)
      adding(self, sum_c, c, has_estimates)
      adding(self, sum_d, d, has_estimates)
    }

    tallies[outputs[at]].add(sum_a, has_estimates)
    if at + 1 <= last { tallies[outputs[at + 1]].add(sum_b, has_estimates) }
    prove @has_added(inputs, outputs, old tallies, tallies, min(at + 2, inputs.size))
    if at + 2 <= last { tallies[outputs[at + 2]].add(sum_c, has_estimates) }
    if at + 3 <= last { tallies[outputs[at + 3]].add(sum_d, has_estimates) }
    prove @has_added(inputs, outputs, old tallies, tallies, min(at + 4, inputs.size))
  }
}

// Multiplies four rows of features by the strips.
inline fn Operands.tallies_of(
  self,
  row_a: u32,
  row_b: u32,
  row_c: u32,
  row_d: u32,
  has_estimates: Bool,
) -> (Tally, Tally, Tally, Tally) {
  proved require has_estimates or are_small(@features, @strips)
  claim @is_tally(result.0, row_a, @strips.size, has_estimates)
    and @is_tally(result.1, row_b, @strips.size, has_estimates)
  claim @is_tally(result.2, row_c, @strips.size, has_estimates)
    and @is_tally(result.3, row_d, @strips.size, has_estimates)

  (a, b, c, d) = (@row(row_a), @row(row_b), @row(row_c), @row(row_d))
  var sum_a = Tally {}, sum_b = Tally {}, sum_c = Tally {}, sum_d = Tally {}
  for i, strip in @strips {
    // These rule out overflow, which would take longer to test for than the products do.
    invariant every lane in 0..width { -i * (1 << 23) <= sum_a.estimates[lane] <= i * (1 << 23) }
    invariant every lane in 0..width { -i * (1 << 23) <= sum_b.estimates[lane] <= i * (1 << 23) }
    invariant every lane in 0..width { -i * (1 << 23) <= sum_c.estimates[lane] <= i * (1 << 23) }
    invariant every lane in 0..width { -i * (1 << 23) <= sum_d.estimates[lane] <= i * (1 << 23) }

    // Each tally is right modulo 2^32, and its estimate is near enough.
    invariant @is_tally(sum_a, row_a, i, has_estimates)
      and @is_tally(sum_b, row_b, i, has_estimates)
      and @is_tally(sum_c, row_c, i, has_estimates)
      and @is_tally(sum_d, row_d, i, has_estimates)

    proof {
      one_more_couple(self, sum_a, row_a, i, has_estimates)
      one_more_couple(self, sum_b, row_b, i, has_estimates)
      one_more_couple(self, sum_c, row_c, i, has_estimates)
      one_more_couple(self, sum_d, row_d, i, has_estimates)
    }

    sum_a = sum_a.plus(a[2 * i], a[2 * i + 1], strip, has_estimates)
    sum_b = sum_b.plus(b[2 * i], b[2 * i + 1], strip, has_estimates)
    sum_c = sum_c.plus(c[2 * i], c[2 * i + 1], strip, has_estimates)
    sum_d = sum_d.plus(d[2 * i], d[2 * i + 1], strip, has_estimates)
  }

  (sum_a, sum_b, sum_c, sum_d)
}

// Adds the products of a couple of features.
inline fn Tally.plus(self, first: i16, second: i16, strip: Strip, has_estimates: Bool) -> Tally {
  claim result.is_after(self, first, second, strip, has_estimates)

  var remainders = @remainders, estimates = @estimates
  for lane in 0..width {
    remainders[lane] +%= i32(first) * i32(strip.weights[2 * lane])
      +% i32(second) * i32(strip.weights[2 * lane + 1])
  }

  if has_estimates {
    for lane in 0..width {
      estimates[lane] += i32(first) * i32(strip.rounded[2 * lane])
        + i32(second) * i32(strip.rounded[2 * lane + 1])
    }
  }

  Tally { remainders, estimates }
}

inline fn Tally.add(edit self, other: Tally, has_estimates: Bool) {
  claim @is_sum_of(old self, other, has_estimates)

  var remainders = @remainders
  for lane in 0..width { remainders[lane] +%= other.remainders[lane] }
  @remainders = remainders
  if has_estimates {
    var estimates = @estimates
    for lane in 0..width { estimates[lane] += other.estimates[lane] }
    @estimates = estimates
  }
}

// Adds the tallies to the sums that they stand for, and clears them. Each tally may have taken at
// most max_couples couples. The first time, the sums are zero and aren't read, since reading new
// memory before it's written would have the system map it twice.
pub simd fn settle(edit tallies: [Tally], edit sums: [Int], output_channels: Size, is_first: Bool) {
  proved require output_channels > 0
  spec height = sums.size / output_channels
  claim every row in 0..height {
    is_settled(old tallies, old sums, sums, height, output_channels, is_first, row)
  }

  claim are_cleared(old tallies, tallies, height, output_channels.ceil_div(width), height)

  rows = sums.size / output_channels
  for row in 0..rows {
    invariant every at in row * output_channels..sums.size { sums[at] == (old sums)[at] }
    invariant are_cleared(old tallies, tallies, rows, output_channels.ceil_div(width), row)

    settle_row(edit tallies, rows, row, edit sums.chunk(row, output_channels), is_first)
  }
}

inline fn settle_row(
  edit tallies: [Tally],
  rows: Size,
  row: Size,
  edit sums: [Int],
  is_first: Bool,
) {
  proved require row < rows
  spec groups = sums.size.ceil_div(width)
  claim every channel, sum in sums {
    tally_at(old tallies, rows, channel / width, row)
      .can_only_be(channel % width, sum - if is_first { 0 } else { (old sums)[channel] })
  }

  claim is_row_cleared(old tallies, tallies, rows, groups, row)

  for group in 0..sums.size.ceil_div(width) {
    // Just this row's tallies for the earlier groups have been cleared.
    invariant is_row_cleared(old tallies, tallies, rows, group, row)

    proof one_tally_changes(tallies, rows, group, row, Tally {})
    exact = replace(edit tallies[group * rows + row], Tally {}).exact()
    add_exact(exact, edit sums[group * width..].first_items(width), is_first)
  }
}

// Returns the sums that a tally stands for.
inline fn Tally.exact(self) -> [Int; width] {
  claim every lane in 0..width { @can_only_be(lane, result[lane]) }

  var exact = [0; width]
  for lane in 0..width {
    error = @remainders[lane] -% (@estimates[lane] <<% 8)
    exact[lane] = Int(@estimates[lane]) * 256 + Int(error)
  }

  exact
}

// Whether this is the only sum of up to max_couples couples that could have made a lane's tally.
pub spec fn Tally.can_only_be(self, lane: Int, exact: Int) -> Bool {
  opaque
  every sum: Amount {
    if @has_gained(Tally {}, lane, sum.value, max_couples) { sum.value == exact }
  }
}

inline fn add_exact(exact: [Int; width], edit sums: [Int], is_first: Bool) {
  claim every lane, sum in sums {
    lane < width and sum == exact[lane] + if is_first { 0 } else { (old sums)[lane] }
  }

  if not is_first {
    for lane, edit sum in sums { sum += exact[lane] }
  } else if sums.size == width {
    for lane in 0..width { sums[lane] = exact[lane] }
  } else {
    for lane, edit sum in sums { sum = exact[lane] }
  }
}
