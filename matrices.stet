// Multiplies rows of features by a filter's matrices, exactly, in 32-bit vector lanes.
//
// Processors can add two products of 16-bit numbers to each 32-bit lane in one instruction, but an
// exact sum needs more bits than that. So each sum is worked out twice: modulo 2^32, and roughly,
// with the weights rounded to multiples of 256. Only one number has that remainder and is near that
// estimate.

// How many output channels make a group, which is worked out together.
const width = 16

// An estimate is off by at most this for each product.
const max_error = 1 << 22

// Input channels are taken two at a time. With this many couples, an estimate is within 2^31.
pub const max_couples = 255

type Count = Int where 1 <= it <= 1 << 31
type Rounded = i16 where -128 <= it <= 128

// The weights from a couple of input channels to a group of output channels, with the couple's two
// weights side by side. The rounded ones are in units of 256.
type Strip { weights: [i16; 2 * width], rounded: [Rounded; 2 * width] }

// A group's sums so far.
pub data Tally { remainders: [i32; width] = [0; width], estimates: [i32; width] = [0; width] }

// A filter's weights, padded with zeros to whole strips.
pub type Matrices {
  pub readonly couples: Count,
  pub readonly groups: Count,
  strips: List<Strip>,    // By offset, then by group, and then by couple.
  needs_estimates: Bool,  // If the products are small, zero is near enough.
}

// The weights are laid out as in a Filter.
pub simd fn Matrices.new(
  weights: [i16],
  input_channels: Size,
  output_channels: Size,
  features: [i16],
) -> Matrices {
  couples = input_channels.ceil_div(2)
  var strips = List<Strip>()
  for matrix in weights.chunks(input_channels * output_channels) {
    for column in 0..output_channels by width {
      for couple in 0..couples {
        first = group_at(matrix.chunk(2 * couple, output_channels), column)
        second = if 2 * couple + 1 < input_channels {
          group_at(matrix.chunk(2 * couple + 1, output_channels), column)
        } else {
          [i16(0); width]
        }

        strips.push(strip_of(first, second))
      }
    }
  }

  Matrices {
    couples,
    groups: output_channels.ceil_div(width),
    strips,
    needs_estimates: peak(features) * peak(weights) > max_error,
  }
}

inline fn group_at(row: [i16], column: Int) -> [i16; width] {
  var group = [i16(0); width]
  for lane, weight in row[column..].first_items(width) { group[lane] = weight }
  group
}

inline fn strip_of(first: [i16; width], second: [i16; width]) -> Strip {
  var strip = Strip { weights: [0; 2 * width], rounded: [0; 2 * width] }
  for i in 0..2 * width {
    strip.weights[i] = if i % 2 == 0 { first[i / 2] } else { second[i / 2] }
  }

  for i in 0..2 * width { strip.rounded[i] = i16((i32(strip.weights[i]) + 128) >> 8) }
  strip
}

// Returns how far from zero the numbers go.
inline fn peak(numbers: [i16]) -> Int {
  var low: i16 = 0, high: i16 = 0
  for n in numbers { (low, high) = (min(low, n), max(high, n)) }
  max(-Int(low), Int(high))
}

// For each pair, multiplies the features in row inputs[pair] by matrix number k, and adds that to
// the tallies in row outputs[pair]. It takes up to max_couples couples, starting at `first_couple`.
// Each row of features has to be padded to whole couples. The tallies go by group, and then by row.
pub simd fn Matrices.add_products(
  self,
  k: Size,
  first_couple: Size,
  features: [i16],
  inputs: [u32],
  outputs: [u32],
  edit tallies: [Tally],
) {
  require inputs.size == outputs.size

  for group in 0..@groups {
    strips = @strips.chunk(k * @groups + group, @couples)[first_couple..].first_items(max_couples)
    source = Source { strips, features: features[2 * first_couple..], couples: @couples }
    if @needs_estimates {
      source.add_products(inputs, outputs, edit tallies.chunk(group, tallies.size / @groups), true)
    } else {
      source.add_products(inputs, outputs, edit tallies.chunk(group, tallies.size / @groups), false)
    }
  }
}

// Some of a matrix, and the features that go with it. Their rows are `couples` couples apart.
type Source { strips: [Strip], features: [i16], couples: Count } where strips.size <= max_couples

inline fn Source.row(self, number: u32) -> [i16] {
  start = Int(number) * @couples * 2
  @features[start..start + 2 * @strips.size]
}

// Takes four pairs at a time, so that each weight is loaded less often.
inline fn Source.add_products(
  self,
  inputs: [u32],
  outputs: [u32],
  edit tallies: [Tally],
  has_estimates: Bool,
) {
  require inputs.size == outputs.size

  last = inputs.size - 1
  for at in 0..inputs.size by 4 {
    (a, b) = (@row(inputs[at]), @row(inputs[min(at + 1, last)]))
    (c, d) = (@row(inputs[min(at + 2, last)]), @row(inputs[min(at + 3, last)]))
    if at + 20 <= inputs.size {
      for r in 16..20 { @features.prefetch(Int(inputs[at + r]) * @couples * 2) }
    }

    var sum_a = Tally {}, sum_b = Tally {}, sum_c = Tally {}, sum_d = Tally {}
    for i, strip in @strips {
      // These rule out overflow, which would take longer to test for than the products do.
      invariant every lane in 0..width { -i * (1 << 23) <= sum_a.estimates[lane] <= i * (1 << 23) }
      invariant every lane in 0..width { -i * (1 << 23) <= sum_b.estimates[lane] <= i * (1 << 23) }
      invariant every lane in 0..width { -i * (1 << 23) <= sum_c.estimates[lane] <= i * (1 << 23) }
      invariant every lane in 0..width { -i * (1 << 23) <= sum_d.estimates[lane] <= i * (1 << 23) }

      sum_a = sum_a.plus(a[2 * i], a[2 * i + 1], strip, has_estimates)
      sum_b = sum_b.plus(b[2 * i], b[2 * i + 1], strip, has_estimates)
      sum_c = sum_c.plus(c[2 * i], c[2 * i + 1], strip, has_estimates)
      sum_d = sum_d.plus(d[2 * i], d[2 * i + 1], strip, has_estimates)
    }

    tallies[outputs[at]].add(sum_a, has_estimates)
    if at + 1 <= last { tallies[outputs[at + 1]].add(sum_b, has_estimates) }
    if at + 2 <= last { tallies[outputs[at + 2]].add(sum_c, has_estimates) }
    if at + 3 <= last { tallies[outputs[at + 3]].add(sum_d, has_estimates) }
  }
}

// Adds the products of a couple of features.
inline fn Tally.plus(self, first: i16, second: i16, strip: Strip, has_estimates: Bool) -> Tally {
  var remainders = @remainders, estimates = @estimates
  for lane in 0..width {
    remainders[lane] +%= i32(first) * i32(strip.weights[2 * lane])
      +% i32(second) * i32(strip.weights[2 * lane + 1])
  }

  if has_estimates {
    for lane in 0..width {
      estimates[lane] += i32(first) * i32(strip.rounded[2 * lane])
        + i32(second) * i32(strip.rounded[2 * lane + 1])
    }
  }

  Tally { remainders, estimates }
}

inline fn Tally.add(edit self, other: Tally, has_estimates: Bool) {
  var remainders = @remainders
  for lane in 0..width { remainders[lane] +%= other.remainders[lane] }
  @remainders = remainders
  if has_estimates {
    var estimates = @estimates
    for lane in 0..width { estimates[lane] += other.estimates[lane] }
    @estimates = estimates
  }
}

// Adds the tallies to the sums that they stand for, and clears them. Each tally may have taken at
// most max_couples couples. The first time, the sums are zero and aren't read, since reading new
// memory before it's written would have the system map it twice.
pub simd fn settle(edit tallies: [Tally], edit sums: [Int], output_channels: Size, is_first: Bool) {
  rows = sums.size / output_channels
  for row in 0..rows {
    edit out = sums.chunk(row, output_channels)
    for group in 0..output_channels.ceil_div(width) {
      tally = replace(edit tallies[group * rows + row], Tally {})
      var exact = [0; width]
      for lane in 0..width {
        error = tally.remainders[lane] -% (tally.estimates[lane] <<% 8)
        exact[lane] = Int(tally.estimates[lane]) * 256 + Int(error)
      }

      edit part = out[group * width..].first_items(width)
      if not is_first {
        for lane, edit sum in part { sum += exact[lane] }
      } else if part.size == width {
        for lane in 0..width { part[lane] = exact[lane] }
      } else {
        for lane, edit sum in part { sum = exact[lane] }
      }
    }
  }
}
