// Why tallies stay right modulo 2^32, and near enough for that to give the exact sum.

part of matrices

// Whether zero is a good enough estimate of every product.
spec fn are_small(features: [i16], strips: [Strip]) -> Bool {
  every feature in features {
    every strip in strips { strip.is_small_with(feature) }
  }
}

spec fn Strip.is_small_with(self, feature: Int) -> Bool {
  every weight in @weights { (feature * weight).abs() <= max_error }
}

spec fn couple_product(first: Int, second: Int, weights: [i16], lane: Int) -> Int {
  first * (weights.get(2 * lane) else 0) + second * (weights.get(2 * lane + 1) else 0)
}

// Whether this is a tally with one more couple's products.
spec fn Tally.is_after(
  self,
  before: Tally,
  first: Int,
  second: Int,
  strip: Strip,
  has_estimates: Bool,
) -> Bool {
  every lane in 0..width {
    (
      Int(@remainders[lane])
        - before.remainders[lane]
        - couple_product(first, second, strip.weights, lane)
    ).floor_mod(1 << 32) == 0
      and @estimates[lane]
        == before.estimates[lane]
          + if has_estimates { couple_product(first, second, strip.rounded, lane) } else { 0 }
  }
}

spec fn Tally.is_sum_of(self, a: Tally, b: Tally, has_estimates: Bool) -> Bool {
  every lane in 0..width {
    (Int(@remainders[lane]) - a.remainders[lane] - b.remainders[lane]).floor_mod(1 << 32) == 0
      and @estimates[lane] == a.estimates[lane] + if has_estimates { b.estimates[lane] } else { 0 }
  }
}

spec fn Source.feature(self, row: Int, channel: Int) -> Int {
  @features.get(row * @couples * 2 + channel) else 0
}

// The exact sum for a row's first `count` couples.
spec fn Source.dot(self, row: Int, lane: Int, count: Int) -> Int {
  if count <= 0 or count > @strips.size { return 0 }
  @dot(row, lane, count - 1) + couple_product(
    @feature(row, 2 * count - 2),
    @feature(row, 2 * count - 1),
    @strips[count - 1].weights,
    lane,
  )
}

spec fn Source.is_tally(self, tally: Tally, row: Int, count: Int, has_estimates: Bool) -> Bool {
  every lane in 0..width {
    tally.has_gained(Tally {}, lane, @dot(row, lane, count), count)
      and (has_estimates or tally.estimates[lane] == 0)
  }
}

proof fn rounding(feature: Int, weight: Int, rounded: Int) {
  require feature.abs() <= 1 << 15, (weight - 256 * rounded).abs() <= 128
  claim (feature * weight - 256 * (feature * rounded)).abs() <= max_error

  prove (feature * (weight - 256 * rounded)).abs() <= max_error
}

proof fn one_more_couple(source: Source, tally: Tally, row: Int, count: Int, has_estimates: Bool) {
  require 0 <= count < source.strips.size, source.is_tally(tally, row, count, has_estimates)

  spec (first, second, strip) =
    (source.feature(row, 2 * count), source.feature(row, 2 * count + 1), source.strips[count])

  require has_estimates or (strip.is_small_with(first) and strip.is_small_with(second))

  claim every next: Tally {
    if next.is_after(tally, first, second, strip, has_estimates) {
      source.is_tally(next, row, count + 1, has_estimates)
    }
  }

  prove every lane in 0..width {
    estimate = if has_estimates { couple_product(first, second, strip.rounded, lane) } else { 0 }
    (couple_product(first, second, strip.weights, lane) - 256 * estimate).abs() <= 2 * max_error
  } by {
    rounding(first, strip.weights[2 * lane], strip.rounded[2 * lane])
    rounding(second, strip.weights[2 * lane + 1], strip.rounded[2 * lane + 1])
  }
}

spec fn Source.is_added(self, row: Int, before: Tally, after: Tally) -> Bool {
  opaque
  every lane in 0..width {
    after.has_gained(before, lane, @dot(row, lane, @strips.size), @strips.size)
  }
}

proof fn adding(source: Source, tally: Tally, row: Int, has_estimates: Bool) {
  require source.is_tally(tally, row, source.strips.size, has_estimates)
  claim every before: Tally {
    every after: Tally {
      if after.is_sum_of(before, tally, has_estimates) { source.is_added(row, before, after) }
    }
  }
}

// Whether the first `count` pairs' products were added to their outputs, and the rest left alone.
spec fn Source.has_added(
  self,
  inputs: [u32],
  outputs: [u32],
  before: [Tally],
  after: [Tally],
  count: Int,
) -> Bool {
  after.size == before.size
    and (every at in 0..count {
      row = item(outputs, at)
      row < after.size and @is_added(item(inputs, at), before[row], after[row])
    })
    and every row in 0..after.size {
      after[row] == before[row] or any at in 0..count { item(outputs, at) == row }
    }
}
