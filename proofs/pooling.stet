// Why a band's rows always have the largest of the inputs that it has taken so far.

part of pooling

spec fn Pass.rows(self) -> Int { @bands.rows(@map, @band) }

spec fn Pass.source(self, k: Int, row: Int) -> Int? { @bands.source(@map, @band, k, row) }

spec fn Pass.is_done(self, at: Int, k: Int, row: Int) -> Bool {
  @bands.is_done(@map, @band, at, k, row)
}

spec fn Pass.value(self, values: [i16], row: Int, channel: Int) -> Int {
  value_at(values, @channels, row, channel)
}

// What a row reads at offset number k.
spec fn Pass.feature(self, k: Int, row: Int, channel: Int) -> Int {
  if @source(k, row) is some(input) { @value(@features, input, channel) } else { 0 }
}

// The largest of a row's inputs in the first `at` stretches, at the first `count` offsets.
spec fn Pass.largest(self, at: Int, row: Int, channel: Int, count: Int) -> Int {
  if count <= 0 { return -32_768 }
  earlier = @largest(at, row, channel, count - 1)
  if @is_done(at, count - 1, row) {
    max(earlier, @feature(count - 1, row, channel))
  } else {
    earlier
  }
}

// How many of those inputs there are.
spec fn Pass.pairs(self, at: Int, row: Int, count: Int) -> Int {
  if count <= 0 {
    0
  } else {
    @pairs(at, row, count - 1) + Int(@is_done(at, count - 1, row))
  }
}

spec fn Pass.holds(self, maximums: [i16], counts: [Int], at: Int) -> Bool {
  counts.size == @rows() and every row in 0..@rows() {
    counts[row] == @pairs(at, row, @map.offset_count()) and every channel in 0..@channels {
      @value(maximums, row, channel) == @largest(at, row, channel, @map.offset_count())
    }
  }
}

// Whether a batch's first `count` pairs were taken, and nothing else.
spec fn Pass.has_taken(
  self,
  batch: Batch,
  count: Int,
  before: [i16],
  counted: [Int],
  after: [i16],
  counts: [Int],
) -> Bool {
  counts.size == counted.size
    and (every i in 0..count {
      (input, row) = (item(batch.inputs, i), item(batch.outputs, i))
      0 <= row < counts.size and counts[row] == counted[row] + 1 and every channel in 0..@channels {
        @value(after, row, channel)
          == max(@value(before, row, channel), @value(@features, input, channel))
      }
    })
    and every row in 0..counts.size {
      if every i in 0..count { item(batch.outputs, i) != row } {
        counts[row] == counted[row] and every channel in 0..@channels {
          @value(after, row, channel) == @value(before, row, channel)
        }
      }
    }
}

// Whether those of the first `rows` rows that have an empty cell were raised to zero.
spec fn Pass.has_taken_zeros(self, counts: [Int], rows: Int, before: [i16], after: [i16]) -> Bool {
  every row, count in counts {
    every channel in 0..@channels {
      was = @value(before, row, channel)
      @value(after, row, channel)
        == if row < rows and count < @map.offset_count() { max(was, 0) } else { was }
    }
  }
}

spec fn Pass.is_largest(self, row: Int, channel: Int, count: Int, value: Int) -> Bool {
  (every k in 0..count { @feature(k, row, channel) <= value })
    and (count <= 0 or any k in 0..count { @feature(k, row, channel) == value })
}

spec fn Pass.has_results(self, maximums: [i16]) -> Bool {
  every row in 0..@rows() {
    every channel in 0..@channels {
      @is_largest(row, channel, @map.offset_count(), @value(maximums, row, channel))
    }
  }
}

proof fn starting(pass: Pass, maximums: [i16], counts: [Int]) {
  require maximums.size == pass.rows() * pass.channels, counts.size == pass.rows()
  require every maximum in maximums { maximum == -32_768 }, every count in counts { count == 0 }
  claim pass.holds(maximums, counts, 0)

  prove every row in 0..pass.rows() {
    counts[row] == pass.pairs(0, row, pass.map.offset_count())
      and every channel in 0..pass.channels {
        pass.value(maximums, row, channel) == pass.largest(0, row, channel, pass.map.offset_count())
      }
  }
}

// Some stretches of offset number k give a row at most one more input.
proof fn one_more_input(pass: Pass, from: Int, to: Int, k: Int, row: Int, count: Int) {
  require 0 <= from < to, 0 <= row < pass.rows(), count <= pass.map.offset_count()
  require pass.bands.offset(pass.band, from) == k, pass.bands.offset(pass.band, to - 1) == k
  decreases count

  spec is_new = 0 <= k < count and pass.is_done(to, k, row) and not pass.is_done(from, k, row)
  claim pass.pairs(to, row, count) == pass.pairs(from, row, count) + Int(is_new)
  claim every channel in 0..pass.channels {
    was = pass.largest(from, row, channel, count)
    pass.largest(to, row, channel, count)
      == if is_new { max(was, pass.feature(k, row, channel)) } else { was }
  }

  if count > 0 {
    one_more_input(pass, from, to, k, row, count - 1)
    offsets_in_order(pass.bands, pass.map, pass.band, to, count - 1, row)
  }
}

proof fn one_more_batch(
  pass: Pass,
  batch: Batch,
  from: Int,
  to: Int,
  before: [i16],
  counted: [Int],
  after: [i16],
  counts: [Int],
) {
  require 0 <= from < to, pass.bands.offset(pass.band, from) == pass.bands.offset(pass.band, to - 1)
  require pass.bands.has_batched(pass.map, pass.band, from, to, batch)
  require pass.holds(before, counted, from),
    pass.has_taken(batch, batch.size, before, counted, after, counts)
  claim pass.holds(after, counts, to)

  k = pass.bands.offset(pass.band, from) else 0
  prove every row in 0..pass.rows() {
    counts[row] == pass.pairs(to, row, pass.map.offset_count())
      and every channel in 0..pass.channels {
        pass.value(after, row, channel) == pass.largest(to, row, channel, pass.map.offset_count())
      }
  } by {
    one_more_input(pass, from, to, k, row, pass.map.offset_count())
    if pass.is_done(to, k, row) and not pass.is_done(from, k, row) {
      prove batch.times(Pair { left: pass.source(k, row) else 0, right: row }) > 0
    } else {
      prove every i in 0..batch.size { item(batch.outputs, i) != row } by {
        prove batch.times(Pair { left: item(batch.inputs, i), right: item(batch.outputs, i) }) > 0
      }
    }
  }
}

// After the last stretch, the only offsets that a row hasn't taken are those of its empty cells.
proof fn all_done(pass: Pass, at: Int, row: Int, channel: Int, count: Int) {
  require at >= 0, pass.bands.offset(pass.band, at) is none
  require 0 <= row < pass.rows(), 0 <= count <= pass.map.offset_count()
  decreases count

  spec (largest, pairs) = (pass.largest(at, row, channel, count), pass.pairs(at, row, count))
  claim pairs <= count
  claim pass.is_largest(row, channel, count, if pairs < count { max(largest, 0) } else { largest })

  if count > 0 {
    all_done(pass, at, row, channel, count - 1)
    offsets_in_order(pass.bands, pass.map, pass.band, at, count - 1, row)
  }
}

proof fn ending(pass: Pass, at: Int, before: [i16], counts: [Int], after: [i16]) {
  require at >= 0, pass.bands.offset(pass.band, at) is none
  require pass.holds(before, counts, at), pass.has_taken_zeros(counts, counts.size, before, after)
  claim pass.has_results(after)

  prove every row in 0..pass.rows() {
    every channel in 0..pass.channels {
      pass.is_largest(row, channel, pass.map.offset_count(), pass.value(after, row, channel))
    }
  } by {
    all_done(pass, at, row, channel, pass.map.offset_count())
  }
}

proof fn one_more_band(filter: MaxFilter, pass: Pass, before: [i16], after: [i16]) {
  spec first_row = pass.band * pass.bands.height
  spec (low, high) = (first_row * pass.channels, (first_row + pass.rows()) * pass.channels)

  require pass.channels == filter.channels, pass.map.offset_count() > 0
  require filter.has_maximums(pass.map, pass.features, before, first_row)
  require 0 <= low <= high <= after.size,
    pass.has_results(after[low..high]),
    every at in 0..low { after.get(at) == before.get(at) }

  claim filter.has_maximums(pass.map, pass.features, after, first_row + pass.rows())

  prove every row in 0..first_row + pass.rows() {
    every channel in 0..pass.channels {
      filter.is_maximum(pass.map, pass.features, row, channel, pass.value(after, row, channel))
    }
  } by {
    if row >= first_row {
      prove pass.is_largest(
        row - first_row,
        channel,
        pass.map.offset_count(),
        pass.value(after, row, channel),
      )
    }
  }
}
