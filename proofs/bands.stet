// Why each of a band's pairs is in just one of its batches.

part of bands

spec fn Stretch.has(self, k: Int, at: Int) -> Bool {
  @k == k and @start <= at < @start + stretch_size
}

spec fn Stretch.bounds(self, rows: [u32]) -> Bool {
  every at, row in rows { not @has(@k, at) or @low <= row <= @high }
}

spec fn Stretch.is_before(self, k: Int, start: Int) -> Bool {
  @k < k or (@k == k and @start + stretch_size <= start)
}

// Whether the bands have, in order, their stretches from before offset k's pair number `start`.
spec fn are_dealt(
  bands: [List<Stretch>],
  map: NeighborMap,
  height: Int,
  k: Int,
  start: Int,
) -> Bool {
  height > 0
    and (every list in bands {
      every j, stretch in list {
        0 <= stretch.k < map.offset_count()
          and stretch.start >= 0
          and stretch.is_before(k, start)
          and every i in 0..j { list[i].is_before(stretch.k, stretch.start) }
      }
    })
    and every offset in 0..map.offset_count() {
      every at, row in map.scatter(offset) {
        if offset < k or (offset == k and at < start) {
          bands.get(Int(row) / height) is some(list)
            and any stretch in list { stretch.has(offset, at) }
        }
      }
    }
}

spec fn is_dealt(
  stretch: Stretch,
  first: Int,
  end: Int,
  before: [List<Stretch>],
  after: [List<Stretch>],
) -> Bool {
  after.size == before.size
    and (end <= first or (0 <= first and end <= after.size))
    and every band, list in after {
      list == if first <= band < end { before[band] + [stretch] } else { before[band] }
    }
}

proof fn dealing(
  before: [List<Stretch>],
  after: [List<Stretch>],
  map: NeighborMap,
  height: Int,
  stretch: Stretch,
) {
  require 0 <= stretch.k < map.offset_count(),
    stretch.start >= 0,
    stretch.bounds(map.scatter(stretch.k))
  require are_dealt(before, map, height, stretch.k, stretch.start)
  require is_dealt(
    stretch,
    Int(stretch.low) / height,
    Int(stretch.high) / height + 1,
    before,
    after,
  )
  claim are_dealt(after, map, height, stretch.k, stretch.start + stretch_size)
}

pub spec fn Bands.are_for(self, map: NeighborMap) -> Bool {
  opaque
  @stretches.size == map.output_size.ceil_div(@height)
    and are_dealt(@stretches, map, @height, map.offset_count(), 0)
}

spec fn Bands.list(self, band: Int) -> [Stretch] { @stretches.get(band) else [] }

pub spec fn Bands.offset(self, band: Int, at: Int) -> Int? { @list(band).get(at)?.k }

// How many rows a band has.
pub spec fn Bands.rows(self, map: NeighborMap, band: Int) -> Int {
  min(@height, map.output_size - band * @height)
}

// The input that feeds one of a band's rows at offset number k.
pub spec fn Bands.source(self, map: NeighborMap, band: Int, k: Int, row: Int) -> Int? {
  map.source(k, band * @height + row)
}

// Whether that pair is in one of the band's first `count` stretches.
pub spec fn Bands.is_done(self, map: NeighborMap, band: Int, count: Int, k: Int, row: Int) -> Bool {
  opaque
  map.position(k, band * @height + row) is some(at)
    and any i in 0..min(count, @list(band).size) { @list(band)[i].has(k, at) }
}

// The offsets come in order. Those before a stretch's are done, and those after it aren't begun.
pub proof fn offsets_in_order(
  bands: Bands,
  map: NeighborMap,
  band: Int,
  at: Int,
  k: Int,
  row: Int,
) {
  require bands.are_for(map),
    0 <= band,
    0 <= row < bands.rows(map, band),
    0 <= at,
    0 <= k < map.offset_count()
  claim if k < (bands.offset(band, at) else map.offset_count())
      and bands.source(map, band, k, row) is not none {
    bands.is_done(map, band, at, k, row)
  }

  claim if at == 0 or (bands.offset(band, at - 1) is some(last) and last < k) {
    not bands.is_done(map, band, at, k, row)
  }

  claim if bands.is_done(map, band, at, k, row) {
    bands.source(map, band, k, row) is not none and bands.is_done(map, band, at + 1, k, row)
  }
}

pub proof fn offsets_rise(bands: Bands, map: NeighborMap, band: Int, at: Int) {
  require bands.are_for(map)
  claim if bands.offset(band, at) is some(k) {
    0 <= k < map.offset_count() and (bands.offset(band, at - 1) else 0) <= k
  }
}

pub proof fn staying_done(
  bands: Bands,
  map: NeighborMap,
  band: Int,
  from: Int,
  to: Int,
  k: Int,
  row: Int,
) {
  require from <= to
  claim if bands.is_done(map, band, from, k, row) { bands.is_done(map, band, to, k, row) }
}

pub spec fn Batch.times(self, pair: Pair) -> Int { times_listed(@inputs, @outputs, @size, pair) }

// Whether a batch has just the band's pairs in some stretches of one offset, each once.
pub spec fn Bands.has_batched(
  self,
  map: NeighborMap,
  band: Int,
  from: Int,
  to: Int,
  batch: Batch,
) -> Bool {
  @offset(band, from) is some(k) and every pair: Pair {
    is_due = 0 <= pair.right < @rows(map, band)
      and @source(map, band, k, pair.right) == pair.left
      and @is_done(map, band, to, k, pair.right)
      and not @is_done(map, band, from, k, pair.right)
    batch.times(pair) == Int(is_due)
  }
}

spec fn is_in_band(
  inputs: [u32],
  outputs: [u32],
  count: Int,
  first_row: Int,
  height: Int,
  pair: Pair,
) -> Bool {
  0 <= pair.right < height and any at in 0..count {
    item(inputs, at) == pair.left and item(outputs, at) == first_row + pair.right
  }
}

proof fn batching(
  bands: Bands,
  map: NeighborMap,
  band: Int,
  from: Int,
  at: Int,
  inputs: [u32],
  outputs: [u32],
  before: Batch,
  after: Batch,
) {
  require bands.are_for(map),
    0 <= band,
    0 <= from <= at < bands.list(band).size,
    bands.has_batched(map, band, from, at, before)

  spec stretch = bands.list(band)[at]

  require bands.offset(band, from) == stretch.k,
    0 <= stretch.k < map.offset_count(),
    stretch.start >= 0
  require inputs.size == outputs.size,
    outputs.size == min(stretch_size, map.scatter(stretch.k).size - stretch.start)
  require every i in 0..outputs.size {
    inputs[i] == item(map.gather(stretch.k), stretch.start + i)
      and outputs[i] == item(map.scatter(stretch.k), stretch.start + i)
  }

  spec (first_row, rows) = (band * bands.height, bands.rows(map, band))

  require every pair: Pair {
    after.times(pair)
      == before.times(pair) + Int(is_in_band(inputs, outputs, outputs.size, first_row, rows, pair))
  }

  claim bands.has_batched(map, band, from, at + 1, after)

  k = stretch.k
  sources_are_listed(map, k)
  prove every row in 0..rows {
    is_here = map.position(k, first_row + row) is some(position) and stretch.has(k, position)
    bands.is_done(map, band, at + 1, k, row) == (bands.is_done(map, band, at, k, row) or is_here)
      and not (is_here
        and (bands.is_done(map, band, at, k, row) or bands.is_done(map, band, from, k, row)))
  }
}

proof fn batched(bands: Bands, map: NeighborMap, band: Int, from: Int, to: Int, batch: Batch) {
  require bands.has_batched(map, band, from, to, batch)
  claim are_distinct(batch.outputs, batch.size)

  prove every j in 0..batch.size {
    every i in 0..j { item(batch.outputs, i) != item(batch.outputs, j) }
  } by {
    prove batch.times(Pair { left: item(batch.inputs, i), right: item(batch.outputs, i) }) > 0
    prove batch.times(Pair { left: item(batch.inputs, j), right: item(batch.outputs, j) }) > 0
  }
}

proof fn picking_band(
  inputs: [u32],
  outputs: [u32],
  at: Int,
  first_row: u32,
  height: u32,
  own: [u32; lanes],
  rows: [u32; lanes],
  dropped: u8,
) {
  require 0 <= at,
    at + lanes <= outputs.size,
    are_distinct(outputs, outputs.size),
    first_row + height <= 1 << 32
  require every lane in 0..lanes {
    own[lane] == item(inputs, at + lane)
      and rows[lane] == outputs[at + lane] -% first_row
      and is_kept(dropped, lane) == (rows[lane] < height)
  }

  claim are_lanes_distinct(own, rows, dropped)
  claim every pair: Pair {
    Int(is_in_band(inputs, outputs, at + lanes, first_row, height, pair))
      == Int(is_in_band(inputs, outputs, at, first_row, height, pair))
        + Int(is_picked(own, rows, dropped, lanes, pair))
  }
}
