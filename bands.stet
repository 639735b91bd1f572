// Divides a map's pairs among bands of output rows, so that each band can go to its own thread.
//
// The lists aren't sorted by row, but pairs that are together in a list usually have rows that are
// close. So the lists are cut into stretches, and a band only looks through those that reach it.

part proofs/bands

import parallel
import ./neighbors { NeighborMap, sources_are_listed }
import ./vectors {
  Pair, are_distinct, are_lanes_distinct, is_kept, is_picked, item, kept_count, lanes, load,
  mask_of, picking, store_without, times_listed,
}

const stretch_size = 256

// Bands are kept short enough for there to be this many, so that threads get even shares.
const wanted_bands = 16

// But they aren't cut below this many rows for that. Each band has a cost of its own, and so does
// each stretch that it looks through.
const short_height = 256

// Bands are made tall enough for a stretch to reach about this many of them, at most. Otherwise
// every band would look through every pair of a cloud that came in no order.
const most_visits = 12

// The pairs of offset number k from `start` on, and the lowest and highest of their output rows.
type Stretch { k: Int, start: Int, low: u32, high: u32 }

pub type Height = Int where it > 0

pub type Bands { pub readonly height: Height, stretches: List<List<Stretch>> }

// `cached_rows` is how many rows of the caller's results fit in a core's cache, which may be none.
pub fn Bands.new(map: NeighborMap, cached_rows: Size) -> Bands {
  claim result.are_for(map)

  by_offset = parallel.filled_by(map.offset_count(), k => stretches_of(k, map.scatter(k)))
  spans = by_offset.sum(list => list.sum(stretch => Int(stretch.high - stretch.low)))
  least_height = cached_rows.clamp(1, max(map.output_size / wanted_bands, short_height))
  height = max(least_height, spans / max(by_offset.sum(list => list.size), 1) / most_visits)

  var stretches = List.filled(map.output_size.ceil_div(height), List<Stretch>())
  for k, list in by_offset {
    invariant stretches.size == map.output_size.ceil_div(height)
      and are_dealt(stretches, map, height, k, 0)

    for i, stretch in list {
      invariant stretches.size == map.output_size.ceil_div(height)
        and are_dealt(stretches, map, height, k, i * stretch_size)

      spec before = stretches
      deal(stretch, Int(stretch.low) / height, Int(stretch.high) / height, edit stretches)
      proof dealing(before, stretches, map, height, stretch)
    }
  }

  Bands { height, stretches }
}

// Gives a stretch to the bands from `first` to `last`.
inline fn deal(stretch: Stretch, first: Int, last: Int, edit bands: [List<Stretch>]) {
  claim is_dealt(stretch, first, last + 1, old bands, bands)

  for band in first..last + 1 { bands[band].push(stretch) }
}

simd fn stretches_of(k: Int, rows: [u32]) -> List<Stretch> {
  claim result.size == rows.size.ceil_div(stretch_size)
  claim every i, stretch in result {
    stretch.k == k and stretch.start == i * stretch_size and stretch.bounds(rows)
  }

  List.filled_by(rows.size.ceil_div(stretch_size), number => stretch_at(k, rows, number))
}

inline fn stretch_at(k: Int, rows: [u32], number: Int) -> Stretch {
  claim result.k == k and result.start == number * stretch_size and result.bounds(rows)

  var low = u32.max_value(), high: u32 = 0
  part = rows.chunk_up_to(number, stretch_size)
  for row in part { (low, high) = (min(low, row), max(high, row)) }

  Stretch { k, start: number * stretch_size, low, high }
}

// Returns the number of the offset that a band's stretch is from, or none after the last.
pub inline fn Bands.offset_at(self, band: Int, at: Int) -> Int? {
  claim result == @offset(band, at)

  @stretches[band].get(at)?.k
}

// Fills a batch with a few hundred of a band's pairs, from stretch number `from` on. They're all
// from one offset. Returns the stretch to go on from.
pub inline fn Bands.fill(
  self,
  map: NeighborMap,
  band: Size,
  from: Size,
  edit batch: Batch,
) -> Size {
  proved require @are_for(map)
  claim @offset(band, from) is some(k) and result > from and @offset(band, result - 1) == k
  claim @has_batched(map, band, from, result, batch) and are_distinct(batch.outputs, batch.size)

  stretches = @stretches[band]
  first_row = band * @height
  k = stretches[from].k
  batch.size = 0
  var at = from
  while batch.size < stretch_size and stretches.get(at) is some(stretch) and stretch.k == k {
    invariant from <= at <= stretches.size and @has_batched(map, band, from, at, batch)

    if stretches.get(at + 3) is some(later) {
      for line in later.start..later.start + stretch_size by 16 {
        map.gather(later.k).prefetch(line)
        map.scatter(later.k).prefetch(line)
      }
    }

    spec before = batch
    inputs = map.gather(k)[stretch.start..].first_items(stretch_size)
    outputs = map.scatter(k)[stretch.start..].first_items(stretch_size)
    batch.add(inputs, outputs, u32(first_row), u32(min(@height, map.output_size - first_row)))
    proof batching(self, map, band, from, at, inputs, outputs, before, batch)
    at += 1
  }

  proof batched(self, map, band, from, at, batch)
  at
}

// Some pairs. Their output rows are counted from the start of the band.
pub type Batch {
  pub readonly inputs: [u32; 2 * stretch_size] = [0; 2 * stretch_size],
  pub readonly outputs: [u32; 2 * stretch_size] = [0; 2 * stretch_size],
  pub readonly size: Size = 0,
}

pub fn Batch.new() -> Batch { Batch {} }

// Adds the pairs whose output is one of the `height` rows from `first_row` on. Subtracting that
// from an earlier row wraps around, so that one comparison tests both ends.
simd fn Batch.add(edit self, inputs: [u32], outputs: [u32], first_row: u32, height: u32) {
  require inputs.size == outputs.size
  proved require are_distinct(outputs, outputs.size) and first_row + height <= 1 << 32
  claim every pair: Pair {
    @times(pair)
      == (old self).times(pair)
        + Int(is_in_band(inputs, outputs, outputs.size, first_row, height, pair))
  }

  var at = 0, size = @size
  while at + lanes <= outputs.size {
    invariant 0 <= at <= outputs.size and every pair: Pair {
      times_listed(@inputs, @outputs, size, pair)
        == (old self).times(pair) + Int(is_in_band(inputs, outputs, at, first_row, height, pair))
    }

    var rows = load(outputs, at)
    for lane in 0..lanes { rows[lane] -%= first_row }
    dropped = mask_of(lane => rows[lane] >= height)
    own = load(inputs, at)
    spec before = self
    store_without(own, dropped, edit @inputs, size)
    store_without(rows, dropped, edit @outputs, size)
    proof picking_band(inputs, outputs, at, first_row, height, own, rows, dropped)
    proof picking(own, rows, dropped, before.inputs, before.outputs, @inputs, @outputs, size)
    size += kept_count(dropped)
    at += lanes
  }

  for last in at..outputs.size {
    invariant every pair: Pair {
      times_listed(@inputs, @outputs, size, pair)
        == (old self).times(pair) + Int(is_in_band(inputs, outputs, last, first_row, height, pair))
    }

    @inputs[size] = inputs[last]
    @outputs[size] = outputs[last] -% first_row
    size += Int(outputs[last] -% first_row < height)
  }

  @size = size
}
