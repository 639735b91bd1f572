// Divides a map's pairs among bands of output rows, so that each band can go to its own thread.
//
// The lists aren't sorted by row, but pairs that are together in a list usually have rows that are
// close. So the lists are cut into stretches, and a band only looks through those that reach it.

import parallel
import ./neighbors { NeighborMap }
import ./vectors { kept_count, lanes, load, mask_of, store_without }

const stretch_size = 256

// Bands are made tall enough for a stretch to reach about this many of them, at most. Otherwise
// every band would look through every pair of a cloud that came in no order.
const most_visits = 12

// The pairs of offset number k from `start` on, and the lowest and highest of their output rows.
type Stretch { k: Int, start: Int, low: u32, high: u32 }

pub type Bands { pub readonly height: Int where it > 0, stretches: List<List<Stretch>> }

pub fn Bands.new(map: NeighborMap, least_height: Int) -> Bands {
  all = parallel.filled_by(map.offset_count(), k => stretches_of(k, map.scatter(k))).flatten()
  mean_span = all.sum(stretch => Int(stretch.high - stretch.low)) / max(all.size, 1)
  height = max(least_height, mean_span / most_visits)

  var stretches = List.filled(map.output_size.ceil_div(height), List<Stretch>())
  for stretch in all {
    for band in Int(stretch.low) / height..=Int(stretch.high) / height {
      stretches[band].push(stretch)
    }
  }

  Bands { height, stretches }
}

simd fn stretches_of(k: Int, rows: [u32]) -> List<Stretch> {
  List.filled_by(rows.size.ceil_div(stretch_size), number => {
    var low = u32.max_value(), high: u32 = 0
    for row in rows.chunk_up_to(number, stretch_size) {
      (low, high) = (min(low, row), max(high, row))
    }

    Stretch { k, start: number * stretch_size, low, high }
  })
}

// Calls `visit(k, inputs, outputs)` with all of the pairs of the band that starts at `first_row`, a
// few hundred at a time. The output rows are counted from the start of the band.
pub inline fn Bands.each_batch(
  self,
  map: NeighborMap,
  first_row: Int,
  visit: fn(Int, [u32], [u32]),
) {
  stretches = @stretches[first_row / @height]
  var batch = Batch {}
  for i, stretch in stretches {
    if stretches.get(i + 3) is some(later) {
      for at in later.start..later.start + stretch_size by 16 {
        map.gather(later.k).prefetch(at)
        map.scatter(later.k).prefetch(at)
      }
    }

    batch.add(
      map.gather(stretch.k)[stretch.start..].first_items(stretch_size),
      map.scatter(stretch.k)[stretch.start..].first_items(stretch_size),
      u32(first_row),
      u32(min(@height, map.output_size - first_row)),
    )

    if batch.size >= stretch_size or stretches.get(i + 1)?.k != stretch.k {
      visit(stretch.k, batch.inputs[..batch.size], batch.outputs[..batch.size])
      batch.size = 0
    }
  }
}

type Batch {
  inputs: [u32; 2 * stretch_size] = [0; 2 * stretch_size],
  outputs: [u32; 2 * stretch_size] = [0; 2 * stretch_size],
  size: Size = 0,
}

// Adds the pairs whose output is one of the `height` rows from `first_row` on. Subtracting that
// from an earlier row wraps around, so that one comparison tests both ends.
simd fn Batch.add(edit self, inputs: [u32], outputs: [u32], first_row: u32, height: u32) {
  require inputs.size == outputs.size

  var at = 0, size = @size
  while at + lanes <= outputs.size {
    var rows = load(outputs, at)
    for lane in 0..lanes { rows[lane] -%= first_row }
    dropped = mask_of(lane => rows[lane] >= height)
    store_without(load(inputs, at), dropped, edit @inputs, size)
    store_without(rows, dropped, edit @outputs, size)
    size += kept_count(dropped)
    at += lanes
  }

  for last in at..outputs.size {
    @inputs[size] = inputs[last]
    @outputs[size] = outputs[last] -% first_row
    size += Int(outputs[last] -% first_row < height)
  }

  @size = size
}
