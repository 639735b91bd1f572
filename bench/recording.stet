// Takes a recording of 128 depth frames through four levels of grids, as a small network would, and
// times each step. Making up the frames and the features isn't counted. The sums that it prints
// don't depend on the order of an offset's pairs, so any two versions should agree on them.
import voxels { Cell, Filter, Grid, NeighborMap, Stride, Window }
import ./room

const channels = [16, 16, 32, 64]  // What each level's own filter puts out.
const sensor_channels = 4

type Step = build | row_of | coarsen | within | strided | read_lists | filter

// The time that each step has taken, and a checksum of its answers.
type Totals { times: List<Duration>, sums: List<u64> }

fn main() {
  var totals = Totals { times: Step.all.map(_ => 0s), sums: Step.all.map(_ => u64(0)) }
  for number in 0..64 { totals.run(room.frame(number), has_filters: number % 8 == 0) }
  for number in 0..8 {
    var points = List<Cell>()
    for i in 0..8 { points.append(room.frame(64 + 8 * number + i)) }
    totals.run(points, has_filters: number == 0)
  }

  var total = 0s
  for step in Step.all {
    total += totals.times[Int(step)]
    Console.print("{line(step.name, totals.times[Int(step)])}  {totals.sums[Int(step)].hex(16)}")
  }

  Console.print(line("total", total))
}

fn Totals.run(edit self, points: [Cell], has_filters: Bool) {
  var clock = Clock.monotonic()
  var grids: List<Grid> = [Grid(points)]
  @record(:build, u64(grids[0].size()), edit clock)

  var rows: u64 = 0
  fine = grids[0]
  for point in points {
    rows +%= u64(fine.row_of(point) else panic("the grid has every point"))
  }

  @record(:row_of, rows, edit clock)

  for level in 0..3 { grids.push(grids[level].coarsened(Stride(2))) }
  @record(:coarsen, u64(grids.sum(grid => grid.size())), edit clock)

  window = Window.cube(3)
  within = grids.map(grid => NeighborMap.within(grid, window))
  @record(:within, u64(within.sum(map => map.pair_count())), edit clock)

  down = List.filled_by(3, n => NeighborMap.between(grids[n], grids[n + 1], window, Stride(2)))
  @record(:strided, u64(down.sum(map => map.pair_count())), edit clock)

  for map in within { @record(:read_lists, checksum(map), edit clock) }
  for map in down { @record(:read_lists, checksum(map), edit clock) }
  if not has_filters { return }

  var features = List.filled_by(grids[0].size() * sensor_channels, i => scrambled(i))
  var width = sensor_channels
  for level, next in channels {
    if level > 0 { features = @filter(down[level - 1], features, width, next) }
    features = @filter(within[level], features, if level > 0 { next } else { width }, next)
    width = next
  }
}

// Applies a filter, and returns features for the next one. They and the weights use all 16 bits.
fn Totals.filter(edit self, map: NeighborMap, features: [i16], from: Int, to: Int) -> List<i16> {
  weights = List.filled_by(27 * from * to, i => scrambled(i + from + to))
  filter = Filter { input_channels: from, output_channels: to, weights }

  var clock = Clock.monotonic()
  sums = filter.apply(map, features)
  @record(:filter, 0, edit clock)

  for sum in sums {
    @sums[Int(Step.filter)] = @sums[Int(Step.filter)] *% 3 +% u64.wrap(sum)
  }

  sums.map(sum => i16.wrap(sum >> 16))
}

fn checksum(map: NeighborMap) -> u64 {
  var total: u64 = 0
  for k in 0..map.offset_count() {
    scatter = map.scatter(k)
    var sum: u64 = 0
    for i, input in map.gather(k) { sum +%= u64(input) * u64(scatter[i] ^ 1) }
    total = total *% 3 +% sum
  }

  total
}

fn scrambled(n: Int) -> i16 { i16.wrap((u64(n) *% 0x9e37_79b9_7f4a_7c15) >> 48) }

// Charges the time since `clock` to a step, and starts the clock again.
fn Totals.record(edit self, step: Step, answer: u64, edit clock: MonotonicTime) {
  now = Clock.monotonic()
  @times[Int(step)] += now - clock
  @sums[Int(step)] +%= answer
  clock = now
}

fn line(name: Str, time: Duration) -> Text {
  "{name.pad_end(10)} {(time.float_seconds() * 1000.0).to_fixed(1).pad_start(8)} ms"
}
