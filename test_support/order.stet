// Prints checksums that depend on the order of each offset's pairs, and of a new grid's rows.
// test/threads.sh compares them on different numbers of threads.
import random
import voxels { Cell, Filter, Grid, MaxFilter, NeighborMap, Stride, Window }
import ../bench/room
import ./dust

fn main() {
  var rng = random.new(1), frame = room.frame(3)
  print_checksums("frame", frame)
  rng.shuffle(edit frame)
  print_checksums("shuffled", frame)

  // Whether a block gets a tile changes the order of its pairs.
  print_checksums("dust", dust.patchy(edit rng))
}

fn print_checksums(name: Str, points: [Cell]) {
  fine = Grid(points)
  for window in [Window.cube(3), Window.cube(5), Window.box(7, 1, 2).dilated(3)] {
    Console.print("{name} within: {checksum(NeighborMap.within(fine, window))}")
    for stride in [Stride(1), Stride(2), Stride(3)] {
      map = NeighborMap.between(fine, fine.coarsened(stride), window, stride)
      Console.print("{name} at stride {stride.x}: {checksum(map)}")
    }
  }

  // The wider window takes several rounds of segments.
  for window in [Window.cube(3), Window.box(7, 5, 5)] {
    for stride in [Stride(1), Stride(2)] {
      (reached, spread) = (fine.reached(window, stride), fine.spread(window, stride))
      Console.print("{name} reached at stride {stride.x}: {row_checksum(reached)}")
      Console.print("{name} spread at stride {stride.x}: {row_checksum(spread)}")
    }
  }
}

fn row_checksum(grid: Grid) -> u64 {
  var total: u64 = 0
  for cell in grid.cells() { total = mixed(mixed(mixed(total, cell.x), cell.y), cell.z) }
  total
}

// It covers the lists, the count of probes and both filters' results.
fn checksum(map: NeighborMap) -> u64 {
  var total = u64(map.probes)
  for k in 0..map.offset_count() {
    for row in map.gather(k) { total = mixed(total, row) }
    for row in map.scatter(k) { total = mixed(total, row) }
  }

  filter = Filter { weights: List.filled_by(map.offset_count(), i => i16.wrap(i * 7919 + 1)) }
  features = List.filled_by(map.input_size, i => i16.wrap(i * 104_729 + 1))
  for sum in filter.apply(map, features) { total = mixed(total, sum) }
  for maximum in MaxFilter {}.apply(map, features) { total = mixed(total, maximum) }
  total
}

fn mixed(total: u64, n: Int) -> u64 {
  (total.rotate_left(23) ^ u64.wrap(n)) *% 0x9e37_79b9_7f4a_7c15
}
