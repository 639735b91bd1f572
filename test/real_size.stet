// Checks the lists and a filter at a real size. Ordinary tests run parallel loops in order, so this
// is also what tries them on several threads.
import random
import voxels { Cell, Filter, Grid, NeighborMap, Stride, Window, max_scan }
import ../bench/room
import ../demo/sensor

data Wrong { what: Text }

Wrong is Shown {
  fn text(self) -> Text { @what }
}

fn main() {
  check(sensor.frame(0, 640, 480, 0.01) + sensor.frame(1, 640, 480, 0.02))

  // Every scan is used, and each has the same two cells.
  check(List.filled_by(2 * (max_scan + 1), i => Cell { scan: i / 2, x: -(i % 2), y: 0, z: 0 }))

  // Noise makes repeats that are far apart in the list, and shuffling puts them in every segment.
  var rng = random.new(1), noisy = room.frame(5)
  check(noisy)
  rng.shuffle(edit noisy)
  check(noisy)

  // Some blocks of this dust get a tile, and some have too few cells.
  check(List.filled_by(100_000, _ => Cell {
    x: rng.between(-200, 200),
    y: rng.between(-200, 200),
    z: rng.between(-100, 100),
  }))

  check_long_list()
}

// This is more cells than four segments could hold, and each is in a block of its own, so a segment
// that was too long would run out of block numbers too.
fn check_long_list() {
  points = List.filled_by(5_000_000, i => Cell { x: i % 2000 * 16, y: i / 2000 * -16, z: i % 7 })
  grid = Grid(points)
  if grid.cells() != points { fail Wrong { what: "a long list has the wrong cells" } }
  for row, point in points {
    if grid.row_of(point) != row { fail Wrong { what: "a long list has the wrong rows" } }
  }
}

fn check(points: [Cell]) {
  fine = Grid(points)
  if fine.cells() != Set.of(points).keys() { fail Wrong { what: "the grid has the wrong cells" } }

  if points.any(point => fine.row_of(point).map(row => fine.cell(row)) != point) {
    fail Wrong { what: "a point has the wrong row" }
  }

  wide = Window.box(7, 1, 2).dilated(3)
  check_filter(NeighborMap.within(fine, wide), fine, fine, wide, 1)

  window = Window.cube(3)
  check_filter(NeighborMap.within(fine, window), fine, fine, window, 1)
  for stride in [2, 3] {
    coarse = fine.coarsened(Stride(stride))
    if coarse.cells() != Set.of(points.map(point => point.coarsened(Stride(stride)))).keys() {
      fail Wrong { what: "the coarse grid has the wrong cells" }
    }

    check_filter(
      NeighborMap.between(fine, coarse, window, Stride(stride)),
      fine,
      coarse,
      window,
      stride,
    )
  }
}

// Compares a filter's result with one that looks up each neighbor in a Map.
fn check_filter(map: NeighborMap, inputs: Grid, outputs: Grid, window: Window, stride: Int) {
  (from, to) = (21, 17)
  weights = List.filled_by(window.offsets.size * from * to, i => i16.wrap(i * 7919 + 1))
  features = List.filled_by(inputs.size() * from, i => i16.wrap(i * 104_729 + 1))

  var rows = Map<Cell, Int>()
  for row, cell in inputs.cells() { rows[cell] = row }

  var expected = List.filled(outputs.size() * to, 0)
  for output, cell in outputs.cells() {
    for k, offset in window.offsets {
      input = rows.get(Cell {
        scan: cell.scan,
        x: cell.x * stride + offset.x,
        y: cell.y * stride + offset.y,
        z: cell.z * stride + offset.z,
      }) else continue

      for i, feature in features.chunk(input, from) {
        for o, weight in weights.chunk(k * from + i, to) {
          expected[output * to + o] += Int(feature) * Int(weight)
        }
      }
    }
  }

  filter = Filter { input_channels: from, output_channels: to, weights }
  if filter.apply(map, features) != expected {
    fail Wrong { what: "the sums differ at stride {stride}" }
  }
}
