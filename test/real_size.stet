// Checks the lists and filters at a real size. Ordinary tests run parallel loops in order, so this
// is also what tries them on several threads.
import random
import voxels { Cell, Filter, Grid, MaxFilter, NeighborMap, Offset, Stride, Window, max_scan }
import ../bench/room
import ../demo/sensor
import ../test_support/dust
import ../test_support/wrong { Wrong }

fn main() {
  check(sensor.frame(0, 640, 480, 0.01) + sensor.frame(1, 640, 480, 0.02))

  // Every scan is used, and each has the same two cells.
  check(List.filled_by(2 * (max_scan + 1), i => Cell { scan: i / 2, x: -(i % 2), y: 0, z: 0 }))

  // Noise makes repeats that are far apart in the list, and shuffling puts them in every segment.
  var rng = random.new(1), noisy = room.frame(5)
  check(noisy)
  rng.shuffle(edit noisy)
  check(noisy)

  // This takes several rounds of segments, and has too many repeats to keep them all.
  check_growth(Grid(noisy), Window.box(7, 5, 5), 1)

  check(dust.patchy(edit rng))
  check_long_list()
  check_wide_window()
}

// This is more cells than four segments could hold, and each is in a block of its own, so a segment
// that was too long would run out of block numbers too.
fn check_long_list() {
  points = List.filled_by(5_000_000, i => Cell { x: i % 2000 * 16, y: i / 2000 * -16, z: i % 7 })
  grid = Grid(points)
  if grid.cells() != points { fail Wrong { what: "a long list has the wrong cells" } }
  for row, point in points {
    if grid.row_of(point) != row { fail Wrong { what: "a long list has the wrong rows" } }
  }
}

// One row has more offsets than a segment could hold, and each leads to a block of its own.
fn check_wide_window() {
  check_growth(
    Grid([Cell { x: 0, y: 0, z: 0 }, Cell { x: 16, y: 0, z: 0 }]),
    Window.cube(103).dilated(16),
    1,
  )
}

fn check(points: [Cell]) {
  fine = Grid(points)
  if fine.cells() != Set.of(points).keys() { fail Wrong { what: "the grid has the wrong cells" } }

  if points.any(point => fine.row_of(point).map(row => fine.cell(row)) != point) {
    fail Wrong { what: "a point has the wrong row" }
  }

  wide = Window.box(7, 1, 2).dilated(3)
  check_filter(NeighborMap.within(fine, wide), fine, fine, wide, 1)

  window = Window.cube(3)
  check_filter(NeighborMap.within(fine, window), fine, fine, window, 1)
  for stride in [2, 3] {
    coarse = fine.coarsened(Stride(stride))
    if coarse.cells() != Set.of(points.map(point => point.coarsened(Stride(stride)))).keys() {
      fail Wrong { what: "the coarse grid has the wrong cells" }
    }

    check_filter(
      NeighborMap.between(fine, coarse, window, Stride(stride)),
      fine,
      coarse,
      window,
      stride,
    )

    block = Window.block(Stride(stride))
    check_maximums(
      NeighborMap.between(fine, coarse, block, Stride(stride)),
      fine,
      coarse,
      block,
      stride,
    )
  }

  // Many cells of a surface have a full window if it's this small.
  for shape in [Window.box(2, 1, 1), window] {
    check_maximums(NeighborMap.within(fine, shape), fine, fine, shape, 1)
  }

  for stride in [1, 2] { check_growth(fine, window, stride) }

  // A reached grid is an ordinary one, and a turned map leads back from it.
  reached = fine.reached(window, Stride(2))
  down = NeighborMap.between(fine, reached, window, Stride(2))
  check_filter(down, fine, reached, window, 2)
  check_transposed(down.turned(), fine, reached, window, 2)
}

// Compares the reached and spread grids with Sets of the same cells.
fn check_growth(grid: Grid, window: Window, stride: Int) {
  var reached = Set<Cell>(), spread = Set<Cell>()
  for cell in grid.cells() {
    for offset in window.offsets {
      spread.add(input_of(cell, offset, stride))
      (x, y, z) = (cell.x - offset.x, cell.y - offset.y, cell.z - offset.z)
      if x % stride == 0 and y % stride == 0 and z % stride == 0 {
        reached.add(Cell { scan: cell.scan, x: x / stride, y: y / stride, z: z / stride })
      }
    }
  }

  expect_rows(grid.reached(window, Stride(stride)), reached.keys(), "reached")
  expect_rows(grid.spread(window, Stride(stride)), spread.keys(), "spread")
}

fn expect_rows(grid: Grid, cells: [Cell], kind: Str) {
  if grid.cells() != cells { fail Wrong { what: "the {kind} grid has the wrong cells" } }
  for row, cell in cells {
    if grid.row_of(cell) != row { fail Wrong { what: "the {kind} grid has the wrong rows" } }
  }
}

fn input_of(cell: Cell, offset: Offset, stride: Int) -> Cell {
  Cell {
    scan: cell.scan,
    x: cell.x * stride + offset.x,
    y: cell.y * stride + offset.y,
    z: cell.z * stride + offset.z,
  }
}

// Compares a filter on a turned map with one in which each coarse cell adds to its fine ones.
fn check_transposed(up: NeighborMap, fine: Grid, coarse: Grid, window: Window, stride: Int) {
  (from, to) = (5, 17)
  weights = List.filled_by(window.offsets.size * from * to, i => i16.wrap(i * 7919 + 1))
  features = List.filled_by(coarse.size() * from, i => i16.wrap(i * 104_729 + 1))

  var expected = List.filled(fine.size() * to, 0)
  for input, cell in coarse.cells() {
    for k, offset in window.offsets {
      output = fine.row_of(input_of(cell, offset, stride)) else continue
      for i, feature in features.chunk(input, from) {
        for o, weight in weights.chunk(k * from + i, to) {
          expected[output * to + o] += Int(feature) * Int(weight)
        }
      }
    }
  }

  filter = Filter { input_channels: from, output_channels: to, weights }
  if filter.apply(up, features) != expected { fail Wrong { what: "the transposed sums differ" } }
}

// Compares a filter's result with one that looks up each neighbor in a Map.
fn check_filter(map: NeighborMap, inputs: Grid, outputs: Grid, window: Window, stride: Int) {
  (from, to) = (21, 17)
  weights = List.filled_by(window.offsets.size * from * to, i => i16.wrap(i * 7919 + 1))
  features = List.filled_by(inputs.size() * from, i => i16.wrap(i * 104_729 + 1))

  var rows = Map<Cell, Int>()
  for row, cell in inputs.cells() { rows[cell] = row }

  var expected = List.filled(outputs.size() * to, 0)
  for output, cell in outputs.cells() {
    for k, offset in window.offsets {
      input = rows.get(input_of(cell, offset, stride)) else continue
      for i, feature in features.chunk(input, from) {
        for o, weight in weights.chunk(k * from + i, to) {
          expected[output * to + o] += Int(feature) * Int(weight)
        }
      }
    }
  }

  filter = Filter { input_channels: from, output_channels: to, weights }
  if filter.apply(map, features) != expected {
    fail Wrong { what: "the sums differ at stride {stride}" }
  }
}

// Compares a max filter's result with one that looks up each cell of a window.
fn check_maximums(map: NeighborMap, inputs: Grid, outputs: Grid, window: Window, stride: Int) {
  for channels in [1, 37] {
    features = List.filled_by(inputs.size() * channels, i => i16.wrap(i * 104_729 + 1))
    empty = List.filled(channels, i16(0))

    var expected = List.filled(outputs.size() * channels, i16.min_value())
    for output, cell in outputs.cells() {
      for offset in window.offsets {
        input = inputs.row_of(input_of(cell, offset, stride))
        values = if input is some(row) { features.chunk(row, channels) } else { empty[..] }
        for channel, edit maximum in expected.chunk(output, channels) {
          maximum = max(maximum, values[channel])
        }
      }
    }

    filter = MaxFilter { channels }
    if filter.apply(map, features) != expected {
      fail Wrong { what: "the maximums differ at stride {stride}" }
    }
  }
}
