// Times each step on a few kinds of cloud, beside the obvious way of making the same lists.
import random
import voxels { Cell, Filter, Grid, NeighborMap, Stride, Window }
import ../demo/sensor

fn main() {
  measure("100 cells", sensor.frame(0, 10, 10, 0.4))
  measure("1 depth frame", frames(1))
  measure("16 depth frames", frames(16))

  var rng = random.new(1), shuffled = frames(4)
  rng.shuffle(edit shuffled)
  measure("4 depth frames, shuffled", shuffled)
  measure("solid cube", List.filled_by(1_000_000, i => Cell {
    x: i / 10_000,
    y: i / 100 % 100,
    z: i % 100,
  }))

  // These are the worst cases, since few cells have another nearby.
  measure("dust", dust(1000))
  measure("thin dust", dust(100_000))
}

fn dust(side: Int) -> List<Cell> {
  var rng = random.new(1)
  List.filled_by(1_000_000, _ => Cell {
    x: rng.below(side),
    y: rng.below(side),
    z: rng.below(side),
  })
}

fn frames(count: Int) -> List<Cell> {
  List.filled_by(count, scan => sensor.frame(scan, 640, 480, 0.01)).flatten()
}

fn measure(name: Str, points: [Cell]) {
  grid = Grid(points)
  coarse = grid.coarsened(Stride(2))
  thirds = grid.coarsened(Stride(3))
  window = Window.cube(3)
  map = NeighborMap.within(grid, window)
  filter = Filter {
    input_channels: 16,
    output_channels: 16,
    weights: List.filled_by(27 * 16 * 16, i => i16.wrap(i * 7919)),
  }

  features = List.filled_by(grid.size() * 16, i => i16.wrap(i * 104_729))
  cells = grid.cells()

  Console.print("{name}: {points.size} points")
  time("grid", () => Grid(points).size())
  time("row_of", () => points.map(point => grid.row_of(point) else 0).sum())
  time("cells", () => grid.cells().size)
  time("3x3x3 lists", () => NeighborMap.within(grid, window).pair_count())
  time("  without symmetry", () => NeighborMap.between(grid, grid, window).pair_count())
  time("  by a plain Map", () => plain_lists(cells, window).sum(pairs => pairs.size), runs: 1)
  time("5x5x5 lists", () => NeighborMap.within(grid, Window.cube(5)).pair_count(), runs: 2)
  time("dilated by 20", () => NeighborMap.within(grid, window.dilated(20)).pair_count())
  time("coarsen by 3", () => grid.coarsened(Stride(3)).size())
  time(
    "3x3x3 lists, stride 3",
    () => NeighborMap.between(grid, thirds, window, Stride(3)).pair_count(),
  )
  time("coarsen by 2", () => grid.coarsened(Stride(2)).size())
  time(
    "3x3x3 lists, stride 2",
    () => NeighborMap.between(grid, coarse, window, Stride(2)).pair_count(),
  )
  time("filter, 16 to 16", () => filter.apply(map, features).size)
  time(
    "filter, 1 to 1",
    () => Filter { weights: filter.weights[..27] }.apply(map, features[..grid.size()]).size,
  )
}

fn plain_lists(cells: [Cell], window: Window) -> List<List<(u32, u32)>> {
  var rows = Map<Cell, u32>()
  for row, cell in cells { rows[cell] = u32(row) }
  window.offsets.map(offset => {
    var pairs = List<(u32, u32)>()
    for output, cell in cells {
      wanted = Cell { ..cell, x: cell.x + offset.x, y: cell.y + offset.y, z: cell.z + offset.z }
      if rows.get(wanted) is some(input) { pairs.push((input, u32(output))) }
    }

    pairs
  })
}

// Prints the best of several runs, and the size of the answer so that the work can't be dropped.
fn time<E>(name: Str, work: fn() -> Int fails E, runs: Int = 7) fails E {
  var best = 24h, answer = 0
  for _ in 0..runs {
    start = Clock.monotonic()
    answer = work()
    best = min(best, Clock.monotonic() - start)
  }

  milliseconds = (best.float_seconds() * 1000.0).to_fixed(3)
  Console.print(
    "  {name.pad_end(22)} {milliseconds.pad_start(9)} ms {answer.with_commas().pad_start(12)}"
  )
}
