// Makes one large reached or spread grid, and checks its cells and the program's peak memory.
// slow/peaks.sh runs each case in a process of its own.
import random
import unix
import voxels { Cell, Grid, OutOfRange, Stride, Window }
import ../bench/room
import ../test_support/wrong { Wrong }

const megabyte = 1_000_000

type Way = reached | spread

fn main() {
  [way_name, case] = Env.args().map(arg => "{arg}")
    else fail Wrong { what: "give reached or spread, and a case" }

  way = Way.from_name(way_name) else fail Wrong { what: "give reached or spread" }
  var rng = random.new(1)
  match case {
    "wide" => {
      points = shuffled(cube(100), edit rng)
      expect_cube(way.grown(points, Window.cube(11), Stride(1)), -5, 104)
      expect_peak(1500 * megabyte)
    }
    "strided" => {
      points = shuffled(cube(100), edit rng)
      (low, high) = if way is :reached { (-2, 52) } else { (-5, 203) }
      expect_cube(way.grown(points, Window.cube(11), Stride(2)), low, high)
      expect_peak(2000 * megabyte)
    }
    "large" => {
      points = shuffled(cube(225), edit rng)
      expect_cube(way.grown(points, Window.cube(7), Stride(1)), -3, 227)
      expect_peak(3000 * megabyte)
    }
    "refused" => {
      edges = [131_067, -131_072].map(x => Cell { x, y: 0, z: 0 })
      side = if way is :reached { 5 } else { -5 }
      expect_refusal(way, shuffled(cube(100), edit rng) + edges, OutOfRange {
        position: 1_000_000,
        cell: Cell { x: 131_072, y: side, z: side },
      })

      expect_peak(1500 * megabyte)
    }
    else => check_drawn(way, case.to_int() else fail Wrong { what: "there's no case {case}" })
  }
}

// Draws a cloud, an order and a window that take up to a billion steps, and checks the memory
// against README.md's allowance.
fn check_drawn(way: Way, seed: Size) {
  var rng = random.new(seed)
  (side, stride) = (rng.between(7, 13), Stride(rng.between(1, 2)))
  count = 1_000_000_000 / side.pow(3)
  (sorted, dilation) = match seed % 4 {
    0 => (copy cube(150).first_items(count), rng.between(1, 3))
    1 => (List.filled_by(count.ceil_div(300_000), scan => room.frame(scan)).flatten(), 1)
    2 => (cube(150).filter(_ => rng.below(150.pow(3)) < count), 1)

    // Each of these cells has a block to itself, and so does each of the answer's. That's slow,
    // so there are fewer.
    else => (cube(150).first_items(count / 8).map(cell => scaled(cell, 32)), 32)
  }

  points = match seed % 3 {
    0 => shuffled(sorted, edit rng)
    1 => sorted.chunks(100_000).list().flat_map(piece => shuffled(copy piece, edit rng))
    else => sorted.sorted_by(cell => (cell.x % 4, cell.y % 4, cell.z % 4))
  }

  window = Window.cube(side).dilated(dilation)
  grown = way.grown(points, window, stride)
  blocks = grown.coarsened(Stride(16)).size()
  expect_peak(1500 * megabyte + 100 * (points.size + grown.size()) + 1000 * blocks)

  in_order = way.grown(sorted, window, stride)
  if in_order.size() != grown.size() or in_order.cells().any(cell => grown.row_of(cell) is none) {
    fail Wrong { what: "the order changed its cells" }
  }
}

fn scaled(cell: Cell, factor: Int) -> Cell {
  Cell { x: cell.x * factor, y: cell.y * factor, z: cell.z * factor }
}

fn Way.grown(self, points: [Cell], window: Window, stride: Stride) -> Grid {
  match self {
    :reached => Grid(points).reached(window, stride)
    :spread => Grid(points).spread(window, stride)
  }
}

fn cube(side: Size) -> List<Cell> {
  List.filled_by(side.pow(3), i => Cell { x: i / side / side, y: i / side % side, z: i % side })
}

fn shuffled(take cells: List<Cell>, edit rng: random.Rng) -> List<Cell> {
  rng.shuffle(edit cells)
  cells
}

fn expect_cube(grid: Grid, low: Int, high: Int) {
  side = high - low + 1
  if grid.size() != side.pow(3) { fail Wrong { what: "it has {grid.size()} cells" } }
  for i in 0..grid.size() {
    cell = Cell { x: low + i / side / side, y: low + i / side % side, z: low + i % side }
    if grid.row_of(cell) is none { fail Wrong { what: "it lacks {cell}" } }
  }
}

fn expect_refusal(way: Way, points: [Cell], expected: OutOfRange) {
  _ = way.grown(points, Window.cube(11), Stride(1)) catch :out_of_range(first) {
    if first == expected { return }
    fail Wrong { what: "it's refused for {first}" }
  }

  fail Wrong { what: "it isn't refused" }
}

fn expect_peak(limit: Int) {
  :ok(_, _, peak) = Process.resource_usage() else fail Wrong { what: "the peak isn't known" }
  Console.print("{peak / megabyte} MB, of {limit / megabyte} MB")
  if peak >= limit { fail Wrong { what: "that's too much memory" } }
}
