// Makes one large reached or spread grid, and checks its cells and the program's peak memory.
// slow/peaks.sh runs each case in a process of its own.
import random
import unix
import voxels { Cell, Grid, OutOfRange, Stride, Window }

const megabyte = 1_000_000

type Way = reached | spread

data Wrong { what: Text }

Wrong is Shown {
  fn text(self) -> Text { @what }
}

fn main() {
  [way_name, case] = Env.args().map(arg => "{arg}")
    else fail Wrong { what: "give reached or spread, and a case" }

  way = Way.from_name(way_name) else fail Wrong { what: "give reached or spread" }
  var rng = random.new(1)
  match case {
    "wide" => {
      points = shuffled(cube(100), edit rng)
      expect_cube(way.grown(points, Window.cube(11), Stride(1)), -5, 104)
      expect_peak(1500 * megabyte)
    }
    "strided" => {
      points = shuffled(cube(100), edit rng)
      (low, high) = if way is :reached { (-2, 52) } else { (-5, 203) }
      expect_cube(way.grown(points, Window.cube(11), Stride(2)), low, high)
      expect_peak(2000 * megabyte)
    }
    "large" => {
      points = shuffled(cube(225), edit rng)
      expect_cube(way.grown(points, Window.cube(7), Stride(1)), -3, 227)
      expect_peak(3000 * megabyte)
    }
    "refused" => {
      edges = [131_067, -131_072].map(x => Cell { x, y: 0, z: 0 })
      side = if way is :reached { 5 } else { -5 }
      expect_refusal(way, shuffled(cube(100), edit rng) + edges, OutOfRange {
        position: 1_000_000,
        cell: Cell { x: 131_072, y: side, z: side },
      })

      expect_peak(1500 * megabyte)
    }
    else => fail Wrong { what: "there's no case {case}" }
  }
}

fn Way.grown(self, points: [Cell], window: Window, stride: Stride) -> Grid {
  match self {
    :reached => Grid(points).reached(window, stride)
    :spread => Grid(points).spread(window, stride)
  }
}

fn cube(side: Size) -> List<Cell> {
  List.filled_by(side.pow(3), i => Cell { x: i / side / side, y: i / side % side, z: i % side })
}

fn shuffled(take cells: List<Cell>, edit rng: random.Rng) -> List<Cell> {
  rng.shuffle(edit cells)
  cells
}

fn expect_cube(grid: Grid, low: Int, high: Int) {
  side = high - low + 1
  if grid.size() != side.pow(3) { fail Wrong { what: "it has {grid.size()} cells" } }
  for i in 0..grid.size() {
    cell = Cell { x: low + i / side / side, y: low + i / side % side, z: low + i % side }
    if grid.row_of(cell) is none { fail Wrong { what: "it lacks {cell}" } }
  }
}

fn expect_refusal(way: Way, points: [Cell], expected: OutOfRange) {
  _ = way.grown(points, Window.cube(11), Stride(1)) catch :out_of_range(first) {
    if first == expected { return }
    fail Wrong { what: "it's refused for {first}" }
  }

  fail Wrong { what: "it isn't refused" }
}

fn expect_peak(limit: Int) {
  :ok(_, _, peak) = Process.resource_usage() else fail Wrong { what: "the peak isn't known" }
  Console.print("{peak / megabyte} MB, of {limit / megabyte} MB")
  if peak >= limit { fail Wrong { what: "that's too much memory" } }
}
