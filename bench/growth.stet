// Grows eight noisy depth frames by 3 x 3 x 3, in the way that its argument names. A run tries just
// one way, so that its peak memory can be measured.
import voxels { Cell, Grid, Stride, Window }
import ./room

fn main() -> u8 {
  var points = List<Cell>()
  for scan in 0..8 { points.append(room.frame(scan)) }
  (grid, window) = (Grid(points), Window.cube(3))

  start = Clock.monotonic()
  grown = match Env.args() {
    ["reached"] => grid.reached(window)
    ["spread"] => grid.spread(window)
    ["strided"] => grid.reached(window, Stride(2))
    ["listed"] => Grid(listed(grid, window))
    else => {
      Log.line("give one of reached, spread, strided and listed")
      return 2
    }
  }

  time = Clock.monotonic() - start
  Console.print(
    "{grid.size().with_commas()} cells to {grown.size().with_commas()} in {time.ms()} ms"
  )
  0
}

// What a caller could do by itself.
fn listed(grid: Grid, window: Window) -> List<Cell> {
  var cells = List<Cell>()
  cells.reserve_exact(grid.size() * window.offsets.size)
  for cell in grid.cells() {
    for offset in window.offsets {
      cells.push(Cell { ..cell, x: cell.x - offset.x, y: cell.y - offset.y, z: cell.z - offset.z })
    }
  }

  cells
}
