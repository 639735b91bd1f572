// Tries reached and spread grids that take 2^32 steps or more, which are counted before they're
// made. It takes about two minutes and 2 GB, so build it and run it by hand.
import voxels { Cell, Grid, Offset, Stride, Window }

fn main() -> u8 {
  // A square of cells in each of 16 scans. Their blocks have 2^32 cells, which is one too many.
  coarse =
    Grid(List.filled_by(1 << 20, i => Cell { scan: i >> 16, x: (i >> 8) & 255, y: i & 255, z: 0 }))

  message = "{coarse.spread(Window.block(Stride(16)), Stride(16)).size()} cells" catch e { "{e}" }
  Console.print(message)

  // This takes as many steps, but nearly all of them lead to repeats.
  window = Window { offsets: List.filled_by(4096, k => Offset { x: 0, y: 0, z: k % 2 }) }
  grown = coarse.reached(window)
  Console.print("{grown.size()} cells")

  is_right = message == "a grid can't be made from more than 4294967295 cells"
    and grown.cells() == coarse.cells().flat_map(cell => [cell, Cell { ..cell, z: -1 }])
  if is_right { 0 } else { 1 }
}
