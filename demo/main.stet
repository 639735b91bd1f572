// Takes one frame from a depth sensor through ever coarser grids, as a small network would, and
// shows how little of a full grid's arithmetic each one needs.
import voxels { Filter, Grid, NeighborMap, Stride, Window }
import ./sensor

fn main() {
  points = sensor.frame(0, 640, 480, 0.01)
  var grid = Grid(points)

  // Each cell's feature is the number of points that fell in it.
  var counts = List.filled(grid.size(), i16(0))
  for point in points {
    counts[grid.row_of(point) else panic("the grid has every point")] += 1
  }

  print_row(["cell size", "points", "cells", "probes", "pairs", "full grid's", "densest 3x3x3"])
  for centimeters in [1, 2, 4, 8] {
    map = NeighborMap.within(grid, Window.cube(3))
    nearby = Filter { weights: List.filled(27, 1) }.apply(map, counts)
    numbers = [
      counts.sum(count => Int(count)),
      grid.size(),
      map.probes,
      map.pair_count(),
      27 * bounding_volume(grid),
      nearby.max() else 0,
    ]

    print_row(["{centimeters} cm"] + numbers.map(n => n.with_commas()))

    // Add up the eight cells under each coarse one.
    coarse = grid.coarsened(Stride(2))
    pooling = NeighborMap.between(grid, coarse, Window.block(Stride(2)), Stride(2))
    counts = Filter { weights: List.filled(8, 1) }.apply(pooling, counts).map(sum => i16(sum))
    grid = coarse
  }
}

// The number of cells in the smallest full grid that would hold this one.
fn bounding_volume(grid: Grid) -> Int {
  cells = grid.cells()
  span(cells.map(cell => cell.x)) * span(cells.map(cell => cell.y))
    * span(cells.map(cell => cell.z))
}

fn span(coordinates: [Int]) -> Int {
  if coordinates.min() is some(low) and coordinates.max() is some(high) {
    high - low + 1
  } else {
    0
  }
}

fn print_row(columns: [Text]) {
  Console.print(columns.map(column => column.pad_start(13)).join(" "))
}
