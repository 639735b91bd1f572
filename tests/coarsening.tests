import voxels { Cell, Grid, Stride, max_coordinate, max_distance, min_coordinate }
import ./clouds { Cloud, SmallStride, at, solid_cube }

// Steps down to a multiple of the stride, so that the division is exact and has nothing to round.
fn plain_coarse(n: Int, stride: Int) -> Int {
  var start = n
  while start % stride != 0 { start -= 1 }
  start / stride
}

test "negative coordinates round down" {
  line = List.filled_by(9, i => at(i - 4, 0, 0))
  expect line.map(cell => cell.coarsened(Stride(2)).x) == [-2, -2, -1, -1, 0, 0, 1, 1, 2]
  expect line.map(cell => cell.coarsened(Stride(3)).x) == [-2, -1, -1, -1, 0, 0, 0, 1, 1]
}

test "a coarse grid matches the plain version" (cloud: Cloud, by: SmallStride) {
  var expected = List<Cell>()
  for cell in cloud.cells() {
    expected.push_unique(Cell {
      scan: cell.scan,
      x: plain_coarse(cell.x, by.x),
      y: plain_coarse(cell.y, by.y),
      z: plain_coarse(cell.z, by.z),
    })
  }

  expect Grid(cloud.cells()).coarsened(by.stride()).cells() == expected
}

test "coarsening twice is the same as coarsening by the product" (cloud: Cloud) {
  grid = Grid(cloud.cells())
  expect grid.coarsened(Stride(2)).coarsened(Stride(3)).cells() == grid.coarsened(Stride(6)).cells()
}

test "a cube around zero shrinks evenly" {
  expect Grid(solid_cube(-6, 12)).coarsened(Stride(3)).cells() == solid_cube(-2, 4)
}

test "the largest stride still keeps the two sides of zero apart" {
  grid = Grid([at(min_coordinate, -1, 0), at(max_coordinate, 0, -1)])
  expect grid.coarsened(Stride(max_distance + 1)).cells() == [at(-1, -1, 0), at(0, 0, -1)]
}
