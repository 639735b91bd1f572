import voxels {
  Cell, Grid, NeighborMap, Offset, OutOfRange, Refused, Stride, Window, max_coordinate,
  max_distance, min_coordinate,
}
import ./clouds { Cloud, Shape, SmallStride, at, line_filter, on_line, solid_cube }

fn line_window() -> Window { Window.box(3, 1, 1) }

// What a call gives, in a form that can be compared.
type Outcome = cells(List<Cell>) | refused(Int, Cell)

// The plain version goes through every row and offset, and puts the cells that it finds in a Set.
fn plain_outcome(grid: Grid, window: Window, next: fn(Cell, Offset) -> Cell?) -> Outcome {
  var found = Set<Cell>()
  for row, given in grid.cells() {
    for offset in window.offsets {
      cell = next(given, offset) else continue
      if not cell.is_in_range() { return :refused(row, cell) }
      found.add(cell)
    }
  }

  :cells(found.keys())
}

fn plain_reached(grid: Grid, window: Window, stride: Stride) -> Outcome {
  plain_outcome(grid, window, (cell, offset) => {
    (x, y, z) = (cell.x - offset.x, cell.y - offset.y, cell.z - offset.z)
    if x % stride.x != 0 or y % stride.y != 0 or z % stride.z != 0 { return none }
    Cell { scan: cell.scan, x: x / stride.x, y: y / stride.y, z: z / stride.z }
  })
}

fn plain_spread(grid: Grid, window: Window, stride: Stride) -> Outcome {
  plain_outcome(grid, window, (cell, offset) => Cell {
    scan: cell.scan,
    x: cell.x * stride.x + offset.x,
    y: cell.y * stride.y + offset.y,
    z: cell.z * stride.z + offset.z,
  })
}

fn spread(grid: Grid, window: Window, stride: Stride) -> Outcome {
  Outcome.cells(grid.spread(window, stride).cells()) catch :out_of_range(first) {
    :refused(first.position, first.cell)
  }
}

fn reached(grid: Grid, window: Window, stride: Stride) -> Outcome {
  Outcome.cells(grid.reached(window, stride).cells()) catch :out_of_range(first) {
    :refused(first.position, first.cell)
  }
}

test "a reached grid has every output that reads a cell, in the order that they come up" {
  fine = Grid(on_line([-3, 0, 5]))
  coarse = fine.reached(line_window(), Stride(2))
  expect coarse.cells() == on_line([-1, -2, 0, 3, 2])

  down = NeighborMap.between(fine, coarse, line_window(), Stride(2))
  expect line_filter().apply(down, [1, 2, 3]) == [100, 1, 20, 300, 3]
}

test "reached and spread rows follow the given cells' order, and not their coordinates" {
  grid = Grid(on_line([5, 0, 6, 1]))
  expect grid.reached(line_window()).cells() == on_line([6, 5, 4, 1, 0, -1, 7, 2])
  expect grid.spread(line_window()).cells() == on_line([4, 5, 6, -1, 0, 1, 7, 2])
}

test "with no stride, each scan grows by itself" {
  grid = Grid([at(0, 0, 0), Cell { scan: 1, x: 1, y: 0, z: 0 }])
  grown = grid.reached(line_window())
  expect grown.cells()
    == on_line([1, 0, -1]) + on_line([2, 1, 0]).map(cell => Cell { ..cell, scan: 1 })
  expect line_filter().apply(NeighborMap.between(grid, grown, line_window()), [1, 2])
    == [100, 10, 1, 200, 20, 2]
}

test "at a stride of 2, a cell reaches one cell, eight or none" {
  expect Grid([at(0, 0, 0)]).reached(Window.cube(3), Stride(2)).size() == 1
  expect Grid([at(-1, -1, -1)]).reached(Window.cube(3), Stride(2)).size() == 8
  expect Grid([at(-1, -1, -1)]).reached(Window.cube(1), Stride(2)).size() == 0
}

test "a block with uneven strides reaches the coarsened grid, worked by hand" {
  (grid, stride) = (Grid([at(-1, 5, 2), at(-2, 5, 3), at(4, 4, 4)]), Stride { x: 2, y: 2, z: 1 })
  cells = grid.reached(Window.block(stride), stride).cells()
  expect cells == [at(-1, 2, 2), at(-1, 2, 3), at(2, 2, 4)]
  expect cells == grid.coarsened(stride).cells()
}

test "any block reaches the coarsened grid, row for row" (cloud: Cloud, by: SmallStride) {
  (grid, stride) = (Grid(cloud.cells()), by.stride())
  expect grid.reached(Window.block(stride), stride).cells() == grid.coarsened(stride).cells()
}

test "reached and spread grids, and their refusals, match the plain version" (
  cloud: Cloud,
  shape: Shape,
  by: SmallStride,
) {
  grid = Grid(cloud.cells())
  for stride in [by.stride(), Stride(1), Stride(2)] {
    expect reached(grid, shape.window(), stride) == plain_reached(grid, shape.window(), stride)
    expect spread(grid, shape.window(), stride) == plain_spread(grid, shape.window(), stride)
  }
}

test "reached and spread grids match the plain version at the largest strides and offsets" {
  stride = Stride(each(1, 2, 3, max_coordinate, max_distance, max_distance + 1))
  window = Window.cube(3).dilated(each(1, max_coordinate, max_distance))
  grid = Grid(solid_cube(each(-1, min_coordinate, max_coordinate - 1), 2))
  expect reached(grid, window, stride) == plain_reached(grid, window, stride)
  expect spread(grid, window, stride) == plain_spread(grid, window, stride)
}

test "a reached cell that's out of range is refused, with the row that led to it" {
  grid = Grid(on_line([0, 131_071]))
  expect grid.reached(line_window()) fails :out_of_range(OutOfRange {
    position: 1,
    cell: Cell { scan: 0, x: 131_072, y: 0, z: 0 },
  })

  expect grid.reached(line_window(), Stride(2)).cells() == on_line([0, 65_536, 65_535])
}

test "a refusal's message doesn't say that the given cell is out of range" {
  message = "{Grid(on_line([0, 131_071])).reached(line_window()).size()} cells" catch e { "{e}" }
  expect message == "(131072, 0, 0) in scan 0 is out of range, and comes from given cell 1"
}

// Checks a call's message against the cell and the row that a plain version refused.
fn expect_message(plain: Outcome, make: fn() -> Grid fails Refused) {
  message = "{make().size()} cells" catch e { "{e}" }
  expect message == match plain {
    :cells(cells) => "{cells.size} cells"
    :refused(row, Cell { scan, x, y, z }) =>
      "({x}, {y}, {z}) in scan {scan} is out of range, and comes from given cell {row}"
  }
}

test "every refusal's message has the cell that's out of range, and the one that it came from" (
  cloud: Cloud,
  shape: Shape,
  by: SmallStride,
  other: Cell,
) {
  (grid, window) = (Grid(cloud.cells()), shape.window())
  for stride in [by.stride(), Stride(1)] {
    expect_message(plain_reached(grid, window, stride), () => grid.reached(window, stride))
    expect_message(plain_spread(grid, window, stride), () => grid.spread(window, stride))
  }

  if not other.is_in_range() {
    expect_message(:refused(cloud.cells().size, other), () => Grid(cloud.cells() + [other]))
  }
}

test "a spread grid has every cell that the coarse cells add to" {
  coarse = Grid(on_line([-1, 0]))
  fine = coarse.spread(line_window(), Stride(2))
  expect fine.cells() == on_line([-3, -2, -1, 0, 1])

  up = NeighborMap.between(fine, coarse, line_window(), Stride(2)).turned()
  expect line_filter().apply(up, [1, 2]) == [100, 10, 201, 20, 2]
}

test "spreading by a block fills the range to its edges, and coarsening undoes it" {
  (cells, stride) = (on_line([65_535, -65_536, -1]), Stride { x: 2, y: 1, z: 1 })
  fine = Grid(cells).spread(Window.block(stride), stride)
  expect fine.cells() == on_line([131_070, 131_071, -131_072, -131_071, -2, -1])
  expect fine.coarsened(stride).cells() == cells

  beyond = Grid(on_line([0, -65_537]))
  message = "{beyond.spread(Window.block(stride), stride).size()} cells" catch e { "{e}" }
  expect message == "(-131074, 0, 0) in scan 0 is out of range, and comes from given cell 1"
}

test "a reached grid can itself be reached or spread" {
  window = Window.box(2, 1, 1)
  grid = Grid(on_line([0, 3])).reached(window)
  expect grid.cells() == on_line([0, -1, 3, 2])
  expect grid.reached(window).cells() == on_line([0, -1, -2, 3, 2, 1])
  expect grid.spread(window).cells() == on_line([0, 1, -1, 3, 4, 2])
}

test "a grid that can't be spread can still lead back to the cells that it came from" {
  (fine, coarse) = (Grid(on_line([0, 131_071])), Grid(on_line([0, 65_536, 65_535])))
  expect coarse.spread(line_window(), Stride(2)) fails :out_of_range(OutOfRange {
    position: 1,
    cell: Cell { scan: 0, x: 131_072, y: 0, z: 0 },
  })

  up = NeighborMap.between(fine, coarse, line_window(), Stride(2)).turned()
  expect line_filter().apply(up, [1, 2, 3]) == [10, 203]
}

// Returns the rows that are in any of a map's scatter lists.
fn rows_fed(map: NeighborMap) -> Set<u32> {
  var rows = Set<u32>()
  for k in 0..map.offset_count() { rows.extend(map.scatter(k)) }
  rows
}

test "every cell of a reached or spread grid is in a pair" (
  cloud: Cloud,
  shape: Shape,
  by: SmallStride,
) {
  // Coarsening keeps the cloud far enough from the edges.
  (grid, window, stride) = (Grid(cloud.cells()).coarsened(Stride(6)), shape.window(), by.stride())
  coarse = grid.reached(window, stride)
  expect rows_fed(NeighborMap.between(grid, coarse, window, stride)).size == coarse.size()

  fine = grid.spread(window, stride)
  expect rows_fed(NeighborMap.between(fine, grid, window, stride).turned()).size == fine.size()
}

test "an offset that the stride steps over isn't refused, however far it points" {
  window = Window { offsets: [Offset { x: -max_distance, y: 1, z: 0 }] }
  expect Grid([at(9, 0, 0)]).reached(window, Stride { x: 1, y: 2, z: 1 }).size() == 0
}

test "a repeated offset adds nothing to a reached or spread grid" {
  window = Window { offsets: [5, 5, -2, 5].map(x => Offset { x, y: 0, z: 0 }) }
  expect Grid(on_line([0, 7])).reached(window).cells() == on_line([-5, 2, 9])
  expect Grid(on_line([0, 7])).spread(window).cells() == on_line([5, -2, 12])
}

test "an empty grid or window gives an empty reached or spread grid" {
  expect Grid([]).reached(Window.cube(3)).size() == 0
  expect Grid([at(0, 0, 0)]).reached(Window { offsets: [] }).size() == 0
  expect Grid([]).spread(Window.cube(3), Stride(2)).size() == 0
  expect Grid([at(0, max_coordinate, 0)]).spread(Window { offsets: [] }, Stride(2)).size() == 0
}
