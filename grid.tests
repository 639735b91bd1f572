// A caller needs thousands of cells to get a second segment, so these cut small lists into several.
import ./tests/clouds { Cloud, Shape, SmallStride, at }

type SegmentSize = Int where 1 <= it <= 40
type Copies = Int where 1 <= it <= 30

fn grid_of(cells: [Cell], size: SegmentSize) -> Grid { merged(surveys_of(cells, size)) }

fn expect_cells(grid: Grid, cells: [Cell]) {
  var model = List<Cell>()
  for cell in cells { model.push_unique(cell) }

  expect grid.size() == model.size and grid.cells() == model
  for row, cell in model { expect grid.row_of(cell) == row and grid.cell(row) == cell }
}

test "a grid from segments agrees with a plain list" (cloud: Cloud, size: SegmentSize) {
  expect_cells(grid_of(cloud.cells(), size), cloud.cells())
}

test "so do its coarse grids" (cloud: Cloud, size: SegmentSize, by: SmallStride) {
  var grid = grid_of(cloud.cells(), size), cells = cloud.cells()
  for stride in [by.stride(), Stride(2)] {
    grid = grid.coarsened(stride)
    cells = cells.map(cell => cell.coarsened(stride))
    expect_cells(grid, cells)
  }
}

test "a segment may have nothing but repeats" {
  cells = [at(0, 0, 0), at(40, 0, 0), at(40, 0, 0), at(0, 0, 0), at(0, 0, 1), at(-1, 0, 0)]
  expect_cells(grid_of(cells, 2), cells)
}

test "the first cell that's out of range is refused, whichever segment it's in" {
  position = each(0..5)
  cells = List.filled_by(6, i => at(0, if i >= position { 1 << 17 } else { i }, 0))
  expect grid_of(cells, 2) fails :out_of_range(OutOfRange { position: found, .. })
    and found == position
}

test "the order of the pairs doesn't depend on the segments" (cloud: Cloud, size: SegmentSize) {
  (whole, cut) = (Grid(cloud.cells()), grid_of(cloud.cells(), size))
  offsets = Window.cube(3).offsets
  stride = Stride(each(1, 2))
  expect search(cut, cut.coarsened(stride), offsets, stride).lists
    == search(whole, Grid(whole.coarsened(stride).cells()), offsets, stride).lists
}

test "a segment of steps may start and end anywhere in a row" (cloud: Cloud, size: SegmentSize) {
  (grid, window) = (Grid(cloud.cells()).coarsened(Stride(3)), Window.box(3, 2, 2))
  stride = Stride { x: 2, y: 1, z: 1 }
  reached = Growth { grid, offsets: window.offsets, stride, way: :reached }
  expect merged(reached.surveys(size)).cells() == grid.reached(window, stride).cells()

  spread = Growth { ..reached, way: :spread }
  expect merged(spread.surveys(size)).cells() == grid.spread(window, stride).cells()
}

test "sifting the rounds doesn't change the rows" (cloud: Cloud, shape: Shape, size: SegmentSize) {
  grid = Grid(cloud.cells().filter(cell => max(cell.x.abs(), max(cell.y.abs(), cell.z.abs())) < 99))
  for way in Way.all {
    growth = Growth { grid, offsets: shape.window().offsets, stride: Stride(1), way }
    expect merged(growth.surveys(size)).cells()
      == Set.of(growth.cells(0, growth.step_count())).keys()
  }
}

// A Cloud is in a random order, and more copies of a window make more steps but no more cells.
test "what's kept for merging grows with the answer, and not with the steps" (
  cloud: Cloud,
  shape: Shape,
  copies: Copies,
  by: SmallStride,
  size: SegmentSize,
) {
  // Coarsening keeps the cloud far enough from the edges.
  grid = Grid(cloud.cells()).coarsened(Stride(6))
  offsets = List.filled(copies, shape.window().offsets).flatten()
  for way in Way.all {
    surveys = Growth { grid, offsets, stride: by.stride(), way }.surveys(size)
    (most, spare_segments) = (12 * merged(surveys).size(), 32)
    expect surveys.size <= most + spare_segments
    expect surveys.sum(survey => survey.segment.keys.size) <= most + spare_segments * size
    expect surveys.sum(survey => survey.segment.spots.size) <= most + spare_segments * size
  }
}

test "the first step that's out of range is refused, whichever segment it's in" {
  grid = Grid([at(0, 0, 0), at(0, 5, 0), at(0, 131_071, 0), at(0, -131_072, 0)])
  window = Window.box(1, 5, 1)
  expect Growth { grid, offsets: window.offsets, stride: Stride(1), way: :reached }.surveys(
    each(1..=20)
  ) fails :out_of_range(OutOfRange { position: 2, cell: Cell { y: 131_073, .. } })
}

test "so is the first in a later round" {
  grid = Grid(List.filled_by(100, x => at(x, 0, 0)) + [at(0, 131_071, 0), at(0, -131_072, 0)])
  window = Window.box(5, 5, 1)
  expect Growth { grid, offsets: window.offsets, stride: Stride(1), way: :spread }.surveys(
    each(1..=20)
  ) fails :out_of_range(OutOfRange { position: 100, cell: Cell { x: -2, y: 131_072, .. } })
}

test "too many cells are refused, and repeats don't count" (cloud: Cloud, by: SmallStride) {
  (grid, window) = (Grid(cloud.cells()).coarsened(Stride(6)), Window.box(3, 2, 2))
  reached = Growth {
    grid,
    offsets: window.offsets + window.offsets,
    stride: by.stride(),
    way: :reached,
  }

  for growth in [reached, Growth { ..reached, way: :spread }] {
    size = growth.run().size()
    growth.check_count(size)
    if size > 0 { expect growth.check_count(size - 1) fails :too_many_cells }
  }
}

test "counting refuses a cell that's out of range, unless too many have come before it" {
  (grid, window) = (Grid([at(0, 0, 0), at(131_071, 0, 0)]), Window.box(3, 1, 1))
  growth = Growth { grid, offsets: window.offsets, stride: Stride(1), way: :spread }
  expect growth.check_count(5) fails :out_of_range(OutOfRange {
    position: 1,
    cell: Cell { x: 131_072, .. },
  })

  expect growth.check_count(4) fails :too_many_cells
}
