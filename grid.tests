// A caller needs thousands of cells to get a second segment, so these cut small lists into several.
import ./tests/clouds { Cloud, SmallStride, at }

type SegmentSize = Int where 1 <= it <= 40

fn grid_of(cells: [Cell], size: SegmentSize) -> Grid { merged(surveys_of(cells, size)) }

fn expect_cells(grid: Grid, cells: [Cell]) {
  var model = List<Cell>()
  for cell in cells { model.push_unique(cell) }

  expect grid.size() == model.size and grid.cells() == model
  for row, cell in model { expect grid.row_of(cell) == row and grid.cell(row) == cell }
}

test "a grid from segments agrees with a plain list" (cloud: Cloud, size: SegmentSize) {
  expect_cells(grid_of(cloud.cells(), size), cloud.cells())
}

test "the coarse grids of a grid from segments agree with a plain list" (
  cloud: Cloud,
  size: SegmentSize,
  by: SmallStride,
) {
  var grid = grid_of(cloud.cells(), size), cells = cloud.cells()
  for stride in [by.stride(), Stride(2)] {
    grid = grid.coarsened(stride)
    cells = cells.map(cell => cell.coarsened(stride))
    expect_cells(grid, cells)
  }
}

test "a segment may have nothing but repeats" {
  cells = [at(0, 0, 0), at(40, 0, 0), at(40, 0, 0), at(0, 0, 0), at(0, 0, 1), at(-1, 0, 0)]
  expect_cells(grid_of(cells, 2), cells)
}

test "the first cell that's out of range is refused, whichever segment it's in" {
  position = each(0..5)
  cells = List.filled_by(6, i => at(0, if i >= position { 1 << 17 } else { i }, 0))
  expect grid_of(cells, 2) fails :out_of_range(OutOfRange { position: found, .. })
    and found == position
}

test "the order of the pairs doesn't depend on the segments" (cloud: Cloud, size: SegmentSize) {
  (whole, cut) = (Grid(cloud.cells()), grid_of(cloud.cells(), size))
  offsets = Window.cube(3).offsets
  stride = Stride(each(1, 2))
  expect search(cut, cut.coarsened(stride), offsets, stride).lists
    == search(whole, Grid(whole.coarsened(stride).cells()), offsets, stride).lists
}
