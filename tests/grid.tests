import voxels { Cell, Grid, OutOfRange, Refused, Stride, max_coordinate, max_scan, min_coordinate }
import ./clouds { Boxes, Cloud, at, solid_cube }

test "rows follow the list, and a repeated cell keeps its first one" {
  grid = Grid([at(3, 0, 0), at(-9, 1, 1), at(3, 0, 0), at(0, 0, 0)])
  expect grid.cells() == [at(3, 0, 0), at(-9, 1, 1), at(0, 0, 0)]
  expect grid.row_of(at(0, 0, 0)) == 2 and grid.row_of(at(1, 0, 0)) is none
}

test "a grid agrees with a plain list" (cloud: Cloud, others: Cloud) {
  var model = List<Cell>()
  for cell in cloud.cells() { model.push_unique(cell) }

  grid = Grid(cloud.cells())
  expect grid.size() == model.size and grid.cells() == model
  for cell in model + others.cells() { expect grid.row_of(cell) == model.find(cell) }
}

test "a full block keeps each of its cells" {
  cells = solid_cube(-1, 17).reversed()
  expect Grid(cells).cells() == cells
}

test "a later segment may repeat a whole block" {
  cube = solid_cube(0, 16)
  moved = cube.map(cell => at(cell.x + 16, cell.y, cell.z))
  grid = Grid(cube + cube + cube + moved)
  expect grid.row_of(at(16, 0, 0)) == 4096 and grid.cell(4096) == at(16, 0, 0)
  expect grid.size() == 8192 and grid.cells() == cube + moved
}

test "crowded blocks agree with a plain set, and so do their coarse grids" (boxes: Boxes) {
  set_time_limit(120s)
  var cells = boxes.cells(), grid = Grid(cells)
  for length in [2, 3] {
    model = Set.of(cells).keys()
    expect grid.size() == model.size and grid.cells() == model
    for row, cell in model { expect grid.row_of(cell) == row and grid.cell(row) == cell }

    grid = grid.coarsened(Stride(length))
    cells = cells.map(cell => cell.coarsened(Stride(length)))
    expect grid.cells() == Set.of(cells).keys()
  }
}

test "the same coordinates in two scans are two cells" {
  expect Grid([at(1, 2, 3), Cell { scan: each(1, max_scan), x: 1, y: 2, z: 3 }]).size() == 2
}

test "the first cell that's out of range is refused" {
  bad = each(at(max_coordinate + 1, 0, 0), at(0, min_coordinate - 1, 0), at(0, 0, Int.max_value()))
  cells = [at(0, 0, 0), bad, Cell { scan: -1, x: 0, y: 0, z: 0 }]
  expect Grid(cells) fails :out_of_range(OutOfRange { position: 1, .. })
}

test "a refusal names the cell" {
  message = {
    _ = Grid([Cell { scan: 65_536, x: 1, y: -2, z: 3 }])
    ""
  } catch e {
    "{e}"
  }

  expect message == "(1, -2, 3) in scan 65536 is out of range, and comes from given cell 0"
}

test "a lookup that's out of range doesn't wrap around" {
  expect Grid([at(0, 0, 0)]).row_of(at(0, 0, 1 << 18)) is none
}
