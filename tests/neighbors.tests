import random
import voxels {
  Cell, Grid, NeighborMap, Offset, Stride, Window, max_coordinate, max_distance, min_coordinate,
}
import ./clouds { Boxes, Cloud, Near, Shape, ShortSide, SmallStride, at, solid_cube }

// Each offset's pairs as (output, input), in order.
fn pairs_in(map: NeighborMap) -> List<List<(Int, Int)>> {
  List.filled_by(map.offset_count(), k => {
    expect map.gather(k).size == map.scatter(k).size
    List
      .filled_by(map.gather(k).size, i => (Int(map.scatter(k)[i]), Int(map.gather(k)[i])))
      .sorted()
  })
}

// The plain version looks up each cell for each offset, with no keys, blocks or symmetry.
fn plain_pairs(
  inputs: [Cell],
  outputs: [Cell],
  window: Window,
  stride: Stride = Stride(1),
) -> List<List<(Int, Int)>> {
  var rows = Map<Cell, Int>()
  for row, cell in inputs { rows[cell] = row }
  window.offsets.map(offset => {
    var pairs = List<(Int, Int)>()
    for output, cell in outputs {
      wanted = Cell {
        scan: cell.scan,
        x: cell.x * stride.x + offset.x,
        y: cell.y * stride.y + offset.y,
        z: cell.z * stride.z + offset.z,
      }

      if rows.get(wanted) is some(input) { pairs.push((output, input)) }
    }

    pairs
  })
}

test "the lists of a short line, worked by hand" {
  grid = Grid([at(0, 0, 0), at(-1, 0, 0), at(2, 0, 0)])
  map = NeighborMap.within(grid, Window.box(3, 1, 1))
  expect pairs_in(map) == pairs_in(NeighborMap.between(grid, grid, Window.box(3, 1, 1)))
  expect pairs_in(map) == [[(0, 1)], [(0, 0), (1, 1), (2, 2)], [(1, 0)]]
  expect map.pair_count() == 5
}

test "the lists between two grids match the plain version" (a: Cloud, seed: u16, shape: Shape) {
  inputs = Grid(a.cells())
  outputs = Grid(Cloud { ..a, seed }.cells() + a.cells()[..Int(a.count) / 2])
  map = NeighborMap.between(inputs, outputs, shape.window())
  expect pairs_in(map) == plain_pairs(inputs.cells(), outputs.cells(), shape.window())
  expect map.input_size == inputs.size() and map.output_size == outputs.size()
}

test "the lists that use symmetry match the plain version" (cloud: Cloud, shape: Shape) {
  grid = Grid(cloud.cells())
  map = NeighborMap.within(grid, shape.window())
  expect pairs_in(map) == plain_pairs(grid.cells(), grid.cells(), shape.window())
}

test "the lists with a stride match the plain version" (
  cloud: Cloud,
  shape: Shape,
  by: SmallStride,
) {
  fine = Grid(cloud.cells())

  // Some of these outputs cover no input, and some are far outside of the inputs' range.
  coarse = Grid(fine.coarsened(by.stride()).cells() + cloud.cells())
  map = NeighborMap.between(fine, coarse, shape.window(), by.stride())
  expect pairs_in(map) == plain_pairs(fine.cells(), coarse.cells(), shape.window(), by.stride())
}

test "the lists at a stride of 2, which has its own code, match the plain version" (
  cloud: Cloud,
  shape: Shape,
) {
  fine = Grid(cloud.cells())
  coarse = Grid(cloud.cells() + fine.coarsened(Stride(2)).cells())
  map = NeighborMap.between(fine, coarse, shape.window(), Stride(2))
  expect pairs_in(map) == plain_pairs(fine.cells(), coarse.cells(), shape.window(), Stride(2))
}

test "a block pairs each fine cell with just its coarse cell" (cloud: Cloud, by: SmallStride) {
  stride = by.stride()
  fine = Grid(cloud.cells())
  coarse = fine.coarsened(stride)
  pairs = pairs_in(NeighborMap.between(fine, coarse, Window.block(stride), stride)).flatten()
  expect pairs.map(((_, input)) => input).sorted() == List.filled_by(fine.size(), row => row)
  for (output, input) in pairs {
    expect coarse.cell(output) == fine.cell(input).coarsened(stride)
  }
}

test "the lists match the plain version at the largest strides and offsets" {
  stride = Stride(each(max_coordinate, max_distance, max_distance + 1))
  window = Window.cube(3).dilated(each(1, max_coordinate, max_distance))
  fine = Grid(solid_cube(-1, 3) + solid_cube(min_coordinate, 2) + solid_cube(max_coordinate - 1, 2))
  expect pairs_in(NeighborMap.between(fine, fine, window, stride))
    == plain_pairs(fine.cells(), fine.cells(), window, stride)
}

test "symmetry saves probes" {
  grid = Grid(solid_cube(-3, 6))
  blocks = 8
  expect NeighborMap.between(grid, grid, Window.cube(3)).probes == 27 * blocks
  expect NeighborMap.within(grid, Window.cube(3)).probes == 18 * blocks
}

// Returns enough cells for a window to be shared among threads, in enough blocks to be sampled.
// They lie near a sloping sheet, so that some blocks have many and some have few.
fn sheet(seed: Int) -> List<Cell> {
  var rng = random.new(seed)
  List.filled_by(1500, _ => {
    (a, b) = (rng.between(-70, 70), rng.between(-9, 9))
    [at(a, b, a / 3), at(b / 3, a, b), at(b, b / 2 + rng.below(2), a)][rng.below(3)]
  })
}

test "the lists of a larger cloud match the plain version" {
  window = each(Window.cube(3), Window.box(2, 1, 7), Window.box(3, 3, 1).dilated(17))
  fine = Grid(sheet(1))
  expect pairs_in(NeighborMap.within(fine, window))
    == plain_pairs(fine.cells(), fine.cells(), window)
}

test "a larger cloud's strided lists match the plain version, onto its own coarse cells or others" {
  stride = each(Stride(1), Stride(2), Stride { x: 3, y: 2, z: 1 })
  fine = Grid(sheet(1))
  coarse = Grid(sheet(each(1, 2))).coarsened(stride)
  expect pairs_in(NeighborMap.between(fine, coarse, Window.cube(3), stride))
    == plain_pairs(fine.cells(), coarse.cells(), Window.cube(3), stride)
}

test "an empty grid has empty lists, and an empty window has none" {
  expect pairs_in(NeighborMap.within(Grid([]), Window.cube(2))) == List.filled(8, [])
  expect NeighborMap.within(Grid([at(0, 0, 0)]), Window { offsets: [] }).offset_count() == 0
}

test "a solid cube has every pair that fits in it" {
  grid = Grid(solid_cube(-5, 10))
  expect NeighborMap.between(grid, grid, Window.cube(3)).pair_count() == (9 + 10 + 9).pow(3)
}

test "a long list is kept whole, though its block could have filled it many times" {
  grid = Grid(solid_cube(0, 16))
  distance = each(1, 12, 13, 14, 15, 16)
  window = Window { offsets: [Offset { x: distance, y: 0, z: 0 }] }
  pairs = pairs_in(NeighborMap.within(grid, window))
  expect pairs[0].size == (16 - distance) * 256
  expect pairs == plain_pairs(grid.cells(), grid.cells(), window)
}

type Far = Int where -20 <= it <= 20

test "the lists of crowded blocks match the plain version" (
  boxes: Boxes,
  far: Far,
  a: Near,
  b: Near,
  length: ShortSide,
) {
  set_time_limit(120s)
  var window = Window.box(1, 1, 4)
  window.offsets.extend([
    Offset { x: far, y: a, z: b },
    Offset { x: a, y: far, z: b },
    Offset { x: a, y: b, z: far },
  ])

  (fine, stride) = (Grid(boxes.cells()), Stride(length))
  coarse = fine.coarsened(stride)
  expect pairs_in(NeighborMap.between(fine, coarse, window, stride))
    == plain_pairs(fine.cells(), coarse.cells(), window, stride)
}

test "cells in different scans aren't neighbors" {
  inputs = Grid(solid_cube(-2, 4))
  outputs = Grid(inputs.cells().map(cell => Cell { ..cell, scan: 1 }))
  expect NeighborMap.between(inputs, outputs, Window.cube(5)).pair_count() == 0
}

test "the grid's edges don't join each other, or the next scan" {
  var corners = List<Cell>()
  edges = [min_coordinate, max_coordinate]
  for i in 0..16 {
    corners.push(Cell { scan: i / 8, x: edges[i / 4 % 2], y: edges[i / 2 % 2], z: edges[i % 2] })
  }

  grid = Grid(corners)
  expect NeighborMap.between(grid, grid, Window.cube(9)).pair_count() == 16
  expect NeighborMap.within(grid, Window.cube(9)).pair_count() == 16

  // But a window that's wide enough does reach from one edge to the other.
  widest = Window.cube(3).dilated(max_distance)
  expect pairs_in(NeighborMap.between(grid, grid, widest)) == plain_pairs(corners, corners, widest)
  expect pairs_in(NeighborMap.within(grid, widest)) == plain_pairs(corners, corners, widest)
}
