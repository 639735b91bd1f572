import random
import voxels { Cell, Grid, MaxFilter, NeighborMap, Stride, Window }
import ./clouds { Cloud, Shape, SmallStride, along_x, at, line_filter, on_line, solid_cube }

fn onto_blocks(cells: [Cell], stride: Stride) -> NeighborMap {
  fine = Grid(cells)
  NeighborMap.between(fine, fine.coarsened(stride), Window.block(stride), stride)
}

fn in_twos(xs: [Int]) -> NeighborMap { onto_blocks(on_line(xs), Stride { x: 2, y: 1, z: 1 }) }

test "pooling in twos gives the larger of each two, on either side of zero" {
  map = in_twos([-2, -1, 0, 1])
  expect MaxFilter {}.apply(map, [5, 7, 9, 3]) == [7, 9]
  expect MaxFilter {}.apply(map, [-32_768, -32_768, -32_768, 32_767]) == [-32_768, 32_767]
}

test "windows can overlap, and their offsets can be in any order or repeated" {
  window = each(Window.box(3, 1, 1), along_x([1, -1, 0, 1]))
  map = NeighborMap.within(Grid(on_line([0, 1, 2, 3, 5])), window)
  expect MaxFilter {}.apply(map, [4, 1, 2, 8, 6]) == [4, 4, 8, 8, 6]

  // Row 0 has three pairs if the offset 1 is repeated, but its window still isn't full.
  expect MaxFilter {}.apply(map, [-4, -1, -2, -8, -6]) == [0, -1, -1, 0, 0]
}

test "a dilated window steps over the cells between its offsets" {
  map = NeighborMap.within(Grid(on_line([0, 2, 4, 1])), Window.box(3, 1, 1).dilated(2))
  expect MaxFilter {}.apply(map, [-5, -3, -9, 8]) == [0, -3, 0, 8]
}

test "each channel has its own maximum" {
  expect MaxFilter { channels: 3 }.apply(in_twos([0, 1]), [1, 20, -3, 10, 2, -4]) == [10, 20, -3]
}

test "a max filter's features have to fit the map" {
  (filter, map) = (MaxFilter { channels: 3 }, in_twos([0, 1]))
  expect filter.apply(map, [1, 20, -3, 10, 2]) fails :feature_count(5)
  expect filter.apply(map, [1, 20, -3, 10, 2, -4, 0]) fails :feature_count(7)
  expect MaxFilter { channels: 1 << 32 }.apply(map, []) fails :feature_count(0)

  // That holds even if none of them would be read.
  one = Grid(on_line([0]))
  expect filter.apply(in_twos([]), [1]) fails :feature_count(1)
  expect filter.apply(NeighborMap.within(one, along_x([])), [1]) fails :feature_count(1)
  expect filter.apply(NeighborMap.between(one, Grid([]), along_x([0])), [1]) fails :feature_count(1)
}

test "scans are pooled separately" {
  map = NeighborMap.within(
    Grid([at(0, 0, 0), Cell { ..at(1, 0, 0), scan: 1 }]),
    Window.box(3, 1, 1),
  )
  expect MaxFilter {}.apply(map, [1, 9]) == [1, 9]
}

test "maximums on a reached grid go straight into a summing filter" {
  (fine, window) = (Grid(on_line([-3, 0, 5])), Window.box(3, 1, 1))
  coarse = fine.reached(window, Stride(2))
  expect coarse.cells() == on_line([-1, -2, 0, 3, 2])

  pooled = MaxFilter {}.apply(NeighborMap.between(fine, coarse, window, Stride(2)), [1, 2, 3])
  expect pooled == [1, 1, 2, 3, 3]
  expect line_filter().apply(NeighborMap.within(coarse, window), pooled) == [112, 11, 120, 330, 33]
}

test "a block of eight cells is pooled into one" {
  map = onto_blocks(solid_cube(-2, 2) + [at(0, 0, 0)], Stride(2))
  expect MaxFilter {}.apply(map, [3, 1, 4, 1, 5, 9, 2, 6, 7]) == [9, 7]
}

test "no outputs give an empty result, and no offsets give zeros" {
  expect MaxFilter { channels: each(1, 1 << 32) }.apply(in_twos([]), []) == []

  grid = Grid(on_line([0, 1]))
  expect MaxFilter {}.apply(NeighborMap.between(grid, Grid([]), along_x([0])), [4, 5]) == []
  expect MaxFilter {}.apply(NeighborMap.within(grid, along_x([])), [4, 5]) == [0, 0]
  expect MaxFilter {}.apply(NeighborMap.within(grid, along_x([])), [-4, -5]) == [0, 0]
}

test "an empty cell counts as zero in a max filter" {
  expect MaxFilter {}.apply(in_twos([0, 1, 2]), [-5, -7, -5]) == [-5, 0]

  nothing_near = NeighborMap.between(Grid([]), Grid(on_line([0])), Window.cube(3))
  expect MaxFilter { channels: 2 }.apply(nothing_near, []) == [0, 0]
}

test "on turned lists, an offset with no pair counts as zero in a max filter" {
  expect MaxFilter {}.apply(in_twos([0, 1, 2]).turned(), [7, -5]) == [7, 7, 0]
  expect MaxFilter {}.apply(in_twos([0, 1, 2]).turned(), [7, -5, 1]) fails :feature_count(3)

  map = NeighborMap.within(Grid(on_line([0, 1, 2])), along_x([0, 1]))
  expect MaxFilter {}.apply(map.turned(), [-1, -3, -2]) == [0, -1, -2]
}

// Some random features. The channels are enough for whole vectors and for parts of one.
data Features { seed: u16, channels: Int where 1 <= it <= 70 }

// Most are negative, since those are the ones that an empty cell makes a difference to.
fn Features.on(self, grid: Grid) -> List<i16> {
  var rng = random.new(@seed)
  List.filled_by(grid.size() * @channels, _ => i16(rng.between(-32_768, 4096)))
}

// The textbook filter, which looks at each cell of a window whether or not it's empty.
fn Features.full_maximums(
  self,
  inputs: Grid,
  outputs: Grid,
  window: Window,
  stride: Stride,
) -> List<i16> {
  features = @on(inputs)
  outputs.cells().flat_map(cell => {
    rows = window.offsets.map(offset => inputs.row_of(Cell {
      scan: cell.scan,
      x: cell.x * stride.x + offset.x,
      y: cell.y * stride.y + offset.y,
      z: cell.z * stride.z + offset.z,
    }))

    List.filled_by(@channels, channel => {
      values = rows.map(row => if row is some(n) { features[n * @channels + channel] } else { 0 })
      values.max() else 0
    })
  })
}

fn Features.pooled(self, map: NeighborMap, inputs: Grid) -> List<i16> {
  MaxFilter { channels: @channels }.apply(map, @on(inputs))
}

// A cloud seldom fills a window by itself.
fn partly_solid(cloud: Cloud) -> Grid { Grid(cloud.cells() + solid_cube(-2, 4)) }

test "within a grid, the maximums are those of a full grid" (
  cloud: Cloud,
  shape: Shape,
  features: Features,
) {
  (grid, window) = (partly_solid(cloud), shape.window())
  expect features.pooled(NeighborMap.within(grid, window), grid)
    == features.full_maximums(grid, grid, window, Stride(1))
}

test "between any two grids, the maximums are those of a full grid" (
  cloud: Cloud,
  other: Cloud,
  shape: Shape,
  by: SmallStride,
  features: Features,
) {
  (fine, window, stride) = (partly_solid(cloud), shape.window(), by.stride())
  coarse = partly_solid(other).coarsened(stride)
  expect features.pooled(NeighborMap.between(fine, coarse, window, stride), fine)
    == features.full_maximums(fine, coarse, window, stride)
}

test "shuffling and repeating offsets changes no maximum" (
  cloud: Cloud,
  shape: Shape,
  features: Features,
) {
  (grid, window) = (partly_solid(cloud), shape.window())
  var rng = random.new(cloud.seed)
  var offsets = window.offsets + window.offsets.filter(_ => rng.chance(0.5))
  rng.shuffle(edit offsets)
  expect features.pooled(NeighborMap.within(grid, Window { offsets }), grid)
    == features.pooled(NeighborMap.within(grid, window), grid)
}

test "a window is seen to be full, or not, however many offsets it has" {
  count = each(255, 256, 65_536)
  map = NeighborMap.within(Grid(on_line([0, 1])), along_x(List.filled(count, 0) + [1]))
  expect MaxFilter {}.apply(map, [-2, -1]) == [-1, 0]
}

test "several bands of rows give a full grid's maximums, whatever order the cells came in" {
  var rng = random.new(1), cells = solid_cube(-8, 16)
  if each(false, true) { rng.shuffle(edit cells) }
  (grid, window, features) = (Grid(cells), Window.box(3, 1, 2), Features { seed: 1, channels: 3 })
  expect features.pooled(NeighborMap.within(grid, window), grid)
    == features.full_maximums(grid, grid, window, Stride(1))
}

test "a row can have more channels than a band is meant for, and a band can have no pairs" {
  channels = (1 << 17) + 1
  map = NeighborMap.between(Grid(on_line([0])), Grid(on_line([5, 0, 6])), along_x([0]))
  (features, zeros) = (List.filled_by(channels, i => i16.wrap(i)), List.filled(channels, i16(0)))
  expect MaxFilter { channels }.apply(map, features) == zeros + features + zeros
}
