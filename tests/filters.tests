import random
import voxels { Cell, Filter, Grid, Mismatch, NeighborMap, Stride, Window }
import ./clouds { SmallStride, at, line_filter, solid_cube }

// The full grid has two scans, and runs from -reach up to reach on each axis.
const reach = 5
const side = 2 * reach

fn full_index(scan: Int, x: Int, y: Int, z: Int) -> Int? {
  if not [x, y, z].all(n => -reach <= n < reach) { return none }
  ((scan * side + x + reach) * side + y + reach) * side + z + reach
}

// A case of the textbook filter, with random cells, features and weights.
data Layer {
  seed: u16,
  count: u8,
  size_x: Small,
  size_y: Small,
  size_z: Small,
  dilation: Int where 1 <= it <= 2,
  input_channels: Int where 1 <= it <= 4,
  output_channels: Int where 1 <= it <= 40,
}

type Small = Int where 1 <= it <= 3

fn Layer.window(self) -> Window { Window.box(@size_x, @size_y, @size_z).dilated(@dilation) }

fn Layer.grid(self) -> Grid {
  var rng = random.new(@seed)
  Grid(List.filled_by(Int(@count), _ => Cell {
    scan: rng.below(2),
    x: rng.below(side) - reach,
    y: rng.below(side) - reach,
    z: rng.below(side) - reach,
  }))
}

// The filter on a full grid, which multiplies every cell whether or not it's empty. It works out
// its own offsets, so that it checks the window's order too.
fn Layer.full_filter(self, full: [i16], weights: [i16], stride: Stride, cell: Cell) -> List<Int> {
  var sums = List.filled(@output_channels, 0), next_weight = 0
  for a in 0..@size_x {
    for b in 0..@size_y {
      for c in 0..@size_z {
        index = full_index(
          cell.scan,
          cell.x * stride.x + (a - (@size_x - 1) / 2) * @dilation,
          cell.y * stride.y + (b - (@size_y - 1) / 2) * @dilation,
          cell.z * stride.z + (c - (@size_z - 1) / 2) * @dilation,
        )

        for i in 0..@input_channels {
          feature = if index is some(n) { Int(full[n * @input_channels + i]) } else { 0 }
          for o in 0..@output_channels { sums[o] += feature * Int(weights[next_weight + o]) }
          next_weight += @output_channels
        }
      }
    }
  }

  sums
}

fn Layer.expect_same_as_full_grid(
  self,
  map: NeighborMap,
  inputs: Grid,
  outputs: Grid,
  stride: Stride,
) {
  var rng = random.stream(@seed, 1)
  weight_count = @size_x * @size_y * @size_z * @input_channels * @output_channels
  weights = List.filled_by(weight_count, _ => i16.wrap(rng.next()))
  features = List.filled_by(inputs.size() * @input_channels, _ => i16.wrap(rng.next()))

  var full = List.filled(2 * side.pow(3) * @input_channels, i16(0))
  for row, cell in inputs.cells() {
    index =
      full_index(cell.scan, cell.x, cell.y, cell.z) else panic("the cells are in the full grid")
    full.chunk(index, @input_channels).copy_from(features.chunk(row, @input_channels))
  }

  filter = Filter { input_channels: @input_channels, output_channels: @output_channels, weights }
  expect filter.apply(map, features)
    == outputs.cells().flat_map(cell => @full_filter(full, weights, stride, cell))
}

test "a filter on a short line, worked by hand" {
  grid = Grid([at(0, 0, 0), at(-1, 0, 0), at(2, 0, 0)])
  map = NeighborMap.within(grid, Window.box(3, 1, 1))
  expect line_filter().apply(map, [1, 2, 3]) == [210, 21, 30]
}

test "within a grid, the sums are those of a full grid" (layer: Layer) {
  grid = layer.grid()
  layer.expect_same_as_full_grid(NeighborMap.within(grid, layer.window()), grid, grid, Stride(1))
}

test "on a coarser grid, the sums are those of a full grid" (
  layer: Layer,
  x: Small,
  y: Small,
  z: Small,
) {
  stride = Stride { x, y, z }
  fine = layer.grid()
  coarse = fine.coarsened(stride)
  map = NeighborMap.between(fine, coarse, layer.window(), stride)
  layer.expect_same_as_full_grid(map, fine, coarse, stride)
}

// The transposed filter on a full grid, in which every coarse cell adds to the fine cells around
// it. Returns the sums of the given fine cells.
fn Layer.full_transposed(
  self,
  coarse: [Cell],
  features: [i16],
  weights: [i16],
  stride: Stride,
  fine: [Cell],
) -> List<Int> {
  (from, to) = (@input_channels, @output_channels)
  var full = List.filled(2 * side.pow(3) * to, 0)
  for row, cell in coarse {
    for k, offset in @window().offsets {
      index = full_index(
        cell.scan,
        cell.x * stride.x + offset.x,
        cell.y * stride.y + offset.y,
        cell.z * stride.z + offset.z,
      ) else continue

      for i, feature in features.chunk(row, from) {
        for o, weight in weights.chunk(k * from + i, to) {
          full[index * to + o] += Int(feature) * Int(weight)
        }
      }
    }
  }

  fine.flat_map(cell => {
    index =
      full_index(cell.scan, cell.x, cell.y, cell.z) else panic("the cells are in the full grid")
    copy full.chunk(index, to)
  })
}

fn Layer.expect_same_as_transposed(
  self,
  down: NeighborMap,
  fine: Grid,
  coarse: Grid,
  stride: Stride,
) {
  var rng = random.stream(@seed, 1)
  weight_count = @size_x * @size_y * @size_z * @input_channels * @output_channels
  weights = List.filled_by(weight_count, _ => i16.wrap(rng.next()))
  features = List.filled_by(coarse.size() * @input_channels, _ => i16.wrap(rng.next()))
  filter = Filter { input_channels: @input_channels, output_channels: @output_channels, weights }
  expect filter.apply(down.turned(), features)
    == @full_transposed(coarse.cells(), features, weights, stride, fine.cells())
}

test "on a turned map within a grid, the sums are those of the transposed filter" (layer: Layer) {
  grid = layer.grid()
  layer.expect_same_as_transposed(NeighborMap.within(grid, layer.window()), grid, grid, Stride(1))
}

test "on a turned map between any two grids, the sums are those of the transposed filter" (
  layer: Layer,
  seed: u16,
  by: SmallStride,
) {
  (fine, stride) = (layer.grid(), by.stride())
  coarse = Layer { ..layer, seed }.grid().coarsened(stride)
  down = NeighborMap.between(fine, coarse, layer.window(), stride)
  layer.expect_same_as_transposed(down, fine, coarse, stride)
}

fn all_full_cells() -> List<Cell> {
  cube = solid_cube(-reach, side)
  cube + cube.map(cell => Cell { ..cell, scan: 1 })
}

// With ones for features and weights, nothing cancels out.
test "a full grid's filter gives zero outside the reached grid, and only there" (
  drawn: Layer,
  by: SmallStride,
) {
  (layer, stride) = (Layer { ..drawn, input_channels: 1, output_channels: 1 }, by.stride())
  var full = List.filled(2 * side.pow(3), i16(0))
  for cell in layer.grid().cells() {
    full[full_index(cell.scan, cell.x, cell.y, cell.z) else panic("it's in the full grid")] = 1
  }

  weights = List.filled(layer.window().offsets.size, i16(1))
  coarse = layer.grid().reached(layer.window(), stride)
  for cell in all_full_cells() {
    expect (layer.full_filter(full, weights, stride, cell) == [0]) == (coarse.row_of(cell) is none)
  }
}

test "a full grid's transposed filter gives zero outside the spread grid, and only there" (
  drawn: Layer,
  by: SmallStride,
) {
  (layer, stride) = (Layer { ..drawn, input_channels: 1, output_channels: 1 }, by.stride())
  (coarse, cells) = (layer.grid().coarsened(stride), all_full_cells())
  weights = List.filled(layer.window().offsets.size, i16(1))
  sums =
    layer.full_transposed(coarse.cells(), List.filled(coarse.size(), 1), weights, stride, cells)
  fine = coarse.spread(layer.window(), stride)
  for i, cell in cells { expect (sums[i] == 0) == (fine.row_of(cell) is none) }
}

test "a filter with no input cells gives zeros" {
  map = NeighborMap.between(Grid([]), Grid([at(0, 0, 0)]), Window.cube(1))
  expect Filter { input_channels: 601, weights: List.filled(601, 7) }.apply(map, []) == [0]
}

test "a filter with no offsets gives zeros, however many channels it has" {
  map = NeighborMap.between(Grid([]), Grid([at(0, 0, 0)]), Window { offsets: [] })
  expect Filter { input_channels: 1 << 32, weights: [] }.apply(map, []) == [0]

  empty = NeighborMap.within(Grid([]), Window { offsets: [] })
  widest = Filter { input_channels: 1 << 32, output_channels: 1 << 32, weights: [] }
  expect widest.apply(empty, []) == []
}

test "between unrelated grids, the sums are those of a full grid" (layer: Layer, length: Small) {
  inputs = layer.grid()
  outputs = Grid(solid_cube(-6, 3) + solid_cube(-2, 4))
  map = NeighborMap.between(inputs, outputs, layer.window(), Stride(length))
  layer.expect_same_as_full_grid(map, inputs, outputs, Stride(length))
}

test "every way of splitting the channels and rows gives the result of a full grid" {
  // These make whole groups of output channels, and parts of one.
  layer = Layer {
    seed: 1,
    count: each(0, 2, 101),
    size_x: 3,
    size_y: 3,
    size_z: 3,
    dilation: 1,
    input_channels: 4,
    output_channels: each(3, 4, 15, 16, 21, 40),
  }

  grid = layer.grid()
  layer.expect_same_as_full_grid(NeighborMap.within(grid, layer.window()), grid, grid, Stride(1))
}

test "the largest features and weights give exact sums" {
  map = NeighborMap.within(Grid(solid_cube(0, 2)), Window.cube(3))
  low = i16.min_value()
  filter = Filter { input_channels: 5, output_channels: 19, weights: List.filled(27 * 5 * 19, low) }
  expect filter.apply(map, List.filled(8 * 5, low)) == List.filled(8 * 19, 8 * 5 * (1 << 30))
}

// Goes through the lists a pair at a time.
fn plain_apply(filter: Filter, map: NeighborMap, features: [i16]) -> List<Int> {
  (from, to) = (filter.input_channels, filter.output_channels)
  var sums = List.filled(map.output_size * to, 0)
  for k in 0..map.offset_count() {
    for pair, output in map.scatter(k) {
      for i, feature in features.chunk(map.gather(k)[pair], from) {
        for o, weight in filter.weights.chunk(k * from + i, to) {
          sums[Int(output) * to + o] += Int(feature) * Int(weight)
        }
      }
    }
  }

  sums
}

test "long sums of the worst products are exact" {
  // The weights are those that round worst, and those on each side of needing no estimate. The
  // channels are on each side of how many fit in a tally, for one offset and for two.
  weight: i16 = each(-32_768, -32_640, -129, -128, 127, 128, 129, 32_639, 32_767)
  feature: i16 = each(-32_768, 32_767)
  channels = each(254, 256, 510, 511, 1100)
  map = NeighborMap.within(Grid([at(0, 0, 0), at(1, 0, 0), at(2, 0, 0)]), Window.box(3, 1, 1))
  filter = Filter { input_channels: channels, weights: List.filled(3 * channels, weight) }
  each_offset = channels * Int(weight) * Int(feature)
  expect filter.apply(map, List.filled(3 * channels, feature))
    == [2 * each_offset, 3 * each_offset, 2 * each_offset]
}

data Wide {
  from: Int where 1 <= it <= 600,
  to: Int where 1 <= it <= 18,
  shift: Int where 0 <= it < 16,
}

test "many channels, of any magnitude, match the plain version" (seed: u16, wide: Wide) {
  Wide { from, to, shift } = wide
  var rng = random.new(seed)
  map = NeighborMap.within(Grid([at(0, 0, 0), at(1, 0, 0)]), Window.box(2, 1, 1))
  weights = List.filled_by(2 * from * to, _ => i16.wrap(rng.next()) >> shift)
  features = List.filled_by(2 * from, _ => i16.wrap(rng.next()))
  filter = Filter { input_channels: from, output_channels: to, weights }
  expect filter.apply(map, features) == plain_apply(filter, map, features)
}

test "several bands of rows match the plain version, whatever order the cells came in" {
  var rng = random.new(1), cells = solid_cube(-8, 16)
  if each(false, true) { rng.shuffle(edit cells) }
  map = NeighborMap.within(Grid(cells), Window.box(3, 1, 2))
  weights = List.filled_by(6 * 3 * 2, _ => i16.wrap(rng.next()))
  features = List.filled_by(cells.size * 3, _ => i16.wrap(rng.next()))
  filter = Filter { input_channels: 3, output_channels: 2, weights }
  expect filter.apply(map, features) == plain_apply(filter, map, features)
}

test "weights and features have to fit the map" {
  map = NeighborMap.within(Grid([at(0, 0, 0), at(0, 0, 0)]), Window.box(2, 1, 1))
  expect Filter { weights: [1, 2, 3] }.apply(map, [1]) fails :weight_count(3)
  expect Filter { weights: [1, 2] }.apply(map, [1, 1]) fails :feature_count(2)

  // These channels would need 2^64 weights, which mustn't wrap around to none.
  huge = Filter { input_channels: 1 << 32, output_channels: 1 << 31, weights: [] }
  expect huge.apply(map, []) fails :weight_count(0)
}

test "a mismatch says what there were too many or too few of" {
  expect "{Mismatch.weight_count(3)}"
    == "the filter has 3 weights, which isn't one matrix for each offset"
  expect "{Mismatch.feature_count(2)}"
    == "there are 2 features, which isn't one for each input cell and channel"
}
