import voxels { Filter, Grid, NeighborMap, Stride, Window }
import ./clouds { Cloud, SmallStride, along_x, line_filter, on_line }

// Each offset's gather list and scatter list.
fn lists_in(map: NeighborMap) -> List<(List<u32>, List<u32>)> {
  List.filled_by(map.offset_count(), k => (copy map.gather(k), copy map.scatter(k)))
}

test "a turned map leads from the coarse grid back to the fine one" {
  fine = Grid(on_line([-1, 0, 1, 2]))
  coarse = fine.coarsened(Stride(2))
  expect coarse.cells() == on_line([-1, 0, 1])

  up = NeighborMap.between(fine, coarse, Window.box(3, 1, 1), Stride(2)).turned()
  expect up.input_size == 3 and up.output_size == 4 and up.pair_count() == 6 and up.probes == 0
  expect List.filled_by(up.gather(0).size, i => (up.gather(0)[i], up.scatter(0)[i])).sorted()
    == [(1, 0), (2, 2)]
  expect line_filter().apply(up, [1, 2, 3]) == [201, 20, 302, 30]
  expect line_filter().apply(up, [1, 2, 3, 4]) fails :feature_count(4)
}

test "a map within a grid can be turned, and is still usable" {
  map = NeighborMap.within(Grid(on_line([0, 1])), Window.box(3, 1, 1))
  expect line_filter().apply(map.turned(), [1, 2]) == [210, 21]
  expect line_filter().apply(map, [1, 2]) == [12, 120]
  expect line_filter().apply(map.turned().turned(), [1, 2]) == [12, 120]
}

test "a repeated offset has its own lists and weights, whether or not the map is turned" {
  map = NeighborMap.within(Grid(on_line([0, 1])), along_x([1, 0, 1]))
  for k in [0, 2] { expect map.gather(k) == [1] and map.scatter(k) == [0] }
  expect map.pair_count() == 4
  expect line_filter().apply(map, [2, 3]) == [323, 30]
  expect line_filter().apply(map.turned(), [2, 3]) == [20, 232]
}

test "on a turned map, the input channels are the coarse cells'" {
  stride = Stride { x: 2, y: 1, z: 1 }
  down =
    NeighborMap.between(Grid(on_line([0, 1])), Grid(on_line([0])), Window.block(stride), stride)
  weights = List.filled_by(12, i => i16(i + 1))
  expect Filter { input_channels: 2, output_channels: 3, weights }.apply(down.turned(), [1, 100])
    == [401, 502, 603, 1007, 1108, 1209]
}

test "turning swaps the lists, and turning twice gives them again" (cloud: Cloud, by: SmallStride) {
  (fine, window) = (Grid(cloud.cells()), Window.box(3, 2, 4))
  down = NeighborMap.between(fine, fine.coarsened(by.stride()), window, by.stride())
  for map in [down, NeighborMap.within(fine, window)] {
    (once, twice) = (map.turned(), map.turned().turned())
    expect lists_in(once) == lists_in(map).map(((gather, scatter)) => (scatter, gather))
    expect (once.input_size, once.output_size, once.probes) == (map.output_size, map.input_size, 0)
    expect lists_in(twice) == lists_in(map)
    expect (twice.input_size, twice.output_size) == (map.input_size, map.output_size)
  }
}

test "a map with no offsets or no cells can be turned" {
  (none_at_all, one) = (Grid([]), Grid(on_line([0])))
  expect NeighborMap.within(one, Window { offsets: [] }).turned().offset_count() == 0

  up = NeighborMap.between(one, none_at_all, Window.box(3, 1, 1)).turned()
  expect line_filter().apply(up, []) == [0]
}
