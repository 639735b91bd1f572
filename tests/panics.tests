// A mistake in the calling code panics.
import sim
import tasks
import voxels { Grid, NeighborMap, Window }
import ./clouds { along_x, on_line }

fn expect_panic<R: Copy + Owned>(call: concurrent fn() -> R) {
  sim.allow_panics(1)
  expect tasks.isolated(call) fails tasks.StopReport { reason: :panic, .. }
}

test "dilation can take an offset to the largest distance, and panics beyond it" {
  sign = each(1, -1)
  expect along_x([sign * 87_381]).dilated(3) == along_x([sign * 262_143])

  window = along_x([sign * 87_382])
  expect_panic(() => window.dilated(3))
}

test "asking for the cell in a row that doesn't exist panics" {
  (grid, row) = (Grid(on_line([0, 1, 2])), each(3, -1))
  expect_panic(() => grid.cell(row))
}

test "asking for the lists of an offset that doesn't exist panics" {
  (map, k) = (NeighborMap.within(Grid(on_line([0, 1, 2])), Window.box(3, 1, 1)), each(3, -1))
  expect_panic(() => map.gather(k).size)
  expect_panic(() => map.scatter(k).size)
}
