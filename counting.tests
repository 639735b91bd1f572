// A caller needs 2^32 steps to have its cells counted, so these give the count a small limit.
// slow/many_cells.stet tries the real one.
import ./tests/clouds { Cloud, SmallStride, at }

test "counting refuses too many cells, and leaves out repeats" (cloud: Cloud, by: SmallStride) {
  (grid, window) = (Grid(cloud.cells()).coarsened(Stride(6)), Window.box(3, 2, 2))
  offsets = window.offsets + window.offsets
  for way in Way.all {
    growth = Growth { grid, offsets, stride: by.stride(), way }
    size = growth.run().size()
    growth.check_count(size)
    if size > 0 { expect growth.check_count(size - 1) fails :too_many_cells }
  }
}

test "counting refuses a cell that's out of range, unless too many have come before it" {
  (grid, window) = (Grid([at(0, 0, 0), at(131_071, 0, 0)]), Window.box(3, 1, 1))
  growth = Growth { grid, offsets: window.offsets, stride: Stride(1), way: :spread }
  expect growth.check_count(5) fails :out_of_range(OutOfRange {
    position: 1,
    cell: Cell { x: 131_072, .. },
  })

  expect growth.check_count(4) fails :too_many_cells
}
