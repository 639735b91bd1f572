// Makes reached and spread grids, which have all the cells that a window leads to from another
// grid's.
//
// steps.stet says which cells those are, and rounds.stet surveys them for merging. Only a call of
// 2^32 steps or more needs counting.stet.

part of grid

import ./windows { Window }

// Returns the grid of all the output cells that read one of this grid's: those that have it at
// `cell * stride + offset`, for some offset. They're in the order that they first come up, by row
// and then by offset.
pub fn Grid.reached(self, window: Window, stride: Stride = Stride(1)) -> Grid fails Refused {
  spec growth = Growth { grid: self, offsets: window.offsets, stride, way: :reached }
  claim fails
    == (growth.rows().size >= 1 << 32 or growth.rows().any(cell => not cell.is_in_range()))
  claim if succeeds { result.by_row == growth.rows() }
  claim if succeeds {
    every cell: Cell {
      result.by_row.has(cell) == any input in @by_row {
        any offset in window.offsets { feeds(input, cell, offset, stride) }
      }
    }
  }

  claim if fails :out_of_range(first) { growth.is_first(first, 0) }
  claim if fails :too_many_cells { growth.rows().size >= 1 << 32 }

  Growth { grid: self, offsets: window.offsets, stride, way: :reached }.run()
}

// Returns the grid of all the input cells that this grid's read: each `cell * stride + offset`.
// They're in the order that they first come up, by row and then by offset.
pub fn Grid.spread(self, window: Window, stride: Stride = Stride(1)) -> Grid fails Refused {
  spec growth = Growth { grid: self, offsets: window.offsets, stride, way: :spread }
  claim fails
    == (growth.rows().size >= 1 << 32 or growth.rows().any(cell => not cell.is_in_range()))
  claim if succeeds { result.by_row == growth.rows() }
  claim if succeeds {
    every cell: Cell {
      result.by_row.has(cell) == any output in @by_row {
        any offset in window.offsets { feeds(cell, output, offset, stride) }
      }
    }
  }

  claim if fails :out_of_range(first) { growth.is_first(first, 0) }
  claim if fails :too_many_cells { growth.rows().size >= 1 << 32 }

  Growth { grid: self, offsets: window.offsets, stride, way: :spread }.run()
}

// Which of those two calls it is.
type Way = reached | spread

// One call's job.
type Growth { grid: read Grid, offsets: [Offset], stride: Stride, way: Way }

fn Growth.run(self) -> Grid fails Refused {
  claim fails == (@rows().size > max_cells or not @is_in_range(0, @steps()))
  claim @is_in_range(0, @steps()) == every cell in @rows() { cell.is_in_range() }
  claim if succeeds { result.by_row == @rows() }
  claim if succeeds {
    every cell: Cell { result.by_row.has(cell) == @leads_to(cell) }
  }

  claim if fails :out_of_range(first) { @is_first(first, 0) }
  claim if fails :too_many_cells { @rows().size > max_cells }

  proof targets_in_range(self, 0, @steps())
  prove every cell: Cell { @rows().has(cell) == @leads_to(cell) } by { rows_have(self, cell) }

  // Each step leads to one cell at most, so an ordinary call can't have too many.
  if @step_count() > max_cells { @check_count(max_cells) }
  merged(@surveys(even_size(@step_count(), segment_steps)))
}
