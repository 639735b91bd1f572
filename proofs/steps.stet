// What a growth's steps lead to.

part of grid

// Whether an offset leads from one cell to the other.
spec fn Way.links(self, from: Cell, to: Cell, offset: Offset, stride: Stride) -> Bool {
  match self {
    :reached => feeds(from, to, offset, stride)
    :spread => feeds(to, from, offset, stride)
  }
}

// The one cell that it leads to, if there is one.
spec fn Way.target(self, cell: Cell, offset: Offset, stride: Stride) -> Cell? {
  opaque

  claim if cell.is_in_range() {
    every other: Cell { (result == other) == @links(cell, other, offset, stride) }
  }

  if not cell.is_in_range() { return none }
  if self is :spread {
    return Cell {
      scan: cell.scan,
      x: cell.x * stride.x + offset.x,
      y: cell.y * stride.y + offset.y,
      z: cell.z * stride.z + offset.z,
    }
  }

  (x, y, z) = (cell.x - offset.x, cell.y - offset.y, cell.z - offset.z)
  if x % stride.x != 0 or y % stride.y != 0 or z % stride.z != 0 { return none }
  Cell { scan: cell.scan, x: x / stride.x, y: y / stride.y, z: z / stride.z }
}

spec fn Growth.steps(self) -> Int { @grid.by_row.size * @offsets.size }

spec fn Growth.target(self, step: Int) -> Cell? {
  opaque
  if step < 0 or @offsets.is_empty() { return none }
  @way.target(try @grid.by_row.get(step / @offsets.size), @offsets[step % @offsets.size], @stride)
}

// The cells that some steps lead to, in order and with their repeats.
spec fn Growth.targets(self, from: Int, to: Int) -> [Cell] {
  decreases to - from
  claim result.size <= max(to - from, 0)

  if to <= from { return [] }
  earlier = @targets(from, to - 1)
  if @target(to - 1) is some(cell) { earlier + [cell] } else { earlier }
}

// The rows of the new grid.
spec fn Growth.rows(self) -> [Cell] { without_repeats(@targets(0, @steps())) }

spec fn Growth.is_in_range(self, from: Int, to: Int) -> Bool {
  opaque
  every step in from..to {
    if @target(step) is some(cell) { cell.is_in_range() }
  }
}

// Whether a refusal has the first cell that's out of range from some step on, and that step's row.
spec fn Growth.is_first(self, first: OutOfRange, from: Int) -> Bool {
  not @offsets.is_empty() and not first.cell.is_in_range() and any step in from..@steps() {
    @target(step) == first.cell
      and step / @offsets.size == first.position
      and @is_in_range(from, step)
  }
}

// Whether some offset leads from one of the grid's cells to this one.
spec fn Growth.leads_to(self, cell: Cell) -> Bool {
  any given in @grid.by_row {
    any offset in @offsets { @way.links(given, cell, offset, @stride) }
  }
}

proof fn step_of(growth: Growth, row: Int, k: Int) {
  require 0 <= row < growth.grid.by_row.size, 0 <= k < growth.offsets.size

  spec step = row * growth.offsets.size + k
  claim 0 <= step < growth.steps()
  claim growth.target(step)
    == growth.way.target(growth.grid.by_row[row], growth.offsets[k], growth.stride)
}

proof fn targets_have(growth: Growth, from: Int, to: Int) {
  decreases to - from
  claim every cell: Cell {
    growth.targets(from, to).has(cell) == any step in from..to { growth.target(step) == cell }
  }

  if from < to { targets_have(growth, from, to - 1) }
}

proof fn targets_in_range(growth: Growth, from: Int, to: Int) {
  decreases to - from
  claim growth.is_in_range(from, to)
    == every cell in growth.targets(from, to) { cell.is_in_range() }

  if from < to { targets_in_range(growth, from, to - 1) }
}

proof fn targets_join(growth: Growth, from: Int, middle: Int, to: Int) {
  require from <= middle <= to
  decreases to - middle
  claim growth.targets(from, to) == growth.targets(from, middle) + growth.targets(middle, to)

  if middle < to { targets_join(growth, from, middle, to - 1) }
}

proof fn rows_have(growth: Growth, cell: Cell) {
  claim growth.rows().has(cell) == growth.leads_to(cell)

  targets_have(growth, 0, growth.steps())
  prove every row, given in growth.grid.by_row {
    every k, offset in growth.offsets {
      if growth.way.links(given, cell, offset, growth.stride) { growth.rows().has(cell) }
    }
  } by {
    step_of(growth, row, k)
  }

  prove every step in 0..growth.steps() {
    if growth.target(step) == cell { growth.leads_to(cell) }
  }
}
