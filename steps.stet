// Says which cell each of a growth's steps leads to.
//
// A *step* tries one offset on one row of the given grid. They're numbered by row and then by
// offset, which is the order of the new grid's rows.

part of grid

import ./cells { Length, Offset, divide_down }

fn Growth.step_count(self) -> Int {
  claim result == @steps()

  @grid.size() * @offsets.size
}

// Returns the cells that some steps lead to, in order. They may be out of range.
fn Growth.cells(self, from: Size, to: Size) -> List<Cell> {
  proved require from <= to
  claim result == @targets(from, to)

  var cells = List<Cell>()
  cells.reserve_exact(to - from)
  var step = from
  while step < to {
    invariant from <= step <= to and cells == @targets(from, step)

    (row, first) = (step / @offsets.size, step % @offsets.size)
    cell = @grid.cell(row)
    offsets = @offsets[first..].first_items(to - step)
    for i, offset in offsets {
      invariant cells == @targets(from, step + i)

      proof step_of(self, row, first + i)
      if @way.next(cell, offset, @stride) is some(next) { cells.push(next) }
    }

    step += offsets.size
  }

  cells
}

// Finds the first of some steps whose cell is out of range. There has to be one.
fn Growth.refusal(self, from: Size, to: Size) -> Refused {
  proved require to <= @steps()
  claim result is :out_of_range(first) and @is_first(first, from)

  for step in from..to {
    invariant @is_in_range(from, step)

    if @cells(step, step + 1) is [cell] and not cell.is_in_range() {
      return :out_of_range(OutOfRange { position: step / @offsets.size, cell })
    }
  }

  panic("its survey found one")
}

inline fn Way.next(self, cell: Cell, offset: Offset, stride: Stride) -> Cell? {
  claim if cell.is_in_range() { result == @target(cell, offset, stride) }

  match self {
    :reached => output_at(cell, offset, stride)
    :spread => input_at(cell, offset, stride)
  }
}

// Returns the output that reads a cell at an offset, or none if the stride steps over it.
inline fn output_at(input: Cell, offset: Offset, stride: Stride) -> Cell? {
  Cell {
    scan: input.scan,
    x: try divide_exactly(input.x - offset.x, stride.x),
    y: try divide_exactly(input.y - offset.y, stride.y),
    z: try divide_exactly(input.z - offset.z, stride.z),
  }
}

inline fn divide_exactly(n: Int, length: Length) -> Int? {
  claim result == if n % length == 0 { n / length } else { none }

  quotient = divide_down(n, length)
  if quotient * length == n { quotient } else { none }
}

// Returns the input that a cell reads at an offset.
inline fn input_at(output: Cell, offset: Offset, stride: Stride) -> Cell {
  Cell {
    scan: output.scan,
    x: output.x * stride.x + offset.x,
    y: output.y * stride.y + offset.y,
    z: output.z * stride.z + offset.z,
  }
}
