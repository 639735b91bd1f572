// Makes the grid of all the cells that a window leads to from another grid's.
//
// Each *step* tries one offset on one row, and they're numbered by row and then by offset. The
// cells of all the steps would take far more memory than the grid that they make, so a thread lists
// just one segment's at a time.

part of grid

import parallel
import ./cells { Offset }
import ./keys { Place }
import ./windows { Window }

// How many steps make one segment. Nearby rows lead to the same cells, so in shorter segments more
// of the cells would be guests.
const segment_steps = 400_000

// Returns the grid of all the output cells that read one of this grid's: those that have it at
// `cell * stride + offset`, for some offset. They're in the order that they first come up, by row
// and then by offset.
pub fn Grid.reached(self, window: Window, stride: Stride = Stride(1)) -> Grid fails Refused {
  Growth { grid: self, offsets: window.offsets, stride, way: :down }.run()
}

// Returns the grid of all the input cells that this grid's read: each `cell * stride + offset`.
// They're in the order that they first come up, by row and then by offset.
pub fn Grid.spread(self, window: Window, stride: Stride = Stride(1)) -> Grid fails Refused {
  Growth { grid: self, offsets: window.offsets, stride, way: :up }.run()
}

// Down is from a filter's inputs to its outputs.
type Way = down | up

type Growth { grid: read Grid, offsets: [Offset], stride: Stride, way: Way }

fn Growth.step_count(self) -> Int { @grid.size() * @offsets.size }

fn Growth.run(self) -> Grid fails Refused {
  // Most steps may lead to repeats or to nothing, so having too many isn't a reason to refuse.
  if @step_count() > max_cells { @check_count(max_cells) }
  merged(@surveys(even_size(@step_count(), segment_steps)))
}

// Fails if the steps lead to more than `most` different cells, or to one that's out of range. It
// keeps just a bit for each cell, since their surveys could fill the memory before it's known.
fn Growth.check_count(self, most: Size) fails Refused {
  var seen = CellSet {}
  for from in 0..@step_count() by segment_steps {
    to = min(from + segment_steps, @step_count())
    for cell in @cells(from, to) {
      place = place_of(cell) else fail @refusal(from, to)
      if seen.has(place) { continue }
      if seen.size == most { fail :too_many_cells }
      seen.add(place)
    }
  }
}

fn Growth.surveys(self, size: Size) -> List<Survey> fails Refused {
  parallel.filled_by(@step_count().ceil_div(size), number => {
    (from, to) = (number * size, min(number * size + size, @step_count()))
    survey = survey_cells(@cells(from, to)) else fail @refusal(from, to)
    copy survey  // This leaves behind the room that it had for repeats.
  })
}

// Returns the cells that some steps lead to, in order. They may be out of range.
fn Growth.cells(self, from: Size, to: Size) -> List<Cell> {
  var cells = List<Cell>()
  cells.reserve_exact(to - from)
  var step = from
  while step < to {
    (cell, first) = (@grid.cell(step / @offsets.size), step % @offsets.size)
    offsets = @offsets[first..].first_items(to - step)
    for offset in offsets {
      if @way.next(cell, offset, @stride) is some(next) { cells.push(next) }
    }

    step += offsets.size
  }

  cells
}

fn Growth.refusal(self, from: Size, to: Size) -> Refused {
  for step in from..to {
    if @cells(step, step + 1) is [cell] and not cell.is_in_range() {
      return :out_of_range(OutOfRange { position: step / @offsets.size, cell })
    }
  }

  panic("its survey found one")
}

inline fn Way.next(self, cell: Cell, offset: Offset, stride: Stride) -> Cell? {
  match self {
    :down => output_at(cell, offset, stride)
    :up => input_at(cell, offset, stride)
  }
}

// Returns the output that reads a cell at an offset, or none if the stride steps over it.
inline fn output_at(input: Cell, offset: Offset, stride: Stride) -> Cell? {
  start = Cell { ..input, x: input.x - offset.x, y: input.y - offset.y, z: input.z - offset.z }
  output = start.coarsened(stride)
  if input_at(output, offset, stride) == input { output } else { none }
}

// Returns the input that a cell reads at an offset.
inline fn input_at(output: Cell, offset: Offset, stride: Stride) -> Cell {
  Cell {
    scan: output.scan,
    x: output.x * stride.x + offset.x,
    y: output.y * stride.y + offset.y,
    z: output.z * stride.z + offset.z,
  }
}

// Has a mask for each slab that has any cells.
type CellSet { masks: Map<u64, u64> = Map(), size: Size = 0 }

inline fn CellSet.has(self, place: Place) -> Bool {
  has(@masks.get(slab_key(place)) else 0, place.bit & 63)
}

// The cell has to be new.
inline fn CellSet.add(edit self, place: Place) {
  @masks.get_or_insert(slab_key(place), 0) |= u64(1) << (place.bit & 63)
  @size += 1
}

inline fn slab_key(place: Place) -> u64 { place.key * 64 + u64(place.bit >> 6) }
