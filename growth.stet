// Makes the grid of all the cells that a window leads to from another grid's.
//
// Each *step* tries one offset on one row, and they're numbered by row and then by offset. The
// cells of all the steps would take far more memory than the grid that they make, so a thread lists
// just a batch's at a time. Unless nearby rows have nearby cells, so would the surveys of all the
// segments. So those are made a *round* at a time, and sifted before they're kept.

part of grid

import parallel
import ./cells { Length, Offset, divide_down }
import ./flags { setting }
import ./keys { Place }
import ./repeats { one_more_item, repeats_of_pairs }
import ./segments { Surveyor, all_cells }
import ./sieve { Sieve }
import ./windows { Window }

// How many steps make one segment. Nearby rows lead to the same cells, so in shorter segments more
// of the cells would be guests.
const segment_steps = 400_000

// How many steps have their cells listed at once. This many fit in a core's cache.
const batch_steps = 16_384

// How many segments make one round. Two rounds are in memory at once, and in shorter ones the
// threads would wait for each other more.
const round_size = 32

// Returns the grid of all the output cells that read one of this grid's: those that have it at
// `cell * stride + offset`, for some offset. They're in the order that they first come up, by row
// and then by offset.
pub fn Grid.reached(self, window: Window, stride: Stride = Stride(1)) -> Grid fails Refused {
  spec growth = Growth { grid: self, offsets: window.offsets, stride, way: :down }
  claim fails
    == (growth.rows().size >= 1 << 32 or growth.rows().any(cell => not cell.is_in_range()))
  claim if succeeds { result.by_row == growth.rows() }
  claim if succeeds {
    every cell: Cell {
      result.by_row.has(cell) == any input in @by_row {
        any offset in window.offsets { feeds(input, cell, offset, stride) }
      }
    }
  }

  claim if fails :out_of_range(first) { growth.is_first(first, 0) }
  claim if fails :too_many_cells { growth.rows().size >= 1 << 32 }

  Growth { grid: self, offsets: window.offsets, stride, way: :down }.run()
}

// Returns the grid of all the input cells that this grid's read: each `cell * stride + offset`.
// They're in the order that they first come up, by row and then by offset.
pub fn Grid.spread(self, window: Window, stride: Stride = Stride(1)) -> Grid fails Refused {
  spec growth = Growth { grid: self, offsets: window.offsets, stride, way: :up }
  claim fails
    == (growth.rows().size >= 1 << 32 or growth.rows().any(cell => not cell.is_in_range()))
  claim if succeeds { result.by_row == growth.rows() }
  claim if succeeds {
    every cell: Cell {
      result.by_row.has(cell) == any output in @by_row {
        any offset in window.offsets { feeds(cell, output, offset, stride) }
      }
    }
  }

  claim if fails :out_of_range(first) { growth.is_first(first, 0) }
  claim if fails :too_many_cells { growth.rows().size >= 1 << 32 }

  Growth { grid: self, offsets: window.offsets, stride, way: :up }.run()
}

// Down is from a filter's inputs to its outputs.
type Way = down | up

type Growth { grid: read Grid, offsets: [Offset], stride: Stride, way: Way }

fn Growth.step_count(self) -> Int {
  claim result == @steps()

  @grid.size() * @offsets.size
}

fn Growth.run(self) -> Grid fails Refused {
  claim fails == (@rows().size > max_cells or not @is_in_range(0, @steps()))
  claim @is_in_range(0, @steps()) == every cell in @rows() { cell.is_in_range() }
  claim if succeeds { result.by_row == @rows() }
  claim if succeeds {
    every cell: Cell { result.by_row.has(cell) == @leads_to(cell) }
  }

  claim if fails :out_of_range(first) { @is_first(first, 0) }
  claim if fails :too_many_cells { @rows().size > max_cells }

  proof targets_in_range(self, 0, @steps())
  prove every cell: Cell { @rows().has(cell) == @leads_to(cell) } by { rows_have(self, cell) }

  // Most steps may lead to repeats or to nothing, so having too many isn't a reason to refuse.
  if @step_count() > max_cells { @check_count(max_cells) }
  merged(@surveys(even_size(@step_count(), segment_steps)))
}

// Fails if the steps lead to more than `most` different cells, or to one that's out of range. It
// keeps just a bit for each cell, since their surveys could fill the memory before it's known.
fn Growth.check_count(self, most: Size) fails Refused {
  claim fails == (@rows().size > most or not @is_in_range(0, @steps()))
  claim if fails :out_of_range(first) { @is_first(first, 0) }
  claim if fails :too_many_cells { @rows().size > most }

  var seen = CellSet {}
  var from = 0
  while from < @step_count() {
    // The set has the cells of the steps so far, and none of those was a reason to refuse.
    invariant seen.is_for(@targets(0, from)) and seen.size <= most
    invariant 0 <= from <= @steps() and @is_in_range(0, from)

    to = min(from + segment_steps, @step_count())
    cells = @cells(from, to)
    proof targets_in_range(self, from, to)
    proof targets_join(self, 0, from, to)
    proof targets_join(self, 0, to, @steps())
    for i, cell in cells {
      invariant seen.is_for(@targets(0, from) + cells[..i]) and seen.size <= most
      invariant every j in 0..i { cells[j].is_in_range() }

      spec given = @targets(0, from) + cells[..i]
      prove @targets(0, from) + cells[..i + 1] == given + [cell]
      proof one_more_item(given, cell)
      place = place_of(cell) else fail @refusal(from, to)
      if seen.has(place) { continue }
      if seen.size == most {
        prove @targets(0, @steps()) == (given + [cell]) + (cells[i + 1..] + @targets(to, @steps()))
        proof repeats_of_join(given + [cell], cells[i + 1..] + @targets(to, @steps()))
        fail :too_many_cells
      }

      seen.add(place)
    }

    from = to
  }
}

fn Growth.surveys(self, size: Size) -> List<Survey> fails Refused {
  proved require 0 < size <= max_segment_size
  claim fails == not @is_in_range(0, @steps())
  claim if succeeds { merged_cells(result) == @rows() }
  claim if fails { fails :out_of_range(first) and @is_first(first, 0) }

  var done = min(round_size * size, @step_count())
  var sieve = Sieve(), kept = List<Survey>(), latest = @round(0, done, size)
  while done < @step_count() {
    // The kept surveys stand for all that was sifted, and the latest round has the other steps.
    invariant 0 <= done <= @steps() and @is_in_range(0, done)
    invariant without_repeats(all_cells(kept)) == without_repeats(sieve.given)
    invariant without_repeats(sieve.given + all_cells(latest)) == without_repeats(@targets(0, done))

    // Much of sifting is work for one thread, so the others go on to the next round.
    to = min(done + round_size * size, @step_count())
    spec given = sieve.given
    (sifted, next) = parallel.both_complete(
      () => sieve.sift(replace(edit latest, [])),
      () => @round(done, to, size),
    )

    proof more_surveys(kept, sifted, given)
    proof targets_join(self, 0, done, to)
    proof repeats_of_pairs(sieve.given, all_cells(next), @targets(0, done), @targets(done, to))
    kept.append(sifted)
    (latest, done) = (next, to)
  }

  // Merging drops repeats too, so the last round needn't be sifted.
  proof more_surveys(kept, latest, sieve.given)
  kept.append(latest)
  proof all_joined(kept, kept.size)
  kept
}

// Surveys the segments of one round's steps.
fn Growth.round(self, from: Size, to: Size, size: Size) -> List<Survey> fails Refused {
  require from <= to <= @step_count(), 0 < size
  claim fails == not @is_in_range(from, to)
  claim if succeeds {
    without_repeats(all_cells(result)) == without_repeats(@targets(from, to))
  }

  claim if fails and @is_in_range(0, from) { fails :out_of_range(first) and @is_first(first, 0) }

  surveys = parallel.filled_by((to - from).ceil_div(size), number => {
    @survey(from + number * size, min(from + number * size + size, to))
  })

  prove @is_in_range(from, min(from + surveys.size * size, to))
  proof grown_apart(self, from, to, size, surveys)
  surveys
}

simd fn Growth.survey(self, from: Size, to: Size) -> Survey fails Refused {
  // An importer couldn't prove this, since it tries the caller's closure on any number at all.
  require from <= to <= @step_count()
  claim fails == not @is_in_range(from, to)
  claim if succeeds {
    result.segment.cells() == without_repeats(@targets(from, to))
  }

  claim if fails and @is_in_range(0, from) { fails :out_of_range(first) and @is_first(first, 0) }

  var surveyor = Surveyor(to - from), step = from
  while step < to {
    invariant from <= step <= to and surveyor.cells() == @targets(from, step)

    end = min(step + batch_steps, to)
    proof targets_in_range(self, step, end)
    proof targets_join(self, from, step, end)
    if not surveyor.add_cells(@cells(step, end)) { fail @refusal(from, to) }
    step = end
  }

  survey = surveyor.finish()
  copy survey  // This leaves behind the room that it had for repeats.
}

// Returns the cells that some steps lead to, in order. They may be out of range.
fn Growth.cells(self, from: Size, to: Size) -> List<Cell> {
  proved require from <= to
  claim result == @targets(from, to)

  var cells = List<Cell>()
  cells.reserve_exact(to - from)
  var step = from
  while step < to {
    invariant from <= step <= to and cells == @targets(from, step)

    (row, first) = (step / @offsets.size, step % @offsets.size)
    cell = @grid.cell(row)
    offsets = @offsets[first..].first_items(to - step)
    for i, offset in offsets {
      invariant cells == @targets(from, step + i)

      proof step_of(self, row, first + i)
      if @way.next(cell, offset, @stride) is some(next) { cells.push(next) }
    }

    step += offsets.size
  }

  cells
}

fn Growth.refusal(self, from: Size, to: Size) -> Refused {
  proved require to <= @steps()
  claim result is :out_of_range(first) and @is_first(first, from)

  for step in from..to {
    invariant @is_in_range(from, step)

    if @cells(step, step + 1) is [cell] and not cell.is_in_range() {
      return :out_of_range(OutOfRange { position: step / @offsets.size, cell })
    }
  }

  panic("its survey found one")
}

inline fn Way.next(self, cell: Cell, offset: Offset, stride: Stride) -> Cell? {
  claim if cell.is_in_range() { result == @target(cell, offset, stride) }

  match self {
    :down => output_at(cell, offset, stride)
    :up => input_at(cell, offset, stride)
  }
}

// Returns the output that reads a cell at an offset, or none if the stride steps over it.
inline fn output_at(input: Cell, offset: Offset, stride: Stride) -> Cell? {
  Cell {
    scan: input.scan,
    x: try divide_exactly(input.x - offset.x, stride.x),
    y: try divide_exactly(input.y - offset.y, stride.y),
    z: try divide_exactly(input.z - offset.z, stride.z),
  }
}

inline fn divide_exactly(n: Int, length: Length) -> Int? {
  claim result == if n % length == 0 { n / length } else { none }

  quotient = divide_down(n, length)
  if quotient * length == n { quotient } else { none }
}

// Returns the input that a cell reads at an offset.
inline fn input_at(output: Cell, offset: Offset, stride: Stride) -> Cell {
  Cell {
    scan: output.scan,
    x: output.x * stride.x + offset.x,
    y: output.y * stride.y + offset.y,
    z: output.z * stride.z + offset.z,
  }
}

// Has a mask for each slab that has any cells.
type CellSet { masks: Map<u64, u64> = Map(), size: Size = 0 }

inline fn CellSet.has(self, place: Place) -> Bool {
  claim result == @holds(cell_at(place.key, place.bit))

  has(@masks.get(slab_key(place)) else 0, place.bit & 63)
}

// The cell has to be new.
inline fn CellSet.add(edit self, place: Place) {
  claim @size == old @size + 1
  claim every cell: Cell {
    @holds(cell) == ((old self).holds(cell) or cell == cell_at(place.key, place.bit))
  }

  proof setting(@masks.get(slab_key(place)) else 0, place.bit & 63)
  @masks.get_or_insert(slab_key(place), 0) |= u64(1) << (place.bit & 63)
  @size += 1
}

inline fn slab_key(place: Place) -> u64 { place.key * 64 + u64(place.bit >> 6) }
