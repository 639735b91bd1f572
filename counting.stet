// Finds out whether a growth of 2^32 steps or more has too many cells for a grid. No other call
// comes here.
//
// Most of those steps may lead to repeats or to nothing, so their number isn't a reason to refuse.
// The cells have to be counted, and before they're surveyed, since that many surveys could fill the
// memory. A Surveyor only has room for one segment's cells, and a Sieve lets some repeats through,
// so this has a set of its own, with just a bit for each cell.

part of grid

import ./flags { setting }
import ./keys { Place }
import ./repeats { one_more_item }

// Fails if the steps lead to more than `most` different cells, or to one that's out of range.
fn Growth.check_count(self, most: Size) fails Refused {
  claim fails == (@rows().size > most or not @is_in_range(0, @steps()))
  claim if fails :out_of_range(first) { @is_first(first, 0) }
  claim if fails :too_many_cells { @rows().size > most }

  var seen = CellSet {}
  var from = 0
  while from < @step_count() {
    // The set has the cells of the steps so far, and none of those was a reason to refuse.
    invariant seen.is_for(@targets(0, from)) and seen.size <= most
    invariant 0 <= from <= @steps() and @is_in_range(0, from)

    to = min(from + segment_steps, @step_count())
    cells = @cells(from, to)
    proof targets_in_range(self, from, to)
    proof targets_join(self, 0, from, to)
    proof targets_join(self, 0, to, @steps())
    for i, cell in cells {
      invariant seen.is_for(@targets(0, from) + cells[..i]) and seen.size <= most
      invariant every j in 0..i { cells[j].is_in_range() }

      spec given = @targets(0, from) + cells[..i]
      prove @targets(0, from) + cells[..i + 1] == given + [cell]
      proof one_more_item(given, cell)
      place = place_of(cell) else fail @refusal(from, to)
      if seen.has(place) { continue }
      if seen.size == most {
        prove @targets(0, @steps()) == (given + [cell]) + (cells[i + 1..] + @targets(to, @steps()))
        proof repeats_of_join(given + [cell], cells[i + 1..] + @targets(to, @steps()))
        fail :too_many_cells
      }

      seen.add(place)
    }

    from = to
  }
}

// Has a mask for each slab that has any cells.
type CellSet { masks: Map<u64, u64> = Map(), size: Size = 0 }

inline fn CellSet.has(self, place: Place) -> Bool {
  claim result == @holds(cell_at(place.key, place.bit))

  has(@masks.get(slab_key(place)) else 0, place.flag())
}

// The cell has to be new.
inline fn CellSet.add(edit self, place: Place) {
  claim @size == old @size + 1
  claim every cell: Cell {
    @holds(cell) == ((old self).holds(cell) or cell == cell_at(place.key, place.bit))
  }

  proof setting(@masks.get(slab_key(place)) else 0, place.flag())
  @masks.get_or_insert(slab_key(place), 0) |= u64(1) << place.flag()
  @size += 1
}

inline fn slab_key(place: Place) -> u64 { place.key * 64 + u64(place.slab()) }
