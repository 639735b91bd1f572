// Finds the pairs of a family that has too few cells to be worth a tile, by looking up each one.

part of grid

import ./keys { Place }
import ./tiles { coordinates_at }

// How many lookups in other blocks are saved up, to be done together.
const queue_size = 64

// An output that an input would feed at the cluster's offset number k, if it's there.
type Lookup { place: Place, k: Size, input: u32 }

inline fn Search.look_up_each(self, family: Int, edit progress: Progress) {
  corner = corner_of(@families.keys[family])
  for run in @cluster.runs {
    inputs = progress.phases[run.phase]
    for i, position in inputs.left[..inputs.size] {
      (x, y, z) = coordinates_at(position)
      for k in run.first..run.first + run.size {
        shift = @cluster.members[k].shift
        cell = Cell {
          ..corner,
          x: corner.x + x + shift.x,
          y: corner.y + y + shift.y,
          z: corner.z + z + shift.z,
        }

        place = place_of(cell) else continue
        progress.probes += 1
        lookup = Lookup { place, k, input: inputs.right[i] }
        if @outputs.table.keys.get(family) == place.key {
          @finish(lookup, family, edit progress)
        } else {
          @outputs.table.prefetch(place.key)
          progress.lookups.push(lookup)
        }
      }
    }
  }

  if progress.lookups.size >= queue_size { @finish_lookups(edit progress) }
}

// Doing these together lets their waits for memory overlap.
simd fn Search.finish_lookups(self, edit progress: Progress) {
  var numbers = List<u32?>()
  for lookup in progress.lookups {
    found = @outputs.table.find(lookup.place.key)
    if found is some(number) { @outputs.blocks.prefetch(number) }
    numbers.push(found)
  }

  for i, found in numbers {
    if found is some(number) { @finish(copy progress.lookups[i], number, edit progress) }
  }

  progress.lookups.clear()
}

// Adds the pair, if block `number` has the cell.
inline fn Search.finish(self, lookup: Lookup, number: Int, edit progress: Progress) {
  block = @outputs.blocks[number]
  at = block.position(@outputs.slabs, lookup.place.bit >> 6, lookup.place.bit & 63) else return
  progress.pairs[lookup.k].add(lookup.input, @outputs.rows[Int(block.base) + at])
}

// A family that needs no more lookups than this isn't worth a tile. A tile costs more in a sparse
// cloud, whose neighboring blocks are far apart in memory.
inline fn Grid.lookup_limit(self) -> Int {
  if @size < 8 * @blocks.size { 192 } else { 48 }
}
