// Finds the pairs of a family that has too few cells to be worth a tile, by looking up each one.

part of grid

import ./keys { Place }
import ./tiles { coordinates_at }

// How many lookups in other blocks are saved up, to be done together.
const queue_size = 64

// An output that an input would feed at the cluster's offset number k, if it's there.
type Lookup { place: Place, k: Size, input: u32 }

inline fn Search.look_up_each(self, family: Int, edit progress: Progress) {
  proved require @has_inputs(family, progress.phases)
  claim @has_added(family, old progress, progress, @cluster.members.size)

  corner = corner_of(@families.keys[family])
  for n, run in @cluster.runs {
    invariant progress.phases == old progress.phases
      and @has_added(family, old progress, progress, run_start(@cluster.runs, n))

    inputs = progress.phases[run.phase]
    spec before = progress
    for i, position in inputs.left[..inputs.size] {
      invariant progress.phases == old progress.phases
        and @has_looked_up(run, inputs, i, before, progress)

      input = inputs.right[i]
      proof listed_input(self, family, progress.phases, run.phase, i)
      @look_up(family, corner, run, position, input, edit progress)
    }

    proof looked_up(self, family, progress.phases, run)
  }

  if progress.lookups.size >= queue_size { @finish_lookups(edit progress) }
}

// Looks up the outputs that one input feeds at a run's offsets.
inline fn Search.look_up(
  self,
  family: Int,
  corner: Cell,
  run: Run,
  position: u32,
  input: u32,
  edit progress: Progress,
) {
  proved require @cluster.runs.has(run)
    and corner == @corner(family)
    and @input_at(family, run.phase, input) == position
  claim progress.phases == old progress.phases and progress.pairs.size == old progress.pairs.size
  claim every k in 0..progress.pairs.size {
    every pair: Pair {
      @times_found(progress, k, pair)
        == @times_found(old progress, k, pair)
          + Int(run.has(k) and pair.left == input and @joins(k, pair))
    }
  }

  (x, y, z) = coordinates_at(position)
  for k in run.first..run.first + run.size {
    invariant every j in 0..progress.pairs.size {
      every pair: Pair {
        @times_found(progress, j, pair)
          == @times_found(old progress, j, pair)
            + Int(run.first <= j < k and pair.left == input and @joins(j, pair))
      }
    }

    shift = @cluster.members[k].shift
    cell = Cell {
      ..corner,
      x: corner.x + x + shift.x,
      y: corner.y + y + shift.y,
      z: corner.z + z + shift.z,
    }

    proof aiming(self, family, run, k, input)

    place = place_of(cell) else continue
    @start(Lookup { place, k, input }, family, edit progress)
  }
}

// A lookup in the family's own block is done at once, and any other is saved up.
inline fn Search.start(self, lookup: Lookup, family: Int, edit progress: Progress) {
  claim progress.phases == old progress.phases and progress.pairs.size == old progress.pairs.size
  claim every k in 0..progress.pairs.size {
    every pair: Pair {
      @times_found(progress, k, pair)
        == @times_found(old progress, k, pair) + Int(@finds(lookup, k, pair))
    }
  }

  progress.probes += 1
  if @outputs.table.keys.get(family) == lookup.place.key {
    @finish(lookup, family, edit progress.pairs)
  } else {
    @outputs.table.prefetch(lookup.place.key)
    progress.lookups.push(lookup)
  }
}

// Doing these together lets their waits for memory overlap.
simd fn Search.finish_lookups(self, edit progress: Progress) {
  claim progress.lookups.is_empty() and progress.pairs.size == old progress.pairs.size
  claim every k in 0..progress.pairs.size {
    every pair: Pair {
      @times_found(progress, k, pair) == @times_found(old progress, k, pair)
    }
  }

  var numbers = List<u32?>()
  for i, lookup in progress.lookups {
    invariant numbers.size == i
      and every j in 0..i { @is_number_of(progress.lookups[j].place.key, numbers[j]) }

    found = @outputs.table.find(lookup.place.key)
    if found is some(number) { @outputs.blocks.prefetch(number) }
    numbers.push(found)
  }

  for i, found in numbers {
    invariant progress.pairs.size == old progress.pairs.size and every k in 0..progress.pairs.size {
      every pair: Pair {
        progress.pairs[k].times(pair)
          == (old progress.pairs)[k].times(pair) + @times_queued(progress.lookups[..i], k, pair)
      }
    }

    if found is some(number) { @finish(progress.lookups[i], number, edit progress.pairs) }
  }

  progress.lookups.clear()
}

// Adds the pair, if block `number` has the cell.
inline fn Search.finish(self, lookup: Lookup, number: Int, edit pairs: [Columns]) {
  proved require @outputs.table.keys.get(number) == lookup.place.key
  claim every k in 0..pairs.size {
    every pair: Pair {
      pairs[k].times(pair) == (old pairs)[k].times(pair) + Int(@finds(lookup, k, pair))
    }
  }

  block = @outputs.blocks[number]
  at = block.position(@outputs.slabs, lookup.place.slab(), lookup.place.flag()) else return
  pairs[lookup.k].add(lookup.input, @outputs.rows[Int(block.base) + at])
}

// A family that needs no more lookups than this isn't worth a tile. A tile costs more in a sparse
// cloud, whose neighboring blocks are far apart in memory.
inline fn Grid.lookup_limit(self) -> Int {
  if @size < 8 * @blocks.size { 192 } else { 48 }
}
