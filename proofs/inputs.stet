// What one thread of a search should find, which inputs it gathers, and what its lookups find.

part of grid

// Whether a pair of an input row and an output row belongs in the lists of the cluster's member k.
spec fn Search.joins(self, k: Int, pair: Pair) -> Bool {
  opaque
  @cluster.members.get(k) is some(member)
    and @inputs.by_row.get(pair.left) is some(input)
    and @outputs.by_row.get(pair.right) is some(output)
    and member.joins(input, output, @stride)
}

spec fn Search.is_in(self, family: Int, row: Int) -> Bool {
  @inputs.by_row.get(row) is some(cell)
    and @families.keys.get(family) == key_of(cell.coarsened(@stride))
}

spec fn Search.corner(self, family: Int) -> Cell { cell_at(@families.keys.get(family) else 0, 0) }

// Where an input's coarse cell is in its block.
spec fn Search.local(self, row: Int) -> Point {
  opaque
  cell = @inputs.by_row.get(row) else return Point { x: 0, y: 0, z: 0 }
  coarse = cell.coarsened(@stride)
  Point { x: coarse.x & 15, y: coarse.y & 15, z: coarse.z & 15 }
}

// Where an output is from a family's corner, if it's in the same scan.
spec fn Search.point_of(self, family: Int, row: Int) -> Point? {
  cell = try @outputs.by_row.get(row)
  corner = @corner(family)
  if cell.scan != corner.scan { return none }
  Point { x: cell.x - corner.x, y: cell.y - corner.y, z: cell.z - corner.z }
}

// An input's position, if it's in this family and phase.
spec fn Search.input_at(self, family: Int, phase: Int, row: Int) -> Int? {
  opaque
  if not @is_in(family, row) { return none }
  position_in_phase(@inputs.by_row[row], @stride, try @cluster.phases.keys.get(phase))
}

spec fn Search.fits(self, progress: Progress) -> Bool {
  progress.phases.size == @cluster.phases.keys.size
    and progress.pairs.size == @cluster.members.size
    and progress.tile.cells.size == 0
}

spec fn Search.has_inputs(self, family: Int, phases: [Columns]) -> Bool {
  phases.size == @cluster.phases.keys.size and every i, phase in phases {
    are_distinct(phase.right, phase.size) and every pair: Pair {
      (phase.times(pair) > 0) == (@input_at(family, i, pair.right) == pair.left)
    }
  }
}

// The same, for the inputs in the family's children up to `end`.
spec fn Search.has_gathered(self, family: Int, phases: [Columns], end: Int) -> Bool {
  every i, phase in phases {
    every pair: Pair {
      phase.times(pair) == Int(
        @input_at(family, i, pair.right) == pair.left and @is_gathered(family, end, pair.right)
      )
    }
  }
}

spec fn Search.is_gathered(self, family: Int, end: Int, row: Int) -> Bool {
  @inputs.by_row.get(row) is some(cell)
    and @families.starts.get(family) is some(start)
    and any at in start..end {
      @inputs.table.keys.get(item(@families.children, at)) == key_of(cell)
    }
}

proof fn gathering(
  search: Search,
  family: Int,
  at: Int,
  bits: [u16],
  rows: [u32],
  size: Int,
  before: [Columns],
  after: [Columns],
) {
  require 0 <= family < search.families.keys.size,
    search.families.starts[family] <= at < search.families.starts[family + 1]

  spec child = item(search.families.children, at)

  require search.inputs.lists_block(child, u64.max_value(), bits, rows, size)

  spec key = search.inputs.table.keys[child]

  require search.has_gathered(family, before, at),
    before.size == search.cluster.phases.keys.size,
    after.size == before.size
  require every i, phase in after {
    every pair: Pair {
      phase.times(pair)
        == before[i].times(pair)
          + Int(is_input(key, bits, rows, size, search.stride, search.cluster.phases.keys[i], pair))
    }
  }

  claim search.has_gathered(family, after, at + 1)

  prove every slab in 0..64 { is_set(u64.max_value(), slab) }
  prove every row, cell in search.inputs.by_row {
    if key_of(cell) == key {
      search.is_in(family, row) and not search.is_gathered(family, at, row)
    }
  } by {
    blocks_stay_together(key, bit_in(cell), search.stride)
  }

  prove every i, phase in search.cluster.phases.keys {
    every pair: Pair {
      is_input(key, bits, rows, size, search.stride, phase, pair)
        == (search.input_at(family, i, pair.right) == pair.left
          and search.inputs.by_row.get(pair.right) is some(cell)
          and key_of(cell) == key)
    }
  }
}

proof fn gathered(search: Search, family: Int, phases: [Columns]) {
  require 0 <= family < search.families.keys.size, phases.size == search.cluster.phases.keys.size

  spec end = search.families.starts[family + 1]

  require search.has_gathered(family, phases, end)

  claim search.has_inputs(family, phases)

  prove every row, cell in search.inputs.by_row {
    if search.is_in(family, row) { search.is_gathered(family, end, row) }
  } by {
    blocks_stay_together(key_of(cell), bit_in(cell), search.stride)
  }

  prove every phase in phases {
    every j in 0..phase.size {
      every i in 0..j { item(phase.right, i) != item(phase.right, j) }
    }
  } by {
    prove phase.times(Pair { left: item(phase.left, i), right: item(phase.right, i) }) > 0
    prove phase.times(Pair { left: item(phase.left, j), right: item(phase.right, j) }) > 0
    listed_twice(phase.left, phase.right, phase.size, i, j)
  }
}

proof fn listed_input(search: Search, family: Int, phases: [Columns], phase: Int, at: Int) {
  require search.has_inputs(family, phases), 0 <= phase < phases.size, 0 <= at < phases[phase].size

  spec inputs = phases[phase]
  claim search.input_at(family, phase, item(inputs.right, at)) == item(inputs.left, at)
  claim every earlier in 0..at { item(inputs.right, earlier) != item(inputs.right, at) }

  prove inputs.times(Pair { left: item(inputs.left, at), right: item(inputs.right, at) }) > 0
}

// At member k, an input feeds just the output that's the member's shift from its coarse cell.
proof fn aiming(search: Search, family: Int, run: Run, k: Int, row: Int) {
  require search.cluster.runs.has(run),
    run.has(k),
    search.input_at(family, run.phase, row) is not none

  spec (local, shift) = (search.local(row), search.cluster.members[k].shift)
  claim k < search.cluster.members.size
    and 0 <= local.x < 16
    and 0 <= local.y < 16
    and 0 <= local.z < 16
  claim search.input_at(family, run.phase, row) == tile_position(local.x, local.y, local.z)
  claim every pair: Pair {
    pair.left != row
      or search.joins(k, pair)
        == (search.point_of(family, pair.right)
          == Point { x: local.x + shift.x, y: local.y + shift.y, z: local.z + shift.z })
  }
}

// Whether an input is one of the first `count` in a phase.
spec fn is_among_inputs(inputs: Columns, count: Int, row: Int) -> Bool {
  any at in 0..count { item(inputs.right, at) == row }
}

// A run's phase has each of the family's inputs that its members join to anything.
proof fn looked_up(search: Search, family: Int, phases: [Columns], run: Run) {
  require search.has_inputs(family, phases), search.cluster.runs.has(run)

  spec inputs = phases[run.phase]
  claim every k in run.first..run.first + run.size {
    every pair: Pair {
      if search.joins(k, pair) {
        is_among_inputs(inputs, inputs.size, pair.left) == search.is_in(family, pair.left)
      }
    }
  } by {
    prove search.is_in(family, pair.left)
      == (search.input_at(family, run.phase, pair.left) is not none)
    if search.input_at(family, run.phase, pair.left) is some(position) {
      prove inputs.times(Pair { left: position, right: pair.left }) > 0
    } else {
      prove every at in 0..inputs.size { item(inputs.right, at) != pair.left } by {
        listed_input(search, family, phases, run.phase, at)
      }
    }
  }
}

spec fn Search.finds(self, lookup: Lookup, k: Int, pair: Pair) -> Bool {
  lookup.k == k
    and lookup.input == pair.left
    and @outputs.by_row.get(pair.right) == cell_at(lookup.place.key, lookup.place.bit)
}

spec fn Search.times_queued(self, lookups: [Lookup], k: Int, pair: Pair) -> Int {
  lookups.count(lookup => @finds(lookup, k, pair))
}

// How many times a pair will be in member k's lists, once the waiting lookups are done.
spec fn Search.times_found(self, progress: Progress, k: Int, pair: Pair) -> Int {
  pairs = progress.pairs.get(k) else return 0
  pairs.times(pair) + @times_queued(progress.lookups, k, pair)
}

spec fn Search.is_number_of(self, key: u64, found: u32?) -> Bool {
  if found is some(number) {
    @outputs.table.keys.get(number) == key
  } else {
    not @outputs.table.keys.has(key)
  }
}

// Whether the family's pairs were added for the first `count` members, each once, and no others.
spec fn Search.has_added(self, family: Int, before: Progress, after: Progress, count: Int) -> Bool {
  after.pairs.size == before.pairs.size and every k in 0..after.pairs.size {
    every pair: Pair {
      @times_found(after, k, pair)
        == @times_found(before, k, pair)
          + Int(k < count and @joins(k, pair) and @is_in(family, pair.left))
    }
  }
}

// The same for one run's members, and the first `count` of its inputs.
spec fn Search.has_looked_up(
  self,
  run: Run,
  inputs: Columns,
  count: Int,
  before: Progress,
  after: Progress,
) -> Bool {
  after.pairs.size == before.pairs.size and every k in 0..after.pairs.size {
    every pair: Pair {
      @times_found(after, k, pair)
        == @times_found(before, k, pair)
          + Int(run.has(k) and @joins(k, pair) and is_among_inputs(inputs, count, pair.left))
    }
  }
}
