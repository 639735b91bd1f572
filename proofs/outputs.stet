// Why a tile finds just a family's pairs, and how the families' pairs make up the lists.

part of grid

// Where an output belongs in a family's tile, if it's inside it.
spec fn Search.tile_place(self, family: Int, row: Int) -> Int? {
  point = try @point_of(family, row)
  (x, y, z) =
    (point.x - @cluster.corner.x, point.y - @cluster.corner.y, point.z - @cluster.corner.z)
  if 0 <= x < 20 and 0 <= y < 20 and 0 <= z < 20 { tile_position(x, y, z) } else { none }
}

spec fn Search.is_wanted(self, family: Int, neighbor: Neighbor, row: Int) -> Bool {
  @point_of(family, row) is some(point) and neighbor.wants(point)
}

// Whether each output that the tile has taken is in its right place.
spec fn Search.is_right(self, family: Int, tile: Tile) -> Bool {
  every pair: Pair {
    if tile.has(pair) { @tile_place(family, pair.right) == pair.left }
  }
}

spec fn Search.has_output(self, family: Int, tile: Tile, row: Int) -> Bool {
  @tile_place(family, row) is some(position) and tile.has(Pair { left: position, right: row })
}

// Whether it's right, and has all that's wanted of the first `count` neighbors.
spec fn Search.has_outputs(self, family: Int, tile: Tile, count: Int) -> Bool {
  count <= @cluster.neighbors.size and @is_right(family, tile) and every i in 0..count {
    every row in 0..@outputs.by_row.size {
      if @is_wanted(family, @cluster.neighbors[i], row) { @has_output(family, tile, row) }
    }
  }
}

spec fn Search.is_step_to(self, family: Int, neighbor: Neighbor, corner: Cell) -> Bool {
  own = @corner(family)
  corner.scan == own.scan
    and corner.x == own.x + 16 * neighbor.step.x
    and corner.y == own.y + 16 * neighbor.step.y
    and corner.z == own.z + 16 * neighbor.step.z
}

// What's wanted of a neighbor is all in the block that's its step away.
proof fn stepping(search: Search, family: Int, neighbor: Neighbor) {
  claim every row, cell in search.outputs.by_row {
    if search.is_wanted(family, neighbor, row) {
      search.is_step_to(family, neighbor, cell_at(key_of(cell), 0))
        and is_set(neighbor.slabs, bit_in(cell) >> 6)
        and neighbor.clip.has(bit_in(cell))
    }
  }
}

proof fn wanted_cell(search: Search, family: Int, neighbor: Neighbor, row: Int) {
  require search.is_wanted(family, neighbor, row)

  spec cell = search.outputs.by_row[row]
  claim search.is_step_to(family, neighbor, cell_at(key_of(cell), 0))
  claim is_set(neighbor.slabs, bit_in(cell) >> 6) and neighbor.clip.has(bit_in(cell))

  (own, bit) = (search.corner(family), bit_in(cell))
  cell_in_block(key_of(cell), bit)
  cell_in_block(search.families.keys.get(family) else 0, 0)
  prove (cell.z - own.z) & 15 == bit & 15
}

proof fn passing_over(search: Search, family: Int, neighbor: Neighbor, number: Int) {
  require 0 <= number < search.outputs.blocks.size,
    search.outputs.blocks[number].occupied & neighbor.slabs == 0
  require search.is_step_to(family, neighbor, cell_at(search.outputs.table.keys[number], 0))
  claim every row in 0..search.outputs.by_row.size {
    not search.is_wanted(family, neighbor, row)
  } by {
    wanted_cell(search, family, neighbor, row)
    row_is_kept(search.outputs, number, row)
    outer_flags(search.outputs.blocks[number].occupied, neighbor.slabs)
  }
}

// A neighbor's cell goes to its right place, if the whole block fits or the cell is in the clip.
proof fn placed_cell(
  search: Search,
  family: Int,
  neighbor: Neighbor,
  key: u64,
  bit: Int,
  row: Int,
) {
  require neighbor.is_in_tile(search.cluster.corner),
    search.is_step_to(family, neighbor, cell_at(key, 0))
  require 0 <= bit < 4096,
    search.outputs.by_row.get(row) == cell_at(key, bit),
    is_among(neighbor.slabs, bit >> 6)
  require neighbor.fits or neighbor.clip.has(bit)
  claim search.tile_place(family, row) == neighbor.clip.origin + bit_position(bit)
  claim 0 <= neighbor.clip.origin + bit_position(bit) < nowhere
}

proof fn taking(
  search: Search,
  family: Int,
  neighbor: Neighbor,
  number: Int,
  bits: [u16],
  rows: [u32],
  size: Int,
  before: Tile,
  after: Tile,
) {
  require search.outputs.lists_block(number, neighbor.slabs, bits, rows, size)

  spec key = search.outputs.table.keys[number]

  require neighbor.is_in_tile(search.cluster.corner),
    search.is_step_to(family, neighbor, cell_at(key, 0))
  require search.is_right(family, before)
  require every pair: Pair {
    is_taken = if neighbor.fits {
      is_at(bits, rows, size, neighbor.clip.origin, pair)
    } else {
      is_clipped(bits, rows, size, neighbor.clip, pair)
    }

    after.has(pair) == (before.has(pair) or is_taken)
  }

  claim search.is_right(family, after)
  claim every row in 0..search.outputs.by_row.size {
    if search.is_wanted(family, neighbor, row) or search.has_output(family, before, row) {
      search.has_output(family, after, row)
    }
  }

  prove every at in 0..size {
    position = neighbor.clip.origin + bit_position(item(bits, at))
    if neighbor.fits or neighbor.clip.has(item(bits, at)) {
      search.tile_place(family, item(rows, at)) == position
        and u32.wrap(position) == position
        and after.has(Pair { left: position, right: item(rows, at) })
    }
  } by {
    placed_cell(search, family, neighbor, key, item(bits, at), item(rows, at))
  }

  prove every row, cell in search.outputs.by_row {
    if search.is_wanted(family, neighbor, row) { search.has_output(family, after, row) }
  } by {
    wanted_cell(search, family, neighbor, row)
    prove any at in 0..size { item(rows, at) == row and item(bits, at) == bit_in(cell) }
  }
}

// An input's position and a member's shift add up to the place of just the output that it feeds.
proof fn hit(search: Search, family: Int, tile: Tile, run: Run, k: Int, position: Int, pair: Pair) {
  require search.has_outputs(family, tile, search.cluster.neighbors.size), tile.is_filled()
  require search.cluster.runs.has(run),
    run.has(k),
    search.input_at(family, run.phase, pair.left) == position

  spec at = position + run.shift + k - run.first
  claim search.joins(k, pair) == (pair.right != vacant and tile.rows.get(at) == pair.right)

  aiming(search, family, run, k, pair.left)
  (local, shift) = (search.local(pair.left), search.cluster.members[k].shift)
  point = Point { x: local.x + shift.x, y: local.y + shift.y, z: local.z + shift.z }
  prove every row in 0..search.outputs.by_row.size {
    (search.tile_place(family, row) == at) == (search.point_of(family, row) == point)
  }

  if search.joins(k, pair) {
    prove any neighbor in search.cluster.neighbors { neighbor.wants(point) }
    prove tile.has(Pair { left: at, right: tile.row_at(at) })
    prove search.point_of(family, tile.row_at(at)) == point
  }
}

proof fn hits(search: Search, family: Int, tile: Tile, phases: [Columns], run: Run) {
  require search.has_outputs(family, tile, search.cluster.neighbors.size), tile.is_filled()
  require search.has_inputs(family, phases), search.cluster.runs.has(run)

  spec inputs = phases[run.phase]
  claim every k in run.first..run.first + run.size {
    every pair: Pair {
      is_hit(tile.rows, inputs.left, inputs.right, inputs.size, run.shift + k - run.first, pair)
        == (search.joins(k, pair) and search.is_in(family, pair.left))
    }
  } by {
    looked_up(search, family, phases, run)
    prove every at in 0..inputs.size {
      if item(inputs.right, at) == pair.left {
        search.joins(k, pair)
          == (pair.right != vacant
            and tile.rows.get(item(inputs.left, at) + run.shift + k - run.first) == pair.right)
      }
    } by {
      listed_input(search, family, phases, run.phase, at)
      hit(search, family, tile, run, k, item(inputs.left, at), pair)
    }
  }
}

proof fn no_outputs(search: Search, family: Int, tile: Tile, phases: [Columns]) {
  require search.has_outputs(family, tile, search.cluster.neighbors.size),
    tile.cells.size == 0,
    search.has_inputs(family, phases)
  claim every k in 0..search.cluster.members.size {
    every pair: Pair {
      not (search.joins(k, pair) and search.is_in(family, pair.left))
    }
  }

  runs = search.cluster.runs
  prove every run in runs {
    every k in run.first..run.first + run.size {
      every pair: Pair {
        not (search.joins(k, pair) and search.is_in(family, pair.left))
      }
    }
  } by {
    hits(search, family, tile, phases, run)
  }

  prove every n in 0..runs.size + 1 {
    every k in 0..run_start(runs, n) {
      any run in runs { run.has(k) }
    }
  }
}

spec fn is_padding_of(padded: Columns, phase: Columns) -> Bool {
  padded.size == phase.size
    and padded.right == phase.right
    and (padded.size == 0 or is_padded(padded))
    and every at in 0..phase.size { item(padded.left, at) == item(phase.left, at) }
}

// Whether the family's pairs were added to the lists of the first `count` members.
spec fn Search.has_paired(
  self,
  family: Int,
  before: [Columns],
  after: [Columns],
  count: Int,
) -> Bool {
  after.size == before.size and every k in 0..after.size {
    every pair: Pair {
      after[k].times(pair)
        == before[k].times(pair) + Int(k < count and @joins(k, pair) and @is_in(family, pair.left))
    }
  }
}

// Whether just the pairs of the first `count` families have been found, each once.
spec fn Search.has_families(self, progress: Progress, count: Int) -> Bool {
  every k in 0..progress.pairs.size {
    every pair: Pair {
      @times_found(progress, k, pair)
        == Int(@joins(k, pair) and any family in 0..count { @is_in(family, pair.left) })
    }
  }
}

// Each input is in some family.
proof fn searched(search: Search, progress: Progress) {
  require search.has_families(progress, search.families.keys.size), progress.lookups.is_empty()
  claim every k, pairs in progress.pairs {
    every pair: Pair { pairs.times(pair) == Int(search.joins(k, pair)) }
  }

  prove every row, cell in search.inputs.by_row {
    any family in 0..search.families.keys.size { search.is_in(family, row) }
  } by {
    blocks_stay_together(key_of(cell), bit_in(cell), search.stride)
    prove search.families.keys.has(key_of(cell.coarsened(search.stride)))
  }

  prove every k, pairs in progress.pairs {
    every pair: Pair { pairs.times(pair) == search.times_found(progress, k, pair) }
  }
}

// Whether the lists are the parts that count of the first `count` columns.
spec fn are_columns(lists: [List<u32>], columns: [Columns], count: Int) -> Bool {
  count <= columns.size and lists.size == 2 * count and every k in 0..count {
    pairs = columns[k]
    pairs.size <= min(pairs.left.size, pairs.right.size)
      and lists[2 * k] == pairs.left[..pairs.size]
      and lists[2 * k + 1] == pairs.right[..pairs.size]
  }
}

// Whether it has the lists of some members, in their order.
spec fn Found.has_members(
  self,
  inputs: Grid,
  outputs: Grid,
  offsets: [Offset],
  stride: Stride,
  members: [Member],
) -> Bool {
  @lists.size == 2 * members.size and every k, member in members {
    offsets.get(member.number) is some(offset)
      and are_lists_of(@lists[2 * k], @lists[2 * k + 1], inputs, outputs, offset, stride)
  }
}

proof fn listed(search: Search, columns: [Columns], found: Found, offsets: [Offset]) {
  require columns.size == search.cluster.members.size,
    are_columns(found.lists, columns, columns.size)
  require every member in search.cluster.members { member.is_for(offsets, search.stride) }
  require every k, pairs in columns {
    every pair: Pair { pairs.times(pair) == Int(search.joins(k, pair)) }
  }

  claim found.has_members(
    search.inputs, search.outputs, offsets, search.stride, search.cluster.members,
  )

  prove every k, member in search.cluster.members {
    are_lists_of(
      found.lists[2 * k],
      found.lists[2 * k + 1],
      search.inputs,
      search.outputs,
      offsets[member.number],
      search.stride,
    )
  } by {
    same_pairs(
      columns[k].left,
      columns[k].right,
      found.lists[2 * k],
      found.lists[2 * k + 1],
      columns[k].size,
    )
    prove every pair: Pair {
      times_listed(found.lists[2 * k], found.lists[2 * k + 1], found.lists[2 * k].size, pair)
        == Int(search.joins(k, pair))
    }
  }
}

spec fn Found.has_offset(
  self,
  inputs: Grid,
  outputs: Grid,
  offsets: [Offset],
  stride: Stride,
  k: Int,
) -> Bool {
  0 <= k < offsets.size
    and @lists.size == 2 * offsets.size
    and are_lists_of(@lists[2 * k], @lists[2 * k + 1], inputs, outputs, offsets[k], stride)
}

// Whether the offsets of the first `count` members have got their lists, and the rest kept theirs.
spec fn is_collected(
  before: [List<u32>],
  after: [List<u32>],
  lists: [List<u32>],
  members: [Member],
  count: Int,
) -> Bool {
  after.size == before.size and count <= members.size and every k in 0..after.size / 2 {
    if any j in 0..count { members[j].number == k } {
      any j in 0..count {
        members[j].number == k
          and lists.get(2 * j) == after[2 * k]
          and lists.get(2 * j + 1) == after[2 * k + 1]
      }
    } else {
      after[2 * k] == before[2 * k] and after[2 * k + 1] == before[2 * k + 1]
    }
  }
}
