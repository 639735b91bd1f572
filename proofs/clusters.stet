// What a search can rely on in a cluster, and why a phase and a shift stand for an offset.

part of clusters

pub spec fn Cluster.is_sound(self, stride: Stride) -> Bool {
  @is_laid_out() and (stride != Stride(1) or every phase in @phases.keys { phase == 0 })
}

pub spec fn Cluster.is_laid_out(self) -> Bool {
  are_runs(@runs, @phases.keys, @members, @corner, @members.size)
    and (every neighbor in @neighbors { neighbor.is_in_tile(@corner) })
    and every member in @members {
      is_within_margin(member.shift, @corner)
        and are_all_wanted(@neighbors, member.shift, member.shift)
    }
}

spec fn Member.has_phase(self, stride: Stride) -> Bool { stride != Stride(1) or @phase == 0 }

spec fn is_clustered(member: Member, clusters: [Cluster]) -> Bool {
  any cluster in clusters { cluster.members.has(member) }
}

pub spec fn is_within_margin(shift: Offset, corner: Offset) -> Bool {
  0 <= shift.x - corner.x <= margin
    and 0 <= shift.y - corner.y <= margin
    and 0 <= shift.z - corner.z <= margin
}

spec fn is_between(shift: Offset, low: Offset, high: Offset) -> Bool {
  low.x <= shift.x <= high.x and low.y <= shift.y <= high.y and low.z <= shift.z <= high.z
}

// Whether the runs have the first `count` members, one after another.
pub spec fn are_runs(
  runs: [Run],
  phases: [u64],
  members: [Member],
  corner: Offset,
  count: Int,
) -> Bool {
  count == run_start(runs, runs.size)
    and count <= members.size
    and (every phase in phases {
      any member in members { member.phase == phase }
    })
    and every i, run in runs {
      run.first == run_start(runs, i)
        and run.first + run.size <= count
        and run.phase < phases.size
        and every k in run.first..run.first + run.size {
          shift = members[k].shift
          members[k].phase == phases[run.phase]
            and run.shift + k - run.first
              == tile_position(shift.x - corner.x, shift.y - corner.y, shift.z - corner.z)
        }
    }
}

// How many members the runs before this one have.
pub spec fn run_start(runs: [Run], number: Int) -> Int {
  before = runs.get(number - 1) else return 0
  before.first + before.size
}

// A cell, counted from the lowest corner of a coarse block.
pub spec data Point { x: Int, y: Int, z: Int }

pub spec fn Neighbor.wants(self, point: Point) -> Bool {
  @step.x == point.x >> 4
    and @step.y == point.y >> 4
    and @step.z == point.z >> 4
    and is_set(@slabs, (point.y & 15) * 4 + (point.x & 15) / 4)
    and @clip.low_x <= point.x & 15 <= @clip.high_x
    and @clip.low_z <= point.z & 15 <= @clip.high_z
}

// Whether the neighbors want each cell that a block's cells reach by a shift from `low` to `high`.
pub spec fn are_all_wanted(neighbors: [Neighbor], low: Offset, high: Offset) -> Bool {
  every point: Point {
    if low.x <= point.x < high.x + block_side
        and low.y <= point.y < high.y + block_side
        and low.z <= point.z < high.z + block_side {
      any neighbor in neighbors { neighbor.wants(point) }
    }
  }
}

// Whether its origin is right, and all that's taken of it is inside the tile.
pub spec fn Neighbor.is_in_tile(self, corner: Offset) -> Bool {
  (x, y, z) = (
    @step.x * block_side - corner.x,
    @step.y * block_side - corner.y,
    @step.z * block_side - corner.z,
  )
  @clip.origin == tile_position(x, y, z)
    and (not @fits or (0 <= x <= margin and 0 <= y <= margin and 0 <= z <= margin))
    and 0 <= x + @clip.low_x
    and x + @clip.high_x < tile_side
    and 0 <= z + @clip.low_z
    and z + @clip.high_z < tile_side
    and every slab in 0..64 { not is_set(@slabs, slab) or 0 <= y + (slab >> 2) < tile_side }
}

spec fn Reach.is_in_block(self) -> Bool { 0 <= @low <= @high < block_side }

spec fn Reach.is_in_tile(self, corner: Int) -> Bool {
  @is_in_block()
    and @origin == @step * block_side - corner
    and 0 <= @origin + @low
    and @origin + @high < tile_side
}

spec fn Reach.wants(self, n: Int) -> Bool { @step == n >> 4 and @low <= n & 15 <= @high }

spec fn has_slab(x: Reach, y: Reach, slab: Int) -> Bool {
  y.low <= slab >> 2 <= y.high and x.low >> 2 <= slab & 3 <= x.high >> 2
}

spec fn Neighbor.spans(self, x: Reach, y: Reach, z: Reach) -> Bool {
  @step.x == x.step
    and @step.y == y.step
    and @step.z == z.step
    and @fits == (0 <= x.origin <= margin and 0 <= y.origin <= margin and 0 <= z.origin <= margin)
    and @clip.origin == tile_position(x.origin, y.origin, z.origin)
    and @clip.low_x == x.low
    and @clip.high_x == x.high
    and @clip.low_z == z.low
    and @clip.high_z == z.high
    and every slab in 0..64 { is_set(@slabs, slab) == has_slab(x, y, slab) }
}

spec fn are_spanned(neighbors: [Neighbor], xs: [Reach], ys: [Reach], zs: [Reach]) -> Bool {
  every x in xs {
    every y in ys {
      every z in zs {
        any neighbor in neighbors { neighbor.spans(x, y, z) }
      }
    }
  }
}

proof fn spanning(
  neighbors: [Neighbor],
  xs: [Reach],
  ys: [Reach],
  zs: [Reach],
  low: Offset,
  high: Offset,
) {
  require are_spanned(neighbors, xs, ys, zs)
  require every n in low.x..high.x + block_side {
    any reach in xs { reach.wants(n) }
  }

  require every n in low.y..high.y + block_side {
    any reach in ys { reach.wants(n) }
  }

  require every n in low.z..high.z + block_side {
    any reach in zs { reach.wants(n) }
  }

  claim are_all_wanted(neighbors, low, high)

  prove every point: Point {
    if low.x <= point.x < high.x + block_side
        and low.y <= point.y < high.y + block_side
        and low.z <= point.z < high.z + block_side {
      any neighbor in neighbors { neighbor.wants(point) }
    }
  }
}

// An input is `offset` away from the corner of an output's block of fine cells exactly when the two
// are in one phase, and the output is the input's coarse cell less the offset's.
proof fn phases_match(input: Cell, offset: Cell, output: Cell, stride: Stride) {
  spec (a, b) = (input.coarsened(stride), offset.coarsened(stride))
  claim (phase_of(input, stride) == phase_of(offset, stride)
      and output.x == a.x - b.x
      and output.y == a.y - b.y
      and output.z == a.z - b.z)
    == (input.x == output.x * stride.x + offset.x
      and input.y == output.y * stride.y + offset.y
      and input.z == output.z * stride.z + offset.z)

  (a_x, a_y, a_z) =
    (input.x.floor_mod(stride.x), input.y.floor_mod(stride.y), input.z.floor_mod(stride.z))
  (b_x, b_y, b_z) =
    (offset.x.floor_mod(stride.x), offset.y.floor_mod(stride.y), offset.z.floor_mod(stride.z))
  digits_match(a_x * stride.y + a_y, a_z, b_x * stride.y + b_y, b_z, stride.z)
  digits_match(a_x, a_y, b_x, b_y, stride.y)
  prove (phase_of(input, stride) == phase_of(offset, stride))
    == (a_x == b_x and a_y == b_y and a_z == b_z)
  axis_matches(input.x, offset.x, output.x, stride.x)
}

proof fn axis_matches(input: Int, offset: Int, output: Int, length: Int) {
  require length > 0
  claim (input == output * length + offset)
    == (input.floor_mod(length) == offset.floor_mod(length)
      and output == input.floor_div(length) - offset.floor_div(length))
}

proof fn digits_match(a: Int, a_low: Int, b: Int, b_low: Int, base: Int) {
  require 0 <= a_low < base, 0 <= b_low < base
  claim (a * base + a_low == b * base + b_low) == (a == b and a_low == b_low)
}
