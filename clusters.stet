// Sorts a window's offsets into those that one thread can search together.
//
// An output reads the input at `output * stride + offset`, so one offset only ever reads inputs
// that leave the same remainder as it does when divided by the stride. Those inputs make a *phase*.
// Such an input feeds the output that's a fixed *shift* away from its own coarse cell.

part proofs/clusters

import ./cells { Cell, Offset, Stride, feeds }
import ./flags { is_set }
import ./keys { block_side }
import ./table { Table }
import ./tiles { Clip, margin, max_run, position_of, tile_position, tile_side }

// Offsets whose shifts all fit in one tile.
pub data Cluster {
  neighbors: List<Neighbor>,
  phases: Table,  // Numbers the phases that the offsets read, by their phase_key.
  runs: List<Run>,
  members: List<Member>,  // In the order of the runs.
  corner: Offset,         // The shift that's no distance in the tile.
}

// A block of outputs that the inputs under a coarse block might feed.
pub data Neighbor {
  step: Offset,  // Where it is from the coarse block, counted in blocks.
  slabs: u64,    // The slabs that have cells that are wanted.
  fits: Bool,    // Whether the tile has room for all of it.
  clip: Clip,
}

// Offsets in one phase whose shifts are next to each other along z.
pub data Run {
  phase: u32,
  shift: Size,  // The first one's, as a distance in the tile.
  first: Size,  // Where they start in Cluster.members.
  size: Size,
}

pub spec fn Run.has(self, member: Int) -> Bool { @first <= member < @first + @size }

// An offset, with its phase_key and its number in the window.
pub data Member { phase: u64, shift: Offset, number: Int }

// Whether an input is in the member's phase, and the output is its shift away from the coarse cell.
pub spec fn Member.joins(self, input: Cell, output: Cell, stride: Stride) -> Bool {
  coarse = input.coarsened(stride)
  phase_of(input, stride) == @phase
    and output.scan == coarse.scan
    and output.x == coarse.x + @shift.x
    and output.y == coarse.y + @shift.y
    and output.z == coarse.z + @shift.z
}

pub spec fn Member.is_for(self, offsets: [Offset], stride: Stride) -> Bool {
  offsets.get(@number) is some(offset) and every input: Cell {
    every output: Cell {
      @joins(input, output, stride) == feeds(input, output, offset, stride)
    }
  }
}

// Makes at least `wanted` clusters, if there are enough offsets to share out.
pub fn clusters_of(offsets: [Offset], stride: Stride, wanted: Size) -> List<Cluster> {
  claim every cluster in result {
    cluster.is_sound(stride) and every member in cluster.members { member.is_for(offsets, stride) }
  }

  claim every number in 0..offsets.size {
    any cluster in result {
      any member in cluster.members { member.number == number }
    }
  }

  if offsets.is_empty() { return [] }
  members = List
    .filled_by(offsets.size, number => member_for(offsets, number, stride))
    .sorted_by(member => (member.phase, member.shift.x, member.shift.y, member.shift.z))

  (low, _) = bounds(members)
  tiles = members.group_by(member => tile_of(member.shift, low))

  prove every member in members { member.is_for(offsets, stride) and member.has_phase(stride) }

  var clusters = List<Cluster>()
  for _, group in tiles {
    invariant every cluster in clusters {
      cluster.is_sound(stride) and every member in cluster.members { members.has(member) }
    }

    invariant every key, done in tiles {
      _rest.has(key) or every member in done { is_clustered(member, clusters) }
    }

    prove every member in group { members.has(member) }
    add_clusters(edit clusters, shared_out(group, (group.size * wanted).ceil_div(members.size)))
  }

  prove every member in members { is_clustered(member, clusters) } by {
    prove tiles.get(tile_of(member.shift, low)) is some(group) and group.has(member)
  }

  clusters
}

fn tile_of(shift: Offset, low: Offset) -> (Int, Int, Int) {
  (
    (shift.x - low.x) / (margin + 1),
    (shift.y - low.y) / (margin + 1),
    (shift.z - low.z) / (margin + 1),
  )
}

fn add_clusters(edit clusters: List<Cluster>, shares: [List<Member>]) {
  claim (old clusters).is_prefix_of(clusters)
  claim every i in old clusters.size..clusters.size {
    clusters[i].is_laid_out() and shares.has(clusters[i].members)
  }

  claim every share in shares {
    every member in share { is_clustered(member, clusters) }
  }

  for share in shares {
    if not share.is_empty() { clusters.push(cluster_of(share)) }
  }
}

fn member_for(offsets: [Offset], number: Int, stride: Stride) -> Member {
  claim result.number == number and result.is_for(offsets, stride) and result.has_phase(stride)

  offset = offsets[number]
  cell = Cell { x: offset.x, y: offset.y, z: offset.z }
  coarse = cell.coarsened(stride)
  shift = Offset { x: -coarse.x, y: -coarse.y, z: -coarse.z }
  member = Member { phase: phase_key(cell, stride), shift, number }
  prove every input: Cell {
    every output: Cell {
      member.joins(input, output, stride) == feeds(input, output, offset, stride)
    }
  } by {
    phases_match(input, cell, output, stride)
  }

  member
}

// Makes shares of about the same size. It keeps each phase together if there are several, since a
// thread has to pick out the inputs for each of its own, and otherwise each line along z.
fn shared_out(members: [Member], count: Size) -> List<List<Member>> {
  claim every share in result {
    every member in share { members.has(member) }
  }

  claim every member in members {
    any share in result { share.has(member) }
  }

  phases = members.chunks_by(member => member.phase)
  units = if phases.size >= max(count, 2) {
    phases
  } else {
    members.chunks_by(member => (member.phase, member.shift.x, member.shift.y))
  }

  var shares = List.filled(count, List<Member>())
  largest_first = units.sorted_by(each => -each.size)

  prove every member in members {
    any unit in largest_first { unit.has(member) }
  }

  for done, unit in largest_first {
    invariant every i in 0..done {
      every member in largest_first[i] {
        any share in shares { share.has(member) }
      }
    }

    var least = 0
    for i, share in shares {
      if share.size <= shares[least].size { least = i }
    }

    shares[least].extend(unit)
  }

  shares
}

fn cluster_of(members: [Member]) -> Cluster {
  claim result.members == members and result.is_laid_out()

  (low, high) = bounds(members)

  // A block is quickest to put in a tile whole, so the tile starts as near to it as it can.
  corner = Offset {
    x: Int(0).clamp(high.x - margin, low.x),
    y: Int(0).clamp(high.y - margin, low.y),
    z: Int(0).clamp(high.z - margin, low.z),
  }

  (phases, runs) = runs_of(members, corner)
  Cluster { neighbors: neighbors_of(low, high, corner), phases, runs, members, corner }
}

// Numbers the members' phases too.
fn runs_of(members: [Member], corner: Offset) -> (Table, List<Run>) {
  claim are_runs(result.1, result.0.keys, members, corner, members.size)

  var phases = Table(), runs = List<Run>()
  for first, Member { phase, shift, .. } in members {
    next = Run {
      phase: phases.add(phase),
      shift: position_of(shift.x - corner.x, shift.y - corner.y, shift.z - corner.z),
      first,
      size: 1,
    }

    if edit runs.last() is some(run) and run.can_take(next) {
      run.size += 1
    } else {
      runs.push(next)
    }
  }

  (phases, runs)
}

// Lists the blocks that a block's cells reach by the shifts from `low` to `high`.
fn neighbors_of(low: Offset, high: Offset, corner: Offset) -> List<Neighbor> {
  proved require is_within_margin(low, corner) and is_within_margin(high, corner)
  proved require low.x <= high.x and low.y <= high.y and low.z <= high.z
  claim every neighbor in result { neighbor.is_in_tile(corner) }
  claim are_all_wanted(result, low, high)

  (xs, ys, zs) = (
    reaches(low.x, high.x, corner.x),
    reaches(low.y, high.y, corner.y),
    reaches(low.z, high.z, corner.z),
  )
  var neighbors = List<Neighbor>()
  for j, y in ys {
    for i, x in xs {
      invariant are_spanned(neighbors, xs, ys[..j], zs) and are_spanned(neighbors, xs[..i], [y], zs)

      for k, z in zs {
        invariant are_spanned(neighbors, xs, ys[..j], zs)
          and are_spanned(neighbors, xs[..i], [y], zs)
        invariant are_spanned(neighbors, [x], [y], zs[..k])

        neighbors.push(neighbor_at(x, y, z))
      }
    }
  }

  proof spanning(neighbors, xs, ys, zs, low, high)
  neighbors
}

fn neighbor_at(x: Reach, y: Reach, z: Reach) -> Neighbor {
  proved require x.is_in_block() and y.is_in_block() and z.is_in_block()
  claim result.spans(x, y, z)

  fits = [x.origin, y.origin, z.origin].all(origin => 0 <= origin <= margin)
  Neighbor {
    step: Offset { x: x.step, y: y.step, z: z.step },
    slabs: slabs_in(x, y),
    fits,
    clip: Clip {
      origin: i16(position_of(x.origin, y.origin, z.origin)),
      low_x: u8(x.low),
      high_x: u8(x.high),
      low_z: u8(z.low),
      high_z: u8(z.high),
    },
  }
}

fn slabs_in(x: Reach, y: Reach) -> u64 {
  proved require x.is_in_block() and y.is_in_block()
  claim every slab in 0..64 { is_set(result, slab) == has_slab(x, y, slab) }

  by_y = (u64.max_value() <<% (4 * y.low)) & (u64.max_value() >> (60 - 4 * y.high))
  by_x = u64((2 << (x.high >> 2)) - (1 << (x.low >> 2))) * 0x1111_1111_1111_1111
  by_x & by_y
}

// A Neighbor along just one axis. Its cells from `low` to `high` are wanted, and its first would be
// at `origin` in the tile.
data Reach { step: Int, low: Int, high: Int, origin: Int }

fn reaches(low: Int, high: Int, corner: Int) -> List<Reach> {
  proved require corner <= low <= high <= corner + margin
  claim every reach in result { reach.is_in_tile(corner) }
  claim every n in low..high + block_side {
    any reach in result { reach.wants(n) }
  }

  var found = List<Reach>()
  for step in low.floor_div(block_side)..high.ceil_div(block_side) + 1 {
    invariant every n in low..min(step * block_side, high + block_side) {
      any reach in found { reach.wants(n) }
    }

    start = step * block_side
    found.push(Reach {
      step,
      low: max(low - start, 0),
      high: min(high - start, 0) + block_side - 1,
      origin: start - corner,
    })
  }

  found
}

fn Run.can_take(self, next: Run) -> Bool {
  @size < max_run and next.phase == @phase and next.shift == @shift + @size
}

fn bounds(members: [Member]) -> (Offset, Offset) {
  claim members.size > 0
    and every member in members { is_between(member.shift, result.0, result.1) }

  var low = members[0].shift, high = low
  for Member { shift, .. } in members {
    low = Offset { x: min(low.x, shift.x), y: min(low.y, shift.y), z: min(low.z, shift.z) }
    high = Offset { x: max(high.x, shift.x), y: max(high.y, shift.y), z: max(high.z, shift.z) }
  }

  (low, high)
}

// Numbers the positions inside a coarse cell.
pub inline fn phase_key(cell: Cell, stride: Stride) -> u64 {
  claim result == phase_of(cell, stride)

  coarse = cell.coarsened(stride)
  inside_x = cell.x - coarse.x * stride.x
  inside_y = cell.y - coarse.y * stride.y
  inside_z = cell.z - coarse.z * stride.z
  u64((inside_x * stride.y + inside_y) * stride.z + inside_z)
}

pub spec fn phase_of(cell: Cell, stride: Stride) -> Int {
  opaque
  (cell.x.floor_mod(stride.x) * stride.y + cell.y.floor_mod(stride.y)) * stride.z
    + cell.z.floor_mod(stride.z)
}
