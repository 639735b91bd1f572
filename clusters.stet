// Sorts a window's offsets into those that one thread can search together.
//
// An output reads the input at `output * stride + offset`, so one offset only ever reads inputs
// that leave the same remainder as it does when divided by the stride. Those inputs make a *phase*.
// Such an input feeds the output that's a fixed *shift* away from its own coarse cell.

import ./cells { Cell, Offset, Stride }
import ./keys { side }
import ./table { Table }
import ./tiles { Clip, margin, max_run, position_of }

// Offsets whose shifts all fit in one tile.
pub data Cluster {
  neighbors: List<Neighbor>,
  phases: Table,  // Numbers the phases that the offsets read, by their phase_key.
  runs: List<Run>,
  members: List<Member>,  // In the order of the runs.
}

// A block of outputs that the inputs under a coarse block might feed.
pub data Neighbor {
  step: Offset,  // Where it is from the coarse block, counted in blocks.
  slabs: u64,    // The slabs that have cells that are wanted.
  fits: Bool,    // Whether the tile has room for all of it.
  clip: Clip,
}

// Offsets in one phase whose shifts are next to each other along z.
pub data Run {
  phase: u32,
  shift: Size,  // The first one's, as a distance in the tile.
  first: Size,  // Where they start in Cluster.members.
  size: Size,
}

// An offset, with its phase_key and its number in the window.
pub data Member { phase: u64, shift: Offset, number: Int }

// Makes at least `wanted` clusters, if there are enough offsets to share out.
pub fn clusters_of(offsets: [Offset], stride: Stride, wanted: Size) -> List<Cluster> {
  if offsets.is_empty() { return [] }
  members = List
    .filled_by(offsets.size, number => member_for(offsets[number], number, stride))
    .sorted_by(member => (member.phase, member.shift.x, member.shift.y, member.shift.z))

  (low, _) = bounds(members)
  tiles = members.group_by(
    member => (
      (member.shift.x - low.x) / (margin + 1),
      (member.shift.y - low.y) / (margin + 1),
      (member.shift.z - low.z) / (margin + 1),
    )
  )

  var clusters = List<Cluster>()
  for _, group in tiles {
    for share in shared_out(group, (group.size * wanted).ceil_div(members.size)) {
      if not share.is_empty() { clusters.push(cluster_of(share)) }
    }
  }

  clusters
}

fn member_for(offset: Offset, number: Int, stride: Stride) -> Member {
  cell = Cell { x: offset.x, y: offset.y, z: offset.z }
  coarse = cell.coarsened(stride)
  shift = Offset { x: -coarse.x, y: -coarse.y, z: -coarse.z }
  Member { phase: phase_key(cell, stride), shift, number }
}

// Makes shares of about the same size. It keeps each phase together if there are several, since a
// thread has to pick out the inputs for each of its own, and otherwise each line along z.
fn shared_out(members: [Member], count: Size) -> List<List<Member>> {
  phases = members.chunks_by(member => member.phase)
  units = if phases.size >= max(count, 2) {
    phases
  } else {
    members.chunks_by(member => (member.phase, member.shift.x, member.shift.y))
  }

  var shares = List.filled(count, List<Member>())
  for unit in units.sorted_by(each => -each.size) {
    var least = 0
    for i, share in shares {
      if share.size <= shares[least].size { least = i }
    }

    shares[least].extend(unit)
  }

  shares
}

fn cluster_of(members: [Member]) -> Cluster {
  (low, high) = bounds(members)

  // A block is quickest to put in a tile whole, so the tile starts as near to it as it can.
  corner = Offset {
    x: Int(0).clamp(high.x - margin, low.x),
    y: Int(0).clamp(high.y - margin, low.y),
    z: Int(0).clamp(high.z - margin, low.z),
  }

  var cluster = Cluster {
    neighbors: neighbors_of(low, high, corner),
    phases: Table(),
    runs: [],
    members,
  }

  for first, Member { phase, shift, .. } in members {
    next = Run {
      phase: cluster.phases.add(phase),
      shift: position_of(shift.x - corner.x, shift.y - corner.y, shift.z - corner.z),
      first,
      size: 1,
    }

    if edit cluster.runs.last() is some(run) and run.can_take(next) {
      run.size += 1
    } else {
      cluster.runs.push(next)
    }
  }

  cluster
}

// Lists the blocks that a block's cells reach by the shifts from `low` to `high`.
fn neighbors_of(low: Offset, high: Offset, corner: Offset) -> List<Neighbor> {
  var neighbors = List<Neighbor>()
  for y in reaches(low.y, high.y, corner.y) {
    for x in reaches(low.x, high.x, corner.x) {
      for z in reaches(low.z, high.z, corner.z) {
        by_y = (u64.max_value() <<% (4 * y.low)) & (u64.max_value() >> (60 - 4 * y.high))
        by_x = u64((2 << (x.high >> 2)) - (1 << (x.low >> 2))) * 0x1111_1111_1111_1111
        fits = [x.origin, y.origin, z.origin].all(origin => 0 <= origin <= margin)
        neighbors.push(Neighbor {
          step: Offset { x: x.step, y: y.step, z: z.step },
          slabs: by_x & by_y,
          fits,
          clip: Clip {
            origin: i16(position_of(x.origin, y.origin, z.origin)),
            low_x: u8(x.low),
            high_x: u8(x.high),
            low_z: u8(z.low),
            high_z: u8(z.high),
          },
        })
      }
    }
  }

  neighbors
}

// A Neighbor along just one axis. Its cells from `low` to `high` are wanted, and its first would be
// at `origin` in the tile.
data Reach { step: Int, low: Int, high: Int, origin: Int }

fn reaches(low: Int, high: Int, corner: Int) -> List<Reach> {
  var found = List<Reach>()
  for step in low.floor_div(side)..=high.ceil_div(side) {
    start = step * side
    found.push(Reach {
      step,
      low: max(low - start, 0),
      high: min(high - start, 0) + side - 1,
      origin: start - corner,
    })
  }

  found
}

fn Run.can_take(self, next: Run) -> Bool {
  @size < max_run and next.phase == @phase and next.shift == @shift + @size
}

fn bounds(members: [Member]) -> (Offset, Offset) {
  var low = members[0].shift, high = low
  for Member { shift, .. } in members {
    low = Offset { x: min(low.x, shift.x), y: min(low.y, shift.y), z: min(low.z, shift.z) }
    high = Offset { x: max(high.x, shift.x), y: max(high.y, shift.y), z: max(high.z, shift.z) }
  }

  (low, high)
}

// Numbers the positions inside a coarse cell.
pub inline fn phase_key(cell: Cell, stride: Stride) -> u64 {
  coarse = cell.coarsened(stride)
  inside_x = cell.x - coarse.x * stride.x
  inside_y = cell.y - coarse.y * stride.y
  inside_z = cell.z - coarse.z * stride.z
  u64((inside_x * stride.y + inside_y) * stride.z + inside_z)
}
