// Makes a grid from the surveys of its segments.
//
// Blocks are numbered in the order that they first come up, so the ones that a segment is the first
// to reach are together. It *owns* those, and its thread fills in their slabs and rows. A later
// segment that reaches one of them is a *guest*. In a sensor's frame, few cells are a guest's.

part of grid

import parallel
import ./vectors { lanes }

// One of a segment's blocks.
type Visit {
  segment: u32,
  number: u32,  // The block's number in the grid.
  occupied: u64,
  first_mask: u32,  // Where its masks are in the survey.
  reply_end: Size,  // For a guest, where its masks end in the owner's Replies.
}

// Which segments reach which blocks.
type Plan {
  table: Table,
  blocks: List<Block> = [],
  first_blocks: List<Int> = [0],   // For each segment, and then the end.
  visits: List<List<Visit>> = [],  // For each segment.
  guests: List<List<Visit>> = [],  // For each owner.
}

// What an owner finds as it fills in its slabs.
type Replies {
  masks: List<u64>,    // The cells that each guest is the first to have, a slab at a time.
  repeats: List<u16>,  // How many of its cells each guest isn't the first to have.
  size: Size,          // How many cells the owner's blocks have in all.
}

// A guest's cell.
type Stray { owner: u32, position: u32, row: u32, bit: u16 }

// There's a survey for each segment, in order.
fn merged(surveys: [Survey]) -> Grid {
  var plan = Plan(surveys)
  var slabs = List.filled(plan.first_slab(plan.blocks.size), Slab {})
  slab_bounds = plan.first_blocks.map(number => plan.first_slab(number))
  replies = parallel.map_parts(edit slabs, slab_bounds, (owner, edit part) => {
    plan.fill_slabs(surveys, owner, edit part)
  })

  var sizes = surveys.map(survey => Int(survey.segment.spots.size))
  for owner, reply in replies {
    for i, guest in plan.guests[owner] { sizes[guest.segment] -= reply.repeats[i] }
  }

  first_rows = running_totals(sizes)
  bounds = running_totals(replies.map(reply => Int(reply.size)))
  for edit block in plan.blocks { block.base = u32(bounds[block.owner]) }

  size = bounds[surveys.size]
  var rows = List.filled(size + lanes, u32(0))
  filled = parallel.map_parts(edit rows, bounds, (owner, edit part) => {
    plan.fill_rows(surveys[owner].segment, owner, first_rows[owner], slabs, replies, edit part)
  })

  var segments = List<Segment>(), bits = List<List<u16>>()
  for (segment, own_bits, strays) in take filled {
    segments.push(segment)
    bits.push(own_bits)
    for stray in strays {
      rows[bounds[stray.owner] + stray.position] = stray.row
      bits[stray.owner][stray.position] = stray.bit
    }
  }

  Grid { table: plan.table, blocks: plan.blocks, slabs, rows, bits, segments, first_rows, size }
}

// Starts with zero, and ends with the sum.
fn running_totals(sizes: [Int]) -> List<Int> {
  var totals: List<Int> = [0]
  for i, size in sizes { totals.push(totals[i] + size) }
  totals
}

fn Plan.new(surveys: [Survey]) -> Plan {
  var plan = Plan { table: Table(surveys.sum(survey => survey.occupied.size)) }
  var reply_sizes = List.filled(surveys.size, 0)
  for segment, survey in surveys {
    var visits = List<Visit>(), first_mask = 0
    visits.reserve_exact(survey.occupied.size)
    plan.guests.push([])
    for i, occupied in survey.occupied {
      if survey.segment.keys.get(i + 16) is some(later) { plan.table.prefetch(later) }
      number = plan.table.add(survey.segment.keys[i])
      if number == plan.blocks.size { plan.blocks.push(Block { owner: u32(segment) }) }
      edit block = plan.blocks[number]
      block.occupied |= occupied

      reply_end = reply_sizes[block.owner] + occupied.count_ones()
      visits.push(Visit {
        segment: u32(segment),
        number,
        occupied,
        first_mask: u32(first_mask),
        reply_end,
      })

      first_mask += occupied.count_ones()
      if block.owner != segment {
        plan.guests[block.owner].push(visits[i])
        reply_sizes[block.owner] = reply_end
      }
    }

    plan.visits.push(visits)
    plan.first_blocks.push(plan.blocks.size)
  }

  var slab_count = 0
  for edit block in plan.blocks {
    slab_count += block.occupied.count_ones()
    block.slab_end = u32(slab_count)
  }

  plan
}

// Returns how many slabs the blocks before this one have.
fn Plan.first_slab(self, number: Int) -> Int {
  before = @blocks.get(number - 1) else return 0
  before.slab_end
}

// Combines the masks of an owner and its guests. The slabs are just those of its own blocks.
simd fn Plan.fill_slabs(self, surveys: [Survey], owner: Int, edit slabs: [Slab]) -> Replies {
  start = @first_slab(@first_blocks[owner])
  slabs.fill(Slab {})
  for visit in @visits[owner] {
    block = @blocks[visit.number]
    if block.owner != owner { continue }
    visit.each_mask(surveys, (slab, mask) => { slabs[block.slab_number(slab) - start].mask = mask })
  }

  var masks = List<u64>(), repeats = List<u16>()
  for guest in @guests[owner] {
    var count = 0
    guest.each_mask(surveys, (slab, mask) => {
      edit known = slabs[@blocks[guest.number].slab_number(slab) - start].mask
      masks.push(mask & ~known)
      count += (mask & known).count_ones()
      known |= mask
    })

    repeats.push(u16(count))
  }

  var size = 0
  for edit slab in slabs {
    size += slab.mask.count_ones()
    slab.end = u32(size)
  }

  Replies { masks, repeats, size }
}

inline fn Visit.each_mask(self, surveys: [Survey], f: fn(Flag, u64)) {
  var left = @occupied
  for mask in surveys[@segment].masks[@first_mask..][..@occupied.count_ones()] {
    f(left.trailing_zeros(), mask)
    left &= left - 1
  }
}

// Gives each of a segment's new cells its row. The rows are just those of its own blocks. Returns
// the segment without its repeats, the bits that go with those rows, and the cells that don't.
simd fn Plan.fill_rows(
  self,
  segment: Segment,
  owner: Int,
  first_row: Int,
  slabs: [Slab],
  replies: [Replies],
  edit rows: [u32],
) -> (Segment, List<u16>, List<Stray>) {
  // Another core may have these in its cache. Fetching them in order is much quicker than waiting
  // for each where it's needed.
  rows.fill(0)
  for at in @first_slab(@first_blocks[owner])..@first_slab(@first_blocks[owner + 1]) by 4 {
    slabs.prefetch(at)
  }

  visits = @visits[owner]
  blocks = visits.map(visit => @blocks[visit.number])
  var spots = List<u32>(), count = 0
  spots.reserve_exact(segment.spots.size)
  var bits = List.filled(rows.size + lanes, u16(0)), strays = List<Stray>()
  var at = 0
  while at < segment.spots.size {
    // Whole runs of the segment's own cells go through a loop that does nothing else.
    placed = place_own(
      segment.spots[at..],
      blocks,
      u32(owner),
      slabs,
      first_row + count,
      edit rows,
      edit bits,
    )
    spots.extend(segment.spots[at..at + placed])
    (at, count) = (at + placed, count + placed)
    while segment.spots.get(at) is some(spot) and blocks[spot >> 12].owner != owner {
      (block, visit) = (blocks[spot >> 12], visits[spot >> 12])
      (slab, flag) = (Int((spot >> 6) & 63), Int(spot & 63))
      fresh = replies[block.owner].masks[visit.reply_end - count_from(visit.occupied, slab)]
      if has(fresh, flag) {
        position = u32(slabs[block.slab_number(slab)].position(flag))
        strays.push(Stray {
          owner: block.owner,
          position,
          row: u32(first_row + count),
          bit: u16(spot & 4095),
        })

        spots.push(spot)
        count += 1
      }

      at += 1
    }
  }

  (Segment { keys: segment.keys, spots }, bits, strays)
}

// Places cells up to the first that's in another segment's block, and returns how many it placed.
inline fn place_own(
  spots: [u32],
  blocks: [Block],
  owner: u32,
  slabs: [Slab],
  first_row: Size,
  edit rows: [u32],
  edit bits: [u16],
) -> Size {
  require bits.size >= rows.size, first_row + spots.size <= max_cells

  for i, spot in spots {
    block = blocks[spot >> 12]
    if block.owner != owner { return i }
    position = slabs[block.slab_number(Int((spot >> 6) & 63))].position(Int(spot & 63))
    rows[position] = u32(first_row + i)
    bits[position] = u16(spot & 4095)
  }

  spots.size
}
