// Why merging gives each cell a row of its own, in the order that the cells first come up.

part of grid

spec fn survey_lists(surveys: [Survey]) -> [[Cell]] {
  surveys.map(survey => survey.segment.cells())
}

spec fn merged_cells(surveys: [Survey]) -> [Cell] {
  without_repeats(joined(survey_lists(surveys), surveys.size))
}

proof fn cut_up(cells: [Cell], size: Int, surveys: [Survey]) {
  require size > 0, surveys.size == cells.size.ceil_div(size)
  require every j, survey in surveys {
    survey.segment.cells() == without_repeats(cells[j * size..min(j * size + size, cells.size)])
  }

  claim merged_cells(surveys) == without_repeats(cells)

  parts = range_list(0, surveys.size)
    .map(j => cells[min(j * size, cells.size)..min(j * size + size, cells.size)])
  prove every j in 0..surveys.size + 1 { joined(parts, j) == cells[..min(j * size, cells.size)] }
  repeats_of_parts(parts, survey_lists(surveys), surveys.size)
}

proof fn coarsened_apart(segments: [Segment], stride: Stride, surveys: [Survey]) {
  require surveys.size == segments.size
  require every j, segment in segments {
    surveys[j].segment.cells()
      == without_repeats(segment.cells().map(cell => cell.coarsened(stride)))
  }

  claim merged_cells(surveys) == without_repeats(
    joined(cell_lists(segments), segments.size).map(cell => cell.coarsened(stride))
  )

  parts = segments.map(segment => segment.cells().map(cell => cell.coarsened(stride)))
  prove every j in 0..segments.size + 1 {
    joined(parts, j) == joined(cell_lists(segments), j).map(cell => cell.coarsened(stride))
  }

  repeats_of_parts(parts, survey_lists(surveys), surveys.size)
}

// What the slabs mean.

spec fn Plan.has_slabs(self, surveys: [Survey], slabs: [Slab], replies: [Replies]) -> Bool {
  replies.size == surveys.size and @guests.size == surveys.size and every owner, reply in replies {
    (low, high) = (@slab_bound(owner), @slab_bound(owner + 1))
    0 <= low <= high <= slabs.size
      and @has_part(surveys, owner, slabs[low..high])
      and @has_replies(surveys, owner, reply.masks, @guests[owner].size)
  }
}

proof fn combined_has(
  surveys: [Survey],
  visits: [Visit],
  count: Int,
  number: Int,
  slab: Int,
  flag: Int,
) {
  require 0 <= count <= visits.size, 0 <= flag < 64
  decreases count
  claim is_set(combined(surveys, visits, count, number, slab), flag) == any i in 0..count {
    visits[i].number == number and is_set(visits[i].mask(surveys, slab), flag)
  }

  if count > 0 {
    combined_has(surveys, visits, count - 1, number, slab, flag)
    masks_combine(
      combined(surveys, visits, count - 1, number, slab),
      visits[count - 1].mask(surveys, slab),
    )
  }
}

// A segment has a cell of a block exactly when its visit to that block does.
proof fn visits_have(plan: Plan, surveys: [Survey], segment: Int, number: Int, bit: Int) {
  require plan.is_for(surveys),
    0 <= segment < surveys.size,
    0 <= number < plan.blocks.size,
    0 <= bit < 4096

  spec is_there = surveys[segment].segment.cells().has(cell_at(plan.table.keys[number], bit))
  claim every visit in plan.visits[segment] {
    if visit.number == number { is_set(visit.mask(surveys, bit >> 6), bit & 63) == is_there }
  }

  claim if is_there {
    any visit in plan.visits[segment] { visit.number == number }
  }

  survey = surveys[segment]
  prove every i, visit in plan.visits[segment] {
    if visit.number == number { is_set(visit.mask(surveys, bit >> 6), bit & 63) == is_there }
  } by {
    masks_have_cells(survey, i, bit >> 6, bit & 63)
  }

  if survey.segment.cells().find(cell_at(plan.table.keys[number], bit)) is some(at) {
    spot_names(plan, surveys, segment, survey.segment.spots[at])
  }
}

proof fn spot_names(plan: Plan, surveys: [Survey], segment: Int, spot: Spot) {
  require plan.is_for(surveys),
    0 <= segment < surveys.size,
    surveys[segment].segment.spots.has(spot)

  spec number = plan.visit(segment, spot).number
  spec cell = spot_cell(surveys[segment].segment.keys, spot)
  claim spot >> 12 < plan.visits[segment].size and number < plan.blocks.size
  claim cell == cell_at(plan.table.keys[number], spot & 4095)
  claim surveys[segment].segment.cells().has(cell) and key_of(cell) == plan.table.keys[number]
}

// The arrivals from the segments before `limit` have just those segments' cells.
proof fn arrivals_have(
  plan: Plan,
  surveys: [Survey],
  number: Int,
  bit: Int,
  count: Int,
  limit: Int,
) {
  require plan.is_for(surveys),
    0 <= number < plan.blocks.size,
    0 <= bit < 4096,
    0 <= limit <= surveys.size

  spec block = plan.blocks[number]
  spec arrivals = plan.arrivals(block.owner)
  spec is_known = joined(survey_lists(surveys), limit).has(cell_at(plan.table.keys[number], bit))

  require 0 <= count <= arrivals.size
  require every i, visit in arrivals {
    visit.number != number or (i < count) == (visit.segment < limit)
  }

  claim is_set(combined(surveys, arrivals, count, number, bit >> 6), bit & 63) == is_known
  claim if is_known { is_set(block.occupied, bit >> 6) }

  cell = cell_at(plan.table.keys[number], bit)
  combined_has(surveys, arrivals, count, number, bit >> 6, bit & 63)
  joined_has(survey_lists(surveys), limit, cell)
  prove every visit in arrivals {
    visit.segment < surveys.size and plan.visits[visit.segment].has(visit)
  }

  prove every i in 0..count {
    if arrivals[i].number == number and is_set(arrivals[i].mask(surveys, bit >> 6), bit & 63) {
      is_known
    }
  } by {
    visits_have(plan, surveys, arrivals[i].segment, number, bit)
  }

  prove every j in 0..limit {
    if survey_lists(surveys)[j].has(cell) {
      is_set(block.occupied, bit >> 6)
        and is_set(combined(surveys, arrivals, count, number, bit >> 6), bit & 63)
    }
  } by {
    visits_have(plan, surveys, j, number, bit)
    prove every visit in plan.visits[j] { visit.number != number or arrivals.has(visit) }
  }
}

// A grid whose rows haven't been filled in yet. Each owner's rows lie between two of the bounds.
spec data Layout {
  keys: List<u64>,
  blocks: List<Block>,
  slabs: List<Slab>,
  bounds: List<Int>,
  cells: List<Cell>,
}

spec fn Layout.bound(self, owner: Int) -> Int { @bounds.get(owner) else 0 }

spec fn Layout.has(self, number: Int, bit: Int) -> Bool {
  0 <= number < @blocks.size and 0 <= bit < 4096 and @blocks[number].has_bit(@slabs, bit)
}

spec fn Layout.owner(self, number: Int) -> Int { @blocks.get(number)?.owner else 0 }

spec fn Layout.place(self, number: Int, bit: Int) -> Int {
  block = @blocks.get(number) else return 0
  block.place(@slabs, bit)
}

spec fn Layout.cell(self, number: Int, bit: Int) -> Cell { cell_at(@keys.get(number) else 0, bit) }

// Whether it has the cells, and each has a place of its own among its owner's rows.
spec fn Layout.is_sound(self) -> Bool {
  has_cells(@keys, @blocks, @slabs, @cells)
    and (every j in 0..@bounds.size {
      every i in 0..j { 0 <= @bounds[i] <= @bounds[j] }
    })
    and every number in 0..@blocks.size {
      every bit in 0..4096 { not @has(number, bit) or @has_own_place(number, bit) }
    }
}

spec fn Layout.has_own_place(self, number: Int, bit: Int) -> Bool {
  owner = @owner(number)
  owner + 1 < @bounds.size
    and 0 <= @place(number, bit) < @bound(owner + 1) - @bound(owner)
    and every other in 0..@blocks.size {
      every other_bit in 0..4096 {
        if @has(other, other_bit)
            and @owner(other) == owner
            and @place(other, other_bit) == @place(number, bit) {
          other == number and other_bit == bit
        }
      }
    }
}

proof fn ends_rise(slabs: [Slab], from: Int, to: Int, low: Int, high: Int) {
  require are_in_turn(slabs, from, to), from <= low < high < to
  decreases high - low
  claim slabs[low].end <= slabs[high].end - ones(slabs[high].mask)

  if low < high - 1 { ends_rise(slabs, from, to, low, high - 1) }
}

proof fn owners_slabs(
  plan: Plan,
  surveys: [Survey],
  slabs: [Slab],
  replies: [Replies],
  number: Int,
) {
  require plan.is_for(surveys),
    plan.has_slabs(surveys, slabs, replies),
    0 <= number < plan.blocks.size

  spec block = plan.blocks[number]
  spec (low, high) = (plan.slab_bound(block.owner), plan.slab_bound(block.owner + 1))
  claim block.owner < surveys.size and low <= block.first_slab() and block.slab_end <= high
  claim are_in_turn(slabs, low, high)
  claim every at in low..high {
    ones(slabs[at].mask) <= slabs[at].end <= plan.owned_count(block.owner, slabs)
  }
}

proof fn block_has(
  plan: Plan,
  surveys: [Survey],
  slabs: [Slab],
  replies: [Replies],
  number: Int,
  bit: Int,
) {
  require plan.is_for(surveys),
    plan.has_slabs(surveys, slabs, replies),
    0 <= number < plan.blocks.size,
    0 <= bit < 4096
  claim plan.blocks[number].has_bit(slabs, bit)
    == merged_cells(surveys).has(cell_at(plan.table.keys[number], bit))

  block = plan.blocks[number]
  arrivals = plan.arrivals(block.owner)
  owners_slabs(plan, surveys, slabs, replies, number)
  arrivals_have(plan, surveys, number, bit, arrivals.size, surveys.size)
  prove if is_set(block.occupied, bit >> 6) {
    block.slab(slabs, bit >> 6).mask == combined(surveys, arrivals, arrivals.size, number, bit >> 6)
  }
}

proof fn places_differ(
  plan: Plan,
  surveys: [Survey],
  slabs: [Slab],
  replies: [Replies],
  a: Int,
  a_bit: Int,
  b: Int,
  b_bit: Int,
) {
  require plan.is_for(surveys), plan.has_slabs(surveys, slabs, replies)
  require 0 <= a < plan.blocks.size,
    0 <= b < plan.blocks.size,
    plan.blocks[a].owner == plan.blocks[b].owner
  require plan.blocks[a].has_bit(slabs, a_bit),
    plan.blocks[b].has_bit(slabs, b_bit),
    a != b or a_bit != b_bit
  claim plan.blocks[a].place(slabs, a_bit) != plan.blocks[b].place(slabs, b_bit)

  owners_slabs(plan, surveys, slabs, replies, a)
  (low, high) = (plan.slab_bound(plan.blocks[a].owner), plan.slab_bound(plan.blocks[a].owner + 1))
  i = plan.blocks[a].first_slab() + rank(plan.blocks[a].occupied, a_bit >> 6)
  j = plan.blocks[b].first_slab() + rank(plan.blocks[b].occupied, b_bit >> 6)
  if i < j { ends_rise(slabs, low, high, i, j) }
  if j < i { ends_rise(slabs, low, high, j, i) }
}

spec fn Layout.is_of(self, plan: Plan, surveys: [Survey], replies: [Replies]) -> Bool {
  plan.is_for(surveys)
    and plan.has_slabs(surveys, @slabs, replies)
    and @keys == plan.table.keys
    and @blocks == plan.blocks
    and @cells == merged_cells(surveys)
    and @bounds.size == surveys.size + 1
    and @bounds[0] == 0
    and every owner in 0..surveys.size {
      @bounds[owner + 1] == @bounds[owner] + plan.owned_count(owner, @slabs)
    }
}

proof fn laid_out(plan: Plan, surveys: [Survey], replies: [Replies], layout: Layout) {
  require layout.is_of(plan, surveys, replies)
  claim layout.is_sound()
  claim every owner, survey in surveys {
    plan.keeps_apart(owner, survey.segment.spots, layout.slabs)
  }

  cells_are_there(plan, surveys, layout.slabs, replies)

  prove every number in 0..layout.blocks.size {
    every bit in 0..4096 {
      if layout.has(number, bit) { layout.has_own_place(number, bit) }
    }
  } by {
    own_place(plan, surveys, replies, layout, number, bit)
  }

  prove every owner, survey in surveys {
    plan.keeps_apart(owner, survey.segment.spots, layout.slabs)
  } by {
    spots_are_apart(plan, surveys, layout.slabs, replies, owner)
  }
}

proof fn cells_are_there(plan: Plan, surveys: [Survey], slabs: [Slab], replies: [Replies]) {
  require plan.is_for(surveys), plan.has_slabs(surveys, slabs, replies)
  claim has_cells(plan.table.keys, plan.blocks, slabs, merged_cells(surveys))

  prove every j, survey in surveys {
    every spot in survey.segment.spots {
      plan.table.keys.has(key_of(spot_cell(survey.segment.keys, spot)))
    }
  } by {
    spot_names(plan, surveys, j, spot)
  }

  prove every cell in merged_cells(surveys) {
    cell.is_in_range() and plan.table.keys.has(key_of(cell))
  } by {
    joined_has(survey_lists(surveys), surveys.size, cell)
  }

  prove every number, block in plan.blocks {
    are_in_turn(slabs, block.first_slab(), block.slab_end)
  } by {
    owners_slabs(plan, surveys, slabs, replies, number)
  }

  prove every number, block in plan.blocks {
    every bit in 0..4096 {
      block.has_bit(slabs, bit) == merged_cells(surveys).has(cell_at(plan.table.keys[number], bit))
    }
  } by {
    block_has(plan, surveys, slabs, replies, number, bit)
  }
}

proof fn own_place(
  plan: Plan,
  surveys: [Survey],
  replies: [Replies],
  layout: Layout,
  number: Int,
  bit: Int,
) {
  require layout.is_of(plan, surveys, replies), layout.has(number, bit)
  claim layout.has_own_place(number, bit)

  owners_slabs(plan, surveys, layout.slabs, replies, number)
  prove every other in 0..layout.blocks.size {
    every other_bit in 0..4096 {
      if layout.has(other, other_bit)
          and layout.owner(other) == layout.owner(number)
          and (other != number or other_bit != bit) {
        layout.place(other, other_bit) != layout.place(number, bit)
      }
    }
  } by {
    places_differ(plan, surveys, layout.slabs, replies, other, other_bit, number, bit)
  }
}

// What one segment's thread does.

spec fn Plan.visit(self, owner: Int, spot: Spot) -> Visit {
  nobody = Visit { segment: 0, number: 0, occupied: 0, first_mask: 0, reply_end: 0 }
  visits = @visits.get(owner) else return nobody
  visits.get(spot >> 12) else nobody
}

spec fn Plan.block(self, owner: Int, spot: Spot) -> Block {
  @blocks.get(@visit(owner, spot).number) else Block { owner: 0 }
}

spec fn Plan.place(self, owner: Int, slabs: [Slab], spot: Spot) -> Int {
  @block(owner, spot).place(slabs, spot & 4095)
}

spec fn Plan.is_new(self, owner: Int, replies: [Replies], spot: Spot) -> Bool {
  host = @block(owner, spot).owner
  host == owner
    or (replies.get(host) is some(reply)
      and is_set(reply.masks.get(@visit(owner, spot).reply_at((spot >> 6) & 63)) else 0, spot & 63))
}

spec fn Plan.new_spots(self, owner: Int, replies: [Replies], spots: [Spot]) -> [Spot] {
  spots.filter(spot => @is_new(owner, replies, spot))
}

// Whether each of a segment's own cells has a different place.
spec fn Plan.keeps_apart(self, owner: Int, spots: [Spot], slabs: [Slab]) -> Bool {
  every j in 0..spots.size {
    every i in 0..j {
      if @block(owner, spots[i]).owner == owner and @block(owner, spots[j]).owner == owner {
        @place(owner, slabs, spots[i]) != @place(owner, slabs, spots[j])
      }
    }
  }
}

proof fn spots_are_apart(
  plan: Plan,
  surveys: [Survey],
  slabs: [Slab],
  replies: [Replies],
  owner: Int,
) {
  require plan.is_for(surveys), plan.has_slabs(surveys, slabs, replies), 0 <= owner < surveys.size

  spec spots = surveys[owner].segment.spots
  claim plan.keeps_apart(owner, spots, slabs)

  prove every spot in spots { plan.block(owner, spot).has_bit(slabs, spot & 4095) } by {
    spot_names(plan, surveys, owner, spot)
    joined_has(survey_lists(surveys), surveys.size, spot_cell(surveys[owner].segment.keys, spot))
    block_has(plan, surveys, slabs, replies, plan.visit(owner, spot).number, spot & 4095)
  }

  prove every j in 0..spots.size {
    every i in 0..j {
      if plan.block(owner, spots[i]).owner == owner and plan.block(owner, spots[j]).owner == owner {
        plan.place(owner, slabs, spots[i]) != plan.place(owner, slabs, spots[j])
      }
    }
  } by {
    places_differ(
      plan,
      surveys,
      slabs,
      replies,
      plan.visit(owner, spots[i]).number,
      spots[i] & 4095,
      plan.visit(owner, spots[j]).number,
      spots[j] & 4095,
    )
  }
}

spec fn Plan.is_stray_of(
  self,
  owner: Int,
  slabs: [Slab],
  stray: Stray,
  spot: Spot,
  row: Int,
) -> Bool {
  stray.owner == @block(owner, spot).owner
    and stray.position == @place(owner, slabs, spot)
    and stray.row == row
    and stray.bit == spot & 4095
}

// Whether each of these cells is in the owner's rows or among its strays, which have no others.
spec fn Plan.has_placed(
  self,
  owner: Int,
  first_row: Int,
  slabs: [Slab],
  spots: [Spot],
  rows: [u32],
  bits: [u16],
  strays: [Stray],
) -> Bool {
  (every stray in strays {
    spots.get(stray.row - first_row) is some(spot)
      and @is_stray_of(owner, slabs, stray, spot, stray.row)
  })
    and every i, spot in spots {
      if @block(owner, spot).owner == owner {
        rows.get(@place(owner, slabs, spot)) == first_row + i
          and bits.get(@place(owner, slabs, spot)) == spot & 4095
      } else {
        any stray in strays { stray.row == first_row + i }
      }
    }
}

spec fn Plan.has_rows(
  self,
  segment: Segment,
  owner: Int,
  first_row: Int,
  slabs: [Slab],
  replies: [Replies],
  rows: [u32],
  filled: Filled,
) -> Bool {
  filled.segment.keys == segment.keys
    and filled.segment.spots == @new_spots(owner, replies, segment.spots)
    and @has_placed(owner, first_row, slabs, filled.segment.spots, rows, filled.bits, filled.strays)
}

spec fn Placer.has_blocks(self) -> Bool {
  @plan.visits.get(@owner) == @visits
    and @blocks.size == @visits.size
    and every number, visit in @visits { @plan.blocks.get(visit.number) == @blocks[number] }
}

// Whether the new cells among the segment's first `count` are kept and placed.
spec fn Placer.has_done(self, count: Int, rows: [u32], filled: Filled) -> Bool {
  kept = filled.segment.spots
  0 <= count <= @spots.size
    and kept == @plan.new_spots(@owner, @replies, @spots[..count])
    and @plan.has_placed(@owner, @first_row, @slabs, kept, rows, filled.bits, filled.strays)
}

spec fn Plan.has_all_rows(
  self,
  surveys: [Survey],
  first_rows: [Int],
  slabs: [Slab],
  replies: [Replies],
  bounds: [Int],
  rows: [u32],
  filled: [Filled],
) -> Bool {
  filled.size == surveys.size
    and bounds.size == surveys.size + 1
    and every owner, survey in surveys {
      0 <= bounds[owner] <= bounds[owner + 1] <= rows.size
        and @has_rows(
          survey.segment,
          owner,
          first_rows.get(owner) else 0,
          slabs,
          replies,
          rows[bounds[owner]..bounds[owner + 1]],
          filled[owner],
        )
    }
}

spec fn place_in(blocks: [Block], slabs: [Slab], spot: Spot) -> Int {
  block = blocks.get(spot >> 12) else return 0
  block.place(slabs, spot & 4095)
}

// Whether these cells are the owner's, and were written to their places and no others.
spec fn is_placed(
  spots: [Spot],
  blocks: [Block],
  owner: Int,
  slabs: [Slab],
  first_row: Int,
  old_rows: [u32],
  old_bits: [u16],
  rows: [u32],
  bits: [u16],
) -> Bool {
  (every spot in spots { blocks.get(spot >> 12)?.owner == owner })
    and (every i, spot in spots {
      at = place_in(blocks, slabs, spot)
      (rows.get(at) == first_row + i and bits.get(at) == spot & 4095)
        or any later in i + 1..spots.size { place_in(blocks, slabs, spots[later]) == at }
    })
    and every at in 0..old_rows.size {
      (rows.get(at) == old_rows[at] and bits.get(at) == old_bits.get(at))
        or any spot in spots { place_in(blocks, slabs, spot) == at }
    }
}

proof fn own_run(
  plan: Plan,
  owner: Int,
  first_row: Int,
  slabs: [Slab],
  replies: [Replies],
  all: [Spot],
  at: Int,
  count: Int,
  blocks: [Block],
  strays: [Stray],
  old_rows: [u32],
  old_bits: [u16],
  rows: [u32],
  bits: [u16],
) {
  require 0 <= at, 0 <= count, at + count <= all.size, plan.keeps_apart(owner, all, slabs)

  spec earlier = plan.new_spots(owner, replies, all[..at])
  spec run = all[at..at + count]

  require every spot in run { blocks.get(spot >> 12) == plan.block(owner, spot) }
  require plan.has_placed(owner, first_row, slabs, earlier, old_rows, old_bits, strays)
  require is_placed(
    run,
    blocks,
    owner,
    slabs,
    first_row + earlier.size,
    old_rows,
    old_bits,
    rows,
    bits,
  )

  claim plan.new_spots(owner, replies, all[..at + count]) == earlier + run
  claim plan.has_placed(owner, first_row, slabs, earlier + run, rows, bits, strays)

  prove every spot in run {
    plan.is_new(owner, replies, spot)
      and place_in(blocks, slabs, spot) == plan.place(owner, slabs, spot)
  }
}

// How the segments' work fits together.

// A guest's cell is called new exactly when no earlier segment has it.
proof fn newness(
  plan: Plan,
  surveys: [Survey],
  slabs: [Slab],
  replies: [Replies],
  segment: Int,
  spot: Spot,
) {
  require plan.is_for(surveys), plan.has_slabs(surveys, slabs, replies), 0 <= segment < surveys.size
  require surveys[segment].segment.spots.has(spot)
  claim plan.is_new(segment, replies, spot) == not joined(survey_lists(surveys), segment)
    .has(spot_cell(surveys[segment].segment.keys, spot))

  spot_names(plan, surveys, segment, spot)
  (visit, owner, bit) = (plan.visit(segment, spot), plan.block(segment, spot).owner, spot & 4095)
  prove bit >> 6 == (spot >> 6) & 63 and bit & 63 == spot & 63
  if owner == segment {
    arrivals_have(plan, surveys, visit.number, bit, 0, segment)
  } else {
    prove owner < segment and plan.guests[owner].has(visit)
    i = plan.guests[owner].find(visit) else 0
    count = plan.visits[owner].size + i
    arrivals_have(plan, surveys, visit.number, bit, count, segment)
    visits_have(plan, surveys, segment, visit.number, bit)
    masks_combine(
      visit.mask(surveys, bit >> 6),
      combined(surveys, plan.arrivals(owner), count, visit.number, bit >> 6),
    )
  }
}

proof fn new_cells(plan: Plan, surveys: [Survey], slabs: [Slab], replies: [Replies], segment: Int) {
  require plan.is_for(surveys), plan.has_slabs(surveys, slabs, replies), 0 <= segment < surveys.size

  spec own = surveys[segment].segment
  spec known = joined(survey_lists(surveys), segment)
  claim without_repeats(joined(survey_lists(surveys), segment + 1))
    == without_repeats(known)
      + plan.new_spots(segment, replies, own.spots).map(spot => spot_cell(own.keys, spot))

  cells_are_distinct(surveys[segment])
  no_repeats(own.cells())
  repeats_of_join(known, own.cells())
  prove every spot in own.spots {
    plan.is_new(segment, replies, spot) == not known.has(spot_cell(own.keys, spot))
  } by {
    newness(plan, surveys, slabs, replies, segment, spot)
  }

  prove every count in 0..own.spots.size + 1 {
    plan.new_spots(segment, replies, own.spots[..count]).map(spot => spot_cell(own.keys, spot))
      == own.cells()[..count].filter(cell => not known.has(cell))
  }
}

spec fn Layout.is_filled(self, rows: [u32], bits: [List<u16>], number: Int, bit: Int) -> Bool {
  rows.get(@bound(@owner(number)) + @place(number, bit)) is some(row)
    and @cells.get(row) == @cell(number, bit)
    and bits.get(@owner(number)) is some(own)
    and own.get(@place(number, bit)) == bit
}

spec fn Layout.is_full(self, rows: [u32], bits: [List<u16>]) -> Bool {
  every number in 0..@blocks.size {
    every bit in 0..4096 { not @has(number, bit) or @is_filled(rows, bits, number, bit) }
  }
}

spec fn Layout.is_for(self, stray: Stray, number: Int, bit: Int) -> Bool {
  @has(number, bit)
    and stray.owner == @owner(number)
    and stray.position == @place(number, bit)
    and stray.bit == bit
    and @cells.get(stray.row) == @cell(number, bit)
}

spec fn Layout.is_right(self, stray: Stray) -> Bool {
  any number in 0..@blocks.size { @is_for(stray, number, stray.bit) }
}

// Whether the strays are right, and all that's missing is among those from strays[list][at] on.
spec fn Layout.is_filled_up_to(
  self,
  rows: [u32],
  bits: [List<u16>],
  strays: [List<Stray>],
  list: Int,
  at: Int,
) -> Bool {
  (every each in strays {
    every stray in each { @is_right(stray) }
  })
    and every number in 0..@blocks.size {
      every bit in 0..4096 {
        not @has(number, bit) or @is_filled(rows, bits, number, bit) or any i in 0..strays.size {
          any j in 0..strays[i].size {
            (i > list or (i == list and j >= at)) and @is_for(strays[i][j], number, bit)
          }
        }
      }
    }
}

spec fn Layout.awaits(self, rows: [u32], bits: [List<u16>], strays: [List<Stray>]) -> Bool {
  @is_filled_up_to(rows, bits, strays, 0, 0)
}

proof fn placing(
  layout: Layout,
  stray: Stray,
  old_rows: [u32],
  old_bits: [List<u16>],
  rows: [u32],
  bits: [List<u16>],
) {
  spec at = layout.bound(stray.owner) + stray.position

  require layout.is_sound(), layout.is_right(stray)
  require 0 <= at < old_rows.size,
    stray.owner < old_bits.size,
    stray.position < old_bits[stray.owner].size
  require rows == old_rows.with_item_at(at, stray.row)
  require bits == old_bits.with_item_at(
    stray.owner,
    old_bits[stray.owner].with_item_at(stray.position, stray.bit),
  )

  claim every number in 0..layout.blocks.size {
    every bit in 0..4096 {
      if layout.has(number, bit)
          and (layout.is_filled(old_rows, old_bits, number, bit)
            or layout.is_for(stray, number, bit)) {
        layout.is_filled(rows, bits, number, bit)
      }
    }
  } by {
    own = range_list(0, layout.blocks.size).first_where(n => layout.is_for(stray, n, stray.bit))
      else 0
    prove layout.is_for(stray, own, stray.bit)
    prove layout.has_own_place(own, stray.bit) and layout.has_own_place(number, bit)
  }
}

proof fn rows_are_listed(
  plan: Plan,
  surveys: [Survey],
  replies: [Replies],
  layout: Layout,
  first_rows: [Int],
  filled: [Filled],
  rows: [u32],
) {
  require layout.is_of(plan, surveys, replies), layout.is_sound()
  require plan.has_all_rows(surveys, first_rows, layout.slabs, replies, layout.bounds, rows, filled)
  require first_rows.size == filled.size + 1, first_rows[0] == 0
  require every i, each in filled { first_rows[i + 1] == first_rows[i] + each.segment.spots.size }

  spec (segments, bits, strays) = (
    filled.map(each => each.segment),
    filled.map(each => each.bits),
    filled.map(each => each.strays),
  )
  claim lists_rows(segments, first_rows, layout.cells)
  claim layout.awaits(rows, bits, strays)

  lists = cell_lists(segments)
  prove every j in 0..filled.size {
    without_repeats(joined(survey_lists(surveys), j + 1))
      == without_repeats(joined(survey_lists(surveys), j)) + lists[j]
  } by {
    new_cells(plan, surveys, layout.slabs, replies, j)
  }

  prove every j in 0..filled.size + 1 {
    joined(lists, j) == without_repeats(joined(survey_lists(surveys), j))
  }

  prove every j in 0..filled.size + 1 { first_rows[j] == joined(lists, j).size }
  prove every j, each in filled { layout.has_share(rows, j, each) } by {
    joined_grows(lists, j + 1, filled.size)
    share_is_placed(plan, surveys, replies, layout, j, first_rows[j], each, rows)
  }

  shares_add_up(layout, rows, filled)
}

// Whether a segment's cells are all in its own rows or among its strays, and those are right.
spec fn Layout.has_share(self, rows: [u32], owner: Int, filled: Filled) -> Bool {
  (every stray in filled.strays { @is_right(stray) }) and every number in 0..@blocks.size {
    every bit in 0..4096 {
      if filled.segment.cells().has(@cell(number, bit)) {
        (@owner(number) == owner
            and rows.get(@bound(owner) + @place(number, bit)) is some(row)
            and @cells.get(row) == @cell(number, bit)
            and filled.bits.get(@place(number, bit)) == bit)
          or any stray in filled.strays { @is_for(stray, number, bit) }
      }
    }
  }
}

proof fn share_is_placed(
  plan: Plan,
  surveys: [Survey],
  replies: [Replies],
  layout: Layout,
  owner: Int,
  first_row: Int,
  filled: Filled,
  rows: [u32],
) {
  require layout.is_of(plan, surveys, replies), layout.is_sound(), 0 <= owner < surveys.size

  spec (low, high) = (layout.bounds[owner], layout.bounds[owner + 1])

  require 0 <= low <= high <= rows.size
  require plan.has_rows(
    surveys[owner].segment,
    owner,
    first_row,
    layout.slabs,
    replies,
    rows[low..high],
    filled,
  )
  require every i, cell in filled.segment.cells() { layout.cells.get(first_row + i) == cell }

  claim layout.has_share(rows, owner, filled)

  (spots, cells) = (filled.segment.spots, filled.segment.cells())
  prove every i, spot in spots {
    number = plan.visit(owner, spot).number
    cells[i] == layout.cell(number, spot & 4095)
      and layout.has(number, spot & 4095)
      and key_of(cells[i]) == layout.keys[number]
  } by {
    spot_names(plan, surveys, owner, spot)
  }

  prove every stray in filled.strays {
    spots.get(stray.row - first_row) is some(spot)
      and layout.is_for(stray, plan.visit(owner, spot).number, stray.bit)
  }

  prove every number in 0..layout.blocks.size {
    every bit in 0..4096 {
      every i, spot in spots {
        if cells[i] == layout.cell(number, bit) {
          plan.visit(owner, spot).number == number and spot & 4095 == bit
        }
      }
    }
  }
}

proof fn shares_add_up(layout: Layout, rows: [u32], filled: [Filled]) {
  spec lists = cell_lists(filled.map(each => each.segment))

  require has_cells(layout.keys, layout.blocks, layout.slabs, layout.cells),
    layout.cells == joined(lists, filled.size)
  require every j, each in filled { layout.has_share(rows, j, each) }

  spec (bits, strays) = (filled.map(each => each.bits), filled.map(each => each.strays))
  claim layout.awaits(rows, bits, strays)

  prove every number in 0..layout.blocks.size {
    every bit in 0..4096 {
      if layout.has(number, bit) and not layout.is_filled(rows, bits, number, bit) {
        any i in 0..strays.size {
          any j in 0..strays[i].size { layout.is_for(strays[i][j], number, bit) }
        }
      }
    }
  } by {
    joined_has(lists, filled.size, layout.cell(number, bit))
    owner = lists.find_where(list => list.has(layout.cell(number, bit))) else 0
    prove filled[owner].segment.cells().has(layout.cell(number, bit))
  }
}

// Giving the blocks their bases changes nothing else about them.
proof fn based(layout: Layout, blocks: [Block]) {
  require has_cells(layout.keys, layout.blocks, layout.slabs, layout.cells),
    blocks.size == layout.blocks.size
  require every i, block in blocks { block == Block { ..layout.blocks[i], base: block.base } }
  claim has_cells(layout.keys, blocks, layout.slabs, layout.cells)
  claim every number, block in blocks {
    every bit in 0..4096 {
      block.has_bit(layout.slabs, bit) == layout.has(number, bit)
        and block.place(layout.slabs, bit) == layout.place(number, bit)
    }
  }
}
