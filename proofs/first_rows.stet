// Why the owners' counts of repeats say how many rows each segment will have.

part of grid

// Whether a segment's cell is in an earlier segment too.
spec fn is_repeat(surveys: [Survey], segment: Int, spot: Int) -> Bool {
  opaque
  0 <= segment < surveys.size
    and joined(survey_lists(surveys), segment)
      .has(cell_at(surveys[segment].segment.keys.get(spot >> 12) else 0, spot & 4095))
}

spec fn repeats_below(surveys: [Survey], segment: Int, limit: Int) -> Int {
  opaque
  survey = surveys.get(segment) else return 0
  survey.segment.spots.count(spot => spot < limit and is_repeat(surveys, segment, spot))
}

// How many repeats a segment has in its first `count` blocks.
spec fn repeats_before(surveys: [Survey], segment: Int, count: Int) -> Int {
  repeats_below(surveys, segment, count * 4096)
}

spec fn repeats_in(surveys: [Survey], segment: Int, number: Int) -> Int {
  repeats_before(surveys, segment, number + 1) - repeats_before(surveys, segment, number)
}

proof fn one_more_spot(surveys: [Survey], segment: Int, limit: Int) {
  require 0 <= segment < surveys.size

  spec spots = surveys[segment].segment.spots
  claim repeats_below(surveys, segment, limit + 1)
    == repeats_below(surveys, segment, limit)
      + Int(spots.has(limit) and is_repeat(surveys, segment, limit))
}

// If a mask has just a slab's repeats, then its flags count them.
proof fn slab_repeats(surveys: [Survey], segment: Int, first: Int, mask: u64, count: Int) {
  require 0 <= segment < surveys.size, 0 <= count <= 64
  require every flag in 0..64 {
    is_set(mask, flag)
      == (surveys[segment].segment.spots.has(first + flag)
        and is_repeat(surveys, segment, first + flag))
  }

  decreases count
  claim repeats_below(surveys, segment, first + count)
    == repeats_below(surveys, segment, first) + rank(mask, count)

  if count > 0 {
    slab_repeats(surveys, segment, first, mask, count - 1)
    one_more_spot(surveys, segment, first + count - 1)
    rank_steps(mask, count - 1)
  }
}

// The cells that a visit has in one slab, and that `known` has too.
spec fn Visit.known_part(
  self,
  surveys: [Survey],
  block: Block,
  start: Int,
  known: [Slab],
  slab: Int,
) -> u64 {
  @mask(surveys, slab) & mask_at(known, block.first_slab() + rank(block.occupied, slab) - start)
}

// How many of those its first `count` masks have.
spec fn Visit.overlap(
  self,
  surveys: [Survey],
  block: Block,
  start: Int,
  known: [Slab],
  count: Int,
) -> Int {
  if count <= 0 { return 0 }
  @overlap(surveys, block, start, known, count - 1)
    + ones(@known_part(surveys, block, start, known, flag_at(@occupied, count - 1)))
}

// Whether guest number g is the visit to its segment's block i, and its turn has come.
spec fn Plan.is_turn_of(
  self,
  surveys: [Survey],
  owner: Int,
  slabs: [Slab],
  g: Int,
  i: Int,
) -> Bool {
  @is_for(surveys)
    and 0 <= owner < surveys.size
    and @guests[owner].get(g) is some(guest)
    and @visits[guest.segment].get(i) == guest
    and @has_masks(surveys, owner, slabs, @visits[owner].size + g)
}

proof fn known_cell(
  plan: Plan,
  surveys: [Survey],
  owner: Int,
  slabs: [Slab],
  g: Int,
  i: Int,
  slab: Int,
  flag: Int,
) {
  require plan.is_turn_of(surveys, owner, slabs, g, i), 0 <= slab < 64, 0 <= flag < 64

  spec guest = plan.guests[owner][g]
  spec block = plan.blocks[guest.number]
  spec spot = i * 4096 + slab * 64 + flag
  claim is_set(guest.known_part(surveys, block, plan.slab_bound(owner), slabs, slab), flag)
    == (surveys[guest.segment].segment.spots.has(spot) and is_repeat(surveys, guest.segment, spot))

  (bit, count) = (slab * 64 + flag, plan.visits[owner].size + g)
  known = mask_at(slabs, block.first_slab() + rank(block.occupied, slab) - plan.slab_bound(owner))
  prove bit >> 6 == slab and bit & 63 == flag and spot >> 12 == i and spot & 4095 == bit
  prove guest.describes(surveys[guest.segment], i, plan.table.keys)
    and covers(block.occupied, guest.occupied)
  prove guest.mask(surveys, slab)
    == packed_mask(surveys[guest.segment].occupied, surveys[guest.segment].masks, i, slab)
  masks_overlap(guest.mask(surveys, slab), known)
  if is_set(guest.occupied, slab) {
    arrivals_have(plan, surveys, guest.number, bit, count, guest.segment)
  }
}

proof fn block_repeats(
  plan: Plan,
  surveys: [Survey],
  owner: Int,
  slabs: [Slab],
  g: Int,
  i: Int,
  count: Int,
) {
  require plan.is_turn_of(surveys, owner, slabs, g, i), 0 <= count <= 64
  decreases count

  spec guest = plan.guests[owner][g]
  spec (block, start) = (plan.blocks[guest.number], plan.slab_bound(owner))
  claim repeats_below(surveys, guest.segment, i * 4096 + count * 64)
    == repeats_before(surveys, guest.segment, i)
      + guest.overlap(surveys, block, start, slabs, rank(guest.occupied, count))

  if count > 0 {
    slab = count - 1
    (first, mask) = (i * 4096 + slab * 64, guest.known_part(surveys, block, start, slabs, slab))
    block_repeats(plan, surveys, owner, slabs, g, i, slab)
    prove every flag in 0..64 {
      is_set(mask, flag)
        == (surveys[guest.segment].segment.spots.has(first + flag)
          and is_repeat(surveys, guest.segment, first + flag))
    } by {
      known_cell(plan, surveys, owner, slabs, g, i, slab, flag)
    }

    slab_repeats(surveys, guest.segment, first, mask, 64)
    rank_steps(guest.occupied, slab)
    prove rank(mask, 64) == ones(mask) and (is_set(guest.occupied, slab) or mask == 0)
  }
}

proof fn counting(plan: Plan, surveys: [Survey], owner: Int, slabs: [Slab], g: Int) {
  require plan.is_for(surveys), 0 <= owner < surveys.size, 0 <= g < plan.guests[owner].size
  require plan.has_masks(surveys, owner, slabs, plan.visits[owner].size + g)

  spec guest = plan.guests[owner][g]
  claim plan.is_count_of(
    surveys,
    guest,
    guest.overlap(
      surveys,
      plan.blocks[guest.number],
      plan.slab_bound(owner),
      slabs,
      ones(guest.occupied),
    ),
  )

  prove every i, visit in plan.visits[guest.segment] {
    if visit == guest {
      repeats_in(surveys, guest.segment, i) == guest.overlap(
        surveys,
        plan.blocks[guest.number],
        plan.slab_bound(owner),
        slabs,
        ones(guest.occupied),
      )
    }
  } by {
    block_repeats(plan, surveys, owner, slabs, g, i, 64)
  }
}

spec fn Plan.is_count_of(self, surveys: [Survey], guest: Visit, count: Int) -> Bool {
  opaque
  @visits.get(guest.segment) is some(visits) and every i, visit in visits {
    visit != guest or count == repeats_in(surveys, guest.segment, i)
  }
}

// Whether the repeats of an owner's first `count` guests have been counted.
spec fn Plan.has_repeats(self, surveys: [Survey], owner: Int, repeats: [u16], count: Int) -> Bool {
  @guests.get(owner) is some(guests)
    and repeats.size == count
    and count <= guests.size
    and every g, each in repeats { @is_count_of(surveys, guests[g], each) }
}

spec fn Plan.has_all_repeats(self, surveys: [Survey], replies: [Replies]) -> Bool {
  replies.size == surveys.size and @guests.size == surveys.size and every owner, reply in replies {
    @has_repeats(surveys, owner, reply.repeats, @guests[owner].size)
  }
}

// The counts are taken off by owner, and have to be added up by segment.

// Whether a segment's visit number i comes before an owner's guest number g.
spec fn Plan.is_taken_off(self, segment: Int, i: Int, owner: Int, g: Int) -> Bool {
  @visits.get(segment) is some(visits)
    and visits.get(i) is some(visit)
    and @blocks.get(visit.number) is some(block)
    and block.owner != segment
    and (block.owner < owner
      or (block.owner == owner
        and @guests.get(owner) is some(guests)
        and any j in 0..g { guests.get(j) == visit }))
}

// The repeats of those of a segment's first `count` visits that do.
spec fn Plan.taken_off(
  self,
  surveys: [Survey],
  segment: Int,
  count: Int,
  owner: Int,
  g: Int,
) -> Int {
  if count <= 0 { return 0 }
  last = if @is_taken_off(segment, count - 1, owner, g) {
    repeats_in(surveys, segment, count - 1)
  } else {
    0
  }

  @taken_off(surveys, segment, count - 1, owner, g) + last
}

spec fn Plan.has_sizes(self, surveys: [Survey], sizes: [Int], owner: Int, g: Int) -> Bool {
  sizes.size == surveys.size and every j, survey in surveys {
    sizes[j] == survey.segment.spots.size - @taken_off(surveys, j, survey.occupied.size, owner, g)
  }
}

proof fn none_counted(plan: Plan, surveys: [Survey], sizes: [Int]) {
  require sizes.size == surveys.size,
    every j, survey in surveys { sizes[j] == survey.segment.spots.size }
  claim plan.has_sizes(surveys, sizes, 0, 0)
}

proof fn one_more_counted(
  plan: Plan,
  surveys: [Survey],
  before: [Int],
  after: [Int],
  owner: Int,
  g: Int,
  repeats: [u16],
) {
  require plan.is_for(surveys), 0 <= owner < surveys.size, 0 <= g < plan.guests[owner].size
  require plan.has_repeats(surveys, owner, repeats, plan.guests[owner].size),
    plan.has_sizes(surveys, before, owner, g)

  spec guest = plan.guests[owner][g]

  require after == before.with_item_at(guest.segment, before[guest.segment] - repeats[g])

  claim plan.has_sizes(surveys, after, owner, g + 1)

  at = plan.visits[guest.segment].find(guest) else 0
  prove every j, survey in surveys {
    after[j]
      == survey.segment.spots.size - plan.taken_off(surveys, j, survey.occupied.size, owner, g + 1)
  } by {
    one_guest_more(plan, surveys, j, survey.occupied.size, owner, g, at)
  }
}

proof fn one_guest_more(
  plan: Plan,
  surveys: [Survey],
  segment: Int,
  count: Int,
  owner: Int,
  g: Int,
  at: Int,
) {
  require plan.is_for(surveys), 0 <= owner < surveys.size, 0 <= g < plan.guests[owner].size
  require 0 <= segment < surveys.size, 0 <= count <= plan.visits[segment].size

  spec guest = plan.guests[owner][g]

  require plan.visits[guest.segment].get(at) == guest
  decreases count

  claim plan.taken_off(surveys, segment, count, owner, g + 1)
    == plan.taken_off(surveys, segment, count, owner, g)
      + if segment == guest.segment and at < count { repeats_in(surveys, segment, at) } else { 0 }

  if count > 0 {
    one_guest_more(plan, surveys, segment, count - 1, owner, g, at)
  }
}

proof fn owner_counted(plan: Plan, surveys: [Survey], sizes: [Int], owner: Int) {
  require plan.is_for(surveys), 0 <= owner < surveys.size

  spec g = plan.guests[owner].size

  require plan.has_sizes(surveys, sizes, owner, g)

  claim plan.has_sizes(surveys, sizes, owner + 1, 0)

  prove every j, survey in surveys {
    plan.taken_off(surveys, j, survey.occupied.size, owner + 1, 0)
      == plan.taken_off(surveys, j, survey.occupied.size, owner, g)
  } by {
    prove every i in 0..survey.occupied.size {
      plan.is_taken_off(j, i, owner + 1, 0) == plan.is_taken_off(j, i, owner, g)
    }
  }
}

// No earlier segment has reached a block that a segment owns.
proof fn own_repeats(plan: Plan, surveys: [Survey], segment: Int, i: Int, count: Int) {
  require plan.is_for(surveys),
    0 <= segment < surveys.size,
    0 <= i < plan.visits[segment].size,
    0 <= count <= 4096

  spec number = plan.visits[segment][i].number

  require plan.blocks[number].owner == segment
  decreases count

  claim repeats_below(surveys, segment, i * 4096 + count) == repeats_before(surveys, segment, i)

  if count > 0 {
    spot = i * 4096 + count - 1
    own_repeats(plan, surveys, segment, i, count - 1)
    one_more_spot(surveys, segment, spot)
    arrivals_have(plan, surveys, number, count - 1, 0, segment)
  }
}

proof fn segment_counted(plan: Plan, surveys: [Survey], segment: Int, count: Int) {
  require plan.is_for(surveys), 0 <= segment < surveys.size, 0 <= count <= plan.visits[segment].size
  decreases count
  claim plan.taken_off(surveys, segment, count, surveys.size, 0)
    == repeats_before(surveys, segment, count)

  if count > 0 {
    segment_counted(plan, surveys, segment, count - 1)
    if plan.blocks[plan.visits[segment][count - 1].number].owner == segment {
      own_repeats(plan, surveys, segment, count - 1, 4096)
    }
  }
}

proof fn all_counted(plan: Plan, surveys: [Survey], sizes: [Int]) {
  require plan.is_for(surveys), plan.has_sizes(surveys, sizes, surveys.size, 0)
  claim every j, survey in surveys {
    sizes[j] == survey.segment.spots.size - repeats_before(surveys, j, survey.occupied.size)
  } by {
    segment_counted(plan, surveys, j, survey.occupied.size)
  }
}

proof fn new_count(plan: Plan, surveys: [Survey], slabs: [Slab], replies: [Replies], segment: Int) {
  require plan.is_for(surveys), plan.has_slabs(surveys, slabs, replies), 0 <= segment < surveys.size

  spec (spots, blocks) = (surveys[segment].segment.spots, surveys[segment].occupied.size)
  claim plan.new_spots(segment, replies, spots).size
    == spots.size - repeats_before(surveys, segment, blocks)

  prove every spot in spots {
    plan.is_new(segment, replies, spot)
      == not (spot < blocks * 4096 and is_repeat(surveys, segment, spot))
  } by {
    newness(plan, surveys, slabs, replies, segment, spot)
  }

  prove every count in 0..spots.size + 1 {
    plan.new_spots(segment, replies, spots[..count]).size
      == count
        - spots[..count].count(spot => spot < blocks * 4096 and is_repeat(surveys, segment, spot))
  }
}
