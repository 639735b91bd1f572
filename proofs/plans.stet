// Why a plan's slabs get the cells of all of the surveys, and each guest learns which are new.

part of grid

spec fn Plan.is_for(self, surveys: [Survey]) -> Bool {
  @visits.size == surveys.size
    and @first_blocks.size == surveys.size + 1
    and @has_owners()
    and @has_visits(surveys)
    and @has_guests()
    and are_numbered(@blocks, @blocks.size)
    and every j, visits in @visits { visits.size == surveys[j].occupied.size }
}

// The same, while it's being made.
spec fn Plan.is_sound(self, surveys: [Survey], reply_sizes: [Int]) -> Bool {
  @visits.size <= surveys.size
    and reply_sizes.size == surveys.size
    and @has_owners()
    and @has_visits(surveys)
    and @has_guests()
    and every owner, guests in @guests { reply_sizes[owner] == reply_start(guests, guests.size) }
}

// The blocks of each owner are together.
spec fn Plan.has_owners(self) -> Bool {
  @blocks.size == @table.keys.size
    and @visits.size <= @first_blocks.size
    and (every key in @table.keys { key < 1 << 58 })
    and (every first in @first_blocks { 0 <= first <= @blocks.size })
    and every number, block in @blocks {
      block.owner < @visits.size
        and @first_blocks[block.owner] <= number
        and (@first_blocks.get(block.owner + 1) else number + 1) > number
    }
}

// Each visit describes one of its survey's blocks, and that block's owner knows of it.
spec fn Plan.has_visits(self, surveys: [Survey]) -> Bool {
  @visits.size <= surveys.size and every segment, visits in @visits {
    every i, visit in visits {
      visit.segment == segment
        and visit.describes(surveys[segment], i, @table.keys)
        and @blocks.get(visit.number) is some(block)
        and covers(block.occupied, visit.occupied)
        and block.owner <= segment
        and (block.owner == segment
          or (@guests.get(block.owner) is some(guests) and guests.has(visit)))
    }
  }
}

spec fn Visit.describes(self, survey: Survey, i: Int, keys: [u64]) -> Bool {
  0 <= i < survey.segment.keys.size
    and keys.get(@number) == survey.segment.keys[i]
    and survey.occupied.get(i) == @occupied
    and @first_mask == ones_before(survey.occupied, i)
}

// An owner's guests are later segments' visits to its blocks, and each block's are in order.
spec fn Plan.has_guests(self) -> Bool {
  @guests.size == @visits.size and every owner, guests in @guests {
    every i, guest in guests {
      owner < guest.segment < @visits.size
        and @visits[guest.segment].has(guest)
        and @blocks.get(guest.number)?.owner == owner
        and guest.reply_end == reply_start(guests, i) + ones(guest.occupied)
        and every j in 0..i {
          guests[j].number != guest.number or guests[j].segment < guest.segment
        }
    }
  }
}

spec fn reply_start(guests: [Visit], i: Int) -> Int { guests.get(i - 1)?.reply_end else 0 }

spec fn covers(mask: u64, part: u64) -> Bool {
  every flag in 0..64 { is_set(mask, flag) or not is_set(part, flag) }
}

// Whether the first `count` blocks have slabs of their own, in order.
spec fn are_numbered(blocks: [Block], count: Int) -> Bool {
  count <= blocks.size and every j in 0..count {
    blocks[j].first_slab() >= 0 and every i in 0..j { blocks[i].slab_end <= blocks[j].first_slab() }
  }
}

spec fn slabs_before(blocks: [Block], number: Int) -> Int {
  blocks.get(number - 1)?.slab_end else 0
}

// Where an owner's slabs start.
spec fn Plan.slab_bound(self, owner: Int) -> Int {
  slabs_before(@blocks, @first_blocks.get(owner) else 0)
}

// The cells that a visit has in one slab.
spec fn Visit.mask(self, surveys: [Survey], slab: Int) -> u64 {
  survey = surveys.get(@segment) else return 0
  if is_set(@occupied, slab) {
    survey.masks.get(@first_mask + rank(@occupied, slab)) else 0
  } else {
    0
  }
}

spec fn mask_at(slabs: [Slab], at: Int) -> u64 { slabs.get(at)?.mask else 0 }

// Whether the visit's first `count` masks have been added to its block's, and nothing else changed.
spec fn Visit.is_added(
  self,
  surveys: [Survey],
  block: Block,
  start: Int,
  before: [Slab],
  after: [Slab],
  count: Int,
) -> Bool {
  after.size == before.size and every at in 0..after.size {
    number = start + at - block.first_slab()
    slab = flag_at(block.occupied, number)
    is_reached = 0 <= number < ones(block.occupied)
      and is_set(@occupied, slab)
      and rank(@occupied, slab) < count
    after[at].mask
      == if is_reached { before[at].mask | @mask(surveys, slab) } else { before[at].mask }
  }
}

// Whether the cells of those masks that `known` doesn't have were added to a list.
spec fn Visit.is_answered(
  self,
  surveys: [Survey],
  block: Block,
  start: Int,
  known: [Slab],
  before: [u64],
  after: [u64],
  count: Int,
) -> Bool {
  after.size == before.size + count
    and before.is_prefix_of(after)
    and every at in before.size..after.size {
      slab = flag_at(@occupied, at - before.size)
      after[at]
        == @mask(surveys, slab)
          & ~mask_at(known, block.first_slab() + rank(block.occupied, slab) - start)
    }
}

// The cells that the first `count` visits have in one slab of one block.
spec fn combined(surveys: [Survey], visits: [Visit], count: Int, number: Int, slab: Int) -> u64 {
  if count <= 0 or count > visits.size { return 0 }
  earlier = combined(surveys, visits, count - 1, number, slab)
  if visits[count - 1].number == number {
    earlier | visits[count - 1].mask(surveys, slab)
  } else {
    earlier
  }
}

// An owner's own visits, and then its guests.
spec fn Plan.arrivals(self, owner: Int) -> [Visit] {
  if 0 <= owner < min(@visits.size, @guests.size) { @visits[owner] + @guests[owner] } else { [] }
}

// Whether an owner's slabs have the cells of its first `count` arrivals.
spec fn Plan.has_masks(self, surveys: [Survey], owner: Int, slabs: [Slab], count: Int) -> Bool {
  every number, block in @blocks {
    every slab in 0..64 {
      if block.owner == owner and is_set(block.occupied, slab) {
        mask_at(slabs, block.first_slab() + rank(block.occupied, slab) - @slab_bound(owner))
          == combined(surveys, @arrivals(owner), count, number, slab)
      }
    }
  }
}

// Whether each of the first `count` guests has been told which cells no earlier arrival had.
spec fn Plan.has_replies(self, surveys: [Survey], owner: Int, masks: [u64], count: Int) -> Bool {
  0 <= owner < min(@visits.size, @guests.size)
    and 0 <= count <= @guests[owner].size
    and masks.size == reply_start(@guests[owner], count)
    and every i in 0..count {
      guest = @guests[owner][i]
      every slab in 0..64 {
        if is_set(guest.occupied, slab) {
          masks.get(guest.reply_at(slab))
            == guest.mask(surveys, slab)
              & ~combined(surveys, @arrivals(owner), @visits[owner].size + i, guest.number, slab)
        }
      }
    }
}

spec fn Visit.reply_at(self, slab: Int) -> Int {
  @reply_end - ones(@occupied) + rank(@occupied, slab)
}

spec fn is_counted(slabs: [Slab]) -> Bool {
  are_in_turn(slabs, 0, slabs.size)
    and every slab in slabs { ones(slab.mask) <= slab.end <= slabs[slabs.size - 1].end }
}

// Whether an owner's slabs are finished.
spec fn Plan.has_part(self, surveys: [Survey], owner: Int, slabs: [Slab]) -> Bool {
  opaque
  @has_masks(surveys, owner, slabs, @arrivals(owner).size) and is_counted(slabs)
}

spec fn Plan.owned_count(self, owner: Int, slabs: [Slab]) -> Int {
  claim result >= 0

  end = @slab_bound(owner + 1)
  if end > @slab_bound(owner) { slabs.get(end - 1)?.end else 0 } else { 0 }
}

proof fn arriving(
  plan: Plan,
  surveys: [Survey],
  owner: Int,
  before: [Slab],
  after: [Slab],
  count: Int,
) {
  require plan.is_for(surveys), 0 <= count < plan.arrivals(owner).size
  require before.size == plan.slab_bound(owner + 1) - plan.slab_bound(owner)
  require plan.has_masks(surveys, owner, before, count)

  spec visit = plan.arrivals(owner)[count]

  require plan.blocks.get(visit.number) is some(block)
    and if block.owner == owner {
      visit.is_added(surveys, block, plan.slab_bound(owner), before, after, ones(visit.occupied))
    } else {
      after == before
    }

  claim plan.has_masks(surveys, owner, after, count + 1)

  prove every number, block in plan.blocks {
    every slab in 0..64 {
      if block.owner == owner and is_set(block.occupied, slab) {
        mask_at(after, block.first_slab() + rank(block.occupied, slab) - plan.slab_bound(owner))
          == combined(surveys, plan.arrivals(owner), count + 1, number, slab)
      }
    }
  } by {
    at = block.first_slab() + rank(block.occupied, slab) - plan.slab_bound(owner)
    prove 0 <= at < before.size
    cases visit.number == number
  }
}

proof fn replying(
  plan: Plan,
  surveys: [Survey],
  owner: Int,
  slabs: [Slab],
  before: [u64],
  after: [u64],
  i: Int,
) {
  require plan.is_for(surveys), 0 <= owner < surveys.size, 0 <= i < plan.guests[owner].size
  require plan.has_masks(surveys, owner, slabs, plan.visits[owner].size + i)
  require plan.has_replies(surveys, owner, before, i)

  spec guest = plan.guests[owner][i]

  require plan.blocks.get(guest.number) is some(block)
    and guest.is_answered(
      surveys,
      block,
      plan.slab_bound(owner),
      slabs,
      before,
      after,
      ones(guest.occupied),
    )

  claim plan.has_replies(surveys, owner, after, i + 1)

  prove covers(plan.blocks[guest.number].occupied, guest.occupied)
}
