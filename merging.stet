// Makes a grid from the surveys of its segments.
//
// Blocks are numbered in the order that they first come up, so the ones that a segment is the first
// to reach are together. It *owns* those, and its thread fills in their slabs and rows. A later
// segment that reaches one of them is a *guest*. In a sensor's frame, few cells are a guest's.

part of grid

import parallel
import ./spots { Spot, spot_bit, spot_block, spot_flag, spot_slab }
import ./vectors { lanes }

// One of a segment's blocks.
type Visit {
  segment: u32,
  number: u32,  // The block's number in the grid.
  occupied: u64,
  first_mask: u32,  // Where its masks are in the survey.
  reply_end: Size,  // For a guest, where its masks end in the owner's Replies.
}

// Which segments reach which blocks.
type Plan {
  table: Table,
  blocks: List<Block> = [],
  first_blocks: List<Int> = [0],   // For each segment, and then the end.
  visits: List<List<Visit>> = [],  // For each segment.
  guests: List<List<Visit>> = [],  // For each owner.
}

// What an owner finds as it fills in its slabs.
type Replies {
  masks: List<u64>,    // The cells that each guest is the first to have, a slab at a time.
  repeats: List<u16>,  // How many of its cells each guest isn't the first to have.
}

// A guest's cell.
type Stray { owner: u32, position: u32, row: u32, bit: u16 }

// What a segment's thread makes, besides the rows of its own blocks.
type Filled {
  segment: Segment,     // Without its repeats.
  bits: List<u16>,      // These go with those rows.
  strays: List<Stray>,  // The cells that are in other segments' blocks.
}

// There's a survey for each segment, in order.
fn merged(surveys: [Survey]) -> Grid {
  proved require merged_cells(surveys).size <= max_cells
  claim result.by_row == merged_cells(surveys)

  var plan = Plan(surveys)
  (slabs, replies) = plan.slabs(surveys)
  first_rows = plan.first_rows(surveys, replies)
  bounds = running_totals(List.filled_by(surveys.size, owner => plan.cell_count(owner, slabs)))

  spec layout = Layout {
    keys: plan.table.keys,
    blocks: plan.blocks,
    slabs,
    bounds,
    cells: merged_cells(surveys),
  }

  proof laid_out(plan, surveys, replies, layout)
  var rows = List.filled(bounds[surveys.size] + lanes, u32(0))
  filled = plan.fill_all_rows(surveys, first_rows, slabs, replies, bounds, edit rows)
  prove every j, each in filled {
    first_rows[j + 1] == first_rows[j] + each.segment.spots.size
  } by {
    new_count(plan, surveys, slabs, replies, j)
  }

  proof rows_are_listed(plan, surveys, replies, layout, first_rows, filled, rows)
  (segments, bits) = place_strays(filled, bounds, edit rows, proof_only(layout))

  set_bases(edit plan.blocks, bounds)
  proof based(layout, plan.blocks)
  size = first_rows[surveys.size]
  Grid {
    table: plan.table,
    blocks: plan.blocks,
    slabs,
    rows,
    bits,
    segments,
    first_rows,
    size,
    by_row: proof_only(layout.cells),
  }
}

fn Plan.slabs(self, surveys: [Survey]) -> (List<Slab>, List<Replies>) {
  proved require @is_for(surveys)
  claim @has_slabs(surveys, result.0, result.1) and @has_all_repeats(surveys, result.1)

  var slabs = List.filled(@first_slab(@blocks.size), Slab {})
  bounds = @first_blocks.map(number => @first_slab(number))
  replies = parallel.map_parts(edit slabs, bounds, (owner, edit part) => {
    invariant every j in 0..owner {
      0 <= bounds[j] <= bounds[j + 1] <= bounds[owner] <= slabs.size
        and @has_part(surveys, j, slabs[bounds[j]..bounds[j + 1]])
    }

    @fill_slabs(surveys, owner, edit part)
  })

  (slabs, replies)
}

// Returns how many cells an owner's blocks have in all.
fn Plan.cell_count(self, owner: Int, slabs: [Slab]) -> Int {
  claim result == @owned_count(owner, slabs)

  own = slabs[@first_slab(@first_blocks[owner])..@first_slab(@first_blocks[owner + 1])]
  own.last()?.end else 0
}

// Returns the first row of each segment, and then the end.
fn Plan.first_rows(self, surveys: [Survey], replies: [Replies]) -> List<Int> {
  proved require @is_for(surveys) and @has_all_repeats(surveys, replies)
  claim result.size == surveys.size + 1 and result[0] == 0
  claim every j, survey in surveys {
    result[j + 1]
      == result[j] + survey.segment.spots.size - repeats_before(surveys, j, survey.occupied.size)
  }

  var sizes = surveys.map(survey => Int(survey.segment.spots.size))
  proof none_counted(self, surveys, sizes)
  for owner, reply in replies {
    for i, guest in @guests[owner] {
      // Each size lacks the repeats of the guests so far.
      invariant @has_sizes(surveys, sizes, owner, i)

      spec before = sizes
      sizes[guest.segment] -= reply.repeats[i]
      proof one_more_counted(self, surveys, before, sizes, owner, i, reply.repeats)
    }

    proof owner_counted(self, surveys, sizes, owner)
  }

  proof all_counted(self, surveys, sizes)
  running_totals(sizes)
}

// Each segment's thread fills in the rows of its own blocks, which lie between two of the bounds.
fn Plan.fill_all_rows(
  self,
  surveys: [Survey],
  first_rows: [Int],
  slabs: [Slab],
  replies: [Replies],
  bounds: [Int],
  edit rows: [u32],
) -> List<Filled> {
  proved require bounds.size == surveys.size + 1
  proved require every owner, survey in surveys { @keeps_apart(owner, survey.segment.spots, slabs) }
  claim @has_all_rows(surveys, first_rows, slabs, replies, bounds, rows, result)

  parallel.map_parts(edit rows, bounds, (owner, edit part) => {
    @fill_rows(surveys[owner].segment, owner, first_rows[owner], slabs, replies, edit part)
  })
}

// Puts the guests' cells in their owners' blocks. Returns the segments, and each owner's bits.
fn place_strays(
  take filled: List<Filled>,
  bounds: [Int],
  edit rows: [u32],
  layout: ProofOnly<Layout>,
) -> (List<Segment>, List<List<u16>>) {
  proved require layout.is_sound() and layout.bounds == bounds
  proved require layout.awaits(rows, filled.map(each => each.bits), filled.map(each => each.strays))
  claim result.0 == filled.map(each => each.segment) and layout.is_full(rows, result.1)

  spec all = filled
  var segments = List<Segment>(), bits = List<List<u16>>(), strays = List<List<Stray>>()
  for i, each in take filled {
    invariant bits == all[..i].map(each => each.bits)
      and strays == all[..i].map(each => each.strays)

    Filled { segment, bits: own_bits, strays: own_strays } = take each
    segments.push(segment)
    bits.push(own_bits)
    strays.push(own_strays)
  }

  for i, list in strays {
    for j, stray in list {
      invariant layout.is_filled_up_to(rows, bits, strays, i, j)

      spec (earlier_rows, earlier_bits) = (rows, bits)
      rows[bounds[stray.owner] + stray.position] = stray.row
      bits[stray.owner][stray.position] = stray.bit
      proof placing(layout, stray, earlier_rows, earlier_bits, rows, bits)
    }
  }

  (segments, bits)
}

fn set_bases(edit blocks: [Block], bounds: [Int]) {
  claim every i, block in blocks {
    block == Block { ..(old blocks)[i], base: block.base } and bounds.get(block.owner) == block.base
  }

  for edit block in blocks { block.base = u32(bounds[block.owner]) }
}

// Starts with zero, and ends with the sum.
fn running_totals(sizes: [Int]) -> List<Int> {
  claim result.size == sizes.size + 1 and result[0] == 0
  claim every i, size in sizes { result[i + 1] == result[i] + size }

  var totals: List<Int> = [0]
  for i, size in sizes { totals.push(totals[i] + size) }
  totals
}

fn Plan.new(surveys: [Survey]) -> Plan {
  claim result.is_for(surveys)

  var plan = Plan { table: Table(surveys.sum(survey => survey.occupied.size)) }
  var reply_sizes = List.filled(surveys.size, 0)
  for segment, survey in surveys {
    invariant plan.visits.size == segment and plan.is_sound(surveys, reply_sizes)
    invariant plan.first_blocks.size == segment + 1
      and plan.first_blocks[segment] == plan.blocks.size
    invariant every j in 0..segment { plan.visits[j].size == surveys[j].occupied.size }
    invariant every owner in segment..reply_sizes.size { reply_sizes[owner] == 0 }

    var first_mask = 0
    plan.visits.push([])
    plan.guests.push([])
    plan.visits[segment].reserve_exact(survey.occupied.size)
    for i, occupied in survey.occupied {
      invariant plan.visits.size == segment + 1 and plan.is_sound(surveys, reply_sizes)
      invariant plan.first_blocks.size == segment + 1 and plan.visits[segment].size == i
      invariant every j in 0..segment { plan.visits[j].size == surveys[j].occupied.size }
      invariant every owner in segment + 1..reply_sizes.size { reply_sizes[owner] == 0 }
      invariant first_mask == ones_before(survey.occupied, i)

      plan.table.prefetch_ahead(survey.segment.keys, i)
      plan.add_visit(surveys, u32(segment), i, u32(first_mask), edit reply_sizes)
      first_mask += occupied.count_ones()
    }

    plan.first_blocks.push(plan.blocks.size)
  }

  number_slabs(edit plan.blocks)
  plan
}

// Notes that a segment reaches its block number i.
inline fn Plan.add_visit(
  edit self,
  surveys: [Survey],
  segment: u32,
  i: Size,
  first_mask: u32,
  edit reply_sizes: [Int],
) {
  proved require @is_sound(surveys, reply_sizes)
    and @visits.size == segment + 1
    and @first_blocks.size == segment + 1
  proved require i == @visits[segment].size
    and first_mask == ones_before(surveys[segment].occupied, i)
  claim @is_sound(surveys, reply_sizes) and @first_blocks == old @first_blocks
  claim @visits.size == segment + 1 and @visits[segment].size == i + 1
  claim every j in 0..segment { @visits[j] == (old @visits)[j] }
  claim every owner in segment + 1..reply_sizes.size {
    reply_sizes[owner] == (old reply_sizes)[owner]
  }

  occupied = surveys[segment].occupied[i]
  number = @table.add(surveys[segment].segment.keys[i])
  if number == @blocks.size { @blocks.push(Block { owner: segment }) }
  proof masks_combine(@blocks[number].occupied, occupied)
  @blocks[number].occupied |= occupied

  owner = @blocks[number].owner
  reply_end = reply_sizes[owner] + occupied.count_ones()
  visit = Visit { segment, number, occupied, first_mask, reply_end }
  prove every earlier in @visits[segment] { earlier.number != number }
  @visits[segment].push(visit)
  if owner != segment {
    prove every earlier in @guests[owner] { earlier.number != number or earlier.segment < segment }
    @guests[owner].push(visit)
    reply_sizes[owner] = reply_end
  }

  prove @has_visits(surveys)
  prove @has_guests()
}

// Puts each block's slabs after those of the one before.
fn number_slabs(edit blocks: [Block]) {
  claim every i, block in blocks {
    block == Block { ..(old blocks)[i], slab_end: block.slab_end }
  }

  claim are_numbered(blocks, blocks.size)

  var slab_count = 0
  for i, edit block in blocks {
    invariant slab_count >= 0
      and are_numbered(blocks, i)
      and every j in 0..i { blocks[j].slab_end <= slab_count }

    slab_count += block.occupied.count_ones()
    block.slab_end = u32(slab_count)
  }
}

// Returns how many slabs the blocks before this one have.
fn Plan.first_slab(self, number: Int) -> Int {
  claim result == slabs_before(@blocks, number)

  before = @blocks.get(number - 1) else return 0
  before.slab_end
}

// Combines the masks of an owner and its guests. The slabs are just those of its own blocks.
simd fn Plan.fill_slabs(self, surveys: [Survey], owner: Int, edit slabs: [Slab]) -> Replies {
  proved require @is_for(surveys) and 0 <= owner < surveys.size
  proved require slabs.size == @slab_bound(owner + 1) - @slab_bound(owner)
  claim @has_part(surveys, owner, slabs)
    and @has_replies(surveys, owner, result.masks, @guests[owner].size)
  claim @has_repeats(surveys, owner, result.repeats, @guests[owner].size)

  start = @first_slab(@first_blocks[owner])
  slabs.fill(Slab {})
  for i, visit in @visits[owner] {
    invariant @has_masks(surveys, owner, slabs, i)

    spec before = slabs
    block = @blocks[visit.number]
    if block.owner == owner { visit.add_own(surveys, block, start, edit slabs) }
    proof arriving(self, surveys, owner, before, slabs, i)
  }

  var masks = List<u64>(), repeats = List<u16>()
  for i, guest in @guests[owner] {
    // The guests so far have their cells in the slabs, and each has its reply.
    invariant @has_masks(surveys, owner, slabs, @visits[owner].size + i)
    invariant @has_replies(surveys, owner, masks, i) and @has_repeats(surveys, owner, repeats, i)

    spec (before, earlier) = (slabs, masks)
    count = guest.add_guest(surveys, @blocks[guest.number], start, edit slabs, edit masks)
    repeats.push(u16(count))
    proof counting(self, surveys, owner, before, i)
    proof arriving(self, surveys, owner, before, slabs, @visits[owner].size + i)
    proof replying(self, surveys, owner, before, earlier, masks, i)
  }

  count_cells(edit slabs)
  Replies { masks, repeats }
}

// Adds the visit's masks to its block's. The slabs are those from number `start` on.
inline fn Visit.add_own(self, surveys: [Survey], block: Block, start: Int, edit slabs: [Slab]) {
  proved require covers(block.occupied, @occupied)
  claim @is_added(surveys, block, start, old slabs, slabs, ones(@occupied))

  var left = @occupied
  for i, mask in @masks(surveys) {
    invariant left == without_lowest(@occupied, i)
      and @is_added(surveys, block, start, old slabs, slabs, i)

    proof next_flag(@occupied, i)
    slabs[block.slab_number(left.trailing_zeros()) - start].mask |= mask
    left &= left - 1
  }
}

// Does the same for a guest, and lists the cells that are new. Returns how many aren't.
inline fn Visit.add_guest(
  self,
  surveys: [Survey],
  block: Block,
  start: Int,
  edit slabs: [Slab],
  edit fresh: List<u64>,
) -> Int {
  proved require covers(block.occupied, @occupied)
  claim @is_added(surveys, block, start, old slabs, slabs, ones(@occupied))
  claim @is_answered(surveys, block, start, old slabs, old fresh, fresh, ones(@occupied))
  claim result == @overlap(surveys, block, start, old slabs, ones(@occupied))

  var left = @occupied, count = 0
  for i, mask in @masks(surveys) {
    invariant left == without_lowest(@occupied, i)
      and @is_added(surveys, block, start, old slabs, slabs, i)
    invariant count == @overlap(surveys, block, start, old slabs, i)

    proof next_flag(@occupied, i)
    edit known = slabs[block.slab_number(left.trailing_zeros()) - start].mask
    fresh.push(mask & ~known)
    count += (mask & known).count_ones()
    known |= mask
    left &= left - 1
  }

  count
}

inline fn Visit.masks(self, surveys: [Survey]) -> [u64] {
  claim result.size == ones(@occupied)
  claim every i, mask in result { mask == @mask(surveys, flag_at(@occupied, i)) }

  surveys[@segment].masks[@first_mask..][..@occupied.count_ones()]
}

// Sets where each slab's rows end.
inline fn count_cells(edit slabs: [Slab]) {
  claim is_counted(slabs) and every i, slab in slabs { slab.mask == (old slabs)[i].mask }

  var size = 0
  for i, edit slab in slabs {
    invariant every j in 0..slabs.size { slabs[j].mask == (old slabs)[j].mask }
    invariant are_in_turn(slabs, 0, i) and size == if i == 0 { 0 } else { slabs[i - 1].end }
    invariant every j in 0..i { ones(slabs[j].mask) <= slabs[j].end <= size }

    size += slab.mask.count_ones()
    slab.end = u32(size)
  }
}

// Gives each of a segment's new cells its row. The rows are just those of its own blocks.
simd fn Plan.fill_rows(
  self,
  segment: Segment,
  owner: Int,
  first_row: Int,
  slabs: [Slab],
  replies: [Replies],
  edit rows: [u32],
) -> Filled {
  proved require @keeps_apart(owner, segment.spots, slabs)
  claim @has_rows(segment, owner, first_row, slabs, replies, rows, result)

  // Another core may have the rows and slabs in its cache. Fetching them in order is much quicker
  // than waiting for each where it's needed.
  rows.fill(0)
  @prefetch_slabs(owner, slabs)

  visits = @visits[owner]
  blocks = visits.map(visit => @blocks[visit.number])
  placer = Placer {
    plan: self,
    owner,
    first_row,
    spots: segment.spots,
    visits,
    blocks,
    slabs,
    replies,
  }

  var filled = Filled {
    segment: Segment { keys: segment.keys, spots: [] },
    bits: List.filled(rows.size + lanes, 0),
    strays: [],
  }

  filled.segment.spots.reserve_exact(segment.spots.size)
  var at = 0
  while at < segment.spots.size {
    // Each new cell before `at` has its row, or is listed as a stray.
    invariant placer.has_done(at, rows, filled)

    at = placer.add_own_run(at, edit rows, edit filled)
    at = placer.add_guest_run(at, proof_only(rows), edit filled)
  }

  filled
}

// A cache line holds four slabs.
inline fn Plan.prefetch_slabs(self, owner: Int, slabs: [Slab]) {
  for at in @first_slab(@first_blocks[owner])..@first_slab(@first_blocks[owner + 1]) by 4 {
    slabs.prefetch(at)
  }
}

// One thread's job, which is to give a segment's cells their rows. They come in runs, of those in
// its own blocks and of those where it's a guest.
type Placer {
  plan: read Plan,
  owner: Int,
  first_row: Int,
  spots: [Spot],
  visits: [Visit],  // These two go by a block's number in the segment.
  blocks: [Block],
  slabs: [Slab],
  replies: [Replies],
}
  claim @plan.keeps_apart(@owner, @spots, @slabs) and @has_blocks()

// Places the run of the segment's own cells that starts at `from`, and returns where it ends.
inline fn Placer.add_own_run(self, from: Size, edit rows: [u32], edit filled: Filled) -> Size {
  proved require @has_done(from, rows, filled)
  claim @has_done(result, rows, filled)

  spec (earlier_rows, earlier_bits) = (rows, filled.bits)
  row = @first_row + filled.segment.spots.size
  count = place_own(@spots[from..], @blocks, u32(@owner), @slabs, row, edit rows, edit filled.bits)
  proof own_run(
    @plan, @owner, @first_row, @slabs, @replies, @spots, from, count, @blocks, filled.strays,
    earlier_rows, earlier_bits, rows, filled.bits,
  )
  filled.segment.spots.extend(@spots[from..from + count])
  from + count
}

// Goes through the run of a guest's cells that starts at `from`, and returns where it ends. Their
// rows are another thread's to write, so the new ones are listed as strays.
inline fn Placer.add_guest_run(
  self,
  from: Size,
  rows: ProofOnly<List<u32>>,
  edit filled: Filled,
) -> Size {
  proved require @has_done(from, rows, filled)
  claim @has_done(result, rows, filled)

  var at = from
  while @spots.get(at) is some(spot) and @blocks[spot_block(spot)].owner != @owner {
    (block, visit) = (@blocks[spot_block(spot)], @visits[spot_block(spot)])
    if @replies[block.owner].is_new(visit, spot) {
      filled.strays.push(block.stray(@slabs, spot, @first_row + filled.segment.spots.size))
      filled.segment.spots.push(spot)
    }

    at += 1
  }

  at
}

// Places cells up to the first that's in another segment's block, and returns how many it placed.
// Most cells come through this loop, so it does nothing else.
inline fn place_own(
  spots: [Spot],
  blocks: [Block],
  owner: u32,
  slabs: [Slab],
  first_row: Size,
  edit rows: [u32],
  edit bits: [u16],
) -> Size {
  require bits.size >= rows.size, first_row + spots.size <= max_cells
  claim result <= spots.size
    and is_placed(spots[..result], blocks, owner, slabs, first_row, old rows, old bits, rows, bits)

  for i, spot in spots {
    block = blocks[spot_block(spot)]
    if block.owner != owner { return i }
    position = block.spot_position(slabs, spot)
    prove position == place_in(blocks, slabs, spot)
    rows[position] = u32(first_row + i)
    bits[position] = u16(spot_bit(spot))
  }

  spots.size
}

// Whether a guest is the first segment to have one of its cells.
inline fn Replies.is_new(self, guest: Visit, spot: Spot) -> Bool {
  has(@masks[guest.reply_end - count_from(guest.occupied, spot_slab(spot))], spot_flag(spot))
}

// Says where a guest's cell belongs in this block, for place_strays to put it there.
inline fn Block.stray(self, slabs: [Slab], spot: Spot, row: Int) -> Stray {
  position = u32(@spot_position(slabs, spot))
  Stray { owner: @owner, position, row: u32(row), bit: u16(spot_bit(spot)) }
}

// Returns how far an occupied cell's row is from the block's base.
inline fn Block.spot_position(self, slabs: [Slab], spot: Spot) -> Int {
  slabs[@slab_number(spot_slab(spot))].position(spot_flag(spot))
}
