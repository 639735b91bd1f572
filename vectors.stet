// Picks some of eight numbers at once, without a branch for each.

part proofs/vectors

// As many rows as a vector has room for on most processors.
pub const lanes = 8

pub type Lane = Int where 0 <= it < lanes

// For each mask, the lanes whose bits are clear come first.
const orders: List<[PickedLane; lanes]> = List.filled_by(256, mask => order_of(mask))

type PickedLane = u32 where it < lanes

fn order_of(mask: Int) -> [PickedLane; lanes] {
  claim every lane in 0..lanes {
    if is_kept(mask, lane) { result.get(kept_before(mask, lane)) == lane }
  }

  var order: [PickedLane; lanes] = [0; lanes], count = 0
  for lane in 0..lanes {
    invariant count == kept_before(mask, lane)
    invariant every done in 0..lane {
      if is_kept(mask, done) {
        kept_before(mask, done) < count and order.get(kept_before(mask, done)) == done
      }
    }

    if (mask >> lane) & 1 == 0 {
      order[count] = u32(lane)
      count += 1
    }
  }

  order
}

pub spec fn is_kept(dropped: Int, lane: Int) -> Bool {
  0 <= lane < lanes and (dropped >> lane) & 1 == 0
}

pub spec fn kept_before(dropped: Int, lane: Int) -> Int {
  claim 0 <= result <= max(lane, 0)

  if lane <= 0 {
    0
  } else {
    kept_before(dropped, lane - 1) + Int(is_kept(dropped, lane - 1))
  }
}

pub inline fn mask_of(is_set: fn(Lane) -> Bool) -> u8 {
  claim every lane in 0..lanes { is_kept(result, lane) == not is_set(lane) }

  var mask: u8 = 0
  for lane in 0..lanes {
    mask |= if is_set(lane) { u8(1) << lane } else { 0 }
  }

  mask
}

// Returns the mask of the lanes after the first `count`.
pub inline fn lanes_after(count: Size) -> u8 {
  claim every lane in 0..lanes { is_kept(result, lane) == (lane < count) }

  u8.wrap(255 << min(count, lanes))
}

pub inline fn load(items: [u32], at: Int) -> [u32; lanes] {
  claim every lane in 0..lanes { items.get(at + lane) == result[lane] }

  part = items[at..at + lanes]
  var loaded = [u32(0); lanes]
  for lane in 0..lanes { loaded[lane] = part[lane] }
  loaded
}

// Writes the items to `out` from `at` on, apart from those whose bits are set in `dropped`. It
// always writes all eight places, so `out` needs room for them, and whatever follows the items is
// junk.
pub inline fn store_without(items: [u32; lanes], dropped: u8, edit out: [u32], at: Int) {
  claim is_stored(items, dropped, old out, out, at)

  order = orders[dropped]
  var kept = [u32(0); lanes]
  for lane in 0..lanes { kept[lane] = items[order[lane]] }
  edit places = out[at..at + lanes]
  for lane in 0..lanes { places[lane] = kept[lane] }
}

pub inline fn kept_count(dropped: u8) -> Int {
  claim result == kept_before(dropped, lanes)

  lanes - dropped.count_ones()
}

// Two lists that are filled side by side, a vector at a time. Only the first `size` of each count,
// and the rest is room for more.
pub data Columns { left: List<u32> = [], right: List<u32> = [], size: Size = 0 }

// A number from each of two lists, at the same position.
pub spec data Pair { left: Int, right: Int }

// How many of the first `count` positions have the pair.
pub spec fn times_listed(left: [u32], right: [u32], count: Int, pair: Pair) -> Int {
  claim result >= 0
  claim (result > 0) == any at in 0..count {
    item(left, at) == pair.left and item(right, at) == pair.right
  }

  if count <= 0 { return 0 }
  is_last = item(left, count - 1) == pair.left and item(right, count - 1) == pair.right
  times_listed(left, right, count - 1, pair) + Int(is_last)
}

// New room is filled with zeros, so growing a list doesn't change any of these.
pub spec fn item(list: [u32], at: Int) -> Int { list.get(at) else 0 }

pub spec fn are_distinct(rows: [u32], count: Int) -> Bool {
  every j in 0..count {
    every i in 0..j { item(rows, i) != item(rows, j) }
  }
}

pub spec fn Columns.times(self, pair: Pair) -> Int { times_listed(@left, @right, @size, pair) }

// Makes room for some more, and for the junk after them.
pub inline fn Columns.make_room(edit self, more: Size) {
  claim @size == old @size and every pair: Pair { @times(pair) == (old self).times(pair) }

  if @left.size < @size + more + lanes { @grow(@size + more + lanes) }
}

// The room is cleared a little at a time, so that it's still in the cache when it's filled.
fn Columns.grow(edit self, size: Size) {
  claim @size == old @size and every pair: Pair { @times(pair) == (old self).times(pair) }

  @left.grow_to(size + min(size, 256), 0)
  @right.grow_to(size + min(size, 256), 0)
}

pub inline fn Columns.add(edit self, left: u32, right: u32) {
  claim every pair: Pair {
    @times(pair) == (old self).times(pair) + Int(pair == Pair { left, right })
  }

  @make_room(1)
  (@left[@size], @right[@size]) = (left, right)
  @size += 1
}

// Fills out the last vector of the left list.
pub inline fn Columns.pad(edit self, value: u32) {
  claim @size == old @size and @right == old @right
  claim every at in 0..@size { item(@left, at) == item(old @left, at) }
  claim every at in @size..@size + lanes { item(@left, at) == value }

  @left[@size..@size + lanes].fill(value)
}

// Adds the pair in each lane that isn't dropped, and no other. There has to be room for them.
pub inline fn Columns.add_without(edit self, left: [u32; lanes], right: [u32; lanes], dropped: u8) {
  claim if are_lanes_distinct(left, right, dropped) {
    every pair: Pair {
      @times(pair) == (old self).times(pair) + Int(is_picked(left, right, dropped, lanes, pair))
    }
  }

  store_without(left, dropped, edit @left, @size)
  store_without(right, dropped, edit @right, @size)
  proof if are_lanes_distinct(left, right, dropped) {
    picking(left, right, dropped, old @left, old @right, @left, @right, @size)
  }

  @size += kept_count(dropped)
}

pub spec fn is_stored(
  items: [u32; lanes],
  dropped: u8,
  before: [u32],
  after: [u32],
  at: Int,
) -> Bool {
  at >= 0 and (every i in 0..at { item(after, i) == item(before, i) }) and every lane in 0..lanes {
    if is_kept(dropped, lane) { item(after, at + kept_before(dropped, lane)) == items[lane] }
  }
}

// Whether one of the first `count` lanes has the pair, and is kept.
pub spec fn is_picked(
  left: [u32; lanes],
  right: [u32; lanes],
  dropped: u8,
  count: Int,
  pair: Pair,
) -> Bool {
  any lane in 0..count {
    is_kept(dropped, lane) and left[lane] == pair.left and right[lane] == pair.right
  }
}

pub spec fn are_lanes_distinct(left: [u32; lanes], right: [u32; lanes], dropped: u8) -> Bool {
  every b in 0..lanes {
    every a in 0..b {
      if is_kept(dropped, a) and is_kept(dropped, b) { left[a] != left[b] or right[a] != right[b] }
    }
  }
}
