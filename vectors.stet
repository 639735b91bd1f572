// Picks some of eight numbers at once, without a branch for each.

// As many rows as a vector has room for on most processors.
pub const lanes = 8

pub type Lane = Int where 0 <= it < lanes

// For each mask, the lanes whose bits are clear come first.
const orders: List<[Source; lanes]> = List.filled_by(256, mask => order_of(mask))

type Source = u32 where it < lanes

fn order_of(mask: Int) -> [Source; lanes] {
  var order: [Source; lanes] = [0; lanes], count = 0
  for lane in 0..lanes {
    if (mask >> lane) & 1 == 0 {
      order[count] = u32(lane)
      count += 1
    }
  }

  order
}

pub inline fn mask_of(is_set: fn(Lane) -> Bool) -> u8 {
  var mask: u8 = 0
  for lane in 0..lanes {
    mask |= if is_set(lane) { u8(1) << lane } else { 0 }
  }

  mask
}

// Returns the mask of the lanes after the first `count`.
pub inline fn lanes_after(count: Size) -> u8 { u8.wrap(255 << min(count, lanes)) }

pub inline fn load(items: [u32], at: Int) -> [u32; lanes] {
  part = items[at..at + lanes]
  var loaded = [u32(0); lanes]
  for lane in 0..lanes { loaded[lane] = part[lane] }
  loaded
}

// Writes the items to `out` from `at` on, apart from those whose bits are set in `dropped`. It
// always writes all eight places, so `out` needs room for them, and whatever follows the items is
// junk.
pub inline fn store_without(items: [u32; lanes], dropped: u8, edit out: [u32], at: Int) {
  order = orders[dropped]
  var kept = [u32(0); lanes]
  for lane in 0..lanes { kept[lane] = items[order[lane]] }
  edit places = out[at..at + lanes]
  for lane in 0..lanes { places[lane] = kept[lane] }
}

pub inline fn kept_count(dropped: u8) -> Int { lanes - dropped.count_ones() }

// Two lists that are filled side by side, a vector at a time. Only the first `size` of each count,
// and the rest is room for more.
pub data Columns { left: List<u32> = [], right: List<u32> = [], size: Size = 0 }

// Makes room for some more, and for the junk after them.
pub inline fn Columns.make_room(edit self, more: Size) {
  if @left.size < @size + more + lanes { @grow(@size + more + lanes) }
}

// The room is cleared a little at a time, so that it's still in the cache when it's filled.
fn Columns.grow(edit self, size: Size) {
  @left.grow_to(size + min(size, 256), 0)
  @right.grow_to(size + min(size, 256), 0)
}

pub inline fn Columns.add(edit self, left: u32, right: u32) {
  @make_room(1)
  (@left[@size], @right[@size]) = (left, right)
  @size += 1
}

// There has to be room for them.
pub inline fn Columns.add_without(edit self, left: [u32; lanes], right: [u32; lanes], dropped: u8) {
  store_without(left, dropped, edit @left, @size)
  store_without(right, dropped, edit @right, @size)
  @size += kept_count(dropped)
}
