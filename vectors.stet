// Picks some of eight numbers at once, without a branch for each.

// As many rows as a vector has room for on most processors.
pub const lanes = 8

pub type Lane = Int where 0 <= it < lanes

// For each mask, the lanes whose bits are set come first.
const orders: List<[u8; lanes]> = List.filled_by(256, mask => order_of(mask))

fn order_of(mask: Int) -> [u8; lanes] {
  var order = [u8(0); lanes], count = 0
  for lane in 0..lanes {
    if (mask >> lane) & 1 == 1 {
      order[count] = u8(lane)
      count += 1
    }
  }

  order
}

pub inline fn mask_of(is_wanted: fn(Lane) -> Bool) -> u8 {
  var mask: u8 = 0
  for lane in 0..lanes {
    mask |= if is_wanted(lane) { u8(1) << lane } else { 0 }
  }

  mask
}

// Writes the items whose bits are set in `mask` to `out`, starting at `at`. It always writes all
// eight places, so `out` needs room for them, and whatever follows the chosen items is junk.
pub inline fn store_chosen(items: [u32; lanes], mask: u8, edit out: [u32], at: Int) {
  order = orders[mask]
  var chosen = [u32(0); lanes]
  for lane in 0..lanes { chosen[lane] = items[order[lane] & 7] }
  edit places = out[at..at + lanes]
  for lane in 0..lanes { places[lane] = chosen[lane] }
}

pub inline fn load(items: [u32], at: Int) -> [u32; lanes] {
  part = items[at..at + lanes]
  var loaded = [u32(0); lanes]
  for lane in 0..lanes { loaded[lane] = part[lane] }
  loaded
}
