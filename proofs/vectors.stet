// How writing to two lists changes the pairs that they have.

part of vectors

pub proof fn same_pairs(left: [u32], right: [u32], new_left: [u32], new_right: [u32], count: Int) {
  require every at in 0..count {
    item(new_left, at) == item(left, at) and item(new_right, at) == item(right, at)
  }

  decreases count
  claim every pair: Pair {
    times_listed(new_left, new_right, count, pair) == times_listed(left, right, count, pair)
  }

  if count > 0 { same_pairs(left, right, new_left, new_right, count - 1) }
}

pub proof fn picking(
  left: [u32; lanes],
  right: [u32; lanes],
  dropped: u8,
  old_left: [u32],
  old_right: [u32],
  new_left: [u32],
  new_right: [u32],
  at: Int,
) {
  require is_stored(left, dropped, old_left, new_left, at),
    is_stored(right, dropped, old_right, new_right, at)
  require are_lanes_distinct(left, right, dropped)
  claim every pair: Pair {
    times_listed(new_left, new_right, at + kept_before(dropped, lanes), pair)
      == times_listed(old_left, old_right, at, pair)
        + Int(is_picked(left, right, dropped, lanes, pair))
  } by {
    prove every count in 0..lanes + 1 {
      times_listed(new_left, new_right, at + kept_before(dropped, count), pair)
        == times_listed(new_left, new_right, at, pair)
          + Int(is_picked(left, right, dropped, count, pair))
    }
  }
}

pub proof fn listed_twice(left: [u32], right: [u32], count: Int, i: Int, j: Int) {
  require 0 <= i < j < count, item(left, i) == item(left, j), item(right, i) == item(right, j)
  decreases count
  claim times_listed(left, right, count, Pair { left: item(left, i), right: item(right, i) }) >= 2

  if j < count - 1 { listed_twice(left, right, count - 1, i, j) }
}

pub proof fn swapped_pairs(left: [u32], right: [u32], count: Int) {
  decreases count
  claim every pair: Pair {
    times_listed(right, left, count, pair)
      == times_listed(left, right, count, Pair { left: pair.right, right: pair.left })
  }

  if count > 0 { swapped_pairs(left, right, count - 1) }
}
