// A mask says which of 64 things are there, and those are kept together in the order of their
// flags.

part proofs/flags

import ./keys { Flag }

pub inline fn has(mask: u64, flag: Flag) -> Bool {
  claim result == is_set(mask, flag)

  (mask >> flag) & 1 == 1
}

// Counting back from the end shares its shift with `has`.
pub inline fn count_from(mask: u64, flag: Flag) -> Int {
  claim result == ones(mask) - rank(mask, flag)

  (mask >> flag).count_ones()
}

pub spec fn is_set(mask: u64, flag: Int) -> Bool {
  opaque
  has_bit(mask, flag)
}

pub spec fn ones(mask: u64) -> Int {
  opaque

  claim 0 <= result <= 64 and (result == 0) == (mask == 0)

  mask.count_ones()
}

// How many flags are set below this one.
pub spec fn rank(mask: u64, flag: Int) -> Int {
  opaque
  if flag <= 0 { 0 } else if flag >= 64 { ones(mask) } else { ones(mask) - ones(mask >> flag) }
}

// What's left of a mask once its lowest flags are cleared.
pub spec fn without_lowest(mask: u64, count: Int) -> u64 {
  if count <= 0 { return mask }
  left = without_lowest(mask, count - 1)
  left & (left -% 1)
}

// The set flag that has this rank.
pub spec fn flag_at(mask: u64, number: Int) -> Int {
  opaque
  without_lowest(mask, number).trailing_zeros()
}

// How many flags the first `count` masks have in all.
pub spec fn ones_before(masks: [u64], count: Int) -> Int {
  claim result >= 0

  if count <= 0 {
    0
  } else {
    ones_before(masks, count - 1) + ones(masks.get(count - 1) else 0)
  }
}
