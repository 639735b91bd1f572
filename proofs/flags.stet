// Facts about a mask's flags and their ranks.

part of flags

pub proof fn ones_add_up(masks: [u64], low: Int, high: Int) {
  require 0 <= low < high <= masks.size
  claim ones_before(masks, low) + ones(masks[low]) <= ones_before(masks, high)
}

pub proof fn rank_steps(mask: u64, flag: Int) {
  require 0 <= flag < 64
  claim rank(mask, flag + 1) == rank(mask, flag) + Int(is_set(mask, flag))

  rest = mask >> flag
  prove rest.count_ones() == (rest >> 1).count_ones() + Int(rest & 1) by bits
  prove if flag < 63 { rest >> 1 == mask >> (flag + 1) } else { rest >> 1 == 0 } by bits
}

pub proof fn rank_grows(mask: u64, low: Int, high: Int) {
  require 0 <= low < high <= 64
  decreases high - low
  claim rank(mask, low) + Int(is_set(mask, low)) <= rank(mask, high)

  rank_steps(mask, high - 1)
  if low < high - 1 { rank_grows(mask, low, high - 1) }
}

proof fn lowest_is_cleared(mask: u64, count: Int) {
  require 0 <= count <= ones(mask)
  decreases count

  spec left = without_lowest(mask, count)
  claim ones(left) == ones(mask) - count
  claim left == 0 or mask >> left.trailing_zeros() == left >> left.trailing_zeros()

  if count > 0 {
    lowest_is_cleared(mask, count - 1)
    clearing(mask, without_lowest(mask, count - 1))
  }
}

proof fn clearing(mask: u64, left: u64) {
  require left != 0, mask >> left.trailing_zeros() == left >> left.trailing_zeros()

  spec next = left & (left -% 1)
  claim next.count_ones() == left.count_ones() - 1 by bits
  claim next == 0 or mask >> next.trailing_zeros() == next >> next.trailing_zeros() by bits
}

proof fn lowest_flag(left: u64) {
  require left != 0
  claim left.trailing_zeros() < 64 and (left >> left.trailing_zeros()) & 1 == 1
  claim (left >> left.trailing_zeros()).count_ones() == left.count_ones()
}

pub proof fn numbers_have_flags(mask: u64, number: Int) {
  about flag_at(mask, number)
  claim if 0 <= number < ones(mask) {
    0 <= flag_at(mask, number) < 64
      and is_set(mask, flag_at(mask, number))
      and rank(mask, flag_at(mask, number)) == number
  }

  if 0 <= number < ones(mask) {
    lowest_is_cleared(mask, number)
    lowest_flag(without_lowest(mask, number))
  }
}

pub proof fn flags_have_numbers(mask: u64, flag: Int) {
  about rank(mask, flag)
  claim 0 <= rank(mask, flag) <= ones(mask)
  claim if is_set(mask, flag) {
    rank(mask, flag) < ones(mask) and flag_at(mask, rank(mask, flag)) == flag
  }

  if 0 <= flag < 64 {
    rank_grows(mask, flag, 64)
    if flag > 0 { rank_grows(mask, 0, flag) }
    if is_set(mask, flag) {
      other = flag_at(mask, rank(mask, flag))
      if flag < other { rank_grows(mask, flag, other) }
    }
  }
}

// The step of a loop that goes through a mask's flags.
pub proof fn next_flag(mask: u64, count: Int) {
  require 0 <= count <= ones(mask)

  spec left = without_lowest(mask, count)
  claim (left == 0) == (count == ones(mask)) and left.trailing_zeros() == flag_at(mask, count)
  claim if left != 0 { without_lowest(mask, count + 1) == left & (left - 1) }

  lowest_is_cleared(mask, count)
}

pub proof fn masks_combine(a: u64, b: u64) {
  claim every flag in 0..64 { is_set(a | b, flag) == (is_set(a, flag) or is_set(b, flag)) }
  claim every flag in 0..64 {
    is_set(a & ~b, flag) == (is_set(a, flag) and not is_set(b, flag))
  }
}

pub proof fn masks_overlap(a: u64, b: u64) {
  claim every flag in 0..64 { is_set(a & b, flag) == (is_set(a, flag) and is_set(b, flag)) }
}

// The lowest and highest of the flags that two masks share.
pub proof fn outer_flags(a: u64, b: u64) {
  spec (first, last) = ((a & b).trailing_zeros(), (a & b).bit_width() - 1)
  claim a & b == 0
    or (is_set(a, first) and is_set(b, first) and is_set(a, last) and is_set(b, last))
  claim every flag in 0..64 {
    if is_set(a, flag) and is_set(b, flag) { a & b != 0 and first <= flag <= last }
  }
}

pub proof fn setting(mask: u64, flag: Flag) {
  spec after = mask | (u64(1) << flag)
  claim every other in 0..64 {
    is_set(after, other) == (is_set(mask, other) or other == flag)
  }

  claim (after == mask) == is_set(mask, flag)
}

pub proof fn set_flags(mask: u64, flag: Int) {
  about is_set(mask, flag)
  claim if is_set(mask, flag) { 0 <= flag < 64 and mask != 0 }
}
