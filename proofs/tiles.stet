// How each vector's worth of cells adds to what a tile has taken or paired.

part of tiles

proof fn appending(
  left: [u32],
  right: [u32],
  start: Int,
  bits: [u16],
  rows: [u32],
  size: Int,
  origin: Int,
) {
  require start >= 0, size >= 0
  require every at in 0..size {
    item(left, start + at) == origin + bit_position(item(bits, at))
      and item(right, start + at) == item(rows, at)
  }

  decreases size
  claim every pair: Pair {
    added = times_listed(left, right, start + size, pair) - times_listed(left, right, start, pair)
    added >= 0
      and (added > 0) == is_at(bits, rows, size, origin, pair)
      and (added <= 1 or not are_distinct(rows, size))
  }

  if size > 0 { appending(left, right, start, bits, rows, size - 1, origin) }
}

proof fn clipping(
  bits: [u16],
  rows: [u32],
  size: Int,
  clip: Clip,
  at: Int,
  found: [u32; lanes],
  own: [u32; lanes],
  dropped: u8,
) {
  require 0 <= at < size, are_distinct(rows, size)
  require every lane in 0..lanes {
    own[lane] == item(rows, at + lane)
      and is_kept(dropped, lane) == (at + lane < size and clip.has(item(bits, at + lane)))
      and (at + lane >= size
        or found[lane] == u32.wrap(clip.origin + bit_position(item(bits, at + lane))))
  }

  claim are_lanes_distinct(found, own, dropped)
  claim every pair: Pair {
    is_clipped(bits, rows, min(at + lanes, size), clip, pair)
      == (is_clipped(bits, rows, at, clip, pair) or is_picked(found, own, dropped, lanes, pair))
  }
}

proof fn hitting(
  rows: [u32],
  positions: [u32],
  inputs: [u32],
  size: Int,
  at: Int,
  shift: Int,
  own: [u32; lanes],
  outputs: [u32; lanes],
  dropped: u8,
) {
  require at >= 0, are_distinct(inputs, size)
  require every lane in 0..lanes {
    own[lane] == item(inputs, at + lane)
      and rows.get(item(positions, at + lane) + shift) == outputs[lane]
      and is_kept(dropped, lane) == (outputs[lane] != vacant)
      and (at + lane < size or outputs[lane] == vacant)
  }

  claim are_lanes_distinct(own, outputs, dropped)
  claim every pair: Pair {
    Int(is_hit(rows, positions, inputs, min(at + lanes, size), shift, pair))
      == Int(is_hit(rows, positions, inputs, min(at, size), shift, pair))
        + Int(is_picked(own, outputs, dropped, lanes, pair))
  }
}

proof fn sliced(rows: [u32], inputs: Columns, shift: Int, whole: Int) {
  require 0 <= shift <= rows.size, inputs.size <= whole
  claim if whole <= min(inputs.left.size, inputs.right.size) {
    every r in 0..max_run {
      every pair: Pair {
        is_hit(rows[shift..], inputs.left[..whole], inputs.right[..whole], inputs.size, r, pair)
          == is_hit(rows, inputs.left, inputs.right, inputs.size, shift + r, pair)
      }
    }
  }
}
