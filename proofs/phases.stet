// Why the code for strides of 1 and 2 rounds just as Cell.coarsened does.

part of phases

spec fn parity_of(bit: Int) -> Int { ((bit >> 4) & 1) * 4 + ((bit >> 8) & 1) * 2 + (bit & 1) }

spec fn is_halved(
  bits: [u16],
  rows: [u32],
  size: Int,
  origin: Int,
  phase: Int,
  pair: Pair,
) -> Bool {
  any at in 0..size {
    item(rows, at) == pair.right
      and parity_of(item(bits, at)) == phase
      and origin + halved_position(item(bits, at)) == pair.left
  }
}

proof fn unstrided(key: u64, bits: [u16], rows: [u32], size: Int) {
  claim every pair: Pair {
    is_input(key, bits, rows, size, Stride(1), 0, pair) == is_at(bits, rows, size, 0, pair)
  }
}

proof fn halved(key: u64, bits: [u16], rows: [u32], size: Int, origin: Int, wanted: [u64]) {
  spec corner = cell_at(key, 0).coarsened(Stride(2))

  require origin == tile_position(corner.x & 15, corner.y & 15, corner.z & 15)

  claim every phase in wanted {
    every pair: Pair {
      is_input(key, bits, rows, size, Stride(2), phase, pair)
        == is_halved(bits, rows, size, origin, phase, pair)
    }
  }

  prove every phase in wanted {
    every at in 0..size {
      position_in_phase(cell_at(key, item(bits, at)), Stride(2), phase)
        == if parity_of(item(bits, at)) == phase {
          origin + halved_position(item(bits, at))
        } else {
          none
        }
    }
  } by {
    halved_cell(key, item(bits, at), phase)
  }
}

proof fn halved_cell(key: u64, bit: Int, phase: Int) {
  spec corner = cell_at(key, 0).coarsened(Stride(2))
  spec origin = tile_position(corner.x & 15, corner.y & 15, corner.z & 15)
  claim position_in_phase(cell_at(key, bit), Stride(2), phase)
    == if parity_of(bit) == phase { origin + halved_position(bit) } else { none }

  cell_in_block(key, bit)
  cell = cell_at(key, bit)
  coarse = cell.coarsened(Stride(2))
  prove coarse.x & 15 == (corner.x & 15) + ((bit >> 5) & 7)
  prove cell.x.floor_mod(2) == (bit >> 4) & 1
    and cell.y.floor_mod(2) == (bit >> 8) & 1
    and cell.z.floor_mod(2) == bit & 1
}

proof fn picking_phase(
  bits: [u16],
  rows: [u32],
  size: Int,
  origin: Int,
  phase: Int,
  at: Int,
  positions: [u32; lanes],
  own: [u32; lanes],
  dropped: u8,
) {
  require 0 <= at < size, are_distinct(rows, size)
  require every lane in 0..lanes {
    own[lane] == item(rows, at + lane)
      and positions[lane] == origin + halved_position(item(bits, at + lane))
      and is_kept(dropped, lane) == (at + lane < size and parity_of(item(bits, at + lane)) == phase)
  }

  claim are_lanes_distinct(positions, own, dropped)
  claim every pair: Pair {
    Int(is_halved(bits, rows, min(at + lanes, size), origin, phase, pair))
      == Int(is_halved(bits, rows, at, origin, phase, pair))
        + Int(is_picked(positions, own, dropped, lanes, pair))
  }
}
