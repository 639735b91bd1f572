// Picks out the inputs that a cluster reads, by phase, and finds where their coarse cells are in a
// tile.

part proofs/phases

import ./cells { Cell, Stride }
import ./clusters { phase_key, phase_of }
import ./keys { Key, Place, cell_at, cell_in_block, corner_of }
import ./table { Table }
import ./tiles { add_block, halved_position, is_at, position_of, positions_of, tile_position }
import ./vectors {
  Columns, Pair, are_distinct, are_lanes_distinct, is_kept, is_picked, item, lanes, lanes_after,
  load, mask_of,
}

// Where a cell's coarse cell is in its block, if the cell is in this phase.
pub spec fn position_in_phase(cell: Cell, stride: Stride, phase: Int) -> Int? {
  opaque
  coarse = cell.coarsened(stride)
  if phase_of(cell, stride) == phase {
    tile_position(coarse.x & 15, coarse.y & 15, coarse.z & 15)
  } else {
    none
  }
}

// Whether a pair is the position and row of one of a block's first `size` cells that's in a phase.
pub spec fn is_input(
  key: u64,
  bits: [u16],
  rows: [u32],
  size: Int,
  stride: Stride,
  phase: Int,
  pair: Pair,
) -> Bool {
  any at in 0..size {
    item(rows, at) == pair.right
      and position_in_phase(cell_at(key, item(bits, at)), stride, phase) == pair.left
  }
}

// Adds the position and row of each of a block's first `size` cells to its phase, if that's wanted.
// The bits and rows need spares after them.
pub inline fn add_inputs(
  edit phases: [Columns],
  wanted: Table,
  stride: Stride,
  key: Key,
  bits: [u16],
  rows: [u32],
  size: Size,
) {
  proved require phases.size == wanted.keys.size and are_distinct(rows, size)
  proved require stride != Stride(1) or every phase in wanted.keys { phase == 0 }
  claim every i, phase in phases {
    every pair: Pair {
      phase.times(pair)
        == (old phases)[i].times(pair)
          + Int(is_input(key, bits, rows, size, stride, wanted.keys[i], pair))
    }
  }

  if stride == Stride(1) {
    add_block(edit phases[0], bits, rows, size, 0)
    prove phases.size == 1 and wanted.keys[0] == 0
    proof unstrided(key, bits, rows, size)
  } else if stride == Stride(2) {
    corner = corner_of(key).coarsened(Stride(2))
    origin = u16(position_of(corner.x & 15, corner.y & 15, corner.z & 15))
    add_halved(edit phases, wanted.keys, origin, bits, rows, size)
    proof halved(key, bits, rows, size, origin, wanted.keys)
  } else {
    for i, bit in bits[..size] {
      invariant every j, phase in phases {
        every pair: Pair {
          phase.times(pair)
            == (old phases)[j].times(pair)
              + Int(is_input(key, bits, rows, i, stride, wanted.keys[j], pair))
        }
      }

      add_input(edit phases, wanted, stride, Place { key, bit }.cell(), rows[i])
    }
  }
}

inline fn add_input(edit phases: [Columns], wanted: Table, stride: Stride, cell: Cell, row: u32) {
  proved require phases.size == wanted.keys.size
  claim every i, phase in phases {
    every pair: Pair {
      phase.times(pair)
        == (old phases)[i].times(pair)
          + Int(pair.right == row and position_in_phase(cell, stride, wanted.keys[i]) == pair.left)
    }
  }

  phase = wanted.find(phase_key(cell, stride)) else return
  coarse = cell.coarsened(stride)
  phases[phase].add(u32(position_of(coarse.x & 15, coarse.y & 15, coarse.z & 15)), row)
}

simd fn add_halved(
  edit phases: [Columns],
  wanted: [u64],
  origin: u16,
  bits: [u16],
  rows: [u32],
  size: Size,
) {
  require wanted.size == phases.size
  proved require are_distinct(rows, size)
  claim every i, phase in phases {
    every pair: Pair {
      phase.times(pair)
        == (old phases)[i].times(pair) + Int(is_halved(bits, rows, size, origin, wanted[i], pair))
    }
  }

  for edit phase in phases { phase.make_room(size) }

  for at in 0..size by lanes {
    keys = parities(bits, at)
    (positions, own_rows) = (positions_of(bits, at, origin, 1), load(rows, at))
    for i, edit phase in phases {
      invariant every j in 0..phases.size {
        done = if j < i { min(at + lanes, size) } else { at }
        every pair: Pair {
          phases[j].times(pair)
            == (old phases)[j].times(pair)
              + Int(is_halved(bits, rows, done, origin, wanted[j], pair))
        }
      }

      key = u32(wanted[i])
      dropped = mask_of(lane => keys[lane] != key) | lanes_after(size - at)
      proof picking_phase(bits, rows, size, origin, key, at, positions, own_rows, dropped)
      phase.add_without(positions, own_rows, dropped)
    }
  }
}

// Returns the phase_key of some of a block's cells at a stride of 2.
inline fn parities(bits: [u16], at: Int) -> [u32; lanes] {
  claim every lane in 0..lanes { result[lane] == parity_of(item(bits, at + lane)) }

  part = bits[at..at + lanes]
  var keys = [u32(0); lanes]
  for lane in 0..lanes {
    bit = u32(part[lane])
    keys[lane] = ((bit >> 2) & 4) | ((bit >> 7) & 2) | (bit & 1)
  }

  keys
}
