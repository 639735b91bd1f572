// Picks out the inputs that a cluster reads, by phase, and finds where their coarse cells are in a
// tile.

import ./cells { Stride }
import ./clusters { phase_key }
import ./keys { Key, Place, corner_of }
import ./table { Table }
import ./tiles { add_block, position_of, positions_of }
import ./vectors { Columns, lanes, lanes_after, load, mask_of }

// Adds the position and row of each of a block's first `size` cells to its phase, if that's wanted.
// The bits and rows need spares after them.
pub inline fn add_inputs(
  edit phases: [Columns],
  wanted: Table,
  stride: Stride,
  key: Key,
  bits: [u16],
  rows: [u32],
  size: Size,
) {
  if stride == Stride(1) {
    add_block(edit phases[0], bits, rows, size, 0)
  } else if stride == Stride(2) {
    corner = corner_of(key).coarsened(Stride(2))
    origin = u16(position_of(corner.x & 15, corner.y & 15, corner.z & 15))
    add_halved(edit phases, wanted.keys, origin, bits, rows, size)
  } else {
    for i, bit in bits[..size] {
      cell = Place { key, bit }.cell()
      phase = wanted.find(phase_key(cell, stride)) else continue
      coarse = cell.coarsened(stride)
      phases[phase].add(u32(position_of(coarse.x & 15, coarse.y & 15, coarse.z & 15)), rows[i])
    }
  }
}

simd fn add_halved(
  edit phases: [Columns],
  wanted: [u64],
  origin: u16,
  bits: [u16],
  rows: [u32],
  size: Size,
) {
  require wanted.size == phases.size

  for edit phase in phases { phase.make_room(size) }
  for at in 0..size by lanes {
    part = bits[at..at + lanes]
    var keys = [u32(0); lanes]
    for lane in 0..lanes {
      bit = u32(part[lane])
      keys[lane] = ((bit >> 2) & 4) | ((bit >> 7) & 2) | (bit & 1)
    }

    (positions, own_rows) = (positions_of(bits, at, origin, 1), load(rows, at))
    for i, edit phase in phases {
      key = u32(wanted[i])
      phase.add_without(
        positions,
        own_rows,
        mask_of(lane => keys[lane] != key) | lanes_after(size - at),
      )
    }
  }
}
