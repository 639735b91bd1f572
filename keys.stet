// Packs coordinates into keys.
//
// Space is divided into bricks of 4 x 4 x 4 cells, so that one 64-bit mask can say which cells of a
// brick are occupied, and one probe can find them all. A cell is named by its brick's key and its
// bit in that mask:
//
//   key   scan, x, y and z, in 16 bits each. They count bricks from the grid's lowest corner
//   bit   x, y and z, in 2 bits each. They count cells from the brick's lowest corner

must not panic

import ./cells { Cell, Offset, min_coordinate }

pub type Bit = Int where 0 <= it < 64

// Where a cell is kept.
pub data Place { key: u64, bit: Bit }

// Returns none for a cell that's out of range.
pub fn place_of(cell: Cell) -> Place? {
  claim (result is not none) == cell.is_in_range()

  // Since the cell can be read back, no two cells share a place.
  claim if result is some(place) { place.cell() == cell }

  if not cell.is_in_range() { return none }
  x = cell.x - min_coordinate
  y = cell.y - min_coordinate
  z = cell.z - min_coordinate
  Place {
    key: pack(u16(cell.scan), u16(x >> 2), u16(y >> 2), u16(z >> 2)),
    bit: (x & 3) * 16 + (y & 3) * 4 + (z & 3),
  }
}

pub fn Place.cell(self) -> Cell {
  claim result.is_in_range()

  (scan, x, y, z) = unpack(@key)
  Cell {
    scan,
    x: min_coordinate + Int(x) * 4 + (@bit >> 4),
    y: min_coordinate + Int(y) * 4 + ((@bit >> 2) & 3),
    z: min_coordinate + Int(z) * 4 + (@bit & 3),
  }
}

// Returns the key of the brick that's `step` bricks away, or none if that's out of range. Adding to
// the whole key would be quicker, but a carry could then reach the next axis or the next scan.
pub inline fn moved(key: u64, step: Offset) -> u64? {
  spec from = Place { key, bit: 0 }.cell()
  spec to = Cell {
    scan: from.scan,
    x: from.x + 4 * step.x,
    y: from.y + 4 * step.y,
    z: from.z + 4 * step.z,
  }

  claim (result is not none) == to.is_in_range()
  claim if result is some(found) { Place { key: found, bit: 0 }.cell() == to }

  (scan, x, y, z) = unpack(key)
  pack(scan, try u16.of(Int(x) + step.x), try u16.of(Int(y) + step.y), try u16.of(Int(z) + step.z))
}

fn pack(scan: u16, x: u16, y: u16, z: u16) -> u64 {
  claim unpack(result) == (scan, x, y, z)

  (u64(scan) << 48) | (u64(x) << 32) | (u64(y) << 16) | u64(z)
}

fn unpack(key: u64) -> (u16, u16, u16, u16) {
  (u16(key >> 48), u16.wrap(key >> 32), u16.wrap(key >> 16), u16.wrap(key))
}
