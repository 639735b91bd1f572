// Packs coordinates into keys.
//
// Space is divided into blocks of 16 x 16 x 16 cells, so that one probe can find many cells. A cell
// is named by its block's key and its bit among the block's 4,096:
//
//   key   scan in 16 bits, then x, y and z in 14 each. They count blocks from the lowest corner
//   bit   y, x and z, in 4 bits each. They count cells from the block's lowest corner
//
// A camera's pixels come in lines along x, so putting y first keeps each line's cells together.

part proofs/keys

must not panic

import ./cells { Cell, Offset, Stride, min_coordinate }

pub const block_side = 16

pub type Key = u64 where it < 1 << 58
pub type Bit = Int where 0 <= it < 4096

// One of a mask's 64 bits.
pub type Flag = Int where 0 <= it < 64

// Where a cell is kept.
pub data Place { key: Key, bit: Bit }

// Which of its block's masks has the cell, and which bit of that mask.
pub inline fn Place.slab(self) -> Flag { @bit >> 6 }

pub inline fn Place.flag(self) -> Flag { @bit & 63 }

// Returns none for a cell that's out of range.
pub inline fn place_of(cell: Cell) -> Place? {
  claim (result is not none) == cell.is_in_range()

  // Since the cell can be read back, no two cells share a place.
  claim if result is some(place) { place.cell() == cell }
  claim if result is some(place) { place.key == key_of(cell) and place.bit == bit_in(cell) }

  if excess(cell) != 0 { return none }
  Place { key: key_bits(cell), bit: bit_of(cell) }
}

// These three have no branches, so that they can be worked out for several cells at once. This one
// returns the bits that don't fit in a place, which are none if the cell is in range.
pub inline fn excess(cell: Cell) -> u64 {
  claim (result == 0) == cell.is_in_range()

  ((from_corner(cell.x) | from_corner(cell.y) | from_corner(cell.z)) >> 18)
    | (u64.wrap(cell.scan) >> 16)
}

// This means nothing for a cell that's out of range.
pub inline fn key_bits(cell: Cell) -> u64 {
  claim if cell.is_in_range() { result == key_of(cell) }

  (u64.wrap(cell.scan) <<% 42)
    | ((from_corner(cell.x) >> 4) <<% 28)
    | ((from_corner(cell.y) >> 4) <<% 14)
    | (from_corner(cell.z) >> 4)
}

pub inline fn bit_of(cell: Cell) -> Bit {
  claim result == bit_in(cell)

  (cell.y & 15) * 256 + (cell.x & 15) * 16 + (cell.z & 15)
}

// These two are the top and bottom halves of a cell's bit.
pub inline fn slab_of(cell: Cell) -> Flag {
  claim result == bit_of(cell) / 64

  Int(((u64.wrap(cell.y) <<% 2) | ((u64.wrap(cell.x) >> 2) & 3)) & 63)
}

pub inline fn flag_of(cell: Cell) -> Flag {
  claim result == bit_of(cell) % 64

  Int(((u64.wrap(cell.x) <<% 4) | (u64.wrap(cell.z) & 15)) & 63)
}

// A coordinate that's below the range comes out far above it, so that one test finds both.
inline fn from_corner(n: Int) -> u64 { u64.wrap(n) +% u64(-min_coordinate) }

pub inline fn Place.cell(self) -> Cell {
  claim result.is_in_range() and result == cell_at(@key, @bit)

  Cell {
    scan: Int(@key >> 42),
    x: min_coordinate + Int((@key >> 28) & 0x3fff) * block_side + ((@bit >> 4) & 15),
    y: min_coordinate + Int((@key >> 14) & 0x3fff) * block_side + (@bit >> 8),
    z: min_coordinate + Int(@key & 0x3fff) * block_side + (@bit & 15),
  }
}

// Returns a block's lowest cell.
pub inline fn corner_of(key: Key) -> Cell { Place { key, bit: 0 }.cell() }

// Returns the key of the block that's `step` blocks away, or none if that's out of range. Adding to
// the whole key would be quicker, but a carry could then reach the next axis or the next scan.
pub inline fn moved(key: Key, step: Offset) -> Key? {
  spec from = corner_of(key)
  spec to = Cell {
    scan: from.scan,
    x: from.x + block_side * step.x,
    y: from.y + block_side * step.y,
    z: from.z + block_side * step.z,
  }

  claim (result is not none) == to.is_in_range()
  claim if result is some(found) { corner_of(found) == to }

  x = Int((key >> 28) & 0x3fff) + step.x
  y = Int((key >> 14) & 0x3fff) + step.y
  z = Int(key & 0x3fff) + step.z
  if (x | y | z) >> 14 != 0 { return none }
  ((key >> 42) << 42) | u64((x << 28) | (y << 14) | z)
}

// The same, for claims. These take any numbers, and most proofs only need to know that they undo
// each other.
pub spec fn key_of(cell: Cell) -> u64 {
  opaque

  claim result < 1 << 58

  if not cell.is_in_range() { return 0 }
  (x, y, z) = (cell.x - min_coordinate, cell.y - min_coordinate, cell.z - min_coordinate)
  u64((cell.scan << 42) + ((x / block_side) << 28) + ((y / block_side) << 14) + z / block_side)
}

pub spec fn bit_in(cell: Cell) -> Int {
  opaque

  claim 0 <= result < 4096

  (cell.y & 15) * 256 + (cell.x & 15) * 16 + (cell.z & 15)
}

pub spec fn cell_at(key: u64, bit: Int) -> Cell {
  opaque

  claim result.is_in_range()

  Cell {
    scan: Int((key >> 42) & 0xffff),
    x: min_coordinate + Int((key >> 28) & 0x3fff) * block_side + ((bit >> 4) & 15),
    y: min_coordinate + Int((key >> 14) & 0x3fff) * block_side + ((bit >> 8) & 15),
    z: min_coordinate + Int(key & 0x3fff) * block_side + (bit & 15),
  }
}
