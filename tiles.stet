// A small full grid, in which a neighbor is found by adding a number to a cell's position.

import ./vectors { Columns, lanes, lanes_after, load, mask_of }

// A tile has room for a block, and for shifts that differ by this much on each axis.
pub const margin = 4
const side = 16 + margin
const volume = side * side * side

// How many positions, one after another, can be read with one load.
pub const max_run = 3

const vacant = u32.max_value()

// No shift takes this position to a cell, so it can fill out a vector.
pub const nowhere: u32 = volume

pub inline fn position_of(x: Int, y: Int, z: Int) -> Int { (y * side + x) * side + z }

pub fn coordinates_at(position: u32) -> (Int, Int, Int) {
  (position / side % side, position / (side * side), position % side)
}

// Returns the positions of some of a block's cells, if its lowest corner is at `origin`. With
// `halving` at 1, they're the positions of the coarse cells at a stride of 2.
pub inline fn positions_of(bits: [u16], at: Int, origin: u16, halving: Int = 0) -> [u32; lanes] {
  part = bits[at..at + lanes]
  var positions = [u32(0); lanes]
  for lane in 0..lanes {
    bit = u32(part[lane])
    (y, x, z) = (((bit >> 8) & 15) >> halving, ((bit >> 4) & 15) >> halving, (bit & 15) >> halving)
    positions[lane] = u32(origin) + y * (side * side) + x * side + z
  }

  positions
}

// The part of a block that's wanted in a tile.
pub data Clip {
  origin: i16,  // Where the block's lowest corner would be in the tile.
  low_x: u8,
  high_x: u8,
  low_z: u8,
  high_z: u8,
}

pub type Tile {
  rows: List<u32>,  // The output row at each position.
  cells: Columns,   // The positions that are in use, and their rows.
}

pub fn Tile.new() -> Tile {
  Tile {
    rows: List.filled(volume + position_of(margin, margin, margin) + 4, vacant),
    cells: Columns {},
  }
}

// Takes the first `size` cells of a block that fits in the tile. Both lists need spares after them.
pub inline fn Tile.take_all(edit self, bits: [u16], rows: [u32], size: Size, origin: u16) {
  add_block(edit @cells, bits, rows, size, origin)
}

// Adds the positions and rows of the first `size` cells of a block.
pub simd fn add_block(edit cells: Columns, bits: [u16], rows: [u32], size: Size, origin: u16) {
  cells.make_room(size)
  whole = size.round_up(lanes)
  edit positions = cells.left[cells.size..cells.size + whole]
  edit own_rows = cells.right[cells.size..cells.size + whole]
  (all_bits, all_rows) = (bits[..whole], rows[..whole])
  for group in 0..whole / lanes {
    at = group * lanes
    found = positions_of(all_bits, at, origin)
    for lane in 0..lanes { positions[at + lane] = found[lane] }
    for lane in 0..lanes { own_rows[at + lane] = all_rows[at + lane] }
  }

  cells.size += size
}

// Takes those of the first `size` cells that are in the clip.
pub simd fn Tile.take_some(edit self, bits: [u16], rows: [u32], size: Size, clip: Clip) {
  @cells.make_room(size)
  for at in 0..size by lanes {
    part = bits[at..at + lanes]
    var found = [u32(0); lanes], slack = [i32(0); lanes]
    for lane in 0..lanes {
      bit = i32(part[lane])
      (y, x, z) = (bit >> 8, (bit >> 4) & 15, bit & 15)

      // Only a lane that's dropped can be negative.
      found[lane] = u32.wrap(y * (side * side) + x * side + z + i32(clip.origin))
      slack[lane] = (x - i32(clip.low_x))
        | (i32(clip.high_x) - x)
        | (z - i32(clip.low_z))
        | (i32(clip.high_z) - z)
    }

    @cells.add_without(
      found,
      load(rows, at),
      mask_of(lane => slack[lane] < 0) | lanes_after(size - at),
    )
  }
}

pub fn Tile.is_empty(self) -> Bool { @cells.size == 0 }

// Puts the cells that were taken in their places.
pub fn Tile.fill(edit self) {
  rows = @cells.right[..@cells.size]
  for i, position in @cells.left[..@cells.size] { @rows[position] = rows[i] }
}

pub fn Tile.clear(edit self) {
  for position in @cells.left[..@cells.size] { @rows[position] = vacant }
  @cells.size = 0
}

// Pairs each input with the outputs at `shift` and the next few positions from it. The inputs are
// positions and rows, which are filled out to a whole vector. Each offset's pairs are rows of
// inputs and outputs.
pub simd fn Tile.pair(self, inputs: Columns, shift: Size, edit pairs: [Columns]) {
  for edit each in pairs { each.make_room(inputs.size) }
  rows = @rows[shift..]
  whole = inputs.size.round_up(lanes)
  match pairs.size {
    1 => pair_run<1>(rows, inputs.left[..whole], inputs.right[..whole], edit pairs)
    2 => pair_run<2>(rows, inputs.left[..whole], inputs.right[..whole], edit pairs)
    else => pair_run<max_run>(rows, inputs.left[..whole], inputs.right[..whole], edit pairs)
  }
}

inline fn pair_run<n>(rows: [u32], positions: [u32], inputs: [u32], edit pairs: [Columns]) {
  require pairs.size == n, inputs.size == positions.size

  for group in 0..inputs.size / lanes {
    at = group * lanes

    // Each input loads four positions at once, and those are then dealt out to the offsets.
    var loaded = [[u32(0); lanes]; 4]
    for q in 0..4 {
      for half in 0..2 {
        position = Int(positions[at + 4 * half + q])
        four = rows[position..position + 4]
        for i in 0..4 { loaded[q][4 * half + i] = four[i] }
      }
    }

    own = load(inputs, at)
    for r in 0..n {
      var outputs = [u32(0); lanes]
      for lane in 0..lanes { outputs[lane] = loaded[lane % 4][lane / 4 * 4 + r] }
      pairs[r].add_without(own, outputs, mask_of(lane => outputs[lane] == vacant))
    }
  }
}
