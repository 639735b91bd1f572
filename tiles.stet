// A small full grid, in which a neighbor is found by adding a number to a cell's position.

part proofs/tiles

import ./keys { block_side }
import ./vectors {
  Columns, Pair, are_distinct, are_lanes_distinct, is_kept, is_picked, item, lanes, lanes_after,
  load, mask_of, same_pairs, times_listed,
}

// A tile has room for a block, and for shifts that differ by this much on each axis.
pub const margin = 4
pub const tile_side = block_side + margin
const volume = tile_side * tile_side * tile_side

// How many positions, one after another, can be read with one load.
pub const max_run = 3

pub const vacant = u32.max_value()

// No shift takes this position to a cell, so it can fill out a vector.
pub const nowhere: u32 = volume

pub inline fn position_of(x: Int, y: Int, z: Int) -> Int {
  claim result == tile_position(x, y, z)

  (y * tile_side + x) * tile_side + z
}

pub inline spec fn tile_position(x: Int, y: Int, z: Int) -> Int {
  y * tile_side * tile_side + x * tile_side + z
}

// Where a cell is from its block's lowest corner.
pub spec fn bit_position(bit: Int) -> Int {
  tile_position((bit >> 4) & 15, (bit >> 8) & 15, bit & 15)
}

pub spec fn halved_position(bit: Int) -> Int {
  tile_position((bit >> 5) & 7, (bit >> 9) & 7, (bit >> 1) & 7)
}

pub fn coordinates_at(position: u32) -> (Int, Int, Int) {
  claim 0 <= result.0 < tile_side
    and 0 <= result.2 < tile_side
    and tile_position(result.0, result.1, result.2) == position

  (position / tile_side % tile_side, position / (tile_side * tile_side), position % tile_side)
}

// Returns the positions of some of a block's cells, if its lowest corner is at `origin`. With
// `halving` at 1, they're the positions of the coarse cells at a stride of 2.
pub inline fn positions_of(bits: [u16], at: Int, origin: u16, halving: Int = 0) -> [u32; lanes] {
  claim every lane in 0..lanes {
    if halving == 0 { result[lane] == origin + bit_position(item(bits, at + lane)) }
  }

  claim every lane in 0..lanes {
    if halving == 1 {
      result[lane] == origin + halved_position(item(bits, at + lane))
    }
  }

  part = bits[at..at + lanes]
  var positions = [u32(0); lanes]
  for lane in 0..lanes {
    bit = u32(part[lane])
    (y, x, z) = (((bit >> 8) & 15) >> halving, ((bit >> 4) & 15) >> halving, (bit & 15) >> halving)
    positions[lane] = u32(origin) + y * (tile_side * tile_side) + x * tile_side + z
  }

  positions
}

// The part of a block that's wanted in a tile.
pub data Clip {
  origin: i16,  // Where the block's lowest corner would be in the tile.
  low_x: u8,
  high_x: u8,
  low_z: u8,
  high_z: u8,
}

pub spec fn Clip.has(self, bit: Int) -> Bool {
  @low_x <= (bit >> 4) & 15 <= @high_x and @low_z <= bit & 15 <= @high_z
}

pub type Tile {
  pub readonly rows: List<u32>,  // The output row at each position.
  pub readonly cells: Columns,   // The positions that are in use, and their rows.
}
  // Nothing is left over from an earlier block.
  claim every position, row in @rows {
    row == vacant or @cells.times(Pair { left: position, right: row }) > 0
  }

// Whether the tile has taken a row for a position.
pub spec fn Tile.has(self, pair: Pair) -> Bool { @cells.times(pair) > 0 }

pub fn Tile.new() -> Tile {
  claim result.cells.size == 0

  Tile {
    rows: List.filled(volume + position_of(margin, margin, margin) + 4, vacant),
    cells: Columns {},
  }
}

// Takes the first `size` cells of a block that fits in the tile. Both lists need spares after them.
pub inline fn Tile.take_all(edit self, bits: [u16], rows: [u32], size: Size, origin: u16) {
  claim every pair: Pair {
    @has(pair) == ((old self).has(pair) or is_at(bits, rows, size, origin, pair))
  }

  add_block(edit @cells, bits, rows, size, origin)
}

// Whether a pair is the position and row of one of the first `size` cells of a block.
pub spec fn is_at(bits: [u16], rows: [u32], size: Int, origin: Int, pair: Pair) -> Bool {
  any at in 0..size {
    item(rows, at) == pair.right and origin + bit_position(item(bits, at)) == pair.left
  }
}

// Adds the positions and rows of the first `size` cells of a block.
pub simd fn add_block(edit cells: Columns, bits: [u16], rows: [u32], size: Size, origin: u16) {
  claim every pair: Pair {
    (cells.times(pair) > 0)
      == ((old cells).times(pair) > 0 or is_at(bits, rows, size, origin, pair))
  }

  claim if are_distinct(rows, size) {
    every pair: Pair {
      cells.times(pair) == (old cells).times(pair) + Int(is_at(bits, rows, size, origin, pair))
    }
  }

  cells.make_room(size)
  spec before = cells
  whole = size.round_up(lanes)
  edit positions = cells.left[cells.size..cells.size + whole]
  edit own_rows = cells.right[cells.size..cells.size + whole]
  (all_bits, all_rows) = (bits[..whole], rows[..whole])
  for group in 0..whole / lanes {
    at = group * lanes
    found = positions_of(all_bits, at, origin)
    for lane in 0..lanes { positions[at + lane] = found[lane] }
    for lane in 0..lanes { own_rows[at + lane] = all_rows[at + lane] }
  }

  proof same_pairs(before.left, before.right, cells.left, cells.right, cells.size)
  proof appending(cells.left, cells.right, cells.size, bits, rows, size, origin)
  cells.size += size
}

// Takes those of the first `size` cells that are in the clip.
pub simd fn Tile.take_some(edit self, bits: [u16], rows: [u32], size: Size, clip: Clip) {
  proved require are_distinct(rows, size) and every at in 0..size { item(bits, at) < 4096 }
  claim every pair: Pair {
    @has(pair) == ((old self).has(pair) or is_clipped(bits, rows, size, clip, pair))
  }

  @cells.make_room(size)
  for at in 0..size by lanes {
    (found, outside) = clipped(bits, at, clip)
    (own, dropped) = (load(rows, at), outside | lanes_after(size - at))
    proof clipping(bits, rows, size, clip, at, found, own, dropped)
    @cells.add_without(found, own, dropped)
  }
}

// Returns the positions of some of a block's cells, and the mask of those outside the clip.
inline fn clipped(bits: [u16], at: Int, clip: Clip) -> ([u32; lanes], u8) {
  claim every lane in 0..lanes { is_kept(result.1, lane) == clip.has(item(bits, at + lane)) }
  claim every lane in 0..lanes {
    if item(bits, at + lane) < 4096 {
      result.0[lane] == u32.wrap(clip.origin + bit_position(item(bits, at + lane)))
    }
  }

  part = bits[at..at + lanes]
  var found = [u32(0); lanes], slack = [i32(0); lanes]
  for lane in 0..lanes {
    bit = i32(part[lane])
    (y, x, z) = (bit >> 8, (bit >> 4) & 15, bit & 15)

    // Only a lane that's dropped can be negative.
    found[lane] = u32.wrap(y * (tile_side * tile_side) + x * tile_side + z + i32(clip.origin))
    slack[lane] = (x - i32(clip.low_x))
      | (i32(clip.high_x) - x)
      | (z - i32(clip.low_z))
      | (i32(clip.high_z) - z)
  }

  (found, mask_of(lane => slack[lane] < 0))
}

pub spec fn is_clipped(bits: [u16], rows: [u32], size: Int, clip: Clip, pair: Pair) -> Bool {
  any at in 0..size {
    item(rows, at) == pair.right
      and clip.has(item(bits, at))
      and u32.wrap(clip.origin + bit_position(item(bits, at))) == pair.left
  }
}

pub fn Tile.is_empty(self) -> Bool { @cells.size == 0 }

// Puts the cells that were taken in their places.
pub fn Tile.fill(edit self) {
  claim @cells == old @cells and @is_filled()

  rows = @cells.right[..@cells.size]
  for i, position in @cells.left[..@cells.size] {
    invariant every j in 0..i {
      @rows.get(@cells.left[j]) is some(row)
        and @cells.times(Pair { left: @cells.left[j], right: row }) > 0
    }

    @rows[position] = rows[i]
  }
}

// Whether each position that was taken has one of the rows that were taken for it.
pub spec fn Tile.is_filled(self) -> Bool {
  every pair: Pair {
    if @has(pair) { @has(Pair { left: pair.left, right: @row_at(pair.left) }) }
  }
}

pub spec fn Tile.row_at(self, position: Int) -> Int { @rows.get(position) else vacant }

pub fn Tile.clear(edit self) {
  claim @cells.size == 0

  for position in @cells.left[..@cells.size] { @rows[position] = vacant }

  @cells.size = 0
}

// Pairs each input with the outputs at `shift` and the next few positions from it. The inputs are
// positions and rows, which are filled out to a whole vector. Each offset's pairs are rows of
// inputs and outputs.
pub simd fn Tile.pair(self, inputs: Columns, shift: Size, edit pairs: [Columns]) {
  proved require are_distinct(inputs.right, inputs.size) and is_padded(inputs)
  proved require every position in nowhere..@rows.size { @rows[position] == vacant }
  claim every r, each in pairs {
    every pair: Pair {
      each.times(pair)
        == (old pairs)[r].times(pair)
          + Int(is_hit(@rows, inputs.left, inputs.right, inputs.size, shift + r, pair))
    }
  }

  for edit each in pairs {
    invariant every r in 0..pairs.size {
      every pair: Pair { pairs[r].times(pair) == (old pairs)[r].times(pair) }
    }

    each.make_room(inputs.size)
  }

  rows = @rows[shift..]
  whole = inputs.size.round_up(lanes)
  spec size = inputs.size
  proof sliced(@rows, inputs, shift, whole)
  match pairs.size {
    1 => pair_run<1>(
      rows,
      inputs.left[..whole],
      inputs.right[..whole],
      edit pairs,
      proof_only(size),
    )
    2 => pair_run<2>(
      rows,
      inputs.left[..whole],
      inputs.right[..whole],
      edit pairs,
      proof_only(size),
    )
    else => pair_run<max_run>(
      rows,
      inputs.left[..whole],
      inputs.right[..whole],
      edit pairs,
      proof_only(size),
    )
  }
}

pub spec fn is_padded(inputs: Columns) -> Bool {
  every at in inputs.size..inputs.size + lanes { item(inputs.left, at) == nowhere }
}

// Whether a pair is one of the first `size` inputs, and the output that's `shift` away from it.
pub spec fn is_hit(
  rows: [u32],
  positions: [u32],
  inputs: [u32],
  size: Int,
  shift: Int,
  pair: Pair,
) -> Bool {
  pair.right != vacant and any at in 0..size {
    item(inputs, at) == pair.left and rows.get(item(positions, at) + shift) == pair.right
  }
}

// The inputs after the first `size` are at no cell's position.
inline fn pair_run<n>(
  rows: [u32],
  positions: [u32],
  inputs: [u32],
  edit pairs: [Columns],
  size: ProofOnly<Int>,
) {
  require pairs.size == n, inputs.size == positions.size
  proved require n <= 4
    and inputs.size % lanes == 0
    and 0 <= size <= inputs.size
    and are_distinct(inputs, size)
  proved require every at in size..inputs.size {
    every position in positions[at]..rows.size { rows[position] == vacant }
  }

  claim every r, each in pairs {
    every pair: Pair {
      each.times(pair)
        == (old pairs)[r].times(pair) + Int(is_hit(rows, positions, inputs, size, r, pair))
    }
  }

  for group in 0..inputs.size / lanes {
    at = group * lanes
    loaded = load_fours(rows, positions, at)
    own = load(inputs, at)
    for r in 0..n {
      invariant every q, each in pairs {
        done = if q < r { at + lanes } else { at }
        every pair: Pair {
          each.times(pair)
            == (old pairs)[q].times(pair)
              + Int(is_hit(rows, positions, inputs, min(done, size), q, pair))
        }
      }

      var outputs = [u32(0); lanes]
      for lane in 0..lanes { outputs[lane] = loaded[lane % 4][lane / 4 * 4 + r] }
      dropped = mask_of(lane => outputs[lane] == vacant)
      proof hitting(rows, positions, inputs, size, at, r, own, outputs, dropped)
      pairs[r].add_without(own, outputs, dropped)
    }
  }
}

// Each input loads four positions at once, and those are then dealt out to the offsets.
inline fn load_fours(rows: [u32], positions: [u32], at: Int) -> [[u32; lanes]; 4] {
  claim every lane in 0..lanes {
    every r in 0..4 {
      rows.get(item(positions, at + lane) + r) == result[lane % 4][lane / 4 * 4 + r]
    }
  }

  var loaded = [[u32(0); lanes]; 4]
  for q in 0..4 {
    for half in 0..2 {
      position = Int(positions[at + 4 * half + q])
      four = rows[position..position + 4]
      for i in 0..4 { loaded[q][4 * half + i] = four[i] }
    }
  }

  loaded
}
