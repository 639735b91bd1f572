// Turns an offset between cells into operations on whole bricks.
//
// An offset moves the cells of a brick into as many as eight others. The cells that land in one of
// those make a piece, and all of their bits move by the same amount.

import ./cells { Distance, Offset }
import ./keys { Bit }

pub data Piece {
  step: Offset,   // Where the piece lands, counted in bricks.
  mask: u64,      // The cells that it has.
  rotation: Bit,  // What's added to each of their bits, modulo 64.
}

// Given the masks of a brick and of the one where this piece lands, returns the cells of the first
// that land on a cell of the second.
pub inline fn Piece.hits(self, from: u64, to: u64) -> u64 {
  claim every bit in 0..64 {
    has(result, bit) == (has(@mask, bit) and has(from, bit) and has(to, @landing(bit)))
  }

  @mask & from & to.rotate_right(@rotation)
}

pub inline fn Piece.landing(self, bit: Bit) -> Bit { (bit + @rotation) & 63 }

spec fn has(mask: u64, bit: Bit) -> Bool { (mask >> bit) & 1 == 1 }

pub fn pieces_of(offset: Offset) -> List<Piece> {
  var pieces = List<Piece>()
  for x in slabs_of(offset.x, 16, 0x0000_0000_0000_ffff) {
    for y in slabs_of(offset.y, 4, 0x000f_000f_000f_000f) {
      for z in slabs_of(offset.z, 1, 0x1111_1111_1111_1111) {
        pieces.push(Piece {
          step: Offset { x: x.step, y: y.step, z: z.step },
          mask: x.mask & y.mask & z.mask,
          rotation: (x.shift + y.shift + z.shift).floor_mod(64),
        })
      }
    }
  }

  pieces
}

// A piece of a move along just one axis.
type Slab { step: Distance, mask: u64, shift: Int }

// A brick has four layers across an axis. They're `spacing` bits apart, and the lowest has the mask
// `layer`.
fn slabs_of(distance: Distance, spacing: Int, layer: u64) -> List<Slab> {
  step = distance.floor_div(4)
  rest = distance.floor_mod(4)
  var near: u64 = 0
  for n in 0..4 - rest { near |= layer << (n * spacing) }

  var slabs: List<Slab> = [Slab { step, mask: near, shift: rest * spacing }]
  if rest > 0 {
    slabs.push(Slab { step: step + 1, mask: ~near, shift: (rest - 4) * spacing })
  }

  slabs
}
