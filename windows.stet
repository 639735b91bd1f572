// The shape of a filter: which cells it reads, relative to the one that it writes.

import ./cells { Length, Offset, Stride }

// The offsets can make any shape. Lists and weights are numbered in their order.
pub data Window { offsets: List<Offset> }

pub fn Window.cube(side: Length) -> Window {
  spec low = -((side - 1) / 2)
  claim result.is_box(low, low, low, side, side, side)

  Window.box(side, side, side)
}

// Returns a box around zero, in which z varies fastest. A side of 3 runs from -1 to 1. An even side
// has its extra cell above zero, so a side of 2 runs from 0 to 1, and one of 4 from -1 to 2.
pub fn Window.box(x: Length, y: Length, z: Length) -> Window {
  claim result.is_box(-((x - 1) / 2), -((y - 1) / 2), -((z - 1) / 2), x, y, z)

  box_from(Offset { x: -((x - 1) / 2), y: -((y - 1) / 2), z: -((z - 1) / 2) }, x, y, z)
}

// Returns the cells that one coarse cell covers. With that stride, this window pairs each fine cell
// with its coarse cell and with no other, as pooling needs.
pub fn Window.block(stride: Stride) -> Window {
  claim result.is_box(0, 0, 0, stride.x, stride.y, stride.z)

  box_from(Offset { x: 0, y: 0, z: 0 }, stride.x, stride.y, stride.z)
}

// Spreads the offsets apart. Each has to stay within max_distance.
pub fn Window.dilated(self, factor: Length) -> Window {
  claim result.offsets.size == @offsets.size and every k, offset in result.offsets {
    offset.x == @offsets[k].x * factor
      and offset.y == @offsets[k].y * factor
      and offset.z == @offsets[k].z * factor
  }

  Window {
    offsets: @offsets.map(offset => Offset {
      x: offset.x * factor,
      y: offset.y * factor,
      z: offset.z * factor,
    }),
  }
}

fn box_from(corner: Offset, x: Length, y: Length, z: Length) -> Window {
  claim result.is_box(corner.x, corner.y, corner.z, x, y, z)

  Window {
    offsets: List.filled_by(x * y * z, i => Offset {
      x: corner.x + i / (y * z),
      y: corner.y + i / z % y,
      z: corner.z + i % z,
    }),
  }
}

// Whether it has each offset of a box once, with z varying fastest and x slowest.
pub spec fn Window.is_box(
  self,
  low_x: Int,
  low_y: Int,
  low_z: Int,
  x: Int,
  y: Int,
  z: Int,
) -> Bool {
  @offsets.size == x * y * z and every a in 0..x {
    every b in 0..y {
      every c in 0..z {
        @offsets.get((a * y + b) * z + c) is some(offset)
          and offset.x == low_x + a
          and offset.y == low_y + b
          and offset.z == low_z + c
      }
    }
  }
}
