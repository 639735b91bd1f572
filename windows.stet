// The shape of a filter: which cells it reads, relative to the one that it writes.

import ./cells { Length, Offset, Stride }

// The offsets can make any shape. Lists and weights are numbered in their order.
pub data Window { offsets: List<Offset> }

pub fn Window.cube(side: Length) -> Window { Window.box(side, side, side) }

// Returns a box around zero, in which z varies fastest. A side of 3 runs from -1 to 1. An even side
// has its extra cell above zero, so a side of 2 runs from 0 to 1, and one of 4 from -1 to 2.
pub fn Window.box(x: Length, y: Length, z: Length) -> Window {
  box_from(Offset { x: -((x - 1) / 2), y: -((y - 1) / 2), z: -((z - 1) / 2) }, x, y, z)
}

// Returns the cells that one coarse cell covers. With that stride, this window pairs each fine cell
// with its coarse cell and with no other, as pooling needs.
pub fn Window.block(stride: Stride) -> Window {
  box_from(Offset { x: 0, y: 0, z: 0 }, stride.x, stride.y, stride.z)
}

// Spreads the offsets apart. Each has to stay within max_distance.
pub fn Window.dilated(self, factor: Length) -> Window {
  Window {
    offsets: @offsets.map(offset => Offset {
      x: offset.x * factor,
      y: offset.y * factor,
      z: offset.z * factor,
    }),
  }
}

fn box_from(corner: Offset, x: Length, y: Length, z: Length) -> Window {
  Window {
    offsets: List.filled_by(x * y * z, i => Offset {
      x: corner.x + i / (y * z),
      y: corner.y + i / z % y,
      z: corner.z + i % z,
    }),
  }
}
