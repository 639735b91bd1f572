// Cells, the offsets between them, and the range that a grid can hold.

must not panic

pub const min_coordinate = -131_072
pub const max_coordinate = 131_071
pub const max_scan = 65_535

// No two cells are farther apart than this on any axis.
pub const max_distance = max_coordinate - min_coordinate

pub type Distance = Int where -max_distance <= it <= max_distance
pub type Length = Int where 1 <= it <= max_distance + 1

pub data Offset { x: Distance, y: Distance, z: Distance }

internal fn Offset.opposite(self) -> Offset { Offset { x: -@x, y: -@y, z: -@z } }

// A cell of one scan. Its numbers can be anything, since a grid checks them as they come in.
pub data Cell { scan: Int = 0, x: Int, y: Int, z: Int }

pub fn Cell.is_in_range(self) -> Bool {
  claim result == (0 <= @scan < 1 << 16 and [@x, @y, @z].all(n => -(1 << 17) <= n < 1 << 17))

  0 <= @scan <= max_scan and is_coordinate(@x) and is_coordinate(@y) and is_coordinate(@z)
}

fn is_coordinate(n: Int) -> Bool { min_coordinate <= n <= max_coordinate }

// How many fine cells make one coarse cell, along each axis.
pub data Stride { x: Length, y: Length, z: Length }

pub fn Stride.new(length: Length) -> Stride {
  claim result.x == length and result.y == length and result.z == length

  Stride { x: length, y: length, z: length }
}

// Returns the coarse cell that covers this one. It rounds down, since rounding toward zero would
// make the coarse cell at zero almost twice as wide as the others.
pub inline fn Cell.coarsened(self, stride: Stride) -> Cell {
  claim result.scan == @scan
  claim result.x * stride.x <= @x < (result.x + 1) * stride.x
  claim result.y * stride.y <= @y < (result.y + 1) * stride.y
  claim result.z * stride.z <= @z < (result.z + 1) * stride.z
  claim if @is_in_range() { result.is_in_range() }

  Cell {
    scan: @scan,
    x: divide_down(@x, stride.x),
    y: divide_down(@y, stride.y),
    z: divide_down(@z, stride.z),
  }
}

// Most strides are powers of two, and a shift is many times quicker than a division.
internal inline fn divide_down(n: Int, length: Length) -> Int {
  claim result == n.floor_div(length)

  if length.is_power_of_two() { n >> length.trailing_zeros() } else { n.floor_div(length) }
}

// Whether an output reads an input, at one offset of a filter.
pub spec fn feeds(input: Cell, output: Cell, offset: Offset, stride: Stride) -> Bool {
  input.scan == output.scan
    and input.x == output.x * stride.x + offset.x
    and input.y == output.y * stride.y + offset.y
    and input.z == output.z * stride.z + offset.z
}

// Zero isn't special: moving a cell by one stride moves its coarse cell by one, wherever it is.
pub proof fn coarsening_is_uniform(a: Cell, b: Cell, stride: Stride) {
  claim if b.x == a.x + stride.x { b.coarsened(stride).x == a.coarsened(stride).x + 1 }
  claim if b.y == a.y + stride.y { b.coarsened(stride).y == a.coarsened(stride).y + 1 }
  claim if b.z == a.z + stride.z { b.coarsened(stride).z == a.coarsened(stride).z + 1 }
}
