// Cells, the offsets between them, and the range that a grid can hold.

must not panic

pub const min_coordinate = -131_072
pub const max_coordinate = 131_071
pub const max_scan = 65_535

// No two cells are farther apart than this on any axis.
pub const max_distance = max_coordinate - min_coordinate

pub type Distance = Int where -max_distance <= it <= max_distance

pub data Offset { x: Distance, y: Distance, z: Distance }

// A cell of one scan. Its numbers can be anything, since a grid checks them as they come in.
pub data Cell { scan: Int = 0, x: Int, y: Int, z: Int }

pub fn Cell.is_in_range(self) -> Bool {
  claim result == (0 <= @scan < 1 << 16 and [@x, @y, @z].all(n => -(1 << 17) <= n < 1 << 17))

  0 <= @scan <= max_scan and is_coordinate(@x) and is_coordinate(@y) and is_coordinate(@z)
}

fn is_coordinate(n: Int) -> Bool { min_coordinate <= n <= max_coordinate }
