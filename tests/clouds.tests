// Point clouds for the other tests. Cells that were drawn from the whole range would never meet, so
// these are crowded around the places where a mistake is likely.
import random
import voxels { Cell, Filter, Offset, Stride, Window, max_coordinate, max_scan, min_coordinate }

// A cloud is described by a few numbers, so that a test can generate one.
pub data Cloud { seed: u16, count: u8, width: Int where 1 <= it <= 12 }

// Each axis is near zero or near an edge. Cells at the two edges, and in scans 0 and 1, would be
// neighbors if a carry could pass from one field of a key into the next.
pub fn Cloud.cells(self) -> List<Cell> {
  var rng = random.new(@seed)
  edge_axis = rng.below(5)  // It's past the last axis in two of five clouds.
  List.filled_by(Int(@count), _ => Cell {
    scan: [0, 0, 1, max_scan][rng.below(4)],
    x: coordinate(edit rng, @width, edge_axis == 0),
    y: coordinate(edit rng, @width, edge_axis == 1),
    z: coordinate(edit rng, @width, edge_axis == 2),
  })
}

fn coordinate(edit rng: random.Rng, width: Int, is_at_edge: Bool) -> Int {
  n = rng.below(width)
  if not is_at_edge {
    n - width / 2
  } else if rng.chance(0.5) {
    min_coordinate + n
  } else {
    max_coordinate - n
  }
}

// Returns every cell of a cube in scan 0.
pub fn solid_cube(low: Int, side: Int) -> List<Cell> {
  List.filled_by(side.pow(3), i => Cell {
    x: low + i / (side * side),
    y: low + i / side % side,
    z: low + i % side,
  })
}

pub fn at(x: Int, y: Int, z: Int) -> Cell { Cell { x, y, z } }

pub fn on_line(xs: [Int]) -> List<Cell> { xs.map(x => at(x, 0, 0)) }

pub fn along_x(xs: [Int]) -> Window { Window { offsets: xs.map(x => Offset { x, y: 0, z: 0 }) } }

// With small features, each of its three offsets has a digit of the sum to itself.
pub fn line_filter() -> Filter { Filter { weights: [100, 10, 1] } }

pub type StrideLength = Int where 1 <= it <= 5
pub data SmallStride { x: StrideLength, y: StrideLength, z: StrideLength }

pub fn SmallStride.stride(self) -> Stride { Stride { x: @x, y: @y, z: @z } }

pub type Near = Int where -6 <= it <= 6
pub type ShortSide = Int where 1 <= it <= 4

pub type Shape =
  | box(ShortSide, ShortSide, ShortSide)
  | dilated(ShortSide)
  | any_offsets(List<(Near, Near, Near)>)

pub fn Shape.window(self) -> Window {
  match self {
    :box(x, y, z) => Window.box(x, y, z)
    :dilated(factor) => Window.cube(3).dilated(factor + 1)
    :any_offsets(triples) => Window { offsets: triples.map(((x, y, z)) => Offset { x, y, z }) }
  }
}

// Enough cells to fill whole blocks, in boxes that overlap. A Cloud never has more than 255.
pub data Boxes { seed: u16, count: Int where 1 <= it <= 3, hole_eighths: Int where 0 <= it <= 7 }

pub fn Boxes.cells(self) -> List<Cell> {
  var rng = random.new(@seed), cells = List<Cell>()
  for _ in 0..@count {
    for cell in solid_cube(rng.between(-18, 2), rng.between(6, 18)) {
      if rng.below(8) >= @hole_eighths { cells.push(cell) }
    }
  }

  cells
}
