// A set of occupied cells, each with a row number.

part search, strides

import ./cells { Cell, Stride }
import ./keys { Bit, Place, place_of }
import ./table { Table }

// Rows have 32 bits, which halves the size of gather and scatter lists.
pub const max_cells = 0xffff_ffff

pub type Refused = out_of_range(OutOfRange) | too_many_cells

// The first cell that was out of range, and its position in the list that was given.
pub data OutOfRange { position: Int, cell: Cell }

Refused is Shown {
  fn text(self) -> Text {
    match self {
      :out_of_range(OutOfRange { position, cell }) =>
        "cell {position}, at ({cell.x}, {cell.y}, {cell.z}) in scan {cell.scan}, is out of range"
      :too_many_cells => "a grid can't be made from more than {max_cells} cells"
    }
  }
}

// A brick that has at least one cell. The rows of its cells are together in Grid.rows, in the order
// of their bits, starting at `first`.
internal data Brick { key: u64, mask: u64, first: u32 }

// A Place in less space, with the brick's number instead of its key.
type Spot { brick: u32, bit: u8 where it < 64 }

pub type Grid {
  table: Table,  // Finds a brick's number from its key.
  bricks: List<Brick>,
  rows: List<u32>,
  spots: List<Spot>,  // Where each row's cell is.
}
  tested claim is_consistent(@table, @bricks, @spots) and every row, spot in @spots {
    @rows.get(@bricks[spot.brick].position(spot.bit)) == u32(row)
  }

// The table finds just the bricks, and their masks have just the spots, each of them once.
spec fn is_consistent(table: Table, bricks: [Brick], spots: [Spot]) -> Bool {
  table.size == bricks.size
    and (every number, brick in bricks { table.find(brick.key) == u32(number) })
    and (every spot in spots {
      bricks.get(spot.brick) is some(brick) and brick.has(spot.bit)
    })
    and bricks.sum(brick => brick.mask.count_ones()) == spots.size
    and Set.of(spots).size == spots.size
}

// Gives each cell a row, in the order of the list. A repeated cell keeps the row that it first got.
pub fn Grid.new(cells: [Cell]) -> Grid fails Refused {
  claim fails == (cells.size > max_cells or cells.any(cell => not cell.is_in_range()))
  tested claim if succeeds {
    every cell in cells {
      result.row_of(cell) is some(row) and result.cell(row) == cell
    }
  }

  if cells.size > max_cells { fail :too_many_cells }
  var builder = Builder {}
  for position, cell in cells {
    builder.add(place_of(cell) else fail :out_of_range(OutOfRange { position, cell }))
  }

  builder.finish()
}

// The number of cells. Their rows run from 0 up to this.
pub fn Grid.size(self) -> Size { @spots.size }

pub inline fn Grid.cell(self, row: Int) -> Cell {
  require 0 <= row < @size()
  claim result.is_in_range()

  spot = @spots[row]
  Place { key: @bricks[spot.brick].key, bit: spot.bit }.cell()
}

// Returns all of the cells, in the order of their rows.
pub fn Grid.cells(self) -> List<Cell> { List.filled_by(@size(), row => @cell(row)) }

// Returns none if the cell isn't occupied, as one that's out of range never is.
pub fn Grid.row_of(self, cell: Cell) -> Int? {
  claim if not cell.is_in_range() { result is none }

  place = try place_of(cell)
  brick = @bricks[try @table.find(place.key)]
  if brick.has(place.bit) { Int(@rows[brick.position(place.bit)]) } else { none }
}

// Returns the grid of the coarse cells that cover this one's, in the order that they first come up.
pub fn Grid.coarsened(self, stride: Stride) -> Grid {
  var builder = Builder {}
  for row in 0..@size() { builder.add(coarse_place(@cell(row), stride)) }
  builder.finish()
}

inline fn coarse_place(cell: Cell, stride: Stride) -> Place {
  place_of(cell.coarsened(stride)) else panic("coarsening keeps a cell in range")
}

inline fn Brick.has(self, bit: Bit) -> Bool { (@mask >> bit) & 1 == 1 }

// Returns where an occupied cell's row is in Grid.rows.
inline fn Brick.position(self, bit: Bit) -> Int {
  Int(@first) + (@mask & ((u64(1) << bit) - 1)).count_ones()
}

// A grid that's still being given cells. Rows can't be laid out until every mask is complete.
type Builder { table: Table = Table.new(), bricks: List<Brick> = [], spots: List<Spot> = [] }
  tested claim is_consistent(@table, @bricks, @spots)

inline fn Builder.add(edit self, place: Place) {
  number = @table.add(place.key)
  if number == @bricks.size { @bricks.push(Brick { key: place.key, mask: 0, first: 0 }) }
  edit brick = @bricks[number]
  if not brick.has(place.bit) {
    brick.mask |= u64(1) << place.bit
    @spots.push(Spot { brick: number, bit: u8(place.bit) })
  }
}

simd fn Builder.finish(take self) -> Grid {
  var total = 0
  for edit brick in @bricks {
    brick.first = u32(total)
    total += brick.mask.count_ones()
  }

  var rows = List.filled(total, u32(0))
  for row, spot in @spots { rows[@bricks[spot.brick].position(spot.bit)] = u32(row) }
  Grid { table: @table, bricks: @bricks, rows, spots: @spots }
}
