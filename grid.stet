// A set of occupied cells, each with a row number.

part families, lookups, merging, search
part proofs/plans

import parallel
import ./cells { Cell, Stride }
import ./flags {
  count_from, flag_at, has, is_set, masks_combine, next_flag, ones, ones_before, rank,
  without_lowest,
}
import ./keys { Flag, cell_at, flag_of, place_of, slab_of }
import ./repeats { is_distinct }
import ./segments { Segment, Survey, masks_have_cells, packed_mask, survey_cells }
import ./table { Table }

// Rows have 32 bits, which halves the size of gather and scatter lists.
pub const max_cells = 0xffff_ffff

pub type Refused = out_of_range(OutOfRange) | too_many_cells

// The first cell that was out of range, and its position in the list that was given.
pub data OutOfRange { position: Int, cell: Cell }

Refused is Shown {
  fn text(self) -> Text {
    match self {
      :out_of_range(OutOfRange { position, cell }) =>
        "cell {position}, at ({cell.x}, {cell.y}, {cell.z}) in scan {cell.scan}, is out of range"
      :too_many_cells => "a grid can't be made from more than {max_cells} cells"
    }
  }
}

// A list is cut into segments of about this many cells, for threads to share.
const segment_size = 80_000

// How far ahead row_of fetches rows into the cache. A slab has about six.
const row_lead = 24_000

// A block that has at least one cell.
type Block {
  occupied: u64 = 0,  // Which of its slabs have any. Those are together in Grid.slabs, in order.
  slab_end: u32 = 0,
  owner: u32,     // The first segment that reached it.
  base: u32 = 0,  // Where the cells of that segment's blocks start in Grid.rows.
}

// 4 x 1 x 16 cells. The rows of the occupied ones are together, in the order of their bits, and
// stop `end` places after the block's base.
type Slab { mask: u64 = 0, end: u32 = 0 }

// The lists of rows and bits end with some spares, so that a whole vector can be read anywhere.
pub type Grid {
  table: Table,  // Finds a block's number from its key.
  blocks: List<Block>,
  slabs: List<Slab>,
  rows: List<u32>,
  bits: List<List<u16>>,    // For each owner, the bits of the cells from its base on.
  segments: List<Segment>,  // The cells in the order of their rows.
  first_rows: List<Int>,    // For each segment, and then the end.
  size: Size,
} where blocks.size == table.keys.size
  // The table and the masks lead to each cell's row, and to nothing else.
  tested claim @slabs.sum(slab => slab.mask.count_ones()) == @size
    and @segments.sum(segment => segment.spots.size) == @size
    and every number, segment in @segments {
      every i, spot in segment.spots {
        @table.find(segment.keys[spot >> 12]).map(found => @blocks[found]) is some(block)
          and block.position(@slabs, Int((spot >> 6) & 63), Int(spot & 63)) is some(position)
          and @rows[block.base + position] == @first_rows[number] + i
          and @bits[block.owner][position] == spot & 4095
      }
    }

// Gives each cell a row, in the order of the list. A repeated cell keeps the row that it first got.
pub fn Grid.new(cells: [Cell]) -> Grid fails Refused {
  claim fails == (cells.size > max_cells or cells.any(cell => not cell.is_in_range()))
  tested claim if succeeds {
    every cell in cells {
      result.row_of(cell) is some(row) and result.cell(row) == cell
    }
  }

  if cells.size > max_cells { fail :too_many_cells }

  // Equal segments that four threads can share evenly, or just one if there's too little to share.
  count = if cells.size < 4096 { 1 } else { cells.size.ceil_div(segment_size).round_up(4) }
  merged(surveys_of(cells, max(cells.size.ceil_div(count), 1)))
}

fn surveys_of(cells: [Cell], size: Size) -> List<Survey> fails Refused {
  require size > 0
  claim fails == cells.any(cell => not cell.is_in_range())

  parallel.filled_by(cells.size.ceil_div(size), number => {
    segment = cells.chunk_up_to(number, size)
    survey_cells(segment) else fail refusal(segment, number * size)
  })
}

fn refusal(segment: [Cell], start: Int) -> Refused {
  at = segment.find_where(cell => not cell.is_in_range()) else panic("its survey found one")
  :out_of_range(OutOfRange { position: start + at, cell: segment[at] })
}

// The number of cells. Their rows run from 0 up to this.
pub fn Grid.size(self) -> Size { @size }

pub inline fn Grid.cell(self, row: Int) -> Cell {
  require 0 <= row < @size()
  claim result.is_in_range()

  number = @first_rows.partition_point(first => first <= row) - 1
  segment = @segments[number]
  segment.cell(segment.spots[row - @first_rows[number]])
}

// Returns all of the cells, in the order of their rows.
pub fn Grid.cells(self) -> List<Cell> {
  var cells = List<Cell>()
  cells.reserve_exact(@size)
  for segment in @segments {
    for spot in segment.spots { cells.push(segment.cell(spot)) }
  }

  cells
}

// Returns none if the cell isn't occupied, as one that's out of range never is.
pub inline fn Grid.row_of(self, cell: Cell) -> Int? {
  claim if not cell.is_in_range() { result is none }

  place = try place_of(cell)
  block = @blocks[try @table.find(place.key)]
  slab = slab_of(cell)
  at = Int(block.base) + try block.position(@slabs, slab, flag_of(cell))

  // Points are usually looked up in the order that the grid was made from, which is also roughly
  // the order of its blocks. So this fetches what will be wanted about a band of blocks later.
  @slabs.prefetch(block.slab_number(slab) + row_lead / 6)
  @rows.prefetch(at + row_lead)
  Int(@rows[at])
}

// Returns the grid of the coarse cells that cover this one's, in the order that they first come up.
pub fn Grid.coarsened(self, stride: Stride) -> Grid {
  merged(parallel.map(@segments, segment => segment.survey_coarse(stride)))
}

// Returns how far a cell's row is from the block's base, or none if it isn't occupied.
inline fn Block.position(self, slabs: [Slab], slab: Flag, flag: Flag) -> Int? {
  if not has(@occupied, slab) { return none }
  found = slabs[@slab_number(slab)]
  if has(found.mask, flag) { found.position(flag) } else { none }
}

inline fn Block.slab_number(self, slab: Flag) -> Int {
  claim result == @first_slab() + rank(@occupied, slab)

  Int(@slab_end) - count_from(@occupied, slab)
}

inline fn Slab.position(self, flag: Flag) -> Int { Int(@end) - count_from(@mask, flag) }

spec fn Block.first_slab(self) -> Int { @slab_end - ones(@occupied) }

// Whether each slab's rows come straight after those of the one before.
spec fn are_in_turn(slabs: [Slab], from: Int, to: Int) -> Bool {
  0 <= from <= to <= slabs.size
    and every at in from + 1..to { slabs[at].end == slabs[at - 1].end + ones(slabs[at].mask) }
}
