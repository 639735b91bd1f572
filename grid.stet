// A set of occupied cells, each with a row number.

part counting, families, growth, lookups, merging, rounds, search, steps
part proofs/blocks, proofs/counting, proofs/first_rows, proofs/inputs, proofs/outputs, proofs/plans
part proofs/rounds, proofs/rows, proofs/steps

import parallel
import ./cells { Cell, Stride }
import ./flags {
  count_from, flag_at, has, is_set, masks_combine, masks_overlap, next_flag, ones, ones_before,
  outer_flags, rank, rank_grows, rank_steps, without_lowest,
}
import ./keys { Flag, bit_in, cell_at, flag_of, key_of, place_of, slab_of }
import ./repeats {
  is_distinct, joined, joined_grows, joined_has, no_repeats, repeats_of_join, repeats_of_parts,
  without_repeats,
}
import ./segments {
  Segment, Survey, cells_are_distinct, masks_have_cells, packed_mask, spot_cell, survey_cells,
}
import ./spots { max_segment_size }
import ./table { Table }

// Rows have 32 bits, which halves the size of gather and scatter lists.
pub const max_cells = 0xffff_ffff

pub type Refused = out_of_range(OutOfRange) | too_many_cells

// The first cell that was out of range, and its position in the list that was given. For a grid
// that's made from another, the position is the row that led to it.
pub data OutOfRange { position: Int, cell: Cell }

spec fn OutOfRange.is_first_in(self, cells: [Cell]) -> Bool {
  cells.find_where(cell => not cell.is_in_range()) == @position and cells[@position] == @cell
}

Refused is Shown {
  fn text(self) -> Text {
    match self {
      :out_of_range(OutOfRange { position, cell: Cell { scan, x, y, z } }) =>
        "({x}, {y}, {z}) in scan {scan} is out of range, and comes from given cell {position}"
      :too_many_cells => "a grid can't be made from more than {max_cells} cells"
    }
  }
}

// A list is cut into segments of about this many cells, for threads to share.
const segment_size = 80_000

// How far ahead row_of fetches rows into the cache. A slab has about six.
const row_lead = 24_000

// A block that has at least one cell.
type Block {
  occupied: u64 = 0,  // Which of its slabs have any. Those are together in Grid.slabs, in order.
  slab_end: u32 = 0,
  owner: u32,     // The first segment that reached it.
  base: u32 = 0,  // Where the cells of that segment's blocks start in Grid.rows.
}

// 4 x 1 x 16 cells. The rows of the occupied ones are together, in the order of their bits, and
// stop `end` places after the block's base.
type Slab { mask: u64 = 0, end: u32 = 0 }

// The lists of rows and bits end with some spares, so that a whole vector can be read anywhere.
pub type Grid {
  table: Table,  // Finds a block's number from its key.
  blocks: List<Block>,
  slabs: List<Slab>,
  rows: List<u32>,
  bits: List<List<u16>>,    // For each owner, the bits of the cells from its base on.
  segments: List<Segment>,  // The cells in the order of their rows.
  first_rows: List<Int>,    // For each segment, and then the end.
  size: Size,
  pub readonly by_row: ProofOnly<List<Cell>>,  // What the other fields stand for.
} where blocks.size == table.keys.size
  // Each cell has one row, and is in range.
  claim @by_row.size == @size and @size <= max_cells and is_distinct(@by_row)
  claim every cell in @by_row { cell.is_in_range() }

  // The segments lead from each row to its cell.
  claim lists_rows(@segments, @first_rows, @by_row)

  // The table and the masks lead to each cell's row, and to nothing else.
  claim has_cells(@table.keys, @blocks, @slabs, @by_row)
  claim every number, block in @blocks {
    every bit in 0..4096 {
      if block.has_bit(@slabs, bit) {
        position = block.place(@slabs, bit)
        @rows.get(block.base + position) is some(row)
          and @by_row.get(row) == cell_at(@table.keys[number], bit)
          and @bits.get(block.owner) is some(bits)
          and bits.get(position) == bit
      }
    }
  }

// Gives each cell a row, in the order of the list. A repeated cell keeps the row that it first got.
pub fn Grid.new(cells: [Cell]) -> Grid fails Refused {
  claim fails == (cells.size >= 1 << 32 or cells.any(cell => not cell.is_in_range()))
  claim if succeeds { result.by_row == without_repeats(cells) }
  claim if fails :out_of_range(first) { first.is_first_in(cells) }
  claim if fails :too_many_cells { cells.size >= 1 << 32 }

  if cells.size > max_cells { fail :too_many_cells }
  merged(surveys_of(cells, even_size(cells.size, segment_size)))
}

// Returns the size of equal segments that four threads can share evenly, or of just one if there's
// too little to share.
fn even_size(total: Int, most: Size) -> Size {
  proved require total >= 0 and most >= 4096
  claim 0 < result <= most

  count = if total < 4096 { 1 } else { total.ceil_div(most).round_up(4) }
  max(total.ceil_div(count), 1)
}

fn surveys_of(cells: [Cell], size: Size) -> List<Survey> fails Refused {
  proved require 0 < size <= max_segment_size
  claim fails == cells.any(cell => not cell.is_in_range())
  claim if succeeds { merged_cells(result) == without_repeats(cells) }
  claim if fails { fails :out_of_range(first) and first.is_first_in(cells) }

  surveys = parallel.filled_by(cells.size.ceil_div(size), number => {
    segment = cells.chunk_up_to(number, size)
    survey_cells(segment) else fail refusal(segment, number * size)
  })

  prove every i, cell in cells { cell.is_in_range() } by {
    prove cells.chunk_up_to(i / size, size)[i % size] == cell
  }

  proof cut_up(cells, size, surveys)
  surveys
}

fn refusal(segment: [Cell], start: Int) -> Refused {
  at = segment.find_where(cell => not cell.is_in_range()) else panic("its survey found one")
  :out_of_range(OutOfRange { position: start + at, cell: segment[at] })
}

// The number of cells. Their rows run from 0 up to this.
pub fn Grid.size(self) -> Size {
  claim result == @by_row.size

  @size
}

pub inline fn Grid.cell(self, row: Int) -> Cell {
  require 0 <= row < @size()
  claim result == @by_row[row] and result.is_in_range()

  number = @first_rows.partition_point(first => first <= row) - 1
  segment = @segments[number]
  proof joined_grows(cell_lists(@segments), number + 1, @segments.size)
  segment.cell(segment.spots[row - @first_rows[number]])
}

// Returns all of the cells, in the order of their rows.
pub fn Grid.cells(self) -> List<Cell> {
  claim result == @by_row

  var cells = List<Cell>()
  cells.reserve_exact(@size)
  for number, segment in @segments {
    for i, spot in segment.spots {
      invariant cells == joined(cell_lists(@segments), number) + segment.cells()[..i]

      cells.push(segment.cell(spot))
    }
  }

  cells
}

// Returns none if the cell isn't occupied, as one that's out of range never is.
pub inline fn Grid.row_of(self, cell: Cell) -> Int? {
  claim if not cell.is_in_range() { result is none }
  claim result == @by_row.find(cell)

  place = try place_of(cell)
  block = @blocks[try @table.find(place.key)]
  slab = slab_of(cell)
  at = Int(block.base) + try block.position(@slabs, slab, flag_of(cell))

  // Points are usually looked up in the order that the grid was made from, which is also roughly
  // the order of its blocks. So this fetches what will be wanted about a band of blocks later.
  @slabs.prefetch(block.slab_number(slab) + row_lead / 6)
  @rows.prefetch(at + row_lead)
  Int(@rows[at])
}

// Returns the grid of the coarse cells that cover this one's, in the order that they first come up.
pub fn Grid.coarsened(self, stride: Stride) -> Grid {
  claim result.by_row == without_repeats(@by_row.map(cell => cell.coarsened(stride)))

  surveys = parallel.map(@segments, segment => segment.survey_coarse(stride))
  proof coarsened_apart(@segments, stride, surveys)
  merged(surveys)
}

// Returns how far a cell's row is from the block's base, or none if it isn't occupied.
inline fn Block.position(self, slabs: [Slab], slab: Flag, flag: Flag) -> Int? {
  spec bit = slab * 64 + flag
  claim result == if @has_bit(slabs, bit) { @place(slabs, bit) } else { none }

  if not has(@occupied, slab) { return none }
  found = slabs[@slab_number(slab)]
  if has(found.mask, flag) { found.position(flag) } else { none }
}

inline fn Block.slab_number(self, slab: Flag) -> Int {
  claim result == @first_slab() + rank(@occupied, slab)

  Int(@slab_end) - count_from(@occupied, slab)
}

inline fn Slab.position(self, flag: Flag) -> Int { Int(@end) - count_from(@mask, flag) }

spec fn Block.first_slab(self) -> Int { @slab_end - ones(@occupied) }

// The slab means nothing unless it's occupied.
spec fn Block.slab(self, slabs: [Slab], slab: Int) -> Slab {
  slabs.get(@first_slab() + rank(@occupied, slab)) else Slab {}
}

spec fn Block.has_bit(self, slabs: [Slab], bit: Int) -> Bool {
  is_set(@occupied, bit >> 6) and is_set(@slab(slabs, bit >> 6).mask, bit & 63)
}

// How far an occupied cell's row is from the block's base.
spec fn Block.place(self, slabs: [Slab], bit: Int) -> Int {
  slab = @slab(slabs, bit >> 6)
  slab.end - ones(slab.mask) + rank(slab.mask, bit & 63)
}

// Whether the blocks have these cells and no others.
spec fn has_cells(keys: [u64], blocks: [Block], slabs: [Slab], cells: [Cell]) -> Bool {
  blocks.size == keys.size
    and (every key in keys { key < 1 << 58 })
    and (every cell in cells { cell.is_in_range() and keys.has(key_of(cell)) })
    and (every block in blocks { are_in_turn(slabs, block.first_slab(), block.slab_end) })
    and every number, block in blocks {
      every bit in 0..4096 {
        block.has_bit(slabs, bit) == cells.has(cell_at(keys[number], bit))
      }
    }
}

spec fn lists_rows(segments: [Segment], first_rows: [Int], cells: [Cell]) -> Bool {
  cells == joined(cell_lists(segments), segments.size)
    and first_rows.size == segments.size + 1
    and every number, first in first_rows { first == joined(cell_lists(segments), number).size }
}

spec fn cell_lists(segments: [Segment]) -> [[Cell]] { segments.map(segment => segment.cells()) }

// Whether each slab's rows come straight after those of the one before.
spec fn are_in_turn(slabs: [Slab], from: Int, to: Int) -> Bool {
  0 <= from <= to <= slabs.size
    and every at in from + 1..to { slabs[at].end == slabs[at - 1].end + ones(slabs[at].mask) }
}
