// Finds the distinct cells in one segment of a list. Each segment can go to its own thread, since
// it numbers its blocks for itself.

import ./cells { Cell, Stride }
import ./keys { Place, bit_of, corner_of, excess, key_bits, place_of }
import ./table { Table }

// Each step is done for this many cells before the next, which keeps its loop short and simple.
const batch_size = 256

// A Spot has room for this many blocks.
const max_segment_size = 1 << 20

// A Place in less space: a block's number in its segment, and then the 12 bits of a Bit.
pub type Spot = u32

// Some cells, in order.
pub data Segment { keys: List<u64>, spots: List<Spot> }

pub inline fn Segment.cell(self, spot: Spot) -> Cell {
  Place { key: @keys[spot >> 12], bit: Int(spot & 4095) }.cell()
}

// A segment with no repeats, and masks of its cells. A block's bits are cut into 64 *slabs* of 64.
pub type Survey {
  pub readonly segment: Segment,
  pub readonly occupied: List<u64>,  // For each block, the slabs that have any cells.
  pub readonly masks: List<u64>,     // The cells in each of those slabs.
}

// Whether the masks have just the segment's cells, and it has each of them once.
pub fn Survey.is_consistent(self) -> Bool {
  @occupied.size == @segment.keys.size
    and Set.of(@segment.keys).size == @segment.keys.size
    and @segment.keys.all(key => key < 1 << 58)
    and @occupied.sum(slabs => slabs.count_ones()) == @masks.size
    and not @masks.has(0)
    and spots_in(@occupied, @masks) == @segment.spots.sorted()
}

// Lists the cells that a survey's masks have.
fn spots_in(occupied: [u64], masks: [u64]) -> List<Spot> {
  var spots = List<Spot>(), at = 0
  for number, slabs in occupied {
    for slab in set_bits(slabs) {
      for bit in set_bits(masks[at]) { spots.push(u32(number * 4096 + slab * 64 + bit)) }
      at += 1
    }
  }

  spots
}

fn set_bits(mask: u64) -> List<Int> { List.filled_by(64, n => n).filter(n => (mask >> n) & 1 == 1) }

// Returns none if any cell is out of range.
pub simd fn survey_cells(cells: [Cell]) -> Survey? {
  require cells.size <= max_segment_size
  claim (result is none) == cells.any(cell => not cell.is_in_range())

  var surveyor = Surveyor(cells.size)
  var keys = [u64(0); batch_size], spots = [u32(0); batch_size]
  var done = 0
  while done < cells.size {
    invariant 0 <= done <= cells.size and every i in 0..done { cells[i].is_in_range() }

    batch = cells[done..min(done + batch_size, cells.size)]
    var excesses: u64 = 0
    for i in 0..batch.size {
      invariant (excesses == 0) == every j in done..done + i { cells[j].is_in_range() }

      excesses |= excess(batch[i])
      keys[i] = key_bits(batch[i])
      spots[i] = u32(bit_of(batch[i]))
    }

    if excesses != 0 { return none }
    done += batch.size
    for i in 0..batch.size {
      cells.prefetch(done + i)  // The next batch arrives while this one is looked up.
      spots[i] |= surveyor.table.add(keys[i]) << 12
    }

    surveyor.make_room()
    surveyor.add(spots[..batch.size])
  }

  surveyor.finish()
}

// Surveys the coarse cells that cover a segment's.
pub simd fn Segment.survey_coarse(self, stride: Stride) -> Survey {
  var surveyor = Surveyor(@spots.size)

  // A coarse block covers whole fine ones, so it's enough to probe once for each of those.
  corners = @keys.map(key => {
    place = coarse_place(corner_of(key), stride)
    (surveyor.table.add(place.key) << 12) | u32(place.bit)
  })

  surveyor.make_room()
  var spots = [u32(0); batch_size]
  for batch in @spots.chunks(batch_size) {
    if stride == Stride(2) {
      // This halves each of a bit's three fields, and the corner says which half of the block.
      for i, spot in batch { spots[i] = corners[spot >> 12] | ((spot >> 1) & 0x777) }
    } else {
      for i, spot in batch {
        spots[i] = (corners[spot >> 12] & ~u32(4095)) | u32(bit_of(@cell(spot).coarsened(stride)))
      }
    }

    surveyor.add(spots[..batch.size])
  }

  surveyor.finish()
}

pub inline fn coarse_place(cell: Cell, stride: Stride) -> Place {
  place_of(cell.coarsened(stride)) else panic("coarsening keeps a cell in range")
}

// A survey that's still being given cells.
type Surveyor {
  table: Table,
  masks: List<u64> = [],  // All 64 slabs of each block.
  spots: List<Spot>,      // This has room for every cell, and the first `count` are distinct.
  count: Size = 0,
}
  tested claim @table.keys.all(key => key < 1 << 58)
    and @masks.size <= 64 * @table.keys.size
    and @count <= @spots.size
    and Set.of(@spots[..@count]).size == @count
    and @masks.sum(mask => mask.count_ones()) == @count
    and @spots[..@count].all(spot => ((@masks.get(spot >> 6) else 0) >> (spot & 63)) & 1 == 1)

fn Surveyor.new(size: Size) -> Surveyor {
  Surveyor { table: Table(size / 32), spots: List.filled(size, 0) }
}

inline fn Surveyor.add(edit self, spots: [Spot]) {
  @count += keep_new(spots, edit @masks, edit @spots[@count..@count + spots.size])
}

inline fn Surveyor.make_room(edit self) { @masks.grow_to(@table.keys.size * 64, 0) }

// Whether a cell is a repeat can't be predicted, so each is stored, and a repeat is then covered.
inline fn keep_new(spots: [Spot], edit masks: [u64], edit kept: [Spot]) -> Size {
  require kept.size == spots.size

  var count = 0
  for spot in spots {
    before = masks[spot >> 6]
    after = before | (u64(1) << (spot & 63))
    masks[spot >> 6] = after
    kept[count] = spot
    count += Int(after != before)
  }

  count
}

inline fn Surveyor.finish(take self) -> Survey {
  var occupied = List<u64>(), masks = List<u64>()
  for number in 0..@table.keys.size {
    slabs = @masks.chunk(number, 64)
    var left: u64 = 0
    for slab in 0..64 {
      left |= if slabs[slab] != 0 { u64(1) << slab } else { 0 }
    }

    occupied.push(left)
    while left != 0 {
      masks.push(slabs[left.trailing_zeros()])
      left &= left - 1
    }
  }

  @spots.truncate(@count)
  Survey { segment: Segment { keys: @table.keys, spots: @spots }, occupied, masks }
}
