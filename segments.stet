// Finds the distinct cells in one segment of a list. Each segment can go to its own thread, since
// it numbers its blocks for itself.

part proofs/segments

import ./cells { Cell, Stride }
import ./flags {
  flag_at, is_set, next_flag, ones, ones_add_up, ones_before, rank, setting, without_lowest,
}
import ./keys {
  Place, bit_in, bit_of, blocks_stay_together, cell_at, cell_in_block, corner_of, excess, key_bits,
  key_of, place_of,
}
import ./repeats { is_distinct, renaming_keeps_repeats, without_repeats }
import ./spots {
  Spot, halved_spot, max_segment_size, spot_at, spot_bit, spot_block, spot_flag, spot_mask_number,
}
import ./table { Table }

// Each step is done for this many cells before the next, which keeps its loop short and simple.
const batch_size = 256

// Some cells, in order.
pub data Segment { keys: List<u64>, spots: List<Spot> }

pub inline fn Segment.cell(self, spot: Spot) -> Cell {
  claim result == spot_cell(@keys, spot)

  Place { key: @keys[spot_block(spot)], bit: spot_bit(spot) }.cell()
}

pub spec fn Segment.cells(self) -> [Cell] { @spots.map(spot => spot_cell(@keys, spot)) }

pub spec fn spot_cell(keys: [u64], spot: Spot) -> Cell {
  cell_at(keys.get(spot >> 12) else 0, spot & 4095)
}

// A segment with no repeats, and masks of its cells. A block's bits are cut into 64 *slabs* of 64.
pub type Survey {
  pub readonly segment: Segment,
  pub readonly occupied: List<u64>,  // For each block, the slabs that have any cells.
  pub readonly masks: List<u64>,     // The cells in each of those slabs.
}
  claim is_distinct(@segment.keys) and every key in @segment.keys { key < 1 << 58 }
  claim is_distinct(@segment.spots)
    and every spot in @segment.spots { spot >> 12 < @segment.keys.size }
  claim @occupied.size == @segment.keys.size
  claim @masks.size == ones_before(@occupied, @occupied.size) and not @masks.has(0)

  // The masks have just the segment's cells.
  claim every number in 0..@occupied.size {
    every bit in 0..4096 {
      is_set(packed_mask(@occupied, @masks, number, bit >> 6), bit & 63)
        == @segment.spots.has(number * 4096 + bit)
    }
  }

pub spec fn all_cells(surveys: [Survey]) -> [Cell] {
  surveys.flat_map(survey => survey.segment.cells())
}

// The mask of one slab of a survey's block.
pub spec fn packed_mask(occupied: [u64], masks: [u64], number: Int, slab: Int) -> u64 {
  slabs = occupied.get(number) else return 0
  if not is_set(slabs, slab) { return 0 }
  masks.get(ones_before(occupied, number) + rank(slabs, slab)) else 0
}

pub proof fn cells_are_distinct(survey: Survey) { claim is_distinct(survey.segment.cells()) }

pub proof fn masks_have_cells(survey: Survey, number: Int, slab: Int, flag: Int) {
  require 0 <= number < survey.segment.keys.size, 0 <= slab < 64, 0 <= flag < 64

  spec cell = cell_at(survey.segment.keys[number], slab * 64 + flag)
  claim is_set(packed_mask(survey.occupied, survey.masks, number, slab), flag)
    == survey.segment.cells().has(cell)

  keys = survey.segment.keys
  prove every spot in survey.segment.spots {
    (spot_cell(keys, spot) == cell) == (spot == number * 4096 + slab * 64 + flag)
  }

  bit = slab * 64 + flag
  prove bit >> 6 == slab and bit & 63 == flag
}

// Returns none if any cell is out of range.
pub simd fn survey_cells(cells: [Cell]) -> Survey? {
  require cells.size <= max_segment_size
  claim (result is none) == cells.any(cell => not cell.is_in_range())
  claim if result is some(survey) { survey.segment.cells() == without_repeats(cells) }

  var surveyor = Surveyor(cells.size)
  if surveyor.add_cells(cells) { surveyor.finish() } else { none }
}

// Returns false if any cell is out of range, and then the surveyor is of no more use.
pub simd fn Surveyor.add_cells(edit self, cells: [Cell]) -> Bool {
  claim result == cells.all(cell => cell.is_in_range())
  claim if result { @cells() == (old self).cells() + cells }

  var keys = [u64(0); batch_size], spots: [Spot; batch_size] = [0; batch_size]
  var done = 0
  while done < cells.size {
    invariant 0 <= done <= cells.size and every i in 0..done { cells[i].is_in_range() }
    invariant are_spots_of(@given, @table.keys, (old self).cells() + cells[..done])

    batch = cells[done..min(done + batch_size, cells.size)]
    var excesses: u64 = 0
    for i in 0..batch.size {
      invariant (excesses == 0) == every j in done..done + i { cells[j].is_in_range() }
      invariant every j in 0..i {
        spots[j] == bit_in(batch[j]) and (excesses != 0 or keys[j] == key_of(batch[j]))
      }

      excesses |= excess(batch[i])
      keys[i] = key_bits(batch[i])
      spots[i] = u32(bit_of(batch[i]))
    }

    if excesses != 0 { return false }
    done += batch.size
    for i in 0..batch.size {
      invariant every j in 0..i { is_spot_of(spots[j], @table.keys, batch[j]) }
      invariant every j in i..batch.size { spots[j] == bit_in(batch[j]) }

      cells.prefetch(done + i)  // The next batch arrives while this one is looked up.
      spots[i] = spot_at(@number(keys[i]), spots[i])
    }

    @make_room()
    @add(spots[..batch.size])
  }

  true
}

// Surveys the coarse cells that cover a segment's.
pub simd fn Segment.survey_coarse(self, stride: Stride) -> Survey {
  spec coarse = @cells().map(cell => cell.coarsened(stride))
  claim result.segment.cells() == without_repeats(coarse)

  var surveyor = Surveyor(@spots.size)

  // A coarse block covers whole fine ones, so it's enough to probe once for each of those.
  var corners = List<Spot>()
  corners.reserve_exact(@keys.size)
  for i, key in @keys {
    invariant surveyor.given.is_empty() and corners.size == i
    invariant every j in 0..i {
      is_spot_of(corners[j], surveyor.table.keys, cell_at(@keys[j], 0).coarsened(stride))
    }

    place = coarse_place(corner_of(key), stride)
    corners.push(spot_at(surveyor.number(place.key), u32(place.bit)))
  }

  surveyor.make_room()
  spec keys = surveyor.table.keys
  var spots: [Spot; batch_size] = [0; batch_size]
  var done = 0
  while done < @spots.size {
    invariant 0 <= done <= @spots.size and surveyor.table.keys == keys

    batch = @spots[done..min(done + batch_size, @spots.size)]
    if stride == Stride(2) {
      for i, spot in batch {
        invariant every j in 0..i { is_spot_of(spots[j], keys, coarse[done + j]) }

        corner = corners[spot_block(spot)]
        spots[i] = halved_spot(spot, corner)
        proof halving(corner, keys, @keys[spot_block(spot)], spot)
      }
    } else {
      for i, spot in batch {
        invariant every j in 0..i { is_spot_of(spots[j], keys, coarse[done + j]) }

        corner = corners[spot_block(spot)]
        spots[i] = spot_at(spot_block(corner), u32(bit_of(@cell(spot).coarsened(stride))))
        proof coarsening(corner, keys, @keys[spot_block(spot)], spot_bit(spot), stride)
      }
    }

    surveyor.add(spots[..batch.size])
    done += batch.size
  }

  prove surveyor.cells() == coarse
  surveyor.finish()
}

pub inline fn coarse_place(cell: Cell, stride: Stride) -> Place {
  spec coarse = cell.coarsened(stride)
  claim coarse.is_in_range() and result.key == key_of(coarse) and result.bit == bit_in(coarse)

  place_of(cell.coarsened(stride)) else panic("coarsening keeps a cell in range")
}

// A survey that's still being given cells.
pub type Surveyor {
  table: Table,
  masks: List<u64> = [],  // All 64 slabs of each block.
  spots: List<Spot>,      // This has room for every cell, and the first `count` are distinct.
  count: Size = 0,
  given: ProofOnly<List<Spot>> = proof_only([]),
}
  claim every key in @table.keys { key < 1 << 58 }
  claim @masks.size <= 64 * @table.keys.size and marks(@masks, @given)
  claim @count <= @spots.size and @spots[..@count] == without_repeats(@given)

pub spec fn Surveyor.cells(self) -> [Cell] { @given.map(spot => spot_cell(@table.keys, spot)) }

// It can be given up to `size` cells in all.
pub fn Surveyor.new(size: Size) -> Surveyor {
  claim result.cells().is_empty()

  Surveyor { table: Table(size / 32), spots: List.filled(size, 0) }
}

// Returns a block's number in the segment.
inline fn Surveyor.number(edit self, key: u64) -> u32 {
  proved require key < 1 << 58
  claim @given == old @given and (old @table.keys).is_prefix_of(@table.keys)
  claim result < @table.keys.size and @table.keys[result] == key

  @table.add(key)
}

inline fn Surveyor.add(edit self, spots: [Spot]) {
  claim @given == old @given + spots and @table.keys == old @table.keys

  @count += keep_new(spots, edit @masks, edit @spots[@count..@count + spots.size], @given)
  @given = proof_only(@given + spots)
}

inline fn Surveyor.make_room(edit self) {
  claim @given == old @given and @table.keys == old @table.keys

  @masks.grow_to(@table.keys.size * 64, 0)
}

// Whether a cell is a repeat can't be predicted, so each is stored, and a repeat is then covered.
inline fn keep_new(
  spots: [Spot],
  edit masks: [u64],
  edit kept: [Spot],
  given: ProofOnly<List<Spot>>,
) -> Size {
  require kept.size == spots.size
  proved require marks(masks, given)
  claim marks(masks, given + spots)
  claim result <= spots.size
    and without_repeats(given + spots) == without_repeats(given) + kept[..result]

  var count = 0
  for i, spot in spots {
    // The masks have every cell so far, and `kept` starts with the new ones.
    invariant marks(masks, given + spots[..i])
      and 0 <= count <= i
      and without_repeats(given + spots[..i]) == without_repeats(given) + kept[..count]

    before = masks[spot_mask_number(spot)]
    after = before | (u64(1) << spot_flag(spot))
    proof marking(masks, given + spots[..i], spot)
    masks[spot_mask_number(spot)] = after
    kept[count] = spot
    count += Int(after != before)
  }

  count
}

pub inline fn Surveyor.finish(take self) -> Survey {
  claim result.segment.cells() == without_repeats(@cells())

  var occupied = List<u64>(), masks = List<u64>()
  for number in 0..@table.keys.size {
    invariant occupied.size == number and packs(occupied, masks, @masks)

    slabs = @masks.chunk(number, 64)
    spec (earlier_occupied, earlier_masks) = (occupied, masks)
    occupied.push(pack(slabs, edit masks))
    proof packing(earlier_occupied, earlier_masks, occupied[number], masks, @masks)
  }

  proof kept_spots(@given, @table.keys, @cells())
  proof packed_marks(occupied, masks, @masks, @given)
  @spots.truncate(@count)
  Survey { segment: Segment { keys: @table.keys, spots: @spots }, occupied, masks }
}

// Adds the masks of those of a block's slabs that have any cells, and returns which those are.
inline fn pack(slabs: [u64], edit masks: List<u64>) -> u64 {
  require slabs.size == 64
  claim every slab in 0..64 { is_set(result, slab) == (slabs[slab] != 0) }
  claim masks.size == old masks.size + ones(result) and masks[..old masks.size] == old masks
  claim every at in old masks.size..masks.size {
    masks[at] == slabs[flag_at(result, at - old masks.size)]
  }

  var occupied: u64 = 0
  for slab in 0..64 {
    occupied |= if slabs[slab] != 0 { u64(1) << slab } else { 0 }
  }

  var left = occupied
  while left != 0 {
    spec count = masks.size - old masks.size

    invariant 0 <= count <= ones(occupied) and left == without_lowest(occupied, count)

    proof next_flag(occupied, count)
    masks.push(slabs[left.trailing_zeros()])
    left &= left - 1
  }

  proof next_flag(occupied, masks.size - old masks.size)
  occupied
}
