// Why a survey has just the cells that it was given.

part of segments

spec fn is_spot_of(spot: Spot, keys: [u64], cell: Cell) -> Bool {
  cell.is_in_range() and keys.get(spot >> 12) == key_of(cell) and spot & 4095 == bit_in(cell)
}

spec fn are_spots_of(spots: [Spot], keys: [u64], cells: [Cell]) -> Bool {
  spots.size == cells.size and every i in 0..spots.size { is_spot_of(spots[i], keys, cells[i]) }
}

// A cell has only one spot, so dropping repeated spots drops repeated cells.
proof fn kept_spots(spots: [Spot], keys: [u64], cells: [Cell]) {
  require are_spots_of(spots, keys, cells), is_distinct(keys)
  claim without_repeats(spots).map(spot => spot_cell(keys, spot)) == without_repeats(cells)

  prove every i in 0..spots.size { spot_cell(keys, spots[i]) == cells[i] }

  renaming_keeps_repeats(spots, spot => spot_cell(keys, spot))
}

proof fn coarsening(corner: Spot, keys: [u64], key: u64, bit: Int, stride: Stride) {
  spec coarse = cell_at(key, bit).coarsened(stride)

  require is_spot_of(corner, keys, cell_at(key, 0).coarsened(stride))

  claim is_spot_of((corner & ~u32(4095)) | u32(bit_in(coarse)), keys, coarse)

  blocks_stay_together(key, bit, stride)
}

// Halving a bit's fields rounds just as Cell.coarsened does.
proof fn halving(corner: Spot, keys: [u64], key: u64, spot: Spot) {
  spec coarse = cell_at(key, spot & 4095).coarsened(Stride(2))

  require is_spot_of(corner, keys, cell_at(key, 0).coarsened(Stride(2)))

  claim is_spot_of(corner | ((spot >> 1) & 0x777), keys, coarse)

  blocks_stay_together(key, spot & 4095, Stride(2))
  cell_in_block(key, spot & 4095)
  low = cell_at(key, 0).coarsened(Stride(2))
  (x, y, z) = ((spot >> 5) & 7, (spot >> 9) & 7, (spot >> 1) & 7)
  prove coarse.x == low.x + x and coarse.y == low.y + y and coarse.z == low.z + z
  prove bit_in(low) & 0x777 == 0
  prove corner & 0x777 == 0
  prove corner | ((spot >> 1) & 0x777) == corner + y * 256 + x * 16 + z
}

// Whether the masks, with all 64 slabs of each block, have just these cells.
spec fn marks(masks: [u64], spots: [Spot]) -> Bool {
  (every spot in spots { spot >> 6 < masks.size })
    and every n in 0..masks.size * 64 { is_set(masks[n >> 6], n & 63) == spots.has(n) }
}

proof fn marking(masks: [u64], spots: [Spot], spot: Spot) {
  require marks(masks, spots), spot >> 6 < masks.size

  spec after = masks[spot >> 6] | (u64(1) << (spot & 63))
  claim marks(masks.with_item_at(spot >> 6, after), spots + [spot])
  claim without_repeats(spots + [spot])
    == if after == masks[spot >> 6] {
      without_repeats(spots)
    } else {
      without_repeats(spots) + [spot]
    }

  setting(masks[spot >> 6], spot & 63)
  prove (spots + [spot])[..spots.size] == spots
}

// Whether `masks` is the first blocks of `all`, without their empty slabs.
spec fn packs(occupied: [u64], masks: [u64], all: [u64]) -> Bool {
  masks.size == ones_before(occupied, occupied.size)
    and not masks.has(0)
    and every number in 0..occupied.size {
      every slab in 0..64 {
        packed_mask(occupied, masks, number, slab) == (all.get(number * 64 + slab) else 0)
      }
    }
}

proof fn packing(occupied: [u64], masks: [u64], next: u64, more: [u64], all: [u64]) {
  spec start = occupied.size * 64

  require packs(occupied, masks, all), start + 64 <= all.size
  require every slab in 0..64 { is_set(next, slab) == (all[start + slab] != 0) }
  require more.size == masks.size + ones(next), more[..masks.size] == masks
  require every at in masks.size..more.size {
    more[at] == all[start + flag_at(next, at - masks.size)]
  }

  claim packs(occupied + [next], more, all)

  longer = occupied + [next]
  prove every number in 0..occupied.size {
    every slab in 0..64 {
      packed_mask(longer, more, number, slab) == packed_mask(occupied, masks, number, slab)
    }
  } by {
    ones_add_up(occupied, number, occupied.size)
  }
}

proof fn packed_marks(occupied: [u64], masks: [u64], all: [u64], spots: [Spot]) {
  require packs(occupied, masks, all), marks(all, spots), all.size <= 64 * occupied.size
  claim every number in 0..occupied.size {
    every bit in 0..4096 {
      is_set(packed_mask(occupied, masks, number, bit >> 6), bit & 63)
        == spots.has(number * 4096 + bit)
    }
  }

  claim every spot in spots { spot >> 12 < occupied.size }
}
