// Why a sieve only drops cells that came up earlier.

part of sieve

spec fn Record.mask(self, slab: Int) -> u64 {
  if self is :marked(slabs) and 0 <= slab < 64 { slabs[slab] } else { 0 }
}

// Whether all that a slab's mask has is among some cells.
spec fn is_among(mask: u64, key: u64, slab: Int, cells: [Cell]) -> Bool {
  every flag in 0..64 {
    if is_set(mask, flag) { cells.has(cell_at(key, slab * 64 + flag)) }
  }
}

spec fn Record.is_among(self, key: u64, cells: [Cell]) -> Bool {
  every slab in 0..64 { is_among(@mask(slab), key, slab, cells) }
}

// Whether it has gained nothing but a visit's masks.
spec fn Record.follows(self, before: Record, occupied: u64, masks: [u64]) -> Bool {
  every slab in 0..64 {
    @mask(slab) == before.mask(slab)
      or (is_set(occupied, slab)
        and @mask(slab) == before.mask(slab) | (masks.get(rank(occupied, slab)) else 0))
  }
}

// Whether the masks for a survey's first `count` blocks have only earlier cells.
spec fn has_repeats(masks: [u64], survey: Survey, earlier: [Cell], count: Int) -> Bool {
  count <= survey.segment.keys.size and every number in 0..count {
    every slab in 0..64 {
      is_among(
        packed_mask(survey.occupied, masks, number, slab),
        survey.segment.keys[number],
        slab,
        earlier,
      )
    }
  }
}

spec fn Repeats.are_in(self, survey: Survey) -> Bool {
  opaque
  @masks.size == survey.masks.size
    and @ends.size == survey.occupied.size
    and (every number, end in @ends { end == ones_before(survey.occupied, number + 1) })
    and has_repeats(@masks, survey, @earlier, survey.occupied.size)
}

proof fn marking(survey: Survey, i: Int, earlier: [Cell], before: Record, after: Record) {
  require 0 <= i < survey.occupied.size

  spec (key, occupied) = (survey.segment.keys[i], survey.occupied[i])
  spec start = ones_before(survey.occupied, i)

  require start + ones(occupied) <= survey.masks.size, before.is_among(key, earlier)
  require after.follows(before, occupied, survey.masks[start..start + ones(occupied)])

  claim after.is_among(key, earlier + survey.segment.cells())

  prove every slab in 0..64 {
    every flag in 0..64 {
      if is_set(after.mask(slab), flag) {
        (earlier + survey.segment.cells()).has(cell_at(key, slab * 64 + flag))
      }
    }
  } by {
    masks_have_cells(survey, i, slab, flag)
    masks_combine(before.mask(slab), packed_mask(survey.occupied, survey.masks, i, slab))
  }
}

proof fn finding(
  survey: Survey,
  i: Int,
  earlier: [Cell],
  record: Record,
  before: [u64],
  after: [u64],
) {
  require 0 <= i < survey.occupied.size

  spec (key, occupied) = (survey.segment.keys[i], survey.occupied[i])
  spec start = ones_before(survey.occupied, i)

  require before.size == survey.masks.size,
    after.size == before.size,
    start + ones(occupied) <= after.size
  require record.is_among(key, earlier), has_repeats(before, survey, earlier, i)
  require every at in 0..start { after[at] == before[at] }
  require every at in start..start + ones(occupied) {
    after[at] == survey.masks[at] & record.mask(flag_at(occupied, at - start))
  }

  claim has_repeats(after, survey, earlier, i + 1)

  prove every number in 0..i {
    every slab in 0..64 {
      packed_mask(survey.occupied, after, number, slab)
        == packed_mask(survey.occupied, before, number, slab)
    }
  } by {
    ones_add_up(survey.occupied, number, i)
  }

  prove every slab in 0..64 {
    is_among(packed_mask(survey.occupied, after, i, slab), key, slab, earlier)
  } by {
    masks_overlap(packed_mask(survey.occupied, survey.masks, i, slab), record.mask(slab))
  }
}

proof fn found_earlier(repeats: Repeats, survey: Survey, spot: Spot) {
  require repeats.are_in(survey), survey.segment.spots.has(spot)

  spec (number, slab, flag) = (Int(spot >> 12), Int((spot >> 6) & 63), Int(spot & 63))
  spec occupied = survey.occupied[number]
  claim repeats.ends.get(number) is some(end)
    and if repeats.masks.get(end - ones(occupied) + rank(occupied, slab)) is some(mask)
        and is_set(mask, flag) {
          repeats.earlier.has(cell_at(survey.segment.keys[number], spot & 4095))
        }

  bit = slab * 64 + flag
  prove bit == spot & 4095 and bit >> 6 == slab and bit & 63 == flag and spot == number * 4096 + bit
  prove is_set(packed_mask(survey.occupied, survey.masks, number, slab), flag)
  prove is_among(
    packed_mask(survey.occupied, repeats.masks, number, slab),
    survey.segment.keys[number],
    slab,
    repeats.earlier,
  )
}

proof fn sifted_apart(earlier: [Cell], whole: [Survey], sifted: [Survey], count: Int) {
  require 0 <= count <= whole.size, sifted.size == whole.size
  require every j, survey in whole {
    without_repeats(earlier + all_cells(whole[..j]) + sifted[j].segment.cells())
      == without_repeats(earlier + all_cells(whole[..j]) + survey.segment.cells())
  }

  decreases count

  claim without_repeats(earlier + all_cells(sifted[..count]))
    == without_repeats(earlier + all_cells(whole[..count]))

  if count > 0 {
    (j, last) = (count - 1, sifted[count - 1].segment.cells())
    sifted_apart(earlier, whole, sifted, j)
    repeats_of_pairs(earlier + all_cells(sifted[..j]), last, earlier + all_cells(whole[..j]), last)
  }
}

proof fn empty_surveys(surveys: [Survey]) {
  claim all_cells(surveys.filter(survey => not survey.segment.spots.is_empty()))
    == all_cells(surveys)
}
