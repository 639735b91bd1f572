// Drops cells that earlier surveys had, so that a long run of surveys takes memory in proportion to
// its different cells. It lets some repeats through, where finding them would cost more than
// keeping them.

part proofs/sieve

import ./cells { Cell }
import ./flags {
  count_from, flag_at, has, is_set, masks_combine, masks_overlap, next_flag, ones, ones_add_up,
  ones_before, rank, without_lowest,
}
import ./keys { cell_at }
import ./repeats { no_repeats, one_more_item, repeats_of_pairs, without_repeats }
import ./segments { Survey, all_cells, masks_have_cells, packed_mask, survey_cells }
import ./spots { Spot, spot_block, spot_flag, spot_slab }
import ./table { Table }

// About how many words it takes to keep and merge one of a survey's blocks, besides its masks.
const visit_words = 12

// What's known of a block. Masks for all of its slabs take 64 words, which dust would never repay.
// So it only gets them once its visits have taken as many, and they start out empty.
type Record = unmarked(Size) | marked(Box<[u64; 64]>)

pub type Sieve {
  table: Table,
  records: List<Record>,
  pub readonly given: ProofOnly<List<Cell>>,  // All that it has been given, in order.
}
  // It may have missed a cell, but it never marks one that it wasn't given.
  claim @records.size == @table.keys.size
  claim every number, record in @records { record.is_among(@table.keys[number], @given) }

// Some of a survey's cells that came up earlier.
type Repeats {
  masks: List<u64>,  // These go with the survey's.
  ends: List<Int>,   // Where each block's masks end.
  count: Int,
  earlier: ProofOnly<List<Cell>>,
}

pub fn Sieve.new() -> Sieve {
  claim result.given.is_empty()

  Sieve { table: Table(), records: [], given: proof_only([]) }
}

// Returns surveys that add the same cells to the earlier ones, in the same order. None is empty,
// and at most half of one's cells are known repeats. Dropping fewer wouldn't be worth the time.
pub fn Sieve.sift(edit self, take surveys: List<Survey>) -> List<Survey> {
  claim @given == old @given + all_cells(old surveys)
  claim without_repeats(old @given + all_cells(result)) == without_repeats(@given)

  spec (earlier, whole) = (@given, surveys)
  var found = List<Repeats>()
  for i, survey in surveys {
    invariant found.size == i and @given == earlier + all_cells(whole[..i])
    invariant every j, repeats in found {
      repeats.are_in(whole[j]) and repeats.earlier == earlier + all_cells(whole[..j])
    }

    found.push(@mark(survey))
  }

  surveys.parallel_each((i, edit survey) => {
    if found[i].count * 2 > survey.segment.spots.size { survey = found[i].dropped_from(survey) }
  })

  proof sifted_apart(earlier, whole, surveys, surveys.size)
  proof empty_surveys(surveys)
  surveys.retain(survey => not survey.segment.spots.is_empty())
  surveys
}

// Marks a survey's cells, and returns those that were marked already.
fn Sieve.mark(edit self, survey: Survey) -> Repeats {
  claim @given == old @given + survey.segment.cells()
  claim result.earlier == old @given and result.are_in(survey)

  spec (earlier, keys) = (@given, survey.segment.keys)
  spec all = earlier + survey.segment.cells()
  var masks = List.filled(survey.masks.size, u64(0)), ends = List<Int>(), count = 0, start = 0
  for i, occupied in survey.occupied {
    invariant @given == earlier and @records.size == @table.keys.size
    invariant start == ones_before(survey.occupied, i) and masks.size == survey.masks.size
    invariant ends.size == i
      and every j, each in ends { each == ones_before(survey.occupied, j + 1) }
    invariant every at in start..masks.size { masks[at] == 0 }

    // A survey has each block once, so a block's record only has earlier cells when its turn comes.
    invariant has_repeats(masks, survey, earlier, i)
    invariant every n, record in @records {
      record.is_among(@table.keys[n], if keys[..i].has(@table.keys[n]) { all } else { earlier })
    }

    @table.prefetch_ahead(survey.segment.keys, i)
    number = @table.add(survey.segment.keys[i])
    if number == @records.size { @records.push(:unmarked(0)) }

    end = start + occupied.count_ones()
    spec (record, before) = (@records[number], masks)
    count += @records[number].mark(occupied, survey.masks[start..end], edit masks[start..end])
    proof marking(survey, i, earlier, record, @records[number])
    proof finding(survey, i, earlier, record, before, masks)
    ends.push(end)
    start = end
  }

  @given = proof_only(all)
  Repeats { masks, ends, count, earlier: proof_only(earlier) }
}

// Does the same for one block, and returns how many there were.
inline fn Record.mark(edit self, occupied: u64, masks: [u64], edit repeats: [u64]) -> Int {
  proved require masks.size == ones(occupied) and repeats.size == masks.size
  proved require every mask in repeats { mask == 0 }
  claim @follows(old self, occupied, masks)
  claim every i, mask in masks { repeats[i] == mask & (old self).mask(flag_at(occupied, i)) }

  spec before = self
  if self is :unmarked(words) {
    self = if words < 64 {
      :unmarked(words + visit_words + masks.size)
    } else {
      :marked(Box.of([0; 64]))
    }
  }

  var left = occupied, count = 0
  if edit self is :marked(slabs) {
    for i, mask in masks {
      invariant left == without_lowest(occupied, i)
      invariant every slab in 0..64 {
        slabs[slab]
          == if is_set(occupied, slab) and rank(occupied, slab) < i {
            before.mask(slab) | masks[rank(occupied, slab)]
          } else {
            before.mask(slab)
          }
      }

      proof next_flag(occupied, i)
      edit known = slabs[left.trailing_zeros()]
      repeats[i] = mask & known
      count += repeats[i].count_ones()
      known |= mask
      left &= left - 1
    }
  }

  count
}

// Surveys the other cells again, which also leaves out the blocks that had only repeats.
fn Repeats.dropped_from(self, survey: Survey) -> Survey {
  proved require @are_in(survey)
  claim without_repeats(@earlier + result.segment.cells())
    == without_repeats(@earlier + survey.segment.cells())

  spec whole = survey.segment.cells()
  var cells = List<Cell>()
  cells.reserve_exact(survey.segment.spots.size - @count)
  for i, spot in survey.segment.spots {
    invariant without_repeats(@earlier + cells) == without_repeats(@earlier + whole[..i])

    number = spot_block(spot)
    mask = @masks[@ends[number] - count_from(survey.occupied[number], spot_slab(spot))]
    proof found_earlier(self, survey, spot)
    if not has(mask, spot_flag(spot)) { cells.push(survey.segment.cell(spot)) }
  }

  proof no_repeats(without_repeats(cells))
  proof repeats_of_pairs(@earlier, without_repeats(cells), @earlier, cells)
  survey_cells(cells) else panic("a survey's cells are in range")
}
