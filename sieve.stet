// Drops cells that earlier surveys had, so that a long run of surveys takes memory in proportion to
// its different cells. It lets some repeats through, where finding them would cost more than
// keeping them.

import ./flags { count_from, has }
import ./cells { Cell }
import ./segments { Survey, survey_cells }
import ./table { Table }

// About how many words it takes to keep and merge one of a survey's blocks, besides its masks.
const visit_words = 12

// What's known of a block. Masks for all of its slabs take 64 words, which dust would never repay.
// So it only gets them once its visits have taken as many, and they start out empty.
type Record = unmarked(Size) | marked(Box<[u64; 64]>)

pub type Sieve { table: Table, records: List<Record> }

// Some of a survey's cells that came up earlier.
type Repeats {
  masks: List<u64>,  // These go with the survey's.
  ends: List<Int>,   // Where each block's masks end.
  count: Int,
}

pub fn Sieve.new() -> Sieve { Sieve { table: Table(), records: [] } }

// Returns surveys that add the same cells to the earlier ones, in the same order. None is empty,
// and at most half of one's cells are known repeats. Dropping fewer wouldn't be worth the time.
pub fn Sieve.sift(edit self, take surveys: List<Survey>) -> List<Survey> {
  var found = List<Repeats>()
  for survey in surveys { found.push(@mark(survey)) }

  surveys.parallel_each((i, edit survey) => {
    if found[i].count * 2 > survey.segment.spots.size { survey = found[i].dropped_from(survey) }
  })

  surveys.retain(survey => not survey.segment.spots.is_empty())
  surveys
}

// Marks a survey's cells, and returns those that were marked already.
fn Sieve.mark(edit self, survey: Survey) -> Repeats {
  var masks = List.filled(survey.masks.size, u64(0)), ends = List<Int>(), count = 0, start = 0
  for i, occupied in survey.occupied {
    if survey.segment.keys.get(i + 16) is some(later) { @table.prefetch(later) }
    number = @table.add(survey.segment.keys[i])
    if number == @records.size { @records.push(:unmarked(0)) }

    end = start + occupied.count_ones()
    count += @records[number].mark(occupied, survey.masks[start..end], edit masks[start..end])
    ends.push(end)
    start = end
  }

  Repeats { masks, ends, count }
}

// Does the same for one block, and returns how many there were. `repeats` starts out as zeros.
inline fn Record.mark(edit self, occupied: u64, masks: [u64], edit repeats: [u64]) -> Int {
  if self is :unmarked(words) {
    self = if words < 64 {
      :unmarked(words + visit_words + masks.size)
    } else {
      :marked(Box.of([0; 64]))
    }
  }

  var left = occupied, count = 0
  if edit self is :marked(slabs) {
    for i, mask in masks {
      edit known = slabs[left.trailing_zeros()]
      repeats[i] = mask & known
      count += repeats[i].count_ones()
      known |= mask
      left &= left - 1
    }
  }

  count
}

// Surveys the other cells again, which also leaves out the blocks that had only repeats.
fn Repeats.dropped_from(self, survey: Survey) -> Survey {
  var cells = List<Cell>()
  cells.reserve_exact(survey.segment.spots.size - @count)
  for spot in survey.segment.spots {
    (number, slab, flag) = (Int(spot >> 12), Int((spot >> 6) & 63), Int(spot & 63))
    mask = @masks[@ends[number] - count_from(survey.occupied[number], slab)]
    if not has(mask, flag) { cells.push(survey.segment.cell(spot)) }
  }

  survey_cells(cells) else panic("a survey's cells are in range")
}
