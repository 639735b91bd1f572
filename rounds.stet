// Surveys the cells that a growth's steps lead to, in memory that's in proportion to the answer.
//
// The cells of all the steps would take far more memory than the grid that they make, so a thread
// lists just a batch's at a time. Unless nearby rows have nearby cells, so would the surveys of all
// the segments. So those are made a *round* at a time, and sifted before they're kept.

part of grid

import parallel
import ./repeats { repeats_of_pairs }
import ./segments { Surveyor, all_cells }
import ./sieve { Sieve }

// How many steps make one segment. Nearby rows lead to the same cells, so in shorter segments more
// of the cells would be guests.
const segment_steps = 400_000

// How many steps have their cells listed at once. This many fit in a core's cache.
const batch_steps = 16_384

// How many segments make one round. Two rounds are in memory at once, and in shorter ones the
// threads would wait for each other more.
const round_size = 32

// Returns surveys that merge into the new grid. Each segment has `size` steps.
fn Growth.surveys(self, size: Size) -> List<Survey> fails Refused {
  proved require 0 < size <= max_segment_size
  claim fails == not @is_in_range(0, @steps())
  claim if succeeds { merged_cells(result) == @rows() }
  claim if fails { fails :out_of_range(first) and @is_first(first, 0) }

  var done = min(round_size * size, @step_count())
  var sieve = Sieve(), kept = List<Survey>(), latest = @round(0, done, size)
  while done < @step_count() {
    // The kept surveys stand for all that was sifted, and the latest round has the other steps.
    invariant 0 <= done <= @steps() and @is_in_range(0, done)
    invariant without_repeats(all_cells(kept)) == without_repeats(sieve.given)
    invariant without_repeats(sieve.given + all_cells(latest)) == without_repeats(@targets(0, done))

    // Much of sifting is work for one thread, so the others go on to the next round.
    to = min(done + round_size * size, @step_count())
    spec given = sieve.given
    (sifted, next) = parallel.both_complete(
      () => sieve.sift(replace(edit latest, [])),
      () => @round(done, to, size),
    )

    proof more_surveys(kept, sifted, given)
    proof targets_join(self, 0, done, to)
    proof repeats_of_pairs(sieve.given, all_cells(next), @targets(0, done), @targets(done, to))
    kept.append(sifted)
    (latest, done) = (next, to)
  }

  // Merging drops repeats too, so the last round needn't be sifted.
  proof more_surveys(kept, latest, sieve.given)
  kept.append(latest)
  proof all_joined(kept, kept.size)
  kept
}

// Surveys the segments of one round's steps.
fn Growth.round(self, from: Size, to: Size, size: Size) -> List<Survey> fails Refused {
  require from <= to <= @step_count(), 0 < size
  claim fails == not @is_in_range(from, to)
  claim if succeeds {
    without_repeats(all_cells(result)) == without_repeats(@targets(from, to))
  }

  claim if fails and @is_in_range(0, from) { fails :out_of_range(first) and @is_first(first, 0) }

  surveys = parallel.filled_by((to - from).ceil_div(size), number => {
    @survey(from + number * size, min(from + number * size + size, to))
  })

  prove @is_in_range(from, min(from + surveys.size * size, to))
  proof grown_apart(self, from, to, size, surveys)
  surveys
}

simd fn Growth.survey(self, from: Size, to: Size) -> Survey fails Refused {
  // An importer couldn't prove this, since it tries the caller's closure on any number at all.
  require from <= to <= @step_count()
  claim fails == not @is_in_range(from, to)
  claim if succeeds {
    result.segment.cells() == without_repeats(@targets(from, to))
  }

  claim if fails and @is_in_range(0, from) { fails :out_of_range(first) and @is_first(first, 0) }

  var surveyor = Surveyor(to - from), step = from
  while step < to {
    invariant from <= step <= to and surveyor.cells() == @targets(from, step)

    end = min(step + batch_steps, to)
    proof targets_in_range(self, step, end)
    proof targets_join(self, from, step, end)
    if not surveyor.add_cells(@cells(step, end)) { fail @refusal(from, to) }
    step = end
  }

  survey = surveyor.finish()
  copy survey  // This leaves behind the room that it had for repeats.
}
