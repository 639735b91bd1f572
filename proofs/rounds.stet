// Why the surveys of a growth's segments add up to all that its steps lead to.

part of grid

proof fn grown_apart(growth: Growth, from: Int, to: Int, size: Int, surveys: [Survey]) {
  require size > 0, from <= to, surveys.size == (to - from).ceil_div(size)
  require every j, survey in surveys {
    survey.segment.cells()
      == without_repeats(growth.targets(from + j * size, min(from + j * size + size, to)))
  }

  claim without_repeats(all_cells(surveys)) == without_repeats(growth.targets(from, to))

  parts = range_list(0, surveys.size)
    .map(j => growth.targets(from + j * size, min(from + j * size + size, to)))
  parts_add_up(growth, from, to, size, parts, surveys.size)
  repeats_of_parts(parts, survey_lists(surveys), surveys.size)
  all_joined(surveys, surveys.size)
}

proof fn parts_add_up(growth: Growth, from: Int, to: Int, size: Int, parts: [[Cell]], count: Int) {
  require size > 0, from <= to, 0 <= count <= parts.size, parts.size == (to - from).ceil_div(size)
  require every j, part in parts {
    part == growth.targets(from + j * size, min(from + j * size + size, to))
  }

  decreases count

  claim joined(parts, count) == growth.targets(from, min(from + count * size, to))

  if count > 0 {
    parts_add_up(growth, from, to, size, parts, count - 1)
    targets_join(growth, from, from + (count - 1) * size, min(from + count * size, to))
  }
}

proof fn all_joined(surveys: [Survey], count: Int) {
  require 0 <= count <= surveys.size
  decreases count
  claim joined(survey_lists(surveys), count) == all_cells(surveys[..count])

  if count > 0 { all_joined(surveys, count - 1) }
}

// If the kept surveys stand for some cells, they still do with more after both.
proof fn more_surveys(kept: [Survey], more: [Survey], cells: [Cell]) {
  require without_repeats(all_cells(kept)) == without_repeats(cells)
  claim without_repeats(all_cells(kept + more)) == without_repeats(cells + all_cells(more))

  repeats_of_pairs(all_cells(kept), all_cells(more), cells, all_cells(more))
}
