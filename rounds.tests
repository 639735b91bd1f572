// A caller needs millions of steps to get a second round, so these use very short segments.
import ./tests/clouds { Cloud, Shape, SmallStride, at }

type Copies = Int where 1 <= it <= 30

// How many times one cell can be kept from the rounds that are sifted. A visit to a block takes at
// least 13 words, so the sieve lets five visits through before it gives the block masks, and learns
// the cell at the sixth. A survey that it keeps may have as many known repeats again.
const most_times_kept = 2 * 6

// The last round isn't sifted, and it has up to this many segments.
const unsifted_segments = 32

test "a segment of steps may start and end anywhere in a row" (cloud: Cloud, size: SegmentSize) {
  (grid, window) = (Grid(cloud.cells()).coarsened(Stride(3)), Window.box(3, 2, 2))
  stride = Stride { x: 2, y: 1, z: 1 }
  reached = Growth { grid, offsets: window.offsets, stride, way: :reached }
  expect merged(reached.surveys(size)).cells() == grid.reached(window, stride).cells()

  spread = Growth { ..reached, way: :spread }
  expect merged(spread.surveys(size)).cells() == grid.spread(window, stride).cells()
}

test "sifting the rounds doesn't change the rows" (cloud: Cloud, shape: Shape, size: SegmentSize) {
  grid = Grid(cloud.cells().filter(cell => max(cell.x.abs(), max(cell.y.abs(), cell.z.abs())) < 99))
  for way in Way.all {
    growth = Growth { grid, offsets: shape.window().offsets, stride: Stride(1), way }
    expect merged(growth.surveys(size)).cells()
      == Set.of(growth.cells(0, growth.step_count())).keys()
  }
}

// A Cloud is in a random order, and more copies of a window make more steps but no more cells.
test "what's kept for merging grows with the answer, and not with the steps" (
  cloud: Cloud,
  shape: Shape,
  copies: Copies,
  by: SmallStride,
  size: SegmentSize,
) {
  // Coarsening keeps the cloud far enough from the edges.
  grid = Grid(cloud.cells()).coarsened(Stride(6))
  offsets = List.filled(copies, shape.window().offsets).flatten()
  for way in Way.all {
    surveys = Growth { grid, offsets, stride: by.stride(), way }.surveys(size)
    most = most_times_kept * merged(surveys).size()
    expect surveys.size <= most + unsifted_segments
    expect surveys.sum(survey => survey.segment.keys.size) <= most + unsifted_segments * size
    expect surveys.sum(survey => survey.segment.spots.size) <= most + unsifted_segments * size
  }
}

test "the first step that's out of range is refused, whichever segment it's in" {
  grid = Grid([at(0, 0, 0), at(0, 5, 0), at(0, 131_071, 0), at(0, -131_072, 0)])
  window = Window.box(1, 5, 1)
  expect Growth { grid, offsets: window.offsets, stride: Stride(1), way: :reached }.surveys(
    each(1..=20)
  ) fails :out_of_range(OutOfRange { position: 2, cell: Cell { y: 131_073, .. } })
}

test "the first step that's out of range is refused, even in a later round" {
  grid = Grid(List.filled_by(100, x => at(x, 0, 0)) + [at(0, 131_071, 0), at(0, -131_072, 0)])
  window = Window.box(5, 5, 1)
  expect Growth { grid, offsets: window.offsets, stride: Stride(1), way: :spread }.surveys(
    each(1..=20)
  ) fails :out_of_range(OutOfRange { position: 100, cell: Cell { x: -2, y: 131_072, .. } })
}
