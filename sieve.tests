import ./tests/clouds { Cloud, at, solid_cube }

fn survey_of(cells: [Cell]) -> Survey { survey_cells(cells) else panic("they're in range") }

fn cells_of(survey: Survey) -> List<Cell> {
  survey.segment.spots.map(spot => survey.segment.cell(spot))
}

// Returns a sieve that has seen these cells often enough to have marked them.
fn sieve_that_knows(cells: [Cell]) -> Sieve {
  var sieve = Sieve()
  _ = sieve.sift(List.filled(6, survey_of(cells)))
  sieve
}

test "sifting keeps each cell where it first comes up" (rounds: List<List<Cloud>>) {
  var sieve = Sieve(), given = Set<Cell>(), kept = Set<Cell>()
  for clouds in rounds {
    for cloud in clouds { given.extend(cloud.cells()) }
    for survey in sieve.sift(clouds.map(cloud => survey_of(cloud.cells()))) {
      kept.extend(cells_of(survey))
    }

    expect kept.keys() == given.keys()
  }
}

test "a survey that has only repeats is dropped" (cloud: Cloud) {
  var sieve = sieve_that_knows(cloud.cells())
  expect sieve.sift([survey_of(cloud.cells().reversed())]).is_empty()
}

test "a survey that has mostly repeats keeps just its new cells and their blocks" {
  (known, new) = (solid_cube(-2, 4), [at(3, 0, 0), at(99, 0, 0), at(2, 1, 1)])
  var sieve = sieve_that_knows(known)
  sifted = sieve.sift([survey_of(known[..9] + new + known[9..]), survey_of(new[..1])])
  expect sifted.map(cells_of) == [new] and sifted[0].segment.keys.size == 2
}

test "a survey that has few repeats is kept whole" {
  cells = [at(0, 0, 0), at(1, 0, 0), at(2, 0, 0)]
  var sieve = sieve_that_knows(cells[..1])
  expect sieve.sift([survey_of(cells)]).map(cells_of) == [cells]
}

test "a sieve gives dust no masks" {
  var sieve = Sieve()
  _ = sieve.sift([0, 1, 2].map(z => survey_of([at(0, 0, z), at(50, 0, z)])))
  expect sieve.records.all(record => record is :unmarked(_))
}
