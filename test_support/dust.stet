// A cloud for the scripts that run the built package.
import random
import voxels { Cell }

// Returns cells that are scattered so thinly that some blocks get a tile, and some have too few.
pub fn patchy(edit rng: random.Rng) -> List<Cell> {
  List.filled_by(100_000, _ => Cell {
    x: rng.between(-200, 200),
    y: rng.between(-200, 200),
    z: rng.between(-100, 100),
  })
}
