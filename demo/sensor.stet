// A made-up depth sensor, which looks at a ball in front of a wall. Distances are in meters.
import voxels { Cell }

const ball_distance = 2.5
const ball_radius = 0.6
const wall_distance = 4.0
const floor_depth = 1.0

// Returns the cell that each pixel sees. The sensor is at zero, so x and y are often negative.
pub fn frame(scan: Int, width: Int, height: Int, cell_size: F64) -> List<Cell> {
  List.filled_by(width * height, pixel => {
    right = F64(pixel % width - width / 2) / F64(width)
    up = F64(height / 2 - pixel / width) / F64(width)
    z = depth(right, up) / cell_size
    Cell { scan, x: round_down(right * z), y: round_down(up * z), z: round_down(z) }
  })
}

// Returns the z at which the ray through (right, up, 1) first hits something.
fn depth(right: F64, up: F64) -> F64 {
  length_squared = right * right + up * up + 1.0
  overlap = ball_distance.powi(2) - length_squared * (ball_distance.powi(2) - ball_radius.powi(2))
  if overlap >= 0.0 { return (ball_distance - overlap.sqrt()) / length_squared }
  if up < 0.0 { min(wall_distance, floor_depth / -up) } else { wall_distance }
}

fn round_down(n: F64) -> Int {
  n.floor().to_int() else panic("the scene is only a few meters wide")
}
