// A made-up recording of a room, in which three balls move about while the sensor turns a
// little. Distances are in meters, and the sensor is at zero, looking along z.
import parallel
import random
import voxels { Cell }

const width = 640
const height = 480
const focal_length = 525.0  // In pixels.
const cell_size = 0.01
const lost_share = 0.055

data Ray { x: F64, y: F64, z: F64 }
data Ball { x: F64, y: F64, z: F64, radius: F64 }

// Returns the cells that frame number `scan` sees, in the order of its pixels.
pub fn frame(scan: Int) -> List<Cell> {
  time = F64(scan) / 15.0
  turn = 0.2 * (time * 0.7).sin()
  balls = [
    Ball { x: 0.7 * time.sin(), y: -0.3, z: 2.6 + 0.8 * time.cos(), radius: 0.5 },
    Ball { x: -0.8, y: -0.2 + 0.5 * (time * 2.0).sin(), z: 3.5, radius: 0.4 },
    Ball { x: 0.5 * (time * 0.4).cos(), y: -0.3, z: 1.5 + 0.3 * time.sin(), radius: 0.15 },
  ]

  (sine, cosine) = (turn.sin(), turn.cos())
  parallel
    .filled_by(height, line => {
      var rng = random.stream(scan, line), cells = List<Cell>()
      up = F64(height / 2 - line) / focal_length
      for column in 0..width {
        if rng.chance(lost_share) { continue }
        right = F64(column - width / 2) / focal_length
        ray = Ray { x: right * cosine + sine, y: up, z: cosine - right * sine }
        exact = depth(ray, balls)

        // The noise grows with the distance, from about 1 cm to 2 cm.
        z = (exact + (rng.float() + rng.float() - 1.0) * (0.01 + 0.003 * exact)) / cell_size
        cells.push(Cell { scan, x: round_down(right * z), y: round_down(up * z), z: round_down(z) })
      }

      cells
    })
    .flatten()
}

// Returns how many of its own lengths the ray goes before it hits something.
fn depth(ray: Ray, balls: [Ball]) -> F64 {
  var nearest = 4.4 / ray.z
  if ray.x != 0.0 { nearest = min(nearest, 1.3 / ray.x.abs()) }
  if ray.y < 0.0 { nearest = min(nearest, 0.8 / -ray.y) }

  length_squared = ray.x * ray.x + ray.y * ray.y + ray.z * ray.z
  for ball in balls {
    along = ray.x * ball.x + ray.y * ball.y + ray.z * ball.z
    gap = ball.x * ball.x + ball.y * ball.y + ball.z * ball.z - ball.radius * ball.radius
    overlap = along * along - length_squared * gap
    if overlap >= 0.0 {
      nearest = min(nearest, (along - overlap.sqrt()) / length_squared)
    }
  }

  nearest
}

fn round_down(n: F64) -> Int {
  n.floor().to_int() else panic("the room is only a few meters wide")
}
