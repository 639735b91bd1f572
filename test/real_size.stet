// Checks the lists and a filter at a real size. Ordinary tests run parallel loops in order, so this
// is also what tries them on several threads.
import voxels { Cell, Filter, Grid, NeighborMap, Stride, Window, max_scan }
import ../demo/sensor

data Wrong { what: Text }

Wrong is Shown {
  fn text(self) -> Text { @what }
}

fn main() {
  check(sensor.frame(0, 640, 480, 0.01) + sensor.frame(1, 640, 480, 0.02))

  // Every scan is used, and each has the same two cells.
  check(List.filled_by(2 * (max_scan + 1), i => Cell { scan: i / 2, x: -(i % 2), y: 0, z: 0 }))
}

fn check(points: [Cell]) {
  fine = Grid(points)
  if fine.cells() != Set.of(points).keys() { fail Wrong { what: "the grid has the wrong cells" } }

  window = Window.cube(3)
  check_filter(NeighborMap.within(fine, window), fine, fine, window, 1)
  for stride in [2, 3] {
    coarse = fine.coarsened(Stride(stride))
    check_filter(
      NeighborMap.between(fine, coarse, window, Stride(stride)),
      fine,
      coarse,
      window,
      stride,
    )
  }
}

// Compares a filter's result with one that looks up each neighbor in a Map.
fn check_filter(map: NeighborMap, inputs: Grid, outputs: Grid, window: Window, stride: Int) {
  channels = 8
  weights = List.filled_by(window.offsets.size * channels * channels, i => i16.wrap(i * 7919 + 1))
  features = List.filled_by(inputs.size() * channels, i => i16.wrap(i * 104_729 + 1))

  var rows = Map<Cell, Int>()
  for row, cell in inputs.cells() { rows[cell] = row }

  var expected = List.filled(outputs.size() * channels, 0)
  for output, cell in outputs.cells() {
    for k, offset in window.offsets {
      input = rows.get(Cell {
        scan: cell.scan,
        x: cell.x * stride + offset.x,
        y: cell.y * stride + offset.y,
        z: cell.z * stride + offset.z,
      }) else continue

      for i, feature in features.chunk(input, channels) {
        for o, weight in weights.chunk(k * channels + i, channels) {
          expected[output * channels + o] += Int(feature) * Int(weight)
        }
      }
    }
  }

  filter = Filter { input_channels: channels, output_channels: channels, weights }
  if filter.apply(map, features) != expected {
    fail Wrong { what: "the sums differ at stride {stride}" }
  }
}
