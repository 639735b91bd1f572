// Times the max filter on eight noisy depth frames, and prints the quickest of five runs. The
// checksums should be the same for any two versions.
import voxels { Cell, Grid, MaxFilter, NeighborMap, Stride, Window }
import ./room

fn main() {
  var points = List<Cell>()
  for scan in 0..8 { points.append(room.frame(scan)) }
  (grid, stride) = (Grid(points), Stride(2))
  Console.print("{grid.size().with_commas()} cells")

  time("blocks", NeighborMap.between(grid, grid.coarsened(stride), Window.block(stride), stride))
  time("within", NeighborMap.within(grid, Window.cube(3)))
}

fn time(name: Str, map: NeighborMap) {
  for channels in [1, 4, 16, 21, 64] {
    features = List.filled_by(map.input_size * channels, i => i16.wrap(i * 104_729 + 1))
    var quickest = 1h, checksum: u64 = 0
    for _ in 0..5 {
      start = Clock.monotonic()
      maximums = MaxFilter { channels }.apply(map, features)
      quickest = min(quickest, Clock.monotonic() - start)
      for maximum in maximums { checksum = checksum *% 3 +% u64.wrap(maximum) }
    }

    ms = (quickest.float_seconds() * 1000.0).to_fixed(1)
    Console.print("{name} x {channels.zero_pad(2)} {ms.pad_start(8)} ms  {checksum.hex(16)}")
  }
}
