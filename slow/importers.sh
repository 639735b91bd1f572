#!/bin/sh
# Checks that programs that import this package can be released. A release proves again the claims
# that its calls rely on, by other rules and without proofs/found/, so our own `stet prove` doesn't
# show that. Between them, these programs make every public call. Each takes about a minute.
set -eu

package=$(cd "$(dirname "$0")/.." && pwd)
folder=$(mktemp -d)
trap 'rm -rf "$folder"' EXIT
status=0

# Releases the program on standard input, with no cache, as a new user would. Then checks that it
# prints the lines after its name.
check() {
  name=$1
  shift
  cat > "$folder/main.stet"
  stet new "$folder/$name" tool empty > /dev/null
  cd "$folder/$name"
  stet add "$package" local/voxels > /dev/null
  rm -f src/main.tests
  mv ../main.stet src/

  if stet release --fresh > log 2>&1 && out/main > found && printf '%s\n' "$@" | diff - found; then
    echo "$name: passed"
  else
    cat log
    echo "$name: FAILED"
    status=1
  fi
}

# Prints one of the README's examples, counting from 1.
example() {
  awk -v wanted="$1" '/^```$/ { inside = 0 } inside; /^```stet$/ { inside = ++count == wanted }' \
    "$package/README.md"
}

example 1 > "$folder/example"
check readme '[0] feeds [1]' '[12, 120, 30]' '[1, 120, 3]' < "$folder/example"

example 2 > "$folder/example"
check down_and_up '[-1, -2, 0, 3, 2]' '[100, 1, 20, 300, 3]' '[102, 30, 405]' \
  '[-3, -2, -1, -5, -4, 0, 1, 5, 6, 7, 3, 4]' \
  '[102, 10, 301, 200, 20, 30, 3, 405, 40, 4, 500, 50]' < "$folder/example"

example 3 > "$folder/example"
check pooling '[7, 20, 9, 0]' '[720, 900]' < "$folder/example"

check grids '2 1 1 true' << 'END'
import local/voxels { Cell, Grid, Stride }

fn main() {
  grid = Grid([Cell { x: -1, y: 0, z: 0 }, Cell { x: -2, y: 0, z: 0 }])
  coarse = grid.coarsened(Stride(2)).cells()
  row = grid.row_of(grid.cell(1)) else panic("the grid has its own cells")
  is_covered = coarse.has(grid.cell(0).coarsened(Stride(2))) and grid.cell(0).is_in_range()
  Console.print("{grid.size()} {coarse.size} {row} {is_covered}")
}
END

check lists '8 1 [0] [0]' << 'END'
import local/voxels { Cell, Grid, NeighborMap, Stride, Window }

fn main() {
  grid = Grid([Cell { x: 0, y: 0, z: 0 }])
  map = NeighborMap.between(grid, grid, Window.block(Stride(2)), Stride(2))
  Console.print("{map.offset_count()} {map.pair_count()} {map.gather(0)} {map.scatter(0)}")
}
END

# A program's own claims may rest on ours.
check claims 'true [7]' << 'END'
import local/voxels { Cell, Filter, Grid, NeighborMap, Window }

fn round_trip(grid: Grid, cell: Cell) -> Cell? {
  claim result is none or result == cell

  grid.cell(try grid.row_of(cell))
}

fn blurred(grid: Grid, features: [i16]) -> List<Int> {
  claim if succeeds { result.size == grid.size() }

  map = NeighborMap.within(grid, Window.cube(3).dilated(2))
  Filter { weights: List.filled(27, 1) }.apply(map, features)
}

fn main() {
  cell = Cell { x: -1, y: 0, z: 0 }
  grid = Grid([cell])
  Console.print("{round_trip(grid, cell) == cell} {blurred(grid, [7])}")
}
END

check turned_claims '[7] 27' << 'END'
import local/voxels { Cell, Filter, Grid, NeighborMap, Stride, Window }

fn decoded(fine: Grid, features: [i16]) -> List<Int> {
  claim if succeeds { result.size == fine.size() }

  coarse = fine.reached(Window.cube(3), Stride(2))
  up = NeighborMap.between(fine, coarse, Window.cube(3), Stride(2)).turned()
  Filter { weights: List.filled(27, 1) }.apply(up, features)
}

fn grown(grid: Grid, window: Window) -> Grid {
  claim if succeeds and window.offsets.is_empty() { result.size() == 0 }

  grid.spread(window)
}

fn main() {
  grid = Grid([Cell { x: 0, y: 0, z: 0 }])
  Console.print("{decoded(grid, [7])} {grown(grid, Window.cube(3)).size()}")
}
END

check pooling_claims '[7, 0]' << 'END'
import local/voxels { Cell, Grid, MaxFilter, NeighborMap, Window }

fn pooled(grid: Grid, features: [i16]) -> List<i16> {
  claim fails == (features.size != 2 * grid.size())
  claim if succeeds { result.size == features.size }

  MaxFilter { channels: 2 }.apply(NeighborMap.within(grid, Window.cube(3)), features)
}

fn main() { Console.print("{pooled(Grid([Cell { x: 0, y: 0, z: 0 }]), [7, -7])}") }
END

exit $status
