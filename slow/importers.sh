#!/bin/sh
# Checks that programs that import this package can be released. A release proves again the claims
# that its calls rely on, by other rules and without proofs/found/, so our own `stet prove` doesn't
# show that. Between them, these programs make every public call. Each takes about a minute.
set -eu

package=$(cd "$(dirname "$0")/.." && pwd)
folder=$(mktemp -d)
trap 'rm -rf "$folder"' EXIT
status=0

# Releases the program on standard input, with no cache, as a new user would. Then checks that it
# prints the lines after its name.
check() {
  name=$1
  shift
  cat > "$folder/main.stet"
  stet new "$folder/$name" tool empty > /dev/null
  cd "$folder/$name"
  stet add "$package" local/voxels > /dev/null
  rm -f src/main.tests
  mv ../main.stet src/

  if stet release --fresh > log 2>&1 && out/main > found && printf '%s\n' "$@" | diff - found; then
    echo "$name: passed"
  else
    cat log
    echo "$name: FAILED"
    status=1
  fi
}

sed -n '/^```stet$/,/^```$/p' "$package/README.md" | sed '/^```/d' > "$folder/example"
check readme '[0] feeds [1]' '[12, 120, 30]' '[1, 120, 3]' < "$folder/example"

check grids '2 1 1 true' << 'END'
import local/voxels { Cell, Grid, Stride }

fn main() {
  grid = Grid([Cell { x: -1, y: 0, z: 0 }, Cell { x: -2, y: 0, z: 0 }])
  coarse = grid.coarsened(Stride(2)).cells()
  row = grid.row_of(grid.cell(1)) else panic("the grid has its own cells")
  is_covered = coarse.has(grid.cell(0).coarsened(Stride(2))) and grid.cell(0).is_in_range()
  Console.print("{grid.size()} {coarse.size} {row} {is_covered}")
}
END

check lists '8 1 [0] [0]' << 'END'
import local/voxels { Cell, Grid, NeighborMap, Stride, Window }

fn main() {
  grid = Grid([Cell { x: 0, y: 0, z: 0 }])
  map = NeighborMap.between(grid, grid, Window.block(Stride(2)), Stride(2))
  Console.print("{map.offset_count()} {map.pair_count()} {map.gather(0)} {map.scatter(0)}")
}
END

# A program's own claims may rest on ours.
check claims 'true [7]' << 'END'
import local/voxels { Cell, Filter, Grid, NeighborMap, Window }

fn round_trip(grid: Grid, cell: Cell) -> Cell? {
  claim result is none or result == cell

  grid.cell(try grid.row_of(cell))
}

fn blurred(grid: Grid, features: [i16]) -> List<Int> {
  claim if succeeds { result.size == grid.size() }

  map = NeighborMap.within(grid, Window.cube(3).dilated(2))
  Filter { weights: List.filled(27, 1) }.apply(map, features)
}

fn main() {
  cell = Cell { x: -1, y: 0, z: 0 }
  grid = Grid([cell])
  Console.print("{round_trip(grid, cell) == cell} {blurred(grid, [7])}")
}
END

exit $status
