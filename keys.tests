import ./cells { max_coordinate, max_scan }

test "a cell's key and bit, worked by hand" {
  expect place_of(Cell { scan: 7, x: 0, y: -1, z: 22 })
    == Place { key: (7 << 42) | (0x2000 << 28) | (0x1fff << 14) | 0x2001, bit: 0xf06 }
}

test "the corners of the range use the first key and the last" {
  low = min_coordinate
  high = max_coordinate
  expect place_of(Cell { x: low, y: low, z: low }) == Place { key: 0, bit: 0 }
  expect place_of(Cell { scan: max_scan, x: high, y: high, z: high })
    == Place { key: (1 << 58) - 1, bit: 4095 }
}

test "a cell that's out of range has no place" {
  n = each(min_coordinate - 1, max_coordinate + 1, 1 << 18, Int.min_value(), Int.max_value())
  expect place_of(Cell { x: n, y: 0, z: 0 }) is none
  expect place_of(Cell { x: 0, y: n, z: 0 }) is none
  expect place_of(Cell { x: 0, y: 0, z: n }) is none
  expect place_of(Cell { scan: each(-1, max_scan + 1), x: 0, y: 0, z: 0 }) is none
}

test "every place belongs to a cell" (place: Place) { expect place_of(place.cell()) == place }
