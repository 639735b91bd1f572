import ./cells { Cell }
import ./keys { Place, moved, place_of }

fn expect_pieces_move_cells(key: u64, offset: Offset) {
  pieces = pieces_of(offset)
  for bit in 0..64 {
    owners = pieces.filter(piece => (piece.mask >> bit) & 1 == 1)
    expect owners.size == 1

    cell = Place { key, bit }.cell()
    target = Cell { ..cell, x: cell.x + offset.x, y: cell.y + offset.y, z: cell.z + offset.z }
    landed = moved(key, owners[0].step).map(to => Place { key: to, bit: owners[0].landing(bit) })
    expect landed == place_of(target)
  }
}

test "each cell is in one piece, which takes it where the offset does" (key: u64, offset: Offset) {
  expect_pieces_move_cells(key, offset)
}

test "that holds for every small offset, in the middle of the grid and at its corners" {
  key: u64 = each(0, 0x0001_8000_7fff_8000, u64.max_value())
  for x in -4..=3 {
    for y in -4..=3 {
      for z in -4..=3 { expect_pieces_move_cells(key, Offset { x, y, z }) }
    }
  }
}
