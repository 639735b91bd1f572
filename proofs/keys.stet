// How a cell, its key and its bit lead to each other.

part of keys

pub proof fn cells_read_back(cell: Cell) {
  about key_of(cell)
  claim if cell.is_in_range() { cell_at(key_of(cell), bit_in(cell)) == cell }
}

pub proof fn places_read_back(key: u64, bit: Int) {
  about cell_at(key, bit)
  claim if key < 1 << 58 { key_of(cell_at(key, bit)) == key }
  claim if 0 <= bit < 4096 { bit_in(cell_at(key, bit)) == bit }
}

// A coarse block covers whole fine ones.
pub proof fn blocks_stay_together(key: u64, bit: Int, stride: Stride) {
  claim key_of(cell_at(key, bit).coarsened(stride)) == key_of(cell_at(key, 0).coarsened(stride))

  (cell, corner) = (cell_at(key, bit), cell_at(key, 0))
  (coarse, coarse_corner) = (cell.coarsened(stride), corner.coarsened(stride))
  same_coarse_block(corner.x, cell.x, stride.x, coarse_corner.x, coarse.x)
  same_coarse_block(corner.y, cell.y, stride.y, coarse_corner.y, coarse.y)
  same_coarse_block(corner.z, cell.z, stride.z, coarse_corner.z, coarse.z)
}

proof fn same_coarse_block(corner: Int, n: Int, length: Int, coarse_corner: Int, coarse: Int) {
  require length > 0, corner & 15 == 0, corner <= n < corner + block_side
  require coarse_corner * length <= corner < (coarse_corner + 1) * length
  require coarse * length <= n < (coarse + 1) * length
  claim coarse >> 4 == coarse_corner >> 4
}

pub proof fn cell_in_block(key: u64, bit: Int) {
  spec corner = cell_at(key, 0)
  spec cell = cell_at(key, bit)
  claim corner.x & 15 == 0 and corner.y & 15 == 0 and corner.z & 15 == 0
  claim cell.scan == corner.scan
  claim cell.x == corner.x + ((bit >> 4) & 15)
  claim cell.y == corner.y + ((bit >> 8) & 15)
  claim cell.z == corner.z + (bit & 15)
}

pub proof fn keys_match(a: Cell, b: Cell) {
  require a.is_in_range(), b.is_in_range()
  claim (key_of(a) == key_of(b))
    == (a.scan == b.scan and a.x >> 4 == b.x >> 4 and a.y >> 4 == b.y >> 4 and a.z >> 4 == b.z >> 4)
}
