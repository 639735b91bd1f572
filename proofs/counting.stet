// Which cells a CellSet has.

part of grid

spec fn CellSet.holds(self, cell: Cell) -> Bool {
  slab = key_of(cell) * 64 + u64(bit_in(cell) >> 6)
  cell.is_in_range() and is_set(@masks.get(slab) else 0, bit_in(cell) & 63)
}

spec fn CellSet.is_for(self, cells: [Cell]) -> Bool {
  @size == without_repeats(cells).size and every cell: Cell { @holds(cell) == cells.has(cell) }
}
