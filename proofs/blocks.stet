// What a search reads of a grid: each block is in one family, and lists each of its cells once.

part of grid

spec fn coarse_key(key: u64, stride: Stride) -> u64 { key_of(cell_at(key, 0).coarsened(stride)) }

// Whether each of these blocks is in the family of the coarse block that covers it, and no other.
spec fn Families.is_for(self, blocks: [u64], stride: Stride) -> Bool {
  is_distinct(@keys)
    and (every key in @keys { key < 1 << 58 })
    and (every block in blocks { @keys.has(coarse_key(block, stride)) })
    and @starts.size == @keys.size + 1
    and every family, key in @keys {
      (from, to) = (@starts[family], @starts[family + 1])
      is_rising(@children, from, to)
        and (every at in from..to {
          blocks.get(item(@children, at)) is some(block) and coarse_key(block, stride) == key
        })
        and every child, block in blocks {
          coarse_key(block, stride) != key or any at in from..to { item(@children, at) == child }
        }
    }
}

spec fn is_rising(list: [u32], from: Int, to: Int) -> Bool {
  every j in from..to {
    every i in from..j { item(list, i) < item(list, j) }
  }
}

// Whether a part of `children` has just those of the first `count` that have this parent.
spec fn has_children(
  children: [u32],
  from: Int,
  to: Int,
  parents: [u32],
  parent: Int,
  count: Int,
) -> Bool {
  is_rising(children, from, to)
    and (every at in from..to {
      item(children, at) < count and item(parents, item(children, at)) == parent
    })
    and every child in 0..count {
      item(parents, child) != parent or any at in from..to { item(children, at) == child }
    }
}

spec fn child_count(parents: [u32], count: Int, parent: Int) -> Int {
  claim result >= 0

  if count <= 0 {
    0
  } else {
    child_count(parents, count - 1, parent) + Int(item(parents, count - 1) == parent)
  }
}

proof fn counts_grow(parents: [u32], low: Int, high: Int, parent: Int) {
  require 0 <= low < high
  claim child_count(parents, low, parent) + Int(item(parents, low) == parent)
    <= child_count(parents, high, parent)
}

// Whether the first `size` bits and rows are of a block's cells, each once. They have all that are
// in the slabs, and none from before the first of those or after the last.
spec fn Grid.lists_block(
  self,
  number: Int,
  slabs: u64,
  bits: [u16],
  rows: [u32],
  size: Int,
) -> Bool {
  @table.keys.get(number) is some(key)
    and are_distinct(rows, size)
    and (every at in 0..size {
      bit = item(bits, at)
      bit < 4096 and @by_row.get(item(rows, at)) == cell_at(key, bit) and is_among(slabs, bit >> 6)
    })
    and every row, cell in @by_row {
      if key_of(cell) == key and is_set(slabs, bit_in(cell) >> 6) {
        any at in 0..size { item(rows, at) == row }
      }
    }
}

spec fn is_among(slabs: u64, slab: Int) -> Bool {
  (any low in 0..slab + 1 { is_set(slabs, low) }) and any high in slab..64 { is_set(slabs, high) }
}

spec fn Block.start(self, slabs: [Slab], slab: Int) -> Int {
  @slab(slabs, slab).end - ones(@slab(slabs, slab).mask)
}

// Returns the bit of the cell at a position, which is no further on than slab number `at`.
spec fn Block.bit_at(self, slabs: [Slab], position: Int, at: Int) -> Int {
  require is_set(@occupied, flag_at(@occupied, at)), 0 <= at < ones(@occupied)
  decreases at

  slab = flag_at(@occupied, at)
  start = @start(slabs, slab)
  if position < start and at > 0 { return @bit_at(slabs, position, at - 1) }
  slab * 64 + flag_at(@slab(slabs, slab).mask, position - start)
}

// The positions from one slab to another have no gaps.
proof fn positions_are_used(block: Block, slabs: [Slab], low: Int, high: Int, position: Int) {
  require are_in_turn(slabs, block.first_slab(), block.slab_end),
    0 <= low <= high < ones(block.occupied)

  spec (first, last) = (flag_at(block.occupied, low), flag_at(block.occupied, high))

  require block.start(slabs, first) <= position < block.slab(slabs, last).end
  decreases high

  spec bit = block.bit_at(slabs, position, high)
  claim 0 <= bit < 4096
    and block.has_bit(slabs, bit)
    and block.place(slabs, bit) == position
    and first <= bit >> 6 <= last

  if position < block.start(slabs, last) {
    positions_are_used(block, slabs, low, high - 1, position)
    before = flag_at(block.occupied, high - 1)
    if last < before { rank_grows(block.occupied, last, before) }
  } else {
    if last < first { rank_grows(block.occupied, last, first) }
  }
}

proof fn slabs_are_in_order(block: Block, slabs: [Slab], low: Int, high: Int) {
  require are_in_turn(slabs, block.first_slab(), block.slab_end),
    is_set(block.occupied, low),
    is_set(block.occupied, high),
    low <= high
  claim rank(block.occupied, low) <= rank(block.occupied, high)
  claim block.start(slabs, low) <= block.start(slabs, high)
    and block.slab(slabs, low).end <= block.slab(slabs, high).end

  if low < high { rank_grows(block.occupied, low, high) }
}

proof fn listing(
  grid: Grid,
  number: Int,
  slabs: u64,
  first: Int,
  last: Int,
  bits: [u16],
  rows: [u32],
) {
  require 0 <= number < grid.blocks.size

  spec block = grid.blocks[number]

  require is_set(block.occupied, first),
    is_set(slabs, first),
    is_set(block.occupied, last),
    is_set(slabs, last)
  require every slab in 0..64 {
    if is_set(block.occupied, slab) and is_set(slabs, slab) { first <= slab <= last }
  }

  spec start = block.start(grid.slabs, first)
  spec size = block.slab(grid.slabs, last).end - start

  require block.owner < grid.bits.size,
    0 <= start <= grid.bits[block.owner].size,
    block.base + start <= grid.rows.size
  require bits == grid.bits[block.owner][start..], rows == grid.rows[block.base + start..]

  claim grid.lists_block(number, slabs, bits, rows, size)

  key = grid.table.keys[number]
  prove every at in 0..size {
    bit = item(bits, at)
    bit < 4096
      and block.place(grid.slabs, bit) == start + at
      and first <= bit >> 6 <= last
      and grid.by_row.get(item(rows, at)) == cell_at(key, bit)
  } by {
    positions_are_used(
      block,
      grid.slabs,
      rank(block.occupied, first),
      rank(block.occupied, last),
      start + at,
    )
  }

  prove every row, cell in grid.by_row {
    if key_of(cell) == key and is_set(slabs, bit_in(cell) >> 6) {
      any at in 0..size { item(rows, at) == row }
    }
  } by {
    bit = bit_in(cell)
    row_is_kept(grid, number, row)
    slabs_are_in_order(block, grid.slabs, first, bit >> 6)
    slabs_are_in_order(block, grid.slabs, bit >> 6, last)
  }
}

proof fn row_is_kept(grid: Grid, number: Int, row: Int) {
  require 0 <= row < grid.by_row.size, grid.table.keys.get(number) == key_of(grid.by_row[row])

  spec (block, bit) = (grid.blocks[number], bit_in(grid.by_row[row]))
  claim block.has_bit(grid.slabs, bit)
    and grid.rows.get(block.base + block.place(grid.slabs, bit)) == row
}
