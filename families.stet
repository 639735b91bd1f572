// Reads a grid's cells a block at a time, for a search.

part of grid

import ./keys { corner_of }
import ./segments { coarse_place }

// Blocks are fetched this many families at a time, and this many blocks before their turn.
const fetch_step = 16
const fetch_lead = 192

// The input blocks, grouped by the coarse block that covers them.
type Families {
  keys: List<u64>,  // The coarse blocks'.
  children: List<u32>,
  starts: List<Int>,  // Where each family's children are, and then the end.
}

fn Grid.families(self, stride: Stride) -> Families {
  if stride == Stride(1) {
    return Families {
      keys: @table.keys,
      children: List.filled_by(@blocks.size, number => u32(number)),
      starts: List.filled_by(@blocks.size + 1, number => number),
    }
  }

  var table = Table(@blocks.size)
  keys = @table.keys.map(key => coarse_place(corner_of(key), stride).key)
  parents = List.filled_by(keys.size, i => {
    if keys.get(i + 16) is some(later) { table.prefetch(later) }
    table.add(keys[i])
  })

  var sizes = List.filled(table.keys.size, 0)
  for parent in parents { sizes[parent] += 1 }
  starts = running_totals(sizes)

  var children = List.filled(parents.size, u32(0))
  for child, parent in parents {
    children[starts[Int(parent) + 1] - sizes[parent]] = u32(child)
    sizes[parent] -= 1
  }

  Families { keys: table.keys, children, starts }
}

// Starts to bring the cells of the blocks `fetch_lead` after these into the cache. Another core
// made them, and a search would otherwise wait for each block as it first came up as a neighbor.
fn Grid.fetch(self, from: Int, to: Int) {
  start = if from == 0 { 0 } else { from + fetch_lead }
  end = min(to + fetch_lead, @blocks.size)
  if start >= end { return }

  // These lead to the cells, so they're fetched a little earlier. Each step is about a cache line.
  (first, last) = (@blocks[start], @blocks[end - 1])
  for at in start..end + 2 * fetch_step by 2 { @blocks.prefetch(at) }
  for at in start..end + 2 * fetch_step by 8 { @table.keys.prefetch(at) }
  for at in first.slab_number(0)..2 * Int(last.slab_end) - first.slab_number(0) by 5 {
    @slabs.prefetch(at)
  }

  (low, high) = (@slabs[first.slab_number(0)].position(0), Int(@slabs[last.slab_end - 1].end))
  for at in Int(first.base) + low..Int(last.base) + high by 16 { @rows.prefetch(at) }
  for owner in Int(first.owner)..=Int(last.owner) {
    bits = @bits[owner][..if owner == last.owner { high } else { @bits[owner].size }]
    for at in (if owner == first.owner { low } else { 0 })..bits.size by 32 { bits.prefetch(at) }
  }
}

// Returns the bits and rows of a block's cells, from the first of some slabs to the last, and how
// many those are. The lists go on past that. At least one of the slabs has to be occupied.
inline fn Grid.cells_in(self, block: Block, slabs: u64) -> ([u16], [u32], Size) {
  wanted = block.occupied & slabs
  start = @slabs[block.slab_number(wanted.trailing_zeros())].position(0)
  end = Int(@slabs[block.slab_number(wanted.bit_width() - 1)].end)
  (@bits[block.owner][start..], @rows[Int(block.base) + start..], end - start)
}
