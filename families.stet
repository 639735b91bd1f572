// Reads a grid's cells a block at a time, for a search.

part of grid

import ./keys { corner_of }
import ./segments { coarse_place }
import ./vectors { are_distinct, item }

// Blocks are fetched this many families at a time, and this many blocks before their turn.
const fetch_step = 16
const fetch_lead = 192

// The input blocks, grouped by the coarse block that covers them.
type Families {
  keys: List<u64>,  // The coarse blocks'.
  children: List<u32>,
  starts: List<Int>,  // Where each family's children are, and then the end.
}

fn Grid.families(self, stride: Stride) -> Families {
  claim result.is_for(@table.keys, stride)

  if stride == Stride(1) {
    alone = Families {
      keys: @table.keys,
      children: List.filled_by(@blocks.size, number => u32(number)),
      starts: List.filled_by(@blocks.size + 1, number => number),
    }

    prove every key in @table.keys { coarse_key(key, stride) == key }
    return alone
  }

  var table = Table(@blocks.size), parents = List<u32>()
  keys = @table.keys.map(key => coarse_place(corner_of(key), stride).key)
  parents.reserve_exact(keys.size)
  for i, key in keys {
    invariant parents.size == i and every j in 0..i { table.keys.get(parents[j]) == keys[j] }
    invariant every known in table.keys { known < 1 << 58 }

    table.prefetch_ahead(keys, i)
    parents.push(table.add(key))
  }

  (children, starts) = grouped(parents, table.keys.size)
  Families { keys: table.keys, children, starts }
}

// Sorts the positions in a list by the parents there. Returns where each parent's start, too.
fn grouped(parents: [u32], count: Size) -> (List<u32>, List<Int>) {
  claim result.1.size == count + 1
  claim every parent in 0..count {
    has_children(result.0, result.1[parent], result.1[parent + 1], parents, parent, parents.size)
  }

  var sizes = List.filled(count, 0)
  for i, parent in parents {
    invariant sizes.size == count
      and every each in 0..count { sizes[each] == child_count(parents, i, each) }

    sizes[parent] += 1
  }

  starts = running_totals(sizes)
  prove every j in 0..count + 1 {
    0 <= starts[j] and every i in 0..j { starts[i + 1] <= starts[j] }
  }

  var children = List.filled(parents.size, u32(0))
  for child, parent in parents {
    invariant sizes.size == count and every each in 0..count {
      starts[each + 1] - sizes[each] == starts[each] + child_count(parents, child, each)
    }

    invariant every each in 0..count {
      has_children(children, starts[each], starts[each + 1] - sizes[each], parents, each, child)
    }

    prove every each in 0..count { sizes[each] >= Int(each == parent) } by {
      counts_grow(parents, child, parents.size, each)
    }

    children[starts[Int(parent) + 1] - sizes[parent]] = u32(child)
    sizes[parent] -= 1
  }

  (children, starts)
}

// Starts to bring the cells of the blocks `fetch_lead` after these into the cache. Another core
// made them, and a search would otherwise wait for each block as it first came up as a neighbor.
fn Grid.fetch(self, from: Int, to: Int) {
  start = if from == 0 { 0 } else { from + fetch_lead }
  end = min(to + fetch_lead, @blocks.size)
  if start >= end { return }

  // These lead to the cells, so they're fetched a little earlier. Each step is about a cache line.
  (first, last) = (@blocks[start], @blocks[end - 1])
  for at in start..end + 2 * fetch_step by 2 { @blocks.prefetch(at) }
  for at in start..end + 2 * fetch_step by 8 { @table.keys.prefetch(at) }
  for at in first.slab_number(0)..2 * Int(last.slab_end) - first.slab_number(0) by 5 {
    @slabs.prefetch(at)
  }

  (low, high) = (@slabs[first.slab_number(0)].position(0), Int(@slabs[last.slab_end - 1].end))
  for at in Int(first.base) + low..Int(last.base) + high by 16 { @rows.prefetch(at) }
  for owner in Int(first.owner)..=Int(last.owner) {
    bits = @bits[owner][..if owner == last.owner { high } else { @bits[owner].size }]
    for at in (if owner == first.owner { low } else { 0 })..bits.size by 32 { bits.prefetch(at) }
  }
}

// Returns the bits and rows of a block's cells, from the first of some slabs to the last, and how
// many those are. The lists go on past that. At least one of the slabs has to be occupied.
inline fn Grid.cells_in(self, number: Int, slabs: u64) -> ([u16], [u32], Size) {
  claim @lists_block(number, slabs, result.0, result.1, result.2)

  block = @blocks[number]
  wanted = block.occupied & slabs
  (first, last) = (wanted.trailing_zeros(), wanted.bit_width() - 1)
  start = @slabs[block.slab_number(first)].position(0)
  end = Int(@slabs[block.slab_number(last)].end)
  (bits, rows) = (@bits[block.owner][start..], @rows[Int(block.base) + start..])
  proof outer_flags(block.occupied, slabs)
  proof listing(self, number, slabs, first, last, bits, rows)
  (bits, rows, end - start)
}
