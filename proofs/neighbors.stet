// What follows from an offset's lists having just its pairs.

part of neighbors

spec fn ListNumbers.is_for(
  self,
  lists: [List<u32>],
  inputs: Grid,
  outputs: Grid,
  offset: Offset,
  stride: Stride,
) -> Bool {
  lists.get(@gather) is some(gather)
    and lists.get(@scatter) is some(scatter)
    and are_lists_of(gather, scatter, inputs, outputs, offset, stride)
}

spec fn is_numbered(offsets: Map<Offset, Int>) -> Bool {
  every n, entry in offsets.entry_list() { entry.value == n }
}

proof fn own_neighbors(rows: [u32], grid: Grid) {
  require rows.size == grid.by_row.size, every i, row in rows { row == i }
  claim are_lists_of(rows, rows, grid, grid, center, Stride(1))

  prove every count in 0..rows.size + 1 {
    every pair: Pair {
      times_listed(rows, rows, count, pair)
        == Int(0 <= pair.left < count and pair.left == pair.right)
    }
  }
}

spec fn are_sound(gather: [u32], scatter: [u32], inputs: Grid, outputs: Grid) -> Bool {
  gather.size == scatter.size
    and are_rows(gather, inputs.by_row.size)
    and are_rows(scatter, outputs.by_row.size)
    and every i, row in gather { inputs.by_row[row].scan == outputs.by_row[scatter[i]].scan }
}

// At one offset, an output reads only one input, and an input feeds only one output.
proof fn no_row_twice(
  gather: [u32],
  scatter: [u32],
  inputs: Grid,
  outputs: Grid,
  offset: Offset,
  stride: Stride,
) {
  require are_lists_of(gather, scatter, inputs, outputs, offset, stride)
  claim are_sound(gather, scatter, inputs, outputs)

  prove every i, row in gather {
    row < inputs.by_row.size
      and scatter[i] < outputs.by_row.size
      and feeds(inputs.by_row[row], outputs.by_row[scatter[i]], offset, stride)
  } by {
    prove times_listed(gather, scatter, gather.size, Pair { left: row, right: scatter[i] }) > 0
  }

  prove every j in 0..gather.size {
    every i in 0..j { gather[i] != gather[j] and scatter[i] != scatter[j] }
  } by {
    prove (inputs.by_row[gather[i]] == inputs.by_row[gather[j]])
      == (outputs.by_row[scatter[i]] == outputs.by_row[scatter[j]])
    listed_twice(gather, scatter, gather.size, i, j)
  }
}

pub proof fn sources_are_listed(map: NeighborMap, k: Int) {
  require 0 <= k < map.offset_count()

  spec (gather, scatter) = (map.gather(k), map.scatter(k))
  claim gather.size == scatter.size
    and are_rows(gather, map.input_size)
    and are_rows(scatter, map.output_size)
  claim every at, row in scatter {
    map.position(k, row) == at and map.source(k, row) == gather[at]
  }

  claim every row in 0..map.output_size {
    if map.position(k, row) is some(at) {
      scatter.get(at) == row
    } else {
      map.source(k, row) is none
    }
  }
}
