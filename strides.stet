// Finds the pairs for a filter that has a stride.
//
// An output reads the input at `output * stride + offset`, so one offset only ever reads inputs
// that leave the same remainder as it does when divided by the stride. Those inputs make a *phase*.
// Coarsening a phase merges none of its cells, and leaves an ordinary search with no stride.

part of grid

// The coarsened inputs of one phase, and the row that each had before.
type Phase { builder: Builder = Builder {}, input_rows: List<u32> = [] }

// For each offset, finds the outputs that have an input at `output * stride + offset`.
internal fn search_strided(
  inputs: Grid,
  outputs: Grid,
  offsets: [Offset],
  stride: Stride,
) -> Found {
  if stride == Stride(1) { return search(inputs, outputs, offsets) }

  // Only the phases that some offset reads get a number.
  var phase_numbers = Table.new(), groups = List<List<Int>>()
  for k, offset in offsets {
    number = phase_numbers.add(phase_key(offset.x, offset.y, offset.z, stride))
    if number == groups.size { groups.push([]) }
    groups[number].push(k)
  }

  var phases = List.filled(groups.size, Phase {})
  for row in 0..inputs.size() {
    cell = inputs.cell(row)
    number = phase_numbers.find(phase_key(cell.x, cell.y, cell.z, stride)) else continue
    phases[number].builder.add(coarse_place(cell, stride))
    phases[number].input_rows.push(u32(row))
  }

  var results = List.filled(groups.size, Found { pairs: [], probes: 0 })
  parallel.each_index(groups.size, number => {
    coarse_offsets = groups[number].map(k => coarse_offset(offsets[k], stride))
    results[number] = replace(edit phases[number], Phase {}).search(outputs, coarse_offsets)
  })

  // Put the pairs back in the order of their offsets.
  var found = Found {
    pairs: List.filled(offsets.size, Pairs { inputs: [], outputs: [] }),
    probes: 0,
  }

  for number, edit result in results {
    found.probes += result.probes
    for i, k in groups[number] { swap(edit found.pairs[k], edit result.pairs[i]) }
  }

  found
}

fn Phase.search(take self, outputs: Grid, offsets: [Offset]) -> Found {
  Phase { builder, input_rows } = take self
  var found = search(builder.finish(), outputs, offsets)
  for edit pairs in found.pairs {
    for edit row in pairs.inputs { row = input_rows[row] }
  }

  found
}

// Numbers the positions inside a coarse cell.
inline fn phase_key(x: Int, y: Int, z: Int, stride: Stride) -> u64 {
  coarse = Cell { x, y, z }.coarsened(stride)
  inside_x = x - coarse.x * stride.x
  inside_y = y - coarse.y * stride.y
  inside_z = z - coarse.z * stride.z
  u64((inside_x * stride.y + inside_y) * stride.z + inside_z)
}

fn coarse_offset(offset: Offset, stride: Stride) -> Offset {
  Offset {
    x: offset.x.floor_div(stride.x),
    y: offset.y.floor_div(stride.y),
    z: offset.z.floor_div(stride.z),
  }
}
