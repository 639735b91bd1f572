// Finds the pairs of cells that are a given offset apart.

part of grid

import ./cells { Offset }

// The input in row inputs[i] feeds the output in row outputs[i].
internal data Pairs { inputs: List<u32>, outputs: List<u32> }

internal data Found { pairs: List<Pairs>, probes: Int }

// For each offset, finds the outputs that have an input at `output * stride + offset`.
internal fn search(inputs: Grid, outputs: Grid, offsets: [Offset], stride: Stride) -> Found {
  cells = outputs.cells()
  pairs = parallel.map(offsets, offset => {
    var found = Pairs { inputs: [], outputs: [] }
    for output, cell in cells {
      input = inputs.row_of(Cell {
        scan: cell.scan,
        x: cell.x * stride.x + offset.x,
        y: cell.y * stride.y + offset.y,
        z: cell.z * stride.z + offset.z,
      }) else continue

      found.inputs.push(u32(input))
      found.outputs.push(u32(output))
    }

    found
  })

  Found { pairs, probes: cells.size * offsets.size }
}
