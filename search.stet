// Finds the pairs of cells that are a given offset apart, a brick at a time.
//
// The table is probed only to link each output brick with the input bricks around it, and all of
// the offsets share those links. The pairs then come from masks, so empty cells cost nothing.

part of grid

import parallel
import ./cells { Offset }
import ./keys { moved }
import ./pieces { Piece, pieces_of }

// The input in row inputs[i] feeds the output in row outputs[i].
internal data Pairs { inputs: List<u32>, outputs: List<u32> }

internal data Found { pairs: List<Pairs>, probes: Int }

// The numbers of two bricks.
type Link { input: u32, output: u32 }

// All of the links between bricks that are one given step apart.
type Links { items: List<Link>, probes: Int }

// For each offset, finds the outputs that have an input at `output + offset`.
internal fn search(inputs: Grid, outputs: Grid, offsets: [Offset]) -> Found {
  pieces = offsets.map(offset => pieces_of(offset))

  // For each step to another brick, the cells that some offset takes there.
  var reaches = Map<Offset, u64>()
  for piece in pieces.flatten() { reaches.get_or_insert(piece.step, 0) |= piece.mask }

  links = Map.of_pairs(parallel.map(reaches.entry_list(), entry => {
    (entry.key, link_bricks(inputs, outputs, entry.key, entry.value))
  }))

  var probes = 0
  for _, each in links { probes += each.probes }
  Found { pairs: parallel.map(pieces, each => pair_cells(inputs, outputs, each, links)), probes }
}

// A brick that has no cell in `reach` can't use its neighbor, so that isn't looked up.
fn link_bricks(inputs: Grid, outputs: Grid, step: Offset, reach: u64) -> Links {
  var items = List<Link>(), probes = 0
  for number, brick in outputs.bricks {
    if brick.mask & reach == 0 { continue }
    key = moved(brick.key, step) else continue
    probes += 1
    if inputs.table.find(key) is some(input) { items.push(Link { input, output: u32(number) }) }
  }

  Links { items, probes }
}

// Lists the pairs of one offset. They're counted first, so that each list is allocated once.
simd fn pair_cells(
  inputs: Grid,
  outputs: Grid,
  pieces: [Piece],
  links: Map<Offset, Links>,
) -> Pairs {
  var count = 0
  for piece in pieces {
    for link in links_for(piece, links) {
      count += piece.hits(outputs.bricks[link.output].mask, inputs.bricks[link.input].mask)
        .count_ones()
    }
  }

  var pairs = Pairs { inputs: List.filled(count, 0), outputs: List.filled(count, 0) }
  var at = 0
  for piece in pieces {
    for link in links_for(piece, links) {
      input = inputs.bricks[link.input]
      output = outputs.bricks[link.output]
      var hits = piece.hits(output.mask, input.mask)
      while hits != 0 {
        bit = hits.trailing_zeros()
        hits &= hits - 1
        pairs.inputs[at] = inputs.rows[input.position(piece.landing(bit))]
        pairs.outputs[at] = outputs.rows[output.position(bit)]
        at += 1
      }
    }
  }

  pairs
}

fn links_for(piece: Piece, links: Map<Offset, Links>) -> [Link] {
  found = links.get(piece.step) else panic("every piece's step was linked")
  found.items
}
