// A spot is a Place in less space, for a segment that numbers its own blocks:
//
//   block   20 bits, the block's number in the segment
//   slab    6 bits, which of the block's 64 masks has the cell
//   flag    6 bits, which bit of that mask
//
// The slab and the flag together are the cell's Bit. Claims spell the parts out for themselves, so
// that a slip here can't change them too.

import ./keys { Bit, Flag }

pub type Spot = u32

// A spot has room for this many blocks, and each of a segment's cells may have its own.
pub const max_segment_size = 1 << 20

pub inline fn spot_at(block: u32, bit: u32) -> Spot { (block << 12) | bit }

pub inline fn spot_block(spot: Spot) -> u32 { spot >> 12 }

pub inline fn spot_bit(spot: Spot) -> Bit { Int(spot & 4095) }

pub inline fn spot_slab(spot: Spot) -> Flag { Int((spot >> 6) & 63) }

pub inline fn spot_flag(spot: Spot) -> Flag { Int(spot & 63) }

// Returns where a spot's mask is, in a list that has all 64 masks of each block.
pub inline fn spot_mask_number(spot: Spot) -> u32 { spot >> 6 }

// Returns the spot of a cell's coarse cell at a stride of 2, given that of its block's corner. This
// halves each of a bit's three fields, and the corner says which half of the coarse block it's in.
pub inline fn halved_spot(spot: Spot, corner: Spot) -> Spot { corner | ((spot >> 1) & 0x777) }
