// Hashes the occupied cells of a 3D grid, and lists which cell feeds which for each offset of a
// small filter. README.md has an example.

pub module

import ./cells

pub const min_coordinate = cells.min_coordinate
pub const max_coordinate = cells.max_coordinate
pub const max_scan = cells.max_scan

pub type Cell = cells.Cell
