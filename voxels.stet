// Hashes the occupied cells of a 3D grid, and lists which cell feeds which for each offset of a
// small filter. README.md has an example.

pub module

import ./cells
import ./filters
import ./grid
import ./neighbors
import ./pooling
import ./windows

pub const min_coordinate = cells.min_coordinate
pub const max_coordinate = cells.max_coordinate
pub const max_scan = cells.max_scan
pub const max_cells = grid.max_cells
pub const max_distance = cells.max_distance

pub type Cell = cells.Cell
pub type Grid = grid.Grid
pub type Refused = grid.Refused
pub type OutOfRange = grid.OutOfRange

pub type Distance = cells.Distance
pub type Length = cells.Length
pub type Stride = cells.Stride
pub type Offset = cells.Offset
pub type Window = windows.Window
pub type NeighborMap = neighbors.NeighborMap

pub type Channels = filters.Channels
pub type Filter = filters.Filter
pub type MaxFilter = pooling.MaxFilter
pub type Mismatch = filters.Mismatch
