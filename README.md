# voxels

A Stet package that hashes the occupied cells of a 3D grid, and lists which cell feeds which for each offset of a small filter.
