// Computes what a raised viewpoint sees of a height grid.

pub module

import ./src/grid as grids

pub type Cell = grids.Cell
pub type Grid = grids.Grid
pub type GridError = grids.GridError
pub type Spacing = grids.Spacing
