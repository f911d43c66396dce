// Turns and mirrors the grid, so that a ray in any direction can be treated alike: it goes some
// steps ahead of the viewpoint, and drifts to one side.

import ./grid { Cell, max_side }
import ./scene { Scene }

// A number of columns or rows from the viewpoint.
pub type Step = Int where 0 <= it <= max_side

// Steps ahead are counted in columns, or in rows if the frame is turned.
pub data Frame { is_turned: Bool, is_west: Bool, is_north: Bool }

pub fn Frame.cell(self, scene: Scene, step: Step, side: Step) -> Cell {
  (columns, rows) = if @is_turned { (side, step) } else { (step, side) }
  scene.cell_at(if @is_west { -columns } else { columns }, if @is_north { -rows } else { rows })
}

// How many cells there are between the viewpoint and the grid's edges.
pub data Extent { ahead: Step, beside: Step }

pub fn Frame.extent(self, scene: Scene) -> Extent {
  Cell { column, row } = scene.observer.viewpoint
  columns = if @is_west { column } else { scene.grid.columns - 1 - column }
  rows = if @is_north { row } else { scene.grid.rows - 1 - row }
  if @is_turned {
    Extent { ahead: rows, beside: columns }
  } else {
    Extent { ahead: columns, beside: rows }
  }
}
