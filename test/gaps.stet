// Checks that missing data doesn't slow a view down. Each piece of land is timed whole, and then
// with each kind of gap that a survey might leave in it.

import random
import viewshed { Cell, Grid }
import ./timing { keeps_up, make_grid, on_earth }

type Gaps = ocean | strait | all_but_an_island | lowlands | border | specks | most_cells

fn is_missing(gaps: Gaps, land: Grid, viewpoint: Cell, cell: Cell, edit rng: random.Rng) -> Bool {
  east = cell.column - viewpoint.column
  south = cell.row - viewpoint.row
  match gaps {
    :ocean => east > 0 or south > 0
    :strait => 0 < max(east, south) < max(land.columns, land.rows) / 2
    :all_but_an_island => east * east + south * south > 25
    :lowlands => hill_height(cell) < 0
    :border => not (0 < cell.column < land.columns - 1 and 0 < cell.row < land.rows - 1)
    :specks => rng.chance(0.001)
    :most_cells => rng.chance(0.7)
  }
}

// Rough hills, since smooth ones are slow enough to hide what the gaps cost.
fn hill_height(cell: Cell) -> i32 {
  (x, y) = (F64(cell.column), F64(cell.row))
  height = 200.0 * (0.007 * x + 0.011 * y).sin() + 50.0 * (0.23 * x).sin() * (0.31 * y).sin()
  i32(height.to_int() else panic("the waves are finite"))
}

fn main() -> u8 {
  var rng = random.new(1), code: u8 = 0
  for (columns, rows) in [(900, 900), (4000, 120), (40, 2500)] {
    land = make_grid(columns, rows, cell => hill_height(cell))
    viewpoint = Cell { column: min(columns, rows) / 4, row: min(columns, rows) / 4 }
    observer = on_earth(viewpoint, eye_height: 30)
    for gaps in Gaps.all {
      survey = make_grid(columns, rows, cell => {
        is_gap = cell != viewpoint and is_missing(gaps, land, viewpoint, cell, edit rng)
        if is_gap { none } else { land.height(cell) }
      })

      if not keeps_up("{columns} x {rows}, {gaps}", survey, land, observer, _ => {}) { code = 1 }
    }
  }

  code
}
