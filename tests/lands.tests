// Grids, observers and answers for the other tests.

import random
import viewshed {
  Cell, Grid, Horizon, Observer, Obstruction, Radio, Sight, Spacing, View, sight, view,
}

pub fn cell(column: Int, row: Int) -> Cell { Cell { column, row } }

pub fn land(rows: [List<i32?>], spacing: Int = 1) -> Grid {
  Grid.from_rows(rows, Spacing.square(spacing))
}

pub fn at_corner(eye_height: Int) -> Observer { Observer { viewpoint: cell(0, 0), eye_height } }

pub fn radio(mast_height: Int, wavelength_millionths: Int = 0) -> Radio {
  Radio { mast_height, wavelength_millionths }
}

pub fn hidden(ridge: Cell, extra_height: Int, crosses_gap: Bool = false) -> Sight {
  :hidden(Obstruction { ridge, extra_height, crosses_gap })
}

pub fn is_known_at(found: Horizon, ridge: Cell, distance: F64, elevation_degrees: F64) -> Bool {
  found is :known(crest)
    and crest.ridge == ridge
    and (crest.distance - distance).abs() < 0.001
    and (crest.elevation_degrees - elevation_degrees).abs() < 0.001
}

pub fn cells_of(grid: Grid) -> List<Cell> {
  List.filled_by(grid.columns * grid.rows, at => cell(at % grid.columns, at / grid.columns))
}

// Takes a view, and expects it to agree with the sight line to each of its cells.
pub fn checked_view(
  grid: Grid,
  observer: Observer,
  bearing_count: Int = 360,
  target_height: Int = 0,
) -> View {
  seen = view(grid, observer, bearing_count, target_height)
  expect seen.sights == cells_of(grid).map(target => sight(grid, observer, target, target_height))
  expect seen.sights == cells_of(grid).map(target => seen.at(target))
  seen
}

// The neighbors that come after a cell, row by row, so that each pair of neighbors is listed once.
pub fn later_neighbors(at: Cell) -> List<Cell> {
  [(1, 0), (-1, 1), (0, 1), (1, 1)].map(((east, south)) => cell(at.column + east, at.row + south))
}

// Makes the planet larger, if it's too small for the eye or for something of this height.
pub fn on_planet_for(observer: Observer, height: Int) -> Observer {
  least_radius = 10 * max(observer.eye_height, height)
  Observer {
    ..observer,
    planet_radius: observer.planet_radius.map(radius => max(radius, least_radius)),
  }
}

// A low relief makes many ties, and a small planet curves enough to matter on a small grid. The
// planet allows a target or a mast as high as `tallest`.
pub fn random_world(seed: u32, max_side: Int, tallest: Int = 0) -> (Grid, Observer) {
  var rng = random.new(seed)
  columns = 1 + rng.below(max_side)
  rows = 1 + rng.below(max_side)
  relief = [1, 2, 5, 1000][rng.below(4)]
  tilt = [0, 0, 1, -3][rng.below(4)]
  gap_chance = [0.0, 0.0, 0.003, 0.05, 0.3][rng.below(5)]
  viewpoint = cell(rng.below(columns), rng.below(rows))

  var heights = List<i32?>()
  for row in 0..rows {
    for column in 0..columns {
      is_missing = cell(column, row) != viewpoint and rng.chance(gap_chance)
      heights.push(if is_missing { none } else { i32(tilt * column + rng.below(relief)) })
    }
  }

  spacing = Spacing { east_west: 1 + rng.below(3), north_south: 1 + rng.below(3) }
  eye_height = [0, 1, 4, 2 * relief][rng.below(4)]
  planet_radius: Int? = if rng.chance(0.5) { max_side + rng.below(20 * max_side) } else { none }
  observer = Observer { viewpoint, eye_height, planet_radius }
  (Grid.new(columns, heights, spacing), on_planet_for(observer, tallest))
}
