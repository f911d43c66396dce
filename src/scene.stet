// The land as one observer sees it, with every height measured from the eye.

import ./geometry { level_at }
import ./grid { Cell, Grid, max_side }

// These limits let slopes be compared exactly in 128 bits. They allow for Jupiter in millimeters.
pub const max_eye_height = 100_000_000_000
pub const max_target_height = 100_000_000_000
pub const max_radius = 100_000_000_000

// The eye is `eye_height` above the ground at the center of `viewpoint`. Lengths are in the same
// unit as the grid's heights. With no `planet_radius`, the world is flat. With one, an eye, a
// target or a mast may be at most a tenth of it high.
pub data Observer { viewpoint: Cell, eye_height: Int, planet_radius: Int? = none }

// A number of cells from the viewpoint.
pub type Offset = Int where -max_side <= it <= max_side

// A height above the eye, in fractions of a unit so small that the planet's curve needs no
// rounding.
pub type Level = i128 where lowest_level <= it <= -lowest_level

pub const lowest_level: i128 = -(1 << 81)

pub type Scene {
  pub readonly grid: read Grid,
  pub readonly observer: Observer,
  eye_altitude: Int,
  pub readonly levels_per_unit: Int,
}
  claim can_observe(@grid, @observer)
  claim @grid.height(@observer.viewpoint) is some(ground)
    and @eye_altitude == ground + @observer.eye_height
  claim @levels_per_unit == 2 * (@observer.planet_radius else max_radius)

// The limits that README.md promises are written out, so that they don't follow the constants.
pub spec fn can_observe(grid: Grid, observer: Observer) -> Bool {
  grid.height(observer.viewpoint) is not none
    and allows_height(observer, observer.eye_height)
    and if observer.planet_radius is some(radius) {
      1 <= radius <= 100_000_000_000
        and (grid.columns - 1) * grid.spacing.east_west <= 7 * radius
        and (grid.rows - 1) * grid.spacing.north_south <= 7 * radius
    } else {
      true
    }
}

// Whether an eye, a target or a mast may be this high in the observer's world.
pub spec fn allows_height(observer: Observer, height: Int) -> Bool {
  0 <= height <= 100_000_000_000
    and if observer.planet_radius is some(radius) { 10 * height <= radius } else { true }
}

// src/checks.stet refuses the observers for whom there's no scene.
pub fn Scene.new(grid: Grid, observer: Observer) -> Scene {
  proved require can_observe(grid, observer)

  claim identical(result.grid, grid) and result.observer == observer

  ground = grid.height(observer.viewpoint) else never

  // The ground falls away by distance² / (2 × radius), which is then a whole number of levels.
  // Any scale would do for a flat world.
  levels_per_unit = 2 * (observer.planet_radius else max_radius)
  Scene { grid, observer, eye_altitude: ground + observer.eye_height, levels_per_unit }
}

pub fn Scene.cell_at(self, east: Offset, south: Offset) -> Cell {
  Cell { column: @observer.viewpoint.column + east, row: @observer.viewpoint.row + south }
}

// Returns none if the height is missing or the cell is outside the grid.
pub inline fn Scene.level(self, cell: Cell) -> Level? {
  spec viewpoint = @observer.viewpoint
  claim result == level_at(self, cell.column - viewpoint.column, cell.row - viewpoint.row)
  claim if result is some(level) {
    -(1 << 43) * @levels_per_unit <= level <= (1 << 32) * @levels_per_unit
  }

  height = try @grid.height(cell)
  flat = i128(height - @eye_altitude) * @levels_per_unit
  prove -(1 << 37) * @levels_per_unit <= flat <= (1 << 32) * @levels_per_unit
  if @observer.planet_radius is none { return flat }
  east = (cell.column - @observer.viewpoint.column) * @grid.spacing.east_west
  south = (cell.row - @observer.viewpoint.row) * @grid.spacing.north_south
  proof fall_is_bounded(east, @levels_per_unit / 2)
  proof fall_is_bounded(south, @levels_per_unit / 2)
  flat - i128(east) * east - i128(south) * south
}

proof fn fall_is_bounded(distance: Int, radius: Int) {
  require distance.abs() <= 7 * radius, radius <= max_radius

  claim 0 <= distance * distance <= 49 * max_radius * radius
}
