// The land as one observer sees it, with every height measured from the eye.

import ./geometry { level_at }
import ./grid { Cell, Grid, max_side }

// These limits let slopes be compared exactly in 128 bits. They allow for Jupiter in millimeters.
pub const max_eye_height = 100_000_000_000
pub const max_target_height = 100_000_000_000
pub const max_radius = 100_000_000_000

// A skyline is held in memory, so a count with no limit could end the caller's program.
pub const max_bearings = 1_000_000

// The eye is `eye_height` above the ground at the center of `viewpoint`. Lengths are in the same
// unit as the grid's heights. With no `planet_radius`, the world is flat. With one, an eye, a
// target or a mast may be at most a tenth of it high.
pub data Observer { viewpoint: Cell, eye_height: Int, planet_radius: Int? = none }

pub type ViewError =
  | viewpoint_outside_grid
  | viewpoint_has_no_height
  | eye_height_out_of_range
  | radius_out_of_range
  | grid_larger_than_planet
  | bearing_not_finite
  | bearing_count_out_of_range
  | target_height_out_of_range
  | eye_too_high_for_planet
  | target_too_high_for_planet

pub ViewError is Shown {
  fn text(self) -> Text {
    match self {
      :viewpoint_outside_grid => "the viewpoint is outside the grid"
      :viewpoint_has_no_height => "the height of the ground at the viewpoint is missing"
      :eye_height_out_of_range => "the eye height must be from 0 to {max_eye_height}"
      :radius_out_of_range => "the planet's radius must be from 1 to {max_radius}"
      :grid_larger_than_planet => "the grid would wrap around the planet, so check the units"
      :bearing_not_finite => "a bearing must be a finite number"
      :bearing_count_out_of_range => "the number of bearings must be from 0 to {max_bearings}"
      :target_height_out_of_range => "the target height must be from 0 to {max_target_height}"
      :eye_too_high_for_planet => "the eye height {planet_limit_text}"
      :target_too_high_for_planet => "the target height {planet_limit_text}"
    }
  }
}

pub const planet_limit_text: Str =
  "must be at most a tenth of the planet's radius, or the formula for curvature would see too far"

// A number of cells from the viewpoint.
pub type Offset = Int where -max_side <= it <= max_side

// A height above the eye, in fractions of a unit so small that the planet's curve needs no
// rounding.
pub type Level = i128 where lowest_level <= it <= -lowest_level

pub const lowest_level: i128 = -(1 << 81)

pub type Scene {
  pub readonly grid: read Grid,
  pub readonly observer: Observer,
  eye_altitude: Int,
  pub readonly levels_per_unit: Int,
}
  claim can_observe(@grid, @observer)
  claim @grid.height(@observer.viewpoint) is some(ground)
    and @eye_altitude == ground + @observer.eye_height
  claim @levels_per_unit == 2 * (@observer.planet_radius else max_radius)

// The limits that README.md promises are written out, so that they don't follow the constants.
pub spec fn can_observe(grid: Grid, observer: Observer) -> Bool {
  grid.height(observer.viewpoint) is not none
    and 0 <= observer.eye_height <= 100_000_000_000
    and if observer.planet_radius is some(radius) {
      1 <= radius <= 100_000_000_000
        and (grid.columns - 1) * grid.spacing.east_west <= 7 * radius
        and (grid.rows - 1) * grid.spacing.north_south <= 7 * radius
    } else {
      true
    }
}

// Whether an eye, a target or a mast may be this high, as far as the planet goes.
pub spec fn suits_planet(observer: Observer, height: Int) -> Bool {
  if observer.planet_radius is some(radius) { 10 * height <= radius } else { true }
}

pub fn Scene.new(grid: Grid, observer: Observer) -> Scene fails ViewError {
  claim succeeds == can_observe(grid, observer)
  claim if succeeds { identical(result.grid, grid) and result.observer == observer }

  if not grid.has(observer.viewpoint) { fail :viewpoint_outside_grid }
  ground = grid.height(observer.viewpoint) else fail :viewpoint_has_no_height
  if not 0 <= observer.eye_height <= max_eye_height { fail :eye_height_out_of_range }
  if observer.planet_radius is some(radius) {
    if not 1 <= radius <= max_radius { fail :radius_out_of_range }
    if not fits_on_planet(grid, radius) { fail :grid_larger_than_planet }
  }

  // The ground falls away by distance² / (2 × radius), which is then a whole number of levels.
  // Any scale would do for a flat world.
  levels_per_unit = 2 * (observer.planet_radius else max_radius)
  Scene { grid, observer, eye_altitude: ground + observer.eye_height, levels_per_unit }
}

// Seven radii is a little more than the way around. On a larger grid, the ground could fall so far
// that an extra height wouldn't fit in an Int.
fn fits_on_planet(grid: Grid, radius: Int) -> Bool {
  width = (grid.columns - 1) * grid.spacing.east_west
  depth = (grid.rows - 1) * grid.spacing.north_south
  max(width, depth) <= 7 * i128(radius)
}

// The formula for curvature makes the planet a paraboloid, which has no far side. From a tenth of
// the radius up, it already sees about 4% farther than a sphere allows.
pub fn Scene.is_too_high(self, height: Int) -> Bool {
  claim result != suits_planet(@observer, height)

  @observer.planet_radius is some(radius) and height > radius / 10
}

// This isn't part of `Scene.new`, since a call's other arguments are checked in between.
pub fn Scene.check_eye_height(self) fails ViewError {
  if @is_too_high(@observer.eye_height) { fail :eye_too_high_for_planet }
}

pub fn Scene.cell_at(self, east: Offset, south: Offset) -> Cell {
  Cell { column: @observer.viewpoint.column + east, row: @observer.viewpoint.row + south }
}

// Returns none if the height is missing or the cell is outside the grid.
pub inline fn Scene.level(self, cell: Cell) -> Level? {
  spec viewpoint = @observer.viewpoint
  claim result == level_at(self, cell.column - viewpoint.column, cell.row - viewpoint.row)
  claim if result is some(level) {
    -(1 << 43) * @levels_per_unit <= level <= (1 << 32) * @levels_per_unit
  }

  height = try @grid.height(cell)
  flat = i128(height - @eye_altitude) * @levels_per_unit
  prove -(1 << 37) * @levels_per_unit <= flat <= (1 << 32) * @levels_per_unit
  if @observer.planet_radius is none { return flat }
  east = (cell.column - @observer.viewpoint.column) * @grid.spacing.east_west
  south = (cell.row - @observer.viewpoint.row) * @grid.spacing.north_south
  proof fall_is_bounded(east, @levels_per_unit / 2)
  proof fall_is_bounded(south, @levels_per_unit / 2)
  flat - i128(east) * east - i128(south) * south
}

proof fn fall_is_bounded(distance: Int, radius: Int) {
  require distance.abs() <= 7 * radius, radius <= max_radius

  claim 0 <= distance * distance <= 49 * max_radius * radius
}
