// Which calls are refused, and with which error.
//
// Every call checks its observer, then its other arguments, and last whether the planet allows its
// heights. Callers can tell that order from the error that they get.

import ./grid { Grid }
import ./radio { Radio, is_allowed }
import ./scene {
  Observer, allows_height, can_observe, max_eye_height, max_radius, max_target_height,
}
import ./view { max_bearings }

const max_mast_height = 100_000_000_000
const max_wavelength = 1_000_000_000_000

pub type ViewError =
  | viewpoint_outside_grid
  | viewpoint_has_no_height
  | eye_height_out_of_range
  | radius_out_of_range
  | grid_larger_than_planet
  | bearing_not_finite
  | bearing_count_out_of_range
  | target_height_out_of_range
  | eye_too_high_for_planet
  | target_too_high_for_planet

pub ViewError is Shown {
  fn text(self) -> Text {
    match self {
      :viewpoint_outside_grid => "the viewpoint is outside the grid"
      :viewpoint_has_no_height => "the height of the ground at the viewpoint is missing"
      :eye_height_out_of_range => "the eye height must be from 0 to {max_eye_height}"
      :radius_out_of_range => "the planet's radius must be from 1 to {max_radius}"
      :grid_larger_than_planet => "the grid would wrap around the planet, so check the units"
      :bearing_not_finite => "a bearing must be a finite number"
      :bearing_count_out_of_range => "the number of bearings must be from 0 to {max_bearings}"
      :target_height_out_of_range => "the target height must be from 0 to {max_target_height}"
      :eye_too_high_for_planet => "the eye height {planet_limit_text}"
      :target_too_high_for_planet => "the target height {planet_limit_text}"
    }
  }
}

pub type RadioError =
  | mast_height_out_of_range
  | wavelength_out_of_range
  | zone_percentage_out_of_range
  | mast_too_high_for_planet

pub RadioError is Shown {
  fn text(self) -> Text {
    match self {
      :mast_height_out_of_range => "the mast's height must be from 0 to {max_mast_height}"
      :wavelength_out_of_range => "the wavelength must be from 0 to {max_wavelength} millionths"
      :zone_percentage_out_of_range => "the percentage of the zone must be from 0 to 100"
      :mast_too_high_for_planet => "the mast's height {planet_limit_text}"
    }
  }
}

const planet_limit_text: Str =
  "must be at most a tenth of the planet's radius, or the formula for curvature would see too far"

// Whether a link may be planned, whatever its target.
pub spec fn can_link(grid: Grid, observer: Observer, radio: Radio) -> Bool {
  can_observe(grid, observer) and is_allowed(radio) and allows_height(observer, radio.mast_height)
}

pub fn check_view(grid: Grid, observer: Observer, bearing_count: Int, target_height: Int)
    fails ViewError {
  check_observer(grid, observer)
  if not 0 <= bearing_count <= max_bearings { fail :bearing_count_out_of_range }
  if not 0 <= target_height <= max_target_height { fail :target_height_out_of_range }
  check_planet_allows(observer, target_height, ViewError.target_too_high_for_planet)
}

pub fn check_sight(grid: Grid, observer: Observer, target_height: Int) fails ViewError {
  check_view(grid, observer, bearing_count: 0, target_height: target_height)
}

pub fn check_horizon(grid: Grid, observer: Observer, bearing_degrees: F64) fails ViewError {
  check_observer(grid, observer)
  if not bearing_degrees.is_finite() { fail :bearing_not_finite }

  // A horizon is of the bare ground, so only the eye can be too high.
  check_planet_allows(observer, 0, ViewError.target_too_high_for_planet)
}

pub fn check_link(grid: Grid, observer: Observer, radio: Radio) fails ViewError | RadioError {
  check_observer(grid, observer)
  check_radio(radio)
  check_planet_allows(observer, radio.mast_height, RadioError.mast_too_high_for_planet)
}

fn check_observer(grid: Grid, observer: Observer) fails ViewError {
  if not grid.has(observer.viewpoint) { fail :viewpoint_outside_grid }
  if grid.height(observer.viewpoint) is none { fail :viewpoint_has_no_height }
  if not 0 <= observer.eye_height <= max_eye_height { fail :eye_height_out_of_range }
  if observer.planet_radius is some(radius) {
    if not 1 <= radius <= max_radius { fail :radius_out_of_range }
    if not fits_on_planet(grid, radius) { fail :grid_larger_than_planet }
  }
}

// Seven radii is a little more than the way around. On a larger grid, the ground could fall so far
// that an extra height wouldn't fit in an Int.
fn fits_on_planet(grid: Grid, radius: Int) -> Bool {
  width = (grid.columns - 1) * grid.spacing.east_west
  depth = (grid.rows - 1) * grid.spacing.north_south
  max(width, depth) <= 7 * i128(radius)
}

fn check_radio(radio: Radio) fails RadioError {
  if not 0 <= radio.mast_height <= max_mast_height { fail :mast_height_out_of_range }
  if not 0 <= radio.wavelength_millionths <= max_wavelength { fail :wavelength_out_of_range }
  if not 0 <= radio.zone_percentage <= 100 { fail :zone_percentage_out_of_range }
}

// The formula for curvature makes the planet a paraboloid, which has no far side. From a tenth of
// the radius up, it already sees about 4% farther than a sphere allows. This checks the eye, and
// then the target or the mast at the far end.
fn check_planet_allows<E>(observer: Observer, far_height: Int, take far_error: E)
    fails ViewError | E {
  radius = observer.planet_radius else return
  if observer.eye_height > radius / 10 { fail ViewError.eye_too_high_for_planet }
  if far_height > radius / 10 { fail far_error }
}
