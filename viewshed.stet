// Computes what a raised viewpoint sees of a height grid, and plans radio links across it.

pub module

must only panic explicitly

import ./src/bearing { heading_of }
import ./src/grid as grids
import ./src/horizon as horizons { is_horizon }
import ./src/link as links { is_link_to }
import ./src/radio as radios { is_allowed }
import ./src/scene as scenes { Scene, can_observe, suits_planet }
import ./src/sight as sights { is_sight_at }
import ./src/view as views

pub type Side = grids.Side

pub type Cell = grids.Cell
pub type Grid = grids.Grid
pub type GridError = grids.GridError
pub type Spacing = grids.Spacing
pub type Observer = scenes.Observer
pub type ViewError = scenes.ViewError
pub type Obstruction = sights.Obstruction
pub type Sight = sights.Sight
pub type Crest = horizons.Crest
pub type Horizon = horizons.Horizon
pub type SkylinePoint = views.SkylinePoint
pub type View = views.View
pub type Radio = radios.Radio
pub type RadioError = radios.RadioError
pub type Verdict = links.Verdict
pub type Pinch = links.Pinch
pub type Clearance = links.Clearance
pub type Link = links.Link

// Values for `Observer.planet_radius`. The air bends light and radio waves toward the ground, which
// is usually allowed for by making the Earth 7/6 or 4/3 of its real size.
pub const earth_radius_meters = 6_371_000
pub const optical_earth_radius_meters = earth_radius_meters * 7 / 6
pub const radio_earth_radius_meters = earth_radius_meters * 4 / 3

// Follows the sight line to every cell, and finds the horizon on `bearing_count` bearings. Each
// line ends `target_height` above its own cell, which changes no other line, nor the skyline.
pub fn view(
  grid: Grid,
  observer: Observer,
  bearing_count: Int = 360,
  target_height: Int = 0,
) -> View fails ViewError {
  claim succeeds
    == (can_observe(grid, observer)
      and 0 <= bearing_count <= 1_000_000
      and 0 <= target_height <= 100_000_000_000
      and suits_planet(observer, observer.eye_height)
      and suits_planet(observer, target_height))
  claim if succeeds { result.is_laid_out_like(grid) }
  claim if succeeds {
    every cell: Cell {
      is_sight_at(result.at(cell), Scene.new(grid, observer), cell, target_height)
    }
  }

  claim if succeeds {
    result.skyline.size == bearing_count
      and views.is_skyline(result.skyline, Scene.new(grid, observer))
  }

  scene = Scene.new(grid, observer)
  count = views.BearingCount.of(bearing_count) else fail :bearing_count_out_of_range
  height = sights.TargetHeight.of(target_height) else fail :target_height_out_of_range
  scene.check_eye_height()
  if scene.is_too_high(height) { fail :target_too_high_for_planet }
  views.look_around(scene, count, height)
}

// Follows one sight line, to `target_height` above the target's ground. A target outside the grid
// is unknown.
pub fn sight(grid: Grid, observer: Observer, target: Cell, target_height: Int = 0) -> Sight
    fails ViewError {
  claim terminates
  claim never panics
  claim succeeds
    == (can_observe(grid, observer)
      and 0 <= target_height <= 100_000_000_000
      and suits_planet(observer, observer.eye_height)
      and suits_planet(observer, target_height))
  claim if succeeds {
    is_sight_at(result, Scene.new(grid, observer), target, target_height)
  }

  scene = Scene.new(grid, observer)
  height = sights.TargetHeight.of(target_height) else fail :target_height_out_of_range
  scene.check_eye_height()
  if scene.is_too_high(height) { fail :target_too_high_for_planet }
  sights.look_at(scene, target, height)
}

// Finds the horizon on one bearing, which is measured clockwise from north.
pub fn horizon(grid: Grid, observer: Observer, bearing_degrees: F64) -> Horizon fails ViewError {
  claim terminates
  claim never panics except [heading_of]
  claim succeeds
    == (can_observe(grid, observer)
      and bearing_degrees.is_finite()
      and suits_planet(observer, observer.eye_height))
  claim if succeeds {
    is_horizon(result, Scene.new(grid, observer), bearing_degrees)
  }

  scene = Scene.new(grid, observer)
  if not bearing_degrees.is_finite() { fail :bearing_not_finite }
  scene.check_eye_height()
  horizons.look_toward(scene, bearing_degrees)
}

// Plans a radio link from the eye to the top of a mast on the target. A target that's outside the
// grid, or has no height, is unknown.
pub fn link(grid: Grid, observer: Observer, target: Cell, radio: Radio) -> Link
    fails ViewError | RadioError {
  claim terminates

  // `big` recurses, to a depth that depends on the size of a number. Ours are under 500 bits.
  claim never panics except ["deep recursion"]
  claim succeeds
    == (can_observe(grid, observer)
      and is_allowed(radio)
      and suits_planet(observer, observer.eye_height)
      and suits_planet(observer, radio.mast_height))
  claim if succeeds { is_link_to(result, Scene.new(grid, observer), target, radio) }

  scene = Scene.new(grid, observer)
  radios.check(radio)
  scene.check_eye_height()
  if scene.is_too_high(radio.mast_height) { fail RadioError.mast_too_high_for_planet }
  links.plan(scene, target, radio)
}
