// Computes what a raised viewpoint sees of a height grid, and plans radio links across it.

pub module

must only panic explicitly

import ./src/bearing { heading_of }
import ./src/checks { can_link, check_horizon, check_link, check_sight, check_view }
import ./src/grid as grids
import ./src/horizon as horizons { is_horizon }
import ./src/link as links { is_link_to }
import ./src/radio as radios
import ./src/scene as scenes { Scene, allows_height, can_observe }
import ./src/sight as sights { is_sight_at }
import ./src/view as views

pub type Side = grids.Side

pub type Cell = grids.Cell
pub type Grid = grids.Grid
pub type GridError = grids.GridError
pub type Spacing = grids.Spacing
pub type Observer = scenes.Observer
pub type ViewError = checks.ViewError
pub type Obstruction = sights.Obstruction
pub type Sight = sights.Sight
pub type Crest = horizons.Crest
pub type Horizon = horizons.Horizon
pub type SkylinePoint = views.SkylinePoint
pub type View = views.View
pub type Radio = radios.Radio
pub type RadioError = checks.RadioError
pub type Verdict = links.Verdict
pub type Pinch = links.Pinch
pub type Clearance = links.Clearance
pub type Link = links.Link

// Values for `Observer.planet_radius`. The air bends light and radio waves toward the ground, which
// is usually allowed for by making the Earth 7/6 or 4/3 of its real size.
pub const earth_radius_meters = 6_371_000
pub const optical_earth_radius_meters = earth_radius_meters * 7 / 6
pub const radio_earth_radius_meters = earth_radius_meters * 4 / 3

// Follows the sight line to every cell, and finds the horizon on `bearing_count` bearings. Each
// line ends `target_height` above its own cell, which changes no other line, nor the skyline.
pub fn view(
  grid: Grid,
  observer: Observer,
  bearing_count: Int = 360,
  target_height: Int = 0,
) -> View fails ViewError {
  claim succeeds
    == (can_observe(grid, observer)
      and 0 <= bearing_count <= 1_000_000
      and allows_height(observer, target_height))
  claim if succeeds { result.is_laid_out_like(grid) }
  claim if succeeds {
    every cell: Cell {
      is_sight_at(result.at(cell), Scene.new(grid, observer), cell, target_height)
    }
  }

  claim if succeeds {
    result.skyline.size == bearing_count
      and views.is_skyline(result.skyline, Scene.new(grid, observer))
  }

  check_view(grid, observer, bearing_count, target_height)
  views.look_around(Scene.new(grid, observer), bearing_count, target_height)
}

// Follows one sight line, to `target_height` above the target's ground. A target outside the grid
// is unknown.
pub fn sight(grid: Grid, observer: Observer, target: Cell, target_height: Int = 0) -> Sight
    fails ViewError {
  claim terminates
  claim never panics
  claim succeeds == (can_observe(grid, observer) and allows_height(observer, target_height))
  claim if succeeds {
    is_sight_at(result, Scene.new(grid, observer), target, target_height)
  }

  check_sight(grid, observer, target_height)
  sights.look_at(Scene.new(grid, observer), target, target_height)
}

// Finds the horizon on one bearing, which is measured clockwise from north.
pub fn horizon(grid: Grid, observer: Observer, bearing_degrees: F64) -> Horizon fails ViewError {
  claim terminates
  claim never panics except [heading_of]
  claim succeeds == (can_observe(grid, observer) and bearing_degrees.is_finite())
  claim if succeeds {
    is_horizon(result, Scene.new(grid, observer), bearing_degrees)
  }

  check_horizon(grid, observer, bearing_degrees)
  horizons.look_toward(Scene.new(grid, observer), bearing_degrees)
}

// Plans a radio link from the eye to the top of a mast on the target. A target that's outside the
// grid, or has no height, is unknown.
pub fn link(grid: Grid, observer: Observer, target: Cell, radio: Radio) -> Link
    fails ViewError | RadioError {
  claim terminates

  // `big` recurses, to a depth that depends on the size of a number. Ours are under 500 bits.
  claim never panics except ["deep recursion"]
  claim succeeds == can_link(grid, observer, radio)
  claim if succeeds { is_link_to(result, Scene.new(grid, observer), target, radio) }

  check_link(grid, observer, radio)
  links.plan(Scene.new(grid, observer), target, radio)
}
