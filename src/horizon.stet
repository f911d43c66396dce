// Where the land meets the sky.

import ./bearing { follows, heading_of, ray_toward }
import ./frame { Axis }
import ./geometry { ground, is_ridge, meets_gap, meets_ground, steps }
import ./grid { Cell }
import ./ray { Crossing, Ray }
import ./scene { Scene }

// The ground that looks highest in one direction. Its distance is along the map, in the grid's
// unit, and its elevation is negative if it's below the eye.
pub data Crest { ridge: Cell, distance: F64, elevation_degrees: F64 }

pub type Horizon =
  // All the ground out to the grid's edge is known.
  | known(Crest)
  // Missing ground might stand higher than this.
  | at_least(Crest)
  // There's no known ground in this direction.
  | unknown

pub spec fn is_horizon(horizon: Horizon, scene: Scene, bearing_degrees: F64) -> Bool {
  if not bearing_degrees.is_finite() { return false }
  ray = ray_toward(bearing_degrees, scene.grid.spacing)
  follows(ray, heading_of(bearing_degrees), scene.grid.spacing)
    and is_horizon_along(horizon, scene, ray)
}

spec fn is_horizon_along(horizon: Horizon, scene: Scene, ray: Ray) -> Bool {
  match horizon {
    :known(crest) => is_crest(crest, scene, ray) and not meets_gap(scene, ray)
    :at_least(crest) => is_crest(crest, scene, ray) and meets_gap(scene, ray)
    :unknown => not meets_ground(scene, ray)
  }
}

spec fn is_crest(crest: Crest, scene: Scene, ray: Ray) -> Bool {
  any axis: Axis {
    any step in 1..steps(ray, axis) { is_ridge(scene, ray, axis, step, crest.ridge) }
  }
}

pub fn look_toward(scene: Scene, bearing_degrees: F64) -> Horizon {
  require bearing_degrees.is_finite()

  claim is_horizon(result, scene, bearing_degrees)

  look_along(scene, ray_toward(bearing_degrees, scene.grid.spacing))
}

fn look_along(scene: Scene, ray: Ray) -> Horizon {
  claim is_horizon_along(result, scene, ray)

  profile = ray.profile(scene)
  steepest = profile.steepest else return :unknown
  crest = crest_at(scene, ray, steepest)
  if profile.crosses_gap { :at_least(crest) } else { :known(crest) }
}

fn crest_at(scene: Scene, ray: Ray, crossing: Crossing) -> Crest {
  proved require crossing.is_under(scene, ray)

  spacing = scene.grid.spacing
  length = F64(ray.east * spacing.east_west).hypot(F64(ray.south * spacing.north_south))
  span = F64(ray.span(crossing.axis))
  distance = length * F64(crossing.step) / span
  above_eye = F64(crossing.rise) / span / F64(scene.levels_per_unit)
  elevation_degrees = above_eye.atan2(distance).to_degrees()
  Crest { ridge: ray.ridge(scene, crossing), distance, elevation_degrees }
}
