// Where the land meets the sky.

import ./bearing { follows, heading_of, ray_toward, reaches_as_far }
import ./geometry { ground, is_named, is_ridge, meets_gap, meets_ground, steps, unit }
import ./grid { Cell, Spacing }
import ./ray { Axis, AxisStep, Crossing, Ray }
import ./scene { Scene }

// The ground that looks highest in one direction. Its distance is along the map, in the grid's
// unit, and its elevation is negative if it's below the eye.
pub data Crest { ridge: Cell, distance: F64, elevation_degrees: F64 }

pub type Horizon =
  // All the ground out to the grid's edge is known.
  | known(Crest)
  // Missing ground might stand higher than this.
  | at_least(Crest)
  // There's no known ground in this direction.
  | unknown

pub spec fn is_horizon(horizon: Horizon, scene: Scene, bearing_degrees: F64) -> Bool {
  if not bearing_degrees.is_finite() { return false }
  ray = ray_toward(bearing_degrees, scene.grid.spacing)
  follows(ray, heading_of(bearing_degrees), scene.grid.spacing)
    and reaches_as_far(ray, heading_of(bearing_degrees), scene.grid.spacing)
    and is_horizon_along(horizon, scene, ray)
}

spec fn is_horizon_along(horizon: Horizon, scene: Scene, ray: Ray) -> Bool {
  match horizon {
    :known(crest) => is_crest(crest, scene, ray) and not meets_gap(scene, ray)
    :at_least(crest) => is_crest(crest, scene, ray) and meets_gap(scene, ray)
    :unknown => not meets_ground(scene, ray)
  }
}

spec fn is_crest(crest: Crest, scene: Scene, ray: Ray) -> Bool {
  any axis: Axis {
    any step in 1..steps(ray, axis) {
      is_ridge(scene, ray, axis, step, crest.ridge)
        and is_measured_at(crest, scene, ray, axis, step)
    }
  }
}

// Whether the crest's distance and elevation are those of the ground at `step`.
spec fn is_measured_at(crest: Crest, scene: Scene, ray: Ray, axis: Axis, step: Int) -> Bool {
  rise = ground(scene, ray, axis, step) else return false
  if not i128.min_value() <= rise <= i128.max_value() { return false }
  above_eye = F64(rise) / F64(steps(ray, axis)) / F64(unit(scene))
  is_distance(crest.distance, scene.grid.spacing, ray, step, steps(ray, axis))
    and identical(crest.elevation_degrees, above_eye.atan2(crest.distance).to_degrees())
}

// Pythagoras' theorem, to twelve digits.
spec fn is_distance(distance: F64, spacing: Spacing, ray: Ray, step: Int, count: Int) -> Bool {
  east = F64(ray.east * spacing.east_west)
  south = F64(ray.south * spacing.north_south)
  length = distance * F64(count) / F64(step)
  distance > 0.0 and (length * length / (east * east + south * south)).is_near(1.0, 1e-12)
}

pub fn look_toward(scene: Scene, bearing_degrees: F64) -> Horizon {
  require bearing_degrees.is_finite()

  claim is_horizon(result, scene, bearing_degrees)

  look_along(scene, ray_toward(bearing_degrees, scene.grid.spacing))
}

fn look_along(scene: Scene, ray: Ray) -> Horizon {
  claim is_horizon_along(result, scene, ray)

  profile = ray.profile(scene)
  steepest = profile.steepest else return :unknown
  crest = crest_at(scene, ray, steepest)

  // The search is long without this step.
  prove is_ridge(scene, ray, steepest.axis, steepest.step, crest.ridge)
  if profile.crosses_gap { :at_least(crest) } else { :known(crest) }
}

fn crest_at(scene: Scene, ray: Ray, crossing: Crossing) -> Crest {
  proved require crossing.is_under(scene, ray)

  claim is_named(scene, ray, crossing.axis, crossing.step, result.ridge)
  claim is_measured_at(result, scene, ray, crossing.axis, crossing.step)

  span = ray.span(crossing.axis)
  distance = distance_along(ray, scene.grid.spacing, crossing.step, span)
  above_eye = F64(crossing.rise) / F64(span) / F64(scene.levels_per_unit)
  elevation_degrees = above_eye.atan2(distance).to_degrees()
  Crest { ridge: ray.ridge(scene, crossing), distance, elevation_degrees }
}

fn distance_along(ray: Ray, spacing: Spacing, step: AxisStep, span: AxisStep) -> F64 {
  proved require 1 <= step < span, ray.length() >= 1, spacing.is_valid()

  claim is_distance(result, spacing, ray, step, span)

  // These squares are far from overflowing, and the prover can't follow `hypot`.
  east = F64(ray.east * spacing.east_west)
  south = F64(ray.south * spacing.north_south)
  prove 0.9 <= east * east + south * south <= 1e31
  (east * east + south * south).sqrt() * F64(step) / F64(span)
}
