// How much room a link has and needs. Like src/geometry.stet, this is only for the claims, and uses
// exact arithmetic and none of the code that they judge.

part proofs/fresnel

import ./geometry { steps, unit }
import ./radio { Radio }
import ./ray { Axis, Ray }
import ./scene { Scene }

pub spec fn square(number: Int) -> Int { number * number }

pub spec fn fourth(number: Int) -> Int { square(square(number)) }

pub spec fn length_squared(scene: Scene, ray: Ray) -> Int {
  square(ray.east * scene.grid.spacing.east_west)
    + square(ray.south * scene.grid.spacing.north_south)
}

// Whether `room / (unit × count)` is at least `percentage / 100 × √(wavelength × D × t × (1 − t))`,
// where t is `step / count`. Both sides are cleared of fractions and raised to the fourth power.
pub spec fn is_enough(
  room: Int,
  scene: Scene,
  ray: Ray,
  radio: Radio,
  axis: Axis,
  step: Int,
) -> Bool {
  room >= 0 and fourth(room * 100 * 1000) >= zone_power(scene, ray, radio, axis, step)
}

pub spec fn zone_power(scene: Scene, ray: Ray, radio: Radio, axis: Axis, step: Int) -> Int {
  spread = radio.wavelength_millionths * (step * (steps(ray, axis) - step))
  square(square(unit(scene) * radio.zone_percentage) * spread) * length_squared(scene, ray)
}

// The least room that's enough, as `least_room_is_enough` shows.
pub spec fn least_room(scene: Scene, ray: Ray, radio: Radio, axis: Axis, step: Int) -> Int {
  opaque

  claim result >= 0

  (least_root(zone_power(scene, ray, radio, axis, step)) + 99_999) / 100_000
}

pub spec fn least_root(power: Int) -> Int {
  opaque

  decreases power
  claim result >= 0 and fourth(result) >= power
  claim result == 0 or fourth(result - 1) < power

  if power <= 0 { return 0 }
  root = least_root(power - 1)
  if fourth(root) >= power { return root }
  proof fourth_grows(root, root + 1)
  root + 1
}
