// How much room a link has and needs. Like src/geometry.stet, this is only for the claims, and uses
// exact arithmetic and none of the code that they judge.

part proofs/fresnel, proofs/reverse

import ./geometry {
  crosses_at, ends_are_in_strip, ground, is_better_name, is_end, level_at, level_beside,
  level_toward, offset_of, place_in_line, side_crossed, steps, unit,
}
import ./grid { Cell }
import ./radio { Radio }
import ./ray { Axis, Ray }
import ./scene { Scene }

pub spec fn square(number: Int) -> Int {
  opaque

  number * number
}

pub spec fn fourth(number: Int) -> Int { square(square(number)) }

pub spec fn length_squared(scene: Scene, ray: Ray) -> Int {
  square(ray.east * scene.grid.spacing.east_west)
    + square(ray.south * scene.grid.spacing.north_south)
}

// Whether `room / (unit × count)` is at least `percentage / 100 × √(wavelength × D × t × (1 − t))`,
// where t is `step / count`. Both sides are cleared of fractions and raised to the fourth power.
pub spec fn is_enough(
  room: Int,
  scene: Scene,
  ray: Ray,
  radio: Radio,
  axis: Axis,
  step: Int,
) -> Bool {
  room >= 0 and fourth(room * 100 * 1000) >= zone_power(scene, ray, radio, axis, step)
}

pub spec fn zone_power(scene: Scene, ray: Ray, radio: Radio, axis: Axis, step: Int) -> Int {
  spread = radio.wavelength_millionths * (step * (steps(ray, axis) - step))
  square(square(unit(scene) * radio.zone_percentage) * spread) * length_squared(scene, ray)
}

// The least room that's enough, as `least_room_is_enough` shows.
pub spec fn least_room(scene: Scene, ray: Ray, radio: Radio, axis: Axis, step: Int) -> Int {
  opaque

  claim result >= 0

  (least_root(zone_power(scene, ray, radio, axis, step)) + 99_999) / 100_000
}

pub spec fn least_root(power: Int) -> Int {
  opaque

  decreases power
  claim result >= 0 and fourth(result) >= power
  claim result == 0 or fourth(result - 1) < power

  if power <= 0 { return 0 }
  root = least_root(power - 1)
  if fourth(root) >= power { return root }
  proof fourth_grows(root, root + 1)
  root + 1
}

// The room under the line between an eye and a mast of these heights, in levels times the ray's
// number of steps. It's none where the ground is missing.
pub spec fn room_at(scene: Scene, ray: Ray, axis: Axis, step: Int, eye: Int, mast: Int) -> Int? {
  start = (eye - scene.observer.eye_height) * unit(scene)
  end = mast * unit(scene) + try level_at(scene, ray.east, ray.south)
  start * (steps(ray, axis) - step) + end * step - try ground(scene, ray, axis, step)
}

// Whether these heights leave enough room over all known ground, with `spare` units left over.
pub spec fn has_room(
  scene: Scene,
  ray: Ray,
  radio: Radio,
  eye: Int,
  mast: Int,
  spare: Int,
) -> Bool {
  every axis: Axis {
    every step in 1..steps(ray, axis) {
      has_room_at(scene, ray, radio, axis, step, eye, mast, spare)
    }
  }
}

pub spec fn has_room_at(
  scene: Scene,
  ray: Ray,
  radio: Radio,
  axis: Axis,
  step: Int,
  eye: Int,
  mast: Int,
  spare: Int,
) -> Bool {
  opaque

  room = room_at(scene, ray, axis, step, eye, mast) else return true
  is_enough(room - spare * unit(scene) * steps(ray, axis), scene, ray, radio, axis, step)
}

// The room at a crossing less the room that's needed, with the heights as they were given.
pub spec fn surplus_at(scene: Scene, ray: Ray, radio: Radio, axis: Axis, step: Int) -> Int? {
  room = try room_at(scene, ray, axis, step, scene.observer.eye_height, radio.mast_height)
  room - least_room(scene, ray, radio, axis, step)
}

// The same, rounded down to a whole unit.
pub spec fn margin_at(scene: Scene, ray: Ray, radio: Radio, axis: Axis, step: Int) -> Int? {
  opaque

  if steps(ray, axis) < 1 { return none }
  (try surplus_at(scene, ray, radio, axis, step)).floor_div(unit(scene) * steps(ray, axis))
}

// Whether `place` names the tightest crossing, and that has this margin.
pub spec fn is_tightest(scene: Scene, ray: Ray, radio: Radio, margin: Int, place: Cell) -> Bool {
  any axis: Axis {
    any step in 1..steps(ray, axis) {
      margin_at(scene, ray, radio, axis, step) == margin
        and is_end(scene, ray, axis, step, place)
        and every other: Axis {
          every at in 1..steps(ray, other) {
            if margin_at(scene, ray, radio, other, at) == margin {
              wins_tie(scene, ray, axis, step, place, other, at)
            }
          }
        }
    }
  }
}

// Whether the crossing at `step` is nearer the middle than the one at `at`, or else farther from
// the viewpoint. If they're at one place, no end of the other's join is a better name than `place`.
pub spec fn wins_tie(
  scene: Scene,
  ray: Ray,
  axis: Axis,
  step: Int,
  place: Cell,
  other: Axis,
  at: Int,
) -> Bool {
  opaque

  (count, other_count) = (steps(ray, axis), steps(ray, other))
  from_middle = (2 * step - count).abs() * other_count
  other_from_middle = (2 * at - other_count).abs() * count
  if from_middle != other_from_middle { return from_middle < other_from_middle }
  if step * other_count != at * count { return step * other_count > at * count }
  every rival: Cell {
    if is_end(scene, ray, other, at, rival) {
      not is_better_name(scene, ray, axis, step, rival, place)
    }
  }
}
