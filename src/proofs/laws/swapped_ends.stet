// Lemmas that compare a link with the same one from its other end.

part of proved

spec fn has_same_zone(a: Radio, b: Radio) -> Bool {
  a.wavelength_millionths == b.wavelength_millionths and a.zone_percentage == b.zone_percentage
}

proof fn crossing_from_other_end(
  back: Scene,
  scene: Scene,
  ray: Ray,
  radio: Radio,
  swapped: Radio,
  axis: Axis,
  step: Int,
  eye: Int,
  mast: Int,
  spare: Int,
) {
  spec back_step = steps(ray, axis) - step

  require looks_back(back, scene, ray), has_same_zone(radio, swapped), 1 <= step < steps(ray, axis)

  claim has_room_at(back, reversed(ray), swapped, axis, back_step, mast, eye, spare)
    == has_room_at(scene, ray, radio, axis, step, eye, mast, spare)

  room_from_other_end(back, scene, ray, axis, step, eye, mast)
  prove steps(reversed(ray), axis) == steps(ray, axis) and unit(back) == unit(scene)
  prove length_squared(back, reversed(ray)) == length_squared(scene, ray)
  prove zone_power(back, reversed(ray), swapped, axis, back_step)
    == zone_power(scene, ray, radio, axis, step)
}

proof fn room_holds_from_other_end(
  back: Scene,
  scene: Scene,
  ray: Ray,
  radio: Radio,
  swapped: Radio,
  eye: Int,
  mast: Int,
  spare: Int,
) {
  require looks_back(back, scene, ray), has_same_zone(radio, swapped)

  claim if has_room(back, reversed(ray), swapped, mast, eye, spare) {
    has_room(scene, ray, radio, eye, mast, spare)
  }

  if has_room(back, reversed(ray), swapped, mast, eye, spare) {
    prove every axis: Axis {
      every step in 1..steps(ray, axis) {
        has_room_at(scene, ray, radio, axis, step, eye, mast, spare)
      }
    } by {
      crossing_from_other_end(back, scene, ray, radio, swapped, axis, step, eye, mast, spare)
    }
  }
}

proof fn same_room_from_other_end(
  back: Scene,
  scene: Scene,
  ray: Ray,
  radio: Radio,
  swapped: Radio,
  eye: Int,
  mast: Int,
  spare: Int,
) {
  require looks_back(back, scene, ray), has_same_zone(radio, swapped)

  claim has_room(back, reversed(ray), swapped, mast, eye, spare)
    == has_room(scene, ray, radio, eye, mast, spare)

  room_holds_from_other_end(back, scene, ray, radio, swapped, eye, mast, spare)
  room_holds_from_other_end(scene, back, reversed(ray), swapped, radio, mast, eye, spare)
}

// Whatever the line meets one way, it meets on the way back.
proof fn ground_is_met_from_other_end(back: Scene, scene: Scene, ray: Ray) {
  spec (eye, mast) = (scene.observer.eye_height, back.observer.eye_height)

  require looks_back(back, scene, ray)

  claim if is_blocked(scene, ray, mast) { is_blocked(back, reversed(ray), eye) }
  claim if meets_gap(scene, ray) { meets_gap(back, reversed(ray)) }
  claim if meets_ground(scene, ray) { meets_ground(back, reversed(ray)) }

  prove every axis: Axis {
    every step in 1..steps(ray, axis) {
      (not blocks(scene, ray, axis, step, mast) or is_blocked(back, reversed(ray), eye))
        and if ground(scene, ray, axis, step) is none {
          meets_gap(back, reversed(ray))
        } else {
          meets_ground(back, reversed(ray))
        }
    }
  } by {
    back_step = steps(ray, axis) - step
    room_from_other_end(back, scene, ray, axis, step, eye, mast)
    room_shows_ground(back, reversed(ray), axis, back_step, eye)
    stays_over_grid(back, reversed(ray), axis, back_step)
  }
}

proof fn room_shows_ground(scene: Scene, ray: Ray, axis: Axis, step: Int, mast: Int) {
  spec found = room_at(scene, ray, axis, step, scene.observer.eye_height, mast)

  require level_at(scene, ray.east, ray.south) is not none

  claim (found is none) == (ground(scene, ray, axis, step) is none)
  claim blocks(scene, ray, axis, step, mast) == (found is some(room) and room < 0)
}

spec fn is_swapped(back: Scene, scene: Scene, ray: Ray, radio: Radio, swapped: Radio) -> Bool {
  looks_back(back, scene, ray)
    and has_same_zone(radio, swapped)
    and back.observer.eye_height == radio.mast_height
    and swapped.mast_height == scene.observer.eye_height
}

proof fn verdict_from_other_end(back: Scene, scene: Scene, ray: Ray, radio: Radio, swapped: Radio) {
  require is_swapped(back, scene, ray, radio, swapped)

  claim verdict_along(back, reversed(ray), swapped) == verdict_along(scene, ray, radio)
  claim meets_gap(back, reversed(ray)) == meets_gap(scene, ray)
  claim meets_ground(back, reversed(ray)) == meets_ground(scene, ray)

  ground_is_met_from_other_end(back, scene, ray)
  ground_is_met_from_other_end(scene, back, reversed(ray))
  same_room_from_other_end(
    back,
    scene,
    ray,
    radio,
    swapped,
    swapped.mast_height,
    radio.mast_height,
    0,
  )
}

proof fn clearance_from_other_end(
  back: Scene,
  scene: Scene,
  ray: Ray,
  radio: Radio,
  swapped: Radio,
  there: Clearance,
  home: Clearance,
) {
  require is_swapped(back, scene, ray, radio, swapped)
  require is_clearance(there, scene, ray, radio), is_clearance(home, back, reversed(ray), swapped)

  claim is_swapped_clearance(there, home)

  verdict_from_other_end(back, scene, ray, radio, swapped)
  (eye, mast) = (swapped.mast_height, radio.mast_height)
  prove there.least_mast_height == home.least_eye_height by {
    same_room_from_other_end(
      back,
      scene,
      ray,
      radio,
      swapped,
      eye,
      min(there.least_mast_height, home.least_eye_height),
      0,
    )
  }

  prove there.least_eye_height == home.least_mast_height by {
    same_room_from_other_end(
      back,
      scene,
      ray,
      radio,
      swapped,
      min(there.least_eye_height, home.least_mast_height),
      mast,
      0,
    )
  }

  if there.tightest is some(a) and home.tightest is some(b) {
    same_room_from_other_end(back, scene, ray, radio, swapped, eye, mast, max(a.margin, b.margin))
  }
}
