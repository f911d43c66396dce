// Lemmas about a link's room at other heights, and how it bears on a sight line.

part of proved

// The room that two heights leave doesn't depend on the heights that were asked about.
proof fn room_is_kept(
  scene: Scene,
  moved: Scene,
  ray: Ray,
  radio: Radio,
  other: Radio,
  eye: Int,
  mast: Int,
) {
  require identical(scene.grid, moved.grid), has_same_zone(radio, other)
  require moved.observer == Observer { ..scene.observer, eye_height: moved.observer.eye_height }

  claim has_room(scene, ray, radio, eye, mast, 0) == has_room(moved, ray, other, eye, mast, 0)

  prove every axis: Axis {
    every step in 1..steps(ray, axis) {
      has_room_at(scene, ray, radio, axis, step, eye, mast, 0)
        == has_room_at(moved, ray, other, axis, step, eye, mast, 0)
    }
  } by {
    everything_sinks_alike(scene, moved, ray, axis, step)
    prove room_at(scene, ray, axis, step, eye, mast) == room_at(moved, ray, axis, step, eye, mast)
  }
}

proof fn room_is_never_blocked(scene: Scene, ray: Ray, radio: Radio, mast: Int) {
  require level_at(scene, ray.east, ray.south) is not none

  claim if has_room(scene, ray, radio, scene.observer.eye_height, mast, 0) {
    not is_blocked(scene, ray, mast)
  }

  prove every axis: Axis {
    every step in 1..steps(ray, axis) {
      not (blocks(scene, ray, axis, step, mast)
        and has_room_at(scene, ray, radio, axis, step, scene.observer.eye_height, mast, 0))
    }
  }
}

proof fn light_needs_no_room(scene: Scene, ray: Ray, radio: Radio, mast: Int) {
  require level_at(scene, ray.east, ray.south) is not none, radio.wavelength_millionths == 0

  claim has_room(scene, ray, radio, scene.observer.eye_height, mast, 0)
    == not is_blocked(scene, ray, mast)

  prove every axis: Axis {
    every step in 1..steps(ray, axis) {
      blocks(scene, ray, axis, step, mast)
        != has_room_at(scene, ray, radio, axis, step, scene.observer.eye_height, mast, 0)
    }
  } by {
    prove zone_power(scene, ray, radio, axis, step) == 0
    if room_at(scene, ray, axis, step, scene.observer.eye_height, mast) is some(room) {
      fourth_grows(0, room * 100 * 1000)
    }
  }
}
