part of fresnel

// Whether `back` looks at the same land from the end of the ray.
pub spec fn looks_back(back: Scene, scene: Scene, ray: Ray) -> Bool {
  identical(back.grid, scene.grid)
    and back.observer.planet_radius == scene.observer.planet_radius
    and back.observer.viewpoint == scene.cell_at(ray.east, ray.south)
}

pub spec fn reversed(ray: Ray) -> Ray { Ray { east: -ray.east, south: -ray.south } }

// Curvature is measured from the viewpoint, so from the other end the land is tilted, by a level
// that grows evenly along the way.
spec fn tilt(scene: Scene, ray: Ray, ahead: Int, aside: Int) -> Int {
  opaque

  if scene.observer.planet_radius is none { return 0 }
  (east, south) = offset_of(ray, ahead, aside)
  2 * ray.east * square(scene.grid.spacing.east_west) * east
    + 2 * ray.south * square(scene.grid.spacing.north_south) * south
}

// The level of the first eye, as the other end sees it.
spec fn first_eye(back: Scene, scene: Scene, ray: Ray) -> Int {
  opaque

  (level_at(back, -ray.east, -ray.south) else 0) + scene.observer.eye_height * unit(scene)
}

proof fn level_from_other_end(back: Scene, scene: Scene, ray: Ray, ahead: Int, aside: Int) {
  require looks_back(back, scene, ray)
  require 0 <= ahead <= steps(ray, :ahead), 0 <= aside <= steps(ray, :aside)

  spec seen =
    level_toward(back, reversed(ray), steps(ray, :ahead) - ahead, steps(ray, :aside) - aside)

  claim if level_toward(scene, ray, ahead, aside) is some(level) {
    seen == level + first_eye(back, scene, ray) + tilt(scene, ray, ahead, aside)
  } else {
    seen is none
  }

  (east, south) = offset_of(ray, ahead, aside)
  offset_from_other_end(back, scene, ray, east, south)
}

proof fn offset_from_other_end(back: Scene, scene: Scene, ray: Ray, east: Int, south: Int) {
  require looks_back(back, scene, ray)

  spec seen = level_at(back, east - ray.east, south - ray.south)
  spec lean = 2 * ray.east * square(scene.grid.spacing.east_west) * east
    + 2 * ray.south * square(scene.grid.spacing.north_south) * south

  claim if level_at(scene, east, south) is some(level) {
    seen
      == level
        + first_eye(back, scene, ray)
        + if scene.observer.planet_radius is none { 0 } else { lean }
  } else {
    seen is none
  }
}

proof fn tilt_is_even(
  scene: Scene,
  ray: Ray,
  a: (Int, Int),
  b: (Int, Int),
  count: Int,
  weight: Int,
  step: Int,
) {
  require a.0 * count + (b.0 - a.0) * weight == step * steps(ray, :ahead)
  require a.1 * count + (b.1 - a.1) * weight == step * steps(ray, :aside)

  claim tilt(scene, ray, a.0, a.1) * (count - weight) + tilt(scene, ray, b.0, b.1) * weight
      == tilt(scene, ray, steps(ray, :ahead), steps(ray, :aside)) * step by {
    // In any one frame, the tilt is linear in how far ahead and aside a cell is.
    cases ray.south.abs() > ray.east.abs()
    cases ray.east < 0
    cases ray.south < 0
  }
}

proof fn lies_between(
  scene: Scene,
  ray: Ray,
  axis: Axis,
  step: Int,
  side: Int,
  start: Int,
  end: Int,
  weight: Int,
  rest: Int,
) {
  require 1 <= step < steps(ray, axis), weight > 0, rest > 0, weight + rest == steps(ray, axis)
  require side_crossed(ray, axis, step) == side * steps(ray, axis) + weight
  require level_beside(scene, ray, axis, step, side) == start
  require level_beside(scene, ray, axis, step, side + 1) == end

  claim ground(scene, ray, axis, step) == start * rest + end * weight
}

// The reversed ray crosses the same join, from its other end.
proof fn ground_from_other_end(back: Scene, scene: Scene, ray: Ray, axis: Axis, step: Int) {
  require looks_back(back, scene, ray), 1 <= step < steps(ray, axis)

  spec count = steps(ray, axis)
  spec seen = ground(back, reversed(ray), axis, count - step)
  spec whole_tilt = tilt(scene, ray, steps(ray, :ahead), steps(ray, :aside))

  claim if ground(scene, ray, axis, step) is some(rise) {
    seen == rise + first_eye(back, scene, ray) * count + whole_tilt * step
  } else {
    seen is none
  }

  (side, weight) = (side_crossed(ray, axis, step) / count, side_crossed(ray, axis, step) % count)
  (before, after) = (place_in_line(axis, step, side), place_in_line(axis, step, side + 1))
  last_side = steps(ray, if axis is :aside { :ahead } else { :aside })
  ends_are_in_strip(ray, axis, step, step * steps(ray, :ahead) / count)
  tilt_is_even(scene, ray, before, after, count, weight, step)
  crosses_at(scene, ray, axis, step, side, weight)
  level_from_other_end(back, scene, ray, before.0, before.1)
  prove level_beside(back, reversed(ray), axis, count - step, last_side - side) == level_toward(
    back,
    reversed(ray),
    steps(ray, :ahead) - before.0,
    steps(ray, :aside) - before.1,
  )
  if weight == 0 {
    crosses_at(back, reversed(ray), axis, count - step, last_side - side, 0)
    if level_beside(scene, ray, axis, step, side) is some(level) {
      lean = tilt(scene, ray, before.0, before.1)
      prove seen == (level + first_eye(back, scene, ray) + lean) * count
    }
  } else {
    level_from_other_end(back, scene, ray, after.0, after.1)
    crosses_at(back, reversed(ray), axis, count - step, last_side - side - 1, count - weight)
    if level_beside(scene, ray, axis, step, side) is some(start)
        and level_beside(scene, ray, axis, step, side + 1) is some(end) {
      far_start = start + first_eye(back, scene, ray) + tilt(scene, ray, before.0, before.1)
      far_end = end + first_eye(back, scene, ray) + tilt(scene, ray, after.0, after.1)
      lies_between(
        back,
        reversed(ray),
        axis,
        count - step,
        last_side - side - 1,
        far_end,
        far_start,
        count - weight,
        weight,
      )
    }
  }
}

pub proof fn room_from_other_end(
  back: Scene,
  scene: Scene,
  ray: Ray,
  axis: Axis,
  step: Int,
  eye: Int,
  mast: Int,
) {
  require looks_back(back, scene, ray), 1 <= step < steps(ray, axis)

  claim room_at(back, reversed(ray), axis, steps(ray, axis) - step, mast, eye)
    == room_at(scene, ray, axis, step, eye, mast)

  ground_from_other_end(back, scene, ray, axis, step)
  level_from_other_end(back, scene, ray, steps(ray, :ahead), steps(ray, :aside))
  count = steps(ray, axis)
  prove steps(reversed(ray), axis) == count and unit(back) == unit(scene)
  origin = first_eye(back, scene, ray)
  prove level_at(back, -ray.east, -ray.south) == origin - scene.observer.eye_height * unit(scene)
  lean = tilt(scene, ray, steps(ray, :ahead), steps(ray, :aside))
  target = -back.observer.eye_height * unit(scene) - origin - lean
  prove level_at(scene, ray.east, ray.south) == target
}
