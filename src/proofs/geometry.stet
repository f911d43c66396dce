part of geometry

// A crossing is `weight / count` of the way from one end of its join to the other.
pub proof fn lies_on_its_join(ray: Ray, axis: Axis, step: Int) {
  require 1 <= step < steps(ray, axis)

  spec count = steps(ray, axis)
  spec weight = side_crossed(ray, axis, step) % count
  spec before = place_in_line(axis, step, side_crossed(ray, axis, step) / count)
  spec after = place_in_line(axis, step, side_crossed(ray, axis, step) / count + 1)

  claim 0 <= weight < count
  claim before.0 * count + (after.0 - before.0) * weight == step * steps(ray, :ahead)
  claim before.1 * count + (after.1 - before.1) * weight == step * steps(ray, :aside)
}

// Both ends of a join are on the edges of the crossing's strip, and less than a cell aside from
// where the ray passes through it.
pub proof fn ends_are_in_strip(ray: Ray, axis: Axis, step: Int, strip: Int) {
  require 1 <= step < steps(ray, axis), is_in_strip(ray, axis, step, strip)

  spec count = steps(ray, axis)
  spec weight = side_crossed(ray, axis, step) % count
  spec before = place_in_line(axis, step, side_crossed(ray, axis, step) / count)
  spec after = place_in_line(axis, step, side_crossed(ray, axis, step) / count + 1)

  claim 0 <= strip < steps(ray, :ahead)
  claim is_by_strip(ray, strip, before.0, before.1)
  claim if weight > 0 { is_by_strip(ray, strip, after.0, after.1) }

  near_cell_is_by_strip(ray, step, count, strip, before.0, before.1)
  if weight > 0 {
    near_cell_is_by_strip(ray, step, count, strip, after.0, after.1)
  }
}

pub spec fn is_by_strip(ray: Ray, strip: Int, ahead: Int, aside: Int) -> Bool {
  (length, drift) = (steps(ray, :ahead), steps(ray, :aside))
  strip <= ahead <= strip + 1
    and strip * drift < (aside + 1) * length
    and (aside - 1) * length < (strip + 1) * drift
    and 0 <= aside <= drift
}

proof fn near_cell_is_by_strip(
  ray: Ray,
  step: Int,
  count: Int,
  strip: Int,
  ahead: Int,
  aside: Int,
) {
  spec length = steps(ray, :ahead)
  spec drift = steps(ray, :aside)

  require 1 <= step < count, strip * count <= step * length < (strip + 1) * count, length >= 1
  require (ahead * count - step * length).abs() < count,
    (aside * count - step * drift).abs() < count

  claim is_by_strip(ray, strip, ahead, aside)
}

pub proof fn is_in_a_strip(ray: Ray, axis: Axis, step: Int) {
  require 1 <= step < steps(ray, axis)

  spec strip = step * steps(ray, :ahead) / steps(ray, axis)

  claim is_in_strip(ray, axis, step, strip) and 0 <= strip < steps(ray, :ahead)
}

// At a cell's center, every axis has that cell alone.
pub proof fn center_is_alone(
  scene: Scene,
  ray: Ray,
  axis: Axis,
  step: Int,
  ahead: Int,
  aside: Int,
) {
  spec count = steps(ray, axis)

  require 1 <= step < count
  require step * steps(ray, :ahead) == ahead * count, step * steps(ray, :aside) == aside * count

  claim side_crossed(ray, axis, step) % count == 0
  claim place_in_line(axis, step, side_crossed(ray, axis, step) / count) == (ahead, aside)
  claim if level_toward(scene, ray, ahead, aside) is some(level) {
    ground(scene, ray, axis, step) == level * count
  } else {
    ground(scene, ray, axis, step) is none
  }
}

// Whether the ground at `step` is `weight / count` of the way from one level to another.
pub spec fn is_between(
  scene: Scene,
  ray: Ray,
  axis: Axis,
  step: Int,
  before: Int?,
  after: Int?,
  weight: Int,
) -> Bool {
  count = steps(ray, axis)
  1 <= step < count
    and 0 <= weight < count
    and if before is some(start) and after is some(end) {
      ground(scene, ray, axis, step) == start * (count - weight) + end * weight
    } else {
      ground(scene, ray, axis, step) is none
    }
}

pub proof fn crosses_at(scene: Scene, ray: Ray, axis: Axis, step: Int, side: Int, weight: Int) {
  require 1 <= step < steps(ray, axis), 0 <= weight < steps(ray, axis)
  require side_crossed(ray, axis, step) == side * steps(ray, axis) + weight

  spec before = level_beside(scene, ray, axis, step, side)
  spec after = if weight == 0 { before } else { level_beside(scene, ray, axis, step, side + 1) }

  claim is_between(scene, ray, axis, step, before, after, weight)
}

// A ray that ends in the grid never leaves it.
pub proof fn stays_over_grid(scene: Scene, ray: Ray, axis: Axis, step: Int) {
  require scene.grid.has(scene.cell_at(ray.east, ray.south)), 0 <= step <= steps(ray, axis)

  claim is_over_grid(scene, ray, axis, step)
}

// The ground is no higher or lower than a cell can be, which keeps the heights that are worked out
// from it within an Int.
pub proof fn ground_is_within_levels(scene: Scene, ray: Ray, axis: Axis, step: Int, rise: Int) {
  spec count = steps(ray, axis)

  require 1 <= step < count, ground(scene, ray, axis, step) == rise

  claim -(1 << 43) * (unit(scene) * count) <= rise <= (1 << 32) * (unit(scene) * count)

  (side, weight) = (side_crossed(ray, axis, step) / count, side_crossed(ray, axis, step) % count)
  (low, high) = (-(1 << 43) * unit(scene), (1 << 32) * unit(scene))
  for_end = if weight == 0 { side } else { side + 1 }
  if level_beside(scene, ray, axis, step, side) is some(start)
      and level_beside(scene, ray, axis, step, for_end) is some(end) {
    (a, b) = (place_in_line(axis, step, side), place_in_line(axis, step, for_end))
    level_is_bounded(scene, offset_of(ray, a.0, a.1).0, offset_of(ray, a.0, a.1).1, start)
    level_is_bounded(scene, offset_of(ray, b.0, b.1).0, offset_of(ray, b.0, b.1).1, end)
    mul_monotonic(start, high, count - weight)
    mul_monotonic(low, end, weight)
    mul_monotonic(end, high, weight)
  }
}

proof fn level_is_bounded(scene: Scene, east: Int, south: Int, level: Int) {
  require level_at(scene, east, south) == level

  claim -(1 << 43) * unit(scene) <= level <= (1 << 32) * unit(scene)

  prove scene.level(scene.cell_at(east, south)) == level
}

// Twice how far ahead and aside two lines of different axes meet.
pub spec fn twice_meeting(axis: Axis, step: Int, other: Axis, at: Int) -> (Int, Int) {
  (first, a, second, b) = if Int(axis) < Int(other) {
    (axis, step, other, at)
  } else {
    (other, at, axis, step)
  }

  match (first, second) {
    (:ahead, :aside) => (2 * a, 2 * b)
    (:ahead, :sum) => (2 * a, 2 * (b - a))
    (:ahead, _) => (2 * a, 2 * (a - b))
    (:aside, :sum) => (2 * (b - a), 2 * a)
    (:aside, _) => (2 * (a + b), 2 * a)
    else => (a + b, a - b)
  }
}

pub proof fn lines_meet(ray: Ray, axis: Axis, step: Int, other: Axis, at: Int) {
  require axis != other, step * steps(ray, other) == at * steps(ray, axis)

  spec place = twice_meeting(axis, step, other, at)

  claim 2 * step * steps(ray, :ahead) == place.0 * steps(ray, axis)
      and 2 * step * steps(ray, :aside) == place.1 * steps(ray, axis) by {
    cases axis
    cases other
  }
}
