part of ray

spec fn is_in_range(place: (Int, Int)) -> Bool {
  0 <= place.0 <= max_side and 0 <= place.1 <= max_side
}

proof fn ends_are_in_range(ray: Ray, axis: Axis, step: Int) {
  require 1 <= step < steps(ray, axis)

  spec aside = side_crossed(ray, axis, step)
  spec count = steps(ray, axis)

  claim is_in_range(place_in_line(axis, step, aside / count))
  claim if aside % count > 0 { is_in_range(place_in_line(axis, step, aside / count + 1)) }

  ends_are_in_strip(ray, axis, step, step * ray.length() / count)
}

// The ends of a join can always be told apart, and the one with more weight is closer.
proof fn ends_are_its_straddle(scene: Scene, ray: Ray, axis: Axis, step: AxisStep) {
  require 1 <= step < steps(ray, axis), ground(scene, ray, axis, step) is not none

  spec cells = ray.straddle(scene, axis, step)
  spec stride = if axis is :ahead | :aside { 1 } else { 2 }

  claim scene.grid.height(cells.before) is not none and scene.grid.height(cells.after) is not none
  claim every cell: Cell {
    is_end(scene, ray, axis, step, cell) == (cell == cells.before or cell == cells.after)
  }

  claim miss(scene, ray, axis, step, cells.before) == stride * cells.weight
  claim if cells.weight > 0 {
    miss(scene, ray, axis, step, cells.after) == stride * (steps(ray, axis) - cells.weight)
  }

  claim if cells.weight > 0 {
    cells.before.row != cells.after.row
      or cells_away(scene, cells.before) != cells_away(scene, cells.after)
  }

  ends_are_in_range(ray, axis, step)
  lies_on_its_join(ray, axis, step)
  side = side_crossed(ray, axis, step) / steps(ray, axis)
  before = place_in_line(axis, step, side)
  miss_in_frame(scene, ray, axis, step, before.0, before.1, cells.before)
  if cells.weight > 0 {
    after = place_in_line(axis, step, side + 1)
    miss_in_frame(scene, ray, axis, step, after.0, after.1, cells.after)
  }
}

pub proof fn miss_in_frame(
  scene: Scene,
  ray: Ray,
  axis: Axis,
  step: Int,
  ahead: Int,
  aside: Int,
  cell: Cell,
) {
  spec viewpoint = scene.observer.viewpoint
  spec count = steps(ray, axis)

  require offset_of(ray, ahead, aside) == (cell.column - viewpoint.column, cell.row - viewpoint.row)

  claim miss(scene, ray, axis, step, cell)
      == (ahead * count - step * ray.length()).abs()
        + (aside * count - step * ray.drift()).abs() by {
    cases ray.frame().is_turned
  }
}

// Where a ray enters a strip, it's `entry / length` of a cell beyond `side`.
spec fn enters(ray: Ray, strip: Int, side: Int, entry: Int) -> Bool {
  0 <= strip < ray.length()
    and 0 <= entry < ray.length()
    and side >= 0
    and strip * ray.drift() == side * ray.length() + entry
}

proof fn strip_has_these_joins(scene: Scene, ray: Ray, strip: Int, side: Int, entry: Int) {
  require enters(ray, strip, side, entry)

  spec overshoot = entry + ray.drift() - ray.length()
  spec near = level_toward(scene, ray, strip, side)
  spec near_out = level_toward(scene, ray, strip, side + 1)
  spec far = level_toward(scene, ray, strip + 1, side)
  spec far_out = level_toward(scene, ray, strip + 1, side + 1)
  spec beyond = level_toward(scene, ray, strip, side + 2)

  claim if strip > 0 {
    is_between(scene, ray, :ahead, strip, near, if entry == 0 { near } else { near_out }, entry)
  } by {
    crosses_at(scene, ray, :ahead, strip, side, entry)
  }

  claim if ray.drift() > 0 {
    side < ray.drift()
      and is_between(scene, ray, :sum, strip + side + 1, far, near_out, entry + ray.drift())
  } by {
    prove side < ray.drift()
    crosses_at(scene, ray, :sum, strip + side + 1, side, entry + ray.drift())
  }

  claim if overshoot > 0 {
    side + 1 < ray.drift()
      and is_between(scene, ray, :sum, strip + side + 2, far_out, beyond, overshoot)
      and is_between(scene, ray, :aside, side + 1, near_out, far_out, ray.length() - entry)
  } by {
    crosses_at(scene, ray, :sum, strip + side + 2, side + 1, overshoot)
    crosses_at(scene, ray, :aside, side + 1, strip, ray.length() - entry)
  }

  claim if overshoot < 0 and entry > 0 {
    is_between(scene, ray, :difference, strip - side, near, far_out, entry)
  } by {
    crosses_at(scene, ray, :difference, strip - side, side, entry)
  }
}

// The steps of a strip's crossings, apart from those at the center of the cell where it's entered.
spec fn is_listed(ray: Ray, strip: Int, side: Int, entry: Int, axis: Axis, step: Int) -> Bool {
  overshoot = entry + ray.drift() - ray.length()
  match axis {
    :ahead => step == strip
    :aside => overshoot > 0 and step == side + 1
    :sum =>
      ray.drift() > 0 and (step == strip + side + 1 or (overshoot > 0 and step == strip + side + 2))
    :difference => overshoot < 0 and entry > 0 and step == strip - side
  }
}

proof fn is_listed_or_at_entry(ray: Ray, strip: Int, side: Int, entry: Int, axis: Axis, step: Int) {
  require enters(ray, strip, side, entry), is_in_strip(ray, axis, step, strip)

  claim is_listed(ray, strip, side, entry, axis, step)
    or (entry == 0 and step * ray.length() == strip * steps(ray, axis))

  // Each axis has only a few steps in the strip.
  (length, drift) = (ray.length(), ray.drift())
  prove match axis {
    :ahead => step == strip
    :aside => entry <= (step - side) * length < entry + drift
    :sum => entry <= (step - strip - side) * length < entry + drift + length
    :difference => -entry <= (step - strip + side) * length < length - drift - entry
  }
}

proof fn strip_has_no_others(
  profile: Profile,
  scene: Scene,
  ray: Ray,
  strip: Int,
  side: Int,
  entry: Int,
) {
  spec overshoot = entry + ray.drift() - ray.length()

  require enters(ray, strip, side, entry), profile.is_sound(scene, ray)
  require if strip > 0 { profile.covers(scene, ray, :ahead, strip) }
  require if ray.drift() > 0 { profile.covers(scene, ray, :sum, strip + side + 1) }
  require if overshoot > 0 {
    profile.covers(scene, ray, :sum, strip + side + 2)
      and profile.covers(scene, ray, :aside, side + 1)
  }

  require if overshoot < 0 and entry > 0 { profile.covers(scene, ray, :difference, strip - side) }

  claim profile.covers_strip(scene, ray, strip)

  prove every axis: Axis {
    every step in 1..steps(ray, axis) {
      if is_in_strip(ray, axis, step, strip) { profile.covers(scene, ray, axis, step) }
    }
  } by {
    if is_in_strip(ray, axis, step, strip) {
      is_listed_or_at_entry(ray, strip, side, entry, axis, step)
      if not is_listed(ray, strip, side, entry, axis, step) {
        center_is_covered_once(profile, scene, ray, strip, side, axis, step)
      }
    }
  }
}

proof fn center_is_covered_once(
  profile: Profile,
  scene: Scene,
  ray: Ray,
  strip: Int,
  side: Int,
  axis: Axis,
  step: Int,
) {
  require enters(ray, strip, side, 0), strip > 0, profile.covers(scene, ray, :ahead, strip)
  require 1 <= step < steps(ray, axis), step * ray.length() == strip * steps(ray, axis)

  claim profile.covers(scene, ray, axis, step)

  center_is_alone(scene, ray, axis, step, strip, side)
  center_is_alone(scene, ray, :ahead, strip, strip, side)
}

proof fn grid_in_frame(scene: Scene, ray: Ray, axis: Axis, step: Int) {
  require step >= 0

  spec extent = ray.frame().extent(scene)
  spec count = steps(ray, axis)

  claim is_over_grid(scene, ray, axis, step)
      == (step * ray.length() <= extent.ahead * count
        and step * ray.drift() <= extent.beside * count) by {
    cases ray.frame().is_turned
    cases ray.east < 0
    cases ray.south < 0
  }
}

// Once a ray has left the grid, it meets no ground and no gap.
proof fn nothing_is_beyond_the_edge(
  profile: Profile,
  scene: Scene,
  ray: Ray,
  edge: Int,
  strip: Int,
) {
  require 0 <= edge <= strip < ray.length(), not is_over_grid(scene, ray, :ahead, edge)

  claim profile.covers_strip(scene, ray, strip)

  prove every axis: Axis {
    every step in 1..steps(ray, axis) {
      if is_in_strip(ray, axis, step, strip) { profile.covers(scene, ray, axis, step) }
    }
  } by {
    if is_in_strip(ray, axis, step, strip) {
      stays_outside(scene, ray, edge, strip, axis, step)
      ground_is_over_grid(scene, ray, axis, step)
    }
  }
}

proof fn stays_outside(scene: Scene, ray: Ray, edge: Int, strip: Int, axis: Axis, step: Int) {
  require 0 <= edge <= strip < ray.length(), not is_over_grid(scene, ray, :ahead, edge)
  require 1 <= step < steps(ray, axis), is_in_strip(ray, axis, step, strip)

  claim not is_over_grid(scene, ray, axis, step)

  mul_monotonic(edge, strip, steps(ray, axis))
}

proof fn ground_is_over_grid(scene: Scene, ray: Ray, axis: Axis, step: Int) {
  require 1 <= step < steps(ray, axis)

  claim if ground(scene, ray, axis, step) is not none { is_over_grid(scene, ray, axis, step) }

  if ground(scene, ray, axis, step) is not none {
    grid_in_frame(scene, ray, axis, step)
    lies_on_its_join(ray, axis, step)
    Extent { ahead, beside } = ray.frame().extent(scene)
    count = steps(ray, axis)
    (side, weight) = (side_crossed(ray, axis, step) / count, side_crossed(ray, axis, step) % count)
    (before, after) = (place_in_line(axis, step, side), place_in_line(axis, step, side + 1))
    prove before.0 <= ahead and before.1 <= beside
    mul_monotonic(before.0, ahead, count - weight)
    mul_monotonic(before.1, beside, count - weight)
    if weight > 0 {
      prove after.0 <= ahead and after.1 <= beside
      mul_monotonic(after.0, ahead, weight)
    }
  }
}

pub proof fn strips_make_the_whole(profile: Profile, scene: Scene, ray: Ray) {
  require profile.is_sound(scene, ray)
  require every strip in 0..ray.length() { profile.covers_strip(scene, ray, strip) }

  claim profile.describes(scene, ray)

  prove every axis: Axis {
    every step in 1..steps(ray, axis) { profile.covers(scene, ray, axis, step) }
  } by {
    is_in_a_strip(ray, axis, step)
  }
}
