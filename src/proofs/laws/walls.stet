// Lemmas that show that every join between neighbors is ground under the lines that cross it.

part of proved

proof fn clear_line_clears_join(
  scene: Scene,
  ray: Ray,
  target: Cell,
  target_height: Int,
  left: Cell,
  right: Cell,
) {
  require scene.grid.has(target), target == scene.cell_at(ray.east, ray.south)
  require (left.column - right.column).abs() <= 1, (left.row - right.row).abs() <= 1

  claim if is_sight_along(:visible, scene, ray, target_height) {
    clears_join(scene, target, target_height, left, right)
  }

  (left_weight, right_weight) = (turn(scene, target, right), turn(scene, left, target))
  (step, count) = (turn(scene, left, right), left_weight + right_weight)
  if left_weight > 0 and right_weight >= 0 and 0 < step < count {
    (a, b) = (place_of(scene, ray, left), place_of(scene, ray, right))
    turn_in_frame(scene, ray, target, right)
    turn_in_frame(scene, ray, left, target)
    turn_in_frame(scene, ray, left, right)

    // So weighted, the two cells balance on the ray, which makes that place a crossing.
    crosses_balance(ray, a, b, handedness(ray))
    join_is_ground(scene, ray, a, b, left_weight, right_weight, step)
    prove level_toward(scene, ray, a.0, a.1) == level_of(scene, left)
    prove level_toward(scene, ray, b.0, b.1) == level_of(scene, right)
    axis = axis_joining(a, b)
    stays_over_grid(scene, ray, axis, step)
    if is_sight_along(:visible, scene, ray, target_height) {
      prove not blocks(scene, ray, axis, step, target_height)
    }
  }
}

// How far ahead and aside a cell is.
spec fn place_of(scene: Scene, ray: Ray, cell: Cell) -> (Int, Int) {
  Cell { column, row } = scene.observer.viewpoint
  x = if ray.east < 0 { column - cell.column } else { cell.column - column }
  y = if ray.south < 0 { row - cell.row } else { cell.row - row }
  if ray.south.abs() > ray.east.abs() { (y, x) } else { (x, y) }
}

spec fn axis_joining(a: (Int, Int), b: (Int, Int)) -> Axis {
  if a.0 == b.0 {
    :ahead
  } else if a.1 == b.1 {
    :aside
  } else if a.0 + a.1 == b.0 + b.1 {
    :sum
  } else {
    :difference
  }
}

// Whether the two places, so weighted, balance on the ray at `step`.
spec fn balances(
  ray: Ray,
  a: (Int, Int),
  b: (Int, Int),
  a_weight: Int,
  b_weight: Int,
  step: Int,
) -> Bool {
  (length, drift) = (steps(ray, :ahead), steps(ray, :aside))
  a.0 * a_weight + b.0 * b_weight == step * length
    and a.1 * a_weight + b.1 * b_weight == step * drift
    and (a_weight + b_weight).abs() == (length * (b.1 - a.1) - drift * (b.0 - a.0)).abs()
}

spec fn cross(a: (Int, Int), b: (Int, Int)) -> Int { a.0 * b.1 - a.1 * b.0 }

// Turning the grid or mirroring it changes the sign of a cross product.
spec fn handedness(ray: Ray) -> Int {
  if ((ray.south.abs() > ray.east.abs()) != (ray.east < 0)) != (ray.south < 0) { -1 } else { 1 }
}

proof fn turn_in_frame(scene: Scene, ray: Ray, a: Cell, b: Cell) {
  claim turn(scene, a, b)
    == handedness(ray) * cross(place_of(scene, ray, a), place_of(scene, ray, b))
}

proof fn crosses_balance(ray: Ray, a: (Int, Int), b: (Int, Int), sign: Int) {
  require sign == 1 or sign == -1

  spec end = (steps(ray, :ahead), steps(ray, :aside))

  claim balances(ray, a, b, sign * cross(end, b), sign * cross(a, end), sign * cross(a, b))
}

proof fn join_is_ground(
  scene: Scene,
  ray: Ray,
  a: (Int, Int),
  b: (Int, Int),
  a_weight: Int,
  b_weight: Int,
  step: Int,
) {
  require (a.0 - b.0).abs() <= 1,
    (a.1 - b.1).abs() <= 1,
    balances(ray, a, b, a_weight, b_weight, step)
  require a_weight > 0, b_weight >= 0, 0 < step < a_weight + b_weight

  spec axis = axis_joining(a, b)
  spec a_level = level_toward(scene, ray, a.0, a.1)
  spec b_level = if b_weight == 0 { a_level } else { level_toward(scene, ray, b.0, b.1) }

  claim steps(ray, axis) == a_weight + b_weight
  claim is_between(scene, ray, axis, step, a_level, b_level, b_weight)

  count = a_weight + b_weight
  prove steps(ray, axis) == count

  line = match axis {
    :ahead => a.0
    :aside => a.1
    :sum => a.0 + a.1
    :difference => a.0 - a.1
  }

  prove line * count == step * count
  cancels(line, step, count)
  (a_side, b_side) = if axis is :aside { (a.0, b.0) } else { (a.1, b.1) }
  prove side_crossed(ray, axis, step) == a_side * a_weight + b_side * b_weight
  if b_weight == 0 or b_side > a_side {
    crosses_at(scene, ray, axis, step, a_side, b_weight)
  } else {
    crosses_at(scene, ray, axis, step, b_side, a_weight)
  }
}
