part of ray

// Within its reach a ray is over the grid, and beyond that it meets no ground.
proof fn reach_is_the_edge(scene: Scene, ray: Ray, axis: Axis, step: Int) {
  require 1 <= step < steps(ray, axis)

  claim is_over_grid(scene, ray, axis, step) == (step < ray.reach(scene, axis))
  claim if step >= ray.reach(scene, axis) { ground(scene, ray, axis, step) is none }

  Room { ahead, beside } = ray.frame(axis).room(scene)
  span = ray.span(axis)
  aside = step * ray.drift(axis)
  prove (step < ray.reach(scene, axis)) == (step <= ahead and aside <= beside * span)
  prove (step <= ahead) == (step * span <= ahead * span)
  prove is_over_grid(scene, ray, axis, step)
      == (step * span <= ahead * span and aside <= beside * span) by {
    cases axis
    cases ray.east < 0
    cases ray.south < 0
  }

  farther_side = aside / span + if aside % span == 0 { 0 } else { 1 }
  if step >= ray.reach(scene, axis) {
    prove step > ahead or farther_side > beside
    prove level_beside(scene, ray, axis, step, farther_side) is none
  }
}

proof fn passes_only_its_straddle(scene: Scene, ray: Ray, axis: Axis, step: Step) {
  require 1 <= step < steps(ray, axis)

  spec cells = ray.straddle(scene, axis, step)

  claim miss(scene, ray, axis, step, cells.before) == cells.weight
  claim if cells.weight > 0 {
    miss(scene, ray, axis, step, cells.after) == steps(ray, axis) - cells.weight
  }

  claim every cell: Cell {
    if passes(scene, ray, axis, step, cell) { cell == cells.before or cell == cells.after }
  } by {
    span = steps(ray, axis)
    viewpoint = scene.observer.viewpoint
    x = if ray.east < 0 { viewpoint.column - cell.column } else { cell.column - viewpoint.column }
    y = if ray.south < 0 { viewpoint.row - cell.row } else { cell.row - viewpoint.row }
    (ahead, beside) = if axis is :columns { (x, y) } else { (y, x) }
    prove miss(scene, ray, axis, step, cell)
      == (ahead * span - step * span).abs() + (beside * span - step * ray.drift(axis)).abs()
    is_a_rounded_quotient(beside, step * ray.drift(axis), span)
  }
}

proof fn is_a_rounded_quotient(whole: Int, dividend: Int, divisor: Int) {
  require dividend >= 0, (whole * divisor - dividend).abs() < divisor

  claim whole == dividend / divisor or (whole == dividend / divisor + 1 and dividend % divisor != 0)
}
