part of ray

proof fn passes_only_its_straddle(scene: Scene, ray: Ray, axis: Axis, step: Step) {
  require 1 <= step < steps(ray, axis)

  spec cells = ray.straddle(scene, axis, step)

  claim miss(scene, ray, axis, step, cells.before) == cells.weight
  claim if cells.weight > 0 {
    miss(scene, ray, axis, step, cells.after) == steps(ray, axis) - cells.weight
  }

  claim every cell: Cell {
    if passes(scene, ray, axis, step, cell) { cell == cells.before or cell == cells.after }
  } by {
    span = steps(ray, axis)
    viewpoint = scene.observer.viewpoint
    x = if ray.east < 0 { viewpoint.column - cell.column } else { cell.column - viewpoint.column }
    y = if ray.south < 0 { viewpoint.row - cell.row } else { cell.row - viewpoint.row }
    (ahead, beside) = if (axis is :ahead) != ray.frame().is_turned { (x, y) } else { (y, x) }
    prove miss(scene, ray, axis, step, cell)
      == (ahead * span - step * span).abs() + (beside * span - side_crossed(ray, axis, step)).abs()
    is_a_rounded_quotient(beside, side_crossed(ray, axis, step), span)
  }
}

proof fn is_a_rounded_quotient(whole: Int, dividend: Int, divisor: Int) {
  require dividend >= 0, (whole * divisor - dividend).abs() < divisor

  claim whole == dividend / divisor or (whole == dividend / divisor + 1 and dividend % divisor != 0)
}
