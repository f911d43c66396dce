// Lemmas about raising the eye or the target.

part of proved

proof fn no_new_obstacle(low: Scene, high: Scene, ray: Ray, target_height: Int) {
  require identical(low.grid, high.grid), is_raised(low.observer, high.observer)

  claim if is_blocked(high, ray, target_height) { is_blocked(low, ray, target_height) }
  claim if meets_gap(high, ray) { meets_gap(low, ray) }

  prove every axis: Axis {
    every step in 1..steps(ray, axis) {
      (blocks(low, ray, axis, step, target_height)
          or not blocks(high, ray, axis, step, target_height))
        and (ground(low, ray, axis, step) is none) == (ground(high, ray, axis, step) is none)
    }
  } by {
    line_sinks_less(low, high, ray, axis, step, target_height)
  }
}

// Seen from a higher eye, the ground sinks by the whole lift, and the sight line by only a part.
proof fn line_sinks_less(
  low: Scene,
  high: Scene,
  ray: Ray,
  axis: Axis,
  step: Int,
  target_height: Int,
) {
  require identical(low.grid, high.grid), is_raised(low.observer, high.observer)
  require 1 <= step < steps(ray, axis)

  claim (ground(low, ray, axis, step) is none) == (ground(high, ray, axis, step) is none)
  claim if blocks(high, ray, axis, step, target_height) {
    blocks(low, ray, axis, step, target_height)
  }

  everything_sinks_alike(low, high, ray, axis, step)
  lift = (high.observer.eye_height - low.observer.eye_height) * unit(low)
  prove lift * step <= lift * steps(ray, axis)
}

// Levels are measured from the eye, so moving it up or down moves them all the other way.
proof fn everything_sinks_alike(scene: Scene, moved: Scene, ray: Ray, axis: Axis, step: Int) {
  spec lift = (moved.observer.eye_height - scene.observer.eye_height) * unit(scene)

  require identical(scene.grid, moved.grid), 1 <= step < steps(ray, axis)
  require moved.observer == Observer { ..scene.observer, eye_height: moved.observer.eye_height }

  claim unit(moved) == unit(scene)
  claim sinks(level_at(scene, ray.east, ray.south), level_at(moved, ray.east, ray.south), lift)
  claim sinks(
    ground(scene, ray, axis, step),
    ground(moved, ray, axis, step),
    lift * steps(ray, axis),
  )

  side = side_crossed(ray, axis, step) / steps(ray, axis)
  prove sinks(
    level_beside(scene, ray, axis, step, side),
    level_beside(moved, ray, axis, step, side),
    lift,
  )
  prove sinks(
    level_beside(scene, ray, axis, step, side + 1),
    level_beside(moved, ray, axis, step, side + 1),
    lift,
  )
}

spec fn sinks(before: Int?, after: Int?, amount: Int) -> Bool {
  if before is some(level) { after == level - amount } else { after is none }
}

proof fn only_the_target_moves(
  before: Scene,
  after: Scene,
  ray: Ray,
  target_height: Int,
  lift: Int,
) {
  spec target = before.cell_at(ray.east, ray.south)

  require before.observer == after.observer, differs_only_at(before.grid, after.grid, target)
  require before.grid.height(target) is some(height) and after.grid.height(target) == height + lift
  require ray.east != 0 or ray.south != 0

  claim is_blocked(after, ray, target_height) == is_blocked(before, ray, target_height + lift)
  claim meets_gap(after, ray) == meets_gap(before, ray)

  prove sinks(
    level_at(after, ray.east, ray.south),
    level_at(before, ray.east, ray.south),
    lift * unit(before),
  )
  prove every axis: Axis {
    every step in 1..steps(ray, axis) {
      ground(after, ray, axis, step) == ground(before, ray, axis, step)
        and blocks(after, ray, axis, step, target_height)
          == blocks(before, ray, axis, step, target_height + lift)
        and is_over_grid(after, ray, axis, step) == is_over_grid(before, ray, axis, step)
    }
  } by {
    ground_is_unmoved(before, after, ray, axis, step)
  }
}

// No ground on the way to a target is interpolated from the target itself.
proof fn ground_is_unmoved(before: Scene, after: Scene, ray: Ray, axis: Axis, step: Int) {
  require before.observer == after.observer, 1 <= step < steps(ray, axis)
  require differs_only_at(before.grid, after.grid, before.cell_at(ray.east, ray.south))

  claim ground(after, ray, axis, step) == ground(before, ray, axis, step)
}

proof fn more_lift_never_blocks(scene: Scene, ray: Ray, less: Int, more: Int) {
  claim if less <= more and is_blocked(scene, ray, more) { is_blocked(scene, ray, less) }

  if less <= more {
    prove every axis: Axis {
      every step in 1..steps(ray, axis) {
        blocks(scene, ray, axis, step, less) or not blocks(scene, ray, axis, step, more)
      }
    }
  }
}
