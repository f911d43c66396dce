// Lemmas that show that a sight line has only one ridge.

part of proved

// Each obstruction is for a target of its own height.
proof fn obstructions_agree(
  scene: Scene,
  ray: Ray,
  a: Obstruction,
  a_height: Int,
  b: Obstruction,
  b_height: Int,
) {
  require is_obstruction(a, scene, ray, a_height), is_obstruction(b, scene, ray, b_height)

  claim a.ridge == b.ridge and a.crosses_gap == b.crosses_gap
  claim a_height + a.extra_height == b_height + b.extra_height

  more_lift_never_blocks(scene, ray, a_height + a.extra_height, b_height + b.extra_height - 1)
  more_lift_never_blocks(scene, ray, b_height + b.extra_height, a_height + a.extra_height - 1)
  prove every axis: Axis {
    every step in 1..steps(ray, axis) {
      every other: Axis {
        every at in 1..steps(ray, other) {
          if is_ridge(scene, ray, axis, step, a.ridge)
              and is_ridge(scene, ray, other, at, b.ridge) {
            a.ridge == b.ridge
          }
        }
      }
    }
  } by {
    ridge_is_unique(scene, ray, axis, step, a.ridge, other, at, b.ridge)
  }
}

// Two crossings that both look highest are at one place. If they're on two axes, it's a cell's
// center.
proof fn ridge_is_unique(
  scene: Scene,
  ray: Ray,
  a_axis: Axis,
  a_step: Int,
  a: Cell,
  b_axis: Axis,
  b_step: Int,
  b: Cell,
) {
  require 1 <= a_step < steps(ray, a_axis), is_ridge(scene, ray, a_axis, a_step, a)
  require 1 <= b_step < steps(ray, b_axis), is_ridge(scene, ray, b_axis, b_step, b)

  claim a == b

  // Neither is beyond the other.
  prove a_step * steps(ray, b_axis) == b_step * steps(ray, a_axis)

  if a_axis == b_axis {
    prove a_step == b_step
  } else {
    (x, y) = twice_meeting(a_axis, a_step, b_axis, b_step)
    lines_meet(ray, a_axis, a_step, b_axis, b_step)
    if x % 2 != 0 {
      (sum, difference) = if a_axis is :sum { (a_step, b_step) } else { (b_step, a_step) }
      crossed_diagonals_never_tie(scene, ray, sum, difference)
    } else {
      center_is_alone(scene, ray, a_axis, a_step, x / 2, y / 2)
      center_is_alone(scene, ray, b_axis, b_step, x / 2, y / 2)
    }
  }
}

// If two diagonals cross at one height, their four cells lie in a plane. Then the ground where the
// ray enters or leaves that square outranks its middle, so no rule is needed for naming it.
proof fn crossed_diagonals_never_tie(scene: Scene, ray: Ray, sum: Int, difference: Int) {
  require 1 <= sum < steps(ray, :sum), 1 <= difference < steps(ray, :difference)
  require sum * steps(ray, :difference) == difference * steps(ray, :sum),
    (sum + difference) % 2 == 1

  claim not (looks_highest(scene, ray, :sum, sum)
    and looks_highest(scene, ray, :difference, difference))

  (length, drift) = (steps(ray, :ahead), steps(ray, :aside))
  prove sum > difference
  (x, y) = ((sum + difference) / 2, (sum - difference) / 2)
  prove sum == x + y + 1 and difference == x - y
  entry = x * drift - y * length
  exit = entry + drift
  prove 2 * entry == length - drift and 1 <= x < length - 1
  crosses_at(scene, ray, :ahead, x, y, entry)
  crosses_at(scene, ray, :ahead, x + 1, y, exit)
  crosses_at(scene, ray, :sum, sum, y, exit)
  crosses_at(scene, ray, :difference, difference, y, entry)
  if looks_highest(scene, ray, :sum, sum)
      and looks_highest(scene, ray, :difference, difference)
      and level_toward(scene, ray, x, y) is some(near)
      and level_toward(scene, ray, x, y + 1) is some(near_out)
      and level_toward(scene, ray, x + 1, y) is some(far)
      and level_toward(scene, ray, x + 1, y + 1) is some(far_out) {
    middle = (near + far_out) * entry
    (entering, leaving) = (near * exit + near_out * entry, far * entry + far_out * exit)
    prove ground(scene, ray, :difference, difference) == middle
    prove ground(scene, ray, :sum, sum) == (far + near_out) * exit
    prove ground(scene, ray, :ahead, x) == entering
    prove ground(scene, ray, :ahead, x + 1) == leaving
    prove middle * sum == (far + near_out) * exit * difference
    is_no_higher(scene, ray, :difference, difference, middle, x + 1, leaving)
    prove leaving * difference < middle * (x + 1)
    cancels(near + far_out, far + near_out, sum * entry)

    // In a plane, the middle is halfway up from where the ray enters to where it leaves.
    prove (entering + leaving) * difference == middle * (2 * x + 1)
  }
}

proof fn is_no_higher(
  scene: Scene,
  ray: Ray,
  axis: Axis,
  step: Int,
  crest: Int,
  at: Int,
  rise: Int,
) {
  require looks_highest(scene, ray, axis, step), ground(scene, ray, axis, step) == crest
  require 1 <= at < steps(ray, :ahead), ground(scene, ray, :ahead, at) == rise

  claim rise * step <= crest * at
  claim if at * steps(ray, axis) > step * steps(ray, :ahead) { rise * step < crest * at }
}

proof fn cancels(a: Int, b: Int, scale: Int) {
  require scale >= 1, a * scale == b * scale

  claim a == b
}
