// What an observer can tell of one cell.

import ./geometry {
  blocks, ground, ground_is_within_levels, is_blocked, is_ridge, level_at, level_beside, meets_gap,
  side_crossed, steps, unit,
}
import ./grid { Cell }
import ./ray { Axis, Profile, Ray }
import ./scene { Scene, max_target_height }

part proofs/sight

// How tall the thing is that's being looked for. A sight line ends at its top.
pub type TargetHeight = Int where 0 <= it <= max_target_height

// A cell is unknown if its own height is missing, or if no known ground blocks its sight line but
// the line crosses missing data.
pub type Sight = visible | hidden(Obstruction) | unknown

pub data Obstruction {
  // Where the ground on the way to the target looks highest from the eye.
  ridge: Cell,
  // The least that the target's top has to rise for its sight line to clear the known ground.
  extra_height: Int,
  // If this is true, the raised target would be unknown and not visible.
  crosses_gap: Bool,
}

// What each answer promises about the cell at the end of a ray.
pub spec fn is_sight_along(sight: Sight, scene: Scene, ray: Ray, target_height: Int) -> Bool {
  is_in_doubt = level_at(scene, ray.east, ray.south) is none or meets_gap(scene, ray)
  match sight {
    :visible => not is_blocked(scene, ray, target_height) and not is_in_doubt
    :unknown => not is_blocked(scene, ray, target_height) and is_in_doubt
    :hidden(obstruction) => is_blocked(scene, ray, target_height)
      and is_obstruction(obstruction, scene, ray, target_height)
  }
}

// The extra height clears all known ground, and with one unit less the ridge is still in the way.
pub spec fn is_obstruction(
  obstruction: Obstruction,
  scene: Scene,
  ray: Ray,
  target_height: Int,
) -> Bool {
  Obstruction { ridge, extra_height, crosses_gap } = obstruction
  lift = target_height + extra_height
  extra_height >= 1
    and not is_blocked(scene, ray, lift)
    and crosses_gap == meets_gap(scene, ray)
    and any axis: Axis {
      any step in 1..steps(ray, axis) {
        blocks(scene, ray, axis, step, lift - 1) and is_ridge(scene, ray, axis, step, ridge)
      }
    }
}

pub spec fn is_sight_at(sight: Sight, scene: Scene, target: Cell, target_height: Int) -> Bool {
  if scene.grid.has(target) {
    is_sight_along(sight, scene, ray_to(scene, target), target_height)
  } else {
    sight is :unknown
  }
}

pub fn ray_to(scene: Scene, target: Cell) -> Ray {
  require scene.grid.has(target)

  claim scene.observer.viewpoint.column + result.east == target.column
  claim scene.observer.viewpoint.row + result.south == target.row

  viewpoint = scene.observer.viewpoint
  Ray { east: target.column - viewpoint.column, south: target.row - viewpoint.row }
}

pub fn look_at(scene: Scene, target: Cell, target_height: TargetHeight) -> Sight {
  claim is_sight_at(result, scene, target, target_height)

  if not scene.grid.has(target) { return :unknown }
  ray = ray_to(scene, target)
  judge(scene, ray, ray.profile(scene), target_height)
}

// Decides about the cell at the end of a ray, given the ground under that ray.
pub fn judge(scene: Scene, ray: Ray, profile: Profile, target_height: TargetHeight) -> Sight {
  proved require profile.describes(scene, ray)

  claim is_sight_along(result, scene, ray, target_height)

  proof steepest_decides(scene, ray, profile, target_height)
  Profile { steepest, crosses_gap } = profile
  cell_level = scene.level(scene.cell_at(ray.east, ray.south)) else return :unknown
  if steepest is some(crossing) {
    top_level = cell_level + i128(target_height) * scene.levels_per_unit
    shortfall = crossing.rise - top_level * crossing.step
    if shortfall > 0 {
      gain_per_unit = i128(scene.levels_per_unit) * crossing.step

      // The ground is never far above the eye, so the extra height fits in an Int.
      proof ground_is_within_levels(scene, ray, crossing.axis, crossing.step, crossing.rise)
      proof mul_monotonic(steps(ray, crossing.axis), 1 << 21, unit(scene))
      prove crossing.rise <= (1 << 53) * unit(scene)
      prove shortfall <= (1 << 54) * gain_per_unit
      extra_height = Int((shortfall - 1) / gain_per_unit + 1)
      proof steepest_decides(scene, ray, profile, target_height + extra_height)
      prove blocks(scene, ray, crossing.axis, crossing.step, target_height + extra_height - 1)
      ridge = ray.ridge(scene, crossing)
      prove is_ridge(scene, ray, crossing.axis, crossing.step, ridge)
      return :hidden(Obstruction { ridge, extra_height, crosses_gap })
    }
  }

  if crosses_gap { :unknown } else { :visible }
}
