// What an observer can tell of one cell.

import ./grid { Cell }
import ./ray { Profile, Ray }
import ./scene { Scene }

// A cell is unknown if its own height is missing, or if no known ground blocks its sight line but
// the line crosses missing data.
pub type Sight = visible | hidden(Obstruction) | unknown

pub data Obstruction {
  // Where the ground on the way to the target looks highest from the eye.
  ridge: Cell,
  // The least that the target has to rise for its sight line to clear the known ground.
  extra_height: Int,
  // If this is true, the raised target would be unknown and not visible.
  crosses_gap: Bool,
}

pub fn ray_to(scene: Scene, target: Cell) -> Ray {
  require scene.grid.has(target)

  viewpoint = scene.observer.viewpoint
  Ray { east: target.column - viewpoint.column, south: target.row - viewpoint.row }
}

pub fn look_at(scene: Scene, target: Cell) -> Sight {
  if not scene.grid.has(target) { return :unknown }
  ray = ray_to(scene, target)
  judge(scene, ray, ray.profile(scene))
}

// Decides about the cell at the end of a ray, given the ground under that ray.
pub fn judge(scene: Scene, ray: Ray, profile: Profile) -> Sight {
  Profile { steepest, crosses_gap } = profile
  target_level = scene.level(scene.cell_at(ray.east, ray.south)) else return :unknown
  if steepest is some(crossing) {
    shortfall = crossing.rise - target_level * crossing.step
    if shortfall > 0 {
      gain_per_unit = i128(scene.levels_per_unit) * crossing.step
      extra_height = Int((shortfall - 1) / gain_per_unit + 1)
      return :hidden(Obstruction { ridge: ray.ridge(scene, crossing), extra_height, crosses_gap })
    }
  }

  if crosses_gap { :unknown } else { :visible }
}
