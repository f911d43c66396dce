part of sight

// A line that clears the steepest ground clears the rest too.
proof fn steepest_decides(scene: Scene, ray: Ray, profile: Profile, lift: Int) {
  require profile.describes(scene, ray)

  claim is_blocked(scene, ray, lift)
    == (profile.steepest is some(steepest)
      and blocks(scene, ray, steepest.axis, steepest.step, lift))

  if profile.steepest is some(steepest) and level_at(scene, ray.east, ray.south) is some(target) {
    top = target + lift * unit(scene)
    if steepest.rise <= top * steepest.step {
      prove every axis: Axis {
        every step in 1..steps(ray, axis) { not blocks(scene, ray, axis, step, lift) }
      } by {
        if ground(scene, ray, axis, step) is some(rise) {
          gentler_slope_is_lower(rise, step, steepest.rise, steepest.step, top)
        }
      }
    }
  }
}

proof fn gentler_slope_is_lower(rise: Int, step: Int, steep_rise: Int, steep_step: Int, top: Int) {
  require step >= 1, steep_step >= 1
  require rise * steep_step <= steep_rise * step, steep_rise <= top * steep_step

  claim rise <= top * step
}
