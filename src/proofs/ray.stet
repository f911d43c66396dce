part of ray

// Within its reach a ray is over the grid, and beyond that it meets no ground.
proof fn reach_is_the_edge(scene: Scene, ray: Ray, axis: Axis, step: Int) {
  require 1 <= step < steps(ray, axis)

  claim is_over_grid(scene, ray, axis, step) == (step < ray.reach(scene, axis))
  claim if step >= ray.reach(scene, axis) { ground(scene, ray, axis, step) is none }

  Room { ahead, beside } = ray.frame(axis).room(scene)
  span = ray.span(axis)
  aside = step * ray.drift(axis)
  prove (step < ray.reach(scene, axis)) == (step <= ahead and aside <= beside * span)
  prove (step <= ahead) == (step * span <= ahead * span)
  prove is_over_grid(scene, ray, axis, step)
      == (step * span <= ahead * span and aside <= beside * span) by {
    cases axis
    cases ray.east < 0
    cases ray.south < 0
  }

  farther_side = aside / span + if aside % span == 0 { 0 } else { 1 }
  if step >= ray.reach(scene, axis) {
    prove step > ahead or farther_side > beside
    prove level_beside(scene, ray, axis, step, farther_side) is none
  }
}
