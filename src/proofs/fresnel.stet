part of fresnel

proof fn square_grows(a: Int, b: Int) {
  require 0 <= a <= b

  claim 0 <= square(a) <= square(b)
  claim if a < b { square(a) < square(b) }
}

pub proof fn fourth_grows(a: Int, b: Int) {
  claim if 0 <= a <= b { 0 <= fourth(a) <= fourth(b) }
  claim if 0 <= a < b { fourth(a) < fourth(b) }

  if 0 <= a <= b { square_grows(a, b) }
}

pub proof fn least_root_is_least(power: Int, root: Int) {
  require root >= 0

  claim (fourth(root) >= power) == (root >= least_root(power))

  fourth_grows(least_root(power), root)
}

pub proof fn least_room_is_enough(
  room: Int,
  scene: Scene,
  ray: Ray,
  radio: Radio,
  axis: Axis,
  step: Int,
) {
  claim is_enough(room, scene, ray, radio, axis, step)
    == (room >= least_room(scene, ray, radio, axis, step))

  if room >= 0 {
    least_root_is_least(zone_power(scene, ray, radio, axis, step), room * 100 * 1000)
  }
}

pub proof fn is_zone_power(
  scene: Scene,
  ray: Ray,
  radio: Radio,
  axis: Axis,
  step: Int,
  east: Int,
  south: Int,
  scale: Int,
  spread: Int,
  factor: Int,
) {
  require east == ray.east * scene.grid.spacing.east_west
  require south == ray.south * scene.grid.spacing.north_south
  require scale == unit(scene) * radio.zone_percentage
  require spread == radio.wavelength_millionths * (step * (steps(ray, axis) - step))
  require factor == scale * scale * spread

  claim zone_power(scene, ray, radio, axis, step) == factor * factor * (east * east + south * south)

  prove length_squared(scene, ray) == east * east + south * south

  same_product(
    square(unit(scene) * radio.zone_percentage),
    scale * scale,
    radio.wavelength_millionths * (step * (steps(ray, axis) - step)),
    spread,
  )
  same_product(
    square(square(scale) * spread),
    factor * factor,
    length_squared(scene, ray),
    east * east + south * south,
  )
}

proof fn same_product(a: Int, other_a: Int, b: Int, other_b: Int) {
  require a == other_a, b == other_b

  claim a * b == other_a * other_b
}

proof fn product_is_bounded(a: Int, a_limit: Int, b: Int, b_limit: Int) {
  require 0 <= a <= a_limit, 0 <= b <= b_limit

  claim 0 <= a * b <= a_limit * b_limit
}

// This keeps a margin and the least heights within an Int.
pub proof fn zone_is_bounded(scene: Scene, ray: Ray, radio: Radio, axis: Axis, step: Int) {
  require 0 <= radio.wavelength_millionths <= 1 << 40, 0 <= radio.zone_percentage <= 100
  require 1 <= step < steps(ray, axis)

  claim 0 <= zone_power(scene, ray, radio, axis, step)
  claim least_root(zone_power(scene, ray, radio, axis, step)) <= (1 << 74) * unit(scene)

  // Each factor is bounded in turn.
  u = unit(scene)
  product_is_bounded(step, 1 << 21, steps(ray, axis) - step, 1 << 21)
  product_is_bounded(
    radio.wavelength_millionths,
    1 << 40,
    step * (steps(ray, axis) - step),
    1 << 42,
  )
  spread = radio.wavelength_millionths * (step * (steps(ray, axis) - step))
  product_is_bounded(u, u, radio.zone_percentage, 1 << 7)
  square_grows(u * radio.zone_percentage, u * (1 << 7))
  product_is_bounded(square(u * radio.zone_percentage), (1 << 14) * square(u), spread, 1 << 82)
  factor = square(u * radio.zone_percentage) * spread
  square_grows(factor, (1 << 96) * square(u))
  prove 0 <= length_squared(scene, ray) <= 1 << 104
  product_is_bounded(square(factor), (1 << 192) * fourth(u), length_squared(scene, ray), 1 << 104)
  prove fourth((1 << 74) * u) == (1 << 296) * fourth(u)
  least_root_is_least(zone_power(scene, ray, radio, axis, step), (1 << 74) * u)
}
