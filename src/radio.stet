// What a radio link asks of the land: room below its line, for part of the first Fresnel zone.

import big { Integer }
import ./fresnel {
  fourth, fourth_grows, is_zone_power, least_room, least_root, least_root_is_least, zone_is_bounded,
  zone_power,
}
import ./ray { Axis, AxisStep, Ray }
import ./scene { Scene }

pub data Radio {
  // How far the link's end is above the target's ground, in the grid's unit.
  mast_height: Int,
  // In millionths of the grid's unit. Zero stands for light.
  wavelength_millionths: Int,
  // How much of the zone's radius has to be free.
  zone_percentage: Int = 60,
}

// The limits that README.md promises are written out, so that they don't follow the constants.
pub spec fn is_allowed(radio: Radio) -> Bool {
  0 <= radio.mast_height <= 100_000_000_000
    and 0 <= radio.wavelength_millionths <= 1_000_000_000_000
    and 0 <= radio.zone_percentage <= 100
}

// The room that's needed at a crossing, in levels times the ray's span, like a `Crossing`'s rise.
// The room that's there is a whole number of those, so rounding this up changes no comparison.
pub fn room_needed(scene: Scene, ray: Ray, radio: Radio, axis: Axis, step: AxisStep) -> i128 {
  proved require is_allowed(radio), 1 <= step < ray.span(axis)

  claim result == least_room(scene, ray, radio, axis, step)
  claim result <= (1 << 58) * scene.levels_per_unit

  // The distance is a square root inside another, so only the room's fourth power is whole. It can
  // take over 400 bits.
  east = i128(ray.east * scene.grid.spacing.east_west)
  south = i128(ray.south * scene.grid.spacing.north_south)
  scale = i128(scene.levels_per_unit * radio.zone_percentage)
  spread = i128(radio.wavelength_millionths) * (step * (ray.span(axis) - step))
  factor = Integer.from_i128(scale * scale).mul(Integer.from_i128(spread))
  power = factor.mul(factor).mul(Integer.from_i128(east * east + south * south))
  proof is_zone_power(scene, ray, radio, axis, step, east, south, scale, spread, factor.value())
  prove power.value() == zone_power(scene, ray, radio, axis, step)
  proof zone_is_bounded(scene, ray, radio, axis, step)
  root = fourth_root_up(power).to_i128() else never

  // This is 100 for the percentage, times the square root of a million for the wavelength.
  (root + 99_999) / 100_000
}

fn fourth_root_up(power: Integer) -> Integer {
  proved require power.value() >= 0

  claim result.value() == least_root(power.value())

  // The library's square root isn't proved, so it's only taken as a guess.
  var root = power.magnitude.sqrt().sqrt().to_integer()
  while fourth_power(root).compare(power) > 0 {
    invariant root.value() >= 0
    decreases root.value()

    root = root.sub_int(1)
  }

  proof fourth_grows(least_root(power.value()), root.value())
  while fourth_power(root).compare(power) < 0 {
    invariant 0 <= root.value() <= least_root(power.value())
    decreases least_root(power.value()) - root.value()

    root = root.add_int(1)
  }

  proof least_root_is_least(power.value(), root.value())
  root
}

fn fourth_power(number: Integer) -> Integer {
  claim result.value() == fourth(number.value())

  square = number.mul(number)
  square.mul(square)
}
