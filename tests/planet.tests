// The formula for curvature would see through the planet from a great height, so that's refused.

import random
import viewshed { Grid, Observer, Radio, horizon, link, sight, view }
import ./lands { at_corner, cell, hidden, land }

// This goes halfway around the Earth.
fn long_sea() -> Grid { land([List.filled(2001, 0)], 10_000) }

fn on_earth(eye_height: Int) -> Observer {
  Observer { ..at_corner(eye_height), planet_radius: 6_371_000 }
}

fn mast(mast_height: Int) -> Radio { Radio { mast_height, wavelength_millionths: 0 } }

test "an eye may be a tenth of the radius up" {
  seen = view(long_sea(), on_earth(637_100)).sights
  expect seen[..286].all(found => found is :visible)
    and seen[286..].all(found => found is :hidden(_))
  expect seen[286] == hidden(cell(285, 0), 10)
}

test "a target may be a tenth of the radius tall" {
  expect sight(long_sea(), on_earth(0), cell(285, 0), 637_100) == :visible
  expect sight(long_sea(), on_earth(0), cell(286, 0), 637_100) == hidden(cell(1, 0), 2596)
  expect link(long_sea(), on_earth(0), cell(285, 0), mast(637_100)).verdict == :clear
}

test "an extra height or a least height may be over a tenth of the radius" {
  expect sight(long_sea(), on_earth(0), cell(2000, 0)) == hidden(cell(1, 0), 31_376_550)
  clearance = try link(long_sea(), on_earth(0), cell(2000, 0), mast(0)).clearance
  expect clearance.least_mast_height == 31_376_550 and clearance.least_eye_height == 31_376_550
}

test "a flat world is all visible from the greatest height" {
  expect view(long_sea(), at_corner(100_000_000_000)).sights.all(found => found is :visible)
}

test "an eye that's over a tenth of the radius up is refused" {
  (grid, observer) = (long_sea(), on_earth(each(637_101, 35_786_000)))
  target = cell(each(0, 2000, 5000), 0)
  expect view(grid, observer) fails _
  expect sight(grid, observer, target) fails _
  expect horizon(grid, observer, 90.0) fails _
  expect link(grid, observer, target, mast(0)) fails _
}

test "a target or a mast that tall is refused, whichever cell is asked about" {
  (grid, height) = (long_sea(), each(637_101, 35_786_000))
  target = cell(each(0, 2000, 5000), 0)
  expect view(grid, on_earth(0), target_height: height) fails _
  expect sight(grid, on_earth(0), target, height) fails _
  expect link(grid, on_earth(0), target, mast(height)) fails _
}

// How far it is along a real sphere to the horizon.
fn range_on_sphere(radius: Int, height: Int) -> F64 {
  F64(radius) * (F64(radius) / F64(radius + height)).acos()
}

fn expect_unless_refused<E>(holds: fn() -> Bool fails E) {
  expect holds() catch _ { true }
}

test "no answer sees more than 4.1% farther than a sphere allows, from any height" (seed: u32) {
  var rng = random.new(seed)
  radius = 1000 + rng.below([1000, 10_000_000, 10_000_000_000][rng.below(3)])
  spacing = radius / 200
  sea = land([List.filled(630, 0)], spacing)
  heights = [0, rng.below(radius / 10), radius / 10, rng.below(radius), rng.below(9 * radius)]
  (eye_height, height) = (heights[rng.below(5)], heights[rng.below(5)])
  observer = Observer { ..at_corner(eye_height), planet_radius: radius }

  // The grid may be out by a cell.
  to_horizon = 1.041 * range_on_sphere(radius, eye_height) + F64(spacing)
  to_target = to_horizon + 1.041 * range_on_sphere(radius, height)
  beyond = 1 + try (to_target / F64(spacing)).floor().to_int()

  target = cell(beyond, 0)
  expect_unless_refused(
    () => view(sea, observer, 0, height).sights[beyond..].all(found => found is :hidden(_))
  )
  expect_unless_refused(() => sight(sea, observer, target, height) is :hidden(_))
  expect_unless_refused(() => link(sea, observer, target, mast(height)).verdict is :blocked)
  expect_unless_refused(
    () => horizon(sea, observer, 90.0) is :known(crest) and crest.distance <= to_horizon
  )
}
