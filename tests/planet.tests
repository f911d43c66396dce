// The formula for curvature would see through the planet from a great height, so that's refused.

import random
import viewshed { Grid, Observer, Radio, RadioError, ViewError, horizon, link, sight, view }
import ./lands { at_corner, cell, hidden, land, radio }

// This goes halfway around the Earth.
fn long_sea() -> Grid { land([List.filled(2001, 0)], 10_000) }

fn on_earth(eye_height: Int) -> Observer {
  Observer { ..at_corner(eye_height), planet_radius: 6_371_000 }
}

test "an eye may be a tenth of the radius up" {
  seen = view(long_sea(), on_earth(637_100)).sights
  expect seen[..286].all(found => found is :visible)
    and seen[286..].all(found => found is :hidden(_))
  expect seen[286] == hidden(cell(285, 0), 10)
}

test "a target may be a tenth of the radius tall" {
  expect sight(long_sea(), on_earth(0), cell(285, 0), 637_100) == :visible
  expect sight(long_sea(), on_earth(0), cell(286, 0), 637_100) == hidden(cell(1, 0), 2596)
  expect link(long_sea(), on_earth(0), cell(285, 0), radio(637_100)).verdict == :clear
}

test "an extra height or a least height may be over a tenth of the radius" {
  expect sight(long_sea(), on_earth(0), cell(2000, 0)) == hidden(cell(1, 0), 31_376_550)
  clearance = try link(long_sea(), on_earth(0), cell(2000, 0), radio(0)).clearance
  expect clearance.least_mast_height == 31_376_550 and clearance.least_eye_height == 31_376_550
}

test "a flat world is all visible from the greatest height" {
  expect view(long_sea(), at_corner(100_000_000_000)).sights.all(found => found is :visible)
}

test "very high ground isn't refused, though it sees through the planet" {
  var heights: List<i32?> = List.filled(401, 0)
  heights[0] = 35_786_000
  expect view(land([heights], 50_000), on_earth(0)).sights == List.filled(401, :visible)
}

test "an eye that's over a tenth of the radius up is refused" {
  (grid, observer) = (long_sea(), on_earth(each(637_101, 35_786_000)))
  target = cell(each(0, 2000, 5000), 0)
  expect view(grid, observer) fails :eye_too_high_for_planet
  expect sight(grid, observer, target) fails :eye_too_high_for_planet
  expect horizon(grid, observer, 90.0) fails :eye_too_high_for_planet
  expect link(grid, observer, target, radio(0)) fails :eye_too_high_for_planet
}

test "a target or a mast that tall is refused, whichever cell is asked about" {
  (grid, height) = (long_sea(), each(637_101, 35_786_000))
  target = cell(each(0, 2000, 5000), 0)
  expect view(grid, on_earth(0), target_height: height) fails :target_too_high_for_planet
  expect sight(grid, on_earth(0), target, height) fails :target_too_high_for_planet
  expect link(grid, on_earth(0), target, radio(height)) fails :mast_too_high_for_planet
}

test "a tenth of the radius isn't rounded up" {
  observer = Observer { ..at_corner(1), planet_radius: 19 }
  expect sight(land([[0]]), observer, cell(0, 0), 1) == :visible
  expect sight(land([[0]]), observer, cell(0, 0), 2) fails :target_too_high_for_planet
}

test "if both ends are too high, the error is about the eye" {
  (grid, observer, target) = (long_sea(), on_earth(637_101), cell(each(285, 5000), 0))
  expect view(grid, observer, target_height: 637_101) fails :eye_too_high_for_planet
  expect sight(grid, observer, target, 637_101) fails :eye_too_high_for_planet
  expect link(grid, observer, target, radio(637_101)) fails :eye_too_high_for_planet
}

test "every other error comes before a height that's too high for the planet" {
  (grid, observer, target) = (long_sea(), on_earth(637_101), cell(1, 0))
  bad = each(-1, 100_000_000_001)
  expect view(grid, on_earth(bad)) fails :eye_height_out_of_range
  expect view(grid, observer, bearing_count: bad) fails :bearing_count_out_of_range
  expect view(grid, observer, target_height: bad) fails :target_height_out_of_range
  expect sight(grid, observer, target, bad) fails :target_height_out_of_range
  expect horizon(grid, observer, F64.infinity()) fails :bearing_not_finite
  expect link(grid, observer, target, radio(bad)) fails :mast_height_out_of_range
  bad_wavelength = radio(637_101, -1)
  expect link(grid, observer, target, bad_wavelength) fails :wavelength_out_of_range
  bad_percentage = Radio { ..radio(637_101), zone_percentage: bad }
  expect link(grid, observer, target, bad_percentage) fails :zone_percentage_out_of_range
  on_pebble = Observer { ..at_corner(2), planet_radius: 1 }
  expect view(land([[0, 0, 0]], 30), on_pebble) fails :grid_larger_than_planet
}

test "the error says which height it is, and why" {
  why =
    "must be at most a tenth of the planet's radius, or the formula for curvature would see too far"
  expect "{ViewError.eye_too_high_for_planet}" == "the eye height {why}"
  expect "{ViewError.target_too_high_for_planet}" == "the target height {why}"
  expect "{RadioError.mast_too_high_for_planet}" == "the mast's height {why}"
}

// How far it is along a real sphere to the horizon.
fn range_on_sphere(radius: Int, height: Int) -> F64 {
  F64(radius) * (F64(radius) / F64(radius + height)).acos()
}

fn expect_unless_refused<E>(holds: fn() -> Bool fails E) {
  expect holds() catch _ { true }
}

test "no answer sees more than 4.1% farther than a sphere allows, from any height" (seed: u32) {
  var rng = random.new(seed)
  radius = 1000 + rng.below([1000, 10_000_000, 10_000_000_000][rng.below(3)])
  spacing = radius / 200
  sea = land([List.filled(630, 0)], spacing)
  heights = [0, rng.below(radius / 10), radius / 10, rng.below(radius), rng.below(9 * radius)]
  (eye_height, height) = (heights[rng.below(5)], heights[rng.below(5)])
  observer = Observer { ..at_corner(eye_height), planet_radius: radius }

  // The grid may be out by a cell.
  to_horizon = 1.041 * range_on_sphere(radius, eye_height) + F64(spacing)
  to_target = to_horizon + 1.041 * range_on_sphere(radius, height)
  beyond = 1 + try (to_target / F64(spacing)).floor().to_int()

  target = cell(beyond, 0)
  expect_unless_refused(
    () => view(sea, observer, 0, height).sights[beyond..].all(found => found is :hidden(_))
  )
  expect_unless_refused(() => sight(sea, observer, target, height) is :hidden(_))
  expect_unless_refused(() => link(sea, observer, target, radio(height)).verdict is :blocked)
  expect_unless_refused(
    () => horizon(sea, observer, 90.0) is :known(crest) and crest.distance <= to_horizon
  )
}
