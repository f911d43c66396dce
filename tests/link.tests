// Radio links whose answers were worked out by hand.

import viewshed {
  Cell, Clearance, Grid, Link, Observer, Pinch, Radio, Spacing, Verdict, link, sight,
}
import ./lands { at_corner, cell, hidden, land, radio }

// The link from the northwest corner to the southeast.
fn across(grid: Grid, eye_height: Int, far_end: Radio) -> Link {
  link(grid, at_corner(eye_height), cell(grid.columns - 1, grid.rows - 1), far_end)
}

// `least` is the least mast, and then the least eye height.
fn answer(
  verdict: Verdict,
  margin: Int,
  place: Cell,
  least: (Int, Int),
  crosses_gap: Bool = false,
) -> Link {
  (least_mast_height, least_eye_height) = least
  tightest = Pinch { margin, place }
  Link {
    verdict,
    clearance: Clearance { crosses_gap, tightest, least_mast_height, least_eye_height },
  }
}

fn over_no_ground(verdict: Verdict, crosses_gap: Bool) -> Link {
  clearance = Clearance { crosses_gap, tightest: none, least_mast_height: 0, least_eye_height: 0 }
  Link { verdict, clearance }
}

test "exactly the room that's needed is enough" {
  grid = land([[0, 0, 20, 0, 0]], 1000)
  expect across(grid, 19, radio(19, 25_000)) == answer(:blocked, -4, cell(2, 0), (27, 27))
  expect across(grid, 20, radio(20, 25_000)) == answer(:grazing, -3, cell(2, 0), (26, 26))
  expect across(grid, 23, radio(23, 25_000)) == answer(:clear, 0, cell(2, 0), (23, 23))
  expect across(grid, 23, radio(23, 25_001)) == answer(:grazing, -1, cell(2, 0), (24, 24))
  whole_zone = Radio { ..radio(23, 25_000), zone_percentage: 100 }
  expect across(grid, 23, whole_zone) == answer(:grazing, -2, cell(2, 0), (27, 27))
}

// The hill at (1, 0) decides the least height at the far end, though it isn't the tightest place.
test "a link is the same from either end, with the least heights swapped" {
  grid = land([[0, 24, 0, 0, 0, 18, 0, 0, 0, 0, 0]], 1000)
  expect across(grid, 30, radio(20, 125_000)) == answer(:grazing, -4, cell(5, 0), (34, 38))
  opposite = Observer { viewpoint: cell(10, 0), eye_height: 20 }
  expect link(grid, opposite, cell(0, 0), radio(30, 125_000))
    == answer(:grazing, -4, cell(5, 0), (38, 34))
}

test "the Earth's bulge takes the room of a long link" {
  grid = land([List.filled(1001, 0)], 30)
  expect across(grid, 20, radio(20, 51_688)) == answer(:clear, 8, cell(500, 0), (7, 7))
  observer = Observer { ..at_corner(20), planet_radius: 8_494_666 }
  expect link(grid, observer, cell(1000, 0), radio(20, 51_688))
    == answer(:grazing, -6, cell(500, 0), (31, 31))
}

test "the link in README.md needs a mast of 39 meters" {
  grid = land([[0, 24, 0, 0, 0, 18, 0, 0, 0, 0, 0]], 1000)
  observer = Observer { ..at_corner(30), planet_radius: viewshed.radio_earth_radius_meters }
  expect link(grid, observer, cell(10, 0), radio(20, 299_792_458.ceil_div(2400)))
    == answer(:grazing, -6, cell(5, 0), (39, 41))
}

test "a mast comes into sight long before its link is clear" {
  grid = land([[0, 24, 0, 0, 0, 18, 0, 0, 0, 0, 0]], 1000)
  (observer, target) = (Observer { ..at_corner(30), planet_radius: 8_494_666 }, cell(10, 0))
  expect link(grid, observer, target, radio(8, 124_914)).verdict == :blocked
  expect sight(grid, observer, target, 8) == hidden(cell(5, 0), 1)
  expect link(grid, observer, target, radio(9, 124_914)).verdict == :grazing
  expect sight(grid, observer, target, 9) == :visible

  (mast_height, verdict, margin) = each((38, Verdict.grazing, -1), (39, Verdict.clear, 0))
  found = link(grid, observer, target, radio(mast_height, 124_914))
  expect found.verdict == verdict
  expect found.clearance?.tightest == Pinch { margin, place: cell(1, 0) }
}

test "a link northward over oblong cells goes by their length from north to south" {
  (east_west, north_south, expected) = each(
    (300, 400, answer(:grazing, -1, cell(1, 1), (24, 23))),
    (400, 300, answer(:clear, 0, cell(1, 1), (23, 22))),
  )

  grid = Grid.from_rows([[0, 0, 0], [0, 20, 0], [0, 0, 0]], Spacing { east_west, north_south })
  observer = Observer { viewpoint: cell(1, 2), eye_height: 22 }
  expect link(grid, observer, cell(1, 0), radio(23, 100_000)) == expected
}

test "a link across a gap is unknown, unless known ground is already in the way" {
  (height, expected) = each(
    (i32(0), answer(:unknown, 19, cell(2, 0), (0, 0), true)),
    (i32(20), answer(:grazing, -1, cell(2, 0), (24, 24), true)),
    (i32(30), answer(:blocked, -11, cell(2, 0), (44, 44), true)),
  )

  expect across(land([[0, none, height, 0, 0]], 1000), 22, radio(22, 25_000)) == expected
}

test "a link over nothing but a gap is unknown" {
  expect across(land([[0, none, 0]], 1000), 22, radio(22, 25_000)) == over_no_ground(:unknown, true)
}

test "two cells that touch at a corner block a link between them" {
  expect across(land([[0, 1000], [1000, 0]], 30), 2, radio(0, 0))
    == answer(:blocked, -999, cell(1, 0), (1998, 2000))
}

test "a link that runs along a diagonal is only tested against the one that it crosses" {
  expect across(land([[9, 0], [0, 9]]), 0, radio(0, 0)) == answer(:clear, 9, cell(1, 0), (0, 0))
  expect across(land([[9, none], [0, 9]]), 0, radio(0, 0)) == over_no_ground(:unknown, true)
}

test "where two diagonals tie, the place is named from the ends of both" {
  grid = land([[0, 0, 0, 0], [0, 0, 0, 0]], 30)
  expect across(grid, 2, radio(2, 1_000_000)) == answer(:grazing, -1, cell(1, 0), (5, 5))
  opposite = Observer { viewpoint: cell(3, 1), eye_height: 2 }
  expect link(grid, opposite, cell(0, 0), radio(2, 1_000_000))
    == answer(:grazing, -1, cell(2, 1), (5, 5))
}

// Midway, the line is at 11 and one diagonal at 2.5. The other, which has the highest end, is at
// 2.5 in the first grid and at 2 in the second.
test "a diagonal only offers its ends as names if it has the least margin" {
  tied = land([[0, 4, 3, 0], [0, 2, 1, 0]])
  expect across(tied, 12, radio(10, 0)) == answer(:clear, 8, cell(1, 0), (0, 1))
  apart = land([[0, 4, 3, 0], [0, 2, 0, 0]])
  expect across(apart, 12, radio(10, 0)) == answer(:clear, 8, cell(2, 0), (0, 1))
}

// The line climbs from 10 to 11, so the room is least at the first of the three cells.
test "of crossings with one margin, the tightest is nearest the middle, and then the farther" {
  expect across(land([[0, 0, 0, 0, 0]]), 10, radio(11, 0)) == answer(:clear, 10, cell(2, 0), (0, 0))
  expect across(land([[0, 0, -1, 0, 0]]), 10, radio(11, 0))
    == answer(:clear, 10, cell(3, 0), (0, 0))
}

test "one millionth more of a huge wavelength is too much" {
  grid = land([[0, 0, 0]], 500_000_000)
  expect across(grid, 3_000_000, radio(3_000_000, 100_000_000_000))
    == answer(:clear, 0, cell(1, 0), (3_000_000, 3_000_000))
  expect across(grid, 3_000_000, radio(3_000_000, 100_000_000_001))
    == answer(:grazing, -1, cell(1, 0), (3_000_001, 3_000_001))
}

test "a least height may be above the limit for a mast or an eye" {
  var heights: List<i32?> = List.filled(101, i32.min_value())
  (heights[1], heights[99]) = (i32.max_value(), i32.max_value())
  cliff = (1 << 32) - 1
  expect across(land([heights]), 0, radio(0, 0))
    == answer(:blocked, -cliff, cell(99, 0), (100 * cliff, 100 * cliff))
}

fn link_in_short_row(column: Int, far_end: Radio) -> Link {
  link(land([[0, 5, none]], 1000), at_corner(2), cell(column, 0), far_end)
}

test "a link that crosses no join is clear" {
  expect link_in_short_row(each(0, 1), radio(2, 1_000_000)) == over_no_ground(:clear, false)
}

// README.md's limit for the coarse grid is 4.74, so 5 more at each end is enough.
test "a link that's clear on a coarse grid may lack room on a fine one" {
  expect across(land([[0, 0]], 2000), 1, radio(1, 124_914)) == over_no_ground(:clear, false)
  (height, verdict, margin) = each((1, Verdict.grazing, -4), (6, Verdict.clear, 1))
  found = across(land([List.filled(201, 0)], 10), height, radio(height, 124_914))
  expect found.verdict == verdict and found.clearance?.tightest?.margin == margin
}

test "a link to a target with no height is unknown, with nothing more" {
  column = each(2, 3, -1, Int.min_value(), Int.max_value())
  expect link_in_short_row(column, radio(2, 1_000_000))
    == Link { verdict: :unknown, clearance: none }
}

test "a bad mast, wavelength or percentage is refused, whatever the target" {
  column = each(0..4)
  for mast_height in [-1, 100_000_000_001, Int.min_value(), Int.max_value()] {
    expect link_in_short_row(column, radio(mast_height, 1_000_000)) fails :mast_height_out_of_range
  }

  for wavelength in [-1, 1_000_000_000_001, Int.min_value(), Int.max_value()] {
    expect link_in_short_row(column, radio(2, wavelength)) fails :wavelength_out_of_range
  }

  for zone_percentage in [-1, 101, Int.min_value(), Int.max_value()] {
    far_end = Radio { ..radio(2, 1_000_000), zone_percentage }
    expect link_in_short_row(column, far_end) fails :zone_percentage_out_of_range
  }
}

test "a bad observer is refused as for a sight line, before a bad radio" {
  grid = land([[0, 5, none]], 1000)
  (target, far_end) = (cell(1, 0), radio(each(2, -1), 0))
  outside = Observer { viewpoint: cell(3, 0), eye_height: 2 }
  expect link(grid, outside, target, far_end) fails :viewpoint_outside_grid
  in_gap = Observer { viewpoint: cell(2, 0), eye_height: 2 }
  expect link(grid, in_gap, target, far_end) fails :viewpoint_has_no_height
  expect link(grid, at_corner(-1), target, far_end) fails :eye_height_out_of_range
  no_planet = Observer { ..at_corner(2), planet_radius: 0 }
  expect link(grid, no_planet, target, far_end) fails :radius_out_of_range
  small_planet = Observer { ..at_corner(2), planet_radius: 100 }
  expect link(grid, small_planet, target, far_end) fails :grid_larger_than_planet
}
