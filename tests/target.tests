// Looking for something that stands on the ground, with answers that were worked out by hand.

import viewshed { Grid, Observer, Sight, ViewError, sight, view }
import ./lands { at_corner, cell, cells_of, checked_view, hidden, is_known_at, land }

test "a hidden cell comes into view once the target reaches its extra height" {
  grid = land([[10, 10, 15, 10, 10]], 30)
  ridge = cell(2, 0)
  (target_height, near, far) = each(
    (0, hidden(ridge, 7), hidden(ridge, 8)),
    (6, hidden(ridge, 1), hidden(ridge, 2)),
    (7, Sight.visible, hidden(ridge, 1)),
    (8, Sight.visible, Sight.visible),
  )

  expect checked_view(grid, at_corner(2), target_height: target_height).sights
    == [:visible, :visible, :visible, near, far]
}

test "the target height is 0 by default" {
  grid = land([[10, 10, 15, 10, 10]], 30)
  bare = checked_view(grid, at_corner(2), target_height: 0).sights
  expect view(grid, at_corner(2)).sights == bare
  expect cells_of(grid).map(target => sight(grid, at_corner(2), target)) == bare
}

test "targets don't hide one another, raise the eye or stand in the skyline" {
  grid = land([[0, 10, 0, 0, 0]], 30)
  expect checked_view(grid, at_corner(2), target_height: 20).sights
    == [:visible, :visible, :visible, hidden(cell(1, 0), 6), hidden(cell(1, 0), 14)]

  skyline = view(grid, at_corner(2), target_height: 20).skyline
  expect skyline == view(grid, at_corner(2)).skyline
  expect is_known_at(skyline[90].horizon, cell(1, 0), 30.0, 14.931)
}

test "a target has to be tall enough to show over a diagonal wall" {
  grid = land([[0, 1000], [1000, 0]], 30)
  expect checked_view(grid, at_corner(2), target_height: 1997).sights[3] == hidden(cell(1, 0), 1)
  expect checked_view(grid, at_corner(2), target_height: 1998).sights[3] == :visible
}

test "a ship is visible far beyond the sea's horizon" {
  sea = land([List.filled(1001, 0)], 30)
  observer = Observer { ..at_corner(20), planet_radius: 6_371_000 }
  (target_height, last_visible, last_extra_height) = each((0, 532, 16), (10, 908, 6))
  seen = checked_view(sea, observer, target_height: target_height).sights
  ridge = cell(532, 0)
  expect seen[..last_visible + 1].all(found => found == :visible)
  expect seen[last_visible + 1..].all(found => found is :hidden(behind) and behind.ridge == ridge)
  expect seen[last_visible + 1] == hidden(ridge, 1)
  expect seen[1000] == hidden(ridge, last_extra_height)
}

test "the tallest target behind the tallest cliff gets an exact answer" {
  var heights: List<i32?> = List.filled(25, i32.min_value())
  heights[1] = i32.max_value()
  seen = checked_view(land([heights], 30), at_corner(0), target_height: 100_000_000_000).sights
  expect seen[23] == :visible and seen[24] == hidden(cell(1, 0), 3_079_215_080)
}

test "a target that clears the known ground is unknown if its line crosses a gap" {
  grid = land([[0, 2, none, 0]])
  expect checked_view(grid, at_corner(0), target_height: 5).sights[3] == hidden(cell(1, 0), 1, true)
  expect checked_view(grid, at_corner(0), target_height: each(6, 100_000_000_000)).sights[3]
    == :unknown
}

fn short_row() -> Grid { land([[0, 5, none]], 30) }

test "a target on a cell with no height, or outside the grid, is unknown" {
  grid = short_row()
  expect checked_view(grid, at_corner(2), target_height: 100).sights
    == [:visible, :visible, :unknown]
  expect sight(grid, at_corner(2), cell(3, 0), target_height: 100) == :unknown
  expect view(grid, at_corner(2), target_height: 100).at(cell(3, 0)) == :unknown
}

test "a bad target height is refused, whichever cell is asked about" {
  grid = short_row()
  bad = each(-1, 100_000_000_001, Int.min_value(), Int.max_value())
  expect view(grid, at_corner(2), target_height: bad) fails :target_height_out_of_range
  for column in 0..4 {
    expect sight(grid, at_corner(2), cell(column, 0), bad) fails :target_height_out_of_range
  }
}

expect "{ViewError.target_height_out_of_range}"
  == "the target height must be from 0 to 100000000000"

test "a bad observer or number of bearings is reported before a bad target height" {
  grid = short_row()
  bad = each(-1, 100_000_000_001)
  expect view(grid, at_corner(-1), target_height: bad) fails :eye_height_out_of_range
  expect sight(grid, at_corner(-1), cell(each(0..4), 0), bad) fails :eye_height_out_of_range
  small_planet = Observer { ..at_corner(2), planet_radius: 1 }
  expect view(grid, small_planet, target_height: bad) fails :grid_larger_than_planet
  expect sight(grid, small_planet, cell(1, 0), bad) fails :grid_larger_than_planet
  expect view(
    grid,
    at_corner(2),
    bearing_count: -1,
    target_height: bad,
  ) fails :bearing_count_out_of_range
}
