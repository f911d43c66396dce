// The ground joins each cell to its diagonal neighbors too, so a wall has no holes at its corners.

import viewshed { Cell, Grid, Observer, Spacing, horizon, view }
import ./lands { at_corner, cell, cells_of, checked_view, hidden, is_known_at, land }

test "two cells that touch at a corner block a line between them, from either side" {
  grid = land([[0, 1000], [1000, 0]], 30)
  expect checked_view(grid, at_corner(2)).at(cell(1, 1)) == hidden(cell(1, 0), 1998)
  expect is_known_at(horizon(grid, at_corner(2), 135.0), cell(1, 0), 21.213, 88.782)
  opposite = Observer { viewpoint: cell(1, 1), eye_height: 2 }
  expect checked_view(grid, opposite).at(cell(0, 0)) == hidden(cell(1, 0), 1998)
}

test "the level floor of a narrow diagonal valley is hidden, as if by such walls" {
  heights = List.filled_by(81, at => some(i32(7 * (at / 9 - at % 9).abs())))
  grid = Grid.new(9, heights, Spacing.square(30))
  expect checked_view(grid, at_corner(2)).at(cell(1, 1)) == hidden(cell(1, 0), 12)
  expect checked_view(grid, at_corner(2)).at(cell(8, 8)) == hidden(cell(1, 0), 82)
}

const in_the_middle = Observer { viewpoint: cell(50, 50), eye_height: 170 }

fn cells_from_middle(at: Cell) -> Int { (at.column - 50).abs() + (at.row - 50).abs() }

// Level ground in centimeters, with a diamond around its middle.
fn hedged(height: i32?) -> Grid {
  heights = List.filled_by(101 * 101, at => {
    if cells_from_middle(cell(at % 101, at / 101)) == 20 { height } else { some(i32(0)) }
  })

  Grid.new(101, heights, Spacing.square(200))
}

test "a diagonal hedge hides all that's outside it, and is the whole skyline" {
  grid = hedged(300)
  seen = view(grid, in_the_middle)
  expect seen.sights.count(found => found is :hidden(_)) == 9360
  expect cells_of(grid).all(at => (seen.at(at) == :visible) == (cells_from_middle(at) <= 20))
  expect seen.skyline.count(
    point => point.horizon is :known(crest) and crest.elevation_degrees > 0.0
  ) == 360
}

test "a diagonal band of missing cells leaves all that's outside it unknown" {
  grid = hedged(none)
  seen = view(grid, in_the_middle)
  expect cells_of(grid).count(at => cells_from_middle(at) > 20 and seen.at(at) == :unknown) == 9360
}

test "a ridge on a diagonal is the end that's closer to the line, or else the more northern" {
  grid = land([[0, 0, 0, 3], [0, 0, 3, 0], [0, 3, 0, 0], [3, 0, 0, 0]], 30)
  expect checked_view(grid, at_corner(2)).at(cell(3, 2)) == hidden(cell(2, 1), 4)
  expect checked_view(grid, at_corner(2)).at(cell(2, 3)) == hidden(cell(1, 2), 4)
  expect checked_view(grid, at_corner(2)).at(cell(3, 3)) == hidden(cell(2, 1), 4)
}

// The line to (3, 1) passes through the middle of the four cells in columns 1 and 2.
test "where two diagonals cross, both count" {
  falling = land([[0, 6, 0, 0], [0, 0, 12, 0]])
  expect checked_view(falling, at_corner(0)).at(cell(3, 1)) == hidden(cell(2, 1), 18)
  rising = land([[0, 0, 6, 0], [0, 12, 0, 0]])
  expect checked_view(rising, at_corner(0)).at(cell(3, 1)) == hidden(cell(1, 1), 18)
  half_known = land([[0, 6, none, 0], [0, 0, 12, 0]])
  expect checked_view(half_known, at_corner(0)).at(cell(3, 1)) == hidden(cell(2, 1), 18, true)
}

test "a diagonal with a missing end is missing data" {
  level = land([[0, 0, none], [0, 0, 0]], 30)
  expect checked_view(level, at_corner(2)).at(cell(1, 1)) == :visible
  expect checked_view(level, at_corner(2)).at(cell(2, 1)) == :unknown
  raised = land([[0, 9, none], [0, 0, 0]], 30)
  expect checked_view(raised, at_corner(2)).at(cell(2, 1)) == hidden(cell(1, 0), 14, true)
}

test "all of an even slope is visible from the ground" {
  heights = List.filled_by(25, at => some(i32(3 * (at % 5) + 2 * (at / 5))))
  observer = Observer { viewpoint: cell(2, 2), eye_height: 0 }
  seen = view(Grid.new(5, heights, Spacing.square(30)), observer)
  expect seen.sights.all(found => found == :visible)
}

test "a diagonal runs straight between cells that curvature has lowered" {
  observer = Observer { ..at_corner(0), planet_radius: 1000 }
  expect checked_view(land([[0, 0], [0, 0]], 1000), observer).at(cell(1, 1)) == :visible
  expect checked_view(land([[0, 0], [1, 0]], 1000), observer).at(cell(1, 1))
    == hidden(cell(0, 1), 1)
}
