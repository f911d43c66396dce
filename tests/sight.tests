import viewshed { Cell, Grid, Observer, Obstruction, Sight, Spacing, sight }
import ./lands { at_corner, cell, cells_of, hidden, land, on_planet_for, random_world }

test "level ground is visible even from an eye on the ground" {
  grid = land([[7, 7, 7, 7], [7, 7, 7, 7], [7, 7, 7, 7]])
  for target in cells_of(grid) { expect sight(grid, at_corner(0), target) == :visible }
}

test "a ridge hides the valley behind it, but not the peak beyond" {
  grid = land([[0, 0, 5, 0, 0, 30]])
  expect sight(grid, at_corner(2), cell(2, 0)) == :visible
  expect sight(grid, at_corner(2), cell(3, 0)) == hidden(cell(2, 0), 7)  // 6.5 is rounded up.
  expect sight(grid, at_corner(2), cell(4, 0)) == hidden(cell(2, 0), 8)
  expect sight(grid, at_corner(2), cell(5, 0)) == :visible
}

test "of several ridges, the one that looks highest is reported" {
  expect sight(land([[0, 1, 6, 7, 0]]), at_corner(0), cell(4, 0)) == hidden(cell(2, 0), 12)
}

// The line crosses column 1, then row 1, then column 2. The first two of those tie in one grid, and
// the last two in the other.
test "of a row and a column that look equally high, the farther is reported" {
  (grid, ridge) = each(
    (land([[0, 4, 0, 0], [0, 4, 8, 0], [0, 0, 0, 0]]), cell(2, 1)),
    (land([[0, 0, 0, 0], [0, 5, 7, 0], [0, 0, 10, 0]]), cell(2, 2)),
  )

  expect sight(grid, at_corner(0), cell(3, 2)) == hidden(ridge, 12)
  expect viewshed.view(grid, at_corner(0)).at(cell(3, 2)) == hidden(ridge, 12)
}

test "a line between two cells meets the ground between their heights" {
  expect sight(land([[0, 0, 0], [0, 10, 0]]), at_corner(0), cell(2, 1)) == hidden(cell(1, 1), 10)
}

test "a line across missing data is unknown" {
  expect sight(land([[0, none, 0]]), at_corner(1000), cell(2, 0)) == :unknown
  expect sight(land([[0, none, none], [0, 99, 0]]), at_corner(0), cell(2, 1)) == :unknown
}

test "a peak beside a gap blocks a line that crosses a known diagonal from it" {
  grid = land([[0, none, 0], [0, 99, 0]])
  expect sight(grid, at_corner(0), cell(2, 1)) == hidden(cell(1, 1), 99, true)
}

test "known ground blocks a line on either side of a gap" {
  expect sight(land([[0, 2, none, 0]]), at_corner(0), cell(3, 0)) == hidden(cell(1, 0), 6, true)
  expect sight(land([[0, none, 2, 0]]), at_corner(0), cell(3, 0)) == hidden(cell(2, 0), 3, true)
}

test "a target with no height is unknown, even behind a ridge" {
  target = cell(each(2, 3, -1, Int.min_value(), Int.max_value()), 0)
  expect sight(land([[0, 99, none]]), at_corner(0), target) == :unknown
}

// A navigator's tables give 3.57 km times the square root of the height in meters.
test "from 100 meters up, the sea is visible for 35.7 km" {
  sea = Grid.new(715, List.filled(715, 0), Spacing.square(100))
  observer = Observer { ..at_corner(100), planet_radius: viewshed.earth_radius_meters }
  expect sight(sea, observer, cell(357, 0)) == :visible
  expect sight(sea, observer, cell(358, 0)) == hidden(cell(357, 0), 1)
  expect sight(sea, observer, cell(713, 0)) == hidden(cell(357, 0), 100)
  expect sight(sea, at_corner(100), cell(713, 0)) == :visible
}

// The tables give 3.57 km times the square root of the height with no air, 3.86 for light and 4.12
// for radio. Their last digit is worth 100 meters here.
test "the air bends light past the sea's horizon, and radio farther still" {
  (planet_radius, range) = each(
    (viewshed.earth_radius_meters, 35_700),
    (viewshed.optical_earth_radius_meters, 38_600),
    (viewshed.radio_earth_radius_meters, 41_200),
  )

  sea = Grid.new(1000, List.filled(1000, 0), Spacing.square(50))
  observer = Observer { ..at_corner(100), planet_radius }
  expect sight(sea, observer, cell(range / 50 - 1, 0)) == :visible
  expect sight(sea, observer, cell(range / 50 + 1, 0)) is :hidden(_)
}

test "the radii are the Earth's mean radius, and 7/6 and 4/3 of it" {
  expect viewshed.earth_radius_meters == 6_371_000
  expect viewshed.optical_earth_radius_meters == 7_432_833
  expect viewshed.radio_earth_radius_meters == 8_494_666
}

test "raising the eye never hides a visible cell" (seed: u32, lift: u8) {
  (grid, drawn) = random_world(seed, 9)
  observer = on_planet_for(drawn, drawn.eye_height + lift)
  higher = Observer { ..observer, eye_height: observer.eye_height + lift }
  for target in cells_of(grid) {
    if sight(grid, observer, target) == :visible { expect sight(grid, higher, target) == :visible }
  }
}

fn raised(grid: Grid, target: Cell, lift: Int) -> Grid {
  heights = cells_of(grid).map(at => {
    grid.height(at).map(height => if at == target { i32(height + lift) } else { height })
  })

  Grid.new(grid.columns, heights, grid.spacing)
}

test "a target is seen as its cell would be, if that alone were so much higher" (
  seed: u32,
  target_height: u8,
) {
  (grid, observer) = random_world(seed, 9, target_height)
  for target in cells_of(grid) {
    expect sight(grid, observer, target, target_height)
      == sight(raised(grid, target, target_height), observer, target)
  }
}

test "the extra height is enough, and one unit less isn't" (seed: u32) {
  (grid, observer) = random_world(seed, 9)
  for target in cells_of(grid) {
    :hidden(Obstruction { ridge, extra_height, crosses_gap }) =
      sight(grid, observer, target) else continue

    enough = sight(raised(grid, target, extra_height), observer, target)
    expect enough == if crosses_gap { Sight.unknown } else { Sight.visible }
    too_low = sight(raised(grid, target, extra_height - 1), observer, target)
    expect too_low == hidden(ridge, 1, crosses_gap)
  }
}

test "on a flat world, two places on the ground see each other or neither does" (seed: u32) {
  (grid, Observer { viewpoint, .. }) = random_world(seed, 9)
  for target in cells_of(grid) {
    if grid.height(target) is none { continue }
    there = sight(grid, Observer { viewpoint, eye_height: 0 }, target)
    back = sight(grid, Observer { viewpoint: target, eye_height: 0 }, viewpoint)
    expect (there == :visible) == (back == :visible) and (there == :unknown) == (back == :unknown)
  }
}

test "the tallest cliff at the start of the longest line gives an exact answer" {
  var heights: List<i32?> = List.filled(1_000_000, i32.min_value())
  heights[1] = i32.max_value()
  grid = Grid.new(heights.size, heights, Spacing.square(1_000_000_000))
  expect sight(grid, at_corner(0), cell(999_999, 0)) is :hidden(obstruction)
    and obstruction.extra_height == 999_999 * ((1 << 32) - 1)
}

// From the ground, the first cell is the ridge. It has fallen by 5 million, and the last by 700²
// times that.
test "the longest line around the largest planet gives an exact answer" {
  grid = Grid.new(701, List.filled(701, 0), Spacing.square(1_000_000_000))
  observer = Observer { ..at_corner(0), planet_radius: 100_000_000_000 }
  expect sight(grid, observer, cell(700, 0)) is :hidden(obstruction)
    and obstruction.extra_height == 5_000_000 * (700 * 700 - 700)
}
