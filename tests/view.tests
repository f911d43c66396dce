import random
import viewshed { Grid, Observer, Sight, Spacing, horizon, view }
import ./lands { at_corner, cell, cells_of, checked_view, hidden, land, random_world }

test "a view agrees with each sight line" (seed: u32) {
  (grid, observer) = random_world(seed, 24)
  _ = checked_view(grid, observer, bearing_count: 0)
}

test "a view of targets agrees with each sight line, and keeps its skyline" (seed: u32) {
  target_height = each(1, 4, 700)
  (grid, observer) = random_world(seed, 24, target_height)
  seen = checked_view(grid, observer, bearing_count: 8, target_height: target_height)
  expect seen.skyline == view(grid, observer, bearing_count: 8).skyline
}

test "a taller target is never hidden where a shorter one was visible" (
  seed: u32,
  short: u8,
  lift: u8,
) {
  (grid, observer) = random_world(seed, 16, Int(short) + lift)
  before = view(grid, observer, bearing_count: 0, target_height: short)
  after = view(grid, observer, bearing_count: 0, target_height: Int(short) + lift)
  for target in cells_of(grid) {
    if before.at(target) == :visible { expect after.at(target) == :visible }
  }
}

test "a view with many wedges and long runs agrees with each sight line" {
  (grid, observer) = random_world(u32(each(0..24)), 120)
  _ = checked_view(grid, observer)
}

test "a view of a nearly level plain on Earth agrees with each sight line" (seed: u32) {
  var rng = random.new(seed), heights = List<i32?>()
  for _ in 0..50 * 12 { heights.push(i32(rng.below(3))) }
  grid = Grid.new(50, heights, Spacing.square([30, 300][rng.below(2)]))
  observer = Observer { ..at_corner(rng.below(4)), planet_radius: viewshed.earth_radius_meters }
  _ = checked_view(grid, observer, bearing_count: 0)
}

test "a plain with gaps has the same cells in view however it's searched" {
  heights = List.filled_by(61 * 61, at => {
    (x, y) = (at % 61, at / 61)
    if (3 * x + 5 * y) % 97 == 0 { none } else { some(i32((x * x + 3 * y * y + x * y) % 7 % 3)) }
  })

  grid = Grid.new(61, heights, Spacing.square(300))
  observer = Observer { viewpoint: cell(30, 30), eye_height: 2, planet_radius: 6_371_000 }
  (target_height, counts, extra_height) = each((0, (51, 3632, 38), 6), (2, (522, 3027, 172), 4))
  seen = view(grid, observer, target_height: target_height)
  expect seen.sights.count(found => found is :visible) == counts.0
  expect seen.sights.count(found => found is :hidden(_)) == counts.1
  expect seen.sights.count(found => found is :unknown) == counts.2
  expect seen.at(cell(60, 41)) == hidden(cell(41, 34), extra_height)
}

test "a view of a long grid agrees with each sight line" (seed: u32) {
  (square, observer) = random_world(seed, 30)
  size = square.columns * square.rows
  width = min(size, each(1, 2, 7, 60, 200))
  heights = cells_of(square)[..size - size % width].map(at => square.height(at))
  grid = Grid.new(width, heights, square.spacing)
  known = cells_of(grid).filter(at => grid.height(at) is not none)
  if known.is_empty() { return }
  moved = Observer {
    viewpoint: known[Int(seed) % known.size],
    eye_height: observer.eye_height,
    planet_radius: observer.planet_radius.map(radius => 20 * radius),
  }

  _ = checked_view(grid, moved, bearing_count: 0)
}

test "a cell outside the view is unknown" {
  seen = view(land([[0, 0], [0, 0]]), at_corner(1))
  outside = each(-1, 2, Int.max_value())
  expect seen.at(cell(outside, 0)) == :unknown and seen.at(cell(0, outside)) == :unknown
}

test "the skyline has the horizon on evenly spaced bearings" (seed: u32) {
  (grid, observer) = random_world(seed, 9)
  skyline = view(grid, observer, bearing_count: 5).skyline
  expect skyline.map(point => point.bearing_degrees) == [0.0, 72.0, 144.0, 216.0, 288.0]
  for point in skyline {
    expect point.horizon == horizon(grid, observer, point.bearing_degrees)
  }
}

test "a lone cell sees itself, and no horizon on any of 360 bearings" {
  seen = view(land([[3]]), at_corner(0))
  expect seen.sights == [:visible]
  expect seen.skyline.size == 360 and seen.skyline.all(point => point.horizon is :unknown)
}

test "a negative number of bearings is refused" {
  expect view(land([[3]]), at_corner(0), bearing_count: -1) fails :bearing_count_out_of_range
}

test "a view can have a million bearings, and no more" {
  grid = land([[0, 0], [0, 0]], 30)
  expect view(grid, at_corner(2), bearing_count: 1_000_000).skyline.size == 1_000_000
  for bearing_count in [1_000_001, 1_000_000_000_000, 1 << 56] {
    expect view(grid, at_corner(2), bearing_count) fails :bearing_count_out_of_range
  }
}

test "a view agrees with each sight line at the limits of every length" {
  (low, high) = (i32.min_value(), i32.max_value())
  grid =
    land([[low, high, low, high], [high, low, none, low], [low, high, high, low]], 1_000_000_000)
  planet_radius = each(some(500_000_000), some(100_000_000_000), none)
  highest = planet_radius.map(radius => radius / 10) else 100_000_000_000
  observer = Observer { ..at_corner(each(0, highest)), planet_radius }
  target_height = each(0, highest)
  _ = checked_view(grid, observer, target_height: target_height)
}

// Walking every line across this sea would take far longer than a test may run.
test "a view from the shore over a wide sea of missing cells is quick" {
  var heights: List<i32?> = List.filled(100_000, none)
  heights[0] = 30
  seen = view(Grid.new(heights.size, heights, Spacing.square(30)), at_corner(2), bearing_count: 0)
  expect seen.sights[0] == :visible and seen.sights[1..].all(found => found == :unknown)
}

// No line within this strip touches its border, so none has a reason to look at every step.
test "a view along a strip with a border of missing cells is quick" {
  (columns, rows) = (8000, 24)
  heights =
    List.filled_by(columns * rows, at => if at / columns is 0 | 23 { none } else { some(i32(0)) })
  observer = Observer { viewpoint: cell(0, 12), eye_height: 2 }
  seen = view(Grid.new(columns, heights, Spacing.square(1)), observer, bearing_count: 0)
  expect seen.sights == heights.map(height => if height is none { Sight.unknown } else { :visible })
}
