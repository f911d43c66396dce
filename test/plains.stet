// Checks that a view of a nearly level plain takes at most three times as long as one of open sea.

import random
import viewshed { Cell, Grid, Observer, Spacing }

const max_slowdown = 3

fn make_grid(side: Int, height_of: fn(Int, Int) -> Int) -> Grid {
  heights = List.filled_by(side * side, at => some(i32(height_of(at % side, at / side))))
  Grid.new(side, heights, Spacing.square(30))
}

fn patterned_plain(side: Int) -> Grid {
  make_grid(side, (x, y) => (x * x + 3 * y * y + x * y) % 7 % 3)
}

fn random_plain(side: Int, middle_height: Int, edit rng: random.Rng) -> Grid {
  make_grid(side, (x, y) => if x == side / 2 and y == side / 2 {
    middle_height
  } else {
    rng.below(3)
  })
}

// Looks from the middle, and returns how long that took and how many cells are visible.
fn time_view(grid: Grid, eye_height: Int) -> (Duration, Int) {
  viewpoint = Cell { column: grid.columns / 2, row: grid.rows / 2 }
  observer = Observer { viewpoint, eye_height, planet_radius: viewshed.earth_radius_meters }
  start = Clock.monotonic()
  seen = viewshed.view(grid, observer, bearing_count: 0)
  took = Clock.monotonic() - start
  if seen.sights.has(:unknown) { panic("no ground is missing") }
  (took, seen.sights.count(sight => sight is :visible))
}

// A busy machine can spoil a comparison, so one that fails is made again, twice.
fn keeps_up(title: Str, plain: Grid, eye_height: Int, expected_visible: Int? = none) -> Bool {
  sea = make_grid(plain.columns, (_, _) => 0)
  for _ in 0..3 {
    (at_sea, _) = time_view(sea, eye_height)
    (took, visible) = time_view(plain, eye_height)
    if expected_visible is some(expected) and visible != expected {
      panic("{visible} cells are visible, and not {expected}")
    }

    Console.print("{title}, from {eye_height} up: {took}, against {at_sea} at sea")
    if took <= at_sea * max_slowdown { return true }
  }

  Console.print("{title}: FAILED, more than {max_slowdown} times as slow")
  false
}

fn main() -> u8 {
  var rng = random.new(1), code: u8 = 0

  // These put the eye at every level, from below the highest ground to above it.
  for ground in 0..=2 {
    for eye_height in 0..=3 {
      plain = random_plain(901, ground, edit rng)
      if not keeps_up("random, standing on {ground}", plain, eye_height) { code = 1 }
    }
  }

  for (side, eye_height, expected) in [(1201, 2, 121), (1201, 0, 7), (3601, 0, 64)] {
    if not keeps_up("{side} cells wide", patterned_plain(side), eye_height, expected) { return 1 }
  }

  code
}
