// Checks that a view of a nearly level plain takes at most three times as long as one of open sea.

import random
import viewshed { Cell, Grid }
import ./timing { check_all_is_known, keeps_up, make_grid, on_earth }

fn middle(side: Int) -> Cell { Cell { column: side / 2, row: side / 2 } }

fn patterned_plain(side: Int) -> Grid {
  make_grid(side, side, cell => {
    (x, y) = (cell.column, cell.row)
    i32((x * x + 3 * y * y + x * y) % 7 % 3)
  })
}

fn random_plain(side: Int, middle_height: Int, edit rng: random.Rng) -> Grid {
  make_grid(
    side,
    side,
    cell => i32(if cell == middle(side) { middle_height } else { rng.below(3) }),
  )
}

fn is_quick(title: Str, plain: Grid, eye_height: Int, expected_visible: Int? = none) -> Bool {
  sea = make_grid(plain.columns, plain.rows, _ => 0)
  observer = on_earth(middle(plain.columns), eye_height)
  keeps_up("{title}, from {eye_height} up", plain, sea, observer, seen => {
    check_all_is_known(seen)
    visible = seen.sights.count(sight => sight is :visible)
    if expected_visible is some(expected) and visible != expected {
      panic("{visible} cells are visible, and not {expected}")
    }
  })
}

fn main() -> u8 {
  var rng = random.new(1), code: u8 = 0

  // These put the eye at every level, from below the highest ground to above it.
  for ground in 0..=2 {
    for eye_height in 0..=3 {
      plain = random_plain(901, ground, edit rng)
      if not is_quick("random, standing on {ground}", plain, eye_height) { code = 1 }
    }
  }

  for (side, eye_height, expected) in [(1201, 2, 121), (1201, 0, 7), (3601, 0, 64)] {
    if not is_quick("{side} cells wide", patterned_plain(side), eye_height, expected) { return 1 }
  }

  code
}
