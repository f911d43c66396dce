// Checks that a link across 1,000 cells takes under a twentieth of a second, and that the longest
// link there can be gets an exact answer.

import viewshed { Cell, Grid, Observer, Pinch, Radio, Spacing }

const time_limit = 50ms

const corner = Cell { column: 0, row: 0 }

fn level_land(columns: Int, rows: Int, spacing: Int) -> Grid {
  Grid.new(columns, List.filled(columns * rows, 0), Spacing.square(spacing))
}

// A busy machine can spoil a timing, so the best of several counts.
fn is_quick(title: Str, grid: Grid, observer: Observer, target: Cell, radio: Radio) -> Bool {
  var best = 1h
  for _ in 0..20 {
    start = Clock.monotonic()
    found = viewshed.link(grid, observer, target, radio)
    best = min(best, Clock.monotonic() - start)
    if found.clearance?.tightest is none { panic("the link crosses known ground") }
  }

  Console.print(
    "{title}, to row {target.row}: {best}{if best < time_limit { "" } else { ", FAILED" }}"
  )
  best < time_limit
}

// The middle of this link needs √(10⁶ × 999,998 × 10⁹) / 2, which is 15,811,372,489.4.
fn longest_is_exact() -> Bool {
  grid = level_land(999_999, 1, 1_000_000_000)
  observer = Observer { viewpoint: corner, eye_height: 15_811_372_490 }
  radio = Radio {
    mast_height: observer.eye_height,
    wavelength_millionths: 1_000_000_000_000,
    zone_percentage: 100,
  }

  start = Clock.monotonic()
  found = viewshed.link(grid, observer, Cell { column: 999_998, row: 0 }, radio)
  Console.print("the longest link: {found}, in {Clock.monotonic() - start}")
  found.verdict is :clear
    and found.clearance?.tightest == Pinch { margin: 0, place: Cell { column: 499_999, row: 0 } }
}

fn main() -> u8 {
  var passed = longest_is_exact()

  // The numbers are as wide as they get in the second of these, so its roots are the slowest.
  for (title, spacing, radius, wavelength_millionths) in [
    ("2.4 GHz on Earth", 30, viewshed.radio_earth_radius_meters, 124_914),
    ("the largest numbers", 700_000_000, 100_000_000_000, 1_000_000_000_000),
  ] {
    grid = level_land(1001, 1001, spacing)
    observer = Observer { viewpoint: corner, eye_height: 20, planet_radius: radius }
    radio = Radio { mast_height: 10, wavelength_millionths }
    for row in [0, 617, 999, 1000] {
      if not is_quick(title, grid, observer, Cell { column: 1000, row }, radio) { passed = false }
    }
  }

  if passed { 0 } else { 1 }
}
