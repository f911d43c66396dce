// Times a view of one land against a view of another, for the scripts beside this file.

import viewshed { Cell, Grid, Observer, Spacing, View }

// This is the limit that's promised for plains. Gaps should cost less than twice the time, and the
// rest is for noise.
const max_slowdown = 3

pub fn make_grid(columns: Int, rows: Int, height_of: fn(Cell) -> i32?) -> Grid {
  heights = List.filled_by(columns * rows, at => {
    height_of(Cell { column: at % columns, row: at / columns })
  })

  Grid.new(columns, heights, Spacing.square(30))
}

pub fn on_earth(viewpoint: Cell, eye_height: Int) -> Observer {
  Observer { viewpoint, eye_height, planet_radius: viewshed.earth_radius_meters }
}

// Whether a view of `land` is quick enough beside one of `baseline`, which has no gaps. A busy
// machine can spoil a comparison, so one that fails is made again, twice.
pub fn keeps_up(
  title: Str,
  land: Grid,
  baseline: Grid,
  observer: Observer,
  check: fn(View),
) -> Bool {
  for _ in 0..3 {
    usual = time_view(baseline, observer, check_all_is_known)
    took = time_view(land, observer, check)
    Console.print("{title}: {took}, against {usual}")
    if took <= usual * max_slowdown { return true }
  }

  Console.print("{title}: FAILED, more than {max_slowdown} times as slow")
  false
}

pub fn check_all_is_known(seen: View) {
  if seen.sights.has(:unknown) { panic("no ground is missing") }
}

fn time_view(grid: Grid, observer: Observer, check: fn(View)) -> Duration {
  start = Clock.monotonic()
  seen = viewshed.view(grid, observer, bearing_count: 0)
  took = Clock.monotonic() - start
  if seen.at(observer.viewpoint) is not :visible { panic("the viewpoint's own cell is visible") }
  check(seen)
  took
}
