// A horizon takes in the ground all the way to where its bearing leaves the grid.

import viewshed { Cell, Grid, Horizon, Observer, Spacing, horizon }
import ./lands { at_corner, cell }

fn plain_with_peak(columns: Int, rows: Int, peak: Cell) -> Grid {
  var heights: List<i32?> = List.filled(columns * rows, 0)
  heights[peak.row * columns + peak.column] = 3000
  Grid.new(columns, heights, Spacing.square(30))
}

fn is_far_peak(found: Horizon, peak: Cell) -> Bool {
  found is :known(crest) and crest.ridge == peak and 1.57 < crest.elevation_degrees < 1.60
}

test "a peak on the grid's edge is the horizon on its bearing" {
  peak = cell(3600, 1)
  grid = plain_with_peak(each(3601, 4001), 2, peak)
  for bearing in [90.01591549389984, 90.0159] {
    expect is_far_peak(horizon(grid, at_corner(2), bearing), peak)
  }

  for bearing in [90.0, 90.02] {
    expect horizon(grid, at_corner(2), bearing) is :known(crest) and crest.elevation_degrees < 0.0
  }
}

test "a peak on the edge is the horizon when the land is turned, too" {
  (columns, rows, viewpoint, peak, bearing) = each(
    (2, 3601, cell(0, 0), cell(1, 3600), 179.9841),
    (3601, 2, cell(3600, 1), cell(0, 0), 270.0159),
  )

  grid = plain_with_peak(columns, rows, peak)
  expect is_far_peak(horizon(grid, Observer { viewpoint, eye_height: 2 }, bearing), peak)
}
