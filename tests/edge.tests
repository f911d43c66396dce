// A horizon takes in the ground all the way to where its bearing leaves the grid.

import random
import viewshed { Cell, Grid, Horizon, Observer, Spacing, horizon }
import ./lands { at_corner, cell }

fn plain_with_peak(
  columns: Int,
  rows: Int,
  peak: Cell,
  spacing: Spacing = Spacing.square(30),
) -> Grid {
  var heights: List<i32?> = List.filled(columns * rows, 0)
  heights[peak.row * columns + peak.column] = 3000
  Grid.new(columns, heights, spacing)
}

fn is_far_peak(found: Horizon, peak: Cell) -> Bool {
  found is :known(crest) and crest.ridge == peak and 1.57 < crest.elevation_degrees < 1.60
}

test "a peak on the grid's edge is the horizon on its bearing" {
  peak = cell(3600, 1)
  grid = plain_with_peak(each(3601, 4001), 2, peak)
  for bearing in [90.01591549389984, 90.0159] {
    expect is_far_peak(horizon(grid, at_corner(2), bearing), peak)
  }

  for bearing in [90.0, 90.02] {
    expect horizon(grid, at_corner(2), bearing) is :known(crest) and crest.elevation_degrees < 0.0
  }
}

test "a peak on the edge is the horizon when the land is turned, too" {
  (columns, rows, viewpoint, peak, bearing) = each(
    (2, 3601, cell(0, 0), cell(1, 3600), 179.9841),
    (3601, 2, cell(3600, 1), cell(0, 0), 270.0159),
  )

  grid = plain_with_peak(columns, rows, peak)
  expect is_far_peak(horizon(grid, Observer { viewpoint, eye_height: 2 }, bearing), peak)
}

test "a bearing to either side of a summit finds it a little lower" {
  peak = cell(3600, 1)
  (bearing, elevation, distance) =
    each((90.0159, 1.5856, 108_000.00), (90.016, 1.5831, 107_999.87), (90.02, 1.1825, 107_992.32))

  expect horizon(plain_with_peak(3601, 3, peak), at_corner(2), bearing) is :known(crest)
    and crest.ridge == peak
    and crest.elevation_degrees.is_near(elevation, 0.0001)
    and crest.distance.is_near(distance, 0.01)
}

// The ray may pass a millionth of a cell from the summit for each cell of distance, which takes
// that share off its height.
fn expect_horizon_at(peak: Cell, grid: Grid, viewpoint: Cell) {
  (columns, rows) = (peak.column - viewpoint.column, peak.row - viewpoint.row)
  (east, north) = (F64(columns * grid.spacing.east_west), F64(-rows * grid.spacing.north_south))
  least_height = 3000.0 * (1.0 - 1.001e-6 * F64(max(columns.abs(), rows.abs())))
  bearing = (east.atan2(north).to_degrees() + 360.0) % 360.0
  expect horizon(grid, Observer { viewpoint, eye_height: 0 }, bearing) is :known(crest)
    and crest.ridge == peak
    and crest.elevation_degrees >= least_height.atan2(east.hypot(north)).to_degrees()
}

test "a lone peak on any edge is the horizon, from anywhere that it's aimed at" (seed: u32) {
  var rng = random.new(seed)
  (long, short) = (2 + rng.below(5000), 1 + rng.below(5))
  (columns, rows) = each((long, short), (short, long))
  sides = [1, 22, 31, 1000]
  spacing = Spacing { east_west: sides[rng.below(4)], north_south: sides[rng.below(4)] }
  viewpoint = cell(rng.below(columns), rng.below(rows))
  for column in [0, rng.below(columns), columns - 1] {
    for row in [0, rng.below(rows), rows - 1] {
      peak = cell(column, row)
      if peak == viewpoint { continue }
      expect_horizon_at(peak, plain_with_peak(columns, rows, peak, spacing), viewpoint)
    }
  }
}

// A million cells out, each of these bearings is only just short of a cell's center. A ray to that
// center would leave the grid before it got to the peak.
test "a peak in the far corner is the horizon on a bearing that's very nearly exact" {
  peak = each(cell(9901, 1), cell(500_001, 1), cell(666_667, 2))
  expect_horizon_at(peak, plain_with_peak(peak.column + 1, peak.row + 1, peak), cell(0, 0))
}
