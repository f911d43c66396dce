import viewshed { Cell, Grid, Observer, Spacing, ViewError, horizon, sight }
import ./lands { at_corner, cell, cells_of, is_known_at, land, later_neighbors, random_world }

test "bearings run clockwise from north, and wrap around" {
  grid = land([[0, 10, 0], [-10, 0, 0], [0, 10, 0]], 10)
  observer = Observer { viewpoint: cell(1, 1), eye_height: 0 }
  north = each(0.0, -360.0, 720.0)
  expect is_known_at(horizon(grid, observer, north), cell(1, 0), 10.0, 45.0)
  expect is_known_at(horizon(grid, observer, north + 45.0), cell(1, 0), 7.071, 35.264)
  expect is_known_at(horizon(grid, observer, north + 90.0), cell(2, 1), 10.0, 0.0)
  expect is_known_at(horizon(grid, observer, north + 180.0), cell(1, 2), 10.0, 45.0)
  expect is_known_at(horizon(grid, observer, north + 270.0), cell(0, 1), 10.0, -45.0)
}

test "bearings and distances allow for cells that aren't square" {
  grid = Grid.from_rows([[0, 0], [0, 50]], Spacing { east_west: 30, north_south: 40 })
  bearing = F64(30).atan2(-40.0).to_degrees()
  expect is_known_at(horizon(grid, at_corner(0), bearing), cell(1, 1), 50.0, 45.0)
}

test "a near hill is the horizon until the eye rises enough to see a far one" {
  grid = land([[0, 10, 0, 20, 0]], 10)
  expect is_known_at(horizon(grid, at_corner(0), 90.0), cell(1, 0), 10.0, 45.0)
  expect is_known_at(horizon(grid, at_corner(20), 90.0), cell(3, 0), 30.0, 0.0)
}

// The dip is acos(radius / (radius + height)).
test "from 100 meters up, the sea's horizon dips by 0.321 degrees" {
  sea = Grid.new(1, List.filled(500, 0), Spacing.square(100))
  observer = Observer { ..at_corner(100), planet_radius: viewshed.earth_radius_meters }
  expect is_known_at(horizon(sea, observer, 180.0), cell(0, 357), 35_700.0, -0.321)
}

test "a peak at the far end of the longest grid is the horizon" {
  (columns, bearing, peak) = each((1_000_000, 90.0, cell(999_999, 0)), (1, 180.0, cell(0, 999_999)))
  var heights: List<i32?> = List.filled(1_000_000, 0)
  heights[999_999] = 999_999
  grid = Grid.new(columns, heights, Spacing.square(1))
  expect is_known_at(horizon(grid, at_corner(0), bearing), peak, 999_999.0, 45.0)
}

test "a gap before or after the crest leaves the horizon in doubt" {
  grid = each(land([[0, none, 5, 0]]), land([[0, 0, 5, none]]))
  expect horizon(grid, at_corner(0), 90.0) is :at_least(crest) and crest.ridge == cell(2, 0)
}

test "there's no horizon where there's no known ground" {
  expect horizon(land([[0, none], [0, 0]]), at_corner(0), each(0.0, 89.0, 90.0, 181.0)) is :unknown
}

test "a bearing has to be a finite number" {
  bearing = each(0.0 / 0.0, F64.infinity())
  expect horizon(land([[0]]), at_corner(0), bearing) fails :bearing_not_finite
}

test "each fault of the observer is reported in turn, before a bad bearing" {
  (grid, bearing) = (land([[0, 5, none]], 30), F64.infinity())
  (column, eye_height, planet_radius, expected) = each(
    (3, -1, 0, ViewError.viewpoint_outside_grid),
    (2, -1, 0, ViewError.viewpoint_has_no_height),
    (0, -1, 0, ViewError.eye_height_out_of_range),
    (0, 2, 0, ViewError.radius_out_of_range),
    (0, 2, 8, ViewError.grid_larger_than_planet),
    (0, 2, 9, ViewError.bearing_not_finite),
  )

  observer = Observer { viewpoint: cell(column, 0), eye_height, planet_radius }
  expect horizon(grid, observer, bearing) fails error and error == expected
}

// A model in floats, which intersects the bearing with each join between neighboring cells. It
// returns the elevation of each place where they meet, or none where a height is missing.
fn elevations(grid: Grid, observer: Observer, bearing_degrees: F64) -> List<F64?> {
  angle = bearing_degrees.to_radians()
  var found = List<F64?>()
  for a in cells_of(grid) {
    for b in later_neighbors(a) {
      (a_ahead, a_right, a_up) = locate(grid, observer, angle, a)
      (b_ahead, b_right, b_up) = locate(grid, observer, angle, b)
      share = a_right / (a_right - b_right)
      ahead = a_ahead + share * (b_ahead - a_ahead)
      if not (grid.has(b) and 0.0 < share < 1.0 and ahead > 0.0) { continue }
      found.push(
        if a_up is some(start) and b_up is some(end) {
          (start + share * (end - start)).atan2(ahead).to_degrees()
        } else {
          none
        }
      )
    }
  }

  found
}

// How far a cell is ahead of the eye, to its right and above it.
fn locate(grid: Grid, observer: Observer, angle: F64, at: Cell) -> (F64, F64, F64?) {
  east = F64((at.column - observer.viewpoint.column) * grid.spacing.east_west)
  north = F64((observer.viewpoint.row - at.row) * grid.spacing.north_south)
  drop = observer.planet_radius.map(radius => (east * east + north * north) / F64(2 * radius))
  ground = grid.height(observer.viewpoint) else panic("the viewpoint has a height")
  up = grid.height(at).map(height => F64(height - ground - observer.eye_height) - (drop else 0.0))
  (east * angle.sin() + north * angle.cos(), east * angle.cos() - north * angle.sin(), up)
}

test "the horizon agrees with the model" (seed: u32) {
  (grid, observer) = random_world(seed, 8)

  // Floats can't tell which side of a center a line passes, and these bearings all miss them.
  for sector in 0..18 {
    bearing = 20.0 * F64(sector) + 2.5
    model = elevations(grid, observer, bearing)
    highest = model.filter_map(elevation => elevation).max_by(elevation => elevation)
    found = horizon(grid, observer, bearing)
    match found {
      :unknown => expect highest is none
      :known(crest) | :at_least(crest) => {
        // A ray may be a millionth off its bearing, and these cliffs magnify that 1,000 times.
        expect (crest.elevation_degrees - try highest).abs() < 0.1
        expect (found is :at_least(_)) == model.any(elevation => elevation is none)
      }
    }
  }
}
