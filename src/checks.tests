import ./grid { Cell, Spacing }

const corner = Cell { column: 0, row: 0 }

fn field() -> Grid {
  Grid.from_rows([[10, none], [15, 12]], Spacing { east_west: 30, north_south: 40 })
}

test "the observer has to stand on known ground" {
  grid = field()
  outside = Observer { viewpoint: Cell { column: each(-1, 2), row: 0 }, eye_height: 0 }
  expect check_sight(grid, outside, 0) fails :viewpoint_outside_grid
  in_gap = Observer { viewpoint: Cell { column: 1, row: 0 }, eye_height: 0 }
  expect check_sight(grid, in_gap, 0) fails :viewpoint_has_no_height
}

test "an eye below the ground or beyond the limit is refused" {
  grid = field()
  observer = Observer { viewpoint: corner, eye_height: each(-1, max_eye_height + 1) }
  expect check_sight(grid, observer, 0) fails :eye_height_out_of_range
}

test "a radius that can't be right is refused" {
  grid = field()
  var observer = Observer { viewpoint: corner, eye_height: 0 }
  observer.planet_radius = each(-1, 0, max_radius + 1)
  expect check_sight(grid, observer, 0) fails :radius_out_of_range
  observer.planet_radius = 5
  expect check_sight(grid, observer, 0) fails :grid_larger_than_planet
}

test "a grid may be seven radii long either way, and no longer" {
  (east_west, north_south) = each((1, 0), (0, 1))
  observer = Observer { viewpoint: corner, eye_height: 0, planet_radius: 10 }
  fitting = Grid.new(2, [0, 0, 0, 0], Spacing.square(70))
  expect check_sight(fitting, observer, 0) succeeds
  spacing = Spacing { east_west: 70 + east_west, north_south: 70 + north_south }
  too_long = Grid.new(2, [0, 0, 0, 0], spacing)
  expect check_sight(too_long, observer, 0) fails :grid_larger_than_planet
}
