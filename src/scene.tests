import ./grid { Spacing }

const corner = Cell { column: 0, row: 0 }

fn field() -> Grid {
  Grid.from_rows([[10, none], [15, 12]], Spacing { east_west: 30, north_south: 40 })
}

test "levels are measured from the eye" {
  grid = field()
  scene = Scene.new(grid, Observer { viewpoint: corner, eye_height: 2 })
  expect scene.level(corner) == -2 * scene.levels_per_unit
  expect scene.level(scene.cell_at(0, 1)) == 3 * scene.levels_per_unit
  expect scene.level(scene.cell_at(1, 1)) == 0
  expect scene.level(scene.cell_at(1, 0)) is none
}

test "on a planet, the ground falls by the square of its distance over twice the radius" {
  grid = field()
  scene = Scene.new(grid, Observer { viewpoint: corner, eye_height: 2, planet_radius: 250 })
  expect scene.level(scene.cell_at(1, 1)) == -5 * scene.levels_per_unit
}
