import ./grid { Grid, Spacing }
import ./scene { Observer }

const at_corner = Observer { viewpoint: Cell { column: 0, row: 0 }, eye_height: 0 }

fn land(rows: [List<i32?>]) -> Grid { Grid.from_rows(rows, Spacing.square(1)) }

test "the ground between two cells is interpolated" {
  grid = land([[0, 30, 0, 0], [0, 60, 0, 0]])
  scene = Scene.new(grid, at_corner)
  expect Ray { east: 3, south: 1 }.profile(scene).steepest
    == Crossing { axis: :ahead, step: 1, rise: 3 * 40 * scene.levels_per_unit }
}

test "a ray through a cell's center isn't troubled by missing neighbors" {
  grid = land([[0, 0, none], [0, 5, 0], [none, 0, 0]])
  scene = Scene.new(grid, at_corner)
  expect not Ray { east: 2, south: 2 }.profile(scene).crosses_gap
  expect Ray { east: 2, south: 1 }.profile(scene).crosses_gap
  causeway = land([[none, none, none], [0, 5, 0], [none, none, none]])
  on_causeway = Scene.new(causeway, Observer { ..at_corner, viewpoint: Cell { column: 0, row: 1 } })
  expect not Ray { east: 2, south: 0 }.profile(on_causeway).crosses_gap
}

test "a ray between the corners of missing cells crosses a gap" {
  grid = land([[0, none, none], [none, 5, none], [none, none, 0]])
  expect Ray { east: 2, south: each(1, 2) }.profile(Scene.new(grid, at_corner)).crosses_gap
}

test "a thin wall counts in full when a ray crosses it at a shallow angle" {
  grid = land([[0, 0, 0, 0], [9, 9, 9, 9], [0, 0, 0, 0]])
  scene = Scene.new(grid, Observer { ..at_corner, eye_height: 2 })
  expect Ray { east: 3, south: 2 }.profile(scene).steepest
    == Crossing { axis: :aside, step: 1, rise: 2 * 7 * scene.levels_per_unit }
}

test "the steepest crossing isn't always the highest, and the farther wins a tie" {
  grid = land([[0, 3, 6, 8, 0]])
  scene = Scene.new(grid, at_corner)
  expect Ray { east: 4, south: 0 }.profile(scene).steepest?.step == 2
}

test "a ridge is the higher cell beside the crossing, or else the closer" {
  (southern_height, row) = each((i32(4), 0), (i32(5), 0), (i32(6), 1))
  grid = land([[0, 5, 0, 0], [0, southern_height, 0, 0]])
  scene = Scene.new(grid, at_corner)
  ray = Ray { east: 3, south: 1 }
  expect ray.ridge(scene, try ray.crossing(scene, :ahead, 1)) == Cell { column: 1, row }
}

test "of two equally high cells, the closer to the line is named, or midway the nearer to the eye" {
  grid = land([[0, 5, 5, 5, 0], [0, 5, 5, 5, 0]])
  scene = Scene.new(grid, at_corner)
  ray = Ray { east: 4, south: 1 }
  (column, row) = each((1, 0), (2, 0), (3, 1))
  expect ray.ridge(scene, try ray.crossing(scene, :ahead, column)) == Cell { column, row }
}
