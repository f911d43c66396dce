// Compares the package with a slow model that shares none of its arithmetic. The model walks each
// sight line in equal small moves, and compares heights where the package compares slopes.

import viewshed { Cell, Grid, Observer, Obstruction, sight }
import ./lands { cells_of, random_world }

// A place `move / moves` of the way along a sight line, with the cells that hold it up. Their
// weights add up to `moves`.
pub data Point { move: Int, moves: Int, supports: List<(Cell, Int)> }

// Joins lie along the lines on which `a × column + b × row` is a whole number.
const line_kinds = [(1, 0), (0, 1), (1, 1), (1, -1)]

// A place that's on several joins has a point for each.
pub fn points_between(grid: Grid, start: Cell, end: Cell) -> List<Point> {
  var moves = 1, points = List<Point>()
  for (a, b) in line_kinds {
    lines = max(1, (a * (end.column - start.column) + b * (end.row - start.row)).abs())
    moves *= lines / moves.gcd(lines)
  }

  cells = cells_of(grid)
  for move in 1..moves {
    x = start.column * (moves - move) + end.column * move
    y = start.row * (moves - move) + end.row * move
    for (a, b) in line_kinds {
      if (a * x + b * y) % moves != 0 { continue }
      supports = cells
        .filter(near => (a * near.column + b * near.row) * moves == a * x + b * y)
        .map(
          near => (near, moves - max((near.column * moves - x).abs(), (near.row * moves - y).abs()))
        )
        .filter(((_, weight)) => weight > 0)

      points.push(Point { move, moves, supports })
    }
  }

  points
}

// The height of something `lift` above a cell, less the planet's curve, times twice its radius.
pub fn altitude(grid: Grid, observer: Observer, at: Cell, lift: Int) -> Int? {
  height = lift + try grid.height(at)
  radius = observer.planet_radius else return height
  x = (at.column - observer.viewpoint.column) * grid.spacing.east_west
  y = (at.row - observer.viewpoint.row) * grid.spacing.north_south
  2 * radius * height - x * x - y * y
}

pub fn is_known(grid: Grid, point: Point) -> Bool {
  point.supports.all(((near, _)) => grid.height(near) is not none)
}

fn blocks(grid: Grid, observer: Observer, target: Cell, lift: Int, point: Point) -> Bool? {
  var ground = 0
  for (near, weight) in point.supports { ground += weight * try altitude(grid, observer, near, 0) }
  eye = try altitude(grid, observer, observer.viewpoint, observer.eye_height)
  top = try altitude(grid, observer, target, lift)
  ground > eye * (point.moves - point.move) + top * point.move
}

test "every sight line agrees with the model" (seed: u32) {
  target_height = each(0, 1, 4, 700)
  (grid, observer) = random_world(seed, 8, target_height)
  for target in cells_of(grid) {
    found = sight(grid, observer, target, target_height)
    points = points_between(grid, observer.viewpoint, target)
    has_gap = grid.height(target) is none or points.any(point => not is_known(grid, point))
    blockers = points.filter(point => blocks(grid, observer, target, target_height, point) == true)
    if blockers.is_empty() {
      expect found == if has_gap { :unknown } else { :visible }
      continue
    }

    :hidden(Obstruction { ridge, extra_height, crosses_gap }) =
      found else panic("the model says that {target} is hidden")

    lift = target_height + extra_height
    expect crosses_gap == has_gap
    expect blockers.all(point => blocks(grid, observer, target, lift, point) == false)
    expect blockers.any(point => {
      blocks(grid, observer, target, lift - 1, point) == true
        and point.supports.any(((near, _)) => near == ridge)
    })
  }
}
