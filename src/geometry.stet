// Where the ground lies under a ray. The claims are written in these terms, which use exact
// arithmetic and none of the code that they judge.

part proofs/geometry

import ./grid { Cell }
import ./ray { Axis, Ray }
import ./scene { Scene, max_radius }

// The number of levels in one unit of height.
pub spec fn unit(scene: Scene) -> Int { 2 * (scene.observer.planet_radius else max_radius) }

// How far a cell is above the eye, once it has fallen by distance² / (2 × radius).
pub spec fn level_at(scene: Scene, east: Int, south: Int) -> Int? {
  viewpoint = scene.observer.viewpoint
  eye = scene.observer.eye_height + try scene.grid.height_at(viewpoint.column, viewpoint.row)
  height = try scene.grid.height_at(viewpoint.column + east, viewpoint.row + south)
  x = east * scene.grid.spacing.east_west
  y = south * scene.grid.spacing.north_south
  fall = if scene.observer.planet_radius is none { 0 } else { x * x + y * y }
  (height - eye) * unit(scene) - fall
}

// A ray goes `ahead` by its columns or its rows, whichever are more, and `aside` by the others.
pub spec fn steps(ray: Ray, axis: Axis) -> Int {
  ahead = max(ray.east.abs(), ray.south.abs())
  aside = min(ray.east.abs(), ray.south.abs())
  match axis {
    :ahead => ahead
    :aside => aside
    :sum => ahead + aside
    :difference => ahead - aside
  }
}

// How far east and south a cell is, given how far ahead and aside.
pub spec fn offset_of(ray: Ray, ahead: Int, aside: Int) -> (Int, Int) {
  (x, y) = if ray.south.abs() > ray.east.abs() { (aside, ahead) } else { (ahead, aside) }
  (if ray.east < 0 { -x } else { x }, if ray.south < 0 { -y } else { y })
}

// How far ahead and aside a cell is, of those in the line that a ray crosses at `step`.
pub spec fn place_in_line(axis: Axis, step: Int, side: Int) -> (Int, Int) {
  match axis {
    :ahead => (step, side)
    :aside => (side, step)
    :sum => (step - side, side)
    :difference => (step + side, side)
  }
}

pub spec fn level_toward(scene: Scene, ray: Ray, ahead: Int, aside: Int) -> Int? {
  (east, south) = offset_of(ray, ahead, aside)
  level_at(scene, east, south)
}

pub spec fn level_beside(scene: Scene, ray: Ray, axis: Axis, step: Int, side: Int) -> Int? {
  (ahead, aside) = place_in_line(axis, step, side)
  level_toward(scene, ray, ahead, aside)
}

// The `side` at which a ray crosses a line, times the ray's number of steps.
pub spec fn side_crossed(ray: Ray, axis: Axis, step: Int) -> Int {
  step * steps(ray, if axis is :aside { :ahead } else { :aside })
}

// The level of the ground that a ray crosses at `step`, times the ray's number of steps.
pub spec fn ground(scene: Scene, ray: Ray, axis: Axis, step: Int) -> Int? {
  count = steps(ray, axis)
  if count == 0 { return none }
  aside = side_crossed(ray, axis, step)
  before = try level_beside(scene, ray, axis, step, aside / count)
  if aside % count == 0 { return before * count }
  after = try level_beside(scene, ray, axis, step, aside / count + 1)
  before * count + (after - before) * (aside % count)
}

// A strip is the land from one step ahead up to the next.
pub spec fn is_in_strip(ray: Ray, axis: Axis, step: Int, strip: Int) -> Bool {
  strip * steps(ray, axis) <= step * steps(ray, :ahead) < (strip + 1) * steps(ray, axis)
}

pub spec fn is_over_grid(scene: Scene, ray: Ray, axis: Axis, step: Int) -> Bool {
  count = steps(ray, axis)
  viewpoint = scene.observer.viewpoint
  0 <= viewpoint.column * count + ray.east * step <= (scene.grid.columns - 1) * count
    and 0 <= viewpoint.row * count + ray.south * step <= (scene.grid.rows - 1) * count
}

// Whether the ray passes over part of the grid whose height is missing.
pub spec fn meets_gap(scene: Scene, ray: Ray) -> Bool {
  any axis: Axis {
    any step in 1..steps(ray, axis) {
      is_over_grid(scene, ray, axis, step) and ground(scene, ray, axis, step) is none
    }
  }
}

// Whether known ground at `step` is above the line from the eye to `lift` above the ray's last
// cell.
pub spec fn blocks(scene: Scene, ray: Ray, axis: Axis, step: Int, lift: Int) -> Bool {
  ground(scene, ray, axis, step) is some(rise)
    and level_at(scene, ray.east, ray.south) is some(target)
    and rise > (target + lift * unit(scene)) * step
}

pub spec fn is_blocked(scene: Scene, ray: Ray, lift: Int) -> Bool {
  any axis: Axis {
    any step in 1..steps(ray, axis) { blocks(scene, ray, axis, step, lift) }
  }
}

// How many cells the ray is from the center of `cell` at `step`, times the ray's number of steps.
pub spec fn miss(scene: Scene, ray: Ray, axis: Axis, step: Int, cell: Cell) -> Int {
  count = steps(ray, axis)
  x = (cell.column - scene.observer.viewpoint.column) * count - ray.east * step
  y = (cell.row - scene.observer.viewpoint.row) * count - ray.south * step
  x.abs() + y.abs()
}

pub spec fn is_beside(
  scene: Scene,
  ray: Ray,
  axis: Axis,
  step: Int,
  side: Int,
  cell: Cell,
) -> Bool {
  (ahead, aside) = place_in_line(axis, step, side)
  (east, south) = offset_of(ray, ahead, aside)
  viewpoint = scene.observer.viewpoint
  cell.column == viewpoint.column + east and cell.row == viewpoint.row + south
}

// Whether `cell` is an end of the join that the ray crosses at `step`. At a cell's center, only
// that cell is.
pub spec fn is_end(scene: Scene, ray: Ray, axis: Axis, step: Int, cell: Cell) -> Bool {
  count = steps(ray, axis)
  if count == 0 { return false }
  aside = side_crossed(ray, axis, step)
  is_beside(scene, ray, axis, step, aside / count, cell)
    or (aside % count != 0 and is_beside(scene, ray, axis, step, aside / count + 1, cell))
}

// Whether the ground at `step` goes by the name of `cell`, of the ends of its join.
pub spec fn is_named(scene: Scene, ray: Ray, axis: Axis, step: Int, cell: Cell) -> Bool {
  is_end(scene, ray, axis, step, cell) and every other: Cell {
    if other != cell and is_end(scene, ray, axis, step, other) {
      is_better_name(scene, ray, axis, step, cell, other)
    }
  }
}

// The higher cell is preferred, then the one closer to the crossing, then the one fewer columns
// plus rows from the viewpoint, and last the more northern.
pub spec fn is_better_name(
  scene: Scene,
  ray: Ray,
  axis: Axis,
  step: Int,
  a: Cell,
  b: Cell,
) -> Bool {
  a_height = scene.grid.height_at(a.column, a.row) else return false
  b_height = scene.grid.height_at(b.column, b.row) else return false
  if a_height != b_height { return a_height > b_height }
  a_miss = miss(scene, ray, axis, step, a)
  b_miss = miss(scene, ray, axis, step, b)
  if a_miss != b_miss { return a_miss < b_miss }
  (cells_away(scene, a), a.row) < (cells_away(scene, b), b.row)
}

pub spec fn cells_away(scene: Scene, cell: Cell) -> Int {
  viewpoint = scene.observer.viewpoint
  (cell.column - viewpoint.column).abs() + (cell.row - viewpoint.row).abs()
}

// Whether the ground at `step` is known, no known ground under the ray looks higher, and none
// that's farther away looks as high.
pub spec fn looks_highest(scene: Scene, ray: Ray, axis: Axis, step: Int) -> Bool {
  ground(scene, ray, axis, step) is some(crest) and every other: Axis {
    every at in 1..steps(ray, other) {
      if ground(scene, ray, other, at) is some(rise) {
        rise * step < crest * at
          or (rise * step == crest * at and at * steps(ray, axis) <= step * steps(ray, other))
      }
    }
  }
}

// Whether `cell` names the ground at `step`, and that's the ground to report for the whole ray.
pub spec fn is_ridge(scene: Scene, ray: Ray, axis: Axis, step: Int, cell: Cell) -> Bool {
  looks_highest(scene, ray, axis, step) and is_named(scene, ray, axis, step, cell)
}

pub spec fn meets_ground(scene: Scene, ray: Ray) -> Bool {
  any axis: Axis {
    any step in 1..steps(ray, axis) { ground(scene, ray, axis, step) is not none }
  }
}
