// The package's laws, which mostly compare two calls. What one call promises is in viewshed.stet.
//
// Each `pub proof fn` is a law: its `require` lines say when it applies, its `claim` lines say what
// holds, and the rest is its proof. The terms that it's stated in follow it. The lemmas are in
// src/proofs/laws, and nothing here is ever run.

part src/proofs/laws/lifts, src/proofs/laws/ridges, src/proofs/laws/walls
part src/proofs/laws/swapped_ends, src/proofs/laws/zone_room

import ./src/checks { can_link }
import ./src/fresnel {
  fourth_grows, has_room, has_room_at, length_squared, looks_back, reversed, room_at,
  room_from_other_end, zone_power,
}
import ./src/geometry {
  blocks, center_is_alone, crosses_at, ground, is_between, is_blocked, is_over_grid, is_ridge,
  level_at, level_beside, level_toward, lines_meet, looks_highest, meets_gap, meets_ground,
  side_crossed, stays_over_grid, steps, twice_meeting, unit,
}
import ./src/link { is_clearance, verdict_along }
import ./src/ray { Axis, Ray }
import ./src/scene { Scene, allows_height, can_observe }
import ./src/sight { Obstruction, Sight, is_obstruction, is_sight_along, ray_to }
import ./viewshed { Cell, Clearance, Grid, Link, Observer, Radio }

// A view says the same of a cell as asking about that cell alone. The ridge is the same too,
// although `view` meets the ground in another order and skips most of it.
pub proof fn view_agrees_with_sight(
  grid: Grid,
  observer: Observer,
  bearing_count: Int,
  cell: Cell,
  target_height: Int,
) {
  claim if viewshed.view(grid, observer, bearing_count, target_height) returns view {
    view.at(cell) == viewshed.sight(grid, observer, cell, target_height)
  }

  if viewshed.view(grid, observer, bearing_count, target_height) returns view
      and view.at(cell) is :hidden(in_view)
      and viewshed.sight(grid, observer, cell, target_height) returns :hidden(alone) {
    scene = Scene.new(grid, observer)
    obstructions_agree(scene, ray_to(scene, cell), in_view, target_height, alone, target_height)
  }
}

// A cell that's visible stays so from a higher eye.
pub proof fn raising_the_eye_hides_nothing(
  grid: Grid,
  low: Observer,
  high: Observer,
  cell: Cell,
  target_height: Int,
  bearings_before: Int,
  bearings_after: Int,
) {
  require can_observe(grid, low), can_observe(grid, high), is_raised(low, high)

  claim if viewshed.sight(grid, low, cell, target_height) returns :visible
      and viewshed.sight(grid, high, cell, target_height) returns after {
    after is :visible
  }

  claim if viewshed.view(grid, low, bearings_before, target_height) returns before
      and viewshed.view(grid, high, bearings_after, target_height) returns after {
    if before.at(cell) is :visible { after.at(cell) is :visible }
  }

  if grid.has(cell) {
    below = Scene.new(grid, low)
    no_new_obstacle(below, Scene.new(grid, high), ray_to(below, cell), target_height)
  }
}

spec fn is_raised(low: Observer, high: Observer) -> Bool {
  high == Observer { ..low, eye_height: high.eye_height } and high.eye_height >= low.eye_height
}

// A cell that's visible stays so for a taller target.
pub proof fn raising_the_target_hides_nothing(
  grid: Grid,
  observer: Observer,
  cell: Cell,
  short: Int,
  tall: Int,
  bearings_before: Int,
  bearings_after: Int,
) {
  require can_observe(grid, observer), 0 <= short <= tall, allows_height(observer, tall)

  claim if viewshed.sight(grid, observer, cell, short) is :visible {
    viewshed.sight(grid, observer, cell, tall) is :visible
  }

  claim if viewshed.view(grid, observer, bearings_before, short) returns before
      and viewshed.view(grid, observer, bearings_after, tall) returns after {
    if before.at(cell) is :visible { after.at(cell) is :visible }
  }

  if grid.has(cell) {
    scene = Scene.new(grid, observer)
    more_lift_never_blocks(scene, ray_to(scene, cell), short, tall)
  }
}

// The answer for any target follows from the one for bare ground, which is asked for with no target
// height. `view_agrees_with_sight` carries this over to a view.
pub proof fn target_uses_up_the_extra_height(
  grid: Grid,
  observer: Observer,
  cell: Cell,
  target_height: Int,
) {
  require can_observe(grid, observer), allows_height(observer, target_height)

  spec bare = viewshed.sight(grid, observer, cell)
  spec standing = viewshed.sight(grid, observer, cell, target_height)

  claim if bare is :hidden(before) {
    is_outcome_of_lift(standing, before, target_height)
  } else {
    standing == bare
  }

  claim if bare is :hidden(before) and standing is :hidden(after) {
    after.ridge == before.ridge
      and after.extra_height == before.extra_height - target_height
      and after.crosses_gap == before.crosses_gap
  }

  if grid.has(cell) {
    scene = Scene.new(grid, observer)
    ray = ray_to(scene, cell)
    more_lift_never_blocks(scene, ray, 0, target_height)
    if bare is :hidden(before) {
      more_lift_never_blocks(scene, ray, target_height, before.extra_height - 1)
      if standing is :hidden(after) {
        obstructions_agree(scene, ray, before, 0, after, target_height)
      }
    }
  }
}

// Raising a hidden target by its extra height clears the known ground, and any less doesn't.
// `raised` is the same land with only the target made higher.
pub proof fn extra_height_is_exact(
  grid: Grid,
  raised: Grid,
  observer: Observer,
  target: Cell,
  target_height: Int,
  lift: Size,
  bearings_before: Int,
  bearings_after: Int,
) {
  require can_observe(grid, observer), can_observe(raised, observer)
  require differs_only_at(grid, raised, target)
  require grid.height(target) is some(height) and raised.height(target) == height + lift

  claim if viewshed.sight(grid, observer, target, target_height) returns :hidden(obstruction)
      and viewshed.sight(raised, observer, target, target_height) returns after {
    is_outcome_of_lift(after, obstruction, lift)
  }

  claim if viewshed.view(grid, observer, bearings_before, target_height) returns first
      and first.at(target) is :hidden(obstruction)
      and viewshed.view(raised, observer, bearings_after, target_height) returns second {
    is_outcome_of_lift(second.at(target), obstruction, lift)
  }

  view_agrees_with_sight(grid, observer, bearings_before, target, target_height)
  view_agrees_with_sight(raised, observer, bearings_after, target, target_height)
  before = Scene.new(grid, observer)
  ray = ray_to(before, target)
  if viewshed.sight(grid, observer, target, target_height) returns :hidden(obstruction) {
    only_the_target_moves(before, Scene.new(raised, observer), ray, target_height, lift)
    (needed, reached) = (target_height + obstruction.extra_height, target_height + lift)
    more_lift_never_blocks(before, ray, needed, reached)
    more_lift_never_blocks(before, ray, reached, needed - 1)
  }
}

spec fn is_outcome_of_lift(after: Sight, obstruction: Obstruction, lift: Int) -> Bool {
  match after {
    :hidden(_) => lift < obstruction.extra_height
    :unknown => lift >= obstruction.extra_height and obstruction.crosses_gap
    :visible => lift >= obstruction.extra_height and not obstruction.crosses_gap
  }
}

spec fn differs_only_at(a: Grid, b: Grid, target: Cell) -> Bool {
  a.columns == b.columns
    and a.rows == b.rows
    and a.spacing == b.spacing
    and every column in 0..a.columns {
      every row in 0..a.rows {
        (column == target.column and row == target.row)
          or a.height_at(column, row) == b.height_at(column, row)
      }
    }
}

// A wall or a band of missing cells is a chain of neighbors, which may touch only at their corners.
// A line that gets past one goes through a cell's center or between two neighbors. This is stated
// afresh, so that it would fail if src/geometry.stet left out some of the ground.
pub proof fn nothing_is_seen_through_a_wall(
  grid: Grid,
  observer: Observer,
  target: Cell,
  target_height: Int,
  left: Cell,
  right: Cell,
  bearing_count: Int,
) {
  require can_observe(grid, observer), grid.has(target)
  require (left.column - right.column).abs() <= 1, (left.row - right.row).abs() <= 1

  claim if viewshed.sight(grid, observer, target, target_height) returns :visible {
    clears_join(Scene.new(grid, observer), target, target_height, left, right)
  }

  claim if viewshed.view(grid, observer, bearing_count, target_height) returns view
      and view.at(target) is :visible {
    clears_join(Scene.new(grid, observer), target, target_height, left, right)
  }

  scene = Scene.new(grid, observer)
  clear_line_clears_join(scene, ray_to(scene, target), target, target_height, left, right)
}

// If the sight line passes through `left`, or between it and `right`, the ground there is known and
// isn't above the line.
spec fn clears_join(
  scene: Scene,
  target: Cell,
  target_height: Int,
  left: Cell,
  right: Cell,
) -> Bool {
  // Each end counts for the other's distance from the line. The crossing is `step / count` of the
  // way to the target.
  left_weight = turn(scene, target, right)
  right_weight = turn(scene, left, target)
  (step, count) = (turn(scene, left, right), left_weight + right_weight)
  if not (left_weight > 0 and right_weight >= 0 and 0 < step < count) { return true }
  foot = level_of(scene, target) else return false
  top = foot + target_height * unit(scene)
  left_level = level_of(scene, left) else return false
  if right_weight == 0 { return left_level * count <= top * step }
  right_level = level_of(scene, right) else return false
  left_level * left_weight + right_level * right_weight <= top * step
}

// The cross product of two cells' offsets, which is positive if `b` is to the right of `a`.
spec fn turn(scene: Scene, a: Cell, b: Cell) -> Int {
  Cell { column, row } = scene.observer.viewpoint
  (a.column - column) * (b.row - row) - (a.row - row) * (b.column - column)
}

spec fn level_of(scene: Scene, cell: Cell) -> Int? {
  viewpoint = scene.observer.viewpoint
  level_at(scene, cell.column - viewpoint.column, cell.row - viewpoint.row)
}

// Swapping the ends, with their heights, only swaps the two least heights. The tightest place's
// name isn't compared, since a tie goes by the viewpoint.
pub proof fn link_is_the_same_from_either_end(
  grid: Grid,
  observer: Observer,
  target: Cell,
  radio: Radio,
) {
  spec opposite = Observer { ..observer, viewpoint: target, eye_height: radio.mast_height }
  spec swapped = Radio { ..radio, mast_height: observer.eye_height }

  require can_link(grid, observer, radio), grid.height(target) is not none

  claim is_swap_of(
    viewshed.link(grid, observer, target, radio),
    viewshed.link(grid, opposite, observer.viewpoint, swapped),
  )

  (scene, back) = (Scene.new(grid, observer), Scene.new(grid, opposite))
  ray = ray_to(scene, target)
  verdict_from_other_end(back, scene, ray, radio, swapped)
  if viewshed.link(grid, observer, target, radio).clearance is some(there)
      and viewshed.link(grid, opposite, observer.viewpoint, swapped).clearance is some(home) {
    clearance_from_other_end(back, scene, ray, radio, swapped, there, home)
  }
}

spec fn is_swap_of(a: Link, b: Link) -> Bool {
  a.verdict == b.verdict
    and a.clearance is some(there)
    and b.clearance is some(home)
    and is_swapped_clearance(there, home)
}

spec fn is_swapped_clearance(there: Clearance, home: Clearance) -> Bool {
  there.crosses_gap == home.crosses_gap
    and there.tightest?.margin == home.tightest?.margin
    and there.least_mast_height == home.least_eye_height
    and there.least_eye_height == home.least_mast_height
}

// The limits on a mast are those on an eye.
pub proof fn link_is_refused_from_both_ends_or_neither(
  grid: Grid,
  observer: Observer,
  target: Cell,
  radio: Radio,
) {
  spec opposite = Observer { ..observer, viewpoint: target, eye_height: radio.mast_height }
  spec swapped = Radio { ..radio, mast_height: observer.eye_height }

  require grid.height(observer.viewpoint) is not none, grid.height(target) is not none

  claim (viewshed.link(grid, observer, target, radio) succeeds)
    == (viewshed.link(grid, opposite, observer.viewpoint, swapped) succeeds)
}

// A planner who asks again with another height gets what the least heights promised. `link` itself
// claims this of heights above the limits too.
pub proof fn least_heights_are_exact(
  grid: Grid,
  observer: Observer,
  target: Cell,
  radio: Radio,
  height: Int,
) {
  spec new_mast = Radio { ..radio, mast_height: height }
  spec new_eye = Observer { ..observer, eye_height: height }

  require can_link(grid, observer, radio), allows_height(observer, height)

  claim if viewshed.link(grid, observer, target, radio).clearance is some(clearance) {
    (viewshed.link(grid, observer, target, new_mast).verdict is :clear | :unknown)
      == (height >= clearance.least_mast_height)
  }

  claim if viewshed.link(grid, observer, target, radio).clearance is some(clearance) {
    (viewshed.link(grid, new_eye, target, radio).verdict is :clear | :unknown)
      == (height >= clearance.least_eye_height)
  }

  if grid.height(target) is not none {
    (scene, moved) = (Scene.new(grid, observer), Scene.new(grid, new_eye))
    ray = ray_to(scene, target)
    room_is_kept(scene, scene, ray, radio, new_mast, observer.eye_height, height)
    room_is_kept(scene, moved, ray, radio, radio, height, radio.mast_height)
    room_is_never_blocked(scene, ray, new_mast, height)
    room_is_never_blocked(moved, ray, radio, radio.mast_height)
  }
}

// With no mast and no wavelength, `link` and `sight` agree.
pub proof fn link_of_light_is_a_sight_line(
  grid: Grid,
  observer: Observer,
  target: Cell,
  radio: Radio,
) {
  require can_link(grid, observer, radio)
  require radio.mast_height == 0, radio.wavelength_millionths == 0

  claim is_like_sight(
    viewshed.link(grid, observer, target, radio),
    viewshed.sight(grid, observer, target),
  )

  if viewshed.link(grid, observer, target, radio).clearance is some(clearance) {
    scene = Scene.new(grid, observer)
    ray = ray_to(scene, target)
    if viewshed.sight(grid, observer, target) is :hidden(obstruction) {
      light_needs_no_room(scene, ray, radio, obstruction.extra_height)
      light_needs_no_room(scene, ray, radio, obstruction.extra_height - 1)
      prove clearance.least_mast_height == obstruction.extra_height
    }
  }
}

spec fn is_like_sight(link: Link, sight: Sight) -> Bool {
  match sight {
    :visible => link.verdict is :clear
    :unknown => link.verdict is :unknown
    :hidden(obstruction) =>
      link.verdict is :blocked and link.clearance?.least_mast_height == obstruction.extra_height
  }
}

// Nobody is told to build a link whose ends couldn't see each other, whatever its wavelength. This
// doesn't go by the zone's formula, so it would hold even if that were misread.
pub proof fn clear_link_has_its_mast_in_sight(
  grid: Grid,
  observer: Observer,
  target: Cell,
  radio: Radio,
) {
  require can_link(grid, observer, radio)

  claim if viewshed.link(grid, observer, target, radio).verdict is :clear {
    viewshed.sight(grid, observer, target, radio.mast_height) is :visible
  }
}
