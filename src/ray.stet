// The ground under a straight line from the viewpoint.
//
// The land is a mesh that joins the center of each cell to its eight neighbors. A ray meets that
// mesh wherever it crosses a column, a row or a diagonal.

part proofs/ray

import ./frame { Extent, Frame, Step }
import ./geometry {
  cells_away, center_is_alone, crosses_at, ends_are_in_strip, ground, is_between, is_end,
  is_in_a_strip, is_in_strip, is_named, is_over_grid, level_toward, lies_on_its_join, meets_gap,
  miss, offset_of, place_in_line, side_crossed, steps,
}
import ./grid { Cell, max_side }
import ./scene { Level, Offset, Scene }

// Runs from the viewpoint to the cell at this offset.
pub data Ray { east: Offset, south: Offset }

// The frame in which the ray goes at least as far ahead as aside.
pub fn Ray.frame(self) -> Frame {
  Frame { is_turned: @south.abs() > @east.abs(), is_west: @east < 0, is_north: @south < 0 }
}

// How far ahead the ray ends.
pub fn Ray.length(self) -> Step { max(@east.abs(), @south.abs()) }

// How far aside the ray ends.
pub fn Ray.drift(self) -> Step { min(@east.abs(), @south.abs()) }

// What steps are counted in. The cells with one count form a line of joins, which a ray crosses
// once. The diagonals are counted in the sum and the difference of ahead and aside.
pub type Axis = ahead | aside | sum | difference

pub type AxisStep = Int where 0 <= it <= 2 * max_side

// The step at which the ray ends.
pub fn Ray.span(self, axis: Axis) -> AxisStep {
  match axis {
    :ahead => @length()
    :aside => @drift()
    :sum => @length() + @drift()
    :difference => @length() - @drift()
  }
}

// The cells on either side of a crossing, which is `weight / span` of the way from `before` to
// `after`. A ray through a cell's center doesn't touch its neighbors, so then both are that cell.
data Straddle { before: Cell, after: Cell, weight: AxisStep }

fn Ray.straddle(self, scene: Scene, axis: Axis, step: AxisStep) -> Straddle {
  proved require 1 <= step < @span(axis)

  along = step * if axis is :aside { @length() } else { @drift() }
  (side, weight) = (along / @span(axis), along % @span(axis))
  proof ends_are_in_range(self, axis, step)
  before = @cell_in_line(scene, axis, step, side)
  after = if weight == 0 { before } else { @cell_in_line(scene, axis, step, side + 1) }
  Straddle { before, after, weight }
}

fn Ray.cell_in_line(self, scene: Scene, axis: Axis, step: Int, side: Int) -> Cell {
  proved require is_in_range(place_in_line(axis, step, side))

  match axis {
    :ahead => @frame().cell(scene, step, side)
    :aside => @frame().cell(scene, side, step)
    :sum => @frame().cell(scene, step - side, side)
    :difference => @frame().cell(scene, step + side, side)
  }
}

// Returns none if the height is missing or the cell is outside the grid.
inline fn Ray.level(self, scene: Scene, ahead: Step, aside: Step) -> Level? {
  claim result == level_toward(scene, self, ahead, aside)

  scene.level(@frame().cell(scene, ahead, aside))
}

// Known ground, `step / span` of the way along a ray. Its level is `rise / span`, so a line from
// the eye that touches it ends the ray at the level `rise / step`. That ratio is its slope.
pub data Crossing { axis: Axis, step: AxisStep, rise: Rise }

pub type Rise = i128 where -(1 << 102) <= it <= 1 << 102

pub spec fn Crossing.is_under(self, scene: Scene, ray: Ray) -> Bool {
  1 <= @step < steps(ray, @axis) and ground(scene, ray, @axis, @step) == @rise
}

// Returns none if the ground at that step is missing or outside the grid.
pub fn Ray.crossing(self, scene: Scene, axis: Axis, step: AxisStep) -> Crossing? {
  proved require 1 <= step < @span(axis)

  claim result?.rise == ground(scene, self, axis, step)
  claim if result is some(crossing) { crossing.axis == axis and crossing.step == step }

  Straddle { before, after, weight } = @straddle(scene, axis, step)
  (start, end) = (try scene.level(before), try scene.level(after))
  Crossing { axis, step, rise: start * (@span(axis) - weight) + end * weight }
}

// Whether `a` looks higher from the eye than `b`, or looks as high and is farther away.
pub inline fn Ray.outranks(self, a: Crossing, b: Crossing) -> Bool {
  // Unsigned factors make these wide products quicker.
  (a_slope, b_slope) = (a.rise * u32(b.step), b.rise * u32(a.step))
  a_slope > b_slope or (a_slope == b_slope and a.step * @span(b.axis) > b.step * @span(a.axis))
}

// The cell that stands for a crossing, of the two beside it.
pub fn Ray.ridge(self, scene: Scene, crossing: Crossing) -> Cell {
  proved require crossing.is_under(scene, self)

  claim is_named(scene, self, crossing.axis, crossing.step, result)
  claim scene.grid.height(result) is not none

  proof ends_are_its_straddle(scene, self, crossing.axis, crossing.step)
  Straddle { before, after, weight } = @straddle(scene, crossing.axis, crossing.step)
  before_weight = @span(crossing.axis) - weight
  if rank(scene, after, weight) > rank(scene, before, before_weight) { after } else { before }
}

// Whether `a` is a better name than `b`, for a crossing that's equally close to both.
pub fn is_preferred(scene: Scene, a: Cell, b: Cell) -> Bool {
  rank(scene, a, 0) > rank(scene, b, 0)
}

// A cell is a better name for a crossing if it's higher, then closer to it, then fewer columns plus
// rows from the viewpoint, and last more northern.
fn rank(scene: Scene, cell: Cell, weight: Int) -> (i32, Int, Int, Int) {
  height = scene.grid.height(cell) else panic("a crossing is on known ground")
  viewpoint = scene.observer.viewpoint
  cells_away = (cell.column - viewpoint.column).abs() + (cell.row - viewpoint.row).abs()
  (height, weight, -cells_away, -cell.row)
}

// All that matters of the ground under a ray.
pub data Profile { steepest: Crossing? = none, crosses_gap: Bool = false }

// Whether all that the profile reports is really under the ray.
pub spec fn Profile.is_sound(self, scene: Scene, ray: Ray) -> Bool {
  (not @crosses_gap or meets_gap(scene, ray))
    and if @steepest is some(steepest) { steepest.is_under(scene, ray) } else { true }
}

// Whether the ground at a step doesn't outrank the profile's steepest, or is a gap that it reports.
pub spec fn Profile.covers(self, scene: Scene, ray: Ray, axis: Axis, step: Int) -> Bool {
  if ground(scene, ray, axis, step) is some(rise) {
    steepest = @steepest else return false
    rise * steepest.step < steepest.rise * step
      or (rise * steepest.step == steepest.rise * step
        and step * steps(ray, steepest.axis) <= steepest.step * steps(ray, axis))
  } else {
    @crosses_gap or not is_over_grid(scene, ray, axis, step)
  }
}

pub spec fn Profile.describes(self, scene: Scene, ray: Ray) -> Bool {
  @is_sound(scene, ray) and every axis: Axis {
    every step in 1..steps(ray, axis) { @covers(scene, ray, axis, step) }
  }
}

pub spec fn Profile.improves_on(self, earlier: Profile, scene: Scene, ray: Ray) -> Bool {
  @is_sound(scene, ray) and every axis: Axis {
    every step in 1..steps(ray, axis) {
      if earlier.covers(scene, ray, axis, step) { @covers(scene, ray, axis, step) }
    }
  }
}

pub spec fn Profile.covers_strip(self, scene: Scene, ray: Ray, strip: Int) -> Bool {
  every axis: Axis {
    every step in 1..steps(ray, axis) {
      if is_in_strip(ray, axis, step, strip) { @covers(scene, ray, axis, step) }
    }
  }
}

// Takes the ground from one step ahead up to the next into account. Its crossings all lie between
// the same few cells, so finding them together is much quicker than one by one.
pub fn Profile.add_strip(edit self, scene: Scene, ray: Ray, strip: Step) {
  proved require strip < ray.length(), @is_sound(scene, ray)

  claim @improves_on(old self, scene, ray) and @covers_strip(scene, ray, strip)

  // The ray enters the strip `entry / length` of the way from `near` to `near_out`, and leaves it
  // `overshoot / length` of a cell beyond `far_out`.
  //
  //   near_out  far_out
  //   near      far
  (length, drift) = (ray.length(), ray.drift())
  (side, entry) = (strip * drift / length, strip * drift % length)
  overshoot = entry + drift - length
  proof strip_has_these_joins(scene, ray, strip, side, entry)
  near = ray.level(scene, strip, side)

  // Along a row or a column, every join is met at a cell's center.
  if drift == 0 {
    if strip > 0 { @add(scene, ray, :ahead, strip, near, near, 0) }
    proof strip_has_no_others(self, scene, ray, strip, side, entry)
    return
  }

  near_out = ray.level(scene, strip, side + 1)
  far = ray.level(scene, strip + 1, side)
  far_out = ray.level(scene, strip + 1, side + 1)
  if overshoot > 0 {
    beyond = ray.level(scene, strip, side + 2)
    @add(scene, ray, :sum, strip + side + 2, far_out, beyond, overshoot)
    @add(scene, ray, :aside, side + 1, near_out, far_out, length - entry)
  } else if overshoot < 0 and entry > 0 {
    @add(scene, ray, :difference, strip - side, near, far_out, entry)
  }

  @add(scene, ray, :sum, strip + side + 1, far, near_out, entry + drift)
  if strip > 0 {
    @add(scene, ray, :ahead, strip, near, if entry == 0 { near } else { near_out }, entry)
  }

  proof strip_has_no_others(self, scene, ray, strip, side, entry)
}

// Takes one crossing into account, given the levels on either side of it.
inline fn Profile.add(
  edit self,
  scene: Scene,
  ray: Ray,
  axis: Axis,
  step: AxisStep,
  before: Level?,
  after: Level?,
  weight: AxisStep,
) {
  proved require is_between(scene, ray, axis, step, before, after, weight), @is_sound(scene, ray)

  claim @improves_on(old self, scene, ray) and @covers(scene, ray, axis, step)

  (some(start), some(end)) = (before, after) else {
    @crosses_gap = @crosses_gap or ray.is_inside(scene, axis, step)
    return
  }

  // As in `outranks`, the factors are unsigned for speed.
  crossing = Crossing { axis, step, rise: start * u32(ray.span(axis) - weight) + end * u32(weight) }
  if @steepest is some(steepest) and not ray.outranks(crossing, steepest) { return }
  @steepest = crossing
}

// Whether the ray is still over the grid at a step.
fn Ray.is_inside(self, scene: Scene, axis: Axis, step: AxisStep) -> Bool {
  claim result == is_over_grid(scene, self, axis, step)

  proof grid_in_frame(scene, self, axis, step)
  Extent { ahead, beside } = @frame().extent(scene)
  step * @length() <= ahead * @span(axis) and step * @drift() <= beside * @span(axis)
}

// Looks at every crossing between the ray's two ends that's over the grid.
pub fn Ray.profile(self, scene: Scene) -> Profile {
  claim result.describes(scene, self)

  var profile = Profile {}
  for strip in 0..@length() {
    if not @is_inside(scene, :ahead, strip) {
      prove every rest in strip..@length() { profile.covers_strip(scene, self, rest) } by {
        nothing_is_beyond_the_edge(profile, scene, self, strip, rest)
      }

      break
    }

    profile.add_strip(scene, self, strip)
  }

  proof strips_make_the_whole(profile, scene, self)
  profile
}
