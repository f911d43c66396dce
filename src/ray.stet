// The ground under a straight line from the viewpoint.
//
// The land is a mesh that joins the center of each cell to its four neighbors. A ray meets that
// mesh wherever it crosses a column or a row.

part proofs/ray

import ./frame { Axis, Frame, Room, Step }
import ./geometry { ground, is_named, is_over_grid, level_beside, meets_gap, miss, passes, steps }
import ./grid { Cell }
import ./scene { Offset, Scene }

// Runs from the viewpoint to the cell at this offset.
pub data Ray { east: Offset, south: Offset }

pub fn Ray.frame(self, axis: Axis) -> Frame {
  Frame { axis, is_west: @east < 0, is_north: @south < 0 }
}

// The step at which the ray ends.
pub fn Ray.span(self, axis: Axis) -> Step {
  match axis {
    :columns => @east.abs()
    :rows => @south.abs()
  }
}

// How far to the side the ray ends.
pub fn Ray.drift(self, axis: Axis) -> Step {
  match axis {
    :columns => @south.abs()
    :rows => @east.abs()
  }
}

// The cells on either side of a crossing, which is `weight / span` of the way from `before` to
// `after`. A ray through a cell's center doesn't touch its neighbors, so then both are that cell.
data Straddle { before: Cell, after: Cell, weight: Step }

fn Ray.straddle(self, scene: Scene, axis: Axis, step: Step) -> Straddle {
  require step < @span(axis)

  side = step * @drift(axis) / @span(axis)
  weight = step * @drift(axis) % @span(axis)
  before = @frame(axis).cell(scene, step, side)
  after = if weight == 0 { before } else { @frame(axis).cell(scene, step, side + 1) }
  Straddle { before, after, weight }
}

// Known ground, `step / span` of the way along a ray. Its level is `rise / span`, so a line from
// the eye that touches it ends the ray at the level `rise / step`. That ratio is its slope.
pub data Crossing { axis: Axis, step: Step, rise: Rise }

pub type Rise = i128 where -(1 << 101) <= it <= 1 << 101

pub spec fn Crossing.is_under(self, scene: Scene, ray: Ray) -> Bool {
  1 <= @step < steps(ray, @axis) and ground(scene, ray, @axis, @step) == @rise
}

// Returns none if either of the cells that the ray passes between has no height.
pub fn Ray.crossing(self, scene: Scene, axis: Axis, step: Step) -> Crossing? {
  require step < @span(axis)

  claim result?.rise == ground(scene, self, axis, step)
  claim if result is some(crossing) { crossing.axis == axis and crossing.step == step }

  Straddle { before, after, weight } = @straddle(scene, axis, step)
  before_level = try scene.level(before)
  after_level = try scene.level(after)
  Crossing { axis, step, rise: before_level * (@span(axis) - weight) + after_level * weight }
}

// Whether `a` looks higher from the eye than `b`, or looks as high and is farther away.
pub fn Ray.outranks(self, a: Crossing, b: Crossing) -> Bool {
  lead = a.rise * b.step - b.rise * a.step
  lead > 0 or (lead == 0 and @is_beyond(a.axis, a.step, b))
}

pub fn Ray.is_beyond(self, axis: Axis, step: Step, crossing: Crossing) -> Bool {
  step * @span(crossing.axis) > crossing.step * @span(axis)
}

// The cell that stands for a crossing: the higher of the two beside it, or else the closer.
pub fn Ray.ridge(self, scene: Scene, crossing: Crossing) -> Cell {
  proved require crossing.is_under(scene, self)

  claim is_named(scene, self, crossing.axis, crossing.step, result)

  proof passes_only_its_straddle(scene, self, crossing.axis, crossing.step)
  Straddle { before, after, weight } = @straddle(scene, crossing.axis, crossing.step)
  before_height = scene.grid.height(before) else panic("a crossing is on known ground")
  after_height = scene.grid.height(after) else panic("a crossing is on known ground")
  if before_height == after_height {
    if 2 * weight > @span(crossing.axis) { after } else { before }
  } else {
    if after_height > before_height { after } else { before }
  }
}

// All that matters of the ground under a ray.
pub data Profile { steepest: Crossing? = none, crosses_gap: Bool = false }

// Whether all that the profile reports is really under the ray.
pub spec fn Profile.is_sound(self, scene: Scene, ray: Ray) -> Bool {
  (not @crosses_gap or meets_gap(scene, ray))
    and if @steepest is some(steepest) { steepest.is_under(scene, ray) } else { true }
}

// Whether the ground at a step doesn't outrank the profile's steepest, or is a gap that it reports.
pub spec fn Profile.covers(self, scene: Scene, ray: Ray, axis: Axis, step: Int) -> Bool {
  if ground(scene, ray, axis, step) is some(rise) {
    steepest = @steepest else return false
    rise * steepest.step < steepest.rise * step
      or (rise * steepest.step == steepest.rise * step
        and step * steps(ray, steepest.axis) <= steepest.step * steps(ray, axis))
  } else {
    @crosses_gap or not is_over_grid(scene, ray, axis, step)
  }
}

pub spec fn Profile.describes(self, scene: Scene, ray: Ray) -> Bool {
  @is_sound(scene, ray) and every axis: Axis {
    every step in 1..steps(ray, axis) { @covers(scene, ray, axis, step) }
  }
}

pub spec fn Profile.improves_on(self, earlier: Profile, scene: Scene, ray: Ray) -> Bool {
  @is_sound(scene, ray) and every axis: Axis {
    every step in 1..steps(ray, axis) {
      if earlier.covers(scene, ray, axis, step) { @covers(scene, ray, axis, step) }
    }
  }
}

// Takes the ground at one more step into account.
pub fn Profile.add(edit self, scene: Scene, ray: Ray, axis: Axis, step: Step) {
  proved require 1 <= step < steps(ray, axis), is_over_grid(scene, ray, axis, step)
  proved require @is_sound(scene, ray)

  claim @improves_on(old self, scene, ray) and @covers(scene, ray, axis, step)

  crossing = ray.crossing(scene, axis, step) else {
    @crosses_gap = true
    return
  }

  if @steepest is some(steepest) and not ray.outranks(crossing, steepest) { return }
  @steepest = crossing
}

// The first step at which the ray has ended or left the grid.
pub fn Ray.reach(self, scene: Scene, axis: Axis) -> Step {
  Room { ahead, beside } = @frame(axis).room(scene)
  drift = @drift(axis)
  last_step = if drift == 0 { ahead } else { min(ahead, beside * @span(axis) / drift) }
  min(@span(axis), last_step + 1)
}

// Looks at every crossing between the ray's two ends that's over the grid.
pub fn Ray.profile(self, scene: Scene) -> Profile {
  claim result.describes(scene, self)

  var profile = Profile {}
  profile.scan(scene, self, :columns)
  profile.scan(scene, self, :rows)
  profile
}

fn Profile.scan(edit self, scene: Scene, ray: Ray, axis: Axis) {
  proved require @is_sound(scene, ray)

  claim @improves_on(old self, scene, ray)
  claim every step in 1..steps(ray, axis) { @covers(scene, ray, axis, step) } by {
    reach_is_the_edge(scene, ray, axis, step)
  }

  for step in 1..ray.reach(scene, axis) {
    proof reach_is_the_edge(scene, ray, axis, step)
    @add(scene, ray, axis, step)
  }
}
