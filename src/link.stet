// Whether the line from the eye to the top of a mast has room for a radio link.

part proofs/link, proofs/ties

import ./fresnel {
  has_room, has_room_at, is_tightest, least_room, least_room_is_enough, margin_at, reversed,
  room_at, room_from_other_end, surplus_at, wins_tie,
}
import ./geometry {
  blocks, cells_away, center_is_alone, ground, ground_is_within_levels, is_beside, is_better_name,
  is_blocked, is_end, is_named, level_at, level_beside, lines_meet, meets_gap, meets_ground, miss,
  offset_of, place_in_line, side_crossed, stays_over_grid, steps, twice_meeting, unit,
}
import ./grid { Cell }
import ./radio as radios { Radio, is_allowed, room_needed }
import ./ray { Axis, AxisStep, Crossing, Ray, is_preferred, miss_in_frame }
import ./scene { Level, Observer, Scene, allows_height }
import ./sight { ray_to }

// A link's verdict is the first of these that fits.
pub type Verdict =
  // Known ground rises above the line.
  | blocked
  // Known ground leaves less room than is needed.
  | grazing
  // The line crosses missing data, or the target has no height.
  | unknown
  | clear

// There's no clearance if the target is outside the grid or has no height.
pub data Link { verdict: Verdict, clearance: Clearance? }

pub data Clearance {
  // If this is true, missing ground might leave less room than the rest of these say.
  crosses_gap: Bool,
  // This is none if the line crosses no known ground.
  tightest: Pinch?,
  // The lowest heights that leave enough room over all known ground, each with the other end as it
  // was given. They may be above the limits for a mast and an eye.
  least_mast_height: Int,
  least_eye_height: Int,
}

// The margin is the room there less the room that's needed, rounded down to a whole unit.
pub data Pinch { margin: Int, place: Cell }

// What each part of the answer promises.
pub spec fn is_link_to(link: Link, scene: Scene, target: Cell, radio: Radio) -> Bool {
  if scene.grid.height(target) is none {
    return link.verdict is :unknown and link.clearance is none
  }

  ray = ray_to(scene, target)
  link.verdict == verdict_along(scene, ray, radio)
    and link.clearance is some(clearance)
    and is_clearance(clearance, scene, ray, radio)
}

pub spec fn verdict_along(scene: Scene, ray: Ray, radio: Radio) -> Verdict {
  if is_blocked(scene, ray, radio.mast_height) { return :blocked }
  if not has_room(scene, ray, radio, scene.observer.eye_height, radio.mast_height, 0) {
    return :grazing
  }

  if meets_gap(scene, ray) { :unknown } else { :clear }
}

pub spec fn is_clearance(clearance: Clearance, scene: Scene, ray: Ray, radio: Radio) -> Bool {
  clearance.crosses_gap == meets_gap(scene, ray)
    and is_least_mast(clearance.least_mast_height, scene, ray, radio)
    and is_least_eye(clearance.least_eye_height, scene, ray, radio)
    and (clearance.tightest is not none) == meets_ground(scene, ray)
    and if clearance.tightest is some(pinch) {
      is_margin(pinch.margin, scene, ray, radio)
        and is_tightest(scene, ray, radio, pinch.margin, pinch.place)
    } else {
      true
    }
}

pub spec fn is_least_mast(least: Int, scene: Scene, ray: Ray, radio: Radio) -> Bool {
  least >= 0 and every mast: Int {
    if mast >= 0 {
      has_room(scene, ray, radio, scene.observer.eye_height, mast, 0) == (mast >= least)
    }
  }
}

pub spec fn is_least_eye(least: Int, scene: Scene, ray: Ray, radio: Radio) -> Bool {
  least >= 0 and every eye: Int {
    if eye >= 0 {
      has_room(scene, ray, radio, eye, radio.mast_height, 0) == (eye >= least)
    }
  }
}

pub spec fn is_margin(margin: Int, scene: Scene, ray: Ray, radio: Radio) -> Bool {
  every spare: Int {
    has_room(scene, ray, radio, scene.observer.eye_height, radio.mast_height, spare)
      == (spare <= margin)
  }
}

// The line to the top of the mast, over a target whose ground is at `target_level`.
data Line { ray: Ray, radio: Radio, target_level: Level }

// What one crossing of known ground asks of the link.
data Spot {
  axis: Axis,
  step: AxisStep,
  pinch: Pinch,
  is_blocked: Bool,
  least_mast_height: Int,
  least_eye_height: Int,
}

// All that matters of the crossings that have been looked at.
data Findings {
  is_blocked: Bool = false,
  crosses_gap: Bool = false,
  tightest: Spot? = none,
  least_mast_height: Int = 0,
  least_eye_height: Int = 0,
}

pub fn plan(scene: Scene, target: Cell, radio: Radio) -> Link {
  proved require is_allowed(radio), allows_height(scene.observer, radio.mast_height)

  claim is_link_to(result, scene, target, radio)

  target_level = scene.level(target) else return Link { verdict: :unknown, clearance: none }
  line = Line { ray: ray_to(scene, target), radio, target_level }
  findings = survey(scene, line)
  proof findings_decide(findings, scene, line)
  Findings { crosses_gap, tightest, least_mast_height, least_eye_height, .. } = findings
  clearance = Clearance {
    crosses_gap,
    tightest: tightest?.pinch,
    least_mast_height,
    least_eye_height,
  }

  Link { verdict: findings.verdict(), clearance }
}

fn Findings.verdict(self) -> Verdict {
  if @is_blocked { return :blocked }
  if @tightest is some(spot) and spot.pinch.margin < 0 { return :grazing }
  if @crosses_gap { :unknown } else { :clear }
}

// Looks at every crossing. Unlike a sight line, a link can't go by the steepest ground alone, since
// the room that it needs changes along the way.
fn survey(scene: Scene, line: Line) -> Findings {
  proved require line.is_in(scene)

  claim result.is_sound(scene, line)
  claim every axis: Axis {
    result.covers_before(scene, line, axis, steps(line.ray, axis))
  }

  var findings = Findings {}
  for at, axis in Axis.all {
    for step in 1..line.ray.span(axis) {
      invariant findings.is_sound(scene, line) and findings.covers_before(scene, line, axis, step)
      invariant every done: Axis {
        if Int(done) < at {
          findings.covers_before(scene, line, done, steps(line.ray, done))
        }
      }

      findings.add(scene, line, axis, step)
    }
  }

  findings
}

fn Findings.add(edit self, scene: Scene, line: Line, axis: Axis, step: AxisStep) {
  proved require line.is_in(scene), 1 <= step < line.ray.span(axis), @is_sound(scene, line)

  claim @is_sound(scene, line) and @covers(scene, line, axis, step)
  claim @improves_on(old self, scene, line)

  crossing = line.ray.crossing(scene, axis, step) else {
    proof stays_over_grid(scene, line.ray, axis, step)
    @crosses_gap = true
    return
  }

  spot = measure(scene, line, crossing)
  @is_blocked = @is_blocked or spot.is_blocked
  @least_mast_height = max(@least_mast_height, spot.least_mast_height)
  @least_eye_height = max(@least_eye_height, spot.least_eye_height)
  proof tighter_spot_wins(scene, line, spot, @tightest)
  if @tightest is some(tightest) and not is_tighter(scene, line.ray, spot, tightest) { return }
  @tightest = spot
}

fn measure(scene: Scene, line: Line, crossing: Crossing) -> Spot {
  proved require line.is_in(scene), crossing.is_under(scene, line.ray)

  claim result.axis == crossing.axis and result.step == crossing.step
  claim result.is_true_of(scene, line)

  Line { ray, radio, target_level } = line
  Crossing { axis, step, rise } = crossing
  (span, levels) = (ray.span(axis), i128(scene.levels_per_unit))
  room = (target_level + radio.mast_height * levels) * step - rise
  surplus = room - room_needed(scene, ray, radio, axis, step)
  proof surplus_is_measured(scene, line, axis, step, rise, room, surplus)

  // Moving one end moves the line by less, the farther the crossing is from that end.
  mast_height = radio.mast_height - surplus.floor_div(levels * step)
  eye_height = scene.observer.eye_height - surplus.floor_div(levels * (span - step))
  margin = surplus.floor_div(levels * span)
  Spot {
    axis,
    step,
    pinch: Pinch { margin: Int(margin), place: ray.ridge(scene, crossing) },
    is_blocked: room < 0,
    least_mast_height: Int(max(mast_height, 0)),
    least_eye_height: Int(max(eye_height, 0)),
  }
}

// Whether `a` has less margin than `b`, or else is nearer the middle, or else is farther away.
fn is_tighter(scene: Scene, ray: Ray, a: Spot, b: Spot) -> Bool {
  proved require scene.grid.height(a.pinch.place) is not none,
    scene.grid.height(b.pinch.place) is not none

  if a.pinch.margin != b.pinch.margin { return a.pinch.margin < b.pinch.margin }
  (a_span, b_span) = (ray.span(a.axis), ray.span(b.axis))
  (a_along, b_along, whole) = (a.step * b_span, b.step * a_span, a_span * b_span)
  (a_off, b_off) = ((2 * a_along - whole).abs(), (2 * b_along - whole).abs())
  if a_off != b_off { return a_off < b_off }
  if a_along != b_along { return a_along > b_along }

  // Two joins meet only at a cell's center, or midway between four cells, which are equally close.
  is_preferred(scene, a.pinch.place, b.pinch.place)
}
