// Whether the line from the eye to the top of a mast has room for a radio link.

import ./grid { Cell }
import ./radio as radios { Radio, is_allowed, room_needed }
import ./ray { Axis, AxisStep, Ray, is_preferred }
import ./scene { Level, Scene }
import ./sight { ray_to }

// A link's verdict is the first of these that fits.
pub type Verdict =
  // Known ground rises above the line.
  | blocked
  // Known ground leaves less room than is needed.
  | grazing
  // The line crosses missing data, or the target has no height.
  | unknown
  | clear

// There's no clearance if the target is outside the grid or has no height.
pub data Link { verdict: Verdict, clearance: Clearance? }

pub data Clearance {
  // If this is true, missing ground might leave less room than the rest of these say.
  crosses_gap: Bool,
  // This is none if the line crosses no known ground.
  tightest: Pinch?,
  // The lowest heights that leave enough room over all known ground, each with the other end as it
  // was given. They may be above the limits for a mast and an eye.
  least_mast_height: Int,
  least_eye_height: Int,
}

// The margin is the room there less the room that's needed, rounded down to a whole unit.
pub data Pinch { margin: Int, place: Cell }

// The line to the top of the mast, over a target whose ground is at `target_level`.
data Line { ray: Ray, radio: Radio, target_level: Level }

// A crossing of known ground.
data Spot { axis: Axis, step: AxisStep, pinch: Pinch }

// All that matters of the crossings that have been looked at.
data Findings {
  is_blocked: Bool = false,
  crosses_gap: Bool = false,
  tightest: Spot? = none,
  least_mast_height: Int = 0,
  least_eye_height: Int = 0,
}

pub fn plan(scene: Scene, target: Cell, radio: Radio) -> Link {
  proved require is_allowed(radio)

  target_level = scene.level(target) else return Link { verdict: :unknown, clearance: none }
  line = Line { ray: ray_to(scene, target), radio, target_level }
  var findings = Findings {}
  for axis in Axis.all {
    for step in 1..line.ray.span(axis) { findings.add(scene, line, axis, step) }
  }

  Findings { crosses_gap, tightest, least_mast_height, least_eye_height, .. } = findings
  clearance = Clearance {
    crosses_gap,
    tightest: tightest?.pinch,
    least_mast_height,
    least_eye_height,
  }

  Link { verdict: findings.verdict(), clearance }
}

fn Findings.verdict(self) -> Verdict {
  if @is_blocked { return :blocked }
  if @tightest is some(spot) and spot.pinch.margin < 0 { return :grazing }
  if @crosses_gap { :unknown } else { :clear }
}

// Takes one crossing into account. Unlike a sight line, a link can't go by the steepest ground
// alone, since the room that it needs changes along the way.
fn Findings.add(edit self, scene: Scene, line: Line, axis: Axis, step: AxisStep) {
  proved require is_allowed(line.radio), 1 <= step < line.ray.span(axis)

  Line { ray, radio, target_level } = line
  crossing = ray.crossing(scene, axis, step) else {
    @crosses_gap = true
    return
  }

  unit = i128(scene.levels_per_unit)
  room = (target_level + radio.mast_height * unit) * step - crossing.rise
  spare = room - room_needed(scene, ray, radio, axis, step)
  if room < 0 { @is_blocked = true }

  // Moving one end moves the line by less, the farther the crossing is from that end.
  span = ray.span(axis)
  mast_height = radio.mast_height - spare.floor_div(unit * step)
  eye_height = scene.observer.eye_height - spare.floor_div(unit * (span - step))
  if mast_height > @least_mast_height { @least_mast_height = Int(mast_height) }
  if eye_height > @least_eye_height { @least_eye_height = Int(eye_height) }

  margin = Int(spare.floor_div(unit * span))
  spot = Spot { axis, step, pinch: Pinch { margin, place: ray.ridge(scene, crossing) } }
  if @tightest is some(tightest) and not is_tighter(scene, ray, spot, tightest) { return }
  @tightest = spot
}

// Whether `a` has less margin than `b`, or else is nearer the middle, or else is farther away.
fn is_tighter(scene: Scene, ray: Ray, a: Spot, b: Spot) -> Bool {
  if a.pinch.margin != b.pinch.margin { return a.pinch.margin < b.pinch.margin }
  (a_span, b_span) = (ray.span(a.axis), ray.span(b.axis))
  (a_along, b_along, whole) = (a.step * b_span, b.step * a_span, a_span * b_span)
  (a_off, b_off) = ((2 * a_along - whole).abs(), (2 * b_along - whole).abs())
  if a_off != b_off { return a_off < b_off }
  if a_along != b_along { return a_along > b_along }

  // Two joins meet only at a cell's center, or midway between four cells, which are equally close.
  is_preferred(scene, a.pinch.place, b.pinch.place)
}
