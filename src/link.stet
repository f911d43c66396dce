// Whether the line from the eye to the top of a mast has room for a radio link.

import ./grid { Cell }
import ./radio as radios { Radio, room_needed }
import ./ray { Axis, AxisStep, Ray }
import ./scene { Level, Scene }
import ./sight { ray_to }

// A link's verdict is the first of these that fits.
pub type Verdict =
  // Known ground rises above the line.
  | blocked
  // Known ground leaves less room than is needed.
  | grazing
  // The line crosses missing data, or the target has no height.
  | unknown
  | clear

// There's no clearance if the target is outside the grid or has no height.
pub data Link { verdict: Verdict, clearance: Clearance? }

pub data Clearance { crosses_gap: Bool }

// The line to the top of the mast, over a target whose ground is at `target_level`.
data Line { ray: Ray, radio: Radio, target_level: Level }

// All that matters of the crossings that have been looked at.
data Findings { is_blocked: Bool = false, is_grazing: Bool = false, crosses_gap: Bool = false }

pub fn plan(scene: Scene, target: Cell, radio: Radio) -> Link {
  target_level = scene.level(target) else return Link { verdict: :unknown, clearance: none }
  line = Line { ray: ray_to(scene, target), radio, target_level }
  var findings = Findings {}
  for axis in Axis.all {
    for step in 1..line.ray.span(axis) { findings.add(scene, line, axis, step) }
  }

  Link { verdict: findings.verdict(), clearance: Clearance { crosses_gap: findings.crosses_gap } }
}

fn Findings.verdict(self) -> Verdict {
  if @is_blocked { return :blocked }
  if @is_grazing { return :grazing }
  if @crosses_gap { :unknown } else { :clear }
}

// Takes one crossing into account. Unlike a sight line, a link can't go by the steepest ground
// alone, since the room that it needs changes along the way.
fn Findings.add(edit self, scene: Scene, line: Line, axis: Axis, step: AxisStep) {
  Line { ray, radio, target_level } = line
  crossing = ray.crossing(scene, axis, step) else {
    @crosses_gap = true
    return
  }

  unit = i128(scene.levels_per_unit)
  room = (target_level + radio.mast_height * unit) * step - crossing.rise
  spare = room - room_needed(scene, ray, radio, axis, step)
  if room < 0 { @is_blocked = true }
  if spare < 0 { @is_grazing = true }
}
