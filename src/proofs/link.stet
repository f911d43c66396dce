part of link

spec fn Line.is_in(self, scene: Scene) -> Bool {
  is_allowed(@radio)
    and allows_height(scene.observer, @radio.mast_height)
    and level_at(scene, @ray.east, @ray.south) == @target_level
}

// The lowest mast that one crossing allows, which may be negative.
spec fn mast_at(scene: Scene, line: Line, axis: Axis, step: Int) -> Int? {
  opaque

  if step < 1 { return none }
  surplus = try surplus_at(scene, line.ray, line.radio, axis, step)
  line.radio.mast_height - surplus.floor_div(unit(scene) * step)
}

spec fn eye_at(scene: Scene, line: Line, axis: Axis, step: Int) -> Int? {
  opaque

  if step >= steps(line.ray, axis) { return none }
  surplus = try surplus_at(scene, line.ray, line.radio, axis, step)
  scene.observer.eye_height - surplus.floor_div(unit(scene) * (steps(line.ray, axis) - step))
}

spec fn Spot.is_true_of(self, scene: Scene, line: Line) -> Bool {
  1 <= @step < steps(line.ray, @axis)
    and ground(scene, line.ray, @axis, @step) is not none
    and margin_at(scene, line.ray, line.radio, @axis, @step) == @pinch.margin
    and is_named(scene, line.ray, @axis, @step, @pinch.place)
    and scene.grid.height(@pinch.place) is not none
    and @is_blocked == blocks(scene, line.ray, @axis, @step, line.radio.mast_height)
    and mast_at(scene, line, @axis, @step) is some(mast)
    and @least_mast_height == max(mast, 0)
    and eye_at(scene, line, @axis, @step) is some(eye)
    and @least_eye_height == max(eye, 0)
}

// Whether the crossing at `step` has more margin than the spot, or as much and loses the tie.
spec fn Spot.beats(self, scene: Scene, line: Line, axis: Axis, step: Int) -> Bool {
  margin = margin_at(scene, line.ray, line.radio, axis, step) else return false
  @pinch.margin < margin
    or (@pinch.margin == margin
      and wins_tie(scene, line.ray, @axis, @step, @pinch.place, axis, step))
}

// Whether all that was found is really under the line.
spec fn Findings.is_sound(self, scene: Scene, line: Line) -> Bool {
  (not @is_blocked or is_blocked(scene, line.ray, line.radio.mast_height))
    and (not @crosses_gap or meets_gap(scene, line.ray))
    and @least_mast_height >= 0
    and (@least_mast_height == 0 or needs_mast(scene, line, @least_mast_height))
    and @least_eye_height >= 0
    and (@least_eye_height == 0 or needs_eye(scene, line, @least_eye_height))
    and if @tightest is some(spot) { spot.is_true_of(scene, line) } else { true }
}

spec fn needs_mast(scene: Scene, line: Line, height: Int) -> Bool {
  any axis: Axis {
    any step in 1..steps(line.ray, axis) { mast_at(scene, line, axis, step) == height }
  }
}

spec fn needs_eye(scene: Scene, line: Line, height: Int) -> Bool {
  any axis: Axis {
    any step in 1..steps(line.ray, axis) { eye_at(scene, line, axis, step) == height }
  }
}

// Whether the ground at a step asks for no more than was found, or is a gap that was found.
spec fn Findings.covers(self, scene: Scene, line: Line, axis: Axis, step: Int) -> Bool {
  if ground(scene, line.ray, axis, step) is none { return @crosses_gap }
  (@is_blocked or not blocks(scene, line.ray, axis, step, line.radio.mast_height))
    and mast_at(scene, line, axis, step) is some(mast)
    and mast <= @least_mast_height
    and eye_at(scene, line, axis, step) is some(eye)
    and eye <= @least_eye_height
    and @tightest is some(spot)
    and spot.beats(scene, line, axis, step)
}

spec fn Findings.covers_before(self, scene: Scene, line: Line, axis: Axis, end: Int) -> Bool {
  every step in 1..end { @covers(scene, line, axis, step) }
}

spec fn Findings.improves_on(self, earlier: Findings, scene: Scene, line: Line) -> Bool {
  every axis: Axis {
    every step in 1..steps(line.ray, axis) {
      if earlier.covers(scene, line, axis, step) { @covers(scene, line, axis, step) }
    }
  }
}

// The bounds keep each answer within an Int.
proof fn surplus_is_measured(
  scene: Scene,
  line: Line,
  axis: Axis,
  step: Int,
  rise: Int,
  room: Int,
  surplus: Int,
) {
  spec count = steps(line.ray, axis)

  require line.is_in(scene), 1 <= step < count, ground(scene, line.ray, axis, step) == rise
  require room == (line.target_level + line.radio.mast_height * unit(scene)) * step - rise
  require surplus == room - least_room(scene, line.ray, line.radio, axis, step)
  require least_room(scene, line.ray, line.radio, axis, step) <= (1 << 58) * unit(scene)

  claim (room < 0) == blocks(scene, line.ray, axis, step, line.radio.mast_height)
  claim margin_at(scene, line.ray, line.radio, axis, step) == surplus.floor_div(unit(scene) * count)
  claim mast_at(scene, line, axis, step)
    == line.radio.mast_height - surplus.floor_div(unit(scene) * step)
  claim eye_at(scene, line, axis, step)
    == scene.observer.eye_height - surplus.floor_div(unit(scene) * (count - step))
  claim surplus.floor_div(unit(scene) * step) >= -(1 << 60)
  claim surplus.floor_div(unit(scene) * (count - step)) >= -(1 << 60)
  claim -(1 << 60) <= surplus.floor_div(unit(scene) * count) <= 1 << 60

  (eye, mast) = (scene.observer.eye_height, line.radio.mast_height)
  prove surplus_at(scene, line.ray, line.radio, axis, step) == surplus
  room_is_bounded(scene, line.ray, axis, step, mast, room)

  // The ground near a far target has fallen with it, which is plainest from that end.
  target = scene.cell_at(line.ray.east, line.ray.south)
  back = Scene.new(scene.grid, Observer { ..scene.observer, viewpoint: target, eye_height: mast })
  room_from_other_end(back, scene, line.ray, axis, step, eye, mast)
  room_is_bounded(back, reversed(line.ray), axis, count - step, eye, room)
  quotient_is_bounded(room, surplus, unit(scene), step, step)
  quotient_is_bounded(room, surplus, unit(scene), count - step, count - step)
  quotient_is_bounded(room, surplus, unit(scene), step, count)
}

proof fn quotient_is_bounded(room: Int, surplus: Int, levels: Int, step: Int, count: Int) {
  require levels >= 1, 1 <= step <= count
  require room >= -(1 << 54) * (levels * step), room - (1 << 58) * levels <= surplus <= room

  claim surplus.floor_div(levels * count) >= -(1 << 60)
  claim if room <= (1 << 54) * (levels * count) { surplus.floor_div(levels * count) <= 1 << 60 }
}

proof fn room_is_bounded(scene: Scene, ray: Ray, axis: Axis, step: Int, mast: Int, room: Int) {
  spec count = steps(ray, axis)

  require 1 <= step < count, 0 <= mast <= 1 << 37
  require room_at(scene, ray, axis, step, scene.observer.eye_height, mast) == room

  claim -(1 << 54) * (unit(scene) * step) <= room <= (1 << 54) * (unit(scene) * count)

  (low, high) = (-(1 << 43) * unit(scene), (1 << 38) * unit(scene))
  if ground(scene, ray, axis, step) is some(rise)
      and scene.level(scene.cell_at(ray.east, ray.south)) is some(target) {
    ground_is_within_levels(scene, ray, axis, step, rise)
    top = target + mast * unit(scene)
    mul_monotonic(low, top, step)
    mul_monotonic(top, high, step)
  }
}

proof fn floor_compares(surplus: Int, divisor: Int, times: Int) {
  require divisor >= 1

  claim (times <= surplus.floor_div(divisor)) == (times * divisor <= surplus)
}

// Each of a crossing's three numbers is the limit of what leaves it enough room.
proof fn limits_are_exact(scene: Scene, line: Line, axis: Axis, step: Int, n: Int) {
  require line.is_in(scene), 1 <= step < steps(line.ray, axis)

  spec eye = scene.observer.eye_height
  spec mast = line.radio.mast_height

  claim has_room_at(scene, line.ray, line.radio, axis, step, eye, n, 0)
    == (n >= (mast_at(scene, line, axis, step) else n))
  claim has_room_at(scene, line.ray, line.radio, axis, step, n, mast, 0)
    == (n >= (eye_at(scene, line, axis, step) else n))
  claim has_room_at(scene, line.ray, line.radio, axis, step, eye, mast, n)
    == (n <= (margin_at(scene, line.ray, line.radio, axis, step) else n))
  claim if ground(scene, line.ray, axis, step) is none {
    has_room_at(scene, line.ray, line.radio, axis, step, eye, n, 0)
      and has_room_at(scene, line.ray, line.radio, axis, step, n, mast, 0)
      and has_room_at(scene, line.ray, line.radio, axis, step, eye, mast, n)
  }

  Line { ray, radio, .. } = line
  count = steps(ray, axis)
  if room_at(scene, ray, axis, step, eye, mast) is some(room) {
    surplus = room - least_room(scene, ray, radio, axis, step)
    by_mast = room - (mast - n) * (unit(scene) * step)
    by_eye = room - (eye - n) * (unit(scene) * (count - step))
    least_room_is_enough(by_mast, scene, ray, radio, axis, step)
    least_room_is_enough(by_eye, scene, ray, radio, axis, step)
    least_room_is_enough(room - n * unit(scene) * count, scene, ray, radio, axis, step)
    floor_compares(surplus, unit(scene) * step, mast - n)
    floor_compares(surplus, unit(scene) * (count - step), eye - n)
    floor_compares(surplus, unit(scene) * count, n)
  }
}

spec fn Findings.describes(self, scene: Scene, line: Line) -> Bool {
  line.is_in(scene) and @is_sound(scene, line) and every axis: Axis {
    every step in 1..steps(line.ray, axis) { @covers(scene, line, axis, step) }
  }
}

proof fn findings_give_limits(findings: Findings, scene: Scene, line: Line, n: Int) {
  require findings.describes(scene, line)

  spec eye = scene.observer.eye_height
  spec mast = line.radio.mast_height

  claim if n >= 0 {
    has_room(scene, line.ray, line.radio, eye, n, 0) == (n >= findings.least_mast_height)
  }

  claim if n >= 0 {
    has_room(scene, line.ray, line.radio, n, mast, 0) == (n >= findings.least_eye_height)
  }

  claim has_room(scene, line.ray, line.radio, eye, mast, n)
    == (n <= (findings.tightest?.pinch.margin else n))

  prove every axis: Axis {
    every step in 1..steps(line.ray, axis) {
      has_room_at(scene, line.ray, line.radio, axis, step, eye, n, 0)
          == (n >= (mast_at(scene, line, axis, step) else n))
        and (n < findings.least_mast_height
          or has_room_at(scene, line.ray, line.radio, axis, step, eye, n, 0))
        and has_room_at(scene, line.ray, line.radio, axis, step, n, mast, 0)
          == (n >= (eye_at(scene, line, axis, step) else n))
        and (n < findings.least_eye_height
          or has_room_at(scene, line.ray, line.radio, axis, step, n, mast, 0))
        and (n > (findings.tightest?.pinch.margin else n)
          or has_room_at(scene, line.ray, line.radio, axis, step, eye, mast, n))
    }
  } by {
    limits_are_exact(scene, line, axis, step, n)
  }

  if findings.tightest is some(spot) { limits_are_exact(scene, line, spot.axis, spot.step, n) }
}

proof fn findings_decide(findings: Findings, scene: Scene, line: Line) {
  require findings.describes(scene, line)

  claim findings.verdict() == verdict_along(scene, line.ray, line.radio)
  claim findings.crosses_gap == meets_gap(scene, line.ray)
  claim (findings.tightest is not none) == meets_ground(scene, line.ray)
  claim is_least_mast(findings.least_mast_height, scene, line.ray, line.radio)
  claim is_least_eye(findings.least_eye_height, scene, line.ray, line.radio)
  claim if findings.tightest is some(spot) {
    is_margin(spot.pinch.margin, scene, line.ray, line.radio)
      and is_tightest(scene, line.ray, line.radio, spot.pinch.margin, spot.pinch.place)
  }

  (eye, mast) = (scene.observer.eye_height, line.radio.mast_height)
  prove findings.is_blocked == is_blocked(scene, line.ray, mast)
  findings_give_limits(findings, scene, line, 0)
  prove every n: Int {
    (n < 0 or has_room(scene, line.ray, line.radio, eye, n, 0) == (n >= findings.least_mast_height))
      and (n < 0
        or has_room(scene, line.ray, line.radio, n, mast, 0) == (n >= findings.least_eye_height))
      and has_room(scene, line.ray, line.radio, eye, mast, n)
        == (n <= (findings.tightest?.pinch.margin else n))
  } by {
    findings_give_limits(findings, scene, line, n)
  }
}
