part of link

// Whichever is kept of a new spot and the tightest so far beats all that either of them did.
proof fn tighter_spot_wins(scene: Scene, line: Line, spot: Spot, earlier: Spot?) {
  require spot.is_true_of(scene, line)
  require if earlier is some(tightest) { tightest.is_true_of(scene, line) }

  claim spot.beats(scene, line, spot.axis, spot.step)
  claim if earlier is some(tightest) and not is_tighter(scene, line.ray, spot, tightest) {
    tightest.beats(scene, line, spot.axis, spot.step)
  }

  claim if earlier is some(tightest) and is_tighter(scene, line.ray, spot, tightest) {
    every axis: Axis {
      every step in 1..steps(line.ray, axis) {
        if tightest.beats(scene, line, axis, step) { spot.beats(scene, line, axis, step) }
      }
    }
  }

  if earlier is some(tightest) {
    if is_tighter(scene, line.ray, spot, tightest) {
      prove every axis: Axis {
        every step in 1..steps(line.ray, axis) {
          if tightest.beats(scene, line, axis, step) { spot.beats(scene, line, axis, step) }
        }
      } by {
        beating_carries_over(scene, line, spot, tightest, axis, step)
      }
    } else {
      looser_spot_is_beaten(scene, line, spot, tightest)
    }
  }
}

// Where one crossing comes before another: 1 if it's nearer the middle or else farther from the
// viewpoint, -1 if the other is, and 0 if they're at one place.
spec fn precedence(step: Int, count: Int, at: Int, other_count: Int) -> Int {
  opaque

  lead = (2 * at - other_count).abs() * count - (2 * step - count).abs() * other_count
  if lead != 0 { lead.sign() } else { (step * other_count - at * count).sign() }
}

proof fn precedence_carries_over(a: Int, a_count: Int, b: Int, b_count: Int, c: Int, c_count: Int) {
  require a_count >= 1, b_count >= 1, c_count >= 1
  require precedence(a, a_count, b, b_count) >= 0, precedence(b, b_count, c, c_count) >= 0

  claim precedence(a, a_count, c, c_count)
    == max(precedence(a, a_count, b, b_count), precedence(b, b_count, c, c_count))
}

proof fn precedence_in_one_scale(step: Int, count: Int, at: Int, other_count: Int) {
  require count >= 1, other_count >= 1

  spec off = (2 * (step * other_count) - count * other_count).abs()
  spec other_off = (2 * (at * count) - count * other_count).abs()

  claim precedence(step, count, at, other_count)
    == if off != other_off {
      (other_off - off).sign()
    } else {
      (step * other_count - at * count).sign()
    }

  claim precedence(at, other_count, step, count) == -precedence(step, count, at, other_count)
}

spec fn has_no_better_end(scene: Scene, ray: Ray, spot: Spot, axis: Axis, step: Int) -> Bool {
  every rival: Cell {
    if is_end(scene, ray, axis, step, rival) {
      not is_better_name(scene, ray, spot.axis, spot.step, rival, spot.pinch.place)
    }
  }
}

proof fn tie_goes_by_precedence(scene: Scene, ray: Ray, spot: Spot, axis: Axis, step: Int) {
  spec lead = precedence(spot.step, steps(ray, spot.axis), step, steps(ray, axis))

  claim wins_tie(scene, ray, spot.axis, spot.step, spot.pinch.place, axis, step)
    == (lead > 0 or (lead == 0 and has_no_better_end(scene, ray, spot, axis, step)))
  claim if lead == 0 { spot.step * steps(ray, axis) == step * steps(ray, spot.axis) }
}

// The order of names, when closeness doesn't come into it.
spec fn is_above(scene: Scene, a: Cell, b: Cell) -> Bool {
  a_height = scene.grid.height_at(a.column, a.row) else return false
  b_height = scene.grid.height_at(b.column, b.row) else return false
  a_height > b_height
    or (a_height == b_height and (cells_away(scene, a), a.row) < (cells_away(scene, b), b.row))
}

proof fn tighter_goes_by_precedence(scene: Scene, line: Line, a: Spot, b: Spot) {
  require a.is_true_of(scene, line), b.is_true_of(scene, line), a.pinch.margin == b.pinch.margin

  spec lead = precedence(a.step, steps(line.ray, a.axis), b.step, steps(line.ray, b.axis))

  claim is_tighter(scene, line.ray, a, b)
    == (lead > 0 or (lead == 0 and is_above(scene, a.pinch.place, b.pinch.place)))
  claim precedence(b.step, steps(line.ray, b.axis), a.step, steps(line.ray, a.axis)) == -lead

  precedence_in_one_scale(a.step, steps(line.ray, a.axis), b.step, steps(line.ray, b.axis))
}

proof fn looser_spot_is_beaten(scene: Scene, line: Line, a: Spot, b: Spot) {
  require a.is_true_of(scene, line), b.is_true_of(scene, line)
  require not is_tighter(scene, line.ray, a, b)

  claim b.beats(scene, line, a.axis, a.step)

  ray = line.ray
  if a.pinch.margin == b.pinch.margin {
    tighter_goes_by_precedence(scene, line, a, b)
    tie_goes_by_precedence(scene, ray, b, a.axis, a.step)
    if precedence(b.step, steps(ray, b.axis), a.step, steps(ray, a.axis)) == 0 {
      if a.axis != b.axis {
        named_end_is_highest(scene, line, a, b.axis, b.step)
        closeness_is_equal(scene, ray, b.axis, b.step, a.axis, a.step)
        prove has_no_better_end(scene, ray, b, a.axis, a.step)
      }
    }
  }
}

proof fn beating_carries_over(scene: Scene, line: Line, a: Spot, b: Spot, axis: Axis, step: Int) {
  require a.is_true_of(scene, line), b.is_true_of(scene, line), is_tighter(scene, line.ray, a, b)
  require 1 <= step < steps(line.ray, axis)

  claim if b.beats(scene, line, axis, step) { a.beats(scene, line, axis, step) }

  ray = line.ray
  (a_count, b_count, count) = (steps(ray, a.axis), steps(ray, b.axis), steps(ray, axis))
  if b.beats(scene, line, axis, step)
      and margin_at(scene, ray, line.radio, axis, step) == a.pinch.margin {
    tighter_goes_by_precedence(scene, line, a, b)
    tie_goes_by_precedence(scene, ray, a, axis, step)
    tie_goes_by_precedence(scene, ray, b, axis, step)
    precedence_carries_over(a.step, a_count, b.step, b_count, step, count)
    if precedence(a.step, a_count, step, count) == 0 {
      better_name_carries_over(scene, line, a, b, axis, step)
    }
  }
}

proof fn better_name_carries_over(
  scene: Scene,
  line: Line,
  a: Spot,
  b: Spot,
  axis: Axis,
  step: Int,
) {
  spec ray = line.ray

  require a.is_true_of(scene, line), b.is_true_of(scene, line), 1 <= step < steps(ray, axis)
  require a.step * steps(ray, b.axis) == b.step * steps(ray, a.axis)
  require a.step * steps(ray, axis) == step * steps(ray, a.axis)
  require b.step * steps(ray, axis) == step * steps(ray, b.axis)
  require is_above(scene, a.pinch.place, b.pinch.place),
    has_no_better_end(scene, ray, b, axis, step)

  claim has_no_better_end(scene, ray, a, axis, step)

  if axis == a.axis {
    prove step == a.step
  } else {
    closeness_is_equal(scene, ray, a.axis, a.step, axis, step)
    if axis == b.axis {
      prove step == b.step
      named_end_is_highest(scene, line, b, a.axis, a.step)
    } else {
      closeness_is_equal(scene, ray, b.axis, b.step, axis, step)
    }
  }
}

proof fn named_end_is_highest(scene: Scene, line: Line, spot: Spot, other: Axis, at: Int) {
  require spot.is_true_of(scene, line), 1 <= at < steps(line.ray, other), other != spot.axis
  require spot.step * steps(line.ray, other) == at * steps(line.ray, spot.axis)

  claim every rival: Cell {
    if is_end(scene, line.ray, spot.axis, spot.step, rival) {
      not is_above(scene, rival, spot.pinch.place)
    }
  }

  closeness_is_equal(scene, line.ray, spot.axis, spot.step, other, at)
}

// Two joins meet at a cell's center, or midway between four cells.
proof fn closeness_is_equal(scene: Scene, ray: Ray, axis: Axis, step: Int, other: Axis, at: Int) {
  require 1 <= step < steps(ray, axis), 1 <= at < steps(ray, other), axis != other
  require step * steps(ray, other) == at * steps(ray, axis)

  spec is_center = twice_meeting(axis, step, other, at).0 % 2 == 0

  claim every cell: Cell {
    if is_end(scene, ray, axis, step, cell) or is_end(scene, ray, other, at, cell) {
      miss(scene, ray, axis, step, cell) == if is_center { 0 } else { steps(ray, axis) }
    }
  } by {
    (x, y) = twice_meeting(axis, step, other, at)
    lines_meet(ray, axis, step, other, at)
    if is_end(scene, ray, axis, step, cell) {
      end_is_by_meeting(scene, ray, axis, step, x, y, cell, axis, step)
    } else if is_end(scene, ray, other, at, cell) {
      end_is_by_meeting(scene, ray, other, at, x, y, cell, axis, step)
    }
  }
}

spec fn is_at_halves(ray: Ray, axis: Axis, step: Int, x: Int, y: Int) -> Bool {
  1 <= step < steps(ray, axis)
    and 2 * step * steps(ray, :ahead) == x * steps(ray, axis)
    and 2 * step * steps(ray, :aside) == y * steps(ray, axis)
}

proof fn end_is_by_meeting(
  scene: Scene,
  ray: Ray,
  axis: Axis,
  step: Int,
  x: Int,
  y: Int,
  cell: Cell,
  from: Axis,
  at: Int,
) {
  require is_at_halves(ray, axis, step, x, y), is_at_halves(ray, from, at, x, y), (x + y) % 2 == 0
  require x % 2 == 0 or axis is :sum | :difference, is_end(scene, ray, axis, step, cell)

  claim miss(scene, ray, from, at, cell) == if x % 2 == 0 { 0 } else { steps(ray, from) }

  count = steps(ray, axis)
  if x % 2 == 0 {
    center_is_alone(scene, ray, axis, step, x / 2, y / 2)
    miss_in_frame(scene, ray, from, at, x / 2, y / 2, cell)
  } else {
    side = (y - 1) / 2
    prove 2 * side_crossed(ray, axis, step) == (2 * side + 1) * count
    prove side_crossed(ray, axis, step) / count == side
    prove 2 * step == if axis is :sum { x + y } else { x - y }
    end = if is_beside(scene, ray, axis, step, side, cell) { side } else { side + 1 }
    (ahead, aside) = place_in_line(axis, step, end)
    prove (2 * ahead - x).abs() == 1 and (2 * aside - y).abs() == 1
    miss_in_frame(scene, ray, from, at, ahead, aside, cell)
    prove 2 * (ahead * steps(ray, from) - at * ray.length()).abs() == steps(ray, from)
    prove 2 * (aside * steps(ray, from) - at * ray.drift()).abs() == steps(ray, from)
  }
}
