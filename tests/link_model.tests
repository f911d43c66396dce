// Compares links with a slow model, and with each other. The model takes no root and never divides:
// it only asks whether some heights leave enough room, and searches for the rest.

import big { Integer }
import random
import viewshed {
  Cell, Clearance, Grid, Link, Observer, Pinch, Radio, Spacing, Verdict, link, sight,
}
import ./lands { cells_of, on_planet_for, random_world }
import ./model { Point, is_known, points_between }

data Trial { grid: Grid, observer: Observer, target: Cell, radio: Radio }

fn Trial.run(self) -> Link { link(@grid, @observer, @target, @radio) }

fn Trial.with_eye(self, eye_height: Int) -> Trial {
  Trial { ..self, observer: Observer { ..@observer, eye_height } }
}

fn Trial.with_mast(self, mast_height: Int) -> Trial {
  Trial { ..self, radio: Radio { ..@radio, mast_height } }
}

fn Trial.scale(self) -> i128 { @observer.planet_radius.map(radius => 2 * radius) else 1 }

fn Trial.distance_squared(self, at: Cell) -> i128 {
  x = i128((at.column - @observer.viewpoint.column) * @grid.spacing.east_west)
  y = i128((at.row - @observer.viewpoint.row) * @grid.spacing.north_south)
  x * x + y * y
}

// The height of something `lift` above a cell, less the planet's curve, times the scale.
fn Trial.altitude(self, at: Cell, lift: Int) -> i128 {
  height = @grid.height(at) else panic("only known ground is measured")
  fall = if @observer.planet_radius is none { 0 } else { @distance_squared(at) }
  @scale() * (lift + height) - fall
}

// The room under the line, times the scale and the point's number of moves.
fn Trial.room(self, point: Point) -> i128 {
  var room = @altitude(@observer.viewpoint, @observer.eye_height) * (point.moves - point.move)
    + @altitude(@target, @radio.mast_height) * point.move
  for (near, weight) in point.supports { room -= @altitude(near, 0) * weight }
  room
}

// Whether there's enough room at a point, with `spare` units left over.
fn Trial.has_room(self, point: Point, spare: Int = 0) -> Bool {
  room = @room(point) - @scale() * spare * point.moves
  there = Integer.from_i128(room).mul_int(100).pow(2).mul_int(1_000_000)
  needed_per_distance = Integer.from_i128(@scale() * @radio.zone_percentage)
    .pow(2)
    .mul_int(@radio.wavelength_millionths)
    .mul_int(point.move * (point.moves - point.move))
  needed_squared = needed_per_distance.pow(2).mul(Integer.from_i128(@distance_squared(@target)))
  room >= 0 and there.pow(2).compare(needed_squared) >= 0
}

// The least number from `start` up that passes a test, which all greater numbers pass too.
fn least(start: Int, passes: fn(Int) -> Bool) -> Int {
  var low = start, high = 1 << 50
  while low < high {
    middle = low + (high - low) / 2
    if passes(middle) { high = middle } else { low = middle + 1 }
  }

  low
}

fn Trial.tightest(self, known: [Point]) -> Pinch? {
  if known.is_empty() { return none }
  margin = least(-(1 << 50), spare => known.any(point => not @has_room(point, spare))) - 1
  tight = known.filter(point => not @has_room(point, margin + 1))
  best = try tight.min_by(point => ((2 * point.move - point.moves).abs(), -point.move))
  ends = tight.filter(point => point.move == best.move).flat_map(point => point.supports)
  origin = @observer.viewpoint
  (place, _) = try ends.max_by(((end, weight)) => {
    height = @grid.height(end) else panic("only known ground is named")
    (height, weight, -(end.column - origin.column).abs() - (end.row - origin.row).abs(), -end.row)
  })

  Pinch { margin, place }
}

// Whether a point is between the ends of a join that the line follows, and so doesn't cross.
fn Trial.runs_along(self, point: Point) -> Bool {
  Cell { column, row } = @observer.viewpoint
  point.supports.size > 1 and point.supports.all(((end, _)) => {
    (end.column - column) * (@target.row - row) == (end.row - row) * (@target.column - column)
  })
}

fn Trial.points(self) -> List<Point> {
  points_between(@grid, @observer.viewpoint, @target).filter(point => not @runs_along(point))
}

fn Trial.model(self) -> Link {
  if @grid.height(@target) is none { return Link { verdict: :unknown, clearance: none } }
  points = @points()
  known = points.filter(point => is_known(@grid, point))
  crosses_gap = known.size < points.size
  verdict: Verdict = if known.any(point => @room(point) < 0) {
    :blocked
  } else if known.any(point => not @has_room(point)) {
    :grazing
  } else if crosses_gap {
    :unknown
  } else {
    :clear
  }

  least_mast_height = least(0, height => known.all(point => @with_mast(height).has_room(point)))
  least_eye_height = least(0, height => known.all(point => @with_eye(height).has_room(point)))
  tightest = @tightest(known)
  Link {
    verdict,
    clearance: Clearance { crosses_gap, tightest, least_mast_height, least_eye_height },
  }
}

// A link to every cell of a small world. The round wavelengths often need a whole amount of room.
fn random_trials(seed: u32) -> List<Trial> {
  (grid, observer) = random_world(seed, 8)
  var rng = random.new(seed)
  cells_of(grid).map(target => {
    radio = Radio {
      mast_height: [0, 1, 4, rng.below(2000)][rng.below(4)],
      wavelength_millionths: [0, 1_000_000, 4_000_000, rng.below(9_000_000)][rng.below(4)],
      zone_percentage: [0, 60, 100, rng.below(101)][rng.below(4)],
    }

    Trial { grid, observer: on_planet_for(observer, radio.mast_height), target, radio }
  })
}

fn up_to(edit rng: random.Rng, limit: Int) -> Int { [0, limit, rng.below(limit)][rng.below(3)] }

// The same, with every number anywhere in its range, and often at one end of it.
fn huge_trials(seed: u32) -> List<Trial> {
  (small, Observer { viewpoint, .. }) = random_world(seed, 6)
  var rng = random.new(seed)
  heights = cells_of(small).map(at => {
    small.height(at).map(_ => i32(up_to(edit rng, (1 << 32) - 1) - (1 << 31)))
  })

  east_west = 1_000_000 + up_to(edit rng, 999_000_000)
  north_south = 1_000_000 + up_to(edit rng, 999_000_000)
  grid = Grid.new(small.columns, heights, Spacing { east_west, north_south })
  cells_of(grid).map(target => {
    radius = 1_000_000_000 + up_to(edit rng, 99_000_000_000)
    planet_radius: Int? = if rng.chance(0.5) { radius } else { none }
    highest = if planet_radius is none { 100_000_000_000 } else { radius / 10 }
    observer = Observer { viewpoint, eye_height: up_to(edit rng, highest), planet_radius }
    radio = Radio {
      mast_height: up_to(edit rng, highest),
      wavelength_millionths: up_to(edit rng, 1_000_000_000_000),
      zone_percentage: up_to(edit rng, 100),
    }

    Trial { grid, observer, target, radio }
  })
}

test "every link agrees with the model" (seed: u32) {
  for trial in random_trials(seed) { expect trial.run() == trial.model() }
}

test "links agree with the model at the limits of every number" (seed: u32) {
  for trial in huge_trials(seed) { expect trial.run() == trial.model() }
}

test "a link is the same from either end" (seed: u32) {
  for trial in random_trials(seed) + huge_trials(seed) {
    Link { verdict, clearance: some(there) } = trial.run() else continue
    observer = Observer { ..trial.observer, viewpoint: trial.target }
    swapped = Trial { ..trial, observer, target: trial.observer.viewpoint }
    found = swapped.with_eye(trial.radio.mast_height).with_mast(trial.observer.eye_height).run()
    back = try found.clearance
    expect found.verdict == verdict and back.crosses_gap == there.crosses_gap
    expect back.tightest?.margin == there.tightest?.margin
    expect back.least_mast_height == there.least_eye_height
    expect back.least_eye_height == there.least_mast_height
  }
}

// A least height may be too high for the planet. The link is then refused, and the model judges it.
fn is_enough(trial: Trial) -> Bool {
  if trial.observer.planet_radius is some(radius)
      and 10 * max(trial.observer.eye_height, trial.radio.mast_height) > radius {
    expect trial.run() fails :eye_too_high_for_planet | :mast_too_high_for_planet
    return trial.points().all(point => not is_known(trial.grid, point) or trial.has_room(point))
  }

  trial.run().verdict is :clear | :unknown
}

test "a least height is enough, as is any more, and one unit less isn't" (seed: u32, more: u8) {
  for trial in random_trials(seed) {
    Clearance { least_mast_height: mast, least_eye_height: eye, .. } =
      trial.run().clearance else continue

    expect is_enough(trial.with_mast(mast)) and is_enough(trial.with_mast(mast + more))
    expect is_enough(trial.with_eye(eye)) and is_enough(trial.with_eye(eye + more))
    expect mast == 0 or not is_enough(trial.with_mast(mast - 1))
    expect eye == 0 or not is_enough(trial.with_eye(eye - 1))
  }
}

test "with no mast and no wavelength, a link is a sight line" (seed: u32) {
  (grid, observer) = random_world(seed, 12)
  for target in cells_of(grid) {
    found = link(grid, observer, target, Radio { mast_height: 0, wavelength_millionths: 0 })
    match sight(grid, observer, target) {
      :visible => expect found.verdict == :clear
      :unknown => expect found.verdict == :unknown
      :hidden(obstruction) => {
        expect found.verdict == :blocked
        expect found.clearance?.least_mast_height == obstruction.extra_height
      }
    }
  }
}

// The room that's needed where D × t × (1 − t) is `spread`.
fn Trial.zone(self, spread: F64) -> F64 {
  F64(@radio.zone_percentage) / 100.0 * (F64(@radio.wavelength_millionths) / 1e6 * spread).sqrt()
}

test "between crossings, a clear link lacks no more room than README.md says" (seed: u32) {
  for trial in random_trials(seed) {
    if trial.run().verdict is not :clear { continue }
    length = F64(trial.distance_squared(trial.target)).sqrt()
    limit = trial.zone(F64(max(trial.grid.spacing.east_west, trial.grid.spacing.north_south))) / 2.0

    // Each end and crossing, as its share of the way and the room there.
    var places: List<(F64, F64)> = [(0.0, F64(trial.observer.eye_height))]
    for point in trial.points() {
      room = F64(trial.room(point)) / F64(trial.scale() * point.moves)
      places.push((F64(point.move) / F64(point.moves), room))
    }

    places.push((1.0, F64(trial.radio.mast_height)))
    for at in 1..places.size {
      ((start, start_room), (end, end_room)) = (places[at - 1], places[at])
      for part in [0.1, 0.25, 0.5, 0.75, 0.9] {
        share = start + part * (end - start)
        room = start_room + part * (end_room - start_room)
        expect trial.zone(length * share * (1.0 - share)) - room <= limit + 1e-9
      }
    }
  }
}
