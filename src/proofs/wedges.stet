part of wedges

spec fn level_in(scene: Scene, frame: Frame, step: Int, side: Int) -> Int? {
  (x, y) = if frame.axis is :columns { (step, side) } else { (side, step) }
  level_at(scene, if frame.is_west { -x } else { x }, if frame.is_north { -y } else { y })
}

spec fn Sector.has(self, ray: Ray) -> Bool {
  drift = ray.drift(@frame.axis) * @stretch
  length = ray.span(@frame.axis) + drift
  ray.frame(@frame.axis) == @frame and @index * length <= drift * @count < (@index + 1) * length
}

spec fn Run.bounds_level(self, found: Int?, step: Int) -> Bool {
  if found is some(level) { level <= @ceiling * step } else { @has_gap }
}

spec fn Run.bounds_step(self, scene: Scene, sector: Sector, step: Step) -> Bool {
  every side in sector.first_side(step)..=sector.last_side(scene, step) {
    @bounds_level(level_in(scene, sector.frame, step, side), step)
  }
}

spec fn Run.bounds(self, scene: Scene, sector: Sector, end: Int) -> Bool {
  1 <= @start <= end < sector.frame.room(scene).ahead
    and every step in @start..=end { @bounds_step(scene, sector, step) }
}

spec fn Wedge.bounds(self, scene: Scene, sector: Sector) -> Bool {
  @runs.size >= sector.frame.room(scene).ahead - 1
    and @peaks.size == @runs.size
    and (every at, run in @runs { run.bounds(scene, sector, at + 1) })
    and every at, peak in @peaks { 1 <= peak <= at + 1 }
}

// A ray that ends in the grid never leaves it.
proof fn stays_over_grid(scene: Scene, ray: Ray, axis: Axis, step: Step) {
  require scene.grid.has(scene.cell_at(ray.east, ray.south)), step <= steps(ray, axis)

  claim is_over_grid(scene, ray, axis, step)
}

proof fn ray_touches_only_its_sector(
  scene: Scene,
  sector: Sector,
  span: Step,
  drift: Step,
  step: Step,
) {
  spec stretched = drift * sector.stretch

  require sector.index * (span + stretched)
    <= stretched * sector.count
    < (sector.index + 1) * (span + stretched)
  require 1 <= step < span, drift <= sector.frame.room(scene).beside

  claim sector.first_side(step) <= step * drift / span
  claim step * drift <= sector.last_side(scene, step) * span

  first = sector.first_side(step)
  rest = sector.count - sector.index
  mul_monotonic(first * rest * sector.stretch, step * sector.index, span)
  edge = sector.frame.room(scene).beside
  prove step * drift <= edge * span
  if rest > 1 {
    next = sector.index + 1
    ahead = (sector.count - next) * sector.stretch
    slope_is_at_most(drift, span, next, ahead, step)
    last = (step * next).ceil_div(ahead)
    prove sector.last_side(scene, step) == min(edge, last)
  }
}

// A ray whose slope is at most `across / ahead` is never beyond that line's side, rounded up.
proof fn slope_is_at_most(drift: Step, span: Step, across: Step, ahead: Int, step: Step) {
  require ahead >= 1, drift * ahead <= across * span

  claim step * drift <= (step * across).ceil_div(ahead) * span
}

proof fn run_bounds_ground(scene: Scene, sector: Sector, ray: Ray, run: Run, step: Step) {
  require scene.grid.has(scene.cell_at(ray.east, ray.south)), sector.has(ray)
  require 1 <= step < steps(ray, sector.frame.axis), run.bounds_step(scene, sector, step)

  claim if ground(scene, ray, sector.frame.axis, step) is some(rise) {
    rise <= run.ceiling * step * steps(ray, sector.frame.axis)
  } else {
    run.has_gap
  }

  axis = sector.frame.axis
  span = ray.span(axis)
  aside = step * ray.drift(axis)
  ray_touches_only_its_sector(scene, sector, span, ray.drift(axis), step)
  prove aside / span <= sector.last_side(scene, step)
  before = level_in(scene, sector.frame, step, aside / span)
  after = level_in(scene, sector.frame, step, aside / span + 1)
  if aside % span != 0 {
    if after is some(level) { mul_monotonic(level, run.ceiling * step, aside % span) }
  }

  if before is some(level) {
    mul_monotonic(level, run.ceiling * step, span - aside % span)
  }
}

proof fn skipping_is_safe(
  scene: Scene,
  sector: Sector,
  profile: Profile,
  ray: Ray,
  run: Run,
  end: Step,
  step: Step,
) {
  require scene.grid.has(scene.cell_at(ray.east, ray.south)), sector.has(ray)
  require run.start <= step <= end < steps(ray, sector.frame.axis), run.bounds(scene, sector, end)
  require can_skip(profile, ray, sector.frame.axis, run, end)

  claim profile.covers(scene, ray, sector.frame.axis, step)

  run_bounds_ground(scene, sector, ray, run, step)
  span = steps(ray, sector.frame.axis)
  if profile.steepest is some(steepest)
      and ground(scene, ray, sector.frame.axis, step) is some(rise) {
    mul_monotonic(rise, run.ceiling * step * span, steepest.step)

    // In a tie, the run's end isn't beyond the steepest ground, so nor is this step.
    mul_monotonic(step, end, steps(ray, steepest.axis))
  }
}
