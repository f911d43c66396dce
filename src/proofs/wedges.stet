part of wedges

spec fn level_in(scene: Scene, frame: Frame, step: Int, side: Int) -> Int? {
  (x, y) = if frame.is_turned { (side, step) } else { (step, side) }
  level_at(scene, if frame.is_west { -x } else { x }, if frame.is_north { -y } else { y })
}

spec fn Sector.has(self, ray: Ray) -> Bool {
  diagonal = ray.drift() * @stretch
  moves = ray.length() - ray.drift() + diagonal
  ray.frame() == @frame and @index * moves <= diagonal * @count <= (@index + 1) * moves
}

spec fn Run.bounds_level(self, found: Int?, step: Int) -> Bool {
  if found is some(level) { level <= @ceiling * step } else { @has_gap }
}

spec fn Run.bounds_edge(self, scene: Scene, sector: Sector, strip: Step, step: Int) -> Bool {
  strip < max_side and every side in sector.first_side(strip)..=sector.last_side(scene, strip + 1) {
    @bounds_level(level_in(scene, sector.frame, step, side), step)
  }
}

spec fn Run.bounds_strip(self, scene: Scene, sector: Sector, strip: Step) -> Bool {
  @bounds_edge(scene, sector, strip, strip) and @bounds_edge(scene, sector, strip, strip + 1)
}

spec fn Run.bounds(self, scene: Scene, sector: Sector, end: Int) -> Bool {
  1 <= @start <= end < sector.frame.room(scene).ahead
    and every strip in @start..=end { @bounds_strip(scene, sector, strip) }
}

spec fn Wedge.bounds(self, scene: Scene, sector: Sector) -> Bool {
  @runs.size >= sector.frame.room(scene).ahead - 1
    and @peaks.size == @runs.size
    and (every at, run in @runs { run.bounds(scene, sector, at + 1) })
    and every at, peak in @peaks { 1 <= peak <= at + 1 }
}

proof fn ray_touches_only_its_sector(scene: Scene, sector: Sector, ray: Ray, step: Step) {
  require sector.has(ray), 1 <= step <= ray.length()
  require ray.drift() <= sector.frame.room(scene).beside

  claim sector.first_side(step) * ray.length() <= step * ray.drift()
  claim step * ray.drift() <= sector.last_side(scene, step) * ray.length()

  next = sector.index + 1
  ahead = (sector.count - next) * sector.stretch + next
  slope_is_at_most(ray.drift(), ray.length(), next, ahead, step)
}

// A ray whose slope is at most `across / ahead` is never beyond that line's side, rounded up.
proof fn slope_is_at_most(drift: Step, span: Step, across: Step, ahead: Int, step: Step) {
  require ahead >= 1, drift * ahead <= across * span

  claim step * drift <= (step * across).ceil_div(ahead) * span
}

proof fn run_bounds_ground(
  scene: Scene,
  sector: Sector,
  ray: Ray,
  run: Run,
  strip: Step,
  axis: Axis,
  step: Int,
) {
  require scene.grid.has(scene.cell_at(ray.east, ray.south)), sector.has(ray)
  require 1 <= step < steps(ray, axis), is_in_strip(ray, axis, step, strip)
  require strip >= 1, run.bounds_strip(scene, sector, strip)

  claim if ground(scene, ray, axis, step) is some(rise) {
    rise <= run.ceiling * step * ray.length()
  } else {
    run.has_gap
  }

  ray_touches_only_its_sector(scene, sector, ray, strip)
  ray_touches_only_its_sector(scene, sector, ray, strip + 1)
}

proof fn skipping_is_safe(
  scene: Scene,
  sector: Sector,
  profile: Profile,
  ray: Ray,
  run: Run,
  end: Step,
  strip: Step,
) {
  require scene.grid.has(scene.cell_at(ray.east, ray.south)), sector.has(ray)
  require run.start <= strip <= end < ray.length(), run.bounds(scene, sector, end)
  require can_skip(profile, ray, run, end)

  claim profile.covers_strip(scene, ray, strip)

  prove every axis: Axis {
    every step in 1..steps(ray, axis) {
      if is_in_strip(ray, axis, step, strip) { profile.covers(scene, ray, axis, step) }
    }
  } by {
    run_bounds_ground(scene, sector, ray, run, strip, axis, step)
  }
}
