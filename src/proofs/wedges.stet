part of wedges

spec fn level_in(scene: Scene, frame: Frame, step: Int, side: Int) -> Int? {
  (x, y) = if frame.is_turned { (side, step) } else { (step, side) }
  level_at(scene, if frame.is_west { -x } else { x }, if frame.is_north { -y } else { y })
}

spec fn Sector.has(self, ray: Ray) -> Bool {
  diagonal = ray.drift() * @stretch
  moves = ray.length() - ray.drift() + diagonal
  ray.frame() == @frame and @index * moves <= diagonal * @count <= (@index + 1) * moves
}

spec fn Run.bounds_level(self, found: Int?, step: Int) -> Bool {
  if found is some(level) { level <= @ceiling * step } else { @has_gap }
}

spec fn Run.bounds_edge(self, scene: Scene, sector: Sector, strip: Step, step: Int) -> Bool {
  strip < max_side and every side in sector.first_side(strip)..=sector.last_side(scene, strip + 1) {
    @bounds_level(level_in(scene, sector.frame, step, side), step)
  }
}

spec fn Run.bounds_strip(self, scene: Scene, sector: Sector, strip: Step) -> Bool {
  @bounds_edge(scene, sector, strip, strip) and @bounds_edge(scene, sector, strip, strip + 1)
}

spec fn Run.bounds(self, scene: Scene, sector: Sector, end: Int) -> Bool {
  1 <= @start <= end < sector.frame.extent(scene).ahead
    and every strip in @start..=end { @bounds_strip(scene, sector, strip) }
}

spec fn Wedge.bounds(self, scene: Scene, sector: Sector) -> Bool {
  @runs.size >= sector.frame.extent(scene).ahead - 1
    and @peaks.size == @runs.size
    and (every at, run in @runs { run.bounds(scene, sector, at + 1) })
    and every at, peak in @peaks { 1 <= peak <= at + 1 }
}

proof fn ray_touches_only_its_sector(scene: Scene, sector: Sector, ray: Ray, step: Step) {
  require sector.has(ray), 1 <= step <= ray.length()
  require ray.drift() <= sector.frame.extent(scene).beside

  claim sector.first_side(step) * ray.length() <= step * ray.drift()
  claim step * ray.drift() <= sector.last_side(scene, step) * ray.length()

  (length, drift) = (ray.length(), ray.drift())
  first_ahead = sector.border_length(sector.index)
  prove first_ahead >= 1 and sector.index * length <= drift * first_ahead
  next = sector.index + 1
  last_ahead = sector.border_length(next)
  prove last_ahead >= 1 and drift * last_ahead <= next * length
}

proof fn run_bounds_ground(
  scene: Scene,
  sector: Sector,
  ray: Ray,
  run: Run,
  strip: Step,
  axis: Axis,
  step: Int,
) {
  require scene.grid.has(scene.cell_at(ray.east, ray.south)), sector.has(ray)
  require 1 <= step < steps(ray, axis), is_in_strip(ray, axis, step, strip)
  require strip >= 1, run.bounds_strip(scene, sector, strip)

  claim if ground(scene, ray, axis, step) is some(rise) {
    rise <= run.ceiling * step * ray.length()
  } else {
    run.has_gap
  }

  lies_on_its_join(ray, axis, step)
  ends_are_in_strip(ray, axis, step, strip)
  count = steps(ray, axis)
  (side, weight) = (side_crossed(ray, axis, step) / count, side_crossed(ray, axis, step) % count)
  (before, after) = (place_in_line(axis, step, side), place_in_line(axis, step, side + 1))
  run_bounds_cell(scene, sector, ray, run, strip, before.0, before.1)
  if level_toward(scene, ray, before.0, before.1) is some(level) {
    mul_monotonic(level, run.ceiling * before.0, count - weight)
  }

  if weight > 0 {
    run_bounds_cell(scene, sector, ray, run, strip, after.0, after.1)
    if level_toward(scene, ray, after.0, after.1) is some(level) {
      mul_monotonic(level, run.ceiling * after.0, weight)
    }
  }

  prove run.ceiling * before.0 * (count - weight) + run.ceiling * after.0 * weight
    == run.ceiling * step * ray.length()
}

proof fn run_bounds_cell(
  scene: Scene,
  sector: Sector,
  ray: Ray,
  run: Run,
  strip: Step,
  ahead: Int,
  aside: Int,
) {
  require scene.grid.has(scene.cell_at(ray.east, ray.south)), sector.has(ray)
  require 1 <= strip < ray.length(),
    run.bounds_strip(scene, sector, strip),
    is_by_strip(ray, strip, ahead, aside)

  claim run.bounds_level(level_toward(scene, ray, ahead, aside), ahead)

  ray_touches_only_its_sector(scene, sector, ray, strip)
  ray_touches_only_its_sector(scene, sector, ray, strip + 1)
  prove sector.first_side(strip) <= aside
  prove aside <= sector.last_side(scene, strip + 1)
  prove level_toward(scene, ray, ahead, aside) == level_in(scene, sector.frame, ahead, aside)
}

proof fn skipping_is_safe(
  scene: Scene,
  sector: Sector,
  profile: Profile,
  ray: Ray,
  run: Run,
  end: Step,
  strip: Step,
) {
  require scene.grid.has(scene.cell_at(ray.east, ray.south)), sector.has(ray)
  require run.start <= strip <= end < ray.length(), run.bounds(scene, sector, end)
  require can_skip(profile, ray, run, end)

  claim profile.covers_strip(scene, ray, strip)

  prove every axis: Axis {
    every step in 1..steps(ray, axis) {
      if is_in_strip(ray, axis, step, strip) { profile.covers(scene, ray, axis, step) }
    }
  } by {
    if is_in_strip(ray, axis, step, strip) {
      run_bounds_ground(scene, sector, ray, run, strip, axis, step)
      if profile.steepest is some(steepest) and ground(scene, ray, axis, step) is some(rise) {
        mul_monotonic(rise, run.ceiling * step * ray.length(), steepest.step)

        // In a tie, the run's end isn't beyond the steepest ground, so nor is this step.
        mul_monotonic(strip + 1, end + 1, steps(ray, axis))
        if (end + 1) * steps(ray, steepest.axis) <= steepest.step * ray.length() {
          is_no_farther(
            step,
            steps(ray, axis),
            end + 1,
            ray.length(),
            steepest.step,
            steps(ray, steepest.axis),
          )
        }
      }
    }
  }
}

proof fn is_no_farther(a: Int, a_count: Int, b: Int, b_count: Int, c: Int, c_count: Int) {
  require a_count >= 0, b_count >= 1, c_count >= 0
  require a * b_count <= b * a_count, b * c_count <= c * b_count

  claim a * c_count <= c * a_count
}
