// Finds a ray's profile without looking at most of its crossings.
//
// The land around the viewpoint is cut into thin wedges, and each wedge into runs of steps. A run
// knows the steepest slope that any ray in its wedge could meet there, so a ray that has already
// met steeper ground can skip it.

part proofs/wedges

import parallel
import ./frame { Axis, Frame, Step }
import ./geometry { ground, is_over_grid, level_at, steps }
import ./grid { Grid, Side }
import ./ray { Crossing, Profile, Ray }
import ./scene { Level, Scene, lowest_level }

// A frame has one wedge for this many cells of the grid's shorter side. Thinner wedges let rays
// skip more, but take more memory.
const cells_per_wedge = 8

// On a narrow grid, that's too few to keep most rays apart from a border of missing cells. So a
// frame has at least one wedge for each cell of the shorter side, up to this many.
const max_narrow_wedges = 32

fn wedges_per_frame(grid: Grid) -> Side {
  shorter = min(grid.columns, grid.rows)
  max(shorter.ceil_div(cells_per_wedge), min(shorter, max_narrow_wedges))
}

// Most rays on a long grid run nearly along it, so they'd all share one wedge. Multiplying their
// drift by this spreads them out as if the grid were square.
fn stretch_along(grid: Grid, axis: Axis) -> Side {
  max(1, if axis is :columns { grid.columns / grid.rows } else { grid.rows / grid.columns })
}

// The rays in a frame whose `drift / (span + drift)` is from `index / count` up to
// `(index + 1) / count`, once their drift is multiplied by `stretch`.
data Sector { frame: Frame, index: Step, count: Step, stretch: Side } where index < count

// The sectors of all eight frames are numbered from 0.
fn Sector.numbered(grid: Grid, number: Size, count: Step) -> Sector {
  require number < 8 * count

  frame = Frame {
    axis: if number % 8 < 4 { :columns } else { :rows },
    is_west: number % 4 >= 2,
    is_north: number % 2 == 1,
  }

  Sector { frame, index: number / 8, count, stretch: stretch_along(grid, frame.axis) }
}

fn Sector.number(self) -> Size {
  claim result < 8 * @count
  claim every grid: Grid {
    if @stretch == stretch_along(grid, @frame.axis) {
      Sector.numbered(grid, result, @count) == self
    }
  }

  8 * @index + 4 * Int(@frame.axis is :rows) + 2 * Int(@frame.is_west) + Int(@frame.is_north)
}

fn Sector.around(grid: Grid, ray: Ray, axis: Axis, count: Step) -> Sector {
  require ray.span(axis) >= 1, count >= 1

  claim result.frame.axis == axis and result.count == count and result.has(ray)
  claim result.stretch == stretch_along(grid, axis)

  stretch = stretch_along(grid, axis)
  drift = ray.drift(axis) * stretch
  Sector { frame: ray.frame(axis), index: drift * count / (ray.span(axis) + drift), count, stretch }
}

// The steps from `start` to the one that the run is listed under. At each of them, no cell that the
// wedge touches has a level above `ceiling × step`.
data Run { start: Step, ceiling: Level, has_gap: Bool }

// Each list has an item for each step, from step 1.
data Wedge {
  // The run that ends at the step. As in a Fenwick tree, its length is the largest power of two
  // that divides the step, so a few runs reach back to the viewpoint from anywhere.
  runs: List<Run>,
  // The step up to there that's likely to be the steepest.
  peaks: List<Step>,
}

pub type Wedges { pub readonly scene: Scene, per_frame: Step, wedges: List<Wedge> }
  claim @per_frame >= 1 and @wedges.size == 8 * @per_frame
  claim every at, wedge in @wedges {
    wedge.bounds(@scene, Sector.numbered(@scene.grid, at, @per_frame))
  }

pub fn Wedges.new(take scene: Scene) -> Wedges {
  claim identical(result.scene, old scene)

  per_frame = wedges_per_frame(scene.grid)
  wedges = parallel.filled_by(8 * per_frame, at => {
    survey(scene, Sector.numbered(scene.grid, at, per_frame))
  })

  Wedges { scene, per_frame, wedges }
}

fn survey(scene: Scene, sector: Sector) -> Wedge {
  claim result.bounds(scene, sector)

  var runs = List<Run>(), peaks = List<Step>(), peak = 1, peak_ceiling = lowest_level
  for step in 1..sector.frame.room(scene).ahead {
    invariant runs.size == step - 1 and peaks.size == step - 1 and 1 <= peak <= step
    invariant every at, run in runs { run.bounds(scene, sector, at + 1) }

    var run = survey_step(scene, sector, step)
    if run.ceiling >= peak_ceiling { (peak, peak_ceiling) = (step, run.ceiling) }
    while run.start > 1 {
      invariant run.bounds(scene, sector, step)
      decreases run.start

      nearer = runs[run.start - 2]
      if run.start - nearer.start != step + 1 - run.start { break }
      run = nearer.joined(run)
    }

    runs.push(run)
    peaks.push(peak)
  }

  Wedge { runs, peaks }
}

fn Run.joined(self, farther: Run) -> Run {
  Run {
    start: @start,
    ceiling: max(@ceiling, farther.ceiling),
    has_gap: @has_gap or farther.has_gap,
  }
}

fn survey_step(scene: Scene, sector: Sector, step: Step) -> Run {
  require step >= 1

  claim result.start == step and result.bounds_step(scene, sector, step)

  var highest: Level = lowest_level, has_gap = false
  for side in sector.first_side(step)..sector.last_side(scene, step) + 1 {
    invariant every done in sector.first_side(step)..side {
      if level_in(scene, sector.frame, step, done) is some(level) {
        level <= highest
      } else {
        has_gap
      }
    }

    if scene.level(sector.frame.cell(scene, step, side)) is some(level) {
      highest = max(highest, level)
    } else {
      has_gap = true
    }
  }

  Run { start: step, ceiling: -(-highest).floor_div(step), has_gap }
}

// At each step, the sector's rays touch only the cells from `first_side` to `last_side`.
fn Sector.first_side(self, step: Step) -> Int { step * @index / ((@count - @index) * @stretch) }

fn Sector.last_side(self, scene: Scene, step: Step) -> Step {
  edge = @frame.room(scene).beside
  next = @index + 1
  if next == @count {
    edge
  } else {
    min(edge, (step * next).ceil_div((@count - next) * @stretch))
  }
}

pub fn Wedges.profile(self, ray: Ray) -> Profile {
  proved require @scene.grid.has(@scene.cell_at(ray.east, ray.south))

  claim result.describes(@scene, ray)

  var profile = Profile {}
  @scan(edit profile, ray, :columns)
  @scan(edit profile, ray, :rows)
  profile
}

fn Wedges.scan(self, edit profile: Profile, ray: Ray, axis: Axis) {
  proved require @scene.grid.has(@scene.cell_at(ray.east, ray.south)), profile.is_sound(@scene, ray)

  claim terminates
  claim profile.improves_on(old profile, @scene, ray)
  claim every step in 1..steps(ray, axis) { profile.covers(@scene, ray, axis, step) }

  if ray.span(axis) <= 1 { return }
  sector = Sector.around(@scene.grid, ray, axis, @per_frame)
  wedge = @wedges[sector.number()]
  prove wedge.bounds(@scene, sector)
  var step = ray.span(axis) - 1

  // Starting with a good guess lets more runs be skipped.
  peak = wedge.peaks[step - 1]
  proof stays_over_grid(@scene, ray, axis, peak)
  profile.add(@scene, ray, axis, peak)
  while step >= 1 {
    // The profile never loses what it has found, and accounts for all the steps beyond this one.
    invariant 0 <= step < steps(ray, axis) and profile.improves_on(old profile, @scene, ray)
    invariant every done in step + 1..steps(ray, axis) { profile.covers(@scene, ray, axis, done) }
    decreases step

    run = wedge.runs[step - 1]
    if can_skip(profile, ray, axis, run, step) {
      prove every skipped in run.start..=step { profile.covers(@scene, ray, axis, skipped) } by {
        skipping_is_safe(@scene, sector, profile, ray, run, step, skipped)
      }

      step = run.start - 1
    } else {
      profile.add(@scene, ray, axis, step)
      step -= 1
    }
  }
}

// Whether nothing in the run that ends at `step` could change the profile.
fn can_skip(profile: Profile, ray: Ray, axis: Axis, run: Run, step: Step) -> Bool {
  if run.has_gap and not profile.crosses_gap { return false }
  steepest = profile.steepest else return false
  lead = run.ceiling * (ray.span(axis) * steepest.step) - steepest.rise
  lead < 0 or (lead == 0 and not ray.is_beyond(axis, step, steepest))
}
