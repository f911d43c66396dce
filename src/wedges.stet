// Finds a ray's profile without looking at most of its crossings.
//
// The land around the viewpoint is cut into thin wedges, and each wedge into runs of strips. A run
// knows the steepest slope that any ray in its wedge could meet there, so a ray that has already
// met steeper ground can skip it.

part proofs/wedges

import parallel
import ./frame { Frame, Step }
import ./geometry {
  ends_are_in_strip, ground, is_by_strip, is_in_strip, level_at, level_toward, lies_on_its_join,
  place_in_line, side_crossed, steps,
}
import ./grid { Grid, Side, max_side }
import ./ray { Axis, Profile, Ray, strips_make_the_whole }
import ./scene { Level, Scene, lowest_level }

// A frame has one wedge for this many cells of the grid's shorter side. Thinner wedges let rays
// skip more, but take more memory.
const cells_per_wedge = 8

// On a narrow grid, that's too few to keep most rays apart from a border of missing cells. So a
// frame has at least one wedge for each cell of the shorter side, up to this many.
const max_narrow_wedges = 32

fn wedges_per_frame(grid: Grid) -> Side {
  shorter = min(grid.columns, grid.rows)
  max(shorter.ceil_div(cells_per_wedge), min(shorter, max_narrow_wedges))
}

// Most rays on a long grid run nearly along it, so they'd all share one wedge. Multiplying their
// drift by this spreads them out as if the grid were square.
fn stretch_along(grid: Grid, frame: Frame) -> Side {
  max(1, if frame.is_turned { grid.rows / grid.columns } else { grid.columns / grid.rows })
}

// A ray is `drift` diagonal moves and `length - drift` straight ones. A sector has the rays in its
// frame whose share of diagonal moves, with each counted `stretch` times, is from `index / count`
// to `(index + 1) / count`.
data Sector { frame: Frame, index: Step, count: Step, stretch: Side } where index < count

// The sectors of all eight frames are numbered from 0.
fn Sector.numbered(grid: Grid, number: Size, count: Step) -> Sector {
  require number < 8 * count

  frame = Frame { is_turned: number % 8 >= 4, is_west: number % 4 >= 2, is_north: number % 2 == 1 }
  Sector { frame, index: number / 8, count, stretch: stretch_along(grid, frame) }
}

fn Sector.number(self) -> Size {
  claim result < 8 * @count
  claim every grid: Grid {
    if @stretch == stretch_along(grid, @frame) { Sector.numbered(grid, result, @count) == self }
  }

  8 * @index + 4 * Int(@frame.is_turned) + 2 * Int(@frame.is_west) + Int(@frame.is_north)
}

fn Sector.around(grid: Grid, ray: Ray, count: Step) -> Sector {
  require ray.length() >= 1, count >= 1

  claim result.count == count and result.has(ray)
  claim result.stretch == stretch_along(grid, ray.frame())

  stretch = stretch_along(grid, ray.frame())
  diagonal = ray.drift() * stretch
  index = diagonal * count / (ray.length() - ray.drift() + diagonal)

  // An exactly diagonal ray is on the far edge of the last sector.
  Sector { frame: ray.frame(), index: min(index, count - 1), count, stretch }
}

// The strips from `start` to the one that the run is listed under. No cell that the wedge touches
// in them has a level above `ceiling` times its number of steps ahead.
data Run { start: Step, ceiling: Level, has_gap: Bool }

// Each list has an item for each strip, by the step that it starts at. That's from step 1, since no
// ceiling could hold for the cells that are abreast of the eye.
data Wedge {
  // The run that ends at the step. As in a Fenwick tree, its length is the largest power of two
  // that divides the step, so a few runs reach back to the viewpoint from anywhere.
  runs: List<Run>,
  // The step up to there that's likely to be the steepest.
  peaks: List<Step>,
}

fn Wedge.run_ending_at(self, step: Step) -> Run {
  proved require 1 <= step <= @runs.size

  @runs[step - 1]
}

pub type Wedges { pub readonly scene: Scene, per_frame: Step, wedges: List<Wedge> }
  claim @per_frame >= 1 and @wedges.size == 8 * @per_frame
  claim every at, wedge in @wedges {
    wedge.bounds(@scene, Sector.numbered(@scene.grid, at, @per_frame))
  }

pub fn Wedges.new(take scene: Scene) -> Wedges {
  claim identical(result.scene, old scene)

  per_frame = wedges_per_frame(scene.grid)
  wedges = parallel.filled_by(8 * per_frame, at => {
    survey(scene, Sector.numbered(scene.grid, at, per_frame))
  })

  Wedges { scene, per_frame, wedges }
}

fn survey(scene: Scene, sector: Sector) -> Wedge {
  claim result.bounds(scene, sector)

  var runs = List<Run>(), peaks = List<Step>(), peak = 1, peak_ceiling = lowest_level
  for step in 1..sector.frame.extent(scene).ahead {
    invariant runs.size == step - 1 and peaks.size == step - 1 and 1 <= peak <= step
    invariant every at, run in runs { run.bounds(scene, sector, at + 1) }

    var run =
      survey_edge(scene, sector, step, step).joined(survey_edge(scene, sector, step, step + 1))
    if run.ceiling >= peak_ceiling { (peak, peak_ceiling) = (step, run.ceiling) }
    while run.start > 1 {
      invariant run.bounds(scene, sector, step)
      decreases run.start

      nearer = runs[run.start - 2]
      if run.start - nearer.start != step + 1 - run.start { break }
      run = nearer.joined(run)
    }

    runs.push(run)
    peaks.push(peak)
  }

  Wedge { runs, peaks }
}

fn Run.joined(self, farther: Run) -> Run {
  Run {
    start: @start,
    ceiling: max(@ceiling, farther.ceiling),
    has_gap: @has_gap or farther.has_gap,
  }
}

// Looks along the near or the far edge of a strip.
fn survey_edge(scene: Scene, sector: Sector, strip: Step, step: Step) -> Run {
  require 1 <= strip <= step, strip < max_side

  claim result.start == strip and result.bounds_edge(scene, sector, strip, step)

  var highest: Level = lowest_level, has_gap = false
  for side in sector.first_side(strip)..sector.last_side(scene, strip + 1) + 1 {
    invariant every done in sector.first_side(strip)..side {
      if level_in(scene, sector.frame, step, done) is some(level) {
        level <= highest
      } else {
        has_gap
      }
    }

    if scene.level(sector.frame.cell(scene, step, side)) is some(level) {
      highest = max(highest, level)
    } else {
      has_gap = true
    }
  }

  Run { start: strip, ceiling: -(-highest).floor_div(step), has_gap }
}

// At each step, the sector's rays touch only the cells from `first_side` to `last_side`.
fn Sector.first_side(self, step: Step) -> Int { step * @index / @border_length(@index) }

fn Sector.last_side(self, scene: Scene, step: Step) -> Step {
  min(@frame.extent(scene).beside, (step * (@index + 1)).ceil_div(@border_length(@index + 1)))
}

// How far ahead the border before the sector at `index` goes, as it drifts `index` cells aside.
fn Sector.border_length(self, index: Step) -> Int {
  require index <= @count

  claim result >= 1

  (@count - index) * @stretch + index
}

// Starts with a guess at the steepest strip, since a good one lets more runs be skipped. Then it
// works inward from the ray's far end.
pub fn Wedges.profile(self, ray: Ray) -> Profile {
  proved require @scene.grid.has(@scene.cell_at(ray.east, ray.south))

  claim terminates
  claim result.describes(@scene, ray)

  if ray.length() <= 1 { return ray.profile(@scene) }
  sector = Sector.around(@scene.grid, ray, @per_frame)
  var search = Search.from_guess(@scene, ray, sector, @wedges[sector.number()])

  // Where ground is missing, the guess may have found nothing, so any strip may do better.
  if search.profile.crosses_gap { search.extend_guess(above: lowest_level) }
  while search.farthest >= 1 {
    decreases search.farthest

    run = search.wedge.run_ending_at(search.farthest)
    if search.skip(run) { continue }
    search.add_farthest()

    // After a poor guess on a plain, each strip would beat the one beyond it, and none could be
    // skipped. So the strips behind the guess go first, for as long as they promise more.
    search.extend_guess(above: run.ceiling)
  }

  proof strips_make_the_whole(search.profile, @scene, ray)
  search.profile
}

// A profile that's partly found. It accounts for the strips that are marked #. The guess grows away
// from the viewpoint, and the farthest strip that's left moves toward it.
//
//                        guess_start   guess_end     farthest
//                                  v   v             v
//   viewpoint  # . . . . . . . . . # # # . . . . . . . # # # #  the ray's end
type Search {
  scene: read Scene,
  ray: Ray,
  sector: ProofOnly<Sector>,
  wedge: read Wedge,
  profile: Profile,
  guess_start: Step,
  guess_end: Step,
  farthest: Step,
}
  claim @scene.grid.has(@scene.cell_at(@ray.east, @ray.south))
  claim @sector.has(@ray) and @wedge.bounds(@scene, @sector)
  claim @guess_start >= 1 and @farthest < @ray.length() and @profile.is_sound(@scene, @ray)
  claim every strip in 0..@ray.length() {
    if strip == 0 or @guess_start <= strip <= @guess_end or strip > @farthest {
      @profile.covers_strip(@scene, @ray, strip)
    }
  }

inline fn Search.from_guess(scene: Scene, ray: Ray, sector: Sector, wedge: Wedge) -> Search {
  proved require scene.grid.has(scene.cell_at(ray.east, ray.south)), ray.length() >= 2
  proved require sector.has(ray), wedge.bounds(scene, sector)

  farthest = ray.length() - 1
  guess = wedge.peaks[farthest - 1]

  // No run takes in the first strip.
  var profile = Profile {}
  profile.add_strip(scene, ray, 0)
  profile.add_strip(scene, ray, guess)
  Search {
    scene,
    ray,
    sector: proof_only(sector),
    wedge,
    profile,
    guess_start: guess,
    guess_end: guess,
    farthest,
  }
}

// Adds the strips just behind the guess to it, while their runs' ceilings are higher than `above`.
inline fn Search.extend_guess(edit self, above: Level) {
  while @guess_end < @farthest {
    decreases @farthest - @guess_end

    next = @guess_end + 1
    run = @wedge.run_ending_at(next)
    if can_skip(@profile, @ray, run, next) {
      proof skipping_is_safe(@scene, @sector, @profile, @ray, run, next, next)
      @guess_end = next

      // The rest may be low too, and `skip` passes whole runs of those at once.
      return
    }

    if run.ceiling <= above { return }
    @profile.add_strip(@scene, @ray, next)
    @guess_end = next
  }
}

// Passes the run that ends with the farthest strip, or else the guess, if there's nothing to find
// there. Returns whether it did.
inline fn Search.skip(edit self, run: Run) -> Bool {
  proved require run.bounds(@scene, @sector, @farthest)

  if can_skip(@profile, @ray, run, @farthest) {
    prove every strip in run.start..=@farthest { @profile.covers_strip(@scene, @ray, strip) } by {
      skipping_is_safe(@scene, @sector, @profile, @ray, run, @farthest, strip)
    }

    @farthest = run.start - 1
  } else if @guess_start <= @farthest <= @guess_end {
    @farthest = @guess_start - 1
  } else {
    return false
  }

  true
}

inline fn Search.add_farthest(edit self) {
  proved require @farthest >= 1

  @profile.add_strip(@scene, @ray, @farthest)
  @farthest -= 1
}

// Whether nothing in the run that ends with the strip at `step` could change the profile.
fn can_skip(profile: Profile, ray: Ray, run: Run, step: Step) -> Bool {
  if run.has_gap and not profile.crosses_gap { return false }
  steepest = profile.steepest else return false

  // An unsigned factor makes this wide product quicker.
  lead = run.ceiling * u64(ray.length() * steepest.step) - steepest.rise
  lead < 0 or (lead == 0 and (step + 1) * ray.span(steepest.axis) <= steepest.step * ray.length())
}
