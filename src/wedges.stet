// Finds a ray's profile without looking at most of its crossings.
//
// The land around the viewpoint is cut into thin wedges, and each wedge into runs of steps. A run
// knows the steepest slope that any ray in its wedge could meet there, so a ray that has already
// met steeper ground can skip it.

import parallel
import ./frame { Axis, Frame, Step }
import ./ray { Crossing, Profile, Ray }
import ./scene { Level, Scene, lowest_level }

// A frame has one wedge for this many cells of the grid's shorter side. Thinner wedges let rays
// skip more, but take more memory.
const cells_per_wedge = 8

// The steps from `start` to the run's own position in its wedge. At each of them, no cell that the
// wedge touches has a level above `ceiling × step`.
data Run { start: Step, ceiling: Level, has_gap: Bool }

data Wedge {
  // There's a run that ends at each step. As in a Fenwick tree, its length is the largest power of
  // two that divides the step, so a few runs reach back to the viewpoint from anywhere.
  runs: List<Run>,
  // For each step, the one up to there that's likely to be the steepest.
  peaks: List<Step>,
}

pub type Wedges { per_frame: Step, wedges: List<Wedge> }

pub fn Wedges.new(scene: Scene) -> Wedges {
  per_frame = min(scene.grid.columns, scene.grid.rows).ceil_div(cells_per_wedge)
  wedges = parallel.filled_by(8 * per_frame, at => {
    survey_wedge(scene, frame_numbered(at % 8), Sector { index: at / 8, count: per_frame })
  })

  Wedges { per_frame, wedges }
}

fn frame_numbered(number: Int) -> Frame {
  Frame {
    axis: if number < 4 { :columns } else { :rows },
    is_west: number % 4 >= 2,
    is_north: number % 2 == 1,
  }
}

fn number_of(frame: Frame) -> Int {
  4 * Int(frame.axis is :rows) + 2 * Int(frame.is_west) + Int(frame.is_north)
}

// The rays whose `drift / (span + drift)` is from `index / count` to `(index + 1) / count`.
data Sector { index: Step, count: Step } where index < count

fn survey_wedge(scene: Scene, frame: Frame, sector: Sector) -> Wedge {
  var runs: List<Run> = [Run { start: 0, ceiling: lowest_level, has_gap: false }]
  var peaks: List<Step> = [0]
  var peak = 1, peak_ceiling = lowest_level
  for step in 1..frame.room(scene).ahead {
    var run = survey_step(scene, frame, sector, step)
    if run.ceiling >= peak_ceiling { (peak, peak_ceiling) = (step, run.ceiling) }
    while run.start > 1 {
      nearer = runs[run.start - 1]
      if run.start - nearer.start != step + 1 - run.start { break }
      run = Run {
        start: nearer.start,
        ceiling: max(run.ceiling, nearer.ceiling),
        has_gap: run.has_gap or nearer.has_gap,
      }
    }

    runs.push(run)
    peaks.push(peak)
  }

  Wedge { runs, peaks }
}

fn survey_step(scene: Scene, frame: Frame, sector: Sector, step: Step) -> Run {
  Sector { index, count } = sector
  beside = frame.room(scene).beside
  first = step * index / (count - index)
  last = if index + 1 == count {
    beside
  } else {
    min(beside, (step * (index + 1)).ceil_div(count - index - 1))
  }

  var highest = lowest_level, has_gap = false
  for side in first..last + 1 {
    if scene.level(frame.cell(scene, step, side)) is some(level) {
      highest = max(highest, level)
    } else {
      has_gap = true
    }
  }

  Run { start: step, ceiling: -(-highest).floor_div(step), has_gap }
}

pub fn Wedges.profile(self, scene: Scene, ray: Ray) -> Profile {
  var profile = Profile {}
  for axis in Axis.all {
    span = ray.span(axis)
    if span <= 1 { continue }
    index = ray.drift(axis) * @per_frame / (span + ray.drift(axis))
    wedge = @wedges[8 * index + number_of(ray.frame(axis))]
    var step = span - 1
    profile.add(ray, ray.crossing(scene, axis, wedge.peaks[step]))
    while step >= 1 {
      run = wedge.runs[step]
      bound = Crossing { axis, step, rise: run.ceiling * (step * span) }
      if (profile.crosses_gap or not run.has_gap)
          and profile.steepest is some(steepest)
          and not ray.outranks(bound, steepest) {
        step = run.start - 1
      } else {
        profile.add(ray, ray.crossing(scene, axis, step))
        step -= 1
      }
    }
  }

  profile
}
