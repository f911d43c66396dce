// All that an observer sees: every cell, and the skyline.

import parallel
import ./grid { Cell, Grid, Side }
import ./horizon { Horizon, is_horizon, look_toward }
import ./scene { Scene }
import ./sight { Sight, TargetHeight, is_sight_at, judge, ray_to }
import ./wedges { Wedges }

// A skyline is held in memory, so a count with no limit could end the caller's program.
pub const max_bearings = 1_000_000

pub type BearingCount = Int where 0 <= it <= max_bearings

pub data SkylinePoint { bearing_degrees: F64, horizon: Horizon }

pub spec fn is_skyline(skyline: [SkylinePoint], scene: Scene) -> Bool {
  every at, point in skyline {
    is_share_of_turn(point.bearing_degrees, at, skyline.size)
      and is_horizon(point.horizon, scene, point.bearing_degrees)
  }
}

spec fn is_share_of_turn(degrees: F64, part: Int, whole: Int) -> Bool {
  (degrees / 360.0 - F64(part) / F64(whole)).abs() <= 1e-14
}

pub type View {
  pub readonly columns: Side,
  pub readonly rows: Side,
  // These are row by row, like the grid's heights.
  pub readonly sights: List<Sight>,
  // The bearings are evenly spaced, clockwise from north.
  pub readonly skyline: List<SkylinePoint>,
} where sights.size == columns * rows

// A cell outside the grid is unknown.
pub fn View.at(self, cell: Cell) -> Sight {
  if not (0 <= cell.column < @columns and 0 <= cell.row < @rows) { return :unknown }
  @sights[cell.row * @columns + cell.column]
}

// Whether a caller who reads `sights` by the grid's own rows finds what `at` would say.
pub spec fn View.is_laid_out_like(self, grid: Grid) -> Bool {
  @columns == grid.columns and @rows == grid.rows and every cell: Cell {
    if grid.has(cell) { @sights[cell.row * grid.columns + cell.column] == @at(cell) }
  }
}

pub fn look_around(scene: Scene, bearing_count: BearingCount, target_height: TargetHeight) -> View {
  claim result.is_laid_out_like(scene.grid)
  claim every cell: Cell { is_sight_at(result.at(cell), scene, cell, target_height) }
  claim result.skyline.size == bearing_count and is_skyline(result.skyline, scene)

  View {
    columns: scene.grid.columns,
    rows: scene.grid.rows,
    sights: look_at_every_cell(scene, target_height),
    skyline: trace_skyline(scene, bearing_count),
  }
}

fn look_at_every_cell(scene: Scene, target_height: TargetHeight) -> List<Sight> {
  // These can't be claimed of the whole view, since the skyline checks its headings in a parallel
  // loop, where a claim can't make an exception.
  claim terminates
  claim never panics
  claim result.size == scene.grid.columns * scene.grid.rows

  columns = scene.grid.columns
  wedges = Wedges.new(scene)
  parallel.filled_by(columns * scene.grid.rows, at => {
    look_through(wedges, Cell { column: at % columns, row: at / columns }, target_height)
  })
}

fn look_through(wedges: Wedges, target: Cell, target_height: TargetHeight) -> Sight {
  require wedges.scene.grid.has(target)

  claim is_sight_at(result, wedges.scene, target, target_height)

  // A cell with no height is unknown whatever is on the way, and a sea of them is slow to cross.
  if wedges.scene.grid.height(target) is none { return :unknown }
  ray = ray_to(wedges.scene, target)
  judge(wedges.scene, ray, wedges.profile(ray), target_height)
}

fn trace_skyline(scene: Scene, bearing_count: BearingCount) -> List<SkylinePoint> {
  claim result.size == bearing_count and is_skyline(result, scene)

  parallel.filled_by(bearing_count, at => {
    bearing_degrees = 360.0 * F64(at) / F64(bearing_count)
    prove 0 <= at < bearing_count
    prove F64(bearing_count) >= 1.0
    horizon = look_toward(scene, bearing_degrees)
    SkylinePoint { bearing_degrees, horizon }
  })
}
