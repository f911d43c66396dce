// Compares ridges and crests with a slow model, which cuts every join between neighboring cells
// with the line. It ranks those cuts in whole numbers, so it has one answer even in a tie.

import viewshed { Cell, Grid, Observer, Spacing, horizon, view }
import ./lands { cell, cells_of, later_neighbors, random_world }
import ./model { altitude }

// A place on a join. Each end counts in proportion to its weight.
data Cut { ends: List<(Cell, Int)> }

fn Cut.weight(self) -> Int { @ends.sum(((_, weight)) => weight) }

// This and the next two are measured from the eye, and multiplied by the cut's weight.
fn Cut.offset(self, origin: Cell) -> (Int, Int) {
  east = @ends.sum(((end, weight)) => weight * (end.column - origin.column))
  south = @ends.sum(((end, weight)) => weight * (end.row - origin.row))
  (east, south)
}

fn Cut.cells_away(self, origin: Cell) -> Int {
  (east, south) = @offset(origin)
  east.abs() + south.abs()
}

fn Cut.rise(self, grid: Grid, observer: Observer) -> i128? {
  eye = try altitude(grid, observer, observer.viewpoint, observer.eye_height)
  var total: i128 = 0
  for (end, weight) in @ends {
    ground = try altitude(grid, observer, end, 0)
    total += i128(weight) * (ground - eye)
  }

  total
}

fn Cut.name(self, grid: Grid, origin: Cell) -> Cell {
  (best, _) = @ends.max_by(((end, weight)) => {
    height = grid.height(end) else panic("only known ground is named")
    (height, weight, -(end.column - origin.column).abs() - (end.row - origin.row).abs(), -end.row)
  }) else panic("a cut has an end")

  best
}

// Every cut by the endless line from `origin` through `aim`.
fn cuts_toward(grid: Grid, origin: Cell, aim: Cell) -> List<Cut> {
  (east, south) = (aim.column - origin.column, aim.row - origin.row)
  var cuts = List<Cut>()
  for a in cells_of(grid) {
    a_aside = (a.column - origin.column) * south - (a.row - origin.row) * east
    if a_aside == 0 { cuts.push(Cut { ends: [(a, 1)] }) }
    for b in later_neighbors(a) {
      b_aside = (b.column - origin.column) * south - (b.row - origin.row) * east
      if grid.has(b) and a_aside * b_aside < 0 {
        cuts.push(Cut { ends: [(a, b_aside.abs()), (b, a_aside.abs())] })
      }
    }
  }

  cuts.filter(cut => cut.offset(origin).0 * east + cut.offset(origin).1 * south > 0)
}

// The known cut that looks highest, or the farthest of several.
fn highest(grid: Grid, observer: Observer, cuts: [Cut]) -> Cut? {
  cuts.first_where(cut => {
    rise = cut.rise(grid, observer) else return false
    away = cut.cells_away(observer.viewpoint)
    cuts.all(other => {
      other_rise = other.rise(grid, observer) else return true
      other_away = other.cells_away(observer.viewpoint)
      (rise * other_away, away * other.weight()) >= (other_rise * away, other_away * cut.weight())
    })
  })
}

test "every ridge in a view is the model's" (seed: u32) {
  (grid, observer) = random_world(seed, 10)
  origin = observer.viewpoint
  seen = view(grid, observer, bearing_count: 0)
  for target in cells_of(grid) {
    :hidden(obstruction) = seen.at(target) else continue
    length = (target.column - origin.column).abs() + (target.row - origin.row).abs()
    cuts = cuts_toward(grid, origin, target)
      .filter(cut => cut.cells_away(origin) < length * cut.weight())
    expect obstruction.ridge == (try highest(grid, observer, cuts)).name(grid, origin)
  }
}

// A bearing that aims at a cell a million away is followed exactly, which leaves only the rounding
// of floats to allow for.
fn expect_horizon_toward(grid: Grid, observer: Observer, east: Int, south: Int) {
  origin = observer.viewpoint
  Spacing { east_west, north_south } = grid.spacing
  found =
    horizon(grid, observer, F64(east * east_west).atan2(F64(-south * north_south)).to_degrees())
  cuts = cuts_toward(grid, origin, cell(origin.column + east, origin.row + south))
  cut = highest(grid, observer, cuts) else {
    expect found is :unknown
    return
  }

  crest = match found {
    :known(crest) | :at_least(crest) => crest
    :unknown => panic("the model has a crest toward {east}, {south}")
  }

  (columns, rows) = cut.offset(origin)
  distance = F64(columns * east_west).hypot(F64(rows * north_south)) / F64(cut.weight())
  scale = cut.weight() * (observer.planet_radius.map(radius => 2 * radius) else 1)
  rise = F64(cut.rise(grid, observer) else panic("the crest is known")) / F64(scale)
  expect (found is :at_least(_)) == cuts.any(other => other.rise(grid, observer) is none)
  expect crest.ridge == cut.name(grid, origin)
  expect (crest.distance / distance).is_near(1.0, 1e-12)
  expect crest.elevation_degrees.is_near((rise / distance).atan().to_degrees(), 1e-10)
}

type Aside = Int where 0 <= it <= 1_000_000

fn expect_horizons(grid: Grid, observer: Observer, aside: Aside) {
  // The round numbers lead through the centers of cells, and midway between them.
  for side in [aside, 0, 250_000, 600_000, 618_033, 1_000_000] {
    for (x, y) in [(1, 1), (1, -1), (-1, 1), (-1, -1)] {
      expect_horizon_toward(grid, observer, x * 1_000_000, y * side)
      expect_horizon_toward(grid, observer, x * side, y * 1_000_000)
    }
  }
}

test "a crest's ridge, distance and elevation are the model's" (seed: u32, aside: Aside) {
  (grid, observer) = random_world(seed, 20)
  expect_horizons(grid, observer, aside)
}

test "crests are the model's on wide, gentle land, where the Earth's curve sets the horizon" {
  (small, observer) = random_world(u32(each(0..8)), 120)
  heights = cells_of(small).map(at => small.height(at))
  grid = Grid.new(small.columns, heights, Spacing { east_west: 660, north_south: 930 })
  expect_horizons(
    grid,
    Observer { ..observer, planet_radius: viewshed.earth_radius_meters },
    31_416,
  )
}
