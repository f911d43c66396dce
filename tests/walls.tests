// Draws a closed wall of any shape around the viewpoint, and checks that nothing gets through it.
// These tests know nothing of how the ground is joined.

import random
import viewshed { Cell, Grid, Observer, Spacing, sight, view }
import ./lands { cell, cells_of }

const side = 15

data Enclosure { grid: Grid, observer: Observer, outside: List<Cell> }

fn beside(at: Cell) -> List<Cell> {
  [(1, 0), (0, 1), (-1, 0), (0, -1)].map(((east, south)) => cell(at.column + east, at.row + south))
}

// A yard grows from the viewpoint, and the wall is the cells that share a side with it. So wherever
// the wall turns or slants, its cells touch only at their corners.
fn enclosure(seed: u32, wall_height: i32?) -> Enclosure {
  var rng = random.new(seed)
  viewpoint = cell(1 + rng.below(side - 2), 1 + rng.below(side - 2))
  var yard: List<Cell> = [viewpoint]
  for _ in 0..rng.below(200) {
    next = beside(yard[rng.below(yard.size)])[rng.below(4)]
    if 0 < next.column < side - 1 and 0 < next.row < side - 1 { _ = yard.push_unique(next) }
  }

  wall = yard.flat_map(at => beside(at)).filter(at => not yard.has(at))
  heights = List.filled_by(side * side, at => {
    if wall.has(cell(at % side, at / side)) { wall_height } else { some(i32(rng.below(3))) }
  })

  spacing = Spacing { east_west: 1 + rng.below(3), north_south: 1 + rng.below(3) }
  grid = Grid.new(side, heights, spacing)

  // Even this planet lowers a wall by less than 1, and the eye and the land stay below 10.
  planet_radius: Int? = if rng.chance(0.5) { 2000 } else { none }
  observer = Observer { viewpoint, eye_height: rng.below(8), planet_radius }
  outside = cells_of(grid).filter(at => not yard.has(at) and not wall.has(at))
  Enclosure { grid, observer, outside }
}

test "nothing is seen through a wall, which stands above level all around" (seed: u32) {
  Enclosure { grid, observer, outside } = enclosure(seed, 10)
  seen = view(grid, observer, bearing_count: 72)
  for target in outside {
    expect seen.at(target) is :hidden(_) and sight(grid, observer, target) is :hidden(_)
  }

  for point in seen.skyline {
    expect point.horizon is :known(crest) and crest.elevation_degrees > 0.0
  }
}

test "nothing is seen across a band of missing cells, and no horizon is certain" (seed: u32) {
  Enclosure { grid, observer, outside } = enclosure(seed, none)
  seen = view(grid, observer, bearing_count: 72)
  for target in outside {
    for found in [seen.at(target), sight(grid, observer, target)] {
      expect found is :unknown or (found is :hidden(obstruction) and obstruction.crosses_gap)
    }
  }

  for point in seen.skyline { expect point.horizon is not :known(_) }
}
