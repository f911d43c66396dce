// Times a view of several kinds of land. The argument is the side of the grid, and the default is
// that of a one-degree tile of 30-meter survey data.

import random
import viewshed { Cell, Grid, Observer, Spacing }

// A plain is slowest when the eye is near the level of its highest ground.
table Terrain     | eye_height: Int {
  hills           | 30
  hills_with_gaps | 30
  sea             | 30
  plain           | 2
  slope           | 30
}

// Waves of many lengths and directions, whose heights are in proportion to their lengths.
fn hill_height(cell: Cell) -> i32 {
  var height = 0.0, length = 300.0, east = 0.6, south = 0.8
  for _ in 0..12 {
    height += 0.8 * length * ((east * F64(cell.column) + south * F64(cell.row)) / length).sin()
    (east, south) = (0.28 * east - 0.96 * south, 0.96 * east + 0.28 * south)
    length *= 0.6
  }

  i32(height.to_int() else panic("the waves are finite"))
}

fn make_grid(terrain: Terrain, side: Int) -> Grid {
  var rng = random.new(1), heights = List<i32?>()
  for row in 0..side {
    for column in 0..side {
      cell = Cell { column, row }
      heights.push(match terrain {
        :hills => hill_height(cell)
        :hills_with_gaps => if row != column and rng.chance(0.001) {
          none
        } else {
          hill_height(cell)
        }
        :sea => 0
        :plain => i32(rng.below(3))
        :slope => i32(2 * column + row)
      })
    }
  }

  Grid.new(side, heights, Spacing.square(30))
}

fn main() -> u8 {
  side = (if Env.args() is [argument] { argument.to_int() } else { 3601 }) else {
    Log.line("the argument must be a number of cells")
    return 2
  }

  for terrain in Terrain.all {
    grid = make_grid(terrain, side)
    for at in [side / 2, 0] {
      observer = Observer {
        viewpoint: Cell { column: at, row: at },
        eye_height: terrain.eye_height,
        planet_radius: viewshed.earth_radius_meters,
      }

      start = Clock.monotonic()
      visible = viewshed.view(grid, observer).sights.count(sight => sight is :visible)
      Console.print("{terrain} from {at}, {at}: {visible} visible in {Clock.monotonic() - start}")
    }
  }

  0
}
