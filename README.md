# viewshed

A Stet package that computes what a raised viewpoint sees of a height grid: which cells are visible,
hidden or unknown, which ridge blocks each hidden cell, how much higher that cell would have to be,
and the skyline. Sight lines are compared in whole numbers, so rounding never changes what's visible.

## Using it

Add the package to your program with `stet add DIR land/viewshed`, where DIR is this folder.

```stet
import land/viewshed { Cell, Grid, Observer, Spacing }

fn main() {
  // Heights in meters, 30 meters apart, with north at the top. `none` is missing data.
  grid = Grid.from_rows([
    [10, 10, 15, 10, 10],
    [10, 10, 10, 10, 10],
    [10, 10, none, 10, 10],
  ], Spacing.square(30))

  observer = Observer {
    viewpoint: Cell { column: 0, row: 0 },
    eye_height: 2,
    planet_radius: viewshed.earth_radius_meters,  // Leave this out for a flat world.
  }

  view = viewshed.view(grid, observer)
  Console.print(match view.at(Cell { column: 4, row: 0 }) {
    :visible => "visible"
    :hidden(found) => "behind column {found.ridge.column}, by {found.extra_height} m"
    :unknown => "unknown"
  })

  if view.skyline[90].horizon is :known(crest) {
    Console.print("the horizon to the east is at {crest.elevation_degrees.to_fixed(1)} degrees")
  }
}
```

This prints:

    behind column 2, by 9 m
    the horizon to the east is at 2.9 degrees

For a longer example that draws a map, build the demo: `stet build demo/main.stet -o tmp/demo && tmp/demo`.

| Call | What it returns |
|-|-|
| `Grid.from_rows(rows, spacing)` | A grid. `Grid.new(columns, heights, spacing)` takes one flat list. |
| `view(grid, observer, bearing_count: 360)` | A `Sight` for every cell, through `at(cell)` or `sights`, and the `skyline` on evenly spaced bearings. |
| `sight(grid, observer, target)` | The `Sight` of one cell, such as the far end of a radio link. |
| `horizon(grid, observer, bearing_degrees)` | The `Horizon` on one bearing, clockwise from north. |

- A **`Sight`** is `visible`, `unknown` or `hidden`, with a `ridge`, an `extra_height` and
  `crosses_gap`. A mast of the extra height clears all known ground. If `crosses_gap` is true, missing
  ground might still hide it.
- A **`Horizon`** is `known(crest)`, `at_least(crest)` if missing ground might stand higher, or
  `unknown` if there's no known ground that way. A crest has a `ridge`, a `distance` and
  `elevation_degrees`. Land beyond the grid isn't counted.
- **Use one unit** for heights, spacing, eye height and radius. For finer answers, use centimeters.
  Cells needn't be square: `Spacing { east_west: 22, north_south: 31 }`.
- **The ground** is a mesh that joins each cell's center to its eight neighbors. A sight line or a
  bearing is tested wherever it crosses a join, and clears ground that it only touches. So a wall one
  cell thick hides what's behind it, even where its cells meet only at their corners.
- **Curvature** lowers each cell by distance² / (2 × radius), which is good for distances that are
  small beside the radius. `optical_earth_radius_meters` and `radio_earth_radius_meters` also allow
  for the air's refraction.
- **Limits.** Heights are `i32`. A side may have up to 10⁶ cells, spacing may be up to 10⁹, and eye
  height and radius up to 10¹¹. One side of a cell may be up to 1,000 times the other. With
  curvature, a side of the grid may be up to seven radii long. A skyline may have 0 to 1,000,000
  bearings. Bad input fails with a `GridError` or a `ViewError`, but a grid that's too large for
  memory ends the program.

## Speed

`view` uses every core, and skips ground that can't matter to a sight line. These times are from
bench/main.stet on four cores. The larger grid needs about 700 MB.

| Land | 1201 × 1201 | 3601 × 3601 |
|-|-|-|
| Hills | 0.8 to 0.9 s | 9 to 10 s |
| Hills with scattered gaps | 1.1 to 1.6 s | 17 to 23 s |
| Open sea | 0.8 to 2.9 s | 36 to 37 s |
| One even slope, where little can be skipped | 5 to 16 s | 170 s |

At worst, the time grows with the number of cells times the grid's longer side. Missing data usually
costs little, except on a very long and narrow grid: 100,000 × 8 cells with a missing border take
about 90 s, and 14,400 × 100 with every other row missing about 15 s. A million bearings on the
smaller grid take about 20 s.

## What's proved

`Grid.new` and `Grid.from_rows` accept exactly the rectangles that aren't empty and are within the
limits above, and keep each height in its place. `view`, `sight` and `horizon` fail exactly on bad
input.

src/geometry.stet defines the mesh and what blocks a line. In those terms, for `sight` and for every
cell of a `view`, with any number of bearings that's allowed:

- A cell is hidden exactly when it has a height and known ground rises above its sight line.
  Otherwise it's unknown if it has no height or the line crosses missing data, and visible if not.
- Raising the eye leaves every visible cell visible.
- Raising a hidden target by its extra height clears all known ground. With one unit less, the
  ground at the reported ridge still blocks it. `crosses_gap` is right too.
- The ridge is where the known ground looks highest, or the farthest such place. On a join, it's
  named as the higher end, then the one closer to the crossing, then the one fewer columns plus rows
  from the viewpoint, and last the more northern.
- `view` and `sight` give the same answer, ridge and all. `sights` lists those answers row by row.
- No cell is visible through a wall or across a band of missing cells. Wherever a visible cell's line
  passes through a center or between two neighbors, diagonal ones too, they have heights and the
  ground there isn't above the line. This claim has its own definition of a join.

For `horizon` and the skyline, the proofs start from the sine and cosine of the bearing:

- The ray that's followed ends beyond any grid, and strays from that direction by at most 0.501 of a
  cell in a million.
- No known ground under the ray looks higher than the crest, whose ridge is chosen as above.
- The crest's distance is that of the same ground, to 12 digits. Its elevation is what `atan2` gives
  for that ground's height above the eye and that distance.
- The answer is `unknown` exactly when there's no known ground. Otherwise it's `at_least` exactly when
  there's a gap.
- The skyline has as many bearings as were asked for, evenly spaced from 0 degrees.

No arithmetic in the package overflows, and no index is out of range. `sight` and the cells of a
`view` always end and never panic. The same goes for finding a horizon, apart from one check.

## What's checked at run time

That a bearing's sine and cosine are at most 1 in size, and one of them at least 0.5. It's checked for
every bearing, and would be a panic.

## What's only tested

- The trigonometry: that the sine and cosine are those of the bearing, clockwise from north and less
  any whole turns, and that `atan2` gives the true elevation. Elevations match a model to 10⁻¹⁰
  degrees on bearings that a ray follows exactly, and to 0.1 degrees among cliffs on others.
- That a ray runs within 0.03 degrees of its bearing, on the thinnest cells that a grid may have.
- That a closed wall stands above level on every bearing, and that a closed band of missing cells
  leaves no horizon `known`. Tests draw them in random shapes.
- That the skyline and `horizon` give the very same floats for a bearing.
- Which error a bad input gets.
- That missing data doesn't make a view much slower. test/gaps.stet times seven kinds of gap on three
  shapes of grid.
- The three radii of the Earth, against the textbook ranges at sea.
- That the definitions themselves are right. Tests compare sight lines, ridges and crests with
  separate slow models on random land, and with the textbook distance and dip of the sea's horizon.
