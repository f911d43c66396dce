# viewshed

A Stet package that computes what a raised viewpoint sees of a height grid: which cells are visible,
hidden or unknown, which ridge blocks each hidden cell, how much higher that cell would have to be,
and the skyline. It can look for bare ground, or for something that stands on it. It also plans a
radio link between two masts. Sight lines are compared in whole numbers, so rounding never changes
what's visible.

## Using it

Add the package to your program with `stet add DIR land/viewshed`, where DIR is this folder.

```stet
import land/viewshed { Cell, Grid, Observer, Spacing }

fn main() {
  // Heights in meters, 30 meters apart, with north at the top. `none` is missing data.
  grid = Grid.from_rows([
    [10, 10, 15, 10, 10],
    [10, 10, 10, 10, 10],
    [10, 10, none, 10, 10],
  ], Spacing.square(30))

  observer = Observer {
    viewpoint: Cell { column: 0, row: 0 },
    eye_height: 2,
    planet_radius: viewshed.earth_radius_meters,  // Leave this out for a flat world.
  }

  view = viewshed.view(grid, observer)
  Console.print(match view.at(Cell { column: 4, row: 0 }) {
    :visible => "visible"
    :hidden(found) => "behind column {found.ridge.column}, by {found.extra_height} m"
    :unknown => "unknown"
  })

  if view.skyline[90].horizon is :known(crest) {
    Console.print("the horizon to the east is at {crest.elevation_degrees.to_fixed(1)} degrees")
  }

  // Look for something that stands on the ground: a person, and then a column of smoke.
  for height in [2, 30] {
    seen = viewshed.view(grid, observer, target_height: height)
    count = seen.sights.count(sight => sight is :visible)
    Console.print("a target {height} m tall is visible on {count} cells")
  }
}
```

This prints:

    behind column 2, by 9 m
    the horizon to the east is at 2.9 degrees
    a target 2 m tall is visible on 8 cells
    a target 30 m tall is visible on 12 cells

For a longer example that draws a map, build the demo: `stet build demo/main.stet -o tmp/demo && tmp/demo`.

| Call | What it returns |
|-|-|
| `Grid.from_rows(rows, spacing)` | A grid. `Grid.new(columns, heights, spacing)` takes one flat list. |
| `view(grid, observer, bearing_count: 360, target_height: 0)` | A `Sight` for every cell, through `at(cell)` or `sights`, and the `skyline` on evenly spaced bearings. |
| `sight(grid, observer, target, target_height: 0)` | The `Sight` of one cell. |
| `horizon(grid, observer, bearing_degrees)` | The `Horizon` on one bearing, clockwise from north. |
| `link(grid, observer, target, radio)` | The `Link` from the eye to the top of a mast on one cell. |

- A **`Sight`** is `visible`, `unknown` or `hidden`, with a `ridge`, an `extra_height` and
  `crosses_gap`. A target that's taller by the extra height clears all known ground. If `crosses_gap`
  is true, missing ground might still hide it.
- The **target height** is how tall the thing is that's being looked for, on whichever cell is asked
  about. A cell whose ground is hidden becomes visible once the target height reaches its extra
  height, or unknown if it `crosses_gap`. Until then it keeps its ridge, and its extra height is what's
  still needed above the target's top. Targets don't hide one another, raise the eye or change the
  skyline. A cell that's outside the grid or has no height is unknown, however tall the target.
- A **`Horizon`** is `known(crest)`, `at_least(crest)` if missing ground might stand higher, or
  `unknown` if there's no known ground that way. A crest has a `ridge`, a `distance` and
  `elevation_degrees`. Land beyond the grid isn't counted.
- **Use one unit** for heights, spacing, eye height and radius. For finer answers, use centimeters.
  Cells needn't be square: `Spacing { east_west: 22, north_south: 31 }`.
- **The ground** is a mesh that joins each cell's center to its eight neighbors. A sight line or a
  bearing is tested wherever it crosses a join, and clears ground that it only touches. So a wall one
  cell thick hides what's behind it, even where its cells meet only at their corners.
- **The level floor of a narrow diagonal valley is hidden,** since the heights can't tell that valley
  from such a wall. On 9 × 9 cells of height 7 × |row − column|, from 2 above (0, 0), the cell (8, 8)
  is hidden by 82.
- **Curvature** lowers each cell by distance² / (2 × radius), which is good for distances that are
  small beside the radius. `optical_earth_radius_meters` and `radio_earth_radius_meters` also allow
  for the air's refraction.
- **With curvature, an eye, a target or a mast may be at most a tenth of the radius high,** which is
  637,100 m on Earth. The range over level ground is about 4% too long there, and from much higher
  the formula would see through the planet. So a greater height fails with `eye_too_high_for_planet`,
  `target_too_high_for_planet` or `mast_too_high_for_planet`, whichever cell is asked about. The extra
  heights and least heights that are reported may be above this limit.
- **Very high ground isn't refused,** since that limit is on heights above the ground. So an eye on a
  cell that's itself 35,786,000 m high sees the far side of the Earth.
- **Limits.** Heights are `i32`. A side may have up to 10⁶ cells, spacing may be up to 10⁹, and the
  radius up to 10¹¹. Eye height and target height may be from 0 to 10¹¹. One side of a cell may be up
  to 1,000 times the other. With curvature, a side of the grid may be up to seven radii long. A
  skyline may have 0 to 1,000,000 bearings. Bad input fails with a `GridError` or a `ViewError`, but a
  grid that's too large for memory ends the program.

## Planning a radio link

A radio link needs room around its line, in the first Fresnel zone. The line runs from the eye to the
top of a mast on the target, and is tested wherever it crosses a join. At a share t of the way, it
needs this much room straight below it, where D is the distance on the map between the two cells:

    percentage / 100 × √(wavelength × D × t × (1 − t))

Having exactly that room is enough. Ground to either side isn't counted.

A link on an exact row, column or diagonal also runs along joins. The ground along such a join is
tested only where the link crosses other joins. That's at each cell's center on the way, and on a
diagonal, at the middle of each square too, where only the other diagonal's height counts. So a link
with no masts between the peaks of `[[9, 0], [0, 9]]` has 9 units of room, though it lies on their join.

**On a coarse grid, a link can be `clear` and still lack room between two crossings,** since the grid
can't say what lies there. Over ground that runs straight from each crossing or end to the next, a
clear link lacks at most

    percentage / 100 × √(wavelength × a cell's longer side) / 2

so raising both ends by that much is enough. Between two level neighbors 2 km apart, a 2.4 GHz link
with both ends 1 m up is clear, and lacks 3.7 m midway. The limit there is 4.74 m. With curvature,
"straight" means after the cells have been lowered, so the planet's bulge between two crossings is extra.

The wavelength is the speed of light over the frequency, and is given in millionths of the grid's
unit. For a grid in meters, that's **299,792,458 / the frequency in megahertz**, or 124,914 at 2.4 GHz.
Round up to be on the safe side. For a grid in centimeters, it's 100 times as much.

```stet
import land/viewshed { Cell, Grid, Observer, Radio, Spacing }

fn main() {
  // Heights in meters, a kilometer apart.
  grid = Grid.from_rows([[0, 24, 0, 0, 0, 18, 0, 0, 0, 0, 0]], Spacing.square(1000))
  observer = Observer {
    viewpoint: Cell { column: 0, row: 0 },
    eye_height: 30,
    planet_radius: viewshed.radio_earth_radius_meters,
  }

  megahertz = 2400
  radio = Radio { mast_height: 20, wavelength_millionths: 299_792_458.ceil_div(megahertz) }
  link = viewshed.link(grid, observer, Cell { column: 10, row: 0 }, radio)
  Console.print("the link is {link.verdict}")
  if link.clearance is some(clearance) and clearance.tightest is some(pinch) {
    Console.print("the margin is {pinch.margin} m, at column {pinch.place.column}")
    Console.print("it needs a mast of {clearance.least_mast_height} m")
    Console.print("or an eye height of {clearance.least_eye_height} m")
  }
}
```

This prints:

    the link is grazing
    the margin is -6 m, at column 5
    it needs a mast of 39 m
    or an eye height of 41 m

Midway, the line is 25 m up. The hill is 18 m high and the Earth's bulge adds 1.5, which leaves 5.5 m
of the 10.6 that are needed.

- A **`Radio`** has a `mast_height` from 0 to 10¹¹, `wavelength_millionths` from 0 to 10¹², and a
  `zone_percentage` from 0 to 100, which is 60 by default. Any other value fails with a `RadioError`
  that says which, and a bad observer with a `ViewError`. A wavelength of 0 stands for light, so it
  tells how tall a lookout's tower must be. With curvature, a mast is also limited to a tenth of the
  radius.
- The **`verdict`** is the first that fits: `blocked` if known ground rises above the line, `grazing`
  if it leaves too little room, `unknown` if the line crosses missing data, and otherwise `clear`.
- The **`clearance`** has the rest of the answer, and says whether the line `crosses_gap`. A target
  that's outside the grid or has no height is `unknown`, and has no clearance.
- **`tightest`** is none if the line crosses no known ground. Its `margin` is the least room to spare,
  rounded down to a whole unit, and may be negative. Its `place` is the crossing with that margin
  that's nearest the middle, and then farther from the viewpoint. It's named as a ridge is, from the
  ends of both joins if two tie there.
- **`least_mast_height`** and **`least_eye_height`** are the lowest heights, from 0 up, that leave
  enough room over all known ground, each with the other end as it was given. They may be lower than
  what was given, or above the limits of 10¹¹ and a tenth of the radius.

## Speed

`view` uses every core, and skips ground that can't matter to a sight line. These times are from
bench/main.stet on four cores. The larger grid needs about 700 MB.

| Land | 1201 × 1201 | 3601 × 3601 |
|-|-|-|
| Hills | 0.2 s | 2.3 to 2.4 s |
| Hills with scattered gaps | 0.3 to 0.4 s | 4 to 5 s |
| Open sea | 0.2 to 0.7 s | 7 to 8 s |
| A nearly level plain, from 2 m up | 0.2 to 0.4 s | 3 to 4 s |
| One even slope, where little can be skipped | 1.2 to 3.8 s | 34 s |

At worst, the time grows with the number of cells times the grid's longer side. Missing data usually
costs little, except on a very long and narrow grid: 100,000 × 8 cells with a missing border take
about 90 s, and 14,400 × 100 with every other row missing about 15 s. A million bearings on the
smaller grid take about 20 s.

Smooth land stays slow. At 3601 × 3601 on Earth, from 2 above the middle, where open sea took 5 s, a
valley of height 5 × |row − column| took 32 s, and a cone that falls 2 for each cell took 24 s. In a flat
world, 100,000 × 3 cells of height 3 × row, with no gaps, took 58 s from 2 above (0, 1).

The speed that's promised for plains doesn't cover one whose highest cells are rare. With heights of 0
and 1, and a 2 in one cell of 50, a view from the ground on a 2 takes up to about four times as long as
open sea.

A link across 1,000 cells takes 2 to 6 ms on one core, and one across a million about 6 s.

## What's proved

`Grid.new` and `Grid.from_rows` accept exactly the rectangles that aren't empty and are within the
limits above, and keep each height in its place. `view`, `sight`, `horizon` and `link` fail exactly
on bad input, which includes a height that's too great for the planet. The rules below are about the
calls that aren't refused.

In the rules below, "ground" means the places where a line crosses a join or a cell's center, as
src/geometry.stet defines them. Nothing is proved of the land between those places. That matters most
for a link on a coarse grid, which can be `clear` and still lack room between two crossings.

For `sight`, and for every cell of a `view`, at any target height:

- A cell is hidden exactly when it has a height and known ground rises above its sight line,
  which ends at the target's top. Otherwise it's unknown if it has no height or the line crosses
  missing data, and visible if not.
- Raising the eye leaves every visible cell visible, and so does a greater target height.
- A target height matters only where the bare ground is hidden. It comes off the cell's extra height,
  and the ridge stays the same. Once none is left, the cell is visible, or unknown if there's a gap.
- Raising a hidden target by its extra height clears all known ground. With one unit less, the
  ground at the reported ridge still blocks it.
- `crosses_gap` is true exactly when the line crosses missing data.
- The ridge is where the known ground looks highest, or the farthest such place. On a join, it's
  named as the higher end, then the one closer to the crossing, then the one fewer columns plus rows
  from the viewpoint, and last the more northern.
- `view` and `sight` give the same answer, ridge and all. `sights` lists those answers row by row.
- No cell is visible through a wall or across a band of missing cells. Wherever a visible cell's line
  passes through a center or between two neighbors, diagonal ones too, they have heights and the
  ground there isn't above the line.

For `horizon` and the skyline, taking the bearing's sine and cosine and `atan2` on trust:

- A bearing is followed along a ray that strays from it by at most 1.001 cells in a million. So the
  ray may pass just beside a summit that it's aimed at, and find it a little lower.
- The ray is over the grid at every column that the bearing reaches before it leaves the grid, or at
  every row if it crosses more rows than columns. If one side of a cell is over 250 times the other,
  that's proved only for the first 400,000 of them.
- No known ground under the ray looks higher than the crest, whose ridge is chosen as above.
- The crest's distance is that of the same ground, to 12 digits. Its elevation is what `atan2` gives
  for that ground's height above the eye and that distance.
- The answer is `unknown` exactly when the ray crosses no known ground. Otherwise it's `at_least` if
  the ray crosses missing data, and `known` if not.
- The skyline has as many bearings as were asked for, evenly spaced from 0 degrees. It says nothing of
  the land between them, so it can miss a narrow peak.

For `link`, with the room that's needed worked out exactly, as src/fresnel.stet defines it:

- The verdict, the gap, the margin and the tightest place are as "Planning a radio link" describes.
- Each least height leaves enough room over the known ground, as does any greater height, and no lower
  height does. So asking again gives `clear` or `unknown` from that height up to the limit, and
  `grazing` or `blocked` below it.
- Swapping the ends, with their heights, keeps the verdict, the gap and the margin, and swaps the two
  least heights. A link between two cells with heights is refused from both ends or from neither.
- With no mast and a wavelength of 0, a link is clear, blocked or unknown just where `sight`, with
  no target height, says visible, hidden or unknown. A hidden target's least mast is then its extra
  height.
- If a link is clear, at any wavelength, the top of its mast is visible from the eye.

No arithmetic in the package overflows, and no index is out of range. Given enough memory and stack,
`sight`, `horizon`, `link` and the cells of a `view` always finish, and only the check below could
panic. How long they take isn't proved.

## What's checked at run time

That a bearing's sine and cosine are at most 1 in size, and one of them at least 0.5. It's checked for
every bearing, and would be a panic.

## What's only tested

- The trigonometry: that the sine and cosine are those of the bearing, clockwise from north and less
  any whole turns, and that `atan2` gives the true elevation. Elevations match a model to 10⁻¹⁰
  degrees on bearings that a ray follows exactly, and to 0.1 degrees among cliffs on others.
- That a ray runs within 0.06 degrees of its bearing, on the thinnest cells that a grid may have.
- That a closed wall stands above level on every bearing, and that a closed band of missing cells
  leaves no horizon `known`. Tests draw them in random shapes.
- That the skyline and `horizon` give the very same floats for a bearing, and that the target height
  changes none of the skyline's.
- Which error a bad input gets, and the defaults for arguments that are left out.
- That missing data usually doesn't make a view much slower. test/gaps.stet times seven kinds of gap
  on three shapes of grid. "Speed" gives the exceptions.
- That on Earth, from an eye height of 0 to 3, a plain with evenly mixed heights of 0 to 2 takes at most
  three times as long as open sea, which test/plains.stet times.
- That a link across 1,000 cells takes under a twentieth of a second, which test/links.stet times.
- The limit on the room that a clear link lacks between crossings. Tests draw it on random land.
- That a lone peak on any edge of the grid is the horizon on the bearing that's aimed at it.
- That from any height that's allowed, the range over level ground is at most 4.1% more than a sphere's.
- The three radii of the Earth, against the textbook ranges at sea.
- That the definitions themselves are right. Tests compare sight lines, ridges, crests and links with
  separate slow models on random land, and with the textbook distance and dip of the sea's horizon.
