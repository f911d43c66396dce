# viewshed

This Stet package tells a planner what the land hides. Give it a grid of heights and a place to stand,
and it says which cells can be seen from there, which ridge hides each of the others, and how much higher
they would have to be. It also traces the skyline, and works out how tall the masts of a radio link must
be. Sight lines are compared in whole numbers, so rounding never changes what's visible.

Add it to your program with `stet add DIR land/viewshed`, where DIR is this folder. Before you rely on an
answer, read [Limits](#limits).

## Taking a view

Make a `Grid` from your heights, say where the `Observer` stands, and call `view`. Columns count east and
rows count south, both from 0. Use one unit for the heights, the spacing, the eye height and the planet's
radius. They're whole numbers, so for finer answers than meters give, use centimeters.

```stet
import land/viewshed { Cell, Grid, Observer, Spacing }

fn main() {
  // Heights in meters, 30 meters apart, with north at the top. `none` is missing data.
  grid = Grid.from_rows([
    [10, 10, 15, 10, 10],
    [10, 10, 10, 10, 10],
    [10, 10, none, 10, 10],
  ], Spacing.square(30))

  observer = Observer {
    viewpoint: Cell { column: 0, row: 0 },
    eye_height: 2,
    planet_radius: viewshed.earth_radius_meters,  // Leave this out for a flat world.
  }

  view = viewshed.view(grid, observer)
  Console.print(match view.at(Cell { column: 4, row: 0 }) {
    :visible => "visible"
    :hidden(found) => "behind column {found.ridge.column}, by {found.extra_height} m"
    :unknown => "unknown"
  })

  if view.skyline[90].horizon is :known(crest) {
    Console.print("the horizon to the east is at {crest.elevation_degrees.to_fixed(1)} degrees")
  }

  // Look for something that stands on the ground: a person, and then a column of smoke.
  for height in [2, 30] {
    seen = viewshed.view(grid, observer, target_height: height)
    count = seen.sights.count(sight => sight is :visible)
    Console.print("a target {height} m tall is visible on {count} cells")
  }
}
```

This prints:

    behind column 2, by 9 m
    the horizon to the east is at 2.9 degrees
    a target 2 m tall is visible on 8 cells
    a target 30 m tall is visible on 12 cells

For a longer example that draws a map, build the demo: `stet build demo/main.stet -o tmp/demo && tmp/demo`.

### Reading a view

Each cell gets a `Sight`, which is one of three answers:

- It's **`visible`** if all the ground on the way is known, and none rises above the sight line. A line
  that only touches the ground clears it.
- It's **`hidden`** if known ground is in the way. The `ridge` is the ground that looks highest from the
  eye, which isn't always the first in the way. A target that's taller by the `extra_height` clears all
  known ground. If `crosses_gap` is true, missing ground might still hide it.
- It's **`unknown`** if the line crosses missing data and no known ground blocks it. A cell that's outside
  the grid or has no height is always unknown, even behind a ridge and however tall the target.

The `target_height` is how tall the thing is that you're looking for, and 0 means the bare ground. A hidden
cell becomes visible once the target reaches its extra height, or unknown if it `crosses_gap`. Until then
it keeps its ridge, and its extra height is what's still needed above the target's top. Targets don't hide
one another, raise the eye or change the skyline.

The `skyline` has a `Horizon` for each of its bearings, which are evenly spaced clockwise from north. A
horizon is `known(crest)`, or `at_least(crest)` if missing ground might stand higher, or `unknown` if
there's no known ground that way. A crest has a `ridge`, a `distance` and `elevation_degrees`.

## Planning a radio link

A radio link needs more than a clear sight line. It also needs room below that line, in what's called the
first Fresnel zone. `link` checks the line from the observer's eye to the top of a mast on another cell,
and says how high either end would have to be.

The wavelength is given in millionths of the grid's unit. For a grid in meters, that's **299,792,458
divided by the frequency in megahertz**, or 124,914 at 2.4 GHz. Round it up to be on the safe side. For a
grid in centimeters, it's 100 times as much. A wavelength of 0 stands for light, so it tells how tall a
lookout's tower must be.

```stet
import land/viewshed { Cell, Grid, Observer, Radio, Spacing }

fn main() {
  // Heights in meters, a kilometer apart.
  grid = Grid.from_rows([[0, 24, 0, 0, 0, 18, 0, 0, 0, 0, 0]], Spacing.square(1000))
  observer = Observer {
    viewpoint: Cell { column: 0, row: 0 },
    eye_height: 30,
    planet_radius: viewshed.radio_earth_radius_meters,
  }

  megahertz = 2400
  radio = Radio { mast_height: 20, wavelength_millionths: 299_792_458.ceil_div(megahertz) }
  link = viewshed.link(grid, observer, Cell { column: 10, row: 0 }, radio)
  Console.print("the link is {link.verdict}")
  if link.clearance is some(clearance) and clearance.tightest is some(pinch) {
    Console.print("the margin is {pinch.margin} m, at column {pinch.place.column}")
    Console.print("it needs a mast of {clearance.least_mast_height} m")
    Console.print("or an eye height of {clearance.least_eye_height} m")
  }
}
```

This prints:

    the link is grazing
    the margin is -6 m, at column 5
    it needs a mast of 39 m
    or an eye height of 41 m

Midway, the line is 25 m up. The hill is 18 m high and the Earth's bulge adds 1.5, which leaves 5.5 m
of the 10.6 that are needed.

### Reading a link

At a share t of the way, a link needs this much room straight below its line, and exactly that is enough:

    percentage / 100 × √(wavelength × D × t × (1 − t))

D is the distance on the map between the two cells. The percentage is the radio's `zone_percentage`, which
is 60 by default.

- The **`verdict`** is the first of these that fits: `blocked` if known ground rises above the line,
  `grazing` if it leaves too little room, `unknown` if the line crosses missing data, and otherwise `clear`.
- The **`clearance`** has the rest of the answer, and says whether the line `crosses_gap`. A link to a
  target that's outside the grid or has no height is `unknown`, and has no clearance.
- Its **`least_mast_height`** and **`least_eye_height`** are the lowest heights, from 0 up, that leave
  enough room over all known ground, each with the other end as it was given. They may be lower than
  what was given.
- Its **`tightest`** is none if the line crosses no known ground. Otherwise it has a `margin`, which is the
  least room to spare, rounded down to a whole unit, and may be negative. Its `place` is chosen by that
  rounded margin, so the room may be a fraction less elsewhere. In a tie, it's the place nearest the
  middle, and then the one farther from the viewpoint. It's named as a ridge is. Where two diagonals cross
  there, each has its own margin, and the name comes from the ends of both only if both have the least.

## The calls

| Call | What it returns |
|-|-|
| `Grid.from_rows(rows, spacing)` | A grid. `Grid.new(columns, heights, spacing)` takes one flat list. |
| `view(grid, observer, bearing_count: 360, target_height: 0)` | A `Sight` for every cell, through `at(cell)` or `sights`, and the `skyline` on evenly spaced bearings. |
| `sight(grid, observer, target, target_height: 0)` | The `Sight` of one cell. |
| `horizon(grid, observer, bearing_degrees)` | The `Horizon` on one bearing, clockwise from north. |
| `link(grid, observer, target, radio)` | The `Link` from the eye to the top of a mast on one cell. |

Cells needn't be square, so a spacing can be `Spacing { east_west: 22, north_south: 31 }`.

With a `planet_radius`, each cell is lowered by distance² / (2 × radius). The package has
`earth_radius_meters`, and also `optical_earth_radius_meters` and `radio_earth_radius_meters`, which allow
for the way that air bends light and radio waves.

## Limits

### What a grid can't show

The ground is a mesh that joins each cell's center to its eight neighbors. A sight line, a bearing or a
link is tested wherever it crosses one of those joins, and nowhere else. So a wall one cell thick hides
what's behind it, even where its cells meet only at their corners.

- **The level floor of a narrow diagonal valley is hidden,** since the heights can't tell that valley
  from such a wall. On 9 × 9 cells of height 7 × |row − column|, from 2 above (0, 0), the cell (8, 8)
  is hidden by 82.
- **The skyline can miss a narrow peak** that falls between two of its bearings. Ask for more bearings, or
  aim `horizon` at the peak. Neither counts any land beyond the grid.
- **On a coarse grid, a link can be `clear` and still lack room between two crossings.** Over ground that
  runs straight from each crossing or end to the next, it lacks at most
  `percentage / 100 × √(wavelength × a cell's longer side) / 2`, so raising both ends by that much is
  enough. Between two level neighbors 2 km apart, a 2.4 GHz link with both ends 1 m up is clear, and lacks
  3.7 m midway. The limit there is 4.74 m. With curvature, "straight" means after the cells have been
  lowered, so the planet's bulge between two crossings is extra.
- **A link doesn't count the ground to either side of its line.** It can be `clear` between two walls that
  fill most of its zone.
- **A link along an exact row, column or diagonal isn't tested against the joins that it runs along,** except
  at each cell's center on the way. On a diagonal it's tested at the middle of each square too, where only
  the other diagonal's height counts. So a link with no masts between the peaks of `[[9, 0], [0, 9]]` has
  9 units of room, though it lies on their join.

### Great distances and heights

- **The formula for curvature is only good for distances that are small beside the radius.** A grid of up
  to seven radii is accepted all the same.
- **With curvature, an eye, a target or a mast may be at most a tenth of the radius high,** which is
  637,100 m on Earth. The range over level ground is about 4% too long there, and from much higher the
  formula would see through the planet. So a greater height fails with `eye_too_high_for_planet`,
  `target_too_high_for_planet` or `mast_too_high_for_planet`.
- **Very high ground isn't refused,** since that limit is on heights above the ground. So an eye on a
  cell that's itself 35,786,000 m high sees the far side of the Earth.

### What's refused

A value outside these ranges fails with an error that says which it is, whichever cell is asked about.

| Value | What's allowed | Error |
|-|-|-|
| A grid's rows | They're all the same length, and each side has 1 to 10⁶ cells. Heights are `i32`. | `GridError` |
| The spacing | It's from 1 to 10⁹, and one side of a cell is at most 1,000 times the other. | `GridError` |
| The viewpoint | It's a cell of the grid that has a height. | `ViewError` |
| The eye height and the target height | Each is from 0 to 10¹¹, and at most a tenth of any radius. | `ViewError` |
| The planet's radius | It's from 1 to 10¹¹, and no side of the grid is over seven radii long. | `ViewError` |
| Bearings | A skyline has 0 to 1,000,000, and a horizon's is any finite number. | `ViewError` |
| The mast's height | It's from 0 to 10¹¹, and at most a tenth of any radius. | `RadioError` |
| The wavelength and the percentage | They're from 0 to 10¹² millionths, and from 0 to 100. | `RadioError` |

The extra heights and least heights that are reported may be above these limits. A grid that's too large
for memory isn't refused, and ends the program.

### Speed

`view` uses every core, and skips ground that can't matter to a sight line. So most land takes a few
seconds, even as a whole one-degree tile of 3601 × 3601 cells, which needs about 700 MB. These times are
from bench/main.stet on four cores.

| Land | 1201 × 1201 | 3601 × 3601 |
|-|-|-|
| Hills | 0.2 s | 2.3 to 2.4 s |
| Hills with scattered gaps | 0.3 to 0.4 s | 4 to 5 s |
| Open sea | 0.2 to 0.7 s | 7 to 8 s |
| A nearly level plain, from 2 m up | 0.2 to 0.4 s | 3 to 4 s |
| One even slope, where little can be skipped | 1.2 to 3.8 s | 34 s |

**Some lands stay slow,** because little of them can be skipped. At worst, the time grows with the number
of cells times the grid's longer side. These are on four cores too:

- A smooth valley or cone is about as slow as the even slope. At 3601 × 3601 on Earth, from 2 above the
  middle, a valley of height 5 × |row − column| takes 32 s, and a cone that falls 2 for each cell takes
  24 s. Open sea takes 5 s from there.
- A very long and narrow grid can be slow even with no gaps. In a flat world, 100,000 × 3 cells of height
  3 × row take 58 s from 2 above (0, 1).
- Missing data usually costs little, except on such a grid. 100,000 × 8 cells with a missing border take
  about 90 s, and 14,400 × 100 with every other row missing take about 15 s.
- A plain whose highest cells are rare is slower than other plains. On Earth, from an eye height of 0 to 3,
  a plain with evenly mixed heights of 0 to 2 takes at most three times as long as open sea. But with heights
  of 0 and 1, and a 2 in one cell of 50, a view from the ground on a 2 can take about four times as long.

A skyline of a million bearings takes about 20 s on 1201 × 1201 cells. A link across 1,000 cells takes 2 to
6 ms on one core, and one across a million takes about 6 s.

## What's proved

Stet's prover has checked the statements in this section for every input. They come from the claims in
viewshed.stet, src/grid.stet and proved.stet, and `stet prove` checks them again.

`Grid.new` and `Grid.from_rows` accept exactly the rectangles that aren't empty and are within the
limits under "What's refused", and keep each height in its place. `view`, `sight`, `horizon` and `link` fail exactly
on bad input, which includes a height that's too great for the planet. The rules below are about the
calls that aren't refused.

In the rules below, "ground" means the places where a line crosses a join or a cell's center, as
src/geometry.stet defines them. Nothing is proved of the land between those places. That matters most
for a link on a coarse grid, which can be `clear` and still lack room between two crossings.

These hold for `sight`, and for every cell of a `view`, at any target height:

- A cell is hidden exactly when it has a height and known ground rises above its sight line,
  which ends at the target's top. Otherwise it's unknown if it has no height or the line crosses
  missing data, and visible if not.
- Raising the eye leaves every visible cell visible, and so does a greater target height.
- A target height matters only where the bare ground is hidden. It comes off the cell's extra height,
  and the ridge stays the same. Once none is left, the cell is visible, or unknown if there's a gap.
- Raising a hidden target by its extra height clears all known ground. With one unit less, the
  ground at the reported ridge still blocks it.
- `crosses_gap` is true exactly when the line crosses missing data.
- The ridge is where the known ground looks highest, or the farthest such place. On a join, it's
  named as the higher end, then the one closer to the crossing, then the one fewer columns plus rows
  from the viewpoint, and last the more northern.
- `view` and `sight` give the same answer, ridge and all. `sights` lists those answers row by row.
- No cell is visible through a wall or across a band of missing cells. Wherever a visible cell's line
  passes through a center or between two neighbors, diagonal ones too, they have heights and the
  ground there isn't above the line.

These hold for `horizon` and the skyline, if the bearing's sine and cosine and `atan2` are right:

- A bearing is followed along a ray that strays from it by at most 1.001 cells in a million. So the
  ray may pass just beside a summit that it's aimed at, and find it a little lower.
- The ray is over the grid at every column that the bearing reaches before it leaves the grid, or at
  every row if it crosses more rows than columns. If one side of a cell is over 250 times the other,
  that's proved only for the first 400,000 of them.
- No known ground under the ray looks higher than the crest, whose ridge is chosen as above.
- The crest's distance is that of the same ground, to 12 digits. Its elevation is what `atan2` gives
  for that ground's height above the eye and that distance.
- The answer is `unknown` exactly when the ray crosses no known ground. Otherwise it's `at_least` if
  the ray crosses missing data, and `known` if not.
- The skyline has as many bearings as were asked for, evenly spaced from 0 degrees. It says nothing of
  the land between them, so it can miss a narrow peak.

These hold for `link`, with the room that's needed worked out exactly, as src/fresnel.stet defines it:

- The verdict, the gap, the margin and the tightest place are as "Reading a link" describes.
- Each least height leaves enough room over the known ground, as does any greater height, and no lower
  height does. So asking again gives `clear` or `unknown` from that height up to the limit, and
  `grazing` or `blocked` below it.
- Swapping the ends, with their heights, keeps the verdict, the gap and the margin, and swaps the two
  least heights. A link between two cells with heights is refused from both ends or from neither.
- With no mast and a wavelength of 0, a link is clear, blocked or unknown just where `sight`, with
  no target height, says visible, hidden or unknown. A hidden target's least mast is then its extra
  height.
- If a link is clear, at any wavelength, the top of its mast is visible from the eye.

No arithmetic in the package overflows, and no index is out of range. Given enough memory and stack,
`sight`, `horizon`, `link` and the cells of a `view` always finish, and only the check below could
panic. How long they take isn't proved.

## What's checked at run time

The proofs need a bearing's sine and cosine to be at most 1 in size, and one of them to be at least 0.5.
That's checked for every bearing, and the package would panic if it weren't so.

## What's only tested

These aren't proved. `stet test --scripts` tries them on chosen and random inputs.

- The definitions that the proofs use are right. Tests compare sight lines, ridges, crests and links with
  separate slow models on random land, and with the textbook distance and dip of the sea's horizon.
- The sine and cosine are those of the bearing, clockwise from north and less any whole turns, and
  `atan2` gives the true elevation. Elevations match a model to 10⁻¹⁰ degrees on bearings that a ray
  follows exactly, and to 0.1 degrees among cliffs on others.
- A ray runs within 0.06 degrees of its bearing, on the thinnest cells that a grid may have. A bearing
  along a row, a column or the cells' diagonals is followed exactly.
- A lone peak on any edge of the grid is the horizon on the bearing that's aimed at it.
- A closed wall stands above level on every bearing, and a closed band of missing cells leaves no horizon
  `known`. Tests draw them in random shapes.
- The skyline and `horizon` give the very same floats for a bearing, and the target height changes none
  of the skyline's.
- Between crossings, a clear link lacks no more room than "Limits" says. Tests draw it on random land.
- From any height that's allowed, the range over level ground is at most 4.1% more than a sphere's.
- The three radii of the Earth give the textbook ranges at sea.
- Each bad input gets the right error, and an argument that's left out gets the right default.
- Missing data usually doesn't make a view much slower. test/gaps.stet times seven kinds of gap on three
  shapes of grid, and "Speed" gives the exceptions.
- An evenly mixed plain is as quick as "Speed" says beside open sea, which test/plains.stet times.
- A link across 1,000 cells takes under a twentieth of a second, which test/links.stet times.
