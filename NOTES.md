# Notes

## Open questions about the spec
None.

## Rules that must always hold
1. A cell is called visible only if all the ground on the way to it is known, and none of it rises
   above the sight line.
2. Raising the eye never hides a cell that was visible.
3. A sight line across missing data is unknown, unless known ground already blocks it.
4. Raising a hidden target by its reported height clears the known ground, and one unit less doesn't.
5. The ridge that's reported for a hidden cell really blocks it.
6. No known ground in a direction stands above the horizon that's reported for it.
7. The whole view says the same of a cell as asking about that cell alone.
8. Nothing is seen through a wall, or across a band of missing cells, even where its cells touch only
   at their corners.

## Other rules
- The viewpoint's own cell is visible. A viewpoint with no height is refused, as is an eye below the
  ground.
- A target outside the grid is unknown, and isn't an error. A cell with no height is unknown too,
  even behind a ridge.
- A line that just touches the ground clears it, so level ground is visible from an eye height of 0.
- Curvature is accepted up to a grid whose side is seven radii, even where its formula is poor.
- The skyline is taken on exact, evenly spaced bearings, 360 by default. A peak that falls between
  two of them isn't in it.
- The ridge is the ground that looks highest from the eye, which isn't always the first in the way.
- A line through a cell's exact center depends on that cell alone.
- A diagonal join runs straight between its two cells, after curvature has lowered each, as the other
  joins do. Where two diagonals cross, both count.
- Crossing a join that has a missing end, anywhere but at its known end, is crossing missing data.
  So the ground beside a missing cell isn't known, however high the known cell is.
- Of two ridges or crests that look equally high, the farther is reported.
- A bearing is followed to about a millionth of a cell for each cell of distance. That's within
  0.00003 degrees on square cells, and 0.03 degrees on the thinnest that a grid may have.
