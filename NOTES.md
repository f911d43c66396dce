# Notes

## Open questions about the spec
- **Does a wall of cells that touch only at their corners block a line through those corners?**
  The ticket says that it must. For now, the ground joins each cell to just four neighbors.

## Rules that must always hold
1. A cell is called visible only if all the ground on the way to it is known, and none of it rises
   above the sight line.
2. Raising the eye never hides a cell that was visible.
3. A sight line across missing data is unknown, unless known ground already blocks it.
4. Raising a hidden target by its reported height clears the known ground, and one unit less doesn't.
5. The ridge that's reported for a hidden cell really blocks it.
6. No known ground in a direction stands above the horizon that's reported for it.
7. The whole view says the same of a cell as asking about that cell alone.

## Other rules
- The viewpoint's own cell is visible. A viewpoint with no height is refused, as is an eye below the
  ground.
- A target outside the grid is unknown, and isn't an error. A cell with no height is unknown too,
  even behind a ridge.
- The ground beside a missing cell isn't known, however high the known cell is.
- A line that just touches the ground clears it, so level ground is visible from an eye height of 0.
- Curvature is accepted up to a grid whose side is seven radii, even where its formula is poor.
- The skyline is taken on exact, evenly spaced bearings, 360 by default. A peak that falls between
  two of them isn't in it.
- The ridge is the ground that looks highest from the eye, which isn't always the first in the way.
- A line through a cell's exact center depends on that cell alone.
- A ridge between two cells is named as the higher one, or at equal heights the one closer to the
  line. If the line is midway between them, it's the one nearer the eye.
- Of two ridges or crests that look equally high, the farther is reported.
- A bearing is followed to about a millionth of a cell for each cell of distance. That's within
  0.00003 degrees on square cells, and 0.03 degrees on the thinnest that a grid may have.
