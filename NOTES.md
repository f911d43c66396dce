# Notes

## Open questions about the spec
- **Does a wall of cells that touch only at their corners block a line through those corners?**
  Taken as no, since the ground joins each cell to just four neighbors. So an exactly diagonal line
  sees through a diagonal wall one cell thick, however high, and through such a band of missing data.
  The alternative is to give the middle of four cells their mean height, which would hide more.
- **Is the ground beside a missing cell known?** Taken as no, however high the known cell is. So a
  line that misses a peak's center by a hundredth of a cell, on the side of a gap, is unknown and not
  hidden. The alternative is to let the known cell's height count for its own half of the way.
- **Should curvature be refused where its formula is poor?** Taken as no, up to a grid whose side is
  seven radii. Longer ones would wrap around the planet, and are refused. On Earth, the distance to
  the sea's horizon is 0.1% too long from 10 km up, 2.6% from 400 km, and 136% from 35,786 km.
- **Does a line that just touches the ground clear it?** Taken as yes, so that level ground is
  visible from an eye height of 0.
- **Which directions does "each direction" mean?** Taken as evenly spaced compass bearings, 360
  unless the caller asks for another number. Any single bearing can be asked for too. A peak
  that falls between two bearings isn't in the skyline. The alternative is each sector's highest.
- **Which ridge is reported when several block a cell?** The one that looks highest from the eye,
  since that one sets the extra height. It isn't always the first that the line meets.
- **Can a cell with no height be hidden?** Taken as no. It could be of any height, so it's unknown
  even behind a ridge.

## Rules that must always hold
1. A cell is called visible only if all the ground on the way to it is known, and none of it rises
   above the sight line.
2. Raising the eye never hides a cell that was visible.
3. A sight line across missing data is unknown, unless known ground already blocks it.
4. Raising a hidden target by its reported height clears the known ground, and one unit less doesn't.
5. The ridge that's reported for a hidden cell really blocks it.
6. No known ground in a direction stands above the horizon that's reported for it.
7. The whole view says the same of a cell as asking about that cell alone.

## Other rules
- The viewpoint's own cell is visible. A viewpoint with no height is refused, as is an eye below the
  ground.
- A target outside the grid is unknown, and isn't an error.
- A line through a cell's exact center depends on that cell alone.
- A ridge between two cells is named as the higher one, or at equal heights the one closer to the
  line. If the line is midway between them, it's the one nearer the eye.
- Of two ridges or crests that look equally high, the farther is reported.
- A bearing is followed to about a millionth of a cell for each cell of distance. That's within
  0.00003 degrees on square cells, and the error grows with the ratio of a cell's two sides.
