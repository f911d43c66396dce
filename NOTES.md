# Notes

## Rules that must always hold
1. A cell is called visible only if all the ground on the way to it is known, and none of it rises
   above the sight line, which ends at the top of the target. A line across missing data is unknown,
   unless known ground already blocks it. So nothing is seen through a wall, or across a band of
   missing cells, even where its cells touch only at their corners.
2. Raising the eye or the target never hides a cell that was visible.
3. The ridge that's reported for a hidden cell really blocks it. Raising the target by its reported
   extra height clears the known ground, and one unit less doesn't.
4. A target height only changes the answer for a hidden cell, and only by using up its extra height.
   Until that's gone, the cell keeps its ridge. Targets don't hide one another or raise the eye, so
   the skyline doesn't depend on them.
5. The whole view says the same of a cell as asking about that cell alone.
6. No known ground in a direction stands above the horizon that's reported for it, on the grid's edge
   as well as inside it. A bearing takes in the ground all the way to where it really leaves the grid.
7. A link is the same from either end. Swapping the ends, with their heights, keeps the verdict, the
   gap and the margin, and swaps the two least heights. It's refused for its heights from both ends
   or from neither.
8. Each of a link's least heights leaves enough room over the known ground, as does any greater
   height, and one unit less doesn't, unless it's 0.
9. With no mast and a wavelength of 0, a link is clear, blocked or unknown just where its target's
   ground is visible, hidden or unknown. A hidden target's least mast is then its extra height.

## Other rules
- The viewpoint's own cell is visible.
- A line through a cell's exact center depends on that cell alone. Anywhere else on a join that has a
  missing end, it crosses missing data. So the ground beside a missing cell isn't known, however high
  the known cell is.
- A diagonal join runs straight between its two cells, after curvature has lowered each, as the other
  joins do. Where two diagonals cross, both count.
- A bearing that points at the center of a cell a million columns or rows away is followed exactly.
  That takes in the rows, the columns and the cells' diagonals. Any other strays toward the viewpoint's
  own row or column, whichever it runs closer to, counting in cells. On square cells, it strays by at
  most 0.00006 degrees.
- Bad values are refused whichever cell is asked about. If there are several, the error is for the first:
  - For a grid, the order is having no cells, uneven rows, too long a side, and the spacing.
  - For the other calls, the observer comes first: its viewpoint, its eye height, its radius, and a grid
    that would wrap around the planet. Next come the number of bearings and the target height, or a
    horizon's bearing, or a link's mast, wavelength and percentage. Last comes a height that's over a
    tenth of the radius, with the eye's before the target's or the mast's.
