# Notes

## Open questions about the spec
- Should very high ground be refused too? The limit of a tenth of the radius is on heights above the
  ground. So an eye on a cell that's itself 35,786,000 high still sees the far side of the Earth.
- Does the speed that's asked of plains cover one whose highest cells are rare? With heights of 0 and 1,
  and a 2 in one cell of 50, a view from the ground on a 2 takes up to about four times as long as open sea.

## Rules that must always hold
1. A cell is called visible only if all the ground on the way to it is known, and none of it rises
   above the sight line, which ends at the top of the target.
2. Raising the eye never hides a cell that was visible.
3. A sight line across missing data is unknown, unless known ground already blocks it.
4. Raising a hidden target by its reported height clears the known ground, and one unit less doesn't.
5. The ridge that's reported for a hidden cell really blocks it.
6. No known ground in a direction stands above the horizon that's reported for it, on the grid's edge
   as well as inside it. A bearing takes in the ground all the way to where it really leaves the grid.
7. The whole view says the same of a cell as asking about that cell alone.
8. Nothing is seen through a wall, or across a band of missing cells, even where its cells touch only
   at their corners.
9. A link is the same from either end. Swapping the ends, with their heights, keeps the verdict, the
   gap and the margin, and swaps the two least heights. It's refused for its heights from both ends
   or from neither.
10. Each of a link's least heights leaves enough room over the known ground, as does any greater
    height, and one unit less doesn't, unless it's 0.
11. With no mast and a wavelength of 0, a link is clear, blocked or unknown just where its target's
    ground is visible, hidden or unknown. A hidden target's least mast is then its extra height.
12. With no target height, or one of 0, every answer is about the bare ground.
13. A greater target height never hides a cell that was visible.
14. A target height only changes the answer for a hidden cell, and only by using up its extra height.
    Until that's gone, the cell keeps its ridge. Targets don't hide one another or raise the eye, so
    the skyline doesn't depend on them.

## Other rules
- The viewpoint's own cell is visible. A viewpoint with no height is refused, as is an eye below the
  ground.
- A target outside the grid is unknown, and isn't an error. A cell with no height is unknown too,
  even behind a ridge.
- A line that just touches the ground clears it, so level ground is visible from an eye height of 0.
- Curvature is accepted up to a grid whose side is seven radii, even where its formula is poor.
- The skyline is taken on exact, evenly spaced bearings, 360 by default. A peak that falls between
  two of them isn't in it.
- On Earth, from an eye height of 0 to 3, a view of a plain with evenly mixed heights of 0 to 2 takes
  at most three times as long as one of open sea.
- The ridge is the ground that looks highest from the eye, which isn't always the first in the way.
- A line through a cell's exact center depends on that cell alone.
- A diagonal join runs straight between its two cells, after curvature has lowered each, as the other
  joins do. Where two diagonals cross, both count.
- Crossing a join that has a missing end, anywhere but at its known end, is crossing missing data.
  So the ground beside a missing cell isn't known, however high the known cell is.
- Of two ridges or crests that look equally high, the farther is reported.
- A bearing is followed to about a millionth of a cell for each cell of distance. That's within
  0.00006 degrees on square cells, and 0.06 degrees on the thinnest that a grid may have. It strays
  toward the viewpoint's own row or column, whichever it runs closer to, counting in cells.
- A bearing that points at the center of a cell a million columns or rows away is followed exactly.
  That takes in the rows, the columns and the cells' diagonals.
- A link's tightest place is chosen by the rounded margin, so it isn't always where the room is
  least by a fraction of a unit.
- Where two diagonals cross at a link's tightest place, each has its own margin. The ends of both are
  candidates for the name only if both have the least.
- A link to a target with no height doesn't say whether it crosses a gap.
- If a view or a sight line has several bad values, the error is for the first of the observer, the
  number of bearings and the target height. They're refused whichever cell is asked about.
- If a link has several bad values, the error is for the first of the observer, the mast, the
  wavelength and the percentage. They're refused whatever the target is.
- A height that's over a tenth of the radius is reported only if nothing else is wrong with the call,
  and the eye's before the target's or the mast's.
