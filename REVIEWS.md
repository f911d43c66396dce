# Reviews

## 2027-01-08, at ec1ab0e

No wrong answer and no panic was found. One kind of real land is far too slow.

### What was tried
All of it went through a separate program that imports the package.
- 12,000 random grids against a new model in exact fractions, which intersects each line with every
  join: 168,000 cells by `view`, `sight` and `link`, and 120,000 horizons. They had many ties, gaps,
  cells 1,000 times as long as wide, and heights, radii and wavelengths at their limits. All agreed.
- About 120 timed views, of up to 3601 × 3601 and 1,000,000 × 2 cells, changing the land, the gaps, the
  eye, the curvature or the target height. In each that ran to its end, 200 cells agreed with `sight`.
  A target height cost no time.
- The least and greatest Int as a size, spacing, height, radius, count and cell, odd bearings, and a
  link across a million cells at the limits. README.md's two examples print what it says.
- Not tried: a grid that's too large for memory.

### Bug: a view of a nearly level plain takes minutes
- **Input.** A grid of 3601 × 3601, spaced 30, whose heights are 0, 1 or 2: `rng.below(3)` from
  `random.new(1)`, row by row. That's a one-degree tile of flat country, with a meter of noise. The
  viewpoint is (1800, 1800), the eye height is 2, and the radius is `earth_radius_meters`.
- **Right answer.** The same view, in seconds. On the same four cores, this grid takes 1.5 s with no
  curvature. With curvature, the benchmark's hills take 3.6 s and open sea 7.9 s. Even its slope, which
  README.md gives as the land where little can be skipped, takes 64 s.
- **What it did.** It took 152 s, and found 87 cells visible. With an eye height of 3 it took 29 s.
- **Also.** Heights of `(x * x + 3 * y * y + x * y) % 7 % 3`, for column x and row y, take 147 s with an
  eye height of 0, and 22 s with 2. For a quick trial, the random plain at 1201 × 1201, from (600, 600),
  takes 7.1 s, against 0.2 s with no curvature.

### For the owner to decide
These follow README.md and NOTES.md, but could hurt a user. Unless one says otherwise, the world is
flat and the viewpoint is (0, 0).
1. **On a coarse grid, a link can be `clear` without room for its zone**, since room is tested only at
   crossings. Take 3 km of level ground, with an eye height of 30, no mast and a wavelength of 124,914.
   As one row of 4 cells, it's clear with a margin of 4, and the least mast is 0. As 301 cells, it's
   grazing with a margin of -2, and needs a mast of 2. A link of 2 km between two neighbors, with both
   ends 1 up, is clear too, though on 201 cells it needs a mast of 23. The owner kept this rule after
   trying 515 links, none of which changed. These do change, so is a warning about coarse grids enough?
2. **A long, narrow grid can take minutes even with no gaps.** With 100,000 × 3 cells, spaced 30, of
   height 3 × row, and the eye 2 above (0, 1), a view takes 107 s. On level ground it takes 0.03 s.
   README.md's worst case allows that, but its only narrow examples have gaps. Those are slow as it
   says: 100,000 × 2 hills on Earth take 29 s with the second row missing, and 0.05 s whole.
3. **A `known` skyline can leave out a visible mountain.** On 301 × 5 level cells, spaced 30, raise
   (250, 2) to 1000. From an eye height of 2 it's visible, 7.6 degrees up, but the skyline is known and
   below level on both bearings 90 and 91. The owner chose exact bearings. README.md didn't warn of it.
4. **A target that reaches its extra height across a gap is unknown**, and doesn't come into view. It
   behaves as the open question in NOTES.md says, which is the safe reading.

## 2027-01-08, at 9ce6d4b

No new bug was found. The code hasn't changed since the review above, so its slow plain and its four
questions still stand.

### What was tried
All of it went through a separate program that imports the package.
- Other builds: development, optimized, release, JavaScript and WebAssembly. On 2,000 random grids of up
  to 60 × 60, with gaps and values at the limits, all five gave the same views, horizons and links.
  Elevations were compared to nine decimals. Every cell of each view agreed with `sight`.
- Those grids turned by a quarter and framed with missing cells, where the planet was large enough.
  Each cell kept its answer and extra height, and the skyline turned with the land.
- Other callers: views from several tasks at once, views inside a parallel loop, a grid in a `const`,
  and a release with `must only panic explicitly`. All worked.
- Many small calls. On 3601 × 3601 cells, a million short sight lines take 0.2 s, and 100,000 short
  links 0.5 s. A view from every cell of a 60 × 60 grid takes 3 s in all.
- About 170 timed views, of 18 kinds of land, such as coasts, cities, forests and craters, and 14 kinds
  of gap, with oblong cells too. Keeping only every other row and column was the costliest gap: 31 s at
  3601 × 3601, against about 6 s whole. That size needs about 600 MB, and rough hills of
  10,801 × 10,801 take 106 s and 5.4 GB.
- Horizons aimed at each visible cell on one edge of a tile, and the gaps that README.md and NOTES.md
  name and the review above doesn't.
- Not tried: a grid that's too large for memory.

### For the owner to decide
These follow README.md and NOTES.md, but could hurt a user. Unless one says otherwise, the spacing is
30, the world is flat, the viewpoint is (0, 0), and the eye height is 2.
1. **A `known` horizon can miss a peak on the grid's edge, even when it's aimed right at it.** On
   3601 × 2 zeros, raise (3600, 1) to 3000. It's visible, 1.59 degrees up, on the bearing
   90.01591549389984. There `horizon` gives `known`, at -0.001 degrees, and it does so too a millionth of
   a degree farther into the grid. With a third row of zeros, it gives 1.59. That's within the 0.00003
   degrees that NOTES.md allows a bearing, but a reader of its rule 6 wouldn't expect it. On a rough
   square tile, such errors grew as the viewpoint neared that edge.
2. **The floor of a narrow valley is hidden if it runs diagonally.** On 9 × 9 cells of height
   7 × |row − column|, the floor is level and straight. Yet (1, 1) is hidden by 12, and (8, 8) by 82.
   Much the same valley along a row, 10 × |row − 4|, is visible from (0, 4) to its far end. That's the
   price of walls whose cells meet at their corners, and README.md mentions only the walls.
3. **A link can be `clear` between two walls that fill most of its zone**, since ground to either side
   isn't counted. Take 2001 × 3 cells, spaced 1, with the middle row at 0 and the others at 100. Along
   that row, with both ends 10 up and a wavelength of 124,914, the link is clear with a margin of 5.
   Midway it needs 4.7 m of room, and the walls are 1 m away.
4. **From a great height, the far side of the Earth is visible**, with no error. Take one row of 2,001
   zeros, spaced 10,000, on Earth. From a geostationary eye height of 35,786,000, all 20,000 km are
   visible, where a sphere shows 9,041. From 400 km up, it's 2,260 km against 2,201, and from 10 km up
   it's right to a cell. Should an eye height that's large beside the radius be refused?
5. **A valley or a cone is about as slow as README.md's "one even slope".** On 3601 × 3601 cells on
   Earth, from (1800, 1800), heights of 5 × |row − column| take 169 s. A valley along a row, with gently
   uneven sides, takes 143 s. A cone of 5000 − 2 × the distance in cells takes 131 s from its top. Rough
   hills take 6 s. At 1201 × 1201, an eye height of 50 made these two to eight times as fast.
