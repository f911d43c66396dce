# Reviews

## 2027-01-08, at ec1ab0e

No wrong answer and no panic was found. One kind of real land is far too slow.

### What was tried
All of it went through a separate program that imports the package.
- 12,000 random grids against a new model in exact fractions, which intersects each line with every
  join: 168,000 cells by `view`, `sight` and `link`, and 120,000 horizons. They had many ties, gaps,
  cells 1,000 times as long as wide, and heights, radii and wavelengths at their limits. All agreed.
- About 120 timed views, of up to 3601 × 3601 and 1,000,000 × 2 cells, changing the land, the gaps, the
  eye, the curvature or the target height. In each that ran to its end, 200 cells agreed with `sight`.
  A target height cost no time.
- The least and greatest Int as a size, spacing, height, radius, count and cell, odd bearings, and a
  link across a million cells at the limits. README.md's two examples print what it says.
- Not tried: a grid that's too large for memory.

### Bug: a view of a nearly level plain takes minutes
- **Input.** A grid of 3601 × 3601, spaced 30, whose heights are 0, 1 or 2: `rng.below(3)` from
  `random.new(1)`, row by row. That's a one-degree tile of flat country, with a meter of noise. The
  viewpoint is (1800, 1800), the eye height is 2, and the radius is `earth_radius_meters`.
- **Right answer.** The same view, in seconds. On the same four cores, this grid takes 1.5 s with no
  curvature. With curvature, the benchmark's hills take 3.6 s and open sea 7.9 s. Even its slope, which
  README.md gives as the land where little can be skipped, takes 64 s.
- **What it did.** It took 152 s, and found 87 cells visible. With an eye height of 3 it took 29 s.
- **Also.** Heights of `(x * x + 3 * y * y + x * y) % 7 % 3`, for column x and row y, take 147 s with an
  eye height of 0, and 22 s with 2. For a quick trial, the random plain at 1201 × 1201, from (600, 600),
  takes 7.1 s, against 0.2 s with no curvature.

### For the owner to decide
These follow README.md and NOTES.md, but could hurt a user. Unless one says otherwise, the world is
flat and the viewpoint is (0, 0).
1. **On a coarse grid, a link can be `clear` without room for its zone**, since room is tested only at
   crossings. Take 3 km of level ground, with an eye height of 30, no mast and a wavelength of 124,914.
   As one row of 4 cells, it's clear with a margin of 4, and the least mast is 0. As 301 cells, it's
   grazing with a margin of -2, and needs a mast of 2. A link of 2 km between two neighbors, with both
   ends 1 up, is clear too, though on 201 cells it needs a mast of 23. The owner kept this rule after
   trying 515 links, none of which changed. These do change, so is a warning about coarse grids enough?
2. **A long, narrow grid can take minutes even with no gaps.** With 100,000 × 3 cells, spaced 30, of
   height 3 × row, and the eye 2 above (0, 1), a view takes 107 s. On level ground it takes 0.03 s.
   README.md's worst case allows that, but its only narrow examples have gaps. Those are slow as it
   says: 100,000 × 2 hills on Earth take 29 s with the second row missing, and 0.05 s whole.
3. **A `known` skyline can leave out a visible mountain.** On 301 × 5 level cells, spaced 30, raise
   (250, 2) to 1000. From an eye height of 2 it's visible, 7.6 degrees up, but the skyline is known and
   below level on both bearings 90 and 91. The owner chose exact bearings. README.md didn't warn of it.
4. **A target that reaches its extra height across a gap is unknown**, and doesn't come into view. It
   behaves as the open question in NOTES.md says, which is the safe reading.
