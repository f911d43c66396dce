// Turns a compass bearing into a ray.

import ./grid { Spacing, max_side }
import ./ray { Ray }
import ./scene { Offset }

// One unit of distance along a bearing.
pub data Heading { east: F64, south: F64 }

fn Heading.is_usable(self) -> Bool {
  @east.abs() <= 1.0 and @south.abs() <= 1.0 and (@east.abs() >= 0.5 or @south.abs() >= 0.5)
}

// The prover can't follow a sine or a cosine, so this is left to the tests, and checks what the
// proofs need of its answer.
pub fn heading_of(bearing_degrees: F64) -> Heading {
  require bearing_degrees.is_finite()

  claim result.is_usable()

  // Whole turns come off exactly in degrees, but not in radians.
  angle = (bearing_degrees % 360.0).to_radians()
  heading = Heading { east: angle.sin(), south: -angle.cos() }
  if not heading.is_usable() { panic("a sine and a cosine make a line of length 1") }
  heading
}

// Whether the ray ends a million cells away, which is beyond any grid, and at that end it's hardly
// more than half a cell to the side of the heading.
pub spec fn follows(ray: Ray, heading: Heading, spacing: Spacing) -> Bool {
  columns = heading.east / F64(spacing.east_west)
  rows = heading.south / F64(spacing.north_south)
  if columns.abs() >= rows.abs() {
    ray.east == (if columns > 0.0 { 1_000_000 } else { -1_000_000 })
      and F64(ray.south).is_near(1e6 * (rows / columns.abs()), 0.501)
  } else {
    ray.south == (if rows > 0.0 { 1_000_000 } else { -1_000_000 })
      and F64(ray.east).is_near(1e6 * (columns / rows.abs()), 0.501)
  }
}

// Whether the ray is still over the grid at every step where the heading is, however many cells
// there are between the viewpoint and the edge beside it. On very thin cells, a float is too coarse
// a bearing to settle that for the farthest steps.
pub spec fn reaches_as_far(ray: Ray, heading: Heading, spacing: Spacing) -> Bool {
  if not spacing.is_valid() { return false }
  every step in 0..(if is_very_thin(spacing) { 400_000 } else { 1_000_000 }) {
    every room in 0..1_000_000 {
      if F64(step) * drift_per_step(heading, spacing) <= F64(room) {
        step * ray.drift() <= room * ray.length()
      }
    }
  }
}

spec fn drift_per_step(heading: Heading, spacing: Spacing) -> F64 {
  columns = (heading.east / F64(spacing.east_west)).abs()
  rows = (heading.south / F64(spacing.north_south)).abs()
  longer = max(columns, rows)
  min(columns / longer, rows / longer)
}

fn is_very_thin(spacing: Spacing) -> Bool {
  require spacing.is_valid()

  max(spacing.east_west, spacing.north_south) > 250 * min(spacing.east_west, spacing.north_south)
}

pub fn ray_toward(bearing_degrees: F64, spacing: Spacing) -> Ray {
  require bearing_degrees.is_finite(), spacing.is_valid()

  claim follows(result, heading_of(bearing_degrees), spacing)
  claim reaches_as_far(result, heading_of(bearing_degrees), spacing)

  ray_along(heading_of(bearing_degrees), spacing)
}

fn ray_along(heading: Heading, spacing: Spacing) -> Ray {
  require heading.is_usable(), spacing.is_valid()

  claim never panics
  claim follows(result, heading, spacing)
  claim reaches_as_far(result, heading, spacing)

  east = heading.east / F64(spacing.east_west)
  south = heading.south / F64(spacing.north_south)
  longer = max(east.abs(), south.abs())
  Ray { east: share_of_max_side(east, longer), south: share_of_max_side(south, longer) }
}

fn share_of_max_side(part: F64, whole: F64) -> Offset {
  proved require part.abs() <= whole, 1e-10 <= whole <= 2.0

  claim never panics
  claim F64(result).is_near(1e6 * (part / whole), 0.501)
  claim if part == whole { result == max_side }
  claim if part == -whole { result == -max_side }

  share = part / whole
  prove -1.0000001 <= share <= 1.0000001
  cells = (share * F64(max_side)).round()
  prove -1000000.7 <= cells <= 1000000.7
  cells.to_int(-max_side, max_side) else panic("a share is at most 1")
}
