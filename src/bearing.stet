// Turns a compass bearing into a ray.
//
// The ray ends a million steps ahead, and a whole number of cells aside. That drift is rounded
// down, since a ray that drifted more than its bearing would leave the grid too soon. But floats
// can leave an exact bearing, such as a diagonal's, just short of its cell. So a little slack is
// added first, which has to be between two bounds:
//
// - It has to make up what floats lose. That was measured at under 1.6e-9 of a cell, times the
//   ratio of a cell's sides, and only the tests check it.
// - It mustn't cost the ray a step. That's proved for as long as the number of steps times the
//   slack is a little under 1, by `step_is_reached` in src/proofs/bearing.stet.
//
//   Ratio of sides   Floats lose   Slack   Sure steps   Steps × slack
//   up to 250        4e-7          9e-7    1,000,000    0.9
//   up to 1,000      1.6e-6        2e-6    400,000      0.8
//
// The usual slack is about the most that's safe across the longest grid, and 250 is a ratio whose
// loss it covers twice over. Thinner cells need more slack, so they're sure of fewer steps.

part proofs/bearing

import ./grid { Spacing, max_side }
import ./ray { Ray }
import ./scene { Offset }

const usual_slack = 9e-7
const max_usual_ratio = 250
const thin_cell_slack = 2e-6

// One unit of distance along a bearing.
pub data Heading { east: F64, south: F64 }

fn Heading.is_usable(self) -> Bool {
  @east.abs() <= 1.0 and @south.abs() <= 1.0 and (@east.abs() >= 0.5 or @south.abs() >= 0.5)
}

// The prover can't follow a sine or a cosine, so this is left to the tests, and checks what the
// proofs need of its answer.
pub fn heading_of(bearing_degrees: F64) -> Heading {
  require bearing_degrees.is_finite()

  claim result.is_usable()

  // Whole turns come off exactly in degrees, but not in radians.
  angle = (bearing_degrees % 360.0).to_radians()
  heading = Heading { east: angle.sin(), south: -angle.cos() }
  if not heading.is_usable() { panic("a sine and a cosine make a line of length 1") }
  heading
}

// Whether the ray ends a million cells away, which is beyond any grid, and at that end it's hardly
// more than a cell to the side of the heading.
pub spec fn follows(ray: Ray, heading: Heading, spacing: Spacing) -> Bool {
  columns = heading.east / F64(spacing.east_west)
  rows = heading.south / F64(spacing.north_south)
  if columns.abs() >= rows.abs() {
    ray.east == (if columns > 0.0 { 1_000_000 } else { -1_000_000 })
      and F64(ray.south).is_near(1e6 * (rows / columns.abs()), 1.001)
  } else {
    ray.south == (if rows > 0.0 { 1_000_000 } else { -1_000_000 })
      and F64(ray.east).is_near(1e6 * (columns / rows.abs()), 1.001)
  }
}

// Whether the ray is still over the grid at every step where the heading is, however many cells
// there are between the viewpoint and the edge beside it.
pub spec fn reaches_as_far(ray: Ray, heading: Heading, spacing: Spacing) -> Bool {
  every step in 0..sure_steps(spacing) {
    every cells_beside in 0..1_000_000 {
      if F64(step) * drift_per_step(heading, spacing) <= F64(cells_beside) {
        step * ray.drift() <= cells_beside * ray.length()
      }
    }
  }
}

// The limits that README.md promises are written out, so that they don't follow the constants.
spec fn sure_steps(spacing: Spacing) -> Int {
  Spacing { east_west, north_south } = spacing
  if east_west <= 250 * north_south and north_south <= 250 * east_west {
    1_000_000
  } else {
    400_000
  }
}

spec fn drift_per_step(heading: Heading, spacing: Spacing) -> F64 {
  columns = (heading.east / F64(spacing.east_west)).abs()
  rows = (heading.south / F64(spacing.north_south)).abs()
  longer = max(columns, rows)
  min(columns / longer, rows / longer)
}

fn slack_for(spacing: Spacing) -> F64 {
  require spacing.is_valid()

  Spacing { east_west, north_south } = spacing
  is_thin = max(east_west, north_south) > max_usual_ratio * min(east_west, north_south)
  if is_thin { thin_cell_slack } else { usual_slack }
}

pub fn ray_toward(bearing_degrees: F64, spacing: Spacing) -> Ray {
  require bearing_degrees.is_finite(), spacing.is_valid()

  claim follows(result, heading_of(bearing_degrees), spacing)
  claim reaches_as_far(result, heading_of(bearing_degrees), spacing)

  ray_along(heading_of(bearing_degrees), spacing)
}

fn ray_along(heading: Heading, spacing: Spacing) -> Ray {
  require heading.is_usable(), spacing.is_valid()

  claim never panics
  claim follows(result, heading, spacing)
  claim reaches_as_far(result, heading, spacing)

  east = heading.east / F64(spacing.east_west)
  south = heading.south / F64(spacing.north_south)
  longer = max(east.abs(), south.abs())
  slack = slack_for(spacing)
  ray = Ray {
    east: share_of_max_side(east, longer, slack),
    south: share_of_max_side(south, longer, slack),
  }

  proof drift_is_the_lesser(ray, east.abs() / longer, south.abs() / longer, slack)
  prove identical(drift_per_step(heading, spacing), min(east.abs() / longer, south.abs() / longer))
  proof slack_costs_no_step(ray, heading, spacing)
  ray
}

// Rounds toward 0, unless the next whole number is within `slack`. So it's never more than a cell
// out, and the claim's 1.001 leaves a little over for floats.
fn share_of_max_side(part: F64, whole: F64, slack: F64) -> Offset {
  // A heading has a part of at least 0.5, and a cell's side is at most 1e9.
  proved require part.abs() <= whole, 1e-10 <= whole <= 2.0, usual_slack <= slack <= thin_cell_slack

  claim never panics
  claim F64(result).is_near(1e6 * (part / whole), 1.001)
  claim F64(result.abs()) <= 1e6 * (part.abs() / whole) + slack + float_error
  claim if part == whole { result == max_side }
  claim if part == -whole { result == -max_side }

  share = part.abs() / whole
  prove 0.0 <= share <= 1.0000001
  cells = (share * F64(max_side) + slack).floor()
  prove 0.0 <= cells <= 1000000.7
  count = cells.to_int(0, max_side) else panic("a share is at most 1")
  if part < 0.0 { -count } else { count }
}
