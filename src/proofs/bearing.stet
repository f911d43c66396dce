part of bearing

// Each stage of the proof allows this much of a cell for the rounding of floats. Near a million,
// one operation rounds by about 1e-10, so it's ample, and three of them are still small beside a
// slack.
const float_error = 1e-8

// The most that the steps times the drift's excess may come to. Anything under 1 would do with
// exact numbers, and this leaves some over for floats. With three float errors added to each slack,
// the two kinds of cell come to 0.93 and 0.812.
const max_total_excess = 0.96

// A share is at most 1, and 1.001 is a loose bound that needs no care over rounding.
proof fn drift_is_the_lesser(ray: Ray, east: F64, south: F64, slack: F64) {
  require 0.0 <= east <= 1.001, 0.0 <= south <= 1.001, 0.0 <= slack <= thin_cell_slack
  require F64(ray.east.abs()) <= 1e6 * east + slack + float_error
  require F64(ray.south.abs()) <= 1e6 * south + slack + float_error

  claim 0.0 <= min(east, south) <= 1.001
  claim F64(ray.drift()) <= 1e6 * min(east, south) + slack + 2.0 * float_error
}

proof fn slack_costs_no_step(ray: Ray, heading: Heading, spacing: Spacing) {
  spec share = drift_per_step(heading, spacing)

  require spacing.is_valid(), ray.length() == 1_000_000, 0.0 <= share <= 1.001
  require F64(ray.drift()) <= 1e6 * share + slack_for(spacing) + 2.0 * float_error

  claim reaches_as_far(ray, heading, spacing)

  prove every step in 0..sure_steps(spacing) {
    every cells_beside in 0..1_000_000 {
      if F64(step) * share <= F64(cells_beside) { step * ray.drift() <= cells_beside * 1_000_000 }
    }
  } by {
    step_is_reached(step, cells_beside, ray.drift(), share, slack_for(spacing) + 3.0 * float_error)
  }
}

// The ray's drift is at most `excess` more than the bearing's. So where the bearing is over the
// grid, `step * drift` is at most `step * excess` above its limit. Both are whole numbers, so if
// that's less than 1, it isn't above the limit at all.
proof fn step_is_reached(step: Int, cells_beside: Int, drift: Int, share: F64, excess: F64) {
  require 0 <= step <= 1_000_000, 0 <= cells_beside <= 1_000_000, 0 <= drift <= 1_000_000
  require 0.0 <= share <= 1.001,
    0.0 <= excess <= 2.0 * thin_cell_slack,
    F64(step) * excess <= max_total_excess
  require F64(drift) <= 1e6 * share + excess

  claim if F64(step) * share <= F64(cells_beside) { step * drift <= cells_beside * 1_000_000 }
}
