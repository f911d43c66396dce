part of bearing

proof fn drift_is_the_lesser(ray: Ray, east: F64, south: F64, slack: F64) {
  require 0.0 <= east <= 1.001, 0.0 <= south <= 1.001, 0.0 <= slack <= 1e-5
  require F64(ray.east.abs()) <= 1e6 * east + slack + 1e-8
  require F64(ray.south.abs()) <= 1e6 * south + slack + 1e-8

  claim 0.0 <= min(east, south) <= 1.001
  claim F64(ray.drift()) <= 1e6 * min(east, south) + slack + 2e-8
}

proof fn slack_costs_no_step(ray: Ray, heading: Heading, spacing: Spacing, slack: F64) {
  spec share = drift_per_step(heading, spacing)

  require spacing.is_valid(), ray.length() == 1_000_000, 0.0 <= share <= 1.001
  require 0.0 <= slack <= 2e-6, is_very_thin(spacing) or slack <= 9e-7
  require F64(ray.drift()) <= 1e6 * share + slack + 2e-8

  claim reaches_as_far(ray, heading, spacing)

  prove every step in 0..sure_steps(spacing) {
    every room in 0..1_000_000 {
      if F64(step) * share <= F64(room) { step * ray.drift() <= room * 1_000_000 }
    }
  } by {
    step_is_reached(step, room, ray.drift(), share, slack + 3e-8)
  }
}

// Both sides are whole numbers, so one that's less than 1 above the other isn't above it at all.
proof fn step_is_reached(step: Int, room: Int, drift: Int, share: F64, excess: F64) {
  require 0 <= step <= 1_000_000, 0 <= room <= 1_000_000, 0 <= drift <= 1_000_000
  require 0.0 <= share <= 1.001, 0.0 <= excess <= 1e-5, F64(step) * excess <= 0.96
  require F64(drift) <= 1e6 * share + excess

  claim if F64(step) * share <= F64(room) { step * drift <= room * 1_000_000 }
}
