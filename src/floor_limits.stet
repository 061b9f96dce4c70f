// Limits on a floor as a whole, which don't depend on who walks or sits on it.

import json { Json }
import ./comfort { Amount, Figure, Limit, Usage, full_usage, is_within_share, share_of }
import ./plan { Point }

pub data FloorLimits is Json { min_first_mode_hz: Limit? = none, max_sag_1kn_mm: Limit? = none }

// The first mode is rounded down, and the sag up.
pub data FloorChecks is Json {
  limits: FloorLimits,
  first_mode_hz: Amount,
  sag_1kn_mm: Figure,
  sag_at: Point,
} where first_mode_hz > 0 or limits.min_first_mode_hz is none

pub spec fn FloorChecks.meet(self, limits: FloorLimits) -> Bool {
  (if limits.min_first_mode_hz is some(least) { @first_mode_hz >= least })
    and (if limits.max_sag_1kn_mm is some(most) { @sag_1kn_mm <= most })
}

// This limit is a minimum, so its share is the limit over the figure.
fn FloorChecks.first_mode_usage(self) -> Usage {
  least = @limits.min_first_mode_hz else return 0
  share_of(least, Limit(@first_mode_hz))
}

fn FloorChecks.sag_usage(self) -> Usage { share_of(@sag_1kn_mm, @limits.max_sag_1kn_mm) }

pub fn FloorChecks.pass(self) -> Bool {
  claim result == @meet(@limits)

  max(@first_mode_usage(), @sag_usage()) <= full_usage
}

pub table Criterion | title: Str {
  walking           | "walking"
  first_mode        | "first mode"
  sag               | "sag"
}

pub Criterion is Json { first_mode as "first mode" }

pub data Share { usage: Usage, governed_by: Criterion }

// Returns the first criterion that takes up more than `share` of its limit.
spec fn first_over(walking: Usage, floor_checks: FloorChecks?, share: Int) -> Criterion? {
  if walking > share { return :walking }
  checks = try floor_checks
  if checks.limits.min_first_mode_hz is some(least)
      and least.units * 1_000_000 > share * checks.first_mode_hz.units {
    return :first_mode
  }

  if is_within_share(checks.sag_1kn_mm, checks.limits.max_sag_1kn_mm, share) { none } else { :sag }
}

// Returns an option's share, given the largest of its seats'. A tie goes to the earlier criterion.
pub fn largest_share(walking: Usage, floor_checks: FloorChecks?) -> Share {
  claim first_over(walking, floor_checks, result.usage) is none
  claim first_over(walking, floor_checks, result.usage - 1) == result.governed_by

  checks = floor_checks else return Share { usage: walking, governed_by: :walking }
  first_mode = checks.first_mode_usage()
  usage = max(walking, max(first_mode, checks.sag_usage()))
  if usage == walking { return Share { usage, governed_by: :walking } }
  Share { usage, governed_by: if usage == first_mode { :first_mode } else { :sag } }
}
