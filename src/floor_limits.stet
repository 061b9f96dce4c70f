// Limits on a floor as a whole, which don't depend on who walks or sits on it.

import json { Json }
import ./comfort { Amount, Figure, Limit, Share, full_share, is_within_share, share_of }
import ./plan { Point }

pub data FloorLimits is Json { min_first_mode_hz: Limit? = none, max_sag_1kn_mm: Limit? = none }

// The first mode is rounded down, and the sag up.
pub data FloorChecks is Json {
  limits: FloorLimits,
  first_mode_hz: Amount,
  sag_1kn_mm: Figure,
  sag_at: Point,
} where first_mode_hz > 0 or limits.min_first_mode_hz is none

pub spec fn FloorChecks.meet(self, limits: FloorLimits) -> Bool {
  (if limits.min_first_mode_hz is some(least) { @first_mode_hz >= least })
    and (if limits.max_sag_1kn_mm is some(most) { @sag_1kn_mm <= most })
}

// This limit is a minimum, so its share is the limit over the figure.
fn FloorChecks.first_mode_share(self) -> Share {
  least = @limits.min_first_mode_hz else return 0
  share_of(least, Limit(@first_mode_hz))
}

fn FloorChecks.sag_share(self) -> Share { share_of(@sag_1kn_mm, @limits.max_sag_1kn_mm) }

pub fn FloorChecks.pass(self) -> Bool {
  claim result == @meet(@limits)

  max(@first_mode_share(), @sag_share()) <= full_share
}

pub table Criterion | title: Str {
  walking           | "walking"
  first_mode        | "first mode"
  sag               | "sag"
}

pub Criterion is Json { first_mode as "first mode" }

// The criterion that takes up the largest share of its limit, and that share.
pub data Governing { share: Share, criterion: Criterion }

// Returns the first criterion that takes up more than `share` of its limit.
spec fn first_over(walking: Share, floor_checks: FloorChecks?, share: Int) -> Criterion? {
  if walking > share { return :walking }
  checks = try floor_checks
  if checks.limits.min_first_mode_hz is some(least)
      and least.units * 1_000_000 > share * checks.first_mode_hz.units {
    return :first_mode
  }

  if is_within_share(checks.sag_1kn_mm, checks.limits.max_sag_1kn_mm, share) { none } else { :sag }
}

// `walking` is the largest share of any seat. A tie goes to the earlier criterion.
pub fn governing(walking: Share, floor_checks: FloorChecks?) -> Governing {
  claim first_over(walking, floor_checks, result.share) is none
  claim first_over(walking, floor_checks, result.share - 1) == result.criterion

  checks = floor_checks else return Governing { share: walking, criterion: :walking }
  first_mode = checks.first_mode_share()
  share = max(walking, max(first_mode, checks.sag_share()))
  if share == walking { return Governing { share, criterion: :walking } }
  Governing { share, criterion: if share == first_mode { :first_mode } else { :sag } }
}
