// Limits on a floor as a whole, which don't depend on who walks or sits on it.

import json { Json }
import ./comfort { Amount, Figure, Limit, Usage, full_usage, share_of }
import ./plan { Point }

pub data FloorLimits is Json { min_first_mode_hz: Limit? = none, max_sag_1kn_mm: Limit? = none }

// The first mode is rounded down, and the sag up.
pub data FloorChecks is Json {
  limits: FloorLimits,
  first_mode_hz: Amount,
  sag_1kn_mm: Figure,
  sag_at: Point,
} where first_mode_hz > 0 or limits.min_first_mode_hz is none

pub spec fn FloorChecks.meet(self, limits: FloorLimits) -> Bool {
  (if limits.min_first_mode_hz is some(least) { @first_mode_hz >= least })
    and (if limits.max_sag_1kn_mm is some(most) { @sag_1kn_mm <= most })
}

// This limit is a minimum, so its share is the limit over the figure.
fn FloorChecks.first_mode_usage(self) -> Usage {
  least = @limits.min_first_mode_hz else return 0
  share_of(least, Limit(@first_mode_hz))
}

fn FloorChecks.sag_usage(self) -> Usage { share_of(@sag_1kn_mm, @limits.max_sag_1kn_mm) }

pub fn FloorChecks.pass(self) -> Bool {
  claim result == @meet(@limits)

  max(@first_mode_usage(), @sag_usage()) <= full_usage
}
