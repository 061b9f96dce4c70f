// How much a seat moves, and whether that is within the company's limits.
//
// Motion is kept in exact thousandths, so the figures that are printed are the ones that are
// judged.

import json { Json }

pub type Thousandths = Decimal(3)
pub type Amount = Thousandths where 0 <= it <= 1_000_000_000
pub type Limit = Amount where it > 0, "must be above 0"

// Any figure that's judged against a limit, including KB and the sag. Its range is wider than an
// Amount's because KB can be a few times the RMS velocity, and mustn't be why a job is refused.
pub type Figure = Thousandths where 0 <= it <= 9_000_000_000

pub data Motion is Json {
  peak_acceleration_m_s2: Amount,
  rms_velocity_mm_s: Amount,  // over the worst second
  peak_deflection_mm: Amount,
  kb_max: Figure,
}

// Returns the larger of each measure.
pub fn Motion.envelope(self, other: Motion) -> Motion {
  Motion {
    peak_acceleration_m_s2: max(@peak_acceleration_m_s2, other.peak_acceleration_m_s2),
    rms_velocity_mm_s: max(@rms_velocity_mm_s, other.rms_velocity_mm_s),
    peak_deflection_mm: max(@peak_deflection_mm, other.peak_deflection_mm),
    kb_max: max(@kb_max, other.kb_max),
  }
}

pub data Limits is Json {
  peak_acceleration_m_s2: Limit? = none,
  rms_velocity_mm_s: Limit? = none,
  peak_deflection_mm: Limit? = none,
  kb_max: Limit? = none,
}

// Rounds up, so that motion just over a limit can't pass. Returns none if it's out of all range.
pub fn rounded_up(value: F64) -> Figure? {
  claim if result is some(amount) { F64(amount.units) == (value * 1000.0).ceil() }

  Figure.of(Thousandths.units(try (value * 1000.0).ceil().to_int()))
}

// Rounds down, for a figure whose limit is a minimum.
pub fn rounded_down(value: F64) -> Amount? {
  claim if result is some(amount) { F64(amount.units) == (value * 1000.0).floor() }

  Amount.of(Thousandths.units(try (value * 1000.0).floor().to_int()))
}

pub fn Limits.is_empty(self) -> Bool { self == Limits {} }

// Takes each limit that isn't set here from `general`.
pub fn Limits.over(self, general: Limits) -> Limits {
  claim every motion: Motion {
    is_comfortable(motion, result) == suits(motion, self, general)
  }

  Limits {
    peak_acceleration_m_s2: @peak_acceleration_m_s2 else general.peak_acceleration_m_s2,
    rms_velocity_mm_s: @rms_velocity_mm_s else general.rms_velocity_mm_s,
    peak_deflection_mm: @peak_deflection_mm else general.peak_deflection_mm,
    kb_max: @kb_max else general.kb_max,
  }
}

pub spec fn is_comfortable(motion: Motion, limits: Limits) -> Bool {
  (if limits.peak_acceleration_m_s2 is some(limit) { motion.peak_acceleration_m_s2 <= limit })
    and (if limits.rms_velocity_mm_s is some(limit) { motion.rms_velocity_mm_s <= limit })
    and (if limits.peak_deflection_mm is some(limit) { motion.peak_deflection_mm <= limit })
    and (if limits.kb_max is some(limit) { motion.kb_max <= limit })
}

// A seat's own limit counts if it has one, and the general one only if it hasn't.
pub spec fn is_allowed(amount: Figure, own: Limit?, general: Limit?) -> Bool {
  match own {
    some(limit) => amount <= limit
    none => if general is some(limit) { amount <= limit } else { true }
  }
}

// The pass rule for one seat. It doesn't call `Limits.over`, so that it can judge it.
pub spec fn suits(motion: Motion, own: Limits, general: Limits) -> Bool {
  is_allowed(
    motion.peak_acceleration_m_s2, own.peak_acceleration_m_s2, general.peak_acceleration_m_s2,
  )
    and is_allowed(motion.rms_velocity_mm_s, own.rms_velocity_mm_s, general.rms_velocity_mm_s)
    and is_allowed(motion.peak_deflection_mm, own.peak_deflection_mm, general.peak_deflection_mm)
    and is_allowed(motion.kb_max, own.kb_max, general.kb_max)
}

// How much of a limit a figure takes up, in millionths.
pub type Share = Int where it >= 0
pub const full_share = 1_000_000

// Says that an amount takes up no more than `share` of its limit, if it has one.
pub spec fn is_within_share(amount: Figure, limit: Limit?, share: Int) -> Bool {
  if limit is some(most) { amount.units * 1_000_000 <= share * most.units } else { true }
}

pub spec fn takes_at_most(motion: Motion, limits: Limits, share: Int) -> Bool {
  is_within_share(motion.peak_acceleration_m_s2, limits.peak_acceleration_m_s2, share)
    and is_within_share(motion.rms_velocity_mm_s, limits.rms_velocity_mm_s, share)
    and is_within_share(motion.peak_deflection_mm, limits.peak_deflection_mm, share)
    and is_within_share(motion.kb_max, limits.kb_max, share)
}

pub fn share_of(amount: Figure, limit: Limit?) -> Share {
  claim every share: Share { (result <= share) == is_within_share(amount, limit, share) }
  claim (result <= full_share) == if limit is some(most) { amount <= most } else { true }

  most = limit else return 0
  (amount.units * full_share).ceil_div(most.units)
}

// Returns the share of the limit that the motion comes closest to, or is furthest over.
pub fn largest_share(motion: Motion, limits: Limits) -> Share {
  claim (result <= full_share) == is_comfortable(motion, limits)
  claim every share: Share { (result <= share) == takes_at_most(motion, limits, share) }

  acceleration = share_of(motion.peak_acceleration_m_s2, limits.peak_acceleration_m_s2)
  velocity = share_of(motion.rms_velocity_mm_s, limits.rms_velocity_mm_s)
  deflection = share_of(motion.peak_deflection_mm, limits.peak_deflection_mm)
  kb = share_of(motion.kb_max, limits.kb_max)
  max(max(acceleration, velocity), max(deflection, kb))
}

pub fn percent(share: Share) -> Int {
  claim (result <= 100) == (share <= full_share)
  claim (result - 1) * 10_000 < share <= result * 10_000

  share.ceil_div(full_share / 100)
}
